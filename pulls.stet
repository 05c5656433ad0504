// Has free copies pulled for readers who are waiting. choices.stet says which, and for whom.
part of stock

// Takes a free copy off the shelves, commits it to the waiting request at `at`, and orders it
// pulled. Every pull from the open shelves is ordered here. `first` is as for `Queue.commit`.
fn order_pull(
  edit queue: Queue,
  edit shelved: Map<Book, Branch>,
  book: Book,
  at: Int,
  today: Day,
  edit orders: List<Order>,
  first: Size = 0,
) {
  proved require shelved.has(book) and every hold in queue.holds { hold.book() != book }
  proved require first <= at < queue.reach() and queue.holds[at].stage is :waiting
  proved require every i in 0..first { queue.holds[i].stage is not :waiting }

  branch = shelved.swap_remove(book) else panic("the copy is free")
  commitment = Commitment { book, branch, progress: :pulling }
  queue.commit(at, commitment, today, first)
  orders.push(order_for(queue.holds[at], commitment))
}

// Has free copies pulled until there are none left, or nobody is waiting.
fn settle(
  edit queue: Queue,
  edit shelved: Map<Book, Branch>,
  route: Route,
  today: Day,
  edit orders: List<Order>,
) {
  proved require are_on(route, queue, shelved) and are_apart(queue, shelved)
  claim are_settled(route, old queue, queue, shelved)
  claim only_pulls(old orders, orders, old queue, queue, old shelved, shelved, today)
  claim every book: Book {
    if is_known(queue, shelved, book) { is_known(old queue, old shelved, book) }
  }

  loop {
    invariant are_apart(queue, shelved)
    invariant only_pulls(old orders, orders, old queue, queue, old shelved, shelved, today)
    decreases shelved.size

    first = queue.holds.first_where(is_waiting) else return
    book = nearest_book(shelved, route, first.pickup) else return
    at = choose_reader(queue, shelved[book], is_waiting) else panic("somebody is waiting")
    order_pull(edit queue, edit shelved, book, at, today, edit orders)
  }
}

// Orders the pulls that `settle` would, by the faster searches that a start needs. A router that's
// starting has had no day, so they're dated 0.
fn pull_for_all(edit queue: Queue, edit shelved: Map<Book, Branch>, route: Route) -> List<Order> {
  proved require are_on(route, queue, shelved) and are_apart(queue, shelved)
  claim are_settled(route, old queue, queue, shelved)
  claim only_pulls([], result, old queue, queue, old shelved, shelved, 0)
  claim takes_over(old queue.holds, queue.holds)

  var orders = List<Order>(), books = BookSearch.new(shelved, route), readers = ReaderSearch {}
  var first = 0
  loop {
    invariant are_apart(queue, shelved)
    invariant only_pulls([], orders, old queue, queue, old shelved, shelved, 0)
    invariant every i in 0..first { queue.holds[i].stage is not :waiting }
    invariant books.covers(shelved) and readers.fits(queue)
    decreases shelved.size

    first += queue.holds[first..].find_where(is_waiting) else return orders
    book = books.nearest(shelved, route, queue.holds[first].pickup) else return orders
    at = readers.choose(queue, first, shelved[book])
    order_pull(edit queue, edit shelved, book, at, 0, edit orders, first)
  }
}

// Nobody waits while a copy is free, everybody has the place that they had `before`, and all that
// was required of the queue and the shelves still holds.
spec fn are_settled(route: Route, before: Queue, queue: Queue, shelved: Map<Book, Branch>) -> Bool {
  (shelved.is_empty() or every hold in queue.holds { hold.stage is not :waiting })
    and queue.max_passes == before.max_passes
    and same_places(before.holds, queue.holds)
    and are_on(route, queue, shelved)
    and are_apart(queue, shelved)
}

// Some of the copies that were `free` are being pulled for readers who were waiting, by orders that
// follow the `earlier` ones. Nothing else has changed, and each copy is on the shelf that it was.
spec fn only_pulls(
  earlier: [Order],
  orders: [Order],
  before: Queue,
  after: Queue,
  free: Map<Book, Branch>,
  still_free: Map<Book, Branch>,
  today: Day,
) -> Bool {
  only_served(before.holds, after.holds)
    and dates_served(before.holds, after.holds, today)
    and adds_pulls(earlier, orders, before.holds, after.holds, free)
    and (every book, branch in still_free { free.get(book) == branch })
    and every book: Book {
      every branch: Branch {
        is_on_shelf(after, still_free, book, branch) == is_on_shelf(before, free, book, branch)
      }
    }
}

// The only changes are that waiting requests got copies, and those ahead counted a pass.
spec fn only_served(before: [Hold], after: [Hold]) -> Bool {
  after.size == before.size and every i in 0..after.size {
    after[i].passes >= before[i].passes
      and (after[i].stage == before[i].stage
        or (before[i].stage is :waiting and after[i].stage is :committed(_)))
      and every j in i + 1..after.size {
        if after[i].stage is :waiting and after[j].stage != before[j].stage {
          after[i].passes > before[i].passes
        }
      }
  }
}

// Those who were served have a job with this day, and no other day has changed.
spec fn dates_served(before: [Hold], after: [Hold], today: Day) -> Bool {
  after.size == before.size and every i in 0..after.size {
    after[i].day == if after[i].stage == before[i].stage { before[i].day } else { today }
  }
}

// Each request that changed is having a free copy pulled, and the only new orders are those pulls.
spec fn adds_pulls(
  earlier: [Order],
  orders: [Order],
  before: [Hold],
  after: [Hold],
  shelved: Map<Book, Branch>,
) -> Bool {
  earlier.is_prefix_of(orders)
    and after.size == before.size
    and (every i in 0..after.size {
      after[i].stage == before[i].stage
        or (after[i].stage is :committed(commitment)
          and commitment.progress is :pulling
          and shelved.get(commitment.book) == commitment.branch
          and any order in orders { directs(order, after[i]) })
    })
    and every k in earlier.size..orders.size {
      any i in 0..after.size {
        after[i].stage != before[i].stage and directs(orders[k], after[i])
      }
    }
}
