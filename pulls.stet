// Has free copies pulled for readers who are waiting. choices.stet says which, and for whom.
part of stock

// Has free copies pulled until there are none left, or nobody is waiting.
fn settle(
  edit queue: Queue,
  edit shelved: Map<Book, Branch>,
  route: Route,
  today: Day,
  edit orders: List<Order>,
) {
  proved require are_on(route, queue, shelved)
  proved require are_apart(queue, shelved)
  claim are_on(route, queue, shelved)
  claim are_apart(queue, shelved)
  claim shelved.is_empty() or every hold in queue.holds { hold.stage is not :waiting }
  claim queue.max_passes == old queue.max_passes and same_places(old queue.holds, queue.holds)
  claim only_served(old queue.holds, queue.holds)
  claim dates_served(old queue.holds, queue.holds, today)
  claim adds_pulls(old orders, orders, old queue.holds, queue.holds, old shelved)
  claim every book: Book {
    every branch: Branch {
      is_on_shelf(queue, shelved, book, branch) == is_on_shelf(old queue, old shelved, book, branch)
    }
  }

  claim every book: Book {
    if is_known(queue, shelved, book) { is_known(old queue, old shelved, book) }
  }

  loop {
    // Each turn gives one waiting request one of the copies that were free at the start.
    invariant only_served(old queue.holds, queue.holds)
    invariant dates_served(old queue.holds, queue.holds, today)
    invariant are_apart(queue, shelved)
    invariant adds_pulls(old orders, orders, old queue.holds, queue.holds, old shelved)
    invariant every book: Book {
      every branch: Branch {
        is_on_shelf(queue, shelved, book, branch)
          == is_on_shelf(old queue, old shelved, book, branch)
      }
    }

    invariant every book, branch in shelved { (old shelved).get(book) == branch }

    decreases shelved.size

    first = queue.holds.first_where(is_waiting) else return
    book = nearest_book(shelved, route, first.pickup) else return
    branch = shelved[book]
    at = choose_reader(queue, branch, is_waiting) else panic("somebody is waiting")
    commitment = Commitment { book, branch, progress: :pulling }
    shelved.swap_remove(book)
    queue.commit(at, commitment, today)
    orders.push(order_for(queue.holds[at], commitment))
  }
}

// Orders the pulls that `settle` would, by the faster searches that a start needs.
fn pull_for_all(edit queue: Queue, edit shelved: Map<Book, Branch>, route: Route) -> List<Order> {
  proved require are_on(route, queue, shelved)
  proved require are_apart(queue, shelved)
  claim are_on(route, queue, shelved)
  claim are_apart(queue, shelved)
  claim shelved.is_empty() or every hold in queue.holds { hold.stage is not :waiting }
  claim queue.max_passes == old queue.max_passes and takes_over(old queue.holds, queue.holds)
  claim every book, branch in shelved { (old shelved).get(book) == branch }
  claim adds_pulls([], result, old queue.holds, queue.holds, old shelved)
  claim every book: Book {
    every branch: Branch {
      is_on_shelf(queue, shelved, book, branch) == is_on_shelf(old queue, old shelved, book, branch)
    }
  }

  var orders = List<Order>(), books = BookSearch.new(shelved, route), readers = ReaderSearch {}
  var first = 0
  loop {
    invariant every i in 0..first { queue.holds[i].stage is not :waiting }
    invariant books.covers(shelved) and readers.fits(queue)
    invariant are_apart(queue, shelved)
    invariant adds_pulls([], orders, old queue.holds, queue.holds, old shelved)
    invariant every book: Book {
      every branch: Branch {
        is_on_shelf(queue, shelved, book, branch)
          == is_on_shelf(old queue, old shelved, book, branch)
      }
    }

    invariant every book, branch in shelved { (old shelved).get(book) == branch }

    decreases shelved.size

    first += queue.holds[first..].find_where(is_waiting) else return orders
    book = books.nearest(shelved, route, queue.holds[first].pickup) else return orders
    branch = shelved[book]
    at = readers.choose(queue, first, branch)
    commitment = Commitment { book, branch, progress: :pulling }
    shelved.swap_remove(book)
    queue.commit(at, commitment, first: first)
    orders.push(order_for(queue.holds[at], commitment))
  }
}

// The only changes are that waiting requests got copies, and those ahead counted a pass.
spec fn only_served(before: [Hold], after: [Hold]) -> Bool {
  after.size == before.size and every i in 0..after.size {
    after[i].passes >= before[i].passes
      and (after[i].stage == before[i].stage
        or (before[i].stage is :waiting and after[i].stage is :committed(_)))
      and every j in i + 1..after.size {
        if after[i].stage is :waiting and after[j].stage != before[j].stage {
          after[i].passes > before[i].passes
        }
      }
  }
}

// Those who were served have a job with this day, and no other day has changed.
spec fn dates_served(before: [Hold], after: [Hold], today: Day) -> Bool {
  after.size == before.size and every i in 0..after.size {
    after[i].day == if after[i].stage == before[i].stage { before[i].day } else { today }
  }
}

// Each request that changed is having a free copy pulled, and the only new orders are those pulls.
spec fn adds_pulls(
  earlier: [Order],
  orders: [Order],
  before: [Hold],
  after: [Hold],
  shelved: Map<Book, Branch>,
) -> Bool {
  earlier.is_prefix_of(orders)
    and after.size == before.size
    and (every i in 0..after.size {
      after[i].stage == before[i].stage
        or (after[i].stage is :committed(commitment)
          and commitment.progress is :pulling
          and shelved.get(commitment.book) == commitment.branch
          and any order in orders { directs(order, after[i]) })
    })
    and every k in earlier.size..orders.size {
      any i in 0..after.size {
        after[i].stage != before[i].stage and directs(orders[k], after[i])
      }
    }
}
