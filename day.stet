// What a new day does to one title.
//
// Any number of its requests may be due at once, so this goes through the queue once, and finds
// free copies as a start does. That misses nothing, because a day frees no copy. While one is free
// nobody is waiting, so it goes to the request that's being handled, and nobody is passed over.
part of stock

// What a new day promises of one title, whatever the order of its orders.
pub spec fn title_keeps_day_promises(
  orders: [Order],
  before: Stock,
  after: Stock,
  today: Day,
  allowances: Allowances,
) -> Bool {
  chases_requests(before, after, today, allowances)
    and announces_in_any_order(orders, before.queue.holds, after.queue.holds)
    and sends_for_copies(orders, before, after, today)
    and every order in orders { order.action is :release | :pull | :search }
}

// Only uncollected requests leave the queue. The rest keep their order, and are chased.
pub spec fn chases_requests(
  before: Stock,
  after: Stock,
  today: Day,
  allowances: Allowances,
) -> Bool {
  opaque
  kept = staying(before.queue.holds, today, allowances)
  after.queue.holds.size == kept.size and every i in 0..kept.size {
    is_chased(
      kept[i],
      after.queue.holds[i],
      before.shelved,
      after.shelved.is_empty(),
      today,
      allowances,
    )
  }
}

pub spec fn staying(holds: [Hold], today: Day, allowances: Allowances) -> [Hold] {
  holds.filter(hold => not is_uncollected(hold, today, allowances))
}

pub spec fn is_uncollected(hold: Hold, today: Day, allowances: Allowances) -> Bool {
  is_overdue(hold, :set_aside, today, allowances.hold_shelf)
}

spec fn is_overdue(hold: Hold, progress: Progress, today: Day, allowance: Int) -> Bool {
  hold.stage is :committed(commitment)
    and commitment.progress == progress
    and hold.job_day() != 0
    and today >= hold.job_day() + allowance
}

// A request that's due has one of the copies that were `free` pulled. If none is left, it waits.
// One that isn't due is as it was, but its job has a day.
spec fn is_chased(
  was: Hold,
  hold: Hold,
  free: Map<Book, Branch>,
  none_is_left: Bool,
  today: Day,
  allowances: Allowances,
) -> Bool {
  is_served = hold.stage is :committed(has)
    and has.progress is :pulling
    and free.get(has.book) == has.branch
    and hold.job_day() == today
  is_handled = is_overdue(was, :pulling, today, allowances.pull)
    or is_overdue(was, :pulling_from_hold_shelf, today, allowances.pull)
    or is_overdue(was, :traveling, today, allowances.van)
    or 0 < was.suspension_end() <= today
  hold.request == was.request
    and hold.pickup == was.pickup
    and hold.passes == was.passes
    and if is_handled {
      is_served or (none_is_left and hold.stage is :waiting)
    } else {
      hold.stage == was.stage
        and hold.day == if was.stage is :committed(_) and was.day == 0 { today } else { was.day }
    }
}

// The only orders with no request send for the copies that were released, and each begins a job.
// Every other such job stays, and has a day. Only a copy that's searched for leaves the shelves.
spec fn sends_for_copies(orders: [Order], before: Stock, after: Stock, today: Day) -> Bool {
  opaque
  (every order: Order {
    (orders.has(order) and order.request is none) == any was in before.queue.holds {
      has_ended(was, after.queue.holds) and sends_for(order, was)
    }
  })
    and adds_no_request_jobs(orders, before.no_request_jobs, after.no_request_jobs, today)
    and every book: Book {
      every branch: Branch {
        after.has_on_shelf(book, branch)
          == (before.has_on_shelf(book, branch)
            and not orders.has(Order { action: :search, book, branch }))
      }
    }
}

// An uncollected copy is pulled, and any other is searched for where it was last seen.
spec fn sends_for(order: Order, was: Hold) -> Bool {
  was.stage is :committed(had)
    and order == Order {
      action: if is_ready(was) { :pull } else { :search },
      book: had.book,
      branch: had.branch,
    }
}

spec fn adds_no_request_jobs(
  orders: [Order],
  had: Map<Book, NoRequestJob>,
  has: Map<Book, NoRequestJob>,
  today: Day,
) -> Bool {
  (every order in orders {
    if order.request is none {
      has.get(order.book) == NoRequestJob { action: order.action, branch: order.branch, day: today }
    }
  })
    and every book: Book {
      has.get(book) == dated(had.get(book), today)
        or any order in orders { order.book == book and order.request is none }
    }
}

spec fn dated(job: NoRequestJob?, today: Day) -> NoRequestJob? {
  if job is some(undated) and undated.day == 0 {
    NoRequestJob { ..undated, day: today }
  } else {
    job
  }
}

// Gives this day to each job that has none, and handles each request in turn. The orders are in the
// order that they arose, so the releases aren't yet first.
pub fn Stock.begin_day(edit self, route: Route, today: Day, allowances: Allowances) -> DayResult {
  proved require @is_on(route) and allowances.hold_shelf >= 1
  claim @is_on(route)
  claim title_keeps_day_promises(result.orders, old self, self, today, allowances)
  claim every order in result.orders { (old self).knows(order.book) }
  claim every request: Request {
    result.expired.has(request) == any was in old @queue.holds {
      was.request == request and is_uncollected(was, today, allowances)
    }
  }

  claim every request: Request {
    @lists(request) == ((old self).lists(request) and not result.expired.has(request))
  }

  date_no_request_jobs(edit @no_request_jobs, today)
  orders = handle_all(
    edit @queue,
    edit @shelved,
    edit @no_request_jobs,
    route,
    today,
    allowances,
    proof_only(old self),
  )
  spec handled = @queue.holds
  expired = @queue.leave_where(hold => expires(hold, today, allowances))
  proof filter_same(
    handled,
    hold => not expires(hold, today, allowances),
    hold => not is_uncollected(hold, today, allowances),
  )
  proof day_keeps_rules(
    old self,
    handled,
    @queue,
    @shelved,
    @no_request_jobs,
    orders,
    route,
    today,
    allowances,
  )
  proof day_is_announced(old self, handled, self, orders, today, allowances)
  DayResult { orders, expired }
}

fn date_no_request_jobs(edit no_request_jobs: Map<Book, NoRequestJob>, today: Day) {
  claim every book: Book {
    no_request_jobs.get(book) == dated((old no_request_jobs).get(book), today)
  }

  for _, edit job in no_request_jobs {
    if job.day == 0 { job.day = today }
  }
}

// Those who expire are left in the queue, since taking each out would move all of those behind.
fn handle_all(
  edit queue: Queue,
  edit shelved: Map<Book, Branch>,
  edit no_request_jobs: Map<Book, NoRequestJob>,
  route: Route,
  today: Day,
  allowances: Allowances,
  before: ProofOnly<Stock>,
) -> List<Order> {
  proved require before.is_on(route)
    and queue == before.queue
    and identical(shelved, before.shelved)
  proved require adds_no_request_jobs([], before.no_request_jobs, no_request_jobs, today)
  claim queue.max_passes == old queue.max_passes
  claim are_handled(before, queue.holds.size, queue.holds, shelved, result, today, allowances)
  claim adds_no_request_jobs(result, before.no_request_jobs, no_request_jobs, today)

  if queue.holds.is_empty() { return [] }

  var orders = List<Order>(), books = BookSearch.new(shelved, route)
  for at in 0..queue.holds.size {
    invariant books.covers(shelved) and queue.max_passes == old queue.max_passes
    invariant are_handled(before, at, queue.holds, shelved, orders, today, allowances)
    invariant adds_no_request_jobs(orders, before.no_request_jobs, no_request_jobs, today)

    hold = queue.holds[at]
    if hold.stage is :committed(had) and hold.job_day() == 0 {
      queue.set_job(at, had, today)
    } else if expires(hold, today, allowances) {
      free_book_of(hold, edit shelved, edit no_request_jobs, today, edit orders)
    } else if is_due(hold, today, allowances) {
      search_for_book_of(hold, edit no_request_jobs, today, edit orders)
      queue.set_waiting(at)
      book = books.nearest(shelved, route, hold.pickup) else continue
      order_pull(edit queue, edit shelved, book, at, today, edit orders, first: at)
    }
  }

  orders
}

// Its job is overdue, or its suspension has ended.
fn is_due(hold: Hold, today: Day, allowances: Allowances) -> Bool {
  match hold.stage {
    :waiting => false
    :suspended => 0 < hold.suspension_end() <= today

    // Adding an allowance to a day could overflow.
    :committed(commitment) =>
      hold.job_day() > 0 and today - hold.job_day() >= allowances.of(commitment.progress)
  }
}

fn expires(hold: Hold, today: Day, allowances: Allowances) -> Bool {
  hold.stage is :committed(Commitment { progress: :set_aside, .. })
    and is_due(hold, today, allowances)
}

// Releases any copy that `hold` has, and has it searched for where it was last seen.
fn search_for_book_of(
  hold: Hold,
  edit no_request_jobs: Map<Book, NoRequestJob>,
  today: Day,
  edit orders: List<Order>,
) {
  :committed(commitment) = hold.stage else return
  orders.push(release_order(hold, commitment))
  orders.push(Order { action: :search, book: commitment.book, branch: commitment.branch })
  no_request_jobs[commitment.book] = NoRequestJob {
    action: :search,
    branch: commitment.branch,
    day: today,
  }
}
