// The words that claims use for the state of one title's stock. promises.stet has those for a
// change.
part of stock

pub spec fn Stock.lists(self, request: Request) -> Bool {
  any hold in @queue.holds { hold.request == request }
}

pub spec fn Stock.is_suspended(self, request: Request) -> Bool {
  any hold in @queue.holds { hold.request == request and hold.stage is :suspended }
}

pub spec fn Stock.picks_up(self, request: Request, pickup: Branch) -> Bool {
  any hold in @queue.holds { hold.request == request and hold.pickup == pickup }
}

pub spec fn Stock.knows(self, book: Book) -> Bool {
  is_known(@queue, @shelved, book) or @no_request_jobs.has(book)
}

spec fn is_known(queue: Queue, shelved: Map<Book, Branch>, book: Book) -> Bool {
  shelved.has(book) or any hold in queue.holds { hold.book() == book }
}

// The order is outstanding, and has been since this day.
pub spec fn Stock.has_job(self, order: Order, day: Day) -> Bool {
  (any hold in @queue.holds { directs(order, hold) and hold.job_day() == day })
    or (order.request is none
      and @no_request_jobs.get(order.book)
        == NoRequestJob { action: order.action, branch: order.branch, day })
}

// The copy's job is on this branch's list, and is neither a shipment nor a pull from the open
// shelves. So it's set aside there, or staff are to fetch it from the hold shelf or search for it.
pub spec fn Stock.is_held_at(self, book: Book, branch: Branch) -> Bool {
  (any hold in @queue.holds {
    hold.stage is :committed(has)
      and has.book == book
      and has.branch == branch
      and is_on_hold_shelf(hold)
  })
    or (@no_request_jobs.get(book) is some(job)
      and job.branch == branch
      and job.action is not :ship)
}

// The copy is on the open shelves at this branch, whether it's free or has yet to be pulled.
pub spec fn Stock.has_on_shelf(self, book: Book, branch: Branch) -> Bool {
  is_on_shelf(@queue, @shelved, book, branch)
}

spec fn is_on_shelf(queue: Queue, shelved: Map<Book, Branch>, book: Book, branch: Branch) -> Bool {
  shelved.get(book) == branch or any hold in queue.holds {
    hold.stage == :committed(Commitment { book, branch, progress: :pulling })
  }
}

pub spec fn Stock.is_on(self, route: Route) -> Bool {
  are_on(route, @queue, @shelved) and every _, job in @no_request_jobs { route.has(job.branch) }
}

// Every branch that's recorded is on the route.
spec fn are_on(route: Route, queue: Queue, shelved: Map<Book, Branch>) -> Bool {
  (every _, branch in shelved { route.has(branch) }) and every hold in queue.holds {
    route.has(hold.pickup)
      and if hold.stage is :committed(commitment) { route.has(commitment.branch) }
  }
}

pub spec fn is_in_place(hold: Hold) -> Bool {
  if hold.stage is :committed(Commitment { branch, progress: :set_aside, .. }) {
    branch == hold.pickup
  }
}

// No copy is both committed and free.
spec fn are_apart(queue: Queue, shelved: Map<Book, Branch>) -> Bool {
  every hold in queue.holds {
    if hold.book() is some(book) { not shelved.has(book) }
  }
}

// A copy that has a job with no request is neither committed nor free.
spec fn jobs_are_apart(
  queue: Queue,
  shelved: Map<Book, Branch>,
  no_request_jobs: Map<Book, NoRequestJob>,
) -> Bool {
  (every book, _ in no_request_jobs { not shelved.has(book) }) and every hold in queue.holds {
    if hold.book() is some(book) { not no_request_jobs.has(book) }
  }
}
