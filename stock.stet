// Routes the copies of one title among the readers who want it. Its events are here, apart from a
// scan and a new day, which have scan.stet and day.stet.

part choices, day, promises, pulls, scan, stock_terms
part proofs/fill, proofs/held, proofs/settle, proofs/stock_day

import bytes { Bytes }
import ./ids { Book, Branch, Day, Request, Title }
import ./jobs {
  Allowances, DayResult, Job, NoRequestJob, can_lack_request, dates_jobs, keeps_ends,
  tracks_no_request_jobs,
}
import ./orders {
  Order, announces, announces_in_any_order, directs, handles_only, has_ended, is_on_hold_shelf,
  is_ready, needs_release, release_first, releases,
}
import ./queue {
  Commitment, Hold, Progress, Queue, Stage, costs_nothing, passes_are_counted, same_places,
  same_places_without,
}
import ./route { Route }

// `shelved` has the copies that are free to be pulled, and `no_request_jobs` those that have a job
// with no request. Any other copy that isn't committed, such as one on loan, is unknown until its
// next scan.
//
// Each event changes the queue and the shelves, and then calls `settle`. They're only out of
// balance in between, so the helpers that run then take the fields and not a Stock. `today` is the
// day that an event's new jobs have.
pub type Stock {
  pub readonly queue: Queue,
  pub readonly shelved: Map<Book, Branch> = Map(),
  pub readonly no_request_jobs: Map<Book, NoRequestJob> = Map(),
}
  claim are_apart(@queue, @shelved)
  // A copy that's set aside is at its reader's branch, which is the one that lists it.
  claim every hold in @queue.holds { is_in_place(hold) }
  // No copy has two jobs, and none that has a job is free.
  claim jobs_are_apart(@queue, @shelved, @no_request_jobs)
  claim every _, job in @no_request_jobs { can_lack_request(job.action) }
  // Nobody waits while a copy sits unclaimed on a shelf.
  claim @shelved.is_empty() or every hold in @queue.holds { hold.stage is not :waiting }
  claim every method { @queue.max_passes == old @queue.max_passes }
  claim every method except [request, change_pickup, cancel, fill, begin_day] {
    same_places(old @queue.holds, @queue.holds)
  }
  claim every method except [request, cancel, fill, begin_day] {
    every request: Request { @lists(request) == (old self).lists(request) }
  }
  claim every method { passes_are_counted(old @queue.holds, @queue.holds) }
  claim every method except [suspend, resume, cancel, fill, begin_day] {
    every request: Request { @is_suspended(request) == (old self).is_suspended(request) }
  }
  claim every method except [suspend] { keeps_ends(old @queue.holds, @queue.holds, none) }
  // Only a scan brings in a copy.
  claim every method except [scan, give_to_reader, send_home] {
    every book: Book {
      if @knows(book) { (old self).knows(book) }
    }
  }

// "errands" is the name that snapshots have always stored these jobs under.
pub Stock is Bytes { no_request_jobs as "errands" }

pub fn Stock.new(max_passes: Size) -> Stock { Stock { queue: Queue.new(max_passes) } }

// Takes over work that's under way, and has free copies pulled for those who are waiting.
pub fn Stock.start(
  route: Route,
  take queue: Queue,
  take shelved: Map<Book, Branch>,
  take no_request_jobs: Map<Book, NoRequestJob>,
) -> (Stock, List<Order>) {
  proved require are_on(route, queue, shelved) and are_apart(queue, shelved)
  proved require every hold in queue.holds { is_in_place(hold) }
  proved require jobs_are_apart(queue, shelved, no_request_jobs)
  proved require every _, job in no_request_jobs {
    route.has(job.branch) and can_lack_request(job.action)
  }

  claim result.0.is_on(route) and result.0.queue.max_passes == old queue.max_passes
  claim identical(result.0.no_request_jobs, old no_request_jobs)
  claim takes_over(old queue.holds, result.0.queue.holds)
  claim adds_pulls([], result.1, old queue.holds, result.0.queue.holds, old shelved)
  claim every book, branch in result.0.shelved { (old shelved).get(book) == branch }
  claim every book: Book {
    every branch: Branch {
      result.0.has_on_shelf(book, branch) == is_on_shelf(old queue, old shelved, book, branch)
    }
  }

  orders = pull_for_all(edit queue, edit shelved, route)
  (Stock { queue, shelved, no_request_jobs }, orders)
}

pub fn Stock.request(
  edit self,
  route: Route,
  request: Request,
  pickup: Branch,
  today: Day,
) -> List<Order> {
  proved require @is_on(route) and route.has(pickup)
  proved require every hold in @queue.holds { hold.request != request }
  claim @is_on(route)
  claim title_keeps_event_promises(result, old self, self, none, today)
  claim same_places(old @queue.holds + [Hold { request, pickup }], @queue.holds)

  var orders = List<Order>()
  @queue.join(request, pickup)
  settle(edit @queue, edit @shelved, route, today, edit orders)
  orders
}

pub fn Stock.suspend(
  edit self,
  route: Route,
  request: Request,
  end: Day,
  today: Day,
) -> List<Order> {
  proved require @is_on(route) and @lists(request)
  claim @is_on(route)
  claim every other: Request {
    @is_suspended(other) == (other == request or (old self).is_suspended(other))
  }

  claim keeps_ends(old @queue.holds, @queue.holds, request)
  claim every hold in @queue.holds {
    if hold.request == request { hold.suspension_end() == end }
  }

  claim title_keeps_event_promises(result, old self, self, none, today)

  var orders = List<Order>()
  at = position(@queue, request)
  hold = @queue.holds[at]
  @queue.set_suspended(at, end)
  free_book_of(hold, edit @shelved, edit @no_request_jobs, today, edit orders)
  spec midway = @event_state(orders)
  settle(edit @queue, edit @shelved, route, today, edit orders)
  proof settling_keeps_promises(old self, midway, @event_state(orders), none, today)
  orders
}

pub fn Stock.resume(edit self, route: Route, request: Request, today: Day) -> List<Order> {
  proved require @is_on(route) and @lists(request)
  claim @is_on(route)
  claim every other: Request {
    @is_suspended(other) == (other != request and (old self).is_suspended(other))
  }

  claim title_keeps_event_promises(result, old self, self, none, today)

  var orders = List<Order>()
  at = position(@queue, request)
  if @queue.holds[at].stage is :suspended { @queue.set_waiting(at) }
  settle(edit @queue, edit @shelved, route, today, edit orders)
  orders
}

pub fn Stock.change_pickup(edit self, request: Request, pickup: Branch, today: Day) -> List<Order> {
  proved require @lists(request)
  claim costs_nothing(request, old @queue.holds, @queue.holds)
  claim redirects(result, old @queue.holds, @queue.holds, request, pickup, today)
  claim if (old self).picks_up(request, pickup) { identical(self, old self) }
  claim every route: Route {
    if (old self).is_on(route) and route.has(pickup) { @is_on(route) }
  }

  claim title_keeps_event_promises(result, old self, self, none, today)

  at = position(@queue, request)
  hold = @queue.holds[at]
  if hold.pickup == pickup { return [] }

  @queue.set_pickup(at, pickup)
  :committed(had) = hold.stage else return []
  match had.progress {
    :pulling | :pulling_from_hold_shelf => []

    // The copy's shipment begins again, since it may have further to go.
    :traveling => {
      @queue.set_job(at, had, today)
      []
    }

    // It's on the wrong hold shelf now, so its notice is withdrawn.
    :set_aside => {
      pull = Commitment { ..had, progress: :pulling_from_hold_shelf }
      @queue.set_job(at, pull, today)
      [release_order(hold, had), order_for(hold, pull)]
    }
  }
}

pub fn Stock.cancel(edit self, route: Route, request: Request, today: Day) -> List<Order> {
  proved require @is_on(route) and @lists(request)
  claim @is_on(route)
  claim every other: Request {
    @is_suspended(other) == (other != request and (old self).is_suspended(other))
  }

  claim title_keeps_event_promises(result, old self, self, none, today)
  claim same_places_without(request, old @queue.holds, @queue.holds)
  claim every other: Request {
    @lists(other) == (other != request and (old self).lists(other))
  }

  var orders = List<Order>()
  close(edit @queue, edit @shelved, edit @no_request_jobs, request, today, edit orders)
  spec midway = @event_state(orders)
  settle(edit @queue, edit @shelved, route, today, edit orders)
  proof settling_keeps_promises(old self, midway, @event_state(orders), none, today)
  orders
}

// Closes a request whose reader has borrowed this copy, which needn't be the one committed to it.
pub fn Stock.fill(
  edit self,
  route: Route,
  request: Request,
  book: Book,
  today: Day,
) -> List<Order> {
  proved require @is_on(route) and @lists(request)
  claim @is_on(route)
  claim every other: Request {
    @is_suspended(other) == (other != request and (old self).is_suspended(other))
  }

  claim title_keeps_event_promises(result, old self, self, book, today)
  claim handles_only(result, none)
  claim same_places_without(request, old @queue.holds, @queue.holds)
  claim every other: Request {
    @lists(other) == (other != request and (old self).lists(other))
  }

  claim not @knows(book)

  var orders = List<Order>()
  forget(edit @queue, edit @shelved, edit @no_request_jobs, book, edit orders)
  close(edit @queue, edit @shelved, edit @no_request_jobs, request, today, edit orders)
  spec midway = @event_state(orders)
  proof closing_keeps_promises(old self, midway, request, book, route, today)
  settle(edit @queue, edit @shelved, route, today, edit orders)
  proof settling_keeps_promises(old self, midway, @event_state(orders), book, today)
  orders
}

// Does without a copy that's missing, or lent to somebody with no request.
pub fn Stock.remove_book(edit self, route: Route, book: Book, today: Day) -> List<Order> {
  proved require @is_on(route)
  claim @is_on(route)
  claim title_keeps_event_promises(result, old self, self, book, today)
  claim handles_only(result, none)
  claim not @knows(book)

  var orders = List<Order>()
  forget(edit @queue, edit @shelved, edit @no_request_jobs, book, edit orders)
  settle(edit @queue, edit @shelved, route, today, edit orders)
  orders
}

// Returns the jobs that belong to a branch, given this stock's title.
pub fn Stock.jobs(self, title: Title, branch: Branch) -> List<Job> {
  claim every job: Job {
    result.has(job)
      == (job.title == title and job.order.branch == branch and @has_job(job.order, job.day))
  }

  claim result.all_distinct(job => job.order.book)

  var jobs = List<Job>()
  for at, hold in @queue.holds {
    invariant every job: Job {
      jobs.has(job)
        == (job.title == title and job.order.branch == branch and any i in 0..at {
          directs(job.order, @queue.holds[i]) and @queue.holds[i].job_day() == job.day
        })
    }

    :committed(commitment) = hold.stage else continue
    order = order_for(hold, commitment)
    if order.branch == branch { jobs.push(Job { order, title, day: hold.job_day() }) }
  }

  for book, stored in @no_request_jobs {
    invariant every job: Job {
      jobs.has(job)
        == (job.title == title
          and job.order.branch == branch
          and @has_job(job.order, job.day)
          and not _rest.has(job.order.book))
    }

    order = stored.order(book)
    if order.branch == branch { jobs.push(Job { order, title, day: stored.day }) }
  }

  jobs
}

fn close(
  edit queue: Queue,
  edit shelved: Map<Book, Branch>,
  edit no_request_jobs: Map<Book, NoRequestJob>,
  request: Request,
  today: Day,
  edit orders: List<Order>,
) {
  proved require any hold in queue.holds { hold.request == request }

  at = position(queue, request)
  hold = queue.holds[at]
  queue.leave(at)
  free_book_of(hold, edit shelved, edit no_request_jobs, today, edit orders)
}

// Forgets a copy. A request that had it goes back to waiting, in its place.
fn forget(
  edit queue: Queue,
  edit shelved: Map<Book, Branch>,
  edit no_request_jobs: Map<Book, NoRequestJob>,
  book: Book,
  edit orders: List<Order>,
) {
  shelved.swap_remove(book)
  no_request_jobs.swap_remove(book)
  at = queue.find_holder(book) else return
  if queue.holds[at].stage is :committed(commitment) {
    orders.push(release_order(queue.holds[at], commitment))
  }

  queue.set_waiting(at)
}

fn position(queue: Queue, request: Request) -> Int {
  proved require any hold in queue.holds { hold.request == request }

  queue.find(request) else panic("the router only passes on a request that it filed here")
}

// Frees any copy that `hold` had, once the queue has stopped recording that commitment.
fn free_book_of(
  hold: Hold,
  edit shelved: Map<Book, Branch>,
  edit no_request_jobs: Map<Book, NoRequestJob>,
  today: Day,
  edit orders: List<Order>,
) {
  :committed(commitment) = hold.stage else return
  orders.push(release_order(hold, commitment))
  Commitment { book, branch, progress } = commitment
  match progress {
    :pulling => shelved[book] = branch

    // These aren't on the open shelves, so they're routed at their next scan.
    :traveling => no_request_jobs[book] = NoRequestJob {
      action: :ship,
      branch: hold.pickup,
      day: hold.job_day(),
    }
    :set_aside | :pulling_from_hold_shelf => {
      no_request_jobs[book] = NoRequestJob { action: :pull, branch, day: today }
      orders.push(Order { action: :pull, book, branch })
    }
  }
}

fn order_for(hold: Hold, commitment: Commitment) -> Order {
  book = commitment.book
  request = hold.request
  match commitment.progress {
    :pulling => Order { action: :pull, book, branch: commitment.branch, request }
    :traveling => Order { action: :ship, book, branch: hold.pickup, request }
    :set_aside => Order { action: :set_aside, book, branch: hold.pickup, request }
    :pulling_from_hold_shelf => Order {
      action: :pull_from_hold_shelf,
      book,
      branch: commitment.branch,
      request,
    }
  }
}

fn release_order(hold: Hold, commitment: Commitment) -> Order {
  Order {
    action: :release,
    book: commitment.book,
    branch: commitment.branch,
    request: hold.request,
  }
}
