// What follows from the router's claims, in the words of those who rely on it.
//
// Each `proof fn` is a law. Its `claim` lines are guaranteed wherever its `require` lines hold, and
// the lines below those only guide the prover. The lemmas that they call are in proofs/.
part of holdrouter

// Across all titles, no request is open twice and no copy is committed twice.
pub proof fn commitments_are_exclusive(router: Router, a: Title, i: Int, b: Title, j: Int) {
  require 0 <= i < router.holds(a).size and 0 <= j < router.holds(b).size
  require a != b or i != j

  claim router.holds(a)[i].request != router.holds(b)[j].request
  claim router.holds(a)[i].book() is none or router.holds(a)[i].book() != router.holds(b)[j].book()
}

// Every count of passes is within the limit that the router was made with.
pub proof fn passes_are_limited(router: Router, title: Title) {
  claim every hold in router.holds(title) { hold.passes <= router.max_passes }
}

spec fn Router.commits(self, book: Book, request: Request) -> Bool {
  @request_titles.get(request) is some(title)
    and any hold in @holds(title) { hold.request == request and hold.book() == book }
}

// What a caller that only sees orders believes, once it has carried these out. A release withdraws
// a promise, and any other order for a request makes one.
spec fn believes(start: Router, done: [Order], book: Book, request: Request) -> Bool {
  last = done.last() else return start.commits(book, request)
  if last.book == book and last.request == request { return last.action is not :release }
  believes(start, done[..done.size - 1], book, request)
}

// A caller that agreed with the router before an event or a new day agrees with it afterwards.
pub proof fn caller_keeps_up(
  before: Router,
  after: Router,
  title: Title,
  reported: Book?,
  allowances: Allowances,
  orders: [Order],
  book: Book,
  request: Request,
) {
  require router_keeps_event_promises(orders, before, after, title, reported)
    or router_keeps_day_promises(orders, before, after, allowances)

  claim believes(before, orders, book, request) == after.commits(book, request)

  orders_tell(before, after, title, reported, allowances, orders, book, request)
  beliefs_are_told(before, orders, book, request)
}

// However far the caller has got through an event's or a day's orders, it hasn't promised one copy
// to two readers, or two copies to one.
pub proof fn caller_never_promises_twice(
  before: Router,
  after: Router,
  title: Title,
  reported: Book?,
  allowances: Allowances,
  orders: [Order],
  done: Int,
  book: Book,
  request: Request,
  other_book: Book,
  other_request: Request,
) {
  require router_keeps_event_promises(orders, before, after, title, reported)
    or router_keeps_day_promises(orders, before, after, allowances)
  require 0 <= done <= orders.size
  require believes(before, orders[..done], book, request)
  require believes(before, orders[..done], other_book, other_request)

  claim (book == other_book) == (request == other_request)

  beliefs_are_told(before, orders[..done], book, request)

  // The same goes for the other promise.
  beliefs_are_told(before, orders[..done], other_book, other_request)

  // Releases come first, so the caller's promises are all old ones, or else all new ones.
  if orders[..done].all(order => order.action is :release) {
    commits_one_to_one(before, book, request, other_book, other_request)
  } else {
    prove every i in done..orders.size { orders[i].action is not :release }
    beliefs_are_told(before, orders, book, request)
    beliefs_are_told(before, orders, other_book, other_request)
    prove believes(before, orders, book, request)
    prove believes(before, orders, other_book, other_request)
    caller_keeps_up(before, after, title, reported, allowances, orders, book, request)
    caller_keeps_up(before, after, title, reported, allowances, orders, other_book, other_request)
    commits_one_to_one(after, book, request, other_book, other_request)
  }
}

spec fn Router.has_ready(self, book: Book, request: Request) -> Bool {
  @request_titles.get(request) is some(title) and any hold in @holds(title) {
    hold.request == request and hold.book() == book and is_ready(hold)
  }
}

// Whether a reader has a pickup notice for this copy, once the caller has carried these orders out.
// Setting it aside sends one, and only a release withdraws it.
spec fn has_notice(start: Router, done: [Order], book: Book, request: Request) -> Bool {
  last = done.last() else return start.has_ready(book, request)
  if last.book == book and last.request == request and last.action is :set_aside | :release {
    return last.action is :set_aside
  }

  has_notice(start, done[..done.size - 1], book, request)
}

// After any event or new day, a reader has a notice if their copy is ready to collect, and only
// then.
pub proof fn notices_are_true(
  before: Router,
  after: Router,
  title: Title,
  reported: Book?,
  allowances: Allowances,
  orders: [Order],
  book: Book,
  request: Request,
) {
  require router_keeps_event_promises(orders, before, after, title, reported)
    or router_keeps_day_promises(orders, before, after, allowances)

  claim has_notice(before, orders, book, request) == after.has_ready(book, request)

  orders_tell(before, after, title, reported, allowances, orders, book, request)
  notices_are_told(before, orders, book, request)
}

// While anybody is waiting for a title, each copy of it that's on a shelf is being pulled.
pub proof fn no_copy_sits_unclaimed(router: Router, title: Title, book: Book, branch: Branch) {
  require router.stock(title).has_on_shelf(book, branch)
  require any hold in router.holds(title) { hold.stage is :waiting }

  claim any hold in router.holds(title) { hold.book() == book }
}

// A copy that's set aside is held at the branch that lists it.
pub proof fn set_aside_copies_are_held(router: Router, job: Job) {
  require router.has_job(job) and job.order.action is :set_aside

  claim router.stock(job.title).is_held_at(job.order.book, job.order.branch)
}

// It stays so through every day, and every event but its own scan, loan or loss.
pub proof fn held_copies_stay_held(
  before: Router,
  after: Router,
  title: Title,
  reported: Book?,
  allowances: Allowances,
  orders: [Order],
  book_title: Title,
  book: Book,
  branch: Branch,
) {
  require router_keeps_event_promises(orders, before, after, title, reported)
    or router_keeps_day_promises(orders, before, after, allowances)
  require before.stock(book_title).is_held_at(book, branch) and book != reported

  claim after.stock(book_title).is_held_at(book, branch)

  was = before.stock(book_title)
  now = after.stock(book_title)
  if router_keeps_day_promises(orders, before, after, allowances) {
    own = before.orders_for(orders, book_title)
    day_keeps_held(own, was, now, after.today, allowances, book, branch)
  } else if book_title == title {
    event_keeps_held(orders, was, now, reported, before.today, book, branch)
  }
}

// Meanwhile it's on that branch's list, and isn't free.
pub proof fn held_copies_are_listed(router: Router, title: Title, book: Book, branch: Branch) {
  require router.stock(title).is_held_at(book, branch)

  claim router.stock(title).job_of(title, book) is some(job)
    and router.has_job(job)
    and job.order.book == book
    and job.order.branch == branch
  claim every shelf: Branch { not router.stock(title).has_on_shelf(book, shelf) }
}

// A new day only closes a request whose copy has been on the hold shelf for the whole allowance. It
// costs nobody else a place or a pass.
pub proof fn a_day_does_no_harm(
  before: Router,
  after: Router,
  allowances: Allowances,
  orders: [Order],
  title: Title,
  was: Hold,
) {
  require router_keeps_day_promises(orders, before, after, allowances)
    and before.holds(title).has(was)

  claim after.stock(title).lists(was.request)
    or (is_ready(was)
      and was.job_day() > 0
      and after.today - was.job_day() >= allowances.hold_shelf)
  claim same_places(staying(before.holds(title), after.today, allowances), after.holds(title))
  claim every hold in after.holds(title) {
    if hold.request == was.request { hold.passes == was.passes }
  }

  prove chases_requests(before.stock(title), after.stock(title), after.today, allowances)
  prove is_uncollected(was, after.today, allowances)
    or staying(before.holds(title), after.today, allowances).has(was)
}

// After a day's report, each request's job has a day and is within its allowance. So nobody is kept
// from other copies by one that isn't coming.
pub proof fn no_job_is_left_overdue(
  before: Router,
  after: Router,
  allowances: Allowances,
  orders: [Order],
  job: Job,
) {
  require router_keeps_day_promises(orders, before, after, allowances) and after.today >= 1
  require allowances.pull >= 1 and allowances.van >= 1 and allowances.hold_shelf >= 1
  require after.has_job(job) and job.order.request is not none

  claim job.day >= 1
  claim after.today - job.day < match job.order.action {
    :ship => allowances.van
    :set_aside => allowances.hold_shelf
    else => allowances.pull
  }

  prove chases_requests(before.stock(job.title), after.stock(job.title), after.today, allowances)
}

// Each job names a branch on the route, so it's on that branch's list. No copy has another.
pub proof fn jobs_are_listed_once(router: Router, job: Job, other: Job) {
  require router.has_job(job) and router.has_job(other)

  claim router.route.has(job.order.branch)
  claim if job.order.book == other.order.book { job == other }
}

// A router that's started from another's queues, and from the jobs with no request that its
// branches list, has every job that the other had, with its day.
pub proof fn a_move_loses_no_job(
  before: Router,
  after: Router,
  requests: [OpenRequest],
  copies: [FreeCopy],
  jobs: [Job],
  job: Job,
) {
  require is_started(after.stock(job.title), job.title, requests, copies, jobs)
  require holds_of(requests, job.title) == before.holds(job.title)
  require before.has_job(job) and (job.order.request is not none or jobs.has(job))

  claim after.has_job(job)
}
