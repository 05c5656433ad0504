// Decides where each returned book should go, and which branch should pull a copy.

// A panic would close the caller's router, and a call that never ended would hold its lock.
must not panic
must terminate

part laws, proofs/events, proofs/laws, proofs/router_day, proofs/start

import bytes { Bytes }
import crc
import ./ids { Book, Branch, Day, Request, Title }
import ./jobs { Allowances, DayResult, Job, keeps_ends }
import ./orders { Order, announces_in_any_order, is_ready, release_first }
import ./queue {
  Commitment, Hold, costs_nothing, passes_are_counted, same_places, same_places_without,
}
import ./route { BadRoute, Route }
import ./start {
  BadStart, FreeCopy, OpenRequest, are_first_pulls, are_sound_copies, are_sound_jobs,
  are_sound_requests, are_started, file_books, file_requests, files_books, files_requests,
  holds_are_listed, holds_of, is_started, start_stocks,
}
import ./stock {
  Stock, any_order_will_do, chases_requests, chooses_reader, day_keeps_held, event_keeps_held,
  is_uncollected, places_copy, redirects, staying, title_keeps_day_promises,
  title_keeps_event_promises,
}

// A day can't be taken back, so one that's further than this after the last is taken for a slip.
const max_day_step = 14

// Why a report was refused. A refused report changes nothing.
pub type Refusal =
  // The branch isn't on the van's route.
  | unknown_branch
  // A request with this number is already open.
  | duplicate_request
  // No request with this number is open.
  | unknown_request
  // The copy was last scanned as another title, and hasn't been lent or reported missing since.
  | wrong_title
  // A day is below 1, or a suspension's end is negative.
  | bad_day
  // The day is before the last one that was reported.
  | earlier_day
  // An allowance is below 1.
  | bad_allowance
  // The day is more than 14 after the last one that was reported.
  | distant_day

// The bytes aren't a whole snapshot, or what they describe breaks a rule.
pub type BadSnapshot = damaged

pub type Router {
  route: Route,
  max_passes: Size,
  stocks: Map<Title, Stock> = Map(),
  request_titles: Map<Request, Title> = Map(),
  book_titles: Map<Book, Title> = Map(),
  // The last day that was reported.
  today: Day = 0,
}
  claim every _, stock in @stocks { stock.queue.max_passes == @max_passes }
  // Every branch that it has recorded is on the van's route.
  claim every _, stock in @stocks { stock.is_on(@route) }
  // Each number that it has filed leads somewhere.
  claim every request, title in @request_titles {
    @stocks.get(title) is some(stock) and stock.lists(request)
  }
  claim every _, title in @book_titles { @stocks.has(title) }
  // Each request and each copy belongs to one title, so what holds in every queue holds overall.
  // The proof of `load` is only found if this comes after the claims above.
  claim every title, stock in @stocks { is_filed(stock, title, @request_titles, @book_titles) }
  claim every method { @route == old @route and @max_passes == old @max_passes }
  claim every method except [begin_day] { @today == old @today }
  // Once it has a day, no call moves that back, or on by more than two weeks.
  claim every method { old @today == 0 or old @today <= @today <= old @today + 14 }
  // A copy's title is only recorded by a scan, and only forgotten once it's lent or missing.
  claim every method except [scan, fill, remove_book] { @book_titles == old @book_titles }
  // A refused report changes nothing.
  claim every method {
    if fails { identical(self, old self) }
  }
  // No reader is passed over without it being counted.
  claim every method {
    every title: Title { passes_are_counted((old self).holds(title), @holds(title)) }
  }
  // Nobody's place changes, unless somebody joins or leaves.
  claim every method except [request, change_pickup, cancel, fill, begin_day] {
    every title: Title { same_places((old self).holds(title), @holds(title)) }
  }
  // No other event suspends a request, or ends its suspension.
  claim every method except [suspend, resume, cancel, fill, begin_day] {
    every request: Request { @is_suspended(request) == (old self).is_suspended(request) }
  }
  // Only suspending a request changes when its suspension ends.
  claim every method except [suspend] {
    every title: Title { keeps_ends((old self).holds(title), @holds(title), none) }
  }

Router is Bytes

spec fn is_filed(
  stock: Stock,
  title: Title,
  request_titles: Map<Request, Title>,
  book_titles: Map<Book, Title>,
) -> Bool {
  (every hold in stock.queue.holds { request_titles.get(hold.request) == title })
    and (every hold in stock.queue.holds {
      if hold.book() is some(book) { book_titles.get(book) == title }
    })
    and (every book, _ in stock.shelved { book_titles.get(book) == title })
    and (every book, _ in stock.no_request_jobs { book_titles.get(book) == title })
}

// A title that has never been reported has no requests and no copies.
spec fn Router.stock(self, title: Title) -> Stock { @stocks.get(title) else Stock.new(@max_passes) }

// An event has kept its promises for this title, and no other title has changed. `book` is the copy
// that it was about, if any.
spec fn router_keeps_event_promises(
  orders: [Order],
  before: Router,
  after: Router,
  title: Title,
  book: Book?,
) -> Bool {
  title_keeps_event_promises(orders, before.stock(title), after.stock(title), book, before.today)
    and every other: Title {
      other == title or identical(after.stocks.get(other), before.stocks.get(other))
    }
}

// A new day has kept its promises for every title. Each order is for one title, and the releases of
// all titles come first.
spec fn router_keeps_day_promises(
  orders: [Order],
  before: Router,
  after: Router,
  allowances: Allowances,
) -> Bool {
  release_first(orders)
    and after.book_titles == before.book_titles
    and (every order in orders { before.book_titles.has(order.book) })
    and every title: Title {
      title_keeps_day_promises(
        before.orders_for(orders, title),
        before.stock(title),
        after.stock(title),
        after.today,
        allowances,
      )
    }
}

spec fn Router.orders_for(self, orders: [Order], title: Title) -> [Order] {
  orders.filter(order => @book_titles.get(order.book) == title)
}

// The request's copy has been on the hold shelf for the whole allowance.
spec fn Router.is_uncollected(self, request: Request, today: Day, allowances: Allowances) -> Bool {
  @request_titles.get(request) is some(title) and any hold in @stock(title).queue.holds {
    hold.request == request and is_uncollected(hold, today, allowances)
  }
}

// The request is in some title's queue.
spec fn Router.is_open(self, request: Request) -> Bool {
  any _, stock in @stocks { stock.lists(request) }
}

// A suspended request has no copy, since `suspended` and `committed` are different stages.
spec fn Router.is_suspended(self, request: Request) -> Bool {
  @request_titles.get(request) is some(title)
    and @stocks.get(title) is some(stock)
    and stock.is_suspended(request)
}

spec fn Router.has_job(self, job: Job) -> Bool {
  @stocks.get(job.title) is some(stock) and stock.has_job(job.order, job.day)
}

// The copy's title is now this one, or is forgotten, and every other copy's is as it was.
spec fn files_book(before: Router, after: Router, book: Book, title: Title?) -> Bool {
  every each: Book {
    after.book_titles.get(each) == if each == book { title } else { before.book_titles.get(each) }
  }
}

// `branches` is the van's loop, in the order that it's driven. `max_passes` is how many times a
// reader may be passed over for someone nearer.
export fn Router.new(branches: [Branch], max_passes: Size) -> Router fails BadRoute {
  claim succeeds == (branches.size > 0 and branches.all_distinct(branch => branch))
  claim if succeeds {
    result.route.branches == branches and result.max_passes == max_passes and result.today == 0
  }

  claim if succeeds { result.stocks.is_empty() and result.book_titles.is_empty() }

  Router { route: Route.new(branches), max_passes }
}

// Makes a router from work that's under way, and returns its first orders. Each title's requests
// come oldest first. Their commitments are taken as already announced, so the only orders pull free
// copies for waiting readers, title by title from the lowest number. `jobs` has those with no
// request, in any order.
export fn Router.start(
  branches: [Branch],
  max_passes: Size,
  requests: [OpenRequest],
  copies: [FreeCopy],
  jobs: [Job] = [],
) -> (Router, List<Order>) fails BadRoute | BadStart {
  claim succeeds
    == (branches.size > 0
      and branches.all_distinct(branch => branch)
      and are_sound_requests(requests, branches, max_passes)
      and are_sound_copies(requests, copies, branches)
      and are_sound_jobs(requests, copies, jobs, branches))
  claim if succeeds {
    result.0.route.branches == branches
      and result.0.max_passes == max_passes
      and result.0.today == 0
  }

  claim if succeeds { files_books(result.0.book_titles, requests, copies, jobs) }
  claim if succeeds {
    every title: Title {
      is_started(result.0.stock(title), title, requests, copies, jobs)
    }
  }

  claim if succeeds { are_first_pulls(result.1, result.0.stocks, requests, copies) }

  route = Route.new(branches)
  request_titles = file_requests(requests, route, max_passes)
  book_titles = file_books(requests, copies, jobs, route)
  (stocks, orders) = start_stocks(route, max_passes, requests, copies, jobs)
  proof start_is_filed(stocks, request_titles, book_titles, requests, copies, jobs)
  (Router { route, max_passes, stocks, request_titles, book_titles }, orders)
}

// Puts a request at the back of its title's queue.
export fn Router.request(edit self, request: Request, title: Title, pickup: Branch) -> List<Order>
    fails Refusal {
  claim succeeds == (@route.has(pickup) and not (old self).is_open(request))
  claim if succeeds {
    router_keeps_event_promises(result, old self, self, title, none)
  }

  claim if succeeds {
    same_places((old self).holds(title) + [Hold { request, pickup }], @holds(title))
  }

  claim every other: Title {
    other == title or same_places((old self).holds(other), @holds(other))
  }

  if not @route.has(pickup) { fail :unknown_branch }
  if @request_titles.has(request) { fail :duplicate_request }

  @request_titles[request] = title
  prove every other, stock in @stocks { is_filed(stock, other, @request_titles, @book_titles) }
  @stocks.get_or_insert(title, Stock.new(@max_passes)).request(@route, request, pickup, @today)
}

// Routes a copy that's in hand at a branch, whether it was returned, pulled, taken off the van or
// newly bought. If nobody wants it, it goes to `home`, or with no home it stays where it is.
export fn Router.scan(
  edit self,
  book: Book,
  title: Title,
  branch: Branch,
  home: Branch?,
) -> List<Order> fails Refusal {
  claim succeeds
    == (@route.has(branch)
      and @route.has(home else branch)
      and ((old @book_titles).get(book) else title) == title)
  claim if succeeds { files_book(old self, self, book, title) }
  claim if succeeds {
    router_keeps_event_promises(result, old self, self, title, book)
  }

  claim if succeeds {
    places_copy(result, @holds(title), book, branch, home else branch)
      and chooses_reader((old self).holds(title), @holds(title), @max_passes, book, branch)
  }

  if not @route.has(branch) { fail :unknown_branch }
  if home is some(owner) and not @route.has(owner) { fail :unknown_branch }
  if @is_other_title(book, title) { fail :wrong_title }

  @book_titles[book] = title
  prove every other, stock in @stocks { is_filed(stock, other, @request_titles, @book_titles) }
  @stocks.get_or_insert(title, Stock.new(@max_passes)).scan(@route, book, branch, home, @today)
}

// Stops giving a request copies, and releases any that it has. It keeps its place. A report
// of the day `end` or a later one resumes it, unless that's 0. This replaces any earlier end.
export fn Router.suspend(edit self, request: Request, end: Int = 0) -> List<Order> fails Refusal {
  claim succeeds == ((old self).is_open(request) and end >= 0)
  claim if succeeds {
    every other: Request {
      @is_suspended(other) == (other == request or (old self).is_suspended(other))
    }
  }

  claim if succeeds {
    router_keeps_event_promises(result, old self, self, (old @request_titles)[request], none)
  }

  claim every title: Title { keeps_ends((old self).holds(title), @holds(title), request) }
  claim if succeeds {
    every hold in @holds(@request_titles[request]) {
      if hold.request == request { hold.suspension_end() == end }
    }
  }

  title = @request_titles.get(request) else fail :unknown_request
  if end < 0 { fail :bad_day }
  orders = @stocks[title].suspend(@route, request, end, @today)
  prove every other, stock in @stocks { is_filed(stock, other, @request_titles, @book_titles) }
  orders
}

// Ends a request's suspension, if it's suspended.
export fn Router.resume(edit self, request: Request) -> List<Order> fails Refusal {
  claim succeeds == (old self).is_open(request)
  claim if succeeds {
    every other: Request {
      @is_suspended(other) == (other != request and (old self).is_suspended(other))
    }
  }

  claim if succeeds {
    router_keeps_event_promises(result, old self, self, (old @request_titles)[request], none)
  }

  title = @request_titles.get(request) else fail :unknown_request
  @stocks[title].resume(@route, request, @today)
}

// Has a request collected at another branch. It keeps its place, its count of passes, and any
// suspension or copy. The only orders are for a copy on the hold shelf, which is pulled for it.
export fn Router.change_pickup(edit self, request: Request, pickup: Branch) -> List<Order>
    fails Refusal {
  claim succeeds == (@route.has(pickup) and (old self).is_open(request))
  claim every title: Title {
    costs_nothing(request, (old self).holds(title), @holds(title))
  }

  claim if succeeds {
    spec title = (old @request_titles)[request]
    redirects(result, (old self).holds(title), @holds(title), request, pickup, @today)
      and router_keeps_event_promises(result, old self, self, title, none)
  }

  // Naming the branch that it already has changes nothing.
  claim every title: Title {
    if (old self).stock(title).picks_up(request, pickup) { identical(self, old self) }
  }

  if not @route.has(pickup) { fail :unknown_branch }
  title = @request_titles.get(request) else fail :unknown_request
  proof idle_queues_count_passes(self)
  @stocks[title].change_pickup(request, pickup, @today)
}

// Closes a request that's no longer wanted, or wasn't collected, and releases any copy that it has.
export fn Router.cancel(edit self, request: Request) -> List<Order> fails Refusal {
  claim succeeds == (old self).is_open(request)
  claim if succeeds {
    every other: Request {
      @is_suspended(other) == (other != request and (old self).is_suspended(other))
    }
  }

  claim if succeeds {
    router_keeps_event_promises(result, old self, self, (old @request_titles)[request], none)
  }

  claim if succeeds {
    every title: Title {
      same_places_without(request, (old self).holds(title), @holds(title))
    }
  }

  title = @request_titles.get(request) else fail :unknown_request
  proof idle_queues_count_passes(self)
  orders = @stocks[title].cancel(@route, request, @today)
  prove every other, stock in @stocks { is_filed(stock, other, @request_titles, @book_titles) }
  prove every _, stock in @stocks { not stock.lists(request) }
  @request_titles.swap_remove(request)
  orders
}

// Closes a request whose reader has borrowed this copy, which needn't be the one committed to it.
export fn Router.fill(edit self, request: Request, book: Book) -> List<Order> fails Refusal {
  claim succeeds
    == ((old self).is_open(request)
      and (old @request_titles).get(request) is some(title)
      and ((old @book_titles).get(book) else title) == title)
  claim if succeeds { files_book(old self, self, book, none) }
  claim if succeeds {
    every other: Request {
      @is_suspended(other) == (other != request and (old self).is_suspended(other))
    }
  }

  claim if succeeds {
    router_keeps_event_promises(result, old self, self, (old @request_titles)[request], book)
  }

  claim if succeeds {
    every title: Title {
      same_places_without(request, (old self).holds(title), @holds(title))
    }
  }

  title = @request_titles.get(request) else fail :unknown_request
  if @is_other_title(book, title) { fail :wrong_title }

  proof idle_queues_count_passes(self)
  orders = @stocks[title].fill(@route, request, book, @today)
  prove every other, stock in @stocks { is_filed(stock, other, @request_titles, @book_titles) }
  prove every _, stock in @stocks { not stock.lists(request) and not stock.knows(book) }
  @request_titles.swap_remove(request)
  @book_titles.swap_remove(book)
  orders
}

// Does without a copy until its next scan, because it's missing, withdrawn, or lent to somebody
// with no request. A request that had it goes back to waiting, in its place. It's never refused,
// and lists a failure only so that every event has one result type in C.
export fn Router.remove_book(edit self, book: Book) -> List<Order> fails Refusal {
  claim succeeds and files_book(old self, self, book, none)
  claim succeeds
    and if (old @book_titles).get(book) is some(title) {
      router_keeps_event_promises(result, old self, self, title, book)
    } else {
      result.is_empty() and identical(self, old self)
    }

  title = @book_titles.get(book) else return []
  orders = @stocks[title].remove_book(@route, book, @today)
  prove every other, stock in @stocks { is_filed(stock, other, @request_titles, @book_titles) }
  prove every _, stock in @stocks { not stock.knows(book) }
  @book_titles.swap_remove(book)
  orders
}

// Begins a day, which may be the same as the last. Each job that has no day takes this one. Overdue
// work is chased and suspensions end, title by title from the lowest number.
export fn Router.begin_day(edit self, day: Int, allowances: Allowances) -> DayResult fails Refusal {
  claim succeeds
    == (day >= 1
      and (old @today == 0 or old @today <= day <= old @today + 14)
      and allowances.pull >= 1
      and allowances.van >= 1
      and allowances.hold_shelf >= 1)
  claim if succeeds {
    @today == day and router_keeps_day_promises(result.orders, old self, self, allowances)
  }

  claim if succeeds {
    every request: Request {
      result.expired.has(request) == (old self).is_uncollected(request, day, allowances)
    }
  }

  if day < 1 { fail :bad_day }
  if allowances.pull < 1 or allowances.van < 1 or allowances.hold_shelf < 1 { fail :bad_allowance }
  if day < @today { fail :earlier_day }
  if @today != 0 and day - @today > max_day_step { fail :distant_day }

  @today = day
  DayResult { orders, expired } =
    chase_titles(edit @stocks, @route, day, allowances, proof_only(old self))
  forget_requests(edit @request_titles, expired)
  proof day_is_filed(old self, @stocks, @request_titles, orders, day, allowances)
  reordered = move_releases_first(orders)
  proof day_is_reported(old self, self, orders, reordered, allowances)
  DayResult { orders: reordered, expired }
}

// Returns a title's open requests, oldest first.
export fn Router.holds(self, title: Title) -> List<Hold> {
  // The claims above read the queues through this, so it mustn't hide or change anything.
  claim result == @stock(title).queue.holds

  stock = @stocks.get(title) else return []
  stock.queue.holds
}

// Returns the jobs whose orders name this branch, lowest copy first.
export fn Router.jobs(self, branch: Branch) -> List<Job> fails Refusal {
  claim succeeds == @route.has(branch)
  claim if succeeds {
    every job: Job {
      result.has(job) == (job.order.branch == branch and @has_job(job))
    }
  }

  claim if succeeds {
    every i in 1..result.size { result[i - 1].order.book < result[i].order.book }
  }

  if not @route.has(branch) { fail :unknown_branch }

  var jobs = List<Job>()
  for title, stock in @stocks {
    invariant jobs.all_distinct(job => job.order.book)
    invariant every job: Job {
      jobs.has(job) == (job.order.branch == branch and @has_job(job) and not _rest.has(job.title))
    }

    jobs += stock.jobs(title, branch)
  }

  jobs.sorted_by(job => job.order.book)
}

// Returns everything that the router knows, so that places and passes can outlast a restart.
export fn Router.save(self) -> List<u8> {
  claim is_snapshot_of(result, self)

  var snapshot = bytes.encode(self)
  snapshot.put_be32(crc.crc32(0, snapshot))
  snapshot
}

// Restores a saved router. The checksum catches damage that would still decode, such as a changed
// number. Decoding tests the claims on Router and the types inside it, so those have to say all
// that the events rely on.
export fn Router.load(snapshot: [u8]) -> Router fails BadSnapshot {
  // What was saved always loads, as the router that it was.
  claim every saved: Router {
    if is_snapshot_of(snapshot, saved) { succeeds and result == saved }
  }

  size = snapshot.size - 4
  checksum = snapshot.be32(size) else fail :damaged
  if crc.crc32(0, snapshot[..size]) != checksum { fail :damaged }
  bytes.try_decode<Router>(snapshot[..size]) else fail :damaged
}

// A snapshot is a router's bytes, and then their checksum.
spec fn is_snapshot_of(snapshot: [u8], router: Router) -> Bool {
  size = snapshot.size - 4
  size >= 0
    and bytes.spells(snapshot[..size], router)
    and snapshot.be32(size) == crc.crc32_of(0, snapshot[..size])
}

fn Router.is_other_title(self, book: Book, title: Title) -> Bool {
  @book_titles.get(book) is some(known) and known != title
}

// Begins a day for each title, from the lowest number.
fn chase_titles(
  edit stocks: Map<Title, Stock>,
  route: Route,
  today: Day,
  allowances: Allowances,
  before: ProofOnly<Router>,
) -> DayResult {
  proved require identical(stocks, before.stocks)
    and route == before.route
    and allowances.hold_shelf >= 1
  claim all_stocks_meet_day_claims(before, stocks, result.orders, today, allowances)
  claim every request: Request {
    result.expired.has(request) == before.is_uncollected(request, today, allowances)
  }

  titles = stocks.keys().sorted()
  var orders = List<Order>(), expired = List<Request>()
  for at, title in titles {
    invariant every each: Title { stocks.has(each) == before.stocks.has(each) }
    invariant every order in orders {
      before.book_titles.get(order.book) is some(each) and titles[..at].has(each)
    }

    invariant every each, stock in stocks {
      if titles[..at].has(each) {
        stock_meets_day_claims(
          before.stocks[each],
          stock,
          route,
          before.orders_for(orders, each),
          today,
          allowances,
        )
      } else {
        identical(stock, before.stocks[each])
      }
    }

    invariant every request: Request {
      expired.has(request)
        == (before.is_uncollected(request, today, allowances)
          and titles[..at].has(before.request_titles[request]))
    }

    prove not titles[..at].has(title)
    done = stocks[title].begin_day(route, today, allowances)
    prove stock_meets_day_claims(
      before.stocks[title],
      stocks[title],
      route,
      done.orders,
      today,
      allowances,
    )
    proof known_are_filed(before, title)
    proof orders_are_apart(before, orders, done.orders, title)
    orders += done.orders
    expired += done.expired
  }

  DayResult { orders, expired }
}

fn forget_requests(edit titles: Map<Request, Title>, requests: [Request]) {
  claim every request: Request {
    titles.get(request) == if requests.has(request) { none } else { (old titles).get(request) }
  }

  for request in requests { titles.swap_remove(request) }
}

// Moves the releases to the front, and otherwise keeps the orders as they arose.
fn move_releases_first(orders: [Order]) -> List<Order> {
  claim release_first(result)
  claim every order: Order { result.has(order) == orders.has(order) }

  orders.filter(order => order.action is :release)
    + orders.filter(order => order.action is not :release)
}
