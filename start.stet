// The work that's under way when a router starts, and what can be wrong with it.
import ./ids { Book, Branch, Request, Title }
import ./jobs { Job, NoRequestJob, can_lack_request }
import ./orders { Order, directs }
import ./queue { Commitment, Hold, Queue, are_distinct }
import ./route { Route }
import ./stock { Stock, takes_over }

pub data OpenRequest { title: Title, hold: Hold }

// A copy that's on the open shelves, and isn't committed to a request.
pub data FreeCopy { book: Book, title: Title, branch: Branch }

pub type BadStart =
  // A branch isn't on the van's route.
  | unknown_branch
  // A request is listed twice, under any titles.
  | duplicate_request
  // A copy is listed twice, whether it's free, committed or in a job, under any titles.
  | duplicate_book
  // A count of passes is above the limit.
  | too_many_passes
  // A copy that's on the hold shelf was last seen away from its pickup branch.
  | ready_elsewhere
  // A job names a request, or isn't a pull, a shipment or a search.
  | bad_job

// A title's requests, in the order that they're listed.
pub spec fn holds_of(requests: [OpenRequest], title: Title) -> [Hold] {
  requests.filter(open => open.title == title).map(open => open.hold)
}

// Each request is listed once, and could be in a router with this route and limit.
pub spec fn are_sound_requests(
  requests: [OpenRequest],
  branches: [Branch],
  max_passes: Int,
) -> Bool {
  requests.all_distinct(open => open.hold.request)
    and every open in requests { is_sound(open.hold, branches, max_passes) }
}

spec fn is_sound(hold: Hold, branches: [Branch], max_passes: Int) -> Bool {
  branches.has(hold.pickup)
    and hold.passes <= max_passes
    and if hold.stage is :committed(commitment) {
      branches.has(commitment.branch)
        and if commitment.progress is :set_aside { commitment.branch == hold.pickup }
    }
}

// Each copy is listed once, whether it's committed or free, and the free ones are on the route.
pub spec fn are_sound_copies(
  requests: [OpenRequest],
  copies: [FreeCopy],
  branches: [Branch],
) -> Bool {
  commit_once(requests) and copies.all_distinct(free => free.book) and every free in copies {
    branches.has(free.branch) and every open in requests { open.hold.book() != free.book }
  }
}

// Each job could be one with no request on this route, and its copy is listed nowhere else.
pub spec fn are_sound_jobs(
  requests: [OpenRequest],
  copies: [FreeCopy],
  jobs: [Job],
  branches: [Branch],
) -> Bool {
  jobs.all_distinct(job => job.order.book) and every job in jobs {
    job.order.request is none
      and (can_lack_request(job.order.action) or job.order.action is :pull_from_hold_shelf)
      and branches.has(job.order.branch)
      and (every open in requests { open.hold.book() != job.order.book })
      and every free in copies { free.book != job.order.book }
  }
}

spec fn commit_once(requests: [OpenRequest]) -> Bool {
  every i in 0..requests.size {
    every j in 0..i {
      requests[i].hold.book() is none or requests[j].hold.book() != requests[i].hold.book()
    }
  }
}

// These are the titles of the copies that are listed, and of no others.
pub spec fn files_books(
  titles: Map<Book, Title>,
  requests: [OpenRequest],
  copies: [FreeCopy],
  jobs: [Job],
) -> Bool {
  (every open in requests {
    if open.hold.book() is some(book) { titles.get(book) == open.title }
  })
    and (every free in copies { titles.get(free.book) == free.title })
    and (every job in jobs { titles.get(job.order.book) == job.title })
    and every book, title in titles {
      (any open in requests { open.hold.book() == book and open.title == title })
        or (any free in copies { free.book == book and free.title == title })
        or any job in jobs { job.order.book == book and job.title == title }
    }
}

// These are the titles of the requests that are listed, and of no others.
pub spec fn files_requests(titles: Map<Request, Title>, requests: [OpenRequest]) -> Bool {
  (every open in requests { titles.get(open.hold.request) == open.title })
    and every request, title in titles {
      any open in requests { open.hold.request == request and open.title == title }
    }
}

// Checks each request and returns its title.
pub fn file_requests(requests: [OpenRequest], route: Route, max_passes: Size) -> Map<Request, Title>
    fails BadStart {
  claim succeeds == are_sound_requests(requests, route.branches, max_passes)
  claim if succeeds { files_requests(result, requests) }

  var titles = Map<Request, Title>()
  for at, open in requests {
    invariant files_requests(titles, requests[..at])

    check_hold(open.hold, route, max_passes)
    if titles.has(open.hold.request) { fail :duplicate_request }
    titles[open.hold.request] = open.title
  }

  titles
}

fn check_hold(hold: Hold, route: Route, max_passes: Size) fails BadStart {
  claim succeeds == is_sound(hold, route.branches, max_passes)

  if not route.has(hold.pickup) { fail :unknown_branch }
  if hold.passes > max_passes { fail :too_many_passes }
  :committed(commitment) = hold.stage else return
  if not route.has(commitment.branch) { fail :unknown_branch }
  if commitment.progress is :set_aside and commitment.branch != hold.pickup {
    fail :ready_elsewhere
  }
}

// Checks each copy, whether it's committed, free or in a job, and returns its title.
pub fn file_books(
  requests: [OpenRequest],
  copies: [FreeCopy],
  jobs: [Job],
  route: Route,
) -> Map<Book, Title> fails BadStart {
  claim succeeds
    == (are_sound_copies(requests, copies, route.branches)
      and are_sound_jobs(requests, copies, jobs, route.branches))
  claim if succeeds { files_books(result, requests, copies, jobs) }

  var titles = Map<Book, Title>()
  for at, open in requests {
    invariant commit_once(requests[..at]) and files_books(titles, requests[..at], [], [])

    book = open.hold.book() else continue
    if titles.has(book) { fail :duplicate_book }
    titles[book] = open.title
  }

  for at, free in copies {
    invariant are_sound_copies(requests, copies[..at], route.branches)
    invariant files_books(titles, requests, copies[..at], [])

    if not route.has(free.branch) { fail :unknown_branch }
    if titles.has(free.book) { fail :duplicate_book }
    titles[free.book] = free.title
  }

  for at, job in jobs {
    invariant are_sound_jobs(requests, copies, jobs[..at], route.branches)
    invariant files_books(titles, requests, copies, jobs[..at])

    order = job.order
    if not NoRequestJob.can_record(job) { fail :bad_job }
    if not route.has(order.branch) { fail :unknown_branch }
    if titles.has(order.book) { fail :duplicate_book }
    titles[order.book] = job.title
  }

  titles
}

// Makes each title's stock, and returns the first pulls, title by title from the lowest number.
pub fn start_stocks(
  route: Route,
  max_passes: Size,
  requests: [OpenRequest],
  copies: [FreeCopy],
  jobs: [Job],
) -> (Map<Title, Stock>, List<Order>) {
  proved require are_sound_requests(requests, route.branches, max_passes)
  proved require are_sound_copies(requests, copies, route.branches)
  proved require are_sound_jobs(requests, copies, jobs, route.branches)
  claim every _, stock in result.0 { stock.is_on(route) and stock.queue.max_passes == max_passes }
  claim are_started(result.0, requests, copies, jobs)
  claim are_first_pulls(result.1, result.0, requests, copies)

  listings = list_by_title(requests, copies, jobs)
  titles = listings.keys().sorted()
  var stocks = Map<Title, Stock>(), orders = List<Order>()
  for at, title in titles {
    invariant every each: Title { stocks.has(each) == titles[..at].has(each) }
    invariant every _, stock in stocks {
      stock.is_on(route) and stock.queue.max_passes == max_passes
    }

    invariant every each, stock in stocks { is_started(stock, each, requests, copies, jobs) }
    invariant are_first_pulls(orders, stocks, requests, copies)

    proof holds_are_listed(requests, title)
    listing = listings[title]
    queue = Queue.of(max_passes, listing.holds)
    (stock, pulls) = Stock.start(route, queue, listing.shelved, listing.no_request_jobs)
    prove not stocks.has(title)
    prove is_started(stock, title, requests, copies, jobs)
    prove every order in pulls { is_first_pull(order, stock, title, requests, copies) }
    prove announces_pulls(pulls, holds_of(requests, title), stock.queue.holds)
    stocks[title] = stock
    orders += pulls
  }

  (stocks, orders)
}

// Each title that's listed has a stock, and each stock has its title's work.
pub spec fn are_started(
  stocks: Map<Title, Stock>,
  requests: [OpenRequest],
  copies: [FreeCopy],
  jobs: [Job],
) -> Bool {
  (every open in requests { stocks.has(open.title) })
    and (every free in copies { stocks.has(free.title) })
    and (every job in jobs { stocks.has(job.title) })
    and every title, stock in stocks { is_started(stock, title, requests, copies, jobs) }
}

// The stock has taken over its title's requests. Its shelves have the copies that were listed as
// free or as yet to be pulled, and no others. So too with its jobs that have no request.
pub spec fn is_started(
  stock: Stock,
  title: Title,
  requests: [OpenRequest],
  copies: [FreeCopy],
  jobs: [Job],
) -> Bool {
  opaque
  takes_over(holds_of(requests, title), stock.queue.holds)
    and records_jobs(stock.no_request_jobs, title, jobs)
    and every book: Book {
      every branch: Branch {
        stock.has_on_shelf(book, branch)
          == (copies.has(FreeCopy { book, title, branch })
            or any hold in holds_of(requests, title) {
              hold.stage == :committed(Commitment { book, branch, progress: :pulling })
            })
      }
    }
}

// These are the title's jobs, with their days, and no others.
spec fn records_jobs(no_request_jobs: Map<Book, NoRequestJob>, title: Title, jobs: [Job]) -> Bool {
  (every job in jobs {
    if job.title == title { no_request_jobs.get(job.order.book) == NoRequestJob.of(job) }
  })
    and every book, stored in no_request_jobs {
      any job in jobs {
        job.title == title and job.order.book == book and NoRequestJob.of(job) == stored
      }
    }
}

// Each commitment that begins at the start has its order, and there are no other orders.
pub spec fn are_first_pulls(
  orders: [Order],
  stocks: Map<Title, Stock>,
  requests: [OpenRequest],
  copies: [FreeCopy],
) -> Bool {
  (every title, stock in stocks {
    announces_pulls(orders, holds_of(requests, title), stock.queue.holds)
  })
    and every order in orders {
      any title, stock in stocks { is_first_pull(order, stock, title, requests, copies) }
    }
}

// Each request that isn't at the stage that it was `given` at has an order.
spec fn announces_pulls(orders: [Order], given: [Hold], after: [Hold]) -> Bool {
  after.size == given.size and every i in 0..after.size {
    after[i].stage == given[i].stage or any order in orders { directs(order, after[i]) }
  }
}

// The order pulls one of this title's free copies, for a reader who was listed as waiting for it.
spec fn is_first_pull(
  order: Order,
  stock: Stock,
  title: Title,
  requests: [OpenRequest],
  copies: [FreeCopy],
) -> Bool {
  opaque
  order.action is :pull
    and copies.has(FreeCopy { book: order.book, title, branch: order.branch })
    and (any was in holds_of(requests, title) {
      was.request == order.request and was.stage is :waiting
    })
    and any hold in stock.queue.holds { directs(order, hold) }
}

// One title's part of the work.
data Listing {
  holds: List<Hold> = [],
  shelved: Map<Book, Branch> = Map(),
  no_request_jobs: Map<Book, NoRequestJob> = Map(),
}

fn list_by_title(requests: [OpenRequest], copies: [FreeCopy], jobs: [Job]) -> Map<Title, Listing> {
  proved require copies.all_distinct(free => free.book)
  proved require jobs.all_distinct(job => job.order.book)
  claim lists(result, requests, copies, jobs)

  var listings = Map<Title, Listing>()
  for at, open in requests {
    invariant lists(listings, requests[..at], [], [])

    listings.get_or_insert(open.title, Listing {}).holds.push(open.hold)
  }

  for at, free in copies {
    invariant lists(listings, requests, copies[..at], [])

    listings.get_or_insert(free.title, Listing {}).shelved[free.book] = free.branch
  }

  for at, job in jobs {
    invariant lists(listings, requests, copies, jobs[..at])

    listings.get_or_insert(job.title, Listing {}).no_request_jobs[job.order.book] =
      NoRequestJob.of(job)
  }

  listings
}

spec fn lists(
  listings: Map<Title, Listing>,
  requests: [OpenRequest],
  copies: [FreeCopy],
  jobs: [Job],
) -> Bool {
  (every title: Title {
    if listings.get(title) is some(listing) {
      listing.holds == holds_of(requests, title)
    } else {
      holds_of(requests, title).is_empty()
    }
  })
    and (every free in copies {
      listings.get(free.title) is some(listing) and listing.shelved.get(free.book) == free.branch
    })
    and (every job in jobs { listings.has(job.title) })
    and (every title, listing in listings { records_jobs(listing.no_request_jobs, title, jobs) })
    and every title, listing in listings {
      every book, branch in listing.shelved { copies.has(FreeCopy { book, title, branch }) }
    }
}

// A title's holds are those of its requests, and are distinct if the requests are.
pub proof fn holds_are_listed(requests: [OpenRequest], title: Title) {
  claim if requests.all_distinct(open => open.hold.request) and commit_once(requests) {
    are_distinct(holds_of(requests, title))
  }

  claim every hold in holds_of(requests, title) { requests.has(OpenRequest { title, hold }) }
  claim every open in requests {
    if open.title == title { holds_of(requests, title).has(open.hold) }
  }
}
