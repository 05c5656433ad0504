// The work that's under way when a router starts, and what can be wrong with it.
import ./ids { Book, Branch, Request, Title }
import ./queue { Hold }
import ./route { Route }

pub data OpenRequest { title: Title, hold: Hold }

// A copy that's on the open shelves, and isn't committed to a request.
pub data FreeCopy { book: Book, title: Title, branch: Branch }

pub type BadStart =
  // A branch isn't on the van's route.
  | unknown_branch
  // A request is listed twice, under any titles.
  | duplicate_request
  // A copy is listed twice, whether free or committed, under any titles.
  | duplicate_book
  // A count of passes is above the limit.
  | too_many_passes
  // A copy that's on the hold shelf was last seen away from its pickup branch.
  | ready_elsewhere

// Checks each request and returns its title.
pub fn file_requests(requests: [OpenRequest], route: Route, max_passes: Size) -> Map<Request, Title>
    fails BadStart {
  var titles = Map<Request, Title>()
  for open in requests {
    check_hold(open.hold, route, max_passes)
    if titles.has(open.hold.request) { fail :duplicate_request }
    titles[open.hold.request] = open.title
  }

  titles
}

fn check_hold(hold: Hold, route: Route, max_passes: Size) fails BadStart {
  if not route.has(hold.pickup) { fail :unknown_branch }
  if hold.passes > max_passes { fail :too_many_passes }
  :committed(commitment) = hold.stage else return
  if not route.has(commitment.branch) { fail :unknown_branch }
  if commitment.progress is :set_aside and commitment.branch != hold.pickup {
    fail :ready_elsewhere
  }
}

// Checks each copy, whether committed or free, and returns its title.
pub fn file_books(requests: [OpenRequest], copies: [FreeCopy], route: Route) -> Map<Book, Title>
    fails BadStart {
  var titles = Map<Book, Title>()
  for open in requests {
    book = open.hold.book() else continue
    if titles.has(book) { fail :duplicate_book }
    titles[book] = open.title
  }

  for free in copies {
    if not route.has(free.branch) { fail :unknown_branch }
    if titles.has(free.book) { fail :duplicate_book }
    titles[free.book] = free.title
  }

  titles
}

// One title's part of the work.
pub data Listing { holds: List<Hold> = [], shelved: Map<Book, Branch> = Map() }

pub fn list_by_title(requests: [OpenRequest], copies: [FreeCopy]) -> Map<Title, Listing> {
  var listings = Map<Title, Listing>()
  for open in requests {
    listings.get_or_insert(open.title, Listing {}).holds.push(open.hold)
  }

  for free in copies {
    listings.get_or_insert(free.title, Listing {}).shelved[free.book] = free.branch
  }

  listings
}
