import codec
import ./orders { Action }

// Branches are numbered from 1, titles from 7, requests from 10 and copies from 100.
fn new_router() -> Router { Router.new([1, 2, 3, 4], 2) }

fn order(action: Action, book: Book, branch: Branch, request: Request? = none) -> Order {
  Order { action, book, branch, request }
}

test "each title has its own queue and copies" {
  var router = new_router()
  expect router.request(10, 7, 2) == []
  expect router.scan(100, 8, 2, none) == [order(:shelve, 100, 2)]
  expect router.scan(101, 7, 1, none) == [order(:ship, 101, 2, 10)]
  expect router.request(11, 8, 3) == [order(:pull, 100, 2, 11)]
  expect router.holds(7).map(hold => hold.request) == [10]
  expect router.holds(9) == []
}

test "a report that contradicts what's known is refused" {
  var router = new_router()
  _ = router.request(10, 7, 2)
  _ = router.scan(100, 7, 1, none)
  expect router.request(11, 7, 5) fails :unknown_branch
  expect router.request(10, 8, 1) fails :duplicate_request
  expect router.suspend(11) fails :unknown_request
  expect router.resume(11) fails :unknown_request
  expect router.change_pickup(11, 1) fails :unknown_request
  expect router.change_pickup(10, 5) fails :unknown_branch
  expect router.scan(101, 7, 5, none) fails :unknown_branch
  expect router.scan(101, 7, 1, 5) fails :unknown_branch
  expect router.scan(100, 8, 1, none) fails :wrong_title
}

test "a number is free again once its request is closed, or its copy is gone" {
  var router = new_router()
  _ = router.request(10, 7, 2)
  _ = router.scan(100, 7, 2, none)
  _ = router.scan(101, 8, 2, none)
  expect router.fill(10, 101) fails :wrong_title
  expect router.fill(10, 100) == [order(:release, 100, 2, 10)]
  expect router.cancel(10) fails :unknown_request
  expect router.fill(10, 100) fails :unknown_request
  expect router.remove_book(101) == [] and router.remove_book(101) == []
  expect router.request(10, 9, 2) == []
  expect router.scan(101, 9, 2, none) == [order(:set_aside, 101, 2, 10)]
}

fn busy_router() -> Router {
  var router = new_router()
  _ = router.request(10, 7, 2)
  _ = router.request(11, 7, 3)
  _ = router.scan(100, 7, 3, none)
  _ = router.scan(101, 8, 1, none)
  router
}

test "a snapshot that's cut short or damaged is refused" {
  var snapshot = busy_router().save()
  expect Router.load(snapshot) == busy_router()
  for at in 0..snapshot.size {
    expect Router.load(snapshot[..at]) fails :damaged
    snapshot[at] ^= 1
    expect Router.load(snapshot) fails :damaged
    snapshot[at] ^= 1
  }
}

test "a snapshot that commits a copy twice is refused, even with a good checksum" {
  var router = busy_router()
  _ = router.scan(123, 7, 2, none)

  // Turns copy 123 into copy 100 in the queue.
  var forged = bytes.encode(router)
  queue_at =
    forged.find_bytes(bytes.encode(router.stocks[7].queue)) else panic("the queue is saved")
  at = forged[queue_at..].find_bytes(bytes.encode(123)) else panic("the copy is saved")
  forged[queue_at + at + 1] = 100
  expect Router.load(with_checksum(forged)) fails :damaged
}

// Has a request at each stage, a free copy, and a title whose only copy is on its way home.
fn varied_router() -> Router {
  var router = busy_router()
  _ = router.scan(102, 7, 1, none)
  _ = router.request(12, 7, 4)
  _ = router.request(13, 7, 1)
  _ = router.suspend(13)
  _ = router.scan(103, 8, 2, none)
  _ = router.request(14, 8, 3)
  _ = router.scan(104, 9, 2, 4)
  router
}

fn with_checksum(contents: [u8]) -> List<u8> {
  var snapshot = copy contents
  snapshot.put_be32(crc.crc32(0, contents))
  snapshot
}

// Makes every kind of report about everything that a router has, and so empties it.
fn work_through(take router: Router) {
  var orders = List<Order>()
  for branch in router.route.branches { orders += router.jobs(branch).map(job => job.order) }
  expect Set.of(orders.map(each => each.book)).size == orders.size

  // A copy of it has all of its work fall due.
  var chased = copy router
  for day in [max(router.today, 1), Int.max_value()] {
    // The last day is too far off to report each one on the way.
    if day - chased.today > max_day_step { chased.today = day - max_day_step }
    orders += chased.begin_day(day, Allowances { pull: 1, van: 1, hold_shelf: 1 }).orders
  }

  expect Router.load(chased.save()) == chased

  // In another, every reader moves to the first branch.
  var moved = copy router
  for request in router.request_titles.keys() {
    orders += moved.change_pickup(request, router.route.branches[0])
  }

  expect Router.load(moved.save()) == moved

  for request in router.request_titles.keys() {
    orders += router.suspend(request)
    orders += router.resume(request)
  }

  for title in router.stocks.keys() {
    for hold in router.holds(title) { orders += router.cancel(hold.request) }
    expect router.holds(title) == []
  }

  for book in router.book_titles.keys() { orders += router.remove_book(book) }
  expect orders.all(order => router.route.has(order.branch))
  expect router.request_titles.is_empty()
  expect router.stocks.all(
    (_, stock) => stock.shelved.is_empty() and stock.no_request_jobs.is_empty()
  )
}

test "a snapshot with any byte changed and a good checksum is refused, or else works" {
  contents = bytes.encode(varied_router())
  var accepted = 0
  for at in 0..contents.size {
    for byte in 0..=255 {
      var forged = copy contents
      forged[at] = u8(byte)
      router = Router.load(with_checksum(forged)) catch :damaged { continue }
      work_through(router)
      accepted += 1
    }
  }

  // Some changes are harmless, such as one to the limit on passes.
  expect accepted > contents.size
}

// Is saved like a Route, and keeps none of its rules.
data AnyRoute is Bytes { branches: List<Branch> }

// Returns a router's snapshot with another route in place of its own, and a good checksum.
fn with_route(router: Router, branches: [Branch]) -> List<u8> {
  contents = bytes.encode(router)
  with_checksum(contents.replace(bytes.encode(router.route), bytes.encode(AnyRoute { branches })))
}

test "a snapshot that has a branch off its route is refused" {
  var router = new_router()
  _ = router.request(10, 7, 1)
  _ = router.scan(100, 7, 2, none)
  _ = router.scan(101, 8, 3, none)

  // In turn, these lose a pickup branch, a committed copy's, a free copy's, and an unused one.
  expect Router.load(with_route(router, [2, 3, 4])) fails :damaged
  expect Router.load(with_route(router, [1, 3, 4])) fails :damaged
  expect Router.load(with_route(router, [1, 2, 4])) fails :damaged
  expect Router.load(with_route(router, [1, 2, 3])).holds(7) == router.holds(7)

  // That one is needed once a copy is on its way home there.
  _ = router.scan(102, 9, 3, 4)
  expect Router.load(with_route(router, [1, 2, 3])) fails :damaged
}

test "a snapshot whose route is empty or repeats a branch is refused" {
  expect Router.load(with_route(new_router(), [])) fails :damaged
  expect Router.load(with_route(new_router(), [1, 2, 1])) fails :damaged
}

test "a snapshot that has a ready copy away from its pickup branch is refused" {
  router = busy_router()
  contents = bytes.encode(router)

  // Request 10 is waiting, and request 11 is ready at branch 3.
  var queue = copy router.stocks[7].queue
  saved = bytes.encode(queue)
  queue.set_pickup(0, 4)
  expect Router.load(with_checksum(contents.replace(saved, bytes.encode(queue)))).holds(7)
    == queue.holds
  queue.set_pickup(1, 4)
  expect Router.load(with_checksum(contents.replace(saved, bytes.encode(queue)))) fails :damaged
}

test "a snapshot that the first version saved still loads" {
  saved = [
    "852b37bb4e0654048da1fc026a0a070b070c070d070e086a18640718650818660718670818680981060744010203",
    "04660782674c0392822b37b77002a40477121837dd9960b0c1b66d83ac4b4e85c28f1866c0e259010a0201c1b66d",
    "83ac4b4e85c28f1864c07c08030b0300c072e80c0400c09c380d0100600882674c0392822b37b77002a104771218",
    "37dd9960b0c1b66d83ac4b4e85c28f1867c0a926020e0300621865010982674c0392822b37b77002606044fd2960",
  ]

  snapshot = codec.from_hex(saved.join("")) else panic("this is hex")
  loaded = Router.load(snapshot)

  // That version didn't record the shipment of copy 104, which has no request.
  var router = varied_router()
  expect router.jobs(4).map(job => job.order) == [order(:ship, 104, 4)]
  _ = router.remove_book(104)
  router.book_titles[104] = 9
  expect loaded == router
}
