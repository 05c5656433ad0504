import ./orders { Action }

// The van goes 1, 2, 3, 4 and back to 1. Requests are numbered from 10, and copies from 100.
const van = Route.new([1, 2, 3, 4]) catch _ { panic("this route is valid") }

// No day has been reported.
const today: Day = 0
const no_end: Day = 0

fn order(action: Action, book: Book, branch: Branch, request: Request? = none) -> Order {
  Order { action, book, branch, request }
}

fn Stock.passes(self) -> List<Size> { @queue.holds.map(hold => hold.passes) }

// Has a request waiting at each of these branches, in order.
fn waiting_at(pickups: [Branch], max_passes: Size = 2) -> Stock {
  var stock = Stock.new(max_passes)
  for at, pickup in pickups { _ = stock.request(van, Request(10 + at), pickup, today) }
  stock
}

test "a copy that nobody wants is shelved, unless its home is elsewhere" {
  var stock = Stock.new(2)
  expect stock.scan(van, 100, 1, none, today) == [order(:shelve, 100, 1)]
  expect stock.scan(van, 101, 1, 3, today) == [order(:ship, 101, 3)]
  expect stock.scan(van, 101, 3, 3, today) == [order(:shelve, 101, 3)]
}

test "a copy is pulled, shipped and set aside" {
  var stock = Stock.new(2)
  _ = stock.scan(van, 100, 1, none, today)
  expect stock.request(van, 10, 3, today) == [order(:pull, 100, 1, 10)]
  expect stock.request(van, 11, 2, today) == []
  expect stock.scan(van, 100, 1, none, today) == [order(:ship, 100, 3, 10)]

  // It stays with its request, even at a branch where somebody else is waiting.
  expect stock.scan(van, 100, 2, none, today) == [order(:ship, 100, 3, 10)]
  expect stock.scan(van, 100, 3, none, today) == [order(:set_aside, 100, 3, 10)]
  expect stock.scan(van, 100, 3, none, today) == [order(:set_aside, 100, 3, 10)]
}

test "the branch with the shortest ride pulls" {
  var stock = Stock.new(2)
  for (book, branch) in [(100, 3), (101, 4), (103, 1), (102, 1), (104, 2)] {
    _ = stock.scan(van, Book(book), Branch(branch), none, today)
  }

  expect stock.request(van, 10, 2, today) == [order(:pull, 104, 2, 10)]
  expect stock.request(van, 11, 2, today) == [order(:pull, 102, 1, 11)]
  expect stock.request(van, 12, 2, today) == [order(:pull, 103, 1, 12)]
  expect stock.request(van, 13, 2, today) == [order(:pull, 101, 4, 13)]
  expect stock.request(van, 14, 2, today) == [order(:pull, 100, 3, 14)]
}

test "local readers go first until a distant one has been passed over enough" {
  var stock = waiting_at([4, 1, 1, 1])
  expect stock.scan(van, 100, 1, none, today) == [order(:set_aside, 100, 1, 11)]
  expect stock.scan(van, 101, 1, none, today) == [order(:set_aside, 101, 1, 12)]
  expect stock.scan(van, 102, 1, none, today) == [order(:ship, 102, 4, 10)]
  expect stock.scan(van, 103, 1, none, today) == [order(:set_aside, 103, 1, 13)]
  expect stock.passes() == [2, 0, 0, 0]
}

test "nobody is passed over when no trip is saved, or no pass is allowed" {
  var stock = waiting_at([4, 2])
  expect stock.scan(van, 100, 1, none, today) == [order(:ship, 100, 4, 10)]

  var strict = waiting_at([4, 1], max_passes: 0)
  expect strict.scan(van, 100, 1, none, today) == [order(:ship, 100, 4, 10)]
}

test "a local return replaces a traveling copy, which is redirected at its next scan" {
  var stock = waiting_at([3, 4])
  expect stock.scan(van, 100, 1, none, today) == [order(:ship, 100, 3, 10)]
  expect stock.scan(van, 101, 3, none, today)
    == [order(:release, 100, 1, 10), order(:set_aside, 101, 3, 10)]
  expect stock.scan(van, 100, 2, none, today) == [order(:ship, 100, 4, 11)]
}

test "a local return calls off a pull, and that copy goes to the next reader" {
  var stock = Stock.new(2)
  _ = stock.scan(van, 100, 1, none, today)
  _ = stock.request(van, 10, 3, today)
  _ = stock.request(van, 11, 2, today)
  expect stock.scan(van, 101, 3, none, today)
    == [order(:release, 100, 1, 10), order(:set_aside, 101, 3, 10), order(:pull, 100, 1, 11)]
}

test "a copy on the hold shelf isn't replaced" {
  var stock = waiting_at([3])
  _ = stock.scan(van, 100, 3, none, today)
  expect stock.scan(van, 101, 3, none, today) == [order(:shelve, 101, 3)]
}

test "a copy that leaves the hold shelf withdraws its notice, and stays with its reader" {
  // Request 10 is waiting ahead of it, at the branch where it turns up, and is at the limit.
  var stock = waiting_at([2, 3], max_passes: 1)
  expect stock.scan(van, 100, 3, none, today) == [order(:set_aside, 100, 3, 11)]
  expect stock.scan(van, 100, 2, none, today)
    == [order(:release, 100, 3, 11), order(:ship, 100, 3, 11)]
  expect stock.passes() == [1, 0]
}

test "replacing a copy passes over those who wait ahead, so the limit applies" {
  var stock = waiting_at([4, 1], max_passes: 1)
  _ = stock.scan(van, 100, 1, none, today)

  // Request 11's copy is carried off by mistake, and has to be shipped back.
  expect stock.scan(van, 100, 2, none, today)
    == [order(:release, 100, 1, 11), order(:ship, 100, 1, 11)]
  expect stock.scan(van, 101, 1, none, today) == [order(:ship, 101, 4, 10)]
}

test "a suspended request is skipped without a pass, and resumes in its place" {
  var stock = waiting_at([2, 3, 4], max_passes: 0)
  expect stock.suspend(van, 10, no_end, today) == []
  expect stock.suspend(van, 10, no_end, today) == []
  expect stock.scan(van, 100, 1, none, today) == [order(:ship, 100, 3, 11)]
  expect stock.resume(van, 10, today) == []
  expect stock.scan(van, 101, 4, none, today) == [order(:ship, 101, 2, 10)]
  expect stock.resume(van, 10, today) == []
  expect stock.queue.holds[0].book() == 101
}

test "suspending doesn't forget earlier passes" {
  var stock = waiting_at([4, 1, 1], max_passes: 1)
  _ = stock.scan(van, 100, 1, none, today)
  _ = stock.suspend(van, 10, no_end, today)
  _ = stock.resume(van, 10, today)
  expect stock.scan(van, 101, 1, none, today) == [order(:ship, 101, 4, 10)]
}

test "suspending releases a copy, wherever it has got to" {
  var stock = Stock.new(2)
  _ = stock.scan(van, 100, 1, none, today)
  _ = stock.request(van, 10, 2, today)
  _ = stock.request(van, 11, 3, today)
  expect stock.suspend(van, 10, no_end, today)
    == [order(:release, 100, 1, 10), order(:pull, 100, 1, 11)]

  _ = stock.scan(van, 100, 1, none, today)
  expect stock.suspend(van, 11, no_end, today) == [order(:release, 100, 1, 11)]
  expect stock.scan(van, 100, 3, none, today) == [order(:shelve, 100, 3)]

  expect stock.resume(van, 11, today) == [order(:pull, 100, 3, 11)]
  _ = stock.scan(van, 100, 3, none, today)
  expect stock.suspend(van, 11, no_end, today)
    == [order(:release, 100, 3, 11), order(:pull, 100, 3)]
}

test "a reader who changes branch keeps their place and passes, and is local to the new one" {
  var stock = waiting_at([3, 2, 4])
  _ = stock.scan(van, 100, 4, none, today)
  expect stock.change_pickup(10, 1, today) == []
  expect stock.queue.holds[0] == Hold { request: 10, pickup: 1, passes: 1 }
  expect stock.scan(van, 101, 1, none, today) == [order(:set_aside, 101, 1, 10)]
}

test "changing branch only gives orders for a copy on the hold shelf" {
  var stock = Stock.new(2)
  _ = stock.scan(van, 100, 1, none, today)
  _ = stock.request(van, 10, 2, today)
  expect stock.change_pickup(10, 3, today) == []
  expect stock.scan(van, 100, 1, none, today) == [order(:ship, 100, 3, 10)]
  expect stock.change_pickup(10, 4, today) == []
  expect stock.scan(van, 100, 3, none, today) == [order(:ship, 100, 4, 10)]
  expect stock.scan(van, 100, 4, none, today) == [order(:set_aside, 100, 4, 10)]
  expect stock.change_pickup(10, 4, today) == []
  expect stock.change_pickup(10, 2, today)
    == [order(:release, 100, 4, 10), order(:pull_from_hold_shelf, 100, 4, 10)]
  expect stock.change_pickup(10, 1, today) == [] and stock.change_pickup(10, 2, today) == []
  expect stock.scan(van, 100, 2, none, today) == [order(:set_aside, 100, 2, 10)]
}

test "a copy that's being pulled from the hold shelf doesn't become free when it's released" {
  var stock = waiting_at([3, 3])
  _ = stock.scan(van, 100, 3, none, today)
  _ = stock.scan(van, 101, 3, none, today)
  _ = stock.change_pickup(10, 1, today)
  _ = stock.change_pickup(11, 1, today)
  _ = stock.request(van, 12, 3, today)
  expect stock.suspend(van, 10, no_end, today)
    == [order(:release, 100, 3, 10), order(:pull, 100, 3)]
  expect stock.fill(van, 11, 102, today) == [order(:release, 101, 3, 11), order(:pull, 101, 3)]
}

test "a missing copy is replaced by the next nearest" {
  var stock = Stock.new(2)
  _ = stock.scan(van, 100, 1, none, today)
  _ = stock.scan(van, 101, 4, none, today)
  _ = stock.scan(van, 102, 3, none, today)
  expect stock.remove_book(van, 101, today) == []
  expect stock.request(van, 10, 2, today) == [order(:pull, 100, 1, 10)]
  expect stock.remove_book(van, 100, today)
    == [order(:release, 100, 1, 10), order(:pull, 102, 3, 10)]
}

test "a request whose copy is missing keeps its place, and the copy may turn up" {
  var stock = waiting_at([2, 3])
  _ = stock.scan(van, 100, 2, none, today)
  expect stock.remove_book(van, 100, today) == [order(:release, 100, 2, 10)]
  expect stock.scan(van, 100, 1, none, today) == [order(:ship, 100, 2, 10)]
}

test "a copy that isn't collected goes to the next reader" {
  var stock = waiting_at([2, 3])
  _ = stock.scan(van, 100, 2, none, today)
  expect stock.cancel(van, 10, today) == [order(:release, 100, 2, 10), order(:pull, 100, 2)]
  expect stock.scan(van, 100, 2, none, today) == [order(:ship, 100, 3, 11)]
}

test "a reader who borrows somebody else's copy frees their own for that reader" {
  var stock = Stock.new(2)
  _ = stock.scan(van, 100, 1, none, today)
  _ = stock.scan(van, 101, 2, none, today)
  _ = stock.request(van, 10, 1, today)
  _ = stock.request(van, 11, 3, today)
  _ = stock.request(van, 12, 4, today)
  expect stock.fill(van, 11, 100, today)
    == [order(:release, 100, 1, 10), order(:release, 101, 2, 11), order(:pull, 101, 2, 10)]
}
