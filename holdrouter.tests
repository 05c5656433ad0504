import ./orders { Action }

// Branches are numbered from 1, titles from 7, requests from 10 and copies from 100.
fn new_router() -> Router { Router.new([1, 2, 3, 4], 2) }

fn order(action: Action, book: Book, branch: Branch, request: Request? = none) -> Order {
  Order { action, book, branch, request }
}

test "each title has its own queue and copies" {
  var router = new_router()
  expect router.request(10, 7, 2) == []
  expect router.scan(100, 8, 2, none) == [order(:shelve, 100, 2)]
  expect router.scan(101, 7, 1, none) == [order(:ship, 101, 2, 10)]
  expect router.request(11, 8, 3) == [order(:pull, 100, 2, 11)]
  expect router.holds(7).map(hold => hold.request) == [10]
  expect router.holds(9) == []
}

test "a report that contradicts what's known is refused" {
  var router = new_router()
  _ = router.request(10, 7, 2)
  _ = router.scan(100, 7, 1, none)
  expect router.request(11, 7, 5) fails :unknown_branch
  expect router.request(10, 8, 1) fails :duplicate_request
  expect router.suspend(11) fails :unknown_request
  expect router.resume(11) fails :unknown_request
  expect router.scan(101, 7, 5, none) fails :unknown_branch
  expect router.scan(101, 7, 1, 5) fails :unknown_branch
  expect router.scan(100, 8, 1, none) fails :wrong_title
}

test "a number is free again once its request is closed, or its copy is gone" {
  var router = new_router()
  _ = router.request(10, 7, 2)
  _ = router.scan(100, 7, 2, none)
  _ = router.scan(101, 8, 2, none)
  expect router.fill(10, 101) fails :wrong_title
  expect router.fill(10, 100) == [order(:release, 100, 2, 10)]
  expect router.cancel(10) fails :unknown_request
  expect router.fill(10, 100) fails :unknown_request
  expect router.remove_book(101) == [] and router.remove_book(101) == []
  expect router.request(10, 9, 2) == []
  expect router.scan(101, 9, 2, none) == [order(:set_aside, 101, 2, 10)]
}

fn busy_router() -> Router {
  var router = new_router()
  _ = router.request(10, 7, 2)
  _ = router.request(11, 7, 3)
  _ = router.scan(100, 7, 3, none)
  _ = router.scan(101, 8, 1, none)
  router
}

test "a snapshot that's cut short or damaged is refused" {
  var snapshot = busy_router().save()
  expect Router.load(snapshot) == busy_router()
  for at in 0..snapshot.size {
    expect Router.load(snapshot[..at]) fails :damaged
    snapshot[at] ^= 1
    expect Router.load(snapshot) fails :damaged
    snapshot[at] ^= 1
  }
}

test "a snapshot that commits a copy twice is refused, even with a good checksum" {
  var router = busy_router()
  _ = router.scan(123, 7, 2, none)

  // Turns copy 123 into copy 100 in the queue.
  var forged = bytes.encode(router)
  queue_at =
    forged.find_bytes(bytes.encode(router.stocks[7].queue)) else panic("the queue is saved")
  at = forged[queue_at..].find_bytes(bytes.encode(123)) else panic("the copy is saved")
  forged[queue_at + at + 1] = 100
  forged.put_be32(crc.crc32(0, forged))
  expect Router.load(forged) fails :damaged
}
