// Starts routers from work that's under way.
import ../holdrouter { Router }
import ../ids { Book, Branch, Request, Title }
import ../orders { Order }
import ../queue { Commitment, Hold, Progress, Stage }
import ../start { FreeCopy, OpenRequest }

// Branches are numbered from 1, titles from 7, requests from 10 and copies from 100.
fn start(requests: [OpenRequest], copies: [FreeCopy] = []) -> (Router, List<Order>) {
  Router.start([1, 2, 3, 4], 2, requests, copies)
}

fn open(
  request: Request,
  pickup: Branch,
  stage: Stage = :waiting,
  passes: Size = 0,
  title: Title = 7,
) -> OpenRequest {
  OpenRequest { title, hold: Hold { request, pickup, passes, stage } }
}

fn has(book: Book, progress: Progress, branch: Branch) -> Stage {
  :committed(Commitment { book, branch, progress })
}

fn free(book: Book, branch: Branch, title: Title = 7) -> FreeCopy {
  FreeCopy { book, title, branch }
}

fn pull(book: Book, branch: Branch, request: Request) -> Order {
  Order { action: :pull, book, branch, request }
}

test "a start with no work is a new router" {
  expect start([]) == (Router.new([1, 2, 3, 4], 2), [])
}

test "commitments are taken over with no orders and no passes" {
  requests = [
    open(10, 3, passes: 1),
    open(11, 3, has(100, :set_aside, 3)),
    open(12, 2, :suspended, passes: 2),
    open(13, 3, has(101, :traveling, 1)),
    open(14, 4, has(102, :pulling, 1)),
  ]

  (router, orders) = start(requests)
  expect orders == [] and router.holds(7) == requests.map(each => each.hold)
}

test "the first pulls count passes, and keep to the limit" {
  expect start([open(10, 1, passes: 2), open(11, 3)], [free(100, 3)]).1 == [pull(100, 3, 10)]

  (router, orders) = start([open(10, 1, passes: 1), open(11, 3)], [free(100, 3)])
  expect orders == [pull(100, 3, 11)] and router.holds(7)[0].passes == 2
}

test "a reader at the limit only blocks the first pulls for those behind" {
  // Request 12 keeps copy 100 from request 13, but may itself pass over request 11 for copy 101.
  requests = [open(10, 1), open(11, 3), open(12, 2, passes: 2), open(13, 4)]
  expect start(requests, [free(100, 4), free(101, 2)]).1 == [pull(100, 4, 10), pull(101, 2, 12)]
}

test "the first pulls come title by title, lowest number first" {
  requests = [open(20, 1, title: 8), open(10, 1)]
  copies = [free(200, 2, title: 8), free(100, 2), free(101, 4)]
  expect start(requests, copies).1 == [pull(101, 4, 10), pull(200, 2, 20)]
}

test "work that breaks a rule is refused" {
  expect Router.start([], 2, [], []) fails :empty
  expect Router.start([1, 1], 2, [], []) fails :repeated_branch
  expect start([], [free(100, 9)]) fails :unknown_branch
  expect start([open(10, 9)]) fails :unknown_branch
  expect start([open(10, 1, has(100, :traveling, 9))]) fails :unknown_branch
  expect start([open(10, 1), open(10, 1, title: 8)]) fails :duplicate_request
  expect start([], [free(100, 1), free(100, 1)]) fails :duplicate_book
  expect start(
    [open(10, 1, has(100, :set_aside, 1))],
    [free(100, 1, title: 8)],
  ) fails :duplicate_book
  expect start([
    open(10, 1, has(100, :pulling, 1)),
    open(11, 1, has(100, :pulling, 1)),
  ]) fails :duplicate_book
  expect start([open(10, 1, passes: 3)]) fails :too_many_passes
  expect start([open(10, 3, has(100, :set_aside, 2))]) fails :ready_elsewhere
}
