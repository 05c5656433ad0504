// Helps to prove the laws about a caller that follows the orders.
part of holdrouter

// A promise stands if an order has made it, or if it `stood` at the start and none has withdrawn
// it.
spec fn promise_stands(orders: [Order], book: Book, request: Request, stood: Bool) -> Bool {
  (any order in orders {
    order.book == book and order.request == request and order.action is not :release
  }) or (stood and every order in orders { order.book != book or order.request != request })
}

// A notice stands if an order has sent it, or if it `stood` at the start and none has withdrawn it.
spec fn notice_stands(orders: [Order], book: Book, request: Request, stood: Bool) -> Bool {
  (any order in orders {
    order.book == book and order.request == request and order.action is :set_aside
  })
    or (stood and every order in orders {
      order.book != book or order.request != request or order.action is not :release
    })
}

// Whether the request has the copy, and has it ready, follows from the orders and what it had
// before.
spec fn tell(orders: [Order], before: Router, after: Router, book: Book, request: Request) -> Bool {
  after.commits(book, request)
      == promise_stands(orders, book, request, stood: before.commits(book, request))
    and after.has_ready(book, request)
      == notice_stands(orders, book, request, stood: before.has_ready(book, request))
}

spec fn queue_commits(holds: [Hold], book: Book, request: Request) -> Bool {
  any hold in holds { hold.request == request and hold.book() == book }
}

spec fn queue_has_ready(holds: [Hold], book: Book, request: Request) -> Bool {
  any hold in holds {
    hold.request == request and hold.book() == book and is_ready(hold)
  }
}

proof fn orders_tell(
  before: Router,
  after: Router,
  title: Title,
  reported: Book?,
  allowances: Allowances,
  orders: [Order],
  book: Book,
  request: Request,
) {
  require router_keeps_event_promises(orders, before, after, title, reported)
    or router_keeps_day_promises(orders, before, after, allowances)

  claim release_first(orders) and tell(orders, before, after, book, request)

  if router_keeps_day_promises(orders, before, after, allowances) {
    day_tells(before, after, allowances, orders, book, request)
  } else {
    event_tells(before, after, title, reported, orders, book, request)
  }
}

proof fn event_tells(
  before: Router,
  after: Router,
  title: Title,
  reported: Book?,
  orders: [Order],
  book: Book,
  request: Request,
) {
  require router_keeps_event_promises(orders, before, after, title, reported)

  claim tell(orders, before, after, book, request)

  queue_tells(orders, before.stock(title), after.stock(title), book, request)
  request_is_filed(before, book, request, title)
  request_is_filed(after, book, request, title)
  if before.request_titles.get(request) is some(other) {
    request_is_filed(after, book, request, other)
  }

  if after.request_titles.get(request) is some(other) {
    request_is_filed(before, book, request, other)
  }
}

// A day's orders for a copy are all among its title's, which announce what became of it.
proof fn day_tells(
  before: Router,
  after: Router,
  allowances: Allowances,
  orders: [Order],
  book: Book,
  request: Request,
) {
  require router_keeps_day_promises(orders, before, after, allowances)

  claim tell(orders, before, after, book, request)

  book_is_filed(before, book, request)
  book_is_filed(after, book, request)
  if before.book_titles.get(book) is some(title) {
    own = before.orders_for(orders, title)
    prove announces_in_any_order(own, before.holds(title), after.holds(title))
    prove every order in orders { order.book != book or own.has(order) }
    prove every order in own { orders.has(order) }
    queue_tells(own, before.stock(title), after.stock(title), book, request)
  }
}

proof fn queue_tells(orders: [Order], before: Stock, after: Stock, book: Book, request: Request) {
  spec was = before.queue.holds
  spec now = after.queue.holds

  require announces_in_any_order(orders, was, now)

  claim queue_commits(now, book, request)
    == promise_stands(orders, book, request, stood: queue_commits(was, book, request))
  claim queue_has_ready(now, book, request)
    == notice_stands(orders, book, request, stood: queue_has_ready(was, book, request))
}

proof fn book_is_filed(router: Router, book: Book, request: Request) {
  claim router.commits(book, request)
    == (router.book_titles.get(book) is some(title)
      and queue_commits(router.holds(title), book, request))
  claim router.has_ready(book, request)
    == (router.book_titles.get(book) is some(title)
      and queue_has_ready(router.holds(title), book, request))
}

proof fn request_is_filed(router: Router, book: Book, request: Request, title: Title) {
  claim if queue_commits(router.holds(title), book, request) {
    router.request_titles.get(request) == title
  }
}

// Carrying the orders out one at a time leaves the caller with just the promises that stand.
proof fn beliefs_are_told(start: Router, done: [Order], book: Book, request: Request) {
  require release_first(done)

  claim believes(start, done, book, request)
    == promise_stands(done, book, request, stood: start.commits(book, request))

  if done.size > 0 {
    beliefs_are_told(start, done[..done.size - 1], book, request)
  }
}

// So too with its notices.
proof fn notices_are_told(start: Router, done: [Order], book: Book, request: Request) {
  require release_first(done)

  claim has_notice(start, done, book, request)
    == notice_stands(done, book, request, stood: start.has_ready(book, request))

  if done.size > 0 {
    notices_are_told(start, done[..done.size - 1], book, request)
  }
}

proof fn commits_one_to_one(
  router: Router,
  book: Book,
  request: Request,
  other_book: Book,
  other_request: Request,
) {
  require router.commits(book, request) and router.commits(other_book, other_request)

  claim (book == other_book) == (request == other_request)
}
