// Helps to prove Router.begin_day.
part of holdrouter

// All that Stock.begin_day claims, which is the title's promises and what Router's own claims need.
spec fn stock_meets_day_claims(
  was: Stock,
  stock: Stock,
  route: Route,
  orders: [Order],
  today: Day,
  allowances: Allowances,
) -> Bool {
  opaque
  title_keeps_day_promises(orders, was, stock, today, allowances)
    and stock.is_on(route)
    and stock.queue.max_passes == was.queue.max_passes
    and passes_are_counted(was.queue.holds, stock.queue.holds)
    and keeps_ends(was.queue.holds, stock.queue.holds, none)
    and (every book: Book {
      if stock.knows(book) { was.knows(book) }
    })
    and every request: Request {
      stock.lists(request) == any hold in was.queue.holds {
        hold.request == request and not is_uncollected(hold, today, allowances)
      }
    }
}

// That's so of every stock. It holds partway through Router.begin_day, before the expired requests
// are forgotten and the releases are moved to the front.
spec fn all_stocks_meet_day_claims(
  before: Router,
  stocks: Map<Title, Stock>,
  orders: [Order],
  today: Day,
  allowances: Allowances,
) -> Bool {
  (every title: Title { stocks.has(title) == before.stocks.has(title) })
    and (every order in orders { before.book_titles.has(order.book) })
    and every title, stock in stocks {
      stock_meets_day_claims(
        before.stock(title),
        stock,
        before.route,
        before.orders_for(orders, title),
        today,
        allowances,
      )
    }
}

proof fn known_are_filed(router: Router, title: Title) {
  require router.stocks.has(title)

  claim every book: Book {
    if router.stocks[title].knows(book) { router.book_titles.get(book) == title }
  }
}

// Adding a title's orders leaves every other title's as they were.
proof fn orders_are_apart(router: Router, earlier: [Order], added: [Order], title: Title) {
  require every order in earlier { router.book_titles.get(order.book) != title }
  require every order in added { router.book_titles.get(order.book) == title }

  claim every each: Title {
    router.orders_for(earlier + added, each)
      == if each == title { added } else { router.orders_for(earlier, each) }
  }
}

// With the expired requests forgotten, the indexes agree with the stocks again.
proof fn day_is_filed(
  before: Router,
  stocks: Map<Title, Stock>,
  request_titles: Map<Request, Title>,
  orders: [Order],
  today: Day,
  allowances: Allowances,
) {
  require all_stocks_meet_day_claims(before, stocks, orders, today, allowances)
  require every request: Request {
    request_titles.get(request)
      == if before.is_uncollected(request, today, allowances) {
        none
      } else {
        before.request_titles.get(request)
      }
  }

  claim every title, stock in stocks { is_filed(stock, title, request_titles, before.book_titles) }
  claim every _, stock in stocks {
    stock.is_on(before.route) and stock.queue.max_passes == before.max_passes
  }

  claim every request, title in request_titles {
    stocks.get(title) is some(stock) and stock.lists(request)
  }

  prove every _, stock in stocks {
    every hold in stock.queue.holds { stock.lists(hold.request) }
  }

  prove every title, stock in stocks {
    every book: Book {
      if stock.knows(book) { before.book_titles.get(book) == title }
    }
  }
}

// Each title's promises still hold once the releases have been moved to the front.
proof fn day_is_reported(
  before: Router,
  after: Router,
  orders: [Order],
  reordered: [Order],
  allowances: Allowances,
) {
  require all_stocks_meet_day_claims(before, after.stocks, orders, after.today, allowances)
    and after.max_passes == before.max_passes
  require after.book_titles == before.book_titles
  require release_first(reordered)
    and every order: Order { reordered.has(order) == orders.has(order) }

  claim router_keeps_day_promises(reordered, before, after, allowances)
  claim every title: Title { passes_are_counted(before.holds(title), after.holds(title)) }
  claim every title: Title { keeps_ends(before.holds(title), after.holds(title), none) }

  prove every title: Title {
    title_keeps_day_promises(
      before.orders_for(reordered, title),
      before.stock(title),
      after.stock(title),
      after.today,
      allowances,
    )
  } by {
    prove title_keeps_day_promises(
      before.orders_for(orders, title),
      before.stock(title),
      after.stock(title),
      after.today,
      allowances,
    )
    any_order_will_do(
      before.orders_for(orders, title),
      before.orders_for(reordered, title),
      before.stock(title),
      after.stock(title),
      after.today,
      allowances,
    )
  }
}
