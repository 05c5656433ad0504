// Helps to prove Router.start.
part of holdrouter

// The stocks and the two indexes are made from the same lists, so they agree.
proof fn start_is_filed(
  stocks: Map<Title, Stock>,
  request_titles: Map<Request, Title>,
  book_titles: Map<Book, Title>,
  requests: [OpenRequest],
  copies: [FreeCopy],
  jobs: [Job],
) {
  require are_started(stocks, requests, copies, jobs)
  require files_requests(request_titles, requests)
    and files_books(book_titles, requests, copies, jobs)

  claim every title, stock in stocks { is_filed(stock, title, request_titles, book_titles) }
  claim every request, title in request_titles {
    stocks.get(title) is some(stock) and stock.lists(request)
  }

  claim every _, title in book_titles { stocks.has(title) }

  prove every title, stock in stocks {
    is_filed(stock, title, request_titles, book_titles) and every open in requests {
      if open.title == title { stock.lists(open.hold.request) }
    }
  } by {
    stock_is_filed(stock, title, request_titles, book_titles, requests, copies, jobs)
  }
}

proof fn stock_is_filed(
  stock: Stock,
  title: Title,
  request_titles: Map<Request, Title>,
  book_titles: Map<Book, Title>,
  requests: [OpenRequest],
  copies: [FreeCopy],
  jobs: [Job],
) {
  require is_started(stock, title, requests, copies, jobs)
  require files_requests(request_titles, requests)
    and files_books(book_titles, requests, copies, jobs)

  claim is_filed(stock, title, request_titles, book_titles)
  claim every open in requests {
    if open.title == title { stock.lists(open.hold.request) }
  }

  holds_are_listed(requests, title)
  prove every book, branch in stock.shelved { stock.has_on_shelf(book, branch) }
  given = holds_of(requests, title)
  prove every i in 0..stock.queue.holds.size {
    if stock.queue.holds[i].book() is some(book) { book_titles.get(book) == title }
  } by {
    if stock.queue.holds[i].stage is :committed(Commitment { book, branch, progress: :pulling }) {
      prove stock.has_on_shelf(book, branch)
      prove book_titles.get(book) == title
    } else {
      prove stock.queue.holds[i].stage == given[i].stage
      prove requests.has(OpenRequest { title, hold: given[i] })
    }
  }
}
