// Helps to prove Stock.fill, which can end two commitments before it settles.
part of stock

// What a request becomes once this copy is gone.
spec fn without_book(hold: Hold, book: Book) -> Hold {
  if hold.book() == book { Hold { ..hold, stage: :waiting } } else { hold }
}

// Some commitments have ended and been announced, and none has begun.
spec fn only_frees(
  orders: [Order],
  before: Stock,
  queue: Queue,
  shelved: Map<Book, Branch>,
  reported: Book,
) -> Bool {
  opaque
  announces(orders, before.queue.holds, queue.holds)
    and (every order in orders {
      order.action is :release
        or (order.action is :pull and order.request is none and not shelved.has(order.book))
    })
    and (every was in before.queue.holds {
      if has_ended(was, queue.holds) {
        (was.book() == reported or every hold in queue.holds { hold.request != was.request })
          and if was.stage is :committed(Commitment { book, branch, progress: :set_aside })
              and book != reported {
                orders.has(Order { action: :pull, book, branch })
              }
      }
    })
    and not shelved.has(reported)
    and every book: Book {
      every branch: Branch {
        is_on_shelf(queue, shelved, book, branch)
          == (book != reported and before.has_on_shelf(book, branch))
      }
    }
}

// The pulls that `settle` then orders leave those announcements true.
proof fn settling_is_announced(
  before: Stock,
  queue: Queue,
  shelved: Map<Book, Branch>,
  after: Stock,
  earlier: [Order],
  orders: [Order],
  reported: Book,
) {
  require only_frees(earlier, before, queue, shelved, reported)
  require same_places(queue.holds, after.queue.holds)
    and only_served(queue.holds, after.queue.holds)
  require adds_pulls(earlier, orders, queue.holds, after.queue.holds, shelved)
  require every book: Book {
    every branch: Branch {
      after.has_on_shelf(book, branch) == is_on_shelf(queue, shelved, book, branch)
    }
  }

  claim announces(orders, before.queue.holds, after.queue.holds)
  claim tracks_shelves(orders, before, after, reported)

  prove every was in before.queue.holds {
    has_ended(was, after.queue.holds) == has_ended(was, queue.holds)
  }
}
