// Helps to prove Stock.fill, which can end two commitments before it settles.
part of stock

// What a request becomes once this copy is gone.
spec fn without_book(hold: Hold, book: Book) -> Hold {
  if hold.book() == book { Hold { ..hold, stage: :waiting, day: 0 } } else { hold }
}

spec fn pulls_released(order: Order, was: Hold) -> Bool {
  was.stage is :committed(had)
    and order == Order { action: :pull, book: had.book, branch: had.branch }
}

// Some commitments have ended and been announced, and none has begun.
spec fn only_frees(
  orders: [Order],
  before: Stock,
  queue: Queue,
  shelved: Map<Book, Branch>,
  reported: Book,
) -> Bool {
  opaque
  announces(orders, before.queue.holds, queue.holds)
    and (every order in orders {
      order.action is :release
        or (order.action is :pull and order.request is none and not shelved.has(order.book))
    })
    and (every was in before.queue.holds {
      if has_ended(was, queue.holds) {
        (was.book() == reported or every hold in queue.holds { hold.request != was.request })
          and if was.stage is :committed(Commitment { book, branch, .. })
              and is_on_hold_shelf(was)
              and book != reported {
                orders.has(Order { action: :pull, book, branch })
              }
      }
    })
    and not shelved.has(reported)
    and every book: Book {
      every branch: Branch {
        is_on_shelf(queue, shelved, book, branch)
          == (book != reported and before.has_on_shelf(book, branch))
      }
    }
}

// That's so once this copy is gone and the request that was `closed` has freed any other.
proof fn closing_only_frees(
  before: Stock,
  closed: Hold,
  queue: Queue,
  shelved: Map<Book, Branch>,
  no_request_jobs: Map<Book, NoRequestJob>,
  orders: [Order],
  book: Book,
  route: Route,
  today: Day,
) {
  spec given = before.queue.holds

  require before.is_on(route) and any was in given { closed == without_book(was, book) }
  require every hold in queue.holds {
    hold.request != closed.request and any was in given { hold == without_book(was, book) }
  }

  require every was in given {
    was.request == closed.request or any hold in queue.holds { hold == without_book(was, book) }
  }

  require release_first(orders)
  require every order in orders {
    (any was in given { was.book() == book and releases(order, was) })
      or releases(order, closed)
      or (is_on_hold_shelf(closed) and pulls_released(order, closed))
  }

  require every was in given {
    was.book() != book or any order in orders { releases(order, was) }
  }

  require closed.book() is none or any order in orders { releases(order, closed) }
  require not is_on_hold_shelf(closed) or any order in orders { pulls_released(order, closed) }
  require not shelved.has(book) and not no_request_jobs.has(book)
  require every other: Book {
    other == book
      or other == closed.book()
      or (shelved.get(other) == before.shelved.get(other)
        and no_request_jobs.get(other) == before.no_request_jobs.get(other))
  }

  require if closed.stage is :committed(had) {
    match had.progress {
      :pulling => shelved.get(had.book) == had.branch and not no_request_jobs.has(had.book)
      :traveling => not shelved.has(had.book)
        and no_request_jobs.get(had.book)
          == NoRequestJob { action: :ship, branch: closed.pickup, day: closed.job_day() }
      :set_aside | :pulling_from_hold_shelf => not shelved.has(had.book)
        and no_request_jobs.get(had.book)
          == NoRequestJob { action: :pull, branch: had.branch, day: today }
    }
  }

  claim only_frees(orders, before, queue, shelved, book)
  claim tracks_no_request_jobs(
    orders, given, queue.holds, before.no_request_jobs, no_request_jobs, book, today,
  )
  claim jobs_are_apart(queue, shelved, no_request_jobs)
  claim every other, job in no_request_jobs {
    before.knows(other) and route.has(job.branch) and can_lack_request(job.action)
  }

  prove every was in given {
    has_ended(was, queue.holds)
      == (was.book() == book or (was == closed and was.book() is not none))
  }

  prove every was in given {
    needs_release(was, queue.holds) == has_ended(was, queue.holds)
  }
}

proof fn settling_keeps_jobs_apart(
  freed: Queue,
  free: Map<Book, Branch>,
  queue: Queue,
  shelved: Map<Book, Branch>,
  no_request_jobs: Map<Book, NoRequestJob>,
) {
  require jobs_are_apart(freed, free, no_request_jobs)
  require every book: Book {
    if is_known(queue, shelved, book) { is_known(freed, free, book) }
  }

  claim jobs_are_apart(queue, shelved, no_request_jobs)
}

// The pulls that `settle` then orders leave those announcements true.
proof fn settling_is_announced(
  before: Stock,
  queue: Queue,
  shelved: Map<Book, Branch>,
  after: Stock,
  earlier: [Order],
  orders: [Order],
  reported: Book,
) {
  require only_frees(earlier, before, queue, shelved, reported)
  require same_places(queue.holds, after.queue.holds)
    and only_served(queue.holds, after.queue.holds)
  require adds_pulls(earlier, orders, queue.holds, after.queue.holds, shelved)
  require every book: Book {
    every branch: Branch {
      after.has_on_shelf(book, branch) == is_on_shelf(queue, shelved, book, branch)
    }
  }

  claim announces(orders, before.queue.holds, after.queue.holds)
  claim tracks_shelves(orders, before, after, reported)

  prove every was in before.queue.holds {
    has_ended(was, after.queue.holds) == has_ended(was, queue.holds)
  }
}

// They begin jobs for requests, and leave all other jobs alone.
proof fn settling_keeps_jobs(
  before: Stock,
  queue: Queue,
  shelved: Map<Book, Branch>,
  after: Stock,
  earlier: [Order],
  orders: [Order],
  reported: Book,
  today: Day,
) {
  require every hold in queue.holds {
    any was in before.queue.holds { hold == without_book(was, reported) }
  }

  require not shelved.has(reported)
  require tracks_no_request_jobs(
    earlier, before.queue.holds, queue.holds, before.no_request_jobs, after.no_request_jobs,
    reported, today,
  )
  require same_places(queue.holds, after.queue.holds)
    and dates_served(queue.holds, after.queue.holds, today)
  require only_served(queue.holds, after.queue.holds)
  require adds_pulls(earlier, orders, queue.holds, after.queue.holds, shelved)

  claim tracks_jobs(orders, before, after, reported, today)
  claim keeps_ends(before.queue.holds, after.queue.holds, none)

  prove every was in before.queue.holds {
    has_ended(was, after.queue.holds) == has_ended(was, queue.holds)
  }
}
