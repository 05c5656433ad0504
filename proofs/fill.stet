// Helps to prove Stock.fill, which can end two commitments before it settles.
part of stock

// What a request becomes once this copy is gone.
spec fn without_book(hold: Hold, book: Book) -> Hold {
  if hold.book() == book { Hold { ..hold, stage: :waiting, day: 0 } } else { hold }
}

spec fn pulls_released(order: Order, was: Hold) -> Bool {
  was.stage is :committed(had)
    and order == Order { action: :pull, book: had.book, branch: had.branch }
}

// The event has kept its promises once this copy is gone, and the request has left the queue and
// freed any other.
proof fn closing_keeps_promises(
  before: Stock,
  midway: EventState,
  request: Request,
  book: Book,
  route: Route,
  today: Day,
) {
  spec given = before.queue.holds
  spec holds = midway.queue.holds
  spec shelved = midway.shelved
  spec jobs = midway.no_request_jobs
  spec orders = midway.orders

  // This is what `forget` and then `close` have done.
  require before.is_on(route) and before.lists(request)

  spec at = position(before.queue, request)
  spec closed = without_book(given[at], book)

  require holds.size == given.size - 1
  require every i in 0..at { holds[i] == without_book(given[i], book) }
  require every i in at + 1..given.size { holds[i - 1] == without_book(given[i], book) }
  require release_first(orders)
  require every order in orders {
    (any was in given { was.book() == book and releases(order, was) })
      or releases(order, closed)
      or (is_on_hold_shelf(closed) and pulls_released(order, closed))
  }

  require every was in given {
    was.book() != book or any order in orders { releases(order, was) }
  }

  require closed.book() is none or any order in orders { releases(order, closed) }
  require not is_on_hold_shelf(closed) or any order in orders { pulls_released(order, closed) }
  require not shelved.has(book) and not jobs.has(book)
  require every other: Book {
    other == book
      or other == closed.book()
      or (shelved.get(other) == before.shelved.get(other)
        and jobs.get(other) == before.no_request_jobs.get(other))
  }

  require if closed.stage is :committed(had) {
    match had.progress {
      :pulling => shelved.get(had.book) == had.branch and not jobs.has(had.book)
      :traveling => not shelved.has(had.book)
        and jobs.get(had.book)
          == NoRequestJob { action: :ship, branch: closed.pickup, day: closed.job_day() }
      :set_aside | :pulling_from_hold_shelf => not shelved.has(had.book)
        and jobs.get(had.book) == NoRequestJob { action: :pull, branch: had.branch, day: today }
    }
  }

  claim midway.keeps_promises(before, book, today)
  claim same_places_without(request, given, holds)
  claim every other: Request {
    (any hold in holds { hold.request == other }) == (other != request and before.lists(other))
  }

  claim every other: Book {
    if is_known(midway.queue, shelved, other) or jobs.has(other) {
      other != book and before.knows(other)
    }
  }

  claim every _, job in jobs { route.has(job.branch) and can_lack_request(job.action) }

  prove every hold in holds {
    hold.request != request and any was in given { hold == without_book(was, book) }
  }

  prove every was in given {
    was.request == request or any hold in holds { hold == without_book(was, book) }
  }

  prove every was in given {
    has_ended(was, holds)
      == (was.book() == book or (was.request == request and was.book() is not none))
  }

  prove every was in given { needs_release(was, holds) == has_ended(was, holds) }
  prove announces(orders, given, holds)
  prove tracks_shelves(orders, before, midway.queue, shelved, book)
  prove tracks_jobs(orders, before, midway.queue, jobs, book, today)
}
