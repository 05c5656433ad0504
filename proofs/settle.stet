// Helps to prove the events that do too much before they settle for the prover to follow at once.
part of stock

// A stock's fields and an event's orders, partway through the event, when they needn't keep Stock's
// claims.
data EventState {
  queue: Queue,
  shelved: Map<Book, Branch>,
  no_request_jobs: Map<Book, NoRequestJob>,
  orders: List<Order>,
}

spec fn Stock.event_state(self, orders: [Order]) -> EventState {
  EventState { queue: @queue, shelved: @shelved, no_request_jobs: @no_request_jobs, orders }
}

// The event has kept its promises so far, and any copy that it's about isn't free.
spec fn EventState.keeps_promises(self, before: Stock, reported: Book?, today: Day) -> Bool {
  announces(@orders, before.queue.holds, @queue.holds)
    and handles_only(@orders, reported)
    and keeps_copies(before.queue.holds, @queue.holds, reported)
    and tracks_shelves(@orders, before, @queue, @shelved, reported)
    and tracks_jobs(@orders, before, @queue, @no_request_jobs, reported, today)
    and jobs_are_apart(@queue, @shelved, @no_request_jobs)
    and if reported is some(book) { not @shelved.has(book) }
}

// The pulls that `settle` then orders leave those promises kept.
proof fn settling_keeps_promises(
  before: Stock,
  midway: EventState,
  after: EventState,
  reported: Book?,
  today: Day,
) {
  require midway.keeps_promises(before, reported, today)
  require only_pulls(
    midway.orders, after.orders, midway.queue, after.queue, midway.shelved, after.shelved, today,
  )
  require same_places(midway.queue.holds, after.queue.holds)
  require identical(after.no_request_jobs, midway.no_request_jobs)

  claim after.keeps_promises(before, reported, today)

  prove every was in before.queue.holds {
    has_ended(was, after.queue.holds) == has_ended(was, midway.queue.holds)
  }

  prove every was in before.queue.holds {
    needs_release(was, after.queue.holds) == needs_release(was, midway.queue.holds)
  }

  prove every order in midway.orders {
    order.request is not none or not midway.shelved.has(order.book)
  }

  prove announces(after.orders, before.queue.holds, after.queue.holds)
  prove keeps_copies(before.queue.holds, after.queue.holds, reported)
  prove tracks_shelves(after.orders, before, after.queue, after.shelved, reported)
  prove tracks_jobs(after.orders, before, after.queue, after.no_request_jobs, reported, today)
}
