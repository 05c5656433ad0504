// What each event and a start promise of one title. day.stet has what a new day does.
part of stock

// What every event promises. Its orders announce each change to the title's commitments, none of
// those ends without cause, and the shelves and the jobs follow the orders. `reported` is the copy
// that the event was about, if any. No other can be in hand.
pub spec fn title_keeps_event_promises(
  orders: [Order],
  before: Stock,
  after: Stock,
  reported: Book?,
  today: Day,
) -> Bool {
  announces(orders, before.queue.holds, after.queue.holds)
    and handles_only(orders, reported)
    and keeps_copies(before.queue.holds, after.queue.holds, reported)
    and tracks_shelves(orders, before, after.queue, after.shelved, reported)
    and tracks_jobs(orders, before, after.queue, after.no_request_jobs, reported, today)
}

// The record of what's on the shelves is what the caller was told to put there, less any copy that
// it `reported` as in hand, lent or missing. A copy that's released on the hold shelf is sent for.
spec fn tracks_shelves(
  orders: [Order],
  before: Stock,
  queue: Queue,
  shelved: Map<Book, Branch>,
  reported: Book?,
) -> Bool {
  opaque
  (every book: Book {
    every branch: Branch {
      is_on_shelf(queue, shelved, book, branch)
        == (orders.has(Order { action: :shelve, book, branch })
          or (book != reported and before.has_on_shelf(book, branch)))
    }
  })
    and every was in before.queue.holds {
      if was.stage is :committed(Commitment { book, branch, .. })
          and is_on_hold_shelf(was)
          and book != reported
          and has_ended(was, queue.holds) {
        orders.has(Order { action: :pull, book, branch })
      }
    }
}

// Jobs begin, end and are dated as the orders say.
spec fn tracks_jobs(
  orders: [Order],
  before: Stock,
  queue: Queue,
  no_request_jobs: Map<Book, NoRequestJob>,
  reported: Book?,
  today: Day,
) -> Bool {
  dates_jobs(before.queue.holds, queue.holds, today)
    and tracks_no_request_jobs(
      orders, before.queue.holds, queue.holds, before.no_request_jobs, no_request_jobs, reported,
      today,
    )
}

// A request that stays open keeps its copy, unless that's the one `reported`, or the request is
// suspended, or its copy had yet to arrive and the reported one is set aside for it instead. That
// copy stays at its stage, unless it was set aside and is to be pulled for another branch.
spec fn keeps_copies(before: [Hold], after: [Hold], reported: Book?) -> Bool {
  opaque
  every was in before {
    every hold in after {
      if hold.request == was.request and was.stage is :committed(had) and had.book != reported {
        match hold.stage {
          :waiting => false
          :suspended => true
          :committed(has) => has == had
            or (has.book == reported
              and has.progress is :set_aside
              and had.progress is not :set_aside)
            or (hold.pickup != was.pickup
              and had.progress is :set_aside
              and has == Commitment { ..had, progress: :pulling_from_hold_shelf })
        }
      }
    }
  }
}

// A copy that's scanned at `branch` is set aside for a reader there, or shipped to one elsewhere.
// It's only shelved or sent home if nobody is waiting.
pub spec fn places_copy(
  orders: [Order],
  after: [Hold],
  book: Book,
  branch: Branch,
  home: Branch,
) -> Bool {
  opaque
  (any hold in after {
    spec progress: Progress = if hold.pickup == branch { :set_aside } else { :traveling }
    hold.stage == :committed(Commitment { book, branch, progress })
      and any order in orders { directs(order, hold) }
  })
    or ((every hold in after { hold.stage is not :waiting })
      and orders
        == [Order { action: if home == branch { :shelve } else { :ship }, book, branch: home }])
}

// A scanned copy stays with its request. If it has none, it goes to the first reader here who has
// nothing to collect and can be reached within the limit, or else the first who's waiting.
pub spec fn chooses_reader(
  before: [Hold],
  after: [Hold],
  limit: Int,
  book: Book,
  branch: Branch,
) -> Bool {
  opaque
  after.size == before.size and every at in 0..before.size {
    (after[at].book() == book)
      == if before.any(hold => hold.book() == book) {
        before[at].book() == book
      } else if any i in 0..before.size { is_local_choice(before, i, limit, branch) } {
        is_local_choice(before, at, limit, branch)
          and every i in 0..at { not is_local_choice(before, i, limit, branch) }
      } else {
        before[at].stage is :waiting and every i in 0..at { before[i].stage is not :waiting }
      }
  }
}

spec fn is_local_choice(holds: [Hold], at: Int, limit: Int, branch: Branch) -> Bool {
  0 <= at < holds.size
    and holds[at].pickup == branch
    and holds[at].stage is not :suspended
    and not is_ready(holds[at])
    and every i in 0..at { holds[i].stage is not :waiting or holds[i].passes < limit }
}

// The request is now for `pickup`. If that's another branch, a copy on the van is bound there from
// today, and one that's set aside is to be pulled from today. Only the latter has orders. Any other
// stage stays, with its day.
pub spec fn redirects(
  orders: [Order],
  before: [Hold],
  after: [Hold],
  request: Request,
  pickup: Branch,
  today: Day,
) -> Bool {
  opaque
  after.size == before.size and every i in 0..before.size {
    spec was = before[i]
    if was.request == request {
      if was.pickup != pickup
          and was.stage is :committed(Commitment { book, branch, progress })
          and progress is :traveling | :set_aside {
        spec next: Progress = if is_ready(was) { :pulling_from_hold_shelf } else { :traveling }
        spec stage: Stage = :committed(Commitment { book, branch, progress: next })
        after[i] == Hold { ..was, pickup, stage, day: today }
          and if progress is :set_aside {
            orders == [
              Order { action: :release, book, branch, request },
              Order { action: :pull_from_hold_shelf, book, branch, request },
            ]
          } else {
            orders.is_empty()
          }
      } else {
        after[i] == Hold { ..was, pickup } and orders.is_empty()
      }
    }
  }
}

// Everybody has the place that they were `given`, and the same suspension or copy, with its day. A
// reader who was waiting may be having a copy pulled, and then those who are left waiting ahead
// have counted a pass.
pub spec fn takes_over(given: [Hold], after: [Hold]) -> Bool {
  same_places(given, after)
    and only_served(given, after)
    and passes_have_cause(given, after)
    and dates_served(given, after, 0)
    and every i in 0..after.size {
      after[i].stage == given[i].stage
        or after[i].stage is :committed(Commitment { progress: :pulling, .. })
    }
}

// A count only changes if its reader was waiting, and somebody behind them was served.
spec fn passes_have_cause(before: [Hold], after: [Hold]) -> Bool {
  after.size == before.size and every i in 0..after.size {
    after[i].passes == before[i].passes
      or (before[i].stage is :waiting
        and any j in i + 1..after.size { after[j].stage != before[j].stage })
  }
}
