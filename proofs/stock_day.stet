// Helps to prove Stock.begin_day.
part of stock

// The first `done` requests have been handled, and those who expire have yet to leave.
spec fn are_handled(
  before: Stock,
  done: Int,
  holds: [Hold],
  shelved: Map<Book, Branch>,
  orders: [Order],
  today: Day,
  allowances: Allowances,
) -> Bool {
  given = before.queue.holds
  holds.size == given.size
    and 0 <= done <= holds.size
    and (every i in 0..holds.size {
      if i >= done or is_uncollected(given[i], today, allowances) {
        holds[i] == given[i]
      } else {
        is_chased(given[i], holds[i], before.shelved, shelved.is_empty(), today, allowances)
      }
    })
    // Nobody is left waiting ahead of a request that has gained a copy.
    and (every j in 0..done {
      every i in 0..j {
        if gains(given[j], holds[j]) { holds[i].stage is not :waiting }
      }
    })
    and (every book, branch in shelved { before.shelved.get(book) == branch })
    and (every book, _ in before.shelved {
      shelved.has(book) == every hold in holds { hold.book() != book }
    })
    and (every order in orders {
      any i in 0..done { arises(order, given[i], holds[i], today, allowances) }
    })
    and every i in 0..done {
      (not gains(given[i], holds[i]) or any order in orders { directs(order, holds[i]) })
        and if loses(given[i], holds[i], today, allowances) {
          (any order in orders { releases(order, given[i]) })
            and any order in orders { sends_for(order, given[i]) }
        }
    }
}

spec fn gains(was: Hold, hold: Hold) -> Bool {
  hold.book() is not none and hold.book() != was.book()
}

spec fn loses(was: Hold, hold: Hold, today: Day, allowances: Allowances) -> Bool {
  was.book() is not none and (hold.book() != was.book() or is_uncollected(was, today, allowances))
}

// Handling this request gives this order.
spec fn arises(order: Order, was: Hold, hold: Hold, today: Day, allowances: Allowances) -> Bool {
  (gains(was, hold) and directs(order, hold))
    or (loses(was, hold, today, allowances) and (releases(order, was) or sends_for(order, was)))
}

// Once those who expired have left, the stock keeps its rules again.
proof fn day_keeps_rules(
  before: Stock,
  handled: [Hold],
  queue: Queue,
  shelved: Map<Book, Branch>,
  no_request_jobs: Map<Book, NoRequestJob>,
  orders: [Order],
  route: Route,
  today: Day,
  allowances: Allowances,
) {
  require before.is_on(route) and allowances.hold_shelf >= 1
  require are_handled(before, handled.size, handled, shelved, orders, today, allowances)
  require adds_no_request_jobs(orders, before.no_request_jobs, no_request_jobs, today)
  require queue.holds == staying(handled, today, allowances)

  claim are_apart(queue, shelved) and jobs_are_apart(queue, shelved, no_request_jobs)
  claim shelved.is_empty() or every hold in queue.holds { hold.stage is not :waiting }
  claim are_on(route, queue, shelved) and every hold in queue.holds { is_in_place(hold) }
  claim every _, job in no_request_jobs { route.has(job.branch) and can_lack_request(job.action) }

  claim every book: Book {
    if is_known(queue, shelved, book) or no_request_jobs.has(book) { before.knows(book) }
  }

  prove shelved.is_empty() or not before.shelved.is_empty() by {
    prove shelved.is_empty() or before.shelved.has(shelved.key_at(0))
  }
}

// And the orders that arose say all that has changed.
proof fn day_is_announced(
  before: Stock,
  handled: [Hold],
  after: Stock,
  orders: [Order],
  today: Day,
  allowances: Allowances,
) {
  require allowances.hold_shelf >= 1
  require are_handled(before, handled.size, handled, after.shelved, orders, today, allowances)
  require adds_no_request_jobs(orders, before.no_request_jobs, after.no_request_jobs, today)
  require after.queue.holds == staying(handled, today, allowances)

  claim chases_requests(before, after, today, allowances)
  claim announces_in_any_order(orders, before.queue.holds, after.queue.holds)
  claim sends_for_copies(orders, before, after, today)
  claim every order in orders { order.action is :release | :pull | :search }
  claim passes_are_counted(before.queue.holds, after.queue.holds)
  claim keeps_ends(before.queue.holds, after.queue.holds, none)

  given = before.queue.holds

  prove every hold in after.queue.holds {
    any i in 0..given.size {
      hold == handled[i] and not is_uncollected(given[i], today, allowances)
    }
  }

  prove every i in 0..given.size {
    has_ended(given[i], after.queue.holds) == loses(given[i], handled[i], today, allowances)
  }

  prove every i in 0..given.size {
    handled[i].book() is none or handled[i].stage == given[i].stage or gains(given[i], handled[i])
  }

  staying_are_chased(given, handled, before.shelved, after.shelved.is_empty(), today, allowances)
}

// The same places are dropped from both lists, so the rest still line up.
proof fn staying_are_chased(
  given: [Hold],
  handled: [Hold],
  free: Map<Book, Branch>,
  none_is_left: Bool,
  today: Day,
  allowances: Allowances,
) {
  require handled.size == given.size and every i in 0..given.size {
    is_uncollected(handled[i], today, allowances) == is_uncollected(given[i], today, allowances)
      and (is_uncollected(given[i], today, allowances)
        or is_chased(given[i], handled[i], free, none_is_left, today, allowances))
  }

  spec kept = staying(given, today, allowances)
  spec after = staying(handled, today, allowances)
  claim after.size == kept.size and every i in 0..kept.size {
    is_chased(kept[i], after[i], free, none_is_left, today, allowances)
  }

  if given.size > 0 {
    staying_are_chased(
      given[..given.size - 1],
      handled[..given.size - 1],
      free,
      none_is_left,
      today,
      allowances,
    )
  }
}

// What a day promises of one title doesn't depend on the order of its orders.
pub proof fn any_order_will_do(
  orders: [Order],
  reordered: [Order],
  before: Stock,
  after: Stock,
  today: Day,
  allowances: Allowances,
) {
  require title_keeps_day_promises(orders, before, after, today, allowances)
  require every order: Order { reordered.has(order) == orders.has(order) }

  claim title_keeps_day_promises(reordered, before, after, today, allowances)
}
