// What the router tells the circulation system to do.
import ./ids { Book, Branch, Request }
import ./queue { Commitment, Hold }

pub type Action =
  // Put the copy on the open shelves at the branch.
  | shelve
  // Put the copy on the branch's hold shelf, and tell the reader.
  | set_aside
  // Fetch the copy from the branch's open shelves, and scan it. With no request, it's a copy that
  // was released on the hold shelf.
  | pull
  // Put the copy on the van, bound for the branch.
  | ship
  // The copy is no longer held for this request, so withdraw any pull slip or pickup notice. If
  // it's on the van, it's redirected at its next scan. A copy that has strayed from the hold shelf,
  // or whose reader has changed branch since it was set aside, is released too, and the next order
  // ships or pulls it for the same request.
  | release
  // Find the copy, which was last seen at the branch, and scan it or report it missing. It's never
  // for a request.
  | search
  // Fetch the copy from the branch's hold shelf, and scan it. It's always for a request, whose
  // reader has changed branch.
  | pull_from_hold_shelf

// `request` is the one that the copy is committed to or released from, if there is one.
pub data Order { action: Action, book: Book, branch: Branch, request: Request? = none }

// The orders tell the circulation system exactly how a queue's commitments changed.
pub spec fn announces_in_any_order(orders: [Order], before: [Hold], after: [Hold]) -> Bool {
  follow_commitments(orders, after)
    and announce_beginnings(orders, before, after)
    and announce_endings(orders, before, after)
}

// They do so with the releases first, so that they can be carried out one at a time.
pub spec fn announces(orders: [Order], before: [Hold], after: [Hold]) -> Bool {
  opaque
  announces_in_any_order(orders, before, after) and release_first(orders)
}

// Apart from releases, an order for a request is the next step for the copy that's committed to it,
// and an order for no request is for a copy that isn't committed.
spec fn follow_commitments(orders: [Order], holds: [Hold]) -> Bool {
  every order in orders {
    if order.request is none {
      order.action is :shelve | :pull | :ship | :search
        and every hold in holds { hold.book() != order.book }
    } else {
      order.action is :release or any hold in holds { directs(order, hold) }
    }
  }
}

// Each commitment that begins, or whose copy moves on, has an order.
spec fn announce_beginnings(orders: [Order], before: [Hold], after: [Hold]) -> Bool {
  every hold in after {
    hold.book() is none
      or (any was in before { was.request == hold.request and was.stage == hold.stage })
      or any order in orders { directs(order, hold) }
  }
}

// Each commitment that ends has a release, as does each notice that's no longer true. Nothing else
// has one.
spec fn announce_endings(orders: [Order], before: [Hold], after: [Hold]) -> Bool {
  (every was in before {
    if needs_release(was, after) {
      any order in orders { releases(order, was) }
    }
  })
    and every order in orders {
      if order.action is :release {
        any was in before { needs_release(was, after) and releases(order, was) }
      }
    }
}

pub spec fn needs_release(was: Hold, after: [Hold]) -> Bool {
  has_ended(was, after)
    or (is_ready(was) and every hold in after { hold.request != was.request or not is_ready(hold) })
}

// Its copy is on the hold shelf for the reader to collect.
pub spec fn is_ready(hold: Hold) -> Bool {
  hold.stage is :committed(Commitment { progress: :set_aside, .. })
}

// Its copy is on a hold shelf, whether it's to be collected or pulled.
pub spec fn is_on_hold_shelf(hold: Hold) -> Bool {
  hold.stage is :committed(Commitment { progress: :set_aside | :pulling_from_hold_shelf, .. })
}

// Releases come before all other orders, so that those can be carried out one at a time. A later
// release would leave a copy promised twice, or withdraw the slip that has just sent for it.
pub spec fn release_first(orders: [Order]) -> Bool {
  every i in 0..orders.size {
    every j in 0..i {
      if orders[i].action is :release { orders[j].action is :release }
    }
  }
}

// Only the copy that's in hand is shelved, shipped or set aside. So no reader is sent for a copy
// that's still on the van.
pub spec fn handles_only(orders: [Order], in_hand: Book?) -> Bool {
  every order in orders {
    order.action is :pull | :pull_from_hold_shelf | :release or order.book == in_hand
  }
}

pub spec fn has_ended(was: Hold, after: [Hold]) -> Bool {
  was.book() is not none
    and every hold in after { hold.request != was.request or hold.book() != was.book() }
}

// The order is to fetch this request's copy from where it is, or else to get it to the reader.
pub spec fn directs(order: Order, hold: Hold) -> Bool {
  :committed(commitment) = hold.stage else return false
  order.book == commitment.book and order.request == hold.request and match commitment.progress {
    :pulling => order.action is :pull and order.branch == commitment.branch
    :traveling => order.action is :ship and order.branch == hold.pickup
    :set_aside => order.action is :set_aside and order.branch == hold.pickup
    :pulling_from_hold_shelf =>
      order.action is :pull_from_hold_shelf and order.branch == commitment.branch
  }
}

pub spec fn releases(order: Order, hold: Hold) -> Bool {
  hold.stage is :committed(commitment)
    and order.action is :release
    and order.book == commitment.book
    and order.branch == commitment.branch
    and order.request == hold.request
}
