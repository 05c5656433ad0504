// What the router tells the circulation system to do.
import ./ids { Book, Branch, Request }
import ./queue { Hold }

pub type Action =
  // Put the copy on the open shelves at the branch.
  | shelve
  // Put the copy on the branch's hold shelf, and tell the reader.
  | set_aside
  // Fetch the copy from the branch's open shelves, and scan it. With no request, it's a copy that
  // was released on the hold shelf.
  | pull
  // Put the copy on the van, bound for the branch.
  | ship
  // The copy is no longer held for this request, so withdraw any pull slip or pickup notice. If
  // it's on the van, it's redirected at its next scan.
  | release

// `request` is the one that the copy is committed to or released from, if there is one.
pub data Order { action: Action, book: Book, branch: Branch, request: Request? = none }

// Each order to pull, ship or set aside a copy for a request is for the one that it's committed to.
pub spec fn follow_commitments(orders: [Order], holds: [Hold]) -> Bool {
  every order in orders {
    order.action is :release
      or order.request is none
      or any hold in holds { hold.request == order.request and hold.book() == order.book }
  }
}
