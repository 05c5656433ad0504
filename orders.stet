// What the router tells the circulation system to do.
import ./ids { Book, Branch, Request }

pub type Action =
  // Put the copy on the open shelves at the branch.
  | shelve
  // Put the copy on the branch's hold shelf, and tell the reader.
  | set_aside
  // Fetch the copy from the branch's open shelves, and scan it. With no request, it's a copy that
  // was released on the hold shelf.
  | pull
  // Put the copy on the van, bound for the branch.
  | ship
  // The copy is no longer held for this request, so withdraw any pull slip or pickup notice. If
  // it's on the van, it's redirected at its next scan.
  | release

// `request` is the one that the copy is committed to or released from, if there is one.
pub data Order { action: Action, book: Book, branch: Branch, request: Request? = none }
