// The orders that have yet to be carried out.
import ./ids { Branch, Day, Title }
import ./orders { Action, Order }

// An outstanding order, and the day that it was given. It belongs to the branch that the order
// names.
pub data Job { order: Order, title: Title, day: Day }

// What's recorded of a job with no request. A request's job is read from its commitment.
pub data Errand { action: Action, branch: Branch, day: Day }
