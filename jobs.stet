// The orders that have yet to be carried out.
import ./ids { Branch, Title }
import ./orders { Action, Order }

// An outstanding order. It belongs to the branch that the order names.
pub data Job { order: Order, title: Title }

// What's recorded of a job with no request. A request's job is read from its commitment.
pub data Errand { action: Action, branch: Branch }
