// The orders that have yet to be carried out.
import ./ids { Branch, Day, Request, Title }
import ./orders { Action, Order }
import ./queue { Progress }

// An outstanding order, and the day that it was given. It belongs to the branch that the order
// names.
pub data Job { order: Order, title: Title, day: Day }

// What's recorded of a job with no request. A request's job is read from its commitment.
pub data Errand { action: Action, branch: Branch, day: Day }

// How many days a request's job may take before it's overdue.
pub data Allowances { pull: Int, van: Int, hold_shelf: Int }

pub fn Allowances.of(self, progress: Progress) -> Int {
  match progress {
    :pulling => @pull
    :traveling => @van
    :set_aside => @hold_shelf
  }
}

// What a new day has done. `expired` has the requests that it closed, in the order handled.
pub data Chase { orders: List<Order> = [], expired: List<Request> = [] }
