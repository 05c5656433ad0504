// The orders that have yet to be carried out.
import ./ids { Book, Branch, Day, Request, Title }
import ./orders { Action, Order, has_ended }
import ./queue { Commitment, Hold, Progress }

// An outstanding order, and the day that it was given. It belongs to the branch that the order
// names.
pub data Job { order: Order, title: Title, day: Day }

// What's recorded of a job with no request. A request's job is read from its commitment.
pub data NoRequestJob { action: Action, branch: Branch, day: Day }

// These are the kinds of job that a copy can have with no request.
pub spec fn can_lack_request(action: Action) -> Bool { action is :pull | :ship | :search }

// Checks that a job that's given to a start names no request, and is of one of those kinds.
pub fn NoRequestJob.can_record(job: Job) -> Bool {
  job.order.request is none and NoRequestJob.of(job).action is :pull | :ship | :search
}

// A pull with no request is always from the hold shelf, so there's only one kind.
pub fn NoRequestJob.of(job: Job) -> NoRequestJob {
  action: Action = if job.order.action is :pull_from_hold_shelf { :pull } else { job.order.action }
  NoRequestJob { action, branch: job.order.branch, day: job.day }
}

pub fn NoRequestJob.order(self, book: Book) -> Order {
  Order { action: @action, book, branch: @branch }
}

// How many days a request's job may take before it's overdue.
pub data Allowances { pull: Int, van: Int, hold_shelf: Int }

pub fn Allowances.of(self, progress: Progress) -> Int {
  match progress {
    :pulling | :pulling_from_hold_shelf => @pull
    :traveling => @van
    :set_aside => @hold_shelf
  }
}

// What a new day has done. `expired` has the requests that it closed, in the order handled.
pub data DayResult { orders: List<Order> = [], expired: List<Request> = [] }

// A request's job has today's date, unless the request already had that job, which keeps its day.
pub spec fn dates_jobs(before: [Hold], after: [Hold], today: Day) -> Bool {
  opaque
  every hold in after {
    (every was in before {
      if is_same_job(was, hold) { hold.job_day() == was.job_day() }
    })
      and (hold.book() is none
        or hold.job_day() == today
        or any was in before { is_same_job(was, hold) })
  }
}

// A shipment to another branch is another job.
spec fn is_same_job(was: Hold, hold: Hold) -> Bool {
  was.request == hold.request
    and was.stage is :committed(had)
    and hold.stage is :committed(has)
    and had.book == has.book
    and had.progress == has.progress
    and (has.progress is not :traveling or was.pickup == hold.pickup)
}

// Apart from the request that has `just_suspended`, each suspension is an old one, with its old
// end.
pub spec fn keeps_ends(before: [Hold], after: [Hold], just_suspended: Request?) -> Bool {
  opaque
  every hold in after {
    if hold.stage is :suspended and hold.request != just_suspended {
      any was in before {
        was.request == hold.request
          and was.stage is :suspended
          and was.suspension_end() == hold.suspension_end()
      }
    }
  }
}

// An order with no request begins a job today, unless it's to shelve or repeats one. Otherwise the
// copy that was `reported` has none, one that's released on the van keeps its shipment, and every
// other copy's is as it was.
pub spec fn tracks_no_request_jobs(
  orders: [Order],
  before: [Hold],
  after: [Hold],
  had: Map<Book, NoRequestJob>,
  has: Map<Book, NoRequestJob>,
  reported: Book?,
  today: Day,
) -> Bool {
  opaque
  (every order in orders {
    if begins_no_request_job(order) {
      spec day = if had.get(order.book) is some(job)
          and job.action == order.action
          and job.branch == order.branch {
        job.day
      } else {
        today
      }

      has.get(order.book) == NoRequestJob { action: order.action, branch: order.branch, day }
    }
  })
    and (every was in before {
      if was.book() is some(book) and book != reported and is_left_on_van(was, after) {
        has.get(book) == NoRequestJob { action: :ship, branch: was.pickup, day: was.job_day() }
      }
    })
    and (every book, job in had { book == reported or has.get(book) == job })
    and every book: Book {
      (any order in orders { order.book == book and begins_no_request_job(order) })
        or (book != reported
          and any was in before { was.book() == book and is_left_on_van(was, after) })
        or has.get(book) == if book == reported { none } else { had.get(book) }
    }
}

pub spec fn begins_no_request_job(order: Order) -> Bool {
  order.request is none and order.action is not :shelve
}

spec fn is_left_on_van(was: Hold, after: [Hold]) -> Bool {
  was.stage is :committed(Commitment { progress: :traveling, .. }) and has_ended(was, after)
}
