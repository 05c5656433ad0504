// A slow, plain router, written from the rules in README.md. It shares the real one's data types,
// and calls none of its code. All titles are in one list, and nothing is indexed.
import ../holdrouter { Refusal }
import ../ids { Book, Branch, Day, Request, Title }
import ../jobs { Allowances, DayResult, Job }
import ../orders { Action, Order }
import ../queue { Commitment, Hold, Progress }
import ../start { BadStart, FreeCopy, OpenRequest }

pub type Event =
  | request(Request, Title, Branch)
  | scan(Book, Title, Branch, Branch?)
  | suspend(Request, Int)
  | resume(Request)
  | change_pickup(Request, Branch)
  | cancel(Request)
  | fill(Request, Book)
  | remove_book(Book)
  | begin_day(Int, Allowances)

data Reader { title: Title, hold: Hold }
data Copy { book: Book, title: Title, shelved_at: Branch? = none }

pub type Model {
  route: List<Branch>,
  max_passes: Int,
  readers: List<Reader> = [],
  copies: List<Copy> = [],
  jobs: List<Job> = [],
  orders: List<Order> = [],
  pub readonly today: Day = 0,
  // The jobs that the copy being scanned had until now.
  scanned: List<Job> = [],
}

pub fn Model.new(route: [Branch], max_passes: Int) -> Model { Model { route, max_passes } }

// Returns everything that's wrong with a start.
pub fn Model.faults(
  self,
  requests: [OpenRequest],
  copies: [FreeCopy],
  jobs: [Job],
) -> List<BadStart> {
  var faults = List<BadStart>()
  var branches = copies.map(free => free.branch), books = copies.map(free => free.book)
  for open in requests {
    hold = open.hold
    branches.push(hold.pickup)
    if hold.passes > @max_passes { faults.push(:too_many_passes) }
    if requests.count(other => other.hold.request == hold.request) > 1 {
      faults.push(:duplicate_request)
    }

    :committed(held) = hold.stage else continue
    branches.push(held.branch)
    books.push(held.book)
    if held.progress is :set_aside and held.branch != hold.pickup { faults.push(:ready_elsewhere) }
  }

  for job in jobs {
    branches.push(job.order.branch)
    books.push(job.order.book)
    if job.order.request is not none or job.order.action is :shelve | :set_aside | :release {
      faults.push(:bad_job)
    }
  }

  if branches.any(branch => not @route.has(branch)) { faults.push(:unknown_branch) }
  if books.any(book => books.count(other => other == book) > 1) { faults.push(:duplicate_book) }
  faults
}

// Starts again from work that has no faults.
pub fn Model.start(
  edit self,
  requests: [OpenRequest],
  copies: [FreeCopy],
  jobs: [Job],
) -> List<Order> {
  @readers = requests.map(open => Reader { title: open.title, hold: open.hold })
  @copies = copies.map(free => Copy { book: free.book, title: free.title, shelved_at: free.branch })
  for open in requests {
    if open.hold.stage is :committed(held) {
      @copies.push(Copy { book: held.book, title: open.title })
      (action, branch) = match held.progress {
        :pulling => (Action.pull, held.branch)
        :traveling => (Action.ship, open.hold.pickup)
        :set_aside => (Action.set_aside, open.hold.pickup)
        :pulling_from_hold_shelf => (Action.pull_from_hold_shelf, held.branch)
      }

      order = Order { action, book: held.book, branch, request: open.hold.request }
      @jobs.push(Job { order, title: open.title, day: open.hold.day })
    }
  }

  for job in jobs {
    @copies.push(Copy { book: job.order.book, title: job.title })
    @jobs.push(job)
  }

  for title in requests.map(open => open.title).sorted() {
    for at in 0..@readers.size {
      if @readers[at].title == title { @pull_for(at) }
    }
  }

  replace(edit @orders, [])
}

pub fn Model.free_copies(self) -> List<FreeCopy> {
  @copies.filter_map(known => known.shelved_at.map(branch => FreeCopy {
    book: known.book,
    title: known.title,
    branch,
  }))
}

pub fn Model.holds(self, title: Title) -> List<Hold> {
  @readers
    .filter(reader => reader.title == title)
    .map(reader => Hold { ..reader.hold, day: @day_of(reader.hold) })
}

fn Model.day_of(self, hold: Hold) -> Day {
  if hold.stage is :suspended { return hold.day }
  @jobs.first_where(job => job.order.request == hold.request)?.day else 0
}

pub fn Model.jobs_at(self, branch: Branch) -> List<Job> {
  @jobs.filter(job => job.order.branch == branch).sorted_by(job => job.order.book)
}

pub fn Model.report(edit self, event: Event) -> DayResult fails Refusal {
  match event {
    :request(request, title, pickup) => {
      if not @route.has(pickup) { fail :unknown_branch }
      if @readers.any(reader => reader.hold.request == request) { fail :duplicate_request }
      @readers.push(Reader { title, hold: Hold { request, pickup } })
    }
    :scan(book, title, branch, home) => {
      if not @route.has(branch) or not @route.has(home else branch) { fail :unknown_branch }
      @check_title(book, title)
      @scan(book, title, branch, home else branch)
    }
    :suspend(request, end) => {
      at = @find(request)
      if end < 0 { fail :bad_day }
      @release(at)
      @readers[at].hold.stage = :suspended
      @readers[at].hold.day = end
    }
    :resume(request) => {
      edit hold = @readers[@find(request)].hold
      if hold.stage is :suspended { hold.stage = :waiting }
    }
    :change_pickup(request, pickup) => {
      if not @route.has(pickup) { fail :unknown_branch }
      @change_pickup(@find(request), pickup)
    }
    :cancel(request) => @close(@find(request))
    :fill(request, book) => {
      at = @find(request)
      @check_title(book, @readers[at].title)
      @remove_book(book)
      @close(at)
    }
    :remove_book(book) => @remove_book(book)
    :begin_day(day, allowances) => return @begin_day(day, allowances)
  }

  @scanned = []
  for at in 0..@readers.size { @pull_for(at) }
  DayResult { orders: replace(edit @orders, []) }
}

fn Model.begin_day(edit self, day: Int, allowances: Allowances) -> DayResult fails Refusal {
  if day < 1 { fail :bad_day }
  if [allowances.pull, allowances.van, allowances.hold_shelf].any(days => days < 1) {
    fail :bad_allowance
  }

  if day < @today { fail :earlier_day }
  if @today > 0 and day > @today + 14 { fail :distant_day }
  @today = day
  for edit job in @jobs {
    if job.day == 0 { job.day = day }
  }

  var expired = List<Request>()
  for reader in @readers.sorted_by(each => each.title) {
    request = reader.hold.request
    at = @find(request)
    since = @day_of(@readers[at].hold)
    match @readers[at].hold.stage {
      :waiting => {}
      :suspended => if since != 0 and since <= day { @readers[at].hold.stage = :waiting }
      :committed(held) => match held.progress {
        :set_aside => if day >= since + allowances.hold_shelf {
          @close(at)
          expired.push(request)
        }
        :traveling => if day >= since + allowances.van { @search(at, held) }
        :pulling | :pulling_from_hold_shelf => if day >= since + allowances.pull {
          @search(at, held)
        }
      }
    }

    for each_at in 0..@readers.size { @pull_for(each_at) }
  }

  orders = replace(edit @orders, []).sorted_by(order => order.action is not :release)
  DayResult { orders, expired }
}

fn Model.change_pickup(edit self, at: Int, pickup: Branch) {
  hold = @readers[at].hold
  @readers[at].hold.pickup = pickup
  if pickup == hold.pickup { return }

  // A shipment moves to the new branch's list, with no order.
  for edit job in @jobs {
    if job.order.request == hold.request and job.order.action is :ship {
      job.order.branch = pickup
      job.day = @today
    }
  }

  if hold.stage is :committed(Commitment { book, branch, progress: :set_aside }) {
    @release(at, is_gone: true)
    pull = Commitment { book, branch, progress: :pulling_from_hold_shelf }
    @commit(at, pull, :pull_from_hold_shelf, branch)
  }
}

fn Model.search(edit self, at: Int, held: Commitment) {
  @release(at, is_gone: true)
  @end_job(held.book)
  @give(Order { action: :search, book: held.book, branch: held.branch })
}

fn Model.find(self, request: Request) -> Int fails Refusal {
  @readers.find_where(reader => reader.hold.request == request) else fail :unknown_request
}

fn Model.check_title(self, book: Book, title: Title) fails Refusal {
  if @copies.any(known => known.book == book and known.title != title) { fail :wrong_title }
}

fn Model.holder(self, book: Book) -> Int? {
  @readers.find_where(reader => reader.hold.stage is :committed(held) and held.book == book)
}

fn Model.is_waiting(self, at: Int, title: Title) -> Bool {
  @readers[at].title == title and @readers[at].hold.stage is :waiting
}

fn Model.scan(edit self, book: Book, title: Title, branch: Branch, home: Branch) {
  @copies.retain(known => known.book != book)
  @copies.push(Copy { book, title })
  @scanned = @jobs.filter(job => job.order.book == book)
  @end_job(book)

  var taker = @holder(book)
  if taker is none {
    taker = @choose(title, branch, is_in_hand: true)
    if taker is some(at) { @release(at) }
  } else if taker is some(at) and @readers[at].hold.pickup != branch {
    // A copy that has left the hold shelf loses its notice, and keeps its reader.
    if @readers[at].hold.stage is :committed(held) and held.progress is :set_aside {
      @release(at, is_gone: true)
    }
  }

  if taker is some(at) {
    pickup = @readers[at].hold.pickup
    if pickup == branch {
      @commit(at, Commitment { book, branch, progress: :set_aside }, :set_aside, pickup)
    } else {
      @commit(at, Commitment { book, branch, progress: :traveling }, :ship, pickup)
    }
  } else if home == branch {
    @put_on_shelf(book, branch)
    @give(Order { action: :shelve, book, branch })
  } else {
    @give(Order { action: :ship, book, branch: home })
  }
}

// Chooses a reader for a copy at this branch, and counts a pass for each who's waiting ahead.
fn Model.choose(edit self, title: Title, branch: Branch, is_in_hand: Bool) -> Int? {
  var skipped = List<Int>()
  for at in 0..@readers.size {
    reader = @readers[at]
    if reader.title != title { continue }
    is_coming = reader.hold.stage is :committed(held)
      and held.progress is :pulling | :pulling_from_hold_shelf | :traveling
    if reader.hold.pickup == branch and (@is_waiting(at, title) or (is_in_hand and is_coming)) {
      for each_at in skipped { @readers[each_at].hold.passes += 1 }
      return at
    }

    if @is_waiting(at, title) {
      skipped.push(at)
      if reader.hold.passes >= @max_passes { break }
    }
  }

  skipped.first()
}

// Walks back along the van's route from a waiting reader, to the first branch with a free copy.
fn Model.pull_for(edit self, at: Int) {
  title = @readers[at].title
  start = @route.find(@readers[at].hold.pickup) else panic("a pickup branch is on the route")
  for back in 0..@route.size {
    branch = @route[(start + @route.size - back) % @route.size]
    free = @copies.filter(known => known.title == title and known.shelved_at == branch)
    for book in free.map(known => known.book).sorted() {
      if not @is_waiting(at, title) { return }
      taker = @choose(title, branch, is_in_hand: false) else panic("somebody is waiting")
      @put_on_shelf(book, none)
      @commit(taker, Commitment { book, branch, progress: :pulling }, :pull, branch)
    }
  }
}

fn Model.commit(edit self, at: Int, commitment: Commitment, action: Action, branch: Branch) {
  @readers[at].hold.stage = :committed(commitment)
  @give(Order { action, book: commitment.book, branch, request: @readers[at].hold.request })
}

fn Model.put_on_shelf(edit self, book: Book, branch: Branch?) {
  for edit known in @copies {
    if known.book == book { known.shelved_at = branch }
  }
}

fn Model.release(edit self, at: Int, is_gone: Bool = false) {
  :committed(Commitment { book, branch, progress }) = @readers[at].hold.stage else return
  @readers[at].hold.stage = :waiting
  @give(Order { action: :release, book, branch, request: @readers[at].hold.request })
  if is_gone { return }
  if progress is :pulling { @put_on_shelf(book, branch) }
  if progress is :set_aside | :pulling_from_hold_shelf {
    @give(Order { action: :pull, book, branch })
  }
}

fn Model.close(edit self, at: Int) {
  @release(at)
  @readers.remove(at)
}

fn Model.remove_book(edit self, book: Book) {
  if @holder(book) is some(at) { @release(at, is_gone: true) }
  @copies.retain(known => known.book != book)
  @end_job(book)
}

// Gives an order. A release ends its copy's job, unless that's a shipment, and any other order but
// one to shelve begins a job.
fn Model.give(edit self, order: Order) {
  @orders.push(order)
  if order.action is :release {
    @jobs.retain(job => job.order.book != order.book or job.order.action is :ship)
    for edit job in @jobs {
      if job.order.book == order.book { job.order.request = none }
    }
  } else if order.action is not :shelve {
    known = @copies.first_where(each => each.book == order.book) else panic("the copy was reported")
    day = @scanned.first_where(job => job.order == order)?.day else @today
    @jobs.push(Job { order, title: known.title, day })
  }
}

fn Model.end_job(edit self, book: Book) { @jobs.retain(job => job.order.book != book) }
