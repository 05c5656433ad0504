// Gives the router and the model the same events, and expects the same answers.
import random
import ../holdrouter { Refusal, Router }
import ../ids { Book, Branch, Request, Title }
import ../jobs { Allowances, DayResult, Job }
import ../orders { Action, Order }
import ../queue { Commitment, Hold, Progress, Stage }
import ../start { BadStart, FreeCopy, OpenRequest }
import ./model { Event, Model }

const van: List<Branch> = [2, 0, 3, 1]

type Outcome = answer(DayResult) | refused(Refusal)

fn report(edit router: Router, event: Event) -> DayResult fails Refusal {
  orders = match event {
    :request(request, title, pickup) => router.request(request, title, pickup)
    :scan(book, title, branch, home) => router.scan(book, title, branch, home)
    :suspend(request, end) => router.suspend(request, end)
    :resume(request) => router.resume(request)
    :change_pickup(request, pickup) => router.change_pickup(request, pickup)
    :cancel(request) => router.cancel(request)
    :fill(request, book) => router.fill(request, book)
    :remove_book(book) => router.remove_book(book)
    :begin_day(day, allowances) => return router.begin_day(day, allowances)
  }

  DayResult { orders }
}

// Numbers are few, so that events keep meeting.
fn draw_event(edit rng: random.Rng, requests: Int, books: Int, today: Int) -> Event {
  request = Request(rng.below(requests))
  book = Book(rng.below(books))
  title = draw_title(edit rng)
  branch = draw_branch(edit rng)
  match rng.below(20) {
    0..=3 => :request(request, title, branch)
    4..=7 => :scan(book, title, branch, none)
    8..=9 => :scan(book, title, branch, draw_branch(edit rng))
    10 => :suspend(request, if rng.below(3) == 0 { 0 } else { today - 2 + rng.below(8) })
    11..=12 => :resume(request)
    13 => :cancel(request)
    14 => :fill(request, book)
    15..=16 => :begin_day(draw_day(edit rng, today), draw_allowances(edit rng))
    17..=18 => :change_pickup(request, branch)
    else => :remove_book(book)
  }
}

// It's mostly close to today, and otherwise on either side of the furthest that's allowed.
fn draw_day(edit rng: random.Rng, today: Int) -> Int {
  today + rng.below(4) + if rng.below(10) == 0 { 13 } else { -1 }
}

// A few are refused. Some are long enough that work carries on as if there were no days.
fn draw_allowances(edit rng: random.Rng) -> Allowances {
  most = if rng.below(2) == 0 { 4 } else { 40 }
  days = List.filled_by(3, _ => if rng.below(40) == 0 { 0 } else { 1 + rng.below(most) })
  Allowances { pull: days[0], van: days[1], hold_shelf: days[2] }
}

// It's mostly the same one, so that its queue is long.
fn draw_title(edit rng: random.Rng) -> Title {
  Title(if rng.below(8) == 0 { 1 } else { 0 })
}

// Branch 4 isn't on the route.
fn draw_branch(edit rng: random.Rng) -> Branch {
  Branch(if rng.below(30) == 0 { 4 } else { rng.below(4) })
}

type Few = Int where 1 <= it <= 12
type Passes = Int where 0 <= it <= 3

test "the router agrees with a plain model" (
  seed: u64,
  max_passes: Passes,
  requests: Few,
  books: Few,
) {
  var rng = random.new(seed)
  var router = Router.new(van, max_passes)
  var model = Model.new(van, max_passes)
  compare(edit router, edit model, edit rng, requests, books)
}

fn compare(
  edit router: Router,
  edit model: Model,
  edit rng: random.Rng,
  requests: Int,
  books: Int,
) {
  for _ in 0..200 {
    // A restart mustn't change any answer.
    if rng.below(20) == 0 { router = Router.load(router.save()) }

    event = draw_event(edit rng, requests, books, model.today)
    actual = Outcome.answer(report(edit router, event)) catch refusal { :refused(refusal) }
    expected = Outcome.answer(model.report(event)) catch refusal { :refused(refusal) }
    expect actual == expected
    expect router.holds(0) == model.holds(0) and router.holds(1) == model.holds(1)
    for branch in van { expect router.jobs(branch) == model.jobs_at(branch) }
  }
}

// Draws work that has no faults. Up to half of the copies are committed, some have jobs with no
// request, and the rest are free.
fn draw_work(
  edit rng: random.Rng,
  max_passes: Int,
  requests: Int,
  books: Int,
) -> (List<OpenRequest>, List<FreeCopy>, List<Job>) {
  // Each kind of place is sometimes scarce, so that copies have to travel.
  pickups = 1 + rng.below(4)
  shelves = 1 + rng.below(4)
  var free = List.filled_by(books, number => FreeCopy {
    book: Book(number),
    title: draw_title(edit rng),
    branch: Branch(3 - rng.below(shelves)),
  })

  rng.shuffle(edit free)
  var open = List<OpenRequest>()
  for number in 0..requests {
    pickup = Branch(rng.below(pickups))
    var stage: Stage = if rng.below(6) == 0 { :suspended } else { :waiting }
    if rng.below(4) == 0 and free.size > books / 2 and free.pop() is some(taken) {
      progress = Progress.all[rng.below(4)]
      branch = if progress is :set_aside { pickup } else { taken.branch }
      stage = :committed(Commitment { book: taken.book, branch, progress })
    }

    passes = if rng.below(3) == 0 { rng.below(max_passes + 1) } else { 0 }
    day = if stage is :waiting { 0 } else { rng.below(6) }
    hold = Hold { request: Request(number), pickup, passes, stage, day }
    open.push(OpenRequest { title: draw_title(edit rng), hold })
  }

  rng.shuffle(edit open)
  var jobs = List<Job>()
  while rng.below(4) != 0 and free.pop() is some(taken) {
    action = [Action.pull, Action.ship, Action.search][rng.below(3)]
    order = Order { action, book: taken.book, branch: Branch(rng.below(4)) }
    jobs.push(Job { order, title: taken.title, day: rng.below(6) })
  }

  (open, free, jobs)
}

type Some = Int where 1 <= it <= 40

test "a started router agrees with the model" (
  seed: u64,
  max_passes: Passes,
  requests: Some,
  books: Some,
) {
  var rng = random.new(seed)
  (open, free, jobs) = draw_work(edit rng, max_passes, requests, books)
  var model = Model.new(van, max_passes)
  (started, orders) = Router.start(van, max_passes, open, free, jobs)
  expect orders == model.start(open, free, jobs)
  expect started.holds(0) == model.holds(0) and started.holds(1) == model.holds(1)

  var router = started
  compare(edit router, edit model, edit rng, requests, books)
}

test "a start is refused just if it has a fault, and for one that it has" (seed: u64, size: Few) {
  var rng = random.new(seed)
  (good_open, good_free, good_jobs) = draw_work(edit rng, 2, size, size)
  var open = good_open, free = good_free, jobs = good_jobs

  // Each of these changes may or may not make a fault.
  edit hold = open[rng.below(size)].hold
  book = Book(rng.below(size + 2))
  branch = Branch(rng.below(5))
  match rng.below(7) {
    0 => hold.request = Request(rng.below(size + 2))
    1 => hold.pickup = branch
    2 => hold.passes += rng.below(4)
    3 => hold.stage = :committed(Commitment { book, branch, progress: Progress.all[rng.below(4)] })
    4 => free.push(FreeCopy { book, title: draw_title(edit rng), branch })
    else => {
      action = Action.all[rng.below(Action.all.size)]
      request: Request? = if rng.below(4) == 0 { Request(rng.below(size + 2)) } else { none }
      order = Order { action, book: Book(rng.below(2 * size)), branch, request }
      jobs.push(Job { order, title: draw_title(edit rng), day: 1 })
    }
  }

  faults = Model.new(van, 2).faults(open, free, jobs)
  _ = Router.start(van, 2, open, free, jobs) catch BadStart(fault) {
    expect faults.has(fault)
    return
  }

  expect faults == []
}

test "moving to a new route keeps every request and every job" (
  seed: u64,
  requests: Few,
  books: Few,
) {
  var rng = random.new(seed)
  var router = Router.new(van, 2), model = Model.new(van, 2)
  compare(edit router, edit model, edit rng, requests, books)

  var open = List<OpenRequest>()
  for title in [Title(1), Title(0)] {
    open += router.holds(title).map(hold => OpenRequest { title, hold })
  }

  var jobs = van.flat_map(branch => router.jobs(branch)).filter(job => job.order.request is none)
  rng.shuffle(edit jobs)
  (moved, orders) = Router.start([0, 1, 4, 2, 3], 2, open, model.free_copies(), jobs)
  expect orders == [] and moved.holds(0) == router.holds(0) and moved.holds(1) == router.holds(1)
  for branch in van { expect moved.jobs(branch) == router.jobs(branch) }
}
