// Helps to prove the laws about a copy that has been set aside.
part of stock

pub spec fn Stock.job_of(self, title: Title, book: Book) -> Job? {
  if @queue.holds.first_where(hold => hold.book() == book) is some(hold)
      and hold.stage is :committed(commitment) {
    return Job { order: order_for(hold, commitment), title, day: hold.job_day() }
  }

  job = try @no_request_jobs.get(book)
  Job { order: Order { action: job.action, book, branch: job.branch }, title, day: job.day }
}

pub proof fn event_keeps_held(
  orders: [Order],
  before: Stock,
  after: Stock,
  reported: Book?,
  today: Day,
  book: Book,
  branch: Branch,
) {
  require title_keeps_event_promises(orders, before, after, reported, today)
  require before.is_held_at(book, branch) and book != reported

  claim after.is_held_at(book, branch)
}

pub proof fn day_keeps_held(
  orders: [Order],
  before: Stock,
  after: Stock,
  today: Day,
  allowances: Allowances,
  book: Book,
  branch: Branch,
) {
  require title_keeps_day_promises(orders, before, after, today, allowances)
    and before.is_held_at(book, branch)

  claim after.is_held_at(book, branch)

  if before.queue.holds.first_where(hold => hold.book() == book) is some(was) {
    if has_ended(was, after.queue.holds) {
      order = Order { action: if is_ready(was) { :pull } else { :search }, book, branch }
      prove sends_for(order, was)
      prove orders.has(order)
    } else {
      prove not before.shelved.has(book)
      prove any hold in after.queue.holds { hold.stage == was.stage }
    }
  } else {
    prove every order in orders { order.request is not none or order.book != book }
  }
}
