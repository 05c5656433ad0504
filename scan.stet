// Where a copy goes when it's scanned.
part of stock

// A copy that's committed stays with its request. Any other goes to a reader, or else home.
pub fn Stock.scan(
  edit self,
  route: Route,
  book: Book,
  branch: Branch,
  home: Branch?,
  today: Day,
) -> List<Order> {
  proved require @is_on(route) and route.has(branch) and route.has(home else branch)
  claim @is_on(route)
  claim title_keeps_event_promises(result, old self, self, book, today)
  claim places_copy(result, @queue.holds, book, branch, home else branch)
  claim chooses_reader(old @queue.holds, @queue.holds, @queue.max_passes, book, branch)
  claim every other: Book {
    if other != book and @knows(other) { (old self).knows(other) }
  }

  if @queue.find_holder(book) is some(at) { return @move_on(at, book, branch, today) }
  if choose_reader(@queue, branch, can_take_return) is some(at) {
    return @give_to_reader(route, at, book, branch, today)
  }

  @send_home(book, branch, home else branch, today)
}

// Sets aside or ships the copy that's already committed to the request at `at`.
fn Stock.move_on(edit self, at: Int, book: Book, branch: Branch, today: Day) -> List<Order> {
  proved require 0 <= at < @queue.holds.size and @queue.holds[at].book() == book
  claim title_keeps_event_promises(result, old self, self, book, today)

  hold = @queue.holds[at]
  :committed(had) = hold.stage else panic("the request has a copy")
  commitment = in_hand(book, branch, hold.pickup)
  order = order_for(hold, commitment)
  @queue.set_job(at, commitment, date_job(order, (order_for(hold, had), hold.job_day()), today))

  // A copy that has strayed from the hold shelf keeps its reader, whose notice is withdrawn.
  has_strayed = had.progress is :set_aside and branch != hold.pickup
  if has_strayed { [release_order(hold, had), order] } else { [order] }
}

// Commits the copy to the request at `at`, and frees any other that was on its way to that reader.
fn Stock.give_to_reader(
  edit self,
  route: Route,
  at: Int,
  book: Book,
  branch: Branch,
  today: Day,
) -> List<Order> {
  proved require @is_on(route) and route.has(branch)
  proved require 0 <= at < @queue.reach() and can_take_return(@queue.holds[at])
  proved require @queue.holds[at].pickup == branch or @queue.holds[at].stage is :waiting
  proved require every hold in @queue.holds { hold.book() != book }
  claim @is_on(route)
  claim title_keeps_event_promises(result, old self, self, book, today)
  claim @queue.holds[at].stage == :committed(in_hand(book, branch, @queue.holds[at].pickup))
  claim every other: Book {
    if other != book and @knows(other) { (old self).knows(other) }
  }

  var orders = List<Order>()
  hold = @queue.holds[at]
  commitment = in_hand(book, branch, hold.pickup)
  @shelved.swap_remove(book)
  @no_request_jobs.swap_remove(book)
  @queue.commit(at, commitment, today)
  free_book_of(hold, edit @shelved, edit @no_request_jobs, today, edit orders)
  orders.push(order_for(hold, commitment))
  spec midway = @event_state(orders)
  settle(edit @queue, edit @shelved, route, today, edit orders)
  proof settling_keeps_promises(old self, midway, @event_state(orders), book, today)
  orders
}

// Shelves a copy that nobody wants if it's at home, and otherwise ships it there.
fn Stock.send_home(edit self, book: Book, branch: Branch, home: Branch, today: Day) -> List<Order> {
  proved require every hold in @queue.holds { hold.book() != book and hold.stage is not :waiting }
  claim title_keeps_event_promises(result, old self, self, book, today)

  @shelved.swap_remove(book)
  had = @no_request_jobs.swap_remove(book)
  if branch == home {
    @shelved[book] = branch
    return [Order { action: :shelve, book, branch }]
  }

  order = Order { action: :ship, book, branch: home }
  day = date_job(order, had.map(job => (job.order(book), job.day)), today)
  @no_request_jobs[book] = NoRequestJob { action: :ship, branch: home, day }
  [order]
}

// Returns the day of the job that a scan orders, given the order and day of any that the copy
// `had`. A scan that repeats a job keeps its day.
fn date_job(order: Order, had: (Order, Day)?, today: Day) -> Day {
  if had is some((earlier, day)) and earlier == order { day } else { today }
}

// The commitment of a copy that has just been scanned at `branch`.
fn in_hand(book: Book, branch: Branch, pickup: Branch) -> Commitment {
  Commitment { book, branch, progress: if branch == pickup { :set_aside } else { :traveling } }
}
