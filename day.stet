// What a new day does to one title.
//
// Any number of its requests may be due at once, so this goes through the queue once, and finds
// free copies as a start does. That misses nothing, because a day frees no copy. While one is free
// nobody is waiting, so it goes to the request that's being handled, and nobody is passed over.
part of stock

// Gives this day to each job that has none, and handles each request in turn. The orders are in the
// order that they arose, so the releases aren't yet first.
pub fn Stock.begin_day(edit self, route: Route, today: Day, allowances: Allowances) -> Chase {
  proved require @is_on(route)

  for _, edit errand in @errands {
    if errand.day == 0 { errand.day = today }
  }

  if @queue.holds.is_empty() { return Chase {} }

  var orders = List<Order>(), books = BookSearch.new(@shelved, route)
  for at in 0..@queue.holds.size {
    hold = @queue.holds[at]
    if hold.stage is :committed(_) and hold.day == 0 {
      @queue.set_stage(at, hold.stage, today)
    } else if expires(hold, today, allowances) {
      free_book_of(hold, edit @shelved, edit @errands, today, edit orders)
    } else if is_due(hold, today, allowances) and not (is_pulling(hold) and @shelved.is_empty()) {
      search_for_book_of(hold, edit @errands, today, edit orders)
      @queue.set_stage(at, :waiting)
      book = books.nearest(@shelved, route, hold.pickup) else continue
      commitment = Commitment { book, branch: @shelved[book], progress: :pulling }
      @shelved.swap_remove(book)
      @queue.commit(at, commitment, today, first: at)
      orders.push(order_for(hold, commitment))
    }
  }

  expired = @queue.leave_where(hold => expires(hold, today, allowances))
  Chase { orders, expired }
}

// Its job is overdue, or its suspension has ended.
fn is_due(hold: Hold, today: Day, allowances: Allowances) -> Bool {
  hold.day > 0 and match hold.stage {
    :waiting => false
    :suspended => today >= hold.day

    // Adding an allowance to a day could overflow.
    :committed(commitment) => today - hold.day >= allowances.of(commitment.progress)
  }
}

fn expires(hold: Hold, today: Day, allowances: Allowances) -> Bool {
  hold.stage is :committed(Commitment { progress: :set_aside, .. })
    and is_due(hold, today, allowances)
}

fn is_pulling(hold: Hold) -> Bool {
  hold.stage is :committed(Commitment { progress: :pulling, .. })
}

// Releases any copy that `hold` has, and has it searched for where it was last seen.
fn search_for_book_of(
  hold: Hold,
  edit errands: Map<Book, Errand>,
  today: Day,
  edit orders: List<Order>,
) {
  :committed(commitment) = hold.stage else return
  orders.push(release_order(hold, commitment))
  orders.push(Order { action: :search, book: commitment.book, branch: commitment.branch })
  errands[commitment.book] = Errand { action: :search, branch: commitment.branch, day: today }
}
