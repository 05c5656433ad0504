// What a new day does to one title.
//
// Any number of its requests may be due at once, so this goes through the queue once, and finds
// free copies as a start does. That misses nothing, because a day frees no copy. While one is free
// nobody is waiting, so it goes to the request that's being handled, and nobody is passed over.
part of stock

// Gives this day to each job that has none, and handles each request in turn.
pub fn Stock.begin_day(edit self, route: Route, today: Day) -> List<Order> {
  proved require @is_on(route)

  for _, edit errand in @errands {
    if errand.day == 0 { errand.day = today }
  }

  if @queue.holds.is_empty() { return [] }

  var orders = List<Order>(), books = BookSearch.new(@shelved, route)
  for at in 0..@queue.holds.size {
    hold = @queue.holds[at]
    if hold.stage is :committed(_) and hold.day == 0 {
      @queue.set_stage(at, hold.stage, today)
    } else if hold.stage is :suspended and 0 < hold.day <= today {
      @queue.set_stage(at, :waiting)
      book = books.nearest(@shelved, route, hold.pickup) else continue
      commitment = Commitment { book, branch: @shelved[book], progress: :pulling }
      @shelved.swap_remove(book)
      @queue.commit(at, commitment, today, first: at)
      orders.push(order_for(hold, commitment))
    }
  }

  orders
}
