// Orders a title's first pulls, when a router starts.
//
// They're the ones that `settle` would order. But an event needs one pull at most, so `settle`
// searches all of the shelves and the queue for each. A start may need thousands, so here each
// search carries on from where the last one for that branch ended. That misses nothing, because no
// copy becomes free and no reader begins to wait in the meantime.
part of stock

fn pull_for_all(edit queue: Queue, edit shelved: Map<Book, Branch>, route: Route) -> List<Order> {
  proved require are_on(route, queue, shelved)
  proved require are_apart(queue, shelved)
  claim are_on(route, queue, shelved)
  claim are_apart(queue, shelved)
  claim shelved.is_empty() or every hold in queue.holds { hold.stage is not :waiting }
  claim queue.max_passes == old queue.max_passes and takes_over(old queue.holds, queue.holds)
  claim every book, branch in shelved { (old shelved).get(book) == branch }
  claim adds_pulls([], result, old queue.holds, queue.holds, old shelved)
  claim every book: Book {
    every branch: Branch {
      is_on_shelf(queue, shelved, book, branch) == is_on_shelf(old queue, old shelved, book, branch)
    }
  }

  var orders = List<Order>(), books = BookSearch.new(shelved, route), readers = ReaderSearch {}
  var first = 0
  loop {
    invariant every i in 0..first { queue.holds[i].stage is not :waiting }
    invariant books.covers(shelved) and readers.fits(queue)
    invariant are_apart(queue, shelved)
    invariant adds_pulls([], orders, old queue.holds, queue.holds, old shelved)
    invariant every book: Book {
      every branch: Branch {
        is_on_shelf(queue, shelved, book, branch)
          == is_on_shelf(old queue, old shelved, book, branch)
      }
    }

    invariant every book, branch in shelved { (old shelved).get(book) == branch }

    decreases shelved.size

    first += queue.holds[first..].find_where(is_waiting) else return orders
    book = books.nearest(shelved, route, queue.holds[first].pickup) else return orders
    branch = shelved[book]
    at = readers.choose(queue, first, branch)
    commitment = Commitment { book, branch, progress: :pulling }
    shelved.swap_remove(book)
    queue.commit(at, commitment, first: first)
    orders.push(order_for(queue.holds[at], commitment))
  }
}

// `books` has the copies that were free at the start, each after its ride to the route's first
// branch, in ascending order. So reading on from any branch's copies goes back along the route.
type BookSearch { books: List<(Int, Book)>, last_found: Map<Branch, Size> = Map() }
  claim every _, at in @last_found { at <= @books.size }

spec fn BookSearch.covers(self, shelved: Map<Book, Branch>) -> Bool {
  every book, _ in shelved {
    any entry in @books { entry.1 == book }
  }
}

fn BookSearch.new(shelved: Map<Book, Branch>, route: Route) -> BookSearch {
  proved require every _, branch in shelved { route.has(branch) }
  claim result.covers(shelved)

  books = shelved.keys().map(book => (route.stops(shelved[book], route.branches[0]), book))
  BookSearch { books: books.sorted() }
}

// Returns the copy that `nearest_book` would.
fn BookSearch.nearest(
  edit self,
  shelved: Map<Book, Branch>,
  route: Route,
  pickup: Branch,
) -> Book? {
  proved require route.has(pickup) and @covers(shelved)
  claim @books == old @books
  claim if result is some(book) { shelved.has(book) } else { shelved.is_empty() }

  // A day goes on asking once the copies have run out, and each such search would go right round.
  if shelved.is_empty() { return none }

  ride = route.stops(pickup, route.branches[0])
  from = @last_found.get(pickup) else @books.partition_point(entry => entry.0 < ride)
  at = try find_around(@books, from, entry => shelved.has(entry.1))
  @last_found[pickup] = at
  @books[at].1
}

// Returns the position of the first match at or after `from`, going round to the start if need be.
fn find_around(books: [(Int, Book)], from: Size, is_match: fn((Int, Book)) -> Bool) -> Int? {
  if books[from..].find_where(is_match) is some(skipped) { return from + skipped }
  books[..from].find_where(is_match)
}

// `last_found` has how far the queue has been searched for each branch's readers. `blocker` is the
// last reader who was found to be at the limit.
type ReaderSearch { last_found: Map<Branch, Size> = Map(), blocker: Size = 0 }

spec fn ReaderSearch.fits(self, queue: Queue) -> Bool {
  every _, at in @last_found { at <= queue.holds.size }
}

// Returns the waiting reader that `choose_reader` would, given the first one who's waiting.
fn ReaderSearch.choose(edit self, queue: Queue, first: Size, branch: Branch) -> Int {
  proved require @fits(queue) and queue.holds.find_where(is_waiting) == first
  claim @fits(queue)
  claim first <= result < queue.reach() and queue.holds[result].stage is :waiting

  from = @last_found.get(branch) else first
  skipped = queue.holds[from..].find_where(hold => is_waiting(hold) and hold.pickup == branch)
  local = from + (skipped else queue.holds.size - from)
  @last_found[branch] = local
  if skipped is none { return first }

  if @blocker < local and is_at_limit(queue, queue.holds[@blocker]) { return first }
  ahead = queue.holds[first..local].find_where(hold => is_at_limit(queue, hold)) else return local
  @blocker = first + ahead
  first
}

fn is_at_limit(queue: Queue, hold: Hold) -> Bool {
  is_waiting(hold) and hold.passes == queue.max_passes
}
