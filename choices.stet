// The routing rules: which reader gets a copy, and which free copy is pulled.
//
// Each choice is written twice, and the two have to agree. An event needs few pulls, so its plain
// version searches all of the queue or the shelves for each. A start or a day may need thousands,
// so in the faster twin each search carries on from where the last one for that branch ended. That
// misses nothing, because no copy becomes free in the meantime, and in a start nobody begins to
// wait.
//
// To change a rule, change both versions, and then:
// - `handle_all` in day.stet, which chooses no reader, as nobody else waits while a copy is free;
// - `Queue.reach` and `Queue.commit` in queue.stet, if the rule is about passes;
// - `chooses_reader` in promises.stet, which is the claim about who gets a scanned copy;
// - `Model.choose` and `Model.pull_for` in tests/model.tests, which both versions are tested
//   against;
// - "How it decides" in README.md, and "Routing" in NOTES.md.
part of stock

// Chooses who gets a free copy at this branch. A reader who picks up here and `can_take` it needs
// no van, and so goes first if those ahead can still be passed over. Its faster twin is
// `ReaderSearch.choose`.
fn choose_reader(queue: Queue, branch: Branch, can_take: fn(Hold) -> Bool) -> Int? {
  eligible = queue.holds[..queue.reach()]
  eligible.find_where(hold => hold.pickup == branch and can_take(hold))
    else eligible.find_where(is_waiting)
}

fn is_waiting(hold: Hold) -> Bool { hold.stage is :waiting }

// A copy that's in hand at the pickup branch beats one that has yet to be pulled or delivered.
fn can_take_return(hold: Hold) -> Bool {
  match hold.stage {
    :waiting => true
    :suspended => false
    :committed(commitment) => commitment.progress is not :set_aside
  }
}

// `last_found` has how far the queue has been searched for each branch's readers. `blocker` is the
// last reader who was found to be at the limit.
type ReaderSearch { last_found: Map<Branch, Size> = Map(), blocker: Size = 0 }

spec fn ReaderSearch.fits(self, queue: Queue) -> Bool {
  every _, at in @last_found { at <= queue.holds.size }
}

// Returns the waiting reader that `choose_reader` would, given the first one who's waiting.
fn ReaderSearch.choose(edit self, queue: Queue, first: Size, branch: Branch) -> Int {
  proved require @fits(queue) and queue.holds.find_where(is_waiting) == first
  claim @fits(queue)
  claim first <= result < queue.reach() and queue.holds[result].stage is :waiting

  from = @last_found.get(branch) else first
  skipped = queue.holds[from..].find_where(hold => is_waiting(hold) and hold.pickup == branch)
  local = from + (skipped else queue.holds.size - from)
  @last_found[branch] = local
  if skipped is none { return first }

  if @blocker < local and is_at_limit(queue, queue.holds[@blocker]) { return first }
  ahead = queue.holds[first..local].find_where(hold => is_at_limit(queue, hold)) else return local
  @blocker = first + ahead
  first
}

fn is_at_limit(queue: Queue, hold: Hold) -> Bool {
  is_waiting(hold) and hold.passes == queue.max_passes
}

// Returns the free copy with the shortest ride to this branch, and of those the lowest numbered.
// Its faster twin is `BookSearch.nearest`.
fn nearest_book(shelved: Map<Book, Branch>, route: Route, pickup: Branch) -> Book? {
  proved require route.has(pickup) and every _, branch in shelved { route.has(branch) }
  claim (result is none) == shelved.is_empty()
  claim if result is some(book) { shelved.has(book) }

  books = shelved.keys()
  books.min_by(book => (route.stops(shelved[book], pickup), book))
}

// `books` has the copies that were free at the start, each after its ride to the route's first
// branch, in ascending order. So reading on from any branch's copies goes back along the route.
type BookSearch { books: List<(Int, Book)>, last_found: Map<Branch, Size> = Map() }
  claim every _, at in @last_found { at <= @books.size }

spec fn BookSearch.covers(self, shelved: Map<Book, Branch>) -> Bool {
  every book, _ in shelved {
    any entry in @books { entry.1 == book }
  }
}

fn BookSearch.new(shelved: Map<Book, Branch>, route: Route) -> BookSearch {
  proved require every _, branch in shelved { route.has(branch) }
  claim result.covers(shelved)

  books = shelved.keys().map(book => (route.stops(shelved[book], route.branches[0]), book))
  BookSearch { books: books.sorted() }
}

// Returns the copy that `nearest_book` would.
fn BookSearch.nearest(
  edit self,
  shelved: Map<Book, Branch>,
  route: Route,
  pickup: Branch,
) -> Book? {
  proved require route.has(pickup) and @covers(shelved)
  claim @books == old @books
  claim if result is some(book) { shelved.has(book) } else { shelved.is_empty() }

  // A day goes on asking once the copies have run out, and each such search would go right round.
  if shelved.is_empty() { return none }

  ride = route.stops(pickup, route.branches[0])
  from = @last_found.get(pickup) else @books.partition_point(entry => entry.0 < ride)
  at = try find_around(@books, from, entry => shelved.has(entry.1))
  @last_found[pickup] = at
  @books[at].1
}

// Returns the position of the first match at or after `from`, going round to the start if need be.
fn find_around(books: [(Int, Book)], from: Size, is_match: fn((Int, Book)) -> Bool) -> Int? {
  if books[from..].find_where(is_match) is some(skipped) { return from + skipped }
  books[..from].find_where(is_match)
}
