// The requests for one title, oldest first, and the copy that's committed to each.
//
// This module keeps the rules, and chooses nothing. However its callers choose to route copies,
// they can only change a queue through the methods here.
import bytes { Bytes }
import ./ids { Book, Branch, Day, Request }

// How far a committed copy has got. It's pulled from the open shelves, unless it was set aside and
// its reader has since changed branch.
pub type Progress = pulling | traveling | set_aside | pulling_from_hold_shelf

// A copy that's promised to a request, and the branch where it was last seen.
pub data Commitment { book: Book, branch: Branch, progress: Progress }

pub type Stage = waiting | suspended | committed(Commitment)

// An open request. `passes` is how often it has been passed over.
//
// A request never has both a job and a suspension, and snapshots store the day of either as `day`.
// So read it by `job_day` or `suspension_end`, unless you mean whichever it is.
pub data Hold {
  request: Request,
  pickup: Branch,
  passes: Size = 0,
  stage: Stage = :waiting,
  day: Day = 0,
}

pub fn Hold.book(self) -> Book? {
  // The rules below read commitments through this, so it mustn't hide one.
  claim if @stage is :committed(commitment) { result == commitment.book } else { result is none }

  if @stage is :committed(commitment) { commitment.book } else { none }
}

// Returns the day of its copy's job, or 0 if it has no copy.
pub fn Hold.job_day(self) -> Day {
  // Claims read days through this and `suspension_end`, so they mustn't hide one.
  claim result == if @book() is none { 0 } else { @day }

  if @stage is :committed(_) { @day } else { 0 }
}

// Returns the day that its suspension ends, or 0 if that has no end or it isn't suspended.
pub fn Hold.suspension_end(self) -> Day {
  claim result == if @stage is :suspended { @day } else { 0 }

  if @stage is :suspended { @day } else { 0 }
}

pub type Queue { pub readonly max_passes: Size, pub readonly holds: List<Hold> = [] }
  // A request is listed once, so it has at most one copy.
  // allow(slow-guard): only loading a snapshot runs this, and a bestseller has a few thousand holds.
  claim every i in 0..@holds.size {
    every j in 0..i { @holds[j].request != @holds[i].request }
  }
  // A copy is committed to at most one request.
  // allow(slow-guard): only loading a snapshot runs this, and a bestseller has a few thousand holds.
  claim every i in 0..@holds.size {
    every j in 0..i {
      @holds[i].book() is none or @holds[j].book() != @holds[i].book()
    }
  }
  // Nobody is passed over more than the allowed number of times.
  claim every hold in @holds { hold.passes <= @max_passes }
  claim every method { @max_passes == old @max_passes }
  // Nobody's place changes, unless somebody joins or leaves.
  claim every method except [join, leave, leave_where, set_pickup] {
    same_places(old @holds, @holds)
  }
  // Only `commit`, which counts the passes, can give a request a copy.
  claim every method except [join, leave, leave_where, commit] {
    every i in 0..@holds.size {
      @holds[i].passes == (old @holds)[i].passes
        and (@holds[i].book() is none or @holds[i].book() == (old @holds)[i].book())
    }
  }

pub Queue is Bytes

// The same requests, for the same branches, in the same order.
pub spec fn same_places(before: [Hold], after: [Hold]) -> Bool {
  after.size == before.size and every i in 0..before.size {
    after[i].request == before[i].request and after[i].pickup == before[i].pickup
  }
}

// The same places, apart from this request's, which is gone.
pub spec fn same_places_without(request: Request, before: [Hold], after: [Hold]) -> Bool {
  opaque
  at = before.find_where(hold => hold.request == request) else return same_places(before, after)
  same_places(before[..at] + before[at + 1..], after)
}

// This request has the place, count of passes and copy that it had, and every other is untouched.
pub spec fn costs_nothing(request: Request, before: [Hold], after: [Hold]) -> Bool {
  after.size == before.size and every i in 0..before.size {
    after[i].request == before[i].request
      and after[i].passes == before[i].passes
      and after[i].book() == before[i].book()
      and (before[i].request == request or after[i] == before[i])
  }
}

// Nobody's count of passes fell, and it rose for each reader who's left waiting ahead of a request
// that gained a copy. Counts have a limit, so this limits how often that can happen to anyone.
pub spec fn passes_are_counted(before: [Hold], after: [Hold]) -> Bool {
  opaque
  every i in 0..after.size {
    every was in before {
      if was.request == after[i].request {
        after[i].passes >= was.passes and every j in i + 1..after.size {
          if after[i].stage is :waiting and gained_book(before, after[j]) {
            after[i].passes > was.passes
          }
        }
      }
    }
  }
}

spec fn gained_book(before: [Hold], hold: Hold) -> Bool {
  hold.book() is not none
    and every was in before { was.request != hold.request or was.book() != hold.book() }
}

pub fn Queue.new(max_passes: Size) -> Queue { Queue { max_passes } }

// Takes over requests that already have their places, counts of passes and copies.
pub fn Queue.of(max_passes: Size, holds: [Hold]) -> Queue {
  proved require are_distinct(holds) and every hold in holds { hold.passes <= max_passes }

  Queue { max_passes, holds }
}

// No request is listed twice, and no copy is committed twice.
pub spec fn are_distinct(holds: [Hold]) -> Bool {
  every i in 0..holds.size {
    every j in 0..i {
      holds[j].request != holds[i].request
        and (holds[i].book() is none or holds[j].book() != holds[i].book())
    }
  }
}

pub fn Queue.find(self, request: Request) -> Int? {
  @holds.find_where(hold => hold.request == request)
}

// Returns the position of the request that this copy is committed to.
pub fn Queue.find_holder(self, book: Book) -> Int? {
  @holds.find_where(hold => hold.book() == book)
}

// Returns how many requests, from the front, may be given a copy. The rest are behind a reader who
// can't be passed over again.
pub fn Queue.reach(self) -> Size {
  claim result <= @holds.size
  claim every i in 0..result - 1 {
    @holds[i].stage is not :waiting or @holds[i].passes < @max_passes
  }

  claim result == @holds.size
    or (result > 0
      and @holds[result - 1].stage is :waiting
      and @holds[result - 1].passes == @max_passes)

  at = @holds.find_where(hold => hold.stage is :waiting and hold.passes == @max_passes)
    else return @holds.size
  at + 1
}

pub fn Queue.join(edit self, request: Request, pickup: Branch) {
  proved require every hold in @holds { hold.request != request }
  claim @holds == old @holds + [Hold { request, pickup }]

  @holds.push(Hold { request, pickup })
}

pub fn Queue.leave(edit self, at: Int) {
  require 0 <= at < @holds.size
  claim @holds == (old @holds)[..at] + (old @holds)[at + 1..]

  @holds.remove(at)
}

// Takes out any number of requests at once, and returns them in the order that they had.
pub fn Queue.leave_where(edit self, is_leaving: fn(Hold) -> Bool) -> List<Request> {
  leavers = @holds.filter(is_leaving).map(hold => hold.request)
  @holds.retain(hold => not is_leaving(hold))
  leavers
}

// Gives a request a copy, in place of any that it had. A caller that knows of nobody waiting ahead
// of position `first` can say so, to save looking there.
pub fn Queue.commit(edit self, at: Int, commitment: Commitment, job_day: Day, first: Size = 0) {
  require first <= at < @holds.size
  proved require every i in 0..first { @holds[i].stage is not :waiting }
  proved require at < @reach() and @holds[at].stage is not :suspended
  proved require every hold in @holds { hold.book() != commitment.book }
  claim @holds[at] == Hold { ..(old @holds)[at], stage: :committed(commitment), day: job_day }

  // Each reader who's waiting ahead of it is passed over once, and nobody else is.
  claim every i in 0..@holds.size {
    spec was = (old @holds)[i]
    i == at
      or (@holds[i].stage == was.stage
        and @holds[i].day == was.day
        and @holds[i].passes == was.passes + if i < at and was.stage is :waiting { 1 } else { 0 })
  }

  for i in first..at {
    if @holds[i].stage is :waiting { @holds[i].passes += 1 }
  }

  @holds[at].stage = :committed(commitment)
  @holds[at].day = job_day
}

// Changes where a request is collected, and nothing else.
pub fn Queue.set_pickup(edit self, at: Int, pickup: Branch) {
  require 0 <= at < @holds.size
  claim @holds.size == old @holds.size and every i in 0..@holds.size {
    @holds[i] == if i == at { Hold { ..(old @holds)[i], pickup } } else { (old @holds)[i] }
  }

  @holds[at].pickup = pickup
}

// Has a request wait, with no copy.
pub fn Queue.set_waiting(edit self, at: Int) {
  require 0 <= at < @holds.size
  claim every i in 0..@holds.size {
    @holds[i]
      == if i == at { Hold { ..(old @holds)[i], stage: :waiting, day: 0 } } else { (old @holds)[i] }
  }

  @holds[at].stage = :waiting
  @holds[at].day = 0
}

// Suspends a request, with no copy, until the day `end`.
pub fn Queue.set_suspended(edit self, at: Int, end: Day) {
  require 0 <= at < @holds.size
  claim every i in 0..@holds.size {
    @holds[i]
      == if i == at {
        Hold { ..(old @holds)[i], stage: :suspended, day: end }
      } else {
        (old @holds)[i]
      }
  }

  @holds[at].stage = :suspended
  @holds[at].day = end
}

// Records how far a request's own copy has got, and the day of that job.
pub fn Queue.set_job(edit self, at: Int, commitment: Commitment, job_day: Day) {
  require 0 <= at < @holds.size
  proved require @holds[at].book() == commitment.book
  claim every i in 0..@holds.size {
    @holds[i]
      == if i == at {
        Hold { ..(old @holds)[i], stage: :committed(commitment), day: job_day }
      } else {
        (old @holds)[i]
      }
  }

  @holds[at].stage = :committed(commitment)
  @holds[at].day = job_day
}
