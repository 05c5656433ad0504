fn queue_of(size: Int, max_passes: Size) -> Queue {
  var queue = Queue.new(max_passes)
  for number in 0..size { queue.join(Request(number), Branch(number)) }
  queue
}

fn pulling(book: Book) -> Commitment { Commitment { book, branch: 0, progress: :pulling } }

test "only the readers who are waiting ahead are passed over" {
  var queue = queue_of(5, 3)
  queue.commit(0, pulling(100), job_day: 0)
  queue.set_suspended(1, end: 0)
  queue.commit(3, pulling(101), job_day: 0)
  expect queue.holds.map(hold => hold.passes) == [0, 0, 1, 0, 0]
  expect queue.find_holder(101) == 3 and queue.find_holder(102) is none
}

test "a reader at the limit blocks those behind, while waiting" {
  var queue = queue_of(3, 1)
  expect queue.reach() == 3
  queue.commit(1, pulling(100), job_day: 0)
  expect queue.reach() == 1
  queue.set_suspended(0, end: 0)
  expect queue.reach() == 3
  queue.set_waiting(0)
  expect queue.reach() == 1
}

test "those behind move up when a reader leaves" {
  var queue = queue_of(3, 1)
  queue.leave(1)
  expect queue.find(0) == 0 and queue.find(1) is none and queue.find(2) == 1
}

test "a request has a job's day or a suspension's end, and never both" {
  var queue = queue_of(3, 1)
  queue.commit(0, pulling(100), job_day: 5)
  queue.set_suspended(1, end: 9)
  expect queue.holds.map(hold => hold.job_day()) == [5, 0, 0]
  expect queue.holds.map(hold => hold.suspension_end()) == [0, 9, 0]
}
