import deadlines { Queue, Shortfall, Step }
import ./helpers { hour, hours, job }

test "lost time is made up from slack, and isn't charged to a job that didn't run" {
  var queue = Queue.new(hour(0))
  id = queue.submit(job(1, 2h, 5))
  expect queue.advance(hour(3)) == []
  expect queue.next_step() == Step { action: :run(id), until: hour(5) }
}

test "a job with no slack loses just the time that was lost" {
  var queue = Queue.new(hour(0))
  first = queue.submit(job(0, 1h, 1))
  second = queue.submit(job(0, 1h, 2))
  third = queue.submit(job(0, 1h, 3))
  expect queue.advance(hour(1) + 5ms) == [Shortfall { id: second, work: 5ms }]
  expect queue.work_left(first) == 0s and queue.work_left(third) == 1h
  expect queue.next_step() == Step { action: :run(second), until: hour(2) }
}

test "a job whose deadline was slept through is reported once, and gets spare time" {
  var queue = Queue.new(hour(0))
  id = queue.submit(job(1, 2h, 4))
  queue.add_outage(hours(10, 11))
  expect queue.advance(hour(9)) == [Shortfall { id, work: 2h }]
  expect queue.next_step() == Step { action: :run_spare(id), until: hour(10) }
  expect queue.advance(hour(20)) == []
}

test "a job that loses its whole promise still waits for its start" {
  var queue = Queue.new(hour(0))
  first = queue.submit(job(1, 4h, 6))
  second = queue.submit(job(5, 1h, 6))
  expect queue.advance(hour(2)) == [Shortfall { id: second, work: 1h }]
  expect queue.remove(first)
  expect queue.next_step() == Step { action: :idle, until: hour(5) }
}
