import deadlines { Queue, Shortfall, Step }
import ./helpers { at, hour, hours, job, slot, span }

test "lost time is made up from slack, and isn't charged to a job that didn't run" {
  var queue = Queue.new(hour(0))
  id = queue.submit(job(1, 2h, 5))
  expect queue.advance(hour(3)) == []
  expect queue.next_step() == Step { action: :run(id), until: hour(5) }
}

test "a job with no slack loses just the time that was lost" {
  var queue = Queue.new(hour(0))
  first = queue.submit(job(0, 1h, 1))
  second = queue.submit(job(0, 1h, 2))
  third = queue.submit(job(0, 1h, 3))
  expect queue.advance(hour(1) + 5ms) == [Shortfall { id: second, work: 5ms }]
  expect queue.work_left(first) == 0s and queue.work_left(third) == 1h
  expect queue.next_step() == Step { action: :run(second), until: hour(2) }
}

test "a job whose deadline was slept through is reported once, and gets spare time" {
  var queue = Queue.new(hour(0))
  id = queue.submit(job(1, 2h, 4))
  queue.add_outage(hours(10, 11))
  expect queue.advance(hour(9)) == [Shortfall { id, work: 2h }]
  expect queue.next_step() == Step { action: :run_spare(id), until: hour(10) }
  expect queue.advance(hour(20)) == []
}

test "a job that loses its whole promise still waits for its start" {
  var queue = Queue.new(hour(0))
  first = queue.submit(job(1, 4h, 6))
  second = queue.submit(job(5, 1h, 6))
  expect queue.advance(hour(2)) == [Shortfall { id: second, work: 1h }]
  expect queue.remove(first)
  expect queue.next_step() == Step { action: :idle, until: hour(5) }
}

test "the start of a job that has lost its whole promise doesn't interrupt promised work" {
  var queue = Queue.new(hour(0))
  first = queue.submit(job(1, 4h, 6))
  cut = queue.submit(job(5, 1h, 6))
  long = queue.submit(job(1, 8h, 14))
  expect queue.advance(hour(2)) == [Shortfall { id: cut, work: 1h }]

  // A caller who runs the whole of the slot hasn't fallen behind.
  expect queue.plan() == [slot(first, 200, 600), slot(long, 600, 1400)]
  expect queue.advance(hour(6)) == []
  expect queue.work_left(first) == 0s
}

test "a job that lost its whole promise, and got it back, interrupts an earlier overrun" {
  var queue = Queue.new(hour(0))
  overrun = queue.submit(job(0, 1h, 1))
  canceled = queue.submit(job(1, 4h, 6))
  cut = queue.submit(job(5, 1h, 6))
  expect queue.advance(hour(2)) == [Shortfall { id: cut, work: 1h }]
  expect queue.remove(canceled)
  expect queue.next_step() == Step { action: :run_spare(overrun), until: hour(5) }
}

test "one late advance past an outage and a breakdown only cuts what no longer fits" {
  var queue = Queue.new(hour(0))
  queue.add_outage(hours(1, 2))
  a = queue.submit(job(0, 2h, 4))
  expect queue.add_breakdown(span(130, 230)) == []
  expect queue.advance(at(315)) == [Shortfall { id: a, work: 15m }]
  expect queue.short_jobs() == [Shortfall { id: a, work: 15m }]
  expect queue.plan() == [slot(a, 315, 400)]
}
