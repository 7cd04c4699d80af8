import deadlines { Interval, Overload, Queue, Refusal, Step, end_of_time }
import ./helpers { hour, hours, job }

test "a job pauses for an outage" {
  var queue = Queue.new(hour(0))
  queue.add_outage(hours(1, 3))
  id = queue.submit(job(0, 2h, 4))
  expect queue.next_step() == Step { action: :run(id), until: hour(1) }
  expect queue.advance(hour(1)) == []
  expect queue.next_step() == Step { action: :outage, until: hour(3) }
  expect queue.advance(hour(3)) == []
  expect queue.next_step() == Step { action: :run(id), until: hour(4) }
}

test "an overrun doesn't run in an outage" {
  var queue = Queue.new(hour(0))
  queue.add_outage(hours(2, 3))
  id = queue.submit(job(0, 1h, 1))
  expect queue.advance(hour(1)) == []
  expect queue.next_step() == Step { action: :run_spare(id), until: hour(2) }
}

test "overlapping outages are only counted once" {
  var queue = Queue.new(hour(0))
  queue.add_outage(hours(2, 5))
  queue.add_outage(hours(1, 3))
  queue.add_outage(hours(2, 4))
  expect queue.submit(job(0, 3h, 6)) fails Refusal {
    overload: Overload { interval: hours(0, 6), promised: 0s, requested: 3h, available: 2h },
    earliest_deadline: hour(7),
  }
}

test "work that ends as an outage begins isn't put off until after it" {
  var queue = Queue.new(hour(0))
  queue.add_outage(hours(2, 9))
  expect queue.earliest_deadline(hour(0), 2h) == hour(2)
  expect queue.earliest_deadline(hour(0), 2h + 1us) == hour(9) + 1us
}

test "an outage may take a job's slack, but no more" {
  var queue = Queue.new(hour(0))
  _ = queue.submit(job(0, 3h, 5))
  queue.add_outage(hours(1, 2))
  expect queue.add_outage(hours(1, 4)) fails Overload {
    interval: hours(0, 5),
    promised: 3h,
    requested: 2h,
    available: 4h,
  }

  queue.add_outage(hours(4, 9))
}

test "an outage that's empty or over changes nothing" {
  var queue = Queue.new(hour(5))
  id = queue.submit(job(5, 2h, 7))
  queue.add_outage(each(hours(6, 6), hours(0, 5), hours(0, 1)))
  expect queue.next_step() == Step { action: :run(id), until: hour(7) }
}

test "an outage can be cut short" {
  var queue = Queue.new(hour(0))
  queue.add_outage(Interval { from: hour(0), to: end_of_time })
  expect queue.earliest_deadline(hour(0), 1h) is none
  queue.cancel_outages(Interval { from: hour(2), to: end_of_time })
  expect queue.earliest_deadline(hour(0), 1h) == hour(3)
}

test "outages that overlap or touch are one step, which says when the worker is back" {
  var queue = Queue.new(hour(1))
  queue.add_outage(hours(1, 3))
  queue.add_outage(each(hours(2, 6), hours(3, 6)))
  expect queue.next_step() == Step { action: :outage, until: hour(6) }
}

test "canceling an empty interval doesn't end an outage" {
  var queue = Queue.new(hour(1))
  queue.add_outage(hours(1, 6))
  queue.cancel_outages(hours(3, 3))
  expect queue.next_step() == Step { action: :outage, until: hour(6) }
}
