import deadlines { Interval, Overload, Queue, Shortfall, Step, end_of_time }
import ./helpers { at, hour, hours, job, slot, span }

test "a stall is reported by a breakdown over it, and isn't charged to the job" {
  var queue = Queue.new(hour(0))
  a = queue.submit(job(0, 1h, 1))
  expect queue.add_breakdown(span(0, 20)) == [Shortfall { id: a, work: 20m }]
  expect queue.next_step() == Step { action: :outage, until: at(20) }
  expect queue.advance(at(20)) == []
  expect queue.work_left(a) == 40m
  expect queue.advance(at(100)) == []
  expect queue.next_step() == Step { action: :run_spare(a), until: end_of_time }
  expect queue.advance(at(110)) == []
  expect queue.short_jobs() == [Shortfall { id: a, work: 10m }]
  expect queue.advance(at(130)) == []
  expect queue.short_jobs() == []
}

test "a job is charged for the part of its step that came before a stall" {
  var queue = Queue.new(hour(0))
  a = queue.submit(job(0, 1h, 1))
  expect queue.add_breakdown(span(10, 30)) == [Shortfall { id: a, work: 20m }]
  expect queue.advance(at(30)) == []
  expect queue.work_left(a) == 30m
}

test "slack absorbs a breakdown, and one that's over or empty changes nothing" {
  var queue = Queue.new(hour(0))
  a = queue.submit(job(0, 1h, 2))
  expect queue.advance(at(10)) == []
  expect queue.add_breakdown(span(0, 30)) == []
  expect queue.now == at(10)
  expect queue.advance(at(30)) == []
  expect queue.work_left(a) == 50m
  expect queue.plan() == [slot(a, 30, 120)]

  expect queue.add_breakdown(span(0, 30)) == []
  expect queue.add_breakdown(span(45, 45)) == []
  expect queue.now == at(30) and queue.work_left(a) == 50m and queue.short_jobs() == []
  expect queue.plan() == [slot(a, 30, 120)]
}

test "a breakdown ahead only cuts the jobs that can't run at another time" {
  var queue = Queue.new(hour(0))
  a = queue.submit(job(0, 1h, 6))
  b = queue.submit(job(2, 1h, 3))
  c = queue.submit(job(2, 2h, 5))
  expect queue.add_outage(span(230, 330)) fails Overload { .. }
  expect queue.add_breakdown(span(230, 330))
    == [Shortfall { id: b, work: 30m }, Shortfall { id: c, work: 30m }]
  expect queue.plan() == [slot(a, 0, 100), slot(b, 200, 230), slot(c, 330, 500)]
}

test "a second breakdown only reports what it adds to the first" {
  var queue = Queue.new(hour(0))
  a = queue.submit(job(0, 1h, 1))
  b = queue.submit(job(0, 1h, 2))
  _ = queue.submit(job(0, 1h, 3))
  expect queue.add_breakdown(span(0, 130))
    == [Shortfall { id: a, work: 1h }, Shortfall { id: b, work: 30m }]
  expect queue.add_breakdown(span(100, 200)) == [Shortfall { id: b, work: 30m }]
  expect queue.short_jobs() == [Shortfall { id: a, work: 1h }, Shortfall { id: b, work: 1h }]
}

test "of two jobs with one deadline, a breakdown cuts the one that was accepted last" {
  var queue = Queue.new(hour(0))
  _ = queue.submit(job(1, 1h, 3))
  last = queue.submit(job(0, 2h, 3))
  expect queue.add_breakdown(hours(1, 2)) == [Shortfall { id: last, work: 1h }]
}

test "a breakdown may last for good" {
  var queue = Queue.new(hour(0))
  id = queue.submit(job(0, 2h, 9))
  expect queue.add_breakdown(Interval { from: hour(1), to: end_of_time })
    == [Shortfall { id, work: 1h }]
  expect queue.advance(hour(1)) == []
  expect queue.next_step() == Step { action: :outage, until: end_of_time }
}
