import deadlines { Job, Overload, Queue, Refusal, Shortfall }
import ./helpers { at, due, hour, hours, job, slot, span }

test "removing a job gives back a cut, if it frees time that the short job can use" {
  var queue = Queue.new(hour(0))
  a = queue.submit(job(0, 1h, 1))
  b = queue.submit(job(0, 2h, 4))
  c = queue.submit(job(0, 1h, 4))
  d = queue.submit(job(0, 8h, 12))
  expect queue.advance(at(105)) == [Shortfall { id: c, work: 5m }]
  expect queue.remove(a)
  expect queue.short_jobs() == [Shortfall { id: c, work: 5m }]
  expect queue.remove(b)
  expect queue.short_jobs() == [] and queue.work_left(c) == 1h
  expect queue.plan() == [slot(c, 105, 205), slot(d, 205, 1005)]
  expect queue.earliest_deadline(queue.now, 2h) == at(1205)
}

test "canceling a breakdown gives back what it cut, a part at a time" {
  var queue = Queue.new(hour(0))
  _ = queue.submit(job(0, 1h, 6))
  b = queue.submit(job(2, 1h, 3))
  _ = queue.submit(job(2, 2h, 5))
  _ = queue.add_breakdown(span(230, 330))
  queue.cancel_outages(span(300, 330))
  expect queue.short_jobs() == [Shortfall { id: b, work: 30m }]
  queue.cancel_outages(span(230, 300))
  expect queue.short_jobs() == []
}

test "each short job gets back what fits before its deadline, the earliest first" {
  var queue = Queue.new(hour(0))
  a = queue.submit(job(0, 1h, 1))
  b = queue.submit(job(0, 1h, 2))
  c = queue.submit(job(0, 1h, 3))
  _ = queue.add_breakdown(span(0, 130))
  _ = queue.add_breakdown(span(100, 200))
  queue.cancel_outages(span(30, 115))
  expect queue.short_jobs() == [Shortfall { id: a, work: 30m }, Shortfall { id: b, work: 45m }]
  expect queue.plan() == [slot(a, 30, 100), slot(b, 100, 115), slot(c, 200, 300)]
}

test "work that's given back is promised like any other" {
  var queue = Queue.new(hour(0))
  id = queue.submit(job(0, 2h, 2))
  _ = queue.add_breakdown(hours(0, 1))
  queue.cancel_outages(hours(0, 1))
  expect queue.add_outage(hours(0, 1)) fails Overload { .. }
  expect queue.submit(job(0, 1h, 1)) fails Refusal { .. }
  expect queue.add_breakdown(hours(1, 2)) == [Shortfall { id, work: 1h }]
}

test "removing the job that has just finished can give back the cut that was just reported" {
  var queue = Queue.new(hour(0))
  a = queue.submit(due(1h, 200))
  b = queue.submit(Job { start: at(30), work: 10m, deadline: at(100) })
  c = queue.submit(due(50m, 200))
  expect queue.advance(at(31)) == [Shortfall { id: c, work: 1m }]
  expect queue.remove(a)
  expect queue.short_jobs() == []
  expect queue.plan() == [slot(b, 31, 41), slot(c, 41, 131)]
}
