// Where a planned outage and a breakdown overlap, both count.

import deadlines { Interval, Overload, Queue, Refusal, Shortfall, Step, end_of_time }
import ./helpers { at, due, hour, hours, job, slot, span }

test "moving an outage leaves a breakdown that lay inside it" {
  var queue = Queue.new(hour(0))
  queue.add_outage(hours(1, 3))
  expect queue.add_breakdown(span(130, 200)) == []
  queue.move_outage(hours(1, 3), hours(5, 7))

  var wanted = job(0, 4h, 4)
  expect queue.submit(wanted) fails Refusal { earliest_deadline: at(430), .. }
  wanted.deadline = at(430)
  id = queue.submit(wanted)
  expect queue.plan() == [slot(id, 0, 130), slot(id, 200, 430)]
}

test "a refused move counts a breakdown in the old time as down" {
  var queue = Queue.new(hour(0))
  queue.add_outage(hours(1, 3))
  expect queue.add_breakdown(span(130, 200)) == []
  id = queue.submit(job(0, 2h, 4))
  expect queue.move_outage(hours(1, 3), span(0, 230)) fails Overload {
    interval: hours(0, 4),
    promised: 2h,
    requested: 2h,
    available: 210m,
  }

  unmoved = [slot(id, 0, 100), slot(id, 300, 400)]
  expect queue.plan() == unmoved
  queue.end_breakdowns(hours(0, 4))
  expect queue.plan() == unmoved
}

// The worker broke down at 0:00, for nobody knew how long, and has been repaired at 0:20.
fn repaired_before_maintenance() -> Queue {
  var queue = Queue.new(hour(0))
  queue.add_outage(hours(2, 3))
  expect queue.add_breakdown(Interval { from: hour(0), to: end_of_time }) == []
  expect queue.advance(at(20)) == []
  queue
}

test "ending a breakdown leaves the maintenance that lay inside it" {
  var queue = repaired_before_maintenance()
  queue.end_breakdowns(Interval { from: at(20), to: end_of_time })
  wanted = due(3h, 320)
  expect queue.submit(wanted) fails Refusal { earliest_deadline: at(420), .. }
}

test "canceling frees the time of both kinds" {
  var queue = repaired_before_maintenance()
  queue.cancel_outages(Interval { from: at(20), to: end_of_time })
  id = queue.submit(due(3h, 320))
  expect queue.plan() == [slot(id, 20, 320)]
}

test "short jobs get a breakdown's time, but for the outages planned before it and during it" {
  var queue = Queue.new(hour(0))
  queue.add_outage(hours(2, 3))
  a = queue.submit(job(0, 2h, 2))
  b = queue.submit(job(0, 1h, 4))
  expect queue.add_breakdown(hours(0, 5))
    == [Shortfall { id: a, work: 2h }, Shortfall { id: b, work: 1h }]
  queue.add_outage(span(330, 430))
  expect queue.advance(at(20)) == []

  queue.end_breakdowns(hours(0, 5))
  expect queue.plan() == [slot(a, 20, 200), slot(b, 300, 330)]
  expect queue.short_jobs() == [Shortfall { id: a, work: 20m }, Shortfall { id: b, work: 30m }]
}

test "ending breakdowns frees nothing if the interval is empty, is over or holds none" {
  var queue = Queue.new(hour(1))
  queue.add_outage(hours(3, 4))
  id = queue.submit(job(1, 3h, 5))
  _ = queue.add_breakdown(hours(0, 3))
  queue.end_breakdowns(each(hours(2, 2), hours(0, 1), hours(3, 5)))
  expect queue.next_step() == Step { action: :outage, until: hour(4) }
  expect queue.short_jobs() == [Shortfall { id, work: 2h }]
}

test "two breakdowns that overlap become one" {
  var queue = Queue.new(hour(0))
  expect queue.add_breakdown(hours(0, 2)) + queue.add_breakdown(hours(1, 3)) == []
  queue.end_breakdowns(hours(0, 2))
  expect queue.next_step() == Step { action: :idle, until: hour(2) }
}

test "two planned outages that overlap become one" {
  var queue = Queue.new(hour(0))
  queue.add_outage(hours(0, 2))
  queue.add_outage(hours(1, 3))
  queue.move_outage(hours(0, 2), hours(5, 7))
  expect queue.next_step() == Step { action: :idle, until: hour(2) }
}

test "an outage that's moved into a breakdown is still there when that ends" {
  var queue = Queue.new(hour(0))
  queue.add_outage(hours(1, 2))
  expect queue.add_breakdown(hours(3, 5)) == []
  a = queue.submit(job(0, 4h, 8))
  queue.move_outage(hours(1, 2), span(330, 430))
  expect queue.plan() == [slot(a, 0, 300), slot(a, 500, 600)]
  queue.end_breakdowns(hours(3, 5))
  expect queue.plan() == [slot(a, 0, 330), slot(a, 430, 500)]
}

test "an outage that's refused leaves nothing behind, even where it lay in a breakdown" {
  var queue = Queue.new(hour(0))
  expect queue.add_breakdown(hours(1, 2)) == []
  a = queue.submit(job(0, 2h, 3))
  expect queue.add_outage(span(130, 230)) fails Overload {
    interval: hours(0, 3),
    promised: 2h,
    requested: 30m,
    available: 2h,
  }

  queue.end_breakdowns(hours(1, 2))
  expect queue.plan() == [slot(a, 0, 200)]
}
