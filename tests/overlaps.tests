// Where a planned outage and a breakdown overlap, both count.

import deadlines { Interval, Job, Overload, Queue, Refusal, Slot, end_of_time }
import ./helpers { at, hour, hours, job, span }

test "moving an outage leaves a breakdown that lay inside it" {
  var queue = Queue.new(hour(0))
  queue.add_outage(hours(1, 3))
  expect queue.add_breakdown(span(130, 200)) == []
  queue.move_outage(hours(1, 3), hours(5, 7))

  var wanted = job(0, 4h, 4)
  expect queue.submit(wanted) fails Refusal { earliest_deadline: at(430), .. }
  wanted.deadline = at(430)
  id = queue.submit(wanted)
  expect queue.plan()
    == [Slot { id, interval: span(0, 130) }, Slot { id, interval: span(200, 430) }]
}

test "a refused move counts a breakdown in the old time as down" {
  var queue = Queue.new(hour(0))
  queue.add_outage(hours(1, 3))
  expect queue.add_breakdown(span(130, 200)) == []
  id = queue.submit(job(0, 2h, 4))
  expect queue.move_outage(hours(1, 3), span(0, 230)) fails Overload {
    interval: hours(0, 4),
    promised: 2h,
    requested: 2h,
    available: 210m,
  }

  expect queue.plan() == [Slot { id, interval: hours(0, 1) }, Slot { id, interval: hours(3, 4) }]
}

// The worker broke down at 0:00, for nobody knew how long, and has been repaired at 0:20.
fn repaired_before_maintenance() -> Queue {
  var queue = Queue.new(hour(0))
  queue.add_outage(hours(2, 3))
  expect queue.add_breakdown(Interval { from: hour(0), to: end_of_time }) == []
  expect queue.advance(at(20)) == []
  queue
}

test "ending a breakdown leaves the maintenance that lay inside it" {
  var queue = repaired_before_maintenance()
  queue.cancel_outages(Interval { from: at(20), to: end_of_time })
  wanted = Job { start: hour(0), work: 3h, deadline: at(320) }
  expect queue.submit(wanted) fails Refusal { earliest_deadline: at(420), .. }
}
