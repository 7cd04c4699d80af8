// Where a planned outage and a breakdown overlap, both count.

import deadlines { Overload, Queue, Refusal, Slot }
import ./helpers { at, hour, hours, job, span }

test "moving an outage leaves a breakdown that lay inside it" {
  var queue = Queue.new(hour(0))
  queue.add_outage(hours(1, 3))
  expect queue.add_breakdown(span(130, 200)) == []
  queue.move_outage(hours(1, 3), hours(5, 7))

  var wanted = job(0, 4h, 4)
  expect queue.submit(wanted) fails Refusal { earliest_deadline: at(430), .. }
  wanted.deadline = at(430)
  id = queue.submit(wanted)
  expect queue.plan()
    == [Slot { id, interval: span(0, 130) }, Slot { id, interval: span(200, 430) }]
}

test "a refused move counts a breakdown in the old time as down" {
  var queue = Queue.new(hour(0))
  queue.add_outage(hours(1, 3))
  expect queue.add_breakdown(span(130, 200)) == []
  id = queue.submit(job(0, 2h, 4))
  expect queue.move_outage(hours(1, 3), span(0, 230)) fails Overload {
    interval: hours(0, 4),
    promised: 2h,
    requested: 2h,
    available: 210m,
  }

  expect queue.plan() == [Slot { id, interval: hours(0, 1) }, Slot { id, interval: hours(3, 4) }]
}
