// Tests of what a caller can't see, or can't reach in a lifetime.

import sim
import tasks

test "a queue that has given out its last number panics rather than reuse one" {
  var queue = Queue { ..Queue.new(Moment.epoch()), accepted: (1 << 56) - 1 }
  job = Job { start: queue.now, work: 1s, deadline: end_of_time }
  expect queue.submit(job) == JobId(1 << 56)

  sim.allow_panics(1)
  expect tasks.isolated(() => {
    var spent = copy queue
    spent.submit(job)
  }) fails tasks.StopReport { reason: :panic, .. }
}

test "a queue doesn't keep the outages that are over, whether or not the caller was late" {
  outage = Interval { from: Moment.epoch(), to: Moment.epoch() + 1h }
  var queue = Queue.new(outage.from - each(0s, 1h))
  queue.add_outage(outage)
  expect queue.add_breakdown(outage) == []
  expect queue.advance(outage.to) == []
  expect queue.downtime.planned.intervals == [] and queue.downtime.broken.intervals == []
  expect queue.downtime.calendar.next_outage(outage.from) is none
}
