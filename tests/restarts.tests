// What README.md says does, and doesn't, bring a queue back after a restart.

import deadlines { Job, JobId, Queue, Refusal, Shortfall, Terms, Work }
import ./helpers { at, due, hour, hours, job }

// Each time that this is called, it repeats the same calls on a new queue.
fn morning() -> Queue {
  var queue = Queue.new(hour(0))
  queue.add_outage(hours(3, 4))
  for (work, deadline) in [(10m, 10), (10m, 20), (40m, 100)] {
    _ = queue.submit(due(work, deadline))
  }

  expect queue.advance(at(10)) == []
  expect queue.remove(JobId(1))
  expect queue.advance(at(25)) == [Shortfall { id: JobId(3), work: 5m }]
  queue
}

test "repeating the calls that weren't refused brings back overruns, short work, outages and ids" {
  var original = morning()
  expect original.submit(job(0, 3h, 4)) fails Refusal { .. }

  var both = [original, morning()]
  for edit queue in both {
    expect queue.jobs() == [
      Terms { id: JobId(2), start: hour(0), deadline: at(20), work_left: 0s, short_by: 0s },
      Terms { id: JobId(3), start: hour(0), deadline: hour(1), work_left: 35m, short_by: 5m },
    ]

    expect queue.earliest_deadline(hour(0), 3h) == hour(5)
    expect queue.submit(job(0, 3h, 5)) == JobId(4)
  }
}

test "submitting the listed jobs to a new queue doesn't" {
  var queue = Queue.new(at(25))
  for terms in morning().jobs() {
    work = Work.of(terms.work_left) else continue
    _ = queue.submit(Job { start: terms.start, work, deadline: terms.deadline })
  }

  expect queue.jobs().size == 1 and queue.short_jobs() == []
  expect queue.submit(job(0, 3h, 4)) == JobId(2)  // That was the overrun's id.
}
