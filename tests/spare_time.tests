import deadlines { JobId, Queue, Shortfall, Step, end_of_time }
import ./helpers { at, hour, hours, job, slot }

// It's 2:00. The first job has had all its work and never ends, and the second is 5 minutes short.
fn with_overrun_and_short_job() -> (Queue, JobId, JobId) {
  var queue = Queue.new(hour(0))
  a = queue.submit(job(0, 1h, 1))
  b = queue.submit(job(0, 1h, 2))
  expect queue.advance(at(105)) == [Shortfall { id: b, work: 5m }]
  expect queue.advance(at(200)) == []
  (queue, a, b)
}

test "spare time goes to a short job before an overrun" {
  var (queue, a, b) = with_overrun_and_short_job()
  expect queue.next_step() == Step { action: :run_spare(b), until: at(205) }
  expect queue.advance(at(205)) == []
  expect queue.short_jobs() == []
  expect queue.next_step() == Step { action: :run_spare(a), until: end_of_time }
}

test "short work causes no refusal, moves no offer, and isn't in the plan" {
  var (queue, _, b) = with_overrun_and_short_job()
  expect queue.earliest_deadline(queue.now, 1h) == hour(3)
  c = queue.submit(job(0, 1h, 3))
  expect queue.plan() == [slot(c, 200, 300)]
  expect queue.advance(at(300)) == []
  expect queue.next_step() == Step { action: :run_spare(b), until: at(305) }
}

test "a short job whose deadline has come is promised nothing" {
  var (queue, _, b) = with_overrun_and_short_job()
  expect queue.remove(queue.submit(job(0, 1h, 3)))
  expect queue.work_left(b) == 0s and queue.short_jobs() == [Shortfall { id: b, work: 5m }]
  expect queue.remove(b)
  expect queue.short_jobs() == []
}

test "short jobs take turns in order, and only then does the first become an overrun" {
  var queue = Queue.new(hour(0))
  tied = queue.submit(job(0, 1h, 3))
  first = queue.submit(job(0, 1h, 1))
  last = queue.submit(job(0, 1h, 3))
  _ = queue.add_breakdown(hours(0, 3))
  expect queue.advance(hour(3)) == []
  for turn, id in [first, tied, last] {
    expect queue.next_step() == Step { action: :run_spare(id), until: hour(4 + turn) }
    expect queue.advance(hour(4 + turn)) == []
  }

  expect queue.next_step() == Step { action: :run_spare(first), until: end_of_time }
}
