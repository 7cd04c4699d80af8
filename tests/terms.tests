import deadlines { JobId, Queue, Terms }
import ./helpers { at, hour, job, span }

test "a job's terms show what it's still promised, and what it's short by" {
  var queue = Queue.new(hour(1))
  id = queue.submit(job(0, 2h, 3))
  expect queue.advance(at(130)) == []
  _ = queue.add_breakdown(span(200, 220))
  expect queue.terms(id)
    == Terms { id, start: hour(0), deadline: hour(3), work_left: 70m, short_by: 20m }
}

test "jobs are listed by deadline and then by acceptance, even those that have had their work" {
  var queue = Queue.new(hour(0))
  a = queue.submit(job(1, 1h, 4))
  b = queue.submit(job(0, 1h, 4))
  c = queue.submit(job(0, 1h, 1))
  expect queue.advance(hour(1)) == []
  expect queue.jobs() == [
    Terms { id: c, start: hour(0), deadline: hour(1), work_left: 0s, short_by: 0s },
    Terms { id: a, start: hour(1), deadline: hour(4), work_left: 1h, short_by: 0s },
    Terms { id: b, start: hour(0), deadline: hour(4), work_left: 1h, short_by: 0s },
  ]
}

test "a job that isn't in the queue has no terms" {
  var queue = Queue.new(hour(0))
  expect queue.remove(queue.submit(job(0, 1h, 1)))
  expect queue.terms(JobId(each(0, 1, 2))) is none and queue.jobs() == []
}
