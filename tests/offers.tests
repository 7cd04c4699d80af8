import deadlines { Interval, Job, JobId, NoSuchJob, Offers, Queue, end_of_time }
import ./helpers { at, hour, hours, job }

test "the offers leave out the job's own promise, and change nothing" {
  var queue = Queue.new(hour(0))
  a = queue.submit(job(0, 1h, 2))
  _ = queue.submit(job(0, 2h, 3))
  (listed, planned) = (queue.jobs(), queue.plan())
  expect queue.offers(a, job(0, 90m, 2)) == Offers { earliest_deadline: at(330), most_work: 1h }
  expect queue.offers(a, job(0, 10m, 9)) == Offers { earliest_deadline: at(10), most_work: 7h }
  expect queue.jobs() == listed and queue.plan() == planned
}

test "the time that a job holds is offered to it, and not to the short jobs" {
  var queue = Queue.new(hour(0))
  a = queue.submit(job(0, 2h, 3))
  _ = queue.submit(job(0, 1h, 3))
  _ = queue.add_breakdown(hours(0, 1))
  expect queue.offers(a, job(0, 2h, 3)) == Offers { earliest_deadline: hour(3), most_work: 2h }
}

test "no work is offered for a deadline that has passed, or isn't after the start" {
  var queue = Queue.new(hour(2))
  id = queue.submit(job(2, 1h, 9))
  expect queue.offers(id, job(0, 1h, each(1, 2)))
    == Offers { earliest_deadline: hour(3), most_work: 0s }
  expect queue.offers(id, job(5, 1h, each(4, 5)))
    == Offers { earliest_deadline: hour(6), most_work: 0s }
}

test "work is still offered when no deadline would do" {
  var queue = Queue.new(hour(0))
  id = queue.submit(job(0, 1h, 1))
  queue.add_outage(Interval { from: hour(2), to: end_of_time })
  offers = queue.offers(id, Job { start: hour(0), work: 3h, deadline: end_of_time })
  expect offers == Offers { earliest_deadline: none, most_work: 2h }
  expect "{offers}" == "no deadline would do, and the most work is 7200s"
}

test "a job that isn't in the queue has no offers" {
  var queue = Queue.new(hour(0))
  expect queue.remove(queue.submit(job(0, 1h, 1)))
  id = JobId(each(0, 1, 2))
  expect queue.offers(id, job(0, 1h, 1)) fails NoSuchJob { id }
}
