import deadlines { Queue }
import ./helpers { hour, hours, job, slot }

test "the plan shows interruptions, outages and gaps" {
  var queue = Queue.new(hour(0))
  queue.add_outage(hours(3, 4))
  long = queue.submit(job(0, 3h, 8))
  urgent = queue.submit(job(1, 1h, 2))
  last = queue.submit(job(7, 1h, 9))
  expect queue.plan() == [
    slot(long, 0, 100),
    slot(urgent, 100, 200),
    slot(long, 200, 300),
    slot(long, 400, 500),
    slot(last, 700, 800),
  ]
}

test "an overrun isn't in the plan" {
  var queue = Queue.new(hour(0))
  _ = queue.submit(job(0, 1h, 1))
  expect queue.advance(hour(1)) == []
  expect queue.plan() == []
}
