import deadlines { Queue, Slot }
import ./helpers { hour, hours, job }

test "the plan shows interruptions, outages and gaps" {
  var queue = Queue.new(hour(0))
  queue.add_outage(hours(3, 4))
  long = queue.submit(job(0, 3h, 8))
  urgent = queue.submit(job(1, 1h, 2))
  last = queue.submit(job(7, 1h, 9))
  expect queue.plan() == [
    Slot { id: long, interval: hours(0, 1) },
    Slot { id: urgent, interval: hours(1, 2) },
    Slot { id: long, interval: hours(2, 3) },
    Slot { id: long, interval: hours(4, 5) },
    Slot { id: last, interval: hours(7, 8) },
  ]
}

test "an overrun isn't in the plan" {
  var queue = Queue.new(hour(0))
  _ = queue.submit(job(0, 1h, 1))
  expect queue.advance(hour(1)) == []
  expect queue.plan() == []
}
