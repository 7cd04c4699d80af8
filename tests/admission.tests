import deadlines { Job, JobId, Overload, Queue, Refusal, end_of_time }
import ./helpers { hour, hours, job }

fn refusal_of(queue: Queue, request: Job) -> Refusal? {
  var trial = copy queue
  _ = trial.submit(request) catch refusal { return refusal }
  none
}

test "jobs are accepted until the time is exactly full" {
  var queue = Queue.new(hour(0))
  expect queue.submit(job(0, 3h, 4)) == JobId(1)
  expect queue.submit(job(0, 1h, 4)) == JobId(2)
  expect refusal_of(queue, job(0, 1us, 4)) == Refusal {
    overload: Overload { interval: hours(0, 4), promised: 4h, requested: 1us, available: 4h },
    earliest_deadline: hour(4) + 1us,
  }
}

test "a job that fits its own window is refused if it would make a later one late" {
  var queue = Queue.new(hour(0))
  _ = queue.submit(job(0, 9h, 10))
  expect refusal_of(queue, job(2, 2h, 5)) == Refusal {
    overload: Overload { interval: hours(0, 10), promised: 9h, requested: 2h, available: 10h },
    earliest_deadline: hour(11),
  }
}

test "idle time before the jobs may start doesn't count" {
  var queue = Queue.new(hour(0))
  _ = queue.submit(job(5, 3h, 9))
  expect refusal_of(queue, job(6, 2h, 8)) == Refusal {
    overload: Overload { interval: hours(5, 9), promised: 3h, requested: 2h, available: 4h },
    earliest_deadline: hour(10),
  }
}

test "the offer goes ahead of work that can wait" {
  var queue = Queue.new(hour(0))
  _ = queue.submit(job(0, 5h, 20))
  expect queue.earliest_deadline(hour(0), 2h) == hour(2)
}

test "the offer is accepted, and a microsecond less isn't" {
  var queue = Queue.new(hour(0))
  _ = queue.submit(job(0, 2h, 3))
  _ = queue.submit(job(4, 2h, 6))
  expect queue.earliest_deadline(hour(1), 3h) == hour(7)
  expect queue.submit(Job { start: hour(1), work: 3h, deadline: hour(7) - 1us }) fails Refusal {
    ..,
  }

  expect queue.submit(job(1, 3h, 7)) == JobId(3)
}

test "a start that has passed counts as now" {
  expect Queue.new(hour(5)).earliest_deadline(hour(0), 1h) == hour(6)
}

test "a deadline that has passed, or is before the start, is refused with an offer" {
  expect refusal_of(Queue.new(hour(5)), job(0, 1h, each(-9, 2, 5))) == Refusal {
    overload: Overload { interval: hours(5, 5), promised: 0s, requested: 1h, available: 0s },
    earliest_deadline: hour(6),
  }

  expect refusal_of(Queue.new(hour(0)), job(8, 1h, 3))?.earliest_deadline == hour(9)
}

test "there's no offer for work that would outlast time" {
  longest = Duration.from_seconds(Int.max_value())
  var queue = Queue.new(end_of_time - longest)
  _ = queue.submit(Job { start: queue.now, work: longest, deadline: end_of_time })
  expect queue.earliest_deadline(queue.now, each(1us, longest)) is none
  expect queue.submit(Job {
    start: queue.now,
    work: longest,
    deadline: end_of_time,
  }) fails Refusal { earliest_deadline: none, .. }
}

test "a refusal says so if it has no offer" {
  refusal = refusal_of(Queue.new(end_of_time), job(0, 1s, 1)) else panic("time is up")
  expect "{refusal}".ends_with("so 1s more won't fit; no deadline would do")
}

test "a refusal reads as a sentence" {
  var queue = Queue.new(hour(0))
  _ = queue.submit(job(0, 50m, 1))
  refusal = refusal_of(queue, job(0, 20m, 1)) else panic("it doesn't fit")
  expect "{refusal}"
    == "from 1970-01-01T00:00:00.000Z to 1970-01-01T01:00:00.000Z the worker has "
      + "3600s, of which 3000s is promised, so 1200s more won't fit; "
      + "the earliest deadline is 1970-01-01T01:10:00.000Z"
}
