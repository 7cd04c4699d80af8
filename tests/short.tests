import deadlines { Queue, Shortfall, Step, end_of_time }
import ./helpers { hour, job }

test "a job is short by all its cuts, until it's removed" {
  var queue = Queue.new(hour(0))
  _ = queue.submit(job(0, 1h, 1))
  long = queue.submit(job(0, 2h, 4))
  _ = queue.submit(job(2, 1h, 3))
  expect queue.short_jobs() == []
  expect queue.advance(hour(1) + 5m) == [Shortfall { id: long, work: 5m }]
  expect queue.advance(hour(2)) == []
  expect queue.advance(hour(3) + 10m) == [Shortfall { id: long, work: 10m }]
  expect queue.short_jobs() == [Shortfall { id: long, work: 15m }]
  expect queue.remove(long)
  expect queue.short_jobs() == []
}

test "spare time counts against what a job is short by, and it's then an ordinary overrun" {
  var queue = Queue.new(hour(0))
  id = queue.submit(job(1, 1h, 2))
  expect queue.advance(hour(2)) == [Shortfall { id, work: 1h }]
  expect queue.advance(hour(2) + 20m) == []
  expect queue.short_jobs() == [Shortfall { id, work: 40m }]
  expect queue.next_step() == Step { action: :run_spare(id), until: end_of_time }
  expect queue.advance(hour(each(3, 4))) == []
  expect queue.short_jobs() == []
}

test "time past the end of a spare step makes nothing good" {
  var queue = Queue.new(hour(0))
  id = queue.submit(job(1, 2h, 3))
  _ = queue.submit(job(4, 1h, 9))
  expect queue.advance(hour(3)) == [Shortfall { id, work: 2h }]
  expect queue.advance(hour(6)) == []
  expect queue.short_jobs() == [Shortfall { id, work: 1h }]
}
