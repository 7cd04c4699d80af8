import deadlines { ClockWentBack, JobId, Queue, Step, end_of_time }
import ./helpers { hour, job }

test "an empty queue is idle for good" {
  expect Queue.new(hour(0)).next_step() == Step { action: :idle, until: end_of_time }
}

test "a job waits for its start" {
  var queue = Queue.new(hour(0))
  id = queue.submit(job(2, 1h, 9))
  expect queue.next_step() == Step { action: :idle, until: hour(2) }
  expect queue.advance(hour(2)) == []
  expect queue.next_step() == Step { action: :run(id), until: hour(3) }
}

test "a more urgent job interrupts, and the other then resumes" {
  var queue = Queue.new(hour(0))
  long = queue.submit(job(0, 5h, 10))
  urgent = queue.submit(job(2, 1h, 4))
  expect queue.next_step() == Step { action: :run(long), until: hour(2) }
  expect queue.advance(hour(2)) == []
  expect queue.next_step() == Step { action: :run(urgent), until: hour(3) }
  expect queue.advance(hour(3)) == []
  expect queue.remove(urgent)
  expect queue.next_step() == Step { action: :run(long), until: hour(6) }
  expect queue.work_left(long) == 3h
}

test "of two jobs with one deadline, the one that was accepted first goes first" {
  var queue = Queue.new(hour(0))
  first = queue.submit(job(0, 2h, 9))
  _ = queue.submit(job(each(0, 1), 1h, 9))
  expect queue.next_step() == Step { action: :run(first), until: hour(2) }
}

test "finishing early frees the rest of a job's time" {
  var queue = Queue.new(hour(0))
  id = queue.submit(job(0, 4h, 4))
  expect queue.advance(hour(1)) == []
  expect queue.earliest_deadline(hour(1), 1h) == hour(5)
  expect queue.remove(id)
  expect queue.earliest_deadline(hour(1), 1h) == hour(2)
  expect not queue.remove(id) and queue.work_left(id) is none
  expect queue.submit(job(1, 1h, 2)) == JobId(2)
}

test "an old id finds nothing, though the queue has stood empty since" {
  var queue = Queue.new(hour(0))
  gone = queue.submit(job(0, 1h, 1))
  expect queue.remove(gone)
  expect queue.advance(hour(each(0, 5))) == []
  id = queue.submit(job(5, 1h, 9))
  expect id == JobId(2)
  expect not queue.remove(gone) and queue.work_left(id) == 1h
}

test "an overrun yields to promised work, however much slack that has" {
  var queue = Queue.new(hour(0))
  runaway = queue.submit(job(0, 1h, 2))
  relaxed = queue.submit(job(3, 1h, 99))
  expect queue.advance(hour(1)) == []
  expect queue.work_left(runaway) == 0s
  expect queue.next_step() == Step { action: :run_spare(runaway), until: hour(3) }
  expect queue.advance(hour(3)) == []
  expect queue.next_step() == Step { action: :run(relaxed), until: hour(4) }
}

test "an overrun holds no time against new jobs" {
  var queue = Queue.new(hour(0))
  _ = queue.submit(job(0, 1h, 9))
  expect queue.advance(hour(1)) == []
  id = queue.submit(job(1, 8h, 9))
  expect queue.next_step() == Step { action: :run(id), until: hour(9) }
}

test "the clock can't go back" {
  var queue = Queue.new(hour(3))
  expect queue.advance(hour(2)) fails ClockWentBack { by: 1h }
  expect queue.now == hour(3)
}

test "the clock's failure reads as a sentence" {
  expect "{ClockWentBack { by: 5ms }}" == "the clock went back by 5ms"
}
