import deadlines { Interval, Job, JobId, Queue, Slot }
import random
import ./helpers { hour }

// `owed` is the test's own count of the declared work that the job hasn't had yet.
data Booking { job: Job, owed: Duration }

fn is_down(moment: Moment) -> Bool { (moment - hour(0)) % 1h >= 50m }

// A queue with 1000 jobs, most of which took an offer, and an outage in each hour.
fn backlog() -> (Queue, Map<JobId, Booking>) {
  var rng = random.new(7), queue = Queue.new(hour(0)), bookings = Map<JobId, Booking>()
  for count in 1..=48 {
    queue.add_outage(Interval { from: hour(count) - 10m, to: hour(count) })
  }

  for _ in 0..1000 {
    start = hour(0) + rng.below(12 * 3600) * 1s
    var job = Job { start, work: (1 + rng.below(120)) * 1s, deadline: start + rng.below(7200) * 1s }
    id = queue.submit(job) catch refusal {
      job.deadline = refusal.earliest_deadline else panic("time is ample")
      queue.submit(job)
    }

    bookings[id] = Booking { job, owed: job.work }
  }

  (queue, bookings)
}

test "a large backlog is all on time, though a tenth of its jobs never finish" {
  var (queue, bookings) = backlog()
  while queue.now < hour(48) {
    (from, step) = (queue.now, queue.next_step())
    expect queue.advance(step.until) == []
    if step.action is :run(id) {
      edit booking = bookings.get(id) else panic("only accepted jobs are run")
      expect booking.job.start <= from and step.until <= booking.job.deadline
      expect not is_down(from) and step.until <= from.round_down(1h) + 50m
      booking.owed -= step.until - from
      if booking.owed == 0s and Int(id) % 10 != 0 { expect queue.remove(id) }
    }
  }

  expect bookings.size == 1000 and bookings.all((_, booking) => booking.owed == 0s)
}

// Joins the slots that one job has back to back, since a step may end in the middle of a slot.
fn joined(slots: [Slot]) -> List<Slot> {
  var whole = List<Slot>()
  for slot in slots {
    if edit whole.last() is some(last)
        and last.id == slot.id
        and last.interval.to == slot.interval.from {
      last.interval = Interval { from: last.interval.from, to: slot.interval.to }
    } else {
      whole.push(slot)
    }
  }

  whole
}

test "a long plan is what's really run, whether or not finished jobs are removed" {
  var (queue, _) = backlog()
  planned = queue.plan()
  removes_finished = each(true, false)
  var ran = List<Slot>()
  while queue.now < hour(48) {
    (from, step) = (queue.now, queue.next_step())
    to = min(step.until, from + 45s)
    expect queue.advance(to) == []
    if step.action is :run(id) {
      ran.push(Slot { id, interval: Interval { from, to } })
      if removes_finished and queue.work_left(id) == 0s { expect queue.remove(id) }
    }
  }

  expect planned.size > 1000 and joined(planned) == joined(ran)
}
