// Times the queue's calls on a large backlog. The argument is the number of jobs.

import deadlines { Interval, Job, Queue }
import random

data BadUsage {}

BadUsage is Shown {
  fn text(self) -> Text { "give the number of jobs, such as 10000" }
}

fn report(what: Str, began: MonotonicTime, calls: Int) {
  Console.print("  {what}: {(Clock.monotonic() - began) / calls} each")
}

// Offers jobs that would fill the worker's time, and takes the offered deadline if one is refused.
// They start at random in the first `spread` of that time.
fn measure(count: Int, spread: Duration) {
  var rng = random.new(1), queue = Queue.new(Moment.epoch())
  for day in 0..365 {
    from = queue.now + day * 24h + 3h
    queue.add_outage(Interval { from, to: from + 1h })
  }

  var began = Clock.monotonic(), refused = 0
  for _ in 0..count {
    start = queue.now + rng.below(spread.seconds() + 1) * 1s
    deadline = start + rng.below(count * 30) * 1s
    job = Job { start, work: (1 + rng.below(120)) * 1s, deadline }
    _ = queue.submit(job) catch refusal {
      refused += 1
      queue.submit(Job { ..job, deadline: refusal.earliest_deadline else panic("time is ample") })
    }
  }

  report("submit, with {refused} refused", began, count + refused)

  began = Clock.monotonic()
  slots = queue.plan()
  report("plan, of {slots.size} slots", began, 1)

  began = Clock.monotonic()
  for slot in slots {
    while queue.now < slot.interval.to {
      if queue.advance(queue.next_step().until) != [] { panic("a promise was broken") }
    }

    if queue.work_left(slot.id) == 0s { _ = queue.remove(slot.id) }
  }

  if queue.plan() != [] { panic("some work wasn't in the plan") }
  report("running a slot", began, slots.size)
}

fn main() {
  [argument] = Env.args() else fail BadUsage {}
  count = argument.to_int() else fail BadUsage {}
  if count < 1 { fail BadUsage {} }

  Console.print("{count} jobs that may start at once")
  measure(count, 0s)
  Console.print("{count} jobs with different starts")
  measure(count, count * 1m)
}
