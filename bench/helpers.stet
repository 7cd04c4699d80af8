// What the benchmarks with short jobs share.

import deadlines { Interval, Job, Queue }
import random

// The number of jobs in a large backlog.
pub const count = 30_000

pub fn minute(number: Int) -> Moment { Moment.epoch() + number * 1m }

pub fn minutes(from: Int, to: Int) -> Interval { Interval { from: minute(from), to: minute(to) } }

// Submits jobs of a minute each, one of which is due in each minute from `first_due` on. They start
// at random in the first `count / 2` minutes.
pub fn submit_backlog(edit queue: Queue, first_due: Int) {
  var rng = random.new(1), jobs = List<Job>()
  for number in 0..count {
    start = minute(rng.below(min(number + 1, count / 2)))
    jobs.push(Job { start, work: 1m, deadline: minute(first_due + number) })
  }

  // Latest start first is the quickest.
  for job in reverse jobs.sorted_by(each => each.start) { _ = queue.submit(job) }
}

// Makes the calls, each with its number, and prints their mean time.
pub fn timed<E>(what: Str, calls: Int, call: fn(Int) fails E) fails E {
  began = Clock.monotonic()
  for number in 0..calls { call(number) }
  mean = (Clock.monotonic() - began) / calls
  Console.print("{what}: {mean} each")
  if mean > 500ms { panic("that has to take well under a second") }
}

pub fn expect_short(queue: Queue, jobs: Int) {
  if queue.short_jobs().size != jobs { panic("the wrong number of jobs are short") }
}
