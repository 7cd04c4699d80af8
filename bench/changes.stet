// Changes jobs in a large backlog, half of which is short, and times that and the calls after it.

import deadlines { ChangeRefusal, Interval, Job, Queue }
import random

const count = 30_000
const calls = 20

fn minute(number: Int) -> Moment { Moment.epoch() + number * 1m }

fn minutes(from: Int, to: Int) -> Interval { Interval { from: minute(from), to: minute(to) } }

fn timed<E>(what: Str, call: fn(Int) fails E) fails E {
  began = Clock.monotonic()
  for number in 0..calls { call(number) }
  mean = (Clock.monotonic() - began) / calls
  Console.print("{what}: {mean} each")
  if mean > 500ms { panic("that has to take well under a second") }
}

fn expect_short(queue: Queue, jobs: Int) {
  if queue.short_jobs().size != jobs { panic("the wrong number of jobs are short") }
}

fn main() {
  // One job is due each minute. They start at random in the first half of that time, which a
  // breakdown then takes. They're submitted latest start first, which is the quickest.
  var rng = random.new(1), jobs = List<Job>(), queue = Queue.new(minute(0))
  for number in 0..count {
    start = minute(rng.below(min(number + 1, count / 2)))
    jobs.push(Job { start, work: 1m, deadline: minute(number + 1) })
  }

  for job in reverse jobs.sorted_by(each => each.start) { _ = queue.submit(job) }

  by_deadline = queue.jobs().map(terms => terms.id)
  _ = queue.add_breakdown(minutes(0, count / 2))
  expect_short(queue, count / 2)

  timed("listing the jobs", _ => if queue.jobs().size != count { panic("a job is missing") })

  too_much = Job { start: minute(count / 2), work: 2m, deadline: minute(count) }
  timed("a refused change", number => {
    queue.change(by_deadline[count / 2 + number], too_much) catch ChangeRefusal(refusal) {
      if refusal.offers.most_work == 1m { return }
    }

    panic("there's only room for the minute that it had")
  })

  timed("changing a short job", number => {
    later = Job { start: minute(0), work: 1m, deadline: minute(count + number + 1) }
    queue.change(by_deadline[number], later)
  })

  expect_short(queue, count / 2 - calls)

  // Each of these minutes goes to a job that was short, and is then lost again.
  timed(
    "a cancellation",
    number => queue.cancel_outages(minutes(count / 4, count / 4 + number + 1)),
  )
  expect_short(queue, count / 2 - 2 * calls)
  timed("a breakdown", number => {
    _ = queue.add_breakdown(minutes(count / 4, count / 4 + number + 1))
  })

  expect_short(queue, count / 2 - calls)
  timed("a removal", number => { _ = queue.remove(by_deadline[count - 1 - number]) })
  expect_short(queue, count / 2 - calls)
}
