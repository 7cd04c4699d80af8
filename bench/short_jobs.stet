// Breaks down under a large backlog with no slack, and times the calls that make it good again.

import deadlines { Job, JobId, Queue }
import ./helpers { count, expect_short, minute, minutes, timed }

fn main() {
  // Each job has its own minute. They're submitted last first, which is the quickest.
  var queue = Queue.new(minute(0))
  for number in reverse 0..count {
    _ = queue.submit(Job { start: minute(number), work: 1m, deadline: minute(number + 1) })
  }

  all = minutes(0, count)
  timed("a breakdown that cuts them all", 1, _ => { _ = queue.add_breakdown(all) })
  expect_short(queue, count)

  second_half = minutes(count / 2, count)
  timed("canceling half of it", 1, _ => queue.cancel_outages(second_half))
  expect_short(queue, count / 2)

  timed("removing a promised job", 100, number => { _ = queue.remove(JobId(number + 1)) })
  timed("listing the short jobs", 100, _ => expect_short(queue, count / 2))

  // By now the short jobs are all overdue.
  _ = queue.advance(minute(count / 2))
  timed("removing one when they're overdue", 100, number => {
    _ = queue.remove(JobId(number + 101))
  })

  while queue.now < minute(count - 200) { _ = queue.advance(queue.next_step().until) }
  timed("a step of spare time", 1000, _ => {
    _ = queue.advance(min(queue.next_step().until, queue.now + 1m))
  })

  expect_short(queue, count / 2 - 1000)
}
