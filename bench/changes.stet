// Changes jobs in a large backlog, half of which is short, and times that and the calls after it.

import deadlines { ChangeRefusal, Job, Queue }
import ./helpers { count, expect_short, minute, minutes, submit_backlog, timed }

const calls = 20

fn main() {
  // The jobs have no slack, and a breakdown takes the first half of their time.
  var queue = Queue.new(minute(0))
  submit_backlog(edit queue, first_due: 1)
  by_deadline = queue.jobs().map(terms => terms.id)
  _ = queue.add_breakdown(minutes(0, count / 2))
  expect_short(queue, count / 2)

  timed("listing the jobs", calls, _ => if queue.jobs().size != count { panic("a job is missing") })

  too_much = Job { start: minute(count / 2), work: 2m, deadline: minute(count) }
  timed("a refused change", calls, number => {
    queue.change(by_deadline[count / 2 + number], too_much) catch ChangeRefusal(refusal) {
      if refusal.offers.most_work == 1m { return }
    }

    panic("there's only room for the minute that it had")
  })

  timed("changing a short job", calls, number => {
    later = Job { start: minute(0), work: 1m, deadline: minute(count + number + 1) }
    queue.change(by_deadline[number], later)
  })

  expect_short(queue, count / 2 - calls)

  // Each of these minutes goes to a job that was short, and is then lost again.
  timed(
    "a cancellation",
    calls,
    number => queue.cancel_outages(minutes(count / 4, count / 4 + number + 1)),
  )
  expect_short(queue, count / 2 - 2 * calls)
  timed("a breakdown", calls, number => {
    _ = queue.add_breakdown(minutes(count / 4, count / 4 + number + 1))
  })

  expect_short(queue, count / 2 - calls)
  timed("a removal", calls, number => { _ = queue.remove(by_deadline[count - 1 - number]) })
  expect_short(queue, count / 2 - calls)
}
