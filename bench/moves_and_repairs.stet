// Moves outages and ends breakdowns in a large backlog, half of which is short, with a year of
// hourly outages after it.

import deadlines { Interval, Queue, end_of_time }
import ./helpers { count, expect_short, minute, minutes, submit_backlog, timed }

const calls = 20
const last_due = count / 2 + count

fn main() {
  var queue = Queue.new(minute(0))
  for hour in 1..=365 * 24 {
    queue.add_outage(minutes(last_due + hour * 60 - 10, last_due + hour * 60))
  }

  // The jobs start at random in a long outage, and one is due each minute after it. A breakdown
  // then takes half of that time.
  queue.add_outage(minutes(0, count / 2))
  submit_backlog(edit queue, first_due: count / 2 + 1)
  _ = queue.add_breakdown(minutes(count / 2, count))
  expect_short(queue, count / 2)

  // The promises that are left have no slack.
  timed("a refused move", calls, number => {
    new_time = minutes(last_due - 2, last_due)
    queue.move_outage(minutes(number, number + 1), new_time) catch _ { return }
    panic("it frees one minute, and takes two")
  })

  expect_short(queue, count / 2)
  timed("a move that frees a minute", calls, number => {
    from = count / 4 + number
    queue.move_outage(minutes(from, from + 2), minutes(from + 1, from + 2))
  })

  expect_short(queue, count / 2 - calls)

  timed("a move that gives everything back", calls, _ => {
    var moved = copy queue
    moved.move_outage(minutes(0, count), minutes(last_due, last_due + count))
    expect_short(moved, 0)
  })

  timed("ending a minute of a breakdown", calls, number => {
    from = count / 2 + 2 * number
    queue.end_breakdowns(minutes(from, from + 1))
  })

  expect_short(queue, count / 2 - 2 * calls)

  // This one covers all the hourly outages.
  _ = queue.add_breakdown(Interval { from: minute(last_due), to: end_of_time })
  timed("ending every breakdown", calls, _ => {
    var repaired = copy queue
    repaired.end_breakdowns(Interval { from: minute(0), to: end_of_time })
    expect_short(repaired, 0)
  })
}
