// Asks for the plan again and again, as a status page would, with a year of hourly outages ahead.

import deadlines { Interval, Job, Queue, Slot }

fn main() {
  var queue = Queue.new(Moment.epoch())
  for hour in 1..=365 * 24 {
    to = queue.now + hour * 1h
    queue.add_outage(Interval { from: to - 10m, to })
  }

  window = Interval { from: queue.now + 365 * 24h, to: queue.now + 365 * 24h + 1h }
  id = queue.submit(Job { start: window.from, work: 1h, deadline: window.to })
  for _ in 0..1000 {
    if queue.plan() != [Slot { id, interval: window }] { panic("the plan is wrong") }
  }
}
