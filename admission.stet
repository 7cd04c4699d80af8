// Decides whether more work fits beside the promises that have been made.
//
// On one worker, with interruptions allowed, a set of jobs can all be on time exactly if no
// interval is overloaded: the jobs that must both start and end inside it need no more time than it
// has.

import ./calendar { Calendar, Interval }
import ./jobs { Promise, Work }
import ./peaks { Peaks }

// An interval in which `promised + requested` is more than `available`.
pub data Overload {
  interval: Interval,
  promised: Duration,   // To the accepted jobs that can't run outside the interval.
  requested: Duration,  // By the job or the outage that was refused.
  available: Duration,  // The interval's length, less its outages.
}

pub Overload is Shown {
  fn text(self) -> Text {
    "from {@interval.from} to {@interval.to} the worker has {@available}, "
      + "of which {@promised} is promised, so {@requested} more won't fit"
  }
}

// What holds new work back the longest. Between `from` and `to` there's too little time for it, and
// it can't end until the uptime has reached `finish`.
pub data Bottleneck { from: Moment, to: Moment, finish: Int }

// Finds the bottleneck for new work that may begin at `start`. The promises have to be in order of
// their deadlines. It takes O(n log n) time.
//
// Only an interval that begins by `start` can hold the new work. So for each moment at which one
// might begin, we keep the uptime at which its promises would end if they ran back to back, and add
// the promises one deadline at a time. If the new work doesn't fit between the latest of those ends
// and that deadline, it has to come after all the promises so far.
pub fn find_bottleneck(
  promises: [Promise],
  calendar: Calendar,
  now: Moment,
  start: Moment,
  work: Work,
) -> Bottleneck {
  require now <= start

  beginnings = possible_beginnings(promises, now, start)
  var ends = Peaks.new(beginnings.map(moment => Int(calendar.uptime(moment))))
  var worst = Bottleneck { from: start, to: start, finish: calendar.uptime(start) + work.micros() }
  for promise in promises {
    begun = beginnings.partition_point(moment => moment <= max(promise.start, now))
    ends.raise_through(begun - 1, promise.left.micros())

    latest = ends.highest()
    finish = latest.height + work.micros()
    if finish > calendar.uptime(promise.deadline) and finish > worst.finish {
      worst = Bottleneck {
        from: beginnings[latest.index],
        to: max(promise.deadline, start),
        finish,
      }
    }
  }

  worst
}

// An interval that begins at any other moment can be shortened without losing any of its work.
fn possible_beginnings(promises: [Promise], now: Moment, start: Moment) -> List<Moment> {
  var moments: List<Moment> = [now, start]
  for promise in promises {
    if now < promise.start < start { moments.push(promise.start) }
  }

  moments.sort()
  moments.dedup()
  moments
}

// Returns the overload that the work would cause if it had to end by `deadline`, if there is one.
pub fn Bottleneck.overload(
  self,
  promises: [Promise],
  calendar: Calendar,
  now: Moment,
  work: Work,
  deadline: Moment,
) -> Overload? {
  if calendar.uptime(deadline) >= @finish { return none }

  interval = Interval { from: @from, to: max(@to, deadline) }
  var promised = 0s
  for promise in promises {
    if interval.from <= max(promise.start, now) and promise.deadline <= interval.to {
      promised += promise.left
    }
  }

  Overload { interval, promised, requested: work, available: calendar.available(interval) }
}
