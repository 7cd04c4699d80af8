// Defines what it means for promises to fit. Only claims use this module.
//
// On one worker, with interruptions allowed, a set of jobs can all be on time exactly if no
// interval is overloaded: the jobs that must both start and end inside it need no more time than it
// has.

part proofs/demand

import ./calendar { Calendar, uptime_never_falls }
import ./jobs { Promise, Work }
import ./time_set { end_of_time }

// The microseconds that a promise has to have between `from` and `to`.
pub spec fn share(promise: Promise, now: Moment, from: Moment, to: Moment) -> Int {
  if from <= max(promise.start, now) and promise.deadline <= to { promise.left.micros() } else { 0 }
}

pub spec fn demand(promises: [Promise], now: Moment, from: Moment, to: Moment) -> Int {
  claim result >= 0

  promises.sum(promise => share(promise, now, from, to))
}

// No interval from now on is overloaded.
pub spec fn fits(promises: [Promise], calendar: Calendar, now: Moment) -> Bool {
  every from: Moment {
    every to: Moment {
      if now <= from <= to { demand(promises, now, from, to) <= calendar.supply(from, to) }
    }
  }
}

// Every interval that holds the window from `start` to `deadline` has `work` to spare.
pub spec fn has_room(
  promises: [Promise],
  calendar: Calendar,
  now: Moment,
  start: Moment,
  work: Duration,
  deadline: Moment,
) -> Bool {
  every from: Moment {
    every to: Moment {
      if now <= from <= max(start, now) and max(deadline, from) <= to {
        demand(promises, now, from, to) + work.micros() <= calendar.supply(from, to)
      }
    }
  }
}

// Whether no more work at all could be promised in that window.
pub spec fn is_full(
  promises: [Promise],
  calendar: Calendar,
  now: Moment,
  start: Moment,
  deadline: Moment,
) -> Bool {
  not has_room(promises, calendar, now, start, 1us, deadline)
}

// Whether every window that was full at one time is still full at another.
pub spec fn stays_full(
  before: [Promise],
  calendar: Calendar,
  now: Moment,
  after: [Promise],
  later_calendar: Calendar,
  later: Moment,
) -> Bool {
  every start: Moment {
    every deadline: Moment {
      if is_full(before, calendar, now, start, deadline) {
        is_full(after, later_calendar, later, start, deadline)
      }
    }
  }
}

pub spec fn in_deadline_order(promises: [Promise]) -> Bool {
  every i, promise in promises {
    every j in 0..i { promises[j].deadline <= promise.deadline }
  }
}

// Of the moments from now to `start`, the one from which the promises that can't begin sooner would
// end latest, if they ran back to back.
pub spec fn busy_since(
  promises: [Promise],
  calendar: Calendar,
  now: Moment,
  start: Moment,
) -> Moment {
  decreases (start - now).micros()
  claim now <= result <= max(start, now)
  claim every from: Moment {
    if now <= from <= max(start, now) {
      work_ends(promises, calendar, now, from) <= work_ends(promises, calendar, now, result)
    }
  }

  if start <= now { return now }
  sooner = busy_since(promises, calendar, now, start - 1us)
  if work_ends(promises, calendar, now, sooner) > work_ends(promises, calendar, now, start) {
    sooner
  } else {
    start
  }
}

// The uptime at which the promises that can't begin before `from` would end, run back to back.
pub spec fn work_ends(promises: [Promise], calendar: Calendar, now: Moment, from: Moment) -> Int {
  calendar.counted(from) + demand(promises, now, from, end_of_time)
}

// The uptime before which new work that may begin at `start` can't end, if it goes after these.
pub spec fn busy_until(promises: [Promise], calendar: Calendar, now: Moment, start: Moment) -> Int {
  work_ends(promises, calendar, now, busy_since(promises, calendar, now, start))
}

// Whether a promise and those before it fill an interval that holds its window, so that it couldn't
// have more without taking from one of them.
pub spec fn fills_its_window(
  promises: [Promise],
  place: Int,
  calendar: Calendar,
  now: Moment,
) -> Bool {
  0 <= place < promises.size
    and busy_until(promises[..place + 1], calendar, now, promises[place].start)
      >= calendar.counted(promises[place].deadline)
}
