// Defines which job runs at each moment, if all take their declared work and nothing changes. Only
// claims use this module.
//
// It goes a microsecond at a time, so it doesn't depend on where a step or a slot ends.

part proofs/schedule

import ./calendar { Calendar }
import ./dispatch { is_ready }
import ./jobs { JobId, Promise }

// The job whose promised work is done in the microsecond that begins now.
pub spec fn turn(promises: [Promise], calendar: Calendar, now: Moment) -> JobId? {
  if calendar.is_down(now) { return none }
  promises.first_where(promise => is_ready(promise, now))?.id
}

// What's left of a promise once the worker has spent some time on that job, or on none.
pub spec fn worked(promise: Promise, id: JobId?, time: Duration) -> Promise {
  Promise { ..promise, left: max(promise.left - if id == promise.id { time } else { 0s }, 0s) }
}

pub spec fn all_worked(promises: [Promise], id: JobId?, time: Duration) -> [Promise] {
  promises.map(promise => worked(promise, id, time))
}

// The job whose promised work is done in the microsecond that begins at `moment`.
pub spec fn runs_at(
  promises: [Promise],
  calendar: Calendar,
  now: Moment,
  moment: Moment,
) -> JobId? {
  decreases (moment - now).micros()

  id = turn(promises, calendar, now)
  if moment <= now {
    id
  } else {
    runs_at(all_worked(promises, id, 1us), calendar, now + 1us, moment)
  }
}
