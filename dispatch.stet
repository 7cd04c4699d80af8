// Decides what the worker does next.

import ./calendar { Calendar, end_of_time }
import ./jobs { JobId, Promise }

pub type Action =
  | run(JobId)        // Promised work.
  | run_spare(JobId)  // A job that has had all it was promised, since nothing else can run.
  | idle
  | outage

// What to do from now on. It holds until `until`, or until you change the queue.
pub data Step { action: Action, until: Moment }

// Returns the position of the most urgent promise that can be worked on.
pub fn first_ready(promises: [Promise], now: Moment) -> Int? {
  promises.find_where(promise => promise.start <= now and promise.left > 0s)
}

// The promises have to be in order of their deadlines.
pub fn next_step(promises: [Promise], calendar: Calendar, now: Moment) -> Step {
  var limit = end_of_time
  if calendar.next_outage(now) is some(outage) {
    if outage.from <= now { return Step { action: :outage, until: outage.to } }
    limit = outage.from
  }

  if first_ready(promises, now) is some(place) {
    promise = promises[place]
    interrupted = next_start(promises[..place], now, limit)
    return Step { action: :run(promise.id), until: min(interrupted, now + promise.left) }
  }

  action: Action = match promises.first_where(promise => promise.start <= now) {
    some(promise) => :run_spare(promise.id)
    none => :idle
  }

  Step { action, until: next_start(promises, now, limit) }
}

// Returns the next moment at which one of these jobs may start, or `limit` if that's sooner.
fn next_start(promises: [Promise], now: Moment, limit: Moment) -> Moment {
  var soonest = limit
  for promise in promises {
    if now < promise.start < soonest { soonest = promise.start }
  }

  soonest
}
