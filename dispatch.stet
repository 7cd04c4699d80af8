// Decides what the worker does next.

import ./calendar { Calendar }
import ./jobs { JobId, Promise }
import ./shortages { Shortages }
import ./time_set { end_of_time }

pub type Action =
  | run(JobId)        // Promised work.
  | run_spare(JobId)  // A short job or an overrun, since no promised work can run.
  | idle
  | outage

// What to do from now on. At `until` there's something else to do, unless that's `end_of_time`. Any
// change to the queue ends the step too.
pub data Step { action: Action, until: Moment }

// The job whose promised work is done in this step.
pub spec fn Step.promised_job(self) -> JobId? {
  if @action is :run(id) { id } else { none }
}

// Whether some of the promised work could be done at that moment.
pub spec fn is_ready(promise: Promise, moment: Moment) -> Bool {
  promise.start <= moment and promise.left > 0s
}

// The earlier deadline goes first, and in a tie, the job that was accepted first.
pub spec fn goes_before(first: Promise, second: Promise) -> Bool {
  first.deadline < second.deadline
    or (first.deadline == second.deadline and Int(first.id) < Int(second.id))
}

// Whether the worker is down, or up, for all of the time from `from` up to `to`.
pub spec fn stays(calendar: Calendar, from: Moment, to: Moment, is_down: Bool) -> Bool {
  every moment: Moment {
    if from <= moment < to { calendar.is_down(moment) == is_down }
  }
}

// Whether none of these promises is ready at any time before `until`.
pub spec fn all_wait(promises: [Promise], until: Moment) -> Bool {
  every promise in promises { promise.left == 0s or until <= promise.start }
}

// Returns the position of the most urgent promise that can be worked on.
pub fn first_ready(promises: [Promise], now: Moment) -> Int? {
  claim if result is some(place) {
    0 <= place < promises.size and is_ready(promises[place], now)
  }

  claim every i in 0..(result else promises.size) { not is_ready(promises[i], now) }

  promises.find_where(promise => promise.start <= now and promise.left > 0s)
}

// The promises have to be in order of their deadlines.
pub fn next_step(
  promises: [Promise],
  shortages: Shortages,
  calendar: Calendar,
  now: Moment,
) -> Step {
  claim result.until > now or result.until == end_of_time
  claim stays(calendar, now, result.until, result.action == :outage)
  claim match result.action {
    :run(id) => first_ready(promises, now) is some(place)
      and promises[place].id == id
      and result.until - now <= promises[place].left
      and all_wait(promises[..place], result.until)
    :run_spare(id) => all_wait(promises, result.until)
      and first_ready(promises, now) is none
      and any place, promise in promises {
        promise.id == id
          and promise.start <= now
          and promise.left == 0s
          and every at, other in promises {
            at == place
              or result.until <= takeover(other, at < place, shortages, now + shortages.of(id))
          }
      }
    :idle =>
      first_ready(promises, now) is none and promises.all(promise => result.until <= promise.start)
    :outage => true
  }

  var limit = end_of_time
  if calendar.next_outage(now) is some(outage) {
    if outage.from <= now { return Step { action: :outage, until: outage.to } }
    limit = outage.from
  }

  if first_ready(promises, now) is some(place) {
    promise = promises[place]
    interrupted = next_start(promises[..place], now, limit, each => each.left > 0s)
    return Step { action: :run(promise.id), until: min(interrupted, now + promise.left) }
  }

  if first_short(promises, shortages, now) is some(place) {
    until = next_takeover(promises, place, shortages, now, limit)
    return Step { action: :run_spare(promises[place].id), until }
  }

  if promises.find_where(promise => promise.start <= now) is some(place) {
    owed = next_start(promises, now, limit, each => each.left > 0s or shortages.of(each.id) > 0s)
    until = next_start(promises[..place], now, owed, _ => true)
    return Step { action: :run_spare(promises[place].id), until }
  }

  Step { action: :idle, until: next_start(promises, now, limit, _ => true) }
}

// Returns the position of the most urgent short job that may start.
fn first_short(promises: [Promise], shortages: Shortages, now: Moment) -> Int? {
  if shortages.is_empty() { return none }
  promises.find_where(promise => promise.start <= now and shortages.of(promise.id) > 0s)
}

// Returns when the job at `place` next has to give up spare time, or `limit` if that's sooner.
fn next_takeover(
  promises: [Promise],
  place: Int,
  shortages: Shortages,
  now: Moment,
  limit: Moment,
) -> Moment {
  require 0 <= place < promises.size
  spec ends = now + shortages.of(promises[place].id)
  claim result <= limit and every at, other in promises {
    at == place or result <= takeover(other, at < place, shortages, ends)
  }

  claim result == limit or any at, other in promises {
    at != place and result == takeover(other, at < place, shortages, ends)
  }

  made_good = now + shortages.of(promises[place].id)
  var soonest = limit
  for at, other in promises {
    if at != place {
      soonest = min(soonest, takeover(other, at < place, shortages, made_good))
    }
  }

  soonest
}

// Returns when another job would take spare time from the one that has it. That one is short until
// `made_good`, and then carries on as an overrun, in the same step.
fn takeover(other: Promise, is_earlier: Bool, shortages: Shortages, made_good: Moment) -> Moment {
  if other.left > 0s { return other.start }
  is_short = shortages.of(other.id) > 0s
  if is_short and is_earlier { return other.start }
  if is_short or is_earlier { max(other.start, made_good) } else { end_of_time }
}

// Returns the next moment at which a job that would take over may start, or `limit` if that's
// sooner.
fn next_start(
  promises: [Promise],
  now: Moment,
  limit: Moment,
  takes_over: pure fn(Promise) -> Bool,
) -> Moment {
  claim result <= limit and (result > now or result == limit)
  claim every promise in promises {
    if takes_over(promise) and now < promise.start { result <= promise.start }
  }

  claim result == limit
    or any promise in promises { takes_over(promise) and promise.start == result }

  var soonest = limit
  for promise in promises {
    if now < promise.start < soonest and takes_over(promise) { soonest = promise.start }
  }

  soonest
}
