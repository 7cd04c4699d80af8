// Fits the promises to the time that there is, after some has been lost or freed.
//
// `cut_for_lateness` and `cut_for_breakdown` move work from the promises to the shortages, and
// return the cuts. `give_back` moves it the other way.

part proofs/giving_back, proofs/recovery

import ./calendar { Calendar, supply_is_at_most, uptime_never_falls }
import ./demand {
  busy_never_falls, busy_since, busy_until, busy_with_one_more, demand, demand_is_at_most,
  demand_of_one_more, done_when_due, fills_its_window, fits, full_when_busy, has_room,
  idle_without_work, in_deadline_order, is_full, only_prefix_is_due, overdue_are_full,
  prefix_is_due, stays_full, with_extra_work, work_ends,
}
import ./jobs { JobId, Promise, Work }
import ./load { Load }
import ./postponing
import ./shortages { Shortages }
import ./time_set { Interval, end_of_time }

// Work that was cut from a job's promise. The job is still on time if it doesn't need it.
pub data Shortfall { id: JobId, work: Duration }

// Whether a promise is as it was, apart from a cut that's been reported.
pub spec fn is_accounted_for(before: Promise, after: Promise, shortfalls: [Shortfall]) -> Bool {
  after == Promise { ..before, left: after.left }
    and after.left <= before.left
    and (after.left == before.left
      or shortfalls.has(Shortfall { id: before.id, work: before.left - after.left }))
}

// Whether each of these shortfalls is for a different job, which did lose that much.
pub spec fn are_real(shortfalls: [Shortfall], before: [Promise], after: [Promise]) -> Bool {
  before.size == after.size and every at, shortfall in shortfalls {
    shortfall.work > 0s
      and (every earlier in 0..at { shortfalls[earlier].id != shortfall.id })
      and any i, promise in before {
        promise.id == shortfall.id and shortfall.work == promise.left - after[i].left
      }
  }
}

// Whether the shortfalls are the cuts, all of them and nothing else.
pub spec fn are_reported(shortfalls: [Shortfall], before: [Promise], after: [Promise]) -> Bool {
  are_real(shortfalls, before, after)
    and (every i, promise in before {
      after[i].left >= promise.left
        or shortfalls.has(Shortfall { id: promise.id, work: promise.left - after[i].left })
    })
    and total_cut(shortfalls) == total_left(before) - total_left(after)
}

// Whether a promise and those before it take all the time from now to its deadline.
pub spec fn fills_from_now_to_deadline(
  promises: [Promise],
  place: Int,
  calendar: Calendar,
  now: Moment,
) -> Bool {
  0 <= place < promises.size
    and total_left(promises[..place + 1])
      == calendar.supply(now, max(promises[place].deadline, now))
}

pub spec fn total_left(promises: [Promise]) -> Int {
  promises.sum(promise => promise.left.micros())
}

pub spec fn total_cut(shortfalls: [Shortfall]) -> Int {
  shortfalls.sum(shortfall => shortfall.work.micros())
}

// Whether some interval was overloaded by all that was cut, so that no smaller cut could have done,
// however it was shared out.
pub spec fn is_least(
  shortfalls: [Shortfall],
  before: [Promise],
  calendar: Calendar,
  now: Moment,
) -> Bool {
  any to: Moment {
    now <= to and total_cut(shortfalls) <= demand(before, now, now, to) - calendar.supply(now, to)
  }
}

// The microseconds of its declared work that a job hasn't had, whether or not they're promised.
pub spec fn outstanding_work(promise: Promise, shortages: Shortages) -> Int {
  promise.left.micros() + shortages.of(promise.id).micros()
}

// Whether each job is listed once, and its work adds up to no more than all of time.
pub spec fn are_well_formed(promises: [Promise], shortages: Shortages) -> Bool {
  every i, promise in promises {
    outstanding_work(promise, shortages) <= 1 << 60
      and every j in 0..i { promises[j].id != promise.id }
  }
}

// Whether each job is short by as much more as it's promised less, and no other id is touched.
pub spec fn only_moves_work(
  before: [Promise],
  short_before: Shortages,
  after: [Promise],
  short_after: Shortages,
) -> Bool {
  before.size == after.size
    and (every i, promise in before {
      outstanding_work(after[i], short_after) == outstanding_work(promise, short_before)
    })
    and every id: JobId {
      short_after.of(id) == short_before.of(id) or after.any(promise => promise.id == id)
    }
}

// Whether these are the same jobs, whatever they're promised.
pub spec fn are_same_jobs(before: [Promise], after: [Promise]) -> Bool {
  before.size == after.size
    and every i, promise in before { after[i] == Promise { ..promise, left: after[i].left } }
}

// Whether these are the same jobs, and none is promised more than it was.
pub spec fn is_cut_from(after: [Promise], before: [Promise]) -> Bool {
  are_same_jobs(before, after) and every i, promise in before { after[i].left <= promise.left }
}

// Whether no job is short while more of its work would fit beside all that's promised.
pub spec fn short_only_when_full(
  promises: [Promise],
  shortages: Shortages,
  calendar: Calendar,
  now: Moment,
) -> Bool {
  every promise in promises {
    shortages.of(promise.id) == 0s
      or is_full(promises, calendar, now, promise.start, promise.deadline)
  }
}

// Whether a job's window is full even without what the jobs after it were given back, so that none
// of them was given time that it could have had.
pub spec fn had_its_turn(
  before: [Promise],
  after: [Promise],
  place: Int,
  calendar: Calendar,
  now: Moment,
) -> Bool {
  0 <= place < after.size
    and before.size == after.size
    and is_full(
      after[..place + 1] + before[place + 1..],
      calendar,
      now,
      after[place].start,
      after[place].deadline,
    )
}

// Whether work was given back in order of deadline, and then of acceptance.
pub spec fn are_given_in_order(
  before: [Promise],
  after: [Promise],
  shortages: Shortages,
  calendar: Calendar,
  now: Moment,
) -> Bool {
  every place, promise in after {
    shortages.of(promise.id) == 0s or had_its_turn(before, after, place, calendar, now)
  }
}

// Cuts each promise down to what fits before its deadline, after those that come before it.
//
// Lost time only adds to the load on intervals that begin now, so no others need to be checked.
// That makes it O(n), which matters since nearly every advance by a real clock is a little late.
pub fn cut_for_lateness(
  edit promises: List<Promise>,
  edit shortages: Shortages,
  calendar: Calendar,
  now: Moment,
) -> List<Shortfall> {
  proved require in_deadline_order(promises), are_well_formed(promises, shortages)
  claim only_moves_work(old promises, old shortages, promises, shortages)
  claim promises.size == old promises.size
  claim every i, before in old promises { is_accounted_for(before, promises[i], result) }
  claim are_real(result, old promises, promises)
  claim is_least(result, old promises, calendar, now)
  claim every i, before in old promises {
    promises[i].left == before.left or fills_from_now_to_deadline(promises, i, calendar, now)
  }

  claim every to: Moment {
    if now <= to { demand(promises, now, now, to) <= calendar.supply(now, to) }
  }

  proof uptime_never_falls(calendar)
  var shortfalls = List<Shortfall>(), kept = 0s
  spec var tightest = now
  for done in 0..promises.size {
    invariant every to: Moment {
      if now <= to {
        demand(promises[..done], now, now, to) <= min(kept.micros(), calendar.supply(now, to))
      }
    }

    invariant 0
      <= kept.micros()
      <= if done == 0 { 0 } else { calendar.supply(now, max(promises[done - 1].deadline, now)) }

    invariant kept.micros() == total_left(promises[..done])
    invariant kept.micros() + total_cut(shortfalls) == total_left((old promises)[..done])
    invariant now <= tightest
      and total_cut(shortfalls)
        <= demand(old promises, now, now, tightest) - calendar.supply(now, tightest)
    invariant are_real(shortfalls, (old promises)[..done], promises[..done])
    invariant every i in 0..done {
      promises[i].left == (old promises)[i].left
        or fills_from_now_to_deadline(promises, i, calendar, now)
    }

    edit promise = promises[done]
    room = calendar.available(Interval { from: now, to: max(promise.deadline, now) }) - kept
    if promise.left > room {
      shortfalls.push(Shortfall { id: promise.id, work: promise.left - room })
      promise.left = room
      spec tightest = max(promise.deadline, now)
      proof prefix_is_due(old promises, done + 1, now, now, tightest)
      prove demand((old promises)[..done + 1], now, now, end_of_time)
        == total_left((old promises)[..done + 1])
    }

    kept += promise.left
  }

  // Doing this inside the loop would slow every pass, even one that cuts nothing.
  record(edit shortages, shortfalls)
  prove every i, before in old promises {
    shortages.of(before.id) == (old shortages).of(before.id) + (before.left - promises[i].left)
  } by {
    cases promises[i].left == before.left
  }

  shortfalls
}

// Makes each job that was cut short by that much more.
fn record(edit shortages: Shortages, shortfalls: [Shortfall]) {
  proved require every at, shortfall in shortfalls {
    shortfall.work > 0s and every earlier in 0..at { shortfalls[earlier].id != shortfall.id }
  }

  claim every shortfall in shortfalls {
    shortages.of(shortfall.id) == (old shortages).of(shortfall.id) + shortfall.work
  }

  claim every id: JobId {
    shortages.of(id) == (old shortages).of(id) or shortfalls.any(shortfall => shortfall.id == id)
  }

  for done, shortfall in shortfalls {
    invariant every id: JobId {
      shortages.of(id) == (old shortages).of(id) or shortfalls[..done].any(each => each.id == id)
    }

    shortages.add(shortfall.id, shortfall.work)
  }
}

// Lets each job in turn keep as much of its promise as fits beside those before it.
//
// A breakdown may be ahead, and so overload an interval that begins at any job's start. Checking
// all of those takes O(n log n) time.
pub fn cut_for_breakdown(
  edit promises: List<Promise>,
  edit shortages: Shortages,
  calendar: Calendar,
  now: Moment,
) -> List<Shortfall> {
  proved require in_deadline_order(promises), are_well_formed(promises, shortages)
  claim only_moves_work(old promises, old shortages, promises, shortages)
  claim is_cut_from(promises, old promises) and fits(promises, calendar, now)
  claim every i, before in old promises {
    promises[i].left == before.left or fills_its_window(promises, i, calendar, now)
  }

  claim are_reported(result, old promises, promises)

  var shortfalls = List<Shortfall>(), kept = Load.new(promises, calendar, now)
  proof uptime_never_falls(calendar)
  for done in 0..promises.size {
    invariant kept.added == promises[..done] and fits(promises[..done], calendar, now)

    // A job that was cut has all that fits beside those before it.
    invariant every i in 0..done {
      promises[i].left == (old promises)[i].left or fills_its_window(promises, i, calendar, now)
    }

    spec before = promises
    spec reported = shortfalls
    promise = promises[done]
    left = min(promise.left, kept.room(promise.start, promise.deadline))
    if left < promise.left {
      shortfalls.push(Shortfall { id: promise.id, work: promise.left - left })
      shortages.add(promise.id, promise.left - left)
    }

    promises[done].left = left
    proof fits_with_one_more(promises, done, calendar, now)
    proof one_more_reported(reported, shortfalls, old promises, before, promises, done)
    kept.add(promises[done])
  }

  shortfalls
}

// Promises each short job in turn as much more of its work as fits beside all the promises,
// including those that are due after it. It takes O(n log n) time.
//
// The later promises are put off for as long as they can be. The load then holds just the work that
// has to be done by a job's deadline, so any room that it leaves can be given away.
pub fn give_back(
  edit promises: List<Promise>,
  edit shortages: Shortages,
  calendar: Calendar,
  now: Moment,
) {
  proved require in_deadline_order(promises), fits(promises, calendar, now)
  proved require are_well_formed(promises, shortages)
  claim only_moves_work(old promises, old shortages, promises, shortages)
  claim is_cut_from(old promises, promises) and fits(promises, calendar, now)
  claim short_only_when_full(promises, shortages, calendar, now)
  claim are_given_in_order(old promises, promises, shortages, calendar, now)
  claim every id: JobId { shortages.of(id) <= (old shortages).of(id) }

  // An overdue job has no time left in its window, so there's nothing to give it.
  proof overdue_are_full(promises, calendar, now)
  if not is_any_short_in_time(promises, shortages, now) { return }

  stages = postponing.stages(promises, calendar, now)
  var due = Load.new(promises, calendar, now)
  for done, parts in stages {
    // No promise has shrunk, and they all still fit, even those that are yet to be looked at.
    invariant is_cut_from(old promises, promises) and fits(promises, calendar, now)
    invariant is_due_load(due.added, promises, done, calendar, now)
    invariant every i, before in old promises {
      outstanding_work(promises[i], shortages) == outstanding_work(before, old shortages)
        and (i < done or promises[i] == before)
    }

    invariant every i in 0..done {
      shortages.of(promises[i].id) == 0s
        or (is_full(promises, calendar, now, promises[i].start, promises[i].deadline)
          and had_its_turn(old promises, promises, i, calendar, now))
    }

    proof load_with_next_stage(due.added, parts, old promises, promises, done, calendar, now)
    due.add_all(parts)
    proof room_is_exact(due.added, promises, done, calendar, now)
    promise = promises[done]
    short_by = shortages.of(promise.id)
    if short_by == 0s { continue }

    spec before = promises
    more = min(short_by, due.room(promise.start, promise.deadline))
    if more > 0s {
      promises[done].left += more
      proof after_giving(due.added, before, promises, done, more, calendar, now)
      shortages.make_good(promise.id, more)
      due.add(Promise { ..promise, left: more })
    }

    proof one_more_turn(old promises, before, promises, done, calendar, now)
  }
}

// Whether any job is short whose deadline is still to come. No other can be promised anything.
fn is_any_short_in_time(promises: [Promise], shortages: Shortages, now: Moment) -> Bool {
  not shortages.is_empty()
    and promises.any(promise => now < promise.deadline and shortages.of(promise.id) > 0s)
}
