// Finds the work that has to be done by each deadline, however long it's put off.
//
// This is the plan in reverse. It goes back from the last deadline, and gives the time to the job
// with the latest start, which has the least chance of running sooner.

part proofs/postponing

import ./calendar { Calendar, uptime_never_falls }
import ./demand { demand, in_deadline_order, only_prefix_is_due, prefix_is_due, share }
import ./jobs { Promise }
import ./time_set { Interval, end_of_time }

// Of the promises from `place` on that can't begin before `from`, the microseconds that have to be
// done by the deadline of the one before `place`.
pub spec fn brought_forward(
  promises: [Promise],
  place: Int,
  calendar: Calendar,
  now: Moment,
  from: Moment,
) -> Int {
  decreases promises.size - place
  claim result >= 0

  if place <= 0 or place >= promises.size { return 0 }
  waiting = brought_forward(promises, place + 1, calendar, now, from)
    + share(promises[place], now, from, end_of_time)
  max(waiting - calendar.supply(promises[place - 1].deadline, promises[place].deadline), 0)
}

// The microseconds of work that can't begin before `from`, and has to be done by the deadline of
// the last of the first `count` promises.
pub spec fn due_by(
  promises: [Promise],
  count: Int,
  calendar: Calendar,
  now: Moment,
  from: Moment,
) -> Int {
  if count < 0 or count > promises.size { return 0 }
  demand(promises[..count], now, from, end_of_time)
    + brought_forward(promises, count, calendar, now, from)
}

// Whether each part may start when one of the promises does.
pub spec fn are_parts_of(parts: [Promise], promises: [Promise]) -> Bool {
  every part in parts {
    any promise in promises { promise.start == part.start }
  }
}

// Whether these parts are the work that's put off until just before the deadline at `place`.
pub spec fn is_stage(
  parts: [Promise],
  promises: [Promise],
  place: Int,
  calendar: Calendar,
  now: Moment,
) -> Bool {
  0 <= place < promises.size and are_parts_of(parts, promises) and every from: Moment {
    demand(parts, now, from, end_of_time) + brought_forward(promises, place, calendar, now, from)
      == share(promises[place], now, from, end_of_time)
        + brought_forward(promises, place + 1, calendar, now, from)
  }
}

// Returns a stage for each promise: the parts of it, and of later ones, that would run between the
// deadline before and its own. There are at most 2n parts, and it takes O(n log n) time.
pub fn stages(promises: [Promise], calendar: Calendar, now: Moment) -> List<List<Promise>> {
  proved require in_deadline_order(promises), demand(promises, now, now, end_of_time) <= 1 << 60
  claim result.size == promises.size
  claim every place, parts in result { is_stage(parts, promises, place, calendar, now) }

  var found = List.filled(promises.size, List<Promise>()), waiting = Heap<Promise>()
  if promises.is_empty() { return found }

  proof uptime_never_falls(calendar)
  for place in reverse 1..promises.size {
    invariant is_heap(waiting.items(), starts_later) and are_parts_of(waiting.items(), promises)
    invariant every from: Moment {
      demand(waiting.items(), now, from, end_of_time)
        == brought_forward(promises, place, calendar, now, from)
    }

    invariant brought_forward(promises, place, calendar, now, now)
      <= demand(promises[place..], now, now, end_of_time)
    invariant every i in place..promises.size { is_stage(found[i], promises, i, calendar, now) }

    put_off(edit waiting, promises[place], now)
    between = Interval { from: promises[place - 1].deadline, to: promises[place].deadline }
    found[place] = take_latest(edit waiting, calendar.available(between), proof_only(now))
  }

  found[0] = waiting.into_list() + [promises[0]]
  found
}

// Adds to the work that's waiting. Only the start matters, so work that may begin together becomes
// one part where that's easy. It keeps the heap tiny when all the jobs may start now.
fn put_off(edit waiting: Heap<Promise>, promise: Promise, now: Moment) {
  spec all = (old waiting).items()
  proved require is_heap(waiting.items(), starts_later)
  proved require demand(waiting.items(), now, now, end_of_time) + promise.left.micros() <= 1 << 60
  claim is_heap(waiting.items(), starts_later) and are_parts_of(waiting.items(), all + [promise])
  claim every from: Moment {
    demand(waiting.items(), now, from, end_of_time)
      == demand(all, now, from, end_of_time) + share(promise, now, from, end_of_time)
  }

  if waiting.peek() is some(latest) and max(latest.start, now) == max(promise.start, now) {
    prove share(all[0], now, now, end_of_time) <= demand(all, now, now, end_of_time)
    joined = Promise { ..latest, left: latest.left + promise.left }
    waiting.replace_first(joined, starts_later)
    proof one_more_in_any_order(all.without(0), all[0], all, now)
    proof one_more_in_any_order(all.without(0), joined, waiting.items(), now)
  } else {
    waiting.push(promise, starts_later)
  }
}

// Takes out as much work as there's time for, the latest start first.
fn take_latest(
  edit waiting: Heap<Promise>,
  time: Duration,
  now: ProofOnly<Moment>,
) -> List<Promise> {
  proved require time >= 0s, is_heap(waiting.items(), starts_later)
  spec all = (old waiting).items()
  claim is_heap(waiting.items(), starts_later)
  claim are_parts_of(result, all) and are_parts_of(waiting.items(), all)
  claim every from: Moment {
    demand(result, now, from, end_of_time)
        == min(demand(all, now, from, end_of_time), time.micros())
      and demand(result, now, from, end_of_time) + demand(waiting.items(), now, from, end_of_time)
        == demand(all, now, from, end_of_time)
  }

  var parts = List<Promise>(), unused = time
  while unused > 0s {
    decreases waiting.size + if unused > 0s { 1 } else { 0 }
    invariant 0s <= unused <= time and is_heap(waiting.items(), starts_later)
    invariant are_parts_of(parts, all) and are_parts_of(waiting.items(), all)
    invariant every from: Moment {
      (taken, rest) =
        (demand(parts, now, from, end_of_time), demand(waiting.items(), now, from, end_of_time))
      taken + rest == demand(all, now, from, end_of_time)
        and taken <= (time - unused).micros()
        and (rest == 0 or taken == (time - unused).micros())
    }

    latest = waiting.pop(starts_later) else break
    spec popped = waiting.items()
    proof latest_is_in_every_demand(waiting.items(), latest, now)
    part = Promise { ..latest, left: min(latest.left, unused) }
    if part.left < latest.left {
      waiting.push(Promise { ..latest, left: latest.left - part.left }, starts_later)
      proof one_more_in_any_order(
        popped,
        Promise { ..latest, left: latest.left - part.left },
        waiting.items(),
        now,
      )
    }

    if part.left > 0s { parts.push(part) }
    unused -= part.left
  }

  parts
}

fn starts_later(first: Promise, second: Promise) -> Bool { first.start > second.start }
