// Brings the promises back within the time that's left, after the caller has fallen behind.

import ./calendar { Calendar, Interval, uptime_never_falls }
import ./demand { demand, demand_of_one_more, in_deadline_order }
import ./jobs { JobId, Promise }

// A job is promised this much less work than it was. It's still on time if it doesn't need it.
pub data Shortfall { id: JobId, work: Duration }

// Whether a promise is as it was, apart from a cut that's been reported.
pub spec fn is_accounted_for(before: Promise, after: Promise, shortfalls: [Shortfall]) -> Bool {
  after == Promise { ..before, left: after.left }
    and after.left <= before.left
    and (after.left == before.left
      or shortfalls.has(Shortfall { id: before.id, work: before.left - after.left }))
}

// Cuts each promise down to what fits before its deadline, after those that come before it.
//
// Lost time only adds to the load on intervals that begin now, so no others need to be checked.
pub fn trim(edit promises: List<Promise>, calendar: Calendar, now: Moment) -> List<Shortfall> {
  proved require in_deadline_order(promises)
  claim promises.size == old promises.size
  claim every i, before in old promises { is_accounted_for(before, promises[i], result) }
  claim every to: Moment {
    if now <= to { demand(promises, now, now, to) <= calendar.supply(now, to) }
  }

  proof uptime_never_falls(calendar)
  var shortfalls = List<Shortfall>(), kept = 0s
  for done in 0..promises.size {
    invariant every to: Moment {
      if now <= to {
        demand(promises[..done], now, now, to) <= min(kept.micros(), calendar.supply(now, to))
      }
    }

    invariant 0
      <= kept.micros()
      <= if done == 0 { 0 } else { calendar.supply(now, max(promises[done - 1].deadline, now)) }

    edit promise = promises[done]
    room = calendar.available(Interval { from: now, to: max(promise.deadline, now) }) - kept
    if promise.left > room {
      shortfalls.push(Shortfall { id: promise.id, work: promise.left - room })
      promise.left = room
    }

    kept += promise.left
  }

  shortfalls
}
