// Brings the promises back within the time that's left, after the caller has fallen behind.

import ./calendar { Calendar, Interval }
import ./jobs { JobId, Promise }

// A job is promised this much less work than it was. It's still on time if it doesn't need it.
pub data Shortfall { id: JobId, work: Duration }

// Cuts each promise down to what fits before its deadline, after those that come before it. The
// promises have to be in order of their deadlines.
//
// Lost time only adds to the load on intervals that begin now, so no others need to be checked.
pub fn trim(edit promises: List<Promise>, calendar: Calendar, now: Moment) -> List<Shortfall> {
  var shortfalls = List<Shortfall>(), kept = 0s
  for edit promise in promises {
    room = calendar.available(Interval { from: now, to: max(promise.deadline, now) }) - kept
    if promise.left > room {
      shortfalls.push(Shortfall { id: promise.id, work: promise.left - room })
      promise.left = room
    }

    kept += promise.left
  }

  shortfalls
}
