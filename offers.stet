// What the queue could promise a job in place of the terms that were asked for.

import ./calendar { Calendar }
import ./demand {
  fits, has_room, in_deadline_order, prefix_is_due, room_when_all_due, room_with_one_more,
}
import ./jobs { Promise, Work }
import ./load { Load }
import ./time_set { end_of_time }

pub data Offers {
  earliest_deadline: Moment?,  // With the same start and work. It's none if no deadline would do.
  most_work: Duration,         // With the same start and deadline. It's 0s if no work would fit.
}

pub Offers is Shown {
  fn text(self) -> Text {
    match @earliest_deadline {
      some(deadline) => "the earliest deadline is {deadline}, and the most work is {@most_work}"
      none => "no deadline would do, and the most work is {@most_work}"
    }
  }
}

// Returns the most work that fits beside the promises in the window of the one that's wanted. It
// takes O(n log n) time.
pub fn most_work(
  promises: [Promise],
  calendar: Calendar,
  now: Moment,
  wanted: Promise,
) -> Duration {
  proved require in_deadline_order(promises), fits(promises, calendar, now)
  claim result >= 0s and every work: Work {
    has_room(promises, calendar, now, wanted.start, work, wanted.deadline) == (work <= result)
  }

  var due = Load.new(promises + [wanted], calendar, now)
  var most = due.room(wanted.start, wanted.deadline)
  proof room_when_all_due(promises[..0], calendar, now, wanted.start, wanted.deadline)
  for done, promise in promises {
    invariant due.added == promises[..done] and most >= 0s

    // It's the right answer for the promises so far.
    invariant every work: Work {
      has_room(promises[..done], calendar, now, wanted.start, work, wanted.deadline)
        == (work <= most)
    }

    proof prefix_is_due(promises, done + 1, now, now, end_of_time)
    proof room_with_one_more(promises, done, calendar, now, wanted.start, wanted.deadline)
    due.add(promise)
    most = min(most, due.room(wanted.start, max(promise.deadline, wanted.deadline)))
  }

  most
}
