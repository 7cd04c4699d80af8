part of demand

pub proof fn demand_of_one_more(promises: [Promise], done: Int, now: Moment) {
  require 0 <= done < promises.size
  claim every from: Moment {
    every to: Moment {
      demand(promises[..done + 1], now, from, to)
        == demand(promises[..done], now, from, to) + share(promises[done], now, from, to)
    }
  }
}

// Compares two intervals' demands, promise by promise.
pub proof fn demand_is_at_most(
  promises: [Promise],
  now: Moment,
  from: Moment,
  to: Moment,
  other_from: Moment,
  other_to: Moment,
) {
  require every promise in promises {
    share(promise, now, from, to) <= share(promise, now, other_from, other_to)
  }

  claim demand(promises, now, from, to) <= demand(promises, now, other_from, other_to)
}

// The promises up to one that's due by `to` are all due by then.
pub proof fn prefix_is_due(promises: [Promise], count: Int, now: Moment, from: Moment, to: Moment) {
  require 0 < count <= promises.size,
    in_deadline_order(promises),
    promises[count - 1].deadline <= to
  claim demand(promises[..count], now, from, end_of_time) <= demand(promises, now, from, to)
}

// Compares an interval's demand at two times, promise by promise.
pub proof fn demand_shrinks(
  before: [Promise],
  after: [Promise],
  now: Moment,
  later: Moment,
  from: Moment,
  to: Moment,
) {
  require after.size == before.size
  require every i, promise in before {
    share(after[i], later, from, to) <= share(promise, now, from, to)
  }

  decreases before.size
  claim demand(after, later, from, to) <= demand(before, now, from, to)

  if before.size > 0 {
    demand_shrinks(before[..before.size - 1], after[..after.size - 1], now, later, from, to)
  }
}

pub proof fn idle_without_work(promises: [Promise], calendar: Calendar, now: Moment) {
  require promises.is_empty()
  claim every start: Moment {
    busy_until(promises, calendar, now, start) == calendar.counted(max(start, now))
  }

  uptime_never_falls(calendar)
}

// One more promise holds up the work that may begin before it by all of its own. It only holds up
// later work if it ends after the others.
pub proof fn busy_with_one_more(promises: [Promise], done: Int, calendar: Calendar, now: Moment) {
  require 0 <= done < promises.size

  spec before = promises[..done]
  spec promise = promises[done]
  claim every start: Moment {
    busy_until(promises[..done + 1], calendar, now, start) == max(
      busy_until(before, calendar, now, start),
      busy_until(before, calendar, now, min(start, promise.start)) + promise.left.micros(),
    )
  } by {
    after = promises[..done + 1]
    demand_of_one_more(promises, done, now)
    earlier = busy_since(before, calendar, now, start)
    since = busy_since(after, calendar, now, start)
    prove work_ends(after, calendar, now, earlier) >= work_ends(before, calendar, now, earlier)
    prove work_ends(after, calendar, now, since)
      == work_ends(before, calendar, now, since) + share(promise, now, since, end_of_time)
  }
}

pub proof fn busy_never_falls(promises: [Promise], calendar: Calendar, now: Moment) {
  claim every start: Moment {
    every later: Moment {
      if start <= later {
        busy_until(promises, calendar, now, start) <= busy_until(promises, calendar, now, later)
      }
    }
  }

  claim every start: Moment {
    calendar.counted(max(start, now)) <= busy_until(promises, calendar, now, start)
  }
}

// The promises up to some place are over by the last of their deadlines.
pub proof fn done_when_due(promises: [Promise], count: Int, calendar: Calendar, now: Moment) {
  require 0 < count <= promises.size, in_deadline_order(promises), fits(promises, calendar, now)
  claim every later: Moment {
    if promises[count - 1].deadline <= later {
      busy_until(promises[..count], calendar, now, later) == calendar.counted(max(later, now))
    }
  } by {
    prefix_is_due(
      promises,
      count,
      now,
      busy_since(promises[..count], calendar, now, later),
      max(later, now),
    )
  }
}
