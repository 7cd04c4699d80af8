part of demand

pub proof fn demand_of_one_more(promises: [Promise], done: Int, now: Moment) {
  require 0 <= done < promises.size
  claim every from: Moment {
    every to: Moment {
      demand(promises[..done + 1], now, from, to)
        == demand(promises[..done], now, from, to) + share(promises[done], now, from, to)
    }
  }
}

// Compares two intervals' demands, promise by promise.
pub proof fn demand_is_at_most(
  promises: [Promise],
  now: Moment,
  from: Moment,
  to: Moment,
  other_from: Moment,
  other_to: Moment,
) {
  require every promise in promises {
    share(promise, now, from, to) <= share(promise, now, other_from, other_to)
  }

  claim demand(promises, now, from, to) <= demand(promises, now, other_from, other_to)
}

// The promises up to one that's due by `to` are all due by then.
pub proof fn prefix_is_due(promises: [Promise], count: Int, now: Moment, from: Moment, to: Moment) {
  require 0 < count <= promises.size,
    in_deadline_order(promises),
    promises[count - 1].deadline <= to
  claim demand(promises[..count], now, from, end_of_time) <= demand(promises, now, from, to)
}

// If the rest are due later, the first promises are all the demand that there is.
pub proof fn only_prefix_is_due(
  promises: [Promise],
  count: Int,
  now: Moment,
  from: Moment,
  to: Moment,
) {
  require 0 <= count <= promises.size, every i in count..promises.size { to < promises[i].deadline }
  claim demand(promises, now, from, to) <= demand(promises[..count], now, from, end_of_time)
}

// Compares an interval's demand at two times, promise by promise.
pub proof fn demand_shrinks(
  before: [Promise],
  after: [Promise],
  now: Moment,
  later: Moment,
  from: Moment,
  to: Moment,
) {
  require after.size == before.size
  require every i, promise in before {
    share(after[i], later, from, to) <= share(promise, now, from, to)
  }

  decreases before.size
  claim demand(after, later, from, to) <= demand(before, now, from, to)

  if before.size > 0 {
    demand_shrinks(before[..before.size - 1], after[..after.size - 1], now, later, from, to)
  }
}

pub proof fn idle_without_work(promises: [Promise], calendar: Calendar, now: Moment) {
  require promises.is_empty()
  claim every start: Moment {
    busy_until(promises, calendar, now, start) == calendar.counted(max(start, now))
  }

  uptime_never_falls(calendar)
}

// One more promise holds up the work that may begin before it by all of its own. It only holds up
// later work if it ends after the others.
pub proof fn busy_with_one_more(promises: [Promise], done: Int, calendar: Calendar, now: Moment) {
  require 0 <= done < promises.size

  spec before = promises[..done]
  spec promise = promises[done]
  claim every start: Moment {
    busy_until(promises[..done + 1], calendar, now, start) == max(
      busy_until(before, calendar, now, start),
      busy_until(before, calendar, now, min(start, promise.start)) + promise.left.micros(),
    )
  } by {
    demand_of_one_more(promises, done, now)
  }
}

pub proof fn busy_never_falls(promises: [Promise], calendar: Calendar, now: Moment) {
  claim every start: Moment {
    every later: Moment {
      if start <= later {
        busy_until(promises, calendar, now, start) <= busy_until(promises, calendar, now, later)
      }
    }
  }

  claim every start: Moment {
    calendar.counted(max(start, now)) <= busy_until(promises, calendar, now, start)
  }
}

// The promises up to some place are over by the last of their deadlines.
pub proof fn done_when_due(promises: [Promise], count: Int, calendar: Calendar, now: Moment) {
  require 0 < count <= promises.size, in_deadline_order(promises), fits(promises, calendar, now)
  claim every later: Moment {
    if promises[count - 1].deadline <= later {
      busy_until(promises[..count], calendar, now, later) == calendar.counted(max(later, now))
    }
  } by {
    prefix_is_due(
      promises,
      count,
      now,
      busy_since(promises[..count], calendar, now, later),
      max(later, now),
    )
  }
}

// More work fits if there was room for it, and it leaves no window with more room than it had.
pub proof fn with_extra_work(
  before: [Promise],
  after: [Promise],
  extra: Promise,
  calendar: Calendar,
  now: Moment,
) {
  require every from: Moment {
    every to: Moment {
      demand(after, now, from, to) == demand(before, now, from, to) + share(extra, now, from, to)
    }
  }

  claim stays_full(before, calendar, now, after, calendar, now)
  claim if fits(before, calendar, now)
      and has_room(before, calendar, now, extra.start, extra.left, extra.deadline) {
    fits(after, calendar, now)
  }

  claim has_room(before, calendar, now, extra.start, extra.left + 1us, extra.deadline)
    or is_full(after, calendar, now, extra.start, extra.deadline)
}

// A window is full if the work that's due by some time after it keeps the worker busy until then.
pub proof fn full_when_busy(
  promises: [Promise],
  count: Int,
  calendar: Calendar,
  now: Moment,
  from: Moment,
  to: Moment,
) {
  require 0 <= count <= promises.size, in_deadline_order(promises)
  require count == 0 or promises[count - 1].deadline <= to
  require busy_until(promises[..count], calendar, now, from) >= calendar.counted(to)
  claim is_full(promises, calendar, now, from, to)

  since = busy_since(promises[..count], calendar, now, from)
  end = max(to, since)
  if count > 0 { prefix_is_due(promises, count, now, since, end) }
}

pub proof fn overdue_are_full(promises: [Promise], calendar: Calendar, now: Moment) {
  claim every promise in promises {
    now < promise.deadline or is_full(promises, calendar, now, promise.start, promise.deadline)
  }
}

// The room in a window is the least that's left at any deadline from its end on.
pub proof fn room_with_one_more(
  promises: [Promise],
  done: Int,
  calendar: Calendar,
  now: Moment,
  start: Moment,
  deadline: Moment,
) {
  require 0 <= done < promises.size, in_deadline_order(promises)

  spec after = promises[..done + 1]
  spec due = max(promises[done].deadline, deadline)
  claim every work: Work {
    has_room(after, calendar, now, start, work, deadline)
      == (has_room(promises[..done], calendar, now, start, work, deadline)
        and work.micros() <= calendar.counted(due) - busy_until(after, calendar, now, start))
  } by {
    room_when_all_due(after, calendar, now, start, due)
    prove has_room(after, calendar, now, start, work, deadline)
      == (has_room(promises[..done], calendar, now, start, work, deadline)
        and has_room(after, calendar, now, start, work, due))
  }
}

pub proof fn room_when_all_due(
  promises: [Promise],
  calendar: Calendar,
  now: Moment,
  start: Moment,
  deadline: Moment,
) {
  require every promise in promises { promise.deadline <= deadline }
  claim every work: Work {
    has_room(promises, calendar, now, start, work, deadline)
      == (work.micros() <= calendar.counted(deadline) - busy_until(promises, calendar, now, start))
  } by {
    uptime_never_falls(calendar)
    if work.micros() <= calendar.counted(deadline) - busy_until(promises, calendar, now, start) {
      prove every from: Moment {
        every to: Moment {
          if now <= from <= max(start, now) and deadline <= to {
            demand(promises, now, from, to) + work.micros() <= calendar.supply(from, to)
          }
        }
      } by {
        demand_is_at_most(promises, now, from, to, from, end_of_time)
      }
    } else {
      since = busy_since(promises, calendar, now, start)
      end = max(deadline, since)
      demand_is_at_most(promises, now, since, end_of_time, since, end)
    }
  }
}
