// Why one pass, which never looks at the later jobs, cuts no more than it has to.

part of recovery

proof fn fits_with_one_more(promises: [Promise], done: Int, calendar: Calendar, now: Moment) {
  require 0 <= done < promises.size, in_deadline_order(promises)
  require fits(promises[..done], calendar, now)

  spec promise = promises[done]
  spec room =
    calendar.counted(promise.deadline) - busy_until(promises[..done], calendar, now, promise.start)

  require promise.left.micros() <= max(room, 0)

  claim fits(promises[..done + 1], calendar, now)
  claim demand(promises[..done], now, now, end_of_time) + promise.left.micros() <= 1 << 60
  claim promise.left.micros() < room or fills_its_window(promises, done, calendar, now)

  uptime_never_falls(calendar)
  demand_of_one_more(promises, done, now)
  busy_with_one_more(promises, done, calendar, now)
  prove every from: Moment {
    every to: Moment {
      if now <= from <= to {
        demand(promises[..done + 1], now, from, to) <= calendar.supply(from, to)
      }
    }
  } by {
    demand_is_at_most(promises[..done], now, from, to, from, end_of_time)
  }
}

proof fn one_more_reported(
  reported: [Shortfall],
  shortfalls: [Shortfall],
  original: [Promise],
  before: [Promise],
  after: [Promise],
  done: Int,
) {
  require 0 <= done < original.size, before.size == original.size, after.size == original.size
  require every i in 0..done {
    after[i] == before[i] and original[i].id != original[done].id
  }

  require are_reported(reported, original[..done], before[..done])

  spec cut = Shortfall { id: original[done].id, work: original[done].left - after[done].left }

  require cut.work >= 0s
  require shortfalls == if cut.work > 0s { reported + [cut] } else { reported }

  claim are_reported(shortfalls, original[..done + 1], after[..done + 1])
}

// Whether one calendar is only down when another is, from now on.
pub spec fn has_more_time(ample: Calendar, tight: Calendar, now: Moment) -> Bool {
  every moment: Moment {
    if now <= moment and ample.is_down(moment) { tight.is_down(moment) }
  }
}

// The time between two moments that these promises leave free, if they run as early as they can.
spec fn free_time(
  promises: [Promise],
  calendar: Calendar,
  now: Moment,
  from: Moment,
  to: Moment,
) -> Int {
  busy_until(promises, calendar, now, to) - busy_until(promises, calendar, now, from)
}

spec fn leaves_more_free(
  more: [Promise],
  ample: Calendar,
  less: [Promise],
  tight: Calendar,
  now: Moment,
) -> Bool {
  every from: Moment {
    every to: Moment {
      if from <= to {
        free_time(less, tight, now, from, to) <= free_time(more, ample, now, from, to)
      }
    }
  }
}

// Whether `less` is what's left of `more` once it has been cut to fit a tighter calendar.
pub spec fn are_both_fitted(
  more: [Promise],
  ample: Calendar,
  less: [Promise],
  tight: Calendar,
  now: Moment,
) -> Bool {
  is_cut_from(less, more)
    and in_deadline_order(less)
    and in_deadline_order(more)
    and fits(more, ample, now)
    and fits(less, tight, now)
    and every i, promise in less {
      more[i].left == promise.left or fills_its_window(less, i, tight, now)
    }
}

// If the jobs so far left more free before the cut, so does one more, since it was only cut if it
// now takes all that's free in its window.
proof fn one_more_leaves_more_free(
  more: [Promise],
  ample: Calendar,
  less: [Promise],
  tight: Calendar,
  now: Moment,
  done: Int,
) {
  require are_both_fitted(more, ample, less, tight, now), 0 <= done < less.size
  require leaves_more_free(more[..done], ample, less[..done], tight, now)
  claim leaves_more_free(more[..done + 1], ample, less[..done + 1], tight, now)

  (start, deadline) = (less[done].start, less[done].deadline)
  has_its_room(more, done, ample, now)
  has_its_room(less, done, tight, now)
  prove every from: Moment {
    every to: Moment {
      if from <= to {
        free_time(less[..done + 1], tight, now, from, to)
          <= free_time(more[..done + 1], ample, now, from, to)
      }
    }
  } by {
    free_after_one_more(more, done, ample, now, from, to)
    free_after_one_more(less, done, tight, now, from, to)
    (first, last) = (max(from, start), max(to, start))
    prove free_time(less[..done], tight, now, min(from, start), min(to, start))
      <= free_time(more[..done], ample, now, min(from, start), min(to, start))
    prove free_time(less[..done], tight, now, start, first)
      <= free_time(more[..done], ample, now, start, first)
    prove free_time(less[..done], tight, now, first, last)
      <= free_time(more[..done], ample, now, first, last)
    due = max(deadline, start)
    if first <= due <= last {
      prove free_time(less[..done], tight, now, due, last)
        <= free_time(more[..done], ample, now, due, last)
    }

    prove free_time(less[..done], tight, now, min(first, due), max(first, due)) >= 0
        and free_time(less[..done], tight, now, min(last, due), max(last, due)) >= 0 by {
      busy_never_falls(less[..done], tight, now)
    }

    prove free_time(more[..done], ample, now, min(first, due), max(first, due)) >= 0
        and free_time(more[..done], ample, now, min(last, due), max(last, due)) >= 0 by {
      busy_never_falls(more[..done], ample, now)
    }
  }
}

// A promise takes no more than is free in its window, and takes all of that if it fills it.
proof fn has_its_room(promises: [Promise], done: Int, calendar: Calendar, now: Moment) {
  require 0 <= done < promises.size, in_deadline_order(promises), fits(promises, calendar, now)

  spec promise = promises[done]
  spec room =
    free_time(promises[..done], calendar, now, promise.start, max(promise.deadline, promise.start))
  claim promise.left.micros() <= room
  claim if fills_its_window(promises, done, calendar, now) { promise.left.micros() == room }

  busy_with_one_more(promises, done, calendar, now)
  done_when_due(promises, done + 1, calendar, now)
}

// A promise takes the first free time from its start on.
proof fn free_after_one_more(
  promises: [Promise],
  done: Int,
  calendar: Calendar,
  now: Moment,
  from: Moment,
  to: Moment,
) {
  require 0 <= done < promises.size, from <= to

  spec before = promises[..done]
  spec start = promises[done].start
  spec work = promises[done].left.micros()
  claim free_time(promises[..done + 1], calendar, now, from, to)
    == free_time(before, calendar, now, min(from, start), min(to, start))
      + max(free_time(before, calendar, now, start, max(to, start)), work)
      - max(free_time(before, calendar, now, start, max(from, start)), work)

  busy_with_one_more(promises, done, calendar, now)
}

proof fn all_leave_more_free(
  more: [Promise],
  ample: Calendar,
  less: [Promise],
  tight: Calendar,
  now: Moment,
  count: Int,
) {
  require are_both_fitted(more, ample, less, tight, now), has_more_time(ample, tight, now)
  require 0 <= count <= less.size
  decreases count
  claim leaves_more_free(more[..count], ample, less[..count], tight, now)

  if count > 0 {
    all_leave_more_free(more, ample, less, tight, now, count - 1)
    one_more_leaves_more_free(more, ample, less, tight, now, count - 1)
  } else {
    idle_without_work(more[..count], ample, now)
    prove every from: Moment {
      every to: Moment {
        if from <= to {
          free_time(less[..count], tight, now, from, to)
            <= free_time(more[..count], ample, now, from, to)
        }
      }
    } by {
      supply_is_at_most(tight, ample, max(from, now), max(to, now))
    }
  }
}

// Together the jobs lose no more than the time that was taken.
pub proof fn cut_is_at_most_time_taken(
  more: [Promise],
  ample: Calendar,
  less: [Promise],
  tight: Calendar,
  now: Moment,
) {
  require are_both_fitted(more, ample, less, tight, now), has_more_time(ample, tight, now)
  claim total_left(more) - total_left(less)
    <= ample.supply(now, end_of_time) - tight.supply(now, end_of_time)

  all_leave_more_free(more, ample, less, tight, now, less.size)
  all_free_time(less, tight, now)
}

// A cut frees no time, so a breakdown never has anything to give back.
pub proof fn full_after_breakdown(
  more: [Promise],
  ample: Calendar,
  less: [Promise],
  tight: Calendar,
  now: Moment,
) {
  require are_both_fitted(more, ample, less, tight, now), has_more_time(ample, tight, now)
  claim every i, promise in less {
    more[i].left == promise.left or is_full(less, tight, now, promise.start, promise.deadline)
  } by {
    if more[i].left != promise.left {
      full_when_busy(less, i + 1, tight, now, promise.start, promise.deadline)
    }
  }

  claim stays_full(more, ample, now, less, tight, now)

  prove every from: Moment {
    every to: Moment {
      if now <= from <= to and demand(more, now, from, to) >= ample.supply(from, to) {
        is_full(less, tight, now, from, to)
      }
    }
  } by {
    count = more.find_where(promise => to < promise.deadline) else more.size
    only_prefix_is_due(more, count, now, from, to)
    if count > 0 {
      done_when_due(more, count, ample, now)
    } else {
      idle_without_work(more[..count], ample, now)
    }

    prove work_ends(more[..count], ample, now, from) >= ample.counted(to)
    all_leave_more_free(more, ample, less, tight, now, count)
    prove free_time(less[..count], tight, now, from, to) <= 0
    full_when_busy(less, count, tight, now, from, to)
  }
}

proof fn all_free_time(promises: [Promise], calendar: Calendar, now: Moment) {
  require fits(promises, calendar, now)
  claim free_time(promises, calendar, now, now, end_of_time)
    == calendar.supply(now, end_of_time) - total_left(promises)

  busy_never_falls(promises, calendar, now)
}

// Another way to fit the same jobs may keep more of one, but only by keeping less of those before
// it. It never leaves less time free from any moment on than it has given up in all.
proof fn keeps_the_most_so_far(
  kept: [Promise],
  other: [Promise],
  calendar: Calendar,
  now: Moment,
  count: Int,
) {
  require are_same_jobs(kept, other),
    in_deadline_order(kept),
    in_deadline_order(other),
    0 <= count <= kept.size
  require fits(kept, calendar, now), fits(other, calendar, now)
  require every i, promise in kept {
    other[i].left <= promise.left or fills_its_window(kept, i, calendar, now)
  }

  decreases count

  spec lead = total_left(kept[..count]) - total_left(other[..count])
  claim lead >= 0
  claim every start: Moment {
    busy_until(kept[..count], calendar, now, start)
      <= busy_until(other[..count], calendar, now, start) + lead
  }

  if count > 0 {
    done = count - 1
    keeps_the_most_so_far(kept, other, calendar, now, done)
    has_its_room(kept, done, calendar, now)
    busy_with_one_more(kept, done, calendar, now)
    busy_with_one_more(other, done, calendar, now)
    done_when_due(kept, count, calendar, now)
    done_when_due(other, count, calendar, now)
  }
}

// No other way to cut the same jobs to fit would keep more work in all.
pub proof fn keeps_the_most(before: [Promise], kept: [Promise], calendar: Calendar, now: Moment) {
  require are_same_jobs(before, kept), in_deadline_order(kept), fits(kept, calendar, now)
  require every i, promise in before {
    kept[i].left == promise.left or fills_its_window(kept, i, calendar, now)
  }

  claim every other: [Promise] {
    if is_cut_from(other, before) and fits(other, calendar, now) {
      total_left(other) <= total_left(kept)
    }
  } by {
    keeps_the_most_so_far(kept, other, calendar, now, kept.size)
  }
}
