part of admission

// The bottleneck's interval holds the start, and has too little time for the work until `finish`.
spec fn is_needed(
  bottleneck: Bottleneck,
  promises: [Promise],
  calendar: Calendar,
  now: Moment,
  start: Moment,
  work: Work,
) -> Bool {
  (from, to) = (bottleneck.from, bottleneck.to)
  now <= from <= start <= to
    and calendar.counted(to) < bottleneck.finish
    and bottleneck.finish
      <= calendar.counted(from) + demand(promises, now, from, to) + work.micros()
}

// Every interval that holds the start and reaches `finish` has time for the work.
spec fn is_enough(
  finish: Int,
  promises: [Promise],
  calendar: Calendar,
  now: Moment,
  start: Moment,
  work: Work,
) -> Bool {
  every from: Moment {
    every to: Moment {
      if now <= from <= start and calendar.counted(to) >= finish {
        demand(promises, now, from, to) + work.micros() <= calendar.supply(from, to)
      }
    }
  }
}

pub spec fn are_beginnings(
  moments: [Moment],
  promises: [Promise],
  now: Moment,
  start: Moment,
) -> Bool {
  moments.has(now)
    and moments.has(start)
    and (every promise in promises {
      if now < promise.start < start { moments.has(promise.start) }
    })
    and every i, moment in moments {
      every j in 0..i { moments[j] <= moment }
    }
}

// An interval has no more demand than the one from the next of the beginnings to the end of time.
pub proof fn peak_covers_every_interval(
  promises: [Promise],
  calendar: Calendar,
  now: Moment,
  start: Moment,
  beginnings: [Moment],
  peak: Int,
) {
  require are_beginnings(beginnings, promises, now, start)
  require every from in beginnings {
    calendar.counted(from) + demand(promises, now, from, end_of_time) <= peak
  }

  claim every from: Moment {
    every to: Moment {
      if now <= from <= start {
        calendar.counted(from) + demand(promises, now, from, to) <= peak
      }
    }
  } by {
    uptime_never_falls(calendar)
    if beginnings.find_where(moment => moment >= from) is some(next) {
      demand_is_at_most(promises, now, from, to, beginnings[next], end_of_time)
    }
  }
}

// So a deadline can be promised exactly if its uptime reaches the bottleneck's `finish`.
proof fn finish_decides(
  bottleneck: Bottleneck,
  promises: [Promise],
  calendar: Calendar,
  now: Moment,
  start: Moment,
  work: Work,
  deadline: Moment,
) {
  require bottleneck.is_right(promises, calendar, now, max(start, now), work)
  claim has_room(promises, calendar, now, start, work, deadline)
    == (calendar.counted(deadline) >= bottleneck.finish)

  uptime_never_falls(calendar)
  demand_is_at_most(
    promises,
    now,
    bottleneck.from,
    bottleneck.to,
    bottleneck.from,
    max(bottleneck.to, deadline),
  )
}
