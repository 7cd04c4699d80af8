// Decides whether more work fits beside the promises that have been made.

part proofs/admission

import ./calendar { Calendar, uptime_never_falls }
import ./demand {
  demand, demand_is_at_most, demand_of_one_more, has_room, fits, in_deadline_order, prefix_is_due,
}
import ./jobs { Promise, Work }
import ./peaks { Peaks }
import ./time_set { Interval, end_of_time }

// An interval in which `promised + requested` is more than `available`.
pub data Overload {
  interval: Interval,
  promised: Duration,   // To the accepted jobs that can't run outside the interval.
  requested: Duration,  // By the job or the outage that was refused.
  available: Duration,  // The interval's length, less its outages.
}

// Whether the figures are those of the interval, and show that the work won't fit in it.
pub spec fn is_real(
  overload: Overload,
  promises: [Promise],
  calendar: Calendar,
  now: Moment,
) -> Bool {
  (from, to) = (overload.interval.from, overload.interval.to)
  now <= from
    and overload.promised.micros() == demand(promises, now, from, to)
    and overload.available.micros() == calendar.supply(from, to)
    and overload.promised.micros() + overload.requested.micros() > overload.available.micros()
}

pub Overload is Shown {
  fn text(self) -> Text {
    "from {@interval.from} to {@interval.to} the worker has {@available}, "
      + "of which {@promised} is promised, so {@requested} more won't fit"
  }
}

// What holds new work back the longest. Between `from` and `to` there's too little time for it, and
// it can't end until the uptime has reached `finish`.
pub data Bottleneck { from: Moment, to: Moment, finish: Int }

pub spec fn Bottleneck.is_right(
  self,
  promises: [Promise],
  calendar: Calendar,
  now: Moment,
  start: Moment,
  work: Work,
) -> Bool {
  is_needed(self, promises, calendar, now, start, work)
    and is_enough(@finish, promises, calendar, now, start, work)
}

// Finds the bottleneck for new work that may begin at `start`, or now if that has passed. It takes
// O(n log n) time.
pub fn find_bottleneck(
  promises: [Promise],
  calendar: Calendar,
  now: Moment,
  start: Moment,
  work: Work,
) -> Bottleneck {
  proved require in_deadline_order(promises), fits(promises, calendar, now)
  claim result.is_right(promises, calendar, now, max(start, now), work)
  claim every deadline: Moment {
    has_room(promises, calendar, now, start, work, deadline)
      == (calendar.counted(deadline) >= result.finish)
  } by {
    finish_decides(result, promises, calendar, now, start, work, deadline)
  }

  sweep_deadlines(promises, calendar, now, max(start, now), work)
}

// Only an interval that begins by `start` can hold the new work. So for each moment at which one
// might begin, we keep the uptime at which its promises would end if they ran back to back, and add
// the promises one deadline at a time. If the new work doesn't fit between the latest of those ends
// and that deadline, it has to come after all the promises so far.
fn sweep_deadlines(
  promises: [Promise],
  calendar: Calendar,
  now: Moment,
  start: Moment,
  work: Work,
) -> Bottleneck {
  require now <= start
  proved require in_deadline_order(promises), fits(promises, calendar, now)
  claim result.is_right(promises, calendar, now, start, work)

  proof uptime_never_falls(calendar)
  beginnings = possible_beginnings(promises, now, start)
  var ends = Peaks.new(beginnings.map(moment => calendar.uptime(moment)))
  var worst = Bottleneck { from: start, to: start, finish: calendar.uptime(start) + work.micros() }
  for done, promise in promises {
    invariant ends.size == beginnings.size
    invariant ends.total_raised == demand(promises[..done], now, now, end_of_time)
    invariant every i, from in beginnings {
      ends.height(i) == calendar.counted(from) + demand(promises[..done], now, from, end_of_time)
    }

    invariant is_needed(worst, promises, calendar, now, start, work)
    invariant is_enough(worst.finish, promises[..done], calendar, now, start, work)

    proof demand_of_one_more(promises, done, now)
    proof prefix_is_due(promises, done + 1, now, now, end_of_time)
    begun = beginnings.partition_point(moment => moment <= max(promise.start, now))
    ends.raise_through(begun - 1, promise.left.micros())

    latest = ends.highest()
    finish = latest.height + work.micros()
    proof peak_covers_every_interval(
      promises[..done + 1],
      calendar,
      now,
      start,
      beginnings,
      latest.height,
    )
    proof prefix_is_due(
      promises,
      done + 1,
      now,
      beginnings[latest.index],
      max(promise.deadline, start),
    )
    if finish > calendar.uptime(promise.deadline) and finish > worst.finish {
      worst = Bottleneck {
        from: beginnings[latest.index],
        to: max(promise.deadline, start),
        finish,
      }
    }
  }

  worst
}

// An interval that begins at any other moment can be shortened without losing any of its work.
pub fn possible_beginnings(promises: [Promise], now: Moment, start: Moment) -> List<Moment> {
  require now <= start
  claim are_beginnings(result, promises, now, start)
  claim result.size > 0 and result[0] == now and every moment in result { now <= moment <= start }

  var moments: List<Moment> = [now, start]
  for done, promise in promises {
    invariant every moment in moments { now <= moment <= start }
    invariant every each in promises[..done] {
      if now < each.start < start { moments.has(each.start) }
    }

    if now < promise.start < start { moments.push(promise.start) }
  }

  moments.sort()
  moments.dedup()
  moments
}

// Returns the overload that the work would cause if it had to end by `deadline`, if there is one.
pub fn Bottleneck.overload(
  self,
  promises: [Promise],
  calendar: Calendar,
  now: Moment,
  work: Work,
  deadline: Moment,
) -> Overload? {
  proved require now <= @from <= @to
  proved require calendar.counted(@to) < @finish
  proved require @finish
    <= calendar.counted(@from) + demand(promises, now, @from, @to) + work.micros()
  claim (result is none) == (calendar.counted(deadline) >= @finish)
  claim if result is some(overload) and fits(promises, calendar, now) {
    is_real(overload, promises, calendar, now)
      and overload.requested == work
      and overload.interval.from == @from
      and overload.interval.to >= deadline
  }

  if calendar.uptime(deadline) >= @finish { return none }

  interval = Interval { from: @from, to: max(@to, deadline) }
  proof demand_is_at_most(promises, now, @from, @to, @from, interval.to)
  var promised = 0s
  for done, promise in promises {
    invariant promised.micros()
      == min(demand(promises[..done], now, interval.from, interval.to), 1 << 60)

    if interval.from <= max(promise.start, now) and promise.deadline <= interval.to {
      promised += promise.left
    }
  }

  Overload { interval, promised, requested: work, available: calendar.available(interval) }
}
