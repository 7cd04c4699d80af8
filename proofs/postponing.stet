// The work that's brought forward is exactly what the later promises have no time for.

part of postponing

// It's enough: the rest of them fit after the deadline, wherever an interval ends.
pub proof fn enough_is_brought_forward(
  promises: [Promise],
  count: Int,
  calendar: Calendar,
  now: Moment,
  from: Moment,
  to: Moment,
) {
  require 0 < count <= promises.size,
    in_deadline_order(promises),
    promises[count - 1].deadline <= to
  decreases promises.size - count
  claim demand(promises, now, from, to)
    <= due_by(promises, count, calendar, now, from)
      + calendar.supply(promises[count - 1].deadline, to)

  uptime_never_falls(calendar)
  if count < promises.size and promises[count].deadline <= to {
    enough_is_brought_forward(promises, count + 1, calendar, now, from, to)
  } else {
    only_prefix_is_due(promises, count, now, from, to)
  }
}

// The end of the interval that forces the work forward.
pub spec fn tightest_end(
  promises: [Promise],
  count: Int,
  calendar: Calendar,
  now: Moment,
  from: Moment,
) -> Moment {
  decreases promises.size - count

  if count <= 0 or count > promises.size { return now }
  if count == promises.size or brought_forward(promises, count, calendar, now, from) == 0 {
    return promises[count - 1].deadline
  }

  tightest_end(promises, count + 1, calendar, now, from)
}

// It's all needed: in some interval, the rest of them take all the time after the deadline.
pub proof fn no_more_is_brought_forward(
  promises: [Promise],
  count: Int,
  calendar: Calendar,
  now: Moment,
  from: Moment,
) {
  require 0 < count <= promises.size, in_deadline_order(promises)
  decreases promises.size - count

  spec to = tightest_end(promises, count, calendar, now, from)
  claim promises[count - 1].deadline <= to
  claim demand(promises, now, from, to)
    >= due_by(promises, count, calendar, now, from)
      + calendar.supply(promises[count - 1].deadline, to)

  if count < promises.size and brought_forward(promises, count, calendar, now, from) > 0 {
    no_more_is_brought_forward(promises, count + 1, calendar, now, from)
  } else {
    prefix_is_due(promises, count, now, from, to)
  }
}

// It doesn't depend on how much the earlier jobs are promised.
pub proof fn earlier_work_brings_nothing_forward(
  before: [Promise],
  after: [Promise],
  place: Int,
  calendar: Calendar,
  now: Moment,
  from: Moment,
) {
  require before.size == after.size, 0 <= place
  require every i, promise in before {
    after[i].deadline == promise.deadline and (i < place or after[i] == promise)
  }

  decreases before.size - place
  claim brought_forward(after, place, calendar, now, from)
    == brought_forward(before, place, calendar, now, from)

  if place < before.size {
    earlier_work_brings_nothing_forward(before, after, place + 1, calendar, now, from)
  }
}

// Taking the work with the latest start takes from every interval that has any.
proof fn latest_is_in_every_demand(waiting: [Promise], latest: Promise, now: Moment) {
  require every promise in waiting { promise.start <= latest.start }
  claim every from: Moment {
    from <= max(latest.start, now) or demand(waiting, now, from, end_of_time) == 0
  }
}

proof fn one_more_in_any_order(fewer: [Promise], extra: Promise, more: [Promise], now: Moment) {
  require is_permutation(fewer + [extra], more)
  claim every from: Moment {
    demand(more, now, from, end_of_time)
      == demand(fewer, now, from, end_of_time) + share(extra, now, from, end_of_time)
  }
}
