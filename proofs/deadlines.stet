// Each way of changing a queue leaves no interval overloaded.

part of deadlines

proof fn fits_with_more_time(promises: [Promise], before: Calendar, after: Calendar, now: Moment) {
  require fits(promises, before, now)
  require every moment: Moment {
    if now <= moment and after.is_down(moment) { before.is_down(moment) }
  }

  claim fits(promises, after, now)

  prove every from: Moment {
    every to: Moment {
      if now <= from <= to { before.supply(from, to) <= after.supply(from, to) }
    }
  } by {
    calendar.supply_is_at_most(before, after, from, to)
  }
}

// An interval that meets the outage gains no time by being stretched over the rest of it, and the
// stretched one had room for the whole outage.
proof fn fits_with_outage(
  promises: [Promise],
  before: Calendar,
  after: Calendar,
  now: Moment,
  outage: Interval,
  lost: Duration,
) {
  require fits(promises, before, now), now <= outage.from
  require lost.micros() == before.supply(outage.from, outage.to)
  require has_room(promises, before, now, outage.from, lost, outage.to)
  require every moment: Moment {
    after.is_down(moment) == (outage.from <= moment < outage.to or before.is_down(moment))
  }

  claim fits(promises, after, now)

  prove every from: Moment {
    every to: Moment {
      if now <= from <= to { demand(promises, now, from, to) <= after.supply(from, to) }
    }
  } by {
    if to <= outage.from or outage.to <= from {
      calendar.supply_is_at_most(before, after, from, to)
    } else {
      (first, last) = (min(from, outage.from), max(to, outage.to))
      demand_is_at_most(promises, now, from, to, first, last)
      calendar.supply_is_at_most(before, after, outage.to, last)
      calendar.supply_while_down(after, outage.from, outage.to)
      calendar.supply_while_down(after, first, from)
      calendar.supply_while_down(after, to, last)
    }
  }
}

// If the promises fit around an outage, every interval that holds it had its time to spare.
proof fn outage_needs_room(
  promises: [Promise],
  before: Calendar,
  after: Calendar,
  now: Moment,
  outage: Interval,
) {
  require every moment: Moment {
    after.is_down(moment) == (outage.from <= moment < outage.to or before.is_down(moment))
  }

  spec begun = max(outage.from, now)
  claim every from: Moment {
    every to: Moment {
      if now <= from <= begun and from <= to and outage.to <= to and fits(promises, after, now) {
        demand(promises, now, from, to) + before.supply(begun, outage.to) <= before.supply(from, to)
      }
    }
  } by {
    calendar.uptime_never_falls(before)
    if begun <= outage.to {
      // There's no more time than there was before or after the outage, and none in it.
      calendar.supply_is_at_most(after, before, from, begun)
      calendar.supply_while_down(after, begun, outage.to)
      calendar.supply_is_at_most(after, before, outage.to, to)
    } else {
      calendar.supply_is_at_most(after, before, from, to)
    }
  }
}

proof fn step_supply(queue: Queue, to: Moment) {
  require queue.now <= to <= queue.next_step().until
  claim queue.downtime.calendar.supply(queue.now, to)
    == if queue.next_step().action == :outage { 0 } else { (to - queue.now).micros() }

  if queue.next_step().action == :outage {
    calendar.supply_while_down(queue.downtime.calendar, queue.now, to)
  } else {
    calendar.supply_while_up(queue.downtime.calendar, queue.now, to)
  }
}

// This is why the earliest deadline goes first. Take an interval that begins as the step ends. If
// the job that ran is due in it, its demand fell as fast as its time did. If not, no job that's due
// in it had started, so its demand is what it always was.
proof fn fits_after_step(queue: Queue, after: [Promise], later: Moment) {
  require queue.now <= later <= queue.next_step().until
  require after.size == queue.promises.size
  require every i, promise in queue.promises { after[i] == queue.charged(promise, later) }
  claim fits(after, queue.downtime.calendar, later)

  (before, now, action) = (queue.promises, queue.now, queue.next_step().action)
  step_supply(queue, later)
  prove every from: Moment {
    every to: Moment {
      if later <= from <= to {
        demand(after, later, from, to) <= queue.downtime.calendar.supply(from, to)
      }
    }
  } by {
    if from > later {
      demand_shrinks(before, after, now, later, from, to)
    } else if action == :outage {
      prove after == before
      demand_from_now(before, now, later, to)
    } else if action is :run(_)
        and dispatch.first_ready(before, now) is some(place)
        and before[place].deadline <= to {
      prove after == before.with_item_at(place, after[place])
      demand_from_now(before, now, later, to)
      prove demand(after, later, later, to)
        == demand(before, later, later, to) - (later - now).micros()
    } else {
      demand_shrinks(before, after, now, later, from, to)
    }
  }
}

// Whenever it's asked, an interval that begins then holds every promise that's due in it.
proof fn demand_from_now(promises: [Promise], now: Moment, later: Moment, to: Moment) {
  claim demand(promises, later, later, to) == demand(promises, now, now, to)
}

proof fn fits_after_lateness(queue: Queue, after: [Promise], later: Moment) {
  require queue.now <= later, recovery.is_cut_from(after, queue.promises)
  require every to: Moment {
    if later <= to {
      demand(after, later, later, to) <= queue.downtime.calendar.supply(later, to)
    }
  }

  claim fits(after, queue.downtime.calendar, later)

  prove every from: Moment {
    every to: Moment {
      if later < from <= to {
        demand(after, later, from, to) <= queue.downtime.calendar.supply(from, to)
      }
    }
  } by {
    // An interval that begins later has all the time that it had, and no more work.
    demand_shrinks(queue.promises, after, queue.now, later, from, to)
  }
}

// The overloaded interval wasn't overloaded when it began at the end of the step.
proof fn cut_is_at_most_time_lost(queue: Queue, later: Moment, shortfalls: [Shortfall]) {
  require queue.now <= later,
    recovery.is_least(shortfalls, queue.promises, queue.downtime.calendar, later)
  claim recovery.total_cut(shortfalls) <= (later - queue.now).micros()

  prove every to: Moment {
    if later <= to {
      demand(queue.promises, later, later, to) - queue.downtime.calendar.supply(later, to)
        <= (later - queue.now).micros()
    }
  } by {
    demand_from_now(queue.promises, queue.now, later, to)
    calendar.supply_is_bounded(queue.downtime.calendar, queue.now, later)
  }
}

// A promise's own window is one of the intervals that aren't overloaded.
proof fn can_be_on_time(queue: Queue, promise: Promise) {
  require queue.promises.has(promise)
  claim promise.left == 0s or promise.left <= promise.deadline - max(promise.start, queue.now)

  from = max(promise.start, queue.now)
  to = max(promise.deadline, from)
  calendar.supply_is_bounded(queue.downtime.calendar, from, to)

  // The promise is part of that window's demand.
  prove share(promise, queue.now, from, to) <= demand(queue.promises, queue.now, from, to)
}

pub proof fn nothing_is_owed_late(queue: Queue, id: JobId, job: Job, left: Duration) {
  require queue.owes(id, job, left)
  claim left == 0s or queue.now < job.deadline

  // What's left has to fit between now and the deadline.
  can_be_on_time(queue, Promise { id, start: job.start, deadline: job.deadline, left })
}

pub proof fn step_follows_schedule(queue: Queue) {
  spec step = queue.next_step()
  claim every moment: Moment {
    if queue.now <= moment < step.until { queue.runs_at(moment) == step.promised_job() }
  } by {
    schedule.step_is_scheduled(
      queue.promises,
      queue.downtime.calendar,
      queue.now,
      step.until,
      step.promised_job(),
      moment,
    )
  }
}

proof fn following_keeps_schedule(before: Queue, after: Queue) {
  require before.now <= after.now <= before.next_step().until, after.keeps_downtime(before)
  require after.promises.size == before.promises.size
  require every i, promise in before.promises {
    after.promises[i] == before.charged(promise, after.now)
  }

  claim after.keeps_schedule(before)

  id = before.next_step().promised_job()
  prove after.promises == schedule.all_worked(before.promises, id, after.now - before.now)

  prove every moment: Moment {
    if after.now <= moment { after.runs_at(moment) == before.runs_at(moment) }
  } by {
    schedule.step_is_scheduled(
      before.promises, before.downtime.calendar, before.now, after.now, id, moment,
    )
    schedule.only_the_future_counts(
      after.promises, after.downtime.calendar, after.promises, before.downtime.calendar, after.now,
      moment,
    )
  }
}

proof fn finished_jobs_change_nothing(before: Queue, after: Queue) {
  require after.now == before.now, after.keeps_downtime(before)
  require schedule.with_work_left(after.promises) == schedule.with_work_left(before.promises)
  claim after.keeps_schedule(before)

  prove every moment: Moment { after.runs_at(moment) == before.runs_at(moment) } by {
    schedule.only_the_future_counts(
      after.promises, after.downtime.calendar, before.promises, before.downtime.calendar, after.now,
      moment,
    )
  }
}

// Whether one queue is another at a later time, but for the work that's been done.
spec fn is_future_of(future: Queue, queue: Queue) -> Bool {
  queue.now <= future.now
    and future.keeps_schedule(queue)
    and future.keeps_downtime(queue)
    and every promise in future.promises {
      queue.promises.any(
        each => each.id == promise.id
          and each.start == promise.start
          and each.deadline == promise.deadline
      )
    }
}

spec fn shows_schedule_until(slots: [Slot], queue: Queue, until: Moment) -> Bool {
  are_in_order(slots)
    and (every slot in slots { slot.interval.to <= until and queue.allows(slot) })
    and every moment: Moment {
      if queue.now <= moment < until { shown_at(slots, moment) == queue.runs_at(moment) }
    }
}

// Whether all of a promise is either in the slots so far, or still owed.
spec fn adds_up(promise: Promise, slots: [Slot], future: Queue) -> Bool {
  rest = promise.left.micros() - time_shown(slots, promise.id)
  (rest == 0 or future.holds(promise.id))
    and every each in future.promises { each.id != promise.id or each.left.micros() == rest }
}

// An outage takes from the time ahead just what there was in it.
proof fn time_taken(before: Calendar, after: Calendar, now: Moment, outage: Interval) {
  require now <= outage.from
  require every moment: Moment {
    after.is_down(moment) == (outage.from <= moment < outage.to or before.is_down(moment))
  }

  claim before.supply(now, end_of_time) - after.supply(now, end_of_time)
    <= before.supply(outage.from, outage.to)

  calendar.supply_is_bounded(after, outage.from, outage.to)
  calendar.supply_is_at_most(before, after, outage.to, end_of_time)
}

pub proof fn next_step_differs(before: Queue, after: Queue) {
  spec step = before.next_step()

  require after.now == step.until, step.until != end_of_time, after.keeps_downtime(before)
  require after.promises.size == before.promises.size
  require every i, promise in before.promises {
    after.promises[i] == before.charged(promise, after.now)
      and after.short_by(promise.id) == before.still_short(promise.id, after.now)
  }

  claim after.next_step().action != step.action

  next = after.next_step()
  prove next.until > after.now
    and after.downtime.calendar.is_down(after.now) == (next.action == :outage)
  prove step.action != :outage or next.action != :outage
  prove step.action != :idle or next.action != :idle
  if step.action is :run(id) { prove next.action != :run(id) }
  if step.action is :run_spare(id) {
    prove after.promises == before.promises
    prove before.downtime.calendar.is_down(after.now) or any other in before.promises {
      other.id != id
        and other.start <= after.now
        and (other.left > 0s or before.takes_spare_time(other, id, after.now))
    }

    prove next.action != :run_spare(id)
  }
}

// Whether a job goes ahead of the one that has had the spare time until that moment.
spec fn Queue.takes_spare_time(self, other: Promise, id: JobId, moment: Moment) -> Bool {
  is_short = @short_by(other.id) > 0s
  is_earlier = any chosen in @promises { chosen.id == id and goes_before(other, chosen) }
  if moment - @now < @short_by(id) { is_short and is_earlier } else { is_short or is_earlier }
}
