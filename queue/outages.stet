// The calls on planned outages and breakdowns. downtime.stet has the rules for the time itself, and
// these say what that does to the promises.

part of deadlines

// Plans an outage, unless it would make a job late. It may overlap others, and any part of it that
// has passed is ignored.
pub fn Queue.add_outage(edit self, outage: Interval) fails Overload {
  claim terminates
  claim if fails Overload(overload) {
    identical(self, old self)
      and @is_cause(overload, outage.from, outage.to)
      and overload.requested.micros()
        == @downtime.calendar.supply(max(outage.from, @now), outage.to)
  }

  spec before = old @downtime
  claim if succeeds {
    @downtime.planned.is_edit_of(before.planned, @now, removed: none, added: outage)
      and @downtime.all().is_edit_of(before.all(), @now, removed: none, added: outage)
  }

  claim @now == old @now and @promises == old @promises and identical(@shortages, old @shortages)

  plan_outage(edit @downtime, outage, @promises, @now)
  proof full_with_less_time(@promises, old @downtime.calendar, @downtime.calendar, @now)
}

// Records an outage that can't be refused, and returns the promises that it cuts. It may be ahead,
// and may overlap others, and any part of it that has passed is ignored. So to report a stall, call
// this first, and then `advance` to its end.
pub fn Queue.add_breakdown(edit self, breakdown: Interval) -> List<Shortfall> {
  claim terminates

  spec before = old @downtime
  claim @downtime.broken.is_edit_of(before.broken, @now, removed: none, added: breakdown)
  claim @downtime.all().is_edit_of(before.all(), @now, removed: none, added: breakdown)
  claim @now == old @now and @promises.size == old @promises.size
  claim every i, promise in old @promises {
    recovery.is_accounted_for(promise, @promises[i], result)
      and recovery.outstanding_work(@promises[i], @shortages)
        == recovery.outstanding_work(promise, old @shortages)
  }

  // A job is only cut if it and the jobs before it fill some interval that holds its window.
  claim every i, promise in old @promises {
    @promises[i].left == promise.left or fills_its_window(@promises, i, @downtime.calendar, @now)
  }

  claim recovery.are_real(result, old @promises, @promises)
  claim recovery.total_cut(result)
    == recovery.total_left(old @promises) - recovery.total_left(@promises)

  // It cuts no more than it has to, and no more than the working time that it takes away.
  claim every other: [Promise] {
    if recovery.is_cut_from(other, old @promises) and fits(other, @downtime.calendar, @now) {
      recovery.total_left(other) <= recovery.total_left(@promises)
    }
  } by {
    recovery.keeps_the_most(old @promises, @promises, @downtime.calendar, @now)
  }

  spec taken =
    (old @downtime.calendar).supply(max(breakdown.from, old @now), max(breakdown.to, old @now))
  claim recovery.total_cut(result) <= taken <= (breakdown.to - breakdown.from).micros() by {
    calendar.supply_is_bounded(
      old @downtime.calendar,
      max(breakdown.from, @now),
      max(breakdown.to, @now),
    )
  }

  if breakdown.to <= @now { return [] }

  ahead = Interval { from: max(breakdown.from, @now), to: breakdown.to }
  @downtime.add(:breakdown, ahead)
  shortfalls = recovery.cut_for_breakdown(edit @promises, edit @shortages, @downtime.calendar, @now)
  proof recovery.full_after_breakdown(
    old @promises,
    old @downtime.calendar,
    @promises,
    @downtime.calendar,
    @now,
  )
  proof recovery.cut_is_at_most_time_taken(
    old @promises,
    old @downtime.calendar,
    @promises,
    @downtime.calendar,
    @now,
  )
  proof time_taken(old @downtime.calendar, @downtime.calendar, @now, ahead)
  shortfalls
}

// Ends any breakdowns in an interval, and leaves the planned outages. Any part of it that has
// passed is ignored. Short jobs are promised as much of their work again as then fits.
pub fn Queue.end_breakdowns(edit self, interval: Interval) {
  claim terminates

  spec before = old @downtime
  claim @downtime.broken.is_edit_of(before.broken, @now, removed: interval, added: none)
  claim every moment: Moment {
    moment < @now
      or @downtime.calendar.is_down(moment)
        == if interval.from <= moment < interval.to {
          before.planned.has(moment)
        } else {
          before.calendar.is_down(moment)
        }
  }

  claim @now == old @now and @promises.size == old @promises.size
  claim every i, earlier in old @promises { @carries_on(@promises[i], old self, earlier) }
  claim @gave_in_order(old @promises)

  @downtime.remove(:breakdown, interval)
  proof fits_with_more_time(@promises, old @downtime.calendar, @downtime.calendar, @now)
  recovery.give_back(edit @promises, edit @shortages, @downtime.calendar, @now)
}

// Makes the worker available for the whole of an interval, whatever outages or breakdowns lie in
// it. Short jobs are promised as much of their work again as then fits.
pub fn Queue.cancel_outages(edit self, interval: Interval) {
  claim terminates

  spec before = old @downtime
  claim @downtime.planned.is_edit_of(before.planned, @now, removed: interval, added: none)
  claim @downtime.broken.is_edit_of(before.broken, @now, removed: interval, added: none)
  claim @downtime.all().is_edit_of(before.all(), @now, removed: interval, added: none)
  claim @now == old @now and @promises.size == old @promises.size
  claim every i, earlier in old @promises { @carries_on(@promises[i], old self, earlier) }
  claim @gave_in_order(old @promises)

  @downtime.clear(interval)
  proof fits_with_more_time(@promises, old @downtime.calendar, @downtime.calendar, @now)
  recovery.give_back(edit @promises, edit @shortages, @downtime.calendar, @now)
}

// Takes the planned outages out of the old time and plans the new one, unless that would make a job
// late, and then nothing changes. Breakdowns stay, and the overload's figures count the rest of the
// old time as available. Short jobs are promised as much of their work again as fits after the
// move.
pub fn Queue.move_outage(edit self, old_time: Interval, new_time: Interval) fails Overload {
  claim terminates

  spec before = old @downtime
  spec freed = before.minus(:outage, old_time).calendar
  spec moved = before.minus(:outage, old_time).plus(:outage, new_time).calendar
  claim succeeds == fits(old @promises, moved, old @now)
  claim if fails Overload(overload) {
    identical(self, old self)
      and admission.is_real(overload, @promises, freed, @now)
      and overload.interval.from <= max(new_time.from, @now)
      and new_time.to <= overload.interval.to
      and overload.requested.micros() == freed.supply(max(new_time.from, @now), new_time.to)
  }

  claim if succeeds {
    @downtime.planned.is_edit_of(before.planned, @now, removed: old_time, added: new_time)
      and @gave_in_order(old @promises)
  }

  claim @now == old @now and @promises.size == old @promises.size
  claim every i, earlier in old @promises { @carries_on(@promises[i], old self, earlier) }

  // The move is made on a copy, so that a refusal leaves the old outage in place. Nothing is given
  // back until it's done, or short jobs would take the freed time that the new outage needs.
  var trial = @downtime.minus(:outage, old_time)
  proof fits_with_more_time(@promises, @downtime.calendar, freed, @now)
  proof outage_needs_room(@promises, freed, moved, @now, new_time)
  plan_outage(edit trial, new_time, @promises, @now)
  @downtime = trial
  recovery.give_back(edit @promises, edit @shortages, @downtime.calendar, @now)
}

// Adds what's left of an outage to the down time, unless the promises would no longer fit.
fn plan_outage(edit down: Downtime, outage: Interval, promises: [Promise], now: Moment)
    fails Overload {
  proved require in_deadline_order(promises), fits(promises, down.calendar, now)
  claim fits(promises, down.calendar, now)

  if outage.to <= now { return }

  // An outage asks as much as a job that needs all the time in it.
  ahead = Interval { from: max(outage.from, now), to: outage.to }
  lost = down.calendar.available(ahead)
  if Work.of(lost) is some(work) {
    bottleneck = find_bottleneck(promises, down.calendar, now, ahead.from, work)
    if bottleneck.overload(promises, down.calendar, now, work, ahead.to) is some(overload) {
      fail overload
    }
  }

  down.add(:outage, ahead)
  proof fits_with_outage(promises, old down.calendar, down.calendar, now, ahead, lost)
}
