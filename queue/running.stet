// The calls that say what to run, and move the clock on.

part of deadlines

// Says what to run now, and for how long. Ask again after any change to the queue.
pub fn Queue.next_step(self) -> Step {
  claim terminates
  claim result.until > @now or result.until == end_of_time
  claim dispatch.stays(@downtime.calendar, @now, result.until, result.action == :outage)
  claim every promise in @promises {
    match result.action {
      :run(id) => promise.id != id
        or (promise.start <= @now
          and result.until <= promise.deadline
          and promise.left > 0s
          and result.until - @now <= promise.left)
      :run_spare(id) => if promise.id == id {
        promise.start <= @now and promise.left == 0s
      } else {
        promise.left == 0s or result.until <= promise.start
      }
      :idle => result.until <= promise.start
      :outage => true
    }
  } by {
    can_be_on_time(self, promise)
  }

  // The job that runs is in the queue, and no job that could have had its turn goes before it.
  claim if result.action is :run(id) | :run_spare(id) { @holds(id) }
  claim every chosen in @promises {
    every other in @promises {
      if goes_before(other, chosen) and other.start < result.until {
        (result.action != :run(chosen.id) or other.left == 0s)
          and (result.action != :run_spare(chosen.id)
            or (@shortages.of(other.id) == 0s and result.until - @now <= @shortages.of(chosen.id)))
      }
    }
  }

  // A job that has had all its declared work never runs while a short job could.
  claim if result.action is :run_spare(id) and result.until - @now > @shortages.of(id) {
    every other in @promises {
      other.id == id or @shortages.of(other.id) == 0s or result.until <= other.start
    }
  }

  dispatch.next_step(@promises, @shortages, @downtime.calendar, @now)
}

// Moves the queue's clock on, and takes it that you've been following `next_step`. Call this before
// any other change to the queue, so that the time is charged to the job that had it.
//
// Any time past the end of that step is lost, since you hadn't been told what to do with it. The
// result lists the promises that no longer fit in full, and is empty if you weren't late.
pub fn Queue.advance(edit self, to: Moment) -> List<Shortfall> fails ClockWentBack {
  claim terminates
  claim fails == (to < old @now)
  claim if fails { identical(self, old self) } else { @now == to and @keeps_downtime(old self) }
  claim if succeeds and to <= (old self).next_step().until {
    result.is_empty() and @keeps_schedule(old self)
  }

  claim @promises.size == old @promises.size
  claim if succeeds {
    every i, promise in old @promises {
      recovery.is_accounted_for((old self).charged(promise, to), @promises[i], result)
    }
  }

  spec owed = (old @promises).map(promise => (old self).charged(promise, to))
  claim if succeeds {
    recovery.are_real(result, owed, @promises)
      and recovery.is_least(result, owed, @downtime.calendar, to)
      and every i, promise in owed {
        @promises[i].left == promise.left
          or recovery.fills_from_now_to_deadline(@promises, i, @downtime.calendar, to)
      }
  }

  // A job is short by what's cut from it, less the spare time that it's given.
  claim if succeeds {
    every i, promise in owed {
      recovery.outstanding_work(@promises[i], @shortages)
        == promise.left.micros() + (old self).still_short(promise.id, to).micros()
    }
  }

  // Being late never costs the jobs more, between them, than the time that was lost.
  claim if succeeds {
    recovery.total_cut(result) <= max(to - (old self).next_step().until, 0s).micros()
  }

  if to < @now { fail ClockWentBack { by: @now - to } }

  @use_step(to)
  shortfalls = if @now < to { @lose_time(to) } else { [] }
  @forget_past()
  shortfalls
}

// Follows the next step as far as `to`, or to its end. Spare time makes short work good.
fn Queue.use_step(edit self, to: Moment) {
  proved require @now <= to

  (step, began) = (@next_step(), @now)
  @follow(min(to, step.until))
  if step.action is :run_spare(id) { @shortages.make_good(id, @now - began) }
}

// Moves on to `to` with nothing done, and cuts the promises that no longer fit.
fn Queue.lose_time(edit self, to: Moment) -> List<Shortfall> {
  proved require @now < to
  claim recovery.total_cut(result) <= (to - old @now).micros()

  @now = to
  shortfalls = recovery.cut_for_lateness(edit @promises, edit @shortages, @downtime.calendar, to)
  proof fits_after_lateness(old self, @promises, to)
  proof full_after_lateness(old self, @promises, to)
  proof cut_is_at_most_time_lost(old self, to, shortfalls)
  shortfalls
}

// Frees the memory of the down time that's over.
fn Queue.forget_past(edit self) {
  claim @now == old @now and @promises == old @promises and identical(@shortages, old @shortages)
  claim @keeps_downtime(old self) and @keeps_schedule(old self) by {
    finished_jobs_change_nothing(old self, self)
  }

  claim every to: Moment {
    if @now <= to {
      @downtime.calendar.supply(@now, to) == (old @downtime).calendar.supply(@now, to)
    }
  } by {
    calendar.supply_is_at_most(@downtime.calendar, (old @downtime).calendar, @now, to)
    calendar.supply_is_at_most((old @downtime).calendar, @downtime.calendar, @now, to)
  }

  @downtime.forget_before(@now)
  proof fits_with_more_time(@promises, old @downtime.calendar, @downtime.calendar, @now)
  proof full_with_less_time(@promises, old @downtime.calendar, @downtime.calendar, @now)
}

// Moves on to a moment within the current step, and charges the job that it runs.
fn Queue.follow(edit self, to: Moment) {
  proved require @now <= to <= @next_step().until
  claim never allocates  // `plan` calls this for every step, so it mustn't rebuild anything.
  claim @now == to and @keeps_downtime(old self) and @promises.size == old @promises.size
  claim every i, promise in old @promises { @promises[i] == (old self).charged(promise, to) }
  claim identical(@shortages, old @shortages)

  claim @keeps_schedule(old self) by { following_keeps_schedule(old self, self) }

  proof step_supply(self, to)
  if dispatch.first_ready(@promises, @now) is some(place) {
    @promises[place].left -= @downtime.calendar.available(Interval { from: @now, to })
  }

  proof fits_after_step(old self, @promises, to)
  proof full_after_step(old self, @promises, to)
  @now = to
}

// Returns when each job will run, in order, if they all take their promised work and nothing else
// changes. It leaves out spare time, and so the work that jobs are short by.
pub fn Queue.plan(self) -> List<Slot> {
  claim terminates
  claim every moment: Moment {
    moment < @now or shown_at(result, moment) == @runs_at(moment)
  }

  claim are_in_order(result) and every slot in result { @allows(slot) }
  claim every promise in @promises { time_shown(result, promise.id) == promise.left.micros() }

  // Only promised work is planned, so the copy leaves out short work, and jobs with no promise.
  var future = Queue { ..self, shortages: Shortages.new() }, slots = List<Slot>()
  future.promises.retain(promise => promise.left > 0s)
  prove future.promises == schedule.with_work_left(@promises)
  prove schedule.with_work_left(future.promises) == schedule.with_work_left(@promises)
  proof finished_jobs_change_nothing(self, future)
  while not future.promises.is_empty() {
    decreases (end_of_time - future.now).micros()
    invariant every promise in future.promises { promise.left > 0s }
    invariant is_future_of(future, self)
    invariant shows_schedule_until(slots, self, future.now)
    invariant every promise in @promises { adds_up(promise, slots, future) }

    proof can_be_on_time(future, future.promises[0])
    proof step_follows_schedule(future)
    step = future.next_step()
    interval = Interval { from: future.now, to: step.until }
    future.follow(step.until)
    if step.action is :run(id) {
      slots.push(Slot { id, interval })
      if future.work_left(id) == 0s { _ = future.remove(id) }
    }
  }

  prove every moment: Moment { future.runs_at(moment) is none } by {
    schedule.nothing_to_run(future.promises, future.downtime.calendar, future.now, moment)
  }

  slots
}
