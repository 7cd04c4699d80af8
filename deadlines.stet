// An earliest-deadline-first queue for one worker. It accepts new work only if every promise that
// it has made still fits, and otherwise offers the earliest deadline that would.
//
// The queue runs nothing and reads no clock. You tell it the time, and it tells you what to run.

pub module

must only panic explicitly
must terminate

part queue/specs
part proofs/full, proofs/deadlines

import ./admission { Bottleneck, find_bottleneck }
import ./calendar { Calendar }
import ./demand {
  busy_never_falls, busy_until, busy_with_one_more, demand, demand_is_at_most, demand_shrinks, fits,
  full_when_busy, has_room, in_deadline_order, fills_its_window, is_full, only_prefix_is_due,
  prefix_is_due, share, stays_full, work_ends,
}
import ./dispatch { goes_before }
import ./downtime { Downtime }
import ./jobs { Promise }
import ./offers
import ./recovery
import ./schedule
import ./shortages { Shortages }
import ./time_set

pub type Action = dispatch.Action
pub type Interval = time_set.Interval
pub type Job = jobs.Job
pub type JobId = jobs.JobId
pub type Offers = offers.Offers
pub type Overload = admission.Overload
pub type Shortfall = recovery.Shortfall
pub type Step = dispatch.Step
pub type Work = jobs.Work

// The last Moment there is, some 18,000 years from now. It stands for "never".
pub const end_of_time: Moment = time_set.end_of_time

// Why a job wasn't accepted. `earliest_deadline` is none if the work can't be done by
// `end_of_time`.
pub data Refusal { overload: Overload, earliest_deadline: Moment? }

pub Refusal is Shown {
  fn text(self) -> Text {
    match @earliest_deadline {
      some(deadline) => "{@overload}; the earliest deadline is {deadline}"
      none => "{@overload}; no deadline would do"
    }
  }
}

// Why a job wasn't changed. The overload's figures leave out the job's own old promise.
pub data ChangeRefusal { overload: Overload, offers: Offers }

pub ChangeRefusal is Shown {
  fn text(self) -> Text { "{@overload}; {@offers}" }
}

// The id isn't that of a job in the queue.
pub data NoSuchJob { id: JobId }

pub NoSuchJob is Shown {
  fn text(self) -> Text { "job {@id} isn't in the queue" }
}

// Where a job in the queue stands.
pub data Terms {
  id: JobId,
  start: Moment,  // As last accepted, even if it has passed.
  deadline: Moment,
  work_left: Duration,  // The work that it's still promised.
  short_by: Duration,   // The work that was cut from it, and hasn't been made good.
}

// A stretch of time that the plan gives to one job.
pub data Slot { id: JobId, interval: Interval }

// `advance` was given a time before the queue's `now`.
pub data ClockWentBack { by: Duration }

pub ClockWentBack is Shown {
  fn text(self) -> Text { "the clock went back by {@by}" }
}

pub type Queue {
  pub readonly now: Moment,
  downtime: Downtime,
  promises: List<Promise>,  // In order of deadline, and then of acceptance.
  shortages: Shortages,
  accepted: Size,
}
  claim @downtime.since <= @now
  claim fits(@promises, @downtime.calendar, @now)
  claim in_deadline_order(@promises)
  claim every i, promise in @promises {
    every j in 0..i { goes_before(@promises[j], promise) }
  }
  claim every i, promise in @promises {
    @has_issued(promise.id) and every j in 0..i { @promises[j].id != promise.id }
  }
  // No job is short while more of its work could be promised.
  claim recovery.short_only_when_full(@promises, @shortages, @downtime.calendar, @now)
  claim every promise in @promises { recovery.outstanding_work(promise, @shortages) <= 1 << 60 }
  claim every id: JobId { @short_by(id) == 0s or @holds(id) }
  // Only `submit` gives out a number, and nothing takes one back or brings a job in.
  claim every method except [submit] {
    @accepted == old @accepted and every promise in @promises { (old self).holds(promise.id) }
  }
  // No other call frees or takes time of either kind.
  claim every method except [add_outage, cancel_outages, move_outage] {
    @downtime.planned.matches(old @downtime.planned, @now)
  }
  claim every method except [add_breakdown, cancel_outages, end_breakdowns] {
    @downtime.broken.matches(old @downtime.broken, @now)
  }

pub fn Queue.new(now: Moment) -> Queue {
  claim result.now == now and result.promises.is_empty() and result.accepted == 0
  claim every moment: Moment { not result.downtime.calendar.is_down(moment) }

  always_up = Downtime.new()
  proof calendar.uptime_never_falls(always_up.calendar)
  Queue { now, downtime: always_up, promises: [], shortages: Shortages.new(), accepted: 0 }
}

// Accepts a job if it can be on time without making any other late. A start that has passed counts
// as now.
pub fn Queue.submit(edit self, job: Job) -> JobId fails Refusal {
  claim terminates
  claim succeeds == (old self).has_room_for(job.start, job.work, job.deadline)
  claim if fails Refusal(refusal) {
    identical(self, old self)
      and @is_cause(refusal.overload, job.start, job.deadline)
      and refusal.overload.requested == job.work
      and @is_best_offer(refusal.earliest_deadline, job.start, job.work)
  }

  claim if succeeds { Int(result) == @accepted and @accepted == old @accepted + 1 }
  claim if succeeds {
    @owes(result, job, job.work) and @promises.size == old @promises.size + 1
  }

  claim if succeeds {
    every promise in @promises { promise.id == result or (old @promises).has(promise) }
  }

  claim every promise in old @promises { @promises.has(promise) }
  claim @now == old @now and identical(@downtime, old @downtime)
  claim identical(@shortages, old @shortages) and if succeeds { @short_by(result) == 0s }

  bottleneck = find_bottleneck(@promises, @downtime.calendar, @now, job.start, job.work)
  if bottleneck.overload(@promises, @downtime.calendar, @now, job.work, job.deadline)
      is some(overload) {
    fail Refusal {
      overload,
      earliest_deadline: @downtime.calendar.first_reaching(bottleneck.finish),
    }
  }

  id = JobId(@accepted + 1)
  place = @promises.partition_point(promise => promise.deadline <= job.deadline)
  @promises.insert(place, Promise { id, start: job.start, deadline: job.deadline, left: job.work })
  proof beside_another(old @promises, @promises, place, @downtime.calendar, @now)
  @accepted += 1  // The package's one guard: after 2^56 jobs, it panics rather than reuse a number.
  id
}

// Returns the earliest deadline with which `submit` would accept this work, or none if it can't be
// done by `end_of_time`. Nothing is reserved, so the answer may change when the queue does.
pub fn Queue.earliest_deadline(self, start: Moment, work: Work) -> Moment? {
  claim terminates
  claim @is_best_offer(result, start, work)

  @downtime.calendar.first_reaching(
    find_bottleneck(@promises, @downtime.calendar, @now, start, work).finish
  )
}

// Gives a job new terms, if they fit beside every other promise. `job.work` is all that it's to
// have from now on, so it's no longer short or an overrun. It keeps its id, and its place in the
// order of acceptance. Short jobs are promised as much of their work again as then fits.
pub fn Queue.change(edit self, id: JobId, job: Job) fails ChangeRefusal | NoSuchJob {
  claim terminates
  claim (fails NoSuchJob) == not (old self).holds(id)
  claim succeeds == ((old self).holds(id) and (old self).has_room_to_change(id, job))
  claim if fails { identical(self, old self) }
  claim if fails ChangeRefusal(refusal) {
    admission.is_real(refusal.overload, @others(id), @downtime.calendar, @now)
      and refusal.overload.interval.from <= max(job.start, @now)
      and job.deadline <= refusal.overload.interval.to
      and refusal.overload.requested == job.work
      and @are_best_offers(refusal.offers, id, job)
  }

  claim if succeeds { @owes(id, job, job.work) and @short_by(id) == 0s }
  claim every earlier in old @promises {
    earlier.id == id or any promise in @promises { @carries_on(promise, old self, earlier) }
  }

  claim every promise in @promises {
    promise.id == id or any earlier in old @promises { @carries_on(promise, old self, earlier) }
  }

  spec kept = (old self).others(id)
  claim if succeeds {
    any at, changed in @promises {
      changed.id == id and at <= kept.size and @gave_in_order(kept[..at] + [changed] + kept[at..])
    }
  }

  claim @now == old @now and identical(@downtime, old @downtime)

  others = @set_aside(id)
  bottleneck = find_bottleneck(others, @downtime.calendar, @now, job.start, job.work)
  if bottleneck.overload(others, @downtime.calendar, @now, job.work, job.deadline)
      is some(overload) {
    fail ChangeRefusal { overload, offers: @offers_beside(others, bottleneck, id, job) }
  }

  place = others.partition_point(other => (other.deadline, Int(other.id)) < (job.deadline, Int(id)))
  @promises = others
  @promises.insert(place, Promise { id, start: job.start, deadline: job.deadline, left: job.work })
  proof beside_another(kept, @promises, place, @downtime.calendar, @now)
  spec placed = @promises
  prove every earlier in old @promises { earlier.id == id or placed.has(earlier) }
  prove every promise in placed { promise.id == id or (old @promises).has(promise) }
  @shortages.forget(id)
  recovery.give_back(edit @promises, edit @shortages, @downtime.calendar, @now)
  prove placed == kept[..place] + [@promises[place]] + kept[place..]
  prove every earlier in old @promises { @promises.any(promise => promise.id == earlier.id) }
}

// Returns the earliest deadline and the most work that a job could be changed to, each with the
// rest of these terms. Nothing is reserved, so the answers may change when the queue does.
pub fn Queue.offers(self, id: JobId, job: Job) -> Offers fails NoSuchJob {
  claim terminates
  claim succeeds == @holds(id)
  claim if succeeds { @are_best_offers(result, id, job) }

  others = @set_aside(id)
  bottleneck = find_bottleneck(others, @downtime.calendar, @now, job.start, job.work)
  @offers_beside(others, bottleneck, id, job)
}

// Returns a job's offers, given the other jobs' promises and the bottleneck that they make for it.
fn Queue.offers_beside(
  self,
  others: [Promise],
  bottleneck: Bottleneck,
  id: JobId,
  job: Job,
) -> Offers {
  proved require in_deadline_order(others), fits(others, @downtime.calendar, @now)
  proved require bottleneck.finish > 0

  wanted = Promise { id, start: job.start, deadline: job.deadline, left: job.work }
  Offers {
    earliest_deadline: @downtime.calendar.first_reaching(bottleneck.finish),
    most_work: offers.most_work(others, @downtime.calendar, @now, wanted),
  }
}

// Returns the promises without that job's. Nothing is given back in its place.
fn Queue.set_aside(self, id: JobId) -> List<Promise> fails NoSuchJob {
  claim succeeds == @holds(id)
  claim if succeeds {
    result == @others(id) and in_deadline_order(result) and fits(result, @downtime.calendar, @now)
  }

  place = @promises.find_where(promise => promise.id == id) else fail NoSuchJob { id }
  var others = copy @promises
  _ = others.remove(place)
  others
}

// Plans an outage, unless it would make a job late. It may overlap others, and any part of it that
// has passed is ignored.
pub fn Queue.add_outage(edit self, outage: Interval) fails Overload {
  claim terminates
  claim if fails Overload(overload) {
    identical(self, old self)
      and @is_cause(overload, outage.from, outage.to)
      and overload.requested.micros()
        == @downtime.calendar.supply(max(outage.from, @now), outage.to)
  }

  spec before = old @downtime
  claim if succeeds {
    @downtime.planned.is_edit_of(before.planned, @now, removed: none, added: outage)
      and @downtime.all().is_edit_of(before.all(), @now, removed: none, added: outage)
  }

  claim @now == old @now and @promises == old @promises and identical(@shortages, old @shortages)

  plan_outage(edit @downtime, outage, @promises, @now)
  proof full_with_less_time(@promises, old @downtime.calendar, @downtime.calendar, @now)
}

// Adds what's left of an outage to the down time, unless the promises would no longer fit.
fn plan_outage(edit down: Downtime, outage: Interval, promises: [Promise], now: Moment)
    fails Overload {
  proved require in_deadline_order(promises), fits(promises, down.calendar, now)
  claim fits(promises, down.calendar, now)

  if outage.to <= now { return }

  // An outage asks as much as a job that needs all the time in it.
  ahead = Interval { from: max(outage.from, now), to: outage.to }
  lost = down.calendar.available(ahead)
  if Work.of(lost) is some(work) {
    bottleneck = find_bottleneck(promises, down.calendar, now, ahead.from, work)
    if bottleneck.overload(promises, down.calendar, now, work, ahead.to) is some(overload) {
      fail overload
    }
  }

  down.add(:outage, ahead)
  proof fits_with_outage(promises, old down.calendar, down.calendar, now, ahead, lost)
}

// Records an outage that can't be refused, and returns the promises that it cuts. It may be ahead,
// and may overlap others, and any part of it that has passed is ignored. So to report a stall, call
// this first, and then `advance` to its end.
pub fn Queue.add_breakdown(edit self, breakdown: Interval) -> List<Shortfall> {
  claim terminates

  spec before = old @downtime
  claim @downtime.broken.is_edit_of(before.broken, @now, removed: none, added: breakdown)
  claim @downtime.all().is_edit_of(before.all(), @now, removed: none, added: breakdown)
  claim @now == old @now and @promises.size == old @promises.size
  claim every i, promise in old @promises {
    recovery.is_accounted_for(promise, @promises[i], result)
      and recovery.outstanding_work(@promises[i], @shortages)
        == recovery.outstanding_work(promise, old @shortages)
  }

  // A job is only cut if it and the jobs before it fill some interval that holds its window.
  claim every i, promise in old @promises {
    @promises[i].left == promise.left or fills_its_window(@promises, i, @downtime.calendar, @now)
  }

  claim recovery.are_real(result, old @promises, @promises)
  claim recovery.total_cut(result)
    == recovery.total_left(old @promises) - recovery.total_left(@promises)

  // It cuts no more than it has to, and no more than the working time that it takes away.
  claim every other: [Promise] {
    if recovery.is_cut_from(other, old @promises) and fits(other, @downtime.calendar, @now) {
      recovery.total_left(other) <= recovery.total_left(@promises)
    }
  } by {
    recovery.keeps_the_most(old @promises, @promises, @downtime.calendar, @now)
  }

  spec taken =
    (old @downtime.calendar).supply(max(breakdown.from, old @now), max(breakdown.to, old @now))
  claim recovery.total_cut(result) <= taken <= (breakdown.to - breakdown.from).micros() by {
    calendar.supply_is_bounded(
      old @downtime.calendar,
      max(breakdown.from, @now),
      max(breakdown.to, @now),
    )
  }

  if breakdown.to <= @now { return [] }

  ahead = Interval { from: max(breakdown.from, @now), to: breakdown.to }
  @downtime.add(:breakdown, ahead)
  shortfalls = recovery.cut_for_breakdown(edit @promises, edit @shortages, @downtime.calendar, @now)
  proof recovery.full_after_breakdown(
    old @promises,
    old @downtime.calendar,
    @promises,
    @downtime.calendar,
    @now,
  )
  proof recovery.cut_is_at_most_time_taken(
    old @promises,
    old @downtime.calendar,
    @promises,
    @downtime.calendar,
    @now,
  )
  proof time_taken(old @downtime.calendar, @downtime.calendar, @now, ahead)
  shortfalls
}

// Ends any breakdowns in an interval, and leaves the planned outages. Any part of it that has
// passed is ignored. Short jobs are promised as much of their work again as then fits.
pub fn Queue.end_breakdowns(edit self, interval: Interval) {
  claim terminates

  spec before = old @downtime
  claim @downtime.broken.is_edit_of(before.broken, @now, removed: interval, added: none)
  claim every moment: Moment {
    moment < @now
      or @downtime.calendar.is_down(moment)
        == if interval.from <= moment < interval.to {
          before.planned.has(moment)
        } else {
          before.calendar.is_down(moment)
        }
  }

  claim @now == old @now and @promises.size == old @promises.size
  claim every i, earlier in old @promises { @carries_on(@promises[i], old self, earlier) }
  claim @gave_in_order(old @promises)

  @downtime.remove(:breakdown, interval)
  proof fits_with_more_time(@promises, old @downtime.calendar, @downtime.calendar, @now)
  recovery.give_back(edit @promises, edit @shortages, @downtime.calendar, @now)
}

// Makes the worker available for the whole of an interval, whatever outages or breakdowns lie in
// it. Short jobs are promised as much of their work again as then fits.
pub fn Queue.cancel_outages(edit self, interval: Interval) {
  claim terminates

  spec before = old @downtime
  claim @downtime.planned.is_edit_of(before.planned, @now, removed: interval, added: none)
  claim @downtime.broken.is_edit_of(before.broken, @now, removed: interval, added: none)
  claim @downtime.all().is_edit_of(before.all(), @now, removed: interval, added: none)
  claim @now == old @now and @promises.size == old @promises.size
  claim every i, earlier in old @promises { @carries_on(@promises[i], old self, earlier) }
  claim @gave_in_order(old @promises)

  @downtime.clear(interval)
  proof fits_with_more_time(@promises, old @downtime.calendar, @downtime.calendar, @now)
  recovery.give_back(edit @promises, edit @shortages, @downtime.calendar, @now)
}

// Takes the planned outages out of the old time and plans the new one, unless that would make a job
// late, and then nothing changes. Breakdowns stay, and the overload's figures count the rest of the
// old time as available. Short jobs are promised as much of their work again as fits after the
// move.
pub fn Queue.move_outage(edit self, old_time: Interval, new_time: Interval) fails Overload {
  claim terminates

  spec before = old @downtime
  spec freed = before.minus(:outage, old_time).calendar
  spec moved = before.minus(:outage, old_time).plus(:outage, new_time).calendar
  claim succeeds == fits(old @promises, moved, old @now)
  claim if fails Overload(overload) {
    identical(self, old self)
      and admission.is_real(overload, @promises, freed, @now)
      and overload.interval.from <= max(new_time.from, @now)
      and new_time.to <= overload.interval.to
      and overload.requested.micros() == freed.supply(max(new_time.from, @now), new_time.to)
  }

  claim if succeeds {
    @downtime.planned.is_edit_of(before.planned, @now, removed: old_time, added: new_time)
      and @gave_in_order(old @promises)
  }

  claim @now == old @now and @promises.size == old @promises.size
  claim every i, earlier in old @promises { @carries_on(@promises[i], old self, earlier) }

  // The move is made on a copy, so that a refusal leaves the old outage in place.
  var trial = @downtime.minus(:outage, old_time)
  proof fits_with_more_time(@promises, @downtime.calendar, freed, @now)
  proof outage_needs_room(@promises, freed, moved, @now, new_time)
  plan_outage(edit trial, new_time, @promises, @now)
  @downtime = trial
  recovery.give_back(edit @promises, edit @shortages, @downtime.calendar, @now)
}

// Says what to run now, and for how long. Ask again after any change to the queue.
pub fn Queue.next_step(self) -> Step {
  claim terminates
  claim result.until > @now or result.until == end_of_time
  claim dispatch.stays(@downtime.calendar, @now, result.until, result.action == :outage)
  claim every promise in @promises {
    match result.action {
      :run(id) => promise.id != id
        or (promise.start <= @now
          and result.until <= promise.deadline
          and promise.left > 0s
          and result.until - @now <= promise.left)
      :run_spare(id) => if promise.id == id {
        promise.start <= @now and promise.left == 0s
      } else {
        promise.left == 0s or result.until <= promise.start
      }
      :idle => result.until <= promise.start
      :outage => true
    }
  } by {
    can_be_on_time(self, promise)
  }

  // The job that runs is in the queue, and no job that could have had its turn goes before it.
  claim if result.action is :run(id) | :run_spare(id) { @holds(id) }
  claim every chosen in @promises {
    every other in @promises {
      if goes_before(other, chosen) and other.start < result.until {
        (result.action != :run(chosen.id) or other.left == 0s)
          and (result.action != :run_spare(chosen.id)
            or (@shortages.of(other.id) == 0s and result.until - @now <= @shortages.of(chosen.id)))
      }
    }
  }

  // A job that has had all its declared work never runs while a short job could.
  claim if result.action is :run_spare(id) and result.until - @now > @shortages.of(id) {
    every other in @promises {
      other.id == id or @shortages.of(other.id) == 0s or result.until <= other.start
    }
  }

  dispatch.next_step(@promises, @shortages, @downtime.calendar, @now)
}

// Returns when each job will run, in order, if they all take their promised work and nothing else
// changes. It leaves out spare time, and so the work that jobs are short by.
pub fn Queue.plan(self) -> List<Slot> {
  claim terminates
  claim every moment: Moment {
    moment < @now or shown_at(result, moment) == @runs_at(moment)
  }

  claim are_in_order(result) and every slot in result { @allows(slot) }
  claim every promise in @promises { time_shown(result, promise.id) == promise.left.micros() }

  // Only promised work is planned, so the copy leaves out short work, and jobs with no promise.
  var future = Queue { ..self, shortages: Shortages.new() }, slots = List<Slot>()
  future.promises.retain(promise => promise.left > 0s)
  prove future.promises == schedule.with_work_left(@promises)
  prove schedule.with_work_left(future.promises) == schedule.with_work_left(@promises)
  proof finished_jobs_change_nothing(self, future)
  while not future.promises.is_empty() {
    decreases (end_of_time - future.now).micros()
    invariant every promise in future.promises { promise.left > 0s }
    invariant is_future_of(future, self)
    invariant shows_schedule_until(slots, self, future.now)
    invariant every promise in @promises { adds_up(promise, slots, future) }

    proof can_be_on_time(future, future.promises[0])
    proof step_follows_schedule(future)
    step = future.next_step()
    interval = Interval { from: future.now, to: step.until }
    future.follow(step.until)
    if step.action is :run(id) {
      slots.push(Slot { id, interval })
      if future.work_left(id) == 0s { _ = future.remove(id) }
    }
  }

  prove every moment: Moment { future.runs_at(moment) is none } by {
    schedule.nothing_to_run(future.promises, future.downtime.calendar, future.now, moment)
  }

  slots
}

// Moves the queue's clock on, and takes it that you've been following `next_step`. Call this before
// any other change to the queue, so that the time is charged to the job that had it.
//
// Any time past the end of that step is lost, since you hadn't been told what to do with it. The
// result lists the promises that no longer fit in full, and is empty if you weren't late.
pub fn Queue.advance(edit self, to: Moment) -> List<Shortfall> fails ClockWentBack {
  claim terminates
  claim fails == (to < old @now)
  claim if fails { identical(self, old self) } else { @now == to and @keeps_downtime(old self) }
  claim if succeeds and to <= (old self).next_step().until {
    result.is_empty() and @keeps_schedule(old self)
  }

  claim @promises.size == old @promises.size
  claim if succeeds {
    every i, promise in old @promises {
      recovery.is_accounted_for((old self).charged(promise, to), @promises[i], result)
    }
  }

  spec owed = (old @promises).map(promise => (old self).charged(promise, to))
  claim if succeeds {
    recovery.are_real(result, owed, @promises)
      and recovery.is_least(result, owed, @downtime.calendar, to)
      and every i, promise in owed {
        @promises[i].left == promise.left
          or recovery.fills_from_now_to_deadline(@promises, i, @downtime.calendar, to)
      }
  }

  // A job is short by what's cut from it, less the spare time that it's given.
  claim if succeeds {
    every i, promise in owed {
      recovery.outstanding_work(@promises[i], @shortages)
        == promise.left.micros() + (old self).still_short(promise.id, to).micros()
    }
  }

  // Being late never costs the jobs more, between them, than the time that was lost.
  claim if succeeds {
    recovery.total_cut(result) <= max(to - (old self).next_step().until, 0s).micros()
  }

  if to < @now { fail ClockWentBack { by: @now - to } }

  @use_step(to)
  shortfalls = if @now < to { @lose_time(to) } else { [] }
  @forget_past()
  shortfalls
}

// Follows the next step as far as `to`, or to its end. Spare time makes short work good.
fn Queue.use_step(edit self, to: Moment) {
  proved require @now <= to

  (step, began) = (@next_step(), @now)
  @follow(min(to, step.until))
  if step.action is :run_spare(id) { @shortages.make_good(id, @now - began) }
}

// Moves on to `to` with nothing done, and cuts the promises that no longer fit.
fn Queue.lose_time(edit self, to: Moment) -> List<Shortfall> {
  proved require @now < to
  claim recovery.total_cut(result) <= (to - old @now).micros()

  @now = to
  shortfalls = recovery.cut_for_lateness(edit @promises, edit @shortages, @downtime.calendar, to)
  proof fits_after_lateness(old self, @promises, to)
  proof full_after_lateness(old self, @promises, to)
  proof cut_is_at_most_time_lost(old self, to, shortfalls)
  shortfalls
}

// Frees the memory of the down time that's over.
fn Queue.forget_past(edit self) {
  claim @now == old @now and @promises == old @promises and identical(@shortages, old @shortages)
  claim @keeps_downtime(old self) and @keeps_schedule(old self) by {
    finished_jobs_change_nothing(old self, self)
  }

  claim every to: Moment {
    if @now <= to {
      @downtime.calendar.supply(@now, to) == (old @downtime).calendar.supply(@now, to)
    }
  } by {
    calendar.supply_is_at_most(@downtime.calendar, (old @downtime).calendar, @now, to)
    calendar.supply_is_at_most((old @downtime).calendar, @downtime.calendar, @now, to)
  }

  @downtime.forget_before(@now)
  proof fits_with_more_time(@promises, old @downtime.calendar, @downtime.calendar, @now)
  proof full_with_less_time(@promises, old @downtime.calendar, @downtime.calendar, @now)
}

// Moves on to a moment within the current step, and charges the job that it runs.
fn Queue.follow(edit self, to: Moment) {
  proved require @now <= to <= @next_step().until
  claim never allocates  // `plan` calls this for every step, so it mustn't rebuild anything.
  claim @now == to and @keeps_downtime(old self) and @promises.size == old @promises.size
  claim every i, promise in old @promises { @promises[i] == (old self).charged(promise, to) }
  claim identical(@shortages, old @shortages)

  claim @keeps_schedule(old self) by { following_keeps_schedule(old self, self) }

  proof step_supply(self, to)
  if dispatch.first_ready(@promises, @now) is some(place) {
    @promises[place].left -= @downtime.calendar.available(Interval { from: @now, to })
  }

  proof fits_after_step(old self, @promises, to)
  proof full_after_step(old self, @promises, to)
  @now = to
}

// Removes a job that's done or no longer wanted, which frees the time that it didn't use. Short
// jobs are promised as much of their work again as then fits. Returns false if it isn't in the
// queue.
pub fn Queue.remove(edit self, id: JobId) -> Bool {
  claim terminates
  claim result == ((old self).work_left(id) is not none) and @work_left(id) is none
  claim every earlier in old @promises {
    earlier.id == id or any promise in @promises { @carries_on(promise, old self, earlier) }
  }

  claim every promise in @promises {
    any earlier in old @promises { @carries_on(promise, old self, earlier) }
  }

  claim if (old self).work_left(id) == 0s {
    (every promise in old @promises { promise.id == id or @promises.has(promise) })
      and every promise in @promises { (old @promises).has(promise) }
  }

  claim if result { @gave_in_order((old self).others(id)) }
  claim result or identical(self, old self)
  claim @now == old @now and identical(@downtime, old @downtime)
  claim if (old self).work_left(id) == 0s { @keeps_schedule(old self) } by {
    finished_jobs_change_nothing(old self, self)
  }

  place = @promises.find_where(promise => promise.id == id) else return false
  @shortages.forget(id)
  removed = @promises.remove(place)
  proof beside_another(@promises, old @promises, place, @downtime.calendar, @now)
  proof recovery.full_had_their_turn(@promises, @downtime.calendar, @now)
  if removed.left > 0s {
    recovery.give_back(edit @promises, edit @shortages, @downtime.calendar, @now)
  }

  true
}

// Returns the work that a job is still promised, or none if it isn't in the queue. It leaves out
// what the job is short by. At 0s the job only gets spare time.
pub fn Queue.work_left(self, id: JobId) -> Duration? {
  claim terminates
  claim (result is none) == @promises.all(promise => promise.id != id)
  claim every promise in @promises { promise.id != id or result == promise.left }

  @promises.first_where(promise => promise.id == id)?.left
}

// Returns a job's terms, or none if it isn't in the queue.
pub fn Queue.terms(self, id: JobId) -> Terms? {
  claim terminates
  claim (result is none) == not @holds(id)
  claim every promise in @promises {
    promise.id != id or (result is some(terms) and @describes(terms, promise))
  }

  @terms_of(try @promises.first_where(promise => promise.id == id))
}

// Returns the terms of every job, in order of deadline and then of acceptance.
pub fn Queue.jobs(self) -> List<Terms> {
  claim terminates
  claim result.size == @promises.size
  claim every i, promise in @promises { @describes(result[i], promise) }

  @promises.map(promise => @terms_of(promise))
}

fn Queue.terms_of(self, promise: Promise) -> Terms {
  Promise { id, start, deadline, left } = promise
  Terms { id, start, deadline, work_left: left, short_by: @shortages.of(id) }
}

// Returns the jobs that are short, in order of deadline and then of acceptance. Each has the work
// that was cut from it and hasn't been made good.
pub fn Queue.short_jobs(self) -> List<Shortfall> {
  claim terminates
  claim every short in result { short.work > 0s and short.work == @short_by(short.id) }
  claim every id: JobId {
    @short_by(id) == 0s or result.has(Shortfall { id, work: @short_by(id) })
  }

  @promises
    .filter(promise => @shortages.of(promise.id) > 0s)
    .map(promise => Shortfall { id: promise.id, work: @shortages.of(promise.id) })
}
