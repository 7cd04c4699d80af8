// An earliest-deadline-first queue for one worker. It accepts new work only if every promise that
// it has made still fits, and otherwise offers the earliest deadline that would.
//
// The queue runs nothing and reads no clock. You tell it the time, and it tells you what to run.
//
// This file has the types, and the calls that submit, remove and look up jobs. The rest are in:
// - queue/running.stet: `next_step`, `advance` and `plan`
// - queue/changes.stet: `change` and `offers`
// - queue/outages.stet: the calls on planned outages and breakdowns
// - queue/specs.stet: the spec functions that the claims use

pub module

must only panic explicitly
must terminate

part queue/changes, queue/outages, queue/running, queue/specs
part proofs/full, proofs/deadlines

import ./admission { Bottleneck, find_bottleneck }
import ./calendar { Calendar }
import ./demand {
  busy_never_falls, busy_until, busy_with_one_more, demand, demand_is_at_most, demand_shrinks,
  fills_its_window, fits, full_when_busy, has_room, in_deadline_order, is_full, only_prefix_is_due,
  prefix_is_due, share, stays_full, work_ends,
}
import ./dispatch { goes_before }
import ./downtime { Downtime }
import ./jobs { Promise }
import ./offers
import ./recovery
import ./schedule
import ./shortages { Shortages }
import ./time_set

pub type Action = dispatch.Action
pub type Interval = time_set.Interval
pub type Job = jobs.Job
pub type JobId = jobs.JobId
pub type Offers = offers.Offers
pub type Overload = admission.Overload
pub type Shortfall = recovery.Shortfall
pub type Step = dispatch.Step
pub type Work = jobs.Work

// The last Moment there is, some 18,000 years from now. It stands for "never".
pub const end_of_time: Moment = time_set.end_of_time

// Why a job wasn't accepted. `earliest_deadline` is none if the work can't be done by
// `end_of_time`.
pub data Refusal { overload: Overload, earliest_deadline: Moment? }

pub Refusal is Shown {
  fn text(self) -> Text {
    match @earliest_deadline {
      some(deadline) => "{@overload}; the earliest deadline is {deadline}"
      none => "{@overload}; no deadline would do"
    }
  }
}

// Why a job wasn't changed. The overload's figures leave out the job's own old promise.
pub data ChangeRefusal { overload: Overload, offers: Offers }

pub ChangeRefusal is Shown {
  fn text(self) -> Text { "{@overload}; {@offers}" }
}

// The id isn't that of a job in the queue.
pub data NoSuchJob { id: JobId }

pub NoSuchJob is Shown {
  fn text(self) -> Text { "job {@id} isn't in the queue" }
}

// Where a job in the queue stands.
pub data Terms {
  id: JobId,
  start: Moment,  // As last accepted, even if it has passed.
  deadline: Moment,
  work_left: Duration,  // The work that it's still promised.
  short_by: Duration,   // The work that was cut from it, and hasn't been made good.
}

// A stretch of time that the plan gives to one job.
pub data Slot { id: JobId, interval: Interval }

// `advance` was given a time before the queue's `now`.
pub data ClockWentBack { by: Duration }

pub ClockWentBack is Shown {
  fn text(self) -> Text { "the clock went back by {@by}" }
}

pub type Queue {
  pub readonly now: Moment,
  downtime: Downtime,
  promises: List<Promise>,  // In order of deadline, and then of acceptance.
  shortages: Shortages,
  accepted: Size,
}
  claim @downtime.since <= @now
  claim fits(@promises, @downtime.calendar, @now)
  claim in_deadline_order(@promises)
  claim every i, promise in @promises {
    every j in 0..i { goes_before(@promises[j], promise) }
  }
  claim every i, promise in @promises {
    @has_issued(promise.id) and every j in 0..i { @promises[j].id != promise.id }
  }
  // No job is short while more of its work could be promised.
  claim recovery.short_only_when_full(@promises, @shortages, @downtime.calendar, @now)
  claim every promise in @promises { recovery.outstanding_work(promise, @shortages) <= 1 << 60 }
  claim every id: JobId { @short_by(id) == 0s or @holds(id) }
  // Only `submit` gives out a number, and nothing takes one back or brings a job in.
  claim every method except [submit] {
    @accepted == old @accepted and every promise in @promises { (old self).holds(promise.id) }
  }
  // No other call frees or takes time of either kind.
  claim every method except [add_outage, cancel_outages, move_outage] {
    @downtime.planned.matches(old @downtime.planned, @now)
  }
  claim every method except [add_breakdown, cancel_outages, end_breakdowns] {
    @downtime.broken.matches(old @downtime.broken, @now)
  }

pub fn Queue.new(now: Moment) -> Queue {
  claim result.now == now and result.promises.is_empty() and result.accepted == 0
  claim every moment: Moment { not result.downtime.calendar.is_down(moment) }

  always_up = Downtime.new()
  proof calendar.uptime_never_falls(always_up.calendar)
  Queue { now, downtime: always_up, promises: [], shortages: Shortages.new(), accepted: 0 }
}

// Accepts a job if it can be on time without making any other late. A start that has passed counts
// as now.
pub fn Queue.submit(edit self, job: Job) -> JobId fails Refusal {
  claim terminates
  claim succeeds == (old self).has_room_for(job.start, job.work, job.deadline)
  claim if fails Refusal(refusal) {
    identical(self, old self)
      and @is_cause(refusal.overload, job.start, job.deadline)
      and refusal.overload.requested == job.work
      and @is_best_offer(refusal.earliest_deadline, job.start, job.work)
  }

  claim if succeeds { Int(result) == @accepted and @accepted == old @accepted + 1 }
  claim if succeeds {
    @owes(result, job, job.work) and @promises.size == old @promises.size + 1
  }

  claim if succeeds {
    every promise in @promises { promise.id == result or (old @promises).has(promise) }
  }

  claim every promise in old @promises { @promises.has(promise) }
  claim @now == old @now and identical(@downtime, old @downtime)
  claim identical(@shortages, old @shortages) and if succeeds { @short_by(result) == 0s }

  bottleneck = find_bottleneck(@promises, @downtime.calendar, @now, job.start, job.work)
  if bottleneck.overload(@promises, @downtime.calendar, @now, job.work, job.deadline)
      is some(overload) {
    fail Refusal {
      overload,
      earliest_deadline: @downtime.calendar.first_reaching(bottleneck.finish),
    }
  }

  id = JobId(@accepted + 1)
  place = @promises.partition_point(promise => promise.deadline <= job.deadline)
  @promises.insert(place, Promise { id, start: job.start, deadline: job.deadline, left: job.work })
  proof beside_another(old @promises, @promises, place, @downtime.calendar, @now)
  @accepted += 1  // The package's one guard: after 2^56 jobs, it panics rather than reuse a number.
  id
}

// Returns the earliest deadline with which `submit` would accept this work, or none if it can't be
// done by `end_of_time`. Nothing is reserved, so the answer may change when the queue does.
pub fn Queue.earliest_deadline(self, start: Moment, work: Work) -> Moment? {
  claim terminates
  claim @is_best_offer(result, start, work)

  bottleneck = find_bottleneck(@promises, @downtime.calendar, @now, start, work)
  @downtime.calendar.first_reaching(bottleneck.finish)
}

// Removes a job that's done or no longer wanted, which frees the time that it didn't use. Short
// jobs are promised as much of their work again as then fits. Returns false if it isn't in the
// queue.
pub fn Queue.remove(edit self, id: JobId) -> Bool {
  claim terminates
  claim result == ((old self).work_left(id) is not none) and @work_left(id) is none
  claim every earlier in old @promises {
    earlier.id == id or any promise in @promises { @carries_on(promise, old self, earlier) }
  }

  claim every promise in @promises {
    any earlier in old @promises { @carries_on(promise, old self, earlier) }
  }

  claim if (old self).work_left(id) == 0s {
    (every promise in old @promises { promise.id == id or @promises.has(promise) })
      and every promise in @promises { (old @promises).has(promise) }
  }

  claim if result { @gave_in_order((old self).others(id)) }
  claim result or identical(self, old self)
  claim @now == old @now and identical(@downtime, old @downtime)
  claim if (old self).work_left(id) == 0s { @keeps_schedule(old self) } by {
    finished_jobs_change_nothing(old self, self)
  }

  place = @promises.find_where(promise => promise.id == id) else return false
  @shortages.forget(id)
  removed = @promises.remove(place)
  proof beside_another(@promises, old @promises, place, @downtime.calendar, @now)
  proof recovery.full_had_their_turn(@promises, @downtime.calendar, @now)
  if removed.left > 0s {
    recovery.give_back(edit @promises, edit @shortages, @downtime.calendar, @now)
  }

  true
}

// Returns the work that a job is still promised, or none if it isn't in the queue. It leaves out
// what the job is short by. At 0s the job only gets spare time.
pub fn Queue.work_left(self, id: JobId) -> Duration? {
  claim terminates
  claim (result is none) == @promises.all(promise => promise.id != id)
  claim every promise in @promises { promise.id != id or result == promise.left }

  @promises.first_where(promise => promise.id == id)?.left
}

// Returns a job's terms, or none if it isn't in the queue.
pub fn Queue.terms(self, id: JobId) -> Terms? {
  claim terminates
  claim (result is none) == not @holds(id)
  claim every promise in @promises {
    promise.id != id or (result is some(terms) and @describes(terms, promise))
  }

  @terms_of(try @promises.first_where(promise => promise.id == id))
}

// Returns the terms of every job, in order of deadline and then of acceptance.
pub fn Queue.jobs(self) -> List<Terms> {
  claim terminates
  claim result.size == @promises.size
  claim every i, promise in @promises { @describes(result[i], promise) }

  @promises.map(promise => @terms_of(promise))
}

fn Queue.terms_of(self, promise: Promise) -> Terms {
  Promise { id, start, deadline, left } = promise
  Terms { id, start, deadline, work_left: left, short_by: @shortages.of(id) }
}

// Returns the jobs that are short, in order of deadline and then of acceptance. Each has the work
// that was cut from it and hasn't been made good.
pub fn Queue.short_jobs(self) -> List<Shortfall> {
  claim terminates
  claim every short in result { short.work > 0s and short.work == @short_by(short.id) }
  claim every id: JobId {
    @short_by(id) == 0s or result.has(Shortfall { id, work: @short_by(id) })
  }

  @promises
    .filter(promise => @shortages.of(promise.id) > 0s)
    .map(promise => Shortfall { id: promise.id, work: @shortages.of(promise.id) })
}
