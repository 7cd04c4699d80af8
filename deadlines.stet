// An earliest-deadline-first queue for one worker. It accepts new work only if every promise that
// it has made still fits, and otherwise offers the earliest deadline that would.
//
// The queue runs nothing and reads no clock. You tell it the time, and it tells you what to run.

pub module

import ./admission
import ./calendar { Calendar }
import ./demand { in_deadline_order }
import ./dispatch
import ./jobs { Promise }
import ./recovery

pub type Action = dispatch.Action
pub type Interval = calendar.Interval
pub type Job = jobs.Job
pub type JobId = jobs.JobId
pub type Overload = admission.Overload
pub type Shortfall = recovery.Shortfall
pub type Step = dispatch.Step
pub type Work = jobs.Work

// The last Moment there is, some 18,000 years from now. It stands for "never".
pub const end_of_time: Moment = calendar.end_of_time

// Why a job wasn't accepted. `earliest_deadline` is none if the work can't be done by
// `end_of_time`.
pub data Refusal { overload: Overload, earliest_deadline: Moment? }

pub Refusal is Shown {
  fn text(self) -> Text {
    match @earliest_deadline {
      some(deadline) => "{@overload}; the earliest deadline is {deadline}"
      none => "{@overload}; no deadline would do"
    }
  }
}

// A stretch of time that the plan gives to one job.
pub data Slot { id: JobId, interval: Interval }

// `advance` was given a time before the queue's `now`.
pub data ClockWentBack { by: Duration }

pub ClockWentBack is Shown {
  fn text(self) -> Text { "the clock went back by {@by}" }
}

pub type Queue {
  pub readonly now: Moment,
  calendar: Calendar,
  promises: List<Promise>,  // In order of deadline, and then of acceptance.
  accepted: Int,
}
  claim in_deadline_order(@promises)

pub fn Queue.new(now: Moment) -> Queue {
  Queue { now, calendar: Calendar.new(), promises: [], accepted: 0 }
}

// Accepts a job if it can be on time without making any other late. A start that has passed counts
// as now.
pub fn Queue.submit(edit self, job: Job) -> JobId fails Refusal {
  bottleneck = @bottleneck(job.start, job.work)
  if bottleneck.overload(@promises, @calendar, @now, job.work, job.deadline) is some(overload) {
    fail Refusal { overload, earliest_deadline: @calendar.first_reaching(bottleneck.finish) }
  }

  id = JobId(@accepted + 1)
  place = @promises.partition_point(promise => promise.deadline <= job.deadline)
  @promises.insert(place, Promise { id, start: job.start, deadline: job.deadline, left: job.work })
  @accepted += 1
  id
}

// Returns the earliest deadline with which `submit` would accept this work, or none if it can't be
// done by `end_of_time`. Nothing is reserved, so the answer may change when the queue does.
pub fn Queue.earliest_deadline(self, start: Moment, work: Work) -> Moment? {
  @calendar.first_reaching(@bottleneck(start, work).finish)
}

// Plans an outage, unless it would make a job late. It may overlap others, and any part of it that
// has passed is ignored.
pub fn Queue.add_outage(edit self, outage: Interval) fails Overload {
  if outage.to <= @now { return }

  // An outage asks as much as a job that needs all the time in it.
  ahead = Interval { from: max(outage.from, @now), to: outage.to }
  lost = Work.of(@calendar.available(ahead)) else return
  bottleneck = @bottleneck(ahead.from, lost)
  if bottleneck.overload(@promises, @calendar, @now, lost, ahead.to) is some(overload) {
    fail overload
  }

  @calendar = @calendar.marked(ahead, is_down: true)
}

// Makes the worker available for the whole of an interval, however many outages were planned in it.
pub fn Queue.cancel_outages(edit self, interval: Interval) {
  @calendar = @calendar.marked(interval, is_down: false)
}

// Says what to run now, and for how long. Ask again after any change to the queue.
pub fn Queue.next_step(self) -> Step { dispatch.next_step(@promises, @calendar, @now) }

// Returns when each job will run, in order, if they all take their declared work and nothing else
// changes. It leaves out spare time.
pub fn Queue.plan(self) -> List<Slot> {
  var future = copy self, slots = List<Slot>()
  future.promises.retain(promise => promise.left > 0s)
  while not future.promises.is_empty() {
    step = future.next_step()
    interval = Interval { from: future.now, to: step.until }
    future.follow(step.until)
    if step.action is :run(id) {
      slots.push(Slot { id, interval })
      if future.work_left(id) == 0s { _ = future.remove(id) }
    }
  }

  slots
}

// Moves the queue's clock on, and takes it that you've been following `next_step`. Call this before
// any other change to the queue, so that the time is charged to the job that had it.
//
// Any time past the end of that step is lost, since you hadn't been told what to do with it. The
// result lists the promises that no longer fit in full, and is empty if you weren't late.
pub fn Queue.advance(edit self, to: Moment) -> List<Shortfall> fails ClockWentBack {
  if to < @now { fail ClockWentBack { by: @now - to } }

  @follow(min(to, @next_step().until))
  if to == @now { return [] }

  @now = to
  @calendar.forget_before(to)
  recovery.trim(edit @promises, @calendar, to)
}

// Moves on to a moment within the current step, and charges the job that it runs.
fn Queue.follow(edit self, to: Moment) {
  if dispatch.first_ready(@promises, @now) is some(place) {
    @promises[place].left -= @calendar.available(Interval { from: @now, to })
  }

  @now = to
  @calendar.forget_before(to)
}

// Removes a job that's done or no longer wanted, which frees the time that it didn't use. Returns
// false if it isn't in the queue.
pub fn Queue.remove(edit self, id: JobId) -> Bool {
  place = @promises.find_where(promise => promise.id == id) else return false
  _ = @promises.remove(place)
  true
}

// Returns the work that a job is still promised, or none if it isn't in the queue. At 0s the job
// only gets spare time.
pub fn Queue.work_left(self, id: JobId) -> Duration? {
  @promises.first_where(promise => promise.id == id)?.left
}

fn Queue.bottleneck(self, start: Moment, work: Work) -> admission.Bottleneck {
  claim result.is_right(@promises, @calendar, @now, max(start, @now), work)

  admission.find_bottleneck(@promises, @calendar, @now, max(start, @now), work)
}
