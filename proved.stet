// The package's promises that span several calls. Each is a function that makes those calls, as a
// user would. It's only here for its proofs, and users can't import it.

import ./deadlines {
  Interval, Job, JobId, Queue, Shortfall, Terms, Work, end_of_time, next_step_differs,
  nothing_is_owed_late, short_job_has_no_room, shown_at, step_follows_schedule,
}

pub type Call =
  | submit(Job)
  | change(JobId, Job)
  | add_outage(Interval)
  | add_breakdown(Interval)
  | end_breakdowns(Interval)
  | cancel_outages(Interval)
  | move_outage(Interval, Interval)
  | remove(JobId)
  | advance(Moment)

fn make(edit queue: Queue, call: Call) {
  match call {
    :submit(job) => _ = queue.submit(job) catch _ { return }
    :change(id, job) => queue.change(id, job) catch _ { return }
    :add_outage(outage) => queue.add_outage(outage) catch _ { return }
    :add_breakdown(breakdown) => _ = queue.add_breakdown(breakdown)
    :end_breakdowns(interval) => queue.end_breakdowns(interval)
    :cancel_outages(interval) => queue.cancel_outages(interval)
    :move_outage(old_time, new_time) => queue.move_outage(old_time, new_time) catch _ { return }
    :remove(id) => _ = queue.remove(id)
    :advance(to) => _ = queue.advance(to) catch _ { return }
  }
}

// What became of one job's declared work, since its terms were last accepted.
pub data Account {
  job: Job,              // Those terms.
  given: Duration = 0s,  // The time that it was run for, between its start and its deadline.
  cut: Duration = 0s,    // The total of its shortfalls, less what it was promised again.
  lost: Duration = 0s,   // The time in breakdowns, and past the ends of steps.
}

fn cut_from(id: JobId, shortfalls: [Shortfall]) -> Duration {
  shortfalls.first_where(each => each.id == id)?.work else 0s
}

// Submits a job, and makes any calls that leave it in the queue. Once its deadline has come, it has
// had all of its declared work, whatever the other jobs did, less what the caller was told of. That
// is no more than the time that was lost, so it's nothing if the plan was followed with no
// breakdown. If the job is changed, the same holds of its new terms, counting from the change.
pub fn time_given(edit queue: Queue, job: Job, calls: [Call]) -> Account? {
  claim if result is some(account) {
    0s <= account.cut <= account.lost
      and (queue.now < account.job.deadline or account.given == account.job.work - account.cut)
  }

  id = queue.submit(job) catch _ { return none }
  var account = Account { job }
  for call in calls {
    invariant 0s <= account.given and 0s <= account.cut <= account.lost
    invariant account.given.micros() + account.cut.micros() <= account.job.work.micros()
    invariant queue.owes(id, account.job, account.job.work - account.given - account.cut)
    invariant queue.short_by(id) <= account.cut

    match call {
      :advance(to) => {
        (from, step) = (queue.now, queue.next_step())
        shortfalls = queue.advance(to) catch _ { continue }
        stopped = min(to, step.until)
        if step.action == :run(id)
            and account.job.start <= from
            and stopped <= account.job.deadline {
          account.given += stopped - from
        }

        account.lost += to - stopped
        account.cut += cut_from(id, shortfalls)
      }
      :add_breakdown(breakdown) => {
        account.lost += breakdown.to - breakdown.from
        account.cut += cut_from(id, queue.add_breakdown(breakdown))
      }
      :change(changed, wanted) if changed == id => {
        queue.change(id, wanted) catch _ { continue }
        account = Account { job: wanted }
      }
      else => if call != :remove(id) {
        left = account.job.work - account.given - account.cut
        make(edit queue, call)
        if queue.work_left(id) is some(promised) and promised > left {
          // A job is only given back what it was short by.
          prove promised - left <= account.cut
          account.cut -= promised - left
        }
      }
    }
  }

  proof nothing_is_owed_late(queue, id, account.job, account.job.work - account.given - account.cut)
  account
}

// Submits a job, and if it's refused, submits it again with another deadline. That's accepted
// exactly if it's no earlier than the one that was offered.
pub fn retry_agrees_with_offer(edit queue: Queue, job: Job, deadline: Moment) -> Bool {
  claim result

  _ = queue.submit(job) catch refusal {
    is_late_enough = refusal.earliest_deadline is some(offer) and offer <= deadline
    _ = queue.submit(Job { ..job, deadline }) catch _ { return not is_late_enough }
    return is_late_enough
  }

  true
}

// Asks for a job's offers, and changes it to that work with any deadline. That's accepted exactly
// if the deadline is no earlier than the one that was offered.
pub fn change_agrees_with_offered_deadline(
  edit queue: Queue,
  id: JobId,
  job: Job,
  deadline: Moment,
) -> Bool {
  claim result

  offers = queue.offers(id, job) catch _ { return queue.terms(id) is none }
  is_late_enough = offers.earliest_deadline is some(offer) and offer <= deadline
  queue.change(id, Job { ..job, deadline }) catch _ { return not is_late_enough }
  is_late_enough
}

// The same, with any work. That's accepted exactly if it's no more than was offered.
pub fn change_agrees_with_offered_work(edit queue: Queue, id: JobId, job: Job, work: Work) -> Bool {
  claim result

  offers = queue.offers(id, job) catch _ { return queue.terms(id) is none }
  queue.change(id, Job { ..job, work }) catch _ { return work > offers.most_work }
  work <= offers.most_work
}

// Tries to change a job, and reads any job's terms before and after. A refusal changes none. If
// it's accepted, the job has all that was asked for, and no other has lost anything.
pub fn change_takes_nothing(edit queue: Queue, id: JobId, job: Job, watched: JobId) -> Bool {
  claim result

  before = queue.terms(watched) else return true
  queue.change(id, job) catch _ { return queue.terms(watched) == before }
  after = queue.terms(watched) else return false
  if watched == id {
    return after
      == Terms { id, start: job.start, deadline: job.deadline, work_left: job.work, short_by: 0s }
  }

  after.start == before.start
    and after.deadline == before.deadline
    and after.work_left >= before.work_left
    and after.work_left - before.work_left == before.short_by - after.short_by
}

// Submits a job, and makes any calls. If it's then short, no more work is accepted in the window
// that it was last given, however little, so it wasn't left short while there was time for it.
pub fn short_job_has_all_that_fits(edit queue: Queue, job: Job, calls: [Call], work: Work) -> Bool {
  claim result

  id = queue.submit(job) catch _ { return true }
  var latest = job
  for call in calls {
    invariant queue.has_issued(id) and queue.knows_window(id, latest)

    if call is :change(changed, wanted) and changed == id {
      queue.change(id, wanted) catch _ { continue }
      latest = wanted
    } else {
      make(edit queue, call)
    }
  }

  if not queue.short_jobs().any(short => short.id == id) { return true }

  proof short_job_has_no_room(queue, id, latest, work)
  _ = queue.submit(Job { ..latest, work }) catch _ { return true }
  false
}

// Plans an outage, and makes any calls that don't cancel or move one moment of it. However
// breakdowns come and go, a step that holds that moment is an outage.
pub fn outage_stays(edit queue: Queue, outage: Interval, moment: Moment, calls: [Call]) -> Bool {
  require outage.from <= moment < outage.to
  claim result

  queue.add_outage(outage) catch _ { return true }
  for call in calls {
    invariant moment < queue.now or queue.has_outage_at(moment)

    if call is :cancel_outages(freed) | :move_outage(freed, _) and freed.from <= moment < freed.to {
      continue
    }

    make(edit queue, call)
  }

  step = queue.next_step()
  step.action == :outage or not queue.now <= moment < step.until
}

// Records a breakdown, and makes any calls that don't cancel or end one moment of it. However
// outages are planned and moved, a step that holds that moment is an outage.
pub fn breakdown_stays(
  edit queue: Queue,
  breakdown: Interval,
  moment: Moment,
  calls: [Call],
) -> Bool {
  require breakdown.from <= moment < breakdown.to
  claim result

  _ = queue.add_breakdown(breakdown)
  for call in calls {
    invariant moment < queue.now or queue.has_breakdown_at(moment)

    if call is :cancel_outages(freed) | :end_breakdowns(freed) and freed.from <= moment < freed.to {
      continue
    }

    make(edit queue, call)
  }

  step = queue.next_step()
  step.action == :outage or not queue.now <= moment < step.until
}

// Submits two jobs, with any calls in between. The second has the higher number.
pub fn numbers_only_rise(edit queue: Queue, first: Job, calls: [Call], second: Job) -> Bool {
  claim result

  earlier = queue.submit(first) catch _ { return true }
  for call in calls {
    // No call takes a number back.
    invariant queue.has_issued(earlier)

    make(edit queue, call)
  }

  later = queue.submit(second) catch _ { return true }
  Int(later) > Int(earlier)
}

// Keeps the id of a job that has left the queue, makes any calls, and then tries the id again. It
// never finds, changes or removes someone else's job.
pub fn old_id_is_harmless(edit queue: Queue, id: JobId, calls: [Call], job: Job) -> Bool {
  claim result

  if not queue.remove(id) { return true }
  for call in calls {
    invariant queue.has_issued(id) and not queue.holds(id)

    make(edit queue, call)
  }

  queue.change(id, job) catch _ {
    return queue.terms(id) is none and queue.work_left(id) is none and not queue.remove(id)
  }

  false
}

// Follows a step to its end. There's then something else to do, so the worker is never stopped just
// to be told to carry on.
pub fn step_ends_with_a_change(edit queue: Queue) -> Bool {
  claim result

  step = queue.next_step()
  if step.until == end_of_time { return true }

  _ = queue.advance(step.until) catch _ { return false }
  proof next_step_differs(old queue, queue)
  queue.next_step().action != step.action
}

// Takes the plan, follows any number of steps or parts of steps, and removes any of the jobs that
// have had their work. Throughout the next step, the plan shows the job that's really run, and
// shows nothing if no promised work is done.
pub fn plan_is_what_runs(edit queue: Queue, calls: [Call], moment: Moment) -> Bool {
  claim result

  slots = queue.plan()
  for call in calls {
    invariant every later: Moment {
      later < queue.now or shown_at(slots, later) == queue.runs_at(later)
    }

    match call {
      :advance(to) => if to <= queue.next_step().until { make(edit queue, call) }
      :remove(id) => if queue.work_left(id) == 0s { make(edit queue, call) }
      else => {}
    }
  }

  step = queue.next_step()
  if not queue.now <= moment < step.until { return true }

  proof step_follows_schedule(queue)
  shown = slots.first_where(slot => slot.interval.from <= moment < slot.interval.to)?.id
  if step.action is :run(id) { shown == id } else { shown is none }
}
