// The package's promises that span several calls. Each is a function that makes those calls, as a
// user would. It's only here for its proofs, and users can't import it.

import ./deadlines { Interval, Job, JobId, Queue, nothing_is_owed_late }

pub type Call =
  | submit(Job)
  | add_outage(Interval)
  | cancel_outages(Interval)
  | remove(JobId)
  | advance(Moment)

fn make(edit queue: Queue, call: Call) {
  match call {
    :submit(job) => _ = queue.submit(job) catch _ { return }
    :add_outage(outage) => queue.add_outage(outage) catch _ { return }
    :cancel_outages(interval) => queue.cancel_outages(interval)
    :remove(id) => _ = queue.remove(id)
    :advance(to) => _ = queue.advance(to) catch _ { return }
  }
}

// Submits a job, makes any calls that keep to the plan and leave the job in the queue, and returns
// the time that it was run for between its start and its deadline. Once the deadline has come,
// that's all of its declared work, whatever the other jobs did.
pub fn time_given(edit queue: Queue, job: Job, calls: [Call]) -> Duration? {
  claim if result is some(given) and queue.now >= job.deadline { given == job.work }

  id = queue.submit(job) catch _ { return none }
  var given = 0s
  for call in calls {
    invariant 0s <= given <= job.work and queue.owes(id, job, job.work - given)

    match call {
      :submit(other) => _ = queue.submit(other) catch _ { continue }
      :add_outage(outage) => queue.add_outage(outage) catch _ { continue }
      :cancel_outages(interval) => queue.cancel_outages(interval)
      :remove(other) => if other != id { _ = queue.remove(other) }
      :advance(moment) => {
        (from, step) = (queue.now, queue.next_step())
        to = min(moment, step.until)
        _ = queue.advance(to) catch _ { continue }
        if step.action == :run(id) and job.start <= from and to <= job.deadline {
          given += to - from
        }
      }
    }
  }

  proof nothing_is_owed_late(queue, id, job, job.work - given)
  given
}

// Submits a job, and if it's refused, submits it again with another deadline. That's accepted
// exactly if it's no earlier than the one that was offered.
pub fn retry_agrees_with_offer(edit queue: Queue, job: Job, deadline: Moment) -> Bool {
  claim result

  _ = queue.submit(job) catch refusal {
    is_late_enough = refusal.earliest_deadline is some(offer) and offer <= deadline
    _ = queue.submit(Job { ..job, deadline }) catch _ { return not is_late_enough }
    return is_late_enough
  }

  true
}

// Submits two jobs, with any calls in between. The second has the higher number.
pub fn numbers_only_rise(edit queue: Queue, first: Job, calls: [Call], second: Job) -> Bool {
  claim result

  earlier = queue.submit(first) catch _ { return true }
  for call in calls {
    invariant queue.has_issued(earlier)

    make(edit queue, call)
  }

  later = queue.submit(second) catch _ { return true }
  Int(later) > Int(earlier)
}

// Keeps the id of a job that has left the queue, makes any calls, and then tries the id again. It
// never finds or removes someone else's job.
pub fn old_id_is_harmless(edit queue: Queue, id: JobId, calls: [Call]) -> Bool {
  claim result

  if not queue.remove(id) { return true }
  for call in calls {
    invariant queue.has_issued(id) and not queue.holds(id)

    make(edit queue, call)
  }

  queue.work_left(id) is none and not queue.remove(id)
}
