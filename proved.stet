// The package's promises that span several calls. Each is a function that makes those calls, as a
// user would. It's only here for its proofs, and users can't import it.

import ./deadlines { Interval, Job, JobId, Queue, nothing_is_owed_late }

pub type Call =
  | submit(Job)
  | add_outage(Interval)
  | cancel_outages(Interval)
  | remove(JobId)
  | follow_until(Moment)

// Submits a job, makes any calls that keep to the plan and leave the job in the queue, and returns
// the time that it was run for between its start and its deadline. Once the deadline has come,
// that's all of its declared work, whatever the other jobs did.
pub fn time_given(edit queue: Queue, job: Job, calls: [Call]) -> Duration? {
  claim if result is some(given) and queue.now >= job.deadline { given == job.work }

  id = queue.submit(job) catch _ { return none }
  var given = 0s
  for call in calls {
    invariant 0s <= given <= job.work and queue.owes(id, job, job.work - given)

    match call {
      :submit(other) => _ = queue.submit(other) catch _ { continue }
      :add_outage(outage) => queue.add_outage(outage) catch _ { continue }
      :cancel_outages(interval) => queue.cancel_outages(interval)
      :remove(other) => if other != id { _ = queue.remove(other) }
      :follow_until(moment) => {
        (from, step) = (queue.now, queue.next_step())
        to = min(moment, step.until)
        _ = queue.advance(to) catch _ { continue }
        if step.action == :run(id) and job.start <= from and to <= job.deadline {
          given += to - from
        }
      }
    }
  }

  proof nothing_is_owed_late(queue, id, job, job.work - given)
  given
}

// Submits a job, and if it's refused, submits it again with another deadline. That's accepted
// exactly if it's no earlier than the one that was offered.
pub fn retry_agrees_with_offer(edit queue: Queue, job: Job, deadline: Moment) -> Bool {
  claim result

  _ = queue.submit(job) catch refusal {
    is_late_enough = refusal.earliest_deadline is some(offer) and offer <= deadline
    _ = queue.submit(Job { ..job, deadline }) catch _ { return not is_late_enough }
    return is_late_enough
  }

  true
}
