// The words that the queue's claims are written in. None of this is ever run.

part of deadlines

// The job that the slots show at that moment.
pub spec fn shown_at(slots: [Slot], moment: Moment) -> JobId? {
  slots.first_where(slot => slot.interval.from <= moment < slot.interval.to)?.id
}

// The microseconds that the slots give to a job.
spec fn time_shown(slots: [Slot], id: JobId) -> Int {
  slots.sum(slot => if slot.id == id {
    (slot.interval.to - slot.interval.from).micros()
  } else {
    0
  })
}

// Whether the slots come one after another, and none is empty.
spec fn are_in_order(slots: [Slot]) -> Bool {
  every i, slot in slots {
    slot.interval.from < slot.interval.to
      and every j in 0..i { slots[j].interval.to <= slot.interval.from }
  }
}

pub spec fn Queue.has_outage_at(self, moment: Moment) -> Bool { @downtime.planned.has(moment) }

pub spec fn Queue.has_breakdown_at(self, moment: Moment) -> Bool { @downtime.broken.has(moment) }

// Whether the queue has ever given out this number.
pub spec fn Queue.has_issued(self, id: JobId) -> Bool { 1 <= Int(id) <= @accepted }

pub spec fn Queue.holds(self, id: JobId) -> Bool { @promises.any(promise => promise.id == id) }

// The work that was cut from a job, and hasn't been made good.
pub spec fn Queue.short_by(self, id: JobId) -> Duration { @shortages.of(id) }

// Whether the queue has accepted this job, and still promises it `left`.
pub spec fn Queue.owes(self, id: JobId, job: Job, left: Duration) -> Bool {
  @promises.any(
    promise => promise.id == id
      and promise.start == job.start
      and promise.deadline == job.deadline
      and promise.left == left
  )
}

// Whether the terms are true of that job.
spec fn Queue.describes(self, terms: Terms, promise: Promise) -> Bool {
  terms.id == promise.id
    and terms.start == promise.start
    and terms.deadline == promise.deadline
    and terms.work_left == promise.left
    and terms.short_by == @short_by(promise.id)
}

// Whether this work could be added without overloading any interval.
spec fn Queue.has_room_for(self, start: Moment, work: Work, deadline: Moment) -> Bool {
  has_room(@promises, @downtime.calendar, @now, start, work, deadline)
}

// Whether the offer is the earliest deadline that there's room for, or none if there's no such one.
spec fn Queue.is_best_offer(self, offer: Moment?, start: Moment, work: Work) -> Bool {
  every deadline: Moment {
    @has_room_for(start, work, deadline) == (offer is some(earliest) and earliest <= deadline)
  }
}

// The promises to every job but one.
spec fn Queue.others(self, id: JobId) -> [Promise] {
  place = @promises.find_where(promise => promise.id == id) else return @promises
  @promises.without(place)
}

// Whether a job could have these terms without overloading any interval, with its old promise set
// aside.
spec fn Queue.has_room_to_change(self, id: JobId, job: Job) -> Bool {
  has_room(@others(id), @downtime.calendar, @now, job.start, job.work, job.deadline)
}

// Whether there's room for just the deadlines from the offered one on, and for just the amounts of
// work up to the offered one.
spec fn Queue.are_best_offers(self, offered: Offers, id: JobId, job: Job) -> Bool {
  offered.most_work >= 0s
    and (every deadline: Moment {
      @has_room_to_change(id, Job { ..job, deadline })
        == (offered.earliest_deadline is some(earliest) and earliest <= deadline)
    })
    and every work: Work {
      @has_room_to_change(id, Job { ..job, work }) == (work <= offered.most_work)
    }
}

// Whether the overload is real, and its interval holds all that's left of a window.
spec fn Queue.is_cause(self, overload: Overload, start: Moment, end: Moment) -> Bool {
  admission.is_real(overload, @promises, @downtime.calendar, @now)
    and overload.interval.from <= max(start, @now)
    and end <= overload.interval.to
}

// Whether a job is as it was in an earlier queue, except that some of what it was short by may be
// promised again.
spec fn Queue.carries_on(self, promise: Promise, before: Queue, earlier: Promise) -> Bool {
  promise == Promise { ..earlier, left: promise.left }
    and promise.left >= earlier.left
    and recovery.outstanding_work(promise, @shortages)
      == recovery.outstanding_work(earlier, before.shortages)
}

// Whether what's promised beyond these went to the short jobs in order.
spec fn Queue.gave_in_order(self, before: [Promise]) -> Bool {
  recovery.are_given_in_order(before, @promises, @shortages, @downtime.calendar, @now)
}

// Whether the worker is down at the same times from now on.
spec fn Queue.keeps_downtime(self, before: Queue) -> Bool {
  @downtime.all().matches(before.downtime.all(), @now)
}

// The job whose promised work will be done at that moment, if nothing changes.
pub spec fn Queue.runs_at(self, moment: Moment) -> JobId? {
  schedule.runs_at(@promises, @downtime.calendar, @now, moment)
}

// Whether the same jobs will run at the same times from now on.
spec fn Queue.keeps_schedule(self, before: Queue) -> Bool {
  every moment: Moment { moment < @now or @runs_at(moment) == before.runs_at(moment) }
}

// Whether a slot is still to come, has no outage in it, and is inside the window of a job in the
// queue.
spec fn Queue.allows(self, slot: Slot) -> Bool {
  (from, to) = (slot.interval.from, slot.interval.to)
  @now <= from
    and dispatch.stays(@downtime.calendar, from, to, false)
    and @promises.any(
      promise => promise.id == slot.id and promise.start <= from and to <= promise.deadline
    )
}

// What's left of a promise if the next step is followed as far as `to`.
spec fn Queue.charged(self, promise: Promise, to: Moment) -> Promise {
  step = @next_step()
  ran = if step.action == :run(promise.id) { max(min(to, step.until) - @now, 0s) } else { 0s }
  Promise { ..promise, left: max(promise.left - ran, 0s) }
}

// What a job is short by if the next step is followed as far as `to`.
spec fn Queue.still_short(self, id: JobId, to: Moment) -> Duration {
  step = @next_step()
  ran = if step.action == :run_spare(id) { max(min(to, step.until) - @now, 0s) } else { 0s }
  max(@short_by(id) - ran, 0s)
}
