// A call that frees no time leaves every full window full, so it has nothing to give back.

part of deadlines

proof fn full_with_less_time(promises: [Promise], before: Calendar, after: Calendar, now: Moment) {
  require recovery.has_more_time(before, after, now)
  claim stays_full(promises, before, now, promises, after, now)

  prove every from: Moment {
    every to: Moment {
      if now <= from <= to { after.supply(from, to) <= before.supply(from, to) }
    }
  } by {
    calendar.supply_is_at_most(after, before, from, to)
  }
}

// One more job makes room for no other, and one that's promised nothing takes none.
proof fn beside_another(
  fewer: [Promise],
  more: [Promise],
  place: Int,
  calendar: Calendar,
  now: Moment,
) {
  require 0 <= place < more.size, fewer == more.without(place)

  spec extra = more[place]
  claim stays_full(fewer, calendar, now, more, calendar, now)
  claim extra.left > 0s or stays_full(more, calendar, now, fewer, calendar, now)
  claim if fits(more, calendar, now) { fits(fewer, calendar, now) }
  claim if fits(fewer, calendar, now)
      and has_room(fewer, calendar, now, extra.start, extra.left, extra.deadline) {
    fits(more, calendar, now)
  }
}

// A full interval that begins now loses work no faster than time, and a later one loses none.
proof fn full_after_step(queue: Queue, after: [Promise], later: Moment) {
  require queue.now <= later <= queue.next_step().until
  require after.size == queue.promises.size
  require every i, promise in queue.promises { after[i] == queue.charged(promise, later) }
  claim stays_full(
    queue.promises, queue.downtime.calendar, queue.now, after, queue.downtime.calendar, later,
  )

  prove every from: Moment {
    every to: Moment {
      if queue.now <= from <= to
          and demand(queue.promises, queue.now, from, to)
            >= queue.downtime.calendar.supply(from, to) {
        is_full(after, queue.downtime.calendar, later, from, to)
      }
    }
  } by {
    step_supply(queue, later)
    work_after_step(queue, after, later, after.size, from, to)
  }
}

proof fn work_after_step(
  queue: Queue,
  after: [Promise],
  later: Moment,
  count: Int,
  from: Moment,
  to: Moment,
) {
  require queue.now <= later <= queue.next_step().until, queue.now <= from
  require after.size == queue.promises.size, 0 <= count <= after.size
  require every i, promise in queue.promises { after[i] == queue.charged(promise, later) }
  decreases count

  spec has_run = from == queue.now
    and queue.next_step().action is :run(id)
    and any i in 0..count { queue.promises[i].id == id }
  claim demand(queue.promises[..count], queue.now, from, to)
    <= demand(after[..count], later, max(from, later), to)
      + if has_run { (later - queue.now).micros() } else { 0 }

  if count > 0 { work_after_step(queue, after, later, count - 1, from, to) }
}

// Whether the promises are the queue's, as `cut_for_lateness` leaves them at a later time.
spec fn are_cut_for_lateness(queue: Queue, after: [Promise], later: Moment) -> Bool {
  queue.now <= later
    and recovery.are_same_jobs(queue.promises, after)
    and every i, promise in queue.promises {
      after[i].left == promise.left
        or recovery.fills_from_now_to_deadline(after, i, queue.downtime.calendar, later)
    }
}

proof fn full_after_lateness(queue: Queue, after: [Promise], later: Moment) {
  require are_cut_for_lateness(queue, after, later), in_deadline_order(after)
  claim every place, promise in queue.promises {
    after[place].left == promise.left
      or is_full(after, queue.downtime.calendar, later, promise.start, promise.deadline)
  } by {
    if after[place].left != promise.left {
      busy_with_all(after[..place + 1], queue.downtime.calendar, later, promise.start)
      full_when_busy(
        after,
        place + 1,
        queue.downtime.calendar,
        later,
        promise.start,
        promise.deadline,
      )
    }
  }

  claim stays_full(
    queue.promises, queue.downtime.calendar, queue.now, after, queue.downtime.calendar, later,
  )

  prove every from: Moment {
    every to: Moment {
      if queue.now <= from <= to
          and demand(queue.promises, queue.now, from, to)
            >= queue.downtime.calendar.supply(from, to) {
        is_full(after, queue.downtime.calendar, later, from, to)
      }
    }
  } by {
    count = queue.promises.find_where(promise => to < promise.deadline) else after.size
    begun = max(from, later)
    only_prefix_is_due(queue.promises, count, queue.now, from, to)
    backlog_after_lateness(queue, after, later, count, from)
    full_when_busy(after, count, queue.downtime.calendar, later, begun, to)
  }
}

proof fn busy_with_all(promises: [Promise], calendar: Calendar, now: Moment, start: Moment) {
  claim busy_until(promises, calendar, now, start)
    >= calendar.counted(now) + recovery.total_left(promises)

  prove work_ends(promises, calendar, now, now)
    == calendar.counted(now) + recovery.total_left(promises)
}

// A job that's cut still fills the time up to its deadline, so the work ends no sooner than it did.
proof fn backlog_after_lateness(
  queue: Queue,
  after: [Promise],
  later: Moment,
  count: Int,
  from: Moment,
) {
  require are_cut_for_lateness(queue, after, later), 0 <= count <= after.size, queue.now <= from
  decreases count

  spec begun = max(from, later)
  claim busy_until(after[..count], queue.downtime.calendar, later, begun)
      - queue.downtime.calendar.counted(begun)
    >= work_ends(queue.promises[..count], queue.downtime.calendar, queue.now, from)
      - queue.downtime.calendar.counted(begun)

  if count > 0 {
    promise = queue.promises[count - 1]
    if after[count - 1].left == promise.left {
      backlog_after_lateness(queue, after, later, count - 1, from)
      busy_with_one_more(after, count - 1, queue.downtime.calendar, later)
    } else {
      due = max(promise.deadline, begun)
      busy_with_all(after[..count], queue.downtime.calendar, later, begun)
      prefix_is_due(queue.promises, count, queue.now, from, due)
    }
  }
}

// Whether the job, if it's still in the queue, has the start and the deadline of these terms.
pub spec fn Queue.knows_window(self, id: JobId, job: Job) -> Bool {
  every promise in @promises {
    promise.id != id or (promise.start == job.start and promise.deadline == job.deadline)
  }
}

pub proof fn short_job_has_no_room(queue: Queue, id: JobId, job: Job, work: Work) {
  require queue.knows_window(id, job), queue.short_by(id) > 0s
  claim not queue.has_room_for(job.start, work, job.deadline)
}
