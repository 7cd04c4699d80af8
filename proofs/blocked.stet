// A call that frees no time leaves every short job as blocked as it was, so it needn't refit them.

part of deadlines

proof fn blocked_with_less_time(
  promises: [Promise],
  before: Calendar,
  after: Calendar,
  now: Moment,
) {
  require recovery.has_more_time(before, after, now)
  claim every place, promise in promises {
    if is_blocked(promises, place, before, now) { is_blocked(promises, place, after, now) }
  } by {
    ahead = promises[..place + 1]
    from = busy_since(ahead, before, now, promise.start)
    calendar.uptime_never_falls(after)
    calendar.supply_is_at_most(after, before, from, max(promise.deadline, from))
  }
}

// One more job unblocks no other, and one that's promised nothing blocks no other.
proof fn blocked_beside_another(
  fewer: [Promise],
  more: [Promise],
  extra: Int,
  calendar: Calendar,
  now: Moment,
) {
  require 0 <= extra < more.size, fewer == more.without(extra)
  claim every place, promise in fewer {
    moved = if place < extra { place } else { place + 1 }
    (not is_blocked(fewer, place, calendar, now) or is_blocked(more, moved, calendar, now))
      and (more[extra].left > 0s
        or is_blocked(fewer, place, calendar, now) == is_blocked(more, moved, calendar, now))
  } by {
    if place >= extra {
      busy_with_another(fewer[..place + 1], more[..place + 2], extra, calendar, now, promise.start)
    }
  }
}

proof fn busy_with_another(
  fewer: [Promise],
  more: [Promise],
  extra: Int,
  calendar: Calendar,
  now: Moment,
  start: Moment,
) {
  require 0 <= extra < more.size, fewer == more.without(extra)
  claim busy_until(fewer, calendar, now, start)
    <= busy_until(more, calendar, now, start)
    <= busy_until(fewer, calendar, now, start) + more[extra].left.micros()

  prove every from: Moment {
    work_ends(more, calendar, now, from)
      == work_ends(fewer, calendar, now, from) + share(more[extra], now, from, end_of_time)
  }
}

// A full interval that begins now loses work no faster than time, and a later one loses none.
proof fn blocked_after_step(queue: Queue, after: [Promise], later: Moment) {
  require queue.now <= later <= queue.next_step().until
  require after.size == queue.promises.size
  require every i, promise in queue.promises { after[i] == queue.charged(promise, later) }
  claim every place, promise in queue.promises {
    if is_blocked(queue.promises, place, queue.calendar, queue.now) {
      is_blocked(after, place, queue.calendar, later)
    }
  } by {
    from = busy_since(queue.promises[..place + 1], queue.calendar, queue.now, promise.start)
    step_supply(queue, later)
    calendar.uptime_never_falls(queue.calendar)
    work_after_step(queue, after, later, place + 1, from)
  }
}

proof fn work_after_step(queue: Queue, after: [Promise], later: Moment, count: Int, from: Moment) {
  require queue.now <= later <= queue.next_step().until, queue.now <= from
  require after.size == queue.promises.size, 0 <= count <= after.size
  require every i, promise in queue.promises { after[i] == queue.charged(promise, later) }
  decreases count

  spec has_run = from == queue.now
    and queue.next_step().action is :run(id)
    and any i in 0..count { queue.promises[i].id == id }
  claim demand(queue.promises[..count], queue.now, from, end_of_time)
    <= demand(after[..count], later, max(from, later), end_of_time)
      + if has_run { (later - queue.now).micros() } else { 0 }

  if count > 0 { work_after_step(queue, after, later, count - 1, from) }
}

// Whether the promises are the queue's, as `trim` leaves them at a later time.
spec fn are_trimmed(queue: Queue, after: [Promise], kept: Calendar, later: Moment) -> Bool {
  queue.now <= later
    and recovery.are_same_jobs(queue.promises, after)
    and recovery.has_more_time(kept, queue.calendar, later)
    and recovery.has_more_time(queue.calendar, kept, later)
    and every i, promise in queue.promises {
      after[i].left == promise.left or recovery.has_all_it_can(after, i, kept, later)
    }
}

proof fn blocked_after_trim(queue: Queue, after: [Promise], kept: Calendar, later: Moment) {
  require are_trimmed(queue, after, kept, later)
  claim every place, promise in queue.promises {
    if after[place].left != promise.left
        or is_blocked(queue.promises, place, queue.calendar, queue.now) {
      is_blocked(after, place, kept, later)
    }
  } by {
    calendar.uptime_never_falls(kept)
    if after[place].left != promise.left {
      busy_with_all(after[..place + 1], kept, later, promise.start)
    } else {
      from = busy_since(queue.promises[..place + 1], queue.calendar, queue.now, promise.start)
      backlog_after_trim(queue, after, kept, later, place + 1, from)
      calendar.supply_is_at_most(
        kept,
        queue.calendar,
        max(from, later),
        max(promise.deadline, max(from, later)),
      )
    }
  }
}

proof fn busy_with_all(promises: [Promise], calendar: Calendar, now: Moment, start: Moment) {
  claim busy_until(promises, calendar, now, start)
    >= calendar.counted(now) + recovery.total_left(promises)

  prove work_ends(promises, calendar, now, now)
    == calendar.counted(now) + recovery.total_left(promises)
}

// A job that's cut still fills the time up to its deadline, so the work ends no sooner than it did.
proof fn backlog_after_trim(
  queue: Queue,
  after: [Promise],
  kept: Calendar,
  later: Moment,
  count: Int,
  from: Moment,
) {
  require are_trimmed(queue, after, kept, later), 0 <= count <= after.size, queue.now <= from
  decreases count

  spec begun = max(from, later)
  claim busy_until(after[..count], kept, later, begun) - kept.counted(begun)
    >= work_ends(queue.promises[..count], queue.calendar, queue.now, from)
      - queue.calendar.counted(begun)

  busy_never_falls(after[..count], kept, later)
  if count > 0 {
    promise = queue.promises[count - 1]
    if after[count - 1].left == promise.left {
      backlog_after_trim(queue, after, kept, later, count - 1, from)
      busy_with_one_more(after, count - 1, kept, later)
    } else {
      due = max(promise.deadline, begun)
      busy_with_all(after[..count], kept, later, begun)
      prefix_is_due(queue.promises, count, queue.now, from, due)
      calendar.supply_is_at_most(queue.calendar, kept, begun, due)
    }
  }
}

// Whether the job, if it's still in the queue, has the start and the deadline that it came with.
pub spec fn Queue.knows_window(self, id: JobId, job: Job) -> Bool {
  every promise in @promises {
    promise.id != id or (promise.start == job.start and promise.deadline == job.deadline)
  }
}

pub proof fn short_job_has_no_room(queue: Queue, id: JobId, job: Job, work: Work) {
  require queue.knows_window(id, job), queue.short_by(id) > 0s
  claim not queue.has_room_for(job.start, work, job.deadline)

  if queue.promises.find_where(promise => promise.id == id) is some(place) {
    from = busy_since(queue.promises[..place + 1], queue.calendar, queue.now, job.start)
    to = max(job.deadline, from)
    prefix_is_due(queue.promises, place + 1, queue.now, from, to)
  }
}
