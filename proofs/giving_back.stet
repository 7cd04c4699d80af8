// Why the room that `give_back` finds is exactly what can be given away.

part of recovery

// Whether a load is just the work that has to be done by the deadline of the last of the first
// `count` promises.
spec fn is_due_load(
  added: [Promise],
  promises: [Promise],
  count: Int,
  calendar: Calendar,
  now: Moment,
) -> Bool {
  every from: Moment {
    demand(added, now, from, end_of_time) == postponing.due_by(promises, count, calendar, now, from)
  }
}

proof fn load_with_next_stage(
  added: [Promise],
  parts: [Promise],
  original: [Promise],
  promises: [Promise],
  done: Int,
  calendar: Calendar,
  now: Moment,
) {
  require 0 <= done < promises.size, in_deadline_order(promises), fits(promises, calendar, now)
  require are_same_jobs(original, promises),
    every i in done..promises.size { promises[i] == original[i] }
  require is_due_load(added, promises, done, calendar, now)
  require postponing.is_stage(parts, original, done, calendar, now)
  claim is_due_load(added + parts, promises, done + 1, calendar, now)
  claim demand(added + parts, now, now, end_of_time) <= 1 << 60

  due_load_is_bounded(added + parts, promises, done + 1, calendar, now)
}

proof fn due_load_is_bounded(
  added: [Promise],
  promises: [Promise],
  count: Int,
  calendar: Calendar,
  now: Moment,
) {
  require 0 < count <= promises.size, in_deadline_order(promises), fits(promises, calendar, now)
  require is_due_load(added, promises, count, calendar, now)
  claim demand(added, now, now, end_of_time) <= 1 << 60

  uptime_never_falls(calendar)
  postponing.no_more_is_brought_forward(promises, count, calendar, now, now)
}

// The room that the load leaves in a job's window is the room that all the promises leave there.
proof fn room_is_exact(
  added: [Promise],
  promises: [Promise],
  done: Int,
  calendar: Calendar,
  now: Moment,
) {
  require 0 <= done < promises.size, in_deadline_order(promises)
  require is_due_load(added, promises, done + 1, calendar, now)

  spec promise = promises[done]
  spec room = calendar.counted(promise.deadline) - busy_until(added, calendar, now, promise.start)
  claim every work: Work {
    has_room(promises, calendar, now, promise.start, work, promise.deadline)
      == (work.micros() <= room)
  } by {
    if work.micros() <= room {
      prove every from: Moment {
        every to: Moment {
          if now <= from <= max(promise.start, now) and promise.deadline <= to {
            demand(promises, now, from, to) + work.micros() <= calendar.supply(from, to)
          }
        }
      } by {
        postponing.enough_is_brought_forward(promises, done + 1, calendar, now, from, to)
      }
    } else {
      since = busy_since(added, calendar, now, promise.start)
      postponing.no_more_is_brought_forward(promises, done + 1, calendar, now, since)
    }
  }
}

// A job that's given some of its room still fits, and it's full if it's given all of it.
proof fn after_giving(
  added: [Promise],
  before: [Promise],
  after: [Promise],
  done: Int,
  more: Work,
  calendar: Calendar,
  now: Moment,
) {
  require 0 <= done < before.size, in_deadline_order(before), fits(before, calendar, now)
  require is_due_load(added, before, done + 1, calendar, now)

  spec promise = before[done]
  spec extra = Promise { ..promise, left: more }
  spec room = calendar.counted(promise.deadline) - busy_until(added, calendar, now, promise.start)

  require more.micros() <= room, after.size == before.size
  require after == before.with_item_at(done, Promise { ..promise, left: after[done].left })
  require after[done].left.micros() == promise.left.micros() + more.micros()

  claim fits(after, calendar, now) and stays_full(before, calendar, now, after, calendar, now)
  claim more.micros() < room or is_full(after, calendar, now, promise.start, promise.deadline)
  claim is_due_load(added + [extra], after, done + 1, calendar, now)
  claim demand(added, now, now, end_of_time) + more.micros() <= 1 << 60

  room_is_exact(added, before, done, calendar, now)
  with_extra_work(before, after, extra, calendar, now)
  demand_of_one_more(before, done, now)
  demand_of_one_more(after, done, now)
  prove after[..done] == before[..done]
  prove every from: Moment {
    demand(added + [extra], now, from, end_of_time)
      == postponing.due_by(after, done + 1, calendar, now, from)
  } by {
    postponing.earlier_work_brings_nothing_forward(before, after, done + 1, calendar, now, from)
  }

  due_load_is_bounded(added + [extra], after, done + 1, calendar, now)
}

// If nothing is given back, a job whose window is full has had its turn.
pub proof fn full_had_their_turn(promises: [Promise], calendar: Calendar, now: Moment) {
  claim every place, promise in promises {
    if is_full(promises, calendar, now, promise.start, promise.deadline) {
      had_its_turn(promises, promises, place, calendar, now)
    }
  }
}

proof fn one_more_turn(
  original: [Promise],
  before: [Promise],
  after: [Promise],
  done: Int,
  calendar: Calendar,
  now: Moment,
) {
  require 0 <= done < original.size, before.size == original.size, after.size == original.size
  require every i, promise in after {
    (i >= done or promise == before[i]) and (i <= done or promise == original[i])
  }

  claim every i in 0..done {
    had_its_turn(original, after, i, calendar, now)
      == had_its_turn(original, before, i, calendar, now)
  }

  claim had_its_turn(original, after, done, calendar, now)
    == is_full(after, calendar, now, after[done].start, after[done].deadline)
}
