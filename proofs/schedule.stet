part of schedule

// A step is as good as its microseconds, one after another.
pub proof fn step_is_scheduled(
  promises: [Promise],
  calendar: Calendar,
  now: Moment,
  until: Moment,
  id: JobId?,
  moment: Moment,
) {
  require now <= until, now <= moment
  require every each: Moment {
    if now <= each < until {
      turn(all_worked(promises, id, each - now), calendar, each) == id
    }
  }

  decreases (until - now).micros()
  claim runs_at(promises, calendar, now, moment)
    == if moment < until {
      id
    } else {
      runs_at(all_worked(promises, id, until - now), calendar, until, moment)
    }

  if now < until {
    last = until - 1us
    step_is_scheduled(promises, calendar, now, last, id, moment)
    prove all_worked(all_worked(promises, id, last - now), id, 1us)
      == all_worked(promises, id, until - now)
  }
}

pub spec fn with_work_left(promises: [Promise]) -> [Promise] {
  promises.filter(promise => promise.left > 0s)
}

proof fn finished_have_no_turn(promises: [Promise], calendar: Calendar, now: Moment) {
  decreases promises.size
  claim turn(with_work_left(promises), calendar, now) == turn(promises, calendar, now)

  if promises.size > 0 { finished_have_no_turn(promises[1..], calendar, now) }
}

proof fn finished_stay_finished(promises: [Promise], id: JobId?) {
  decreases promises.size
  claim with_work_left(all_worked(with_work_left(promises), id, 1us))
    == with_work_left(all_worked(promises, id, 1us))

  if promises.size > 0 { finished_stay_finished(promises[..promises.size - 1], id) }
}

// Neither a job that has had its work, nor an outage that's over, has any say in the schedule.
pub proof fn only_the_future_counts(
  promises: [Promise],
  calendar: Calendar,
  others: [Promise],
  other_calendar: Calendar,
  now: Moment,
  moment: Moment,
) {
  require with_work_left(promises) == with_work_left(others)
  require every each: Moment {
    each < now or calendar.is_down(each) == other_calendar.is_down(each)
  }

  decreases (moment - now).micros()
  claim runs_at(promises, calendar, now, moment) == runs_at(others, other_calendar, now, moment)

  finished_have_no_turn(promises, calendar, now)
  finished_have_no_turn(others, other_calendar, now)
  if now < moment {
    id = turn(promises, calendar, now)
    finished_stay_finished(promises, id)
    finished_stay_finished(others, id)
    only_the_future_counts(
      all_worked(promises, id, 1us),
      calendar,
      all_worked(others, id, 1us),
      other_calendar,
      now + 1us,
      moment,
    )
  }
}

pub proof fn nothing_to_run(promises: [Promise], calendar: Calendar, now: Moment, moment: Moment) {
  require promises.is_empty()
  decreases (moment - now).micros()
  claim runs_at(promises, calendar, now, moment) is none

  if now < moment {
    nothing_to_run(all_worked(promises, none, 1us), calendar, now + 1us, moment)
  }
}
