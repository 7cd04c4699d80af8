part of calendar

pub proof fn supply_is_bounded(calendar: Calendar, from: Moment, to: Moment) {
  require from <= to
  decreases (to - from).micros()
  claim 0 <= calendar.supply(from, to) <= (to - from).micros()

  if from < to { supply_is_bounded(calendar, from, to - 1us) }
}

pub proof fn uptime_never_falls(calendar: Calendar) {
  claim every from: Moment {
    every to: Moment {
      if from <= to { calendar.counted(from) <= calendar.counted(to) }
    }
  } by {
    supply_is_bounded(calendar, from, to)
  }
}

pub proof fn supply_while_up(calendar: Calendar, from: Moment, to: Moment) {
  require from <= to
  require every moment: Moment {
    if from <= moment < to { not calendar.is_down(moment) }
  }

  decreases (to - from).micros()
  claim calendar.supply(from, to) == (to - from).micros()

  if from < to { supply_while_up(calendar, from, to - 1us) }
}

pub proof fn supply_while_down(calendar: Calendar, from: Moment, to: Moment) {
  require from <= to
  require every moment: Moment {
    if from <= moment < to { calendar.is_down(moment) }
  }

  decreases (to - from).micros()
  claim calendar.supply(from, to) == 0

  if from < to { supply_while_down(calendar, from, to - 1us) }
}

// Gives the uptime at any moment from the start of one outage to the start of the next.
proof fn uptime_between_outages(calendar: Calendar, begun: Int, moment: Moment) {
  require 0 <= begun <= calendar.down.intervals.size
  require begun == 0 or calendar.down.intervals[begun - 1].from <= moment
  require begun == calendar.down.intervals.size or moment <= calendar.down.intervals[begun].from
  decreases begun
  claim calendar.counted(moment)
    == if begun == 0 {
      (moment - beginning_of_time).micros()
    } else {
      calendar.uptimes[begun - 1] + max(moment - calendar.down.intervals[begun - 1].to, 0s).micros()
    }

  if begun == 0 {
    supply_while_up(calendar, beginning_of_time, moment)
  } else {
    latest = calendar.down.intervals[begun - 1]
    uptime_between_outages(calendar, begun - 1, latest.from)
    supply_while_down(calendar, latest.from, min(moment, latest.to))
    if moment > latest.to { supply_while_up(calendar, latest.to, moment) }
  }
}

// An uptime that lies between those of two outages is first reached in the gap between them.
proof fn reached_between_outages(calendar: Calendar, passed: Int, uptime: Int) {
  require 0 <= passed <= calendar.down.intervals.size, 0 < uptime <= calendar.counted(end_of_time)
  require passed == 0 or calendar.uptimes[passed - 1] < uptime
  require passed == calendar.down.intervals.size or uptime <= calendar.uptimes[passed]

  spec first = if passed == 0 {
    beginning_of_time + uptime * 1us
  } else {
    calendar.down.intervals[passed - 1].to + (uptime - calendar.uptimes[passed - 1]) * 1us
  }

  claim calendar.counted(first) == uptime and calendar.counted(first - 1us) == uptime - 1

  uptime_between_outages(calendar, passed, first)
}

// A calendar that's only down when another is has at least as much time.
pub proof fn supply_is_at_most(less: Calendar, more: Calendar, from: Moment, to: Moment) {
  require from <= to
  require every moment: Moment {
    if from <= moment < to and more.is_down(moment) { less.is_down(moment) }
  }

  decreases (to - from).micros()
  claim less.supply(from, to) <= more.supply(from, to)

  if from < to { supply_is_at_most(less, more, from, to - 1us) }
}
