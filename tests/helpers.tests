import deadlines { Interval, Job, Work }

// The examples count in hours from the start of one day.
pub fn hour(count: Int) -> Moment { Moment.epoch() + count * 1h }

pub fn hours(from: Int, to: Int) -> Interval { Interval { from: hour(from), to: hour(to) } }

pub fn job(start: Int, work: Work, deadline: Int) -> Job {
  Job { start: hour(start), work, deadline: hour(deadline) }
}

// A time that's written as on a clock, so 130 is 1:30.
pub fn at(time: Int) -> Moment { hour(time / 100) + time % 100 * 1m }

pub fn span(from: Int, to: Int) -> Interval { Interval { from: at(from), to: at(to) } }
