import deadlines { Interval, Job, Work }

// The examples count in hours from the start of one day.
pub fn hour(count: Int) -> Moment { Moment.epoch() + count * 1h }

pub fn hours(from: Int, to: Int) -> Interval { Interval { from: hour(from), to: hour(to) } }

pub fn job(start: Int, work: Work, deadline: Int) -> Job {
  Job { start: hour(start), work, deadline: hour(deadline) }
}
