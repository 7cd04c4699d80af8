import deadlines { Interval, Job, JobId, Slot, Work }

// The examples count in hours from the start of one day.
pub fn hour(count: Int) -> Moment { Moment.epoch() + count * 1h }

pub fn hours(from: Int, to: Int) -> Interval { Interval { from: hour(from), to: hour(to) } }

pub fn job(start: Int, work: Work, deadline: Int) -> Job {
  Job { start: hour(start), work, deadline: hour(deadline) }
}

// A time that's written as on a clock, so 130 is 1:30.
pub fn at(time: Int) -> Moment { hour(time / 100) + time % 100 * 1m }

pub fn span(from: Int, to: Int) -> Interval { Interval { from: at(from), to: at(to) } }

// Work that may start at 0:00, with its deadline written as on a clock.
pub fn due(work: Work, deadline: Int) -> Job { Job { start: at(0), work, deadline: at(deadline) } }

pub fn slot(id: JobId, from: Int, to: Int) -> Slot { Slot { id, interval: span(from, to) } }
