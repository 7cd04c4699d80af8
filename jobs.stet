// What a caller asks for, and what the queue keeps of it.

// A queue numbers the jobs that it accepts from 1, and never uses a number again.
pub type JobId = distinct Int

pub type Work = Duration where it > 0s

// A job may not run before `start`, takes at most `work`, and has to be done by `deadline`.
pub data Job { start: Moment, work: Work, deadline: Moment }

// An accepted job. `left` is the work that it's still promised.
pub data Promise { id: JobId, start: Moment, deadline: Moment, left: Duration } where left >= 0s
