// How much each job is short by: the work that was cut from it, and hasn't been made good.
//
// This is kept apart from the promises, so that a queue with no short job pays nothing for it.

import ./jobs { JobId, Work }

pub type Shortages { by_job: Map<JobId, Work> }

pub fn Shortages.new() -> Shortages {
  claim every id: JobId { result.of(id) == 0s }

  Shortages { by_job: Map() }
}

pub fn Shortages.is_empty(self) -> Bool {
  claim if result {
    every id: JobId { @of(id) == 0s }
  }

  @by_job.is_empty()
}

pub fn Shortages.of(self, id: JobId) -> Duration {
  claim result >= 0s

  @by_job.get(id) else 0s
}

pub fn Shortages.add(edit self, id: JobId, work: Work) {
  claim @of(id) == (old self).of(id) + work
  claim every other: JobId { other == id or @of(other) == (old self).of(other) }

  @by_job[id] = @of(id) + work
}

// Takes that much off what a job is short by. Any more than that is an overrun.
pub fn Shortages.make_good(edit self, id: JobId, work: Duration) {
  require work >= 0s
  claim @of(id) == max((old self).of(id) - work, 0s)
  claim every other: JobId { other == id or @of(other) == (old self).of(other) }

  if Work.of(@of(id) - work) is some(rest) { @by_job[id] = rest } else { @forget(id) }
}

pub fn Shortages.forget(edit self, id: JobId) {
  claim @of(id) == 0s
  claim every other: JobId { other == id or @of(other) == (old self).of(other) }

  _ = @by_job.swap_remove(id)
}
