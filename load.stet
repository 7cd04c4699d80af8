// Work that's all due by one deadline, and the room that it leaves for more.
//
// As in admission.stet, for each moment at which an interval might begin, we keep the uptime at
// which its work would end if it ran back to back. Each call takes O(log n) time.

import ./admission { possible_beginnings }
import ./calendar { Calendar, end_of_time }
import ./jobs { Promise }
import ./peaks { Peaks }

pub type Load { calendar: read Calendar, now: Moment, beginnings: List<Moment>, ends: Peaks }

// Returns an empty load, which can take any work that starts when one of these promises does.
pub fn Load.new(promises: [Promise], calendar: Calendar, now: Moment) -> Load {
  from calendar

  beginnings = possible_beginnings(promises, now, end_of_time)
  ends = Peaks.new(beginnings.map(moment => calendar.uptime(moment)))
  Load { calendar, now, beginnings, ends }
}

pub fn Load.add(edit self, start: Moment, work: Duration) {
  @ends.raise_through(@last_begun(start), work.micros())
}

// Returns how much more work could be done between `start` and `deadline`, if all of the load is
// due by then too.
pub fn Load.room(self, start: Moment, deadline: Moment) -> Duration {
  latest = @ends.highest_through(@last_begun(start))
  max(@calendar.uptime(deadline) - latest.height, 0) * 1us
}

fn Load.last_begun(self, start: Moment) -> Int {
  @beginnings.partition_point(moment => moment <= max(start, @now)) - 1
}
