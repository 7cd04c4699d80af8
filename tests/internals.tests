// Helpers for the tests that sit beside the modules, which use types that a caller can't see.

import ../jobs { JobId, Promise }
import ../time_set { Interval }
import ./helpers { hour }

pub fn promise(number: Int, start: Int, left: Duration, deadline: Int) -> Promise {
  Promise { id: JobId(number), start: hour(start), deadline: hour(deadline), left }
}

// A tick is a microsecond. With so few of them, intervals often touch and overlap.
pub type Tick = Int where 0 <= it <= 20

pub fn at_tick(tick: Int) -> Moment { Moment.epoch() + tick * 1us }

pub fn ticks(from: Int, to: Int) -> Interval { Interval { from: at_tick(from), to: at_tick(to) } }

// The ticks between two ends, in either order, are added or removed.
pub data Mark { one_end: Tick, other_end: Tick, is_added: Bool }

pub fn Mark.ends(self) -> (Tick, Tick) { (min(@one_end, @other_end), max(@one_end, @other_end)) }
