// Work that's all due by one deadline, and the room that it leaves for more.
//
// As in admission.stet, for each moment at which an interval might begin, we keep the uptime at
// which its work would end if it ran back to back. Adding work or finding room takes O(log n) time.

import ./admission { are_beginnings, peak_covers_every_interval, possible_beginnings }
import ./calendar { Calendar }
import ./demand { busy_until, demand, work_ends }
import ./jobs { Promise }
import ./peaks { Peaks }
import ./time_set { end_of_time }

pub type Load {
  pub readonly calendar: read Calendar,
  pub readonly now: Moment,
  pub readonly beginnings: List<Moment>,
  pub readonly added: ProofOnly<List<Promise>>,
  ends: Peaks,
}
  claim @ends.size == @beginnings.size and @beginnings[0] == @now
  claim are_beginnings(@beginnings, @added, @now, end_of_time)
  claim @ends.total_raised == demand(@added, @now, @now, end_of_time)
  claim every i, from in @beginnings {
    @now <= from and @ends.height(i) == work_ends(@added, @calendar, @now, from)
  }

// Returns an empty load, which can take any work that starts when one of these promises does.
pub fn Load.new(promises: [Promise], calendar: Calendar, now: Moment) -> Load {
  from calendar
  claim identical(result.calendar, calendar) and result.now == now and result.added.is_empty()
  claim every promise in promises { result.beginnings.has(max(promise.start, now)) }

  beginnings = possible_beginnings(promises, now, end_of_time)
  ends = Peaks.new(beginnings.map(moment => calendar.uptime(moment)))
  Load { calendar, now, beginnings, added: proof_only([]), ends }
}

pub fn Load.add(edit self, promise: Promise) {
  proved require @beginnings.has(max(promise.start, @now))
  proved require demand(@added, @now, @now, end_of_time) + promise.left.micros() <= 1 << 60
  claim @added == old @added + [promise] and @beginnings == old @beginnings
  claim identical(@calendar, old @calendar) and @now == old @now

  @ends.raise_through(@last_begun(promise.start), promise.left.micros())
  @added = proof_only(@added + [promise])
}

pub fn Load.add_all(edit self, promises: [Promise]) {
  proved require every promise in promises { @beginnings.has(max(promise.start, @now)) }
  proved require demand(@added + promises, @now, @now, end_of_time) <= 1 << 60
  claim @added == old @added + promises and @beginnings == old @beginnings
  claim identical(@calendar, old @calendar) and @now == old @now

  for done, promise in promises {
    invariant @added == old @added + promises[..done]

    @add(promise)
  }
}

// Returns how much more work could be done between `start` and `deadline`, if all of the load is
// due by then too.
pub fn Load.room(self, start: Moment, deadline: Moment) -> Duration {
  proved require @beginnings.has(max(start, @now))
  claim result.micros()
    == max(@calendar.counted(deadline) - busy_until(@added, @calendar, @now, start), 0)

  last = @last_begun(start)
  latest = @ends.highest_through(last)
  proof peak_covers_every_interval(
    @added,
    @calendar,
    @now,
    max(start, @now),
    @beginnings[..last + 1],
    latest.height,
  )
  max(@calendar.uptime(deadline) - latest.height, 0) * 1us
}

fn Load.last_begun(self, start: Moment) -> Int {
  claim 0 <= result < @beginnings.size
  claim every i, moment in @beginnings { (i <= result) == (moment <= max(start, @now)) }

  @beginnings.partition_point(moment => moment <= max(start, @now)) - 1
}
