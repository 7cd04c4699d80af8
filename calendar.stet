// When the worker can work.
//
// The rest of the package measures time as *uptime*: the microseconds outside outages since the
// beginning of time. The time that's available in an interval is then one subtraction.

part proofs/calendar

import ./time_set { Interval, TimeSet, beginning_of_time, end_of_time }

pub type Uptime = Int where 0 <= it <= 1 << 60

// A set of down time, with an index of its uptimes. Here each of its intervals is called an outage,
// whether it was planned or is a breakdown. The `where` spares each lookup a test of its index,
// which a claim wouldn't.
pub type Calendar {
  pub readonly down: TimeSet,
  uptimes: List<Uptime>,  // Uptime stands still during an outage, so one number serves for each.
} where uptimes.size == down.intervals.size
  claim are_uptimes(@uptimes, @down.intervals)

// Whether each number is the uptime during the outage at the same place.
spec fn are_uptimes(uptimes: [Uptime], outages: [Interval]) -> Bool {
  uptimes.size <= outages.size and every i, uptime in uptimes {
    uptime
      == if i == 0 {
        (outages[i].from - beginning_of_time).micros()
      } else {
        uptimes[i - 1] + (outages[i].from - outages[i - 1].to).micros()
      }
  }
}

pub spec fn Calendar.is_down(self, moment: Moment) -> Bool { @down.has(moment) }

// Defines uptime, by counting one microsecond at a time.
pub spec fn Calendar.counted(self, moment: Moment) -> Int {
  decreases (moment - beginning_of_time).micros()
  claim 0 <= result <= (moment - beginning_of_time).micros()

  if moment == beginning_of_time { return 0 }
  @counted(moment - 1us) + if @is_down(moment - 1us) { 0 } else { 1 }
}

// The microseconds from `from` up to `to` in which the worker isn't down.
pub spec fn Calendar.supply(self, from: Moment, to: Moment) -> Int { @counted(to) - @counted(from) }

pub fn Calendar.new() -> Calendar {
  claim every moment: Moment { not result.is_down(moment) }

  Calendar { down: TimeSet.new(), uptimes: [] }
}

pub fn Calendar.uptime(self, moment: Moment) -> Uptime {
  claim result == @counted(moment)

  begun = @down.intervals.partition_point(outage => outage.from <= moment)
  proof uptime_between_outages(self, begun, moment)
  if begun == 0 { return (moment - beginning_of_time).micros() }
  @uptimes[begun - 1] + max(moment - @down.intervals[begun - 1].to, 0s).micros()
}

// Returns the first moment with that much uptime, or none if time ends before then.
pub fn Calendar.first_reaching(self, uptime: Int) -> Moment? {
  require uptime > 0
  claim every moment: Moment {
    (@counted(moment) >= uptime) == (result is some(first) and first <= moment)
  }

  proof uptime_never_falls(self)
  if uptime > @uptime(end_of_time) { return none }
  passed = @uptimes.partition_point(each => each < uptime)
  proof reached_between_outages(self, passed, uptime)
  if passed == 0 { return beginning_of_time + uptime * 1us }
  @down.intervals[passed - 1].to + (uptime - @uptimes[passed - 1]) * 1us
}

pub fn Calendar.available(self, interval: Interval) -> Duration {
  claim result.micros() == @supply(interval.from, interval.to)

  (@uptime(interval.to) - @uptime(interval.from)) * 1us
}

// Returns the outage that's under way at that moment, or else the next one.
pub fn Calendar.next_outage(self, moment: Moment) -> Interval? {
  claim if result is some(outage) {
    moment < outage.to and outage.from < outage.to and not @is_down(outage.to)
  }

  claim every later: Moment {
    if result is some(outage) {
      if moment <= later < outage.to { @is_down(later) == (later >= outage.from) }
    } else {
      later < moment or not @is_down(later)
    }
  }

  @down.intervals.get(@down.intervals.partition_point(each => each.to <= moment))
}

// Has the worker down for the whole of an interval.
pub fn Calendar.add(edit self, interval: Interval) {
  claim every moment: Moment {
    @is_down(moment) == ((old self).is_down(moment) or interval.from <= moment < interval.to)
  }

  if @down.add(interval) { recount(edit @uptimes, @down) }
}

// Has the worker down for just the moments of an interval that are in `down`.
pub fn Calendar.copy_from(edit self, down: TimeSet, interval: Interval) {
  claim every moment: Moment {
    @is_down(moment)
      == if interval.from <= moment < interval.to {
        down.has(moment)
      } else {
        (old self).is_down(moment)
      }
  }

  @down.copy_from(down, interval)
  recount(edit @uptimes, @down)
}

// Frees the memory of the outages that are over. It changes nothing from that moment on.
pub fn Calendar.forget_before(edit self, moment: Moment) {
  claim @down.matches(old @down, moment)

  if @down.forget_before(moment) { recount(edit @uptimes, @down) }
}

fn recount(edit uptimes: List<Uptime>, down: TimeSet) {
  claim are_uptimes(uptimes, down.intervals) and uptimes.size == down.intervals.size

  uptimes.clear()
  var uptime = 0, back = beginning_of_time
  for outage in down.intervals {
    uptime += (outage.from - back).micros()
    uptimes.push(uptime)
    back = outage.to
  }
}
