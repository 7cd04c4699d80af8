// When the worker can work.
//
// The rest of the package measures time as *uptime*: the microseconds outside outages since the
// beginning of time. The time that's available in an interval is then one subtraction.

part proofs/calendar

import ./time_set { TimeSet }

pub const beginning_of_time: Moment = Moment.epoch() - (1 << 59) * 1us
pub const end_of_time: Moment = Moment.epoch() + (1 << 59) * 1us

// Includes `from`, and stops just before `to`.
pub data Interval { from: Moment, to: Moment } where from <= to

pub type Uptime = Int where 0 <= it <= 1 << 60

// Uptime stands still during an outage, so one number serves for all of it.
type Outage { from: Moment, to: Moment, uptime: Uptime } where from < to

// The outages are in order, and no two of them touch, so the worker is back when one ends.
pub type Calendar { outages: List<Outage> }
  claim every i, outage in @outages {
    every j in 0..i { @outages[j].to < outage.from }
  }
  claim every i, outage in @outages {
    outage.uptime
      == if i == 0 {
        (outage.from - beginning_of_time).micros()
      } else {
        @outages[i - 1].uptime + (outage.from - @outages[i - 1].to).micros()
      }
  }

pub spec fn Calendar.is_down(self, moment: Moment) -> Bool {
  any outage in @outages { outage.from <= moment < outage.to }
}

// Defines uptime, by counting one microsecond at a time.
pub spec fn Calendar.counted(self, moment: Moment) -> Int {
  decreases (moment - beginning_of_time).micros()
  claim 0 <= result <= (moment - beginning_of_time).micros()

  if moment == beginning_of_time { return 0 }
  @counted(moment - 1us) + if @is_down(moment - 1us) { 0 } else { 1 }
}

// The microseconds from `from` up to `to` in which the worker isn't down.
pub spec fn Calendar.supply(self, from: Moment, to: Moment) -> Int { @counted(to) - @counted(from) }

pub fn Calendar.new() -> Calendar {
  claim every moment: Moment { not result.is_down(moment) }

  Calendar { outages: [] }
}

pub fn Calendar.uptime(self, moment: Moment) -> Uptime {
  claim result == @counted(moment)

  begun = @outages.partition_point(outage => outage.from <= moment)
  proof uptime_between_outages(self, begun, moment)
  if begun == 0 { return (moment - beginning_of_time).micros() }
  latest = @outages[begun - 1]
  latest.uptime + max(moment - latest.to, 0s).micros()
}

// Returns the first moment with that much uptime, or none if time ends before then.
pub fn Calendar.first_reaching(self, uptime: Int) -> Moment? {
  require uptime > 0
  claim every moment: Moment {
    (@counted(moment) >= uptime) == (result is some(first) and first <= moment)
  }

  proof uptime_never_falls(self)
  if uptime > @uptime(end_of_time) { return none }
  passed = @outages.partition_point(outage => outage.uptime < uptime)
  proof reached_between_outages(self, passed, uptime)
  if passed == 0 { return beginning_of_time + uptime * 1us }
  latest = @outages[passed - 1]
  latest.to + (uptime - latest.uptime) * 1us
}

pub fn Calendar.available(self, interval: Interval) -> Duration {
  claim result.micros() == @supply(interval.from, interval.to)

  (@uptime(interval.to) - @uptime(interval.from)) * 1us
}

// Returns the outage that's under way at that moment, or else the next one.
pub fn Calendar.next_outage(self, moment: Moment) -> Interval? {
  claim if result is some(outage) {
    moment < outage.to and outage.from < outage.to and not @is_down(outage.to)
  }

  claim every later: Moment {
    if result is some(outage) {
      if moment <= later < outage.to { @is_down(later) == (later >= outage.from) }
    } else {
      later < moment or not @is_down(later)
    }
  }

  outage = try @outages.get(@outages.partition_point(each => each.to <= moment))
  Interval { from: outage.from, to: outage.to }
}

// Returns a calendar in which the worker is down, or up, for the whole of an interval, whatever was
// planned for it before.
pub fn Calendar.marked(self, interval: Interval, is_down: Bool) -> Calendar {
  claim every moment: Moment {
    result.is_down(moment)
      == if interval.from <= moment < interval.to { is_down } else { @is_down(moment) }
  }

  @marked_by(interval, if is_down { TimeSet.always() } else { TimeSet.new() })
}

// Returns a calendar in which the worker is down for just the moments of an interval that are in
// `down`, whatever was planned for it before.
pub fn Calendar.marked_by(self, interval: Interval, down: TimeSet) -> Calendar {
  claim every moment: Moment {
    result.is_down(moment)
      == if interval.from <= moment < interval.to { down.has(moment) } else { @is_down(moment) }
  }

  var marked = Calendar.new()
  for done, outage in @outages {
    invariant every moment: Moment {
      marked.is_down(moment) == (moment < interval.from and covers(@outages, done, moment))
    }

    marked.append(outage.from, min(outage.to, interval.from))
  }

  spec earlier = marked
  for done, stretch in down.intervals {
    invariant every moment: Moment {
      marked.is_down(moment)
        == (earlier.is_down(moment)
          or (interval.from <= moment < interval.to
            and any i, each in down.intervals { i < done and each.from <= moment < each.to }))
    }

    invariant every kept in marked.outages {
      kept.to <= interval.to
        and (done == down.intervals.size
          or kept.to <= max(down.intervals[done].from, interval.from))
    }

    marked.append(max(stretch.from, interval.from), min(stretch.to, interval.to))
  }

  spec head = marked
  for done, outage in @outages {
    invariant every moment: Moment {
      marked.is_down(moment)
        == (head.is_down(moment) or (moment >= interval.to and covers(@outages, done, moment)))
    }

    invariant every kept in marked.outages {
      kept.to <= interval.to or done == @outages.size or kept.to <= @outages[done].from
    }

    marked.append(max(outage.from, interval.to), outage.to)
  }

  marked
}

// Frees the memory of the outages that are over. It changes nothing from that moment on.
pub fn Calendar.forget_before(edit self, moment: Moment) {
  claim every later: Moment {
    later < moment or @is_down(later) == (old self).is_down(later)
  }

  if @outages.first() is some(first) and first.to <= moment {
    self = @marked(Interval { from: beginning_of_time, to: moment }, is_down: false)
  }
}

// Adds an outage after all the others, unless it's empty. If it touches the last, they become one.
fn Calendar.append(edit self, from: Moment, to: Moment) {
  proved require from >= to or every outage in @outages { outage.to <= from }
  claim every moment: Moment {
    @is_down(moment) == ((old self).is_down(moment) or from <= moment < to)
  }

  claim every outage in @outages {
    (from < to and outage.to == to) or (old @outages).has(outage)
  }

  if from >= to { return }
  if edit @outages.last() is some(last) and last.to == from {
    last.to = to
    return
  }

  uptime = match @outages.last() {
    some(last) => last.uptime + (from - last.to).micros()
    none => (from - beginning_of_time).micros()
  }

  @outages.push(Outage { from, to, uptime })
}
