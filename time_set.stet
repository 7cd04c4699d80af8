// Intervals, and sets of moments that are made of them.

pub const beginning_of_time: Moment = Moment.epoch() - (1 << 59) * 1us
pub const end_of_time: Moment = Moment.epoch() + (1 << 59) * 1us

// Includes `from`, and stops just before `to`.
pub data Interval { from: Moment, to: Moment } where from <= to

// The intervals are in order. None is empty, and no two of them touch.
pub type TimeSet { pub readonly intervals: List<Interval> }
  claim every i, interval in @intervals {
    interval.from < interval.to and every j in 0..i { @intervals[j].to < interval.from }
  }

pub spec fn TimeSet.has(self, moment: Moment) -> Bool {
  any interval in @intervals { interval.from <= moment < interval.to }
}

// Whether the two sets are the same from now on.
pub spec fn TimeSet.matches(self, before: TimeSet, now: Moment) -> Bool {
  every moment: Moment { moment < now or @has(moment) == before.has(moment) }
}

// Whether the only change from now on is that one interval was taken out, and then another put in.
pub spec fn TimeSet.is_edit_of(
  self,
  before: TimeSet,
  now: Moment,
  removed: Interval?,
  added: Interval?,
) -> Bool {
  every moment: Moment {
    moment < now
      or @has(moment)
        == (is_in(moment, added) or (before.has(moment) and not is_in(moment, removed)))
  }
}

spec fn is_in(moment: Moment, time: Interval?) -> Bool {
  time is some(interval) and interval.from <= moment < interval.to
}

pub fn TimeSet.new() -> TimeSet {
  claim every moment: Moment { not result.has(moment) }

  TimeSet { intervals: [] }
}

// Returns false if the set had all of the interval already.
pub fn TimeSet.add(edit self, interval: Interval) -> Bool {
  claim every moment: Moment {
    @has(moment) == ((old self).has(moment) or interval.from <= moment < interval.to)
  }

  claim result or identical(self, old self)

  if interval.from == interval.to { return false }
  first = @intervals.partition_point(each => each.to < interval.from)
  if first == @intervals.size or interval.to < @intervals[first].from {
    @intervals.insert(first, interval)
    return true
  }

  met = @intervals[first]
  if met.from <= interval.from and interval.to <= met.to { return false }

  end = @intervals.partition_point(each => each.from <= interval.to)
  (from, to) = (min(interval.from, met.from), max(interval.to, @intervals[end - 1].to))
  @intervals.replace_range(first, end, [Interval { from, to }])
  true
}

pub fn TimeSet.remove(edit self, interval: Interval) {
  claim every moment: Moment {
    @has(moment) == ((old self).has(moment) and not interval.from <= moment < interval.to)
  }

  first = @intervals.partition_point(each => each.to <= interval.from)
  end = @intervals.partition_point(each => each.from < interval.to)
  if interval.from == interval.to or first >= end { return }

  (from, to) = (@intervals[first].from, @intervals[end - 1].to)
  var kept = List<Interval>()
  if from < interval.from { kept.push(Interval { from, to: interval.from }) }
  if interval.to < to { kept.push(Interval { from: interval.to, to }) }
  @intervals.replace_range(first, end, kept)
}

// Makes the set the same as another throughout an interval.
pub fn TimeSet.copy_from(edit self, other: TimeSet, interval: Interval) {
  claim every moment: Moment {
    @has(moment)
      == if interval.from <= moment < interval.to {
        other.has(moment)
      } else {
        (old self).has(moment)
      }
  }

  @remove(interval)
  first = other.intervals.partition_point(each => each.to <= interval.from)
  end = other.intervals.partition_point(each => each.from < interval.to)
  if first >= end { return }

  // Only the first and the last can stick out of the interval, or touch what's beside it. The rest
  // go in together, since adding each would move all that comes after it each time.
  if first + 1 < end - 1 {
    gap = @intervals.partition_point(each => each.from < interval.from)
    @intervals.replace_range(gap, gap, copy other.intervals[first + 1..end - 1])
  }

  for edge in [other.intervals[first], other.intervals[end - 1]] {
    _ = @add(Interval { from: max(edge.from, interval.from), to: min(edge.to, interval.to) })
  }
}

// Frees the memory of the intervals that are over, and returns false if there were none. It changes
// nothing from that moment on.
pub fn TimeSet.forget_before(edit self, moment: Moment) -> Bool {
  claim @matches(old self, moment) and (result or identical(self, old self))

  is_any_over = @intervals.first() is some(first) and first.to <= moment
  if is_any_over { @remove(Interval { from: beginning_of_time, to: moment }) }
  is_any_over
}
