// A set of moments. It keeps no uptimes, so unlike a Calendar it can be edited in place.

import ./calendar { Interval, beginning_of_time, end_of_time }

// The intervals are in order. None is empty, and no two of them touch.
pub type TimeSet { pub readonly intervals: List<Interval> }
  claim every i, interval in @intervals {
    interval.from < interval.to and every j in 0..i { @intervals[j].to < interval.from }
  }

pub spec fn TimeSet.has(self, moment: Moment) -> Bool {
  any interval in @intervals { interval.from <= moment < interval.to }
}

// Whether the two sets are the same from now on.
pub spec fn TimeSet.matches(self, before: TimeSet, now: Moment) -> Bool {
  every moment: Moment { moment < now or @has(moment) == before.has(moment) }
}

// Whether the only change from now on is that all of an interval is in the set, or none of it is.
pub spec fn TimeSet.is_marked(
  self,
  before: TimeSet,
  now: Moment,
  interval: Interval,
  is_in: Bool,
) -> Bool {
  every moment: Moment {
    moment < now
      or @has(moment)
        == if interval.from <= moment < interval.to { is_in } else { before.has(moment) }
  }
}

pub fn TimeSet.new() -> TimeSet {
  claim every moment: Moment { not result.has(moment) }

  TimeSet { intervals: [] }
}

pub fn TimeSet.always() -> TimeSet {
  claim every moment: Moment { result.has(moment) or moment == end_of_time }

  TimeSet { intervals: [Interval { from: beginning_of_time, to: end_of_time }] }
}

pub fn TimeSet.add(edit self, interval: Interval) {
  claim every moment: Moment {
    @has(moment) == ((old self).has(moment) or interval.from <= moment < interval.to)
  }

  if interval.from == interval.to { return }
  first = @intervals.partition_point(each => each.to < interval.from)
  end = @intervals.partition_point(each => each.from <= interval.to)
  if first >= end {
    @intervals.insert(first, interval)
    return
  }

  from = min(interval.from, @intervals[first].from)
  to = max(interval.to, @intervals[end - 1].to)
  @intervals.replace_range(first, end, [Interval { from, to }])
}

pub fn TimeSet.remove(edit self, interval: Interval) {
  claim every moment: Moment {
    @has(moment) == ((old self).has(moment) and not interval.from <= moment < interval.to)
  }

  first = @intervals.partition_point(each => each.to <= interval.from)
  end = @intervals.partition_point(each => each.from < interval.to)
  if interval.from == interval.to or first >= end { return }

  (from, to) = (@intervals[first].from, @intervals[end - 1].to)
  var kept = List<Interval>()
  if from < interval.from { kept.push(Interval { from, to: interval.from }) }
  if interval.to < to { kept.push(Interval { from: interval.to, to }) }
  @intervals.replace_range(first, end, kept)
}

// Frees the memory of the intervals that are over. It changes nothing from that moment on.
pub fn TimeSet.forget_before(edit self, moment: Moment) {
  claim @matches(old self, moment)

  if @intervals.first() is some(first) and first.to <= moment {
    @remove(Interval { from: beginning_of_time, to: moment })
  }
}
