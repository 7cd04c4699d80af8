// The rules for the time in which the worker is down.
//
// That's whenever there's a planned outage or a breakdown. The two kinds are kept apart, so that
// freeing one leaves the other, but two of the same kind that overlap become one.

import ./calendar { Calendar }
import ./time_set { Interval, TimeSet, beginning_of_time }

pub type Kind = outage | breakdown

pub type Downtime {
  pub readonly planned: TimeSet,          // The time in planned outages.
  pub readonly broken: TimeSet,           // The time in breakdowns.
  pub readonly calendar: Calendar,        // Both together, which is all that scheduling looks at.
  pub readonly since: ProofOnly<Moment>,  // Any time before this may have been forgotten.
}
  claim every moment: Moment {
    moment < @since or @calendar.is_down(moment) == (@planned.has(moment) or @broken.has(moment))
  }

// The time of both kinds.
pub spec fn Downtime.all(self) -> TimeSet { @calendar.down }

pub fn Downtime.new() -> Downtime {
  Downtime {
    planned: TimeSet.new(),
    broken: TimeSet.new(),
    calendar: Calendar.new(),
    since: proof_only(beginning_of_time),
  }
}

// Records all of an interval as that kind, even where the worker is down already.
pub fn Downtime.add(edit self, kind: Kind, interval: Interval) {
  _ = match kind {
    :outage => @planned.add(interval)
    :breakdown => @broken.add(interval)
  }

  @calendar.add(interval)
}

// Takes one kind out of an interval. The worker stays down wherever the other kind lies in it.
pub fn Downtime.remove(edit self, kind: Kind, interval: Interval) {
  match kind {
    :outage => {
      @planned.remove(interval)
      @calendar.copy_from(@broken, interval)
    }
    :breakdown => {
      @broken.remove(interval)
      @calendar.copy_from(@planned, interval)
    }
  }
}

// Takes both kinds out of an interval.
pub fn Downtime.clear(edit self, interval: Interval) {
  @planned.remove(interval)
  @broken.remove(interval)
  @calendar.copy_from(TimeSet.new(), interval)
}

// Frees the memory of what's over. It changes nothing from that moment on.
pub fn Downtime.forget_before(edit self, moment: Moment) {
  _ = @planned.forget_before(moment)
  _ = @broken.forget_before(moment)
  @calendar.forget_before(moment)
  @since = proof_only(max(@since, moment))
}

// Returns what `add` would leave. Only claims use it, but as a spec function it would have to be
// proved never to outgrow a list.
pub fn Downtime.plus(self, kind: Kind, interval: Interval) -> Downtime {
  claim every moment: Moment {
    result.calendar.is_down(moment)
      == (@calendar.is_down(moment) or interval.from <= moment < interval.to)
  }

  var after = copy self
  after.add(kind, interval)
  after
}

// Returns what `remove` would leave.
pub fn Downtime.minus(self, kind: Kind, interval: Interval) -> Downtime {
  spec other_kind = if kind == :outage { @broken } else { @planned }
  claim every moment: Moment {
    result.calendar.is_down(moment)
      == if interval.from <= moment < interval.to {
        other_kind.has(moment)
      } else {
        @calendar.is_down(moment)
      }
  }

  var after = copy self
  after.remove(kind, interval)
  after
}
