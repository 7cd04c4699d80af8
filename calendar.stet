// When the worker can work.
//
// The rest of the package measures time as *uptime*: the microseconds outside outages since the
// beginning of time. The time that's available in an interval is then one subtraction.

pub const beginning_of_time: Moment = Moment.epoch() - (1 << 59) * 1us
pub const end_of_time: Moment = Moment.epoch() + (1 << 59) * 1us

// Includes `from`, and stops just before `to`.
pub data Interval { from: Moment, to: Moment } where from <= to

pub type Uptime = Int where 0 <= it <= 1 << 60

// Uptime stands still during an outage, so one number serves for all of it.
type Outage { from: Moment, to: Moment, uptime: Uptime } where from < to

// The outages are in order, and don't overlap.
pub type Calendar { outages: List<Outage> }

pub fn Calendar.new() -> Calendar { Calendar { outages: [] } }

pub fn Calendar.uptime(self, moment: Moment) -> Uptime {
  begun = @outages.partition_point(outage => outage.from <= moment)
  if begun == 0 { return (moment - beginning_of_time).micros() }
  latest = @outages[begun - 1]
  latest.uptime + max(moment - latest.to, 0s).micros()
}

// Returns the first moment with that much uptime, or none if time ends before then.
pub fn Calendar.first_reaching(self, uptime: Int) -> Moment? {
  require uptime > 0

  if uptime > @uptime(end_of_time) { return none }
  passed = @outages.partition_point(outage => outage.uptime < uptime)
  if passed == 0 { return beginning_of_time + uptime * 1us }
  latest = @outages[passed - 1]
  latest.to + (uptime - latest.uptime) * 1us
}

pub fn Calendar.available(self, interval: Interval) -> Duration {
  (@uptime(interval.to) - @uptime(interval.from)) * 1us
}

// Returns the outage that's under way at that moment, or else the next one.
pub fn Calendar.next_outage(self, moment: Moment) -> Interval? {
  outage = try @outages.get(@outages.partition_point(each => each.to <= moment))
  Interval { from: outage.from, to: outage.to }
}

// Returns a calendar in which the worker is down, or up, for the whole of an interval, whatever was
// planned for it before.
pub fn Calendar.marked(self, interval: Interval, is_down: Bool) -> Calendar {
  var marked = Calendar.new()
  for outage in @outages { marked.append(outage.from, min(outage.to, interval.from)) }
  if is_down { marked.append(interval.from, interval.to) }
  for outage in @outages { marked.append(max(outage.from, interval.to), outage.to) }
  marked
}

// Frees the memory of the outages that are over. It changes nothing from that moment on.
pub fn Calendar.forget_before(edit self, moment: Moment) {
  if @outages.first() is some(first) and first.to <= moment {
    self = @marked(Interval { from: beginning_of_time, to: moment }, is_down: false)
  }
}

// Adds an outage after all the others, unless it's empty.
fn Calendar.append(edit self, from: Moment, to: Moment) {
  if from >= to { return }
  uptime = match @outages.last() {
    some(last) => last.uptime + (from - last.to).micros()
    none => (from - beginning_of_time).micros()
  }

  @outages.push(Outage { from, to, uptime })
}
