type Tick = Int where 0 <= it <= 20

data Mark { from: Tick, to: Tick, is_added: Bool }

fn at(tick: Int) -> Moment { Moment.epoch() + tick * 1us }

fn ticks(from: Int, to: Int) -> Interval { Interval { from: at(from), to: at(to) } }

// Returns each run of flags that are set.
fn runs(flags: [Bool]) -> List<Interval> {
  var found = List<Interval>(), from = 0
  for tick, flag in flags {
    if flag { continue }
    if from < tick { found.push(ticks(from, tick)) }
    from = tick + 1
  }

  found
}

test "a time set agrees with a list that has a flag for each microsecond" (marks: List<Mark>) {
  var set = TimeSet.new(), flags = List.filled(21, false)
  for mark in marks {
    (from, to) = (min(mark.from, mark.to), max(mark.from, mark.to))
    if mark.is_added { set.add(ticks(from, to)) } else { set.remove(ticks(from, to)) }
    for tick in from..to { flags[tick] = mark.is_added }
    expect set.intervals == runs(flags)
  }
}

test "intervals that are over are forgotten" {
  var set = TimeSet.new()
  for tick in [0, 10, 20] { set.add(ticks(tick, tick + 5)) }
  set.forget_before(at(22))
  expect set.intervals == [ticks(22, 25)]
}
