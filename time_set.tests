import random
import ./tests/internals { Mark, Tick, at_tick, ticks }

// Returns each run of flags that are set.
fn runs(flags: [Bool]) -> List<Interval> {
  var found = List<Interval>(), from = 0
  for tick, flag in flags {
    if flag { continue }
    if from < tick { found.push(ticks(from, tick)) }
    from = tick + 1
  }

  found
}

test "a time set agrees with a list that has a flag for each microsecond" (marks: List<Mark>) {
  var set = TimeSet.new(), flags = List.filled(21, false)
  for mark in marks {
    (from, to) = mark.ends()
    if mark.is_added {
      expect set.add(ticks(from, to)) == flags[from..to].has(false)
    } else {
      set.remove(ticks(from, to))
    }

    for tick in from..to { flags[tick] = mark.is_added }
    expect set.intervals == runs(flags)
  }
}

fn random_flags(edit rng: random.Rng) -> List<Bool> {
  List.filled_by(21, tick => tick < 20 and rng.below(2) == 1)
}

fn set_of(flags: [Bool]) -> TimeSet { TimeSet { intervals: runs(flags) } }

test "copying from another set agrees with copying its flags" (seed: u64, one: Tick, other: Tick) {
  var rng = random.new(seed)
  var flags = random_flags(edit rng), set = set_of(flags)
  copied = random_flags(edit rng)
  (from, to) = (min(one, other), max(one, other))
  set.copy_from(set_of(copied), ticks(from, to))
  for tick in from..to { flags[tick] = copied[tick] }
  expect set.intervals == runs(flags)
}

test "intervals that are over are forgotten" {
  var set = TimeSet.new()
  for tick in [0, 10, 20] { _ = set.add(ticks(tick, tick + 5)) }
  expect not set.forget_before(at_tick(4))
  expect set.forget_before(at_tick(22))
  expect set.intervals == [ticks(22, 25)]
}
