import ./tests/helpers { hour, hours }
import ./tests/internals { promise }

// Each stage's work, by the hour at which it may start.
fn work_in_stages(promises: [Promise], calendar: Calendar) -> List<List<(Int, Duration)>> {
  stages(promises, calendar, hour(0))
    .map(parts => parts.map(part => ((part.start - hour(0)) / 1h, part.left)).sorted())
}

expect work_in_stages([], Calendar.new()) == []

test "work is only brought forward if there's no time for it later" {
  promises = [promise(1, 1, 1h, 3), promise(2, 2, 90m, 4), promise(3, 3, 1h, 9)]
  expect work_in_stages(promises, Calendar.new()) == [[(1, 1h), (2, 30m)], [(2, 1h)], [(3, 1h)]]
}

test "the work that's brought forward is that which may start soonest" {
  promises = [promise(1, 0, 1h, 3), promise(2, 3, 1h, 4), promise(3, 2, 2h, 5)]
  expect work_in_stages(promises, Calendar.new()) == [[(0, 1h), (2, 1h)], [(3, 1h)], [(2, 1h)]]
}

test "an outage or a shared deadline leaves no time for a stage" {
  var calendar = Calendar.new()
  calendar.add(hours(3, 4))
  promises = [promise(1, 0, 1h, 3), promise(2, 1, 1h, 3), promise(3, 2, 1h, 4)]
  expect work_in_stages(promises, calendar) == [[(0, 1h), (1, 1h), (2, 1h)], [], []]
}

test "waiting work that may all start now is kept as one part" {
  promises = [promise(1, 0, 1h, 4), promise(2, -1, 1h, 4), promise(3, 0, 2h, 4)]
  expect work_in_stages(promises, Calendar.new()) == [[(0, 1h), (0, 3h)], [], []]
}
