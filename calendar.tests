import ./tests/internals { Mark, at_tick, ticks }

test "a calendar agrees with a list that has a flag for each microsecond" (marks: List<Mark>) {
  var calendar = Calendar.new(), is_down = List.filled(22, false)
  for mark in marks {
    (from, to) = mark.ends()
    interval = ticks(from, to)
    if mark.is_added { calendar.add(interval) } else { calendar.copy_from(TimeSet.new(), interval) }
    for tick in from..to { is_down[tick] = mark.is_added }
  }

  for tick in 0..is_down.size {
    available = calendar.available(ticks(0, tick))
    expect available.micros() == is_down[..tick].count(flag => not flag)

    next_down = is_down[tick..].find(true).map(ahead => at_tick(tick + ahead))
    expect calendar.next_outage(at_tick(tick)).map(outage => max(outage.from, at_tick(tick)))
      == next_down

    if not is_down[tick] {
      expect calendar.first_reaching(calendar.uptime(at_tick(tick)) + 1) == at_tick(tick + 1)
    }
  }
}

test "uptime covers the whole range of a Moment" {
  calendar = Calendar.new()
  expect beginning_of_time - 1us == beginning_of_time and end_of_time + 1us == end_of_time
  expect calendar.uptime(beginning_of_time) == 0
  expect calendar.first_reaching(calendar.uptime(end_of_time)) == end_of_time
  expect calendar.first_reaching(calendar.uptime(end_of_time) + 1) is none
}

test "no uptime is gained after an outage that never ends" {
  var calendar = Calendar.new()
  calendar.add(Interval { from: at_tick(5), to: end_of_time })
  expect calendar.first_reaching(calendar.uptime(at_tick(0)) + 5) == at_tick(5)
  expect calendar.first_reaching(calendar.uptime(at_tick(0)) + 6) is none
}

test "outages that are over are forgotten" {
  var calendar = Calendar.new()
  for tick in [0, 10, 20] { calendar.add(ticks(tick, tick + 5)) }

  calendar.forget_before(at_tick(22))
  expect calendar.down.intervals.size == 1
  expect calendar.available(ticks(22, 30)) == 5us
}
