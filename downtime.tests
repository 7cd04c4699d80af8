import ./tests/helpers { hour, hours }

test "the worker is down until both kinds are gone, whichever came first and whichever goes first" {
  var downtime = Downtime.new()
  for kind in each([Kind.outage, :breakdown], [Kind.breakdown, :outage]) {
    downtime.add(kind, hours(1, 3))
  }

  (first, second) = each((Kind.outage, Kind.breakdown), (Kind.breakdown, Kind.outage))
  downtime.remove(first, hours(0, 4))
  expect downtime.calendar.next_outage(hour(0)) == hours(1, 3)
  downtime.remove(second, hours(0, 2))
  expect downtime.calendar.next_outage(hour(0)) == hours(2, 3)
}

test "an outage that's over is forgotten, even while a breakdown goes on" {
  var downtime = Downtime.new()
  downtime.add(:breakdown, hours(0, 9))
  downtime.add(:outage, hours(1, 2))
  downtime.forget_before(hour(2))
  expect downtime.planned.intervals == []
  expect downtime.calendar.available(hours(2, 10)) == 1h
}
