// In most of these a job is short although those before it leave room, since a later one needs it.

import ./tests/helpers { hour }
import ./tests/internals { promise }

fn short_by(work: Work, numbers: [Int]) -> Shortages {
  var shortages = Shortages.new()
  for number in numbers { shortages.add(JobId(number), work) }
  shortages
}

test "what's given back never comes out of a promise that's due later" {
  var promises: List<Promise> = [promise(1, 0, 0s, 2), promise(2, 0, 150m, 3)]
  var shortages = short_by(1h, [1])
  give_back(edit promises, edit shortages, Calendar.new(), hour(0))
  expect promises.map(each => each.left) == [30m, 150m] and shortages.of(JobId(1)) == 30m
}

test "a later promise only holds back the short jobs whose time it needs" {
  var promises: List<Promise> = [promise(1, 1, 0s, 2), promise(2, 0, 0s, 2), promise(3, 1, 2h, 3)]
  var shortages = short_by(2h, [1, 2])
  give_back(edit promises, edit shortages, Calendar.new(), hour(0))
  expect promises.map(each => each.left) == [0s, 1h, 2h]
}

test "cutting for a breakdown gives a short job nothing" {
  var promises: List<Promise> = [promise(1, 0, 30m, 2), promise(2, 0, 150m, 3)]
  var shortages = short_by(30m, [1])
  expect cut_for_breakdown(edit promises, edit shortages, Calendar.new(), hour(1))
    == [Shortfall { id: JobId(2), work: 1h }]
  expect promises.map(each => each.left) == [30m, 90m]
}

test "both ways of cutting add the cut to what a job is short by" {
  var promises: List<Promise> = [promise(1, 0, 2h, 2)], shortages = short_by(30m, [1])
  shortfalls = if each(true, false) {
    cut_for_lateness(edit promises, edit shortages, Calendar.new(), hour(1))
  } else {
    cut_for_breakdown(edit promises, edit shortages, Calendar.new(), hour(1))
  }

  expect shortfalls == [Shortfall { id: JobId(1), work: 1h }]
  expect promises[0].left == 1h and shortages.of(JobId(1)) == 90m
}
