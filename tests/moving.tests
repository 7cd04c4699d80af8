import deadlines { Overload, Queue, Shortfall, Step }
import ./helpers { at, hour, hours, job, slot, span }

test "a move frees the old time and takes the new" {
  var queue = Queue.new(hour(0))
  queue.add_outage(hours(1, 2))
  id = queue.submit(job(0, 2h, 4))
  expect queue.plan() == [slot(id, 0, 100), slot(id, 200, 300)]
  queue.move_outage(hours(1, 2), hours(3, 4))
  expect queue.plan() == [slot(id, 0, 200)]
  expect queue.earliest_deadline(hour(0), 2h) == hour(5)
}

test "a move may need the time that it frees" {
  var queue = Queue.new(hour(0))
  queue.add_outage(hours(1, 2))
  id = queue.submit(job(0, 3h, 4))
  expect queue.add_outage(hours(2, 3)) fails Overload { .. }
  queue.move_outage(hours(1, 2), hours(2, 3))
  expect queue.plan() == [slot(id, 0, 200), slot(id, 300, 400)]
}

test "the new time may overlap the old, be the same, or be empty" {
  var queue = Queue.new(hour(0))
  queue.add_outage(hours(1, 3))
  id = queue.submit(job(0, 3h, 6))
  moved = [slot(id, 0, 200), slot(id, 330, 430)]
  queue.move_outage(hours(1, 3), span(200, 330))
  expect queue.plan() == moved
  queue.move_outage(span(200, 330), span(200, 330))
  expect queue.plan() == moved
  queue.move_outage(span(200, 330), hours(2, 2))
  expect queue.plan() == [slot(id, 0, 300)]
}

test "the parts of outages that lie outside the old time stay" {
  var queue = Queue.new(hour(0))
  queue.add_outage(hours(1, 2))
  queue.add_outage(hours(3, 4))
  id = queue.submit(job(0, 4h, 8))
  queue.move_outage(span(130, 330), hours(4, 5))
  expect queue.plan() == [slot(id, 0, 100), slot(id, 130, 330), slot(id, 500, 600)]

  for time in [100, 130, 330] {
    expect queue.next_step().until == at(time)
    expect queue.advance(at(time)) == []
  }

  expect queue.next_step() == Step { action: :outage, until: hour(5) }
}

test "an outage that's under way can be moved, and one can be moved to a time that has begun" {
  var queue = Queue.new(hour(0))
  queue.add_outage(hours(0, 1))
  id = queue.submit(job(0, 1h, 3))
  expect queue.advance(at(20)) == []
  queue.move_outage(hours(0, 1), hours(2, 3))
  expect queue.next_step() == Step { action: :run(id), until: at(120) }
  queue.move_outage(hours(2, 3), span(0, 30))
  expect queue.next_step() == Step { action: :outage, until: at(30) }
  expect queue.plan() == [slot(id, 30, 130)]
}

test "a breakdown can't be moved, but ending part of it gives that much back" {
  var queue = Queue.new(hour(0))
  id = queue.submit(job(0, 2h, 2))
  expect queue.add_breakdown(span(100, 130)) == [Shortfall { id, work: 30m }]
  queue.move_outage(span(100, 130), span(500, 530))
  expect queue.short_jobs() == [Shortfall { id, work: 30m }]
  expect queue.plan() == [slot(id, 0, 100), slot(id, 130, 200)]

  queue.end_breakdowns(span(100, 110))
  expect queue.short_jobs() == [Shortfall { id, work: 20m }]
  expect queue.plan() == [slot(id, 0, 110), slot(id, 130, 200)]
}

test "the old time needn't have an outage in it" {
  var queue = Queue.new(hour(0))
  _ = queue.submit(job(0, 2h, 2))
  expect queue.move_outage(hours(5, 6), span(100, 130)) fails Overload {
    interval: hours(0, 2),
    promised: 2h,
    requested: 30m,
    available: 2h,
  }

  queue.move_outage(hours(5, 6), hours(2, 3))
  expect queue.earliest_deadline(hour(0), 1h) == hour(4)
}

test "a refusal counts the old time as available, but leaves its outage in place" {
  var queue = Queue.new(hour(0))
  queue.add_outage(hours(1, 2))
  id = queue.submit(job(0, 3h, 4))
  expect queue.move_outage(hours(1, 2), span(130, 300)) fails Overload {
    interval: hours(0, 4),
    promised: 3h,
    requested: 90m,
    available: 4h,
  }

  expect queue.plan() == [slot(id, 0, 100), slot(id, 200, 400)]
}

test "a refused move gives nothing back, and its figures leave out short work" {
  var queue = Queue.new(hour(0))
  queue.add_outage(span(100, 130))
  id = queue.submit(job(0, 150m, 3))
  _ = queue.add_breakdown(span(230, 300))
  expect queue.move_outage(span(100, 130), hours(0, 1)) fails Overload {
    interval: hours(0, 3),
    promised: 2h,
    requested: 1h,
    available: 150m,
  }

  expect queue.short_jobs() == [Shortfall { id, work: 30m }]
  expect queue.next_step() == Step { action: :run(id), until: hour(1) }
}

test "a short job can't get a move refused, and has what the new time leaves" {
  var queue = Queue.new(hour(0))
  queue.add_outage(span(100, 130))
  id = queue.submit(job(0, 150m, 3))
  _ = queue.add_breakdown(span(230, 300))
  queue.move_outage(span(100, 130), each(span(100, 130), span(115, 145), span(0, 30)))
  expect queue.short_jobs() == [Shortfall { id, work: 30m }]
  queue.move_outage(hours(0, 2), span(220, 400))
  expect queue.short_jobs() == [Shortfall { id, work: 10m }]
  expect queue.plan() == [slot(id, 0, 220)]
}

test "short jobs get the old time even if the new one is empty, over, or already down" {
  var queue = Queue.new(hour(1))
  queue.add_outage(hours(1, 2))
  queue.add_outage(hours(5, 6))
  id = queue.submit(job(1, 2h, 4))
  expect queue.add_breakdown(hours(3, 4)) == [Shortfall { id, work: 1h }]
  queue.move_outage(hours(1, 2), each(hours(2, 2), hours(0, 1), hours(3, 4), hours(5, 6)))
  expect queue.short_jobs() == []
  expect queue.plan() == [slot(id, 100, 300)]
}

test "an old time that's empty or over frees nothing" {
  var queue = Queue.new(hour(1))
  queue.add_outage(hours(0, 3))
  queue.move_outage(each(hours(2, 2), hours(0, 1)), hours(3, 4))
  expect queue.next_step() == Step { action: :outage, until: hour(4) }
}

test "a move from a time that an outage has already left plans a second one" {
  var queue = Queue.new(hour(0))
  queue.add_outage(hours(1, 2))
  queue.move_outage(hours(1, 2), hours(3, 4))
  queue.move_outage(hours(1, 2), hours(5, 6))
  id = queue.submit(job(0, 5h, 9))
  expect queue.plan() == [slot(id, 0, 300), slot(id, 400, 500), slot(id, 600, 700)]
}
