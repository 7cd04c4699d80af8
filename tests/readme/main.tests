// Tests of README.md's loop, and of the examples that go with it. The clock is simulated, so all
// that they print is known.
//
// test/readme.sh runs these in a new project, whose main.stet it takes from README.md's own text.

import clock { FakeClock }
import system { FakeLog, FakeStdout }
import team/deadlines { Shortfall, Slot }

test "the second job is offered 600ms, and both are run with nothing lost" {
  var stdout = FakeStdout.new(), log = FakeLog.new()
  now = Clock.now()
  code = with Console = edit stdout, Log = edit log { main() }
  expect code == 0 and log.lines.is_empty()
  expect stdout.out.utf8_lossy() == """
    refused: from {now} to {now + 400ms} the worker has 300ms, of which 200ms is promised, so 200ms more won't fit; the earliest deadline is {now + 600ms}
    running job 1
    running job 2

    """
}

test "a stall is reported as a shortfall, and isn't charged to the job" {
  var log = FakeLog.new(), queue = Queue.new(Moment.epoch())
  id = queue.submit(Job { start: queue.now, work: 1h, deadline: queue.now + 1h })
  with Log = edit log {
    report_stall(edit queue, Interval { from: queue.now, to: queue.now + 20m })
  }

  expect log.lines == ["we stalled, and job 1 has lost 1200s"]
  expect queue.now == Moment.epoch() + 20m and queue.work_left(id) == 40m
}

test "an overrun gets more time by its deadline if that fits, and otherwise the offered one" {
  var log = FakeLog.new(), queue = Queue.new(Moment.epoch())
  id = queue.submit(Job { start: queue.now, work: 1h, deadline: queue.now + 2h })
  _ = queue.submit(Job { start: queue.now, work: 8h, deadline: queue.now + 10h })
  expect queue.advance(queue.now + 1h) == []

  with Log = edit log { get_more_time(edit queue, id, 10m) }
  expect log.lines.is_empty()
  expect queue.next_step().action == :run(id) and queue.next_step().until == queue.now + 10m

  with Log = edit log { get_more_time(edit queue, id, 90m) }
  expect log.lines == ["job 1 is now due 30600s later"] and queue.work_left(id) == 90m
}

// The loop's tests count in minutes from when it begins.
data Order {
  start: Int = 0,
  work: Int,
  due: Int,          // If that would be refused, it takes the offer.
  saved: Int = 0,    // How much of its work it turns out not to need.
  late_by: Int = 0,  // How long the worker takes to hand back once the job is done.
}

data Run {
  ran: List<(Int, Int, Int)>,  // Each job that the worker was on, from when and until when.
  logged: List<Text>,
  queue: Queue,
}

// Submits the orders, and runs the loop. Its worker hands back at least once a `turn`.
fn run_orders(
  orders: [Order],
  turn: Duration = 100h,
  broken: (Duration, Duration) = (0s, 0s),
) -> Run {
  (origin, began) = (Clock.now(), Clock.monotonic())
  var queue = Queue.new(origin), needs = Map<JobId, (Duration, Duration)>()
  for order in orders {
    (start, work) = (origin + order.start * 1m, order.work * 1m)
    offer = queue.earliest_deadline(start, work) else panic("time is ample")
    id = queue.submit(Job { start, work, deadline: max(origin + order.due * 1m, offer) })
    needs[id] = (work - order.saved * 1m, order.late_by * 1m)
  }

  _ = queue.add_breakdown(Interval { from: origin + broken.0, to: origin + broken.1 })

  var ran = List<(Int, Int, Int)>(), log = FakeLog.new()
  with Log = edit log {
    run_queue(edit queue, SteadyClock.new(origin), (id, limit) => {
      (needed, late_by) = needs.get(id) else panic("each job in the queue was ordered")
      worked = min(min(needed, turn), limit)
      needs[id] = (needed - worked, late_by)

      from = (Clock.monotonic() - began) / 1m
      _ = Timer.sleep(if worked == needed { worked + late_by } else { worked })
      to = (Clock.monotonic() - began) / 1m
      if edit ran.last() is some(last) and last.0 == Int(id) and last.2 == from {
        last.2 = to
      } else {
        ran.push((Int(id), from, to))
      }

      worked == needed
    })
  }

  Run { ran, logged: log.lines, queue }
}

test "a minute's lateness only makes the next job a minute late" {
  run = run_orders([
    Order { work: 60, due: 60, late_by: 1 },
    Order { work: 60, due: 120 },
    Order { work: 480, due: 6000 },
  ])

  expect run.ran == [(1, 0, 61), (2, 61, 121), (3, 121, 601)]
  expect run.logged == [
    "we fell behind, and job 2 has lost 60s",
    "job 2 was short by 60s, and is now due 60s later",
  ]
}

test "the loop's new deadline comes after all the work that has no slack" {
  run = run_orders([
    Order { work: 60, due: 60, late_by: 1 },
    Order { work: 60, due: 120 },
    Order { work: 60, due: 180 },
    Order { work: 480, due: 6000 },
  ])

  expect run.ran == [(1, 0, 61), (2, 61, 120), (3, 120, 180), (2, 180, 181), (4, 181, 661)]
  expect run.logged == [
    "we fell behind, and job 2 has lost 60s",
    "job 2 was short by 60s, and is now due 3660s later",
  ]
}

test "the loop can log a loss that removing the finished job at once makes good" {
  run = run_orders([
    Order { work: 60, due: 120, saved: 30, late_by: 1 },
    Order { start: 30, work: 10, due: 60 },
    Order { work: 50, due: 120 },
  ])

  expect run.ran == [(1, 0, 31), (2, 31, 41), (3, 41, 91)]
  expect run.logged == ["we fell behind, and job 3 has lost 60s"]
}

test "a job that's cut keeps its deadline until its promised work runs out" {
  zero = Moment.epoch()
  var log = FakeLog.new(), queue = Queue.new(zero)
  a = queue.submit(Job { start: zero, work: 1h, deadline: zero + 1h })
  b = queue.submit(Job { start: zero, work: 1h, deadline: zero + 2h })
  c = queue.submit(Job { start: zero, work: 8h, deadline: zero + 100h })
  expect queue.advance(zero + 61m) == [Shortfall { id: b, work: 1m }] and queue.remove(a)
  with Log = edit log { promise_short_work(edit queue) }
  expect queue.terms(b)?.deadline == zero + 2h and log.lines == []

  expect queue.advance(zero + 2h) == []
  with Log = edit log { promise_short_work(edit queue) }
  expect queue.terms(b)?.deadline == zero + 121m and queue.short_jobs() == []
  expect queue.plan() == [
    Slot { id: b, interval: Interval { from: zero + 2h, to: zero + 121m } },
    Slot { id: c, interval: Interval { from: zero + 121m, to: zero + 601m } },
  ]
}

test "the loop doesn't change a job whose cut is made good by removing the finished one" {
  orders = [Order { work: 60, due: 60, saved: 20 }, Order { work: 10, due: 70 }]
  run = run_orders(orders, broken: (60m, 70m))
  expect run.ran == [(1, 0, 40), (2, 40, 50)] and run.logged == []
}

test "a job that the loop changes keeps its start" {
  orders = [Order { work: 10, due: 10 }, Order { start: 60, work: 10, due: 70 }]
  run = run_orders(orders, broken: (60m, 70m))
  expect run.ran == [(1, 0, 10), (2, 70, 80)]
}

test "a job stays short if no deadline is on offer, and the next is still changed" {
  zero = Moment.epoch()
  var log = FakeLog.new(), queue = Queue.new(zero)
  long = queue.submit(Job { start: zero, work: 50m, deadline: zero + 1h })
  _ = queue.submit(Job { start: zero, work: 10m, deadline: zero + 1h })
  _ = queue.add_breakdown(Interval { from: zero, to: zero + 1h })
  _ = queue.add_breakdown(Interval { from: zero + 90m, to: end_of_time })
  with Log = edit log { promise_short_work(edit queue) }
  expect queue.short_jobs() == [Shortfall { id: long, work: 50m }]
  expect log.lines == ["job 2 was short by 600s, and is now due 600s later"]
}

type Minutes = Int where 0 <= it <= 20
type Drawn = List<(Minutes, Minutes, Minutes, Minutes)> where it.size <= 8

fn orders_of(drawn: Drawn) -> List<Order> {
  drawn.map(((start, work, due, late_by)) => Order { start, work: work + 1, due, late_by })
}

test "however late the worker is, no job waits behind one with days of slack" (drawn: Drawn) {
  orders = orders_of(drawn) + [Order { work: 480, due: 6000 }]
  run = run_orders(orders)
  expect run.queue.jobs() == []

  var slack_job_ran_until = 0
  for (id, _, to) in run.ran {
    if id == orders.size {
      slack_job_ran_until = to
    } else {
      expect slack_job_ran_until <= orders[id - 1].start
    }
  }
}

test "the loop isn't moved by a wall clock that's a day ahead for five minutes" {
  var wall = FakeClock.new()
  wall.jump_after(5m, 24h)
  wall.jump_after(10m, -24h)
  orders = [Order { work: 60, due: 120 }, Order { work: 60, due: 180 }]
  run = with Clock = edit wall { run_orders(orders, turn: 1m) }
  expect run.ran == [(1, 0, 60), (2, 60, 120)]
  expect run.logged == []
}

// When the wall clock is set, and by how many seconds. It's only set once the loop has begun.
type Jumps = List<(Minutes, i32)> where it.size <= 4

fn jumping_clock(jumps: Jumps, unit: Duration) -> FakeClock {
  var wall = FakeClock.new()
  for (after, seconds) in jumps { wall.jump_after((after + 1) * unit, Int(seconds) * 1s) }
  wall
}

test "setting the wall clock changes nothing that the loop does" (drawn: Drawn, jumps: Jumps) {
  expected = run_orders(orders_of(drawn), turn: 5m)
  found = with Clock = jumping_clock(jumps, 3m) { run_orders(orders_of(drawn), turn: 5m) }
  expect found.ran == expected.ran and found.logged == expected.logged
}

test "setting the wall clock changes nothing that the whole example does" (jumps: Jumps) {
  with Clock = jumping_clock(jumps, 20ms), Console = FakeStdout.new() {
    var log = FakeLog.new()
    began = Clock.monotonic()
    code = with Log = edit log { main() }
    expect code == 0 and log.lines == []
    expect Clock.monotonic() - began == 500ms  // It sleeps until its outage is over.
  }
}

test "after a restart, no job is charged for the time down, or left behind the backlog" {
  stopped = Clock.now() - 90m
  var log = FakeLog.new(), queue = Queue.new(stopped)
  a = queue.submit(Job { start: stopped, work: 1h, deadline: stopped + 1h })
  b = queue.submit(Job { start: stopped, work: 8h, deadline: stopped + 100h })
  resumed = with Log = edit log { resume(edit queue) }
  expect queue.now == stopped + 90m and resumed.now() == queue.now
  expect queue.work_left(a) == 1h and queue.work_left(b) == 8h
  expect queue.next_step().action == :run(a)
  expect log.lines == [
    "we stalled, and job 1 has lost 3600s",
    "job 1 was short by 3600s, and is now due 5400s later",
  ]
}

test "a queue that's ahead of the wall clock resumes from its own time" {
  stopped = Clock.now() + 5m
  var log = FakeLog.new(), queue = Queue.new(stopped)
  id = queue.submit(Job { start: stopped, work: 1h, deadline: stopped + 1h })
  resumed = with Log = edit log { resume(edit queue) }
  expect resumed.now() == stopped and queue.work_left(id) == 1h and log.lines == []
}
