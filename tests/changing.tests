import deadlines {
  ChangeRefusal, Job, JobId, NoSuchJob, Offers, Overload, Queue, Shortfall, Step, Terms,
}
import ./helpers { at, due, hour, hours, job, slot, span }

fn offers(deadline: Int, most_work: Duration) -> Offers {
  Offers { earliest_deadline: at(deadline), most_work }
}

// Asks for a change that has to be refused, and to leave the queue as it was.
fn refusal(edit queue: Queue, id: JobId, wanted: Job) -> ChangeRefusal {
  before = (queue.jobs(), queue.plan())
  queue.change(id, wanted) catch ChangeRefusal(refused) {
    expect (queue.jobs(), queue.plan()) == before
    return refused
  }

  panic("the change was accepted")
}

test "a running job can be given more work, and no number is used up" {
  var queue = Queue.new(hour(0))
  a = queue.submit(due(1h, 200))
  b = queue.submit(due(1h, 300))
  expect queue.advance(at(30)) == []
  expect queue.terms(a)
    == Terms { id: a, start: at(0), deadline: at(200), work_left: 30m, short_by: 0s }
  queue.change(a, due(90m, 200))
  expect queue.plan() == [slot(a, 30, 200), slot(b, 200, 300)]
  expect queue.submit(due(1h, 900)) == JobId(3)
}

test "a refused change names the overload without the job's old promise, and makes two offers" {
  var queue = Queue.new(hour(0))
  a = queue.submit(due(1h, 200))
  b = queue.submit(due(2h, 300))
  overload = Overload { interval: hours(0, 3), promised: 2h, requested: 90m, available: 3h }
  refused = refusal(edit queue, a, due(90m, 200))
  expect refused == ChangeRefusal { overload, offers: offers(330, 1h) }
  expect "{refused}" == "{overload}; the earliest deadline is {at(330)}, and the most work is 3600s"
  expect queue.plan() == [slot(a, 0, 100), slot(b, 100, 300)]
  expect refusal(edit queue, a, due(90m, 329)).offers == offers(330, 89m)
  queue.change(a, due(90m, 330))
  expect queue.plan() == [slot(b, 0, 200), slot(a, 200, 330)]
}

test "a changed job keeps its place in the order of acceptance" {
  var queue = Queue.new(hour(0))
  a = queue.submit(due(1h, 100))
  b = queue.submit(due(1h, 300))
  c = queue.submit(due(1h, 300))
  queue.change(a, due(1h, 300))
  expect queue.plan() == [slot(a, 0, 100), slot(b, 100, 200), slot(c, 200, 300)]
  queue.change(c, due(1h, 100))
  expect queue.plan() == [slot(c, 0, 100), slot(a, 100, 200), slot(b, 200, 300)]
  expect queue.jobs().map(terms => terms.id) == [c, a, b]
  queue.change(c, due(1h, 300))
  expect queue.plan() == [slot(a, 0, 100), slot(b, 100, 200), slot(c, 200, 300)]
  expect queue.jobs().map(terms => terms.id) == [a, b, c]
}

test "a job that overruns can be promised more, ahead of the backlog" {
  var queue = Queue.new(hour(0))
  a = queue.submit(due(1h, 200))
  b = queue.submit(due(8h, 1000))
  expect queue.advance(at(100)) == []
  expect queue.offers(a, due(10m, 200)) == offers(110, 1h)
  expect queue.next_step() == Step { action: :run(b), until: at(900) }
  queue.change(a, due(10m, 200))
  expect queue.next_step() == Step { action: :run(a), until: at(110) }
  expect queue.plan() == [slot(a, 100, 110), slot(b, 110, 910)]
}

test "a short job that's changed is no longer short, unless it's refused" {
  var queue = Queue.new(hour(0))
  _ = queue.submit(due(1h, 100))
  b = queue.submit(due(1h, 200))
  c = queue.submit(due(4h, 800))
  expect queue.advance(at(105)) == [Shortfall { id: b, work: 5m }]
  expect refusal(edit queue, b, due(1h, 200)).offers == offers(205, 55m)
  expect queue.terms(b)
    == Terms { id: b, start: at(0), deadline: at(200), work_left: 55m, short_by: 5m }
  queue.change(b, due(1h, 205))
  expect queue.short_jobs() == []
  expect queue.plan() == [slot(b, 105, 205), slot(c, 205, 605)]
}

// B is left short, although nothing that's due before it stands in its way.
fn short_before_a_changed_job() -> (Queue, JobId, JobId) {
  var queue = Queue.new(hour(0))
  a = queue.submit(due(2h, 300))
  b = queue.submit(due(1h, 300))
  expect queue.add_breakdown(hours(0, 1)) == [Shortfall { id: b, work: 1h }]
  queue.change(a, due(2h, 320))
  (queue, a, b)
}

test "what a change frees goes to a short job, but not out of the changed job's promise" {
  (queue, a, b) = short_before_a_changed_job()
  expect queue.work_left(b) == 20m and queue.short_jobs() == [Shortfall { id: b, work: 40m }]
  expect queue.plan() == [slot(b, 100, 120), slot(a, 120, 320)]
}

test "a changed job is an ordinary one when time is lost or freed" {
  var (queue, a, b) = short_before_a_changed_job()
  expect queue.add_breakdown(span(100, 110)) == [Shortfall { id: a, work: 10m }]
  expect queue.work_left(b) == 20m
  queue.cancel_outages(span(40, 110))
  expect queue.short_jobs() == [Shortfall { id: b, work: 10m }, Shortfall { id: a, work: 10m }]
  expect queue.plan() == [slot(b, 40, 130), slot(a, 130, 320)]
  queue.change(a, due(90m, 320))
  expect queue.short_jobs() == []
  expect queue.plan() == [slot(b, 40, 140), slot(a, 140, 310)]
}

test "a call that frees no time takes nothing from a changed job" {
  var (queue, _, _) = short_before_a_changed_job()
  before = queue.jobs()
  expect queue.remove(queue.submit(job(5, 1h, 6)))
  queue.cancel_outages(hours(5, 6))
  expect queue.add_breakdown(hours(5, 6)) == []
  expect queue.jobs() == before
}

test "a job's start can be put off, and a job that was removed can't be changed" {
  var queue = Queue.new(hour(0))
  a = queue.submit(due(2h, 600))
  queue.add_outage(hours(3, 4))
  expect queue.advance(at(30)) == []
  wanted = job(2, 90m, 4)
  expect refusal(edit queue, a, wanted).offers == offers(430, 1h)
  expect refusal(edit queue, a, Job { ..wanted, deadline: at(15) }).offers == offers(430, 0s)
  queue.change(a, Job { ..wanted, deadline: at(430) })
  expect queue.next_step() == Step { action: :idle, until: at(200) }
  expect queue.plan() == [slot(a, 200, 300), slot(a, 400, 430)]

  expect queue.remove(a)
  expect queue.terms(a) is none and queue.jobs() == []
  expect queue.change(a, wanted) fails NoSuchJob { id: a }
  expect queue.jobs() == [] and "{NoSuchJob { id: a }}" == "job 1 isn't in the queue"
}

test "a refused change counts the time in both an outage and a breakdown once" {
  var queue = Queue.new(hour(0))
  queue.add_outage(hours(1, 3))
  expect queue.add_breakdown(hours(2, 4)) == []
  a = queue.submit(due(1h, 100))
  b = queue.submit(due(1h, 600))
  expect refusal(edit queue, b, due(3h, 600)) == ChangeRefusal {
    overload: Overload { interval: hours(0, 6), promised: 1h, requested: 3h, available: 3h },
    offers: offers(700, 2h),
  }

  expect queue.plan() == [slot(a, 0, 100), slot(b, 400, 500)]
}

test "changing a short job to the work that it's still promised drops the rest" {
  var queue = Queue.new(hour(0))
  a = queue.submit(due(1h, 100))
  expect queue.add_breakdown(span(0, 20)) == [Shortfall { id: a, work: 20m }]
  expect queue.work_left(a) == 40m
  queue.change(a, due(40m, 500))
  expect queue.short_jobs() == []
  expect queue.plan() == [slot(a, 20, 100)]
}
