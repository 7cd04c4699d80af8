# deadlines

This package is for a service that promises finish times, and has one worker to do the work. It
keeps a queue of jobs, each with an earliest start, a maximum amount of work and a deadline. The job
with the earliest deadline runs first, and a job may be interrupted and resumed.

The queue accepts a job only if every promise still fits. Otherwise it names the interval that would
be overloaded, and offers the earliest deadline that it would accept. It runs nothing and reads no
clock: you tell it the time, and it tells you what to run.

## A first example

Add this folder to your project with `stet add DIR team/deadlines`. This program books two jobs. The
second doesn't fit as it was asked for, so it takes the offer.

```stet
import team/deadlines { Job, Queue }

fn at(hour: Int) -> Moment { Moment.epoch() + hour * 1h }

fn hour_of(moment: Moment) -> Text { "{(moment - at(0)) / 1h}:00" }

fn main() {
  var queue = Queue.new(at(9))
  first = queue.submit(Job { start: at(9), work: 2h, deadline: at(12) })
  Console.print("job {first} is accepted")

  var job = Job { start: at(9), work: 2h, deadline: at(11) }
  second = queue.submit(job) catch refusal {
    full = refusal.overload.interval
    Console.print("refused, since {hour_of(full.from)} to {hour_of(full.to)} would be overloaded")
    job.deadline = refusal.earliest_deadline else return
    queue.submit(job)
  }

  Console.print("job {second} is accepted, with the offered deadline of {hour_of(job.deadline)}")
  for slot in queue.plan() {
    time = slot.interval
    Console.print("job {slot.id} runs from {hour_of(time.from)} to {hour_of(time.to)}")
  }
}
```

It prints:

```text
job 1 is accepted
refused, since 9:00 to 12:00 would be overloaded
job 2 is accepted, with the offered deadline of 13:00
job 1 runs from 9:00 to 11:00
job 2 runs from 11:00 to 13:00
```

## Words

- A job's **promise** is the work that it's still sure to get by its deadline.
- A **step** says what the worker should do now, and until when.
- A **planned outage** is time off that you ask for, and it's refused if it would break a promise. A
  **breakdown** is time off that can't be refused.
- A breakdown, or running late, can leave too little time for a promise. The queue then cuts the
  promise, and gives you a `Shortfall`. The job is **short** by the work that was cut, until that's
  made good.
- An **overrun** is a job that has had all the work that it declared, and that you haven't removed.
- **Spare time** is time in which no promised work can run. It goes to short jobs first, and then to
  overruns. A job that could run later and still be on time has **slack**, but that isn't spare.

## Running the jobs

To follow the plan, do what `next_step` says, and call `advance` when the step ends. Call it before
any other change to the queue too, since every other call happens at `queue.now`. A job stays in the
queue until you remove it. This program does all of that by a real clock:

```stet
import team/deadlines { ChangeRefusal, Interval, Job, JobId, Queue, Work, end_of_time }

// Counts on from `origin` by the monotonic clock, so setting the wall clock doesn't move it.
data SteadyClock { origin: Moment, began: MonotonicTime }

fn SteadyClock.new(origin: Moment) -> SteadyClock {
  SteadyClock { origin, began: Clock.monotonic() }
}

fn SteadyClock.now(self) -> Moment { @origin + (Clock.monotonic() - @began) }

// Put your own work here. It has to stop within `limit`, and says whether the job is done.
fn work_on(id: JobId, limit: Duration) -> Bool {
  Console.print("running job {id}")
  _ = Timer.sleep(min(limit, 50ms))
  true
}

// Short work only gets spare time, so without this it could wait behind the whole backlog.
fn promise_short_work(edit queue: Queue) {
  for terms in queue.jobs() {
    if terms.work_left > 0s { continue }  // It may yet be done by its deadline.
    work = Work.of(terms.short_by) else continue
    deadline = queue.earliest_deadline(terms.start, work) else continue
    queue.change(terms.id, Job { start: terms.start, work, deadline })
    Log.line("job {terms.id} was short by {work}, and is now due {deadline - terms.deadline} later")
  }
}

fn run_queue(edit queue: Queue, clock: SteadyClock, worker: fn(JobId, Duration) -> Bool) {
  loop {
    step = queue.next_step()
    limit = step.until - clock.now()
    var finished: JobId? = none
    match step.action {
      :run(id) | :run_spare(id) => if worker(id, limit) { finished = id }
      :idle | :outage => {
        if step.until == end_of_time { break }  // A service would wait for a new job.
        _ = Timer.sleep(limit)
      }
    }

    // Give the queue the time before you change it.
    for shortfall in queue.advance(clock.now()) {
      Log.line("we fell behind, and job {shortfall.id} has lost {shortfall.work}")
    }

    if finished is some(id) { _ = queue.remove(id) }
    promise_short_work(edit queue)
  }
}

fn main() {
  now = Clock.now()
  clock = SteadyClock.new(now)
  var queue = Queue.new(now)
  queue.add_outage(Interval { from: now + 300ms, to: now + 500ms })
  _ = queue.submit(Job { start: now, work: 200ms, deadline: now + 400ms })

  var job = Job { start: now, work: 200ms, deadline: now + 400ms }
  _ = queue.submit(job) catch refusal {
    Console.print("refused: {refusal}")
    job.deadline = refusal.earliest_deadline else return  // This is now + 600ms.
    queue.submit(job)
  }

  run_queue(edit queue, clock, work_on)
}
```

Each `advance` begins a new step, so only call it when the worker can switch jobs. A step's job is
charged for the time whether or not you ran it, unless you record a breakdown before you advance.

If you're late, the time past the step's end is lost. Slack absorbs what it can, and `advance`
returns a `Shortfall` for each job that's now promised less work. Switching jobs takes time too, so
declare a little more work than a job needs.

demo/main.stet is a longer example, with an interruption and an overrun. Build it with
`stet build demo/main.stet -o tmp/demo`, and run `tmp/demo`.

### Stalls

If the worker stalls, record a breakdown over that time, and then advance to its end:

```stet
fn report_stall(edit queue: Queue, stall: Interval) {
  // The breakdown comes first, since `advance` would charge the job for time that it never had.
  for shortfall in queue.add_breakdown(stall) + queue.advance(stall.to) {
    Log.line("we stalled, and job {shortfall.id} has lost {shortfall.work}")
  }
}
```

### Overruns

An overrun only gets spare time, so it may wait behind the whole backlog. To get it more time,
advance the queue and then change the job to the work that it still needs:

```stet
fn get_more_time(edit queue: Queue, id: JobId, needed: Work) {
  terms = queue.terms(id) else return
  var job = Job { start: terms.start, work: needed, deadline: terms.deadline }
  queue.change(id, job) catch ChangeRefusal(refusal) {
    // If the deadline can't move, ask for `refusal.offers.most_work` instead, unless that's 0s.
    job.deadline = refusal.offers.earliest_deadline else fail refusal
    queue.change(id, job)
    Log.line("job {id} is now due {job.deadline - terms.deadline} later")
  }
}
```

### Restarts

To survive a restart, save your calls. The package saves nothing, and it doesn't work to list the
jobs and submit them to a new queue. Short work and outages are lost, an overrun can't be submitted,
and ids start from 1 again, so an old id could remove someone else's job.

What works is to begin a new queue at the same time as the old one, and repeat every call that
changed the old one, in order and with the same arguments. That's each `submit`, `change`, `remove`,
`advance`, `add_outage`, `move_outage`, `cancel_outages`, `add_breakdown` and `end_breakdowns` that
didn't fail, including those that the loop makes. Save each one before you act on its answer. Don't
merge advances, since each charges only one step.

Then report the time that you were down as a stall, before you run the loop again:

```stet
fn resume(edit queue: Queue) -> SteadyClock {
  // This reading has to be right too. The queue's time may have drifted ahead of it, hence the max.
  clock = SteadyClock.new(max(Clock.now(), queue.now))
  report_stall(edit queue, Interval { from: queue.now, to: clock.origin })
  promise_short_work(edit queue)
  clock
}
```

## The calls

| Call | What it does |
|-|-|
| `submit(job)` | Returns the job's id, or fails with a `Refusal`, which has the `overload` and the `earliest_deadline`. |
| `earliest_deadline(start, work)` | Makes the same offer, without submitting anything. |
| `change(id, job)` | Gives a job new terms. It fails with a `ChangeRefusal`, which has the `overload` and the `offers`, or with `NoSuchJob`. |
| `offers(id, job)` | Returns those `Offers` without changing anything: the `earliest_deadline` for that start and work, and the `most_work` for that start and deadline. It fails with `NoSuchJob`. |
| `add_outage(interval)` | Plans an outage, or fails with an `Overload` if that would make a job late. |
| `add_breakdown(interval)` | Records an outage that's never refused, and returns a `Shortfall` for each promise that it cuts. |
| `end_breakdowns(interval)` | Ends any breakdowns in an interval, and leaves the planned outages. It's never refused. |
| `cancel_outages(interval)` | Makes the worker available throughout an interval, whatever planned outages or breakdowns lie in it. |
| `move_outage(old_time, new_time)` | Takes the planned outages out of one interval and plans one in the other, or fails with an `Overload` if that would make a job late. |
| `next_step()` | Says what to do now, and until when. |
| `advance(to)` | Moves the queue's clock on, and charges the job that ran. It fails if `to` is before `queue.now`. |
| `remove(id)` | Takes out a job that's done or canceled, and frees the time that it didn't use. |
| `work_left(id)` | Returns the work that a job is still promised. |
| `terms(id)` | Returns a job's `Terms`: its `id`, its `start` and `deadline` as last accepted, its `work_left`, and what it's `short_by`. |
| `jobs()` | Lists every job's `Terms`, in order of deadline and then of acceptance. |
| `short_jobs()` | Lists the jobs that are short, each with the work that was cut and hasn't been made good. |
| `plan()` | Lists when each job will run, if they all take their promised work. |

### Submitting and changing jobs

Times are exact to the microsecond, and a start that has passed counts as now. Work has to be more
than 0s, so check a client's number with `Work.of`. An interval can't end before it begins.

A change is accepted if it fits around the outages and the other jobs' promises. Its work is all
that the job is to have from now on, so the job is no longer short or an overrun. The job keeps its
id and its place in the order of acceptance. If the change is refused, it keeps its old promise.

An id that isn't in the queue has no terms. Changing it, or asking for its offers, fails with
`NoSuchJob`, which isn't a refusal.

### Outages and breakdowns

The calls on outages and breakdowns ignore any part of an interval that has passed, and none of them
moves the clock. An interval may be empty, and needn't hold anything for the call to free.

A breakdown may be ahead, and may overlap outages. In order of deadline, and then of acceptance,
each job keeps as much of its promise as fits beside those before it.

When the worker is repaired, advance the queue and then use `end_breakdowns`. That leaves your
maintenance in place, which `cancel_outages` wouldn't. So a breakdown of unknown length can run to
`end_of_time`.

Where a planned outage and a breakdown overlap, both count, whichever came first, and the worker is
down until both are gone.

To reschedule an outage, use `move_outage`. It takes any planned outages out of the old time, and
plans the new. The two times may differ in length, and may overlap. If the move is refused, the old
outage stays, though the overload's figures leave it out. Breakdowns stay either way, and count as
down in those figures. Short jobs get what's free once the new time is planned.

### Short jobs

When `remove`, `change`, `end_breakdowns`, `cancel_outages` or `move_outage` frees time, short jobs
are at once promised as much as fits by their deadlines. That goes in order of deadline and then of
acceptance, and never comes out of another promise, even one that's due later.

The rest of their work only gets spare time. It isn't promised, so it's not in the plan, and it
never causes a refusal or moves an offer. It may be done long after its deadline.

## Traps

**Don't advance by the wall clock.** An advance can't be undone, so one wrong reading would charge
work that was never done, cut promises, and leave the queue ahead. The loop reads the wall clock
once, and that reading has to be right. Setting the clock after that changes nothing that the loop
does. But the queue's time may drift from the wall clock's, as when that's set or the machine
sleeps. So count a new job's start and deadline from `clock.now()`.

**An offer reserves nothing,** and leaves no slack. It holds until the queue or its clock changes,
even by a microsecond. If a client needs time to answer, submit with the offered deadline at once,
and remove the job if they decline.

**Two outages of the same kind that overlap become one.** So moving one planned outage, or ending
one breakdown, also frees the time that it shared with the other, and you have to add that again.

**A move from the wrong time gives no warning.** Say that you move an outage from 1:00–2:00 to
3:00–4:00, and then move 1:00–2:00 to 5:00–6:00. Both succeed, and there are now two outages. No
call lists the outages, so keep your own record of where each one is.

**Putting off a short job's deadline can drop its work.** Say that a job of 1 h is cut by 20 min,
and you change it to its `work_left` with a later deadline. It then has 40 min and isn't short, even
if the whole hour would fit. Ask for `work_left + short_by` instead.

**The loop can log a loss that it at once makes good.** It advances before it removes a finished
job, and that removal can give back what the advance cut, without a word. So check `short_jobs()`
before you tell a client.

**The loop's new deadline may come after all the work that has no slack,** since it never takes from
another promise. Say that A, B and C take 1 h each, and are due at 1:00, 2:00 and 3:00. If A is done
at 1:01, B is cut by 1 min. That minute has to wait for C, so B is now due at 3:01.

## What's proved

A job's *window* runs from its start, or from now if that has passed, to its deadline. An interval
is *overloaded* if the jobs whose windows lie inside it need more time than the worker has there.
The promises *fit* if no interval is overloaded. A changed job is held to its new terms, and its
work and its cuts are counted from the change.

**Keeping promises**

- If you follow the plan, and there's no breakdown, a job that you leave in the queue gets all its
  declared work inside its window. That holds whatever planned outages and other jobs come, change
  and go meanwhile, and however long those jobs overrun.
- No job is run in a planned outage or a breakdown.
- Unless you change or remove a job, only being late or a breakdown cuts its promise, and you get a
  `Shortfall` for every cut. What's still promised always fits.
- However often time is lost, by its deadline a job has been run for its declared work, less the
  cuts that weren't promised again.

**Outages and breakdowns**

- From now on, the worker is down exactly when there's a planned outage or a breakdown. Each is kept
  in full, whatever it overlaps.
- Only canceling or moving frees planned time, and only canceling or ending a breakdown frees a
  breakdown's time. Whatever other calls you make, the steps show an outage then.
- Ending a breakdown frees all that's left of the interval outside planned outages, and canceling
  frees all that's left of it. No other time from now on is touched, and no job loses anything.

**Accepting and refusing**

- A job or a planned outage is accepted exactly when the promises would still fit.
- So is a change, with the job's old promise set aside. The job then has all of its new promise and
  isn't short, and no other job has lost anything. An id that isn't in the queue gets `NoSuchJob`,
  and changes nothing.
- A move is accepted exactly when the promises fit around the outages that it would leave. The
  worker is then down for all that's left of the new time, and available for the rest of the old
  time, outside breakdowns. No other time from now on is touched, and no job loses anything.
- A refusal leaves the queue unchanged. It names an interval that the refused job or outage would
  overload, with true figures. Those leave out a changed job's old promise, and count a move's old
  time as available, but for its breakdowns.
- Offers are exact, until the queue or its clock changes. The offered deadline is accepted, as is
  any later one, and no earlier one is. If none is offered, none would do. For a change, the offered
  work is accepted too, as is any less, and no more is. If that's 0s, no work would fit.

**What runs next**

- Of the promised work that could run, the earliest deadline goes first, and in a tie, the job that
  was accepted first.
- Spare time is only given while no promised work could run. It goes to the short jobs that may
  start, in that same order, and only then to the overruns. The worker is only idle while no job in
  the queue may start.
- A step only ends when the action changes, so an outage's step lasts until the worker is back.
  Going from `run` to `run_spare` counts as a change, even for the same job.
- `plan()` shows, for each moment, the job whose promised work the steps will really run then. It
  leaves out spare time. That holds while you follow it, and change nothing but to remove jobs that
  are promised nothing more. Its slots are in order, and give each job exactly the work that it's
  still promised, inside its window and outside the outages.

**Cuts and short jobs**

- A job is only cut by what won't fit beside the jobs that go before it.
- Each `Shortfall` is for a job that really lost that much. Those from one call add up to no more
  than the time that you were late by, or the working time that the breakdown took, and no smaller
  total would fit.
- A job is short by what was cut from it, less what it was promised again and the spare time that it
  has had. `short_jobs()` lists those jobs and amounts, and no others.
- No job is ever short while more of its work could be promised. Giving work back takes nothing from
  another promise, and no short job is given time that one before it could have had.

**Ids, terms and calls**

- A queue numbers its jobs 1, 2, 3 and so on, whatever calls come in between. The id of a job that
  was removed never finds, changes or removes another in that queue.
- `terms` and `jobs()` give each job's true terms, and `jobs()` lists them all, in order.
- Every call ends, and no index or sum goes out of range, except for the count of jobs below.

## Where the proofs stop

The proofs are about what the queue tells you, given the times that you tell it. It can't see
whether your worker did what a step said, or stopped by `until`. So "late" only means giving
`advance` a time after the step's end, and a stall within a step only counts if you report it. An id
only means something to the queue that gave it out: a new queue starts from 1 again, and a copy
carries on from the same count. Nothing is proved about how much time or memory a call takes.

Two things are checked at run time, and panic if they fail:

- A queue can accept 2^56 jobs, which takes over 2,000 years at a million a second. After that,
  `submit` panics rather than reuse a number. This is the "1 unproved guard" that `stet add`
  reports.
- A `Work` that you make has to be more than 0s, and an `Interval` can't end before it begins.

## What's only tested

- A model that runs a tick at a time, with ticks from a microsecond to 50 years, checks four things
  that no proof covers. They are which interval is named for a refused job or change if several are
  overloaded, the order of the shortfalls and of `short_jobs()`, that it lists a job only once, and
  that slots aren't split needlessly.
- The same tests check that a move has the same result as canceling and then planning, wherever
  those two calls succeed and the old time holds no breakdown.
- The examples above are built and run from this file's own text. The loop is also run with
  generated jobs, lateness and jumps of the wall clock.
- A few cases show that repeating the calls restores a queue, and that outages which are over are
  freed. Others check the amount in `ClockWentBack`, and the wording of failures.
- Scripts check that `plan()` stays quick with one job behind a year of hourly outages, and that
  changing a job, moving an outage, ending a breakdown and giving work back stay quick with 30,000
  jobs.

## Speed

With n jobs in the queue, a submission or an offer takes time in proportion to n, or to n log n if
many of them start between now and its start. A step takes at most time in proportion to n, and
`plan()` takes that for each step. Planning or canceling an outage, or an `advance` past the end of
one, also takes time in proportion to the number of outages. bench/main.stet fills a queue that has
365 of them:

| Jobs | `submit`, if all may start now | `submit`, with different starts | A step | `plan()` |
|-:|-:|-:|-:|-:|
| 1,000 | 0.01 ms | 0.04 ms | under 1 µs | 0.4 ms |
| 10,000 | 0.2 ms | 0.5 ms | 3 µs | 45 ms |
| 30,000 | 0.5 ms | 2 ms | 16 µs | 500 ms |

The figures for `submit` and a step are means over filling the queue and emptying it. Some cases are
much slower than those. These were measured with 30,000 jobs:

| Slow case | Time | For comparison |
|-|-:|-|
| One `plan()`, where the jobs' windows nest inside each other | 2.7 s | It's 500 ms above. |
| Planning 30,000 outages, one after another | 53 s | Each costs about as much as a `submit`. |
| Finishing every job early, while one job is short | 76 s | It's 1.8 s with none short. |
| Running every job, with each `advance` 1 µs late | 3.1 s | It's 0.5 s on time. |

The last of those is the usual case on a real clock, and a late `advance` looks at every job.

A breakdown takes time in proportion to n log n, however many jobs it cuts. So does freeing time
while a job is short and its deadline is still to come. With 30,000 jobs, half or all of them short,
bench/short_jobs.stet takes about 10 ms for either, and under 1 ms for a step of spare time.

A change, or asking for its offers, also takes time in proportion to n log n. With 30,000 jobs, half
of them short, bench/changes.stet takes about 10 ms for a change, or for a removal, a breakdown or a
cancellation after it, and about as long for a change that's refused.

A move takes about as long as canceling one outage and planning another. With those 30,000 jobs and
a year of hourly outages, bench/moves_and_repairs.stet takes about 15 ms for one, or about 5 ms if
it's refused. It takes about 10 ms to end a breakdown.

With 30,000 jobs, the loop's `promise_short_work` takes about 1 ms, and 1 to 3 ms more for each
job that it changes. So if thousands lose their whole promise at once, it holds the worker up for
seconds, which is a stall to report.

## Where things are

- deadlines.stet is what you import. It has the types, and its parts in queue/ have the rest of the
  calls. Each call's claims are at the top of its body, and proved.stet has the laws about several.
- downtime.stet has the rules for outages and breakdowns. admission.stet decides whether work fits,
  dispatch.stet picks the next step, and recovery.stet cuts promises and gives work back. The other
  modules beside them are their tools, and each begins by saying what it's for.
- proofs/ has the lemmas. Stet saves any proof that took a long search in proofs/found/, so that
  other machines get the same answer sooner. Commit those files, and don't edit them. They aren't
  trusted, and are safe to delete.
- tests/ has the tests of the calls, and the model. tests/readme/ has those of the loop.
- test/ has the scripts that `stet test --scripts` runs. test/readme.sh builds and tests this file's
  examples in a new project, and the others run the benchmarks in bench/.
- SPEC.md is the brief, and NOTES.md lists the rules that must always hold.
