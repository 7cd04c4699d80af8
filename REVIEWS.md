# Reviews

## 2027-01-06, at 639881f

**No bug was found.**

### What was tried
All of it went through a built program that imports the package, and that isn't committed.

- 342,000 random calls of every kind, against a new model that matches units of work to ticks. Every
  answer agreed, as did the step, the plan, the terms and the short jobs after each call. They had
  many ties, deadlines at the offer and a tick before it, times that had passed, empty and
  overlapping moves, and unknown ids, with ticks from 1 µs to 9 years, and near both ends of time.
- A job as long as all of time, a breakdown over all of it and a move of that, an outage that never
  ends, a queue at `end_of_time`, the same move twice, and a clock that goes back.
- 30,000 jobs with nested windows, and 30,000 identical jobs behind 30,000 outages. No move, change
  or breakdown that was timed took over 15 ms.
- README.md's examples, and the demo.

### For the owner to decide
Each of these is as a ticket, README.md or NOTES.md says, but could hurt a user. Each case begins
with a new queue at 0:00.

1. **Moving an outage silently takes away any other that overlaps it.** Plan 1:00–3:00, record a
   breakdown for 1:30–2:00, and move 1:00–3:00 to 5:00–7:00. A job of 4 h, due 4:00, is then
   accepted, and planned through the breakdown. Likewise, if one outage is moved onto another and
   then moved on, both times are free. The caller has to remember the other, and add it again.
2. **A move from the wrong time gives no warning.** Plan 1:00–2:00, move it to 3:00–4:00, and then
   move 1:00–2:00 to 5:00–6:00. Both succeed, and there are now two outages.
3. **A move can't always be undone.** A is 2 h, due 2:00, and a breakdown for 1:00–1:30 cuts it.
   Once that's moved to 5:00–5:30, moving it back is refused. Only `add_breakdown` restores it.
4. **A job can be charged for time that it never had, with no shortfall.** A is 1 h, due 1:00.
   Advance to 0:20, and only then report a stall for 0:00–0:20. It returns nothing, and A is left
   40 min and isn't short. Or let A be 1 h, due 3:00, and B 30 min, from 0:30 to 1:00, and let the
   worker stay on A until 0:40. One advance to 0:40 reports B, 10 min, but advancing to 0:30 and
   then to 0:40 reports nothing.
5. **One short job makes removals 70 to 250 times slower.** Running 30,000 jobs with staggered
   starts, each of which finishes early, took 0.5 s in all. With one unrelated job short by 1 µs,
   and due after them, it took 60 s (0.3 s and 25 s if they may all start now). Canceling 10,000 of
   30,000 jobs took 0.2 s, and 52 s with one short. Each call is well within the tickets' limit.
6. **The worst cases are slower than README.md's table.** With 30,000 jobs, `plan()` took about 3 s
   in both queues above, where the table has 500 ms. Submitting the nested jobs took 68 s in all.
7. **A minute's lateness can make a job hours late.** A and B are 1 h each, due 1:00 and 2:00, and C
   is 8 h, due in 100 h. Advance to 1:01. B's last minute runs at 10:00, though C has days of slack,
   unless the caller uses `change`.
8. **An offer can go stale in 1 µs.** 1 h of work is offered 1:00, and that's refused after an
   advance of 1 µs. A service that advances before each call may never get an offer accepted.
9. **After a restart, an old id can remove someone else's job.** Job 2 is the only one left, and is
   submitted to a new queue, where it's job 1. The next client gets 2, and `remove` with the old id
   takes out that client's job.
10. **An overrun that never ends starves the others.** With two overruns, the step is spare time for
    the first until `end_of_time`.
11. **Work of 0s, or an interval that ends before it begins, panics** in the caller, so a client's
    numbers have to be checked first.

On NOTES.md's open question: as built is the safer reading. In case 3, moving the breakdown onto
itself is accepted, while canceling it and then planning the same time is refused, and loses it.

## 2027-01-06, a second look, at 03cd0fe

**No bug was found.**

### What was tried
This review looked where the first didn't. None of its programs is committed.

- A worker that keeps its own record of the time that each job had. It's often late, and it reports
  stalls and asks for more time as README.md shows. In 2,000,000 random turns, with 357,000 stalls,
  what a job was promised and short by always added up to the work that it hadn't had, and no job
  missed more by its deadline than had been reported.
- That old programs still build and get the same answers. 300,000 random turns printed the same as
  before changes (dfc19b5) and before moves (b14d4f1). Another 300,000, never late, printed the same
  as before breakdowns (f386076), and bench/main.stet with 10,000 jobs is about as quick as it was.
- Shipping: `stet release` of the package, and of README.md's program under `must only panic
  explicitly`; `stet prove deps` in that project; and the tests as JavaScript and as Wasm. All pass.
  In a `--dev` build, a move or a change among 30,000 jobs takes under 50 ms.
- 5,000,000 jobs and as many breakdowns through one queue, whose memory stayed under 1 MB.
- 200 tasks that book through one shared queue, with room for 60. Just 60 got in, with distinct ids.
- Ids of 0, -1 and both ends of Int, and the wording of refusals for impossible windows.

### For the owner to decide
These go on from the list above. Again, each is as a ticket, README.md or NOTES.md says, and each
case begins with a new queue at 0:00.

12. **One wrong reading of the clock can't be undone.** A and B are 1 h each, due 2:00 and 3:00. The
    wall clock jumps a day ahead, and is then put right. The advance reports B, 1 h, and charges A
    all its work with no shortfall. With README.md's `max(Clock.now(), queue.now)`, the queue then
    stays a day ahead, so at 0:10 it refuses 10 min that's due at 10:00.
13. **Ending a breakdown of unknown length can cancel all planned maintenance.** Plan 2:00–3:00, and
    record a breakdown from 0:00 to `end_of_time`. Advance to 0:20, and cancel the rest of the
    breakdown. A job of 3 h, due 3:20, is then accepted, and planned through the maintenance. As in
    case 1, the caller has to remember the outages, since no call lists them.
14. **Saving is left to the caller, but `jobs()` isn't enough to restore from.** A `Queue` can't be
    saved as `Bytes`, and no call sets a job's id or what it's short by. Submitting each job's
    `work_left` to a new queue leaves out its short work, and panics on an overrun, where that's 0s.
15. **Putting off a short job's deadline can silently drop its work.** A is 1 h, due 1:00, and a
    breakdown for 0:00–0:20 cuts it. Change it to its own `work_left`, due 5:00. It has 40 min and
    isn't short, though the whole hour would fit. The caller has to add `short_by`.
16. **A missed `advance` charges the wrong job, with no warning.** A and B are 1 h each, due 1:00
    and 2:00. A is done at 0:50. Remove it, and only then advance to 0:50. B has never run, but is
    left 10 min, and isn't short.
17. **A job that's accepted later goes ahead of short work, however much slack it has.** A is 1 h,
    due 1:00, and a stall for 0:00–0:01 cuts it. At 1:00 the step is its last minute. Submit 8 h,
    due in 99 h, and that minute waits until 9:00. So the wait in case 7 has no limit while new
    work keeps the worker busy.
18. **README.md's loop can log a loss that it at once makes good.** A is 1 h, due 2:00, B is 10 min,
    from 0:30 to 1:00, and C is 50 min, due 2:00. A is done at 0:31. The advance reports C, 1 min,
    and removing A gives that back without a word. So check `short_jobs()` before telling a client.
19. **Some long runs are slow, though their calls take under 2 ms on average.** With 30,000 jobs in
    the queue, planning 30,000 outages among them took about 53 s. Running those jobs then took
    2.4 s on time, and 31 s if each advance was 1 µs late, as it may be on a real clock. README.md's
    table gives no figure for a late step.
