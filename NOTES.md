# Notes

## Open questions about the spec
- **What if the caller doesn't follow the plan?** The spec promises nothing then, but every real
  caller is a little late. We count the time past a step's end as lost, keep every promise that
  still fits, and tell the caller which jobs are now short of time, and by how much.
- **Should a caller be able to say that the worker did nothing?** Today it can't. If the worker
  stalls within a step, the step's job is charged all the same, and no shortfall is reported. And a
  worker that's 20 minutes late, with an `advance` after each 10, is only told of the first 10. The
  alternative is a second way to advance, which counts all of the time as lost.
- **Should a cut be given back when time comes free?** Today it isn't, so being 5 ms late can make a
  job hours late. Its last 5 ms wait behind all promised work, and behind any overrun with an
  earlier deadline, even if another job finishes early. The alternative is to restore cuts on
  `remove` and `cancel_outages`, or to put them ahead of overruns.
- **What if an outage is planned over a promise?** We refuse it, as we would a job, and name the
  overloaded interval. So a breakdown can't be entered if it would make a job late. The alternative
  is to accept it, and report shortfalls.
- **What is spare time?** We take the strict reading: time in which no promised work can run. An
  overrun never borrows another job's slack, since that would turn away later jobs.
- **Should promises survive a restart?** Today a queue can't be saved. The caller has to keep its
  own record of jobs and outages, and submit what's left of them to a new queue, under new ids.
- **How large a queue has to be quick?** We assume tens of thousands of jobs and outages at most.
  Adding one looks at all the others, so submitting 50,000 jobs with different starts takes over
  two minutes in all, and planning 87,600 outages takes 15 s.

## Rules that must always hold
1. If I follow the plan, a job that was accepted gets all its declared work between its earliest
   start and its deadline, and none of it in an outage.
2. Nothing that's accepted later, whether a job or an outage, takes that promise away.
3. I'm only refused if the work really doesn't fit, and the interval that's named really is
   overloaded. A refusal changes nothing.
4. The deadline that I'm offered would be accepted, and no earlier one would.
5. A job that overruns only runs when no promised work can.
6. If I advance past the end of a step, I'm told of every promise that this costs. What I'm told of
   was really lost, no less would have done, and it's no more than the time that I was late by.
7. The plan that I'm shown is what will be run, all of it, if I follow it and nothing changes.
8. A queue numbers the jobs that it accepts from 1, and never reuses a number.
9. A step only ends when there's something else to do.

## Other rules
- Of two jobs with the same deadline, the one that was accepted first runs first.
- Spare time goes to the overrun with the earliest deadline. It isn't shared out, so one that never
  ends keeps it from the others until it's removed.
- A start that has passed counts as now. A deadline that has passed, or is before the start, gets an
  ordinary refusal with an offer.
- If several intervals would be overloaded, a refusal names the one that sets the offer, stretched
  to the deadline that was asked for if it ends sooner.
- After lost time, promises are kept in order of deadline, so the cut falls on the first job that
  would be late. A job that's cut stays in the queue, and can still use spare time.
- Outages may overlap, and any part of one that has passed is ignored.
- Shortfalls are listed in order of deadline, and then of acceptance.
