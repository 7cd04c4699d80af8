# Notes

## Open questions about the spec
None.

## Rules that must always hold
They all hold after any changes, with a changed job held to its new terms.

1. If I follow the plan, and there's no breakdown, a job that was accepted gets all its declared
   work between its earliest start and its deadline, and none of it in an outage.
2. Nothing that's accepted later, whether a job, a change to another job, a planned outage or a move
   of one, takes that promise away. Nor does work that's given back to another job.
3. I'm only refused if the work really doesn't fit, and the interval that's named really is
   overloaded. A refusal changes nothing.
4. The deadline that I'm offered would be accepted, and no earlier one would. So would the work that
   I'm offered for a change, and no more would.
5. A job that overruns only runs when no promised work can.
6. If I advance past the end of a step, I'm told of every promise that this costs. What I'm told of
   was really lost, no less would have done, and it's no more than the time that I was late by.
7. The plan that I'm shown is what will be run, all of it, if I follow it and nothing changes.
8. A queue numbers the jobs that it accepts from 1, and never reuses a number.
9. A step only ends when there's something else to do.
10. Only being late or a breakdown ever cuts a promise, and I'm told of every cut. A breakdown cuts
    no more than it has to, and no more than the working time that it takes away.
11. No job is ever short while more of its work could be promised.
12. A job that has had all its declared work never runs while a short job could.
13. A job that I change has either all of its new promise or, if I'm refused, all of its old one.
14. Once an outage has moved, the worker is down for all that's left of the new time, and available
    for the rest of the old time, outside breakdowns. No other time is touched.
15. The worker is down whenever there's a planned outage or a breakdown. Where they overlap, both
    count, whichever came first, even if one lies wholly inside the other.
16. Only canceling or moving frees planned time. Only canceling or ending a breakdown frees a
    breakdown's time.
17. Ending a breakdown frees all that's left of the interval outside planned outages, touches no
    other time, and takes nothing from any promise.

## Other rules
- Of two jobs with the same deadline, the one that was accepted first runs first.
- Spare time is time in which no promised work can run. Nothing borrows another job's slack.
- Spare time goes first to short jobs that may start, and then to overruns, each in order of
  deadline and then of acceptance. It isn't shared out, so an overrun that never ends keeps it from
  the other overruns until it's removed.
- A start that has passed counts as now. A deadline that has passed, or is before the start, gets an
  ordinary refusal with an offer.
- If several intervals would be overloaded, a refusal names the one that sets the offer, stretched
  to the deadline that was asked for if it ends sooner.
- After lost time or a breakdown, each job keeps as much as fits beside those before it, in order of
  deadline and then of acceptance. It stays in the queue, and is short by what was cut.
- When removing a job, changing one, ending a breakdown, or canceling or moving outages frees time,
  short jobs are at once promised as much as fits in their windows, in that same order. That never
  comes out of another promise, even one that's due later.
- A change is accepted exactly when it fits around the outages and the other jobs' promises. The
  job's own old promise and any short work don't count, there or in a refusal's figures and offers.
- A changed job keeps its id and its place in the order of acceptance. Its new work is all that it's
  to have from now on, so it's no longer short or an overrun, and asking for less isn't a cut.
- A job's terms show its start as it was last accepted, even if that had already passed.
- An id that isn't in the queue has no terms. Changing it, or asking for its offers, is a failure of
  its own, and not a refusal.
- A breakdown is never refused, and doesn't move the clock.
- Two planned outages that overlap become one, and so do two breakdowns. Any part of either kind
  that has passed is ignored. Canceling frees the time of both kinds.
- A move takes the planned outages out of the old time, if there are any. The two times may differ
  in length, overlap or be empty, and any part of either that has passed is ignored.
- A move is accepted exactly when the promises fit around the outages that it would leave. Short
  work doesn't count, there or in a refusal's figures, which take the old time as available, but for
  its breakdowns. Short jobs get what's free once the new time is planned.
- README.md's loop changes each job that's short and has no promised work left, in order of
  deadline and then of acceptance. The job keeps its start. If no deadline is on offer, it stays
  short, and nothing is logged.
- Setting the wall clock either way, once README.md's loop has begun, changes nothing that it does.
- Jobs and shortfalls are listed in order of deadline, and then of acceptance.
