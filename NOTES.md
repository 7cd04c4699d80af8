# Notes

## Open questions about the spec
None.

## Rules that must always hold
A job that has been changed is held to its new terms.

1. If I follow the plan, and there's no breakdown, a job that was accepted gets all its declared
   work between its earliest start and its deadline, and none of it in an outage. Nothing takes that
   promise away: not a later job, a change to another job, a planned outage, a move of one, or work
   that's given back to another job.
2. I'm only refused if the work really doesn't fit, and the interval that's named really is
   overloaded. A refusal changes nothing, so a job that I change has either all of its new promise
   or all of its old one.
3. The deadline that I'm offered would be accepted, and no earlier one would. So would the work that
   I'm offered for a change, and no more would.
4. Only being late or a breakdown ever cuts a promise, and I'm told of every cut. What I'm told of
   was really lost, and no less would have done. It's no more than the time that I was late by, or
   the working time that the breakdown took away.
5. No job is ever short while more of its work could be promised.
6. A job that has had all its declared work only runs when no promised work and no short job can.
7. The plan that I'm shown is what will be run, all of it, if I follow it and nothing changes.
8. A step only ends when there's something else to do.
9. A queue numbers the jobs that it accepts from 1, and never reuses a number.
10. The worker is down whenever there's a planned outage or a breakdown, and each counts in full,
    however they overlap and whichever came first. Only canceling or moving frees planned time, and
    only canceling or ending a breakdown frees a breakdown's time. Each of those frees all that's
    left of its interval, except where the other kind stays, and a move then takes all that's left
    of the new time. None of them touches any other time, or takes anything from a promise.

## Other rules
- Spare time isn't shared out, so an overrun that never ends keeps it from the overruns after it,
  until it's removed.
- A deadline that has passed, or is before the start, gets an ordinary refusal with an offer.
- If several intervals would be overloaded, a refusal names the one that sets the offer, stretched
  to the deadline that was asked for if it ends sooner.
- Changing a job to less work isn't a cut.
- Shortfalls and short jobs are listed in order of deadline, and then of acceptance.
- README.md's loop changes short jobs in that order too, and each keeps its start. If no deadline is
  on offer, the job stays short, and nothing is logged.
