// The calls that give a job new terms.

part of deadlines

// Gives a job new terms, if they fit beside every other promise. `job.work` is all that it's to
// have from now on, so it's no longer short or an overrun. It keeps its id, and its place in the
// order of acceptance. Short jobs are promised as much of their work again as then fits.
pub fn Queue.change(edit self, id: JobId, job: Job) fails ChangeRefusal | NoSuchJob {
  claim terminates
  claim (fails NoSuchJob) == not (old self).holds(id)
  claim succeeds == ((old self).holds(id) and (old self).has_room_to_change(id, job))
  claim if fails { identical(self, old self) }
  claim if fails ChangeRefusal(refusal) {
    admission.is_real(refusal.overload, @others(id), @downtime.calendar, @now)
      and refusal.overload.interval.from <= max(job.start, @now)
      and job.deadline <= refusal.overload.interval.to
      and refusal.overload.requested == job.work
      and @are_best_offers(refusal.offers, id, job)
  }

  claim if succeeds { @owes(id, job, job.work) and @short_by(id) == 0s }
  claim every earlier in old @promises {
    earlier.id == id or any promise in @promises { @carries_on(promise, old self, earlier) }
  }

  claim every promise in @promises {
    promise.id == id or any earlier in old @promises { @carries_on(promise, old self, earlier) }
  }

  spec kept = (old self).others(id)
  claim if succeeds {
    any at, changed in @promises {
      changed.id == id and at <= kept.size and @gave_in_order(kept[..at] + [changed] + kept[at..])
    }
  }

  claim @now == old @now and identical(@downtime, old @downtime)

  others = @set_aside(id)
  bottleneck = find_bottleneck(others, @downtime.calendar, @now, job.start, job.work)
  if bottleneck.overload(others, @downtime.calendar, @now, job.work, job.deadline)
      is some(overload) {
    fail ChangeRefusal { overload, offers: @offers_beside(others, bottleneck, id, job) }
  }

  place = others.partition_point(other => (other.deadline, Int(other.id)) < (job.deadline, Int(id)))
  @promises = others
  @promises.insert(place, Promise { id, start: job.start, deadline: job.deadline, left: job.work })
  proof beside_another(kept, @promises, place, @downtime.calendar, @now)
  spec placed = @promises
  prove every earlier in old @promises { earlier.id == id or placed.has(earlier) }
  prove every promise in placed { promise.id == id or (old @promises).has(promise) }
  @shortages.forget(id)
  recovery.give_back(edit @promises, edit @shortages, @downtime.calendar, @now)
  prove placed == kept[..place] + [@promises[place]] + kept[place..]
  prove every earlier in old @promises { @promises.any(promise => promise.id == earlier.id) }
}

// Returns the earliest deadline and the most work that a job could be changed to, each with the
// rest of these terms. Nothing is reserved, so the answers may change when the queue does.
pub fn Queue.offers(self, id: JobId, job: Job) -> Offers fails NoSuchJob {
  claim terminates
  claim succeeds == @holds(id)
  claim if succeeds { @are_best_offers(result, id, job) }

  others = @set_aside(id)
  bottleneck = find_bottleneck(others, @downtime.calendar, @now, job.start, job.work)
  @offers_beside(others, bottleneck, id, job)
}

// Returns a job's offers, given the other jobs' promises and the bottleneck that they make for it.
fn Queue.offers_beside(
  self,
  others: [Promise],
  bottleneck: Bottleneck,
  id: JobId,
  job: Job,
) -> Offers {
  proved require in_deadline_order(others), fits(others, @downtime.calendar, @now)
  proved require bottleneck.finish > 0

  wanted = Promise { id, start: job.start, deadline: job.deadline, left: job.work }
  Offers {
    earliest_deadline: @downtime.calendar.first_reaching(bottleneck.finish),
    most_work: offers.most_work(others, @downtime.calendar, @now, wanted),
  }
}

// Returns the promises without that job's. Nothing is given back in its place.
fn Queue.set_aside(self, id: JobId) -> List<Promise> fails NoSuchJob {
  claim succeeds == @holds(id)
  claim if succeeds {
    result == @others(id) and in_deadline_order(result) and fits(result, @downtime.calendar, @now)
  }

  place = @promises.find_where(promise => promise.id == id) else fail NoSuchJob { id }
  var others = copy @promises
  _ = others.remove(place)
  others
}
