part of demand

pub proof fn demand_of_one_more(promises: [Promise], done: Int, now: Moment) {
  require 0 <= done < promises.size
  claim every from: Moment {
    every to: Moment {
      demand(promises[..done + 1], now, from, to)
        == demand(promises[..done], now, from, to) + share(promises[done], now, from, to)
    }
  }
}

// Compares two intervals' demands, promise by promise.
pub proof fn demand_is_at_most(
  promises: [Promise],
  now: Moment,
  from: Moment,
  to: Moment,
  other_from: Moment,
  other_to: Moment,
) {
  require every promise in promises {
    share(promise, now, from, to) <= share(promise, now, other_from, other_to)
  }

  claim demand(promises, now, from, to) <= demand(promises, now, other_from, other_to)
}

// The promises up to one that's due by `to` are all due by then.
pub proof fn prefix_is_due(promises: [Promise], count: Int, now: Moment, from: Moment, to: Moment) {
  require 0 < count <= promises.size,
    in_deadline_order(promises),
    promises[count - 1].deadline <= to
  claim demand(promises[..count], now, from, end_of_time) <= demand(promises, now, from, to)
}

// Compares an interval's demand at two times, promise by promise.
pub proof fn demand_shrinks(
  before: [Promise],
  after: [Promise],
  now: Moment,
  later: Moment,
  from: Moment,
  to: Moment,
) {
  require after.size == before.size
  require every i, promise in before {
    share(after[i], later, from, to) <= share(promise, now, from, to)
  }

  decreases before.size
  claim demand(after, later, from, to) <= demand(before, now, from, to)

  if before.size > 0 {
    demand_shrinks(before[..before.size - 1], after[..after.size - 1], now, later, from, to)
  }
}
