// Compares the queue with a model that knows nothing of intervals. The model decides whether jobs
// fit by running them a tick at a time, and finds a deadline by trying each in turn.

import deadlines {
  Action, ChangeRefusal, Interval, Job, JobId, Offers, Overload, Queue, Shortfall, Step, Terms,
  Work, end_of_time,
}
import random

data ModelJob { id: JobId, start: Int, deadline: Int, left: Int, short: Int = 0 }

data Model {
  now: Int = 0,
  jobs: List<ModelJob> = [],
  planned: Set<Int> = Set(),  // The ticks that are in a planned outage.
  broken: Set<Int> = Set(),   // Those that are in a breakdown.
  accepted: Int = 0,
}

// Lays the model's ticks on the queue's clock.
data Scale { origin: Moment, tick: Work }

const year = 365 * 24h

const scales: List<Scale> = [
  Scale { origin: Moment.epoch(), tick: 1us },
  Scale { origin: Moment.epoch() + 57 * year + 1us, tick: 1ms + 1us },
  Scale { origin: Moment.epoch() + 57 * year, tick: 1h },
  Scale { origin: Moment.epoch() - 18_000 * year, tick: 50 * year },
  Scale { origin: end_of_time - 1000 * 7s, tick: 7s },
]

fn Scale.at(self, tick: Int) -> Moment { @origin + tick * @tick }

fn Scale.ticks(self, from: Int, to: Int) -> Interval { Interval { from: @at(from), to: @at(to) } }

fn Scale.job(self, start: Int, work: Int, deadline: Int) -> Job {
  Job { start: @at(start), work: work * @tick, deadline: @at(deadline) }
}

fn Scale.tick_at(self, moment: Moment) -> Int {
  tick = (moment - @origin) / @tick
  expect @at(tick) == moment
  tick
}

// Promised work goes first, then short work, and then overruns.
fn ModelJob.rank(self) -> Int {
  if @left > 0 { 0 } else if @short > 0 { 1 } else { 2 }
}

fn Model.is_down(self, tick: Int) -> Bool { @planned.has(tick) or @broken.has(tick) }

fn Model.action(self) -> Action {
  if @is_down(@now) { return :outage }
  started = @jobs.filter(job => job.start <= @now)
  job = started.min_by(each => (each.rank(), each.deadline, Int(each.id))) else return :idle
  if job.left > 0 { :run(job.id) } else { :run_spare(job.id) }
}

fn Model.tick(edit self) {
  action = @action()
  for edit job in @jobs {
    if action == :run(job.id) { job.left -= 1 }
    if action == :run_spare(job.id) and job.short > 0 { job.short -= 1 }
  }

  @now += 1
}

// Whether the worker will do the same thing from now on.
fn Model.is_settled(self) -> Bool {
  @jobs.all(job => job.left == 0 and job.short == 0 and job.start <= @now)
    and @planned.all(tick => tick < @now)
    and @broken.all(tick => tick < @now)
}

fn Model.is_on_time(self) -> Bool {
  var future = copy self
  while future.jobs.any(job => job.left > 0) {
    if future.jobs.any(job => job.left > 0 and job.deadline <= future.now) { return false }
    future.tick()
  }

  true
}

fn Model.accepts(self, start: Int, work: Int, deadline: Int) -> Bool {
  var trial = copy self
  trial.jobs.push(ModelJob { id: JobId(0), start, deadline, left: work })
  trial.is_on_time()
}

fn Model.earliest_deadline(self, start: Int, work: Int) -> Int {
  var deadline = @now
  while not @accepts(start, work, deadline) { deadline += 1 }
  deadline
}

fn Model.most_work(self, start: Int, deadline: Int) -> Int {
  var work = 0
  while @accepts(start, work + 1, deadline) { work += 1 }
  work
}

fn Model.without(self, id: JobId) -> Model {
  Model { ..self, jobs: @jobs.filter(job => job.id != id) }
}

fn Model.available(self, from: Int, to: Int) -> Int {
  to - from - @planned.union(@broken).count(tick => from <= tick < to)
}

// Gives each job in turn, the most urgent first, as much of its work as can still be on time.
fn Model.trim(edit self, tick: Duration) -> List<Shortfall> {
  var shortfalls = List<Shortfall>()
  waiting = @jobs.sorted_by(job => (job.deadline, Int(job.id)))
  @jobs.clear()
  for job in waiting {
    var left = job.left
    while not @accepts(job.start, left, job.deadline) { left -= 1 }
    @jobs.push(ModelJob { ..job, left, short: job.short + job.left - left })
    if left < job.left {
      shortfalls.push(Shortfall { id: job.id, work: (job.left - left) * tick })
    }
  }

  shortfalls
}

// Promises each short job in turn, the most urgent first, one more tick for as long as every job is
// still on time.
fn Model.give_back(edit self) {
  @jobs.sort_by(job => (job.deadline, Int(job.id)))
  for place in 0..@jobs.size {
    while @jobs[place].short > 0 and @accepts(@jobs[place].start, 1, @jobs[place].deadline) {
      @jobs[place].short -= 1
      @jobs[place].left += 1
    }
  }
}

fn Model.pick(self, pick: u8) -> JobId? {
  if @jobs.is_empty() { none } else { @jobs[Int(pick) % @jobs.size].id }
}

fn Model.short_jobs(self, tick: Duration) -> List<Shortfall> {
  short = @jobs.filter(job => job.short > 0).sorted_by(job => (job.deadline, Int(job.id)))
  short.map(job => Shortfall { id: job.id, work: job.short * tick })
}

// Times are counted from now, so that a long run stays as crowded as a short one.
type Offset = Int where -2 <= it <= 16
type Length = Int where 1 <= it <= 5
type LengthOrZero = Int where 0 <= it <= 8
type Slack = Int where -2 <= it <= 12

type Call =
  | submit(Offset, Length, Slack)
  | take_offer(Offset, Length)
  | change(u8, Offset, Length, Slack)
  | change_to_offered_deadline(u8, Offset, Length)
  | change_to_offered_work(u8, Offset, Slack)
  | add_outage(Offset, Length)
  | add_breakdown(Offset, Length)
  | end_breakdowns(Offset, LengthOrZero)
  | cancel_outages(Offset, Length)
  | move_outage(Offset, LengthOrZero, Offset, LengthOrZero)
  | remove(u8)
  | follow(Length)
  | fall_behind(Length)

type Pair { scale: Scale, queue: Queue, model: Model = Model {} }

fn Pair.new(scale: Scale) -> Pair { Pair { scale, queue: Queue.new(scale.origin) } }

// The interval has to hold the refused work, and its figures have to be true.
fn Pair.check_overload(self, overload: Overload, start: Int, work: Int, deadline: Int) {
  (from, to) = (@scale.tick_at(overload.interval.from), @scale.tick_at(overload.interval.to))
  now = @model.now
  inside = @model.jobs.filter(job => from <= max(job.start, now) and job.deadline <= to)
  expect now <= from <= max(start, now) and deadline <= to
  expect overload.promised == inside.sum(job => job.left) * @scale.tick
  expect overload.requested == work * @scale.tick
  expect overload.available == @model.available(from, to) * @scale.tick
  expect overload.promised + overload.requested > overload.available
}

// The offer is when the interval's work would end. The interval ends with one of the jobs in it.
fn Pair.check_sets_offer(self, overload: Overload, job: Job, offer: Moment) {
  Interval { from, to } = overload.interval
  until_offer = @model.available(@scale.tick_at(from), @scale.tick_at(offer)) * @scale.tick
  expect until_offer == overload.promised + overload.requested
  expect to == max(job.deadline, max(job.start, @queue.now))
    or @model.jobs.any(other => @scale.at(other.deadline) == to)
}

fn Pair.submit(edit self, start: Int, work: Int, deadline: Int) {
  offer = @scale.at(@model.earliest_deadline(start, work))
  expect @queue.earliest_deadline(@scale.at(start), work * @scale.tick) == offer

  fits = @model.accepts(start, work, deadline)
  job = @scale.job(start, work, deadline)
  id = @queue.submit(job) catch refusal {
    expect not fits and refusal.earliest_deadline == offer
    @check_overload(refusal.overload, start, work, deadline)
    @check_sets_offer(refusal.overload, job, offer)
    return
  }

  @model.accepted += 1
  expect fits and id == JobId(@model.accepted)
  @model.jobs.push(ModelJob { id, start, deadline, left: work })
}

fn Pair.change(edit self, id: JobId, start: Int, work: Int, deadline: Int) {
  others = @model.without(id)
  offered_deadline = others.earliest_deadline(start, work)
  offers = Offers {
    earliest_deadline: @scale.at(offered_deadline),
    most_work: others.most_work(start, deadline) * @scale.tick,
  }

  job = @scale.job(start, work, deadline)
  expect @queue.offers(id, job) == offers

  fits = others.accepts(start, work, deadline)
  @queue.change(id, job) catch ChangeRefusal(refusal) {
    expect not fits and refusal.offers == offers
    aside = Pair { ..self, model: others }
    aside.check_overload(refusal.overload, start, work, deadline)
    aside.check_sets_offer(refusal.overload, job, @scale.at(offered_deadline))
    return
  }

  expect fits
  @model = others
  @model.jobs.push(ModelJob { id, start, deadline, left: work })
  @model.give_back()
}

fn Pair.add_outage(edit self, from: Int, to: Int) {
  var trial = copy @model
  for tick in from..to { trial.planned.add(tick) }
  @queue.add_outage(@scale.ticks(from, to)) catch overload {
    expect not trial.is_on_time()
    @check_overload(overload, from, @model.available(max(from, @model.now), to), to)
    return
  }

  expect trial.is_on_time()
  @model = trial
}

fn Pair.move_outage(edit self, old_from: Int, old_to: Int, from: Int, to: Int) {
  freed = Model { ..@model, planned: @model.planned.filter(tick => not old_from <= tick < old_to) }
  var trial = copy freed
  for tick in from..to { trial.planned.add(tick) }

  var in_two_calls = copy @queue
  in_two_calls.cancel_outages(@scale.ticks(old_from, old_to))
  @queue.move_outage(@scale.ticks(old_from, old_to), @scale.ticks(from, to)) catch overload {
    expect not trial.is_on_time()
    aside = Pair { ..self, model: freed }
    aside.check_overload(overload, from, freed.available(max(from, freed.now), to), to)
    return
  }

  expect trial.is_on_time()
  @model = trial
  @model.give_back()

  // Wherever canceling and then planning succeeds, and ends no breakdown, it comes to the same.
  if @model.broken.any(tick => max(old_from, @model.now) <= tick < old_to) { return }
  in_two_calls.add_outage(@scale.ticks(from, to)) catch _ { return }
  expect @queue.jobs() == in_two_calls.jobs() and @queue.plan() == in_two_calls.plan()
}

fn Pair.add_breakdown(edit self, from: Int, to: Int) {
  taken = @model.available(max(from, @model.now), max(to, @model.now)) * @scale.tick
  for tick in from..to { @model.broken.add(tick) }
  shortfalls = @queue.add_breakdown(@scale.ticks(from, to))
  expect shortfalls == @model.trim(@scale.tick)
  expect shortfalls.sum(shortfall => shortfall.work.micros()) <= taken.micros()
}

fn Pair.end_breakdowns(edit self, from: Int, to: Int) {
  @queue.end_breakdowns(@scale.ticks(from, to))
  @model.broken.retain(tick => not from <= tick < to)
  @model.give_back()
}

fn Pair.cancel_outages(edit self, from: Int, to: Int) {
  @queue.cancel_outages(@scale.ticks(from, to))
  @model.planned.retain(tick => not from <= tick < to)
  @model.broken.retain(tick => not from <= tick < to)
  @model.give_back()
}

fn Pair.remove(edit self, id: JobId) {
  expect @queue.remove(id)
  @model = @model.without(id)
  @model.give_back()
}

// Moves on by `length`, and does nothing once the step has ended.
fn Pair.advance(edit self, length: Int) {
  step = @queue.next_step()
  for _ in 0..length {
    if @scale.at(@model.now) < step.until {
      expect step.action == @model.action()
      @model.tick()
    } else {
      @model.now += 1
    }
  }

  expect @queue.advance(@scale.at(@model.now)) == @model.trim(@scale.tick)
}

// A step has to last for as long as the model does the same thing.
fn Pair.check_step(self) {
  var future = copy @model
  action = future.action()
  while future.action() == action and not future.is_settled() { future.tick() }
  until = if future.action() == action { end_of_time } else { @scale.at(future.now) }
  expect @queue.next_step() == Step { action, until }
}

// The steps have to show the worker as down in just the model's ticks, even where no job would run.
fn Pair.check_time_down(self) {
  var future = copy @queue, down = Set<Int>()
  while future.now < end_of_time {
    step = future.next_step()
    if step.action == :outage {
      for tick in @scale.tick_at(future.now)..@scale.tick_at(step.until) { down.add(tick) }
    }

    expect future.advance(step.until) == []
  }

  expect down == @model.planned.union(@model.broken).filter(tick => tick >= @model.now)
}

fn Pair.check_terms(self) {
  expected = @model.jobs.sorted_by(job => (job.deadline, Int(job.id))).map(job => Terms {
    id: job.id,
    start: @scale.at(job.start),
    deadline: @scale.at(job.deadline),
    work_left: job.left * @scale.tick,
    short_by: job.short * @scale.tick,
  })

  expect @queue.jobs() == expected
  for number in 0..=@model.accepted + 1 {
    expect @queue.terms(JobId(number)) == expected.first_where(terms => Int(terms.id) == number)
  }
}

fn Pair.check_plan(self) {
  var planned = List<(Int, JobId)>(), expected = List<(Int, JobId)>(), future = copy @model
  for slot in @queue.plan() {
    (from, to) = (@scale.tick_at(slot.interval.from), @scale.tick_at(slot.interval.to))
    expect planned.last() != (from - 1, slot.id)  // Or else the two slots should have been one.
    for tick in from..to { planned.push((tick, slot.id)) }
  }

  while future.jobs.any(job => job.left > 0) {
    if future.action() is :run(id) { expected.push((future.now, id)) }
    future.tick()
  }

  expect planned == expected
}

fn Pair.call(edit self, call: Call) {
  now = @model.now
  match call {
    :submit(offset, work, slack) => @submit(now + offset, work, now + offset + work + slack)
    :take_offer(offset, work) =>
      @submit(now + offset, work, @model.earliest_deadline(now + offset, work))
    :change(pick, offset, work, slack) => if @model.pick(pick) is some(id) {
      @change(id, now + offset, work, now + offset + work + slack)
    }
    :change_to_offered_deadline(pick, offset, work) => if @model.pick(pick) is some(id) {
      @change(id, now + offset, work, @model.without(id).earliest_deadline(now + offset, work))
    }
    :change_to_offered_work(pick, offset, window) => if @model.pick(pick) is some(id) {
      (start, deadline) = (now + offset, now + offset + window)
      @change(id, start, max(@model.without(id).most_work(start, deadline), 1), deadline)
    }
    :add_outage(offset, length) => @add_outage(now + offset, now + offset + length)
    :add_breakdown(offset, length) => @add_breakdown(now + offset, now + offset + length)
    :end_breakdowns(offset, length) => @end_breakdowns(now + offset, now + offset + length)
    :cancel_outages(offset, length) => @cancel_outages(now + offset, now + offset + length)
    :move_outage(old_offset, old_length, offset, length) => {
      (old_from, from) = (now + old_offset, now + offset)
      @move_outage(old_from, old_from + old_length, from, from + length)
    }
    :remove(pick) => if @model.pick(pick) is some(id) { @remove(id) }
    :follow(length) => @advance(min(length, (@queue.next_step().until - @queue.now) / @scale.tick))
    :fall_behind(length) => @advance(length)
  }

  expect @model.is_on_time() and @queue.now == @scale.at(@model.now)
  expect @model.jobs.all(job => @queue.work_left(job.id) == job.left * @scale.tick)
  expect @model.jobs.all(job => job.short == 0 or not @model.accepts(job.start, 1, job.deadline))
  expect @queue.short_jobs() == @model.short_jobs(@scale.tick)
  @check_terms()
  @check_step()
  @check_time_down()
  @check_plan()
}

// The model is slow, so a run is kept short.
type Calls = List<Call> where it.size <= 64

test "the queue agrees with the model" (calls: Calls, pick: u8) {
  var pair = Pair(scales[Int(pick) % scales.size])
  for call in calls { pair.call(call) }
}

// The cases of a Call, without their arguments.
type Kind =
  | submit
  | take_offer
  | change
  | change_to_offered_deadline
  | change_to_offered_work
  | add_outage
  | add_breakdown
  | end_breakdowns
  | cancel_outages
  | move_outage
  | remove
  | follow
  | fall_behind

// The jobs that a run begins with. Each may start at any tick up to `last_start`.
type Opening =
  | no_jobs
  | tight_jobs(count: Int, last_start: Int)
  | offers_taken(count: Int, last_start: Int)

// Says how to draw the calls of a run that's aimed at one kind of trouble.
data Mix {
  opening: Opening,
  count: Int = 30,  // The number of calls after the opening.
  last_offset: Offset,
  longest: Length = 5,
  weights: List<(Kind, Int)>,
}

fn Opening.draw(self, edit rng: random.Rng) -> List<Call> {
  match self {
    :no_jobs => []
    :tight_jobs(count, last_start) => List.filled_by(
      count,
      _ => Call.submit(rng.below(last_start + 1), rng.below(3) + 1, rng.below(9)),
    )
    :offers_taken(count, last_start) =>
      List.filled_by(count, _ => Call.take_offer(rng.below(last_start + 1), rng.below(3) + 1))
  }
}

fn Mix.draw_offset(self, edit rng: random.Rng) -> Offset { rng.below(@last_offset + 3) - 2 }

fn Mix.draw(self, edit rng: random.Rng) -> Call {
  (offset, length) = (@draw_offset(edit rng), rng.below(@longest) + 1)
  kinds = @weights.flat_map(((kind, weight)) => List.filled(weight, kind))
  match kinds[rng.below(kinds.size)] {
    :submit => :submit(offset, length, rng.below(15) - 2)
    :take_offer => :take_offer(offset, length)
    :change => :change(u8(rng.below(256)), offset, length, rng.below(15) - 2)
    :change_to_offered_deadline => :change_to_offered_deadline(u8(rng.below(256)), offset, length)
    :change_to_offered_work => :change_to_offered_work(u8(rng.below(256)), offset, rng.below(13))
    :add_outage => :add_outage(offset, length)
    :add_breakdown => :add_breakdown(offset, length)
    :end_breakdowns => :end_breakdowns(offset, rng.below(9))
    :cancel_outages => :cancel_outages(offset, length)
    :move_outage => :move_outage(offset, rng.below(9), @draw_offset(edit rng), rng.below(4))
    :remove => :remove(u8(rng.below(256)))
    :follow => :follow(length)
    :fall_behind => :fall_behind(length)
  }
}

// Makes a run for each seed, on each scale.
fn check_mix(seeds: Int, mix: Mix) {
  var rng = random.new(u64(each(0..seeds))), pair = Pair(each(scales))
  for call in mix.opening.draw(edit rng) { pair.call(call) }
  for _ in 0..mix.count { pair.call(mix.draw(edit rng)) }
}

// Most of these calls submit a job, so the queue fills up with many different starts.
test "the queue agrees with the model when it's crowded" {
  check_mix(seeds: 40, mix: Mix {
    opening: :no_jobs,
    count: 40,
    last_offset: 16,
    longest: 3,
    weights: [
      (:take_offer, 1),
      (:add_outage, 1),
      (:remove, 1),
      (:follow, 2),
      (:fall_behind, 1),
      (:submit, 6),
    ],
  })
}

// The queue is filled with tight jobs, and then time is taken from them and freed again.
test "the queue agrees with the model when many jobs are short" {
  check_mix(seeds: 40, mix: Mix {
    opening: :tight_jobs(count: 8, last_start: 16),
    last_offset: 12,
    weights: [
      (:add_breakdown, 3),
      (:cancel_outages, 2),
      (:remove, 1),
      (:follow, 2),
      (:fall_behind, 1),
      (:take_offer, 1),
    ],
  })
}

// Changes that take all the time there is leave short jobs behind promises that are due after them.
test "the queue agrees with the model when jobs are changed while others are short" {
  check_mix(seeds: 60, mix: Mix {
    opening: :offers_taken(count: 8, last_start: 11),
    last_offset: 10,
    weights: [
      (:add_breakdown, 3),
      (:cancel_outages, 2),
      (:remove, 1),
      (:follow, 1),
      (:fall_behind, 1),
      (:take_offer, 1),
      (:change, 1),
      (:change_to_offered_deadline, 1),
      (:change_to_offered_work, 3),
    ],
  })
}

// There's little slack, so a move is often refused, or only fits in the time that it frees.
test "the queue agrees with the model when outages are moved while jobs are short" {
  check_mix(seeds: 60, mix: Mix {
    opening: :offers_taken(count: 8, last_start: 11),
    last_offset: 12,
    weights: [
      (:add_breakdown, 2),
      (:change_to_offered_work, 1),
      (:follow, 1),
      (:fall_behind, 1),
      (:take_offer, 1),
      (:move_outage, 6),
    ],
  })
}

// All of these calls fall in a few ticks, so the two kinds overlap in every way, and in either
// order.
test "the queue agrees with the model when outages and breakdowns overlap" {
  check_mix(seeds: 60, mix: Mix {
    opening: :tight_jobs(count: 4, last_start: 5),
    last_offset: 7,
    weights: [
      (:add_breakdown, 3),
      (:add_outage, 3),
      (:cancel_outages, 1),
      (:follow, 1),
      (:fall_behind, 1),
      (:take_offer, 1),
      (:end_breakdowns, 3),
      (:move_outage, 3),
    ],
  })
}

test "every three jobs in a small world get the model's answers" {
  var pair = Pair(scales[0])
  pair.add_outage(3, 4)
  pair.submit(each(0, 1, 3), each(1, 2), each(2, 5, 6))
  pair.submit(each(0, 2, 4), each(1, 2), each(3, 5, 7))
  pair.submit(each(0..5), each(1, 2), 6)
}
