// A morning at a print shop that has one press. The clock is made up, so it runs at once.

import deadlines { Interval, Job, JobId, Queue, Work }

// `quoted` is what the queue is told, and `actual` is what the printing turns out to take.
data Order { name: Text, start: Moment, quoted: Work, actual: Duration, wanted_by: Moment }

type Shop { queue: Queue, orders: Map<JobId, Order> = Map() }

fn at(hour: Int) -> Moment { Moment.epoch() + hour * 1h }

fn clock(moment: Moment) -> Text {
  minutes = (moment - at(0)) / 1m
  "{(minutes / 60).zero_pad(2)}:{(minutes % 60).zero_pad(2)}"
}

fn span(interval: Interval) -> Text { "{clock(interval.from)}-{clock(interval.to)}" }

// Books an order. If it's refused, the customer takes the deadline that's offered.
fn Shop.book(edit self, order: Order) {
  var job = Job { start: order.start, work: order.quoted, deadline: order.wanted_by }
  id = @queue.submit(job) catch refusal {
    overload = refusal.overload
    Console.print(
      "{order.name}: not by {clock(job.deadline)}, since {span(overload.interval)} has "
        + "{overload.available / 1m} minutes, and {overload.promised / 1m} are promised"
    )

    job.deadline = refusal.earliest_deadline else return
    @queue.submit(job)
  }

  Console.print("{order.name}: promised by {clock(job.deadline)}")
  @orders[id] = order
}

// Follows one step of the plan, or as much of it as the order still needs.
fn Shop.work(edit self) {
  step = @queue.next_step()
  match step.action {
    :run(id) => @print(id, step.until, "")
    :run_spare(id) => @print(id, step.until, " in spare time")
    :idle => @pass(step.until, "idle")
    :outage => @pass(step.until, "the press is being serviced")
  }
}

fn Shop.print(edit self, id: JobId, until: Moment, note: Str) {
  edit order = @orders.get(id) else panic("each job in the queue was booked")
  printed = min(order.actual, until - @queue.now)
  order.actual -= printed
  is_done = order.actual == 0s
  @pass(@queue.now + printed, "{order.name}{note}{if is_done { ", done" } else { "" }}")
  if is_done {
    _ = @queue.remove(id)
    _ = @orders.swap_remove(id)
  }
}

fn Shop.pass(edit self, until: Moment, activity: Str) {
  Console.print("{span(Interval { from: @queue.now, to: until })} {activity}")
  for shortfall in @queue.advance(until) {
    Console.print("job {shortfall.id} is now {shortfall.work} short")
  }
}

fn main() {
  var shop = Shop { queue: Queue.new(at(8)) }
  shop.queue.add_outage(Interval { from: at(11), to: at(12) })
  shop.book(Order { name: "Catalogs", start: at(8), quoted: 3h, actual: 170m, wanted_by: at(13) })
  shop.book(Order { name: "Menus", start: at(9), quoted: 30m, actual: 50m, wanted_by: at(10) })
  shop.book(Order { name: "Posters", start: at(10), quoted: 1h, actual: 1h, wanted_by: at(11) })

  Console.print("")
  while not shop.orders.is_empty() { shop.work() }
}
