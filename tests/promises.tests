// Quotes, bookings and new promises, at a depot with one rider.

import /bundler { Decision, Depot }
import /src/orders { Load, Order, OrderId }
import /src/planner { Settings }
import /src/quotes { Quote, Request }
import /src/samples { describe, frozen, load, minute, order }
import /src/travel { TravelTimes }
import /src/trips { Rider, RiderId }

const the_rider = RiderId(1)

// Blocks 1 and 2 are 4 minutes away, and a minute apart. The rider comes on duty at minute 0.
fn empty_depot() -> Depot {
  times = TravelTimes { rides: [[0m, 4m, 4m], [4m, 0m, 1m], [4m, 1m, 0m]], handover: 1m }
  var depot = Depot.new(Settings { max_wait: 2m, max_detour: 3m }, times)
  depot.add_rider(Rider { id: the_rider, capacity: load(12, 45) }, minute(0))
  depot
}

// The rider can carry only one of these at a time.
fn heavy(id: Int, due: Int) -> Order { order(id, block: 1, due, kilos: 10) }

fn Depot.add_packed(edit self, contents: Order, at: Int) {
  @add_order(contents, minute(at))
  @bag_packed(contents.id, contents.load, minute(at))
}

// It's minute 1. The rider has left with order 1, and is due back at minute 9 for the second.
fn busy_depot(second: Order = heavy(2, due: 14)) -> Depot {
  var depot = empty_depot()
  depot.add_packed(heavy(1, due: 30), at: 0)
  expect depot.decide(minute(0)).leaving.map(describe) == ["r1 leaves 0: #1 at 4"]
  depot.add_packed(second, at: 1)
  expect depot.decide(minute(1)).planned.map(describe) == ["r1 leaves 9: #2 at 13"]
  depot
}

fn request(ready: Int = 3, wanted: Int = 16) -> Request {
  Request {
    block: 1,
    load: load(10),
    ready_by: minute(ready),
    wanted_by: minute(wanted),
    margin: 2m,
  }
}

fn answer(leaves: Int, arrives: Int, promise: Int, will_thaw: Bool = false) -> Quote {
  Quote {
    leaves_at: minute(leaves),
    arrives_at: minute(arrives),
    will_thaw,
    promised_by: minute(promise),
  }
}

test "a quote promises the wanted time, or the arrival plus the margin if that's later" {
  var depot = empty_depot()
  for (wanted, promise) in [(15, 15), (8, 8), (7, 8)] {
    expect depot.quote(request(ready: 2, wanted), minute(0))
      == answer(leaves: 2, arrives: 6, promise)
  }

  expect depot.decide(minute(0)) == Decision {}
}

test "a quote waits its turn for a busy rider, and holds no place" {
  depot = busy_depot()
  for _ in 0..2 {
    expect depot.quote(request(), minute(1)) == answer(leaves: 18, arrives: 22, promise: 24)
  }
}

test "a quote says whether the goods would thaw" {
  lasts = each(19m, 19m - 1s)
  expect busy_depot().quote(Request { ..request(), stays_frozen_for: lasts }, minute(1))
    == answer(leaves: 18, arrives: 22, promise: 24, will_thaw: lasts < 19m)
}

test "a quote shares a trip if the bag fits" {
  depot = busy_depot()
  small = Request { ..request(), block: 2, load: load(2) }
  expect depot.quote(small, minute(1)) == answer(leaves: 9, arrives: 15, promise: 17)
  expect depot.quote(Request { ..small, margin: 0s }, minute(1))
    == answer(leaves: 9, arrives: 15, promise: 16)
  expect depot.quote(Request { ..small, load: Load { ..load(2), grams: 2001 } }, minute(1))
    == answer(leaves: 18, arrives: 22, promise: 24)
}

test "a quote goes ahead of another order for the sake of its margin" {
  depot = busy_depot(heavy(2, due: 22))
  expect depot.quote(request(wanted: 24), minute(1)) == answer(leaves: 18, arrives: 22, promise: 24)
  expect depot.quote(request(wanted: 23), minute(1)) == answer(leaves: 9, arrives: 13, promise: 23)
}

test "a quote doesn't go ahead of goods that would then thaw" {
  depot = busy_depot(frozen(heavy(2, due: 22), 21m - 1s))
  expect depot.quote(request(), minute(1)) == answer(leaves: 18, arrives: 22, promise: 24)
}

test "a quote counts an order that no decision has seen, whatever its id" {
  var depot = empty_depot()
  depot.add_packed(heavy(each(-1, 0, 1), due: 4), at: 0)
  expect depot.quote(request(), minute(0)) == answer(leaves: 9, arrives: 13, promise: 16)
}

test "a quote assumes that an overdue rider needs as long again" {
  expect busy_depot().quote(request(ready: 12), minute(10))
    == answer(leaves: 20, arrives: 24, promise: 26)
}

test "a quote only keeps a rider past the longest wait if that gets it the wanted time" {
  var depot = empty_depot()
  depot.add_packed(heavy(2, due: 40), at: 0)
  expect depot.quote(request(ready: 5, wanted: 11), minute(0))
    == answer(leaves: 5, arrives: 9, promise: 11)
  expect depot.quote(request(ready: 5, wanted: 10), minute(0))
    == answer(leaves: 9, arrives: 13, promise: 15)
}

test "a quote doesn't count on ending a wait, if that would delay a late order" {
  // Order 2 is about to leave, order 3 has had its longest wait, and order 4 is late.
  var depot = empty_depot()
  depot.add_packed(heavy(2, due: 60), at: 5)
  depot.add_packed(order(3, block: 1, due: 60, kilos: 12), at: 0)
  depot.add_order(order(4, block: 1, due: 10, kilos: 12), minute(26))

  // If order 2 left without this bag, its own trip would put order 4 off until minute 32.
  small = Request { ..request(ready: 6, wanted: 60), load: load(2) }
  expect depot.quote(small, minute(5)) == answer(leaves: 6, arrives: 11, promise: 60)
}

test "a quote gets the first refusal that applies" {
  depot = busy_depot()
  hopeless = Request { ..request(ready: 1), load: load(13), margin: -1s }
  expect depot.quote(Request { ..hopeless, block: 3 }, minute(1)) fails :unknown_block
  expect depot.quote(hopeless, minute(1)) fails :negative_margin
  expect depot.quote(Request { ..hopeless, margin: 2m }, minute(1)) fails :slow_bag
  expect depot.quote(
    Request { ..request(), load: each(load(13), load(1, 46)) },
    minute(1),
  ) fails :no_rider
}
