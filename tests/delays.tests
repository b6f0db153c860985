// What becomes of a plan when a bag or a rider is delayed.

import /bundler { Decision, Depot }
import /src/orders { Order, OrderId }
import /src/planner { Settings }
import /src/samples { frozen, load, minute }
import /src/travel { Block, TravelTimes }
import /src/trips { Rider, RiderId, Trip }

// Times count from when the riders come on duty.
fn at(time: Duration) -> Moment { minute(0) + time }

// Blocks 1 and 2 are each 4 minutes from the depot, and a minute apart.
fn depot_with(riders: Int) -> Depot {
  times = TravelTimes { rides: [[0m, 4m, 4m], [4m, 0m, 1m], [4m, 1m, 0m]], handover: 1m }
  var depot = Depot.new(Settings { max_wait: 2m, max_detour: 3m }, times)
  for id in 1..=riders {
    depot.add_rider(Rider { id: RiderId(id), capacity: load(12, 45) }, at(0m))
  }

  depot
}

fn order(id: Int, block: Block, due: Duration) -> Order {
  Order { id: OrderId(id), block, load: load(1), promised_by: at(due) }
}

// A rider can carry only one of these at a time.
fn heavy(id: Int, due: Duration) -> Order { Order { ..order(id, block: 1, due), load: load(7) } }

fn add_packed(edit depot: Depot, contents: Order, now: Duration) {
  depot.add_order(contents, at(now))
  depot.bag_packed(contents.id, contents.load, at(now))
}

fn clock(time: Moment) -> Text {
  seconds = (time - at(0m)).seconds()
  "{seconds / 60}:{(seconds % 60).zero_pad(2)}"
}

fn describe(trip: Trip) -> Text {
  stops = trip.stops.map(stop => "#{Int(stop.bag.order.id)} at {clock(stop.arrives_at)}")
  "r{Int(trip.rider.id)} leaves {clock(trip.leaves_at)}: {stops.join(", ")}"
}

fn flags(decision: Decision) -> List<Text> {
  decision.flags.map(flag => "#{Int(flag.order)} {flag.concern.name}")
}

test "a bag that's five seconds behind its estimate keeps its promise" {
  var depot = depot_with(riders: 1)
  depot.add_order(order(1, block: 1, due: 6m), at(1m))
  expect depot.decide(at(0m)).planned.map(describe) == ["r1 leaves 1:00: #1 at 5:00"]
  depot.add_order(order(2, block: 2, due: 6m + 40s), at(1m))
  depot.bag_expected(OrderId(1), at(1m + 5s))
  decision = depot.decide(at(10s))
  expect decision.planned.map(describe) == ["r1 leaves 1:05: #1 at 5:05, #2 at 7:05"]
  expect flags(decision) == ["#2 promise_at_risk"]
}

// Both riders are due back at 9:00. Rider 1 is then to take order 3, and rider 2 order 4.
fn depot_with_riders_away(fourth: Order = order(4, block: 2, due: 14m)) -> Depot {
  var depot = depot_with(riders: 2)
  for id in 1..=2 {
    add_packed(edit depot, order(id, block: 1, due: 15m), 0m)
    expect depot.decide(at(0m)).leaving.map(describe) == ["r{id} leaves 0:00: #{id} at 4:00"]
  }

  add_packed(edit depot, order(3, block: 1, due: 13m + 30s), 1m)
  add_packed(edit depot, fourth, 1m)
  expect depot.decide(at(1m)).planned.map(describe)
    == ["r1 leaves 9:00: #3 at 13:00", "r2 leaves 9:00: #4 at 13:00"]
  depot
}

test "another rider's delay doesn't make an order late, or thaw it" {
  var depot = depot_with_riders_away(
    each(order(4, block: 2, due: 14m), frozen(order(4, block: 2, due: 30m), 13m))
  )
  depot.rider_expected(RiderId(1), at(12m))
  decision = depot.decide(at(2m))
  expect decision.planned.map(describe) == ["r2 leaves 9:00: #4 at 13:00, #3 at 15:00"]
  expect flags(decision) == ["#3 promise_at_risk"]
}

test "a removed rider's order goes behind one that it would make late" {
  var depot = depot_with_riders_away()
  depot.remove_rider(RiderId(1))
  decision = depot.decide(at(2m))
  expect decision.planned.map(describe) == ["r2 leaves 9:00: #4 at 13:00, #3 at 15:00"]
  expect flags(decision) == ["#3 promise_at_risk"]
}

test "a delayed rider's order doesn't go in front of an earlier one" {
  var depot = depot_with_riders_away()
  depot.rider_expected(RiderId(2), at(12m))
  decision = depot.decide(at(2m))
  expect decision.planned.map(describe) == ["r1 leaves 9:00: #3 at 13:00, #4 at 15:00"]
  expect flags(decision) == ["#4 promise_at_risk"]
}

test "a bag loses its place if its delay passes the longest wait" {
  var depot = depot_with(riders: 1)
  add_packed(edit depot, order(1, block: 1, due: 6m), 0m)
  depot.add_order(order(2, block: 2, due: 15m), at(1m))
  expect depot.decide(at(0m)).planned.map(describe) == ["r1 leaves 1:00: #1 at 5:00, #2 at 7:00"]
  depot.bag_expected(OrderId(2), at(2m + 30s))
  decision = depot.decide(at(10s))
  expect decision.leaving.map(describe) == ["r1 leaves 0:10: #1 at 4:10"]
  expect decision.planned.map(describe) == ["r1 leaves 9:10: #2 at 13:10"]
  expect flags(decision) == []
}

test "a delayed bag keeps its place up to the longest wait, and no longer" {
  var depot = depot_with(riders: 1)
  add_packed(edit depot, order(1, block: 1, due: 7m), 0m)
  depot.add_order(order(2, block: 2, due: 9m), at(1m))
  _ = depot.decide(at(0m))
  depot.bag_expected(OrderId(2), at(2m))
  expect depot.decide(at(10s)).planned.map(describe) == ["r1 leaves 2:00: #1 at 6:00, #2 at 8:00"]
  depot.bag_expected(OrderId(2), at(2m + 1s))
  expect depot.decide(at(20s)).leaving.map(describe) == ["r1 leaves 0:20: #1 at 4:20"]
}

test "a delayed bag keeps its promise if a newer order had already joined it for a long wait" {
  var depot = depot_with(riders: 1)
  depot.add_order(order(1, block: 1, due: 11m + 30s), at(7m))
  add_packed(edit depot, order(2, block: 1, due: 3m), 0m)
  expect depot.decide(at(0m)).planned.map(describe) == ["r1 leaves 7:00: #1 at 11:00, #2 at 12:00"]
  depot.bag_expected(OrderId(1), at(7m + 5s))
  decision = depot.decide(at(5m))
  expect decision.planned.map(describe) == ["r1 leaves 7:05: #1 at 11:05, #2 at 12:05"]
  expect flags(decision) == ["#2 promise_lost"]

  // The wait ends once it saves nothing.
  depot.bag_expected(OrderId(1), at(7m + 31s))
  expect depot.decide(at(6m)).leaving.map(describe) == ["r1 leaves 6:00: #2 at 10:00"]
}

test "an order that's canceled and added again doesn't get the old one's place" {
  var depot = depot_with(riders: 1)
  depot.add_order(order(1, block: 1, due: 5m), at(1m))
  depot.add_order(order(2, block: 1, due: 6m), at(1m))
  expect depot.decide(at(0m)).planned.map(describe) == ["r1 leaves 1:00: #1 at 5:00, #2 at 6:00"]
  depot.cancel_order(OrderId(1))
  depot.add_order(order(1, block: 2, due: 5m), at(1m))
  expect depot.decide(at(10s)).planned.map(describe) == ["r1 leaves 1:00: #2 at 5:00, #1 at 7:00"]
}

test "a delayed bag gives up a place that it doesn't need, even when the last plan is kept" {
  var depot = depot_with(riders: 1)
  depot.add_order(heavy(1, due: 6m), at(1m))
  depot.add_order(heavy(2, due: 60m), at(2m))
  depot.add_order(heavy(3, due: 60m), at(2m))
  expect depot.decide(at(0m)).planned.map(trip => Int(trip.stops[0].bag.order.id)) == [1, 2, 3]

  // A fresh plan would give order 1's place to order 4.
  depot.add_order(heavy(4, due: 6m), at(1m))
  depot.bag_expected(OrderId(1), at(1m + 5s))
  depot.bag_expected(OrderId(2), at(40m))
  expect depot.decide(at(10s)).planned.map(describe) == [
    "r1 leaves 1:05: #1 at 5:05",
    "r1 leaves 10:05: #4 at 14:05",
    "r1 leaves 19:05: #3 at 23:05",
    "r1 leaves 40:00: #2 at 44:00",
  ]
}

// Orders 1 to 3 are planned to leave together at 1:00, and each is only just on time.
fn depot_with_a_tight_trip(kilos: u32 = 1) -> Depot {
  var depot = depot_with(riders: 1)
  for id in 1..=3 {
    contents = order(id, block: 1, due: (4 + id) * 1m + 10s)
    depot.add_order(Order { ..contents, load: load(kilos) }, at(1m))
  }

  expect depot.decide(at(0m)).planned.map(describe)
    == ["r1 leaves 1:00: #1 at 5:00, #2 at 6:00, #3 at 7:00"]
  depot
}

test "of two delayed bags, only the one that would make others late loses its place" {
  var depot = depot_with_a_tight_trip()
  depot.bag_expected(OrderId(2), at(1m + 30s))
  depot.bag_expected(OrderId(1), at(1m + 5s))
  expect depot.decide(at(10s)).planned.map(describe)
    == ["r1 leaves 1:05: #1 at 5:05, #3 at 6:05", "r1 leaves 11:05: #2 at 15:05"]
}

test "of two bags that weigh more than expected, the one that overloads the rider loses its place" {
  var depot = depot_with_a_tight_trip(kilos: 3)
  depot.bag_packed(OrderId(1), load(7), at(10s))
  depot.bag_packed(OrderId(2), load(4), at(10s))
  expect depot.decide(at(10s)).planned.map(describe)
    == ["r1 leaves 1:00: #2 at 5:00, #3 at 6:00", "r1 leaves 11:00: #1 at 15:00"]
}

// As in `depot_with_riders_away`, but no two orders can share a trip.
fn depot_with_heavy_orders() -> Depot {
  var depot = depot_with(riders: 2)
  for id in 1..=4 { add_packed(edit depot, heavy(id, due: 13m + 30s), 0m) }
  expect depot.decide(at(0m)).planned.map(describe)
    == ["r1 leaves 9:00: #3 at 13:00", "r2 leaves 9:00: #4 at 13:00"]
  depot
}

test "a late order that can't move up doesn't fall behind a newer one" {
  var depot = depot_with_heavy_orders()
  depot.remove_rider(RiderId(1))
  add_packed(edit depot, heavy(5, due: 14m), 1m)
  for now in [1m, 2m] {
    expect depot.decide(at(now)).planned.map(describe) == [
      "r2 leaves 9:00: #4 at 13:00",
      "r2 leaves 18:00: #3 at 22:00",
      "r2 leaves 27:00: #5 at 31:00",
    ]
  }
}

test "a rider whose return was put off takes a late order as soon as they're back" {
  var depot = depot_with_heavy_orders()
  depot.cancel_order(OrderId(4))
  depot.rider_expected(RiderId(1), at(10m))
  depot.rider_expected(RiderId(2), at(32m))
  depot.rider_returned(RiderId(1), at(30m))
  expect depot.decide(at(30m)).leaving.map(describe) == ["r1 leaves 30:00: #3 at 34:00"]
}

type Holdup = unreported | reported | removed | always_away(Duration)

// Rider 1 never comes back. Whenever rider 2 leaves, a new order comes in that's only on time if it
// goes next.
fn orders_that_pass_a_late_one(holdup: Holdup) -> List<Int> {
  var depot = depot_with_heavy_orders(), passed_by = List<Int>()
  depot.rider_expected(RiderId(1), at(10m))
  if holdup == :removed { depot.remove_rider(RiderId(1)) }

  for minutes in 1..=90 {
    now = minutes * 1m
    if holdup == :reported { depot.rider_expected(RiderId(1), at(3h)) }
    if holdup is :always_away(time) { depot.rider_expected(RiderId(1), at(max(now + time, 10m))) }
    if minutes % 9 == 0 { depot.rider_returned(RiderId(2), at(now)) }
    for stop in depot.decide(at(now)).leaving.flat_map(trip => trip.stops) {
      id = Int(stop.bag.order.id)
      if id == 3 { return passed_by }
      passed_by.push(id)
      add_packed(edit depot, heavy(id + 1, due: now + 13m + 30s), now)
      _ = depot.decide(at(now))
    }
  }

  panic("order 3 never left, and was passed by {passed_by}")
}

test "a late order isn't passed again and again while its rider is held up" {
  expect orders_that_pass_a_late_one(each(:reported, :removed)) == [4]

  // It waits until its rider is overdue by as long as it would take to get a place with rider 2.
  expect orders_that_pass_a_late_one(:unreported) == [4, 5, 6]
}

test "a rider who's always nearly back keeps a late order no longer than one who's overdue" {
  expect orders_that_pass_a_late_one(:always_away(each(1..=20) * 1m)).size <= 3
}
