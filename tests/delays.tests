// What becomes of a plan when a bag or a rider is delayed.

import ./depots { add_packed, depot_with_riders_away, describe_flags, idle_depot }
import /bundler { Depot }
import /src/orders { Order, OrderId }
import /src/samples { describe, due_later, frozen, heavy, load, minute, order }
import /src/trips { RiderId }

test "a bag that's five seconds behind its estimate keeps its promise" {
  var depot = idle_depot()
  depot.add_order(order(1, block: 1, due: 6), minute(1))
  expect depot.decide(minute(0)).planned.map(describe) == ["r1 leaves 1: #1 at 5"]
  depot.add_order(due_later(order(2, block: 2, due: 6), 40s), minute(1))
  depot.bag_expected(OrderId(1), minute(1) + 5s)
  decision = depot.decide(minute(0) + 10s)
  expect decision.planned.map(describe) == ["r1 leaves 1:05: #1 at 5:05, #2 at 7:05"]
  expect describe_flags(decision) == ["#2 promise_at_risk"]
}

// Both riders are due back at minute 9. Rider 1 is then to take order 3, and rider 2 order 4.
fn depot_with_light_orders(fourth: Order = order(4, block: 2, due: 14)) -> Depot {
  third = due_later(order(3, block: 1, due: 13), 30s)
  var depot = depot_with_riders_away(riders: 2)
  for contents in [third, fourth] { add_packed(edit depot, contents, at: 1) }
  expect depot.decide(minute(1)).planned.map(describe)
    == ["r1 leaves 9: #3 at 13", "r2 leaves 9: #4 at 13"]
  depot
}

test "another rider's delay doesn't make an order late, or thaw it" {
  var depot = depot_with_light_orders(
    each(order(4, block: 2, due: 14), frozen(order(4, block: 2, due: 30), 13m))
  )
  depot.rider_expected(RiderId(1), minute(12))
  decision = depot.decide(minute(2))
  expect decision.planned.map(describe) == ["r2 leaves 9: #4 at 13, #3 at 15"]
  expect describe_flags(decision) == ["#3 promise_at_risk"]
}

test "a removed rider's order goes behind one that it would make late" {
  var depot = depot_with_light_orders()
  depot.remove_rider(RiderId(1))
  decision = depot.decide(minute(2))
  expect decision.planned.map(describe) == ["r2 leaves 9: #4 at 13, #3 at 15"]
  expect describe_flags(decision) == ["#3 promise_at_risk"]
}

test "a delayed rider's order doesn't go in front of an earlier one" {
  var depot = depot_with_light_orders()
  depot.rider_expected(RiderId(2), minute(12))
  decision = depot.decide(minute(2))
  expect decision.planned.map(describe) == ["r1 leaves 9: #3 at 13, #4 at 15"]
  expect describe_flags(decision) == ["#4 promise_at_risk"]
}

test "a bag loses its place if its delay passes the longest wait" {
  var depot = idle_depot()
  add_packed(edit depot, order(1, block: 1, due: 6))
  depot.add_order(order(2, block: 2, due: 15), minute(1))
  expect depot.decide(minute(0)).planned.map(describe) == ["r1 leaves 1: #1 at 5, #2 at 7"]
  depot.bag_expected(OrderId(2), minute(2) + 30s)
  decision = depot.decide(minute(0) + 10s)
  expect decision.leaving.map(describe) == ["r1 leaves 0:10: #1 at 4:10"]
  expect decision.planned.map(describe) == ["r1 leaves 9:10: #2 at 13:10"]
  expect describe_flags(decision) == []
}

test "a delayed bag keeps its place up to the longest wait, and no longer" {
  var depot = idle_depot()
  add_packed(edit depot, order(1, block: 1, due: 7))
  depot.add_order(order(2, block: 2, due: 9), minute(1))
  _ = depot.decide(minute(0))
  depot.bag_expected(OrderId(2), minute(2))
  expect depot.decide(minute(0) + 10s).planned.map(describe) == ["r1 leaves 2: #1 at 6, #2 at 8"]
  depot.bag_expected(OrderId(2), minute(2) + 1s)
  expect depot.decide(minute(0) + 20s).leaving.map(describe) == ["r1 leaves 0:20: #1 at 4:20"]
}

test "a delayed bag keeps its promise if a newer order had already joined it for a long wait" {
  var depot = idle_depot()
  depot.add_order(due_later(order(1, block: 1, due: 11), 30s), minute(7))
  add_packed(edit depot, order(2, block: 1, due: 3))
  expect depot.decide(minute(0)).planned.map(describe) == ["r1 leaves 7: #1 at 11, #2 at 12"]
  depot.bag_expected(OrderId(1), minute(7) + 5s)
  decision = depot.decide(minute(5))
  expect decision.planned.map(describe) == ["r1 leaves 7:05: #1 at 11:05, #2 at 12:05"]
  expect describe_flags(decision) == ["#2 promise_lost"]

  // The wait ends once it saves nothing.
  depot.bag_expected(OrderId(1), minute(7) + 31s)
  expect depot.decide(minute(6)).leaving.map(describe) == ["r1 leaves 6: #2 at 10"]
}

test "an order that's canceled and added again doesn't get the old one's place" {
  var depot = idle_depot()
  depot.add_order(order(1, block: 1, due: 5), minute(1))
  depot.add_order(order(2, block: 1, due: 6), minute(1))
  expect depot.decide(minute(0)).planned.map(describe) == ["r1 leaves 1: #1 at 5, #2 at 6"]
  depot.cancel_order(OrderId(1))
  depot.add_order(order(1, block: 2, due: 5), minute(1))
  expect depot.decide(minute(0) + 10s).planned.map(describe) == ["r1 leaves 1: #2 at 5, #1 at 7"]
}

test "a delayed bag gives up a place that it doesn't need, even when the last plan is kept" {
  var depot = idle_depot()
  depot.add_order(heavy(1, due: 6), minute(1))
  depot.add_order(heavy(2, due: 60), minute(2))
  depot.add_order(heavy(3, due: 60), minute(2))
  expect depot.decide(minute(0)).planned.map(trip => Int(trip.stops[0].bag.order.id)) == [1, 2, 3]

  // A fresh plan would give order 1's place to order 4.
  depot.add_order(heavy(4, due: 6), minute(1))
  depot.bag_expected(OrderId(1), minute(1) + 5s)
  depot.bag_expected(OrderId(2), minute(40))
  expect depot.decide(minute(0) + 10s).planned.map(describe) == [
    "r1 leaves 1:05: #1 at 5:05",
    "r1 leaves 10:05: #4 at 14:05",
    "r1 leaves 19:05: #3 at 23:05",
    "r1 leaves 40: #2 at 44",
  ]
}

// Orders 1 to 3 are planned to leave together at minute 1, and each is only just on time.
fn depot_with_a_tight_trip(kilos: u32 = 1) -> Depot {
  var depot = idle_depot()
  for id in 1..=3 {
    contents = due_later(order(id, block: 1, due: 4 + id, kilos), 10s)
    depot.add_order(contents, minute(1))
  }

  expect depot.decide(minute(0)).planned.map(describe) == ["r1 leaves 1: #1 at 5, #2 at 6, #3 at 7"]
  depot
}

test "of two delayed bags, only the one that would make others late loses its place" {
  var depot = depot_with_a_tight_trip()
  depot.bag_expected(OrderId(2), minute(1) + 30s)
  depot.bag_expected(OrderId(1), minute(1) + 5s)
  expect depot.decide(minute(0) + 10s).planned.map(describe)
    == ["r1 leaves 1:05: #1 at 5:05, #3 at 6:05", "r1 leaves 11:05: #2 at 15:05"]
}

test "of two bags that weigh more than expected, the one that overloads the rider loses its place" {
  var depot = depot_with_a_tight_trip(kilos: 3)
  depot.bag_packed(OrderId(1), load(7), minute(0) + 10s)
  depot.bag_packed(OrderId(2), load(4), minute(0) + 10s)
  expect depot.decide(minute(0) + 10s).planned.map(describe)
    == ["r1 leaves 1: #2 at 5, #3 at 6", "r1 leaves 11: #1 at 15"]
}

// As in `depot_with_light_orders`, but no two orders can share a trip.
fn depot_with_heavy_orders() -> Depot {
  var depot = idle_depot(riders: 2)
  for id in 1..=4 { add_packed(edit depot, due_later(heavy(id, due: 13), 30s)) }
  expect depot.decide(minute(0)).planned.map(describe)
    == ["r1 leaves 9: #3 at 13", "r2 leaves 9: #4 at 13"]
  depot
}

test "a late order that can't move up doesn't fall behind a newer one" {
  var depot = depot_with_heavy_orders()
  depot.remove_rider(RiderId(1))
  add_packed(edit depot, heavy(5, due: 14), at: 1)
  for now in [1, 2] {
    expect depot.decide(minute(now)).planned.map(describe)
      == ["r2 leaves 9: #4 at 13", "r2 leaves 18: #3 at 22", "r2 leaves 27: #5 at 31"]
  }
}

test "a rider whose return was put off takes a late order as soon as they're back" {
  var depot = depot_with_heavy_orders()
  depot.cancel_order(OrderId(4))
  depot.rider_expected(RiderId(1), minute(10))
  depot.rider_expected(RiderId(2), minute(32))
  depot.rider_returned(RiderId(1), minute(30))
  expect depot.decide(minute(30)).leaving.map(describe) == ["r1 leaves 30: #3 at 34"]
}

// `always_away` holds how many minutes away the rider is always said to be.
type Holdup = unreported | reported | removed | always_away(Int)

// Rider 1 never comes back. Whenever rider 2 leaves, a new order comes in that's only on time if it
// goes next.
fn orders_that_pass_a_late_one(holdup: Holdup) -> List<Int> {
  var depot = depot_with_heavy_orders(), passed_by = List<Int>()
  depot.rider_expected(RiderId(1), minute(10))
  if holdup == :removed { depot.remove_rider(RiderId(1)) }

  for now in 1..=90 {
    if holdup == :reported { depot.rider_expected(RiderId(1), minute(180)) }
    if holdup is :always_away(minutes) {
      depot.rider_expected(RiderId(1), minute(max(now + minutes, 10)))
    }

    if now % 9 == 0 { depot.rider_returned(RiderId(2), minute(now)) }
    for stop in depot.decide(minute(now)).leaving.flat_map(trip => trip.stops) {
      id = Int(stop.bag.order.id)
      if id == 3 { return passed_by }
      passed_by.push(id)
      add_packed(edit depot, due_later(heavy(id + 1, due: now + 13), 30s), at: now)
      _ = depot.decide(minute(now))
    }
  }

  panic("order 3 never left, and was passed by {passed_by}")
}

test "a late order isn't passed again and again while its rider is held up" {
  expect orders_that_pass_a_late_one(each(:reported, :removed)) == [4]

  // It waits until its rider is overdue by as long as it would take to get a place with rider 2.
  expect orders_that_pass_a_late_one(:unreported) == [4, 5, 6]
}

test "a rider who's always nearly back keeps a late order no longer than one who's overdue" {
  expect orders_that_pass_a_late_one(:always_away(each(1..=20))).size <= 3
}
