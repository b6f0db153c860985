// What a rider who's standing at the depot takes from other riders.

import ./depots { add_packed, depot_with }
import /bundler { Depot }
import /src/orders { Order, OrderId }
import /src/samples { describe, frozen, heavy, load, minute, order, rider }
import /src/trips { Rider, RiderId }

// Rider 1 can carry 12 kg, and rider 2 can carry 10.
fn depot_with_two_riders() -> Depot { depot_with([rider(1, kilos: 12), rider(2)]) }

fn only_for_rider_1(id: Int, due: Int) -> Order { order(id, block: 1, due, kilos: 12) }

// Both riders are due back at minute 9, to bring orders 3 and 4 at minute 13. A fresh plan would
// give order 5's place to order 6, so the last one is carried forward.
fn depot_with_a_carried_plan(fourth: Order) -> Depot {
  var depot = depot_with_two_riders()
  for contents in [heavy(1, due: 4), heavy(2, due: 4), heavy(3, due: 13), fourth] {
    add_packed(edit depot, contents)
  }

  for id in 5..=6 { depot.add_order(only_for_rider_1(id, due: 35), minute(30)) }
  expect depot.decide(minute(0)).planned.map(describe)[..2]
    == ["r2 leaves 9: #3 at 13", "r1 leaves 9: #4 at 13"]
  depot.bag_expected(OrderId(5), minute(31))
  depot
}

test "a rider doesn't stand idle while an order that they could save is planned late or to thaw" {
  var depot = depot_with_a_carried_plan(each(heavy(4, due: 10), frozen(heavy(4, due: 13), 10m)))
  depot.add_rider(rider(3), minute(2))
  expect depot.decide(minute(2)).leaving.map(describe) == ["r3 leaves 2: #4 at 6"]
}

test "a rider doesn't stand idle while an order that's late anyway waits for a trip of its own" {
  var depot = depot_with_a_carried_plan(heavy(4, due: 5))
  depot.add_rider(rider(3), minute(2))
  expect depot.decide(minute(2)).leaving.map(describe) == ["r3 leaves 2: #4 at 6"]
}

test "a bag isn't kept past the longest wait if another rider would be back for their next trip" {
  ready = each(8, 9)
  var depot = depot_with_two_riders()
  add_packed(edit depot, heavy(1, due: 60))
  depot.add_order(only_for_rider_1(2, due: ready + 4), minute(ready))
  depot.add_order(heavy(3, due: 11), minute(7))
  expect depot.decide(minute(0)).leaving.map(describe)
    == if ready == 9 { ["r1 leaves 0: #1 at 4"] } else { [] }
}

test "a late order is saved by a rider who'd be back for their next trip" {
  var depot = depot_with_a_carried_plan(heavy(4, due: 10))
  depot.add_rider(Rider { id: RiderId(3), capacity: load(10, liters: 90) }, minute(2))
  depot.add_order(order(7, block: 1, due: 24, liters: 90), minute(20))
  expect depot.decide(minute(2)).leaving.map(describe) == ["r3 leaves 2: #4 at 6"]
}
