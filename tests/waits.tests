// How long a rider who could leave is kept for a bag that's being packed. The longest wait is
// 2 minutes.

import ./depots { add_packed, idle_depot }
import /src/orders { Order, OrderId }
import /src/samples { describe, due_later, frozen, minute, order }
import /src/trips { RiderId }

// Even if it leaves at minute 0, this order is late or thaws, by a second.
fn just_missed(id: Int) -> Order {
  each(due_later(order(id, block: 1, due: 4), -1s), frozen(order(id, block: 1, due: 60), 4m - 1s))
}

test "an order that's late or thawing anyway isn't held past the longest wait" {
  var depot = idle_depot(riders: each(1, 2))
  depot.add_order(order(1, block: 1, due: 60), minute(7))
  add_packed(edit depot, just_missed(2))
  expect depot.decide(minute(0)).leaving.map(describe) == ["r1 leaves 0: #2 at 4"]
}

test "an order that's on time isn't held past the longest wait" {
  var depot = idle_depot(riders: 2)
  depot.add_order(order(1, block: 1, due: 60), minute(7))
  add_packed(edit depot, order(2, block: 1, due: each(4, 60)))
  expect depot.decide(minute(0)).leaving.map(describe) == ["r1 leaves 0: #2 at 4"]
}

test "an order waits for an earlier one up to the longest wait, counted from its packing" {
  contents = each(order(2, block: 1, due: 60), order(2, block: 1, due: 0))
  extra = each(0s, 1us)
  var depot = idle_depot(riders: 2)
  depot.add_order(order(1, block: 1, due: 60), minute(2) + extra)
  add_packed(edit depot, contents)
  expect depot.decide(minute(each(0, 1))).leaving.size == if extra == 0s { 0 } else { 1 }
}

test "a long wait isn't planned for an order that's still being packed" {
  var depot = idle_depot(riders: 1)
  depot.add_order(order(1, block: 1, due: 60), minute(7))
  depot.add_order(frozen(order(2, block: 1, due: 60), 3m), minute(1))
  expect depot.decide(minute(0)).planned.map(describe)
    == ["r1 leaves 1: #2 at 5", "r1 leaves 10: #1 at 14"]
}

test "an order shares a long wait if going first would make the other late" {
  var depot = idle_depot(riders: 1)
  depot.add_order(order(1, block: 1, due: 11), minute(7))
  add_packed(edit depot, just_missed(2))
  expect depot.decide(minute(0)).planned.map(describe) == ["r1 leaves 7: #1 at 11, #2 at 12"]
}

test "a second rider takes an order that can't go ahead of the first one's" {
  var depot = idle_depot(riders: 2)
  depot.add_order(order(1, block: 1, due: 11), minute(7))
  add_packed(edit depot, just_missed(2))
  decision = depot.decide(minute(0))
  expect decision.leaving.map(describe) == ["r2 leaves 0: #2 at 4"]
  expect decision.planned.map(describe) == ["r1 leaves 7: #1 at 11"]
}

test "a rider isn't kept past the longest wait for a bag that's late anyway" {
  var depot = idle_depot(riders: 1)
  add_packed(edit depot, order(1, block: 1, due: 60))
  depot.add_order(order(2, block: 1, due: 5), minute(3))
  expect depot.decide(minute(0)).leaving.map(describe) == ["r1 leaves 0: #1 at 4"]
}

test "a rider is kept past the longest wait for a newer order that would otherwise be late" {
  var depot = idle_depot(riders: 1)
  add_packed(edit depot, order(1, block: 1, due: 60))
  depot.add_order(order(2, block: 1, due: 7), minute(3))
  expect depot.decide(minute(0)).planned.map(describe)
    == ["r1 leaves 3: #2 at 7", "r1 leaves 12: #1 at 16"]
}

test "a rider who's back early doesn't wait for the bag that they were to be back for" {
  var depot = idle_depot(riders: 1)
  add_packed(edit depot, order(1, block: 1, due: 60))
  expect depot.decide(minute(0)).leaving.size == 1
  add_packed(edit depot, order(2, block: 1, due: 60))
  depot.add_order(order(3, block: 1, due: 60), minute(10))
  depot.add_order(order(4, block: 1, due: 34, kilos: 12), minute(29))
  expect depot.decide(minute(1)).planned.map(describe)
    == ["r1 leaves 10: #2 at 14, #3 at 15", "r1 leaves 29: #4 at 33"]

  // A fresh plan would give order 4's place to order 5, so the last one is carried forward.
  depot.add_order(order(5, block: 1, due: 34, kilos: 12), minute(29))
  depot.bag_expected(OrderId(4), minute(30))
  depot.rider_returned(RiderId(1), minute(7))
  decision = depot.decide(minute(7))
  expect decision.leaving.map(describe) == ["r1 leaves 7: #2 at 11"]
  expect decision.planned.map(describe)[..2] == ["r1 leaves 16: #3 at 20", "r1 leaves 30: #4 at 34"]
}
