import ./src/samples { describe, frozen, load, minute, order, rider, street, street_settings }
import ./tests/depots { add_packed, depot_with, describe_flags }

fn street_depot(riders: [Rider]) -> Depot { depot_with(riders, street(), street_settings) }

fn Depot.leaving_at(edit self, now: Int) -> List<Text> {
  @decide(minute(now)).leaving.map(describe)
}

test "a rider waits for a nearby bag, and leaves as soon as it's packed" {
  var depot = street_depot([rider(1)])
  add_packed(edit depot, order(1, block: 2, due: 10))
  depot.add_order(order(2, block: 3, due: 10), minute(2))
  decision = depot.decide(minute(0))
  expect decision.leaving == []
  expect decision.planned.map(describe) == ["r1 leaves 2: #1 at 4, #2 at 6"]

  depot.bag_packed(OrderId(2), load(1), minute(1))
  expect depot.leaving_at(1) == ["r1 leaves 1: #1 at 3, #2 at 5"]
  expect depot.decide(minute(1)) == Decision {}
}

test "a bag that weighs more than its estimate comes off a trip that it would overload" {
  var depot = street_depot([rider(1)])
  add_packed(edit depot, order(1, block: 2, due: 20, kilos: 6))
  depot.add_order(order(2, block: 2, due: 20, kilos: 4), minute(2))
  expect depot.leaving_at(0) == []
  depot.bag_packed(OrderId(2), load(5), minute(1))
  expect depot.leaving_at(1) == ["r1 leaves 1: #1 at 3"]
}

test "an order that has left can't be changed or sent again" {
  var depot = street_depot([rider(1), rider(2)])
  add_packed(edit depot, order(1, block: 2, due: 10))
  expect depot.leaving_at(0) == ["r1 leaves 0: #1 at 2"]
  if each(false, true) { depot.rider_returned(RiderId(1), minute(5)) }
  if each(false, true) { depot.remove_rider(RiderId(1)) }

  expect depot.add_order(order(1, block: 2, due: 10), minute(5)) fails :duplicate_order
  expect depot.bag_packed(OrderId(1), load(1), minute(5)) fails :order_has_left
  expect depot.cancel_order(OrderId(1)) fails :order_has_left
  expect depot.decide(minute(5)) == Decision {}
}

test "a rider doesn't leave again until they're reported back" {
  var depot = street_depot([rider(1)])
  add_packed(edit depot, order(1, block: 2, due: 10))
  expect depot.leaving_at(0).size == 1
  add_packed(edit depot, order(2, block: 2, due: 30), at: 1)
  expect depot.decide(minute(5)).planned.map(describe) == ["r1 leaves 5: #2 at 7"]
  expect depot.decide(minute(7)).planned.map(describe) == ["r1 leaves 9: #2 at 11"]
  depot.rider_expected(RiderId(1), minute(12))
  expect depot.decide(minute(7)).planned.map(describe) == ["r1 leaves 12: #2 at 14"]
  depot.rider_returned(RiderId(1), minute(8))
  expect depot.leaving_at(8) == ["r1 leaves 8: #2 at 10"]
}

test "a rider stops waiting for an order that's canceled" {
  var depot = street_depot([rider(1)])
  add_packed(edit depot, order(1, block: 2, due: 10))
  depot.add_order(order(2, block: 3, due: 10), minute(2))
  expect depot.leaving_at(0) == []
  depot.cancel_order(OrderId(2))
  expect depot.leaving_at(0) == ["r1 leaves 0: #1 at 2"]
}

test "the smaller rider goes first, and then the one who has waited longest" {
  var depot = street_depot([rider(1, kilos: 20)])
  depot.add_rider(rider(2), minute(2))
  depot.add_rider(rider(3), minute(1))
  add_packed(edit depot, order(1, block: 2, due: 10))
  expect depot.leaving_at(2) == ["r3 leaves 2: #1 at 4"]
}

test "new travel times apply to the orders that are waiting" {
  var depot = street_depot([rider(1)]), flooded = street()
  add_packed(edit depot, order(1, block: 2, due: 10))
  expect depot.set_travel_times(TravelTimes { rides: [[0s]], handover: 0s }) fails :unknown_block
  expect depot.set_travel_times(TravelTimes { ..flooded, handover: -1s }) fails :bad_travel_times
  flooded.rides[0][2] = 7m
  depot.set_travel_times(flooded)
  expect depot.leaving_at(0) == ["r1 leaves 0: #1 at 7"]
}

test "reports that make no sense are refused" {
  expect Depot.new(Settings { ..street_settings, max_wait: -1s }, street()) fails :bad_settings
  expect Depot.new(Settings { ..street_settings, max_detour: -1s }, street()) fails :bad_settings
  expect Depot.new(street_settings, TravelTimes { rides: [], handover: 0s }) fails :bad_travel_times

  var depot = street_depot([rider(1)])
  add_packed(edit depot, order(1, block: 2, due: 10))
  expect depot.add_order(order(1, block: 3, due: 10), minute(0)) fails :duplicate_order
  expect depot.add_order(order(2, block: 11, due: 10), minute(0)) fails :unknown_block
  depot.add_order(order(3, block: 10, due: 10), minute(0))  // That's the last block there is.
  expect depot.bag_packed(OrderId(2), load(1), minute(0)) fails :unknown_order
  expect depot.cancel_order(OrderId(2)) fails :unknown_order
  expect depot.add_rider(rider(1), minute(0)) fails :duplicate_rider
  expect depot.remove_rider(RiderId(2)) fails :unknown_rider
  expect depot.rider_returned(RiderId(2), minute(0)) fails :unknown_rider
  expect depot.rider_returned(RiderId(1), minute(0)) fails :rider_not_away
  expect depot.rider_expected(RiderId(1), minute(0)) fails :rider_not_away
}

// Order 1 came first, and should be packed by minute 2. The rider waits for it with order 2.
fn depot_waiting_for_a_bag() -> Depot {
  var depot = street_depot([rider(1)])
  depot.add_order(order(1, block: 3, due: 10), minute(2))
  add_packed(edit depot, order(2, block: 2, due: 4))
  _ = depot.decide(minute(0))
  depot
}

test "a trip breaks up when a bag is slow, and the bag follows once it's packed" {
  var depot = depot_waiting_for_a_bag()
  expect depot.decide(minute(1)).planned.map(describe) == ["r1 leaves 2: #2 at 4, #1 at 6"]
  expect depot.leaving_at(2) == ["r1 leaves 2: #2 at 4"]
  depot.bag_packed(OrderId(1), load(1), minute(4))
  depot.rider_returned(RiderId(1), minute(7))
  expect depot.leaving_at(7) == ["r1 leaves 7: #1 at 10"]
}

test "a trip breaks up as soon as the packers say that a bag will be slow" {
  var depot = depot_waiting_for_a_bag()
  depot.bag_expected(OrderId(1), minute(each(3, 9)))
  expect depot.leaving_at(1) == ["r1 leaves 1: #2 at 3"]
}

test "a slow bag rejoins its trip if it's packed before the rider is back" {
  var depot = street_depot([rider(1)])
  add_packed(edit depot, order(1, block: 2, due: 10))
  expect depot.leaving_at(0).size == 1
  depot.add_order(order(2, block: 3, due: 10), minute(2))
  add_packed(edit depot, order(3, block: 2, due: 10))
  expect depot.decide(minute(3)).planned.map(describe) == ["r1 leaves 5: #3 at 7"]
  depot.bag_packed(OrderId(2), load(1), minute(4))
  expect depot.decide(minute(4)).planned.map(describe) == ["r1 leaves 5: #3 at 7, #2 at 9"]
}

test "a packed bag can be weighed again, but doesn't go back to being packed" {
  var depot = street_depot([rider(1)])
  add_packed(edit depot, order(1, block: 2, due: 10, kilos: 11))
  expect depot.leaving_at(0) == []
  expect depot.bag_expected(OrderId(1), minute(5)) fails :already_packed
  depot.bag_packed(OrderId(1), load(10), minute(1))
  expect depot.leaving_at(1) == ["r1 leaves 1: #1 at 3"]
}

fn Depot.flags_at(edit self, now: Int) -> List<Text> { describe_flags(@decide(minute(now))) }

test "an order that leaves late or will thaw is flagged, and one that's on the dot isn't" {
  var depot = street_depot([rider(1), rider(2), rider(3)])
  add_packed(edit depot, frozen(order(1, block: 5, due: 5), 5m))
  add_packed(edit depot, order(2, block: 5, due: 4))
  add_packed(edit depot, frozen(order(3, block: 5, due: 5), 4m))
  expect depot.flags_at(0) == ["#2 promise_lost", "#3 will_thaw"]
  expect depot.decide(minute(0)) == Decision {}
}

test "a promise is only at risk while the next rider could still keep it" {
  var depot = street_depot([rider(1)])
  add_packed(edit depot, order(1, block: 2, due: 10))
  expect depot.flags_at(0) == []
  add_packed(edit depot, order(2, block: 2, due: 7))
  add_packed(edit depot, order(3, block: 7, due: 7))
  add_packed(edit depot, order(4, block: 7, due: 6))
  expect depot.flags_at(1).sorted() == ["#3 promise_at_risk", "#4 promise_lost"]
  depot.rider_returned(RiderId(1), minute(5))
  expect depot.flags_at(5).sorted() == ["#3 promise_lost", "#4 promise_lost"]
}

test "a slow bag is flagged, and so is its promise once there's no time left to ride" {
  var depot = street_depot([rider(1)])
  depot.add_order(frozen(order(1, block: 3, due: 10), 3m), minute(2))
  expect depot.flags_at(1) == []
  expect depot.flags_at(7) == ["#1 slow_bag"]
  expect depot.flags_at(8) == ["#1 slow_bag", "#1 promise_lost"]
}

test "an order that nobody can carry is flagged until somebody can" {
  var depot = street_depot([rider(1)])
  add_packed(edit depot, frozen(order(1, block: 3, due: 10, kilos: 15), 5m))
  expect depot.flags_at(0) == ["#1 no_rider"]
  expect depot.flags_at(3) == ["#1 no_rider", "#1 will_thaw"]
  depot.add_rider(rider(2, kilos: 15), minute(3))
  expect depot.flags_at(3) == ["#1 will_thaw"]
}

test "a bag that's packed early doesn't cost another order its promise" {
  var depot = street_depot([rider(1)])
  add_packed(edit depot, order(1, block: 2, due: 10))
  expect depot.leaving_at(0).size == 1
  add_packed(edit depot, order(2, block: 2, due: 12))
  depot.add_order(order(3, block: 1, due: 30), minute(10))
  add_packed(edit depot, order(4, block: 7, due: 7))
  on_time: List<Text> = ["r1 leaves 5: #4 at 7", "r1 leaves 10: #2 at 12", "r1 leaves 15: #3 at 16"]
  expect depot.decide(minute(1)).planned.map(describe) == on_time

  // A fresh plan would put order 3 in front of order 2, which then couldn't wait for order 4.
  depot.bag_packed(OrderId(3), load(1), minute(2))
  expect depot.decide(minute(2)).planned.map(describe) == on_time
}

test "a rider isn't held for a bag that's too late anyway, at the cost of a newer promise" {
  var depot = street_depot([rider(1)])
  depot.add_order(order(1, block: 3, due: 6), minute(2))
  depot.bag_expected(OrderId(1), minute(4))
  expect depot.leaving_at(0) == []
  add_packed(edit depot, order(2, block: 2, due: 5), at: 1)
  expect depot.leaving_at(1) == ["r1 leaves 1: #2 at 3"]
}

test "a rider isn't held even briefly for a bag that's too late anyway, at a promise's cost" {
  var depot = street_depot([rider(1)])
  depot.add_order(order(1, block: 3, due: 4), minute(2))
  add_packed(edit depot, order(2, block: 7, due: 2))
  expect depot.leaving_at(0) == ["r1 leaves 0: #2 at 2"]
}

test "a packed order that's late anyway isn't given up to save a newer one" {
  var depot = street_depot([rider(1)])
  add_packed(edit depot, order(1, block: 3, due: 2))
  add_packed(edit depot, order(2, block: 7, due: 2))
  expect depot.leaving_at(0) == ["r1 leaves 0: #1 at 3"]
}

test "an order shares a trip up to the longest detour, whatever the longest wait" {
  max_detour = each(2m, 2m - 1us)
  var depot = Depot.new(Settings { max_wait: each(0m, 9m), max_detour }, street())
  depot.add_rider(rider(1), minute(0))
  add_packed(edit depot, order(1, block: 2, due: 20))
  add_packed(edit depot, order(2, block: 3, due: 20))
  expect depot.decide(minute(0)).leaving[0].stops.size == if max_detour == 2m { 2 } else { 1 }
}

test "an order that's on time for a rider who's away goes sooner if another comes on duty" {
  var depot = street_depot([rider(1)])
  add_packed(edit depot, order(1, block: 2, due: 20))
  expect depot.leaving_at(0).size == 1
  add_packed(edit depot, order(2, block: 2, due: 20))
  expect depot.leaving_at(1) == []
  depot.add_rider(rider(2), minute(2))
  expect depot.leaving_at(2) == ["r2 leaves 2: #2 at 4"]
}

test "a rider at the depot goes before a smaller one who's due back now" {
  var depot = street_depot([rider(1), rider(2, kilos: 20)])
  add_packed(edit depot, order(1, block: 2, due: 20))
  expect depot.leaving_at(0) == ["r1 leaves 0: #1 at 2"]
  add_packed(edit depot, order(2, block: 2, due: 20), at: 5)
  expect depot.leaving_at(5) == ["r2 leaves 5: #2 at 7"]
}
