// What follows from a report that changes an earlier one, and from a restart.

import ./depots {
  add_packed, busy_depot, depot_with, depot_with_riders_away, describe_flags, idle_depot, outlook,
  request, roads, the_rider,
}
import /src/orders { OrderId }
import /src/samples { describe, frozen, heavy, load, minute, order }
import /src/trips { Rider }

test "a bag that's packed early thaws behind an order that joined it, to keep that one's promise" {
  var depot = depot_with_riders_away()
  depot.add_order(frozen(order(2, block: 1, due: 20, kilos: 2), 10m), minute(5))
  add_packed(edit depot, order(3, block: 2, due: 13, kilos: 2), at: 1)
  expect outlook(edit depot, now: 1) == ["r1 leaves 9: #3 at 13, #2 at 15"]

  depot.bag_packed(OrderId(2), load(2), minute(4))
  expect outlook(edit depot, now: 4) == ["r1 leaves 9: #3 at 13, #2 at 15", "#2 will_thaw"]
}

test "a bag that's weighed again still thaws from when it was first packed" {
  lasts = each(11m, 12m)
  var depot = busy_depot([frozen(heavy(2, due: 20), lasts)])
  depot.bag_packed(OrderId(2), load(9), minute(5))
  trips: List<Text> = ["r1 leaves 9: #2 at 13"]
  expect outlook(edit depot, now: 5) == if lasts == 11m { trips + ["#2 will_thaw"] } else { trips }
}

test "a bag only goes to the back of the line if its estimate gets later" {
  var depot = depot_with_riders_away()
  for id in [2, 3] { depot.add_order(heavy(id, due: 40), minute(5)) }
  _ = depot.decide(minute(1))

  ready = each(4, 5, 6)
  depot.bag_expected(OrderId(2), minute(ready))
  (first, second) = if ready == 6 { (3, 2) } else { (2, 3) }
  expect outlook(edit depot) == ["r1 leaves 9: #{first} at 13", "r1 leaves 18: #{second} at 22"]
}

test "a new promise can be lost too, and then another replaces it" {
  var depot = busy_depot([heavy(2, due: 14)])
  depot.rider_expected(the_rider, minute(12))
  expect depot.repromise(OrderId(2), 2m, minute(2)).promised_by == minute(18)
  expect outlook(edit depot) == ["r1 leaves 12: #2 at 16"]

  depot.rider_expected(the_rider, minute(15))
  expect outlook(edit depot) == ["r1 leaves 15: #2 at 19", "#2 promise_lost"]
  expect depot.repromise(OrderId(2), 2m, minute(2)).promised_by == minute(21)
  expect outlook(edit depot) == ["r1 leaves 15: #2 at 19"]
}

test "a canceled booking frees its place and its id" {
  var depot = busy_depot([heavy(2, due: 14)])
  asked = request(ready: 4)
  expect depot.book(OrderId(3), asked, minute(60), minute(2)).promised_by == minute(24)
  expect depot.quote(asked, minute(2)).promised_by == minute(33)

  depot.cancel_order(OrderId(3))
  expect depot.quote(asked, minute(2)).promised_by == minute(24)
  expect depot.book(OrderId(3), asked, minute(60), minute(2)).promised_by == minute(24)
}

test "an order for a new block is accepted once the travel times have it" {
  var depot = busy_depot([])
  expect depot.add_order(heavy(2, due: 20, block: 4), minute(4)) fails :unknown_block

  var times = roads()
  for edit row in times.rides { row.push(6m) }
  times.rides.push([6m, 6m, 6m, 6m, 0m])
  depot.set_travel_times(times)
  depot.add_order(heavy(2, due: 20, block: 4), minute(4))
  planned = depot.decide(minute(2)).planned
  expect planned.map(describe) == ["r1 leaves 9: #2 at 15"] and planned[0].back_at == minute(22)
}

test "a rider who's removed and comes on duty again leaves only with what's still waiting" {
  var depot = busy_depot([heavy(2, due: 20)])
  depot.remove_rider(the_rider)
  expect outlook(edit depot) == ["#2 no_rider"]

  depot.add_rider(Rider { id: the_rider, capacity: load(12, 45) }, minute(2))
  expect depot.decide(minute(2)).leaving.map(describe) == ["r1 leaves 2: #2 at 6"]
  expect depot.correct_address(OrderId(1), 2) fails :order_has_left
  expect depot.rider_returned(the_rider, minute(2)) fails :stale_report
}

test "a booking holds against an older order that can now be carried" {
  var depot = idle_depot()
  add_packed(edit depot, order(1, block: 1, due: 6, kilos: 13))
  booked = depot.book(OrderId(2), request(ready: 2, wanted: 8), minute(8), minute(0))
  expect booked.promised_by == minute(8)

  depot.bag_packed(OrderId(1), load(10), minute(0))
  depot.bag_packed(OrderId(2), load(10), minute(1))
  decision = depot.decide(minute(1))
  expect decision.leaving.map(describe) == ["r1 leaves 1: #2 at 5"]
  expect decision.planned.map(describe) == ["r1 leaves 10: #1 at 14"]
}

// This reports the orders of the test above to a new depot, as README.md says to.
test "a restart forgets the plan, so it can break that booking" {
  var depot = depot_with([])
  add_packed(edit depot, heavy(1, due: 6), at: 0)
  add_packed(edit depot, heavy(2, due: 8), at: 1)
  depot.add_rider(Rider { id: the_rider, capacity: load(12, 45) }, minute(1))
  decision = depot.decide(minute(1))
  expect decision.leaving.map(describe) == ["r1 leaves 1: #1 at 5"]
  expect decision.planned.map(describe) == ["r1 leaves 10: #2 at 14"]
  expect describe_flags(decision) == ["#2 promise_lost"]
}
