// Corrected addresses, at a depot with one rider.

import ./depots { add_packed, busy_depot, outlook, request, roads, the_rider }
import /bundler { Depot }
import /src/orders { Order, OrderId }
import /src/quotes { Quote, Request }
import /src/samples { describe, frozen, heavy, load, minute, order }
import /src/travel { Block, TravelTimes }

fn roads_without_block_3() -> TravelTimes {
  TravelTimes { rides: [[0m, 4m, 4m], [4m, 0m, 1m], [4m, 1m, 0m]], handover: 1m }
}

fn Depot.correct(edit self, id: Int, block: Block) { @correct_address(OrderId(id), block) }

test "a corrected order is planned for its new block, and leaves without being packed again" {
  var depot = busy_depot([heavy(2, due: 20)])
  expect outlook(edit depot, now: 1) == ["r1 leaves 9: #2 at 13"]
  depot.correct(2, block: 3)
  expect outlook(edit depot) == ["r1 leaves 9: #2 at 17"]
  expect depot.decide(minute(2)).planned[0].back_at == minute(26)

  depot.rider_returned(the_rider, minute(9))
  leaving = depot.decide(minute(9)).leaving
  expect leaving.map(describe) == ["r1 leaves 9: #2 at 17"]
  expect leaving[0].stops[0].bag.order == Order { ..heavy(2, due: 20), block: 3 }
}

test "a correction moves neither the promise nor the time that the goods thaw" {
  lasts = each(15m, 16m)
  var depot = busy_depot([frozen(heavy(2, due: 14), lasts)])
  depot.correct(2, block: 3)
  lost: List<Text> = ["r1 leaves 9: #2 at 17", "#2 promise_lost"]
  expect outlook(edit depot) == if lasts == 15m { lost + ["#2 will_thaw"] } else { lost }
  depot.correct(2, block: 1)
  expect outlook(edit depot) == ["r1 leaves 9: #2 at 13"]
}

test "a corrected order keeps its place among late ones" {
  var depot = busy_depot([heavy(2, due: 5), heavy(3, due: 5)])
  depot.correct(2, block: 2)
  expect outlook(edit depot)
    == ["r1 leaves 9: #2 at 13", "r1 leaves 18: #3 at 22", "#2 promise_lost", "#3 promise_lost"]
}

test "a corrected order joins a trip that's now nearby" {
  var depot =
    busy_depot([order(2, block: 3, due: 40, kilos: 2), order(3, block: 1, due: 40, kilos: 2)])
  expect depot.decide(minute(1)).planned.size == 2
  depot.correct(2, block: 2)
  planned = depot.decide(minute(2)).planned
  expect planned.map(describe) == ["r1 leaves 9: #2 at 13, #3 at 15"]
  expect planned[0].back_at == minute(20)
}

test "a quote or a booking counts a correction at once" {
  var depot = busy_depot([heavy(2, due: 20)])
  expect depot.quote(request(ready: 4), minute(2)).promised_by == minute(24)
  depot.correct(2, block: 3)
  later = Quote {
    leaves_at: minute(26),
    arrives_at: minute(30),
    will_thaw: false,
    promised_by: minute(32),
  }

  expect depot.quote(request(ready: 4), minute(2)) == later
  expect depot.book(OrderId(3), request(ready: 4), minute(32), minute(2)) == later
}

test "a new promise counts a correction at once" {
  var depot = busy_depot([heavy(2, due: 14)])
  depot.correct(2, block: 3)
  expect depot.repromise(OrderId(2), 2m, minute(2)).promised_by == minute(19)
}

test "a booked order can be corrected before it's packed" {
  var depot = busy_depot([])
  expect depot.book(OrderId(2), request(ready: 4), minute(16), minute(1)).promised_by == minute(16)
  depot.correct(2, block: 3)
  expect outlook(edit depot) == ["r1 leaves 9: #2 at 17", "#2 promise_lost"]
}

test "a slow bag can be corrected, and stays slow" {
  var depot = busy_depot([])
  depot.add_order(heavy(2, due: 20), minute(1) + 30s)
  _ = depot.decide(minute(1))
  depot.correct(2, block: 3)
  expect outlook(edit depot) == ["#2 slow_bag"]
  depot.bag_packed(OrderId(2), load(10), minute(3))
  expect outlook(edit depot, now: 3) == ["r1 leaves 9: #2 at 17"]
}

test "a correction changes nothing if it's refused, or gives the same block" {
  var depot = busy_depot([heavy(2, due: 20)])
  before = copy depot
  for block in [2, 4] {
    expect depot.correct(1, u32(block)) fails :order_has_left
    expect depot.correct(9, u32(block)) fails :unknown_order
  }

  expect depot.correct(2, block: 4) fails :unknown_block
  depot.correct(2, block: 1)
  expect depot == before
  expect outlook(edit depot) == ["r1 leaves 9: #2 at 13"]
}

test "new travel times have to cover the new block, and not the old one" {
  var depot = busy_depot([heavy(2, due: 20)])
  depot.correct(2, block: 3)
  expect depot.set_travel_times(roads_without_block_3()) fails :unknown_block
  _ = depot.decide(minute(2))
  depot.correct(2, block: 2)
  depot.set_travel_times(roads_without_block_3())
  expect outlook(edit depot) == ["r1 leaves 9: #2 at 13"]
}

test "a block that's been dropped is unknown, until new travel times have it again" {
  var depot = busy_depot([heavy(2, due: 20)])
  depot.set_travel_times(roads_without_block_3())
  expect depot.correct(2, block: 3) fails :unknown_block
  expect depot.add_order(order(3, block: 3, due: 60), minute(5)) fails :unknown_block
  expect depot.quote(Request { ..request(ready: 4), block: 3 }, minute(2)) fails :unknown_block

  var times = roads()
  times.rides[0][3] = 5m
  depot.set_travel_times(times)
  depot.correct(2, block: 3)
  expect outlook(edit depot) == ["r1 leaves 9: #2 at 14"]
}

// Two of these can share a trip.
fn light(id: Int, block: Block, due: Int) -> Order { order(id, block, due, kilos: 5) }

test "a corrected order gives way if it would make a later trip late, or thaw it" {
  var depot = busy_depot([heavy(2, due: 20), each(heavy(3, due: 29), frozen(heavy(3, 60), 28m))])
  depot.correct(2, block: 3)
  expect outlook(edit depot)
    == ["r1 leaves 9: #3 at 13", "r1 leaves 18: #2 at 26", "#2 promise_at_risk"]
}

test "a corrected order may use up all of another's slack" {
  var depot = busy_depot([heavy(2, due: 20), each(heavy(3, due: 30), frozen(heavy(3, 60), 29m))])
  depot.correct(2, block: 3)
  expect outlook(edit depot) == ["r1 leaves 9: #2 at 17", "r1 leaves 26: #3 at 30"]
}

test "a corrected order comes off a shared trip that it would make late" {
  var depot = busy_depot([light(2, block: 1, due: 17), light(3, block: 2, due: 15)])
  expect outlook(edit depot, now: 1) == ["r1 leaves 9: #2 at 13, #3 at 15"]
  depot.correct(2, block: 3)
  expect outlook(edit depot)
    == ["r1 leaves 9: #3 at 13", "r1 leaves 18: #2 at 26", "#2 promise_at_risk"]
}

test "a corrected order stays ahead of a newer one that was already late" {
  var depot = busy_depot([heavy(2, due: 17), heavy(3, due: 15)])
  depot.correct(2, block: 3)
  expect outlook(edit depot)
    == ["r1 leaves 9: #2 at 17", "r1 leaves 26: #3 at 30", "#3 promise_at_risk"]
}

// Order 3 went ahead of order 2, which had the time. Then the rider was put off until minute 10.
fn depot_with_older_order_late() -> Depot {
  var depot = busy_depot([heavy(2, due: 22), heavy(3, due: 18)])
  depot.rider_expected(the_rider, minute(10))
  expect outlook(edit depot)
    == ["r1 leaves 10: #3 at 14", "r1 leaves 19: #2 at 23", "#2 promise_at_risk"]
  depot
}

test "a corrected order doesn't delay an older one that's late" {
  var depot = depot_with_older_order_late()
  depot.correct(3, block: 3)
  expect outlook(edit depot)
    == ["r1 leaves 10: #2 at 14", "r1 leaves 19: #3 at 27", "#3 promise_at_risk"]
}

test "a correction that's no further, or is undone, costs an order nothing" {
  var depot = depot_with_older_order_late()
  depot.correct(3, block: 3)
  depot.correct(3, block: each(1, 2))
  expect outlook(edit depot)
    == ["r1 leaves 10: #3 at 14", "r1 leaves 19: #2 at 23", "#2 promise_at_risk"]
}

test "a correction isn't blamed for an order that the rider's delay makes late" {
  var depot = busy_depot([heavy(2, due: 18), heavy(3, due: 22)])
  depot.rider_expected(the_rider, minute(10))
  depot.correct(2, block: 3)
  expect outlook(edit depot)
    == ["r1 leaves 10: #2 at 18", "r1 leaves 27: #3 at 31", "#3 promise_at_risk"]
}

test "a correction and a bag's delay don't excuse each other" {
  var depot = busy_depot([heavy(2, due: 17)])
  depot.add_order(heavy(3, due: 23), minute(18))
  add_packed(edit depot, heavy(4, due: 31), at: 1)
  expect outlook(edit depot)
    == ["r1 leaves 9: #2 at 13", "r1 leaves 18: #3 at 22", "r1 leaves 27: #4 at 31"]

  // Either of these alone would make order 4 late.
  depot.bag_expected(OrderId(3), minute(40))
  depot.correct(2, block: 3)
  expect outlook(edit depot) == [
    "r1 leaves 9: #2 at 17",
    "r1 leaves 26: #4 at 30",
    "r1 leaves 40: #3 at 44",
    "#3 promise_lost",
  ]
}

test "a corrected order is protected from another's correction" {
  var depot = busy_depot([heavy(2, due: 17), heavy(3, due: 26)])
  for id in [2, 3] { depot.correct(id, block: 3) }
  expect outlook(edit depot)
    == ["r1 leaves 9: #3 at 17", "r1 leaves 26: #2 at 34", "#2 promise_at_risk"]
}

test "of two corrections, only the one that adds riding is blamed" {
  var depot = busy_depot([heavy(2, due: 17), heavy(3, due: 22), heavy(4, due: 31)])
  depot.correct(2, block: 3)
  depot.correct(3, block: 2)
  expect outlook(edit depot) == [
    "r1 leaves 9: #3 at 13",
    "r1 leaves 18: #4 at 22",
    "r1 leaves 27: #2 at 35",
    "#2 promise_at_risk",
  ]
}

test "if there's only time for one of two corrections, the older order keeps its trip" {
  var depot = busy_depot([heavy(2, due: 17), heavy(3, due: 34), heavy(4, due: 39)])
  for id in [3, 2] { depot.correct(id, block: 3) }
  expect outlook(edit depot) == [
    "r1 leaves 9: #2 at 17",
    "r1 leaves 26: #4 at 30",
    "r1 leaves 35: #3 at 43",
    "#3 promise_at_risk",
  ]
}

test "a correction makes no other order late when its old block has no travel times" {
  var depot = busy_depot([heavy(2, due: 20, block: 3), heavy(3, due: 30)])
  depot.correct(2, block: 2)

  // The way back from block 2 is now slow. It doesn't matter how slow the depot's own block is.
  var times = roads_without_block_3()
  times.rides[2][0] = 13m
  times.rides[0][0] = each(0m, 18m)
  depot.set_travel_times(times)
  expect outlook(edit depot)
    == ["r1 leaves 9: #3 at 13", "r1 leaves 18: #2 at 22", "#2 promise_at_risk"]
}

test "dropping a corrected order's old block from the travel times doesn't cost it its promise" {
  var depot = busy_depot([heavy(2, due: 24, block: 3), heavy(3, due: 30)])
  depot.correct(2, block: 2)
  depot.rider_expected(the_rider, minute(19))
  if each(false, true) { depot.set_travel_times(roads_without_block_3()) }
  expect outlook(edit depot)
    == ["r1 leaves 19: #2 at 23", "r1 leaves 28: #3 at 32", "#3 promise_at_risk"]
}
