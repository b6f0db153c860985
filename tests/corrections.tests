// Corrected addresses, at a depot with one rider.

import /bundler { Depot }
import /src/orders { Order, OrderId }
import /src/planner { Settings }
import /src/quotes { Quote, Request }
import /src/samples { describe, frozen, load, minute, order }
import /src/travel { Block, TravelTimes }
import /src/trips { Rider, RiderId }

const the_rider = RiderId(1)

// Blocks 1 and 2 are 4 minutes away, and a minute apart. Block 3 is 8 away, and 10 from each.
fn roads() -> TravelTimes {
  TravelTimes {
    rides: [[0m, 4m, 4m, 8m], [4m, 0m, 1m, 10m], [4m, 1m, 0m, 10m], [8m, 10m, 10m, 0m]],
    handover: 1m,
  }
}

fn roads_without_block_3() -> TravelTimes {
  TravelTimes { rides: [[0m, 4m, 4m], [4m, 0m, 1m], [4m, 1m, 0m]], handover: 1m }
}

// The rider can carry only one of these at a time.
fn heavy(id: Int, due: Int) -> Order { order(id, block: 1, due, kilos: 10) }

fn Depot.add_packed(edit self, contents: Order, at: Int) {
  @add_order(contents, minute(at))
  @bag_packed(contents.id, contents.load, minute(at))
}

// The rider left with order 1, and is due back at minute 9. The others were planned at minute 1.
fn depot_with(waiting: [Order]) -> Depot {
  var depot = Depot.new(Settings { max_wait: 2m, max_detour: 3m }, roads())
  depot.add_rider(Rider { id: the_rider, capacity: load(12, 45) }, minute(0))
  depot.add_packed(heavy(1, due: 30), at: 0)
  expect depot.decide(minute(0)).leaving.map(describe) == ["r1 leaves 0: #1 at 4"]
  for contents in waiting { depot.add_packed(contents, at: 1) }
  _ = depot.decide(minute(1))
  depot
}

fn Depot.correct(edit self, id: Int, block: Block) { @correct_address(OrderId(id), block) }

// Returns the trips that wait after a decision, and then its flags.
fn Depot.outlook(edit self, now: Int = 2) -> List<Text> {
  decision = @decide(minute(now))
  expect decision.leaving == []
  decision.planned.map(describe)
    + decision.flags.map(flag => "#{Int(flag.order)} {flag.concern.name}")
}

test "a corrected order is planned for its new block, and leaves without being packed again" {
  var depot = depot_with([heavy(2, due: 20)])
  expect depot.outlook(now: 1) == ["r1 leaves 9: #2 at 13"]
  depot.correct(2, block: 3)
  expect depot.outlook() == ["r1 leaves 9: #2 at 17"]
  expect depot.decide(minute(2)).planned[0].back_at == minute(26)

  depot.rider_returned(the_rider, minute(9))
  leaving = depot.decide(minute(9)).leaving
  expect leaving.map(describe) == ["r1 leaves 9: #2 at 17"]
  expect leaving[0].stops[0].bag.order == Order { ..heavy(2, due: 20), block: 3 }
}

test "a correction moves neither the promise nor the time that the goods thaw" {
  lasts = each(15m, 16m)
  var depot = depot_with([frozen(heavy(2, due: 14), lasts)])
  depot.correct(2, block: 3)
  lost: List<Text> = ["r1 leaves 9: #2 at 17", "#2 promise_lost"]
  expect depot.outlook() == if lasts == 15m { lost + ["#2 will_thaw"] } else { lost }
  depot.correct(2, block: 1)
  expect depot.outlook() == ["r1 leaves 9: #2 at 13"]
}

test "a corrected order keeps its place among late ones" {
  var depot = depot_with([heavy(2, due: 5), heavy(3, due: 5)])
  depot.correct(2, block: 2)
  expect depot.outlook()
    == ["r1 leaves 9: #2 at 13", "r1 leaves 18: #3 at 22", "#2 promise_lost", "#3 promise_lost"]
}

test "a corrected order joins a trip that's now nearby" {
  var depot =
    depot_with([order(2, block: 3, due: 40, kilos: 2), order(3, block: 1, due: 40, kilos: 2)])
  expect depot.decide(minute(1)).planned.size == 2
  depot.correct(2, block: 2)
  planned = depot.decide(minute(2)).planned
  expect planned.map(describe) == ["r1 leaves 9: #2 at 13, #3 at 15"]
  expect planned[0].back_at == minute(20)
}

fn request() -> Request {
  Request { block: 1, load: load(10), ready_by: minute(4), wanted_by: minute(16), margin: 2m }
}

test "a quote or a booking counts a correction at once" {
  var depot = depot_with([heavy(2, due: 20)])
  expect depot.quote(request(), minute(2)).promised_by == minute(24)
  depot.correct(2, block: 3)
  later = Quote {
    leaves_at: minute(26),
    arrives_at: minute(30),
    will_thaw: false,
    promised_by: minute(32),
  }

  expect depot.quote(request(), minute(2)) == later
  expect depot.book(OrderId(3), request(), minute(32), minute(2)) == later
}

test "a new promise counts a correction at once" {
  var depot = depot_with([heavy(2, due: 14)])
  depot.correct(2, block: 3)
  expect depot.repromise(OrderId(2), 2m, minute(2)).promised_by == minute(19)
}

test "a booked order can be corrected before it's packed" {
  var depot = depot_with([])
  expect depot.book(OrderId(2), request(), minute(16), minute(1)).promised_by == minute(16)
  depot.correct(2, block: 3)
  expect depot.outlook() == ["r1 leaves 9: #2 at 17", "#2 promise_lost"]
}

test "a slow bag can be corrected, and stays slow" {
  var depot = depot_with([])
  depot.add_order(heavy(2, due: 20), minute(1) + 30s)
  _ = depot.decide(minute(1))
  depot.correct(2, block: 3)
  expect depot.outlook() == ["#2 slow_bag"]
  depot.bag_packed(OrderId(2), load(10), minute(3))
  expect depot.outlook(now: 3) == ["r1 leaves 9: #2 at 17"]
}

test "a correction changes nothing if it's refused, or gives the same block" {
  var depot = depot_with([heavy(2, due: 20)])
  before = copy depot
  for block in [2, 4] {
    expect depot.correct(1, u32(block)) fails :order_has_left
    expect depot.correct(9, u32(block)) fails :unknown_order
  }

  expect depot.correct(2, block: 4) fails :unknown_block
  depot.correct(2, block: 1)
  expect depot == before
  expect depot.outlook() == ["r1 leaves 9: #2 at 13"]
}

test "new travel times have to cover the new block, and not the old one" {
  var depot = depot_with([heavy(2, due: 20)])
  depot.correct(2, block: 3)
  expect depot.set_travel_times(roads_without_block_3()) fails :unknown_block
  _ = depot.decide(minute(2))
  depot.correct(2, block: 2)
  depot.set_travel_times(roads_without_block_3())
  expect depot.outlook() == ["r1 leaves 9: #2 at 13"]
}
