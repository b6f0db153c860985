// What becomes of a plan when a bag or a rider is delayed.

import /bundler { Decision, Depot }
import /src/orders { Order, OrderId }
import /src/planner { Settings }
import /src/samples { frozen, load, minute }
import /src/travel { Block, TravelTimes }
import /src/trips { Rider, RiderId, Trip }

// Times count from when the riders come on duty.
fn at(time: Duration) -> Moment { minute(0) + time }

// Blocks 1 and 2 are each 4 minutes from the depot, and a minute apart.
fn depot_with(riders: Int) -> Depot {
  times = TravelTimes { rides: [[0m, 4m, 4m], [4m, 0m, 1m], [4m, 1m, 0m]], handover: 1m }
  var depot = Depot.new(Settings { max_wait: 2m, max_detour: 3m }, times)
  for id in 1..=riders {
    depot.add_rider(Rider { id: RiderId(id), capacity: load(12, 45) }, at(0m))
  }

  depot
}

fn order(id: Int, block: Block, due: Duration) -> Order {
  Order { id: OrderId(id), block, load: load(1), promised_by: at(due) }
}

fn add_packed(edit depot: Depot, contents: Order, now: Duration) {
  depot.add_order(contents, at(now))
  depot.bag_packed(contents.id, contents.load, at(now))
}

fn clock(time: Moment) -> Text {
  seconds = (time - at(0m)).seconds()
  "{seconds / 60}:{(seconds % 60).zero_pad(2)}"
}

fn describe(trip: Trip) -> Text {
  stops = trip.stops.map(stop => "#{Int(stop.bag.order.id)} at {clock(stop.arrives_at)}")
  "r{Int(trip.rider.id)} leaves {clock(trip.leaves_at)}: {stops.join(", ")}"
}

fn flags(decision: Decision) -> List<Text> {
  decision.flags.map(flag => "#{Int(flag.order)} {flag.concern.name}")
}

test "a bag that's five seconds behind its estimate keeps its promise" {
  var depot = depot_with(riders: 1)
  depot.add_order(order(1, block: 1, due: 6m), at(1m))
  expect depot.decide(at(0m)).planned.map(describe) == ["r1 leaves 1:00: #1 at 5:00"]
  depot.add_order(order(2, block: 2, due: 6m + 40s), at(1m))
  depot.bag_expected(OrderId(1), at(1m + 5s))
  decision = depot.decide(at(10s))
  expect decision.planned.map(describe) == ["r1 leaves 1:05: #1 at 5:05, #2 at 7:05"]
  expect flags(decision) == ["#2 promise_at_risk"]
}

// Both riders are due back at 9:00. Rider 1 is then to take order 3, and rider 2 order 4.
fn depot_with_riders_away(fourth: Order = order(4, block: 2, due: 14m)) -> Depot {
  var depot = depot_with(riders: 2)
  for id in 1..=2 {
    add_packed(edit depot, order(id, block: 1, due: 15m), 0m)
    expect depot.decide(at(0m)).leaving.map(describe) == ["r{id} leaves 0:00: #{id} at 4:00"]
  }

  add_packed(edit depot, order(3, block: 1, due: 13m + 30s), 1m)
  add_packed(edit depot, fourth, 1m)
  expect depot.decide(at(1m)).planned.map(describe)
    == ["r1 leaves 9:00: #3 at 13:00", "r2 leaves 9:00: #4 at 13:00"]
  depot
}

test "another rider's delay doesn't make an order late, or thaw it" {
  var depot = depot_with_riders_away(
    each(order(4, block: 2, due: 14m), frozen(order(4, block: 2, due: 30m), 13m))
  )
  depot.rider_expected(RiderId(1), at(12m))
  decision = depot.decide(at(2m))
  expect decision.planned.map(describe) == ["r2 leaves 9:00: #4 at 13:00, #3 at 15:00"]
  expect flags(decision) == ["#3 promise_at_risk"]
}

test "a removed rider's order goes behind one that it would make late" {
  var depot = depot_with_riders_away()
  depot.remove_rider(RiderId(1))
  decision = depot.decide(at(2m))
  expect decision.planned.map(describe) == ["r2 leaves 9:00: #4 at 13:00, #3 at 15:00"]
  expect flags(decision) == ["#3 promise_at_risk"]
}

test "a delayed rider's order doesn't go in front of an earlier one" {
  var depot = depot_with_riders_away()
  depot.rider_expected(RiderId(2), at(12m))
  decision = depot.decide(at(2m))
  expect decision.planned.map(describe) == ["r1 leaves 9:00: #3 at 13:00, #4 at 15:00"]
  expect flags(decision) == ["#4 promise_at_risk"]
}

test "a bag loses its place if its delay passes the longest wait" {
  var depot = depot_with(riders: 1)
  add_packed(edit depot, order(1, block: 1, due: 6m), 0m)
  depot.add_order(order(2, block: 2, due: 15m), at(1m))
  expect depot.decide(at(0m)).planned.map(describe) == ["r1 leaves 1:00: #1 at 5:00, #2 at 7:00"]
  depot.bag_expected(OrderId(2), at(2m + 30s))
  decision = depot.decide(at(10s))
  expect decision.leaving.map(describe) == ["r1 leaves 0:10: #1 at 4:10"]
  expect decision.planned.map(describe) == ["r1 leaves 9:10: #2 at 13:10"]
  expect flags(decision) == []
}
