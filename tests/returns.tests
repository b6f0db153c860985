// What follows when a rider's return is reported twice, or is overdue.

import /bundler { Decision, Depot }
import /src/flags { Concern }
import /src/orders { Order, OrderId }
import /src/planner { Settings }
import /src/samples { describe, frozen, load, minute, order }
import /src/travel { TravelTimes }
import /src/trips { Rider, RiderId }

const the_rider = RiderId(1)

// Times count from when the rider comes on duty.
fn at(time: Duration) -> Moment { minute(0) + time }

// The rider can carry only one of these at a time.
fn heavy(id: Int, due: Duration) -> Order {
  Order { ..order(id, block: 1, due: 0, kilos: 10), promised_by: at(due) }
}

// The rider has left with order 1, and is due back at minute 9. The other orders are due to be
// packed at minute 1, and that's when the last decision was.
fn depot_with(orders: [Order], are_packed: Bool = true) -> Depot {
  times = TravelTimes { rides: [[0m, 4m], [4m, 0m]], handover: 1m }
  var depot = Depot.new(Settings { max_wait: 2m, max_detour: 3m }, times)
  depot.add_rider(Rider { id: the_rider, capacity: load(12, 45) }, at(0m))
  depot.add_order(heavy(1, due: 30m), at(0m))
  depot.bag_packed(OrderId(1), load(10), at(0m))
  expect depot.decide(at(0m)).leaving.map(describe) == ["r1 leaves 0: #1 at 4"]

  for contents in orders {
    depot.add_order(contents, at(1m))
    if are_packed { depot.bag_packed(contents.id, contents.load, at(1m)) }
  }

  expect depot.decide(at(1m)).leaving == []
  depot
}

// The rider was back at minute 9, and has left again with order 2. Order 3 waits.
fn depot_after_second_departure(left_at: Duration) -> Depot {
  var depot = depot_with([heavy(2, due: 30m), heavy(3, due: 30m)])
  depot.rider_returned(the_rider, at(9m))
  expect departures(depot.decide(at(left_at))) == [(2, at(left_at))]
  depot
}

fn departures(decision: Decision) -> List<(Int, Moment)> {
  decision.leaving.map(trip => (Int(trip.stops[0].bag.order.id), trip.leaves_at))
}

fn planned_departures(decision: Decision) -> List<(Int, Moment)> {
  decision.planned.map(trip => (Int(trip.stops[0].bag.order.id), trip.leaves_at))
}

test "a return that's repeated doesn't send off a rider who has left again" {
  left_at = each(9m, 9m + 1s)
  var depot = depot_after_second_departure(left_at)
  expect depot.rider_returned(the_rider, at(9m)) fails :stale_report
  decision = depot.decide(at(9m + 5s))
  expect departures(decision) == []
  expect planned_departures(decision) == [(3, at(left_at + 9m))]

  depot.rider_returned(the_rider, at(left_at + 9m))
  expect departures(depot.decide(at(left_at + 9m))) == [(3, at(left_at + 9m))]
}

test "an estimate from a rider's last trip doesn't change the plan" {
  var depot = depot_after_second_departure(left_at: 9m)
  expect depot.rider_expected(the_rider, at(each(8m, 9m))) fails :stale_report
  expect planned_departures(depot.decide(at(10m))) == [(3, at(18m))]
}

test "a repeat with a time after the departure is taken for a real return" {
  var depot = depot_after_second_departure(left_at: 9m + 1s)
  depot.rider_returned(the_rider, at(9m + 1s + each(1us, 1s)))
  expect departures(depot.decide(at(9m + 5s))) == [(3, at(9m + 5s))]
}

test "an old report on a rider who's at the depot or off duty is refused for that reason" {
  var depot = depot_with([])
  depot.rider_returned(the_rider, at(9m))
  expect depot.rider_returned(the_rider, at(0m)) fails :rider_not_away
  expect depot.rider_expected(the_rider, at(0m)) fails :rider_not_away
  depot.remove_rider(the_rider)
  expect depot.rider_returned(the_rider, at(0m)) fails :unknown_rider
  expect depot.rider_expected(the_rider, at(0m)) fails :unknown_rider
}

fn concerns(decision: Decision) -> List<Concern> { decision.flags.map(flag => flag.concern) }

test "a promise is only at risk while an overdue rider could keep it by coming back now" {
  var depot = depot_with([heavy(2, due: 14m + 30s)])
  overdue = depot.decide(at(10m))
  expect overdue.planned.map(describe) == ["r1 leaves 11: #2 at 15"]
  expect concerns(overdue) == [:promise_at_risk]

  depot.rider_returned(the_rider, at(10m + 10s))
  back = depot.decide(at(10m + 10s))
  expect back.leaving.map(trip => trip.stops[0].arrives_at) == [at(14m + 10s)]
  expect concerns(back) == []
}

test "a promise is lost once it's too late for an overdue rider to leave" {
  var depot = depot_with([heavy(2, due: 14m + 30s)])
  expect concerns(depot.decide(at(10m + 30s))) == [:promise_at_risk]
  expect concerns(depot.decide(at(10m + 31s))) == [:promise_lost]
}

test "a promise is lost if the rider's latest estimate is too late for it" {
  var depot = depot_with([heavy(2, due: 14m + 30s)])
  depot.rider_expected(the_rider, at(12m))
  decision = depot.decide(at(10m))
  expect decision.planned.map(describe) == ["r1 leaves 12: #2 at 16"]
  expect concerns(decision) == [:promise_lost]
}

test "a slow bag's promise isn't lost while an overdue rider could keep it" {
  var depot = depot_with([heavy(2, due: 14m + 30s)], are_packed: false)
  expect concerns(depot.decide(at(10m))) == [:slow_bag]
  expect concerns(depot.decide(at(10m + 31s))) == [:slow_bag, :promise_lost]
}

test "thawing still goes by the guess that an overdue rider needs as long again" {
  kulfi = heavy(2, due: 14m + 30s)
  var packed = depot_with([frozen(kulfi, 13m + 30s)])
  expect concerns(packed.decide(at(10m))) == [:promise_at_risk, :will_thaw]

  var slow = depot_with([frozen(kulfi, 4m + 30s)], are_packed: false)
  expect concerns(slow.decide(at(9m + 30s))) == [:slow_bag]
  expect concerns(slow.decide(at(10m))) == [:slow_bag, :will_thaw]
}
