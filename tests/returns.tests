// What follows when a rider's return is reported twice, or is overdue.

import ./depots { busy_depot, depot_with_riders_away, the_rider }
import /bundler { Decision, Depot }
import /src/flags { Concern }
import /src/orders { Order }
import /src/samples { describe, due_later, frozen, heavy, minute }

// The rider was back at minute 9, and has left again with order 2. Order 3 waits.
fn depot_after_second_departure(left_at: Moment) -> Depot {
  var depot = busy_depot([heavy(2, due: 30), heavy(3, due: 30)])
  depot.rider_returned(the_rider, minute(9))
  expect departures(depot.decide(left_at)) == [(2, left_at)]
  depot
}

fn departures(decision: Decision) -> List<(Int, Moment)> {
  decision.leaving.map(trip => (Int(trip.stops[0].bag.order.id), trip.leaves_at))
}

fn planned_departures(decision: Decision) -> List<(Int, Moment)> {
  decision.planned.map(trip => (Int(trip.stops[0].bag.order.id), trip.leaves_at))
}

test "a return that's repeated doesn't send off a rider who has left again" {
  left_at = minute(9) + each(0s, 1s)
  var depot = depot_after_second_departure(left_at)
  expect depot.rider_returned(the_rider, minute(9)) fails :stale_report
  decision = depot.decide(minute(9) + 5s)
  expect departures(decision) == []
  expect planned_departures(decision) == [(3, left_at + 9m)]

  depot.rider_returned(the_rider, left_at + 9m)
  expect departures(depot.decide(left_at + 9m)) == [(3, left_at + 9m)]
}

test "an estimate from a rider's last trip doesn't change the plan" {
  var depot = depot_after_second_departure(left_at: minute(9))
  expect depot.rider_expected(the_rider, minute(each(8, 9))) fails :stale_report
  expect planned_departures(depot.decide(minute(10))) == [(3, minute(18))]
}

test "a repeat with a time after the departure is taken for a real return" {
  var depot = depot_after_second_departure(left_at: minute(9) + 1s)
  depot.rider_returned(the_rider, minute(9) + 1s + each(1us, 1s))
  expect departures(depot.decide(minute(9) + 5s)) == [(3, minute(9) + 5s)]
}

test "an old report on a rider who's at the depot or off duty is refused for that reason" {
  var depot = busy_depot([])
  depot.rider_returned(the_rider, minute(9))
  expect depot.rider_returned(the_rider, minute(0)) fails :rider_not_away
  expect depot.rider_expected(the_rider, minute(0)) fails :rider_not_away
  depot.remove_rider(the_rider)
  expect depot.rider_returned(the_rider, minute(0)) fails :unknown_rider
  expect depot.rider_expected(the_rider, minute(0)) fails :unknown_rider
}

fn concerns(decision: Decision) -> List<Concern> { decision.flags.map(flag => flag.concern) }

// It's on time if the rider leaves with it by 30 seconds past minute 10.
fn tight() -> Order { due_later(heavy(2, due: 14), 30s) }

// The bag was to be packed at minute 1, and that's when the last decision was.
fn depot_with_a_slow_bag(contents: Order) -> Depot {
  var depot = depot_with_riders_away()
  depot.add_order(contents, minute(1))
  expect depot.decide(minute(1)).leaving == []
  depot
}

test "a promise is only at risk while an overdue rider could keep it by coming back now" {
  var depot = busy_depot([tight()])
  overdue = depot.decide(minute(10))
  expect overdue.planned.map(describe) == ["r1 leaves 11: #2 at 15"]
  expect concerns(overdue) == [:promise_at_risk]

  depot.rider_returned(the_rider, minute(10) + 10s)
  back = depot.decide(minute(10) + 10s)
  expect back.leaving.map(trip => trip.stops[0].arrives_at) == [minute(14) + 10s]
  expect concerns(back) == []
}

test "a promise is lost once it's too late for an overdue rider to leave" {
  var depot = busy_depot([tight()])
  expect concerns(depot.decide(minute(10) + 30s)) == [:promise_at_risk]
  expect concerns(depot.decide(minute(10) + 31s)) == [:promise_lost]
}

test "a promise is lost if the rider's latest estimate is too late for it" {
  var depot = busy_depot([tight()])
  depot.rider_expected(the_rider, minute(12))
  decision = depot.decide(minute(10))
  expect decision.planned.map(describe) == ["r1 leaves 12: #2 at 16"]
  expect concerns(decision) == [:promise_lost]
}

test "a slow bag's promise isn't lost while an overdue rider could keep it" {
  var depot = depot_with_a_slow_bag(tight())
  expect concerns(depot.decide(minute(10))) == [:slow_bag]
  expect concerns(depot.decide(minute(10) + 31s)) == [:slow_bag, :promise_lost]
}

test "thawing still goes by the guess that an overdue rider needs as long again" {
  var packed = busy_depot([frozen(tight(), 13m + 30s)])
  expect concerns(packed.decide(minute(10))) == [:promise_at_risk, :will_thaw]

  var slow = depot_with_a_slow_bag(frozen(tight(), 4m + 30s))
  expect concerns(slow.decide(minute(9) + 30s)) == [:slow_bag]
  expect concerns(slow.decide(minute(10))) == [:slow_bag, :will_thaw]
}
