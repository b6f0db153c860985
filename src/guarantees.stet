// The terms for what a change to a plan guarantees its orders. Like those in rules.stet, they call
// none of the code.
//
// An order has a miss if it's late, and another if it has thawed. There are two guarantees about
// misses, and the functions below only differ in how much of a plan they compare.

import ./orders { OrderId }
import ./rules { has_thawed_at, is_late_at }
import ./shifts { Shift }
import ./trips { Stop, Trip }

pub spec type Guarantee =
  // An order that was on time stays on time, and one that was frozen stays frozen.
  | no_new_miss
  // The same, and one that was late or thawed isn't delayed at all.
  | no_new_or_later_miss

pub spec fn stop_has(guarantee: Guarantee, before: Stop, after: Stop) -> Bool {
  bag = before.bag
  is_on_time = after.arrives_at <= bag.order.promised_by
  after.bag == bag and match guarantee {
    :no_new_miss => (is_on_time or before.arrives_at > bag.order.promised_by)
      and (is_frozen(after) or not is_frozen(before))
    :no_new_or_later_miss =>
      after.arrives_at <= before.arrives_at or (is_on_time and is_frozen(after))
  }
}

// This also holds of an order with no frozen goods.
spec fn is_frozen(stop: Stop) -> Bool {
  if stop.bag.order.stays_frozen_for is some(time) { stop.arrives_at - stop.bag.ready_at <= time }
}

// The stop's order may be on any of the trips.
pub spec fn order_has(guarantee: Guarantee, before: Stop, after: [Trip]) -> Bool {
  any trip in after {
    any stop in trip.stops { stop_has(guarantee, before, stop) }
  }
}

// Every order of the first trip is on the second.
pub spec fn trip_has(guarantee: Guarantee, before: Trip, after: Trip) -> Bool {
  every was in before.stops {
    any stop in after.stops { stop_has(guarantee, was, stop) }
  }
}

// The orders that shared a trip still do.
pub spec fn each_trip_has(guarantee: Guarantee, before: [Trip], after: [Trip]) -> Bool {
  every was in before {
    any trip in after { trip_has(guarantee, was, trip) }
  }
}

// An order may have moved to any other trip.
pub spec fn trips_have(
  guarantee: Guarantee,
  before: [Trip],
  after: [Trip],
  apart_from: OrderId?,
) -> Bool {
  every trip in before {
    every was in trip.stops {
      apart_from == was.bag.order.id or order_has(guarantee, was, after)
    }
  }
}

// An order may have moved to any other rider.
pub spec fn plan_has(guarantee: Guarantee, before: [Shift], after: [Shift]) -> Bool {
  opaque
  every earlier in before {
    every trip in earlier.trips {
      every was in trip.stops {
        any shift in after { order_has(guarantee, was, shift.trips) }
      }
    }
  }
}

// The same, where the later plan is one list of every rider's trips.
pub spec fn flat_plan_has(
  guarantee: Guarantee,
  before: [Shift],
  after: [Trip],
  apart_from: OrderId?,
) -> Bool {
  every shift in before { trips_have(guarantee, shift.trips, after, apart_from) }
}

proof fn no_new_miss_adds_up(first: [Shift], second: [Shift], third: [Shift]) {
  about plan_has(:no_new_miss, first, second), plan_has(:no_new_miss, second, third)
  claim if plan_has(:no_new_miss, first, second) and plan_has(:no_new_miss, second, third) {
    plan_has(:no_new_miss, first, third)
  }
}

// Some order is late or thawed in the second shifts, and wasn't in the first. That's more than the
// lack of `no_new_miss`, which an order with no place in the second would cause too.
pub spec fn shows_new_miss(before: [Shift], after: [Shift]) -> Bool {
  any earlier in before {
    any trip in earlier.trips {
      any was in trip.stops { is_newly_missed_in(after, was) }
    }
  }
}

spec fn is_newly_missed_in(shifts: [Shift], was: Stop) -> Bool {
  any shift in shifts {
    any trip in shift.trips {
      any stop in trip.stops { stop.bag == was.bag and is_new_miss(was, stop) }
    }
  }
}

pub spec fn is_new_miss(was: Stop, stop: Stop) -> Bool {
  (is_late_at(stop.bag, stop.arrives_at) and not is_late_at(was.bag, was.arrives_at))
    or (has_thawed_at(stop.bag, stop.arrives_at) and not has_thawed_at(was.bag, was.arrives_at))
}
