// The terms that the claims use. They're written apart from the code and call none of it, so that
// one slip can't change both.

import ./orders { Bag, OrderId }
import ./shifts { Shift }
import ./travel { Block, TravelTimes }
import ./trips { Stop, Trip }

pub spec fn is_within_limits(trip: Trip) -> Bool {
  trip.stops.sum(stop => stop.bag.order.load.grams) <= trip.rider.capacity.grams
    and trip.stops.sum(stop => stop.bag.order.load.milliliters) <= trip.rider.capacity.milliliters
}

// Each door is reached at normal riding speed, after a full handover at the one before.
pub spec fn is_at_normal_speed(leaves_at: Moment, stops: [Stop], times: TravelTimes) -> Bool {
  every at, stop in stops {
    stop.arrives_at
      == if at == 0 {
        leaves_at + ride(times, 0, stop.bag.order.block)
      } else {
        stops[at - 1].arrives_at
          + times.handover
          + ride(times, stops[at - 1].bag.order.block, stop.bag.order.block)
      }
  }
}

spec fn ride(times: TravelTimes, from: Block, to: Block) -> Duration {
  times.rides.get(from)?.get(to) else 0s
}

// The order arrives no later than it would have, or else it's still on time and frozen.
pub spec fn is_unharmed(before: Stop, after: Stop) -> Bool {
  bag = before.bag
  thaws = bag.order.stays_frozen_for is some(time) and after.arrives_at - bag.ready_at > time
  is_on_time = after.arrives_at <= bag.order.promised_by and not thaws
  after.bag == bag and (after.arrives_at <= before.arrives_at or is_on_time)
}

// Every order of the first trip is on the second, unharmed.
pub spec fn harms_nobody(before: Trip, after: Trip) -> Bool {
  every was in before.stops {
    any stop in after.stops { is_unharmed(was, stop) }
  }
}

pub spec fn harms_no_trip(before: [Trip], after: [Trip]) -> Bool {
  every was in before {
    any trip in after { harms_nobody(was, trip) }
  }
}

// The order is on time if it was before, and frozen if it was before.
pub spec fn is_as_good(before: Stop, after: Stop) -> Bool {
  bag = before.bag
  after.bag == bag
    and (before.arrives_at > bag.order.promised_by or after.arrives_at <= bag.order.promised_by)
    and if bag.order.stays_frozen_for is some(time) {
      before.arrives_at - bag.ready_at > time or after.arrives_at - bag.ready_at <= time
    }
}

pub spec fn honors(trips: [Trip], was: Stop) -> Bool {
  any trip in trips {
    any stop in trip.stops { is_as_good(was, stop) }
  }
}

// Every order of the first shifts has as good a place in the second, with any rider.
pub spec fn lets_nobody_down(before: [Shift], after: [Shift]) -> Bool {
  every earlier in before {
    every trip in earlier.trips {
      every was in trip.stops {
        any shift in after { honors(shift.trips, was) }
      }
    }
  }
}

// The trip fits its rider and is timed right, and its bags are as they were last reported.
pub spec fn is_sound(trip: Trip, line: Map<OrderId, Bag>, times: TravelTimes) -> Bool {
  is_within_limits(trip)
    and is_at_normal_speed(trip.leaves_at, trip.stops, times)
    and every stop in trip.stops { line.get(stop.bag.order.id) == stop.bag }
}

pub spec fn is_as_reported(bags: [Bag], line: Map<OrderId, Bag>) -> Bool {
  every bag in bags { line.get(bag.order.id) == bag }
}

pub spec fn is_sound_shift(shift: Shift, line: Map<OrderId, Bag>, times: TravelTimes) -> Bool {
  every trip in shift.trips { trip.rider == shift.rider and is_sound(trip, line, times) }
}

pub spec fn carries(trip: Trip, id: OrderId) -> Bool {
  any stop in trip.stops { stop.bag.order.id == id }
}

pub spec fn is_packed(trip: Trip) -> Bool {
  every stop in trip.stops { stop.bag.is_packed }
}
