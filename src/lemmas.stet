// Facts about the terms in rules.stet, which the proofs use.

import ./guarantees { each_trip_has, order_has, plan_has }
import ./orders { Bag, OrderId }
import ./rules {
  are_in_sequence, can_be_ridden, carries, copies, has_each_order_once, has_each_rider_once,
  has_no_repeats, is_behind, is_planned, is_sound_shift, never_overlap, places, runs_forward,
  takes_no_negative_time, trips_of, visits,
}
import ./shifts { Shift }
import ./travel { TravelTimes }
import ./trips { RiderId, Stop, Trip }

pub proof fn trip_runs_forward(trip: Trip, times: TravelTimes) {
  require takes_no_negative_time(times), can_be_ridden(trip, times)

  claim runs_forward(trip)

  prove every at in 0..trip.stops.size { trip.leaves_at <= trip.stops[at].arrives_at }
}

proof fn trips_follow_each_other(trips: [Trip], free_at: Moment) {
  require are_in_sequence(trips, free_at), every trip in trips { trip.leaves_at <= trip.back_at }

  claim every at in 0..trips.size { free_at <= trips[at].leaves_at }
  claim every at in 0..trips.size {
    every before in 0..at { trips[before].back_at <= trips[at].leaves_at }
  }
}

pub proof fn shifts_never_overlap(
  shifts: [Shift],
  line: Map<OrderId, Bag>,
  now: Moment,
  times: TravelTimes,
) {
  require takes_no_negative_time(times), has_each_rider_once(shifts)
  require every shift in shifts { is_sound_shift(shift, line, now, times) }

  claim every shift in shifts {
    every trip in shift.trips { shift.free_at <= trip.leaves_at }
  }

  claim never_overlap(shifts.flat_map(shift => shift.trips))

  prove every shift in shifts {
    never_overlap(shift.trips) and every trip in shift.trips { shift.free_at <= trip.leaves_at }
  } by {
    prove every trip in shift.trips { trip.leaves_at <= trip.back_at } by {
      trip_runs_forward(trip, times)
    }

    trips_follow_each_other(shift.trips, shift.free_at)
  }
}

pub proof fn riders_share_out_places(trips: [Trip], one: RiderId, other: RiderId, id: OrderId) {
  claim places(trips_of(one, trips), id) <= places(trips, id)
  claim one == other
    or places(trips_of(one, trips), id) + places(trips_of(other, trips), id) <= places(trips, id)
}

pub proof fn nobody_drops_out(before: [Shift], after: [Shift]) {
  require plan_has(:no_new_miss, before, after)

  claim every id: OrderId {
    if is_planned(before, id) { is_planned(after, id) }
  }
}

pub proof fn places_add_up(shifts: [Shift], id: OrderId) {
  require every at, shift in shifts {
    places(shift.trips, id) <= 1 and every other_at, other in shifts {
      other_at == at or places(shift.trips, id) == 0 or places(other.trips, id) == 0
    }
  }

  claim places(shifts.flat_map(shift => shift.trips), id) == Int(is_planned(shifts, id))
}

// A trip that sets off no later, with the same bags, gets everywhere no later.
pub proof fn sooner_throughout(sooner: Trip, trip: Trip, times: TravelTimes) {
  require can_be_ridden(sooner, times), can_be_ridden(trip, times)
  require sooner.leaves_at <= trip.leaves_at, sooner.stops.size == trip.stops.size
  require every at in 0..trip.stops.size { sooner.stops[at].bag == trip.stops[at].bag }

  claim every at in 0..trip.stops.size { sooner.stops[at].arrives_at <= trip.stops[at].arrives_at }
  claim sooner.back_at <= trip.back_at
}

pub proof fn looking_up_repeats_nothing(stops: [Stop], line: Map<OrderId, Bag>) {
  require every id, bag in line { bag.order.id == id }

  claim every id: OrderId {
    copies(stops.filter_map(stop => line.get(stop.bag.order.id)), id)
      <= stops.count(stop => stop.bag.order.id == id)
  }
}

pub proof fn is_on_no_earlier_trip(
  shifts: [Shift],
  ahead: [Size],
  index: Int,
  slot: Int,
  id: OrderId,
) {
  require has_no_repeats(shifts), ahead.size == shifts.size
  require every at, shift in shifts { ahead[at] <= shift.trips.size }
  require 0 <= index < shifts.size, ahead[index] <= slot < shifts[index].trips.size
  require carries(shifts[index].trips[slot], id)

  claim is_behind(shifts, ahead, id)
}

pub proof fn same_plan_has_no_new_miss(shifts: [Shift]) {
  claim plan_has(:no_new_miss, shifts, shifts)
}

pub proof fn no_later_miss_is_no_new_one(before: [Trip], after: [Trip]) {
  require each_trip_has(:no_new_or_later_miss, before, after)

  claim every trip in before {
    every was in trip.stops { order_has(:no_new_miss, was, after) }
  }
}

pub proof fn an_order_has_one_stop(trips: [Trip]) {
  require has_each_order_once(trips)

  claim every trip in trips {
    every other_trip in trips {
      every stop in trip.stops {
        every other in other_trip.stops { stop.bag.order.id != other.bag.order.id or stop == other }
      }
    }
  }

  prove every slot in 0..trips.size {
    every later in slot + 1..trips.size {
      every id: OrderId {
        visits(trips[slot], id) + visits(trips[later], id) <= places(trips, id)
      }
    }
  }

  prove every slot, trip in trips {
    every stop in trip.stops {
      every later in slot + 1..trips.size { not carries(trips[later], stop.bag.order.id) }
    }
  } by {
    id = stop.bag.order.id
    prove visits(trip, id) > 0 and visits(trips[later], id) == 0
  }

  prove every trip in trips {
    every at in 0..trip.stops.size {
      every before in 0..at {
        trip.stops[before].bag.order.id != trip.stops[at].bag.order.id
      }
    }
  } by {
    id = trip.stops[at].bag.order.id
    prove visits(trip, id) <= places(trips, id)
  }
}

pub proof fn one_shift_is_replaced(shifts: [Shift], index: Int, changed: Shift) {
  require 0 <= index < shifts.size, plan_has(:no_new_miss, [shifts[index]], [changed])

  claim plan_has(:no_new_miss, shifts, shifts.with_item_at(index, changed))
}

// Some orders of the shift at `index` are given to another rider, who keeps their own trips too.
pub proof fn one_shift_is_shared_out(
  shifts: [Shift],
  index: Int,
  kept: Shift,
  other: Int,
  given: Shift,
  taker: Shift,
) {
  require 0 <= index < shifts.size, 0 <= other < shifts.size, other != index
  require plan_has(:no_new_miss, [shifts[index]], [given, kept])
  require taker.trips == given.trips + shifts[other].trips

  claim plan_has(:no_new_miss, shifts, shifts.with_item_at(index, kept).with_item_at(other, taker))
}

pub proof fn a_rider_has_their_own_trips(shifts: [Shift], own: Shift) {
  require has_each_rider_once(shifts), shifts.has(own)
  require every shift in shifts {
    every trip in shift.trips { trip.rider.id == shift.rider.id }
  }

  claim trips_of(own.rider.id, shifts.flat_map(shift => shift.trips)) == own.trips

  spec rest = shifts[..shifts.size - 1]
  spec last = shifts[shifts.size - 1]
  spec earlier = rest.flat_map(shift => shift.trips)
  prove trips_of(own.rider.id, earlier + last.trips)
    == trips_of(own.rider.id, earlier) + trips_of(own.rider.id, last.trips)
  if last != own { a_rider_has_their_own_trips(rest, own) }
}
