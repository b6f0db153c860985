// The terms for what one decision owes the next. Like those in rules.stet, they call none of the
// code, and a Planner only stands for what's been reported.

part proofs/carryover

import ./guarantees { flat_plan_has, trip_has }
import ./lemmas
import ./orders { Bag, OrderId }
import ./planner { Planner }
import ./rules {
  are_within_limits, carries, copies, free_for, has_thawed_at, is_expected, is_late_at, is_overdue,
  is_prompt, is_same_rider, is_sound_shift, is_timetable, places, ride, takes_no_negative_time,
  trips_of, visits,
}
import ./shifts { Shift }
import ./travel { Block, TravelTimes }
import ./trips { Stop, Trip }

// The orders that lose their place, in the order that they're taken off.
pub spec data Losses { ids: List<OrderId> }

// These shifts are the last plan, brought up to date.
pub spec fn is_carried_over(shifts: [Shift], last: [Trip], facts: Planner) -> Bool {
  every shift in shifts {
    is_retiming(shift, last, facts)
      and passes_on_no_delay(shift, last, facts.now)
      and passes_on_no_correction(shift, last, facts)
  }
}

// The shift has its rider's trips from the last plan, with the same stops in the same order. A bag
// is only missing if it's overdue, or had to come off what was left.
pub spec fn is_retiming(shift: Shift, last: [Trip], facts: Planner) -> Bool {
  opaque
  any losses: Losses {
    routes = routes_of(trips_of(shift.rider.id, last), facts)
    are_excused(losses.ids, routes, shift, last, facts)
      and is_timetable(shift, without(routes, losses.ids), facts.line, facts.now, facts.times)
  }
}

// Returns the trips' bags as they are now, apart from those that are overdue.
pub spec fn routes_of(trips: [Trip], facts: Planner) -> [List<Bag>] {
  trips.map(
    trip => trip.stops
      .filter_map(stop => facts.line.get(stop.bag.order.id))
      .filter(bag => not is_overdue(bag, facts.now))
  )
}

pub spec fn without(routes: [List<Bag>], ids: [OrderId]) -> [List<Bag>] {
  routes.map(bags => bags.filter(bag => not ids.has(bag.order.id)))
}

pub spec fn are_excused(
  ids: [OrderId],
  routes: [List<Bag>],
  rider: Shift,
  last: [Trip],
  facts: Planner,
) -> Bool {
  every at, id in ids {
    may_come_off(id, without(routes, ids[..at]), rider, last, facts)
  }
}

// The order's trip is too much for the rider, or can't wait for its bag, or go to its new block.
pub spec fn may_come_off(
  id: OrderId,
  routes: [List<Bag>],
  rider: Shift,
  last: [Trip],
  facts: Planner,
) -> Bool {
  opaque
  is_overloaded = any bags in routes {
    not are_within_limits(bags, rider.rider) and any bag in bags { bag.order.id == id }
  }

  is_overloaded or any timed: Shift {
    is_same_rider(rider, timed)
      and is_timetable(timed, routes, facts.line, facts.now, facts.times)
      and (cannot_wait_for(id, timed, last, facts) or cannot_reroute(id, timed, last, facts))
  }
}

// The bag is later than the last plan expected. Either that takes its trip past the longest wait,
// or an order on that trip or a later one is newly late or thawed.
pub spec fn cannot_wait_for(id: OrderId, shift: Shift, last: [Trip], facts: Planner) -> Bool {
  any slot, trip in shift.trips {
    any stop in trip.stops {
      stop.bag.order.id == id
        and is_delayed(stop.bag, last)
        and (is_newly_long_wait(stop.bag, trip, free_for(shift, slot), last, facts)
          or is_any_let_down(shift.trips, slot, last))
    }
  }
}

// The order has a new block since the last plan, and one that's delivered after it suffers.
pub spec fn cannot_reroute(id: OrderId, shift: Shift, last: [Trip], facts: Planner) -> Bool {
  any slot, trip in shift.trips {
    any at, stop in trip.stops {
      is_corrected_before(id, shift, slot, at, last) and outranks(stop, id, last, facts)
    }
  }
}

// The order has a new block, and comes before the stop at `at` of the trip at `slot`.
pub spec fn is_corrected_before(
  id: OrderId,
  shift: Shift,
  slot: Int,
  at: Int,
  last: [Trip],
) -> Bool {
  any own_slot, trip in shift.trips {
    any own_at, stop in trip.stops {
      stop.bag.order.id == id
        and stop.bag.order.block != as_planned(stop.bag, last).order.block
        and (own_slot < slot or (own_slot == slot and own_at < at))
    }
  }
}

// The stop's order is late or thawed, and either that's new or it's ahead of the other in line.
pub spec fn outranks(stop: Stop, other: OrderId, last: [Trip], facts: Planner) -> Bool {
  is_ahead = facts.line.position(stop.bag.order.id) is some(first)
    and facts.line.position(other) is some(second)
    and first < second
  is_newly_late(stop, last)
    or is_newly_thawed(stop, last)
    or (is_ahead
      and (is_late_at(stop.bag, stop.arrives_at) or has_thawed_at(stop.bag, stop.arrives_at)))
}

// Returns the bag as the last plan had it.
pub spec fn as_planned(bag: Bag, last: [Trip]) -> Bag {
  trip = last.first_where(trip => carries(trip, bag.order.id)) else return bag
  trip.stops.first_where(was => was.bag.order.id == bag.order.id)?.bag else bag
}

pub spec fn is_delayed(bag: Bag, last: [Trip]) -> Bool {
  any trip in last {
    any was in trip.stops {
      was.bag.order.id == bag.order.id and was.bag.ready_at < bag.ready_at
    }
  }
}

// The wait for the bag is too long, and wouldn't be if it came when the last plan expected.
pub spec fn is_newly_long_wait(
  awaited: Bag,
  trip: Trip,
  free_at: Moment,
  last: [Trip],
  facts: Planner,
) -> Bool {
  is_long_wait(awaited, trip, free_at, facts) and any earlier in last {
    any was in earlier.stops {
      was.bag.order.id == awaited.order.id and not is_long_wait(was.bag, trip, free_at, facts)
    }
  }
}

spec fn is_long_wait(awaited: Bag, trip: Trip, free_at: Moment, facts: Planner) -> Bool {
  any stop in trip.stops {
    awaited.ready_at - max(stop.bag.ready_at, free_at) > facts.settings.max_wait
  }
}

pub spec fn is_any_let_down(trips: [Trip], from: Int, last: [Trip]) -> Bool {
  any slot, trip in trips {
    slot >= from
      and any stop in trip.stops { is_newly_late(stop, last) or is_newly_thawed(stop, last) }
  }
}

// No order is let down that would have been fine if no bag but its own had been delayed.
pub spec fn passes_on_no_delay(shift: Shift, last: [Trip], now: Moment) -> Bool {
  opaque
  every departures: List<Moment> {
    if are_possible_without_delays(departures, shift, last, now) {
      every slot, trip in shift.trips {
        every stop in trip.stops { is_no_worse_leaving_at(stop, trip, departures[slot], last) }
      }
    }
  }
}

// If the order is newly late or thawed, it would be even if its trip could leave at `departure`.
pub spec fn is_no_worse_leaving_at(
  stop: Stop,
  trip: Trip,
  departure: Moment,
  last: [Trip],
) -> Bool {
  is_no_worse_at(stop, max(departure, stop.bag.ready_at) + (stop.arrives_at - trip.leaves_at), last)
}

// If the order is newly late or thawed, it would be even if it arrived at `possible`.
pub spec fn is_no_worse_at(stop: Stop, possible: Moment, last: [Trip]) -> Bool {
  (is_late_at(stop.bag, possible) or not is_newly_late(stop, last))
    and (has_thawed_at(stop.bag, possible) or not is_newly_thawed(stop, last))
}

// The trips could leave at these times, if no bag were later than the last plan expected.
pub spec fn are_possible_without_delays(
  departures: [Moment],
  shift: Shift,
  last: [Trip],
  now: Moment,
) -> Bool {
  trips = shift.trips
  departures.size == trips.size and every slot, leaves_at in departures {
    free_at = if slot == 0 {
      max(shift.free_at, now)
    } else {
      departures[slot - 1] + (trips[slot - 1].back_at - trips[slot - 1].leaves_at)
    }

    leaves_at >= free_at and every stop in trips[slot].stops {
      stop.bag.ready_at <= leaves_at or was_expected_by(leaves_at, stop.bag, last)
    }
  }
}

pub spec fn was_expected_by(time: Moment, bag: Bag, last: [Trip]) -> Bool {
  any trip in last {
    any was in trip.stops {
      was.bag.order.id == bag.order.id and was.bag.ready_at <= time
    }
  }
}

// No order is let down that would have been fine if no other had been corrected or delayed.
pub spec fn passes_on_no_correction(shift: Shift, last: [Trip], facts: Planner) -> Bool {
  opaque
  every slot, trip in shift.trips {
    every at, stop in trip.stops {
      is_no_worse_at(stop, undisturbed_arrival(shift, slot, at, last, facts), last)
    }
  }
}

// Returns when this stop would be reached, if no other order had been corrected or delayed.
pub spec fn undisturbed_arrival(
  shift: Shift,
  slot: Int,
  at: Int,
  last: [Trip],
  facts: Planner,
) -> Moment {
  trip = shift.trips.get(slot) else return facts.now
  bag = trip.stops.get(at)?.bag else return facts.now
  max(undisturbed_departure(shift, slot, last, facts), bag.ready_at)
    + time_to(bag.order.block, old_blocks(trip.stops[..at], last), facts.times)
}

// Returns when the trip at `slot` would leave, if no order had been corrected or delayed.
pub spec fn undisturbed_departure(shift: Shift, slot: Int, last: [Trip], facts: Planner) -> Moment {
  decreases slot

  trip = shift.trips.get(slot) else return facts.now
  free_at = if shift.trips.get(slot - 1) is some(before) {
    undisturbed_departure(shift, slot - 1, last, facts)
      + old_length(before.stops, last, facts.times)
  } else {
    max(shift.free_at, facts.now)
  }

  ready = trip.stops.map(stop => min(stop.bag.ready_at, as_planned(stop.bag, last).ready_at))
  max(free_at, ready.max() else free_at)
}

pub spec fn old_length(stops: [Stop], last: [Trip], times: TravelTimes) -> Duration {
  blocks = old_blocks(stops, last)
  if blocks.is_empty() { 0s } else { time_to(0, blocks, times) }
}

// Returns the blocks that the last plan had for these orders.
pub spec fn old_blocks(stops: [Stop], last: [Trip]) -> [Block] {
  stops.map(stop => as_planned(stop.bag, last).order.block)
}

// Returns how long it takes from the depot to `end`, with a handover at each of these blocks.
pub spec fn time_to(end: Block, by_way_of: [Block], times: TravelTimes) -> Duration {
  claim if takes_no_negative_time(times) { result >= 0s }

  from = by_way_of.last() else return ride(times, 0, end)
  time_to(from, by_way_of[..by_way_of.size - 1], times) + times.handover + ride(times, from, end)
}

pub spec fn is_newly_late(stop: Stop, last: [Trip]) -> Bool {
  is_late_at(stop.bag, stop.arrives_at) and any trip in last {
    any was in trip.stops {
      was.bag.order.id == stop.bag.order.id and not is_late_at(was.bag, was.arrives_at)
    }
  }
}

pub spec fn is_newly_thawed(stop: Stop, last: [Trip]) -> Bool {
  has_thawed_at(stop.bag, stop.arrives_at) and any trip in last {
    any was in trip.stops {
      was.bag.order.id == stop.bag.order.id and not has_thawed_at(was.bag, was.arrives_at)
    }
  }
}
