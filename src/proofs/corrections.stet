// Why the corrections that the code looks at are the ones that carryover.stet speaks of.

part of retiming

spec fn LastPlan.extra_to(self, trip: Trip, at: Int, times: TravelTimes) -> Duration {
  stop = trip.stops.get(at)
    else return trip.back_at - trip.leaves_at - old_length(trip.stops, @trips, times)
  stop.arrives_at
    - trip.leaves_at
    - time_to(stop.bag.order.block, old_blocks(trip.stops[..at], @trips), times)
}

// A rider who has been to these blocks sets off from here, this long after leaving.
spec fn is_setting_off(from: Block, after: Duration, blocks: [Block], times: TravelTimes) -> Bool {
  if blocks.last() is some(block) {
    from == block and after == time_to(block, blocks[..blocks.size - 1], times) + times.handover
  } else {
    from == 0 and after == 0s
  }
}

proof fn one_more_old_block(last: LastPlan, stops: [Stop], at: Int) {
  require 0 <= at < stops.size

  claim old_blocks(stops[..at + 1], last.trips)
    == old_blocks(stops[..at], last.trips) + [as_planned(stops[at].bag, last.trips).order.block]
}

proof fn only_corrections_add_riding(last: LastPlan, trip: Trip, times: TravelTimes) {
  require takes_no_negative_time(times), can_be_ridden(trip, times)

  claim last.extra_to(trip, 0, times) <= 0s
  claim every at, stop in trip.stops {
    if stop.bag.order.block == as_planned(stop.bag, last.trips).order.block {
      last.extra_to(trip, at, times) > 0s or last.extra_to(trip, at + 1, times) <= 0s
    }
  }
}

spec fn LastPlan.undisturbed_return(self, shift: Shift, slot: Int, facts: Planner) -> Moment {
  before = shift.trips.get(slot - 1) else return max(shift.free_at, facts.now)
  undisturbed_departure(shift, slot - 1, @trips, facts)
    + old_length(before.stops, @trips, facts.times)
}

proof fn leaves_undisturbed(
  last: LastPlan,
  shift: Shift,
  slot: Int,
  leaves_at: Moment,
  facts: Planner,
) {
  require 0 <= slot < shift.trips.size

  spec stops = shift.trips[slot].stops
  spec free_at = last.undisturbed_return(shift, slot, facts)

  require free_at <= leaves_at, every stop in stops { last.undelayed_at(stop.bag) <= leaves_at }
  require leaves_at == free_at or any stop in stops { last.undelayed_at(stop.bag) == leaves_at }

  claim leaves_at == undisturbed_departure(shift, slot, last.trips, facts)

  prove every stop in stops {
    last.undelayed_at(stop.bag) == min(stop.bag.ready_at, as_planned(stop.bag, last.trips).ready_at)
  }
}

// With no delay but its own, none of the trip's first `count` orders is let down by a correction.
spec fn LastPlan.corrections_let_none_down(
  self,
  undelayed: [Trip],
  shift: Shift,
  slot: Int,
  count: Int,
  facts: Planner,
) -> Bool {
  trip = undelayed.get(slot) else return false
  every at, stop in trip.stops {
    held = Stop {
      ..stop,
      arrives_at: stop.arrives_at + max(stop.bag.ready_at - trip.leaves_at, 0s),
    }

    at >= count or is_no_worse_at(held, undisturbed_arrival(shift, slot, at, @trips, facts), @trips)
  }
}

proof fn no_correction_is_passed_on(
  last: LastPlan,
  shift: Shift,
  undelayed: [Trip],
  facts: Planner,
) {
  require is_orderly(shift, facts.now), undelayed.size == shift.trips.size
  require every at in 0..undelayed.size { last.is_undelayed(undelayed, shift, at, facts.now) }
  require every at in 0..undelayed.size {
    last.corrections_let_none_down(undelayed, shift, at, undelayed[at].stops.size, facts)
  }

  claim if passes_on_no_delay(shift, last.trips, facts.now) {
    passes_on_no_correction(shift, last.trips, facts)
  }

  spec departures = undelayed.map(trip => trip.leaves_at)
  prove are_possible_without_delays(departures, shift, last.trips, facts.now)
}
