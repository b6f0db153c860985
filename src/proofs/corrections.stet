// Why the corrections that the code looks at are the ones that carryover.stet speaks of.

part of retiming

// How much longer it takes to reach a stop than if those before it were at their old blocks.
spec fn LastPlan.extra_to(self, trip: Trip, at: Int, times: TravelTimes) -> Duration {
  stop = trip.stops.get(at) else return @extra_to_depot(trip, times)
  stop.arrives_at
    - trip.leaves_at
    - time_to(stop.bag.order.block, old_blocks(trip.stops[..at], @trips), times)
}

spec fn LastPlan.extra_to_depot(self, trip: Trip, times: TravelTimes) -> Duration {
  trip.back_at - trip.leaves_at - old_length(trip.stops, @trips, times)
}

spec fn held_for_own_bag(stop: Stop, trip: Trip) -> Stop {
  Stop { ..stop, arrives_at: stop.arrives_at + max(stop.bag.ready_at - trip.leaves_at, 0s) }
}

// With no corrections, the trip would leave at `leaves_at`.
spec fn LastPlan.is_effect_on(
  self,
  effect: Effect,
  trip: Trip,
  at: Int,
  leaves_at: Moment,
  times: TravelTimes,
) -> Bool {
  stop = trip.stops.get(at) else return false
  block = stop.bag.order.block
  old_ride = time_to(block, old_blocks(trip.stops[..at], @trips), times)
  effect.corrected == held_for_own_bag(stop, trip)
    and effect.uncorrected
      == Stop { ..stop, arrives_at: max(stop.bag.ready_at, leaves_at) + old_ride }
    and effect.adds_riding
      == (block != as_planned(stop.bag, @trips).order.block
        and @extra_to(trip, at + 1, times) > @extra_to(trip, at, times))
}

spec fn LastPlan.are_effects_on(
  self,
  effects: TripEffects,
  trip: Trip,
  leaves_at: Moment,
  times: TravelTimes,
) -> Bool {
  effects.on_stops.size == trip.stops.size
    and effects.uncorrected_return == leaves_at + old_length(trip.stops, @trips, times)
    and every at, effect in effects.on_stops { @is_effect_on(effect, trip, at, leaves_at, times) }
}

// A rider who has been to these blocks sets off from here, this long after leaving.
spec fn is_setting_off(from: Block, after: Duration, blocks: [Block], times: TravelTimes) -> Bool {
  if blocks.last() is some(block) {
    from == block and after == time_to(block, blocks[..blocks.size - 1], times) + times.handover
  } else {
    from == 0 and after == 0s
  }
}

proof fn one_more_old_block(last: LastPlan, stops: [Stop], at: Int) {
  require 0 <= at < stops.size

  claim old_blocks(stops[..at + 1], last.trips)
    == old_blocks(stops[..at], last.trips) + [as_planned(stops[at].bag, last.trips).order.block]
}

proof fn only_corrections_add_riding(last: LastPlan, trip: Trip, times: TravelTimes) {
  require takes_no_negative_time(times), can_be_ridden(trip, times)

  claim last.extra_to(trip, 0, times) <= 0s
  claim every at, stop in trip.stops {
    if stop.bag.order.block == as_planned(stop.bag, last.trips).order.block {
      last.extra_to(trip, at, times) > 0s or last.extra_to(trip, at + 1, times) <= 0s
    }
  }
}

spec fn LastPlan.undisturbed_return(self, shift: Shift, slot: Int, facts: Planner) -> Moment {
  before = shift.trips.get(slot - 1) else return max(shift.free_at, facts.now)
  undisturbed_departure(shift, slot - 1, @trips, facts)
    + old_length(before.stops, @trips, facts.times)
}

proof fn leaves_undisturbed(
  last: LastPlan,
  shift: Shift,
  slot: Int,
  leaves_at: Moment,
  facts: Planner,
) {
  require 0 <= slot < shift.trips.size

  spec stops = shift.trips[slot].stops
  spec free_at = last.undisturbed_return(shift, slot, facts)

  require free_at <= leaves_at, every stop in stops { last.undelayed_at(stop.bag) <= leaves_at }
  require leaves_at == free_at or any stop in stops { last.undelayed_at(stop.bag) == leaves_at }

  claim leaves_at == undisturbed_departure(shift, slot, last.trips, facts)

  prove every stop in stops {
    last.undelayed_at(stop.bag) == min(stop.bag.ready_at, as_planned(stop.bag, last.trips).ready_at)
  }
}

// With no delay but its own, none of the trip's first `count` orders is let down by a correction.
spec fn LastPlan.corrections_let_none_down(
  self,
  undelayed: [Trip],
  shift: Shift,
  slot: Int,
  count: Int,
  facts: Planner,
) -> Bool {
  trip = undelayed.get(slot) else return false
  every at, stop in trip.stops {
    held = held_for_own_bag(stop, trip)
    at >= count or is_no_worse_at(held, undisturbed_arrival(shift, slot, at, @trips, facts), @trips)
  }
}

// The corrections haven't made the rider any later for the trip at `slot`.
spec fn LastPlan.is_on_schedule(
  self,
  undelayed: [Trip],
  shift: Shift,
  slot: Int,
  facts: Planner,
) -> Bool {
  if undelayed.get(slot - 1) is some(before) {
    before.back_at <= @undisturbed_return(shift, slot, facts)
  }
}

spec fn add_no_riding(effects: TripEffects, count: Int) -> Bool {
  every at, effect in effects.on_stops { at >= count or not effect.adds_riding }
}

// No order is let down before the trip at `slot`. With no suspect, the rider is no later for it.
spec fn LastPlan.is_checked_until(
  self,
  undelayed: [Trip],
  shift: Shift,
  slot: Int,
  free_at: Moment,
  suspect: OrderId?,
  facts: Planner,
) -> Bool {
  free_at == @undisturbed_return(shift, slot, facts)
    and (every done, trip in undelayed {
      done >= slot or @corrections_let_none_down(undelayed, shift, done, trip.stops.size, facts)
    })
    and if suspect is some(id) {
      is_corrected_before(id, shift, slot, 0, @trips)
    } else {
      @is_on_schedule(undelayed, shift, slot, facts)
    }
}

// The same goes for the stops of that trip that come before `at`.
spec fn LastPlan.is_checked_within(
  self,
  effects: TripEffects,
  undelayed: [Trip],
  shift: Shift,
  slot: Int,
  at: Int,
  suspect: OrderId?,
  facts: Planner,
) -> Bool {
  @corrections_let_none_down(undelayed, shift, slot, at, facts)
    and if suspect is some(id) {
      is_corrected_before(id, shift, slot, at, @trips)
    } else {
      @is_on_schedule(undelayed, shift, slot, facts) and add_no_riding(effects, at)
    }
}

// The effects have the times that carryover.stet speaks of, and nothing is later until riding is
// added.
proof fn the_effects_are_real(
  last: LastPlan,
  effects: TripEffects,
  undelayed: [Trip],
  shift: Shift,
  slot: Int,
  facts: Planner,
) {
  require facts.is_valid(), facts.is_sound(shift), is_orderly(shift, facts.now)
  require 0 <= slot < shift.trips.size, undelayed.size == shift.trips.size
  require last.is_undelayed(undelayed, shift, slot, facts.now)

  spec trip = undelayed[slot]
  spec leaves_at = undisturbed_departure(shift, slot, last.trips, facts)

  require last.are_effects_on(effects, trip, leaves_at, facts.times)

  claim effects.uncorrected_return == last.undisturbed_return(shift, slot + 1, facts)
  claim every at, effect in effects.on_stops {
    effect.uncorrected.arrives_at == undisturbed_arrival(shift, slot, at, last.trips, facts)
      and effect.corrected.arrives_at <= shift.trips[slot].stops[at].arrives_at
  }

  claim if last.is_on_schedule(undelayed, shift, slot, facts) {
    every at, effect in effects.on_stops {
      if add_no_riding(effects, at) { effect.corrected.arrives_at <= effect.uncorrected.arrives_at }
    }
  }

  claim if last.is_on_schedule(undelayed, shift, slot, facts)
      and add_no_riding(effects, trip.stops.size) {
    trip.back_at <= effects.uncorrected_return
  }

  spec actual = shift.trips[slot]
  prove every at in 0..trip.stops.size + 1 {
    old_blocks(trip.stops[..at], last.trips) == old_blocks(actual.stops[..at], last.trips)
  }

  prove every at in 0..trip.stops.size + 1 {
    last.extra_to(trip, at, facts.times) == last.extra_to(actual, at, facts.times)
  }

  only_corrections_add_riding(last, actual, facts.times)
  prove every at in 0..trip.stops.size + 1 {
    if add_no_riding(effects, at) { last.extra_to(actual, at, facts.times) <= 0s }
  }

  prove if last.is_on_schedule(undelayed, shift, slot, facts) { trip.leaves_at <= leaves_at }
}

proof fn no_correction_is_passed_on(
  last: LastPlan,
  shift: Shift,
  undelayed: [Trip],
  facts: Planner,
) {
  require is_orderly(shift, facts.now), undelayed.size == shift.trips.size
  require every at in 0..undelayed.size { last.is_undelayed(undelayed, shift, at, facts.now) }
  require every at in 0..undelayed.size {
    last.corrections_let_none_down(undelayed, shift, at, undelayed[at].stops.size, facts)
  }

  claim if passes_on_no_delay(shift, last.trips, facts.now) {
    passes_on_no_correction(shift, last.trips, facts)
  }

  spec departures = undelayed.map(trip => trip.leaves_at)
  prove are_possible_without_delays(departures, shift, last.trips, facts.now)
}
