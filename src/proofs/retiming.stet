// Why the delays that the code looks at are the ones that carryover.stet speaks of.

part of retiming

spec fn is_orderly(shift: Shift, now: Moment) -> Bool {
  are_in_sequence(shift.trips, shift.free_at) and every trip in shift.trips {
    runs_forward(trip)
      and trip.leaves_at >= now
      and every stop in trip.stops { stop.bag.ready_at <= trip.leaves_at }
  }
}

proof fn a_sound_shift_is_orderly(shift: Shift, facts: Planner) {
  require facts.is_valid(), facts.is_sound(shift)

  claim is_orderly(shift, facts.now)

  prove every trip in shift.trips { runs_forward(trip) } by {
    lemmas.trip_runs_forward(trip, facts.times)
  }
}

spec fn LastPlan.undelayed_at(self, bag: Bag) -> Moment {
  min(bag.ready_at, @stops.get(bag.order.id)?.bag.ready_at else bag.ready_at)
}

// The trip at `slot` is the shift's, moved up to when it would leave if no bag were delayed.
spec fn LastPlan.is_undelayed(self, trips: [Trip], shift: Shift, slot: Int, now: Moment) -> Bool {
  trip = trips.get(slot) else return false
  actual = shift.trips.get(slot) else return false
  free_at = trips.get(slot - 1)?.back_at else max(shift.free_at, now)
  free_at <= trip.leaves_at <= actual.leaves_at
    and now <= trip.leaves_at
    and is_moved(trip, actual)
    and (every stop in actual.stops { @undelayed_at(stop.bag) <= trip.leaves_at })
    and (trip.leaves_at == free_at
      or any stop in actual.stops { @undelayed_at(stop.bag) == trip.leaves_at })
}

spec fn is_moved(trip: Trip, actual: Trip) -> Bool {
  trip.back_at - trip.leaves_at == actual.back_at - actual.leaves_at
    and trip.stops.size == actual.stops.size
    and every at in 0..trip.stops.size {
      trip.stops[at].bag == actual.stops[at].bag
        and trip.stops[at].arrives_at - trip.leaves_at
          == actual.stops[at].arrives_at - actual.leaves_at
    }
}

// The wait gives the order a miss that it didn't have in the last plan, and wouldn't have from its
// own bag's delay.
spec fn LastPlan.is_let_down_by_wait(self, stop: Stop, leaves_at: Moment, wait: Duration) -> Bool {
  was = @stops.get(stop.bag.order.id) else return false
  anyway = stop.arrives_at + max(stop.bag.ready_at - leaves_at, 0s)
  held = stop.arrives_at + wait
  (is_late_at(stop.bag, held)
      and not is_late_at(was.bag, was.arrives_at)
      and not is_late_at(stop.bag, anyway))
    or (has_thawed_at(stop.bag, held)
      and not has_thawed_at(was.bag, was.arrives_at)
      and not has_thawed_at(stop.bag, anyway))
}

spec fn LastPlan.hold_lets_any_down(self, trips: [Trip], slot: Int, until: Moment) -> Bool {
  decreases trips.size - slot

  if slot < 0 or slot >= trips.size { return false }
  trip = trips[slot]
  wait = until - trip.leaves_at
  wait > 0s
    and ((any stop in trip.stops { @is_let_down_by_wait(stop, trip.leaves_at, wait) })
      or @hold_lets_any_down(trips, slot + 1, trip.back_at + wait))
}

spec fn LastPlan.own_bags_let_none_down(self, actual: Trip, undelayed: [Trip], slot: Int) -> Bool {
  if any stop in actual.stops { actual.leaves_at <= stop.bag.ready_at } {
    not @hold_lets_any_down(undelayed, slot, actual.leaves_at)
  }
}

proof fn an_order_is_let_down(
  last: LastPlan,
  shift: Shift,
  undelayed: [Trip],
  slot: Int,
  until: Moment,
  now: Moment,
) {
  require is_orderly(shift, now), undelayed.size == shift.trips.size
  require every at in 0..undelayed.size { last.is_undelayed(undelayed, shift, at, now) }
  require 0 <= slot < undelayed.size, until <= shift.trips[slot].leaves_at
  decreases undelayed.size - slot

  claim if last.hold_lets_any_down(undelayed, slot, until) {
    is_any_let_down(shift.trips, slot, last.trips)
  }

  trip = undelayed[slot]
  wait = until - trip.leaves_at
  if wait > 0s {
    if slot + 1 < undelayed.size {
      an_order_is_let_down(last, shift, undelayed, slot + 1, trip.back_at + wait, now)
    }
  }
}

// A trip is held either by one of its own bags, or by the wait of the trip before it.
proof fn no_wait_lets_any_down(
  last: LastPlan,
  shift: Shift,
  undelayed: [Trip],
  slot: Int,
  now: Moment,
) {
  require is_orderly(shift, now), is_prompt(shift, now), undelayed.size == shift.trips.size
  require every at in 0..undelayed.size { last.is_undelayed(undelayed, shift, at, now) }
  require every at in 0..undelayed.size {
    last.own_bags_let_none_down(shift.trips[at], undelayed, at)
  }

  require 0 <= slot < undelayed.size
  decreases slot

  claim not last.hold_lets_any_down(undelayed, slot, shift.trips[slot].leaves_at)

  if slot > 0 { no_wait_lets_any_down(last, shift, undelayed, slot - 1, now) }
}

proof fn undelayed_is_soonest(
  last: LastPlan,
  shift: Shift,
  undelayed: [Trip],
  departures: [Moment],
  slot: Int,
  now: Moment,
) {
  require undelayed.size == shift.trips.size, 0 <= slot < undelayed.size
  require every at in 0..undelayed.size { last.is_undelayed(undelayed, shift, at, now) }
  require are_possible_without_delays(departures, shift, last.trips, now)
  decreases slot

  claim undelayed[slot].leaves_at <= departures[slot]

  if slot > 0 {
    undelayed_is_soonest(last, shift, undelayed, departures, slot - 1, now)
  }
}

proof fn stop_is_no_worse(last: LastPlan, trip: Trip, actual: Trip, at: Int, departure: Moment) {
  require is_moved(trip, actual), runs_forward(actual), 0 <= at < trip.stops.size
  require trip.leaves_at <= min(departure, actual.leaves_at),
    actual.stops[at].bag.ready_at <= actual.leaves_at
  require trip.leaves_at == actual.leaves_at
    or not last.is_let_down_by_wait(
      trip.stops[at],
      trip.leaves_at,
      actual.leaves_at - trip.leaves_at,
    )

  claim is_no_worse_leaving_at(actual.stops[at], actual, departure, last.trips)
}

proof fn no_delay_is_passed_on(last: LastPlan, shift: Shift, undelayed: [Trip], now: Moment) {
  require is_orderly(shift, now), is_prompt(shift, now), undelayed.size == shift.trips.size
  require every at in 0..undelayed.size { last.is_undelayed(undelayed, shift, at, now) }
  require every at in 0..undelayed.size {
    last.own_bags_let_none_down(shift.trips[at], undelayed, at)
  }

  claim passes_on_no_delay(shift, last.trips, now)

  prove every departures: List<Moment> {
    every slot, trip in shift.trips {
      every at, stop in trip.stops {
        if are_possible_without_delays(departures, shift, last.trips, now) {
          is_no_worse_leaving_at(stop, trip, departures[slot], last.trips)
        }
      }
    }
  } by {
    undelayed_is_soonest(last, shift, undelayed, departures, slot, now)
    no_wait_lets_any_down(last, shift, undelayed, slot, now)
    stop_is_no_worse(last, undelayed[slot], trip, at, departures[slot])
  }
}
