// Finds the corrected order that has to come off a retimed shift, if any does.

part of retiming

// What the corrections before it do to one stop. Neither of its times counts another bag's delay,
// or a delay and a correction could excuse each other.
data Effect {
  // The stop, with the orders before it at their new blocks.
  corrected: Stop,
  // The stop, if they were at their old ones.
  uncorrected: Stop,
  // Its own order has a new block, which lengthens the ride to whatever comes next.
  adds_riding: Bool,
}

data TripEffects { on_stops: List<Effect>, uncorrected_return: Moment }

// Returns the newest order that adds riding, before the first stop that it has to give way to.
fn LastPlan.too_far(self, planner: Planner, shift: Shift) -> OrderId? {
  proved require planner.is_valid(), planner.is_sound(shift)

  claim if result is some(id) { cannot_reroute(id, shift, @trips, planner) }
  claim if result is none and passes_on_no_delay(shift, @trips, planner.now) {
    passes_on_no_correction(shift, @trips, planner)
  }

  proof a_sound_shift_is_orderly(shift, planner)
  undelayed = @without_delays(shift, planner.now)

  // `free_at` is when the rider would be free for each trip, if no order had been corrected.
  var free_at = max(shift.free_at, planner.now), suspect: OrderId? = none
  for slot, trip in undelayed {
    invariant @is_checked_until(undelayed, shift, slot, free_at, suspect, planner)

    leaves_at = @undelayed_departure(trip, free_at)
    effects = @effects_on(trip, leaves_at, planner.times)
    proof leaves_undisturbed(self, shift, slot, leaves_at, planner)
    proof the_effects_are_real(self, effects, undelayed, shift, slot, planner)
    for at, effect in effects.on_stops {
      invariant @is_checked_within(effects, undelayed, shift, slot, at, suspect, planner)

      if suspect is some(blamed) and @gives_way(planner, blamed, effect) { return blamed }

      id = effect.corrected.bag.order.id
      is_newest = suspect.map(other => planner.is_older(other, id)) else true
      if effect.adds_riding and is_newest { suspect = id }
    }

    free_at = effects.uncorrected_return
  }

  proof no_correction_is_passed_on(self, shift, undelayed, planner)
  none
}

// A corrected order gives way if the effect lets another order down, or delays an older one that's
// late or thawing.
fn LastPlan.gives_way(self, planner: Planner, blamed: OrderId, effect: Effect) -> Bool {
  proved require effect.corrected.bag == effect.uncorrected.bag

  claim if result { outranks(effect.corrected, blamed, @trips, planner) }
  claim result or is_no_worse_at(effect.corrected, effect.uncorrected.arrives_at, @trips)

  Effect { corrected, uncorrected, .. } = effect
  @is_let_down(corrected, uncorrected)
    or (planner.is_older(corrected.bag.order.id, blamed)
      and not uncorrected.can_move_to(corrected.arrives_at))
}

// Compares the trip with one that goes to the old blocks, and leaves at this time.
fn LastPlan.effects_on(self, trip: Trip, leaves_at: Moment, times: TravelTimes) -> TripEffects {
  proved require runs_forward(trip), takes_no_negative_time(times)

  claim @are_effects_on(result, trip, leaves_at, times)

  // On that other trip, the rider sets off from this block, this long after leaving the depot.
  var from = depot_block, elapsed = 0s, on_stops = List<Effect>()
  for at, stop in trip.stops {
    invariant is_setting_off(from, elapsed, old_blocks(trip.stops[..at], @trips), times)
    invariant on_stops.size == at
      and every done in 0..at { @is_effect_on(on_stops[done], trip, done, leaves_at, times) }

    proof one_more_old_block(self, trip.stops, at)
    to_stop = elapsed + times.ride(from, stop.bag.order.block)
    old_block = @stop_of(stop.bag).bag.order.block
    elapsed = elapsed + times.ride(from, old_block) + times.handover
    from = old_block

    // After the last stop, what comes next is the depot.
    next = trip.stops.get(at + 1)
    to_next = elapsed + times.ride(from, next?.bag.order.block else depot_block)
    reaches_next_at = next?.arrives_at else trip.back_at

    // Without this step, the invariant is slow to prove.
    prove @extra_to(trip, at + 1, times) == reaches_next_at - trip.leaves_at - to_next
    is_longer = reaches_next_at - stop.arrives_at > to_next - to_stop
    on_stops.push(Effect {
      corrected: with_own_delay(stop, trip),
      uncorrected: Stop { ..stop, arrives_at: max(stop.bag.ready_at, leaves_at) + to_stop },
      adds_riding: stop.bag.order.block != old_block and is_longer,
    })
  }

  length = if trip.stops.is_empty() { 0s } else { elapsed + times.ride(from, depot_block) }
  TripEffects { on_stops, uncorrected_return: leaves_at + length }
}
