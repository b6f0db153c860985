// Brings the last plan up to date, with the same riders and stops.
//
// A bag loses its place only if it's slow, if its new load overloads the rider, if its new block
// harms another order, or if its delay passes the longest wait or makes another order late or thaw.
// Bags are taken off one at a time, since that may be enough to let the others stay.

part rerouting, proofs/corrections, proofs/retiming

import ./carryover {
  Losses, are_excused, are_possible_without_delays, as_planned, cannot_reroute, cannot_wait_for,
  is_any_let_down, is_carried_over, is_corrected_before, is_delayed, is_newly_long_wait,
  is_no_worse_at, is_no_worse_leaving_at, is_retiming, may_come_off, old_blocks, old_length,
  outranks, passes_on_no_correction, passes_on_no_delay, routes_of, time_to, undisturbed_arrival,
  undisturbed_departure, without,
}
import ./lemmas
import ./orders { Bag, OrderId }
import ./planner { Planner }
import ./rules {
  are_expected, are_in_sequence, are_within_limits, can_be_ridden, copies, has_each_order_once,
  has_each_rider_once, has_same_riders, has_thawed_at, is_late_at, is_prompt, is_same_rider,
  is_timetable, places, runs_forward, takes_no_negative_time, trips_of,
}
import ./shifts { Shift }
import ./travel { Block, TravelTimes, depot_block }
import ./trips { Rider, Stop, Trip }

pub type LastPlan { pub readonly trips: [Trip], stops: Map<OrderId, Stop> }
  claim every id, was in @stops {
    was.bag.order.id == id and any trip in @trips { trip.stops.has(was) }
  }
  claim every trip in @trips {
    every was in trip.stops { @stops.get(was.bag.order.id) == was }
  }

pub fn LastPlan.of(trips: [Trip]) -> LastPlan {
  proved require has_each_order_once(trips)

  proof lemmas.an_order_has_one_stop(trips)
  stops = Map.of(trips.flat_map(trip => trip.stops), stop => (stop.bag.order.id, stop))
  LastPlan { trips, stops }
}

// Returns the riders' shifts with their trips from the last plan.
pub fn LastPlan.retimed(self, planner: Planner, roster: [Shift]) -> List<Shift> {
  proved require planner.is_valid(), has_each_rider_once(roster), has_each_order_once(@trips)

  claim has_same_riders(roster, result)
  claim planner.is_sound_plan(result)
  claim is_carried_over(result, @trips, planner)

  prove every id: OrderId {
    every one in roster {
      every other in roster {
        mine = places(trips_of(one.rider.id, @trips), id)
        mine <= 1
          and (one.rider.id == other.rider.id
            or mine + places(trips_of(other.rider.id, @trips), id) <= 1)
      }
    }
  } by {
    lemmas.riders_share_out_places(@trips, one.rider.id, other.rider.id, id)
  }

  roster.map(empty => @retimed_shift(planner, empty))
}

fn LastPlan.retimed_shift(self, planner: Planner, empty: Shift) -> Shift {
  proved require planner.is_valid()

  claim is_same_rider(empty, result) and planner.is_sound(result)
  claim every id: OrderId {
    places(result.trips, id) <= places(trips_of(empty.rider.id, @trips), id)
  }

  claim is_retiming(result, @trips, planner) and passes_on_no_delay(result, @trips, planner.now)
  claim passes_on_no_correction(result, @trips, planner)

  var routes = @routes_for(planner, empty.rider)
  spec first = routes
  spec var lost: [OrderId] = []
  loop {
    invariant routes == without(first, lost) and are_excused(lost, first, empty, @trips, planner)
    invariant every bags in routes { are_expected(bags, planner.line, planner.now) }

    match @try_routes(planner, empty, routes) {
      :take_off(id) => {
        proof carryover.one_more_comes_off(lost, id, first, empty, @trips, planner)
        routes = routes.map(bags => bags.filter(bag => bag.order.id != id))
        spec lost = lost + [id]
      }
      :keep(shift) => {
        proof carryover.is_retimed(Losses { ids: lost }, first, empty, shift, @trips, planner)
        prove every other: OrderId {
          places(shift.trips, other) <= places(trips_of(empty.rider.id, @trips), other)
        } by {
          carryover.taking_off_repeats_nothing(first, lost, other)
          carryover.routes_repeat_nothing(trips_of(empty.rider.id, @trips), planner, other)
        }

        return shift
      }
    }
  }
}

type Verdict = keep(Shift) | take_off(OrderId)

// Returns the shift that rides these routes, unless there's a reason to take a bag off them.
fn LastPlan.try_routes(self, planner: Planner, empty: Shift, routes: [List<Bag>]) -> Verdict {
  proved require planner.is_valid()
  proved require every bags in routes { are_expected(bags, planner.line, planner.now) }

  claim if result is :take_off(id) { may_come_off(id, routes, empty, @trips, planner) }
  claim if result is :keep(shift) {
    is_same_rider(empty, shift)
      and is_timetable(shift, routes, planner.line, planner.now, planner.times)
      and passes_on_no_delay(shift, @trips, planner.now)
      and passes_on_no_correction(shift, @trips, planner)
      and every id: OrderId {
        places(shift.trips, id) == routes.sum(bags => copies(bags, id))
      }
  }

  if @too_heavy(empty.rider, routes) is some(id) { return :take_off(id) }

  shift = empty.with_routes(routes, planner.now, planner.times)
  if @too_far(planner, shift) is some(id) { return :take_off(id) }
  if @too_delayed(planner, shift) is some(id) { return :take_off(id) }
  :keep(shift)
}

pub fn LastPlan.is_delayed(self, bag: Bag) -> Bool { bag.ready_at > @stop_of(bag).bag.ready_at }

pub fn LastPlan.is_corrected(self, bag: Bag) -> Bool {
  bag.order.block != @stop_of(bag).bag.order.block
}

fn LastPlan.stop_of(self, bag: Bag) -> Stop {
  claim result.bag == as_planned(bag, @trips)

  @stops.get(bag.order.id) else panic("the bag was in the last plan")
}

// Returns the bags of the rider's trips as they are now, apart from those that are slow.
fn LastPlan.routes_for(self, planner: Planner, rider: Rider) -> List<List<Bag>> {
  proved require planner.is_valid()

  claim result == routes_of(trips_of(rider.id, @trips), planner)
  claim every bags in result { are_expected(bags, planner.line, planner.now) }

  @trips.filter(trip => trip.rider.id == rider.id).map(trip => {
    bags = trip.stops.filter_map(stop => planner.line.get(stop.bag.order.id))
    bags.filter(bag => not bag.is_slow(planner.now))
  })
}

// Returns the bag whose load grew most, from a route that's too much for the rider.
fn LastPlan.too_heavy(self, rider: Rider, routes: [List<Bag>]) -> OrderId? {
  claim if result is some(id) {
    any bags in routes {
      not are_within_limits(bags, rider) and any bag in bags { bag.order.id == id }
    }
  }

  bags = try routes.first_where(route => not rider.can_carry(route))
  is_heavy = bags.sum(bag => i128(bag.order.load.grams)) > rider.capacity.grams
  grew_most = bags.max_by(bag => {
    load = bag.order.load
    was = @stop_of(bag).bag.order.load
    if is_heavy { Int(load.grams) - was.grams } else { Int(load.milliliters) - was.milliliters }
  })

  grew_most?.order.id else panic("an empty trip fits any rider")
}

// Returns a bag that its trip can't wait for. The last trip is looked at first, so that no bag
// loses its place for the sake of an order that then loses its own.
fn LastPlan.too_delayed(self, planner: Planner, shift: Shift) -> OrderId? {
  proved require planner.is_valid(), planner.is_sound(shift), is_prompt(shift, planner.now)

  claim if result is some(id) { cannot_wait_for(id, shift, @trips, planner) }
  claim if result is none { passes_on_no_delay(shift, @trips, planner.now) }

  proof a_sound_shift_is_orderly(shift, planner)
  undelayed = @without_delays(shift, planner.now)
  for slot, trip in reverse shift.trips {
    // That's enough, since a trip is only ever held by one of its bags or by the trip before.
    invariant every later in slot..undelayed.size {
      @own_bags_let_none_down(shift.trips[later], undelayed, later)
    }

    last = trip.stops.max_by(stop => stop.bag.ready_at) else continue
    if last.bag.ready_at <= undelayed[slot].leaves_at { continue }

    is_too_long = @passes_longest_wait(planner, trip, last.bag, shift.free_for(slot))
    if is_too_long or @wait_lets_any_down(undelayed, slot, last.bag.ready_at) {
      prove is_delayed(last.bag, @trips)
      proof an_order_is_let_down(self, shift, undelayed, slot, last.bag.ready_at, planner.now)
      return last.bag.order.id
    }
  }

  proof no_delay_is_passed_on(self, shift, undelayed, planner.now)
  none
}

// Says whether the wait for the bag is too long because of a delay. One that was too long already
// may be for this bag's sake, and `settling.settled` ends it if it isn't.
fn LastPlan.passes_longest_wait(
  self,
  planner: Planner,
  trip: Trip,
  awaited: Bag,
  rider_free_at: Moment,
) -> Bool {
  claim if result and trip.stops.any(stop => stop.bag == awaited) {
    is_newly_long_wait(awaited, trip, rider_free_at, @trips, planner)
  }

  not planner.is_short_wait(trip, awaited, rider_free_at) and trip.stops.all(stop => {
    planner.is_short_wait(trip, stop.bag, rider_free_at)
      or planner.is_short_wait(trip, @stop_of(stop.bag).bag, rider_free_at)
  })
}

// Returns the trips as they'd run if no bag were later than the last plan expected.
fn LastPlan.without_delays(self, shift: Shift, now: Moment) -> List<Trip> {
  proved require is_orderly(shift, now)

  claim result.size == shift.trips.size
  claim every slot in 0..result.size { @is_undelayed(result, shift, slot, now) }

  var trips = List<Trip>(), free_at = max(shift.free_at, now)
  for slot, trip in shift.trips {
    // Each trip so far has been moved up as far as it can go.
    invariant trips.size == slot
      and every done in 0..slot { @is_undelayed(trips, shift, done, now) }
    invariant free_at == if slot == 0 { max(shift.free_at, now) } else { trips[slot - 1].back_at }

    moved = trip.moved_to(@undelayed_departure(trip, free_at))
    free_at = moved.back_at
    trips.push(moved)
  }

  trips
}

fn LastPlan.undelayed_departure(self, trip: Trip, free_at: Moment) -> Moment {
  claim free_at <= result and every stop in trip.stops { @undelayed_at(stop.bag) <= result }
  claim result == free_at or any stop in trip.stops { @undelayed_at(stop.bag) == result }

  var leaves_at = free_at
  for stop in trip.stops {
    leaves_at = max(leaves_at, min(stop.bag.ready_at, @stop_of(stop.bag).bag.ready_at))
  }

  leaves_at
}

// Says whether holding the trip at `first` would make an order on it or a later one late, or thaw
// it. That doesn't count if it was so in the last plan, or would be by its own bag's delay.
fn LastPlan.wait_lets_any_down(self, undelayed: [Trip], first: Size, until: Moment) -> Bool {
  require first <= undelayed.size

  claim result == @hold_lets_any_down(undelayed, first, until)

  var free_at = until
  for slot in first..undelayed.size {
    invariant @hold_lets_any_down(undelayed, first, until)
      == @hold_lets_any_down(undelayed, slot, free_at)

    trip = undelayed[slot]
    wait = free_at - trip.leaves_at
    if wait <= 0s { break }
    for at, stop in trip.stops {
      invariant every done in trip.stops[..at] {
        not @is_let_down_by_wait(done, trip.leaves_at, wait)
      }

      if @is_let_down(stop.moved_by(wait), anyway: with_own_delay(stop, trip)) { return true }
    }

    free_at = trip.back_at + wait
  }

  false
}

// Returns the stop of an undelayed trip, as it would be if the trip waited for just this bag.
fn with_own_delay(stop: Stop, trip: Trip) -> Stop {
  stop.moved_by(max(stop.bag.ready_at - trip.leaves_at, 0s))
}

// Says whether the order is late or thaws, though it wasn't so in the last plan or `anyway`.
fn LastPlan.is_let_down(self, held: Stop, anyway: Stop) -> Bool {
  was = @stop_of(held.bag)
  (held.is_late() and not (was.is_late() or anyway.is_late()))
    or (held.thaws() and not (was.thaws() or anyway.thaws()))
}
