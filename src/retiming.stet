// Brings the last plan up to date, with the same riders and stops.
//
// A bag loses its place only if it's slow, if its new load overloads the rider, or if its delay
// passes the longest wait or makes another order late or thaw. Bags are taken off one at a time,
// since that may be enough to let the others stay.

import ./lemmas
import ./orders { Bag, OrderId }
import ./planner { Planner }
import ./rules {
  are_expected, copies, has_each_order_once, has_each_rider_once, has_same_riders, is_same_rider,
  places, trips_of, visits,
}
import ./shifts { Shift }
import ./trips { Stop, Trip }

pub type LastPlan { pub readonly trips: [Trip], stops: Map<OrderId, Stop> }

pub fn LastPlan.of(trips: [Trip]) -> LastPlan {
  stops = Map.of(trips.flat_map(trip => trip.stops), stop => (stop.bag.order.id, stop))
  LastPlan { trips, stops }
}

// Returns the riders' shifts with their trips from the last plan.
pub fn LastPlan.retimed(self, planner: Planner, roster: [Shift]) -> List<Shift> {
  proved require planner.is_valid(), has_each_rider_once(roster), has_each_order_once(@trips)

  claim has_same_riders(roster, result)
  claim planner.is_sound_plan(result)

  prove every id: OrderId {
    every one in roster {
      every other in roster {
        mine = places(trips_of(one.rider.id, @trips), id)
        mine <= 1
          and (one.rider.id == other.rider.id
            or mine + places(trips_of(other.rider.id, @trips), id) <= 1)
      }
    }
  } by {
    lemmas.riders_share_out_places(@trips, one.rider.id, other.rider.id, id)
  }

  roster.map(empty => @retimed_shift(planner, empty))
}

fn LastPlan.retimed_shift(self, planner: Planner, empty: Shift) -> Shift {
  proved require planner.is_valid()

  claim is_same_rider(empty, result) and planner.is_sound(result)
  claim every id: OrderId {
    places(result.trips, id) <= places(trips_of(empty.rider.id, @trips), id)
  }

  routes = @trips
    .filter(trip => trip.rider.id == empty.rider.id)
    .map(trip => @bags_that_fit(planner, trip))
  var shift = empty.with_routes(routes, planner.now, planner.times)
  while @too_delayed(planner, shift) is some(id) {
    shift = shift.without(id, planner.now, planner.times)
  }

  shift
}

pub fn LastPlan.is_delayed(self, bag: Bag) -> Bool { bag.ready_at > @stop_of(bag).bag.ready_at }

fn LastPlan.stop_of(self, bag: Bag) -> Stop {
  @stops.get(bag.order.id) else panic("the bag was in the last plan")
}

// Returns the trip's bags as they are now, apart from those that are slow or overload the rider.
fn LastPlan.bags_that_fit(self, planner: Planner, trip: Trip) -> List<Bag> {
  proved require planner.is_valid()

  claim are_expected(result, planner.line, planner.now)
  claim every id: OrderId { copies(result, id) <= visits(trip, id) }

  var bags = trip.stops.filter_map(stop => planner.line.get(stop.bag.order.id))
  proof lemmas.looking_up_repeats_nothing(trip.stops, planner.line)
  bags.retain(bag => not bag.is_slow(planner.now))
  while not trip.rider.can_carry(bags) {
    invariant every id: OrderId { copies(bags, id) <= visits(trip, id) }

    is_heavy = bags.sum(bag => i128(bag.order.load.grams)) > trip.rider.capacity.grams
    grew_most = bags.find_max_by(bag => {
      load = bag.order.load
      was = @stop_of(bag).bag.order.load
      if is_heavy { Int(load.grams) - was.grams } else { Int(load.milliliters) - was.milliliters }
    })

    bags.remove(grew_most else panic("an empty trip fits any rider"))
  }

  bags
}

// Returns a bag that its trip can't wait for. The last trip is looked at first, so that no bag
// loses its place for the sake of an order that then loses its own.
fn LastPlan.too_delayed(self, planner: Planner, shift: Shift) -> OrderId? {
  undelayed = @without_delays(shift, planner.now)
  for slot, trip in reverse shift.trips {
    last = trip.stops.max_by(stop => stop.bag.ready_at) else continue
    if last.bag.ready_at <= undelayed[slot].leaves_at { continue }

    is_short = planner.is_short_wait(trip, last.bag, shift.free_for(slot))
    if not is_short or @wait_harms(undelayed[slot..], last.bag.ready_at) {
      return last.bag.order.id
    }
  }

  none
}

// Returns the trips as they'd run if no bag were later than the last plan expected.
fn LastPlan.without_delays(self, shift: Shift, now: Moment) -> List<Trip> {
  claim result.size == shift.trips.size

  var trips = List<Trip>(), free_at = max(shift.free_at, now)
  for trip in shift.trips {
    var leaves_at = free_at
    for stop in trip.stops {
      leaves_at = max(leaves_at, min(stop.bag.ready_at, @stop_of(stop.bag).bag.ready_at))
    }

    free_at = leaves_at + trip.duration()
    stops = trip.stops.map(stop => stop.moved_by(leaves_at - trip.leaves_at))
    trips.push(Trip { rider: trip.rider, leaves_at, stops, back_at: free_at })
  }

  trips
}

// Says whether holding the first of these trips would make an order on any of them late, or thaw
// it. That doesn't count if it was so in the last plan, or would be by its own bag's delay.
fn LastPlan.wait_harms(self, undelayed: [Trip], until: Moment) -> Bool {
  var free_at = until
  for trip in undelayed {
    wait = free_at - trip.leaves_at
    if wait <= 0s { break }
    for stop in trip.stops {
      was = @stop_of(stop.bag)
      anyway = stop.moved_by(max(stop.bag.ready_at - trip.leaves_at, 0s))
      held = stop.moved_by(wait)
      if held.is_late() and not (was.is_late() or anyway.is_late()) { return true }
      if held.thaws() and not (was.thaws() or anyway.thaws()) { return true }
    }

    free_at = trip.back_at + wait
  }

  false
}
