// The trips that are planned for one rider.

import ./guarantees { each_trip_has }
import ./orders { Bag, OrderId }
import ./quote_rules
import ./rules {
  are_expected, copies, follows, is_prompt, is_same_rider, is_sound, is_sound_shift, other_routes,
  places, takes_no_negative_time, visits,
}
import ./travel { TravelTimes }
import ./trips { Rider, Stop, Trip }

pub data Shift {
  rider: Rider,
  is_away: Bool = false,
  // When the rider got to the depot, or else when they should.
  free_at: Moment,
  // How much longer than that they may well be. It only affects where late orders go.
  doubt: Duration = 0s,
  trips: List<Trip> = [],
}

// When a trip leaves. One that leaves now comes before one whose rider is only due back now.
pub data Departure { at: Moment, is_pending: Bool }

Departure is Ordered

pub fn Shift.stops(self) -> List<Stop> { @trips.flat_map(trip => trip.stops) }

pub fn Shift.arrival_of(self, id: OrderId) -> Moment? {
  claim (result is none) == (places(@trips, id) == 0)

  for trip in @trips {
    if trip.stops.first_where(stop => stop.bag.order.id == id) is some(stop) {
      return stop.arrives_at
    }
  }

  none
}

// Returns when the rider is at the depot for the trip at `slot`.
pub fn Shift.free_for(self, slot: Size) -> Moment {
  require slot <= @trips.size

  if slot == 0 { @free_at } else { @trips[slot - 1].back_at }
}

pub fn Shift.is_at_depot(self, now: Moment) -> Bool { not @is_away and @free_at <= now }

// No plan has a slow bag, so a trip that's due now only ever waits for its rider.
pub fn Shift.departure(self, slot: Size, now: Moment) -> Departure? {
  at = try @trips.get(slot)?.leaves_at
  Departure { at, is_pending: slot > 0 or @is_away or at > now }
}

// Returns the shift with a trip for each list of bags, which leaves as soon as it can.
pub fn Shift.with_routes(self, routes: [List<Bag>], now: Moment, times: TravelTimes) -> Shift {
  claim is_same_rider(self, result) and result.trips.size <= routes.size
  claim every line: Map<OrderId, Bag> {
    if every bags in routes { are_expected(bags, line, now) } {
      is_sound_shift(result, line, now, times)
    }
  }

  claim every id: OrderId {
    places(result.trips, id) == routes.sum(bags => copies(bags, id))
  }

  claim follows(result.trips, routes) and is_prompt(result, now)

  var shift = Shift { ..self, trips: [] }
  for bags in routes {
    if bags.is_empty() { continue }
    free_at = max(shift.free_for(shift.trips.size), now)
    shift.trips.push(Trip.of(@rider, bags, free_at, times) else panic("each route fits its rider"))
  }

  shift
}

pub fn Shift.with_bag(self, bag: Bag) -> Shift {
  claim is_same_rider(self, result)
  claim result.trips == @trips.map(trip => quote_rules.with_bag(trip, bag))
  claim every id: OrderId { places(result.trips, id) == places(@trips, id) }

  Shift { ..self, trips: @trips.map(trip => trip.with_bag(bag)) }
}

pub fn Shift.without(self, id: OrderId, now: Moment, times: TravelTimes) -> Shift {
  claim is_same_rider(self, result)
  claim every line: Map<OrderId, Bag> {
    if is_sound_shift(self, line, now, times) { is_sound_shift(result, line, now, times) }
  }

  claim every other: OrderId {
    places(result.trips, other) == if other == id { 0 } else { places(@trips, other) }
  }

  @with_routes(@routes_without([id]), now, times)
}

pub fn Shift.routes_without(self, ids: [OrderId]) -> List<List<Bag>> {
  claim result == other_routes(self, ids)
  claim every bags in result {
    every bag in bags {
      any trip in @trips {
        any stop in trip.stops { stop.bag == bag }
      }
    }
  }

  claim every id: OrderId {
    result.sum(bags => copies(bags, id)) == if ids.has(id) { 0 } else { places(@trips, id) }
  }

  @trips.map(trip => trip.bags().filter(bag => not ids.has(bag.order.id)))
}

// Returns the shift with `trip` in place of `trips[start..end]`, and the later trips held until
// the rider is back for them. Returns none if that would make one of their orders late.
pub fn Shift.with_trip(self, trip: Trip, start: Size, end: Size) -> Shift? {
  require start <= end <= @trips.size

  claim if result is some(shift) {
    is_same_rider(self, shift)
      and if each_trip_has(:no_new_or_later_miss, @trips[start..end], [trip]) {
        each_trip_has(:no_new_or_later_miss, @trips, shift.trips)
      }
  }

  claim every line: Map<OrderId, Bag> {
    every now: Moment {
      every times: TravelTimes {
        if result is some(shift)
            and takes_no_negative_time(times)
            and is_sound_shift(self, line, now, times)
            and trip.rider == @rider
            and trip.leaves_at >= @free_for(start)
            and is_sound(trip, line, now, times) {
          is_sound_shift(shift, line, now, times)
        }
      }
    }
  }

  claim if end == @trips.size { result is not none }
  claim if result is some(shift) {
    every id: OrderId {
      places(shift.trips, id)
        == places(@trips, id) - places(@trips[start..end], id) + visits(trip, id)
    }
  }

  // Most offers fail here, so the earlier trips aren't copied until this one is known to work.
  var trips: List<Trip> = [trip], back_at = trip.back_at
  for at, later in @trips[end..] {
    invariant trips.size == 1 + at and back_at == trips[at].back_at

    invariant every id: OrderId {
      places(trips, id) == visits(trip, id) + places(@trips[end..end + at], id)
    }

    held = try later.held_until(back_at)
    back_at = held.back_at
    trips.push(held)
  }

  var all = copy @trips[..start]
  all.append(trips)
  Shift { ..self, trips: all }
}
