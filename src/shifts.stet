// The trips that are planned for one rider.

import ./travel { TravelTimes }
import ./trips { Rider, Stop, Trip }

pub data Shift {
  rider: Rider,
  // When the rider got to the depot, or else when they should.
  free_at: Moment,
  trips: List<Trip> = [],
}

pub fn Shift.stops(self) -> List<Stop> { @trips.flat_map(trip => trip.stops) }

// Returns when the rider is at the depot for the trip at `slot`.
pub fn Shift.free_for(self, slot: Size) -> Moment {
  require slot <= @trips.size

  if slot == 0 { @free_at } else { @trips[slot - 1].back_at }
}

// Returns the shift with `trip` in place of `trips[start..end]`, and the later trips held until
// the rider is back for them. Returns none if that would make one of their orders late.
pub fn Shift.with_trip(self, trip: Trip, start: Size, end: Size, times: TravelTimes) -> Shift? {
  require start <= end <= @trips.size

  var trips = copy @trips[..start], back_at = trip.back_at
  trips.push(trip)
  for later in @trips[end..] {
    held = try later.held_until(back_at, times)
    back_at = held.back_at
    trips.push(held)
  }

  Shift { rider: @rider, free_at: @free_at, trips }
}
