// Facts about the terms in rules.stet, which the proofs use.

import ./orders { Bag, OrderId }
import ./rules {
  are_in_sequence, can_be_ridden, has_each_rider_once, is_sound_shift, never_overlap,
  takes_no_negative_time,
}
import ./shifts { Shift }
import ./travel { TravelTimes }
import ./trips { Trip }

proof fn trip_runs_forward(trip: Trip, times: TravelTimes) {
  require takes_no_negative_time(times), can_be_ridden(trip, times)

  claim trip.leaves_at <= trip.back_at

  prove every at in 0..trip.stops.size { trip.leaves_at <= trip.stops[at].arrives_at }
}

proof fn trips_follow_each_other(trips: [Trip], free_at: Moment) {
  require are_in_sequence(trips, free_at), every trip in trips { trip.leaves_at <= trip.back_at }

  claim every at in 0..trips.size { free_at <= trips[at].leaves_at }
  claim every at in 0..trips.size {
    every before in 0..at { trips[before].back_at <= trips[at].leaves_at }
  }
}

pub proof fn shifts_never_overlap(
  shifts: [Shift],
  line: Map<OrderId, Bag>,
  now: Moment,
  times: TravelTimes,
) {
  require takes_no_negative_time(times), has_each_rider_once(shifts)
  require every shift in shifts { is_sound_shift(shift, line, now, times) }

  claim every shift in shifts {
    every trip in shift.trips { shift.free_at <= trip.leaves_at }
  }

  claim never_overlap(shifts.flat_map(shift => shift.trips))

  prove every shift in shifts {
    never_overlap(shift.trips) and every trip in shift.trips { shift.free_at <= trip.leaves_at }
  } by {
    prove every trip in shift.trips { trip.leaves_at <= trip.back_at } by {
      trip_runs_forward(trip, times)
    }

    trips_follow_each_other(shift.trips, shift.free_at)
  }
}
