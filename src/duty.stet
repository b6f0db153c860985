// The depot's record of each rider who's on duty, and the rosters that plans and flags start from.

import ./duty_rules { is_past_saving, is_whole_roster }
import ./orders { Bag, Load }
import ./rules { is_too_late_for }
import ./shifts { Shift }
import ./travel { TravelTimes }
import ./trips { Rider, RiderId }

pub data OnDuty {
  capacity: Load,
  is_away: Bool,
  // When the rider got to the depot or, if they're away, when they should be back.
  free_at: Moment,
  // The first time that the service gave for their return from this trip.
  first_estimate: Moment? = none,
  // The time of the latest decision that sent them off, if any has since they came on duty.
  left_at: Moment? = none,
}

// Returns an empty shift for each rider, in the order that settles ties. The smaller of two riders
// comes first, which keeps the other free for a heavy order.
pub fn likely_roster(riders: Map<RiderId, OnDuty>, now: Moment) -> List<Shift> {
  claim is_whole_roster(result, riders, now) and every shift in result { shift.trips.is_empty() }

  riders.entry_list()
    .sorted_by(entry => (entry.value.is_away, entry.value.capacity.grams, entry.value.free_at))
    .map(entry => Shift {
      rider: Rider { id: entry.key, capacity: entry.value.capacity },
      is_away: entry.value.is_away,
      free_at: entry.value.likely_free_at(now),
      doubt: entry.value.doubt(now),
    })
}

// A rider who's overdue is assumed to need as long again, so orders soon stop waiting for them.
fn OnDuty.likely_free_at(self, now: Moment) -> Moment {
  if @is_away and @free_at < now { now + (now - @free_at) } else { @free_at }
}

// Late orders assume the same of a rider whose return keeps being put off. Otherwise one who's
// always five minutes away would keep them waiting while newer orders took every other rider.
fn OnDuty.doubt(self, now: Moment) -> Duration {
  first = @first_estimate else return 0s
  if first < now { max(now + (now - first) - @likely_free_at(now), 0s) } else { 0s }
}

// Returns an empty shift for each rider, with no guess added to their time. So in a best case, one
// who's overdue is back now.
pub fn reported_roster(riders: Map<RiderId, OnDuty>) -> List<Shift> {
  claim every bag: Bag {
    every now: Moment {
      every times: TravelTimes {
        is_too_late_for(result, bag, now, times) == is_past_saving(bag, riders, now, times)
      }
    }
  }

  riders.entry_list().map(entry => Shift {
    rider: Rider { id: entry.key, capacity: entry.value.capacity },
    is_away: entry.value.is_away,
    free_at: entry.value.free_at,
  })
}
