// The terms for the claims about the riders on duty. Like those in rules.stet, they call none of
// the code.

import ./duty { OnDuty }
import ./orders { Bag }
import ./rules { fits, has_each_rider_once, is_late_at, ride }
import ./shifts { Shift }
import ./travel { TravelTimes }
import ./trips { Rider, RiderId }

pub spec fn has_not_left_since(duty: OnDuty, time: Moment) -> Bool {
  if duty.left_at is some(left_at) { left_at < time }
}

// There's one shift for each rider who's on duty.
pub spec fn is_whole_roster(shifts: [Shift], riders: Map<RiderId, OnDuty>, now: Moment) -> Bool {
  has_each_rider_once(shifts)
    and (every shift in shifts { is_on_duty(shift, riders, now) })
    and every id, _ in riders {
      any shift in shifts { shift.rider.id == id }
    }
}

// The shift's rider is as reported, and is assumed to need as long again if they're overdue.
spec fn is_on_duty(shift: Shift, riders: Map<RiderId, OnDuty>, now: Moment) -> Bool {
  riders.get(shift.rider.id) is some(duty)
    and shift.rider.capacity == duty.capacity
    and shift.is_away == duty.is_away
    and shift.free_at
      == if duty.is_away { max(duty.free_at, now + (now - duty.free_at)) } else { duty.free_at }
}

pub spec fn has_rider_for(bag: Bag, riders: Map<RiderId, OnDuty>) -> Bool {
  any id, duty in riders { fits(bag, Rider { id, capacity: duty.capacity }) }
}

// Riding straight there would be too late, either from now or for each rider who can carry the bag.
// This goes by the reports alone, so a rider who's overdue could leave now.
pub spec fn is_past_saving(
  bag: Bag,
  riders: Map<RiderId, OnDuty>,
  now: Moment,
  times: TravelTimes,
) -> Bool {
  straight = ride(times, 0, bag.order.block)
  is_late_at(bag, max(now, bag.ready_at) + straight)
    or (has_rider_for(bag, riders) and every id, duty in riders {
      if fits(bag, Rider { id, capacity: duty.capacity }) {
        is_late_at(bag, duty.free_at + straight)
      }
    })
}
