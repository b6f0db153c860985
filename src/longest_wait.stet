// The terms for the rules on how long a packed bag waits. Like those in rules.stet, they call none
// of the code, and a Planner only stands for what's been reported.

import ./guarantees { shows_new_miss }
import ./orders { Bag }
import ./planner { Planner }
import ./rules { fits, has_thawed_at, is_late_at, is_same_rider, is_timetable, other_routes, ride }
import ./shifts { Shift }
import ./trips { Stop, Trip }

// No packed bag is kept at the depot past the longest wait, unless it can't go now.
pub spec fn keeps_longest_wait(shifts: [Shift], facts: Planner) -> Bool {
  every shift in shifts { has_no_needless_wait(shift, shifts, facts) }
}

pub spec fn has_no_needless_wait(shift: Shift, all: [Shift], facts: Planner) -> Bool {
  every trip in shift.trips {
    every stop in trip.stops {
      if is_kept_too_long(stop.bag, shift, facts) { cannot_go(stop.bag, shift, all, facts) }
    }
  }
}

// The rider and the bag are both ready, and the rider isn't to leave until the wait has run out.
pub spec fn is_kept_too_long(bag: Bag, shift: Shift, facts: Planner) -> Bool {
  could_leave_at = max(bag.ready_at, shift.free_at)
  bag.is_packed
    and not shift.is_away
    and shift.trips.first() is some(next)
    and could_leave_at <= facts.now < next.leaves_at
    and next.leaves_at - could_leave_at > facts.settings.max_wait
}

// No rider is left standing who could take a packed bag that needs one, and harm nobody.
pub spec fn wastes_no_rider(shifts: [Shift], facts: Planner) -> Bool {
  every shift in shifts {
    every trip in shift.trips {
      every stop in trip.stops {
        if needs_a_rider(stop, trip, facts) { cannot_hand_over(stop.bag, shift, shifts, facts) }
      }
    }
  }
}

// The bag is packed, and will be late or thaw. Leaving now would save it from that, or would bring
// it sooner than a trip that it has to itself.
pub spec fn needs_a_rider(stop: Stop, trip: Trip, facts: Planner) -> Bool {
  opaque
  bag = stop.bag
  if_taken = facts.now + ride(facts.times, 0, bag.order.block)
  gains_alone = trip.stops.size == 1 and if_taken < stop.arrives_at
  bag.is_packed
    and bag.ready_at <= facts.now
    and ((is_late_at(bag, stop.arrives_at) and (gains_alone or not is_late_at(bag, if_taken)))
      or (has_thawed_at(bag, stop.arrives_at)
        and (gains_alone or not has_thawed_at(bag, if_taken))))
}

// It would make an order late or thaw it if the rider took the bag first, or if a spare one did.
pub spec fn cannot_go(bag: Bag, shift: Shift, all: [Shift], facts: Planner) -> Bool {
  opaque
  cannot_go_first([bag], shift, facts) and cannot_hand_over(bag, shift, all, facts)
}

pub spec fn cannot_go_first(route: List<Bag>, shift: Shift, facts: Planner) -> Bool {
  rest = other_routes(shift, route.map(bag => bag.order.id))
  any ahead: Shift {
    rides(ahead, shift, [route] + rest, facts) and shows_new_miss([shift], [ahead])
  }
}

// Every spare rider would leave at once, and keep their own trips as they are. So it makes no
// difference which of them takes the bag.
pub spec fn cannot_hand_over(bag: Bag, shift: Shift, all: [Shift], facts: Planner) -> Bool {
  opaque
  rest = other_routes(shift, [bag.order.id])
  if any spare in all { could_take(spare, bag, shift, facts) } {
    any spare in all {
      could_take(spare, bag, shift, facts) and any leaving: Shift {
        any staying: Shift {
          rides(leaving, spare, [[bag]], facts)
            and rides(staying, shift, rest, facts)
            and shows_new_miss([shift], [leaving, staying])
        }
      }
    }
  }
}

// This other rider is standing at the depot, and would be back for any trip of their own.
pub spec fn could_take(spare: Shift, bag: Bag, own: Shift, facts: Planner) -> Bool {
  block = bag.order.block
  at_door = facts.now + ride(facts.times, 0, block)
  back_at = at_door + facts.times.handover + ride(facts.times, block, 0)
  spare.rider.id != own.rider.id
    and not spare.is_away
    and spare.free_at <= facts.now
    and fits(bag, spare.rider)
    and if spare.trips.first() is some(next) {
      facts.now < next.leaves_at and back_at <= next.leaves_at
    }
}

pub spec fn rides(shift: Shift, rider: Shift, routes: [List<Bag>], facts: Planner) -> Bool {
  is_same_rider(rider, shift) and is_timetable(shift, routes, facts.line, facts.now, facts.times)
}
