// Ends a wait that passes the longest one, unless that would make an order late or thaw it.
//
// Placing an order isn't the only way to come by such a wait. A plan that's carried forward may
// have one because its rider is back early, or a bag was packed early. So every rider who's kept at
// the depot is looked at, whichever way the plan was made.

import ./orders { Bag, OrderId }
import ./planner { Planner }
import ./replanning { is_no_worse }
import ./rules { are_expected, copies, has_same_riders, lets_nobody_down, places, visits }
import ./shifts { Shift }
import ./turns

// Returns the plan with late orders in turn, and no wait that's too long and could be ended.
pub fn enforced(planner: Planner, plan: [Shift]) -> List<Shift> {
  proved require planner.is_valid()
  proved require planner.is_sound_plan(plan)

  claim has_same_riders(plan, result)
  claim planner.is_sound_plan(result)
  claim lets_nobody_down(plan, result)

  // A new departure may be out of turn, and putting that right may start another wait. This ends,
  // since each wait that's ended gets one more rider away, and turns keep nobody back.
  var all = copy plan, is_settled = false
  while not is_settled {
    all = turns.enforced(planner, all)
    is_settled = true
    for index in 0..plan.size {
      all = with_wait_ended(planner, all, index) else continue
      is_settled = false
    }
  }

  all
}

// Returns the plan with a departure for the first of this rider's bags that's been kept too long
// and can go. The other packed bags of its trip go too, if they can.
fn with_wait_ended(planner: Planner, all: [Shift], index: Size) -> List<Shift>? {
  require index < all.size
  proved require planner.is_sound_plan(all)

  claim if result is some(changed) {
    has_same_riders(all, changed)
      and lets_nobody_down(all, changed)
      and planner.is_sound_plan(changed)
  }

  shift = all[index]
  if not shift.is_at_depot(planner.now) { return none }

  leaves_at = try shift.trips.first()?.leaves_at
  for trip in shift.trips {
    packed = trip.bags().filter(bag => bag.is_ready(planner.now))
    prove every id: OrderId {
      copies(packed, id) <= visits(trip, id) <= places(shift.trips, id)
    }

    for bag in packed {
      if leaves_at <= planner.wait_ends_at(bag, shift.free_at) { continue }
      if with_departure(planner, all, index, packed) is some(changed) { return changed }
      if with_departure(planner, all, index, [bag]) is some(changed) { return changed }
    }
  }

  none
}

// Returns the plan in which these bags leave now, with their own rider or else with an idle one.
// Returns none if either way would make an order late or thaw it.
fn with_departure(planner: Planner, all: [Shift], index: Size, route: List<Bag>) -> List<Shift>? {
  require index < all.size
  proved require are_expected(route, planner.line, planner.now), not route.is_empty()
  proved require every id: OrderId { copies(route, id) <= places(all[index].trips, id) }
  proved require planner.is_sound_plan(all)

  claim if result is some(changed) {
    has_same_riders(all, changed)
      and lets_nobody_down(all, changed)
      and planner.is_sound_plan(changed)
  }

  shift = all[index]
  rest = shift.routes_without(route.map(bag => bag.order.id))
  prove every id: OrderId {
    route.map(bag => bag.order.id).has(id) == (copies(route, id) > 0)
  }

  ahead = shift.with_routes([route] + rest, planner.now, planner.times)
  prove every id: OrderId { places(ahead.trips, id) <= places(shift.trips, id) }
  if is_no_worse([ahead], [shift]) { return replaced(all, index, ahead) }

  idle = try all.find_where(other => other.is_idle(planner.now) and other.rider.can_carry(route))
  leaving = all[idle].with_routes([route], planner.now, planner.times)
  staying = shift.with_routes(rest, planner.now, planner.times)
  prove every id: OrderId {
    places(leaving.trips, id) + places(staying.trips, id) <= places(shift.trips, id)
  }

  if not is_no_worse([leaving, staying], [shift]) { return none }
  replaced(replaced(all, index, staying), idle, leaving)
}

fn replaced(take all: List<Shift>, index: Size, shift: Shift) -> List<Shift> {
  require index < all.size

  all[index] = shift
  all
}
