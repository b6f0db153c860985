// Ends a packed bag's wait if it passes the longest one, or if the order is late and a rider is
// spare, unless that would make an order late or thaw it.

import ./guarantees { plan_has }
import ./lemmas
import ./longest_wait {
  cannot_go, cannot_go_first, cannot_hand_over, could_take, has_no_needless_wait, is_kept_too_long,
  needs_a_rider, rides, wastes_no_rider,
}
import ./orders { Bag, OrderId }
import ./planner { Planner }
import ./replanning { has_no_new_miss }
import ./rules {
  are_as_reported, are_expected, copies, has_each_order_once, has_same_riders, is_planned,
  other_routes, places, visits,
}
import ./shifts { Shift }
import ./trips { Stop, Trip }

// Returns the plan in which a spare rider leaves with the oldest order that needs one, if any can.
pub fn with_late_order_taken(planner: Planner, all: [Shift]) -> List<Shift>? {
  proved require planner.is_valid()
  proved require planner.is_sound_plan(all)

  claim if result is some(changed) {
    has_same_riders(all, changed)
      and plan_has(:no_new_miss, all, changed)
      and planner.is_sound_plan(changed)
  }

  claim if result is none { wastes_no_rider(all, planner) }

  in_need = orders_in_need(planner, all)
  for id, bag in planner.line {
    invariant every done, index in in_need {
      _rest.has(done) or cannot_hand_over(planner.line[done], all[index], all, planner)
    }

    index = in_need.get(id) else continue
    if handed_over(planner, all, index, [bag]) is some(changed) { return changed }
  }

  none
}

// Returns the orders that need a rider now, with the shift that each is in.
fn orders_in_need(planner: Planner, all: [Shift]) -> Map<OrderId, Size> {
  proved require planner.is_sound_plan(all)

  claim every id, index in result {
    index < all.size
      and places(all[index].trips, id) > 0
      and planner.line.get(id) is some(bag)
      and bag.ready_at <= planner.now
  }

  claim every index, shift in all {
    every trip in shift.trips {
      every stop in trip.stops {
        if needs_a_rider(stop, trip, planner) { result.get(stop.bag.order.id) == index }
      }
    }
  }

  var in_need = Map<OrderId, Size>()
  for index, shift in all {
    for trip in shift.trips {
      for stop in trip.stops {
        if is_in_need(planner, stop, trip) { in_need[stop.bag.order.id] = index }
      }
    }
  }

  in_need
}

// An order that's late anyway may share a later trip, if that costs less time in all.
fn is_in_need(planner: Planner, stop: Stop, trip: Trip) -> Bool {
  claim result == needs_a_rider(stop, trip, planner)

  if stop.misses() == 0 or not stop.bag.is_ready(planner.now) { return false }

  taken = Stop.straight(stop.bag, planner.now, planner.times)
  taken.misses() < stop.misses() or (trip.stops.size == 1 and taken.arrives_at < stop.arrives_at)
}

// If this rider is kept too long, returns the plan with a departure for the first of their bags
// that can go. The other packed bags of its trip go too, if they can.
pub fn with_wait_ended(planner: Planner, all: [Shift], index: Size) -> List<Shift>? {
  require index < all.size
  proved require planner.is_sound_plan(all)

  claim if result is some(changed) {
    has_same_riders(all, changed)
      and plan_has(:no_new_miss, all, changed)
      and planner.is_sound_plan(changed)
  }

  claim if result is none { has_no_needless_wait(all[index], all, planner) }

  shift = all[index]
  if not waits_too_long(planner, shift) { return none }

  for slot, trip in shift.trips {
    // A bag is only left waiting once it has been tried alone.
    invariant every done in shift.trips[..slot] {
      every stop in done.stops {
        if is_kept_too_long(stop.bag, shift, planner) { cannot_go(stop.bag, shift, all, planner) }
      }
    }

    packed = trip.bags().filter(bag => bag.is_ready(planner.now))
    prove every id: OrderId {
      copies(packed, id) <= visits(trip, id) <= places(shift.trips, id)
    }

    prove every stop in trip.stops {
      if is_kept_too_long(stop.bag, shift, planner) { packed.has(stop.bag) }
    }

    if packed.size > 1 and with_departure(planner, all, index, packed) is some(changed) {
      return changed
    }

    for at, bag in packed {
      invariant every done in packed[..at] {
        if is_kept_too_long(done, shift, planner) { cannot_go(done, shift, all, planner) }
      }

      if with_departure(planner, all, index, [bag]) is some(changed) { return changed }
    }
  }

  none
}

fn waits_too_long(planner: Planner, shift: Shift) -> Bool {
  if not shift.is_at_depot(planner.now) { return false }

  leaves_at = shift.trips.first()?.leaves_at else return false
  shift.trips.any(trip => trip.stops.any(stop => {
    stop.bag.is_ready(planner.now) and leaves_at > planner.wait_ends_at(stop.bag, shift.free_at)
  }))
}

// Returns the plan in which these bags leave now, with their own rider or else with a spare one.
// Returns none if either way would make an order late or thaw it.
fn with_departure(planner: Planner, all: [Shift], index: Size, route: List<Bag>) -> List<Shift>? {
  require index < all.size
  proved require planner.is_sound_plan(all), is_part_of(route, all[index], planner)

  claim if result is some(changed) {
    has_same_riders(all, changed)
      and plan_has(:no_new_miss, all, changed)
      and planner.is_sound_plan(changed)
  }

  claim if result is none and route.size == 1 { cannot_go(route[0], all[index], all, planner) }

  going_first(planner, all, index, route) else handed_over(planner, all, index, route)
}

fn going_first(planner: Planner, all: [Shift], index: Size, route: List<Bag>) -> List<Shift>? {
  require index < all.size
  proved require planner.is_sound_plan(all), is_part_of(route, all[index], planner)

  claim if result is some(changed) {
    has_same_riders(all, changed)
      and plan_has(:no_new_miss, all, changed)
      and planner.is_sound_plan(changed)
  }

  claim if result is none { cannot_go_first(route, all[index], planner) }

  shift = all[index]
  routes = [route] + rest_of(planner, shift, route)
  ahead = shift.with_routes(routes, planner.now, planner.times)
  prove every id: OrderId { places(ahead.trips, id) == places(shift.trips, id) }
  prove are_as_reported([shift], planner.line) and are_as_reported([ahead], planner.line)
  prove rides(ahead, shift, routes, planner)
  if not has_no_new_miss([ahead], [shift]) { return none }

  proof lemmas.one_shift_is_replaced(all, index, ahead)
  var changed = copy all
  changed[index] = ahead
  changed
}

fn handed_over(planner: Planner, all: [Shift], index: Size, route: List<Bag>) -> List<Shift>? {
  require index < all.size
  proved require planner.is_sound_plan(all), is_part_of(route, all[index], planner)

  claim if result is some(changed) {
    has_same_riders(all, changed)
      and plan_has(:no_new_miss, all, changed)
      and planner.is_sound_plan(changed)
  }

  claim if result is none and route.size == 1 {
    cannot_hand_over(route[0], all[index], all, planner)
  }

  shift = all[index]
  spare = try all.find_where(
    other => other.rider.id != shift.rider.id and has_time_for(planner, other, route)
  )
  rest = rest_of(planner, shift, route)
  leaving = all[spare].with_routes([route], planner.now, planner.times)
  staying = shift.with_routes(rest, planner.now, planner.times)
  prove every id: OrderId {
    places(leaving.trips, id) + places(staying.trips, id) == places(shift.trips, id)
  }

  prove are_as_reported([shift], planner.line) and are_as_reported([leaving, staying], planner.line)
  prove every id: OrderId {
    if is_planned([shift], id) { is_planned([leaving, staying], id) }
  }

  prove rides(leaving, all[spare], [route], planner) and rides(staying, shift, rest, planner)

  // Without this step, the claim that the bag can't be handed over is slow to prove.
  prove if route.size == 1 {
    route == [route[0]]
      and could_take(all[spare], route[0], shift, planner)
      and rest == other_routes(shift, [route[0].order.id])
  }

  if not has_no_new_miss([leaving, staying], [shift]) { return none }

  spec given = leaving
  taker = Shift { ..leaving, trips: leaving.trips + all[spare].trips }
  prove planner.is_sound(taker)
  prove every id: OrderId {
    places(taker.trips, id) == places(given.trips, id) + places(all[spare].trips, id)
  }

  proof lemmas.one_shift_is_shared_out(all, index, staying, spare, given, taker)
  var changed = copy all
  changed[index] = staying
  changed[spare] = taker
  changed
}

// Says whether the rider could leave with these bags now, and be back for their next trip.
fn has_time_for(planner: Planner, shift: Shift, route: List<Bag>) -> Bool {
  if not (shift.is_at_depot(planner.now) and shift.rider.can_carry(route)) { return false }

  next = shift.trips.first() else return true
  errand = shift.with_routes([route], planner.now, planner.times)
  next.leaves_at > planner.now and errand.trips.all(trip => trip.back_at <= next.leaves_at)
}

// Returns the shift's routes without these bags.
fn rest_of(planner: Planner, shift: Shift, route: [Bag]) -> List<List<Bag>> {
  proved require planner.is_sound(shift),
    is_part_of(route, shift, planner),
    has_each_order_once(shift.trips)

  claim result == other_routes(shift, route.map(bag => bag.order.id))
  claim every bags in result { are_expected(bags, planner.line, planner.now) }
  claim every id: OrderId {
    copies(route, id) + result.sum(bags => copies(bags, id)) == places(shift.trips, id)
  }

  shift.routes_without(route.map(bag => bag.order.id))
}

spec fn is_part_of(route: [Bag], shift: Shift, planner: Planner) -> Bool {
  not route.is_empty()
    and route.all(bag => bag.ready_at <= planner.now)
    and are_expected(route, planner.line, planner.now)
    and every id: OrderId { copies(route, id) <= places(shift.trips, id) }
}
