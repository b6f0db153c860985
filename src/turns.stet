// Keeps late orders in turn among themselves.
//
// Placing an order never delays a late one, so an older order that needs a new place can end up
// behind newer ones that are late too. That's put right when a rider is about to leave, whichever
// way the plan was made.

import ./orders { Bag, OrderId }
import ./planner { Planner }
import ./replanning { completed, is_no_worse }
import ./rules { is_sound_shift, lets_nobody_down }
import ./shifts { Shift }
import ./travel { depot_block }
import ./trips { Trip }

// Returns the plan with an older late order in place of each departure that saves nothing,
// wherever that makes no order late and thaws none.
pub fn enforced(planner: Planner, plan: [Shift]) -> List<Shift> {
  proved require every id, bag in planner.line { bag.order.id == id }
  proved require every shift in plan { is_sound_shift(shift, planner.line, planner.times) }

  claim result.map(shift => shift.rider) == plan.map(shift => shift.rider)
  claim every shift in result { is_sound_shift(shift, planner.line, planner.times) }
  claim lets_nobody_down(plan, result)

  // One change may call for another. This ends, since each gets an order away that's older than
  // any that it keeps back.
  var all = copy plan, is_settled = false
  while not is_settled {
    is_settled = true
    for index in 0..plan.size {
      all = with_older_order(Planner { ..planner, keeps_departures: true }, all, index)
        else continue
      is_settled = false
    }
  }

  all
}

// Returns the plan with the oldest order that should replace this rider's departure, if any should.
fn with_older_order(planner: Planner, all: [Shift], index: Size) -> List<Shift>? {
  require index < all.size

  if not all[index].leaves_now(0, planner.now) { return none }
  trip = all[index].trips[0]
  if trip.saves_something() { return none }

  for bag in passed_by(planner, all, trip) {
    if leaving_with(planner, all, index, bag) is some(changed) { return changed }
  }

  none
}

// Returns the older late orders that the trip leaves behind, and that its rider could bring sooner.
fn passed_by(planner: Planner, all: [Shift], trip: Trip) -> List<Bag> {
  var could_gain = Set<OrderId>()
  for shift in all {
    for slot, later in shift.trips {
      if shift.leaves_now(slot, planner.now) { continue }
      for stop in later.stops {
        if_taken = planner.now + planner.times.ride(depot_block, stop.bag.order.block)
        if stop.is_late() and if_taken < stop.arrives_at + shift.doubt {
          could_gain.add(stop.bag.order.id)
        }
      }
    }
  }

  var passed = List<Bag>()
  for id, bag in planner.line {
    if trip.stops.any(stop => stop.bag.order.id == id) { break }
    is_ready = bag.is_packed and bag.ready_at <= planner.now
    if could_gain.has(id) and is_ready and trip.rider.can_carry([bag]) { passed.push(bag) }
  }

  passed
}

// Returns the plan in which this rider leaves with the bag, unless that would harm another order.
// The trips that save nothing make way, on this shift and the bag's, and their orders go back in
// turn.
fn leaving_with(planner: Planner, all: [Shift], index: Size, bag: Bag) -> List<Shift>? {
  require index < all.size

  var cleared = copy all
  for at, shift in all {
    if at != index and shift.arrival_of(bag.order.id) is none { continue }

    var routes: List<List<Bag>> = if at == index { [[bag]] } else { [] }
    for slot, trip in shift.trips {
      if trip.saves_something() or (at != index and shift.leaves_now(slot, planner.now)) {
        routes.push(trip.bags().filter(other => other.order.id != bag.order.id))
      }
    }

    cleared[at] = shift.with_routes(routes, planner.now, planner.times)
  }

  changed = completed(planner, cleared)
  if is_no_worse(changed, all) { changed } else { none }
}
