// Keeps late orders in turn among themselves.
//
// Placing an order never delays a late one, so an older order that needs a new place can end up
// behind newer ones that are late too. That's put right when a rider is about to leave, whichever
// way the plan was made.

import ./lemmas
import ./orders { Bag, OrderId }
import ./planner { Planner }
import ./replanning { completed, is_no_worse, stops_by_order }
import ./rules {
  are_staying, has_same_riders, is_planned, is_same_rider, is_staying, lets_nobody_down, places,
  visits,
}
import ./shifts { Shift }
import ./travel { depot_block }
import ./trips { Trip }

// Finding new places for the orders that an older one displaces takes a search of the whole plan.
// After this many fail for one departure, only an order that displaces none may go instead.
const most_searches = 10

// Returns the plan with an older late order in place of each departure that saves nothing,
// wherever that makes no order late and thaws none.
pub fn enforced(planner: Planner, plan: [Shift]) -> List<Shift> {
  proved require planner.is_valid()
  proved require planner.is_sound_plan(plan)

  claim has_same_riders(plan, result)
  claim planner.is_sound_plan(result)
  claim lets_nobody_down(plan, result)

  // One change may call for another. This ends, since each gets an order away that's older than
  // any that it keeps back.
  var all = copy plan, is_settled = false
  while not is_settled {
    is_settled = true
    for index in 0..plan.size {
      all = with_older_order(Planner { ..planner, keeps_departures: true }, all, index)
        else continue
      is_settled = false
    }
  }

  all
}

// Returns the plan with the oldest order that should replace this rider's departure, if any should.
fn with_older_order(planner: Planner, all: [Shift], index: Size) -> List<Shift>? {
  require index < all.size
  proved require planner.is_valid()
  proved require planner.is_sound_plan(all)

  claim if result is some(changed) {
    has_same_riders(all, changed)
      and lets_nobody_down(all, changed)
      and planner.is_sound_plan(changed)
  }

  if not all[index].leaves_now(0, planner.now) { return none }
  trip = all[index].trips[0]
  if trip.saves_something() { return none }

  // A backlog may have hundreds to try. If one from a trip that saves nothing can't go, that's
  // because the rider would be away too long, which rules out any such order that's as far.
  var too_long: Duration? = none, tries = 0
  for passed in passed_by(planner, all, trip) {
    length = planner.times.round_trip(passed.bag.order.block)
    if not passed.is_on_saving_trip and too_long is some(limit) and length >= limit { continue }
    if tries >= most_searches and displaces_any(planner, all, index, passed.bag) { continue }
    if leaving_with(planner, all, index, passed.bag) is some(changed) { return changed }
    tries += 1
    if not passed.is_on_saving_trip { too_long = length }
  }

  none
}

// Says whether an on-time or frozen order would need a new place, if this rider took the bag.
fn displaces_any(planner: Planner, all: [Shift], index: Size, bag: Bag) -> Bool {
  require index < all.size
  proved require planner.expects(bag), are_staying(all, bag.order.id, planner.now)
  proved require planner.is_valid()
  proved require planner.is_sound_plan(all)

  if loses_any(all[index], making_way(planner, all[index], bag, takes_it: true), apart_from: bag) {
    return true
  }

  // The bag may be another order's shortcut.
  for at, shift in all {
    if at == index or shift.arrival_of(bag.order.id) is none { continue }
    return loses_any(shift, making_way(planner, shift, bag, takes_it: false), apart_from: bag)
  }

  false
}

fn loses_any(shift: Shift, kept: Shift, apart_from: Bag) -> Bool {
  placed = stops_by_order([kept])
  shift.trips.any(trip => trip.stops.any(was => {
    was.is_saved() and was.bag != apart_from and not placed.has(was.bag.order.id)
  }))
}

data Passed { bag: Bag, is_on_saving_trip: Bool }

// Returns the older late orders that the trip leaves behind, and that its rider could bring sooner.
fn passed_by(planner: Planner, all: [Shift], trip: Trip) -> List<Passed> {
  proved require planner.is_valid(), planner.is_sound_plan(all)

  claim every passed in result {
    planner.expects(passed.bag) and are_staying(all, passed.bag.order.id, planner.now)
  }

  // For each order that would gain, whether its own trip saves something.
  var could_gain = Map<OrderId, Bool>()
  for index, shift in all {
    invariant every id, _ in could_gain { are_staying(all, id, planner.now) }

    for slot, later in shift.trips {
      if shift.leaves_now(slot, planner.now) { continue }
      for stop in later.stops {
        proof lemmas.is_on_no_departure(all, index, slot, stop.bag.order.id, planner.now)
        if_taken = planner.now + planner.times.ride(depot_block, stop.bag.order.block)
        if stop.is_late() and if_taken < stop.arrives_at + shift.doubt {
          could_gain[stop.bag.order.id] = later.saves_something()
        }
      }
    }
  }

  var older = List<Passed>()
  for id, bag in planner.line {
    if trip.stops.any(stop => stop.bag.order.id == id) { break }
    is_on_saving_trip = could_gain.get(id) else continue
    if bag.is_ready(planner.now) and trip.rider.can_carry([bag]) {
      older.push(Passed { bag, is_on_saving_trip })
    }
  }

  older
}

// Returns the plan in which this rider leaves with the bag, unless that would harm another order.
fn leaving_with(planner: Planner, all: [Shift], index: Size, bag: Bag) -> List<Shift>? {
  require index < all.size
  proved require planner.expects(bag), are_staying(all, bag.order.id, planner.now)
  proved require planner.is_valid()
  proved require planner.is_sound_plan(all)

  claim if result is some(changed) {
    has_same_riders(all, changed)
      and lets_nobody_down(all, changed)
      and planner.is_sound_plan(changed)
  }

  var cleared = all.map(shift => making_way(planner, shift, bag, takes_it: false))
  cleared[index] = making_way(planner, all[index], bag, takes_it: true)
  var begun = try with_saved_orders(planner, cleared, all)

  // Only the riders whose trips had to change have their late orders planned again.
  for at, shift in all {
    invariant planner.is_sound_plan(begun) and has_same_riders(all, begun)
    invariant every id: OrderId {
      every later in at..all.size {
        if later != index
            and places(all[later].trips, bag.order.id) == 0
            and places(all[later].trips, id) > 0 {
          every other in 0..all.size { other == later or places(begun[other].trips, id) == 0 }
        }
      }
    }

    is_involved = at == index or shift.arrival_of(bag.order.id) is not none
    if not is_involved and begun[at] == cleared[at] { begun[at] = shift }
  }

  changed = completed(planner, begun)
  if is_no_worse(changed, all) { changed } else { none }
}

// Returns the shift with the bag as its departure if the rider takes it, and otherwise without it.
// Of the trips that wait, this keeps only those that save something and lose nothing by the change.
fn making_way(planner: Planner, shift: Shift, bag: Bag, takes_it: Bool) -> Shift {
  proved require planner.is_valid(), planner.expects(bag), planner.is_sound(shift)
  proved require is_staying(shift, bag.order.id, planner.now)

  claim is_same_rider(shift, result) and planner.is_sound(result)
  claim places(result.trips, bag.order.id) == Int(takes_it)
  claim every id: OrderId {
    id == bag.order.id or places(result.trips, id) <= places(shift.trips, id)
  }

  // The trips of a rider who has nothing to do with the bag only get earlier.
  claim if not takes_it and places(shift.trips, bag.order.id) == 0 {
    every trip in shift.trips {
      every was in trip.stops {
        if was.is_saved() { places(result.trips, was.bag.order.id) > 0 }
      }
    }
  }

  spec is_spared = not takes_it and places(shift.trips, bag.order.id) == 0
  var kept = shift.with_routes(if takes_it { [[bag]] } else { [] }, planner.now, planner.times)
  for slot, trip in shift.trips {
    invariant slot > 0 or takes_it or kept.trips.is_empty()
    invariant every id: OrderId {
      id == bag.order.id or places(kept.trips, id) <= places(shift.trips[..slot], id)
    }

    invariant if is_spared { kept.free_for(kept.trips.size) <= shift.free_for(slot) }
    invariant if is_spared {
      every done in shift.trips[..slot] {
        every was in done.stops {
          if was.is_saved() { places(kept.trips, was.bag.order.id) > 0 }
        }
      }
    }

    proof lemmas.trip_runs_forward(trip, planner.times)

    if shift.leaves_now(slot, planner.now) {
      if not takes_it { kept.trips.push(trip) }
      continue
    }

    if not trip.saves_something() { continue }

    others = trip.stops.filter(stop => stop.bag.order.id != bag.order.id)
    free_at = max(kept.free_for(kept.trips.size), planner.now)
    moved = Trip.of(shift.rider, others.map(stop => stop.bag), free_at, planner.times)
      else panic("a trip's bags fit its rider")
    prove every id: OrderId {
      visits(moved, id) == if id == bag.order.id { 0 } else { visits(trip, id) }
    }

    proof {
      if is_spared { lemmas.sooner_throughout(moved, trip, planner.times) }
    }

    is_unharmed = every at, was in others { moved.stops[at].is_no_worse_than(was) }
    if is_unharmed and moved.saves_something() { kept.trips.push(moved) }
  }

  kept
}

spec fn is_saved_in(all: [Shift], id: OrderId) -> Bool {
  any shift in all {
    any trip in shift.trips {
      any was in trip.stops { was.bag.order.id == id and was.is_saved() }
    }
  }
}

// Places the orders that were on time or frozen in `all` and are missing from `cleared`. Returns
// none if one of them can't be so again.
fn with_saved_orders(planner: Planner, cleared: [Shift], all: [Shift]) -> List<Shift>? {
  proved require planner.is_sound_plan(cleared)
  proved require planner.is_sound_plan(all)

  claim if result is some(shifts) {
    has_same_riders(cleared, shifts) and planner.is_sound_plan(shifts)
  }

  claim if result is some(shifts) {
    every id: OrderId {
      every at in 0..shifts.size {
        places(shifts[at].trips, id) == places(cleared[at].trips, id)
          or (is_saved_in(all, id) and not is_planned(cleared, id))
      }
    }
  }

  var shifts = copy cleared, placed = stops_by_order(cleared)
  for shift in all {
    invariant every id: OrderId { placed.has(id) == is_planned(shifts, id) }

    for trip in shift.trips {
      for was in trip.stops {
        if not was.is_saved() or placed.has(was.bag.order.id) { continue }
        planner.place(edit shifts, was.bag)
        placed = stops_by_order(shifts)
        stop = try placed.get(was.bag.order.id)
        if not stop.is_no_worse_than(was) { return none }
      }
    }
  }

  shifts
}
