// Keeps orders that are late or will thaw in turn, ahead of newer trips that save nothing.
//
// Placing an order never delays a late one, so an older order that needs a new place can end up
// behind newer ones that are late too. That's put right for each trip, from the first to leave to
// the last, whichever way the plan was made. A promise that's based on the plan then goes by it.

import ./guarantees { plan_has }
import ./lemmas
import ./orders { Bag, OrderId }
import ./planner { Fixed, Planner }
import ./replanning { completed, has_no_new_miss, stops_by_order }
import ./rules { has_same_riders, is_behind, is_planned, is_same_rider, places, visits }
import ./shifts { Departure, Shift }
import ./trips { Stop, Trip }

// Finding new places for the orders that an older one displaces takes a search of the whole plan.
// After this many fail for one trip, only an order that displaces none may go instead.
const most_searches = 10

// How much one decision has searched. Considering an older order for a trip is a step, and so is
// placing an order again.
pub data Effort { steps: Int = 0 }

const steps_per_search = 10

// A step takes longer in a larger plan, so this limits the steps times the waiting orders.
const most_work = 3_000_000

fn Effort.add(edit self, steps: Int) {
  @steps = @steps.checked_add(steps) else panic("no decision lasts long enough for that many steps")
}

fn Effort.is_spent(self, planner: Planner) -> Bool {
  @steps >= most_work / max(planner.line.size, 1)
}

// Returns the plan with an older order in place of each trip that saves nothing, wherever that
// makes no order late and thaws none. Once the effort is spent, only those that leave now are
// tried.
pub fn enforced(planner: Planner, plan: [Shift], edit effort: Effort) -> List<Shift> {
  proved require planner.is_valid()
  proved require planner.is_sound_plan(plan)

  claim has_same_riders(plan, result)
  claim planner.is_sound_plan(result)
  claim plan_has(:no_new_miss, plan, result)

  // One change may call for another. This ends, since each gets an order away that's older than
  // any that it keeps back.
  var all = copy plan, is_settled = false
  while not is_settled {
    is_settled = true
    var missed = missed_orders(planner, all), slots = List.filled(plan.size, Size(0))
    loop {
      place = next_to_leave(all, slots, planner.now) else break
      if place.departure.is_pending and effort.is_spent(planner) { break }
      slots[place.index] = place.slot + 1

      all = with_older_order(planner, all, place, missed, edit effort) else continue
      missed = missed_orders(planner, all)
      is_settled = false
    }
  }

  all
}

// The trip at `slot` of the shift at `index`.
data Place { index: Size, slot: Size, departure: Departure }

spec fn Place.is_in(self, all: [Shift]) -> Bool {
  @index < all.size and @slot < all[@index].trips.size
}

// Returns the trip that leaves first, among those at each rider's slot.
fn next_to_leave(all: [Shift], slots: [Size], now: Moment) -> Place? {
  require slots.size == all.size

  claim if result is some(place) { place.is_in(all) }

  var first: Place? = none
  for index, slot in slots {
    departure = all[index].departure(slot, now) else continue
    if first is some(place) and place.departure <= departure { continue }
    first = Place { index, slot, departure }
  }

  first
}

// An order that's planned to be late or to thaw, on the trip at `slot` of the shift at `index`.
data Missed { stop: Stop, index: Size, slot: Size, is_on_saving_trip: Bool }

spec fn Missed.is_in(self, all: [Shift]) -> Bool {
  @index < all.size and @slot < all[@index].trips.size and all[@index].trips[@slot].stops.has(@stop)
}

// Returns them from the oldest to the newest.
fn missed_orders(planner: Planner, all: [Shift]) -> List<Missed> {
  claim every older in result { older.is_in(all) }

  var missed = Map<OrderId, Missed>()
  for index, shift in all {
    for slot, trip in shift.trips {
      is_on_saving_trip = trip.saves_something()
      for stop in trip.stops {
        if stop.misses() == 0 { continue }
        missed[stop.bag.order.id] = Missed { stop, index, slot, is_on_saving_trip }
      }
    }
  }

  planner.line.keys().filter_map(id => missed.get(id))
}

// Returns the plan with the oldest order that should replace the trip at `place`, if any should.
fn with_older_order(
  planner: Planner,
  all: [Shift],
  place: Place,
  missed: [Missed],
  edit effort: Effort,
) -> List<Shift>? {
  proved require place.is_in(all), every older in missed { older.is_in(all) }
  proved require planner.is_valid()
  proved require planner.is_sound_plan(all)

  claim if result is some(changed) {
    has_same_riders(all, changed)
      and plan_has(:no_new_miss, all, changed)
      and planner.is_sound_plan(changed)
  }

  shift = all[place.index]
  if shift.trips[place.slot].saves_something() { return none }

  ahead = List.filled_by(all.size, index => trips_ahead(place, all, index, planner.now))

  // A backlog may have hundreds to try. If one from a trip that saves nothing can't go, that's
  // because the rider would be back too late, which rules out any such order that's as far.
  var too_late: Moment? = none, searches = 0
  for older in missed {
    // The trip's own orders are all late, so this stops at the oldest of them.
    if older.index == place.index and older.slot == place.slot { break }
    own = all[older.index]
    is_level =
      older.index != place.index and own.departure(older.slot, planner.now) == place.departure
    if older.slot < ahead[older.index] or is_level { continue }

    bag = older.stop.bag
    if bag.ready_at > place.departure.at or not shift.rider.can_carry([bag]) { continue }
    leaves_at = max(planner.now, max(shift.free_for(place.slot), bag.ready_at))
    if not would_gain(planner, older.stop, own, leaves_at, shift) { continue }

    back_at = leaves_at + planner.times.round_trip(bag.order.block)
    if not older.is_on_saving_trip and too_late is some(limit) and back_at >= limit { continue }
    if place.departure.is_pending and effort.is_spent(planner) { break }

    proof lemmas.is_on_no_earlier_trip(all, ahead, older.index, older.slot, bag.order.id)
    effort.add(1)
    if searches >= most_searches and displaces_any(planner, all, ahead, place, older) { continue }
    if leaving_with(planner, all, ahead, place, bag, edit effort) is some(changed) {
      return changed
    }

    searches += 1
    if not older.is_on_saving_trip { too_late = back_at }
  }

  none
}

// Returns how many of this rider's trips stay as they are, if an older order takes the place. Those
// that leave now all do. Of later ones that leave together, the first riders' have had their turn.
fn trips_ahead(place: Place, all: [Shift], index: Size, now: Moment) -> Size {
  require index < all.size

  claim if place.is_in(all) { result <= all[index].trips.size }

  if index == place.index { return place.slot }

  keeps_ties = index < place.index or not place.departure.is_pending
  var count = 0
  while all[index].departure(count, now) is some(own)
      and (own < place.departure or (keeps_ties and own == place.departure)) {
    count += 1
  }

  count
}

// Says whether leaving then with the taker would save the order, or bring it sooner if it's late.
fn would_gain(planner: Planner, was: Stop, own: Shift, leaves_at: Moment, taker: Shift) -> Bool {
  taken = Stop.straight(was.bag, leaves_at, planner.times)
  is_sooner = taken.arrives_at + taker.doubt < was.arrives_at + own.doubt
  taken.misses() < was.misses() or (was.is_late() and is_sooner)
}

// Says whether an on-time or frozen order would need a new place, if the older one took this place.
fn displaces_any(
  planner: Planner,
  all: [Shift],
  ahead: [Size],
  place: Place,
  older: Missed,
) -> Bool {
  proved require place.is_in(all), older.is_in(all)
  proved require planner.expects(older.stop.bag), is_behind(all, ahead, older.stop.bag.order.id)
  proved require planner.is_valid()
  proved require planner.is_sound_plan(all)

  // The bag may be another order's shortcut, so its own rider counts too.
  bag = older.stop.bag
  for index in [place.index, older.index] {
    kept = making_way(planner, all[index], ahead[index], bag, takes_it: index == place.index)
    if loses_any(all[index], kept, apart_from: bag) { return true }
  }

  false
}

fn loses_any(shift: Shift, kept: Shift, apart_from: Bag) -> Bool {
  placed = stops_by_order([kept])
  shift.trips.any(trip => trip.stops.any(was => {
    was.is_saved() and was.bag != apart_from and not placed.has(was.bag.order.id)
  }))
}

// Returns the plan in which the bag leaves from this place, unless that would harm another order.
fn leaving_with(
  planner: Planner,
  all: [Shift],
  ahead: [Size],
  place: Place,
  bag: Bag,
  edit effort: Effort,
) -> List<Shift>? {
  proved require place.is_in(all)
  proved require planner.expects(bag), is_behind(all, ahead, bag.order.id)
  proved require planner.is_valid()
  proved require planner.is_sound_plan(all)

  claim if result is some(changed) {
    has_same_riders(all, changed)
      and plan_has(:no_new_miss, all, changed)
      and planner.is_sound_plan(changed)
  }

  effort.add(steps_per_search)
  index = place.index
  fixed = Fixed.trips_until(place.departure)
  cleared = List.filled_by(
    all.size,
    at => making_way(planner, all[at], ahead[at], bag, takes_it: at == index),
  )
  var begun = try with_saved_orders(planner, cleared, all, fixed, edit effort)

  // Many riders may leave now, so only those whose trips had to change have their late orders
  // planned again. For a later trip they all do, which puts most of the rest in turn at one go.
  for at, shift in all {
    invariant every id: OrderId {
      every later in at..all.size {
        if later != index
            and places(all[later].trips, bag.order.id) == 0
            and places(all[later].trips, id) > 0 {
          every other in 0..all.size { other == later or places(begun[other].trips, id) == 0 }
        }
      }
    }

    is_involved =
      place.departure.is_pending or at == index or shift.arrival_of(bag.order.id) is not none
    if not is_involved and begun[at] == cleared[at] { begun[at] = shift }
  }

  changed = completed(planner, begun, fixed)
  effort.add(stops_by_order(changed).size - stops_by_order(begun).size)
  if has_no_new_miss(changed, all) { changed } else { none }
}

// Returns the shift with the bag as its trip at `from` if the rider takes it, and otherwise without
// it. From there on, this keeps only the trips that save something and lose nothing by the change.
fn making_way(planner: Planner, shift: Shift, from: Size, bag: Bag, takes_it: Bool) -> Shift {
  require from <= shift.trips.size
  proved require planner.is_valid(), planner.expects(bag), planner.is_sound(shift)
  proved require places(shift.trips[..from], bag.order.id) == 0

  claim is_same_rider(shift, result) and planner.is_sound(result)
  claim places(result.trips, bag.order.id) == Int(takes_it)
  claim every id: OrderId {
    id == bag.order.id or places(result.trips, id) <= places(shift.trips, id)
  }

  // The trips of a rider who has nothing to do with the bag only get earlier.
  claim if not takes_it and places(shift.trips, bag.order.id) == 0 {
    every trip in shift.trips {
      every was in trip.stops {
        if was.is_saved() { places(result.trips, was.bag.order.id) > 0 }
      }
    }
  }

  spec is_uninvolved = not takes_it and places(shift.trips, bag.order.id) == 0
  var kept = Shift { ..shift, trips: copy shift.trips[..from] }
  if takes_it { kept.trips.push(next_trip(planner, kept, [bag])) }
  for slot in from..shift.trips.size {
    invariant is_same_rider(shift, kept) and planner.is_sound(kept)
    invariant places(kept.trips, bag.order.id) == Int(takes_it)
    invariant every id: OrderId {
      id == bag.order.id or places(kept.trips, id) <= places(shift.trips[..slot], id)
    }

    invariant if is_uninvolved { kept.free_for(kept.trips.size) <= shift.free_for(slot) }
    invariant if is_uninvolved {
      every done in shift.trips[..slot] {
        every was in done.stops {
          if was.is_saved() { places(kept.trips, was.bag.order.id) > 0 }
        }
      }
    }

    trip = shift.trips[slot]
    proof lemmas.trip_runs_forward(trip, planner.times)
    if not trip.saves_something() { continue }

    others = trip.stops.filter(stop => stop.bag.order.id != bag.order.id)
    moved = next_trip(planner, kept, others.map(stop => stop.bag))
    prove every id: OrderId {
      visits(moved, id) == if id == bag.order.id { 0 } else { visits(trip, id) }
    }

    proof {
      if is_uninvolved { lemmas.sooner_throughout(moved, trip, planner.times) }
    }

    adds_no_miss = every at, was in others { moved.stops[at].has_no_new_miss_since(was) }
    if adds_no_miss and moved.saves_something() { kept.trips.push(moved) }
  }

  kept
}

fn next_trip(planner: Planner, shift: Shift, bags: [Bag]) -> Trip {
  free_at = max(shift.free_for(shift.trips.size), planner.now)
  Trip.of(shift.rider, bags, free_at, planner.times) else panic("a trip's bags fit its rider")
}

spec fn is_saved_in(all: [Shift], id: OrderId) -> Bool {
  any shift in all {
    any trip in shift.trips {
      any was in trip.stops { was.bag.order.id == id and was.is_saved() }
    }
  }
}

// Places the orders that were on time or frozen in `all` and are missing from `cleared`. Returns
// none if one of them can't be so again.
fn with_saved_orders(
  planner: Planner,
  cleared: [Shift],
  all: [Shift],
  fixed: Fixed,
  edit effort: Effort,
) -> List<Shift>? {
  proved require planner.is_valid()
  proved require planner.is_sound_plan(cleared)
  proved require planner.is_sound_plan(all)

  claim if result is some(shifts) {
    has_same_riders(cleared, shifts) and planner.is_sound_plan(shifts)
  }

  claim if result is some(shifts) {
    every id: OrderId {
      every at in 0..shifts.size {
        places(shifts[at].trips, id) == places(cleared[at].trips, id)
          or (is_saved_in(all, id) and not is_planned(cleared, id))
      }
    }
  }

  var shifts = copy cleared, placed = stops_by_order(cleared)
  for shift in all {
    invariant every id: OrderId { placed.has(id) == is_planned(shifts, id) }

    for trip in shift.trips {
      for was in trip.stops {
        if not was.is_saved() or placed.has(was.bag.order.id) { continue }
        effort.add(1)
        planner.place(edit shifts, was.bag, fixed)
        placed = stops_by_order(shifts)
        stop = try placed.get(was.bag.order.id)
        if not stop.has_no_new_miss_since(was) { return none }
      }
    }
  }

  shifts
}
