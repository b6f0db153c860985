// Keeps orders that are late or will thaw in turn, ahead of newer trips that save nothing.
//
// Placing an order never delays a late one, so an older order that needs a new place can end up
// behind newer ones that are late too. That's put right for each trip, from the first to leave to
// the last, whichever way the plan was made. A promise that's based on the plan then goes by it.

part turn_limits

import ./guarantees { plan_has }
import ./lemmas
import ./orders { Bag, OrderId }
import ./planner { Fixed, Planner }
import ./replanning { completed, has_no_new_miss, stops_by_order }
import ./rules { has_same_riders, is_behind, is_planned, is_same_rider, places, visits }
import ./shifts { Departure, Shift }
import ./trips { Stop, Trip }

// Returns the plan with an older order in place of each trip that saves nothing, wherever that
// makes no order late and thaws none. Once the effort is spent, only those that leave now are
// tried.
pub fn enforced(planner: Planner, plan: [Shift], edit effort: Effort) -> List<Shift> {
  proved require planner.is_valid()
  proved require planner.is_sound_plan(plan)

  claim has_same_riders(plan, result)
  claim planner.is_sound_plan(result)
  claim plan_has(:no_new_miss, plan, result)

  // One change may call for another. This ends, since each gets an order away that's older than
  // any that it keeps back.
  var all = copy plan, is_settled = false
  while not is_settled {
    is_settled = true
    var missed = missed_orders(planner, all), slots = List.filled(plan.size, Size(0))
    loop {
      (position, departure) = next_to_leave(all, slots, planner.now) else break
      if effort.is_spent_for(departure, planner) { break }
      slots[position.index] = position.slot + 1
      if all[position.index].trips[position.slot].saves_something() { continue }

      opening = Opening.new(planner, all, position, departure)
      all = opening.with_older_order(missed, edit effort) else continue
      missed = missed_orders(planner, all)
      is_settled = false
    }
  }

  all
}

// The trip at `slot` of the shift at `index`.
data Position { index: Size, slot: Size }

spec fn Position.is_in(self, all: [Shift]) -> Bool {
  @index < all.size and @slot < all[@index].trips.size
}

// Returns the trip that leaves first, among those at each rider's slot.
fn next_to_leave(all: [Shift], slots: [Size], now: Moment) -> (Position, Departure)? {
  require slots.size == all.size

  claim if result is some((position, _)) { position.is_in(all) }

  var first: (Position, Departure)? = none
  for index, slot in slots {
    departure = all[index].departure(slot, now) else continue
    if first is some((_, soonest)) and soonest <= departure { continue }
    first = (Position { index, slot }, departure)
  }

  first
}

// An order that's planned to be late or to thaw.
data Missed { stop: Stop, position: Position, is_on_saving_trip: Bool }

spec fn Missed.is_in(self, all: [Shift]) -> Bool {
  @position.is_in(all) and all[@position.index].trips[@position.slot].stops.has(@stop)
}

// Returns them from the oldest to the newest.
fn missed_orders(planner: Planner, all: [Shift]) -> List<Missed> {
  claim every older in result { older.is_in(all) }

  var missed = Map<OrderId, Missed>()
  for index, shift in all {
    for slot, trip in shift.trips {
      position = Position { index, slot }
      is_on_saving_trip = trip.saves_something()
      for stop in trip.stops {
        if stop.misses() == 0 { continue }
        missed[stop.bag.order.id] = Missed { stop, position, is_on_saving_trip }
      }
    }
  }

  planner.line.keys().filter_map(id => missed.get(id))
}

// The place of a trip that saves nothing, which an older order may take.
type Opening {
  planner: Planner,
  plan: [Shift],
  position: Position,
  departure: Departure,
  // How many of each rider's trips stay as they are, if an older order does take it.
  ahead: List<Size>,
}
  claim @planner.is_valid() and @planner.is_sound_plan(@plan) and @position.is_in(@plan)
  claim @ahead.size == @plan.size
    and every index, shift in @plan { @ahead[index] <= shift.trips.size }

fn Opening.new(
  planner: Planner,
  plan: [Shift],
  position: Position,
  departure: Departure,
) -> Opening {
  proved require planner.is_valid(), planner.is_sound_plan(plan), position.is_in(plan)

  // The trips that leave now all stay. Of later ones that leave together, the first riders' have
  // had their turn.
  ahead = List.filled_by(plan.size, index => {
    if index == position.index { return position.slot }
    keeps_ties = index < position.index or not departure.is_pending
    trips_before(departure, plan[index], keeps_ties, planner.now)
  })

  Opening { planner, plan, position, departure, ahead }
}

fn trips_before(departure: Departure, shift: Shift, counts_ties: Bool, now: Moment) -> Size {
  claim result <= shift.trips.size

  var count = 0
  while shift.departure(count, now) is some(own)
      and (own < departure or (counts_ties and own == departure)) {
    count += 1
  }

  count
}

// The order is on none of the trips that stay as they are.
spec fn Opening.could_take(self, bag: Bag) -> Bool {
  @planner.expects(bag) and is_behind(@plan, @ahead, bag.order.id)
}

// Returns the plan with the oldest order that should take the opening, if any should.
fn Opening.with_older_order(self, missed: [Missed], edit effort: Effort) -> List<Shift>? {
  proved require every older in missed { older.is_in(@plan) }

  claim if result is some(changed) {
    has_same_riders(@plan, changed)
      and plan_has(:no_new_miss, @plan, changed)
      and @planner.is_sound_plan(changed)
  }

  var failures = Failures {}
  for older in missed {
    // The trip's own orders are all late, so this stops at the oldest of them.
    if older.position == @position { break }
    if not @is_turn_of(older) { continue }

    proof lemmas.is_on_no_earlier_trip(
      @plan, @ahead, older.position.index, older.position.slot, older.stop.bag.order.id,
    )
    if not is_worth_a_search(self, older, failures, edit effort) { continue }
    if @taken_by(older.stop.bag, edit effort) is some(changed) { return changed }
    failures.add(self, older)
  }

  none
}

// An older order has the turn if it's planned to leave after the opening's trip, could leave in its
// place, and would gain by that.
fn Opening.is_turn_of(self, older: Missed) -> Bool {
  proved require older.is_in(@plan)

  claim if result { @ahead[older.position.index] <= older.position.slot }

  bag = older.stop.bag
  @goes_ahead_of(older.position)
    and bag.ready_at <= @departure.at
    and @plan[@position.index].rider.can_carry([bag])
    and @would_gain(older)
}

// A trip doesn't go ahead of another rider's that leaves at the same time.
fn Opening.goes_ahead_of(self, other: Position) -> Bool {
  proved require other.is_in(@plan)

  other.slot >= @ahead[other.index]
    and (other.index == @position.index
      or @plan[other.index].departure(other.slot, @planner.now) != @departure)
}

// Says whether taking the opening would save the order, or bring it sooner if it's late.
fn Opening.would_gain(self, older: Missed) -> Bool {
  proved require older.is_in(@plan)

  was = older.stop
  taken = Stop.straight(was.bag, @leaves_at(was.bag), @planner.times)
  is_sooner = taken.arrives_at + @plan[@position.index].doubt
    < was.arrives_at + @plan[older.position.index].doubt
  taken.misses() < was.misses() or (was.is_late() and is_sooner)
}

// Returns when the rider would leave, if they took just this bag.
fn Opening.leaves_at(self, bag: Bag) -> Moment {
  max(@planner.now, max(@plan[@position.index].free_for(@position.slot), bag.ready_at))
}

fn Opening.back_at(self, bag: Bag) -> Moment {
  @leaves_at(bag) + @planner.times.round_trip(bag.order.block)
}

// Says whether an on-time or frozen order would need a new place, if the older one took this one.
fn Opening.displaces_any(self, older: Missed) -> Bool {
  proved require older.is_in(@plan), @could_take(older.stop.bag)

  // The bag may be another order's shortcut, so its own rider counts too.
  bag = older.stop.bag
  for index in [@position.index, older.position.index] {
    if loses_any(@plan[index], @cleared_for(bag, index), apart_from: bag) { return true }
  }

  false
}

// Returns the shift at `index`, once it has made way for the bag to take the opening.
fn Opening.cleared_for(self, bag: Bag, index: Size) -> Shift {
  require index < @plan.size
  proved require @could_take(bag)

  making_way(@planner, @plan[index], @ahead[index], bag, takes_it: index == @position.index)
}

fn loses_any(shift: Shift, kept: Shift, apart_from: Bag) -> Bool {
  placed = stops_by_order([kept])
  shift.trips.any(trip => trip.stops.any(was => {
    was.is_saved() and was.bag != apart_from and not placed.has(was.bag.order.id)
  }))
}

// Returns the plan in which the bag takes the opening, unless that would make another order late or
// thaw it.
fn Opening.taken_by(self, bag: Bag, edit effort: Effort) -> List<Shift>? {
  proved require @could_take(bag)

  claim if result is some(changed) {
    has_same_riders(@plan, changed)
      and plan_has(:no_new_miss, @plan, changed)
      and @planner.is_sound_plan(changed)
  }

  effort.add(steps_per_search)
  fixed = Fixed.trips_until(@departure)
  cleared = List.filled_by(@plan.size, index => @cleared_for(bag, index))
  var begun = try with_saved_orders(@planner, cleared, @plan, fixed, edit effort)

  // Many riders may leave now, so only those whose trips had to change have their late orders
  // planned again. For a later trip they all do, which puts most of the rest in turn at one go.
  for at, shift in @plan {
    invariant every id: OrderId {
      every later in at..@plan.size {
        if later != @position.index
            and places(@plan[later].trips, bag.order.id) == 0
            and places(@plan[later].trips, id) > 0 {
          every other in 0..@plan.size { other == later or places(begun[other].trips, id) == 0 }
        }
      }
    }

    is_involved =
      @departure.is_pending or at == @position.index or shift.arrival_of(bag.order.id) is not none
    if not is_involved and begun[at] == cleared[at] { begun[at] = shift }
  }

  changed = completed(@planner, begun, fixed)
  effort.add(stops_by_order(changed).size - stops_by_order(begun).size)
  if has_no_new_miss(changed, @plan) { changed } else { none }
}

// Returns the shift with the bag as its trip at `from` if the rider takes it, and otherwise without
// it. From there on, this keeps only the trips that save something and lose nothing by the change.
fn making_way(planner: Planner, shift: Shift, from: Size, bag: Bag, takes_it: Bool) -> Shift {
  require from <= shift.trips.size
  proved require planner.is_valid(), planner.expects(bag), planner.is_sound(shift)
  proved require places(shift.trips[..from], bag.order.id) == 0

  claim is_same_rider(shift, result) and planner.is_sound(result)
  claim places(result.trips, bag.order.id) == Int(takes_it)
  claim every id: OrderId {
    id == bag.order.id or places(result.trips, id) <= places(shift.trips, id)
  }

  // The trips of a rider who has nothing to do with the bag only get earlier.
  claim if not takes_it and places(shift.trips, bag.order.id) == 0 {
    every trip in shift.trips {
      every was in trip.stops {
        if was.is_saved() { places(result.trips, was.bag.order.id) > 0 }
      }
    }
  }

  spec is_uninvolved = not takes_it and places(shift.trips, bag.order.id) == 0
  var kept = Shift { ..shift, trips: copy shift.trips[..from] }
  if takes_it { kept.trips.push(next_trip(planner, kept, [bag])) }
  for slot in from..shift.trips.size {
    invariant is_same_rider(shift, kept) and planner.is_sound(kept)
    invariant places(kept.trips, bag.order.id) == Int(takes_it)
    invariant every id: OrderId {
      id == bag.order.id or places(kept.trips, id) <= places(shift.trips[..slot], id)
    }

    invariant if is_uninvolved { kept.free_for(kept.trips.size) <= shift.free_for(slot) }
    invariant if is_uninvolved {
      every done in shift.trips[..slot] {
        every was in done.stops {
          if was.is_saved() { places(kept.trips, was.bag.order.id) > 0 }
        }
      }
    }

    trip = shift.trips[slot]
    proof lemmas.trip_runs_forward(trip, planner.times)
    if not trip.saves_something() { continue }

    others = trip.stops.filter(stop => stop.bag.order.id != bag.order.id)
    moved = next_trip(planner, kept, others.map(stop => stop.bag))
    prove every id: OrderId {
      visits(moved, id) == if id == bag.order.id { 0 } else { visits(trip, id) }
    }

    proof {
      if is_uninvolved { lemmas.sooner_throughout(moved, trip, planner.times) }
    }

    adds_no_miss = every at, was in others { moved.stops[at].has_no_new_miss_since(was) }
    if adds_no_miss and moved.saves_something() { kept.trips.push(moved) }
  }

  kept
}

fn next_trip(planner: Planner, shift: Shift, bags: [Bag]) -> Trip {
  free_at = max(shift.free_for(shift.trips.size), planner.now)
  Trip.of(shift.rider, bags, free_at, planner.times) else panic("a trip's bags fit its rider")
}

spec fn is_saved_in(all: [Shift], id: OrderId) -> Bool {
  any shift in all {
    any trip in shift.trips {
      any was in trip.stops { was.bag.order.id == id and was.is_saved() }
    }
  }
}

// Places the orders that were on time or frozen in `all` and are missing from `cleared`. Returns
// none if one of them can't be so again.
fn with_saved_orders(
  planner: Planner,
  cleared: [Shift],
  all: [Shift],
  fixed: Fixed,
  edit effort: Effort,
) -> List<Shift>? {
  proved require planner.is_valid()
  proved require planner.is_sound_plan(cleared)
  proved require planner.is_sound_plan(all)

  claim if result is some(shifts) {
    has_same_riders(cleared, shifts) and planner.is_sound_plan(shifts)
  }

  claim if result is some(shifts) {
    every id: OrderId {
      every at in 0..shifts.size {
        places(shifts[at].trips, id) == places(cleared[at].trips, id)
          or (is_saved_in(all, id) and not is_planned(cleared, id))
      }
    }
  }

  var shifts = copy cleared, placed = stops_by_order(cleared)
  for shift in all {
    invariant every id: OrderId { placed.has(id) == is_planned(shifts, id) }

    for trip in shift.trips {
      for was in trip.stops {
        if not was.is_saved() or placed.has(was.bag.order.id) { continue }
        effort.add(1)
        planner.place(edit shifts, was.bag, fixed)
        placed = stops_by_order(shifts)
        stop = try placed.get(was.bag.order.id)
        if not stop.has_no_new_miss_since(was) { return none }
      }
    }
  }

  shifts
}
