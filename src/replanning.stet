// Makes a whole plan, without going back on the last one.
//
// Starting afresh makes the best use of news, such as a rider who's back early. But orders are
// placed greedily, so even good news can shuffle them in a way that makes one late. So the last
// plan is always carried forward, and a fresh one replaces it only if that makes no order late and
// thaws none.

import ./carryover { is_carried_over }
import ./guarantees { plan_has, shows_new_miss }
import ./orders { Bag, OrderId }
import ./planner { Fixed, Planner }
import ./retiming { LastPlan }
import ./rules {
  are_as_reported, fits, has_each_order_once, has_each_rider_once, has_same_riders, is_overdue,
  is_planned, leaves_nobody_out,
}
import ./shifts { Shift }
import ./trips { Stop, Trip }

// Returns the riders' shifts, given their empty ones and the last plan.
pub fn plan(planner: Planner, roster: [Shift], last: [Trip]) -> List<Shift> {
  proved require planner.is_valid()
  proved require every shift in roster { shift.trips.is_empty() }
  proved require has_each_rider_once(roster), has_each_order_once(last)

  claim has_same_riders(roster, result)
  claim planner.is_sound_plan(result)
  claim leaves_nobody_out(result, planner.line, planner.now)
  claim any retimed: List<Shift> {
    has_same_riders(roster, retimed)
      and is_carried_over(retimed, last, planner)
      and plan_has(:no_new_miss, retimed, result)
  }

  last_plan = LastPlan.of(last)
  fresh = completed(planner, roster, fixed: :no_trips)
  retimed = last_plan.retimed(planner, roster)
  carried = completed(planner, reconsidered(planner, last_plan, retimed, fresh), fixed: :no_trips)
  if has_no_new_miss(fresh, carried) { fresh } else { carried }
}

// Returns the shifts with some bags moved, where that makes no order late and thaws none.
//
// A delayed bag gives up its place if it doesn't need it, and so does a corrected one that's no
// longer nearby, unless it's late or thawing. An order that is, and that the fresh plan would bring
// sooner, moves if there's a sooner place. It picks before new orders do, or they'd pass it for as
// long as its rider was away.
fn reconsidered(planner: Planner, last: LastPlan, retimed: [Shift], fresh: [Shift]) -> List<Shift> {
  proved require planner.is_valid()
  proved require planner.is_sound_plan(retimed)

  claim has_same_riders(retimed, result)
  claim planner.is_sound_plan(result)
  claim plan_has(:no_new_miss, retimed, result)

  stops = stops_by_order(retimed)
  var all = copy retimed
  for bag in planner.placing_order(fixed: :no_trips) {
    stop = stops.get(bag.order.id) else continue
    is_astray = last.is_corrected(bag)
      and stop.misses() == 0
      and all.any(shift => shift.trips.any(trip => planner.is_out_of_the_way(trip, bag)))
    should_go = is_astray or last.is_delayed(bag)
    is_behind = stop.misses() > 0 and brings_sooner(fresh, all, bag)
    if not (should_go or is_behind) { continue }

    moved = placed_again(planner, all, bag)
    if (should_go or brings_sooner(moved, all, bag)) and has_no_new_miss(moved, all) { all = moved }
  }

  all
}

fn placed_again(planner: Planner, shifts: [Shift], bag: Bag) -> List<Shift> {
  proved require planner.is_valid(), planner.expects(bag)
  proved require planner.is_sound_plan(shifts)

  claim has_same_riders(shifts, result)
  claim planner.is_sound_plan(result)

  var all = copy shifts
  for edit shift in all {
    if shift.arrival_of(bag.order.id) is not none {
      shift = shift.without(bag.order.id, planner.now, planner.times)
    }
  }

  planner.place(edit all, bag, fixed: :no_trips)
  all
}

fn brings_sooner(changed: [Shift], shifts: [Shift], bag: Bag) -> Bool {
  likely_arrival(bag, changed) < likely_arrival(bag, shifts)
}

fn likely_arrival(bag: Bag, all: [Shift]) -> Moment {
  for shift in all {
    if shift.arrival_of(bag.order.id) is some(arrival) { return arrival + shift.doubt }
  }

  panic("a bag that's on a trip in one plan is on a trip in the others")
}

// Returns the shifts with the rest of the line added, apart from its slow bags.
pub fn completed(planner: Planner, begun: [Shift], fixed: Fixed) -> List<Shift> {
  proved require planner.is_valid()
  proved require planner.is_sound_plan(begun)

  claim has_same_riders(begun, result)
  claim planner.is_sound_plan(result)
  claim plan_has(:no_new_miss, begun, result)
  claim leaves_nobody_out(result, planner.line, planner.now)

  placed = stops_by_order(begun)
  var all = copy begun
  bags = planner.placing_order(fixed)
  for at, bag in bags {
    invariant every later in at..bags.size {
      is_planned(all, bags[later].order.id) == placed.has(bags[later].order.id)
    }

    invariant every done in bags[..at] {
      if not is_overdue(done, planner.now) and any shift in begun { fits(done, shift.rider) } {
        is_planned(all, done.order.id)
      }
    }

    if placed.has(bag.order.id) or bag.is_slow(planner.now) { continue }
    planner.place(edit all, bag, fixed)
  }

  all
}

pub fn has_no_new_miss(changed: [Shift], shifts: [Shift]) -> Bool {
  claim if result { plan_has(:no_new_miss, shifts, changed) }
  claim every line: Map<OrderId, Bag> {
    if are_as_reported(shifts, line)
        and are_as_reported(changed, line)
        and (every id: OrderId {
          if is_planned(shifts, id) { is_planned(changed, id) }
        }) {
      result or shows_new_miss(shifts, changed)
    }
  }

  after = stops_by_order(changed)
  prove every shift in shifts {
    every trip in shift.trips {
      every was in trip.stops { is_planned(shifts, was.bag.order.id) }
    }
  }

  shifts.all(
    shift => shift.trips.all(
      trip => trip.stops.all(
        was => after.get(was.bag.order.id) is some(stop) and stop.has_no_new_miss_since(was)
      )
    )
  )
}

pub fn stops_by_order(all: [Shift]) -> Map<OrderId, Stop> {
  claim every id: OrderId { result.has(id) == is_planned(all, id) }
  claim every id, stop in result { stop.bag.order.id == id }
  claim every _, stop in result {
    any shift in all {
      any trip in shift.trips { trip.stops.has(stop) }
    }
  }

  Map.of(stops_of(all), stop => (stop.bag.order.id, stop))
}

fn stops_of(all: [Shift]) -> List<Stop> {
  claim every stop in result {
    any shift in all {
      any trip in shift.trips { trip.stops.has(stop) }
    }
  }

  claim every shift in all {
    every trip in shift.trips {
      every stop in trip.stops { result.has(stop) }
    }
  }

  all.flat_map(shift => shift.stops())
}
