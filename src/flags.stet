// What the dispatcher should be told about an order.

import ./orders { Bag, OrderId }
import ./planner { Planner }
import ./rules {
  agrees, explains_absence, is_flagged, is_late_at, is_overdue, is_too_late_for, is_true_at,
  is_true_of, places, warns_of,
}
import ./shifts { Shift }
import ./trips { Stop, Trip }

pub type Concern =
  // It's on no trip, since its bag is overdue.
  | slow_bag
  // It's on no trip, since no rider on duty can carry it.
  | no_rider
  // It will be late as planned, but could be on time if it went ahead of other orders.
  | promise_at_risk
  // It would be late even if it went first, and any rider who's overdue were back now.
  | promise_lost
  // Its frozen goods will have thawed when it arrives.
  | will_thaw

pub data Flag { order: OrderId, concern: Concern }

// Flags the orders on these trips, given when each could arrive if it went first.
pub fn for_trips(trips: [Trip], best_case: fn(Stop) -> Moment) -> List<Flag> {
  claim every trip in trips {
    every stop in trip.stops { warns_of(result, stop.bag, stop.arrives_at) }
  }

  claim every flag in result { is_true_of(flag, trips) }

  var flags = List<Flag>()
  for trip in trips {
    for stop in trip.stops { flags.append(for_stop(stop, best_case(stop))) }
  }

  flags
}

// Flags the orders in line that are on none of these trips. A promise goes by when the riders were
// `reported` to be back, and thawing by when they're `likely` to be, as it does on a trip.
pub fn for_those_left_out(
  planner: Planner,
  reported: [Shift],
  likely: [Shift],
  trips: [Trip],
) -> List<Flag> {
  proved require planner.is_valid()

  claim every id, bag in planner.line {
    places(trips, id) > 0 or explains_absence(result, bag, planner.now, planner.times)
  }

  claim every flag in result {
    planner.line.has(flag.order) and places(trips, flag.order) == 0
  }

  claim every flag in result {
    planner.line.get(flag.order) is some(bag)
      and agrees(flag, bag, is_too_late_for(reported, bag, planner.now, planner.times))
  }

  claim every id, bag in planner.line {
    if places(trips, id) == 0 and is_too_late_for(reported, bag, planner.now, planner.times) {
      is_flagged(result, bag, :promise_lost)
    }
  }

  var flags = List<Flag>()
  for id, bag in planner.line {
    if trips.any(trip => trip.stops.any(stop => stop.bag.order.id == id)) { continue }
    arrival = planner.best_case(likely, bag)
    flags.append(for_unplanned(bag, arrival, planner.best_case(reported, bag), planner.now))
  }

  flags
}

// Flags an order that's on a trip, and could arrive by `best_case` if it went first.
fn for_stop(stop: Stop, best_case: Moment) -> List<Flag> {
  claim warns_of(result, stop.bag, stop.arrives_at)
  claim every flag in result { is_true_at(flag, stop.bag, stop.arrives_at) }
  claim is_flagged(result, stop.bag, :promise_lost)
    == is_late_at(stop.bag, min(stop.arrives_at, best_case))

  id = stop.bag.order.id
  var flags = List<Flag>()
  if stop.is_late() {
    is_lost = Stop { ..stop, arrives_at: best_case }.is_late()
    flags.push(Flag { order: id, concern: if is_lost { :promise_lost } else { :promise_at_risk } })
  }

  if stop.thaws() { flags.push(Flag { order: id, concern: :will_thaw }) }
  flags
}

// Flags an order that's on no trip. It has no planned time, so its promise is never just at risk.
fn for_unplanned(bag: Bag, arrival: Moment, best_case: Moment, now: Moment) -> List<Flag> {
  claim is_flagged(result, bag, :slow_bag) == is_overdue(bag, now)
  claim is_flagged(result, bag, :no_rider) == not is_overdue(bag, now)
  claim is_flagged(result, bag, :promise_lost) == is_late_at(bag, best_case)
  claim every flag in result { flag.order == bag.order.id }

  id = bag.order.id
  is_slow = bag.is_slow(now)
  var flags: List<Flag> = [Flag { order: id, concern: if is_slow { :slow_bag } else { :no_rider } }]
  if Stop { bag, arrives_at: best_case }.is_late() {
    flags.push(Flag { order: id, concern: :promise_lost })
  }

  // A slow bag's goods are still in the freezer.
  ready_at = if is_slow { now } else { bag.ready_at }
  if Stop { bag: Bag { ..bag, ready_at }, arrives_at: arrival }.thaws() {
    flags.push(Flag { order: id, concern: :will_thaw })
  }

  flags
}
