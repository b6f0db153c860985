// Makes a whole plan, without going back on the last one.
//
// Starting afresh makes the best use of news, such as a rider who's back early. But orders are
// placed greedily, so even good news can shuffle them in a way that makes one late. The last plan
// is therefore carried forward as well, and stands unless the fresh one keeps all that it keeps.

import ./orders { Bag, OrderId }
import ./planner { Planner }
import ./shifts { Shift }
import ./trips { Trip }

// Returns the riders' shifts, given their empty ones, the line of orders and the last plan.
pub fn plan(
  planner: Planner,
  roster: [Shift],
  line: Map<OrderId, Bag>,
  last: [Trip],
) -> List<Shift> {
  fresh = completed(planner, roster, line)
  carried =
    completed(planner, roster.map(shift => carried_forward(planner, shift, line, last)), line)
  if orders_on_time(fresh).has_all(orders_on_time(carried)) { fresh } else { carried }
}

// Returns the shifts with the rest of the line added, apart from its slow bags.
fn completed(planner: Planner, begun: [Shift], line: Map<OrderId, Bag>) -> List<Shift> {
  placed = Set.of(begun.flat_map(shift => shift.stops()).map(stop => stop.bag.order.id))
  var all = copy begun
  for id, bag in line {
    if not placed.has(id) and not bag.is_slow(planner.now) { planner.place(edit all, bag) }
  }

  all
}

// Returns the shift with those of its rider's last trips that still keep their promises.
fn carried_forward(planner: Planner, empty: Shift, line: Map<OrderId, Bag>, last: [Trip]) -> Shift {
  var shift = copy empty
  for earlier in last {
    if earlier.rider.id != shift.rider.id { continue }

    bags = earlier.stops.filter_map(stop => unless_delayed(stop.bag, line, planner.now))
    free_at = max(shift.free_for(shift.trips.size), planner.now)
    trip = Trip.of(shift.rider, bags, free_at, planner.times) else continue
    if is_worth_keeping(earlier, trip) { shift.trips.push(trip) }
  }

  shift
}

// Returns the bag as it is now, unless it's canceled or later than the plan expected.
fn unless_delayed(planned: Bag, line: Map<OrderId, Bag>, now: Moment) -> Bag? {
  bag = try line.get(planned.order.id)
  if bag.is_slow(now) or bag.ready_at > planned.ready_at { none } else { bag }
}

// A trip that has only late orders, or a newly late one, is dropped so that they can do better.
fn is_worth_keeping(earlier: Trip, trip: Trip) -> Bool {
  were_late = earlier.stops.filter(stop => not stop.is_on_time()).map(stop => stop.bag.order.id)
  trip.stops.any(stop => stop.is_on_time())
    and trip.stops.all(stop => stop.is_on_time() or were_late.has(stop.bag.order.id))
}

fn orders_on_time(all: [Shift]) -> Set<OrderId> {
  stops = all.flat_map(shift => shift.stops())
  Set.of(stops.filter(stop => stop.is_on_time()).map(stop => stop.bag.order.id))
}
