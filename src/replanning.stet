// Makes a whole plan, without going back on the last one.
//
// Starting afresh makes the best use of news, such as a rider who's back early. But orders are
// placed greedily, so even good news can shuffle them in a way that makes one late. So while the
// last plan still holds, a fresh one replaces it only if that makes none of its orders late.

import ./orders { Bag, OrderId }
import ./planner { Planner }
import ./rules { is_sound_shift }
import ./shifts { Shift }
import ./travel { depot_block }
import ./trips { Stop, Trip }

// Returns the riders' shifts, given their empty ones and the last plan.
pub fn plan(planner: Planner, roster: [Shift], last: [Trip]) -> List<Shift> {
  proved require every id, bag in planner.line { bag.order.id == id }
  proved require every shift in roster { shift.trips.is_empty() }

  claim result.map(shift => shift.rider) == roster.map(shift => shift.rider)
  claim every shift in result { is_sound_shift(shift, planner.line, planner.times) }

  fresh = completed(planner, roster)
  var begun = List<Shift>()
  for shift in roster {
    begun.push(carried_forward(planner, shift, last) else return fresh)
  }

  carried = completed(planner, begun)
  if is_no_worse(fresh, carried) { fresh } else { carried }
}

// Returns the shifts with the rest of the line added, apart from its slow bags.
fn completed(planner: Planner, begun: [Shift]) -> List<Shift> {
  proved require every id, bag in planner.line { bag.order.id == id }
  proved require every shift in begun { is_sound_shift(shift, planner.line, planner.times) }

  claim result.map(shift => shift.rider) == begun.map(shift => shift.rider)
  claim every shift in result { is_sound_shift(shift, planner.line, planner.times) }

  placed = Set.of(begun.flat_map(shift => shift.stops()).map(stop => stop.bag.order.id))
  var all = copy begun
  for bag in planner.line.values().sorted_by(waiting => goes_last(planner, waiting)) {
    if placed.has(bag.order.id) or bag.is_slow(planner.now) { continue }
    planner.place(edit all, bag)
  }

  all
}

// A bag that won't be packed in time for its own promise mustn't hold a rider back from others.
fn goes_last(planner: Planner, bag: Bag) -> Bool {
  ride = planner.times.ride(depot_block, bag.order.block)
  not bag.is_packed and bag.ready_at + ride > bag.order.promised_by
}

// Returns the shift with its rider's trips from the last plan, or none if they no longer hold.
// Keeping just the trips that do would let newer orders pass a late one again and again.
fn carried_forward(planner: Planner, empty: Shift, last: [Trip]) -> Shift? {
  proved require every id, bag in planner.line { bag.order.id == id }
  proved require empty.trips.is_empty()

  claim if result is some(carried) {
    carried.rider == empty.rider and is_sound_shift(carried, planner.line, planner.times)
  }

  var shift = copy empty
  for earlier in last {
    if earlier.rider.id != shift.rider.id { continue }

    bags = earlier.stops.filter_map(stop => unless_delayed(planner, stop.bag))
    if bags.is_empty() { continue }

    free_at = max(shift.free_for(shift.trips.size), planner.now)
    trip = try Trip.of(shift.rider, bags, free_at, planner.times)
    if trip.stops.any(stop => has_slipped(stop, earlier)) { return none }
    shift.trips.push(trip)
  }

  shift
}

// Returns the bag as it is now, unless it's canceled or later than the plan expected.
fn unless_delayed(planner: Planner, planned: Bag) -> Bag? {
  bag = try planner.line.get(planned.order.id)
  if bag.is_slow(planner.now) or bag.ready_at > planned.ready_at { none } else { bag }
}

fn has_slipped(stop: Stop, earlier: Trip) -> Bool {
  stop.misses() > 0
    and earlier.stops.any(
      was => was.bag.order.id == stop.bag.order.id and was.arrives_at < stop.arrives_at
    )
}

fn is_no_worse(fresh: [Shift], carried: [Shift]) -> Bool {
  before = misses_by_order(carried)
  misses_by_order(fresh).all((id, misses) => before.get(id) is some(allowed) and misses <= allowed)
}

fn misses_by_order(all: [Shift]) -> Map<OrderId, Int> {
  Map.of(all.flat_map(shift => shift.stops()), stop => (stop.bag.order.id, stop.misses()))
}
