// A slow model of when a trip may pass a late order, which uses none of the library's helpers.
//
// A trip that saves nothing doesn't leave an older late order behind, if the rider could bring that
// one sooner and harm nobody.

import /src/orders { Bag, OrderId }
import /src/travel { TravelTimes }
import /src/trips { Stop, Trip }

// A trip that leaves now, and what its decision left behind.
pub data Departure {
  trip: Trip,
  planned: List<Trip>,
  // The orders that were waiting, from the oldest to the newest.
  line: List<OrderId>,
  times: TravelTimes,
}

pub fn Departure.wrongly_passed(self) -> List<OrderId> {
  if @trip.stops.any(is_saved) { return [] }

  @planned
    .flat_map(trip => trip.stops)
    .filter(stop => @has_the_turn(stop) and @is_harmless_to_take(stop.bag))
    .map(stop => stop.bag.order.id)
}

fn Departure.has_the_turn(self, stop: Stop) -> Bool {
  order = stop.bag.order
  is_late(stop)
    and @trip.stops.all(other => @position_of(stop) < @position_of(other))
    and stop.bag.is_packed
    and order.load.grams <= @trip.rider.capacity.grams
    and order.load.milliliters <= @trip.rider.capacity.milliliters
    and @trip.leaves_at + @times.rides[0][order.block] < stop.arrives_at
}

fn Departure.position_of(self, stop: Stop) -> Int {
  @line.find(stop.bag.order.id) else panic("a planned order was waiting")
}

// The rider takes the bag alone, and the trips that save nothing go last, where it can't harm them.
// The other trips stay as they are, so the library may find a way where this doesn't.
fn Departure.is_harmless_to_take(self, bag: Bag) -> Bool {
  block = bag.order.block
  back_at = @trip.leaves_at + @times.rides[0][block] + @times.handover + @times.rides[block][0]
  @planned.map(trip => trip.rider).all(rider => {
    trips = @planned.filter(trip => trip.rider == rider)
    free_at = if rider == @trip.rider { back_at } else { trips[0].leaves_at }
    @stay_saved(trips.filter(trip => trip.stops.any(is_saved)), free_at, without: bag)
  })
}

fn Departure.stay_saved(self, trips: [Trip], free_at: Moment, without: Bag) -> Bool {
  var clock = free_at
  for trip in trips {
    stops = trip.stops.filter(stop => stop.bag != without)
    if stops.is_empty() { continue }
    for stop in stops { clock = max(clock, stop.bag.ready_at) }

    var block = 0
    for was in stops {
      clock += @times.rides[block][was.bag.order.block]
      stop = Stop { ..was, arrives_at: clock }
      if is_late(stop) and not is_late(was) { return false }
      if is_frozen(was) and not is_frozen(stop) { return false }
      clock += @times.handover
      block = was.bag.order.block
    }

    clock += @times.rides[block][0]
  }

  true
}

fn is_saved(stop: Stop) -> Bool { not is_late(stop) or is_frozen(stop) }

fn is_late(stop: Stop) -> Bool { stop.arrives_at > stop.bag.order.promised_by }

fn is_frozen(stop: Stop) -> Bool {
  stop.bag.order.stays_frozen_for is some(time) and stop.arrives_at - stop.bag.ready_at <= time
}
