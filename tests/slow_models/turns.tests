// A slow model of when a trip may pass an order, which uses none of the library's helpers.
//
// A trip that saves nothing doesn't go ahead of an older order that's late or will thaw, if that
// one would gain by taking its place and harm nobody. It makes no difference when the trip leaves.

import /src/orders { Bag, OrderId }
import /src/travel { TravelTimes }
import /src/trips { RiderId, Stop, Trip }

// When a rider can first leave, and how much longer they may well be if that keeps being put off.
pub data Availability { from: Moment, doubt: Duration }

// The trips of one decision. Each rider's are in the order that they're ridden.
pub data TurnModel {
  leaving: List<Trip>,
  planned: List<Trip>,
  riders: Map<RiderId, Availability>,
  // The orders that were waiting, from the oldest to the newest.
  line: List<OrderId>,
  times: TravelTimes,
}

pub fn TurnModel.wrongly_passed(self) -> List<OrderId> {
  trips = @leaving + @planned
  var passed = List<OrderId>()
  for at, trip in trips {
    if trip.stops.any(is_saved) { continue }

    before = trips[..at].last_where(other => other.rider == trip.rider)
    behind = if at < @leaving.size {
      @planned
    } else {
      trips[at + 1..].filter(other => other.rider == trip.rider)
        + @planned.filter(other => other.rider != trip.rider and other.leaves_at > trip.leaves_at)
    }

    place = Place { trip, free_at: before?.back_at else @riders[trip.rider.id].from, behind }
    for later in behind {
      for stop in later.stops {
        if @has_the_turn(stop, later, place) and @is_harmless_to_take(stop.bag, place) {
          passed.push(stop.bag.order.id)
        }
      }
    }
  }

  passed
}

// A trip that saves nothing, when its rider is free for it, and the trips that it goes ahead of.
data Place { trip: Trip, free_at: Moment, behind: List<Trip> }

fn TurnModel.arrival_in(self, place: Place, bag: Bag) -> Moment {
  max(place.free_at, bag.ready_at) + @times.rides[0][bag.order.block]
}

fn TurnModel.has_the_turn(self, stop: Stop, own: Trip, place: Place) -> Bool {
  trip = place.trip
  order = stop.bag.order
  moved = Stop { ..stop, arrives_at: @arrival_in(place, stop.bag) }
  is_sooner =
    moved.arrives_at + @riders[trip.rider.id].doubt < stop.arrives_at + @riders[own.rider.id].doubt
  gains = (is_late(stop) and (is_sooner or not is_late(moved)))
    or (is_frozen(moved) and not is_frozen(stop))
  gains
    and not is_let_down(stop, moved)
    and trip.stops.all(other => @position_of(stop) < @position_of(other))
    and stop.bag.ready_at <= trip.leaves_at
    and order.load.grams <= trip.rider.capacity.grams
    and order.load.milliliters <= trip.rider.capacity.milliliters
}

fn TurnModel.position_of(self, stop: Stop) -> Int {
  @line.find(stop.bag.order.id) else panic("a planned order was waiting")
}

// The rider takes the bag alone, and the trips that save nothing go last, where it can't harm them.
// The other trips stay as they are, so the library may find a way where this doesn't.
fn TurnModel.is_harmless_to_take(self, bag: Bag, place: Place) -> Bool {
  back_at = @arrival_in(place, bag) + @times.handover + @times.rides[bag.order.block][0]
  place.behind.map(trip => trip.rider).all(rider => {
    trips = place.behind.filter(trip => trip.rider == rider)
    free_at = if rider == place.trip.rider { back_at } else { trips[0].leaves_at }
    @stay_saved(trips.filter(trip => trip.stops.any(is_saved)), free_at, without: bag)
  })
}

fn TurnModel.stay_saved(self, trips: [Trip], free_at: Moment, without: Bag) -> Bool {
  var clock = free_at
  for trip in trips {
    stops = trip.stops.filter(stop => stop.bag != without)
    if stops.is_empty() { continue }
    for stop in stops { clock = max(clock, stop.bag.ready_at) }

    var block = 0
    for was in stops {
      clock += @times.rides[block][was.bag.order.block]
      if is_let_down(was, Stop { ..was, arrives_at: clock }) { return false }
      clock += @times.handover
      block = was.bag.order.block
    }

    clock += @times.rides[block][0]
  }

  true
}

fn is_let_down(was: Stop, stop: Stop) -> Bool {
  (is_late(stop) and not is_late(was)) or (is_frozen(was) and not is_frozen(stop))
}

fn is_saved(stop: Stop) -> Bool { not is_late(stop) or is_frozen(stop) }

fn is_late(stop: Stop) -> Bool { stop.arrives_at > stop.bag.order.promised_by }

fn is_frozen(stop: Stop) -> Bool {
  stop.bag.order.stays_frozen_for is some(time) and stop.arrives_at - stop.bag.ready_at <= time
}
