// A slow model of when a packed bag has to leave, which uses none of the library's helpers.
//
// It isn't kept past the longest wait for a rider who's at the depot, if they or a spare rider
// could leave with it now and make no order late or thaw. Nor is it left to be late or thaw, if a
// spare rider could save it, or could bring it sooner than a trip that it has to itself.

import /src/orders { Bag, OrderId }
import /src/travel { TravelTimes }
import /src/trips { Rider, Stop, Trip }

// A rider who's at the depot and wasn't told to leave.
pub data Standing { rider: Rider, since: Moment, trips: List<Trip> }

pub data WaitModel { riders: List<Standing>, now: Moment, times: TravelTimes, max_wait: Duration }

pub fn WaitModel.wrongly_held(self) -> List<OrderId> {
  @riders.flat_map(kept => {
    kept.trips
      .flat_map(trip => trip.stops.map(stop => stop.bag))
      .filter(bag => @is_held_too_long(kept, bag) and @could_go(kept, bag))
      .map(bag => bag.order.id)
  })
}

// Returns the orders on one rider's trips that a spare rider should have left with.
pub fn WaitModel.wrongly_left(self, trips: [Trip], free_at: Moment) -> List<OrderId> {
  trips
    .flat_map(trip => trip.stops.filter(stop => {
      others = trips.map(planned => planned.stops.filter(other => other != stop))
      stop.bag.is_packed
        and @is_worth_a_trip(stop, is_alone: trip.stops.size == 1)
        and @has_spare_rider_for(stop.bag, trip.rider)
        and @is_harmless([[stop]], @now)
        and @is_harmless(others, max(free_at, @now))
    }))
    .map(stop => stop.bag.order.id)
}

fn WaitModel.is_worth_a_trip(self, stop: Stop, is_alone: Bool) -> Bool {
  order = stop.bag.order
  if_taken = @now + @times.rides[0][order.block]
  thaws_at = order.stays_frozen_for.map(time => stop.bag.ready_at + time) else order.promised_by
  [order.promised_by, thaws_at].any(limit => {
    limit < stop.arrives_at and if_taken < stop.arrives_at and (if_taken <= limit or is_alone)
  })
}

// Another rider is here, can carry the bag, and would be back for any trip of their own.
fn WaitModel.has_spare_rider_for(self, bag: Bag, own: Rider) -> Bool {
  block = bag.order.block
  back_at = @now + @times.rides[0][block] + @times.handover + @times.rides[block][0]
  @riders.any(spare => {
    spare.rider != own
      and spare.trips.all(trip => back_at <= trip.leaves_at)
      and bag.order.load.grams <= spare.rider.capacity.grams
      and bag.order.load.milliliters <= spare.rider.capacity.milliliters
  })
}

fn WaitModel.is_held_too_long(self, kept: Standing, bag: Bag) -> Bool {
  leaves_at = kept.trips[0].leaves_at
  bag.is_packed
    and leaves_at > @now
    and leaves_at - bag.ready_at > @max_wait
    and leaves_at - kept.since > @max_wait
}

fn WaitModel.could_go(self, kept: Standing, bag: Bag) -> Bool {
  alone = kept.trips.flat_map(trip => trip.stops).filter(stop => stop.bag == bag)
  others = kept.trips.map(trip => trip.stops.filter(stop => stop.bag != bag))
  @is_harmless([alone] + others, @now)
    or (@has_spare_rider_for(bag, kept.rider)
      and @is_harmless([alone], @now)
      and @is_harmless(others, @now))
}

// Says whether one rider could ride these routes, from `start`, and let no order down.
fn WaitModel.is_harmless(self, routes: [List<Stop>], start: Moment) -> Bool {
  var clock = start
  for route in routes {
    if route.is_empty() { continue }
    for was in route { clock = max(clock, was.bag.ready_at) }

    var block = 0
    for was in route {
      order = was.bag.order
      clock += @times.rides[block][order.block]
      if was.arrives_at <= order.promised_by < clock { return false }
      if order.stays_frozen_for is some(time)
          and was.arrives_at <= was.bag.ready_at + time < clock {
        return false
      }

      clock += @times.handover
      block = order.block
    }

    clock += @times.rides[block][0]
  }

  true
}
