// A slow model of the longest wait, which uses none of the library's helpers.
//
// A packed bag isn't kept past the longest wait for a rider who's at the depot, if they or an idle
// rider could leave with it now and make no order late or thaw.

import /src/orders { Bag, OrderId }
import /src/travel { TravelTimes }
import /src/trips { Rider, Stop, Trip }

// A rider who's at the depot and wasn't told to leave.
pub data Standing { rider: Rider, since: Moment, trips: List<Trip> }

pub data Forecourt { riders: List<Standing>, now: Moment, times: TravelTimes, max_wait: Duration }

pub fn Forecourt.wrongly_held(self) -> List<OrderId> {
  @riders.flat_map(kept => {
    kept.trips
      .flat_map(trip => trip.stops.map(stop => stop.bag))
      .filter(bag => @is_held_too_long(kept, bag) and @could_go(kept, bag))
      .map(bag => bag.order.id)
  })
}

fn Forecourt.is_held_too_long(self, kept: Standing, bag: Bag) -> Bool {
  leaves_at = kept.trips[0].leaves_at
  bag.is_packed
    and leaves_at > @now
    and leaves_at - bag.ready_at > @max_wait
    and leaves_at - kept.since > @max_wait
}

fn Forecourt.could_go(self, kept: Standing, bag: Bag) -> Bool {
  alone = kept.trips.flat_map(trip => trip.stops).filter(stop => stop.bag == bag)
  others = kept.trips.map(trip => trip.stops.filter(stop => stop.bag != bag))
  has_idle_rider = @riders.any(idle => {
    idle.trips.is_empty()
      and bag.order.load.grams <= idle.rider.capacity.grams
      and bag.order.load.milliliters <= idle.rider.capacity.milliliters
  })

  @is_harmless([alone] + others)
    or (has_idle_rider and @is_harmless([alone]) and @is_harmless(others))
}

// Says whether one rider could ride these routes, from now, and let no order down.
fn Forecourt.is_harmless(self, routes: [List<Stop>]) -> Bool {
  var clock = @now
  for route in routes {
    if route.is_empty() { continue }
    for was in route { clock = max(clock, was.bag.ready_at) }

    var block = 0
    for was in route {
      order = was.bag.order
      clock += @times.rides[block][order.block]
      if was.arrives_at <= order.promised_by < clock { return false }
      if order.stays_frozen_for is some(time)
          and was.arrives_at <= was.bag.ready_at + time < clock {
        return false
      }

      clock += @times.handover
      block = order.block
    }

    clock += @times.rides[block][0]
  }

  true
}
