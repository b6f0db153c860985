// The claims only cover calls that return. These try reports that no real day would give, since a
// panic or an endless loop would cost the service its depot.

import random
import /bundler { Depot }
import /src/orders { Load, Order, OrderId }
import /src/planner { Settings }
import /src/samples { minute }
import /src/travel { TravelTimes }
import /src/trips { Rider, RiderId }

// This is longer than all the time that a Moment can hold.
const forever_ms = 1 << 62

fn odd_duration(edit rng: random.Rng) -> Duration {
  if rng.below(12) == 0 { Duration.from_ms(forever_ms) } else { rng.below(6) * 1m }
}

// These come in any order, so the clock often runs backward.
fn odd_moment(edit rng: random.Rng) -> Moment {
  minute(rng.below(10)) + odd_duration(edit rng) - odd_duration(edit rng)
}

fn odd_load(edit rng: random.Rng) -> Load {
  amounts: List<u32> = [0, 1, 1, 2, 3, u32.max_value()]
  Load { grams: amounts[rng.below(6)], milliliters: amounts[rng.below(6)] }
}

fn odd_times(edit rng: random.Rng) -> TravelTimes {
  rides = List.filled_by(3, _ => List.filled_by(3, _ => odd_duration(edit rng)))
  TravelTimes { rides, handover: odd_duration(edit rng) }
}

fn odd_order(edit rng: random.Rng, id: OrderId) -> Order {
  Order {
    id,
    block: u32(rng.below(3)),
    load: odd_load(edit rng),
    promised_by: odd_moment(edit rng),
    stays_frozen_for: if rng.below(3) == 0 { odd_duration(edit rng) - 1m } else { none },
  }
}

fn report_anything(edit rng: random.Rng, edit depot: Depot, id: OrderId) {
  rider = RiderId(rng.below(4))
  time = odd_moment(edit rng)
  match rng.below(16) {
    0..=4 => depot.add_order(odd_order(edit rng, id), time)
    5..=7 => depot.bag_packed(id, odd_load(edit rng), time)
    8 => depot.bag_expected(id, time)
    9 => depot.cancel_order(id)
    10 => depot.add_rider(Rider { id: rider, capacity: odd_load(edit rng) }, time)
    11 => depot.remove_rider(rider)
    12 => depot.rider_expected(rider, time)
    13 | 14 => depot.rider_returned(rider, time)
    else => depot.set_travel_times(odd_times(edit rng))
  }
}

test "a decision is reached at the ends of time, with any loads and a clock that jumps" (
  seed: u32,
) {
  var rng = random.new(seed), sent = Set<OrderId>()
  settings = Settings { max_wait: odd_duration(edit rng), max_detour: odd_duration(edit rng) }
  var depot = Depot.new(settings, odd_times(edit rng))
  for step in 0..100 {
    for _ in 0..4 {
      id = OrderId(step / 4 + rng.below(8))
      report_anything(edit rng, edit depot, id) catch _ {}  // Many of these are rightly refused.
    }

    for stop in depot.decide(odd_moment(edit rng)).leaving.flat_map(trip => trip.stops) {
      expect not sent.has(stop.bag.order.id)
      sent.add(stop.bag.order.id)
    }
  }
}
