// Values that the tests share. tests/depots.tests builds whole depots from them.

import ./orders { Bag, Load, Order, OrderId }
import ./planner { Settings }
import ./travel { Block, TravelTimes }
import ./trips { Rider, RiderId, Trip }

pub fn minute(count: Int) -> Moment { Moment.epoch() + count * 1m }

// One street, with the depot in the middle. Blocks 1 to 5 are that many minutes to the east, and
// blocks 6 to 10 are 1 to 5 minutes to the west. A handover takes a minute.
pub fn street() -> TravelTimes {
  places = [0, 1, 2, 3, 4, 5, -1, -2, -3, -4, -5]
  TravelTimes { rides: places.map(from => places.map(to => (to - from).abs() * 1m)), handover: 1m }
}

pub const street_settings = Settings { max_wait: 2m, max_detour: 2m }

pub fn load(kilos: u32, liters: u32 = 1) -> Load {
  Load { grams: kilos * 1000, milliliters: liters * 1000 }
}

pub fn rider(id: Int, kilos: u32 = 10) -> Rider {
  Rider { id: RiderId(id), capacity: load(kilos, liters: 40) }
}

pub fn order(id: Int, block: Block, due: Int, kilos: u32 = 1, liters: u32 = 1) -> Order {
  Order { id: OrderId(id), block, load: load(kilos, liters), promised_by: minute(due) }
}

// A rider can carry only one of these at a time, unless they take 20 kg or more.
pub fn heavy(id: Int, due: Int, block: Block = 1) -> Order { order(id, block, due, kilos: 10) }

// This is for a promise that isn't on a whole minute.
pub fn due_later(contents: Order, time: Duration) -> Order {
  Order { ..contents, promised_by: contents.promised_by + time }
}

pub fn frozen(contents: Order, lasts: Duration) -> Order {
  Order { ..contents, stays_frozen_for: lasts }
}

// A bag that was packed at minute 0.
pub fn packed(contents: Order) -> Bag {
  Bag { order: contents, ready_at: minute(0), is_packed: true }
}

pub fn packing(contents: Order, ready: Int) -> Bag {
  Bag { order: contents, ready_at: minute(ready), is_packed: false }
}

pub fn line_of(bags: [Bag]) -> Map<OrderId, Bag> { Map.of(bags, bag => (bag.order.id, bag)) }

// "r1 leaves 2: #7 at 5:30" says that rider 1 leaves at minute 2, and reaches order 7 at 30 seconds
// past minute 5.
pub fn describe(trip: Trip) -> Text {
  stops = trip.stops.map(stop => "#{Int(stop.bag.order.id)} at {clock(stop.arrives_at)}")
  "r{Int(trip.rider.id)} leaves {clock(trip.leaves_at)}: {stops.join(", ")}"
}

fn clock(time: Moment) -> Text {
  minutes = (time - minute(0)) / 1m
  rest = time - minute(minutes)
  if rest == 0s { return "{minutes}" }

  padding = if rest < 10s { "0" } else { "" }
  "{minutes}:{padding}{rest.float_seconds()}"
}
