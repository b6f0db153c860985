// One trip from the depot and back, and the rules for changing it.

import ./guarantees { is_new_miss, stop_has, trip_has }
import ./orders { Bag, Load, OrderId }
import ./quote_rules
import ./rules { can_be_ridden, copies, takes_no_negative_time, visits }
import ./travel { TravelTimes, depot_block }

pub type RiderId = distinct Int
pub data Rider { id: RiderId, capacity: Load }

pub data Stop { bag: Bag, arrives_at: Moment }
pub data Trip { rider: Rider, leaves_at: Moment, stops: List<Stop>, back_at: Moment }

// Says whether the rider has room for the bags, along with those of any stops that they already
// have.
pub fn Rider.can_carry(self, bags: [Bag], along_with: [Stop] = []) -> Bool {
  total(bags, along_with, load => load.grams) <= @capacity.grams
    and total(bags, along_with, load => load.milliliters) <= @capacity.milliliters
}

fn total(bags: [Bag], stops: [Stop], measure: fn(Load) -> u32) -> i128 {
  bags.sum(bag => i128(measure(bag.order.load)))
    + stops.sum(stop => i128(measure(stop.bag.order.load)))
}

// Returns the trip that delivers the bags in this order, and leaves once they're all ready and
// the rider is free. Returns none if they're too much for the rider.
pub fn Trip.of(rider: Rider, bags: [Bag], free_at: Moment, times: TravelTimes) -> Trip? {
  claim (result is not none)
    == (bags.sum(bag => bag.order.load.grams) <= rider.capacity.grams
      and bags.sum(bag => bag.order.load.milliliters) <= rider.capacity.milliliters)
  claim if result is some(trip) {
    trip.rider == rider
      and trip.stops.map(stop => stop.bag) == bags
      and trip.leaves_at >= free_at
      and (bags.is_empty() or can_be_ridden(trip, times))
  }

  claim if result is some(trip) {
    trip.leaves_at == free_at or any bag in bags { trip.leaves_at == bag.ready_at }
  }

  claim if result is some(trip) {
    every id: OrderId { visits(trip, id) == copies(bags, id) }
  }

  if not rider.can_carry(bags) { return none }

  var leaves_at = free_at
  for bag in bags { leaves_at = max(leaves_at, bag.ready_at) }

  var stops = List<Stop>(), block = depot_block, sets_off_at = leaves_at
  for bag in bags {
    arrives_at = sets_off_at + times.ride(block, bag.order.block)
    stops.push(Stop { bag, arrives_at })
    block = bag.order.block
    sets_off_at = arrives_at + times.handover
  }

  Trip { rider, leaves_at, stops, back_at: sets_off_at + times.ride(block, depot_block) }
}

pub fn Trip.bags(self) -> List<Bag> {
  claim every id: OrderId { copies(result, id) == visits(self, id) }

  @stops.map(stop => stop.bag)
}

pub fn Trip.duration(self) -> Duration { @back_at - @leaves_at }

pub fn Trip.saves_something(self) -> Bool { @stops.any(stop => stop.is_saved()) }

// Says whether the trip could leave at this later time, and make none of its orders late.
pub fn Trip.can_be_held_until(self, time: Moment) -> Bool {
  @stops.all(stop => stop.can_move_to(stop.arrives_at + (time - @leaves_at)))
}

// Returns the trip with the bag as its stop at `position`, or none if that would overload the
// rider or make one of its other orders late.
pub fn Trip.joined_by(self, bag: Bag, position: Size, times: TravelTimes) -> Trip? {
  require position <= @stops.size

  claim if result is some(trip) {
    trip_has(:no_new_or_later_miss, self, trip)
      and trip.stops.size == @stops.size + 1
      and trip.stops[position].bag == bag
  }

  claim if result is some(trip) {
    trip.rider == @rider
      and trip.leaves_at >= @leaves_at
      and can_be_ridden(trip, times)
      and every stop in trip.stops {
        stop.bag == bag or any was in @stops { was.bag == stop.bag }
      }
  }

  claim if result is some(trip) {
    every id: OrderId {
      visits(trip, id) == visits(self, id) + Int(id == bag.order.id)
    }
  }

  var bags = @bags()
  bags.insert(position, bag)
  joined = try Trip.of(@rider, bags, @leaves_at, times)
  for at, stop in @stops {
    moved = joined.stops[if at < position { at } else { at + 1 }]
    if not stop.can_move_to(moved.arrives_at) { return none }
  }

  joined
}

// Returns the trip held until `time`, or none if that would make one of its orders late.
pub fn Trip.held_until(self, time: Moment) -> Trip? {
  claim if result is some(trip) { trip_has(:no_new_or_later_miss, self, trip) }

  claim if result is some(trip) {
    trip.rider == @rider and trip.leaves_at >= max(@leaves_at, time) and every stop in trip.stops {
      any was in @stops { was.bag == stop.bag }
    }
  }

  claim every times: TravelTimes {
    if result is some(trip) and takes_no_negative_time(times) and can_be_ridden(self, times) {
      can_be_ridden(trip, times)
    }
  }

  claim if result is some(trip) {
    every id: OrderId { visits(trip, id) == visits(self, id) }
  }

  if not @can_be_held_until(time) { return none }
  @moved_to(max(@leaves_at, time))
}

// Returns the trip with the same rides, leaving at another time.
pub fn Trip.moved_to(self, leaves_at: Moment) -> Trip {
  stops = @stops.map(stop => stop.moved_by(leaves_at - @leaves_at))
  Trip { rider: @rider, leaves_at, stops, back_at: leaves_at + @duration() }
}

// Returns the trip with this bag in place of its order's old one, and the same times.
pub fn Trip.with_bag(self, bag: Bag) -> Trip {
  claim result == quote_rules.with_bag(self, bag)
  claim every id: OrderId { visits(result, id) == visits(self, id) }

  stops =
    @stops.map(stop => if stop.bag.order.id == bag.order.id { Stop { ..stop, bag } } else { stop })
  Trip { ..self, stops }
}

// Returns the bag's stop if a rider leaves at this time and takes it straight there.
pub fn Stop.straight(bag: Bag, leaves_at: Moment, times: TravelTimes) -> Stop {
  Stop { bag, arrives_at: leaves_at + times.ride(depot_block, bag.order.block) }
}

pub fn Stop.moved_by(self, time: Duration) -> Stop {
  Stop { ..self, arrives_at: @arrives_at + time }
}

pub fn Stop.is_late(self) -> Bool { @arrives_at > @bag.order.promised_by }

pub fn Stop.thaws(self) -> Bool { @bag.thaws_at() is some(thaws_at) and @arrives_at > thaws_at }

// Says whether the order has something left to lose: its promise, or goods that are still frozen.
pub fn Stop.is_saved(self) -> Bool {
  not @is_late() or (@bag.thaws_at() is not none and not @thaws())
}

// Counts a broken promise and thawed goods apart, since one may be avoided when the other can't.
pub fn Stop.misses(self) -> Int { [@is_late(), @thaws()].count(is_missed => is_missed) }

pub fn Stop.has_no_new_miss_since(self, was: Stop) -> Bool {
  claim if result { stop_has(:no_new_miss, was, self) }
  claim result or @bag != was.bag or is_new_miss(was, self)

  @bag == was.bag and @misses() <= was.misses()
}

// An order can be delayed up to its deadline, and not at all if it's already past it.
pub fn Stop.can_move_to(self, arrival: Moment) -> Bool {
  arrival <= max(@arrives_at, @bag.deadline())
}
