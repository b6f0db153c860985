// A slow model of what one decision owes the next, which uses none of the library's helpers.
//
// Take the last decision's trips, and retime them for all that's been reported since. An order that
// was on time and still would be is on time in the new decision, and likewise for staying frozen.

import /src/orders { Bag, OrderId }
import /src/travel { TravelTimes }
import /src/trips { Rider, Stop, Trip }

// One rider's trips from the last decision, and how things stand now.
pub data CarryoverModel {
  rider: Rider,
  routes: List<List<Stop>>,
  free_at: Moment,
  now: Moment,
  waiting: Map<OrderId, Bag>,
  times: TravelTimes,
  max_wait: Duration,
}

// If several bags could be blamed for breaking up a trip, the library may pick any of them.
pub fn CarryoverModel.is_kept_by(self, trips: [Trip]) -> Bool {
  to_blame = @bags_to_blame()
  if not to_blame.is_empty() { return to_blame.any(id => @without(id).is_kept_by(trips)) }

  stops = trips.flat_map(trip => trip.stops)
  arrivals = @timetable(@ids()).arrivals
  @stops().all(was => {
    id = was.bag.order.id
    stop = stops.first_where(stop => stop.bag.order.id == id) else return false
    not @is_let_down(was, arrivals[id], stop.arrives_at)
  })
}

fn CarryoverModel.stops(self) -> List<Stop> { @routes.flat_map(route => route) }

fn CarryoverModel.ids(self) -> List<OrderId> { @stops().map(was => was.bag.order.id) }

fn CarryoverModel.bag(self, was: Stop) -> Bag { @waiting[was.bag.order.id] }

fn CarryoverModel.without(self, id: OrderId) -> CarryoverModel {
  CarryoverModel {
    ..self,
    routes: @routes.map(route => route.filter(was => was.bag.order.id != id)),
  }
}

fn is_late(bag: Bag, arrival: Moment) -> Bool { arrival > bag.order.promised_by }

fn thaws(bag: Bag, arrival: Moment) -> Bool {
  bag.order.stays_frozen_for is some(time) and arrival - bag.ready_at > time
}

// The order was fine in the last plan, and would be at `possible`, but isn't at `actual`.
fn CarryoverModel.is_let_down(self, was: Stop, possible: Moment, actual: Moment) -> Bool {
  bag = @bag(was)
  (is_late(bag, actual) and not is_late(bag, possible) and not is_late(was.bag, was.arrives_at))
    or (thaws(bag, actual) and not thaws(bag, possible) and not thaws(was.bag, was.arrives_at))
}

fn CarryoverModel.bags_to_blame(self) -> List<OrderId> {
  slow = @stops().first_where(was => not @bag(was).is_packed and @bag(was).ready_at <= @now)
  if slow is some(was) { return [was.bag.order.id] }

  var to_blame = @routes.flat_map(route => route.filter(was => @overloads(route, was)))
  if to_blame.is_empty() {
    to_blame = @routes.flat_map(route => @longer_rides(route)).filter(was => @correction_harms(was))
  }

  if to_blame.is_empty() {
    for slot, route in @routes {
      to_blame.append(route.filter(was => @passes_longest_wait(slot, was) or @delay_harms(was)))
    }
  }

  to_blame.map(was => was.bag.order.id)
}

fn CarryoverModel.overloads(self, route: [Stop], was: Stop) -> Bool {
  loads = route.map(stop => @bag(stop).order.load)
  is_heavy = loads.sum(load => Int(load.grams)) > @rider.capacity.grams
  is_bulky = loads.sum(load => Int(load.milliliters)) > @rider.capacity.milliliters
  load = @bag(was).order.load
  (is_heavy and load.grams > was.bag.order.load.grams)
    or (is_bulky and load.milliliters > was.bag.order.load.milliliters)
}

// A wait that would be too long with no delays isn't the fault of any.
fn CarryoverModel.passes_longest_wait(self, slot: Size, was: Stop) -> Bool {
  route = @routes[slot]
  rider_free_at = @timetable(@ids()).rider_free_at[slot]
  waiting_since = route.map(other => max(@bag(other).ready_at, rider_free_at)).min()
    else panic("the bag is on this route")
  limit = waiting_since + @max_wait
  @bag(was).ready_at > max(@timetable([]).leaves_at[slot], limit)
    and route.all(other => min(@bag(other).ready_at, other.bag.ready_at) <= limit)
}

fn CarryoverModel.delay_harms(self, was: Stop) -> Bool {
  @bag(was).ready_at > was.bag.ready_at and @stops().any(other => {
    id = other.bag.order.id
    delayed = @timetable([id, was.bag.order.id])
    @is_let_down(other, @timetable([id]).arrivals[id], delayed.arrivals[id])
  })
}

// Returns the stops whose correction lengthens the trip, if those after it are corrected too.
fn CarryoverModel.longer_rides(self, route: [Stop]) -> List<Stop> {
  var longer = List<Stop>()
  for at, was in route {
    if @length(route, corrected_from: at) > @length(route, corrected_from: at + 1) {
      longer.push(was)
    }
  }

  longer
}

fn CarryoverModel.length(self, route: [Stop], corrected_from: Size) -> Duration {
  blocks = route[..corrected_from].map(was => was.bag.order.block)
    + route[corrected_from..].map(was => @bag(was).order.block)
  var time = 0s, from = 0
  for block in blocks {
    time += @times.rides[from][block] + @times.handover
    from = block
  }

  if blocks.is_empty() { 0s } else { time + @times.rides[from][0] }
}

// An order that's behind this one suffers from the others' corrections.
fn CarryoverModel.correction_harms(self, was: Stop) -> Bool {
  stops = @stops()
  line = @waiting.keys()
  position = stops.find(was) else panic("the bag is on a route")
  stops[position + 1..].any(other => {
    id = other.bag.order.id
    alone = @corrected_only(id).timetable([id]).arrivals[id]
    actual = @timetable([id]).arrivals[id]
    is_older = line.first_where(each_id => each_id == id or each_id == was.bag.order.id) == id
    is_missed = is_late(@bag(other), actual) or thaws(@bag(other), actual)
    @is_let_down(other, alone, actual) or (is_older and is_missed and actual > alone)
  })
}

// Puts every other order back at its old block.
fn CarryoverModel.corrected_only(self, id: OrderId) -> CarryoverModel {
  var model = copy self
  for was in @stops() {
    if was.bag.order.id == id { continue }
    model.waiting[was.bag.order.id].order.block = was.bag.order.block
  }

  model
}

data Timetable {
  rider_free_at: List<Moment> = [],
  leaves_at: List<Moment> = [],
  arrivals: Map<OrderId, Moment> = Map(),
}

// Times the trips as though only these bags had been delayed.
fn CarryoverModel.timetable(self, delayed: [OrderId]) -> Timetable {
  var timetable = Timetable {}, clock = @free_at
  for route in @routes {
    timetable.rider_free_at.push(clock)
    for was in route {
      ready_at = @bag(was).ready_at
      counts = delayed.has(was.bag.order.id) or ready_at < was.bag.ready_at
      clock = max(max(clock, @now), if counts { ready_at } else { was.bag.ready_at })
    }

    timetable.leaves_at.push(clock)
    var block = 0
    for was in route {
      clock += @times.rides[block][@bag(was).order.block]
      timetable.arrivals[was.bag.order.id] = clock
      clock += @times.handover
      block = @bag(was).order.block
    }

    if not route.is_empty() { clock += @times.rides[block][0] }
  }

  timetable
}
