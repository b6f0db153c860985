// The terms that the claims use. They're written apart from the code and call none of it, so that
// one slip can't change both.

import ./flags { Concern, Flag }
import ./orders { Bag, OrderId }
import ./shifts { Shift }
import ./travel { Block, TravelTimes }
import ./trips { Rider, RiderId, Stop, Trip }

pub spec fn is_within_limits(trip: Trip) -> Bool {
  trip.stops.sum(stop => stop.bag.order.load.grams) <= trip.rider.capacity.grams
    and trip.stops.sum(stop => stop.bag.order.load.milliliters) <= trip.rider.capacity.milliliters
}

pub spec fn are_within_limits(bags: [Bag], rider: Rider) -> Bool {
  bags.sum(bag => bag.order.load.grams) <= rider.capacity.grams
    and bags.sum(bag => bag.order.load.milliliters) <= rider.capacity.milliliters
}

// Each door is reached at normal riding speed, after a full handover at the one before.
pub spec fn is_at_normal_speed(leaves_at: Moment, stops: [Stop], times: TravelTimes) -> Bool {
  every at, stop in stops {
    stop.arrives_at
      == if at == 0 {
        leaves_at + ride(times, 0, stop.bag.order.block)
      } else {
        stops[at - 1].arrives_at
          + times.handover
          + ride(times, stops[at - 1].bag.order.block, stop.bag.order.block)
      }
  }
}

// The rider rides straight back after the last handover.
pub spec fn is_back_at_normal_speed(trip: Trip, times: TravelTimes) -> Bool {
  trip.stops.last() is some(last)
    and trip.back_at == last.arrives_at + times.handover + ride(times, last.bag.order.block, 0)
}

pub spec fn takes_no_negative_time(times: TravelTimes) -> Bool {
  times.handover >= 0s and every row in times.rides {
    every time in row { time >= 0s }
  }
}

// A rider could ride the trip as it's written, if they were at the depot when it leaves.
pub spec fn can_be_ridden(trip: Trip, times: TravelTimes) -> Bool {
  is_within_limits(trip)
    and is_at_normal_speed(trip.leaves_at, trip.stops, times)
    and is_back_at_normal_speed(trip, times)
    and every stop in trip.stops { stop.bag.ready_at <= trip.leaves_at }
}

pub spec fn runs_forward(trip: Trip) -> Bool {
  trip.leaves_at <= trip.back_at and every stop in trip.stops { trip.leaves_at <= stop.arrives_at }
}

pub spec fn ride(times: TravelTimes, from: Block, to: Block) -> Duration {
  times.rides.get(from)?.get(to) else 0s
}

// The times are the newer ones, except that a block that they leave out keeps its earlier rides.
pub spec fn is_updated_by(newer: TravelTimes, before: TravelTimes, after: TravelTimes) -> Bool {
  size = max(before.rides.size, newer.rides.size)
  after.handover == newer.handover and after.rides.size == size and every from in 0..size {
    every to in 0..size {
      latest = if max(from, to) < newer.rides.size { newer } else { before }
      after.rides[from].get(to) == latest.rides[from].get(to)
    }
  }
}

pub spec fn is_overdue(bag: Bag, now: Moment) -> Bool { not bag.is_packed and bag.ready_at <= now }

// The bag is as it was last reported, and is either packed or still expected.
pub spec fn is_expected(bag: Bag, line: Map<OrderId, Bag>, now: Moment) -> Bool {
  line.get(bag.order.id) == bag and not is_overdue(bag, now)
}

pub spec fn are_expected(bags: [Bag], line: Map<OrderId, Bag>, now: Moment) -> Bool {
  every bag in bags { is_expected(bag, line, now) }
}

pub spec fn is_sound(trip: Trip, line: Map<OrderId, Bag>, now: Moment, times: TravelTimes) -> Bool {
  can_be_ridden(trip, times)
    and trip.leaves_at >= now
    and every stop in trip.stops { is_expected(stop.bag, line, now) }
}

// Each trip leaves once its rider is back from the one before.
pub spec fn are_in_sequence(trips: [Trip], free_at: Moment) -> Bool {
  every at, trip in trips {
    trip.leaves_at >= if at == 0 { free_at } else { trips[at - 1].back_at }
  }
}

pub spec fn is_sound_shift(
  shift: Shift,
  line: Map<OrderId, Bag>,
  now: Moment,
  times: TravelTimes,
) -> Bool {
  are_in_sequence(shift.trips, shift.free_at) and every trip in shift.trips {
    trip.rider == shift.rider and is_sound(trip, line, now, times)
  }
}

// Returns when the rider is at the depot for the trip at `slot`.
pub spec fn free_for(shift: Shift, slot: Int) -> Moment {
  shift.trips.get(slot - 1)?.back_at else shift.free_at
}

// Each trip leaves as soon as its rider and its bags are ready.
pub spec fn is_prompt(shift: Shift, now: Moment) -> Bool {
  every slot, trip in shift.trips {
    trip.leaves_at <= max(now, free_for(shift, slot))
      or any stop in trip.stops { trip.leaves_at <= stop.bag.ready_at }
  }
}

pub spec fn follows(trips: [Trip], routes: [List<Bag>]) -> Bool {
  trips.map(trip => trip.stops.map(stop => stop.bag)) == routes.filter(bags => not bags.is_empty())
}

pub spec fn other_routes(shift: Shift, ids: [OrderId]) -> [List<Bag>] {
  shift.trips.map(trip => trip.stops.map(stop => stop.bag).filter(bag => not ids.has(bag.order.id)))
}

// The rider rides these routes one after another, as soon as they can. That fixes every time.
pub spec fn is_timetable(
  shift: Shift,
  routes: [List<Bag>],
  line: Map<OrderId, Bag>,
  now: Moment,
  times: TravelTimes,
) -> Bool {
  follows(shift.trips, routes) and is_prompt(shift, now) and is_sound_shift(shift, line, now, times)
}

pub spec fn has_same_trips(shifts: [Shift], trips: [Trip]) -> Bool {
  (every trip in trips {
    any shift in shifts { shift.trips.has(trip) }
  })
    and every shift in shifts {
      every trip in shift.trips { trips.has(trip) }
    }
}

// No rider is on two trips at once.
pub spec fn never_overlap(trips: [Trip]) -> Bool {
  every one in trips {
    every other in trips {
      if one.rider.id == other.rider.id and one != other {
        one.back_at <= other.leaves_at or other.back_at <= one.leaves_at
      }
    }
  }
}

// The shifts differ only in their trips.
pub spec fn is_same_rider(one: Shift, other: Shift) -> Bool {
  one.rider == other.rider and one.is_away == other.is_away and one.free_at == other.free_at
}

pub spec fn has_same_riders(before: [Shift], after: [Shift]) -> Bool {
  after.size == before.size and every at in 0..before.size { is_same_rider(before[at], after[at]) }
}

pub spec fn has_each_rider_once(shifts: [Shift]) -> Bool {
  shifts.all_distinct(shift => shift.rider.id)
}

pub spec fn carries(trip: Trip, id: OrderId) -> Bool {
  any stop in trip.stops { stop.bag.order.id == id }
}

pub spec fn fits(bag: Bag, rider: Rider) -> Bool {
  bag.order.load.grams <= rider.capacity.grams
    and bag.order.load.milliliters <= rider.capacity.milliliters
}

// How many of these bags are the order's.
pub spec fn copies(bags: [Bag], id: OrderId) -> Int { bags.count(bag => bag.order.id == id) }

// How many of the trip's stops are for the order.
pub spec fn visits(trip: Trip, id: OrderId) -> Int {
  claim result >= 0 and (result > 0) == carries(trip, id)

  trip.stops.count(stop => stop.bag.order.id == id)
}

// How many places the order has on these trips.
pub spec fn places(trips: [Trip], id: OrderId) -> Int {
  claim result >= 0 and (result > 0) == any trip in trips { carries(trip, id) }

  trips.sum(trip => visits(trip, id))
}

pub spec fn has_each_order_once(trips: [Trip]) -> Bool {
  every id: OrderId { places(trips, id) <= 1 }
}

pub spec fn trips_of(rider: RiderId, trips: [Trip]) -> [Trip] {
  trips.filter(trip => trip.rider.id == rider)
}

pub spec fn is_planned(shifts: [Shift], id: OrderId) -> Bool {
  any shift in shifts { places(shift.trips, id) > 0 }
}

// Every order has a place, unless its bag is overdue or is too much for every rider.
pub spec fn leaves_nobody_out(shifts: [Shift], line: Map<OrderId, Bag>, now: Moment) -> Bool {
  every id, bag in line {
    if not is_overdue(bag, now) and any shift in shifts { fits(bag, shift.rider) } {
      is_planned(shifts, id)
    }
  }
}

// The order is on none of the first trips of any shift, which `ahead` counts.
pub spec fn is_behind(shifts: [Shift], ahead: [Size], id: OrderId) -> Bool {
  ahead.size == shifts.size and every at, shift in shifts {
    ahead[at] <= shift.trips.size and places(shift.trips[..ahead[at]], id) == 0
  }
}

// No order has two places, either with one rider or with two.
pub spec fn has_no_repeats(shifts: [Shift]) -> Bool {
  every id: OrderId {
    every at, shift in shifts {
      places(shift.trips, id) <= 1 and every other_at, other in shifts {
        other_at == at or places(shift.trips, id) == 0 or places(other.trips, id) == 0
      }
    }
  }
}

pub spec fn is_packed(trip: Trip) -> Bool {
  every stop in trip.stops { stop.bag.is_packed }
}

pub spec fn is_late_at(bag: Bag, arrival: Moment) -> Bool { arrival > bag.order.promised_by }

pub spec fn has_thawed_at(bag: Bag, arrival: Moment) -> Bool {
  bag.order.stays_frozen_for is some(time) and arrival > bag.ready_at + time
}

pub spec fn is_flagged(flags: [Flag], bag: Bag, concern: Concern) -> Bool {
  any flag in flags { flag.order == bag.order.id and flag.concern == concern }
}

// The dispatcher is told if an order that arrives then is late, and if it has thawed.
pub spec fn warns_of(flags: [Flag], bag: Bag, arrival: Moment) -> Bool {
  is_told = is_flagged(flags, bag, :promise_lost) or is_flagged(flags, bag, :promise_at_risk)
  (is_told or not is_late_at(bag, arrival))
    and (is_flagged(flags, bag, :will_thaw) or not has_thawed_at(bag, arrival))
}

// The dispatcher is told why the order is on no trip, and if even a rider who took it straight
// there would be too late.
pub spec fn explains_absence(flags: [Flag], bag: Bag, now: Moment, times: TravelTimes) -> Bool {
  soonest = max(now, bag.ready_at) + ride(times, 0, bag.order.block)
  is_flagged(flags, bag, if is_overdue(bag, now) { :slow_bag } else { :no_rider })
    and (is_flagged(flags, bag, :promise_lost) or not is_late_at(bag, soonest))
}

// Riding straight there would be too late, either from now or for each rider who can carry the bag.
pub spec fn is_too_late_for(roster: [Shift], bag: Bag, now: Moment, times: TravelTimes) -> Bool {
  straight = ride(times, 0, bag.order.block)
  is_late_at(bag, max(now, bag.ready_at) + straight)
    or ((any shift in roster { fits(bag, shift.rider) }) and every shift in roster {
      if fits(bag, shift.rider) { is_late_at(bag, shift.free_at + straight) }
    })
}

// The flag is about this order, and doesn't call a lost promise at risk, or the other way round.
pub spec fn agrees(flag: Flag, bag: Bag, is_lost: Bool) -> Bool {
  flag.order == bag.order.id
    and flag.concern != if is_lost { :promise_at_risk } else { :promise_lost }
}

// The flag is about this order, and is true if it arrives then.
pub spec fn is_true_at(flag: Flag, bag: Bag, arrival: Moment) -> Bool {
  flag.order == bag.order.id and match flag.concern {
    :promise_at_risk | :promise_lost => is_late_at(bag, arrival)
    :will_thaw => has_thawed_at(bag, arrival)
    :slow_bag | :no_rider => false
  }
}

pub spec fn is_true_of(flag: Flag, trips: [Trip]) -> Bool {
  any trip in trips {
    any stop in trip.stops { is_true_at(flag, stop.bag, stop.arrives_at) }
  }
}

pub spec fn are_as_reported(shifts: [Shift], line: Map<OrderId, Bag>) -> Bool {
  every shift in shifts {
    every trip in shift.trips {
      every stop in trip.stops { line.get(stop.bag.order.id) == stop.bag }
    }
  }
}
