// Decides which trip each order goes on.
//
// Orders are placed one at a time, first come, first served. Each takes the best place that makes
// none of those before it late, either on the trip that it joins or on that rider's later trips.

import ./guarantees { each_trip_has, plan_has, trip_has }
import ./lemmas
import ./orders { Bag, OrderId }
import ./rules {
  fits, has_no_repeats, has_same_riders, is_expected, is_late_at, is_planned, is_same_rider,
  is_sound, is_sound_shift, is_too_late_for, places, ride, takes_no_negative_time, visits,
}
import ./shifts { Departure, Shift }
import ./travel { TravelTimes, depot_block }
import ./trips { Stop, Trip }

pub data Settings {
  // How long a rider who could leave may be kept waiting for another order.
  max_wait: Duration,
  // An order is nearby if it adds no more than this much riding to a trip.
  max_detour: Duration,
}

pub fn Settings.is_valid(self) -> Bool { @max_wait >= 0s and @max_detour >= 0s }

pub data Planner {
  now: Moment,
  line: read Map<OrderId, Bag>,
  times: read TravelTimes,
  settings: Settings,
}

pub spec fn Planner.is_valid(self) -> Bool {
  takes_no_negative_time(@times) and every id, bag in @line { bag.order.id == id }
}

pub spec fn Planner.expects(self, bag: Bag) -> Bool { is_expected(bag, @line, @now) }

pub spec fn Planner.is_sound(self, shift: Shift) -> Bool {
  is_sound_shift(shift, @line, @now, @times)
}

pub spec fn Planner.is_sound_plan(self, shifts: [Shift]) -> Bool {
  has_no_repeats(shifts) and every shift in shifts { @is_sound(shift) }
}

// The trips of a plan whose departures are already settled. A bag may join one, but doesn't hold it
// or go in front of it.
pub type Fixed = no_trips | trips_until(Departure)

fn Fixed.includes(self, shift: Shift, slot: Size, now: Moment) -> Bool {
  self is :trips_until(last) and shift.departure(slot, now) is some(own) and own <= last
}

// Returns the line in the order that it's placed.
pub fn Planner.placing_order(self, fixed: Fixed) -> List<Bag> {
  proved require @is_valid()

  claim result.all_distinct(bag => bag.order.id)
  claim every bag in result { @line.get(bag.order.id) == bag }
  claim every _, bag in @line { result.has(bag) }

  @line.values().sorted_by(bag => @goes_last(bag, fixed))
}

// A bag that won't be packed in time for its own promise mustn't hold a rider back from others.
// It can't, if it's expected by the time that the last fixed trip leaves.
fn Planner.goes_last(self, bag: Bag, fixed: Fixed) -> Bool {
  if fixed is :trips_until(last) and bag.ready_at <= last.at { return false }

  not bag.is_packed and Stop.straight(bag, bag.ready_at, @times).is_late()
}

// A place for a bag: on `trip`, which would be at `slot` in a shift.
data Offer { shift: Size, slot: Size, is_new_trip: Bool, trip: Trip, rank: Rank }

// Puts the bag on a trip, unless it's too much for every rider.
pub fn Planner.place(self, edit shifts: [Shift], bag: Bag, fixed: Fixed) {
  proved require @is_valid(), @expects(bag)
  proved require @is_sound_plan(shifts), not is_planned(shifts, bag.order.id)

  claim every at, was in old shifts {
    each_trip_has(:no_new_or_later_miss, was.trips, shifts[at].trips)
  }

  claim plan_has(:no_new_miss, old shifts, shifts)
  claim has_same_riders(old shifts, shifts)
  claim @is_sound_plan(shifts)
  claim if any shift in old shifts { fits(bag, shift.rider) } { is_planned(shifts, bag.order.id) }
  claim every id: OrderId {
    every at, was in old shifts {
      id == bag.order.id or places(shifts[at].trips, id) == places(was.trips, id)
    }
  }

  proof lemmas.same_plan_has_no_new_miss(shifts)

  // A new trip at the end of a shift delays nobody, so some offer is taken if there are any.
  for offer in @best_offers_first(shifts, bag, fixed) {
    if @accept(offer, shifts[offer.shift]) is some(changed) {
      proof lemmas.no_later_miss_is_no_new_one(shifts[offer.shift].trips, changed.trips)
      shifts[offer.shift] = changed
      return
    }
  }
}

// Returns the shift with the offer's trip in it, unless that would make a later trip late.
fn Planner.accept(self, offer: Offer, shift: Shift) -> Shift? {
  proved require @is_valid(), @is_fair(offer, shift), @is_sound(shift)

  claim if result is some(changed) {
    is_same_rider(shift, changed)
      and each_trip_has(:no_new_or_later_miss, shift.trips, changed.trips)
      and @is_sound(changed)
  }

  claim if offer.slot == shift.trips.size { result is not none }
  claim if result is some(changed) {
    every id: OrderId {
      places(changed.trips, id) == places(shift.trips, id) + added(offer, shift, id)
    }
  }

  end = if offer.is_new_trip { offer.slot } else { offer.slot + 1 }
  shift.with_trip(offer.trip, offer.slot, end)
}

fn Planner.best_offers_first(self, shifts: [Shift], bag: Bag, fixed: Fixed) -> List<Offer> {
  proved require @expects(bag)
  proved require @is_sound_plan(shifts)

  claim every offer in result {
    offer.shift < shifts.size and @is_fair_for(offer, shifts[offer.shift], bag)
  }

  claim every at, shift in shifts {
    if fits(bag, shift.rider) {
      any offer in result { offer.shift == at and offer.slot == shift.trips.size }
    }
  }

  var offers = List<Offer>()
  for index, shift in shifts {
    offers.append(@joins(index, shift, bag, fixed))
    offers.append(@new_trips(index, shift, bag, fixed))
  }

  offers.sort_by(offer => offer.rank)
  offers
}

// Returns when the bag would arrive if the first rider who can carry it took it straight there.
// If there's no such rider, this supposes that one is found at once.
pub fn Planner.best_case(self, shifts: [Shift], bag: Bag) -> Moment {
  claim result >= max(@now, bag.ready_at) + ride(@times, 0, bag.order.block)
  claim is_late_at(bag, result) == is_too_late_for(shifts, bag, @now, @times)

  able = shifts.filter(shift => shift.rider.can_carry([bag]))
  free_at = able.min_by(shift => shift.free_at)?.free_at else @now
  Stop.straight(bag, max(@now, max(free_at, bag.ready_at)), @times).arrives_at
}

spec fn Planner.is_fair(self, offer: Offer, shift: Shift) -> Bool {
  offer.trip.rider == shift.rider
    and is_sound(offer.trip, @line, @now, @times)
    and offer.slot <= shift.trips.size
    and offer.trip.leaves_at >= shift.free_for(offer.slot)
    and if not offer.is_new_trip {
      offer.slot < shift.trips.size
        and trip_has(:no_new_or_later_miss, shift.trips[offer.slot], offer.trip)
    }
}

// How many places the order would gain by the offer.
spec fn added(offer: Offer, shift: Shift, id: OrderId) -> Int {
  visits(offer.trip, id)
    - if not offer.is_new_trip and shift.trips.get(offer.slot) is some(was) {
      visits(was, id)
    } else {
      0
    }
}

spec fn Planner.is_fair_for(self, offer: Offer, shift: Shift, bag: Bag) -> Bool {
  @is_fair(offer, shift)
    and every id: OrderId { added(offer, shift, id) == Int(id == bag.order.id) }
}

// This runs for every rider each time that a bag is placed, so the cost of a call shows.
inline fn Planner.joins(self, index: Size, shift: Shift, bag: Bag, fixed: Fixed) -> List<Offer> {
  proved require @expects(bag), @is_sound(shift)

  claim every offer in result { offer.shift == index and @is_fair_for(offer, shift, bag) }

  var offers = List<Offer>()
  for slot, planned in shift.trips {
    if not planned.rider.can_carry([bag], along_with: planned.stops) { continue }
    if fixed.includes(shift, slot, @now) and bag.ready_at > planned.leaves_at { continue }
    if not @can_wait(planned, bag, shift.free_for(slot)) { continue }

    // The trip may be the one that keeps the bag waiting. Past the longest wait it gets no credit
    // for being shared, so the bag only joins if it can't go sooner alone.
    is_long_wait = planned.leaves_at > @wait_ends_at(bag, shift.free_for(slot))

    // Later positions come first, so that a tie leaves the earlier orders in front.
    for position in reverse 0..planned.stops.size + 1 {
      if not @is_nearby(planned, bag, position) { continue }
      trip = planned.joined_by(bag, position, @times) else continue
      added_time = trip.duration() - planned.duration()
      rank = @rank(trip, position, shift.doubt, added_time, is_shared: not is_long_wait)
      offers.push(Offer { shift: index, slot, is_new_trip: false, trip, rank })
    }
  }

  offers
}

fn Planner.new_trips(self, index: Size, shift: Shift, bag: Bag, fixed: Fixed) -> List<Offer> {
  proved require @expects(bag)

  claim every offer in result { offer.shift == index and @is_fair_for(offer, shift, bag) }
  claim if fits(bag, shift.rider) {
    any offer in result { offer.slot == shift.trips.size }
  }

  round_trip = @times.round_trip(bag.order.block)
  var offers = List<Offer>()
  for slot in 0..shift.trips.size + 1 {
    if fixed.includes(shift, slot, @now) { continue }

    // In a backlog nearly every slot fails this, and it's much cheaper than making the offer.
    free_at = max(shift.free_for(slot), @now)
    back_at = max(free_at, bag.ready_at) + round_trip
    if shift.trips.get(slot) is some(next) and not next.can_be_held_until(back_at) { continue }

    trip = Trip.of(shift.rider, [bag], free_at, @times) else break
    rank = Rank {
      ..@rank(trip, 0, shift.doubt, added_time: trip.duration(), is_shared: false),
      cuts_in: shift.trips.get(slot) is some(next) and trip.leaves_at >= next.leaves_at,
    }

    offers.push(Offer { shift: index, slot, is_new_trip: true, trip, rank })
  }

  offers
}

fn Planner.is_nearby(self, trip: Trip, bag: Bag, position: Size) -> Bool {
  from = trip.stops.get(position - 1)?.bag.order.block else depot_block
  to = trip.stops.get(position)?.bag.order.block else depot_block
  by_way_of_bag = @times.ride(from, bag.order.block) + @times.ride(bag.order.block, to)
  by_way_of_bag - @times.ride(from, to) <= @settings.max_detour
}

// Says whether the bag shares this trip, but isn't near enough to have joined it.
pub fn Planner.is_out_of_the_way(self, trip: Trip, bag: Bag) -> Bool {
  position = trip.stops.find_where(stop => stop.bag.order.id == bag.order.id) else return false
  var others = copy trip
  _ = others.stops.remove(position)
  not others.stops.is_empty() and not @is_nearby(others, bag, position)
}

fn Planner.can_wait(self, trip: Trip, bag: Bag, rider_free_at: Moment) -> Bool {
  if bag.ready_at <= trip.leaves_at { return true }

  // The bag may never come, so the others have to be on time without it too.
  @is_short_wait(trip, bag, rider_free_at) and trip.can_be_held_until(bag.ready_at)
}

// The wait counts from the first bag and not from now, or a run of orders could hold it forever.
pub fn Planner.is_short_wait(self, trip: Trip, bag: Bag, rider_free_at: Moment) -> Bool {
  waited_since = bag.ready_at - @settings.max_wait
  trip.stops.all(stop => max(stop.bag.ready_at, rider_free_at) >= waited_since)
}

// Says whether the first order is ahead of the second in the line.
pub fn Planner.is_older(self, id: OrderId, other: OrderId) -> Bool {
  @place_in_line(id) < @place_in_line(other)
}

fn Planner.place_in_line(self, id: OrderId) -> Int {
  @line.position(id) else panic("a planned order is in line")
}

// Returns the latest that a rider should leave with the bag, if they're waiting for another.
pub fn Planner.wait_ends_at(self, bag: Bag, rider_free_at: Moment) -> Moment {
  max(@now, max(bag.ready_at, rider_free_at) + @settings.max_wait)
}

// The lowest rank is the best, and the first field that differs decides.
data Rank {
  misses: Int,
  // A late order's lateness plus the rider's time, so that a backlog doesn't go out one by one.
  time_lost: Duration,
  // A new trip that takes the place of an earlier order's, without getting the rider away sooner.
  cuts_in: Bool,
  // When it leaves, with `max_wait` added unless it's shared, since sharing is worth that wait.
  leaves_at: Moment,
  // How much longer the rider is out.
  added_time: Duration,
  // A loop often takes as long either way round, and then this puts the nearer door first.
  last_door_after: Duration,
}

Rank is Ordered

// Ranks the stop at `position` of a trip.
fn Planner.rank(
  self,
  trip: Trip,
  position: Size,
  doubt: Duration,
  added_time: Duration,
  is_shared: Bool,
) -> Rank {
  require position < trip.stops.size

  stop = trip.stops[position]
  lateness = stop.arrives_at - stop.bag.deadline()
  riders_time = if is_shared { added_time } else { @times.round_trip(stop.bag.order.block) }
  Rank {
    misses: stop.misses(),
    time_lost: if lateness > 0s { lateness + doubt + riders_time } else { 0s },
    cuts_in: false,
    leaves_at: if is_shared { trip.leaves_at } else { trip.leaves_at + @settings.max_wait },
    added_time,
    last_door_after: trip.stops[trip.stops.size - 1].arrives_at - trip.leaves_at,
  }
}
