// The terms for the claims on a Depot, which set a decision beside the depot's own records.

part of bundler

spec fn Depot.has_other_orders_of(self, before: Depot, id: OrderId) -> Bool {
  every other: OrderId {
    other == id or @waiting.get(other) == before.waiting.get(other)
  }
}

spec fn Depot.has_rider(self, rider: Rider, is_away: Bool, free_at: Moment) -> Bool {
  @riders.get(rider.id) is some(duty)
    and duty.capacity == rider.capacity
    and duty.is_away == is_away
    and duty.free_at == free_at
}

// The rider is away, and this time could be the end of the trip that they're on.
spec fn Depot.could_be_back(self, id: RiderId, time: Moment) -> Bool {
  @riders.get(id) is some(duty) and duty.is_away and has_not_left_since(duty, time)
}

// The rider was reported at the depot by now, and after any departure since they came on duty.
spec fn Depot.is_back_from_last_trip(self, id: RiderId, now: Moment) -> Bool {
  @riders.get(id) is some(duty)
    and not duty.is_away
    and duty.free_at <= now
    and has_not_left_since(duty, duty.free_at)
}

spec fn Depot.has_other_riders_of(self, before: Depot, id: RiderId) -> Bool {
  every other: RiderId {
    other == id or @riders.get(other) == before.riders.get(other)
  }
}

spec fn Depot.has_no_new_miss_since_last_plan(self, trips: [Trip], now: Moment) -> Bool {
  any retimed: List<Shift> {
    @is_last_plan_retimed(retimed, now)
      and flat_plan_has(:no_new_miss, retimed, trips, apart_from: none)
  }
}

spec fn Depot.is_last_plan_retimed(self, shifts: [Shift], now: Moment) -> Bool {
  is_whole_roster(shifts, @riders, now) and is_carried_over(shifts, @last_plan, @facts(now))
}

spec fn Depot.ends_needless_waits(self, trips: [Trip], now: Moment) -> Bool {
  any shifts: List<Shift> {
    @are_by_rider(shifts, trips, now)
      and keeps_longest_wait(shifts, @facts(now))
      and wastes_no_rider(shifts, @facts(now))
  }
}

// The shifts have just these trips, each rider's in the order that they're ridden.
spec fn Depot.are_by_rider(self, shifts: [Shift], trips: [Trip], now: Moment) -> Bool {
  is_whole_roster(shifts, @riders, now)
    and has_same_trips(shifts, trips)
    and every shift in shifts { is_sound_shift(shift, @waiting, now, @times) }
}

spec fn Depot.facts(self, now: Moment) -> Planner {
  Planner { now, line: @waiting, times: @times, settings: @settings }
}

// A waiting order is on exactly one trip, unless its bag is overdue or is too much for every rider.
spec fn Depot.plans_each_order_once(self, trips: [Trip], now: Moment) -> Bool {
  has_each_order_once(trips) and every id, bag in @waiting {
    is_overdue(bag, now) or not has_rider_for(bag, @riders) or places(trips, id) == 1
  }
}

spec fn Depot.is_flagged_rightly(self, trips: [Trip], raised: [Flag], now: Moment) -> Bool {
  (every trip in trips {
    every stop in trip.stops { warns_of(raised, stop.bag, stop.arrives_at) }
  })
    and (every id, bag in @waiting {
      places(trips, id) > 0 or explains_absence(raised, bag, now, @times)
    })
    and every flag in raised {
      is_true_of(flag, trips) or (@waiting.has(flag.order) and places(trips, flag.order) == 0)
    }
}

// This is asked once the decision's riders have left, so their orders are no longer waiting.
spec fn Depot.tells_lost_from_at_risk(self, decision: Decision, now: Moment) -> Bool {
  (every flag in decision.flags {
    is_lost = if @waiting.get(flag.order) is some(bag) {
      is_past_saving(bag, @riders, now, @times)
    } else {
      true
    }

    flag.concern != if is_lost { :promise_at_risk } else { :promise_lost }
  })
    and every id, bag in @waiting {
      if places(decision.planned, id) == 0 and is_past_saving(bag, @riders, now, @times) {
        is_flagged(decision.flags, bag, :promise_lost)
      }
    }
}

spec fn Depot.is_true_to_reports(self, trip: Trip, now: Moment) -> Bool {
  is_sound(trip, @waiting, now, @times)
    and @riders.get(trip.rider.id) is some(duty)
    and trip.rider.capacity == duty.capacity
    and trip.leaves_at >= duty.free_at
}

spec fn Depot.has_sent(self, trip: Trip) -> Bool {
  @has_rider(trip.rider, is_away: true, free_at: trip.back_at)
    and @riders.get(trip.rider.id)?.left_at == trip.leaves_at
    and every stop in trip.stops { @sent.get(stop.bag.order.id) == trip.rider.id }
}

spec fn Depot.refusal_of_correction(self, id: OrderId, block: Block) -> Refusal? {
  if @sent.has(id) { return :order_has_left }
  if not @waiting.has(id) { return :unknown_order }
  if block >= @block_count { :unknown_block } else { none }
}

// Returns the first reason that there is to refuse a quote.
spec fn Depot.refusal_of_request(self, request: Request, now: Moment) -> Refusal? {
  if request.block >= @block_count { return :unknown_block }
  @refusal_of_bag(requested_bag(request, OrderId(0), request.wanted_by), request.margin, now)
}

// This leaves out the last reason, which is that the customer won't accept the promise.
spec fn Depot.refusal_of_booking(self, id: OrderId, request: Request, now: Moment) -> Refusal? {
  if @waiting.has(id) or @sent.has(id) {
    :duplicate_order
  } else {
    @refusal_of_request(request, now)
  }
}

spec fn Depot.refusal_of_new_promise(self, id: OrderId, margin: Duration, now: Moment) -> Refusal? {
  if @sent.has(id) { return :order_has_left }
  bag = @waiting.get(id) else return :unknown_order
  @refusal_of_bag(bag, margin, now)
}

spec fn Depot.refusal_of_bag(self, bag: Bag, margin: Duration, now: Moment) -> Refusal? {
  if margin < 0s { return :negative_margin }
  if is_overdue(bag, now) { return :slow_bag }
  if has_rider_for(bag, @riders) { none } else { :no_rider }
}

// The shifts have a place for the bag, and could be ridden if it were in line.
spec fn Depot.is_plan_with(self, shifts: [Shift], bag: Bag, now: Moment) -> Bool {
  is_whole_roster(shifts, @riders, now)
    and is_planned(shifts, bag.order.id)
    and not is_overdue(bag, now)
    and every shift in shifts {
      are_in_sequence(shift.trips, shift.free_at) and every trip in shift.trips {
        trip.rider == shift.rider
          and can_be_ridden(trip, @times)
          and trip.leaves_at >= now
          and every stop in trip.stops {
            if stop.bag.order.id == bag.order.id {
              stop.bag == bag
            } else {
              is_expected(stop.bag, @waiting, now)
            }
          }
      }
    }
}

// The last plan could be ridden from now, just as it stands.
spec fn Depot.has_plan_for(self, now: Moment) -> Bool {
  opaque
  any shifts: List<Shift> { @is_last_plan(shifts, now) }
}

spec fn Depot.is_last_plan(self, shifts: [Shift], now: Moment) -> Bool {
  is_whole_roster(shifts, @riders, now)
    and @last_plan == shifts.flat_map(shift => shift.trips)
    and every shift in shifts { is_sound_shift(shift, @waiting, now, @times) }
}
