// Why the plan that a promise is made in could be ridden, and why the next decision honors it.

part of bundler

spec fn Depot.is_line_with(self, line: Map<OrderId, Bag>, bag: Bag) -> Bool {
  line.get(bag.order.id) == bag and every other: OrderId {
    other == bag.order.id or line.get(other) == @waiting.get(other)
  }
}

proof fn is_sound_with_one_more(
  depot: Depot,
  plan: [Shift],
  line: Map<OrderId, Bag>,
  bag: Bag,
  now: Moment,
) {
  require not depot.waiting.has(bag.order.id), depot.is_line_with(line, bag)
  require every shift in plan { is_sound_shift(shift, depot.waiting, now, depot.times) }

  claim every shift in plan { is_sound_shift(shift, line, now, depot.times) }
  claim not is_planned(plan, bag.order.id)
}

proof fn has_room_for(
  depot: Depot,
  plan: [Shift],
  changed: [Shift],
  line: Map<OrderId, Bag>,
  bag: Bag,
  now: Moment,
) {
  require depot.is_line_with(line, bag), not is_overdue(bag, now), is_planned(changed, bag.order.id)
  require is_whole_roster(plan, depot.riders, now), has_same_riders(plan, changed)
  require every shift in changed { is_sound_shift(shift, line, now, depot.times) }

  claim depot.is_plan_with(changed, bag, now)
}

proof fn has_a_place(depot: Depot, plan: [Shift], bag: Bag, now: Moment) {
  require is_expected(bag, depot.waiting, now), has_rider_for(bag, depot.riders)
  require is_whole_roster(plan, depot.riders, now), leaves_nobody_out(plan, depot.waiting, now)
  require every shift in plan { is_sound_shift(shift, depot.waiting, now, depot.times) }

  claim depot.is_plan_with(plan, bag, now)
}

proof fn keeps_a_plan(
  before: Depot,
  after: Depot,
  plan: [Shift],
  kept: [Shift],
  was: Bag,
  bag: Bag,
  now: Moment,
) {
  require before.is_plan_with(plan, was, now), before.is_line_with(after.waiting, bag)
  require bag == Bag { ..was, order: Order { ..was.order, promised_by: bag.order.promised_by } }
  require identical(after.riders, before.riders), after.times == before.times
  require has_same_riders(plan, kept), after.last_plan == kept.flat_map(shift => shift.trips)
  require every at, shift in plan {
    kept[at].trips == shift.trips.map(trip => with_bag(trip, bag))
  }

  claim after.has_plan_for(now)

  prove every shift in plan {
    every trip in shift.trips {
      is_sound(with_bag(trip, bag), after.waiting, now, after.times)
    }
  } by {
    is_ridden_the_same(trip, was, bag, after.times)
  }

  prove every at in 0..kept.size { is_sound_shift(kept[at], after.waiting, now, after.times) }
  prove is_whole_roster(kept, after.riders, now)
}

proof fn is_ridden_the_same(trip: Trip, was: Bag, bag: Bag, times: TravelTimes) {
  require can_be_ridden(trip, times)
  require bag == Bag { ..was, order: Order { ..was.order, promised_by: bag.order.promised_by } }
  require every stop in trip.stops { stop.bag.order.id != was.order.id or stop.bag == was }

  claim can_be_ridden(with_bag(trip, bag), times)
}

proof fn is_still_as_quoted(
  plan: [Shift],
  kept: [Trip],
  was: Bag,
  bag: Bag,
  planned: Quote,
  quote: Quote,
) {
  require has_trips_with(kept, plan, bag),
    any shift in plan { is_as_quoted(shift.trips, was, planned) }
  require bag == Bag { ..was, order: Order { ..was.order, promised_by: bag.order.promised_by } }
  require quote == Quote { ..planned, promised_by: quote.promised_by }

  claim is_as_quoted(kept, bag, quote)
}

proof fn same_plan_has_no_new_or_later_miss(plan: [Shift]) {
  claim plan_has(:no_new_or_later_miss, plan, plan)
}

proof fn the_others_miss_no_more(plan: [Shift], changed: [Shift], kept: [Trip], bag: Bag) {
  require plan_has(:no_new_or_later_miss, plan, changed), has_trips_with(kept, changed, bag)

  claim flat_plan_has(:no_new_or_later_miss, plan, kept, apart_from: bag.order.id)
}

proof fn keeps_a_current_plan(depot: Depot, trips: [Trip], now: Moment) {
  require depot.has_plan_for(now), depot.has_no_new_miss_since_last_plan(trips, now)

  claim trips_have(:no_new_miss, depot.last_plan, trips, apart_from: none)

  prove every plan: List<Shift> {
    every retimed: List<Shift> {
      if depot.is_last_plan(plan, now)
          and depot.is_last_plan_retimed(retimed, now)
          and flat_plan_has(:no_new_miss, retimed, trips, apart_from: none) {
        trips_have(:no_new_miss, depot.last_plan, trips, apart_from: none)
      }
    }
  } by {
    retiming_adds_no_miss(depot, plan, retimed, now)
    kept_plans_add_up(depot.last_plan, plan, retimed, trips)
  }
}

proof fn kept_plans_add_up(last: [Trip], plan: [Shift], retimed: [Shift], trips: [Trip]) {
  require last == plan.flat_map(shift => shift.trips),
    plan_has(:no_new_miss, plan, retimed),
    flat_plan_has(:no_new_miss, retimed, trips, apart_from: none)

  claim trips_have(:no_new_miss, last, trips, apart_from: none)

  prove flat_plan_has(:no_new_miss, plan, trips, apart_from: none)
}

proof fn retiming_adds_no_miss(depot: Depot, plan: [Shift], retimed: [Shift], now: Moment) {
  require depot.is_last_plan(plan, now), depot.is_last_plan_retimed(retimed, now)

  claim plan_has(:no_new_miss, plan, retimed)

  prove every shift in plan {
    any again in retimed { is_same_rider(shift, again) }
  }

  prove every shift in plan {
    every again in retimed {
      if is_same_rider(shift, again) {
        flat_plan_has(:no_new_miss, [shift], again.trips, apart_from: none)
      }
    }
  } by {
    lemmas.a_rider_has_their_own_trips(plan, shift)
    carryover.no_news_delays_nobody(shift, again, depot.last_plan, depot.facts(now))
  }
}

proof fn keeps_the_quote(kept: [Trip], trips: [Trip], bag: Bag, quote: Quote) {
  require is_as_quoted(kept, bag, quote),
    quote.arrives_at <= quote.promised_by == bag.order.promised_by
  require trips_have(:no_new_miss, kept, trips, apart_from: none)

  claim is_kept_on(trips, bag.order.id, quote)
}

proof fn no_other_is_newly_missed(
  plan: [Shift],
  before: [Trip],
  kept: [Trip],
  after: [Trip],
  id: OrderId,
) {
  require has_same_trips(plan, before),
    flat_plan_has(:no_new_or_later_miss, plan, kept, apart_from: id)
  require trips_have(:no_new_miss, kept, after, apart_from: none)

  claim trips_have(:no_new_miss, before, after, apart_from: id)
}

proof fn keeps_an_unchanged_promise(
  plan: [Shift],
  before: [Trip],
  after: [Trip],
  bag: Bag,
  quote: Quote,
) {
  require has_same_trips(plan, before), has_same_trips(plan, after)
  require any shift in plan { is_as_quoted(shift.trips, bag, quote) }
  require quote.arrives_at <= quote.promised_by == bag.order.promised_by

  claim is_kept_on(after, bag.order.id, quote)
    and trips_have(:no_new_miss, before, after, apart_from: bag.order.id)
}
