// Facts about the terms in carryover.stet, which the proofs use.

part of carryover

pub proof fn one_more_comes_off(
  lost: [OrderId],
  id: OrderId,
  routes: [List<Bag>],
  rider: Shift,
  last: [Trip],
  facts: Planner,
) {
  require are_excused(lost, routes, rider, last, facts),
    may_come_off(id, without(routes, lost), rider, last, facts)

  claim are_excused(lost + [id], routes, rider, last, facts)
  claim without(routes, lost + [id])
    == without(routes, lost).map(bags => bags.filter(bag => bag.order.id != id))

  prove every bags in routes {
    bags.filter(bag => not (lost + [id]).has(bag.order.id))
      == bags.filter(bag => not lost.has(bag.order.id)).filter(bag => bag.order.id != id)
  } by {
    filtering_twice(bags, lost, id)
  }
}

proof fn filtering_twice(bags: [Bag], lost: [OrderId], id: OrderId) {
  claim bags.filter(bag => not (lost + [id]).has(bag.order.id))
    == bags.filter(bag => not lost.has(bag.order.id)).filter(bag => bag.order.id != id)
}

pub proof fn taking_off_repeats_nothing(routes: [List<Bag>], lost: [OrderId], id: OrderId) {
  claim without(routes, lost).sum(bags => copies(bags, id)) <= routes.sum(bags => copies(bags, id))
}

pub proof fn routes_repeat_nothing(trips: [Trip], facts: Planner, id: OrderId) {
  require facts.is_valid()

  claim routes_of(trips, facts).sum(bags => copies(bags, id)) <= places(trips, id)

  prove every at, trip in trips { copies(routes_of(trips, facts)[at], id) <= visits(trip, id) } by {
    lemmas.looking_up_repeats_nothing(trip.stops, facts.line)
  }
}

pub proof fn is_retimed(
  losses: Losses,
  routes: [List<Bag>],
  rider: Shift,
  shift: Shift,
  last: [Trip],
  facts: Planner,
) {
  require routes == routes_of(trips_of(rider.rider.id, last), facts), is_same_rider(rider, shift)
  require are_excused(losses.ids, routes, rider, last, facts)
  require is_timetable(shift, without(routes, losses.ids), facts.line, facts.now, facts.times)

  claim is_retiming(shift, last, facts)
}

// If a rider's trips could still be ridden as they are, retiming keeps every bag and delays none.
pub proof fn no_news_delays_nobody(shift: Shift, retimed: Shift, last: [Trip], facts: Planner) {
  require is_same_rider(shift, retimed), is_retiming(retimed, last, facts)
  require trips_of(shift.rider.id, last) == shift.trips
  require is_sound_shift(shift, facts.line, facts.now, facts.times)
  require every trip in last {
    every was in trip.stops { facts.line.get(was.bag.order.id) == was.bag }
  }

  claim flat_plan_has(:no_new_miss, [shift], retimed.trips, apart_from: none)

  spec routes = routes_of(shift.trips, facts)
  prove every trip in shift.trips {
    routes_of([trip], facts)[0] == trip.stops.map(stop => stop.bag)
  } by {
    expected_bags_all_stay(trip.stops, facts)
  }

  prove every trip in shift.trips {
    are_within_limits(trip.stops.map(stop => stop.bag), retimed.rider)
  }

  prove every bags in routes {
    are_within_limits(bags, retimed.rider) and not bags.is_empty()
  }

  prove every id: OrderId { not may_come_off(id, routes, retimed, last, facts) } by {
    nothing_comes_off(id, routes, retimed, last, facts)
  }

  prove every losses: Losses {
    if are_excused(losses.ids, routes, retimed, last, facts) {
      without(routes, losses.ids) == routes
    }
  } by {
    prove without(routes, losses.ids[..0]) == routes
    prove losses.ids.is_empty()
  }

  prompt_trips_are_no_later(shift, retimed, facts, shift.trips.size)
}

proof fn expected_bags_all_stay(stops: [Stop], facts: Planner) {
  require every stop in stops { is_expected(stop.bag, facts.line, facts.now) }

  claim stops
      .filter_map(stop => facts.line.get(stop.bag.order.id))
      .filter(bag => not is_overdue(bag, facts.now))
    == stops.map(stop => stop.bag)
}

proof fn nothing_comes_off(
  id: OrderId,
  routes: [List<Bag>],
  rider: Shift,
  last: [Trip],
  facts: Planner,
) {
  require every bags in routes { are_within_limits(bags, rider.rider) }
  require every trip in last {
    every was in trip.stops { facts.line.get(was.bag.order.id) == was.bag }
  }

  claim not may_come_off(id, routes, rider, last, facts)
}

// This covers the first `count` trips.
proof fn prompt_trips_are_no_later(shift: Shift, prompt: Shift, facts: Planner, count: Int) {
  require 0 <= count <= shift.trips.size, is_same_rider(shift, prompt), is_prompt(prompt, facts.now)
  require is_sound_shift(shift, facts.line, facts.now, facts.times)
  require is_sound_shift(prompt, facts.line, facts.now, facts.times)
  require prompt.trips.map(trip => trip.stops.map(stop => stop.bag))
    == shift.trips.map(trip => trip.stops.map(stop => stop.bag))

  claim free_for(prompt, count) <= free_for(shift, count)
  claim every slot in 0..count {
    trip_has(:no_new_or_later_miss, shift.trips[slot], prompt.trips[slot])
  }

  if count > 0 {
    prompt_trips_are_no_later(shift, prompt, facts, count - 1)
    spec trip = shift.trips[count - 1]
    spec sooner = prompt.trips[count - 1]
    prove sooner.stops.map(stop => stop.bag) == trip.stops.map(stop => stop.bag)
    lemmas.sooner_throughout(sooner, trip, facts.times)
  }
}
