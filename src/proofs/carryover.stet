// Facts about the terms in carryover.stet, which the proofs use.

part of carryover

pub proof fn one_more_comes_off(
  lost: [OrderId],
  id: OrderId,
  routes: [List<Bag>],
  rider: Shift,
  last: [Trip],
  facts: Planner,
) {
  require are_excused(lost, routes, rider, last, facts),
    may_come_off(id, without(routes, lost), rider, last, facts)

  claim are_excused(lost + [id], routes, rider, last, facts)
  claim without(routes, lost + [id])
    == without(routes, lost).map(bags => bags.filter(bag => bag.order.id != id))

  prove every bags in routes {
    bags.filter(bag => not (lost + [id]).has(bag.order.id))
      == bags.filter(bag => not lost.has(bag.order.id)).filter(bag => bag.order.id != id)
  } by {
    filtering_twice(bags, lost, id)
  }
}

proof fn filtering_twice(bags: [Bag], lost: [OrderId], id: OrderId) {
  claim bags.filter(bag => not (lost + [id]).has(bag.order.id))
    == bags.filter(bag => not lost.has(bag.order.id)).filter(bag => bag.order.id != id)
}

pub proof fn taking_off_repeats_nothing(routes: [List<Bag>], lost: [OrderId], id: OrderId) {
  claim without(routes, lost).sum(bags => copies(bags, id)) <= routes.sum(bags => copies(bags, id))
}

pub proof fn routes_repeat_nothing(trips: [Trip], facts: Planner, id: OrderId) {
  require facts.is_valid()

  claim routes_of(trips, facts).sum(bags => copies(bags, id)) <= places(trips, id)

  prove every at, trip in trips { copies(routes_of(trips, facts)[at], id) <= visits(trip, id) } by {
    lemmas.looking_up_repeats_nothing(trip.stops, facts.line)
  }
}

pub proof fn is_retimed(
  losses: Losses,
  routes: [List<Bag>],
  rider: Shift,
  shift: Shift,
  last: [Trip],
  facts: Planner,
) {
  require routes == routes_of(trips_of(rider.rider.id, last), facts), is_same_rider(rider, shift)
  require are_excused(losses.ids, routes, rider, last, facts)
  require is_timetable(shift, without(routes, losses.ids), facts.line, facts.now, facts.times)

  claim is_retiming(shift, last, facts)
}
