// Groups a grocery depot's orders into trips, and says which riders leave now and which wait.
//
// The caller keeps the clock. It reports what happens to a Depot, and then calls `decide`.

// A panic would cost the caller its Depot.
must only panic explicitly

part src/depot_plans, src/depot_flags, src/depot_rules, src/proved, src/proofs/promises

import ./src/carryover { is_carried_over }
import ./src/duty { OnDuty, likely_roster, reported_roster }
import ./src/duty_rules { has_not_left_since, has_rider_for, is_past_saving, is_whole_roster }
import ./src/flags { Flag }
import ./src/guarantees { flat_plan_has, plan_has, trips_have }
import ./src/lemmas
import ./src/longest_wait { keeps_longest_wait, wastes_no_rider }
import ./src/orders { Bag, Load, Order, OrderId }
import ./src/planner { Planner, Settings }
import ./src/quote_rules {
  answers, has_trips_with, is_as_quoted, is_kept_on, requested_bag, with_bag,
}
import ./src/quotes { Quote, Request }
import ./src/replanning
import ./src/rules {
  agrees, are_in_sequence, can_be_ridden, carries, explains_absence, has_each_order_once,
  has_no_repeats, has_same_riders, has_same_trips, is_expected, is_flagged, is_late_at, is_overdue,
  is_packed, is_planned, is_same_rider, is_sound, is_sound_shift, is_too_late_for, is_true_of,
  is_updated_by, leaves_nobody_out, never_overlap, places, takes_no_negative_time, warns_of,
}
import ./src/settling
import ./src/shifts { Shift }
import ./src/travel { Block, TravelTimes }
import ./src/trips { Rider, RiderId, Trip }

// Why a call was refused. A refused call changes nothing.
pub type Refusal =
  | bad_settings
  | bad_travel_times
  | unknown_block
  | duplicate_order
  | unknown_order
  | order_has_left
  | already_packed
  | duplicate_rider
  | unknown_rider
  | rider_not_away
  // The return or estimate is at or before the rider's latest departure, so it's an old one.
  | stale_report
  | negative_margin
  // The bag is unpacked and its ready time isn't after now, so there's no telling when it'll leave.
  | slow_bag
  // No rider on duty can carry the bag.
  | no_rider
  // The promise would be later than the customer accepts.
  | promise_too_late

pub data Decision {
  // These riders leave now, and that's final.
  leaving: List<Trip> = [],
  // These trips wait for a bag or for their rider, and a later decision may change them.
  planned: List<Trip> = [],
  // What's wrong with the orders that leave now or are still waiting.
  flags: List<Flag> = [],
}

pub type Depot {
  settings: Settings,
  // The latest times for each block that has ever had any. One that's since been dropped may still
  // be a corrected order's old block, which the correction is judged against.
  times: TravelTimes,
  // How many blocks the latest travel times cover. Only those are known.
  block_count: Size,
  riders: Map<RiderId, OnDuty> = Map(),
  // The line of orders that haven't left, from first to last.
  waiting: Map<OrderId, Bag> = Map(),
  // Who left with each order. It's kept for good, so a repeated report can't send an order twice.
  sent: Map<OrderId, RiderId> = Map(),
  // The trips that the last decision left waiting, or those that a later promise was based on.
  last_plan: List<Trip> = [],
}
  claim every id, bag in @waiting { bag.order.id == id }
  claim takes_no_negative_time(@times)
  claim every _, bag in @waiting { bag.order.block < @block_count }
  claim has_each_order_once(@last_plan)
  claim every method { @settings == old @settings }
  claim every method except [set_travel_times] {
    @times == old @times and @block_count == old @block_count
  }
  // No other call changes an order or a rider.
  claim every pub method except [
    add_order,
    bag_expected,
    bag_packed,
    correct_address,
    cancel_order,
    book,
    repromise,
    decide,
  ] { identical(@waiting, old @waiting) }
  claim every pub method except [add_rider, remove_rider, rider_expected, rider_returned, decide] {
    identical(@riders, old @riders)
  }
  // The last plan is kept for the next decision.
  claim every method except [decide, book, repromise, keep_promise, cancel_order, remove_rider] {
    @last_plan == old @last_plan
  }
  claim every method {
    if fails { identical(self, old self) }
  }
  // An order that has left is never in line again, and stays with its rider.
  claim every id, _ in @waiting { not @sent.has(id) }
  claim every method {
    every id, rider in old @sent { @sent.get(id) == rider }
  }
  // A rider who has left is only taken to be back at a later time. No report hides that they left.
  claim every _, duty in @riders { duty.is_away or has_not_left_since(duty, duty.free_at) }
  claim every pub method except [decide] {
    every id, was in old @riders {
      if @riders.get(id) is some(duty) { duty.left_at == was.left_at }
    }
  }

export fn Depot.new(settings: Settings, times: TravelTimes) -> Depot fails Refusal {
  claim if succeeds {
    result.settings == settings and result.times == times and result.block_count == times.rides.size
  }

  if not settings.is_valid() { fail :bad_settings }
  if not times.is_valid() { fail :bad_travel_times }
  Depot { settings, times, block_count: times.rides.size }
}

// Reports new travel times, which have to cover every waiting order's block. A block that they
// leave out is unknown until later ones cover it, so no order can be for it. But its last times are
// kept, to judge the correction of an order that was planned for it.
export fn Depot.set_travel_times(edit self, times: TravelTimes) fails Refusal {
  claim if succeeds {
    is_updated_by(times, old @times, @times) and @block_count == times.rides.size
  }

  if not times.is_valid() { fail :bad_travel_times }
  block_count = times.rides.size
  for _, bag in @waiting { check_is_known(bag.order.block, block_count) }
  @times = @times.updated_by(times)
  @block_count = block_count
}

// This goes by the count, since a Depot's `times` also has the blocks that were dropped.
fn check_is_known(block: Block, block_count: Size) fails Refusal {
  if block >= block_count { fail :unknown_block }
}

// Reports a new order, whose bag should be packed before `ready_by`.
export fn Depot.add_order(edit self, order: Order, ready_by: Moment) fails Refusal {
  claim fails
    == ((old @waiting).has(order.id) or @sent.has(order.id) or order.block >= @block_count)
  claim if succeeds {
    @waiting.get(order.id) == Bag { order, ready_at: ready_by, is_packed: false }
  }

  claim @has_other_orders_of(old self, order.id)

  if @waiting.has(order.id) or @sent.has(order.id) { fail :duplicate_order }
  check_is_known(order.block, @block_count)
  @waiting[order.id] = Bag { order, ready_at: ready_by, is_packed: false }
}

// Reports packing progress, as a new estimate of when a bag will be ready.
export fn Depot.bag_expected(edit self, id: OrderId, ready_by: Moment) fails Refusal {
  claim succeeds == ((old @waiting).get(id)?.is_packed == false)
  claim if succeeds {
    @waiting.get(id) == Bag { ..(old @waiting)[id], ready_at: ready_by }
  }

  claim @has_other_orders_of(old self, id)

  bag = @waiting_bag(id)
  if bag.is_packed { fail :already_packed }
  @update_bag(Bag { ..bag, ready_at: ready_by })
}

// Reports that an order's bag is packed, and what it really holds. A second report only corrects
// the load.
export fn Depot.bag_packed(edit self, id: OrderId, load: Load, now: Moment) fails Refusal {
  claim succeeds == (old @waiting).has(id)
  claim if (old @waiting).get(id) is some(was) {
    @waiting.get(id) is some(bag)
      and bag.order == Order { ..was.order, load }
      and bag.is_packed
      and bag.ready_at == if was.is_packed { was.ready_at } else { now }
  }

  claim @has_other_orders_of(old self, id)

  bag = @waiting_bag(id)
  @update_bag(Bag {
    order: Order { ..bag.order, load },
    ready_at: if bag.is_packed { bag.ready_at } else { now },
    is_packed: true,
  })
}

// Reports that a waiting order goes to another block. Nothing else about it changes.
export fn Depot.correct_address(edit self, id: OrderId, block: Block) fails Refusal {
  spec refusal = (old self).refusal_of_correction(id, block)

  claim if refusal is some(reason) { fails reason } else { succeeds }
  claim if succeeds {
    was = (old @waiting)[id]
    @waiting.get(id) == Bag { ..was, order: Order { ..was.order, block } }
  }

  claim @has_other_orders_of(old self, id) and @waiting.keys() == (old @waiting).keys()
  claim if (old @waiting).get(id)?.order.block == block { self == old self }

  bag = @waiting_bag(id)
  check_is_known(block, @block_count)
  @waiting[id] = Bag { ..bag, order: Order { ..bag.order, block } }
}

// A bag that's later than it was expected goes to the back of the line, so that its delay isn't
// passed on to the orders that were planned around it. It may still keep its place on a trip.
fn Depot.update_bag(edit self, bag: Bag) {
  require @waiting.has(bag.order.id), bag.order.block < @block_count

  if bag.ready_at > @waiting[bag.order.id].ready_at { @leave_line(bag.order.id) }
  @waiting[bag.order.id] = bag
}

// `swap_remove` would let the last order jump the line.
fn Depot.leave_line(edit self, id: OrderId) { @waiting.retain((other, _) => other != id) }

export fn Depot.cancel_order(edit self, id: OrderId) fails Refusal {
  claim succeeds == (old @waiting).has(id) and not @waiting.has(id)
  claim @has_other_orders_of(old self, id)
  claim if succeeds {
    @last_plan == (old @last_plan).map(trip => Trip {
      ..trip,
      stops: trip.stops.filter(stop => stop.bag.order.id != id),
    })
  }

  _ = @waiting_bag(id)
  @leave_line(id)

  // Another order may get this id before the next decision, and mustn't get its place too.
  for edit trip in @last_plan { trip.stops.retain(stop => stop.bag.order.id != id) }
}

fn Depot.waiting_bag(self, id: OrderId) -> Bag fails Refusal {
  if @sent.has(id) { fail :order_has_left }
  @waiting.get(id) else fail :unknown_order
}

// Reports that a rider has come on duty, and is at the depot.
export fn Depot.add_rider(edit self, rider: Rider, now: Moment) fails Refusal {
  claim fails == (old @riders).has(rider.id)
  claim if succeeds { @has_rider(rider, is_away: false, free_at: now) }
  claim @has_other_riders_of(old self, rider.id)

  if @riders.has(rider.id) { fail :duplicate_rider }
  @riders[rider.id] = OnDuty { capacity: rider.capacity, is_away: false, free_at: now }
}

// Gives a rider no more trips. Any orders that they've left with stay theirs.
export fn Depot.remove_rider(edit self, id: RiderId) fails Refusal {
  claim succeeds == (old @riders).has(id) and not @riders.has(id)
  claim @has_other_riders_of(old self, id)
  claim if succeeds {
    @last_plan == (old @last_plan).filter(trip => trip.rider.id != id)
  }

  if not @riders.has(id) { fail :unknown_rider }
  @riders.retain((other, _) => other != id)
  @last_plan.retain(trip => trip.rider.id != id)
}

// Reports a new estimate of when a rider who's away will be back.
export fn Depot.rider_expected(edit self, id: RiderId, back_at: Moment) fails Refusal {
  claim succeeds == (old self).could_be_back(id, back_at)
  claim (fails :stale_report) == (fails and (old @riders).get(id)?.is_away == true)
  claim if succeeds {
    @has_rider(Rider { id, capacity: (old @riders)[id].capacity }, is_away: true, free_at: back_at)
  }

  claim @has_other_riders_of(old self, id)

  duty = @away_rider(id, back_at)
  @riders[id] = OnDuty {
    ..duty,
    free_at: back_at,
    first_estimate: duty.first_estimate else back_at,
  }
}

// Reports that a rider got back at `now`. A report that's resent has to carry the same time.
export fn Depot.rider_returned(edit self, id: RiderId, now: Moment) fails Refusal {
  claim succeeds == (old self).could_be_back(id, now)
  claim (fails :stale_report) == (fails and (old @riders).get(id)?.is_away == true)
  claim if succeeds {
    @has_rider(Rider { id, capacity: (old @riders)[id].capacity }, is_away: false, free_at: now)
  }

  claim @has_other_riders_of(old self, id)

  duty = @away_rider(id, back_at: now)
  @riders[id] = OnDuty { ..duty, is_away: false, free_at: now, first_estimate: none }
}

// Returns the rider whom a report says is back at this time, or will be.
fn Depot.away_rider(self, id: RiderId, back_at: Moment) -> OnDuty fails Refusal {
  duty = @riders.get(id) else fail :unknown_rider
  if not duty.is_away { fail :rider_not_away }
  if duty.left_at is some(left_at) and back_at <= left_at { fail :stale_report }
  duty
}

// Says what a new order could be promised now. It holds no place.
export fn Depot.quote(self, request: Request, now: Moment) -> Quote fails Refusal {
  spec refusal = @refusal_of_request(request, now)

  claim if refusal is some(reason) { fails reason } else { succeeds and answers(result, request) }

  id = @unused_id()
  Quote.of(id, @plan_with(id, request, now)).promising(request.wanted_by, request.margin)
}

// Adds an order with the promise that a quote would give, unless that's after `accepted_by`.
export fn Depot.book(
  edit self,
  id: OrderId,
  request: Request,
  accepted_by: Moment,
  now: Moment,
) -> Quote fails Refusal {
  spec refusal = (old self).refusal_of_booking(id, request, now)

  claim if refusal is some(reason) { fails reason } else { succeeds or fails :promise_too_late }
  claim if succeeds {
    answers(result, request) and result.promised_by <= accepted_by
  }

  claim if succeeds {
    bag = requested_bag(request, id, result.promised_by)
    @waiting.get(id) == bag and is_as_quoted(@last_plan, bag, result)
  }

  claim @has_other_orders_of(old self, id)

  // It delays no order that a decision now would have late or thawed, and makes none so.
  claim if succeeds {
    flat_plan_has(:no_new_or_later_miss, (old self).shifts(now), @last_plan, apart_from: id)
  }

  claim if succeeds { @has_plan_for(now) }

  if @waiting.has(id) or @sent.has(id) { fail :duplicate_order }
  plan = @plan_with(id, request, now)
  quote = Quote.of(id, plan).promising(request.wanted_by, request.margin)
  if quote.promised_by > accepted_by { fail :promise_too_late }
  @keep_promise(request.trial_bag(id), quote.promised_by, plan)
  proof the_others_miss_no_more((old self).shifts(now), plan, @last_plan, @waiting[id])
  quote
}

// If a decision now would have the order late, promises its planned arrival plus the margin.
export fn Depot.repromise(edit self, id: OrderId, margin: Duration, now: Moment) -> Quote
    fails Refusal {
  spec refusal = (old self).refusal_of_new_promise(id, margin, now)

  claim if refusal is some(reason) { fails reason } else { succeeds }
  claim if succeeds {
    was = (old @waiting)[id]
    is_late = is_late_at(was, result.arrives_at)
    (any shift in (old self).shifts(now) { is_as_quoted(shift.trips, was, result) })
      and result.promised_by
        == (if is_late { result.arrives_at + margin } else { was.order.promised_by })
      and @waiting.get(id)
        == Bag { ..was, order: Order { ..was.order, promised_by: result.promised_by } }
  }

  claim @has_other_orders_of(old self, id) and @waiting.keys() == (old @waiting).keys()
  claim if succeeds and is_late_at((old @waiting)[id], result.arrives_at) {
    is_as_quoted(@last_plan, @waiting[id], result)
      and flat_plan_has(:no_new_or_later_miss, (old self).shifts(now), @last_plan, apart_from: id)
      and @has_plan_for(now)
  } else {
    identical(self, old self)
  }

  bag = @waiting_bag(id)
  @check_can_promise(bag, margin, now)
  plan = @shifts(now)
  planned = Quote.of(id, plan)
  proof has_a_place(self, plan, bag, now)
  prove planned.promised_by == bag.order.promised_by
  prove any shift in plan { is_as_quoted(shift.trips, bag, planned) }
  if planned.arrives_at <= planned.promised_by { return planned }

  quote = planned.promising(planned.promised_by, margin)
  @keep_promise(bag, quote.promised_by, plan)
  proof same_plan_has_no_new_or_later_miss(plan)
  proof the_others_miss_no_more(plan, plan, @last_plan, @waiting[id])
  proof is_still_as_quoted(plan, @last_plan, bag, @waiting[id], planned, quote)
  quote
}

// Records the bag's promise, with the plan that keeps it. The next decision then has to honor that
// plan, where a fresh one might not have found room.
fn Depot.keep_promise(edit self, was: Bag, promised_by: Moment, plan: [Shift]) {
  proved require has_no_repeats(plan), not @sent.has(was.order.id), was.order.block < @block_count

  spec promised = Bag { ..was, order: Order { ..was.order, promised_by } }

  claim @waiting.get(was.order.id) == promised and @has_other_orders_of(old self, was.order.id)
  claim if (old @waiting).has(was.order.id) { @waiting.keys() == (old @waiting).keys() }
  claim identical(@riders, old @riders)
  claim has_trips_with(@last_plan, plan, promised)

  claim every now: Moment {
    if (old self).is_plan_with(plan, was, now) { @has_plan_for(now) }
  }

  bag = was.with_promise(promised_by)
  shifts = plan.map(shift => shift.with_bag(bag))
  @waiting[bag.order.id] = bag
  @last_plan = trips_in(shifts)
  prove every now: Moment {
    if (old self).is_plan_with(plan, was, now) { @has_plan_for(now) }
  } by {
    keeps_a_plan(old self, self, plan, shifts, was, bag, now)
  }
}

// Plans every waiting order, and sends off the riders who should leave now.
export fn Depot.decide(edit self, now: Moment) -> Decision {
  // The plan could be ridden, going by what's been reported.
  claim every trip in result.leaving + result.planned { (old self).is_true_to_reports(trip, now) }
  claim never_overlap(result.leaving + result.planned)

  claim (old self).plans_each_order_once(result.leaving + result.planned, now)

  // An order that will be late, will thaw or is on no trip is flagged, and no other is.
  claim (old self).is_flagged_rightly(result.leaving + result.planned, result.flags, now)

  // A promise is only called lost if no rider could keep it, and only at risk if one could.
  claim @tells_lost_from_at_risk(result, now)

  // If an order's last trip, retimed, would bring it on time or frozen, so does this decision.
  claim (old self).has_no_new_miss_since_last_plan(result.leaving + result.planned, now)
  claim @last_plan == result.planned

  // These are the trips that a quote, a booking or a new promise would go by.
  claim has_same_trips((old self).shifts(now), result.leaving + result.planned)

  // A rider at the depot isn't kept past the longest wait with a packed bag that could go, or
  // left idle while a late order needs them, and leaves when their trip is due.
  claim (old self).ends_needless_waits(result.leaving + result.planned, now)
  claim every trip in result.planned {
    trip.leaves_at > now or @riders.get(trip.rider.id)?.is_away == true
  }

  // An order that left earlier is on no trip.
  claim every trip in result.leaving + result.planned {
    every stop in trip.stops { not (old @sent).has(stop.bag.order.id) }
  }

  // Whoever leaves was at the depot, and is now away with packed bags that are theirs for good.
  claim every trip in result.leaving { (old @riders).get(trip.rider.id)?.is_away == false }
  claim every trip in result.leaving { is_packed(trip) and trip.leaves_at == now }
  claim every trip in result.leaving { @has_sent(trip) }

  // Nobody is sent off twice without being reported back in between.
  claim every trip in result.leaving { (old self).is_back_from_last_trip(trip.rider.id, now) }
  claim result.leaving.all_distinct(trip => trip.rider.id)

  // An order only drops out of the line by leaving.
  claim every id, bag in old @waiting {
    @waiting.get(id) == bag or any trip in result.leaving { carries(trip, id) }
  }

  claim every id, bag in @waiting { (old @waiting).get(id) == bag }

  // A rider's record only changes by their leaving.
  claim every id: RiderId {
    @riders.get(id) == (old @riders).get(id) or any trip in result.leaving { trip.rider.id == id }
  }

  var decision = Decision {}
  trips = @plan(now)
  for at, trip in trips {
    invariant every done in trips[..at] { decision.leaving.has(done) or decision.planned.has(done) }
    invariant every id: OrderId {
      places(decision.leaving, id) + places(decision.planned, id) == places(trips[..at], id)
    }

    invariant every id, bag in old @waiting {
      @waiting.get(id) == if places(decision.leaving, id) == 0 { bag } else { none }
    }

    invariant every id, _ in @waiting { (old @waiting).has(id) }
    invariant every kept in decision.planned {
      kept.leaves_at > now or @riders.get(kept.rider.id)?.is_away == true
    }

    invariant every id: RiderId {
      @riders.get(id) == (old @riders).get(id)
        or any left in decision.leaving { left.rider.id == id }
    }

    invariant every left in decision.leaving { @has_sent(left) }

    if @can_leave(trip, now) {
      @send(trip)
      decision.leaving.push(trip)
    } else {
      decision.planned.push(trip)
    }
  }

  prove every trip in decision.leaving + decision.planned { trips.has(trip) }
  prove every trip in trips { (decision.leaving + decision.planned).has(trip) }
  prove every id: OrderId {
    places(decision.leaving + decision.planned, id)
      == places(decision.leaving, id) + places(decision.planned, id)
  }

  prove every trip in decision.planned {
    every stop in trip.stops {
      places(decision.leaving, stop.bag.order.id) == 0
        and (old @waiting).get(stop.bag.order.id) == stop.bag
    }
  }

  @last_plan = decision.planned
  decision.flags = @flags_for(decision, now)
  decision
}

fn Depot.can_leave(self, trip: Trip, now: Moment) -> Bool {
  trip.leaves_at <= now
    and @riders.get(trip.rider.id) is some(duty)
    and not duty.is_away
    and trip.stops.all(stop => stop.bag.is_packed)
}

fn Depot.send(edit self, trip: Trip) {
  claim @has_sent(trip)
  claim every id: RiderId {
    id == trip.rider.id or @riders.get(id) == (old @riders).get(id)
  }

  claim every id, bag in old @waiting { @waiting.get(id) == bag or carries(trip, id) }
  claim every id, bag in @waiting { (old @waiting).get(id) == bag }

  @riders[trip.rider.id] = OnDuty {
    capacity: trip.rider.capacity,
    is_away: true,
    free_at: trip.back_at,
    left_at: trip.leaves_at,
  }

  for stop in trip.stops {
    if not @waiting.has(stop.bag.order.id) { panic("a plan has each order only once") }
    @leave_line(stop.bag.order.id)
    @sent[stop.bag.order.id] = trip.rider.id
  }
}
