// Runs random days at a depot, and audits each decision against the test's own records. The audit
// uses none of the library's helpers.

import random
import ./slow_models/carryover { CarryoverModel }
import ./slow_models/turns { Availability, TurnModel }
import ./slow_models/waits { Standing, WaitModel }
import /bundler { Decision, Depot, Refusal }
import /src/flags { Flag }
import /src/orders { Bag, Load, Order, OrderId }
import /src/planner { Settings }
import /src/quotes { Quote, Request }
import /src/samples { load, minute }
import /src/travel { TravelTimes }
import /src/trips { Rider, RiderId, Trip }

const block_count = 6
const tick = 30s

type Day {
  rng: random.Rng,
  depot: Depot,
  max_wait: Duration,
  times: TravelTimes,
  now: Moment = minute(0),
  last_id: Int = 0,
  // The line, from the oldest order to the newest.
  waiting: Map<OrderId, Bag> = Map(),
  capacities: Map<RiderId, Load> = Map(),
  back_at: Map<RiderId, Moment> = Map(),
  // The first time that was reported for each rider's return from their latest trip.
  first_estimate: Map<RiderId, Moment> = Map(),
  left_at: Map<RiderId, Moment> = Map(),
  at_depot_since: Map<RiderId, Moment> = Map(),
  last_plan: List<Trip> = [],
}

fn Day.new(seed: u32) -> Day {
  var rng = random.new(seed)
  times = random_times(edit rng)
  settings = Settings { max_wait: rng.below(6) * tick, max_detour: rng.below(12) * tick }
  Day { rng, depot: Depot.new(settings, times), max_wait: settings.max_wait, times }
}

// Whole ticks make ties common. Rides may be instant, differ each way, or have shortcuts.
fn random_times(edit rng: random.Rng) -> TravelTimes {
  rides = List.filled_by(block_count, _ => List.filled_by(block_count, _ => rng.below(10) * tick))
  TravelTimes { rides, handover: rng.below(3) * tick }
}

fn Day.random_load(edit self, most: Int) -> Load {
  kilos = 1 + @rng.below(most)
  load(u32(kilos), u32(1 + @rng.below(most)))
}

fn Day.add_order(edit self) {
  @last_id += 1
  @add_order_as(OrderId(@last_id))
}

fn Day.add_order_as(edit self, id: OrderId) {
  order = Order {
    id,
    block: u32(@rng.below(block_count)),
    load: @random_load(6),
    promised_by: @now + @rng.below(40) * tick,
    stays_frozen_for: if @rng.below(4) == 0 { @rng.below(24) * tick } else { none },
  }

  ready_at = @now + (1 + @rng.below(8)) * tick
  @depot.add_order(order, ready_at)
  @waiting[order.id] = Bag { order, ready_at, is_packed: false }
}

fn Day.pack(edit self, id: OrderId, weighed: Load) {
  @depot.bag_packed(id, weighed, @now)
  @update(Bag {
    order: Order { ..@waiting[id].order, load: weighed },
    ready_at: if @waiting[id].is_packed { @waiting[id].ready_at } else { @now },
    is_packed: true,
  })
}

type Packers = punctual | sometimes_late | sometimes_early

// Packs the bags that are done by now, each with the load that was estimated.
fn Day.pack_bags(edit self, packers: Packers) {
  for id, bag in copy @waiting {
    if bag.is_packed { continue }

    is_due = bag.ready_at <= @now
    is_done = match packers {
      :punctual => is_due
      :sometimes_late => is_due and @rng.below(4) > 0
      // Frozen goods that are packed early would also thaw early.
      :sometimes_early => is_due or (bag.order.stays_frozen_for is none and @rng.below(6) == 0)
    }

    if is_done { @pack(id, bag.order.load) }
  }
}

fn Day.expect_bag(edit self, id: OrderId, estimate: Moment) {
  @depot.bag_expected(id, estimate)
  @update(Bag { ..@waiting[id], ready_at: estimate })
}

fn Day.update(edit self, bag: Bag) {
  if bag.ready_at > @waiting[bag.order.id].ready_at { @leave_line(bag.order.id) }
  @waiting[bag.order.id] = bag
}

fn Day.leave_line(edit self, id: OrderId) { @waiting.retain((other, _) => other != id) }

fn Day.cancel(edit self, id: OrderId) {
  @depot.cancel_order(id)
  @leave_line(id)
  for edit trip in @last_plan { trip.stops.retain(stop => stop.bag.order.id != id) }
}

fn Day.correct(edit self, id: OrderId, blocks: Int = block_count) {
  block = u32(@rng.below(blocks))
  @depot.correct_address(id, block)
  @waiting[id].order.block = block
}

// Makes a decision while the last block has no travel times, once its orders have been corrected.
// Every answer has to be that of a depot that still has them.
fn Day.decide_without_last_block(edit self) {
  last = block_count - 1
  for id, bag in copy @waiting {
    if bag.order.block == last { @correct(id, blocks: last) }
  }

  var whole = copy @depot
  rides = @times.rides[..last].map(row => copy row[..last])
  @depot.set_travel_times(TravelTimes { ..@times, rides })
  if @rng.choice(@waiting.keys()) is some(id) {
    expect promises(@depot, id, @now) == promises(whole, id, @now)
  }

  expect @decide() == whole.decide(@now)
  @depot.set_travel_times(@times)
}

// Returns a quote, and the order's new promise, or none for each that's refused.
fn promises(take depot: Depot, id: OrderId, now: Moment) -> (Quote?, Quote?) {
  request = Request {
    block: 1,
    load: load(1),
    ready_by: now + tick,
    wanted_by: now + 5m,
    margin: tick,
  }

  quote: Quote? = depot.quote(request, now) catch _ { none }
  new_promise: Quote? = depot.repromise(id, tick, now) catch _ { none }
  (quote, new_promise)
}

fn Day.add_rider(edit self) {
  @last_id += 1
  @add_rider_as(RiderId(@last_id))
}

fn Day.add_rider_as(edit self, id: RiderId) {
  rider = Rider { id, capacity: @random_load(20) }
  @depot.add_rider(rider, @now)
  @capacities[rider.id] = rider.capacity
  @at_depot_since[rider.id] = @now
}

fn Day.remove_rider(edit self, id: RiderId) {
  @depot.remove_rider(id)
  @capacities.swap_remove(id)
  @back_at.swap_remove(id)
  @last_plan.retain(trip => trip.rider.id != id)
}

fn Day.expect_rider(edit self, id: RiderId, estimate: Moment) {
  if estimate <= @left_at[id] {
    expect @depot.rider_expected(id, estimate) fails :stale_report
    return
  }

  @depot.rider_expected(id, estimate)
  @back_at[id] = estimate
  if not @first_estimate.has(id) { @first_estimate[id] = estimate }
}

fn Day.bring_back(edit self, id: RiderId) {
  if @now <= @left_at[id] {
    expect @depot.rider_returned(id, @now) fails :stale_report
    return
  }

  @depot.rider_returned(id, @now)
  @back_at.swap_remove(id)
  @at_depot_since[id] = @now
}

// A phone sends the rider's last arrival again, now that they've left.
fn Day.resend_return(edit self, id: RiderId) {
  expect @depot.rider_returned(id, @at_depot_since[id]) fails :stale_report
}

fn Day.do_anything(edit self) {
  unpacked = @rng.choice(@waiting.filter((_, bag) => not bag.is_packed).keys())
  away = @rng.choice(@back_at.keys())
  estimate = @now + (@rng.below(12) - 2) * tick
  match @rng.below(26) {
    0..=5 => @add_order()
    6..=12 => if unpacked is some(id) { @pack(id, @random_load(8)) }
    13..=17 => if away is some(id) { @bring_back(id) }
    18 => if away is some(id) { @expect_rider(id, estimate) }
    19 => if unpacked is some(id) { @expect_bag(id, estimate) }
    20 => if @rng.choice(@waiting.keys()) is some(id) { @cancel(id) }
    21 => @add_rider()
    22 => if @rng.choice(@capacities.keys()) is some(id) { @remove_rider(id) }
    23 | 24 => if away is some(id) { @resend_return(id) }
    else => {
      @times = random_times(edit @rng)
      @depot.set_travel_times(@times)
    }
  }
}

// Reports something that may upset the last plan. Delays are mostly small, since a large one leaves
// nobody on time.
fn Day.upset_plan(edit self) {
  trip = @rng.choice(@last_plan) else return
  stop = @rng.choice(trip.stops) else return
  id = stop.bag.order.id
  delay = (1 + @rng.below(6)) * if @rng.below(2) == 0 { 5s } else { tick }
  match @rng.below(16) {
    0..=7 => if not @waiting[id].is_packed { @expect_bag(id, @waiting[id].ready_at + delay) }
    8..=11 => if @back_at.get(trip.rider.id) is some(due) {
      @expect_rider(trip.rider.id, due + delay)
    }
    12 | 13 => @pack(id, @random_load(8))
    14 => {
      @cancel(id)
      @add_order_as(id)
    }
    else => {
      @remove_rider(trip.rider.id)
      @add_rider_as(trip.rider.id)
    }
  }
}

fn Day.decide(edit self) -> Decision {
  decision = @depot.decide(@now)
  trips = decision.leaving + decision.planned
  var busy_until = Map<RiderId, Moment>()
  for trip in trips {
    expect trip.leaves_at >= (busy_until.get(trip.rider.id) else @now)
    busy_until[trip.rider.id] = trip.back_at
    @audit_trip(trip)
  }

  @audit_flags(trips, decision.flags)
  for id, capacity in @capacities {
    expect @carryover_model(Rider { id, capacity }).is_kept_by(trips)
  }

  expect @turn_model(decision).wrongly_passed() == []

  @last_plan = decision.planned
  for trip in decision.leaving {
    expect trip.leaves_at == @now and not @back_at.has(trip.rider.id)
    @left_at[trip.rider.id] = @now
    @back_at[trip.rider.id] = trip.back_at
    @first_estimate.swap_remove(trip.rider.id)
    for stop in trip.stops {
      expect @waiting.get(stop.bag.order.id) is some(bag) and bag.is_packed
      @leave_line(stop.bag.order.id)
    }
  }

  waits = @wait_model()
  expect waits.wrongly_held() == []
  for id, _ in @capacities {
    own = decision.planned.filter(trip => trip.rider.id == id)
    expect waits.wrongly_left(own, @free_at(id)) == []
  }

  @audit_lost_promises(decision)
  decision
}

fn Day.wait_model(self) -> WaitModel {
  riders = @capacities.filter((id, _) => not @back_at.has(id)).map((id, capacity) => Standing {
    rider: Rider { id, capacity },
    since: @at_depot_since[id],
    trips: @last_plan.filter(trip => trip.rider.id == id),
  })

  WaitModel { riders, now: @now, times: @times, max_wait: @max_wait }
}

fn Day.free_at(self, id: RiderId) -> Moment {
  due = @back_at.get(id) else return @at_depot_since[id]
  max(due, @now + (@now - due))
}

fn Day.turn_model(self, decision: Decision) -> TurnModel {
  TurnModel {
    leaving: decision.leaving,
    planned: decision.planned,
    riders: Map.of(@capacities.keys(), id => (id, @availability(id))),
    line: @waiting.keys(),
    times: @times,
  }
}

fn Day.availability(self, id: RiderId) -> Availability {
  from = max(@now, @free_at(id))
  first = if @back_at.has(id) { @first_estimate.get(id) else @now } else { @now }
  Availability { from, doubt: max(@now + (@now - first) - from, 0s) }
}

fn Day.carryover_model(self, rider: Rider) -> CarryoverModel {
  CarryoverModel {
    rider,
    routes: @last_plan.filter(trip => trip.rider.id == rider.id).map(trip => trip.stops),
    free_at: @free_at(rider.id),
    now: @now,
    waiting: @waiting,
    times: @times,
    max_wait: @max_wait,
  }
}

fn Day.audit_trip(self, trip: Trip) {
  var grams = 0, milliliters = 0, clock = trip.leaves_at, block = 0
  for stop in trip.stops {
    order = stop.bag.order
    expect @waiting.get(order.id) == stop.bag and stop.bag.ready_at <= trip.leaves_at
    grams += order.load.grams
    milliliters += order.load.milliliters
    clock += @times.rides[block][order.block]
    expect stop.arrives_at == clock
    clock += @times.handover
    block = order.block
  }

  capacity = @capacities[trip.rider.id]
  expect 0 < grams <= capacity.grams and milliliters <= capacity.milliliters
  expect trip.back_at == clock + @times.rides[block][0]
}

fn Day.audit_flags(self, trips: [Trip], raised: [Flag]) {
  expect raised.all(flag => @waiting.has(flag.order))
  stops = trips.flat_map(trip => trip.stops)
  for id, bag in @waiting {
    concerns = raised.filter(flag => flag.order == id).map(flag => flag.concern)
    arrivals = stops.filter(stop => stop.bag.order.id == id).map(stop => stop.arrives_at)
    is_slow = not bag.is_packed and bag.ready_at <= @now
    fits = not @riders_for(bag).is_empty()
    expect arrivals.size == if fits and not is_slow { 1 } else { 0 }
    expect concerns.has(:slow_bag) == is_slow
    expect concerns.has(:no_rider) == not (is_slow or fits)
    for arrival in arrivals {
      warnings = concerns.count(concern => concern is :promise_lost | :promise_at_risk)
      expect warnings == if arrival > bag.order.promised_by { 1 } else { 0 }
      thaws = bag.order.stays_frozen_for is some(time) and arrival - bag.ready_at > time
      expect concerns.has(:will_thaw) == thaws
    }
  }
}

fn Day.riders_for(self, bag: Bag) -> List<RiderId> {
  needed = bag.order.load
  @capacities
    .filter((_, most) => needed.grams <= most.grams and needed.milliliters <= most.milliliters)
    .keys()
}

// Audits which promises are called lost, once the riders who were told to have left.
fn Day.audit_lost_promises(self, decision: Decision) {
  lost = decision.flags.filter(flag => flag.concern == :promise_lost).map(flag => flag.order)
  for stop in decision.leaving.flat_map(trip => trip.stops) {
    expect lost.has(stop.bag.order.id) == (stop.arrives_at > stop.bag.order.promised_by)
  }

  planned = decision.planned.flat_map(trip => trip.stops)
  for id, bag in @waiting {
    // A rider who's at the depot, or overdue, counts as back now.
    first_rider_at = @riders_for(bag).map(rider => @back_at.get(rider) else @now).min() else @now
    straight = max(@now, max(first_rider_at, bag.ready_at)) + @times.rides[0][bag.order.block]
    arrival = planned.first_where(stop => stop.bag == bag)?.arrives_at else straight
    expect lost.has(id) == (min(straight, arrival) > bag.order.promised_by)
  }
}

// Returns what a decision now would be, without making it.
fn Day.preview(self) -> Decision {
  var twin = copy @depot
  twin.decide(@now)
}

fn Day.refusal_for(self, bag: Bag, margin: Duration) -> Refusal? {
  if margin < 0s { return :negative_margin }
  if not bag.is_packed and bag.ready_at <= @now { return :slow_bag }
  if @riders_for(bag).is_empty() { :no_rider } else { none }
}

fn Day.book(edit self) {
  @last_id += 1
  id = OrderId(@last_id)
  request = Request {
    block: u32(@rng.below(block_count)),
    load: @random_load(6),
    stays_frozen_for: if @rng.below(3) == 0 { @rng.below(24) * tick } else { none },
    ready_by: @now + @rng.below(12) * tick,
    wanted_by: @now + @rng.below(40) * tick,
    margin: (@rng.below(10) - 1) * tick,
  }

  Request { block, load: needed, stays_frozen_for, ready_by, wanted_by, margin } = request
  order = Order { id, block, load: needed, promised_by: wanted_by, stays_frozen_for }
  bag = Bag { order, ready_at: ready_by, is_packed: false }
  if @refusal_for(bag, margin) is some(refusal) {
    expect @depot.quote(request, @now) fails refusal
    expect @depot.book(id, request, wanted_by, @now) fails refusal
    return
  }

  before = @preview()
  quote = @depot.quote(request, @now)
  expect ready_by <= quote.leaves_at <= quote.arrives_at
  expect quote.promised_by == max(wanted_by, quote.arrives_at + margin)
  expect @depot.book(id, request, quote.promised_by - 1us, @now) fails :promise_too_late
  expect @preview() == before
  expect @depot.book(id, request, quote.promised_by, @now) == quote
  @audit_promise(bag, quote, before)
}

fn Day.repromise(edit self, id: OrderId) {
  bag = @waiting[id]
  margin = (@rng.below(10) - 1) * tick
  if @refusal_for(bag, margin) is some(refusal) {
    expect @depot.repromise(id, margin, @now) fails refusal
    return
  }

  before = @preview()
  quote = @depot.repromise(id, margin, @now)
  expect (before.leaving + before.planned).any(trip => {
    trip.leaves_at == quote.leaves_at
      and trip.stops.any(stop => stop.bag == bag and stop.arrives_at == quote.arrives_at)
  })

  is_late = quote.arrives_at > bag.order.promised_by
  expect quote.promised_by
    == if is_late { quote.arrives_at + margin } else { bag.order.promised_by }
  @audit_promise(bag, quote, before)
}

// Records the promise, and checks that a decision now would keep it at nobody's expense.
fn Day.audit_promise(edit self, bag: Bag, quote: Quote, before: Decision) {
  id = bag.order.id
  @waiting[id] = Bag { ..bag, order: Order { ..bag.order, promised_by: quote.promised_by } }
  expect quote.will_thaw
    == (bag.order.stays_frozen_for is some(time) and quote.arrives_at - bag.ready_at > time)

  after = @preview()
  expect @turn_model(after).wrongly_passed() == []
  expect not is_called_late(after, id)
  expect quote.will_thaw or not is_called_thawed(after, id)
  for stop in (before.leaving + before.planned).flat_map(trip => trip.stops) {
    other = stop.bag.order.id
    expect is_called_late(before, other) or not is_called_late(after, other)
    expect is_called_thawed(before, other) or not is_called_thawed(after, other)
  }

  // The depot may now carry forward a plan that it hasn't shown, so the next one can't be set
  // beside it.
  @last_plan = []
}

fn is_called_late(decision: Decision, id: OrderId) -> Bool {
  decision.flags.any(flag => flag.order == id and flag.concern is :promise_lost | :promise_at_risk)
}

fn is_called_thawed(decision: Decision, id: OrderId) -> Bool {
  decision.flags.has(Flag { order: id, concern: :will_thaw })
}

test "every decision keeps the rules, whatever happens" (seed: u32) {
  var day = Day.new(seed)
  for _ in 0..3 { day.add_rider() }
  for _ in 0..120 {
    day.do_anything()
    if day.rng.below(3) > 0 { _ = day.decide() }
    day.now += day.rng.below(3) * tick
  }
}

test "no order takes away another's promise or frozen goods, whatever is delayed" (seed: u32) {
  var day = Day.new(seed)
  for _ in 0..3 { day.add_rider() }
  for _ in 0..60 {
    if day.waiting.size < 12 and day.rng.below(3) > 0 { day.add_order() }
    day.pack_bags(:sometimes_late)
    for id, back_at in copy day.back_at {
      if back_at <= day.now and day.rng.below(2) == 0 { day.bring_back(id) }
    }

    for _ in 0..day.rng.below(5) { day.upset_plan() }
    _ = day.decide()
    day.now += day.rng.below(2) * tick
  }
}

test "late orders keep their turn in a rush, whoever is removed or held up" (seed: u32) {
  var day = Day.new(seed)
  for _ in 0..4 { day.add_rider() }
  for _ in 0..40 {
    for _ in 0..3 {
      if day.waiting.size < 16 { day.add_order() }
    }

    day.pack_bags(:punctual)
    for id, back_at in copy day.back_at {
      if back_at <= day.now and day.rng.below(4) > 0 { day.bring_back(id) }
    }

    day.upset_plan()
    if day.rng.below(4) == 0 and day.rng.choice(day.back_at.keys()) is some(id) {
      day.expect_rider(id, day.now + day.rng.below(40) * tick)
    }

    _ = day.decide()
    day.now += day.rng.below(4) * tick
  }
}

test "an order that's planned on time stays on time, while packers and riders are punctual" (
  seed: u32,
) {
  var day = Day.new(seed), assured = Set<OrderId>()
  for _ in 0..3 { day.add_rider() }
  for _ in 0..80 {
    if day.rng.below(2) == 0 { day.add_order() }
    day.pack_bags(:sometimes_early)

    // Whenever riders leave, there's another decision within the same tick.
    loop {
      for id, back_at in copy day.back_at {
        if back_at <= day.now or day.rng.below(20) == 0 { day.bring_back(id) }
      }

      decision = day.decide()
      flagged = Set.of(decision.flags.map(flag => flag.order))
      expect not flagged.has_any(assured)
      assured.extend(day.waiting.keys().filter(id => not flagged.has(id)))
      if decision.leaving.is_empty() { break }
    }

    // A rider can't be punctual after a trip that takes no time, since that return is refused.
    for trip in day.last_plan {
      if day.left_at.get(trip.rider.id) == day.now and day.back_at.get(trip.rider.id) == day.now {
        for stop in trip.stops { assured.swap_remove(stop.bag.order.id) }
      }
    }

    day.now += tick
  }
}

test "a booking or a new promise is kept at nobody's expense, whatever happens" (seed: u32) {
  var day = Day.new(seed)
  for _ in 0..3 { day.add_rider() }
  for _ in 0..60 {
    for _ in 0..2 { day.do_anything() }
    day.upset_plan()
    if day.waiting.size < 12 and day.rng.below(2) == 0 { day.book() }
    if day.rng.below(2) == 0 and day.rng.choice(day.waiting.keys()) is some(id) {
      day.repromise(id)
    }

    if day.rng.below(2) == 0 { _ = day.decide() }
    day.now += day.rng.below(3) * tick
  }
}

test "a corrected order goes to its new block, and lets no other down" (seed: u32) {
  var day = Day.new(seed)
  for _ in 0..3 { day.add_rider() }
  for _ in 0..60 {
    if day.waiting.size < 12 { day.add_order() }
    day.pack_bags(:punctual)
    day.do_anything()
    for _ in 0..day.rng.below(3) { day.upset_plan() }
    for _ in 0..day.rng.below(4) {
      if day.rng.choice(day.waiting.keys()) is some(id) { day.correct(id) }
    }

    match day.rng.below(10) {
      0 => day.book()
      1 => if day.rng.choice(day.waiting.keys()) is some(id) { day.repromise(id) }
      2 => day.decide_without_last_block()
      else => _ = day.decide()
    }

    day.now += day.rng.below(3) * tick
  }
}

test "dropping a block that no waiting order is for changes no trip, flag or promise" (seed: u32) {
  var day = Day.new(seed)
  for _ in 0..2 { day.add_rider() }
  for _ in 0..40 {
    if day.waiting.size < 8 { day.add_order() }
    day.pack_bags(:punctual)
    day.do_anything()
    day.upset_plan()
    day.decide_without_last_block()
    if day.rng.choice(day.waiting.keys()) is some(id) { day.correct(id) }
    _ = day.decide()
    day.now += day.rng.below(3) * tick
  }
}
