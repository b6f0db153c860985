// An order's turn shows in the plan, so a new promise, a booking or a correction doesn't cost it.

import ./depots { add_packed, depot_with_riders_away, outlook, request }
import /bundler { Depot }
import /src/orders { Order, OrderId }
import /src/quotes { Request }
import /src/samples { frozen, heavy, load, minute, order }
import /src/trips { RiderId, Trip }

// A depot whose riders and bags keep their times.
type Evening {
  depot: Depot,
  back_at: Map<RiderId, Moment>,
  // The bags that are being packed, and when each will be.
  packing: List<(Order, Moment)> = [],
}

// Each rider is due back at minute 9.
fn Evening.new(riders: Size) -> Evening {
  var evening = Evening { depot: depot_with_riders_away(riders), back_at: Map() }
  for id in 1..=riders { evening.back_at[RiderId(id)] = minute(9) }
  evening
}

fn Evening.pack_at_minute_1(edit self, waiting: [Order]) {
  for contents in waiting { add_packed(edit @depot, contents, at: 1) }
}

fn Evening.put_off_rider_1(edit self, until: Int) {
  @depot.rider_expected(RiderId(1), minute(until))
  @back_at[RiderId(1)] = minute(until)
}

// Returns the trips that leave.
fn Evening.decide(edit self, now: Int) -> List<Trip> {
  leaving = @depot.decide(minute(now)).leaving
  for trip in leaving { @back_at[trip.rider.id] = trip.back_at }
  leaving
}

fn Evening.new_promise(edit self, id: Int) -> Moment {
  @depot.repromise(OrderId(id), 2m, minute(2)).promised_by
}

// Decides each minute, and returns each order with the minute that it arrives, as they leave.
fn Evening.deliveries(edit self) -> List<(Int, Int)> {
  var delivered = List<(Int, Int)>()
  for now in 3..90 {
    for (contents, ready_at) in copy @packing {
      if ready_at == minute(now) { @depot.bag_packed(contents.id, contents.load, ready_at) }
    }

    for id, back_at in copy @back_at {
      if back_at == minute(now) { @depot.rider_returned(id, back_at) }
    }

    for stop in @decide(now).flat_map(trip => trip.stops) {
      delivered.push((Int(stop.bag.order.id), (stop.arrives_at - minute(0)).seconds() / 60))
    }
  }

  delivered
}

// Order 3 is the oldest, and its rider is put off. It's still on time or frozen if it goes with
// them, ahead of order 5, which is lost.
fn after_a_delay(third: Order) -> Evening {
  var evening = Evening.new(riders: 2)
  evening.pack_at_minute_1([third, heavy(4, due: 22, block: 3), heavy(5, due: 10)])
  _ = evening.decide(1)
  evening.put_off_rider_1(until: 18)
  expect outlook(edit evening.depot) == [
    "r2 leaves 9: #4 at 17",
    "r1 leaves 18: #3 at 26",
    "r2 leaves 26: #5 at 30",
    "#5 promise_lost",
  ]
  evening
}

fn due_or_thawing_at_31() -> Order {
  each(heavy(3, due: 31, block: 3), frozen(heavy(3, due: 60, block: 3), 30m))
}

test "a lost order's new promise doesn't make an older one late, or thaw it" {
  var evening = after_a_delay(due_or_thawing_at_31())
  expect evening.new_promise(5) == minute(32)
  expect evening.deliveries() == [(4, 17), (3, 26), (5, 30)]
}

test "an order keeps a promise that it makes by taking its turn" {
  var evening = after_a_delay(heavy(3, due: 31, block: 3))
  expect evening.new_promise(3) == minute(31)
  expect evening.deliveries() == [(4, 17), (3, 26), (5, 30)]
}

test "a booking that shares a lost order's trip doesn't make an older one late, or thaw it" {
  var evening = after_a_delay(due_or_thawing_at_31())
  small = Request { ..request(ready: 4, wanted: 17), load: load(2) }
  expect evening.depot.quote(small, minute(2)).promised_by == minute(33)
  expect evening.depot.book(OrderId(6), small, minute(60), minute(2)).promised_by == minute(33)
  evening.packing.push((order(6, block: 1, due: 33, kilos: 2), minute(4)))
  expect evening.deliveries() == [(4, 17), (3, 26), (5, 30), (6, 31)]
}

test "a quote that can't make the wanted time doesn't go ahead of an older late order" {
  var evening = Evening.new(riders: 2)
  evening.depot.add_order(order(3, block: 1, due: 16, kilos: 5), minute(11))
  evening.pack_at_minute_1([order(4, block: 1, due: 5, kilos: 5)])
  expect outlook(edit evening.depot) == ["r1 leaves 11: #4 at 15, #3 at 16", "#4 promise_lost"]

  // Rider 2 is free at minute 9, and order 4 would gain by that trip too.
  wanted = each(14, 15)
  expect evening.depot.quote(request(ready: 4, wanted), minute(2)).arrives_at
    == minute(if wanted == 15 { 13 } else { 22 })
}

// Order 2 is the oldest, and won't be packed in time for its promise. Orders 4 to 7 are lost.
fn with_an_unpacked_order(ready: Int, third: Order) -> Evening {
  var evening = Evening.new(riders: 1)
  evening.depot.add_order(heavy(2, due: 8), minute(ready))
  evening.packing.push((heavy(2, due: 8), minute(ready)))
  evening.pack_at_minute_1([third] + [4, 5, 6, 7].map(id => heavy(id, due: 12)))
  _ = evening.decide(1)
  evening
}

test "an unpacked late order's new promise goes by its turn" {
  var evening = with_an_unpacked_order(ready: each(5, 9), heavy(3, due: 12))
  expect evening.new_promise(2) == minute(15)
  expect evening.deliveries() == [(2, 13), (3, 22), (4, 31), (5, 40), (6, 49), (7, 58)]
}

test "an unpacked late order doesn't hold a rider, or go ahead of a trip that saves something" {
  (ready, due) = each((12, 12), (10, 12), (5, 14))
  var evening = with_an_unpacked_order(ready, heavy(3, due))
  expect evening.new_promise(2) == minute(24)
  expect evening.deliveries() == [(3, 13), (2, 22), (4, 31), (5, 40), (6, 49), (7, 58)]
}

fn with_order_2_corrected(waiting: [Order]) -> Evening {
  var evening = Evening.new(riders: 1)
  evening.pack_at_minute_1(waiting)
  _ = evening.decide(1)
  evening.depot.correct_address(OrderId(2), 3)
  evening
}

test "a corrected order stays on time or frozen, ahead of a newer one that's lost" {
  second = each(heavy(2, due: 20), frozen(heavy(2, due: 60), 16m))
  var evening = with_order_2_corrected([second, heavy(3, due: 12), heavy(4, due: 35)])
  if each(true, false) {
    expect outlook(edit evening.depot) == [
      "r1 leaves 9: #2 at 17",
      "r1 leaves 26: #4 at 30",
      "r1 leaves 35: #3 at 39",
      "#3 promise_lost",
    ]
  }

  if each(true, false) { expect evening.new_promise(2) == second.promised_by }
  expect evening.deliveries() == [(2, 17), (4, 30), (3, 39)]
}

test "a corrected order's new promise goes by its turn" {
  lost = [4, 5, 6, 7, 8].map(id => heavy(id, due: 10))
  var evening = with_order_2_corrected([heavy(2, due: 20), heavy(3, due: 29)] + lost)
  expect evening.new_promise(2) == minute(28)
  expect evening.deliveries() == [(3, 13), (2, 26), (4, 39), (5, 48), (6, 57), (7, 66), (8, 75)]
}
