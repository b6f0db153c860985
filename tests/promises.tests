// Quotes, bookings and new promises, at a depot with one rider.

import ./depots { add_packed, depot_with_riders_away, idle_depot, outlook, request, the_rider }
import /bundler { Decision, Depot }
import /src/orders { Load, Order, OrderId }
import /src/quotes { Quote, Request }
import /src/samples { describe, frozen, heavy, load, minute, order }

// It's minute 1. The rider has left with order 1, and is due back at minute 9 for the second.
fn depot_with_second(second: Order = heavy(2, due: 14)) -> Depot {
  var depot = depot_with_riders_away()
  add_packed(edit depot, second, at: 1)
  expect depot.decide(minute(1)).planned.map(describe) == ["r1 leaves 9: #2 at 13"]
  depot
}

fn answer(leaves: Int, arrives: Int, promise: Int, will_thaw: Bool = false) -> Quote {
  Quote {
    leaves_at: minute(leaves),
    arrives_at: minute(arrives),
    will_thaw,
    promised_by: minute(promise),
  }
}

test "a quote promises the wanted time, or the arrival plus the margin if that's later" {
  var depot = idle_depot()
  for (wanted, promise) in [(15, 15), (8, 8), (7, 8)] {
    expect depot.quote(request(ready: 2, wanted), minute(0))
      == answer(leaves: 2, arrives: 6, promise)
  }

  expect depot.decide(minute(0)) == Decision {}
}

test "a quote waits its turn for a busy rider, and holds no place" {
  depot = depot_with_second()
  for _ in 0..2 {
    expect depot.quote(request(), minute(1)) == answer(leaves: 18, arrives: 22, promise: 24)
  }
}

test "a quote says whether the goods would thaw" {
  lasts = each(19m, 19m - 1s)
  expect depot_with_second().quote(Request { ..request(), stays_frozen_for: lasts }, minute(1))
    == answer(leaves: 18, arrives: 22, promise: 24, will_thaw: lasts < 19m)
}

test "a quote shares a trip if the bag fits" {
  depot = depot_with_second()
  small = Request { ..request(), block: 2, load: load(2) }
  expect depot.quote(small, minute(1)) == answer(leaves: 9, arrives: 15, promise: 17)
  expect depot.quote(Request { ..small, margin: 0s }, minute(1))
    == answer(leaves: 9, arrives: 15, promise: 16)
  expect depot.quote(Request { ..small, load: Load { ..load(2), grams: 2001 } }, minute(1))
    == answer(leaves: 18, arrives: 22, promise: 24)
}

test "a quote goes ahead of another order for the sake of its margin" {
  depot = depot_with_second(heavy(2, due: 22))
  expect depot.quote(request(wanted: 24), minute(1)) == answer(leaves: 18, arrives: 22, promise: 24)
  expect depot.quote(request(wanted: 23), minute(1)) == answer(leaves: 9, arrives: 13, promise: 23)
}

test "a quote doesn't go ahead of goods that would then thaw" {
  depot = depot_with_second(frozen(heavy(2, due: 22), 21m - 1s))
  expect depot.quote(request(), minute(1)) == answer(leaves: 18, arrives: 22, promise: 24)
}

test "a quote counts an order that no decision has seen, whatever its id" {
  var depot = idle_depot()
  add_packed(edit depot, heavy(each(-1, 0, 1), due: 4), at: 0)
  expect depot.quote(request(), minute(0)) == answer(leaves: 9, arrives: 13, promise: 16)
}

test "a quote assumes that an overdue rider needs as long again" {
  expect depot_with_second().quote(request(ready: 12), minute(10))
    == answer(leaves: 20, arrives: 24, promise: 26)
}

test "a quote only keeps a rider past the longest wait if that gets it the wanted time" {
  var depot = idle_depot()
  add_packed(edit depot, heavy(2, due: 40), at: 0)
  expect depot.quote(request(ready: 5, wanted: 11), minute(0))
    == answer(leaves: 5, arrives: 9, promise: 11)
  expect depot.quote(request(ready: 5, wanted: 10), minute(0))
    == answer(leaves: 9, arrives: 13, promise: 15)
}

test "a quote doesn't count on ending a wait, if that would delay a late order" {
  // Order 2 is about to leave, order 3 has had its longest wait, and order 4 is late.
  var depot = idle_depot()
  add_packed(edit depot, heavy(2, due: 60), at: 5)
  add_packed(edit depot, order(3, block: 1, due: 60, kilos: 12), at: 0)
  depot.add_order(order(4, block: 1, due: 10, kilos: 12), minute(26))

  // If order 2 left without this bag, its own trip would put order 4 off until minute 32.
  small = Request { ..request(ready: 6, wanted: 60), load: load(2) }
  expect depot.quote(small, minute(5)) == answer(leaves: 6, arrives: 11, promise: 60)
}

test "a quote gets the first refusal that applies" {
  depot = depot_with_second()
  hopeless = Request { ..request(ready: 1), load: load(13), margin: -1s }
  expect depot.quote(Request { ..hopeless, block: 4 }, minute(1)) fails :unknown_block
  expect depot.quote(hopeless, minute(1)) fails :negative_margin
  expect depot.quote(Request { ..hopeless, margin: 2m }, minute(1)) fails :slow_bag
  expect depot.quote(
    Request { ..request(), load: each(load(13), load(1, 46)) },
    minute(1),
  ) fails :no_rider
}

// Books order 3, for a customer who accepts any time up to minute 30.
fn Depot.book_third(edit self, wanted: Request = request(), now: Int = 1) -> Quote {
  @book(OrderId(3), wanted, accepted_by: minute(30), minute(now))
}

test "a booking is refused if its promise is later than the customer accepts" {
  var depot = depot_with_second()
  expect depot.book(OrderId(3), request(), minute(24) - 1s, minute(1)) fails :promise_too_late
  expect depot.cancel_order(OrderId(3)) fails :unknown_order

  // That goes for the wanted time too, however soon the order could arrive.
  expect depot.book_third(request(wanted: 31)) fails :promise_too_late
}

test "a booking takes its place at once" {
  var depot = depot_with_second()
  expect depot.book(OrderId(3), request(), minute(24), minute(1))
    == answer(leaves: 18, arrives: 22, promise: 24)
  expect depot.quote(request(), minute(1)) == answer(leaves: 27, arrives: 31, promise: 33)
  expect outlook(edit depot, now: 1) == ["r1 leaves 9: #2 at 13", "r1 leaves 18: #3 at 22"]
}

test "a booking goes ahead of an order that can wait" {
  var depot = depot_with_second(heavy(2, due: 22))
  expect depot.book_third() == answer(leaves: 9, arrives: 13, promise: 16)
  expect outlook(edit depot, now: 1) == ["r1 leaves 9: #3 at 13", "r1 leaves 18: #2 at 22"]
}

test "a booking doesn't make an order late, or delay one that is" {
  due = each(21, 10)
  var depot = depot_with_second(heavy(2, due))
  expect depot.book_third() == answer(leaves: 18, arrives: 22, promise: 24)
  trips: List<Text> = ["r1 leaves 9: #2 at 13", "r1 leaves 18: #3 at 22"]
  expect outlook(edit depot, now: 1) == if due == 10 { trips + ["#2 promise_lost"] } else { trips }
}

test "goods that would thaw are still booked" {
  var depot = depot_with_second()
  expect depot.book_third(Request { ..request(), stays_frozen_for: 18m })
    == answer(leaves: 18, arrives: 22, promise: 24, will_thaw: true)
  expect outlook(edit depot, now: 1)
    == ["r1 leaves 9: #2 at 13", "r1 leaves 18: #3 at 22", "#3 will_thaw"]
}

test "a booking sends no rider" {
  var depot = idle_depot()
  add_packed(edit depot, heavy(2, due: 14), at: 0)
  expect depot.book_third(request(ready: 2, wanted: 10), now: 0)
    == answer(leaves: 9, arrives: 13, promise: 15)
  if each(true, false) {
    depot.cancel_order(OrderId(2))
    expect outlook(edit depot, now: 0) == ["r1 leaves 2: #3 at 6"]
  } else {
    expect depot.decide(minute(0)).leaving.map(describe) == ["r1 leaves 0: #2 at 4"]
  }
}

test "a later booking may use up an earlier one's margin, but no more" {
  margin = each(9m, 9m - 1s)
  var depot = depot_with_second()
  expect depot.book(OrderId(3), Request { ..request(), margin }, minute(40), minute(1)).promised_by
    == minute(22) + margin
  expect depot.book(OrderId(4), request(), minute(40), minute(1)).arrives_at
    == minute(if margin == 9m { 22 } else { 31 })
  expect depot.decide(minute(1)).flags == []
}

test "a booking is protected before any decision has seen it" {
  var depot = depot_with_second()
  add_packed(edit depot, order(4, block: 1, due: 24, kilos: 13), at: 1)
  expect depot.book_third() == answer(leaves: 18, arrives: 22, promise: 24)

  // Order 4 is ahead in the line, and can now be carried. A fresh plan would give it that trip.
  depot.bag_packed(OrderId(4), load(10), minute(1))
  expect outlook(edit depot, now: 1) == [
    "r1 leaves 9: #2 at 13",
    "r1 leaves 18: #3 at 22",
    "r1 leaves 27: #4 at 31",
    "#4 promise_at_risk",
  ]
}

test "a booking that's refused changes nothing" {
  var depot = depot_with_second()
  _ = depot.book_third()
  before = copy depot
  hopeless = Request { ..request(ready: 1), load: load(13), margin: -1s }
  for id in 1..=3 {
    expect depot.book(
      OrderId(id),
      Request { ..hopeless, block: 4 },
      minute(0),
      minute(1),
    ) fails :duplicate_order
  }

  expect depot.book(
    OrderId(4),
    Request { ..hopeless, block: 4 },
    minute(0),
    minute(1),
  ) fails :unknown_block
  expect depot.book(OrderId(4), hopeless, minute(0), minute(1)) fails :negative_margin
  expect depot.book(
    OrderId(4),
    Request { ..hopeless, margin: 2m },
    minute(0),
    minute(1),
  ) fails :slow_bag
  expect depot.book(
    OrderId(4),
    Request { ..request(), load: load(13) },
    minute(0),
    minute(1),
  ) fails :no_rider
  expect depot.book(OrderId(4), request(), minute(0), minute(1)) fails :promise_too_late
  expect depot == before
}

// It's minute 5. Order 3 was booked for minute 24, and the rider is now due back at minute 12.
fn delayed_depot(second: Order = heavy(2, due: 14)) -> Depot {
  var depot = depot_with_second(second)
  expect depot.book_third().promised_by == minute(24)
  depot.bag_packed(OrderId(3), load(10), minute(3))
  depot.rider_expected(the_rider, minute(12))
  depot
}

const delayed_trips: List<Text> = ["r1 leaves 12: #2 at 16", "r1 leaves 21: #3 at 25"]

test "a late order gets a new promise, which then stays" {
  var depot = delayed_depot()
  if each(true, false) {
    expect outlook(edit depot, now: 5) == delayed_trips + ["#2 promise_lost", "#3 promise_at_risk"]
  }

  second = answer(leaves: 12, arrives: 16, promise: 18)
  expect depot.repromise(OrderId(2), 2m, minute(5)) == second
  expect depot.repromise(OrderId(3), 2m, minute(5)) == answer(leaves: 21, arrives: 25, promise: 27)
  expect depot.repromise(OrderId(2), 5m, minute(5)) == second
  expect outlook(edit depot, now: 5) == delayed_trips
}

test "a new promise doesn't change when the goods thaw" {
  var depot = delayed_depot(frozen(heavy(2, due: 14), 14m))
  expect depot.repromise(OrderId(2), 2m, minute(5))
    == answer(leaves: 12, arrives: 16, promise: 18, will_thaw: true)
  expect depot.repromise(OrderId(3), 2m, minute(5)).promised_by == minute(27)
  expect outlook(edit depot, now: 5) == delayed_trips + ["#2 will_thaw"]
}

test "asking for a new promise changes nothing if the order is due on the dot, or only thaws" {
  var depot = depot_with_second(frozen(heavy(2, due: 13), 1m))
  add_packed(edit depot, heavy(3, due: 30), at: 1)
  before = copy depot
  expect depot.repromise(OrderId(2), 2m, minute(1))
    == answer(leaves: 9, arrives: 13, promise: 13, will_thaw: true)
  expect depot == before
}

test "an order with a new promise keeps its place in line, and no rider is sent" {
  var depot = idle_depot()
  add_packed(edit depot, heavy(1, due: 1), at: 0)
  add_packed(edit depot, heavy(2, due: 60), at: 0)
  expect depot.repromise(OrderId(1), 30m, minute(0)) == answer(leaves: 0, arrives: 4, promise: 34)
  expect depot.decide(minute(0)).leaving.map(describe) == ["r1 leaves 0: #1 at 4"]
}

test "a new promise is protected from another bag's delay, before any decision has seen it" {
  var depot = idle_depot()
  add_packed(edit depot, order(3, block: 1, due: 5, kilos: 13), at: 0)
  depot.add_order(order(1, block: 2, due: 8), minute(1))
  depot.add_order(order(2, block: 1, due: 2), minute(1))
  promised_by = depot.repromise(OrderId(2), 0s, minute(0)).promised_by
  expect promised_by == minute(5)

  // The last plan would now wait for order 1, and a fresh one would send order 3 first.
  depot.bag_expected(OrderId(1), minute(2))
  depot.bag_packed(OrderId(3), load(12), minute(1))
  depot.bag_packed(OrderId(2), load(1), minute(1))
  expect depot.decide(minute(1)).leaving.map(describe) == ["r1 leaves 1: #2 at 5"]
}

test "a new promise that's refused changes nothing" {
  var depot = depot_with_second()
  _ = depot.book_third()
  depot.add_order(order(4, block: 1, due: 0, kilos: 13), minute(3))
  before = copy depot
  expect depot.repromise(OrderId(1), -1s, minute(1)) fails :order_has_left
  expect depot.repromise(OrderId(9), -1s, minute(1)) fails :unknown_order
  expect depot.repromise(OrderId(4), -1s, minute(3)) fails :negative_margin
  expect depot.repromise(OrderId(4), 2m, minute(3)) fails :slow_bag
  expect depot.repromise(OrderId(4), 2m, minute(1)) fails :no_rider
  expect depot.repromise(OrderId(3), 2m, minute(3)) fails :slow_bag
  expect depot == before

  depot.bag_expected(OrderId(3), minute(4))
  expect depot.repromise(OrderId(3), 2m, minute(3)) == answer(leaves: 18, arrives: 22, promise: 24)
}
