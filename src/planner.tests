import ./samples {
  describe, frozen, line_of, minute, order, packed, packing, rider, street, street_settings,
}

fn shift(id: Int, free: Int = 0, kilos: u32 = 10) -> Shift {
  Shift { rider: rider(id, kilos), free_at: minute(free) }
}

fn plan(roster: [Shift], bags: [Bag], now: Int = 0, times: TravelTimes = street()) -> List<Text> {
  line = line_of(bags)
  planner = Planner { now: minute(now), line, times, settings: street_settings }

  var shifts = copy roster
  for bag in bags { planner.place(edit shifts, bag, fixed: :no_trips) }
  shifts.flat_map(planned => planned.trips.map(describe))
}

test "nearby orders share a trip, with the nearest door first" {
  bags = [
    packed(order(1, block: 4, due: 20)),
    packed(order(2, block: 2, due: 20)),
    packed(order(3, block: 5, due: 20)),
  ]

  expect plan([shift(1), shift(2)], bags) == ["r1 leaves 0: #2 at 2, #1 at 5, #3 at 7"]
}

test "a tight promise is delivered first, even if it's further" {
  bags = [packed(order(1, block: 4, due: 4)), packed(order(2, block: 3, due: 20))]
  expect plan([shift(1)], bags) == ["r1 leaves 0: #1 at 4, #2 at 6"]
  expect plan([shift(1)], bags.reversed()) == ["r1 leaves 0: #1 at 4, #2 at 6"]
}

test "an order the other way goes with another rider, or on the next trip" {
  bags = [packed(order(1, block: 2, due: 20)), packed(order(2, block: 7, due: 20))]
  expect plan([shift(1), shift(2)], bags) == ["r1 leaves 0: #1 at 2", "r2 leaves 0: #2 at 2"]
  expect plan([shift(1)], bags) == ["r1 leaves 0: #1 at 2", "r1 leaves 5: #2 at 7"]
}

test "a rider waits for a nearby order that's almost packed" {
  bags = [packed(order(1, block: 2, due: 4)), packing(order(2, block: 3, due: 20), ready: 2)]
  expect plan([shift(1)], bags) == ["r1 leaves 2: #1 at 4, #2 at 6"]
}

test "a rider doesn't wait if that would break a promise" {
  bags = [packed(order(1, block: 2, due: 3)), packing(order(2, block: 3, due: 20), ready: 2)]
  expect plan([shift(1)], bags) == ["r1 leaves 0: #1 at 2", "r1 leaves 5: #2 at 8"]
}

test "the longest wait counts from when the rider could first have left" {
  bags = [packed(order(1, block: 2, due: 20)), packing(order(2, block: 3, due: 20), ready: 3)]
  expect plan([shift(1)], bags, now: 2) == ["r1 leaves 2: #1 at 4", "r1 leaves 7: #2 at 10"]
  expect plan([shift(1, free: 1)], bags, now: 2) == ["r1 leaves 3: #1 at 5, #2 at 7"]
}

test "a rider doesn't count on a shortcut by way of a bag that may not come" {
  var times = street()
  times.rides[0][3] = 9m
  bags = [packed(order(1, block: 3, due: 9)), packing(order(2, block: 2, due: 20), ready: 1)]
  expect plan([shift(1)], bags, times: times)[0] == "r1 leaves 0: #1 at 9"
}

test "a packed order doesn't wait behind one that's far from ready" {
  bags = [packing(order(1, block: 2, due: 20), ready: 4), packed(order(2, block: 3, due: 20))]
  expect plan([shift(1)], bags) == ["r1 leaves 0: #2 at 3", "r1 leaves 7: #1 at 9"]
}

test "an urgent order goes ahead of an earlier one only if that stays on time" {
  urgent = packed(order(2, block: 7, due: 3))
  expect plan([shift(1)], [packed(order(1, block: 2, due: 7)), urgent])
    == ["r1 leaves 0: #2 at 2", "r1 leaves 5: #1 at 7"]
  expect plan([shift(1)], [packed(order(1, block: 2, due: 6)), urgent])
    == ["r1 leaves 0: #1 at 2", "r1 leaves 5: #2 at 7"]
}

test "an order doesn't join a trip if that would make the rider's next trip late" {
  bags = [
    packed(order(1, block: 2, due: 5)),
    packed(order(2, block: 7, due: 7)),
    packed(order(3, block: 2, due: 20)),
  ]

  expect plan([shift(1)], bags)
    == ["r1 leaves 0: #1 at 2", "r1 leaves 5: #2 at 7", "r1 leaves 10: #3 at 12"]
}

test "an order takes a rider of its own if sharing would make it late" {
  bags = [packed(order(1, block: 2, due: 2)), packed(order(2, block: 2, due: 2))]
  expect plan([shift(1), shift(2)], bags) == ["r1 leaves 0: #1 at 2", "r2 leaves 0: #2 at 2"]
  expect plan([shift(1)], bags) == ["r1 leaves 0: #1 at 2, #2 at 3"]
}

test "a heavy order waits for a rider who can carry it, and is left out if there's none" {
  bags = [packed(order(1, block: 2, due: 20, kilos: 15))]
  expect plan([shift(1), shift(2, free: 6, kilos: 20)], bags) == ["r2 leaves 6: #1 at 8"]
  expect plan([shift(1)], bags) == [] and plan([], bags) == []
}

test "frozen goods are delivered first if they'd thaw otherwise" {
  bags = [packed(frozen(order(1, block: 4, due: 20), 4m)), packed(order(2, block: 3, due: 20))]
  expect plan([shift(1)], bags) == ["r1 leaves 0: #1 at 4, #2 at 6"]
  expect plan([shift(1)], bags.reversed()) == ["r1 leaves 0: #1 at 4, #2 at 6"]
}

test "frozen goods wait for another order only while they stay frozen and on time" {
  other = packing(order(2, block: 3, due: 20), ready: 2)
  expect plan([shift(1)], [packed(frozen(order(1, block: 2, due: 20), 4m)), other]).size == 1
  expect plan([shift(1)], [packed(frozen(order(1, block: 2, due: 20), 3m)), other]).size == 2
  expect plan([shift(1)], [packed(frozen(order(1, block: 2, due: 3), 1h)), other]).size == 2
}

test "orders that are late anyway share a trip, unless that would thaw one" {
  first = packed(order(1, block: 4, due: 1))
  second = order(2, block: 4, due: 1)
  expect plan([shift(1), shift(2)], [first, packed(second)]) == ["r1 leaves 0: #1 at 4, #2 at 5"]
  expect plan([shift(1), shift(2)], [first, packed(frozen(second, 4m))])
    == ["r1 leaves 0: #1 at 4", "r2 leaves 0: #2 at 4"]
}

test "a late order doesn't join a trip that would keep it past the longest wait" {
  bags = [packing(order(1, block: 4, due: 60), ready: 5), packed(order(2, block: 4, due: 1))]
  expect plan([shift(1)], bags) == ["r1 leaves 0: #2 at 4", "r1 leaves 9: #1 at 13"]
  expect plan([shift(1, free: 3)], bags) == ["r1 leaves 5: #2 at 9, #1 at 10"]
}
