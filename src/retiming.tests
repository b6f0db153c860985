import ./samples {
  describe, frozen, line_of, minute, order, packed, packing, rider, street, street_settings,
}

// Orders 1 and 2 were to leave together at minute 5, and order 1 only just stayed frozen. Order 2
// is now expected at minute 7.
fn retimed_with(rider_back: Int) -> List<Text> {
  kulfi = packed(frozen(order(1, block: 2, due: 60), 7m))
  expected = packing(order(2, block: 2, due: 60), ready: 5)
  times = street()
  shift = Shift { rider: rider(1), is_away: true, free_at: minute(5) }
  last = shift.with_routes([[kulfi, expected]], minute(0), times).trips

  line = line_of([kulfi, Bag { ..expected, ready_at: minute(7) }])
  planner = Planner { now: minute(0), line, times, settings: street_settings }
  retimed = LastPlan.of(last).retimed(planner, [Shift { ..shift, free_at: minute(rider_back) }])
  retimed[0].trips.map(describe)
}

test "a delayed bag comes off if it would thaw another, but not if the rider's delay would anyway" {
  expect retimed_with(rider_back: 5) == ["r1 leaves 5: #1 at 7"]
  expect retimed_with(rider_back: 6) == ["r1 leaves 7: #1 at 9, #2 at 10"]
}
