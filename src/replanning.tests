import ./samples { describe, heavy, line_of, minute, order, packed, rider, street, street_settings }

fn away(id: Int, back: Int, kilos: u32 = 10) -> Shift {
  Shift { rider: rider(id, kilos), is_away: true, free_at: minute(back) }
}

fn trips_for(shift: Shift, routes: [List<Bag>]) -> List<Trip> {
  shift.with_routes(routes, minute(0), street()).trips
}

// Plans at minute 0. Two more orders fight over a rider of their own, and a fresh plan would let
// one of them down, so the last plan is carried forward.
fn carried_forward(bags: [Bag], roster: [Shift], last: [Trip]) -> List<Text> {
  rivals = [8, 9].map(id => packed(order(id, block: 5, due: 95, kilos: 20)))
  truck = away(9, back: 90, kilos: 20)
  line = line_of(rivals + bags)
  times = street()
  planner = Planner { now: minute(0), line, times, settings: street_settings }
  shifts = plan(planner, roster + [truck], last + trips_for(truck, [[rivals[1]]]))
  shifts[..roster.size].flat_map(shift => shift.trips.map(describe))
}

test "a late order moves off a carried trip if its rider's return keeps being put off" {
  late = packed(order(1, block: 2, due: 0))
  last = trips_for(away(1, back: 5), [[late]])
  expect carried_forward([late], [away(1, back: 5), away(2, back: 10)], last)
    == ["r1 leaves 5: #1 at 7"]
  expect carried_forward([late], [Shift { ..away(1, back: 5), doubt: 6m }, away(2, back: 10)], last)
    == ["r2 leaves 10: #1 at 12"]
}

test "a corrected order leaves a carried trip that it's no longer near, if it can" {
  first = packed(order(1, block: 2, due: 7))
  last = trips_for(away(1, back: 5), [[first, packed(order(2, block: 2, due: 60))]])
  block = each(u32(3), 4)
  due = each(13, 14)
  expect carried_forward([first, packed(order(2, block, due))], [away(1, back: 5)], last)
    == match (block, due) {
      (3, _) => ["r1 leaves 5: #1 at 7, #2 at 9"]
      (_, 13) => ["r1 leaves 5: #1 at 7, #2 at 10"]
      else => ["r1 leaves 5: #1 at 7", "r1 leaves 10: #2 at 14"]
    }
}

test "a corrected order keeps its turn in a carried plan" {
  due = each(0, 60)
  newer = packed(heavy(2, due, block: 2))
  last = trips_for(away(1, back: 5), [[packed(heavy(1, due, block: 2))], [newer]])
  corrected = packed(heavy(1, due, block: 8))
  expect carried_forward([corrected, newer], [away(1, back: 5)], last)
    == ["r1 leaves 5: #1 at 8", "r1 leaves 12: #2 at 14"]
}
