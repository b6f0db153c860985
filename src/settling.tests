import ./orders { Bag }
import ./samples {
  describe, frozen, line_of, minute, order, packed, packing, rider, street, street_settings,
}

// Rider 1 has been at the depot since minute 0, and is to ride these routes. The line is in the
// order of the ids.
fn settled_at(now: Int, routes: [List<Bag>], others: [Shift] = []) -> List<Text> {
  times = street()
  bags = routes.flat_map(route => route).sorted_by(bag => bag.order.id)
  line = line_of(bags)
  first = Shift { rider: rider(1), free_at: minute(0) }.with_routes(routes, minute(now), times)
  settled(Planner { now: minute(now), line, times, settings: street_settings }, [first] + others)
    .flat_map(shift => shift.trips.map(describe))
}

fn loose(id: Int, block: u32 = 2) -> Bag { packed(order(id, block, due: 60)) }

test "a wait is left alone up to the longest one, and then the packed bags leave together" {
  expect settled_at(0, [[loose(1), loose(2), packing(loose(3).order, ready: 2)]])
    == ["r1 leaves 2: #1 at 4, #2 at 5, #3 at 6"]
  expect settled_at(0, [[loose(1), loose(2), packing(loose(3).order, ready: 3)]])
    == ["r1 leaves 0: #1 at 2, #2 at 3", "r1 leaves 6: #3 at 8"]
}

test "a trip that's ready isn't broken up, however long its bags have waited" {
  last = Bag { ..loose(2), ready_at: minute(9) }
  expect settled_at(9, [[loose(1), last]]) == ["r1 leaves 9: #1 at 11, #2 at 12"]
}

test "one bag goes alone if taking them all would make the awaited order late" {
  awaited = packing(order(3, block: 2, due: 7), ready: 4)
  expect settled_at(0, [[awaited, loose(1, block: 3), loose(2)]])
    == ["r1 leaves 0: #2 at 2", "r1 leaves 5: #3 at 7, #1 at 9"]
}

test "a bag from a later trip goes first, unless that would make an order late or thaw it" {
  expect settled_at(0, [[packing(order(1, block: 2, due: 7), ready: 3)], [loose(2)]])
    == ["r1 leaves 0: #2 at 2", "r1 leaves 5: #1 at 7"]

  tight = each(order(1, block: 2, due: 6), frozen(order(1, block: 2, due: 0), 3m))
  expect settled_at(0, [[packing(tight, ready: 3)], [loose(2)]])
    == ["r1 leaves 3: #1 at 5", "r1 leaves 8: #2 at 10"]
}

test "a bag that its own rider can't take goes with an idle one who's here and can carry it" {
  routes: List<List<Bag>> = [[packing(order(1, block: 2, due: 5), ready: 3), loose(2)]]
  idle = Shift { rider: rider(2), free_at: minute(0) }
  expect settled_at(0, routes, [idle]) == ["r1 leaves 3: #1 at 5", "r2 leaves 0: #2 at 2"]

  unable = each(
    Shift { ..idle, is_away: true },
    Shift { ..idle, free_at: minute(1) },
    Shift { ..idle, rider: rider(2, kilos: 0) },
  )
  expect settled_at(0, routes, [unable]) == ["r1 leaves 3: #1 at 5, #2 at 6"]
}

test "when a wait ends, the oldest late order takes its turn" {
  late = [1, 2].map(id => packed(order(id, block: 2, due: 0, kilos: 6)))
  awaited = packing(loose(3).order, ready: 30)
  expect settled_at(0, [[late[1], awaited], [late[0]]])[0] == "r1 leaves 0: #1 at 2"
}

test "a bag stays with its own rider if they can take it, even when another is idle" {
  idle = Shift { rider: rider(2), free_at: minute(0) }
  expect settled_at(0, [[loose(1), packing(loose(2).order, ready: 9)]], [idle])
    == ["r1 leaves 0: #1 at 2", "r1 leaves 9: #2 at 11"]
}

test "the bag that has waited too long doesn't pass a late one that's packed and planned first" {
  late = Bag { ..packed(order(1, block: 2, due: 0)), ready_at: minute(1) }
  routes: List<List<Bag>> = [[late, packing(loose(2).order, ready: 3)], [loose(3)]]
  expect settled_at(1, routes)[0] == "r1 leaves 1: #1 at 3"
}
