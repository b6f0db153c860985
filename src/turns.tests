import random
import ./orders { Order }
import ./samples {
  describe, frozen, heavy, line_of, minute, order, packed, packing, rider, street, street_settings,
}
import ./travel { TravelTimes }
import /tests/slow_models/turns { Availability, TurnModel }

// A rider, who's at the depot or else is due back, and the orders on each of their trips.
data Round { trips: List<List<Int>>, due_back: Int? = none, kilos: u32 = 12, doubt: Duration = 0s }

// The riders are numbered from 1.
fn plan_of(bags: [Bag], rounds: [Round], times: TravelTimes) -> List<Shift> {
  line = line_of(bags)
  var plan = List<Shift>()
  for at, round in rounds {
    empty = Shift {
      rider: rider(at + 1, round.kilos),
      is_away: round.due_back is not none,
      free_at: minute(round.due_back else 0),
      doubt: round.doubt,
    }

    routes = round.trips.map(ids => ids.map(id => line[OrderId(id)]))
    plan.push(empty.with_routes(routes, minute(0), times))
  }

  plan
}

// Keeps turns at minute 0, where `bags` is the line and this many steps have been taken.
fn with_turns(bags: [Bag], plan: [Shift], times: TravelTimes, steps: Int = 0) -> List<Shift> {
  line = line_of(bags)
  var effort = Effort { steps }
  enforced(Planner { now: minute(0), line, times, settings: street_settings }, plan, edit effort)
}

fn in_turn(bags: [Bag], rounds: [Round], times: TravelTimes = street()) -> List<Text> {
  with_turns(bags, plan_of(bags, rounds, times), times).flat_map(shift => shift.trips.map(describe))
}

// A heavy order that's late however soon it goes.
fn late(id: Int, block: u32 = 2) -> Order { heavy(id, due: 0, block) }

test "the oldest late order goes first, and the others follow in turn" {
  bags = [1, 2, 3].map(id => packed(late(id)))
  expect in_turn(bags, [Round { trips: [[3], [2], [1]] }])
    == ["r1 leaves 0: #1 at 2", "r1 leaves 5: #2 at 7", "r1 leaves 10: #3 at 12"]
}

test "older means ahead in the line, whatever the ids" {
  expect in_turn([packed(late(2)), packed(late(1))], [Round { trips: [[1], [2]] }])[0]
    == "r1 leaves 0: #2 at 2"
}

test "a trip leaves if any order on it is older than the one that it passes" {
  bags = [packed(order(1, block: 2, due: 0)), packed(late(2)), packed(late(3))]
  expect in_turn(bags, [Round { trips: [[3, 1], [2]] }])[0] == "r1 leaves 0: #3 at 2, #1 at 3"
}

test "a late trip may pass an order if its goods are still frozen, but not once they'd thaw" {
  rounds = [Round { trips: [[2], [1]] }]
  expect in_turn([packed(late(1)), packed(frozen(late(2), 2m))], rounds)[0]
    == "r1 leaves 0: #2 at 2"
  expect in_turn([packed(late(1)), packed(frozen(late(2), 2m - 1s))], rounds)[0]
    == "r1 leaves 0: #1 at 2"
}

test "an older order that's on time, unpacked or too heavy doesn't keep a rider from leaving" {
  older = each(
    packed(heavy(1, due: 7, block: 2)),
    packing(late(1), ready: 1),
    Bag { ..packed(late(1)), ready_at: minute(1) },
    packed(order(1, block: 2, due: 0, kilos: 13)),
  )
  rounds = [Round { trips: [[2]] }, Round { trips: [[1]], due_back: 5, kilos: 20 }]
  expect in_turn([older, packed(late(2))], rounds)
    == ["r1 leaves 0: #2 at 2", "r2 leaves 5: #1 at 7"]
}

test "an older order stays with a rider who's due now, unless their return keeps being put off" {
  bags = [packed(late(1)), packed(late(2))]
  due_now = Round { trips: [[1]], due_back: 0 }
  expect in_turn(bags, [Round { trips: [[2]] }, due_now])[0] == "r1 leaves 0: #2 at 2"
  expect in_turn(bags, [Round { trips: [[2]] }, Round { ..due_now, doubt: 1m }])[0]
    == "r1 leaves 0: #1 at 2"
}

test "an older order that leaves with another rider isn't left behind" {
  bags = [packed(late(1)), packed(late(2)), packed(order(3, block: 1, due: 9))]
  expect in_turn(bags, [Round { trips: [[2]] }, Round { trips: [[3, 1]] }])
    == ["r1 leaves 0: #2 at 2", "r2 leaves 0: #3 at 1, #1 at 3"]
}

test "an order that's put back takes its own turn with another rider who's leaving" {
  bags = [packed(order(1, block: 2, due: 0, kilos: 25)), packed(late(2)), packed(late(3))]
  expect in_turn(bags, [Round { trips: [[3]] }, Round { trips: [[2], [1]], kilos: 25 }])
    == ["r1 leaves 0: #2 at 2", "r1 leaves 5: #3 at 7", "r2 leaves 0: #1 at 2"]
}

test "nearby late orders still share the older one's trip" {
  bags = [packed(late(1)), packed(order(2, block: 3, due: 0)), packed(late(3, block: 7))]
  expect in_turn(bags, [Round { trips: [[3]] }, Round { trips: [[1, 2]], due_back: 30 }])
    == ["r1 leaves 0: #1 at 2, #2 at 4", "r1 leaves 8: #3 at 10"]
}

test "an older order that's on time once it's taken isn't then held or passed" {
  bags = [
    packed(heavy(1, due: 20, block: 2)),
    packed(late(2)),
    packing(order(3, block: 2, due: 0), ready: 1),
  ]
  expect in_turn(bags, [Round { trips: [[2], [3]] }, Round { trips: [[1]], due_back: 30 }])
    == ["r1 leaves 0: #1 at 2", "r1 leaves 5: #2 at 7, #3 at 8"]
}

test "a late trip goes behind an order that the older one's longer trip would otherwise make late" {
  bags = [
    packed(late(1, block: 4)),
    packed(late(2)),
    packed(late(3)),
    packed(heavy(4, due: 12, block: 2)),
  ]
  expect in_turn(bags, [Round { trips: [[2], [3], [4], [1]] }]) == [
    "r1 leaves 0: #1 at 4",
    "r1 leaves 9: #4 at 11",
    "r1 leaves 14: #2 at 16",
    "r1 leaves 19: #3 at 21",
  ]
}

test "a late order comes off an on-time order's trip, if that lets an older one go first" {
  bags = [
    packed(late(1, block: 8)),
    packed(late(2)),
    packed(order(3, block: 1, due: 0)),
    packed(heavy(4, due: 9, block: 2)),
  ]

  expect in_turn(bags, [Round { trips: [[2], [3, 4], [1]] }])
    == ["r1 leaves 0: #1 at 3", "r1 leaves 7: #4 at 9", "r1 leaves 12: #2 at 14, #3 at 16"]
}

test "an on-time order changes rider to let an older one go first, if it stays on time" {
  bags = [
    packed(late(1, block: 3)),
    packed(late(2)),
    packed(late(3)),
    packed(heavy(4, due: 7, block: 2)),
  ]
  first = Round { trips: [[2], [4], [1]] }
  expect in_turn(bags, [first, Round { trips: [[3]], due_back: 5 }]) == [
    "r1 leaves 0: #1 at 3",
    "r1 leaves 7: #2 at 9",
    "r2 leaves 5: #4 at 7",
    "r2 leaves 10: #3 at 12",
  ]
  expect in_turn(bags, [first, Round { trips: [[3]], due_back: 6 }])[..2]
    == ["r1 leaves 0: #2 at 2", "r1 leaves 5: #4 at 7"]
}

test "the trips of a rider who isn't needed for the change stay as they are" {
  bags = [1, 2, 3, 4].map(id => packed(late(id)))
  rounds = [Round { trips: [[2], [1]] }, Round { trips: [[3], [4]], due_back: 30 }]
  expect in_turn(bags, rounds)[2..] == ["r2 leaves 30: #3 at 32", "r2 leaves 35: #4 at 37"]
}

test "a trip that leaves later gives way too, and the trips before it stay as they are" {
  bags = [late(1), late(2), late(3), heavy(4, due: 60, block: 2)].map(packed)
  expect in_turn(bags, [Round { trips: [[4], [3], [2], [1]], due_back: 5 }]) == [
    "r1 leaves 5: #4 at 7",
    "r1 leaves 10: #1 at 12",
    "r1 leaves 15: #2 at 17",
    "r1 leaves 20: #3 at 22",
  ]
}

test "a later trip doesn't pass an older order that leaves no later, however long its ride" {
  bags = [packed(late(1)), packed(late(2)), packed(order(3, block: 5, due: 20))]
  due_back = each(5, 6)
  rounds = [Round { trips: [[2]], due_back }, Round { trips: [[3, 1]], due_back: 5 }]
  expect in_turn(bags, rounds)
    == ["r1 leaves {due_back}: #2 at {due_back + 2}", "r2 leaves 5: #3 at 10, #1 at 14"]
}

test "an order that would thaw only takes a trip's place if it then stays frozen" {
  lasts = each(2m, 2m - 1s)
  bags = [packed(frozen(heavy(1, due: 60, block: 2), lasts)), packed(late(2))]
  expect in_turn(bags, [Round { trips: [[2], [1]] }])[0]
    == if lasts == 2m { "r1 leaves 0: #1 at 2" } else { "r1 leaves 0: #2 at 2" }
}

test "an unpacked order takes the first place that it's expected in time for" {
  ready = each(5, 6)
  bags = [packing(late(1), ready)] + [2, 3, 4].map(id => packed(late(id)))
  expect in_turn(bags, [Round { trips: [[2], [3], [4], [1]] }])[1..3]
    == if ready == 5 {
      ["r1 leaves 5: #1 at 7", "r1 leaves 10: #3 at 12"]
    } else {
      ["r1 leaves 5: #3 at 7", "r1 leaves 10: #1 at 12"]
    }
}

test "a rider doesn't wait for an unpacked late bag while an older one could go" {
  bags = [packed(late(1)), packing(late(2), ready: 1)]
  expect in_turn(bags, [Round { trips: [[2], [1]] }])
    == ["r1 leaves 0: #1 at 2", "r1 leaves 5: #2 at 7"]
}

test "an older order only moves to a rider whose return keeps being put off if that saves it" {
  due = each(6, 7)
  bags = [packed(heavy(1, due, block: 2)), packed(late(2))]
  rounds = [Round { trips: [[2]], due_back: 5, doubt: 2m }, Round { trips: [[1]], due_back: 7 }]
  expect in_turn(bags, rounds)[0]
    == if due == 7 { "r1 leaves 5: #1 at 7" } else { "r1 leaves 5: #2 at 7" }
}

test "once the effort is spent, only a trip that leaves now gives way" {
  bags = [1, 2, 3, 4].map(id => packed(late(id)))
  rounds = [
    Round { trips: [[2], [1]], due_back: each(none, 1) },
    Round { trips: [[4], [3]], due_back: 30 },
  ]
  plan = plan_of(bags, rounds, street())
  after = with_turns(bags, plan, street(), steps: most_work / bags.size)
  expect after[1] == plan[1] and (after[0] == plan[0]) == plan[0].is_away
  expect with_turns(bags, plan, street(), steps: most_work / bags.size - 1)[0] != plan[0]
}

test "if the oldest order would make another late or thaw it, the next oldest goes" {
  assured = each(heavy(4, due: 7, block: 2), frozen(late(4), 7m))
  bags = [packed(late(1, block: 3)), packed(late(2)), packed(late(3)), packed(assured)]
  expect in_turn(bags, [Round { trips: [[3], [4], [1], [2]] }])[..2]
    == ["r1 leaves 0: #2 at 2", "r1 leaves 5: #4 at 7"]
}

test "an older order stays on its trip if it's the shortcut that keeps another on time" {
  var times = street()
  times.rides[0][3] = 9m
  bags = [packed(late(1)), packed(late(2, block: 7)), packed(order(3, block: 3, due: 5))]
  rounds = [Round { trips: [[2]], kilos: 10 }, Round { trips: [[1, 3]], due_back: 1 }]
  expect in_turn(bags, rounds, times) == ["r1 leaves 0: #2 at 2", "r2 leaves 1: #1 at 3, #3 at 5"]
}

test "an order that has to stay on its trip doesn't rule out the next oldest" {
  var times = street()
  times.rides[0][3] = 9m
  older = [late(1), late(2, block: 7), late(3, block: 7)].map(packed)
  rounds = [Round { trips: [[3], [2]], kilos: 10 }, Round { trips: [[1, 4]], due_back: 1 }]
  expect in_turn(older + [packed(order(4, block: 3, due: 5))], rounds, times)[0]
    == "r1 leaves 0: #2 at 2"
}

test "an order that's too far doesn't rule out the one that it would have thawed" {
  bags = [late(1, block: 3), frozen(late(2, block: 3), 8m), late(3)].map(packed)
  expect in_turn(bags, [Round { trips: [[3], [2], [1]] }])[0] == "r1 leaves 0: #2 at 3"
}

test "after many searches have failed, an older order only goes if it displaces nobody" {
  count = each(most_searches - 1, most_searches)
  too_far = List.filled_by(count, at => frozen(late(10 + at, block: 5), 9h))
  rest = [
    late(1, block: 3),
    late(2),
    late(3),
    heavy(4, due: 7, block: 2),
    order(5, block: 2, due: 12, kilos: 13),
  ]

  // Order 1 can go if order 4 moves to rider 2, and order 2 can go as things stand.
  rounds = [
    Round { trips: [[3], [4], [5], [1], [2]], kilos: 13 },
    Round { trips: [], due_back: 5 },
    Round { trips: too_far.map(far => List.filled(1, Int(far.id))), due_back: 60 },
  ]

  expect in_turn((too_far + rest).map(packed), rounds)[0]
    == if count < most_searches { "r1 leaves 0: #1 at 3" } else { "r1 leaves 0: #2 at 2" }
}

// Most of these are late. Any two of them fit any rider.
fn random_bag(edit rng: random.Rng, id: Int) -> Bag {
  due = if rng.below(3) == 0 { rng.below(25) } else { 0 }
  var contents = order(id, block: u32(rng.below(5)), due, kilos: u32(3 + rng.below(3)))
  if rng.below(6) == 0 { contents = frozen(contents, rng.below(20) * 1m) }
  if rng.below(5) == 0 { packing(contents, ready: 1 + rng.below(3)) } else { packed(contents) }
}

// Deals the orders out in any order, one or two to a trip.
fn random_rounds(edit rng: random.Rng, bags: [Bag]) -> List<Round> {
  var ids = bags.map(bag => Int(bag.order.id))
  rng.shuffle(edit ids)
  ids.chunks(5).map(share => {
    trips = share.chunks(1 + rng.below(2)).map(trip => copy trip)
    if rng.below(3) > 0 { return Round { trips, kilos: 10 } }
    Round { trips, due_back: rng.below(8), kilos: 10, doubt: rng.below(3) * 2m }
  })
}

fn departure_of(shift: Shift) -> Trip? {
  if shift.is_away { none } else { shift.trips.first_where(trip => trip.leaves_at == minute(0)) }
}

test "turns are kept on any plan, and every rider who was to leave still does" (seed: u32) {
  var rng = random.new(seed)
  for _ in 0..10 {
    rides = List.filled_by(5, _ => List.filled_by(5, _ => rng.below(5) * 1m))
    times = TravelTimes { rides, handover: rng.below(2) * 1m }
    bags = List.filled_by(1 + rng.below(16), id => random_bag(edit rng, id))
    before = plan_of(bags, random_rounds(edit rng, bags), times)
    after = with_turns(bags, before, times)

    line = bags.map(bag => bag.order.id)
    expect after.flat_map(shift => shift.stops()).map(stop => stop.bag.order.id).sorted() == line
    planned =
      after.flat_map(shift => shift.trips[if departure_of(shift) is none { 0 } else { 1 }..])
    riders = Map.of(
      after,
      shift => (shift.rider.id, Availability { from: shift.free_at, doubt: shift.doubt }),
    )
    leaving = after.filter_map(departure_of)
    expect TurnModel { leaving, planned, riders, line, times }.wrongly_passed() == []
    for at, shift in after {
      expect departure_of(shift) is not none or departure_of(before[at]) is none
    }
  }
}
