// Which late order goes first, when a rider is removed or held up.

import ./depots { busy_depot }
import /bundler { Depot }
import /src/orders { Order }
import /src/samples { describe, frozen, heavy, minute }
import /src/trips { RiderId }

data Outcome { delivered: List<Int> = [], minutes: List<Int> = [], flagged: Set<Int> = Set() }

// Decides at minute 2, and then at each of rider 2's returns, until nothing is planned.
fn play(edit depot: Depot) -> Outcome {
  var outcome = Outcome {}, back_at = minute(9), decision = depot.decide(minute(2))
  loop {
    outcome.flagged.extend(decision.flags.map(flag => Int(flag.order)))
    if decision.planned.is_empty() { return outcome }

    depot.rider_returned(RiderId(2), back_at)
    decision = depot.decide(back_at)
    [trip] = decision.leaving else panic("rider 2 should leave at once")
    back_at = trip.back_at
    for stop in trip.stops {
      outcome.delivered.push(Int(stop.bag.order.id))
      outcome.minutes.push((stop.arrives_at - minute(0)).seconds() / 60)
    }
  }
}

fn play_without_rider_1(waiting: [Order]) -> Outcome {
  var depot = busy_depot(waiting, riders: 2)
  depot.remove_rider(RiderId(1))
  play(edit depot)
}

// Orders 3 to 8. Unless they're given, they're all too late for a rider who's back at minute 9.
fn rush(fourth: Order = heavy(4, due: 12), eighth: Order = heavy(8, due: 12)) -> List<Order> {
  [heavy(3, due: 12), fourth] + [5, 6, 7].map(id => heavy(id, due: 12)) + [eighth]
}

test "late orders keep their turn around one that's on time or frozen" {
  eighth = each(heavy(8, due: 31), frozen(heavy(8, due: 120), 30m))
  var depot = busy_depot(rush(eighth: eighth), riders: 2)
  expect depot.decide(minute(1)).planned.map(describe) == [
    "r1 leaves 9: #3 at 13",
    "r2 leaves 9: #4 at 13",
    "r1 leaves 18: #5 at 22",
    "r2 leaves 18: #6 at 22",
    "r1 leaves 27: #7 at 31",
    "r2 leaves 27: #8 at 31",
  ]

  if each(true, false) {
    depot.remove_rider(RiderId(1))
  } else {
    depot.rider_expected(RiderId(1), minute(120))
  }

  outcome = play(edit depot)
  expect outcome.delivered == [3, 4, 8, 5, 6, 7]
  expect outcome.minutes == [13, 22, 31, 40, 49, 58]
  expect not outcome.flagged.has(8)
}

test "a trip that keeps a promise may pass a late order" {
  outcome = play_without_rider_1(rush(fourth: heavy(4, due: 13), eighth: heavy(8, due: 31)))
  expect outcome.delivered == [4, 3, 8, 5, 6, 7]
  expect not outcome.flagged.has(4) and not outcome.flagged.has(8)
}

test "orders that are all late go in turn" {
  expect play_without_rider_1(rush()).delivered == [3, 4, 5, 6, 7, 8]
}

test "an older late order waits if its longer trip would make another late" {
  outcome =
    play_without_rider_1([heavy(3, due: 12, block: 3), heavy(4, due: 12), heavy(5, due: 22)])
  expect outcome.delivered == [4, 5, 3] and outcome.minutes == [13, 22, 35]
  expect not outcome.flagged.has(5)
}
