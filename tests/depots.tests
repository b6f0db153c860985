// The depots that the tests start from, and short ways to report to one and read its decisions.

import /bundler { Decision, Depot }
import /src/orders { Order }
import /src/planner { Settings }
import /src/quotes { Request }
import /src/samples { describe, heavy, load, minute }
import /src/travel { TravelTimes }
import /src/trips { Rider, RiderId }

pub const the_rider = RiderId(1)

// Blocks 1 and 2 are 4 minutes away, and a minute apart. Block 3 is 8 away, and 10 from each.
pub fn roads() -> TravelTimes {
  TravelTimes {
    rides: [[0m, 4m, 4m, 8m], [4m, 0m, 1m, 10m], [4m, 1m, 0m, 10m], [8m, 10m, 10m, 0m]],
    handover: 1m,
  }
}

// These riders have been at the depot since minute 0, and there are no orders.
pub fn depot_with(
  riders: [Rider],
  times: TravelTimes = roads(),
  settings: Settings = Settings { max_wait: 2m, max_detour: 3m },
) -> Depot {
  var depot = Depot.new(settings, times)
  for rider in riders { depot.add_rider(rider, minute(0)) }
  depot
}

// The same, with riders who are numbered from 1, and can each carry 12 kg and 45 liters.
pub fn idle_depot(riders: Size = 1) -> Depot {
  depot_with(List.filled_by(riders, at => Rider { id: RiderId(at + 1), capacity: load(12, 45) }))
}

// Each rider left at minute 0 with the order of their own number, and is due back at minute 9.
pub fn depot_with_riders_away(riders: Size = 1) -> Depot {
  var depot = idle_depot(riders)
  ids = List.filled_by(riders, at => at + 1)
  for id in ids { add_packed(edit depot, heavy(id, due: 12)) }
  expect depot.decide(minute(0)).leaving.map(describe)
    == ids.map(id => "r{id} leaves 0: #{id} at 4")
  depot
}

// The same, once these orders have been packed and planned at minute 1.
pub fn busy_depot(waiting: [Order], riders: Size = 1) -> Depot {
  var depot = depot_with_riders_away(riders)
  for contents in waiting { add_packed(edit depot, contents, at: 1) }
  expect depot.decide(minute(1)).leaving == []
  depot
}

pub fn add_packed(edit depot: Depot, contents: Order, at: Int = 0) {
  depot.add_order(contents, minute(at))
  depot.bag_packed(contents.id, contents.load, minute(at))
}

// Asks for an order like `heavy`, with a margin of 2 minutes.
pub fn request(ready: Int = 3, wanted: Int = 16) -> Request {
  Request {
    block: 1,
    load: load(10),
    ready_by: minute(ready),
    wanted_by: minute(wanted),
    margin: 2m,
  }
}

pub fn describe_flags(decision: Decision) -> List<Text> {
  decision.flags.map(flag => "#{Int(flag.order)} {flag.concern.name}")
}

// Makes a decision that sends nobody, and returns its trips and then its flags.
pub fn outlook(edit depot: Depot, now: Int = 2) -> List<Text> {
  decision = depot.decide(minute(now))
  expect decision.leaving == []
  decision.planned.map(describe) + describe_flags(decision)
}
