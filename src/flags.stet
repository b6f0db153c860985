// What the dispatcher should be told about an order.

import ./orders { Bag, OrderId }

pub type Concern =
  // It's on no trip, since its bag is overdue.
  | slow_bag
  // It's on no trip, since no rider on duty can carry it.
  | no_rider
  // It will be late as planned, but could be on time if it went ahead of other orders.
  | promise_at_risk
  // It can no longer be on time.
  | promise_lost
  // Its frozen goods will have thawed when it arrives.
  | will_thaw

pub data Flag { order: OrderId, concern: Concern }

// Flags an order that will arrive at `arrival`, and could arrive by `best_case` if it went first.
pub fn for_arrival(bag: Bag, arrival: Moment, best_case: Moment) -> List<Flag> {
  var flags = List<Flag>()
  if arrival > bag.order.promised_by {
    is_lost = best_case > bag.order.promised_by
    flags.push(Flag {
      order: bag.order.id,
      concern: if is_lost { :promise_lost } else { :promise_at_risk },
    })
  }

  if bag.thaws_at() is some(thaws_at) and arrival > thaws_at {
    flags.push(Flag { order: bag.order.id, concern: :will_thaw })
  }

  flags
}

// Flags an order that's on no trip.
pub fn for_unplanned(bag: Bag, best_case: Moment, now: Moment) -> List<Flag> {
  is_slow = bag.is_slow(now)
  reason = Flag { order: bag.order.id, concern: if is_slow { :slow_bag } else { :no_rider } }

  // A slow bag's goods are still in the freezer.
  ready_at = if is_slow { now } else { bag.ready_at }
  [reason] + for_arrival(Bag { ..bag, ready_at }, best_case, best_case)
}
