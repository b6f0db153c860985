// Works out what a customer can be promised, by trying their order in a plan.

import ./guarantees { plan_has }
import ./lemmas
import ./orders { Bag, Load, Order, OrderId }
import ./planner { Planner }
import ./quote_rules { is_as_quoted }
import ./replanning { stops_by_order }
import ./rules { fits, has_same_riders, is_planned }
import ./settling
import ./shifts { Shift }
import ./travel { Block }

// An order that hasn't been promised yet.
pub data Request {
  block: Block,
  load: Load,
  // How long its frozen goods last once they're packed, if it has any.
  stays_frozen_for: Duration? = none,
  // When its bag would be packed.
  ready_by: Moment,
  // The promise that the service wants to make.
  wanted_by: Moment,
  // How long before its promise the order should be planned to arrive.
  margin: Duration,
}

pub data Quote { leaves_at: Moment, arrives_at: Moment, will_thaw: Bool, promised_by: Moment }

// Returns the bag to try in the plan. It's due early, so that its place leaves room for the margin.
pub fn Request.trial_bag(self, id: OrderId) -> Bag {
  order = Order {
    id,
    block: @block,
    load: @load,
    promised_by: @wanted_by - @margin,
    stays_frozen_for: @stays_frozen_for,
  }

  Bag { order, ready_at: @ready_by, is_packed: false }
}

// Returns the plan with the bag placed in it, as the last in line.
pub fn with_new_bag(planner: Planner, plan: [Shift], bag: Bag) -> List<Shift> {
  proved require planner.is_valid(), planner.expects(bag)
  proved require planner.is_sound_plan(plan), not is_planned(plan, bag.order.id)

  claim has_same_riders(plan, result) and planner.is_sound_plan(result)
  claim if any shift in plan { fits(bag, shift.rider) } { is_planned(result, bag.order.id) }
  claim plan_has(:no_new_or_later_miss, plan, result)

  var placed = copy plan
  planner.place(edit placed, bag, fixed: :no_trips)

  // The place may keep a rider waiting for longer than a decision would allow. But a decision may
  // delay a late order to end a wait, and a quote may not.
  settled = settling.settled(planner, placed)
  proof lemmas.nobody_drops_out(placed, settled)
  if has_no_new_or_later_miss(settled, plan) { settled } else { placed }
}

fn has_no_new_or_later_miss(changed: [Shift], plan: [Shift]) -> Bool {
  claim if result { plan_has(:no_new_or_later_miss, plan, changed) }

  after = stops_by_order(changed)
  plan.all(shift => shift.trips.all(trip => trip.stops.all(was => {
    after.get(was.bag.order.id) is some(stop)
      and stop.bag == was.bag
      and was.can_move_to(stop.arrives_at)
  })))
}

// Returns the order's times in the plan, with the promise that it has there.
pub fn Quote.of(id: OrderId, plan: [Shift]) -> Quote {
  claim any shift in plan {
    any trip in shift.trips {
      any stop in trip.stops {
        stop.bag.order.id == id
          and stop.bag.order.promised_by == result.promised_by
          and is_as_quoted([trip], stop.bag, result)
      }
    }
  }

  for shift in plan {
    for trip in shift.trips {
      stop = trip.stops.first_where(stop => stop.bag.order.id == id) else continue
      return Quote {
        leaves_at: trip.leaves_at,
        arrives_at: stop.arrives_at,
        will_thaw: stop.thaws(),
        promised_by: stop.bag.order.promised_by,
      }
    }
  }

  panic("a bag is on a trip, unless it's slow or too much for every rider")
}

// Returns the quote with the wanted promise, or with its arrival plus the margin if that's later.
pub fn Quote.promising(self, wanted_by: Moment, margin: Duration) -> Quote {
  Quote { ..self, promised_by: max(wanted_by, @arrives_at + margin) }
}
