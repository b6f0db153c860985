// The terms for the claims on quotes, bookings and new promises. Like those in rules.stet, they
// call none of the code.

import ./orders { Bag, Order, OrderId }
import ./quotes { Quote, Request }
import ./rules { has_thawed_at }
import ./shifts { Shift }
import ./trips { Stop, Trip }

pub spec fn requested_bag(request: Request, id: OrderId, promised_by: Moment) -> Bag {
  Request { block, load, stays_frozen_for, ready_by, .. } = request
  Bag {
    order: Order { id, block, load, promised_by, stays_frozen_for },
    ready_at: ready_by,
    is_packed: false,
  }
}

// The quote has the promise that the request calls for, and is right about thawing.
pub spec fn answers(quote: Quote, request: Request) -> Bool {
  quote.promised_by == max(request.wanted_by, quote.arrives_at + request.margin)
    and quote.leaves_at >= request.ready_by
    and quote.will_thaw
      == (request.stays_frozen_for is some(time) and quote.arrives_at > request.ready_by + time)
}

// The bag is on one of these trips at the quote's times, and the quote is right about thawing.
pub spec fn is_as_quoted(trips: [Trip], bag: Bag, quote: Quote) -> Bool {
  quote.will_thaw == has_thawed_at(bag, quote.arrives_at) and any trip in trips {
    trip.leaves_at == quote.leaves_at
      and any stop in trip.stops { stop.bag == bag and stop.arrives_at == quote.arrives_at }
  }
}

// The order has the quote's promise and arrives by then, frozen unless the quote said otherwise.
pub spec fn is_kept_on(trips: [Trip], id: OrderId, quote: Quote) -> Bool {
  any trip in trips {
    any stop in trip.stops {
      stop.bag.order.id == id
        and stop.bag.order.promised_by == quote.promised_by
        and stop.arrives_at <= quote.promised_by
        and (quote.will_thaw or is_still_frozen(stop))
    }
  }
}

// Goods whose frozen time is negative have nothing to lose.
spec fn is_still_frozen(stop: Stop) -> Bool {
  if stop.bag.order.stays_frozen_for is some(time) and time >= 0s {
    stop.arrives_at - stop.bag.ready_at <= time
  }
}

// These trips include the shifts', with this bag in place of its order's old one.
pub spec fn has_trips_with(trips: [Trip], shifts: [Shift], bag: Bag) -> Bool {
  every shift in shifts {
    every trip in shift.trips { trips.has(with_bag(trip, bag)) }
  }
}

pub spec fn with_bag(trip: Trip, bag: Bag) -> Trip {
  Trip {
    ..trip,
    stops: trip.stops.map(stop => Stop {
      ..stop,
      bag: if stop.bag.order.id == bag.order.id { bag } else { stop.bag },
    }),
  }
}
