// The terms for the claims on quotes, bookings and new promises. Like those in rules.stet, they
// call none of the code.

import ./orders { Bag, Order, OrderId }
import ./quotes { Quote, Request }
import ./rules { has_thawed_at, is_unharmed }
import ./shifts { Shift }
import ./trips { Stop, Trip }

pub spec fn requested_bag(request: Request, id: OrderId, promised_by: Moment) -> Bag {
  Request { block, load, stays_frozen_for, ready_by, .. } = request
  Bag {
    order: Order { id, block, load, promised_by, stays_frozen_for },
    ready_at: ready_by,
    is_packed: false,
  }
}

// The quote has the promise that the request calls for, and is right about thawing.
pub spec fn answers(quote: Quote, request: Request) -> Bool {
  quote.promised_by == max(request.wanted_by, quote.arrives_at + request.margin)
    and quote.leaves_at >= request.ready_by
    and quote.will_thaw
      == (request.stays_frozen_for is some(time) and quote.arrives_at > request.ready_by + time)
}

// The bag is on one of these trips at the quote's times, and the quote is right about thawing.
pub spec fn is_as_quoted(trips: [Trip], bag: Bag, quote: Quote) -> Bool {
  quote.will_thaw == has_thawed_at(bag, quote.arrives_at) and any trip in trips {
    trip.leaves_at == quote.leaves_at
      and any stop in trip.stops { stop.bag == bag and stop.arrives_at == quote.arrives_at }
  }
}

pub spec fn spares(trips: [Trip], was: Stop) -> Bool {
  any trip in trips {
    any stop in trip.stops { is_unharmed(was, stop) }
  }
}

// No order of the first shifts is made late or thawed in the second, or delayed if it's either.
pub spec fn harms_no_order(before: [Shift], after: [Shift]) -> Bool {
  every earlier in before {
    every trip in earlier.trips {
      every was in trip.stops {
        any shift in after { spares(shift.trips, was) }
      }
    }
  }
}

// Every order of the shifts is unharmed on these trips, apart from this one.
pub spec fn harms_no_other(before: [Shift], after: [Trip], id: OrderId) -> Bool {
  every shift in before {
    every trip in shift.trips {
      every was in trip.stops { was.bag.order.id == id or spares(after, was) }
    }
  }
}

// These trips include the shifts', with this bag in place of its order's old one.
pub spec fn has_trips_with(trips: [Trip], shifts: [Shift], bag: Bag) -> Bool {
  every shift in shifts {
    every trip in shift.trips { trips.has(with_bag(trip, bag)) }
  }
}

pub spec fn with_bag(trip: Trip, bag: Bag) -> Trip {
  Trip {
    ..trip,
    stops: trip.stops.map(stop => Stop {
      ..stop,
      bag: if stop.bag.order.id == bag.order.id { bag } else { stop.bag },
    }),
  }
}
