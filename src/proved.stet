// Rules about a call and the next decision. Each makes the real calls. Those about a promise set
// that decision beside the one that would have been made without it.

part of bundler

pub fn a_booking_is_kept(
  depot: Depot,
  id: OrderId,
  request: Request,
  accepted_by: Moment,
  now: Moment,
) -> ProofOnly<Bool> {
  claim result

  var booked = copy depot, untouched = copy depot
  quote = booked.book(id, request, accepted_by, now) catch _ { return proof_only(true) }
  spec kept = booked
  after = booked.decide(now)
  before = untouched.decide(now)
  spec trips = after.leaving + after.planned
  proof keeps_a_current_plan(kept, trips, now)
  proof keeps_the_quote(kept.last_plan, trips, kept.waiting[id], quote)
  proof no_other_is_newly_missed(
    depot.shifts(now),
    before.leaving + before.planned,
    kept.last_plan,
    trips,
    id,
  )
  proof_only(
    is_kept_on(trips, id, quote)
      and trips_have(:no_new_miss, before.leaving + before.planned, trips, apart_from: id)
  )
}

pub fn a_new_promise_is_kept(
  depot: Depot,
  id: OrderId,
  margin: Duration,
  now: Moment,
) -> ProofOnly<Bool> {
  claim result

  var promised = copy depot, untouched = copy depot
  quote = promised.repromise(id, margin, now) catch _ { return proof_only(true) }
  spec kept = promised
  after = promised.decide(now)
  before = untouched.decide(now)
  spec trips = after.leaving + after.planned
  proof {
    if is_late_at(depot.waiting[id], quote.arrives_at) {
      keeps_a_current_plan(kept, trips, now)
      keeps_the_quote(kept.last_plan, trips, kept.waiting[id], quote)
      no_other_is_newly_missed(
        depot.shifts(now),
        before.leaving + before.planned,
        kept.last_plan,
        trips,
        id,
      )
    } else {
      keeps_an_unchanged_promise(
        depot.shifts(now),
        before.leaving + before.planned,
        trips,
        depot.waiting[id],
        quote,
      )
    }
  }

  proof_only(
    is_kept_on(trips, id, quote)
      and trips_have(:no_new_miss, before.leaving + before.planned, trips, apart_from: id)
  )
}

pub fn a_corrected_order_goes_to_its_new_block(
  depot: Depot,
  id: OrderId,
  block: Block,
  now: Moment,
) -> ProofOnly<Bool> {
  claim result

  var corrected = copy depot
  corrected.correct_address(id, block) catch _ { return proof_only(true) }
  after = corrected.decide(now)
  spec was = depot.waiting[id]
  proof_only(
    every trip in after.leaving + after.planned {
      every stop in trip.stops {
        if stop.bag.order.id == id {
          stop.bag == Bag { ..was, order: Order { ..was.order, block } }
        }
      }
    }
  )
}
