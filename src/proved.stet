// Rules about a promise and the next decision. Each makes the real calls, and sets that decision
// beside the one that would have been made without the promise.

part of bundler

pub fn a_booking_is_kept(
  depot: Depot,
  id: OrderId,
  request: Request,
  accepted_by: Moment,
  now: Moment,
) -> ProofOnly<Bool> {
  claim result

  var booked = copy depot, untouched = copy depot
  quote = booked.book(id, request, accepted_by, now) catch _ { return proof_only(true) }
  spec kept = booked
  after = booked.decide(now)
  before = untouched.decide(now)
  spec trips = after.leaving + after.planned
  proof honors_a_current_plan(kept, trips, now)
  proof keeps_the_quote(kept.last_plan, trips, kept.waiting[id], quote)
  proof lets_no_other_down_in_turn(
    depot.shifts(now),
    before.leaving + before.planned,
    kept.last_plan,
    trips,
    id,
  )
  proof_only(
    is_kept_on(trips, id, quote) and lets_no_other_down(before.leaving + before.planned, trips, id)
  )
}

pub fn a_new_promise_is_kept(
  depot: Depot,
  id: OrderId,
  margin: Duration,
  now: Moment,
) -> ProofOnly<Bool> {
  claim result

  var promised = copy depot, untouched = copy depot
  quote = promised.repromise(id, margin, now) catch _ { return proof_only(true) }
  spec kept = promised
  after = promised.decide(now)
  before = untouched.decide(now)
  spec trips = after.leaving + after.planned
  proof {
    if is_late_at(depot.waiting[id], quote.arrives_at) {
      honors_a_current_plan(kept, trips, now)
      keeps_the_quote(kept.last_plan, trips, kept.waiting[id], quote)
      lets_no_other_down_in_turn(
        depot.shifts(now),
        before.leaving + before.planned,
        kept.last_plan,
        trips,
        id,
      )
    } else {
      keeps_an_unchanged_promise(
        depot.shifts(now),
        before.leaving + before.planned,
        trips,
        depot.waiting[id],
        quote,
      )
    }
  }

  proof_only(
    is_kept_on(trips, id, quote) and lets_no_other_down(before.leaving + before.planned, trips, id)
  )
}
