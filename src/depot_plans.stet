// Makes plans from a Depot's records. Nothing here changes the Depot.

part of bundler

// Returns the trips of a decision now, from the first to leave to the last.
fn Depot.plan(self, now: Moment) -> List<Trip> {
  claim every trip in result { @is_true_to_reports(trip, now) }
  claim never_overlap(result)
  claim @plans_each_order_once(result, now)
  claim @has_no_new_miss_since_last_plan(result, now)
  claim @ends_needless_waits(result, now)
  claim has_same_trips(@shifts(now), result)

  shifts = @shifts(now)
  proof lemmas.shifts_never_overlap(shifts, @waiting, now, @times)
  by_departure(shifts)
}

// Returns the same plan by rider. Quotes, bookings and new promises start from this too.
fn Depot.shifts(self, now: Moment) -> List<Shift> {
  claim is_whole_roster(result, @riders, now) and has_no_repeats(result)
  claim every shift in result { is_sound_shift(shift, @waiting, now, @times) }
  claim leaves_nobody_out(result, @waiting, now)
  claim keeps_longest_wait(result, @facts(now)) and wastes_no_rider(result, @facts(now))
  claim any retimed: List<Shift> {
    @is_last_plan_retimed(retimed, now) and plan_has(:no_new_miss, retimed, result)
  }

  planner = @planner(now)
  roster = likely_roster(@riders, now)

  // Each later step keeps the riders as they are. Without these two, the proof is slow.
  prove identical(planner, @facts(now))
  prove every other: List<Shift> {
    if has_same_riders(roster, other) { is_whole_roster(other, @riders, now) }
  }

  proposed = replanning.plan(planner, roster, @last_plan)
  shifts = settling.settled(planner, proposed)
  proof lemmas.nobody_drops_out(proposed, shifts)
  shifts
}

fn by_departure(shifts: [Shift]) -> List<Trip> {
  proved require has_no_repeats(shifts)

  claim every id: OrderId { places(result, id) == Int(is_planned(shifts, id)) }
  claim has_same_trips(shifts, result)

  claim every before: List<Shift> {
    if plan_has(:no_new_miss, before, shifts) {
      flat_plan_has(:no_new_miss, before, result, apart_from: none)
    }
  }

  trips_in(shifts).sorted_by(trip => trip.leaves_at)
}

fn trips_in(shifts: [Shift]) -> List<Trip> {
  proved require has_no_repeats(shifts)

  claim result == shifts.flat_map(shift => shift.trips)
  claim every id: OrderId { places(result, id) == Int(is_planned(shifts, id)) } by {
    lemmas.places_add_up(shifts, id)
  }

  shifts.flat_map(shift => shift.trips)
}

fn Depot.planner(self, now: Moment) -> Planner {
  Planner { now, line: @waiting, times: @times, settings: @settings }
}

// Returns the plan that a decision now would make, with the requested order tried in it.
fn Depot.plan_with(self, id: OrderId, request: Request, now: Moment) -> List<Shift> fails Refusal {
  proved require not @waiting.has(id)

  spec tried = requested_bag(request, id, request.wanted_by - request.margin)
  spec refusal = @refusal_of_request(request, now)

  claim if refusal is some(reason) { fails reason } else { succeeds }
  claim if succeeds { @is_plan_with(result, tried, now) and has_no_repeats(result) }
  claim if succeeds { plan_has(:no_new_or_later_miss, @shifts(now), result) }

  check_is_known(request.block, @block_count)
  bag = request.trial_bag(id)
  @check_can_promise(bag, request.margin, now)

  var line = copy @waiting
  line[id] = bag
  plan = @shifts(now)
  proof is_sound_with_one_more(self, plan, line, bag, now)
  changed = quotes.with_new_bag(Planner { ..@planner(now), line }, plan, bag)
  proof has_room_for(self, plan, changed, line, bag, now)
  changed
}

fn Depot.check_can_promise(self, bag: Bag, margin: Duration, now: Moment) fails Refusal {
  claim if @refusal_of_bag(bag, margin, now) is some(reason) { fails reason } else { succeeds }

  if margin < 0s { fail :negative_margin }
  if bag.is_slow(now) { fail :slow_bag }
  if not @riders.any((id, duty) => Rider { id, capacity: duty.capacity }.can_carry([bag])) {
    fail :no_rider
  }
}

fn Depot.unused_id(self) -> OrderId {
  claim not @waiting.has(result)

  for number in 0..=@waiting.size {
    if not @waiting.has(OrderId(number)) { return OrderId(number) }
  }

  panic("there are more of these ids than waiting orders")
}
