// The three ways that the search for an older order is cut short, since a backlog may have hundreds
// to try. None of them changes who has the turn.

part of turns

// How much one decision has searched. Considering an older order for a trip is a step, and so is
// placing an order again.
pub data Effort { steps: Int = 0 }

const steps_per_search = 10

// A step takes longer in a larger plan, so this limits the steps times the waiting orders.
const most_work = 3_000_000

fn Effort.add(edit self, steps: Int) {
  @steps = @steps.checked_add(steps) else panic("no decision lasts long enough for that many steps")
}

// A trip that leaves now is always searched for, since it can't be put right later.
fn Effort.is_spent_for(self, departure: Departure, planner: Planner) -> Bool {
  departure.is_pending and @steps >= most_work / max(planner.line.size, 1)
}

// Finding new places for the orders that an older one displaces takes a search of the whole plan.
// After this many fail for one trip, only an order that displaces none may go instead.
const most_searches = 10

// What the failed searches for one opening have shown.
data Failures {
  searches_left: Size = most_searches,
  // The rider mustn't be away until this time.
  too_late: Moment? = none,
}

// If an order from a trip that saves nothing can't go, that's because the rider would be back too
// late. That rules out any such order that's as far.
fn Failures.add(edit self, opening: Opening, older: Missed) {
  if @searches_left > 0 { @searches_left -= 1 }
  if not older.is_on_saving_trip { @too_late = opening.back_at(older.stop.bag) }
}

fn Failures.rule_out(self, opening: Opening, older: Missed) -> Bool {
  not older.is_on_saving_trip
    and @too_late is some(limit)
    and opening.back_at(older.stop.bag) >= limit
}

// Considers an order that has the turn, and says whether to search for room for it.
fn is_worth_a_search(
  opening: Opening,
  older: Missed,
  failures: Failures,
  edit effort: Effort,
) -> Bool {
  proved require older.is_in(opening.plan), opening.could_take(older.stop.bag)

  if failures.rule_out(opening, older) { return false }
  if effort.is_spent_for(opening.departure, opening.planner) { return false }

  effort.add(1)
  failures.searches_left > 0 or not opening.displaces_any(older)
}
