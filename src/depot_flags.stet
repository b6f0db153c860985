// Gathers a decision's flags, once its riders have left.

part of bundler

fn Depot.flags_for(self, decision: Decision, now: Moment) -> List<Flag> {
  proved require every trip in decision.leaving { @has_sent(trip) }
  proved require every trip in decision.planned {
    every stop in trip.stops { @waiting.get(stop.bag.order.id) == stop.bag }
  }

  claim every trip in decision.leaving + decision.planned {
    every stop in trip.stops { warns_of(result, stop.bag, stop.arrives_at) }
  }

  claim every id, bag in @waiting {
    places(decision.planned, id) > 0 or explains_absence(result, bag, now, @times)
  }

  claim every flag in result {
    is_true_of(flag, decision.leaving + decision.planned)
      or (@waiting.has(flag.order) and places(decision.planned, flag.order) == 0)
  }

  claim @tells_lost_from_at_risk(Decision { ..decision, flags: result }, now)

  planner = @planner(now)
  reported = reported_roster(@riders)
  leaving = flags.for_trips(decision.leaving, stop => stop.arrives_at)
  planned = flags.for_trips(decision.planned, stop => planner.best_case(reported, stop.bag))
  left_out =
    flags.for_those_left_out(planner, reported, likely_roster(@riders, now), decision.planned)
  prove every flag in leaving { not @waiting.has(flag.order) }
  prove every flag in leaving { flag.concern != :promise_at_risk }

  // Without this step, the next one is slow to prove.
  prove every flag in planned {
    any trip in decision.planned {
      any stop in trip.stops {
        agrees(flag, stop.bag, is_too_late_for(reported, stop.bag, now, @times))
      }
    }
  }

  prove every flag in planned {
    @waiting.get(flag.order) is some(bag)
      and agrees(flag, bag, is_past_saving(bag, @riders, now, @times))
  }

  leaving + planned + left_out
}
