// The last step of every plan, which keeps turns, sends spare riders and ends long waits.
//
// Placing an order isn't the only way to break those rules. A plan that's carried forward may have
// a long wait because a rider is back early, or a bag was packed early. So the whole plan is looked
// at, whichever way it was made.

import ./guarantees { plan_has }
import ./longest_wait { has_no_needless_wait, keeps_longest_wait, wastes_no_rider }
import ./planner { Planner }
import ./rules { has_same_riders }
import ./shifts { Shift }
import ./turns { Effort }
import ./waits

// Returns the plan with its orders in turn, no spare rider wasted, and no needless wait.
pub fn settled(planner: Planner, plan: [Shift]) -> List<Shift> {
  proved require planner.is_valid()
  proved require planner.is_sound_plan(plan)

  claim has_same_riders(plan, result)
  claim planner.is_sound_plan(result)
  claim plan_has(:no_new_miss, plan, result)
  claim keeps_longest_wait(result, planner)
  claim wastes_no_rider(result, planner)

  // A new departure may be out of turn, and putting that right may start another wait. This ends,
  // since each wait that's ended gets one more rider away, and turns keep nobody back.
  var all = copy plan, effort = Effort {}, is_settled = false
  while not is_settled {
    all = turns.enforced(planner, all, edit effort)
    is_settled = true
    loop {
      all = waits.with_late_order_taken(planner, all) else break
      is_settled = false
    }

    for index in 0..plan.size {
      invariant if is_settled {
        wastes_no_rider(all, planner)
          and every done in 0..index { has_no_needless_wait(all[done], all, planner) }
      }

      all = waits.with_wait_ended(planner, all, index) else continue
      is_settled = false
    }
  }

  all
}
