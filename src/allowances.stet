// What the cooks are advised to allow, to end a conflict: a longer wait for a dish, or a later end
// for dinner.
import ./dish { Dish }
import ./dish_spec { is_allowed_more }
import ./mealtime { Mealtime }
import ./schedule { Window }
import ./times { Span, Time }
import ./waits { is_due_before, is_ready_after, runs_out }

const minute = 60

// Returns the allowance to advise for the dish at this position, which is in a conflict. What's
// needed can grow as fast as the clock runs, so it has a minute to spare.
pub fn advised(dishes: [Dish], index: Size, mealtime: Mealtime?, now: Time) -> Int {
  require index < dishes.size

  least(dishes, index, mealtime, now).round_up(minute) + minute
}

// Returns the end to advise when dishes can't be ready by the set one. It has a minute to spare
// too.
pub fn advised_end(dishes: [Dish], now: Time) -> Int {
  schedule.soonest_meal(dishes, none, now).round_up(minute) + minute
}

// Returns the least that lets the dish both move on in time and wait for dinner.
fn least(dishes: [Dish], index: Size, mealtime: Mealtime?, now: Time) -> Int {
  require index < dishes.size

  next = schedule.next_window(dishes[index], now)
  at_table = schedule.table_window(dishes[index], now)
  max(overrun(next, next.earliest), overrun(at_table, schedule.soonest_meal(dishes, mealtime, now)))
}

fn overrun(window: Window, time: Int) -> Int { max(time - (window.latest else time), 0) }

// Says that `eased` is `dishes` with this much more allowed to one of them.
spec fn is_eased(dishes: [Dish], index: Int, extra: Int, eased: [Dish]) -> Bool {
  0 <= index < dishes.size and eased.size == dishes.size and every i, dish in dishes {
    if i == index { is_allowed_more(dish, eased[i], extra) } else { eased[i] == dish }
  }
}

// An advised allowance, typed within a minute, leaves the dish neither out of time nor too early.
pub proof fn advice_lasts_a_minute(
  dishes: [Dish],
  index: Size,
  mealtime: Mealtime?,
  now: Time,
  later: Time,
  extra: Span,
  eased: [Dish],
) {
  require is_eased(dishes, index, extra, eased), extra == advised(dishes, index, mealtime, now)
  require now <= later <= now + 60
  claim if schedule.outlook(eased, mealtime, later) is :impossible(conflicts) {
    every conflict in conflicts { conflict.dish() != index }
  }

  meal = schedule.soonest_meal(dishes, mealtime, now)
  prove not runs_out(eased[index], later)
  prove not is_due_before(eased[index], meal + 60)
  prove every dish in eased { not is_ready_after(dish, meal + 60, later) }
}

// An advised end, typed within a minute, leaves no dish too slow for it.
pub proof fn advised_end_lasts_a_minute(dishes: [Dish], now: Time, later: Time, set: Mealtime) {
  require set.end is some(end) and end == advised_end(dishes, now)
  require now <= later <= now + 60
  claim if schedule.outlook(dishes, set, later) is :impossible(conflicts) {
    every conflict in conflicts { conflict is not :late(_, _) }
  }
}
