// How much longer a cook is advised to let a dish stand, to get it out of every conflict.
import ./dish { Dish }
import ./mealtime { Mealtime }
import ./reports { is_allowed_more }
import ./schedule { Window }
import ./times { Span, Time }

const minute = 60

// Returns the allowance to advise for the dish at this position, which is in a conflict. What's
// needed can grow as fast as the clock runs, so it has a minute to spare.
pub fn advised(dishes: [Dish], index: Size, mealtime: Mealtime?, now: Time) -> Int {
  require index < dishes.size

  least(dishes, index, mealtime, now).round_up(minute) + minute
}

// Returns the least that lets the dish both move on in time and wait for dinner.
fn least(dishes: [Dish], index: Size, mealtime: Mealtime?, now: Time) -> Int {
  require index < dishes.size

  next = schedule.next_window(dishes[index], now)
  at_table = schedule.table_window(dishes[index], now)
  max(overrun(next, next.earliest), overrun(at_table, schedule.soonest_meal(dishes, mealtime, now)))
}

fn overrun(window: Window, time: Int) -> Int { max(time - (window.latest else time), 0) }

// Says that `eased` is `dishes` with this much more allowed to one of them.
spec fn is_eased(dishes: [Dish], index: Int, extra: Int, eased: [Dish]) -> Bool {
  0 <= index < dishes.size and eased.size == dishes.size and every i, dish in dishes {
    if i == index { is_allowed_more(dish, eased[i], extra) } else { eased[i] == dish }
  }
}

// An advised allowance, typed within a minute, leaves the dish neither out of time nor too early.
pub proof fn advice_lasts_a_minute(
  dishes: [Dish],
  index: Size,
  mealtime: Mealtime?,
  now: Time,
  later: Time,
  extra: Span,
  eased: [Dish],
) {
  require is_eased(dishes, index, extra, eased), extra == advised(dishes, index, mealtime, now)
  require now <= later <= now + 60
  claim if schedule.outlook(eased, mealtime, later) is :impossible(conflicts) {
    every conflict in conflicts { conflict.dish() != index }
  }
}
