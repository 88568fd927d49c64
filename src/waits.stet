// What it means to respect the recorded waits. The claims in schedule.stet are stated in these
// terms, which share no code with it.
import ./dish { Dish }
import ./mealtime { Mealtime }
import ./recipe { Step }
import ./times { Time }

// `times` has the start of each of the dish's steps, and then the time that it's served.
pub spec fn is_workable(dish: Dish, now: Int, times: [Int]) -> Bool {
  times.size == dish.steps.size + 1 and every i in 0..times.size { is_in_time(dish, now, times, i) }
}

pub spec fn is_served_at(dish: Dish, now: Int, times: [Int], meal: Int) -> Bool {
  is_workable(dish, now, times) and times[dish.steps.size] == meal
}

pub spec fn is_as_set(meal: Int, mealtime: Mealtime?) -> Bool {
  if mealtime is some(set) { set.start <= meal <= (set.end else meal) }
}

// `plan` has the times of each dish.
pub spec fn is_dinner_at(
  dishes: [Dish],
  mealtime: Mealtime?,
  now: Int,
  plan: [List<Int>],
  meal: Int,
) -> Bool {
  meal >= now
    and is_as_set(meal, mealtime)
    and plan.size == dishes.size
    and every i, dish in dishes { is_served_at(dish, now, plan[i], meal) }
}

// One way to cook every dish. Its numbers have no limit, so a dinner may be as late as it likes.
pub spec data Dinner { meal: Int, plan: List<List<Int>> }

// Says that some workable dinner has this time for this step of this dish.
pub spec fn is_usable(
  time: Int,
  dishes: [Dish],
  mealtime: Mealtime?,
  now: Int,
  dish: Int,
  step: Int,
) -> Bool {
  0 <= dish < dishes.size and 0 <= step <= dishes[dish].steps.size and any dinner: Dinner {
    is_dinner_at(dishes, mealtime, now, dinner.plan, dinner.meal)
      and dinner.plan[dish][step] == time
  }
}

// A step that has begun keeps its start. Anything else comes no sooner than now or the end of the
// cook's delay, and within the wait after the step before it.
pub spec fn is_in_time(dish: Dish, now: Int, times: [Int], i: Int) -> Bool {
  if not (0 <= i <= dish.steps.size and i < times.size) { return false }
  if i < dish.runs.size { return times[i] == dish.runs[i].start }
  if times[i] < now { return false }
  if delay_of(dish) is some(until) and times[i] < until { return false }
  if i == 0 { return true }

  step = dish.steps[i - 1]
  end = if i == dish.runs.size { Int(dish.runs[i - 1].end) } else { times[i - 1] + step.takes }
  waited = times[i] - end
  waited >= step.wait.shortest and if step.wait.longest is some(longest) { waited <= longest }
}

// A delay is of the next step, so it counts only while there is one.
spec fn delay_of(dish: Dish) -> Time? {
  if dish.runs.size < dish.steps.size { dish.held_until } else { none }
}

// The rest adds up a dish's remaining steps and waits, as a cook would by hand.

// Returns the soonest that the dish could start this step, or after the last, be served.
pub spec fn soonest(dish: Dish, now: Int, step: Int) -> Int {
  free = max(now, delay_of(dish) else now)
  begun = dish.runs.size
  rested = if begun == 0 {
    free
  } else {
    dish.runs[begun - 1].end + dish.steps[begun - 1].wait.shortest
  }

  max(free, rested) + steps_until(dish, step).sum(next => next.takes + next.wait.shortest)
}

// Says that the dish has begun, and that every wait from there to this step has a limit.
pub spec fn has_deadline(dish: Dish, step: Int) -> Bool {
  0 < dish.runs.size <= step <= dish.steps.size
    and every i in dish.runs.size - 1..step { dish.steps[i].wait.longest is not none }
}

// Returns the latest that the dish could start this step, if it has a deadline.
pub spec fn deadline(dish: Dish, step: Int) -> Int {
  run = dish.runs.last() else return 0
  run.end
    + (dish.steps[dish.runs.size - 1].wait.longest else 0)
    + steps_until(dish, step).sum(next => next.takes + (next.wait.longest else 0))
}

pub spec fn steps_until(dish: Dish, step: Int) -> [Step] {
  if dish.runs.size <= step <= dish.steps.size { dish.steps[dish.runs.size..step] } else { [] }
}

// Says that the dish's current wait runs out before its cook can move on.
pub spec fn runs_out(dish: Dish, now: Int) -> Bool {
  has_deadline(dish, dish.runs.size)
    and deadline(dish, dish.runs.size) < soonest(dish, now, dish.runs.size)
}

pub spec fn is_due_before(dish: Dish, time: Int) -> Bool {
  has_deadline(dish, dish.steps.size) and deadline(dish, dish.steps.size) < time
}

// Says that the dish has to be served before the other can be ready.
pub spec fn is_too_slow(other: Dish, dish: Dish, now: Int) -> Bool {
  is_due_before(dish, soonest(other, now, other.steps.size))
}

pub spec fn is_ready_after(dish: Dish, time: Int, now: Int) -> Bool {
  time < soonest(dish, now, dish.steps.size)
}

pub spec fn are_ready_before(dishes: [Dish], time: Int, now: Int) -> Bool {
  every dish in dishes { soonest(dish, now, dish.steps.size) < time }
}
