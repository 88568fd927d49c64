// What each change does to the plan, and what it has to leave alone. The claims in plan.stet and
// kitchen.stet are stated in these terms. They share `Plan.find` with that code, which has a claim
// of its own.
import unicode
import ./dish { Dish }
import ./dish_spec {
  can_update, continues, is_acceptable, is_dish_over, is_fresh, is_off_the_stove, is_recorded,
  is_updated, keeps_reports,
}
import ./plan { Change, Plan }
import ./recipe { Recipe }
import ./times { Time }

// Says that every dish that was cooking is still there, with its waits and its begun steps' starts,
// unless this change may clear it away. An update may change the waits, but nothing that was
// reported.
pub spec fn keeps_cooking(change: Change, before: Plan, after: Plan, now: Int) -> Bool {
  every dish in before.dishes {
    dish.runs.size == 0 or may_clear(change, dish, now) or any later in after.dishes {
      if change is :update(_) { keeps_reports(dish, later) } else { continues(dish, later) }
    }
  }
}

spec fn may_clear(change: Change, dish: Dish, now: Int) -> Bool {
  match change {
    :drop(name) => unicode.name_key(dish.name) == unicode.name_key(name)
    :serve => is_off_the_stove(dish, now)
    :add(_) | :join(_) | :set_time(_) => is_off_the_stove(dish, now) and has_had_its_wait(dish, now)
    :update(_) | :report(_, _) | :remove_time | :postpone(_) => false
  }
}

// Says that neither end of the wait after the latest step is still to come.
spec fn has_had_its_wait(dish: Dish, now: Int) -> Bool {
  run = dish.runs.last() else return false
  wait = dish.steps[dish.runs.size - 1].wait
  run.end + wait.shortest < now and if wait.longest is some(longest) { run.end + longest < now }
}

// Says that the plan has nothing but a dinner that's over.
spec fn is_dinner_over(plan: Plan, now: Int) -> Bool {
  (every dish in plan.dishes { is_dish_over(dish, now) })
    and if plan.mealtime is some(set) { now - (set.end else set.start) >= 3 * 60 * 60 }
}

// Says that `after` is `before` with this change, and no other.
pub spec fn is_applied(change: Change, before: Plan, after: Plan, now: Int) -> Bool {
  is_applied_to_dishes(change, before, after, now)
    and is_applied_to_time(change, before, after, now)
}

spec fn is_applied_to_dishes(change: Change, before: Plan, after: Plan, now: Int) -> Bool {
  match change {
    :add(recipe) => is_added(recipe, false, before, after, now)
    :join(recipe) => if is_dinner_over(before, now) or before.find(recipe.name) is none {
      is_added(recipe, true, before, after, now)
    } else {
      after == before
    }
    :update(recipe) => before.find(recipe.name) is some(index)
      and after.dishes.size == before.dishes.size
      and is_updated(before.dishes[index], after.dishes[index], recipe.steps)
      and after.dishes == before.dishes.with_item_at(index, after.dishes[index])
    :report(name, report) => before.find(name) is some(index)
      and after.dishes.size == before.dishes.size
      and is_recorded(report, before.dishes[index], after.dishes[index], now)
      and after.dishes == before.dishes.with_item_at(index, after.dishes[index])
    :drop(name) => before.find(name) is some(index) and after.dishes == before.dishes.without(index)
    :serve => after.dishes.size == 0
    :set_time(_) if is_dinner_over(before, now) => after.dishes.size == 0
    :set_time(_) | :remove_time | :postpone(_) => after.dishes == before.dishes
  }
}

spec fn is_applied_to_time(change: Change, before: Plan, after: Plan, now: Int) -> Bool {
  match change {
    :add(_) | :join(_) if is_dinner_over(before, now) => after.mealtime is none
    :add(_) | :join(_) | :update(_) | :report(_, _) | :drop(_) => after.mealtime == before.mealtime
    :serve | :remove_time => after.mealtime is none
    :set_time(request) => is_set_to(after, request.start, request.end, 0)
    :postpone(by) => before.mealtime is some(set) and is_set_to(after, set.start, set.end, by)
  }
}

spec fn is_set_to(plan: Plan, start: Int, end: Int?, later_by: Int) -> Bool {
  set = plan.mealtime else return false
  set.start == start + later_by
    and if end is some(last) {
      set.end is some(moved) and moved == last + later_by
    } else {
      set.end is none
    }
}

spec fn is_added(
  recipe: Recipe,
  is_from_terminal: Bool,
  before: Plan,
  after: Plan,
  now: Int,
) -> Bool {
  kept = if is_dinner_over(before, now) { 0 } else { before.dishes.size }
  after.dishes.size == kept + 1
    and (kept == 0 or before.dishes.is_prefix_of(after.dishes))
    and is_fresh(after.dishes[kept], recipe, is_from_terminal)
}

pub spec fn can_apply(change: Change, plan: Plan, now: Int) -> Bool {
  match change {
    :add(recipe) => is_dinner_over(plan, now) or plan.find(recipe.name) is none
    :join(_) => true
    :update(recipe) =>
      plan.find(recipe.name) is some(index) and can_update(plan.dishes[index], recipe.steps)
    :report(name, report) =>
      plan.find(name) is some(index) and is_acceptable(report, plan.dishes[index], now)
    :drop(name) => plan.find(name) is not none
    :serve => every dish in plan.dishes { is_off_the_stove(dish, now) }
    :set_time(request) => request.start >= 0
      and now <= (request.end else request.start)
      and is_within_a_year(request.end else request.start, now)
    :remove_time => true
    :postpone(by) =>
      plan.mealtime is some(set) and is_within_a_year((set.end else set.start) + by, now)
  }
}

spec fn is_within_a_year(time: Int, now: Int) -> Bool {
  time <= now + 365 * 24 * 60 * 60 and Time.of(time) is not none
}

// Says that `after` has the time of `before`, and just its dishes that somebody may still cook,
// unchanged.
pub spec fn is_tidied(before: Plan, after: Plan, attended: Set<Text>) -> Bool {
  after.mealtime == before.mealtime
    and after.dishes == before.dishes.filter(dish => {
      not (dish.is_from_terminal and dish.runs.size == 0 and not attended.has(dish.name))
    })
}
