// Why every allowed start can be used. Each of a dish's windows is linked to the next, so from any
// time in one of them, a walk in each direction finds a time in all the others.
part of schedule

// Says that `inner` isn't empty, and that all of it is within `outer`.
spec fn is_part_of(inner: Window, outer: Window) -> Bool {
  outer.earliest <= inner.earliest
    and if inner.latest is some(latest) {
      inner.earliest <= latest and is_within(latest, outer)
    } else {
      outer.latest is none
    }
}

// Says that each time in either window has one in the other that suits the step between them.
spec fn are_linked(window: Window, step: Step, next: Window) -> Bool {
  least = step.takes + step.wait.shortest
  if window.earliest + least > next.earliest { return false }
  if next.latest is some(limit)
      and not (window.latest is some(latest) and latest + least <= limit) {
    return false
  }

  longest = step.wait.longest else return true
  most = step.takes + longest
  next.earliest <= window.earliest + most
    and if window.latest is some(latest) { next.latest is some(limit) and limit <= latest + most }
}

spec fn is_tight(windows: [Window], dish: Dish, now: Time) -> Bool {
  windows.size == dish.steps.size + 1
    and (every i, run in dish.runs { windows[i] == exactly(run.start) })
    and is_part_of(windows[dish.runs.size], next_window(dish, now))
    and every i in dish.runs.size..dish.steps.size {
      are_linked(windows[i], dish.steps[i], windows[i + 1])
        and is_within(windows[i + 1].earliest, windows[i + 1])
        and windows[i + 1].earliest >= next_window(dish, now).earliest
    }
}

// Returns the earliest time for step `i` that goes with this `time` for step `fixed`.
spec fn walked(windows: [Window], dish: Dish, fixed: Int, time: Int, i: Int) -> Int {
  decreases max(i - fixed, fixed - i)

  if windows.size != dish.steps.size + 1 or not (0 <= i < windows.size) { return 0 }
  if i == fixed or not (0 <= fixed < windows.size) { return time }
  if i < dish.runs.size or fixed < dish.runs.size { return windows[i].earliest }
  if i > fixed {
    step = dish.steps[i - 1]
    earlier = walked(windows, dish, fixed, time, i - 1)
    return max(windows[i].earliest, earlier + step.takes + step.wait.shortest)
  }

  longest = dish.steps[i].wait.longest else return windows[i].earliest
  later = walked(windows, dish, fixed, time, i + 1)
  max(windows[i].earliest, later - dish.steps[i].takes - longest)
}

spec fn walk(windows: [Window], dish: Dish, fixed: Int, time: Int) -> List<Int> {
  claim result.size == windows.size

  range_list(0, windows.size).map(i => walked(windows, dish, fixed, time, i))
}

proof fn walk_stays_within(
  windows: [Window],
  dish: Dish,
  now: Time,
  fixed: Int,
  time: Int,
  i: Int,
) {
  require is_tight(windows, dish, now), 0 <= fixed < windows.size, is_within(time, windows[fixed])
  require 0 <= i < windows.size
  claim is_within(walked(windows, dish, fixed, time, i), windows[i])
  decreases max(i - fixed, fixed - i)

  if i > fixed { walk_stays_within(windows, dish, now, fixed, time, i - 1) }
  if i < fixed { walk_stays_within(windows, dish, now, fixed, time, i + 1) }
}

proof fn walk_is_workable(windows: [Window], dish: Dish, now: Time, fixed: Int, time: Int) {
  require is_tight(windows, dish, now), 0 <= fixed < windows.size, is_within(time, windows[fixed])

  spec times = walk(windows, dish, fixed, time)
  claim is_workable(dish, now, times) and are_within(times, windows) and times[fixed] == time

  prove every i in 0..windows.size { is_within(times[i], windows[i]) } by {
    walk_stays_within(windows, dish, now, fixed, time, i)
  }
}

spec fn are_tight(planned: [DishTimes], dishes: [Dish], now: Time, meal: Window) -> Bool {
  meal.earliest >= now and planned.size == dishes.size and every d, dish in dishes {
    is_tight(planned[d].allowed, dish, now) and planned[d].allowed[dish.steps.size] == meal
  }
}

// The walk through one dish sets the time of the meal, and the other dishes walk back from that.
proof fn start_is_usable(
  dishes: [Dish],
  mealtime: Mealtime?,
  now: Time,
  planned: [DishTimes],
  meal: Window,
  d: Int,
  i: Int,
  time: Int,
) {
  require dishes.size == 0 or is_part_of(meal, set_window(mealtime))
  require are_tight(planned, dishes, now, meal), 0 <= d < dishes.size
  require 0 <= i < planned[d].allowed.size, is_within(time, planned[d].allowed[i])
  claim is_usable(time, dishes, mealtime, now, d, i)

  own = walk(planned[d].allowed, dishes[d], i, time)
  walk_is_workable(planned[d].allowed, dishes[d], now, i, time)
  served = own[dishes[d].steps.size]
  plan = range_list(0, dishes.size).map(other => {
    dish = dishes[other]
    if other == d { own } else { walk(planned[other].allowed, dish, dish.steps.size, served) }
  })

  prove every other, dish in dishes { is_served_at(dish, now, plan[other], served) } by {
    walk_is_workable(planned[other].allowed, dish, now, dish.steps.size, served)
  }

  dinner = Dinner { meal: served, plan }
  prove is_dinner_at(dishes, mealtime, now, dinner.plan, dinner.meal) and dinner.plan[d][i] == time
}

proof fn every_start_is_usable(
  dishes: [Dish],
  mealtime: Mealtime?,
  now: Time,
  planned: [DishTimes],
  meal: Window,
) {
  require dishes.size == 0 or is_part_of(meal, set_window(mealtime))
  require are_tight(planned, dishes, now, meal)
  claim every d, times in planned {
    every i, window in times.allowed {
      every time: Int {
        if is_within(time, window) { is_usable(time, dishes, mealtime, now, d, i) }
      }
    }
  } by {
    start_is_usable(dishes, mealtime, now, planned, meal, d, i, time)
  }
}
