// Works out when every remaining step may start, or which dishes can't meet.
//
// A dish is a chain of steps, and the chains touch only at the table. So one pass forward along
// each chain finds when that dish could be served, those windows are intersected with each other
// and the set times, and one pass backward carries the answer to every step.
//
// A list of a dish's times has one item for the start of each step, and then one for the table.
part proofs/schedule

import ./dish { Dish }
import ./mealtime { Mealtime }
import ./recipe { Step, Wait }
import ./times { Time }
import ./waits {
  Dinner, are_ready_before, deadline, has_deadline, is_as_set, is_dinner_at, is_due_before,
  is_in_time, is_ready_after, is_served_at, is_too_slow, is_usable, is_workable, runs_out, soonest,
}

// Nobody starts on the second, so a suggestion stays this far before a deadline where it can.
const margin = 60

// With no `latest`, it never closes.
pub data Window { earliest: Int, latest: Int? = none }

pub data DishTimes { suggested: List<Int>, allowed: List<Window> }

pub data Timetable { meal: Int, dishes: List<DishTimes> }

// Dishes are named by their positions in the plan.
pub type Conflict =
  // Its current wait runs out before the cook can move on.
  | overdue(dish: Size)
  // It has to be served before any of the slower dishes can be ready.
  | apart(dish: Size, slower: List<Size>)
  // It has to be served before the set start, which is later than any dish needs.
  | early(dish: Size, start: Time)
  // None of these can be ready by the set end.
  | late(slow: List<Size>, end: Time)

pub type Outlook = possible(Timetable) | impossible(List<Conflict>)

// Returns the dish whose wait is too short, or none if it's the set end that's too soon.
pub fn Conflict.dish(self) -> Size? {
  match self {
    :overdue(dish) | :apart(dish, _) | :early(dish, _) => dish
    :late(_, _) => none
  }
}

pub fn Window.closes_before(self, time: Int) -> Bool { @latest is some(latest) and latest < time }

pub spec fn is_within(time: Int, window: Window) -> Bool {
  window.earliest <= time and if window.latest is some(latest) { time <= latest }
}

spec fn are_within(times: [Int], windows: [Window]) -> Bool {
  times.size == windows.size and every i, time in times { is_within(time, windows[i]) }
}

fn Window.overlap(self, other: Window) -> Window {
  latest = if other.latest is some(limit) { some(min(limit, @latest else limit)) } else { @latest }
  Window { earliest: max(@earliest, other.earliest), latest }
}

// Returns when the next thing may start, if a step starts in this window.
fn Window.after(self, takes: Int, wait: Wait) -> Window {
  earliest = @earliest + takes + wait.shortest
  if @latest is some(latest) and wait.longest is some(longest) {
    return Window { earliest, latest: latest + takes + longest }
  }

  Window { earliest }
}

// Returns when a step may start, if the next thing starts in this window.
fn Window.before(self, takes: Int, wait: Wait) -> Window {
  Window {
    earliest: if wait.longest is some(longest) { @earliest - takes - longest } else { 0 },
    latest: @latest.map(latest => latest - takes - wait.shortest),
  }
}

fn exactly(time: Int) -> Window { Window { earliest: time, latest: time } }

fn set_window(mealtime: Mealtime?) -> Window {
  set = mealtime else return Window { earliest: 0 }
  Window { earliest: set.start, latest: set.end.map(end => Int(end)) }
}

// Returns when the dish's next step may start, or if there's none, when it may be served.
pub fn next_window(dish: Dish, now: Time) -> Window {
  free = Window { earliest: dish.free_from(now) }
  latest = dish.latest() else return free
  free.overlap(exactly(latest.run.end).after(0, latest.step.wait))
}

// Says that `next` is `window` moved on by a step and its wait.
spec fn follows(window: Window, step: Step, next: Window) -> Bool {
  next.earliest == window.earliest + step.takes + step.wait.shortest
    and if window.latest is some(latest) and step.wait.longest is some(longest) {
      next.latest is some(limit) and limit == latest + step.takes + longest
    } else {
      next.latest is none
    }
}

// Says that the window is what the dish's steps and waits add up to, as far as this step.
pub spec fn adds_up(window: Window, dish: Dish, now: Int, step: Int) -> Bool {
  window.earliest == soonest(dish, now, step)
    and if window.latest is some(latest) {
      has_deadline(dish, step) and latest == deadline(dish, step)
    } else {
      not has_deadline(dish, step)
    }
}

// Returns the dish's windows as they'd be if it were cooked alone.
pub fn windows_alone(dish: Dish, now: Time) -> List<Window> {
  claim result.size == dish.steps.size + 1
  claim every i in 0..dish.runs.size { result[i] == exactly(dish.runs[i].start) }
  claim result[dish.runs.size] == next_window(dish, now)
  claim every i in dish.runs.size..dish.steps.size {
    follows(result[i], dish.steps[i], result[i + 1])
  }

  claim every i in dish.runs.size..=dish.steps.size {
    result[i].earliest >= result[dish.runs.size].earliest
      and (is_overdue(dish, now) or is_within(result[i].earliest, result[i]))
  }

  claim every times: [Int] {
    if is_workable(dish, now, times) {
      every i in 0..result.size { is_within(times[i], result[i]) }
    }
  }

  claim adds_up(result[dish.steps.size], dish, now, dish.steps.size)

  var windows = dish.runs.map(run => exactly(run.start))
  windows.push(next_window(dish, now))
  for i in dish.runs.size..dish.steps.size {
    invariant windows.size == i + 1 and adds_up(windows[i], dish, now, i)

    windows.push(windows[i].after(dish.steps[i].takes, dish.steps[i].wait))
  }

  windows
}

spec fn is_served_within(dish: Dish, now: Int, window: Window) -> Bool {
  every times: [Int] {
    if is_workable(dish, now, times) { is_within(times[dish.steps.size], window) }
  }
}

pub fn table_window(dish: Dish, now: Time) -> Window {
  claim is_served_within(dish, now, result)
  claim adds_up(result, dish, now, dish.steps.size)

  windows_alone(dish, now)[dish.steps.size]
}

fn is_overdue(dish: Dish, now: Time) -> Bool {
  claim result == runs_out(dish, now)

  next = next_window(dish, now)
  next.closes_before(next.earliest)
}

// Starts each step as late as it can without holding up the meal. The food is then at its freshest,
// and the most of each wait is left to absorb someone else's delay.
fn suggested_starts(dish: Dish, now: Time, meal: Int) -> List<Int> {
  proved require not is_overdue(dish, now) and is_within(meal, table_window(dish, now))
  claim is_served_at(dish, now, result, meal)

  alone = windows_alone(dish, now)
  var starts = alone.map(window => window.earliest)
  starts[dish.steps.size] = meal
  for i in reverse dish.runs.size..dish.steps.size {
    invariant every j in i..starts.size { is_within(starts[j], alone[j]) }
    invariant every j in i + 1..starts.size { is_in_time(dish, now, starts, j) }

    step = dish.steps[i]
    var start = starts[i + 1] - step.takes - step.wait.shortest
    if alone[i].latest is some(latest) { start = min(start, latest - margin) }
    if step.wait.longest is some(longest) {
      start = max(start, starts[i + 1] - step.takes - longest)
    }

    starts[i] = max(start, alone[i].earliest)
  }

  starts
}

// Returns the starts that still let the dish be served in the meal's window.
fn allowed_starts(dish: Dish, now: Time, meal: Window) -> List<Window> {
  proved require not is_overdue(dish, now) and is_part_of(meal, table_window(dish, now))
  claim result.size == dish.steps.size + 1
  claim is_tight(result, dish, now) and result[dish.steps.size] == meal
  claim every times: [Int] {
    if is_workable(dish, now, times) and is_within(times[dish.steps.size], meal) {
      are_within(times, result)
    }
  }

  spec alone = windows_alone(dish, now)
  var windows = windows_alone(dish, now)
  windows[dish.steps.size] = meal
  for i in reverse dish.runs.size..dish.steps.size {
    invariant every j in 0..i { windows[j] == alone[j] }
    invariant every j in i..windows.size { is_part_of(windows[j], alone[j]) }

    // This is why no window is too wide: each of its times leads on to one in the next.
    invariant every j in i..dish.steps.size {
      are_linked(windows[j], dish.steps[j], windows[j + 1])
    }

    windows[i] = windows[i].overlap(windows[i + 1].before(dish.steps[i].takes, dish.steps[i].wait))
  }

  windows
}

// Says that the dishes that the conflict names can't be served together, or within the set times,
// however they're timed.
pub spec fn is_real(conflict: Conflict, dishes: [Dish], mealtime: Mealtime?, now: Int) -> Bool {
  match conflict {
    :overdue(i) => i < dishes.size and every times: [Int] { not is_workable(dishes[i], now, times) }
    :apart(i, slower) => i < dishes.size
      and slower.size > 0
      and every j in slower { j < dishes.size and never_meet(dishes[i], dishes[j], now) }
    :early(i, _) => i < dishes.size and is_never_as_set(dishes[i], mealtime, now)
    :late(slow, _) => slow.size > 0 and every j in slow {
      j < dishes.size and is_never_as_set(dishes[j], mealtime, now)
    }
  }
}

pub spec fn is_never_as_set(dish: Dish, mealtime: Mealtime?, now: Int) -> Bool {
  every times: [Int] {
    if is_workable(dish, now, times) { not is_as_set(times[dish.steps.size], mealtime) }
  }
}

pub spec fn never_meet(first: Dish, second: Dish, now: Int) -> Bool {
  every times: [Int] {
    every others: [Int] {
      if is_workable(first, now, times) and is_workable(second, now, others) {
        times[first.steps.size] < others[second.steps.size]
      }
    }
  }
}

// Says that the sums bear the conflict out, and that it names every dish that's too slow.
pub spec fn is_shown_by_sums(conflict: Conflict, dishes: [Dish], now: Int) -> Bool {
  match conflict {
    :overdue(i) => i < dishes.size and runs_out(dishes[i], now)
    :apart(i, slower) => i < dishes.size
      and not runs_out(dishes[i], now)
      and slower.size > 0
      and (every j in slower { j < dishes.size and is_too_slow(dishes[j], dishes[i], now) })
      and every j, other in dishes {
        if is_too_slow(other, dishes[i], now) { slower.has(j) }
      }
    :early(i, start) => i < dishes.size
      and not runs_out(dishes[i], now)
      and is_due_before(dishes[i], start)
      and are_ready_before(dishes, start, now)
    :late(slow, end) => slow.size > 0
      and (every j in slow { j < dishes.size and is_ready_after(dishes[j], end, now) })
      and every j, other in dishes {
        if is_ready_after(other, end, now) { slow.has(j) }
      }
  }
}

// Says that any time that the conflict quotes is the one that's set, and that it doesn't blame
// slower dishes when the set start is later than all of them.
pub spec fn suits(conflict: Conflict, dishes: [Dish], mealtime: Mealtime?, now: Int) -> Bool {
  match conflict {
    :overdue(_) => true
    :apart(_, _) => if mealtime is some(set) { not are_ready_before(dishes, set.start, now) }
    :early(_, start) => mealtime is some(set) and set.start == start
    :late(_, end) => mealtime is some(set) and set.end == end
  }
}

pub spec fn is_stuck(dish: Dish, dishes: [Dish], mealtime: Mealtime?, now: Int) -> Bool {
  runs_out(dish, now)
    or (mealtime is some(set) and is_due_before(dish, set.start))
    or any other in dishes { is_too_slow(other, dish, now) }
}

// Returns the dishes that can't be ready before this window closes.
fn too_slow_for(window: Window, tables: [Window]) -> List<Size> {
  claim every j in result { j < tables.size and window.closes_before(tables[j].earliest) }
  claim every j, other in tables {
    if window.closes_before(other.earliest) { result.has(j) }
  }

  var slower = List<Size>()
  for j, other in tables {
    if window.closes_before(other.earliest) { slower.push(j) }
  }

  slower
}

// `tables` has each dish's `table_window`.
fn conflict_of(
  i: Size,
  dishes: [Dish],
  tables: [Window],
  mealtime: Mealtime?,
  now: Time,
) -> Conflict? {
  proved require i < dishes.size, are_table_windows(tables, dishes, now)
  claim if result is some(conflict) { is_real(conflict, dishes, mealtime, now) }
  claim if result is some(conflict) {
    conflict.dish() == i
      and is_shown_by_sums(conflict, dishes, now)
      and suits(conflict, dishes, mealtime, now)
  } else {
    not is_stuck(dishes[i], dishes, mealtime, now)
  }

  claim if result is none { is_on_course(dishes[i], tables[i], tables, mealtime, now) }

  if is_overdue(dishes[i], now) {
    // Any workable times would be within these windows, and the next one is empty.
    spec alone = windows_alone(dishes[i], now)
    return :overdue(i)
  }

  if mealtime is some(set)
      and tables[i].closes_before(set.start)
      and tables.all(other => other.earliest < set.start) {
    return :early(i, set.start)
  }

  slower = too_slow_for(tables[i], tables)
  if slower.is_empty() { none } else { :apart(i, slower) }
}

fn conflict_with_end(tables: [Window], mealtime: Mealtime?) -> Conflict? {
  end = try mealtime?.end
  slow = too_slow_for(set_window(mealtime), tables)
  if slow.is_empty() { none } else { :late(slow, end) }
}

spec fn are_table_windows(tables: [Window], dishes: [Dish], now: Int) -> Bool {
  tables.size == dishes.size and every i, dish in dishes {
    is_served_within(dish, now, tables[i]) and adds_up(tables[i], dish, now, dish.steps.size)
  }
}

spec fn is_on_course(
  dish: Dish,
  own: Window,
  tables: [Window],
  mealtime: Mealtime?,
  now: Time,
) -> Bool {
  not is_overdue(dish, now)
    and (if mealtime is some(set) { not own.closes_before(set.start) })
    and every other in tables { not own.closes_before(other.earliest) }
}

// Returns the times that are in every window, from now on.
fn shared_window(tables: [Window], now: Time) -> Window {
  claim every time: Int {
    is_within(time, result) == (time >= now and every own in tables { is_within(time, own) })
  }

  claim every own in tables { own.earliest <= result.earliest }
  claim result.latest is not none or every own in tables { own.latest is none }
  claim result.earliest == now or any own in tables { own.earliest == result.earliest }

  var shared = Window { earliest: now }
  for own in tables { shared = shared.overlap(own) }
  shared
}

// Returns the set start, or when the slowest dish can be ready if that's later, whether or not the
// others can wait for it.
pub fn soonest_meal(dishes: [Dish], mealtime: Mealtime?, now: Time) -> Int {
  claim every dish in dishes { soonest(dish, now, dish.steps.size) <= result }
  claim if mealtime is some(set) { set.start <= result }
  claim result == now
    or (mealtime is some(set) and set.start == result)
    or any dish in dishes { soonest(dish, now, dish.steps.size) == result }

  ready = shared_window(dishes.map(dish => table_window(dish, now)), now)
  ready.overlap(set_window(mealtime)).earliest
}

// Returns when this dish's cook is expected to move on, which is what a delay counts from. That's
// the start that suits the soonest meal, even while another dish can't wait for it.
pub fn expected_start(dishes: [Dish], index: Size, mealtime: Mealtime?, now: Time) -> Int {
  require index < dishes.size
  claim result >= soonest(dishes[index], now, dishes[index].runs.size)

  dish = dishes[index]
  meal = soonest_meal(dishes, mealtime, now)
  if is_overdue(dish, now) or table_window(dish, now).closes_before(meal) {
    return next_window(dish, now).earliest
  }

  suggested_starts(dish, now, meal)[dish.runs.size]
}

// Plans the meal for as soon as every dish can be ready, but not before the set start.
pub fn outlook(dishes: [Dish], mealtime: Mealtime?, now: Time) -> Outlook {
  // The suggestions keep every step that has begun, respect every wait, and meet at the table.
  claim if result is :possible(timetable) {
    timetable.dishes.size == dishes.size and every i, dish in dishes {
      is_served_at(dish, now, timetable.dishes[i].suggested, timetable.meal)
    }
  }

  // No start is suggested for a meal outside the set times.
  claim if result is :possible(timetable) and dishes.size > 0 {
    is_as_set(timetable.meal, mealtime)
  }

  // No workable way to cook the meal is ruled out by the allowed starts, or serves it sooner.
  claim if result is :possible(timetable) {
    every plan: [List<Int>] {
      every served: Int {
        if is_dinner_at(dishes, mealtime, now, plan, served) {
          served >= timetable.meal
            and every i, times in plan { are_within(times, timetable.dishes[i].allowed) }
        }
      }
    }
  }

  // Every allowed start can be used, up to the last second that a cook is shown.
  claim if result is :possible(timetable) {
    every d, times in timetable.dishes {
      times.allowed.size == dishes[d].steps.size + 1 and every i, window in times.allowed {
        every time: Int {
          if is_within(time, window) { is_usable(time, dishes, mealtime, now, d, i) }
        }
      }
    }
  }

  // Nobody is told that dinner is impossible when it isn't, or without being told why.
  claim if result is :impossible(conflicts) {
    conflicts.size > 0 and every conflict in conflicts { is_real(conflict, dishes, mealtime, now) }
  }

  // Each conflict has chains to show for it, and every dish that's stuck gets one.
  claim if result is :impossible(conflicts) {
    every conflict in conflicts {
      is_shown_by_sums(conflict, dishes, now) and suits(conflict, dishes, mealtime, now)
    }
  }

  claim every i, dish in dishes {
    if is_stuck(dish, dishes, mealtime, now) {
      result is :impossible(conflicts) and any conflict in conflicts { conflict.dish() == i }
    }
  }

  // If any dish can't be ready by the set end, the last conflict says so.
  claim every dish in dishes {
    if mealtime?.end is some(end) and is_ready_after(dish, end, now) {
      result is :impossible(conflicts) and conflicts.last() is some(:late(_, _))
    }
  }

  tables = dishes.map(dish => table_window(dish, now))
  var conflicts = List<Conflict>()
  for i in 0..dishes.size {
    invariant if conflicts.is_empty() {
      every j in 0..i { is_on_course(dishes[j], tables[j], tables, mealtime, now) }
    }

    invariant every conflict in conflicts { is_shown_by_sums(conflict, dishes, now) }
    invariant every j in 0..i {
      if is_stuck(dishes[j], dishes, mealtime, now) {
        any conflict in conflicts { conflict.dish() == j }
      }
    }

    if conflict_of(i, dishes, tables, mealtime, now) is some(conflict) { conflicts.push(conflict) }
  }

  if conflict_with_end(tables, mealtime) is some(conflict) { conflicts.push(conflict) }
  if not conflicts.is_empty() { return :impossible(conflicts) }

  meal = shared_window(tables, now).overlap(set_window(mealtime))

  // With no dishes, the set end can pass without a conflict, and then this window is empty.
  prove if dishes.size > 0 { is_within(meal.earliest, meal) }
  prove if dishes.size > 0 and meal.latest is some(latest) { is_within(latest, meal) }
  prove every dish in dishes { is_part_of(meal, table_window(dish, now)) }
  planned = dishes.map(dish => DishTimes {
    suggested: suggested_starts(dish, now, meal.earliest),
    allowed: allowed_starts(dish, now, meal),
  })

  proof every_start_is_usable(dishes, mealtime, now, planned, meal)
  :possible(Timetable { meal: meal.earliest, dishes: planned })
}
