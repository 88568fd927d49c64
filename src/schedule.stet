// Works out when every remaining step may start, or which dishes can't meet.
//
// A dish is a chain of steps, and the chains touch only at the table. So one pass forward along
// each chain finds when that dish could be served, those windows are intersected, and one pass
// backward carries the answer to every step.
//
// A list of a dish's times has one item for the start of each step, and then one for the table.
import ./dish { Dish }
import ./recipe { Wait }
import ./times { Time }

// Nobody starts on the second, so a suggestion stays this far before a deadline where it can.
const margin = 60

// With no `latest`, it never closes.
pub data Window { earliest: Int, latest: Int? = none }

pub data DishTimes { suggested: List<Int>, allowed: List<Window> }

pub data Timetable { meal: Int, dishes: List<DishTimes> }

// Dishes are named by their positions in the plan.
pub type Conflict =
  // Its current wait runs out before the cook can move on.
  | overdue(dish: Size)
  // It has to be served before any of the slower dishes can be ready.
  | apart(dish: Size, slower: List<Size>)

pub type Outlook = possible(Timetable) | impossible(List<Conflict>)

pub fn Window.closes_before(self, time: Int) -> Bool { @latest is some(latest) and latest < time }

fn Window.overlap(self, other: Window) -> Window {
  latest = if other.latest is some(limit) { some(min(limit, @latest else limit)) } else { @latest }
  Window { earliest: max(@earliest, other.earliest), latest }
}

// Returns when the next thing may start, if a step starts in this window.
fn Window.after(self, takes: Int, wait: Wait) -> Window {
  earliest = @earliest + takes + wait.shortest
  if @latest is some(latest) and wait.longest is some(longest) {
    return Window { earliest, latest: latest + takes + longest }
  }

  Window { earliest }
}

// Returns when a step may start, if the next thing starts in this window.
fn Window.before(self, takes: Int, wait: Wait) -> Window {
  Window {
    earliest: if wait.longest is some(longest) { @earliest - takes - longest } else { 0 },
    latest: @latest.map(latest => latest - takes - wait.shortest),
  }
}

fn exactly(time: Int) -> Window { Window { earliest: time, latest: time } }

// Returns when the dish's next step may start, or if there's none, when it may be served.
pub fn next_window(dish: Dish, now: Time) -> Window {
  free = Window { earliest: max(now, dish.held_until else now) }
  run = dish.runs.last() else return free
  free.overlap(exactly(run.end).after(0, dish.steps[dish.runs.size - 1].wait))
}

// Returns the dish's windows as they'd be if it were cooked alone.
pub fn windows_alone(dish: Dish, now: Time) -> List<Window> {
  var windows = dish.runs.map(run => exactly(run.start))
  windows.push(next_window(dish, now))
  for i in dish.runs.size..dish.steps.size {
    windows.push(windows[i].after(dish.steps[i].takes, dish.steps[i].wait))
  }

  windows
}

pub fn table_window(dish: Dish, now: Time) -> Window { windows_alone(dish, now)[dish.steps.size] }

fn is_overdue(dish: Dish, now: Time) -> Bool {
  next = next_window(dish, now)
  next.closes_before(next.earliest)
}

// Starts each step as late as it can without holding up the meal. The food is then at its freshest,
// and the most of each wait is left to absorb someone else's delay.
fn suggested_starts(dish: Dish, now: Time, meal: Int) -> List<Int> {
  alone = windows_alone(dish, now)
  var starts = alone.map(window => window.earliest)
  starts[dish.steps.size] = meal
  for i in reverse dish.runs.size..dish.steps.size {
    step = dish.steps[i]
    var start = starts[i + 1] - step.takes - step.wait.shortest
    if alone[i].latest is some(deadline) { start = min(start, deadline - margin) }
    if step.wait.longest is some(longest) {
      start = max(start, starts[i + 1] - step.takes - longest)
    }

    starts[i] = max(start, alone[i].earliest)
  }

  starts
}

// Returns the starts that still let the dish be served in the meal's window.
fn allowed_starts(dish: Dish, now: Time, meal: Window) -> List<Window> {
  var windows = windows_alone(dish, now)
  windows[dish.steps.size] = meal
  for i in reverse dish.runs.size..dish.steps.size {
    windows[i] = windows[i].overlap(windows[i + 1].before(dish.steps[i].takes, dish.steps[i].wait))
  }

  windows
}

fn find_conflicts(dishes: [Dish], now: Time) -> List<Conflict> {
  tables = dishes.map(dish => table_window(dish, now))
  var conflicts = List<Conflict>()
  for i, dish in dishes {
    if is_overdue(dish, now) {
      conflicts.push(:overdue(i))
      continue
    }

    var slower = List<Size>()
    for j, other in tables {
      if tables[i].closes_before(other.earliest) { slower.push(j) }
    }

    if not slower.is_empty() { conflicts.push(:apart(i, slower)) }
  }

  conflicts
}

// Plans the meal for as soon as every dish can be ready.
pub fn outlook(dishes: [Dish], now: Time) -> Outlook {
  var meal = Window { earliest: now }
  for dish in dishes { meal = meal.overlap(table_window(dish, now)) }
  if meal.closes_before(meal.earliest) or dishes.any(dish => is_overdue(dish, now)) {
    return :impossible(find_conflicts(dishes, now))
  }

  :possible(Timetable {
    meal: meal.earliest,
    dishes: dishes.map(dish => DishTimes {
      suggested: suggested_starts(dish, now, meal.earliest),
      allowed: allowed_starts(dish, now, meal),
    }),
  })
}
