// Puts a conflict into words, as the chain of steps and waits that a cook can add up to check it.
import ./dish { Dish }
import ./schedule { Conflict }
import ./times { span_text }
import ./wall_clock { WallClock }

// The first line names the dishes, and the rest are indented below it.
pub fn explain(conflict: Conflict, dishes: [Dish], clock: WallClock) -> List<Text> {
  match conflict {
    :overdue(index) => explain_overdue(dishes[index], clock)
    :apart(index, slower) => explain_apart(dishes[index], slower.map(i => dishes[i]), clock)
  }
}

fn explain_overdue(dish: Dish, clock: WallClock) -> List<Text> {
  window = schedule.next_window(dish, clock.now)
  deadline = window.latest else panic("an overdue dish has a deadline")
  goal = if dish.next_step() is some(step) { "start {step.title}" } else { "be served" }
  var lines: List<Text> = ["{dish.name} can no longer {goal} in time."]
  lines.push("  It has to {goal} by {clock.text(deadline)}:")
  lines += indented(longest_chain(dish, dish.runs.size, clock))
  lines.push("  But {not_before(dish, clock)}.")
  lines.push(remedy(dish, window.earliest - deadline))
  lines
}

// Only the slowest dish's chain is spelled out, since a wait that's long enough for it suits them
// all.
fn explain_apart(dish: Dish, slower: [Dish], clock: WallClock) -> List<Text> {
  deadline = schedule.table_window(dish, clock.now).latest else panic("it has a deadline")
  slowest = slower.max_by(other => ready_at(other, clock)) else panic("a dish is slower")
  ready = ready_at(slowest, clock)
  names = slower.map(other => other.name).join(" or ")
  var lines: List<Text> = ["{dish.name} can no longer meet {names} at the table."]
  lines.push("  {dish.name} has to be served by {clock.text(deadline)}:")
  lines += indented(longest_chain(dish, dish.steps.size, clock))
  lines.push("  But {slowest.name} can't be served before {clock.text(ready)}:")
  lines += indented(shortest_chain(slowest, clock))
  lines.push(remedy(dish, ready - deadline))
  lines
}

fn ready_at(dish: Dish, clock: WallClock) -> Int { schedule.table_window(dish, clock.now).earliest }

fn indented(links: [Text]) -> List<Text> { links.map(link => "    {link}") }

fn remedy(dish: Dish, shortfall: Int) -> Text {
  title = dish.steps[dish.runs.size - 1].title
  "  {dish.name} would have to be allowed {span_text(shortfall)} more after {title}."
}

// Goes from the latest step to begin through the first `step_count` steps, by the longest waits.
fn longest_chain(dish: Dish, step_count: Size, clock: WallClock) -> List<Text> {
  var links = List<Text>()
  for i in dish.runs.size - 1..step_count {
    longest = dish.steps[i].wait.longest else panic("a deadline has a limit at each link")
    links.push("{step_link(dish, i, clock)}, then it waits at most {span_text(longest)}")
  }

  links
}

// Goes from whatever holds up the next step to the table, by the shortest waits.
fn shortest_chain(dish: Dish, clock: WallClock) -> List<Text> {
  var links = List<Text>(), first: Int = dish.runs.size
  if schedule.next_window(dish, clock.now).earliest > max(clock.now, dish.held_until else 0) {
    first -= 1
  } else {
    links.push(not_before(dish, clock))
  }

  for i in first..dish.steps.size {
    shortest = dish.steps[i].wait.shortest
    wait = if shortest > 0 { ", then it waits at least {span_text(shortest)}" } else { "" }
    links.push("{step_link(dish, i, clock)}{wait}")
  }

  links
}

fn step_link(dish: Dish, index: Int, clock: WallClock) -> Text {
  step = dish.steps[index]
  run = dish.runs.get(index) else return "{step.title} takes {span_text(step.takes)}"
  "{step.title} {if run.end > clock.now { "ends" } else { "ended" }} at {clock.text(run.end)}"
}

fn not_before(dish: Dish, clock: WallClock) -> Text {
  if dish.held_until is some(until) and until > clock.now {
    return "its cook is delayed until {clock.text(until)}"
  }

  "it's already {clock.text(clock.now)}"
}
