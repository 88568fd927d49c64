// Puts a conflict and its chains into words.
import ./allowances
import ./chains { Anchor, Chain }
import ./dish { Dish }
import ./mealtime { Mealtime, settable }
import ./schedule { Conflict, is_shown_by_sums }
import ./times { Span, span_text }
import ./wall_clock { WallClock }

type Bound = at_most | at_least

// The first line names the dishes, and the rest are indented below it.
pub fn explain(
  conflict: Conflict,
  dishes: [Dish],
  mealtime: Mealtime?,
  clock: WallClock,
) -> List<Text> {
  proved require is_shown_by_sums(conflict, dishes, clock.now)

  clash = chains.clash_of(conflict, dishes, clock.now)
  slowest = dishes[clash.slowest]
  deadline = clock.text(clash.longest.end())
  ready = clock.text(clash.shortest.end())
  var lines = List<Text>()
  match conflict {
    :overdue(i) => {
      goal = if dishes[i].next_step() is some(step) { "start {step.title}" } else { "be served" }
      lines.push("{dishes[i].name} can no longer {goal} in time.")
      lines.push("  It has to {goal} by {deadline}:")
      lines += chain_lines(clash.longest, :at_most, clock)
      lines.push("  But {anchor_text(clash.shortest.anchor, :at_least, clock)}.")
    }
    :apart(i, slower) => {
      names = slower.map(other => dishes[other].name).join(" or ")
      lines.push("{dishes[i].name} can no longer meet {names} at the table.")
      lines.push("  {dishes[i].name} has to be served by {deadline}:")
      lines += chain_lines(clash.longest, :at_most, clock)
      lines.push("  But {slowest.name} can't be served before {ready}:")
      lines += chain_lines(clash.shortest, :at_least, clock)
    }
    :early(i, _) => {
      lines.push("{dishes[i].name} can no longer wait for dinner.")
      lines.push("  {dishes[i].name} has to be served by {deadline}:")
      lines += chain_lines(clash.longest, :at_most, clock)
      lines.push("  But {anchor_text(clash.shortest.anchor, :at_least, clock)}.")
    }
    :late(slow, _) => {
      names = slow.map(other => dishes[other].name).join(" and ")
      lines.push("{names} can no longer be ready by {deadline}.")
      lines.push("  {slowest.name} can't be served before {ready}:")
      lines += chain_lines(clash.shortest, :at_least, clock)
    }
  }

  if conflict.dish() is some(i) {
    dish = dishes[i]
    extra = span_text(clash.shortfall())
    title = dish.latest()?.step.title else panic("only a dish that has begun has a deadline")
    lines.push("  {dish.name} would have to be allowed {extra} more after {title}.")

    advice = allowances.advised(dishes, i, mealtime, clock.now)
    if can_be_allowed(dish, advice) {
      lines.push("  Allow {span_text(advice)}, to leave time to spare.")
    }
  } else if settable(allowances.advised_end(dishes, clock.now), clock.now) is some(end) {
    lines.push("  Set dinner to end at {clock.text(end)}, to leave time to spare.")
  }

  if conflict is :apart(_, _) | :late(_, _)
      and clash.shortest.anchor is :clock(_)
      and slowest.next_step() is some(step) {
    lines.push("  This grows until {slowest.name} begins {step.title}.")
  }

  lines
}

// A wait can't be raised past a year, and advice that would be refused is no help.
fn can_be_allowed(dish: Dish, extra: Int) -> Bool {
  var trial = copy dish
  trial.allow(Span.of(extra) else return false) catch _ { return false }
  true
}

fn chain_lines(chain: Chain, bound: Bound, clock: WallClock) -> List<Text> {
  var lines: List<Text> = ["    {anchor_text(chain.anchor, bound, clock)}"]
  for link in chain.links {
    lines.push("    {link.title} takes {span_text(link.takes)}{wait_text(link.wait, bound)}")
  }

  lines
}

fn anchor_text(anchor: Anchor, bound: Bound, clock: WallClock) -> Text {
  match anchor {
    :clock(now) => "it's already {clock.text(now)}"
    :delay(until) => "its cook is delayed until {clock.text(until)}"
    :set_time(time) =>
      "dinner isn't {if bound is :at_least { "before" } else { "after" }} {clock.text(time)}"
    :run(title, end, wait) => {
      verb = if end > clock.now { "ends" } else { "ended" }
      "{title} {verb} at {clock.text(end)}{wait_text(wait, bound)}"
    }
  }
}

fn wait_text(wait: Span, bound: Bound) -> Text {
  match bound {
    :at_most => ", then it waits at most {span_text(wait)}"
    :at_least => if wait > 0 { ", then it waits at least {span_text(wait)}" } else { "" }
  }
}
