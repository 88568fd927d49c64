// Puts a conflict and its chains into words.
import ./allowances
import ./chains { Anchor, Chain, Clash }
import ./dish { Dish }
import ./mealtime { Mealtime, settable }
import ./schedule { Conflict, is_shown_by_sums }
import ./times { Span, span_text }
import ./wall_clock { WallClock }

type Bound = at_most | at_least

// The headline names the dishes. The details are indented, to go below it.
pub data Explanation { headline: Text, details: List<Text> }

pub fn explain(
  conflict: Conflict,
  dishes: [Dish],
  mealtime: Mealtime?,
  clock: WallClock,
) -> Explanation {
  proved require is_shown_by_sums(conflict, dishes, clock.now)

  clash = chains.clash_of(conflict, dishes, clock.now)
  var details = reasons(conflict, clash, dishes, clock)
  details += if conflict.dish() is some(stuck) {
    allowance_advice(stuck, clash, dishes, mealtime, clock)
  } else {
    end_advice(dishes, clock)
  }

  details += growth_warning(conflict, clash, dishes)
  Explanation { headline: headline(conflict, dishes, clock), details }
}

fn headline(conflict: Conflict, dishes: [Dish], clock: WallClock) -> Text {
  match conflict {
    :overdue(i) => "{dishes[i].name} can no longer {next_goal(dishes[i])} in time."
    :apart(i, slower) =>
      "{dishes[i].name} can no longer meet {names(slower, dishes, " or ")} at the table."
    :early(i, _) => "{dishes[i].name} can no longer wait for dinner."
    :late(slow, end) =>
      "{names(slow, dishes, " and ")} can no longer be ready by {clock.text(end)}."
  }
}

fn next_goal(dish: Dish) -> Text {
  if dish.next_step() is some(step) { "start {step.title}" } else { "be served" }
}

fn names(positions: [Size], dishes: [Dish], separator: Str) -> Text {
  positions.map(i => dishes[i].name).join(separator)
}

// Sets the chain that makes a deadline against the one that misses it.
fn reasons(conflict: Conflict, clash: Clash, dishes: [Dish], clock: WallClock) -> List<Text> {
  too_slow = "{dishes[clash.slowest].name} can't be served before"
  match conflict {
    :overdue(i) => traced("It has to {next_goal(dishes[i])} by", clash.longest, :at_most, clock)
      + objection(clash.shortest.anchor, clock)
    :apart(i, _) => traced("{dishes[i].name} has to be served by", clash.longest, :at_most, clock)
      + traced("But {too_slow}", clash.shortest, :at_least, clock)
    :early(i, _) => traced("{dishes[i].name} has to be served by", clash.longest, :at_most, clock)
      + objection(clash.shortest.anchor, clock)
    :late(_, _) => traced(too_slow, clash.shortest, :at_least, clock)
  }
}

// Ends the opening words with the time that the chain adds up to, and lists the chain below them.
fn traced(opening: Str, chain: Chain, bound: Bound, clock: WallClock) -> List<Text> {
  var lines: List<Text> = ["  {opening} {clock.text(chain.end())}:"]
  lines += chain_lines(chain, bound, clock)
  lines
}

// A chain with no links takes one sentence.
fn objection(anchor: Anchor, clock: WallClock) -> List<Text> {
  ["  But {anchor_text(anchor, :at_least, clock)}."]
}

fn allowance_advice(
  stuck: Size,
  clash: Clash,
  dishes: [Dish],
  mealtime: Mealtime?,
  clock: WallClock,
) -> List<Text> {
  dish = dishes[stuck]
  title = dish.latest()?.step.title else panic("only a dish that has begun has a deadline")
  extra = span_text(clash.shortfall())
  needed = "  {dish.name} would have to be allowed {extra} more after {title}."
  advised = allowances.advised(dishes, stuck, mealtime, clock.now)
  if not can_be_allowed(dish, advised) { return [needed] }
  [needed, "  Allow {span_text(advised)}, to leave time to spare."]
}

// A wait can't be raised past a year, and advice that would be refused is no help.
fn can_be_allowed(dish: Dish, extra: Int) -> Bool {
  var trial = copy dish
  trial.allow(Span.of(extra) else return false) catch _ { return false }
  true
}

fn end_advice(dishes: [Dish], clock: WallClock) -> List<Text> {
  end = settable(allowances.advised_end(dishes, clock.now), clock.now) else return []
  ["  Set dinner to end at {clock.text(end)}, to leave time to spare."]
}

// A slow dish's chain that counts from the clock ends later with each second.
fn growth_warning(conflict: Conflict, clash: Clash, dishes: [Dish]) -> List<Text> {
  slowest = dishes[clash.slowest]
  if conflict is :apart(_, _) | :late(_, _)
      and clash.shortest.anchor is :clock(_)
      and slowest.next_step() is some(step) {
    return ["  This grows until {slowest.name} begins {step.title}."]
  }

  []
}

fn chain_lines(chain: Chain, bound: Bound, clock: WallClock) -> List<Text> {
  var lines: List<Text> = ["    {anchor_text(chain.anchor, bound, clock)}"]
  for link in chain.links {
    lines.push("    {link.title} takes {span_text(link.takes)}{wait_text(link.wait, bound)}")
  }

  lines
}

fn anchor_text(anchor: Anchor, bound: Bound, clock: WallClock) -> Text {
  match anchor {
    :clock(now) => "it's already {clock.text(now)}"
    :delay(until) => "its cook is delayed until {clock.text(until)}"
    :set_time(time) =>
      "dinner isn't {if bound is :at_least { "before" } else { "after" }} {clock.text(time)}"
    :run(title, end, wait) => {
      verb = if end > clock.now { "ends" } else { "ended" }
      "{title} {verb} at {clock.text(end)}{wait_text(wait, bound)}"
    }
  }
}

fn wait_text(wait: Span, bound: Bound) -> Text {
  match bound {
    :at_most => ", then it waits at most {span_text(wait)}"
    :at_least => if wait > 0 { ", then it waits at least {span_text(wait)}" } else { "" }
  }
}
