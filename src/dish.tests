import ./recipe
import ./samples { begun_at, dish_of, rice_text, salad_text }

test "a step runs until its timer ends, and the dish is ready after the last" {
  rice = begun_at(rice_text, [0, 5])
  expect rice.runs
    == [Run { start: 0, end: 120, allowance: 0 }, Run { start: 300, end: 1200, allowance: 0 }]
  expect rice.is_running(1199) and not rice.is_ready(1199)
  expect rice.is_ready(1200) and not rice.is_running(1200)
  expect not begun_at(rice_text, [0]).is_ready(1200)
}

test "the latest step is the last to have begun, and there's none before the first" {
  expect dish_of(rice_text).latest() is none
  rice = begun_at(rice_text, [0, 5])
  latest = rice.latest() else panic("it has begun")
  expect latest.position == 1 and latest.step.title == "Simmer" and latest.run.start == 300
}

test "beginning a step ends the one before it, and any delay" {
  var rice = begun_at(rice_text, [0])
  rice.hold(600)
  rice.begin_next(60)
  expect rice.runs[0] == Run { start: 0, end: 60, allowance: 0 } and rice.held_until is none
}

test "more time counts from the end of the timer, or from now once that has rung" {
  var rice = begun_at(rice_text, [0])
  rice.extend(60, 30)
  expect rice.runs == [Run { start: 0, end: 180, allowance: 0 }]
  rice.extend(60, 500)
  expect rice.runs == [Run { start: 0, end: 560, allowance: 0 }]
}

test "a step can't end before it began, even if the clock is set back" {
  var rice = begun_at(rice_text, [10])
  rice.finish(0)
  expect rice.runs == [Run { start: 600, end: 600, allowance: 0 }]
}

test "only the current wait is raised" {
  var rice = begun_at(rice_text, [0])
  rice.allow(60)
  expect rice.steps.map(step => step.wait.longest) == [some(660), some(1200)]
}

test "a step's allowances add up, and stay with it when the next begins" {
  var rice = begun_at(rice_text, [0])
  rice.allow(60)
  rice.allow(30)
  rice.begin_next(120)
  expect rice.runs.map(run => run.allowance) == [some(90), some(0)]
}

test "a report that makes no sense is refused" {
  var salad = dish_of(salad_text)
  expect salad.finish(0) fails :not_running
  expect salad.extend(60, 0) fails :not_begun
  expect salad.allow(60) fails :not_begun
  expect salad.begin_next(253_402_300_799) fails :too_long
  expect salad == dish_of(salad_text)

  salad.begin_next(0)
  expect salad.begin_next(1) fails :no_step_left
  expect salad.hold(600) fails :no_step_left
  expect salad.allow(60) fails :keeps
  expect salad.finish(300) fails :not_running
  expect salad == begun_at(salad_text, [0])
}

test "a report leaves the cook's delay and the shortest waits as they were" {
  var rice = begun_at(rice_text, [0])
  rice.hold(600)
  rice.extend(60, 30)
  rice.allow(60)
  rice.finish(90)
  expect rice.held_until == 600

  rice.begin_next(600)
  rice.allow(60)
  expect rice.steps[1].wait == Wait { shortest: 300, longest: 1260 }
}

test "a report that reaches past the limits of time is refused" {
  var rice = begun_at(rice_text, [0])
  expect rice.extend(1, 253_402_300_799) fails :too_long
  expect rice.allow(365 * 24 * 3600 - 599) fails :too_long
  expect rice == begun_at(rice_text, [0])
  expect rice.allow(365 * 24 * 3600 - 600) succeeds
}

fn steps_of(lines: Str) -> Steps { recipe.parse("dish Any\n{lines}").steps }

test "an update changes what's to come, and the waits, but no timer or delay" {
  var rice = begun_at(rice_text, [0])
  rice.extend(60, 0)
  rice.hold(600)
  rice.update(steps_of("step 9m RINSE\nwait 1m to 5m\nstep 1m Toast\nstep 20m Simmer"))
  expect rice.steps == steps_of("step 2m RINSE\nwait 1m to 5m\nstep 1m Toast\nstep 20m Simmer")
  expect rice.runs == [Run { start: 0, end: 180, allowance: 0 }] and rice.held_until == 600
}

test "an update can't remove or move a step that has begun" {
  (lines, position) = each(
    ("step 2m Rinse", 1),
    ("step 15m Simmer", 0),
    ("step 2m Simmer\nstep 15m Rinse", 0),
    ("step 2m Rinse\nstep 15m Soak\nstep 15m Simmer", 1),
    ("step 2m Rinse\nstep 10m Steam", 1),
    ("step 2m Measure\nstep 15m Rinse", 0),
    ("step 2m Measure\nstep 15m Rinse well\nstep 15m Boil", 0),
  )

  var rice = begun_at(rice_text, [0, 5])
  Step { title, takes, .. } = rice.steps[position]
  displaced = Displaced { position, title, takes }
  expect rice.update(steps_of(lines)) fails Displaced(step) and step == displaced
  expect rice == begun_at(rice_text, [0, 5])
}

test "a step that has begun can get a new title, even one of two that share theirs" {
  var risotto = begun_at("dish Risotto\nstep 1m Stir\nstep 5m Simer\nstep 1m Stir", [0])
  steps = steps_of("step 1m Stir gently\nstep 6m Simmer\nstep 1m Stir")
  risotto.update(steps)
  expect risotto.steps == steps
}

test "a title has moved only if it leaves one place and newly appears at another, in any case" {
  (titles, has_moved) = each(
    (["Fry", "Stir", "Fry"], false),
    (["Peel", "Stir", "Stir"], false),
    (["Stir", "STIR", "Plate"], false),
    (["FRY", "Stir", "Plate"], true),
    (["Peel", "Stir", "chop"], true),
    (["Peel", "Fry", "Stir"], true),
  )

  var onions = begun_at("dish Onions\nstep 5m Chop\nstep 5m Stir\nstep 5m Fry", [0])
  steps = steps_of(titles.map(title => "step 5m {title}").join("\n"))
  if has_moved {
    expect onions.update(steps) fails Displaced { position: 0, .. }
  } else {
    expect onions.update(steps) succeeds
  }
}

test "a step that was ended early keeps either its first length or its last" {
  title = each("Stir", "Whisk")
  (length, is_kept) = each(("2m", true), ("30s", true), ("1m", false))
  var sauce = begun_at("dish Sauce\nstep 2m Stir\nstep 10m Stir", [0])
  sauce.finish(30)
  before = copy sauce
  steps = steps_of("step {length} {title}\nstep 10m Stir")
  if is_kept {
    sauce.update(steps)
    expect sauce.steps[0] == Step { title, takes: 120 } and sauce.runs == before.runs
  } else {
    expect sauce.update(steps) fails Displaced { position: 0, title: "Stir", takes: 120 }
  }
}

test "an allowance stays on top of each new limit, and outlasts having none" {
  var rice = begun_at(rice_text, [0])
  rice.allow(60)
  for (wait, longest) in [
    ("at most 10m", some(660)),
    ("at least 1m", none),
    ("1m to 2m", some(180)),
  ] {
    rice.update(steps_of("step 2m Rinse\nwait {wait}"))
    expect rice.steps[0].wait.longest == longest
  }

  before = copy rice
  expect rice.update(steps_of("step 2m Rinse\nwait at most 365d")) fails Refusal.too_long
  expect rice == before
}
