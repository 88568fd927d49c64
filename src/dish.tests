import ./samples { begun_at, dish_of, rice_text, salad_text }

test "a step runs until its timer ends, and the dish is ready after the last" {
  rice = begun_at(rice_text, [0, 5])
  expect rice.runs
    == [Run { start: 0, end: 120, allowance: 0 }, Run { start: 300, end: 1200, allowance: 0 }]
  expect rice.is_running(1199) and not rice.is_ready(1199)
  expect rice.is_ready(1200) and not rice.is_running(1200)
  expect not begun_at(rice_text, [0]).is_ready(1200)
}

test "beginning a step ends the one before it, and any delay" {
  var rice = begun_at(rice_text, [0])
  rice.hold(600)
  rice.begin_next(60)
  expect rice.runs[0] == Run { start: 0, end: 60, allowance: 0 } and rice.held_until is none
}

test "more time counts from the end of the timer, or from now once that has rung" {
  var rice = begun_at(rice_text, [0])
  rice.extend(60, 30)
  expect rice.runs == [Run { start: 0, end: 180, allowance: 0 }]
  rice.extend(60, 500)
  expect rice.runs == [Run { start: 0, end: 560, allowance: 0 }]
}

test "a step can't end before it began, even if the clock is set back" {
  var rice = begun_at(rice_text, [10])
  rice.finish(0)
  expect rice.runs == [Run { start: 600, end: 600, allowance: 0 }]
}

test "only the current wait is raised" {
  var rice = begun_at(rice_text, [0])
  rice.allow(60)
  expect rice.steps.map(step => step.wait.longest) == [some(660), some(1200)]
}

test "a step's allowances add up, and stay with it when the next begins" {
  var rice = begun_at(rice_text, [0])
  rice.allow(60)
  rice.allow(30)
  rice.begin_next(120)
  expect rice.runs.map(run => run.allowance) == [some(90), some(0)]
}

test "a report that makes no sense is refused" {
  var salad = dish_of(salad_text)
  expect salad.finish(0) fails :not_running
  expect salad.extend(60, 0) fails :not_begun
  expect salad.allow(60) fails :not_begun
  expect salad.begin_next(253_402_300_799) fails :too_long
  expect salad == dish_of(salad_text)

  salad.begin_next(0)
  expect salad.begin_next(1) fails :no_step_left
  expect salad.hold(600) fails :no_step_left
  expect salad.allow(60) fails :keeps
  expect salad.finish(300) fails :not_running
  expect salad == begun_at(salad_text, [0])
}

test "a report leaves the cook's delay and the shortest waits as they were" {
  var rice = begun_at(rice_text, [0])
  rice.hold(600)
  rice.extend(60, 30)
  rice.allow(60)
  rice.finish(90)
  expect rice.held_until == 600

  rice.begin_next(600)
  rice.allow(60)
  expect rice.steps[1].wait == Wait { shortest: 300, longest: 1260 }
}

test "a report that reaches past the limits of time is refused" {
  var rice = begun_at(rice_text, [0])
  expect rice.extend(1, 253_402_300_799) fails :too_long
  expect rice.allow(365 * 24 * 3600 - 599) fails :too_long
  expect rice == begun_at(rice_text, [0])
  expect rice.allow(365 * 24 * 3600 - 600) succeeds
}
