// What each report and each update does to a dish, what it has to leave alone, and when a dish is
// finished. The claims in dish.stet, matching.stet and plan.stet are stated in these terms, which
// share no code with them.
import unicode
import ./dish { Dish, Displaced, Run }
import ./plan { Report }
import ./recipe { Recipe, Step }
import ./times { Span, Time }

// ---- A new dish, and what a change has to keep ----

pub spec fn is_fresh(dish: Dish, recipe: Recipe, is_from_terminal: Bool) -> Bool {
  dish.name == recipe.name
    and dish.steps == recipe.steps
    and dish.runs.size == 0
    and dish.held_until is none
    and dish.is_from_terminal == is_from_terminal
}

// Says that `after` is the same dish with the same waits, though one may have been allowed longer,
// and that each step that had begun still has its start.
pub spec fn continues(before: Dish, after: Dish) -> Bool {
  is_same_dish(before, after)
    and after.steps.size == before.steps.size
    and (every i, step in before.steps { is_no_stricter(step, after.steps[i]) })
    and keeps_starts(before, after)
}

pub spec fn keeps_starts(before: Dish, after: Dish) -> Bool {
  after.runs.size >= before.runs.size
    and every i, run in before.runs { after.runs[i].start == run.start }
}

// Says that `after` is the same dish, with all that its cook has reported, whatever its steps are.
pub spec fn keeps_reports(before: Dish, after: Dish) -> Bool {
  is_same_dish(before, after)
    and after.held_until == before.held_until
    and after.runs.size == before.runs.size
    and every i, run in before.runs {
      after.runs[i].start == run.start
        and after.runs[i].end == run.end
        and (run.allowance is none or after.runs[i].allowance == run.allowance)
    }
}

spec fn is_same_dish(before: Dish, after: Dish) -> Bool {
  after.name == before.name and after.is_from_terminal == before.is_from_terminal
}

// Says that the step is as it was, except that a limit on its wait may be higher.
spec fn is_no_stricter(before: Step, after: Step) -> Bool {
  after.title == before.title
    and after.takes == before.takes
    and after.wait.shortest == before.wait.shortest
    and if before.wait.longest is some(longest) {
      after.wait.longest is some(raised) and raised >= longest
    } else {
      after.wait.longest is none
    }
}

spec fn keeps_allowances(before: Dish, after: Dish) -> Bool {
  after.runs.size >= before.runs.size
    and every i, run in before.runs { after.runs[i].allowance == run.allowance }
}

// ---- Reports ----

// Says that the next step began at this time with a full timer, which ended the step before it and
// any delay.
pub spec fn is_begun_at(before: Dish, after: Dish, now: Int) -> Bool {
  next = before.runs.size
  continues(before, after)
    and after.steps == before.steps
    and after.held_until is none
    and after.runs.size == next + 1
    and after.runs[next].start == now
    and after.runs[next].end == now + before.steps[next].takes
    and after.runs[next].allowance == 0
    and keeps_allowances(before, after)
    and every i, run in before.runs {
      after.runs[i].end == if i == next - 1 { max(run.start, min(run.end, now)) } else { run.end }
    }
}

// Says that the latest step ends at this time, or at its start if that's later, and that nothing
// else has changed.
pub spec fn is_ended_at(before: Dish, after: Dish, end: Int) -> Bool {
  continues(before, after)
    and after.steps == before.steps
    and after.held_until == before.held_until
    and after.runs.size == before.runs.size
    and before.runs.size > 0
    and keeps_allowances(before, after)
    and every i, run in before.runs {
      after.runs[i].end == if i == before.runs.size - 1 { max(run.start, end) } else { run.end }
    }
}

pub spec fn is_extended(before: Dish, after: Dish, by: Int, now: Int) -> Bool {
  before.runs.last() is some(run) and is_ended_at(before, after, max(run.end, now) + by)
}

// Says that the dish has this delay, and that nothing else has changed.
pub spec fn is_held_until(before: Dish, after: Dish, until: Time?) -> Bool {
  is_same_dish(before, after)
    and after.steps == before.steps
    and after.runs == before.runs
    and after.held_until == until
}

// Says that the wait after the latest step may be this much longer, and that nothing else has
// changed.
pub spec fn is_allowed_more(before: Dish, after: Dish, extra: Int) -> Bool {
  latest = before.runs.size - 1
  continues(before, after)
    and after.runs.size == before.runs.size
    and (every i, run in before.runs {
      is_allowance_raised(run, after.runs[i], if i == latest { extra } else { 0 })
    })
    and after.held_until == before.held_until
    and latest >= 0
    and before.steps[latest].wait.longest is some(longest)
    and after.steps[latest].wait.longest is some(raised)
    and raised == longest + extra
    and every i, step in before.steps { i == latest or after.steps[i] == step }
}

spec fn is_allowance_raised(before: Run, after: Run, extra: Int) -> Bool {
  after.start == before.start
    and after.end == before.end
    and if before.allowance is some(earlier) {
      after.allowance is some(total) and total == earlier + extra
    } else {
      after.allowance is none
    }
}

// Says that `after` is `before` with this report, and no other change.
pub spec fn is_recorded(report: Report, before: Dish, after: Dish, now: Int) -> Bool {
  match report {
    :start => is_begun_at(before, after, now)
    :start_step(step) => step == before.runs.size and is_begun_at(before, after, now)
    :done => is_on_timer(before, now) and is_ended_at(before, after, now)
    :more(span) => is_extended(before, after, span, now)
    :delay(0) => is_held_until(before, after, none)
    :delay(span) => after.held_until is some(until)
      and until >= max(now, before.held_until else now) + span
      and is_held_until(before, after, until)
    :allow(span) => is_allowed_more(before, after, span)
  }
}

// Says that the report makes sense for the dish as it stands, and keeps within the limits of time.
pub spec fn is_acceptable(report: Report, dish: Dish, now: Int) -> Bool {
  begun = dish.runs.size
  can_begin = begun < dish.steps.size and Time.of(now + dish.steps[begun].takes) is not none
  match report {
    :start => can_begin
    :start_step(step) => can_begin and step == begun
    :done => is_on_timer(dish, now)
    :more(span) => dish.runs.last() is some(run) and Time.of(max(run.end, now) + span) is not none
    :delay(_) => begun < dish.steps.size
    :allow(span) => begun > 0
      and dish.steps[begun - 1].wait.longest is some(longest)
      and Span.of(longest + span) is not none
  }
}

spec fn is_on_timer(dish: Dish, now: Int) -> Bool {
  dish.runs.last() is some(run) and now < run.end
}

// ---- Updates ----

// Says that the dish has these steps and waits, except that a begun step keeps its length and has
// its allowance on top, and that nothing else has changed.
pub spec fn is_updated(before: Dish, after: Dish, steps: [Step]) -> Bool {
  keeps_reports(before, after) and after.steps.size == steps.size and every i, step in steps {
    if i < before.runs.size {
      extra = allowance_for(before, i, step)
      is_begun_as(after.steps[i], step, before.steps[i].takes, extra)
        and after.runs[i].allowance is some(kept)
        and kept == extra
    } else {
      after.steps[i] == step
    }
  }
}

spec fn is_begun_as(step: Step, written: Step, takes: Int, extra: Int) -> Bool {
  step.title == written.title
    and step.takes == takes
    and step.wait.shortest == written.wait.shortest
    and if written.wait.longest is some(longest) {
      step.wait.longest is some(raised) and raised == longest + extra
    } else {
      step.wait.longest is none
    }
}

// Returns a begun step's allowance, or if none was recorded, the least that keeps its limit.
spec fn allowance_for(dish: Dish, i: Int, written: Step) -> Int {
  if dish.runs[i].allowance is some(extra) { return extra }
  if dish.steps[i].wait.longest is some(limit)
      and written.wait.longest is some(lower)
      and lower < limit {
    return limit - lower
  }

  0
}

// Says that `steps` have each begun step in its place, with room for its allowance.
pub spec fn can_update(dish: Dish, steps: [Step]) -> Bool {
  opaque
  every i in 0..dish.runs.size {
    is_in_place(dish, steps, i)
      and if steps[i].wait.longest is some(longest) {
        longest + allowance_for(dish, i, steps[i]) <= 365 * 24 * 60 * 60
      }
  }
}

pub spec fn is_in_place(dish: Dish, steps: [Step], i: Int) -> Bool {
  0 <= i < min(dish.runs.size, steps.size)
    and if is_titled_alike(dish.steps[i], steps[i]) {
      has_begun_length(dish, i, steps[i]) or not shares_title(dish.steps, i)
    } else {
      has_begun_length(dish, i, steps[i]) and moves_no_step(dish.steps, steps)
    }
}

// Says that this is the first begun step that `steps` don't have in its place, as it began.
pub spec fn is_first_displaced(step: Displaced, dish: Dish, steps: [Step]) -> Bool {
  step.position < dish.runs.size
    and step.title == dish.steps[step.position].title
    and step.takes == dish.steps[step.position].takes
    and not is_in_place(dish, steps, step.position)
    and every i in 0..step.position { is_in_place(dish, steps, i) }
}

pub spec fn shares_title(steps: [Step], i: Int) -> Bool {
  any other in 0..steps.size { other != i and is_titled_alike(steps[other], steps[i]) }
}

pub spec fn moves_no_step(before: [Step], after: [Step]) -> Bool {
  after.size == before.size and every i, step in after {
    is_titled_alike(before[i], step) or every j, other in before {
      is_titled_alike(other, after[j]) or not is_titled_alike(other, step)
    }
  }
}

pub spec fn changes_one_title_at_most(before: [Step], after: [Step]) -> Bool {
  every i in 0..min(before.size, after.size) {
    before[i].title == after[i].title or every j in 0..i { before[j].title == after[j].title }
  }
}

// Says that the step has the length that this begun one began with, or the one that it has now.
pub spec fn has_begun_length(dish: Dish, i: Int, step: Step) -> Bool {
  step.takes == dish.steps[i].takes or dish.runs[i].start + step.takes == dish.runs[i].end
}

pub spec fn is_titled_alike(one: Step, other: Step) -> Bool {
  unicode.name_key(one.title) == unicode.name_key(other.title)
}

// ---- A finished dish ----

// Says that every step has begun, and that the last one has ended.
pub spec fn is_off_the_stove(dish: Dish, now: Int) -> Bool {
  dish.runs.size == dish.steps.size and not is_on_timer(dish, now)
}

// Says that the last step has ended, and that the wait after it ran out at least three hours ago.
pub spec fn is_dish_over(dish: Dish, now: Int) -> Bool {
  wait = dish.steps[dish.steps.size - 1].wait
  dish.runs.size == dish.steps.size
    and dish.runs.last() is some(run)
    and now - run.end - (wait.longest else wait.shortest) >= 3 * 60 * 60
}
