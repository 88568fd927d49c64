// One dish: its recipe, and what its cook has reported so far.
import json { Json }
import ./dish_spec {
  can_update, changes_one_title_at_most, continues, has_begun_length, is_allowed_more, is_begun_at,
  is_ended_at, is_extended, is_first_displaced, is_held_until, is_titled_alike, is_updated,
  keeps_starts,
}
import ./matching
import ./recipe { Name, Recipe, Step, Steps, Wait }
import ./times { Span, Time, time_to_eat }

// A step that has begun. It ends when its timer does, unless the cook reports otherwise.
pub data Run {
  start: Time,
  end: Time,
  // How much its cook has added to the recipe's longest wait after it. Old plans don't say.
  allowance: Span? = none,
} where start <= end

// A step that has begun, at its position among its dish's steps.
pub data BegunStep { position: Size, step: read Step, run: Run }

pub type Dish {
  pub readonly name: Name,
  pub readonly steps: Steps,
  // Steps begin in order, so these are the first steps' runs.
  pub readonly runs: List<Run> = [],
  // The cook can't begin the next step before this.
  pub readonly held_until: Time? = none,
  // A terminal added it, so it's only in the plan while that's open, until it begins.
  pub readonly is_from_terminal: Bool = false,
} where runs.size <= steps.size
  // A wait's limit includes its allowance.
  claim every i, run in @runs {
    if run.allowance is some(extra) and @steps[i].wait.longest is some(longest) { extra <= longest }
  }

  // Nothing that a cook reports moves the start of a step that has begun, or erases a wait.
  claim every method except [update] { continues(old self, self) }
  // Nor does an update move one.
  claim every method { keeps_starts(old self, self) }
  // A delay lasts until its cook changes it, or begins the step.
  claim every method except [hold] {
    @held_until == old @held_until or @runs.size > old @runs.size
  }

pub Dish is Json

pub table Refusal | message: Str {
  no_step_left    | "every step has already begun"
  already_begun   | "that step has already begun"
  not_begun       | "no step has begun yet"
  not_running     | "no step is running"
  keeps           | "its wait has no limit to raise"
  too_long        | "that's too long to plan for"
}

// An update's step doesn't match this one, which began with this length.
pub data Displaced { position: Size, title: Name, takes: Span }

pub fn Dish.new(recipe: Recipe, is_from_terminal: Bool = false) -> Dish {
  Dish { name: recipe.name, steps: recipe.steps, is_from_terminal }
}

// An old plan may have other kinds of space in a name or a title.
pub fn Dish.with_plain_spaces(self) -> Dish {
  var steps = copy @steps
  for edit step in steps {
    // Every refresh reads every title, and few have anything to change.
    if not step.title.is_ascii() { step.title = plain_name(step.title) }
  }

  Dish { ..self, name: plain_name(@name), steps }
}

fn plain_name(name: Name) -> Name {
  Name.of(recipe.with_plain_spaces(name)) else panic("a name has more than spaces")
}

pub fn Dish.has_begun(self) -> Bool { @runs.size > 0 }

// Returns the latest step to begin, which may still be running.
pub fn Dish.latest(self) -> BegunStep? {
  run = try @runs.last()
  position = @runs.size - 1
  BegunStep { position, step: @steps[position], run }
}

pub fn Dish.next_step(self) -> read Step? { @steps.get(@runs.size) }

// Returns when the cook can move on. A delay holds nothing back if an update has left no step.
pub fn Dish.free_from(self, now: Time) -> Time {
  if @runs.size < @steps.size and @held_until is some(until) { max(now, until) } else { now }
}

pub fn Dish.is_running(self, now: Time) -> Bool { @runs.last() is some(run) and now < run.end }

pub fn Dish.is_ready(self, now: Time) -> Bool { @runs.size == @steps.size and not @is_running(now) }

pub fn Dish.is_over(self, now: Time) -> Bool {
  if @runs.size < @steps.size { return false }
  last = @latest() else panic("a dish has a step")
  last.run.end + (last.step.wait.longest else last.step.wait.shortest) + time_to_eat <= now
}

// Begins the next step, even outside its wait, since the cook is saying what has happened. That
// ends a step that's still running, and any delay.
pub fn Dish.begin_next(edit self, now: Time) {
  claim if succeeds { is_begun_at(old self, self, now) } else { self == old self }

  step = @next_step() else fail Refusal.no_step_left
  end = Time.of(now + step.takes) else fail Refusal.too_long
  if @is_running(now) { @finish(now) }
  @runs.push(Run { start: now, end, allowance: 0 })
  @held_until = none
}

// Ends the running step before its timer does.
pub fn Dish.finish(edit self, now: Time) {
  claim if succeeds { is_ended_at(old self, self, now) } else { self == old self }

  if not @is_running(now) { fail Refusal.not_running }
  edit run = @runs.last() else never
  run.end = max(run.start, now)  // The clock may have been set back since it began.
}

// Gives the latest step more time. If its timer has already rung, that counts from now.
pub fn Dish.extend(edit self, by: Span, now: Time) {
  claim if succeeds { is_extended(old self, self, by, now) } else { self == old self }

  edit run = @runs.last() else fail Refusal.not_begun
  run.end = Time.of(max(run.end, now) + by) else fail Refusal.too_long
}

// Keeps the next step from being planned before `until`, or with none, lets it be planned freely.
pub fn Dish.hold(edit self, until: Time?) {
  claim if succeeds { is_held_until(old self, self, until) } else { self == old self }

  if @runs.size == @steps.size { fail Refusal.no_step_left }
  @held_until = until
}

// Lets the food stand longer after the latest step than its recipe says.
pub fn Dish.allow(edit self, extra: Span) {
  claim if succeeds { is_allowed_more(old self, self, extra) } else { self == old self }

  latest = @latest()?.position else fail Refusal.not_begun
  edit wait = @steps[latest].wait
  longest = wait.longest else fail Refusal.keeps
  wait.longest = Span.of(longest + extra) else fail Refusal.too_long
  edit run = @runs[latest]
  if run.allowance is some(earlier) { run.allowance = earlier + extra }
}

// Takes the steps and waits of a corrected recipe. A step that has begun keeps its length, its
// timer and its allowance.
pub fn Dish.update(edit self, steps: Steps) {
  claim if succeeds { is_updated(old self, self, steps) } else { self == old self }
  claim succeeds == can_update(old self, steps)
  claim if fails Displaced(step) { is_first_displaced(step, self, steps) }

  // No step is skipped by being moved into the place of one that has begun.
  claim every i in 0..@runs.size {
    is_titled_alike(@steps[i], (old self).steps[i]) or every j, step in (old self).steps {
      if is_titled_alike(step, @steps[i]) { j < @steps.size and is_titled_alike(step, @steps[j]) }
    }
  }

  // A step that's still to come is never taken for a begun one of another length.
  claim if succeeds {
    every i in 0..@runs.size {
      has_begun_length(old self, i, steps[i]) or every later in @runs.size..(old self).steps.size {
        not is_titled_alike((old self).steps[later], steps[i])
      }
    }
  }

  // Any one title can be corrected to any other, in a file that keeps the begun steps' lengths.
  claim if steps.size == (old self).steps.size
      and changes_one_title_at_most((old self).steps, steps)
      and every i in 0..@runs.size { has_begun_length(old self, i, steps[i]) } {
    never fails Displaced(_)
  }

  if matching.first_displaced(self, steps) is some(position) {
    fail Displaced { position, title: @steps[position].title, takes: @steps[position].takes }
  }

  var updated = copy steps, runs = copy @runs
  for i, run in @runs {
    allowance = run.allowance else excess(@steps[i].wait, steps[i].wait)
    runs[i].allowance = allowance
    updated[i].takes = @steps[i].takes
    if steps[i].wait.longest is some(longest) {
      updated[i].wait.longest = Span.of(longest + allowance) else fail Refusal.too_long
    }
  }

  self = Dish { ..self, steps: updated, runs }
}

// Says that this begun step began with this length, or has it now.
pub fn Dish.has_length(self, position: Size, length: Span) -> Bool {
  require position < @runs.size

  length == @steps[position].takes or length == @runs[position].end - @runs[position].start
}

// Returns what a recorded limit has over a recipe's. In an old plan, that may be an allowance.
fn excess(recorded: Wait, written: Wait) -> Span {
  limit = recorded.longest else return 0
  max(limit - (written.longest else limit), 0)
}
