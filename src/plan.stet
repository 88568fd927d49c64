// The dishes of one dinner and the time that's set for it, and every way that they can change.
import json { Json }
import unicode
import ./dish { Dish, Displaced, Refusal }
import ./mealtime { Mealtime, Request, settable }
import ./recipe { Name, Recipe }
import ./reports {
  can_update, continues, keeps_reports, is_acceptable, is_fresh, is_long_past, is_off_the_stove,
  is_recorded, is_updated,
}
import ./schedule
import ./times { Span, Time }

pub type Plan { pub readonly dishes: List<Dish> = [], pub readonly mealtime: Mealtime? = none }

pub Plan is Json { is_saved = true }

pub type Change =
  | add(Recipe)
  // A terminal adds the dish, or takes it up as it stands if it's already there.
  | join(Recipe)
  | update(Recipe)
  | report(name: Text, Report)
  | drop(name: Text)
  | serve
  | set_time(Request)
  | remove_time
  | postpone(seconds: Size)

// What a cook can say about a dish.
pub type Report =
  | start
  // Starts the step at this position, so that two people who both report it don't start two.
  | start_step(Size)
  | done
  | more(Span)
  | delay(Span)
  | allow(Span)

pub type Problem =
  | name_taken(Name)
  | unknown_dish(Text)
  | not_ready(Name)
  | refused(Name, Refusal)
  | displaced(Name, Displaced)
  | no_time_set
  | time_has_passed
  | time_out_of_range

// Says that every dish that was cooking is still there, with its waits and its begun steps' starts,
// unless this change may clear it away. An update may change the waits, but nothing that was
// reported.
pub spec fn keeps_cooking(change: Change, before: Plan, after: Plan, now: Int) -> Bool {
  every dish in before.dishes {
    dish.runs.size == 0 or may_clear(change, dish, now) or any later in after.dishes {
      if change is :update(_) { keeps_reports(dish, later) } else { continues(dish, later) }
    }
  }
}

spec fn may_clear(change: Change, dish: Dish, now: Int) -> Bool {
  match change {
    :drop(name) => unicode.name_key(dish.name) == unicode.name_key(name)
    :serve => is_off_the_stove(dish, now)
    :add(_) | :join(_) | :set_time(_) => is_off_the_stove(dish, now) and has_had_its_wait(dish, now)
    :update(_) | :report(_, _) | :remove_time | :postpone(_) => false
  }
}

// Says that neither end of the wait after the latest step is still to come.
spec fn has_had_its_wait(dish: Dish, now: Int) -> Bool {
  run = dish.runs.last() else return false
  wait = dish.steps[dish.runs.size - 1].wait
  run.end + wait.shortest < now and if wait.longest is some(longest) { run.end + longest < now }
}

// Says that the plan has nothing but a dinner that's over.
spec fn is_spent(plan: Plan, now: Int) -> Bool {
  (every dish in plan.dishes { is_long_past(dish, now) })
    and if plan.mealtime is some(set) { now - (set.end else set.start) >= 3 * 60 * 60 }
}

// Says that `after` is `before` with this change, and no other.
pub spec fn is_applied(change: Change, before: Plan, after: Plan, now: Int) -> Bool {
  is_applied_to_dishes(change, before, after, now)
    and is_applied_to_time(change, before, after, now)
}

spec fn is_applied_to_dishes(change: Change, before: Plan, after: Plan, now: Int) -> Bool {
  match change {
    :add(recipe) => is_added(recipe, false, before, after, now)
    :join(recipe) => if is_spent(before, now) or before.find(recipe.name) is none {
      is_added(recipe, true, before, after, now)
    } else {
      after == before
    }
    :update(recipe) => before.find(recipe.name) is some(index)
      and after.dishes.size == before.dishes.size
      and is_updated(before.dishes[index], after.dishes[index], recipe.steps)
      and after.dishes == before.dishes.with_item_at(index, after.dishes[index])
    :report(name, report) => before.find(name) is some(index)
      and after.dishes.size == before.dishes.size
      and is_recorded(report, before.dishes[index], after.dishes[index], now)
      and after.dishes == before.dishes.with_item_at(index, after.dishes[index])
    :drop(name) => before.find(name) is some(index) and after.dishes == before.dishes.without(index)
    :serve => after.dishes.size == 0
    :set_time(_) if is_spent(before, now) => after.dishes.size == 0
    :set_time(_) | :remove_time | :postpone(_) => after.dishes == before.dishes
  }
}

spec fn is_applied_to_time(change: Change, before: Plan, after: Plan, now: Int) -> Bool {
  match change {
    :add(_) | :join(_) if is_spent(before, now) => after.mealtime is none
    :add(_) | :join(_) | :update(_) | :report(_, _) | :drop(_) => after.mealtime == before.mealtime
    :serve | :remove_time => after.mealtime is none
    :set_time(request) => is_set_to(after, request.start, request.end, 0)
    :postpone(by) => before.mealtime is some(set) and is_set_to(after, set.start, set.end, by)
  }
}

spec fn is_set_to(plan: Plan, start: Int, end: Int?, later_by: Int) -> Bool {
  set = plan.mealtime else return false
  set.start == start + later_by
    and if end is some(last) {
      set.end is some(moved) and moved == last + later_by
    } else {
      set.end is none
    }
}

spec fn is_added(
  recipe: Recipe,
  is_from_terminal: Bool,
  before: Plan,
  after: Plan,
  now: Int,
) -> Bool {
  kept = if is_spent(before, now) { 0 } else { before.dishes.size }
  after.dishes.size == kept + 1
    and (kept == 0 or before.dishes.is_prefix_of(after.dishes))
    and is_fresh(after.dishes[kept], recipe, is_from_terminal)
}

spec fn can_apply(change: Change, plan: Plan, now: Int) -> Bool {
  match change {
    :add(recipe) => is_spent(plan, now) or plan.find(recipe.name) is none
    :join(_) => true
    :update(recipe) =>
      plan.find(recipe.name) is some(index) and can_update(plan.dishes[index], recipe.steps)
    :report(name, report) =>
      plan.find(name) is some(index) and is_acceptable(report, plan.dishes[index], now)
    :drop(name) => plan.find(name) is not none
    :serve => every dish in plan.dishes { is_off_the_stove(dish, now) }
    :set_time(request) => request.start >= 0
      and now <= (request.end else request.start)
      and is_within_a_year(request.end else request.start, now)
    :remove_time => true
    :postpone(by) =>
      plan.mealtime is some(set) and is_within_a_year((set.end else set.start) + by, now)
  }
}

spec fn is_within_a_year(time: Int, now: Int) -> Bool {
  time <= now + 365 * 24 * 60 * 60 and Time.of(time) is not none
}

// Says that `after` has the time of `before`, and just its dishes that somebody may still cook,
// unchanged.
pub spec fn is_tidied(before: Plan, after: Plan, attended: Set<Text>) -> Bool {
  after.mealtime == before.mealtime
    and after.dishes == before.dishes.filter(dish => {
      not (dish.is_from_terminal and dish.runs.size == 0 and not attended.has(dish.name))
    })
}

pub fn Plan.new() -> Plan { Plan {} }

pub fn Plan.with_plain_spaces(self) -> Plan {
  Plan { ..self, dishes: @dishes.map(dish => dish.with_plain_spaces()) }
}

// Finds a dish by its name, in any case.
pub fn Plan.find(self, name: Str) -> Size? {
  claim if result is some(index) {
    index < @dishes.size and unicode.name_key(@dishes[index].name) == unicode.name_key(name)
  } else {
    every dish in @dishes { unicode.name_key(dish.name) != unicode.name_key(name) }
  }

  key = unicode.name_key(name)
  @dishes.find_where(dish => unicode.name_key(dish.name) == key)
}

fn Plan.position_of(self, name: Str) -> Size { @find(name) else fail Problem.unknown_dish(name) }

// Removes the dishes whose terminals closed before they began. `attended` has the names of those
// whose terminals are open.
pub fn Plan.withdraw_abandoned(edit self, attended: Set<Text>) {
  claim every dish in (old self).dishes {
    if dish.runs.size > 0 { @dishes.has(dish) }
  }

  claim is_tidied(old self, self, attended)

  @dishes.retain(dish => dish.has_begun() or not dish.is_from_terminal or attended.has(dish.name))
}

// A new dish or time doesn't join a dinner that's over, which nobody remembered to serve.
pub fn Plan.is_cleared_by(self, change: Change, now: Time) -> Bool {
  change is :add(_) | :join(_) | :set_time(_) and @is_over(now)
}

fn Plan.is_over(self, now: Time) -> Bool {
  may_be_over = if @mealtime is some(set) { set.is_over(now) } else { not @dishes.is_empty() }
  may_be_over and @dishes.all(dish => dish.is_over(now))
}

fn Plan.clear_if_over(edit self, now: Time) {
  if @is_over(now) { self = Plan.new() }
}

pub fn Plan.apply(edit self, change: Change, now: Time) {
  claim keeps_cooking(change, old self, self, now)

  // One cook can't touch another's dish, or take it off the stove.
  claim if change is :report(name, _) | :drop(name) {
    every dish in (old self).dishes {
      unicode.name_key(dish.name) == unicode.name_key(name) or @dishes.has(dish)
    }
  }

  // Correcting a recipe disturbs nobody else, and neither adds a dish nor clears one away.
  claim if change is :update(recipe) {
    @mealtime == (old self).mealtime
      and @dishes.size == (old self).dishes.size
      and every i, dish in (old self).dishes {
        unicode.name_key(dish.name) == unicode.name_key(recipe.name) or @dishes[i] == dish
      }
  }

  // A dinner that's still to come isn't thrown out for a new dish or a new time.
  claim if change is not :drop(_) | :serve
      and (old self).mealtime is some(set)
      and now <= (set.end else set.start) {
    @dishes.size >= (old self).dishes.size
  }

  claim if succeeds { is_applied(change, old self, self, now) } else { self == old self }

  // Only what makes no sense is refused. It's left to the tests to say when a delay is too long.
  claim succeeds == can_apply(change, old self, now)
    or (change is :report(_, :delay(_)) and fails :refused(_, :too_long))

  match change {
    :add(recipe) => {
      @clear_if_over(now)
      if @find(recipe.name) is not none { fail Problem.name_taken(recipe.name) }
      @dishes.push(Dish.new(recipe))
    }
    :join(recipe) => {
      @clear_if_over(now)
      if @find(recipe.name) is none { @dishes.push(Dish.new(recipe, is_from_terminal: true)) }
    }
    :update(recipe) => {
      index = @position_of(recipe.name)
      @dishes[index].update(recipe.steps) catch e {
        fail match e {
          Refusal(refusal) => Problem.refused(@dishes[index].name, refusal)
          Displaced(step) => Problem.displaced(@dishes[index].name, step)
        }
      }
    }
    :report(name, report) => {
      index = @position_of(name)
      @record(index, report, now) catch refusal {
        fail Problem.refused(@dishes[index].name, refusal)
      }
    }
    :drop(name) => _ = @dishes.remove(@position_of(name))
    :serve => {
      if @dishes.first_where(dish => not dish.is_ready(now)) is some(dish) {
        fail Problem.not_ready(dish.name)
      }

      self = Plan.new()
    }
    :set_time(request) => {
      if request.last() < now { fail Problem.time_has_passed }
      set = mealtime_in_range(request, now)
      @clear_if_over(now)
      @mealtime = set
    }
    :remove_time => @mealtime = none
    :postpone(by) => {
      set = @mealtime else fail Problem.no_time_set
      @mealtime = mealtime_in_range(set.postponed(by), now)
    }
  }
}

fn mealtime_in_range(request: Request, now: Time) -> Mealtime {
  start = settable(request.start, now) else fail Problem.time_out_of_range
  end = request.end else return Mealtime { start }
  Mealtime { start, end: settable(end, now) else fail Problem.time_out_of_range }
}

fn Plan.record(edit self, index: Size, report: Report, now: Time) {
  require index < @dishes.size

  match report {
    :start => @dishes[index].begin_next(now)
    :start_step(step) => {
      if step != @dishes[index].runs.size { fail Refusal.already_begun }
      @dishes[index].begin_next(now)
    }
    :done => @dishes[index].finish(now)
    :more(span) => @dishes[index].extend(span, now)
    :delay(0) => @dishes[index].hold(none)
    :delay(span) => {
      expected = schedule.expected_start(@dishes, index, @mealtime, now)
      until = Time.of(expected + span) else fail Refusal.too_long
      @dishes[index].hold(until)
    }
    :allow(span) => @dishes[index].allow(span)
  }
}
