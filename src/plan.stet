// The dishes of one dinner and the time that's set for it, and every way that they can change.
import json { Json }
import unicode
import ./dish { Dish, Displaced, Refusal }
import ./mealtime { Mealtime, Request, settable }
import ./plan_spec { can_apply, is_applied, is_tidied, keeps_cooking }
import ./recipe { Name, Recipe }
import ./schedule
import ./times { Span, Time }

pub type Plan { pub readonly dishes: List<Dish> = [], pub readonly mealtime: Mealtime? = none }

pub Plan is Json { is_saved = true }

pub type Change =
  | add(Recipe)
  // A terminal adds the dish, or takes it up as it stands if it's already there.
  | join(Recipe)
  | update(Recipe)
  | report(name: Text, Report)
  | drop(name: Text)
  | serve
  | set_time(Request)
  | remove_time
  | postpone(seconds: Size)

// What a cook can say about a dish.
pub type Report =
  | start
  // Starts the step at this position, so that two people who both report it don't start two.
  | start_step(Size)
  | done
  | more(Span)
  | delay(Span)
  | allow(Span)

pub type Problem =
  | name_taken(Name)
  | unknown_dish(Text)
  | not_ready(Name)
  | refused(Name, Refusal)
  | displaced(Name, Displaced)
  | no_time_set
  | time_has_passed
  | time_out_of_range

pub fn Plan.new() -> Plan { Plan {} }

pub fn Plan.with_plain_spaces(self) -> Plan {
  Plan { ..self, dishes: @dishes.map(dish => dish.with_plain_spaces()) }
}

// Finds a dish by its name, in any case.
pub fn Plan.find(self, name: Str) -> Size? {
  claim if result is some(index) {
    index < @dishes.size and unicode.name_key(@dishes[index].name) == unicode.name_key(name)
  } else {
    every dish in @dishes { unicode.name_key(dish.name) != unicode.name_key(name) }
  }

  key = unicode.name_key(name)
  @dishes.find_where(dish => unicode.name_key(dish.name) == key)
}

fn Plan.position_of(self, name: Str) -> Size { @find(name) else fail Problem.unknown_dish(name) }

// Removes the dishes whose terminals closed before they began. `attended` has the names of those
// whose terminals are open.
pub fn Plan.withdraw_abandoned(edit self, attended: Set<Text>) {
  claim every dish in (old self).dishes {
    if dish.runs.size > 0 { @dishes.has(dish) }
  }

  claim is_tidied(old self, self, attended)

  @dishes.retain(dish => dish.has_begun() or not dish.is_from_terminal or attended.has(dish.name))
}

// A new dish or time doesn't join a dinner that's over, which nobody remembered to serve.
pub fn Plan.is_cleared_by(self, change: Change, now: Time) -> Bool {
  change is :add(_) | :join(_) | :set_time(_) and @is_over(now)
}

fn Plan.is_over(self, now: Time) -> Bool {
  may_be_over = if @mealtime is some(set) { set.is_over(now) } else { not @dishes.is_empty() }
  may_be_over and @dishes.all(dish => dish.is_over(now))
}

pub fn Plan.apply(edit self, change: Change, now: Time) {
  claim keeps_cooking(change, old self, self, now)

  // One cook can't touch another's dish, or take it off the stove.
  claim if change is :report(name, _) | :drop(name) {
    every dish in (old self).dishes {
      unicode.name_key(dish.name) == unicode.name_key(name) or @dishes.has(dish)
    }
  }

  // Correcting a recipe disturbs nobody else, and neither adds a dish nor clears one away.
  claim if change is :update(recipe) {
    @mealtime == (old self).mealtime
      and @dishes.size == (old self).dishes.size
      and every i, dish in (old self).dishes {
        unicode.name_key(dish.name) == unicode.name_key(recipe.name) or @dishes[i] == dish
      }
  }

  // A dinner that's still to come isn't thrown out for a new dish or a new time.
  claim if change is not :drop(_) | :serve
      and (old self).mealtime is some(set)
      and now <= (set.end else set.start) {
    @dishes.size >= (old self).dishes.size
  }

  claim if succeeds { is_applied(change, old self, self, now) } else { self == old self }

  // Only what makes no sense is refused. It's left to the tests to say when a delay is too long.
  claim succeeds == can_apply(change, old self, now)
    or (change is :report(_, :delay(_)) and fails :refused(_, :too_long))

  if not @is_cleared_by(change, now) { return @make(change, now) }

  // The old dinner stays if the change is refused.
  var fresh = Plan.new()
  fresh.make(change, now)
  self = fresh
}

fn Plan.make(edit self, change: Change, now: Time) {
  match change {
    :add(recipe) => {
      if @find(recipe.name) is not none { fail Problem.name_taken(recipe.name) }
      @dishes.push(Dish.new(recipe))
    }
    :join(recipe) => {
      if @find(recipe.name) is none { @dishes.push(Dish.new(recipe, is_from_terminal: true)) }
    }
    :update(recipe) => {
      index = @position_of(recipe.name)
      @dishes[index].update(recipe.steps) catch e {
        fail match e {
          Refusal(refusal) => Problem.refused(@dishes[index].name, refusal)
          Displaced(step) => Problem.displaced(@dishes[index].name, step)
        }
      }
    }
    :report(name, report) => {
      index = @position_of(name)
      @record(index, report, now) catch refusal {
        fail Problem.refused(@dishes[index].name, refusal)
      }
    }
    :drop(name) => _ = @dishes.remove(@position_of(name))
    :serve => {
      if @dishes.first_where(dish => not dish.is_ready(now)) is some(dish) {
        fail Problem.not_ready(dish.name)
      }

      self = Plan.new()
    }
    :set_time(request) => {
      if request.last() < now { fail Problem.time_has_passed }
      @mealtime = mealtime_in_range(request, now)
    }
    :remove_time => @mealtime = none
    :postpone(by) => {
      set = @mealtime else fail Problem.no_time_set
      @mealtime = mealtime_in_range(set.postponed(by), now)
    }
  }
}

fn mealtime_in_range(request: Request, now: Time) -> Mealtime {
  start = settable(request.start, now) else fail Problem.time_out_of_range
  end = request.end else return Mealtime { start }
  Mealtime { start, end: settable(end, now) else fail Problem.time_out_of_range }
}

fn Plan.record(edit self, index: Size, report: Report, now: Time) {
  require index < @dishes.size

  match report {
    :start => @dishes[index].begin_next(now)
    :start_step(step) => {
      if step != @dishes[index].runs.size { fail Refusal.already_begun }
      @dishes[index].begin_next(now)
    }
    :done => @dishes[index].finish(now)
    :more(span) => @dishes[index].extend(span, now)
    :delay(0) => @dishes[index].hold(none)
    :delay(span) => {
      expected = schedule.expected_start(@dishes, index, @mealtime, now)
      until = Time.of(expected + span) else fail Refusal.too_long
      @dishes[index].hold(until)
    }
    :allow(span) => @dishes[index].allow(span)
  }
}
