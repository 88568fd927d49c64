// The dishes of one dinner, and every way that they can change.
import json { Json }
import unicode
import ./dish { Dish, Refusal }
import ./reports { continues }
import ./recipe { Name, Recipe }
import ./schedule
import ./times { Span, Time }

pub type Plan { pub readonly dishes: List<Dish> = [] }

pub Plan is Json { is_saved = true }

pub type Change =
  | add(Recipe)
  // A terminal adds the dish, or takes it up as it stands if it's already there.
  | join(Recipe)
  | report(name: Text, Report)
  | drop(name: Text)
  | serve

// What a cook can say about a dish.
pub type Report =
  | start
  // Starts the step at this position, so that two people who both report it don't start two.
  | start_step(Size)
  | done
  | more(Span)
  | delay(Span)
  | allow(Span)

pub type Problem = name_taken(Name) | unknown_dish(Text) | not_ready(Name) | refused(Name, Refusal)

// Says that every dish that was cooking is still there, and that its begun steps have their starts.
pub spec fn keeps_cooking(before: Plan, after: Plan) -> Bool {
  every dish in before.dishes {
    dish.runs.size == 0 or any later in after.dishes { continues(dish, later) }
  }
}

pub fn Plan.new() -> Plan { Plan {} }

// Finds a dish by its name, in any case.
pub fn Plan.find(self, name: Str) -> Size? {
  claim if result is some(index) {
    index < @dishes.size and unicode.name_key(@dishes[index].name) == unicode.name_key(name)
  }

  key = unicode.name_key(name)
  @dishes.find_where(dish => unicode.name_key(dish.name) == key)
}

fn Plan.position_of(self, name: Str) -> Size { @find(name) else fail Problem.unknown_dish(name) }

// Removes the dishes whose terminals closed before they began. `attended` has the names of those
// whose terminals are open.
pub fn Plan.withdraw_abandoned(edit self, attended: Set<Text>) {
  claim every dish in (old self).dishes {
    if dish.runs.size > 0 { @dishes.has(dish) }
  }

  @dishes.retain(dish => dish.has_begun() or not dish.is_from_terminal or attended.has(dish.name))
}

pub fn Plan.apply(edit self, change: Change, now: Time) {
  claim change is :drop(_) | :serve or keeps_cooking(old self, self)

  // One cook can't touch another's dish, or take it off the stove.
  claim if change is :report(name, _) | :drop(name) {
    every dish in (old self).dishes {
      unicode.name_key(dish.name) == unicode.name_key(name) or @dishes.has(dish)
    }
  }

  match change {
    :add(recipe) => {
      if @find(recipe.name) is not none { fail Problem.name_taken(recipe.name) }
      @dishes.push(Dish.new(recipe))
    }
    :join(recipe) => if @find(recipe.name) is none {
      @dishes.push(Dish.new(recipe, is_from_terminal: true))
    }
    :report(name, report) => {
      index = @position_of(name)
      @record(index, report, now) catch refusal {
        fail Problem.refused(@dishes[index].name, refusal)
      }
    }
    :drop(name) => _ = @dishes.remove(@position_of(name))
    :serve => {
      if @dishes.first_where(dish => not dish.is_ready(now)) is some(dish) {
        fail Problem.not_ready(dish.name)
      }

      @dishes.clear()
    }
  }
}

fn Plan.record(edit self, index: Size, report: Report, now: Time) {
  require index < @dishes.size

  match report {
    :start => @dishes[index].begin_next(now)
    :start_step(step) => {
      if step != @dishes[index].runs.size { fail Refusal.already_begun }
      @dishes[index].begin_next(now)
    }
    :done => @dishes[index].finish(now)
    :more(span) => @dishes[index].extend(span, now)
    :delay(0) => @dishes[index].hold(none)
    :delay(span) => {
      until = Time.of(@expected_start(index, now) + span) else fail Refusal.too_long
      @dishes[index].hold(until)
    }
    :allow(span) => @dishes[index].allow(span)
  }
}

// Returns when the cook was expected to move on, which is what a delay counts from.
fn Plan.expected_start(self, index: Size, now: Time) -> Int {
  dish = @dishes[index]
  match schedule.outlook(@dishes, now) {
    :possible(timetable) => timetable.dishes[index].suggested[dish.runs.size]
    :impossible(_) => schedule.next_window(dish, now).earliest
  }
}
