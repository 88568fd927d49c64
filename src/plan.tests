import ./recipe
import ./samples { SmallDinner, fish_text, rice_text }

fn fish_and_rice() -> Plan {
  var plan = Plan.new()
  for text in [fish_text, rice_text] { plan.apply(:add(recipe.parse(text)), 0) }
  plan
}

fn meal_minute(plan: Plan, now: Time) -> Int? {
  :possible(timetable) = schedule.outlook(plan.dishes, none, now) else return none
  timetable.meal / 60
}

test "a dish is known by its name, in any case" {
  var plan = fish_and_rice()
  expect plan.find("rICE") == 1
  expect plan.apply(:add(recipe.parse("dish FISH\nstep 1m Fry")), 0) fails :name_taken("FISH")
  expect plan.apply(:report("soup", :start), 0) fails :unknown_dish("soup")
  expect plan.apply(:report("fish", :done), 0) fails :refused("Fish", :not_running)
  expect plan == fish_and_rice()
}

test "a step that two people report starts once" {
  var plan = fish_and_rice()
  plan.apply(:report("rice", :start_step(0)), 0)
  expect plan.apply(:report("rice", :start_step(0)), 1) fails :refused("Rice", :already_begun)
  expect plan.dishes[1].runs.size == 1
}

test "delays count from the suggested start, add up, and can be taken back" {
  var plan = fish_and_rice()
  plan.apply(:report("rice", :delay(300)), 0)
  expect meal_minute(plan, 0) == 35
  plan.apply(:report("rice", :delay(60)), 0)
  expect meal_minute(plan, 0) == 36
  plan.apply(:report("rice", :delay(0)), 0)
  expect meal_minute(plan, 0) == 30
}

test "a delay that breaks the plan is recorded, and a longer wait mends it" {
  var plan = fish_and_rice()
  plan.apply(:report("fish", :start), 0)
  plan.apply(:report("rice", :delay(360)), 0)
  plan.apply(:report("rice", :delay(60)), 0)
  plan.apply(:report("fish", :allow(119)), 0)
  expect meal_minute(plan, 0) is none
  plan.apply(:report("fish", :allow(1)), 0)
  expect meal_minute(plan, 0) == 37
}

test "a dish that's too early is delayed from its own earliest start" {
  var plan = fish_and_rice()
  plan.apply(:report("rice", :start), 0)
  plan.apply(:report("fish", :delay(3600)), 0)
  expect meal_minute(plan, 0) is none
  plan.apply(:report("rice", :delay(60)), 0)
  expect plan.dishes[1].held_until == 180
}

test "a delay that runs past the year 9999 is refused" {
  var plan = fish_and_rice()
  now: Time = 253_402_300_799 - 60
  expect plan.apply(:report("fish", :delay(61)), now) fails :refused("Fish", :too_long)
  expect plan.apply(:report("fish", :delay(60)), now) succeeds
}

test "dinner is served only when every dish is ready" {
  var plan = fish_and_rice()
  plan.apply(:report("fish", :start), 0)
  expect plan.apply(:serve, 1799) fails :not_ready("Fish")
  expect plan.apply(:serve, 1800) fails :not_ready("Rice")
  plan.apply(:drop("rice"), 1800)
  expect plan.dishes.map(dish => dish.name) == ["Fish"]
  plan.apply(:serve, 1800)
  expect plan == Plan.new()
}

test "a dish whose last step is given more time is back on the stove" {
  var plan = Plan.new()
  plan.apply(:add(recipe.parse(fish_text)), 0)
  plan.apply(:report("fish", :start), 0)
  plan.apply(:report("fish", :more(60)), 1900)
  expect plan.apply(:serve, 1959) fails :not_ready("Fish")
  expect plan.apply(:serve, 1960) succeeds
}

test "cooks who start each step when it's suggested eat on time" (late_minutes: u8) {
  var plan = fish_and_rice()
  plan.apply(:report("fish", :delay(Int(late_minutes) * 60)), 0)
  meal = 30 + Int(late_minutes)
  for minute in 0..meal {
    :possible(timetable) =
      schedule.outlook(plan.dishes, none, minute * 60) else panic("it's impossible")
    expect timetable.meal == meal * 60
    for i, dish in copy plan.dishes {
      if timetable.dishes[i].suggested[dish.runs.size] == minute * 60 {
        plan.apply(:report(dish.name, :start), minute * 60)
      }
    }
  }

  plan.apply(:serve, meal * 60)
}

fn Plan.stuck_dishes(self, now: Time) -> List<Size> {
  :impossible(conflicts) = schedule.outlook(@dishes, @mealtime, now) else return []
  conflicts.filter_map(conflict => conflict.dish())
}

test "a delay counts from the start that's suggested once the others' conflicts are mended" (
  small: SmallDinner,
) {
  plan = Plan { dishes: small.dishes(), mealtime: small.each_mealtime() }
  now = small.now()
  stuck = plan.stuck_dishes(now)
  var mended = Plan { ..plan, mealtime: plan.mealtime.map(set => Mealtime { start: set.start }) }
  for i in stuck {
    mended.apply(:report(plan.dishes[i].name, :allow(3600)), now)
  }

  :possible(timetable) =
    schedule.outlook(mended.dishes, mended.mealtime, now) else panic("an hour mends any")

  for i, dish in plan.dishes {
    if dish.next_step() is none { continue }
    var delayed = copy plan
    delayed.apply(:report(dish.name, :delay(7)), now)
    from = if stuck.has(i) {
      schedule.next_window(dish, now).earliest
    } else {
      timetable.dishes[i].suggested[dish.runs.size]
    }

    expect delayed.dishes[i].held_until == from + 7
  }
}

test "a dinner is over three hours after its longest wait, or else its shortest, or else its end" {
  (wait, minutes) = each(("", 0), ("wait at least 5m", 5), ("wait 5m to 20m", 21))
  var plan = Plan.new()
  plan.apply(:add(recipe.parse("dish Soup\nstep 1m Simmer\n{wait}")), 0)
  plan.apply(:report("soup", :start), 0)
  if wait.contains(" to ") { plan.apply(:report("soup", :allow(60)), 0) }

  over = Time((1 + minutes + 180) * 60)
  expect not plan.is_cleared_by(:add(recipe.parse(fish_text)), over - 1)
  expect plan.is_cleared_by(:add(recipe.parse(fish_text)), over)
}

test "a dinner isn't over until its last set time is three hours past, with or without dishes" {
  var plan = Plan.new()
  end = each(none, some(9000))
  plan.apply(:set_time(Request { start: 7200, end }), 0)
  if each(false, true) {
    plan.apply(:add(recipe.parse(fish_text)), 0)
    plan.apply(:report("fish", :start), 0)
  }

  over = Time((end else 7200) + 3 * 3600)
  change = each(Change.add(recipe.parse(rice_text)), Change.set_time(Request { start: over }))
  expect not plan.is_cleared_by(change, over - 1) and plan.is_cleared_by(change, over)
  expect not plan.is_cleared_by(each(:remove_time, :postpone(60)), over)
  expect not Plan.new().is_cleared_by(change, over)
}

test "an old set time doesn't clear a dish that's still to be cooked" {
  var plan = fish_and_rice()
  plan.apply(:set_time(Request { start: 60 }), 0)
  plan.apply(:set_time(Request { start: 90_000 }), 86_400)
  expect plan.dishes == fish_and_rice().dishes
}

test "whatever was reported, an update back to the first recipe restores the plan" (
  small: SmallDinner,
  other: SmallDinner,
) {
  var plan = Plan { dishes: small.dishes(), mealtime: small.each_mealtime() }
  for dish in copy plan.dishes {
    plan.apply(:report(dish.name, :allow(7)), small.now()) catch :refused(_, _) {}
    before = copy plan
    for wrong in other.dishes() {
      plan.apply(
        :update(Recipe { name: dish.name, steps: wrong.steps }),
        small.now(),
      ) catch :displaced(_, _) {
        continue
      }

      plan.apply(:update(Recipe { name: dish.name, steps: dish.steps }), small.now())
      expect plan == before
    }
  }
}
