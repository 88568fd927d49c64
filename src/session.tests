import system { FakeDisk }
import tasks
import ./kitchen { shared_kitchen }
import ./mealtime { Request }
import ./recipe
import ./samples { fish_text, rice_text }

with Fs, Disk, FileInfo, FileControl = FakeDisk.new()

fn session_for(name: Str) -> Session {
  var session = Session.new(shared_kitchen(), Zone.new_utc(), name, shared_kitchen().look())
  _ = session.tick()
  session
}

fn Session.sight(self) -> Sight {
  :cooking(sight) = @state else panic("the dish is in the plan")
  sight
}

// Refreshes the screen with no key waiting, and returns true if the bell rings.
fn Session.tick(edit self) -> Bool {
  var has_rung = @check_for_news()
  while @guard.is_behind() {
    if @count_beat() { has_rung = true }
  }

  has_rung
}

// Returns how often the bell rings in this many seconds.
fn Session.bells_within(edit self, seconds: Int) -> Int {
  var bells = 0
  for _ in 0..seconds {
    _ = tasks.sleep(1s)
    if @tick() { bells += 1 }
  }

  bells
}

test "a screen that's out of date can't start the step after the one that it shows" {
  kitchen = shared_kitchen()
  _seat = kitchen.join(recipe.parse(rice_text))
  var session = session_for("Rice")
  _ = kitchen.apply(:report("rice", :start))
  session.start(session.sight())
  expect session.notice == "Rice: that step has already begun"
  expect kitchen.look().plan.dishes[0].runs.size == 1

  _ = session.tick()
  session.report(:done)
  expect session.notice == ""
}

test "the bell rings again for a timer that was given more time" {
  kitchen = shared_kitchen()
  _ = kitchen.apply(:add(recipe.parse("dish Stew\nstep 1h Stew")))
  _ = kitchen.apply(:add(recipe.parse("dish Egg\nstep 5s Boil")))
  var session = session_for("Egg")
  session.report(:start)
  expect session.bells_within(10) == 1

  // The screen misses the whole of the extra time, as it would if the plan were locked.
  _ = kitchen.apply(:report("egg", :more(2)))
  _ = tasks.sleep(3s)
  expect session.bells_within(10) == 1
}

test "a closing terminal says what becomes of its dish" {
  kitchen = shared_kitchen()
  _ = kitchen.apply(:add(recipe.parse(fish_text)))
  _seat = kitchen.join(recipe.parse(rice_text))
  var fish = session_for("Fish"), rice = session_for("Rice")
  expect fish.farewell().starts_with("Fish stays in the plan.")
  expect rice.farewell() == "Rice hadn't begun, so it has left the plan."

  _ = kitchen.apply(:report("rice", :start))
  expect rice.farewell().starts_with("Rice stays in the plan.")
  io.save("kitchen/plan.json", "[")
  expect rice.farewell() == "If Rice has begun, it stays in the plan."
}

test "the bell rings for each step that's due, even if no timer is new" {
  kitchen = shared_kitchen()
  _ = kitchen.apply(:add(recipe.parse("dish Bread\nstep 0 Slice\nstep 0 Butter\nstep 1m Toast")))
  var session = session_for("Bread")
  session.report(:start)
  expect not session.tick()

  // Butter ends in the same second as Slice did, so all that's new is that Toast is due.
  _ = kitchen.apply(:report("bread", :start))
  expect session.tick()
}

// What can happen behind the back of the rice's cook.
type Happening =
  | nothing
  | a_minute
  | a_long_time
  | fish_needs_more
  | fish_is_done
  | rice_is_started
  | time_is_set
  | time_is_removed
  | rice_keeps_less

fn Kitchen.go_through(self, happening: Happening) {
  _ = match happening {
    :nothing => return
    :a_minute | :a_long_time => {
      _ = tasks.sleep(if happening is :a_minute { 1m } else { 20m })
      return
    }
    :fish_needs_more => @apply(:report("fish", :more(1200)))
    :fish_is_done => @apply(:report("fish", :done))
    :rice_is_started => @apply(:report("rice", :start))
    :time_is_set => @apply(:set_time(Request { start: Clock.now().seconds() + 3600 }))
    :time_is_removed => @apply(:remove_time)
    :rice_keeps_less => @apply(
      :update(
        recipe.parse("dish Rice\nstep 2m Rinse\nwait 4m to 4m\nstep 5m Simmer\nwait at most 1m")
      )
    )
  } catch plan.Problem(_) {
    return
  }
}

// Opens the rice's screen at each of several stages, while the fish bakes.
fn rice_beside_fish() -> Session {
  kitchen = shared_kitchen()
  rice = "dish Rice\nstep 2m Rinse\nwait 1m to 10m\nstep 15m Simmer\nwait at most 5m"
  for text in [fish_text, rice] { _ = kitchen.apply(:add(recipe.parse(text))) }
  _ = kitchen.apply(:report("fish", :start))
  kitchen.go_through(each(:nothing, :time_is_set))
  kitchen.go_through(each(:nothing, :a_long_time))
  kitchen.go_through(each(:nothing, :rice_is_started))
  _ = tasks.sleep(each(0s, 2m, 3m))
  session_for("Rice")
}

// Returns how many of the rice's steps have begun, and the warning that the next would get now.
fn Kitchen.rice_now(self) -> (Int, Text) {
  Snapshot { plan, now, .. } = @look()
  clock = WallClock { zone: Zone.new_utc(), now }
  (
    plan.dishes[1].runs.size,
    warnings.before_start(plan.dishes, 1, plan.mealtime, clock)?.text else "",
  )
}

fn Session.shown_warning(self) -> Text { @question?.warning.text else "" }

test "whatever happens, an open question names just the harms that the start would do now" {
  var session = rice_beside_fish()
  session.start(session.sight())
  asked_step = session.question?.step else return
  session.kitchen.go_through(each(Happening.all))
  (begun, warning) = session.kitchen.rice_now()

  _ = session.tick()
  expect session.shown_warning() == if begun == asked_step { warning } else { "" }
  expect (session.question is none) == session.shown_warning().is_empty()
  expect session.kitchen.rice_now().0 == begun
}

test "however old the screen is, a key starts its step just if the cook was told of every harm" {
  var session = rice_beside_fish()
  (meant_step, shown) = session.kitchen.rice_now()
  if not shown.is_empty() { session.start(session.sight()) }
  session.kitchen.go_through(each(Happening.all))
  (begun, warning) = session.kitchen.rice_now()

  if shown.is_empty() { session.start(session.sight()) } else { session.answer(true) }
  was_told = ["still has", "should wait", "too early to meet", "too early for dinner"].all(harm => {
    shown.contains(harm) or not warning.contains(harm)
  })

  is_next = begun == meant_step
  expect session.kitchen.rice_now().0 == if is_next and was_told { begun + 1 } else { begun }
  expect session.shown_warning() == if is_next and not was_told { warning } else { "" }
  expect session.notice == if is_next { "" } else { "Rice: that step has already begun" }
}

test "a question closes when the plan can't be read, since it can't be kept true" {
  var session = rice_beside_fish()
  session.start(session.sight())
  io.save("kitchen/plan.json", "[")
  _ = session.tick()
  expect session.question is none
}

const soaked_rice = "dish Rice\nstep 2m Rinse\nstep 5m Soak\nstep 15m Simmer"

// Returns a screen that asks whether to start Simmer, while Rinse is running.
fn asked_about_simmer() -> Session {
  _ = shared_kitchen().apply(:add(recipe.parse(rice_text)))
  var session = session_for("Rice")
  for _ in 0..2 { session.start(session.sight()) }
  expect session.question?.title == "Simmer"
  session
}

test "a question closes if an update replaces or removes its step" {
  var session = asked_about_simmer()
  _ = session.kitchen.apply(:update(recipe.parse(each(soaked_rice, "dish Rice\nstep 2m Rinse"))))
  _ = session.tick()
  expect session.question is none
}

test "a key on a screen that's out of date can't start a step that an update has put in" {
  var session = asked_about_simmer()
  is_asked = each(false, true)
  if not is_asked {
    _ = tasks.sleep(2m)
    _ = session.tick()
  }

  updated = session.kitchen.apply(:update(recipe.parse(soaked_rice))).plan
  if is_asked { session.answer(true) } else { session.start(session.sight()) }
  expect session.notice == "Nothing was started, because the next step is now Soak."
  expect session.kitchen.look().plan == updated and session.question is none
}

test "the bell rings for an update just if it makes another step due" {
  kitchen = shared_kitchen()
  _ = kitchen.apply(:add(recipe.parse(fish_text)))
  var session = session_for("Fish")
  _ = kitchen.apply(:update(recipe.parse("dish Fish\nstep 40m Bake")))
  expect not session.tick()
  _ = kitchen.apply(:update(recipe.parse("dish Fish\nstep 5m Gut\nstep 40m Bake")))
  expect session.bells_within(5) == 1
}

test "an update doesn't get in the way of a key for the step that's running" {
  _ = shared_kitchen().apply(:add(recipe.parse(rice_text)))
  var session = session_for("Rice")
  session.start(session.sight())
  _ = session.kitchen.apply(:update(recipe.parse("dish Rice\nstep 2m Wash\nstep 15m Steam")))
  session.report(:more(60))
  run = session.kitchen.look().plan.dishes[0].runs[0]
  expect session.notice == "" and run.end - run.start == 180
}

test "a screen doesn't move on to another step until the keys have stopped" {
  _ = shared_kitchen().apply(:add(recipe.parse(rice_text)))
  var session = session_for("Rice")
  begun = session.kitchen.apply(:report("rice", :start)).plan
  _ = session.check_for_news()
  for _ in 0..3 {
    _ = session.count_beat()
    session.report(:delay(60))
  }

  expect session.kitchen.look().plan == begun and not session.sight().dish().has_begun()
  for _ in 0..2 { _ = session.count_beat() }
  expect session.sight().dish().has_begun()
}
