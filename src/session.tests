import system { FakeDisk }
import tasks
import ./recipe
import ./samples { fish_text, rice_text }

with Fs, Disk, FileInfo, FileControl = FakeDisk.new()

fn shared_kitchen() -> Kitchen { Kitchen { folder: "kitchen" } }

fn session_for(name: Str) -> Session { Session.new(shared_kitchen(), Zone.new_utc(), name) }

fn Session.sight(self) -> Sight {
  :cooking(sight) = @state else panic("the dish is in the plan")
  sight
}

// Returns how often the bell rings in this many seconds.
fn Session.bells_within(edit self, seconds: Int) -> Int {
  var bells = 0
  for _ in 0..seconds {
    _ = tasks.sleep(1s)
    if @check_for_news() { bells += 1 }
  }

  bells
}

test "a screen that's out of date can't start the step after the one that it shows" {
  kitchen = shared_kitchen()
  _seat = kitchen.join(recipe.parse(rice_text))
  var session = session_for("Rice")
  _ = kitchen.apply(:report("rice", :start))
  session.start(session.sight())
  expect session.notice == "Rice: that step has already begun"
  expect kitchen.look().plan.dishes[0].runs.size == 1

  session.report(:done)
  expect session.notice == ""
}

test "the bell rings again for a timer that was given more time" {
  kitchen = shared_kitchen()
  _ = kitchen.apply(:add(recipe.parse("dish Stew\nstep 1h Stew")))
  _ = kitchen.apply(:add(recipe.parse("dish Egg\nstep 5s Boil")))
  var session = session_for("Egg")
  session.report(:start)
  expect session.bells_within(10) == 1

  // The screen misses the whole of the extra time, as it would if the plan were locked.
  _ = kitchen.apply(:report("egg", :more(2)))
  _ = tasks.sleep(3s)
  expect session.bells_within(10) == 1
}

test "a closing terminal says what becomes of its dish" {
  kitchen = shared_kitchen()
  _ = kitchen.apply(:add(recipe.parse(fish_text)))
  _seat = kitchen.join(recipe.parse(rice_text))
  var fish = session_for("Fish"), rice = session_for("Rice")
  expect fish.farewell().starts_with("Fish stays in the plan.")
  expect rice.farewell() == "Rice hadn't begun, so it has left the plan."

  _ = kitchen.apply(:report("rice", :start))
  expect rice.farewell().starts_with("Rice stays in the plan.")
  io.save("kitchen/plan.json", "[")
  expect rice.farewell() == "If Rice has begun, it stays in the plan."
}

test "the bell rings for each step that's due, even if no timer is new" {
  kitchen = shared_kitchen()
  _ = kitchen.apply(:add(recipe.parse("dish Bread\nstep 0 Slice\nstep 0 Butter\nstep 1m Toast")))
  var session = session_for("Bread")
  session.report(:start)
  expect not session.check_for_news()

  // Butter ends in the same second as Slice did, so all that's new is that Toast is due.
  _ = kitchen.apply(:report("bread", :start))
  expect session.check_for_news()
}
