import system { FakeDisk }
import tasks
import ./recipe
import ./samples { fish_text, rice_text }

with Fs, Disk, FileInfo, FileControl = FakeDisk.new()

pub fn shared_kitchen() -> Kitchen { Kitchen { folder: "kitchen" } }

fn Kitchen.names(self) -> Text { @look().plan.dishes.map(dish => dish.name).join(" ") }

fn without_spaces(plan: Plan) -> Text { unicode.words(json.encode(plan)).join("") }

test "any plan reads back as it was saved, but for its kinds of space" (saved: Plan) {
  kitchen = shared_kitchen()
  io.make_folders(kitchen.folder)
  kitchen.save(saved)
  loaded = kitchen.load()
  expect without_spaces(loaded) == without_spaces(saved)
  kitchen.save(loaded)
  expect kitchen.load() == loaded
}

test "a dish that has begun outlasts its terminal, and one that hasn't leaves with it" {
  kitchen = shared_kitchen()
  fish = kitchen.join(recipe.parse(fish_text))
  rice = kitchen.join(recipe.parse(rice_text))
  _ = kitchen.apply(:report("fish", :start))
  expect kitchen.look().attended == Set.of(["Fish", "Rice"])

  _ = take fish
  expect kitchen.names() == "Fish Rice"
  _ = take rice
  expect kitchen.names() == "Fish" and kitchen.look().attended.is_empty()
}

test "a dish that was added without a terminal stays, even after one has visited it" {
  kitchen = shared_kitchen()
  _ = kitchen.apply(:add(recipe.parse(rice_text)))
  _ = kitchen.join(recipe.parse(rice_text))
  expect kitchen.names() == "Rice"
}

test "a dish has one terminal at a time" {
  kitchen = shared_kitchen()
  _seat = kitchen.join(recipe.parse("dish Mac/cheese\nstep 1m Stir"))
  expect kitchen.join(recipe.parse("dish MAC/CHEESE\nstep 2m Stir")) fails SeatTaken { .. }
}

test "a new terminal takes up a cooking dish as it stands, and replaces an abandoned one" {
  kitchen = shared_kitchen()
  _ = kitchen.join(recipe.parse(fish_text))
  fried = kitchen.join(recipe.parse("dish Fish\nstep 5m Fry"))
  cooking = kitchen.apply(:report("fish", :start)).plan
  expect cooking.dishes[0].steps[0].title == "Fry"

  _ = take fried
  _seat = kitchen.join(recipe.parse(fish_text))
  expect kitchen.look().plan == cooking
}

type Visit = look | report | join

fn Kitchen.visit(self, visit: Visit) {
  match visit {
    :look => {
      names = @names()
      expect names == "Fish"
    }
    :report => _ = @apply(:report("fish", :start))
    :join => _ = @join(recipe.parse(rice_text))
  }
}

fn Kitchen.hold_lock(self, time: Duration) {
  _lock = @lock_to_change()
  _ = tasks.sleep(time)
}

fn kitchen_with_fish() -> Kitchen {
  kitchen = shared_kitchen()
  _ = kitchen.apply(:add(recipe.parse(fish_text)))
  kitchen
}

test "a cook waits for a lock that's released within 5 seconds" {
  kitchen = kitchen_with_fish()
  visit = each(Visit.all)
  began = Clock.monotonic()
  _ = tasks.all(
    () => kitchen.hold_lock(4.9s),
    () => {
      _ = tasks.sleep(100ms)  // The other cook has the lock by now.
      kitchen.visit(visit)
      expect 4.9s <= Clock.monotonic() - began <= 5s
    },
  )
}

test "a cook gives up on the lock after 5 seconds, and changes nothing" {
  kitchen = kitchen_with_fish()
  before = kitchen.load()
  _lock = kitchen.lock_to_change()
  began = Clock.monotonic()
  expect kitchen.visit(each(Visit.all)) fails io.Error { reason: :busy, .. }
  expect 5s <= Clock.monotonic() - began <= 5.1s
  expect kitchen.load() == before
}

test "one reader doesn't keep another waiting" {
  kitchen = kitchen_with_fish()
  _reader = io.lock("{kitchen.folder}/", shared: true)
  expect kitchen.names() == "Fish"
}

test "another reader's test of a seat isn't taken for a terminal" {
  kitchen = shared_kitchen()
  _ = kitchen.join(recipe.parse(rice_text))
  _probe = io.lock(kitchen.seat_path("Rice"), shared: true)
  expect kitchen.names() == ""
}

test "a seat that can't be tested isn't taken for a closed terminal" {
  kitchen = kitchen_with_fish()
  _ = kitchen.join(recipe.parse(rice_text))
  before = kitchen.load()
  io.remove_tree("kitchen/seats")
  io.save("kitchen/seats", "not a folder")
  expect kitchen.apply(:report("fish", :start)) fails io.Error { reason: :not_folder, .. }
  expect kitchen.load() == before
}

test "cooks who join and report at once lose nothing" {
  kitchen = kitchen_with_fish()
  _ = kitchen.apply(:report("fish", :start))
  simulate(only: [], () => {
    _ = tasks.map(["Rice", "Peas", "Kale"], name => {
      _seat = kitchen.join(recipe.parse("dish {name}\nstep 1m Boil"))
      _ = kitchen.apply(:report("fish", :more(60)))
      _ = kitchen.apply(:report(name, :start))
    })
  })

  dishes = kitchen.look().plan.dishes
  expect dishes.count(dish => dish.has_begun()) == 4
  expect dishes[0].runs[0].end - dishes[0].runs[0].start == 33 * 60
}

test "cooks who update and report at once lose nothing" {
  kitchen = kitchen_with_fish()
  _ = kitchen.apply(:report("fish", :start))
  corrected = recipe.parse("dish Fish\nstep 30m Bake\nwait at most 10m\nstep 1m Plate")
  simulate(only: [], () => {
    _ = tasks.map([60, 120, 180], extra => {
      _ = kitchen.apply(:report("fish", :allow(extra)))
      _ = kitchen.apply(:update(corrected))
      _ = kitchen.apply(:report("fish", :more(extra)))
    })
  })

  fish = kitchen.look().plan.dishes[0]
  expect fish.steps.size == 2 and fish.steps[0].wait.longest == 16 * 60
  expect fish.runs[0].end - fish.runs[0].start == 36 * 60
}

test "cooks who arrive together clear an old dinner once, and keep each other's dishes" {
  kitchen = kitchen_with_fish()
  _ = kitchen.apply(:report("fish", :start))
  _ = tasks.sleep(24h)
  simulate(only: [], () => {
    have_cleared = tasks.map(["Fish", "Peas", "Kale"], name => {
      (_seat, joined) = kitchen.join(recipe.parse("dish {name}\nstep 1m Boil"))
      _ = kitchen.apply(:report(name, :start))
      joined.has_cleared_dinner
    })

    expect have_cleared.count(has_cleared => has_cleared) == 1
  })

  expect kitchen.look().plan.dishes.map(dish => dish.steps[0].title).join(" ") == "Boil Boil Boil"
}
