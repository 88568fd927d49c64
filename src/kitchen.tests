import system { FakeDisk }
import ./recipe
import ./samples { fish_text, rice_text }

with Fs, Disk, FileInfo, FileControl = FakeDisk.new()

fn shared_kitchen() -> Kitchen { Kitchen { folder: "kitchen" } }

fn Kitchen.names(self) -> Text { @look().plan.dishes.map(dish => dish.name).join(" ") }

test "any plan reads back as it was saved" (saved: Plan) {
  kitchen = shared_kitchen()
  io.make_folders(kitchen.folder)
  kitchen.save(saved)
  expect kitchen.load() == saved
}

test "a dish that has begun outlasts its terminal, and one that hasn't leaves with it" {
  kitchen = shared_kitchen()
  fish = kitchen.join(recipe.parse(fish_text))
  rice = kitchen.join(recipe.parse(rice_text))
  _ = kitchen.apply(:report("fish", :start))
  expect kitchen.look().attended == Set.of(["Fish", "Rice"])

  _ = take fish
  expect kitchen.names() == "Fish Rice"
  _ = take rice
  expect kitchen.names() == "Fish" and kitchen.look().attended.is_empty()
}

test "a dish that was added without a terminal stays, even after one has visited it" {
  kitchen = shared_kitchen()
  _ = kitchen.apply(:add(recipe.parse(rice_text)))
  _ = kitchen.join(recipe.parse(rice_text))
  expect kitchen.names() == "Rice"
}

test "a dish has one terminal at a time" {
  kitchen = shared_kitchen()
  _seat = kitchen.join(recipe.parse("dish Mac/cheese\nstep 1m Stir"))
  expect kitchen.join(recipe.parse("dish MAC/CHEESE\nstep 2m Stir")) fails SeatTaken { .. }
}

test "a new terminal takes up a cooking dish as it stands, and replaces an abandoned one" {
  kitchen = shared_kitchen()
  _ = kitchen.join(recipe.parse(fish_text))
  fried = kitchen.join(recipe.parse("dish Fish\nstep 5m Fry"))
  cooking = kitchen.apply(:report("fish", :start)).plan
  expect cooking.dishes[0].steps[0].title == "Fry"

  _ = take fried
  _seat = kitchen.join(recipe.parse(fish_text))
  expect kitchen.look().plan == cooking
}
