// Dishes for the tests of several modules.
import ./dish { Dish }
import ./recipe

pub const rice_text =
  "dish Rice\nstep 2m Rinse\nwait at most 10m\nstep 15m Simmer\nwait 5m to 20m\n"

pub const fish_text = "dish Fish\nstep 30m Bake\nwait at most 5m\n"
pub const salad_text = "dish Salad\nstep 5m Toss\n"

pub fn dish_of(text: Str) -> Dish { Dish.new(recipe.parse(text)) }

// Returns the dish with its first steps begun at these minutes.
pub fn begun_at(text: Str, minutes: [u8]) -> Dish {
  var begun = dish_of(text)
  for minute in minutes { begun.begin_next(Int(minute) * 60) }
  begun
}
