// Dishes for the tests of several modules.
import ./dish { Dish }
import ./mealtime { Mealtime }
import ./recipe { Recipe, Step, Wait }
import ./times { Span, Time }

pub const rice_text =
  "dish Rice\nstep 2m Rinse\nwait at most 10m\nstep 15m Simmer\nwait 5m to 20m\n"

pub const fish_text = "dish Fish\nstep 30m Bake\nwait at most 5m\n"
pub const salad_text = "dish Salad\nstep 5m Toss\n"

pub fn dish_of(text: Str) -> Dish { Dish.new(recipe.parse(text)) }

// Returns the dish with its first steps begun at these minutes.
pub fn begun_at(text: Str, minutes: [u8]) -> Dish {
  var begun = dish_of(text)
  for minute in minutes { begun.begin_next(Int(minute) * 60) }
  begun
}

// Generated dinners, whose numbers are so small that their times often tie or just miss.
pub type Small = Int where 0 <= it <= 4
pub data SmallStep { takes: Small, shortest: Small, slack: Small? }
pub data SmallDish { first: SmallStep, more: [SmallStep?; 2], starts: [Small?; 3], held: Small? }
pub type Medium = Int where 0 <= it <= 16
pub data SmallDinner { small: [SmallDish?; 3], ticks: Small, start: Medium, leeway: Small }

// Units of 40 seconds put some waits on each side of the margin.
const unit = 40

fn SmallStep.step(self, title: Str) -> Step {
  longest = @slack.map(slack => Span((@shortest + slack) * unit))
  Step { title, takes: @takes * unit, wait: Wait { shortest: @shortest * unit, longest } }
}

fn SmallDish.dish(self, name: Str) -> Dish {
  small = [@first] + @more.filter_map(step => step)
  steps = List.filled_by(small.size, i => small[i].step("{name}/{i}"))

  var dish = Dish.new(Recipe { name, steps })
  for start in @starts.filter_map(start => start).first_items(steps.size) {
    dish.begin_next(start * unit)
  }

  // An update can remove the step that was delayed.
  if @held is some(until) {
    dish.update(steps + [Step { title: "Garnish", takes: 0 }])
    dish.hold(until * 2 * unit)
    dish.update(steps)
  }

  dish
}

pub fn SmallDinner.dishes(self) -> List<Dish> {
  present = @small.filter_map(dish => dish)
  List.filled_by(present.size, i => present[i].dish("Dish{i}"))
}

pub fn SmallDinner.now(self) -> Time { @ticks * 2 * unit }

// Has the test run with no time set, with a start, and with an end as well.
pub fn SmallDinner.each_mealtime(self) -> Mealtime? {
  start = Time(@start * unit)
  end = Time(start + (1 + @leeway) * unit)
  each(none, some(Mealtime { start }), some(Mealtime { start, end }))
}

// Unicode's category Zs.
const spaces = " \u{a0}\u{1680}\u{2000}\u{2001}\u{2002}\u{2003}\u{2004}\u{2005}\u{2006}\u{2007}\u{2008}\u{2009}\u{200a}\u{202f}\u{205f}\u{3000}"

// Returns the text with each of its spaces replaced by one of any kind, as the choices say in turn.
pub fn respaced(text: Str, choices: [u8; 5]) -> Text {
  kinds = spaces.char_list()
  var changed = "", count = 0
  for char in text.chars {
    if char != ' ' {
      changed.push_char(char)
      continue
    }

    changed.push_char(kinds[choices[count % choices.size] % kinds.size])
    count += 1
  }

  changed
}
