import zone { Zone }
import ./board { Board }
import ./wall_clock { WallClock }
import ./samples { SmallDinner, begun_at, dish_of, fish_text, rice_text }

fn warning_at(dishes: [Dish], index: Size, now: Time, mealtime: Mealtime? = none) -> Warning? {
  before_start(dishes, index, mealtime, WallClock { zone: Zone.new_utc(), now })
}

test "cutting a step or a wait short gets a warning" {
  bread = begun_at("dish Bread\nstep 1m Knead\nwait at least 10m\nstep 30m Bake", [0])
  expect warning_at([bread], 0, 15)?.text
    == "Knead still has 45s left. It should wait 10m more after Knead."
  expect warning_at([bread], 0, 60)?.text == "It should wait 10m more after Knead."
  expect warning_at([bread], 0, 660) is none
}

test "an early start gets a warning only if the dish couldn't wait for the others" {
  dishes = [dish_of(fish_text), begun_at("dish Stew\nstep 40m Stew", [0])]
  expect warning_at(dishes, 0, 299)?.text
    == "Fish would be ready too early to meet the other dishes."
  expect warning_at(dishes, 0, 300) is none
}

test "a start gets a warning if the dish couldn't wait for the set start, and none for the end" {
  dishes = [dish_of(fish_text)]
  set = Mealtime { start: 3600, end: 3660 }
  expect warning_at(dishes, 0, 1499, set)?.text
    == "Fish would be ready too early for dinner at 01:00:00."
  expect warning_at(dishes, 0, each(1500, 3000), set) is none
}

test "a cook who is late isn't held up by a question" {
  expect warning_at([begun_at(rice_text, [0]), begun_at(fish_text, [0])], 0, 3000) is none
}

test "in a conflict, the dish that's too early gets a warning, and the slow one doesn't" {
  dishes = [begun_at(rice_text, [0]), dish_of("dish Stew\nstep 2h Stew")]
  expect warning_at(dishes, 0, 120)?.text
    == "Rice would be ready too early to meet the other dishes."
  expect warning_at(dishes, 1, 120) is none
}

test "another dish's conflict doesn't hide the harm of an early start" {
  dishes = [dish_of(fish_text), begun_at(rice_text, [0]), dish_of("dish Stew\nstep 2h Stew")]
  expect warning_at(dishes, 0, 0)?.text == "Fish would be ready too early to meet the other dishes."
}

const beans_text = "dish Beans\nstep 3m Blanch\nwait 1m to 20m\nstep 4m Fry\nwait at most 5m"

test "a start that makes a conflict worse gets a warning" {
  // The beans can be served until minute 32, or if they're fried now, until minute 13.
  dishes = [begun_at(beans_text, [0]), begun_at("dish Stew\nstep 40m Stew", [0])]
  expect warning_at(dishes, 0, 240)?.text
    == "Beans would be ready too early to meet the other dishes."
}

test "a step that's still running doesn't hide the other harms of a start" {
  dishes = [begun_at(beans_text, [0]), begun_at(fish_text, [0])]
  expect warning_at(dishes, 0, 170)?.text
    == "Blanch still has 10s left. It should wait 1m more after Blanch. "
      + "Beans would be ready too early to meet the other dishes."
}

test "the question names just the harms that the board would show afterwards" (small: SmallDinner) {
  dishes = small.dishes()
  clock = WallClock { zone: Zone.new_utc(), now: small.now() }
  mealtime = small.each_mealtime()
  for index, dish in dishes {
    if dish.next_step() is none { continue }
    var started = copy dishes
    started[index].begin_next(clock.now)
    board = Board.new(started, mealtime, clock)
    is_cut_short = Board.new(dishes, mealtime, clock).cards[index].advice.text.contains(" left.")
    is_too_soon = board.cards[index].steps[dish.runs.size].text.contains("too soon")
    is_apart = board.text().contains("{dish.name} can no longer meet")
    is_early = board.text().contains("{dish.name} can no longer wait")

    warning = before_start(dishes, index, mealtime, clock)
    expect (warning is not none) == (is_cut_short or is_too_soon or is_apart or is_early)
    if warning?.text is some(text) {
      expect text.contains("still has") == is_cut_short
      expect text.contains("should wait") == is_too_soon
      expect text.contains("too early to meet") == is_apart
      expect text.contains("too early for dinner") == is_early
    }
  }
}
