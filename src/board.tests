import zone { Zone }
import ./explanations { explain, lines_of }
import ./samples { SmallDinner, begun_at, dish_of, fish_text, rice_text, salad_text }

fn board_at(minute: u8, dishes: [Dish]) -> Text {
  Board.new(dishes, none, WallClock { zone: Zone.new_utc(), now: Int(minute) * 60 }).text()
}

test "a new plan has a suggested start and a window for each step" {
  expect board_at(0, [dish_of(fish_text), dish_of(rice_text)]) == """
    Dinner is at 00:30:00, in 30m.

    Fish: Start Bake now.
      Bake  30m  start 00:00:00  allowed from 00:00:00

    Rice: Start Rinse in 8m.
      Rinse    2m  start 00:08:00  allowed from 00:00:00
      Simmer  15m  start 00:10:00  allowed from 00:02:00

    """
}

test "a running step has its timer, and a step that's due has its deadline" {
  dishes = [begun_at(fish_text, [0]), begun_at(rice_text, [8]), dish_of(salad_text)]
  expect board_at(10, dishes) == """
    Dinner is at 00:30:00, in 20m.

    Fish: Bake has 20m left. Then it's done.
      Bake  30m  began 00:00:00  ends 00:30:00

    Rice: Start Simmer now, and by 00:15:00.
      Rinse    2m  began 00:08:00  ended 00:10:00
      Simmer  15m  start 00:10:00  allowed 00:10:00 to 00:15:00

    Salad: Start Toss in 15m.
      Toss  5m  start 00:25:00  allowed 00:10:00 to 00:30:00

    """
}

test "an impossible plan suggests no start" {
  text = board_at(20, [begun_at(fish_text, [0]), dish_of(rice_text)])
  expect text.starts_with("Fish can no longer meet Rice at the table.\n")
  expect text.ends_with("Rice: Next is Rinse.\n  Rinse    2m\n  Simmer  15m\n")
}

test "only a conflict's headline is shown as trouble" {
  clock = WallClock { zone: Zone.new_utc(), now: 20 * 60 }
  overview = Board.new([begun_at(fish_text, [0]), dish_of(rice_text)], none, clock).overview
  expect overview[0] == Line { text: "Fish can no longer meet Rice at the table.", tone: :trouble }
  expect overview[1..].all(line => line.tone is :plain)
}

test "a step that began outside its wait is marked" {
  bread = "dish Bread\nstep 1m Knead\nwait 10m to 20m\nstep 30m Bake"
  expect board_at(30, [begun_at(bread, [0, 4])]).contains("ends 00:34:00 (began 7m too soon)\n")
  expect board_at(30, [begun_at(bread, [0, 25])]).contains("ends 00:55:00 (began 4m too late)\n")
  expect not board_at(30, [begun_at(bread, [0, each(11, 21)])]).contains("(")
}

test "dinner is ready once the last shortest wait is over" {
  expect board_at(21, [begun_at(rice_text, [0, 2])]).starts_with("Dinner is at 00:22:00, in 1m.")
  expect board_at(22, [begun_at(rice_text, [0, 2])]).starts_with("Dinner is ready. Serve it now.")
  expect board_at(0, []) == "Nothing is planned.\n"
}

test "dinner isn't ready before the set start, and after it the board says how late it is" {
  (now, expected) = each(
    (599, "Dinner is at 00:10:00, in 1s."),
    (600, "Dinner is ready. Serve it now."),
    (601, "Dinner is ready. Serve it now.\nIt's 1s late."),
  )

  clock = WallClock { zone: Zone.new_utc(), now: Time(now) }
  board = Board.new([begun_at(salad_text, [0])], Mealtime { start: 600 }, clock)
  expect board.text().starts_with("Dinner is set for 00:10:00.\n{expected}\n\n")
}

test "a step is due at its suggested second, and not before" {
  dishes = [begun_at(fish_text, [0]), dish_of(salad_text)]
  (now, expected) = each((1499, "Start Toss in 1s."), (1500, "Start Toss now, and by 00:30:00."))
  board = Board.new(dishes, none, WallClock { zone: Zone.new_utc(), now: Time(now) })
  expect board.cards[1].advice.text == expected
}

test "dinner isn't ready while a step that takes no time is left" {
  expect board_at(0, [dish_of("dish Bread\nstep 0 Slice")]).starts_with("Dinner is at 00:00:00")
}

test "a broken wait is measured to the second, from the end that the cook reported" {
  var bread = begun_at("dish Bread\nstep 5m Knead\nwait 10m to 20m\nstep 30m Bake", [0])
  bread.finish(60)
  (start, mark) = each((659, "(began 1s too soon)"), (1261, "(began 1s too late)"))
  bread.begin_next(Time(start))
  expect board_at(30, [bread]).contains(mark)
}

test "the board has the schedule's times, or else every conflict" (small: SmallDinner) {
  dishes = small.dishes()
  clock = WallClock { zone: Zone.new_utc(), now: small.now() }
  mealtime = small.each_mealtime()
  board = Board.new(dishes, mealtime, clock)
  match schedule.outlook(dishes, mealtime, clock.now) {
    :possible(timetable) => for d, dish in dishes {
      times = timetable.dishes[d]
      for i in dish.runs.size..dish.steps.size {
        window = times.allowed[i]
        shown = board.cards[d].steps[i].text.words().filter(word => word.has(':')).join(" ")
        expected = [some(times.suggested[i]), window.earliest, window.latest]
        expect shown == expected.filter_map(time => time).map(time => clock.text(time)).join(" ")
      }

      if board.cards[d].advice.tone is :due {
        (_, by) = board.cards[d].advice.text.cut_text(", and by ")
        expect times.suggested[dish.runs.size] == clock.now
        expect (by else "")
          == (times.allowed[dish.runs.size].latest.map(time => "{clock.text(time)}.") else "")
      }
    }
    :impossible(conflicts) => {
      expect board.overview[if mealtime is none { 0 } else { 1 }..].map(line => line.text)
        == conflicts.flat_map(conflict => lines_of(explain(conflict, dishes, mealtime, clock)))
      expect not board.text().contains("Start ") and not board.text().contains("  start ")
    }
  }
}

test "the facts that ring the bell are the ones that the board tells" (small: SmallDinner) {
  clock = WallClock { zone: Zone.new_utc(), now: small.now() }
  board = Board.new(small.dishes(), small.each_mealtime(), clock)
  words = match board.status {
    :nothing_planned => "Nothing is planned."
    :on_its_way => "Dinner is at "
    :ready => "Dinner is ready."
    :impossible => " can no longer "
  }

  expect board.text().contains(words)
  for card in board.cards { expect card.is_due == card.advice.text.contains(" now") }
}

test "while dinner is possible, no delay changes the board without being named on it" (
  small: SmallDinner,
) {
  dishes = small.dishes()
  clock = WallClock { zone: Zone.new_utc(), now: small.now() }
  mealtime = small.each_mealtime()
  outlook = schedule.outlook(dishes, mealtime, clock.now)
  for i, card in Board.new(dishes, mealtime, clock).cards {
    dish = dishes[i]
    expect card.steps.size == dish.steps.size
    if outlook is :impossible(_) or dish.next_step() is none {
      expect card.delay is none
      continue
    }

    var on_time = copy dishes
    on_time[i].hold(none)
    if schedule.outlook(on_time, mealtime, clock.now) != outlook { expect card.delay is not none }

    if dish.held_until is some(until) and until > clock.now {
      title = dish.steps[dish.runs.size].title
      expect card.delay?.text
        == "{title} is delayed until {clock.text(until)}. A delay of 0 ends that."
    } else {
      expect card.delay is none
    }
  }
}
