import zone { Zone }
import ./samples { begun_at, dish_of, fish_text, rice_text, salad_text }

fn board_at(minute: u8, dishes: [Dish]) -> Text {
  Board.new(dishes, WallClock { zone: Zone.new_utc(), now: Int(minute) * 60 }).text()
}

test "a new plan has a suggested start and a window for each step" {
  expect board_at(0, [dish_of(fish_text), dish_of(rice_text)]) == """
    Dinner is at 00:30:00, in 30m.

    Fish: Start Bake now.
      Bake  30m  start 00:00:00  allowed from 00:00:00

    Rice: Start Rinse in 8m.
      Rinse    2m  start 00:08:00  allowed from 00:00:00
      Simmer  15m  start 00:10:00  allowed from 00:02:00

    """
}

test "a running step has its timer, and a step that's due has its deadline" {
  dishes = [begun_at(fish_text, [0]), begun_at(rice_text, [8]), dish_of(salad_text)]
  expect board_at(10, dishes) == """
    Dinner is at 00:30:00, in 20m.

    Fish: Bake has 20m left. Then it's done.
      Bake  30m  began 00:00:00  ends 00:30:00

    Rice: Start Simmer now, and by 00:15:00.
      Rinse    2m  began 00:08:00  ended 00:10:00
      Simmer  15m  start 00:10:00  allowed 00:10:00 to 00:15:00

    Salad: Start Toss in 15m.
      Toss  5m  start 00:25:00  allowed 00:10:00 to 00:30:00

    """
}

test "an impossible plan suggests no start" {
  text = board_at(20, [begun_at(fish_text, [0]), dish_of(rice_text)])
  expect text.starts_with("Fish can no longer meet Rice at the table.\n")
  expect text.ends_with("Rice: Next is Rinse.\n  Rinse    2m\n  Simmer  15m\n")
}

test "a step that began outside its wait is marked" {
  bread = "dish Bread\nstep 1m Knead\nwait 10m to 20m\nstep 30m Bake"
  expect board_at(30, [begun_at(bread, [0, 4])]).contains("ends 00:34:00 (began 7m too soon)\n")
  expect board_at(30, [begun_at(bread, [0, 25])]).contains("ends 00:55:00 (began 4m too late)\n")
  expect not board_at(30, [begun_at(bread, [0, each(11, 21)])]).contains("(")
}

test "dinner is ready once the last shortest wait is over" {
  expect board_at(21, [begun_at(rice_text, [0, 2])]).starts_with("Dinner is at 00:22:00, in 1m.")
  expect board_at(22, [begun_at(rice_text, [0, 2])]).starts_with("Dinner is ready. Serve it now.")
  expect board_at(0, []) == "Nothing is planned.\n"
}
