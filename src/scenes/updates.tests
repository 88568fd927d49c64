// Correcting a recipe with `update`.
import server/scenarios { CommandResult, run_command, write_file }
import ./helpers {
  bread_text, close_terminal, dinner, edit_recipe, in_the_evening, on_january_8, open_terminal,
  refusal, saved_plan, screen_of, set_clock, shows, times_of, while_beans_are_too_early,
}

test "editing a recipe's file changes nothing, even when its dish is taken up again"
    with scenarios {
  in_the_evening(() => {
    _ = dinner("add chicken")
    edit_recipe("chicken", "35m Roast", "45m Roast")
    expect shows(open_terminal("chicken"), "Roast              35m  start")
  })
}

test "an update gives a dish its file's steps, in the same place on the board" with scenarios {
  in_the_evening(() => {
    _ = dinner("add chicken")
    before = dinner("add rice")
    expect before.starts_with("Dinner is at 18:45:00")
    expect times_of("Rinse", before).starts_with("18:23:00")

    edit_recipe("chicken", "35m Roast", "45m Roast")
    board = dinner("update chicken")
    expect board.starts_with("Dinner is at 18:55:00, in 55m.\n\nChicken: ")
    expect board.contains("Roast              45m  start 18:05:00")
    expect times_of("Rinse", board).starts_with("18:33:00")
    expect dinner("update chicken") == board and dinner("show") == board
  })
}

test "an update can remove and add steps" with scenarios {
  in_the_evening(() => {
    for dish in ["beans", "chicken"] { _ = dinner("add {dish}") }
    edit_recipe("beans", "step 5m Trim\n", "")
    edit_recipe("beans", "at most 5m\n", "at most 5m\nstep 2m Toss with lemon\n")
    board = dinner("update beans")
    expect board.starts_with("Dinner is at 18:45:00") and not board.contains("Trim")
    expect times_of("Blanch", board).starts_with("18:35:00")
    expect times_of("Fry with garlic", board).starts_with("18:39:00")
    expect times_of("Toss with lemon", board).starts_with("18:43:00")
  })
}

test "an update that makes dinner impossible is accepted, and can be taken back" with scenarios {
  in_the_evening(() => {
    for command in ["add chicken", "at 19:00 to 19:30"] { _ = dinner(command) }
    set_clock("18:30:00")
    edit_recipe("chicken", "35m Roast", "55m Roast")
    board = dinner("update chicken")
    expect board.lines()[1] == "Chicken can no longer be ready by 19:30:00."
    expect board.contains("Set dinner to end at 19:36:00")

    edit_recipe("chicken", "55m Roast", "35m Roast")
    expect dinner("update chicken").lines()[..2] == [
      "Dinner is set for 19:00:00 to 19:30:00.",
      "Dinner is at 19:15:00, in 45m, which is 15m late.",
    ]
  })
}

test "an updated dish keeps its spelling and its terminal, and still leaves with it"
    with scenarios {
  on_january_8("17:00:00", () => {
    _ = dinner("at 19:00")
    rice = open_terminal("rice")
    expect shows(rice, "2m  start 18:38:00  allowed from 17:53:00")
    edit_recipe("rice", "dish Rice", "dish RICE")
    edit_recipe("rice", "5m to 20m", "5m to 1h")
    _ = dinner("update rice")
    expect shows(rice, "2m  start 18:38:00  allowed from 17:13:00")
    expect shows(rice, "Rice (yours)") and not screen_of(rice).contains("RICE")

    close_terminal(rice, :quit)
    expect dinner("show") == "Dinner is set for 19:00:00.\nNothing is planned.\n"
  })
}

test "an update adds no dish, and has add's words for a mistake" with scenarios {
  in_the_evening(() => {
    _ = dinner("add chicken")
    saved = saved_plan()
    expect run_command("update beans") == refusal(1, "Beans isn't in the plan")
    expect run_command("update").exit_code == 2

    edit_recipe("chicken", "35m Roast", "1h 30m Roast")
    for file in ["pie", "chicken"] {
      result = run_command("update {file}")
      expect result.exit_code == 2 and result == run_command("add {file}")
    }

    expect saved_plan() == saved
  })
}

test "an update from a third terminal shows on every screen, while its dish cooks" with scenarios {
  in_the_evening(() => {
    cooks = [open_terminal("chicken"), open_terminal("rice")]
    set_clock("18:00:00")
    _ = dinner("start chicken")
    set_clock("18:02:00")
    edit_recipe("chicken", "35m Roast", "45m Roast")
    _ = dinner("update chicken")
    for cook in cooks {
      expect shows(cook, "Dinner is at 18:55:00") and shows(cook, "(yours)")
      expect shows(cook, "began 18:00:00  ends 18:05:00")
      expect shows(cook, "45m  start 18:05:00  allowed 18:05:00 to 18:35:00")
      expect shows(cook, "2m  start 18:33:00")
    }
  })
}

test "an update doesn't bring back a conflict that an allowance ended" with scenarios {
  while_beans_are_too_early(() => {
    mended = dinner("allow beans 14m")
    expect mended.starts_with("Dinner is at 18:45:00") and dinner("update beans") == mended
  })
}

test "an allowance that's also written into the file counts twice" with scenarios {
  in_the_evening(() => {
    for command in ["add beans", "start beans", "start beans"] { _ = dinner(command) }
    allowed = dinner("allow beans 14m")
    expect times_of("Fry with garlic", allowed).ends_with("allowed 18:04:00 to 18:37:00")
    edit_recipe("beans", "wait 1m to 20m", "wait 1m to 34m")
    updated = dinner("update beans")
    expect times_of("Fry with garlic", updated).ends_with("allowed 18:04:00 to 18:51:00")
  })
}

test "an update says so if it couldn't give the latest step its new length" with scenarios {
  in_the_evening(() => {
    for command in ["add chicken", "start chicken", "start chicken"] { _ = dinner(command) }
    before = dinner("more chicken 1m")
    expect dinner("update chicken") == before

    edit_recipe("chicken", "35m Roast", "45m Roast")
    expect run_command("update chicken") == CommandResult {
      stdout: before,
      stderr: "dinner: Roast has already begun, so it stays at 36m. Only more or done changes that.\n",
    }

    longer = dinner("more chicken 9m")
    expect dinner("update chicken") == longer
  })
}

// ---- Which step of the file is one that has begun ----

test "an update that drops a begun step is refused, and says which" with scenarios {
  while_beans_are_too_early(() => {
    saved = saved_plan()
    edit_recipe("beans", "step 5m Trim\n", "")
    expect run_command("update beans")
      == refusal(1, "Beans: Trim has already begun, so step 1 has to stay as 5m Trim")
    expect saved_plan() == saved
  })
}

// The bread's first Knead begins at 18:00:00, and its first Rise at 18:05:00.
fn while_bread_rises(scene: fn()) {
  in_the_evening(() => {
    write_file("bread", bread_text)
    for command in ["add bread", "start bread"] { _ = dinner(command) }
    set_clock("18:05:00")
    _ = dinner("start bread")
    scene()
  })
}

test "a begun step that shares its title has to keep its length" with scenarios {
  (from, to, message) = each(
    (
      "step 5m Knead\nstep 1h Rise\n",
      "",
      "Knead has already begun, so step 1 has to stay as 5m Knead",
    ),
    ("1h Rise", "1h10m Rise", "Rise has already begun, so step 2 has to stay as 1h Rise"),
  )

  while_bread_rises(() => {
    saved = saved_plan()
    edit_recipe("bread", from, to)
    expect run_command("update bread") == refusal(1, "Bread: {message}")
    expect saved_plan() == saved and dinner("show").starts_with("Dinner is at 20:22:00")
  })
}

test "an update can remove steps to come that have the titles of begun ones" with scenarios {
  while_bread_rises(() => {
    edit_recipe("bread", "step 2m Knead\nstep 45m Rise\n", "")
    expect dinner("update bread").starts_with("Dinner is at 19:35:00")
  })
}

test "only its length tells a begun step from the next one of its title" with scenarios {
  second = each("10m Stir", "10m STIR", "2m Stir")
  in_the_evening(() => {
    write_file("sauce", "dish Sauce\nstep 2m Stir\nstep {second}\nstep 1m Plate")
    for command in ["add sauce", "start sauce"] { _ = dinner(command) }
    write_file("sauce", "dish Sauce\nstep {second}\nstep 1m Plate")
    if second == "2m Stir" {
      expect dinner("update sauce").contains("Sauce: Stir has 2m left. Start Plate in 2m.")
    } else {
      expect run_command("update sauce").exit_code == 1
    }
  })
}

test "a begun step's title can be corrected to one that a later step has" with scenarios {
  in_the_evening(() => {
    write_file("bread", bread_text.replace("5m Knead", "5m Knaed"))
    _ = dinner("add bread")
    misspelled = dinner("start bread")
    write_file("bread", bread_text)
    expect dinner("update bread") == misspelled.replace("Knaed", "Knead")
  })
}

test "a different step of the same length can pass as a new title" with scenarios {
  in_the_evening(() => {
    write_file("eggs", "dish Salad\nstep 5m Boil eggs\nstep 10m Cool")
    for command in ["add eggs", "start salad"] { _ = dinner(command) }
    write_file("eggs", "dish Salad\nstep 5m Make dressing\nstep 10m Boil the eggs")
    board = dinner("update eggs")
    expect board.starts_with("Dinner is at 18:15:00")
    expect board.contains("Make dressing   5m  began 18:00:00")
  })
}

test "a begun step can't get a new title while a step is added or moved" with scenarios {
  (before, after, title) = each(
    (bread_text.replace("5m Knead", "5m Knaed"), bread_text + "step 10m Cool", "Knaed"),
    ("dish Bread\nstep 5m Chop\nstep 5m Fry", "dish Bread\nstep 5m Fry\nstep 5m Chop", "Chop"),
  )

  in_the_evening(() => {
    write_file("bread", before)
    for command in ["add bread", "start bread"] { _ = dinner(command) }
    write_file("bread", after)
    expect run_command("update bread")
      == refusal(1, "Bread: {title} has already begun, so step 1 has to stay as 5m {title}")
  })
}

test "a new title can have the length that its step began with, or has now" with scenarios {
  length = each("35m", "45m", "40m")
  in_the_evening(() => {
    for command in ["add chicken", "start chicken"] { _ = dinner(command) }
    set_clock("18:05:00")
    _ = dinner("start chicken")
    edit_recipe("chicken", "35m Roast", "45m Roast")
    kept = run_command("update chicken")
    expect kept.exit_code == 0 and kept.stderr.contains("it stays at 35m")
    _ = dinner("more chicken 10m")

    edit_recipe("chicken", "45m Roast", "{length} Roast at 200C")
    if length == "40m" {
      expect run_command("update chicken")
        == refusal(1, "Chicken: Roast has already begun, so step 2 has to stay as 35m Roast")
    } else {
      expect dinner("update chicken").contains("at 200C      45m  began 18:05:00  ends 18:50:00")
    }
  })
}
