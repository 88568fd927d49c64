// Where a delay counts from, how long it lasts and how it's shown.
import server/scenarios { becomes_true, run_command, write_file }
import ./helpers {
  dinner, in_the_evening, offered_keys, on_january_8, open_terminal, refusal, screen_of, set_clock,
  shows, times_of, while_beans_are_too_early,
}

test "a delay counts the same before and after another dish's conflict is mended" with scenarios {
  commands = ["delay rice 10m", "allow beans 30m"]
  first = each(0, 1)
  while_beans_are_too_early(() => {
    _ = dinner(commands[first])
    board = dinner(commands[1 - first])
    expect board.starts_with("Dinner is at 18:55:00") and board.contains("2m  start 18:33:00")
  })
}

test "a dish that's itself too early is delayed from its own earliest start" with scenarios {
  while_beans_are_too_early(() => {
    board = dinner("delay beans 25m")
    expect board.starts_with("Beans can no longer start Fry with garlic in time.")
    expect board.contains("its cook is delayed until 18:29:00")
  })
}

test "a delay stays where it is as the time is postponed, by command or by key" with scenarios {
  on_january_8("18:00:00", () => {
    for command in ["add chicken", "add rice", "at 19:00 to 19:30"] { _ = dinner(command) }
    delayed = dinner("delay rice 10m")
    expect delayed.lines()[1] == "Dinner is at 19:10:00, in 1h10m, which is 10m late."
    expect times_of("Rinse", delayed).starts_with("18:48:00")

    postponed = dinner("postpone 15m")
    expect postponed.lines()[..2]
      == ["Dinner is set for 19:15:00 to 19:45:00.", "Dinner is at 19:15:00, in 1h15m."]
    expect times_of("Rinse", postponed).starts_with("18:53:00")

    cooks = [open_terminal("chicken"), open_terminal("rice")]
    for cook in cooks { cook.type_text("p") }
    expect cooks.all(cook => shows(cook, "Dinner is set for 19:25:00 to 19:55:00."))

    free = dinner("at any")
    expect free.starts_with("Dinner is at 19:10:00")
    expect times_of("Rinse", free).starts_with("18:48:00")
    expect run_command("postpone 5m") == refusal(1, "no time is set for dinner")
    expect becomes_true(1s, () => not offered_keys(cooks[0]).has("p"))
  })
}

test "a delay outlasts every update, but holds nothing back while no step is left" with scenarios {
  in_the_evening(() => {
    for command in ["add rice", "start rice"] { _ = dinner(command) }
    delayed = dinner("delay rice 20m")
    expect times_of("Simmer", delayed).starts_with("18:22:00") and dinner("update rice") == delayed

    write_file("rinse", "dish Rice\nstep 2m Rinse\nwait at most 5m")
    expect dinner("update rinse").starts_with("Dinner is at 18:02:00")
    expect dinner("update rice") == delayed

    _ = dinner("update rinse")
    expect offered_keys(open_terminal("rice")) == ["d", "m", "a"]
  })
}

const rinse_is_delayed = "Rinse is delayed until 18:39:00. A delay of 0 ends that."

// Rice is delayed by a minute for a dinner at 19:00:00, which is then set for 17:00:00.
fn with_forgotten_delay(scene: fn()) {
  on_january_8("16:00:00", () => {
    for command in ["add chicken", "add rice", "at 19:00", "delay rice 1m", "at 17:00"] {
      _ = dinner(command)
    }

    scene()
  })
}

test "a delay is shown below its dish's steps, until it's taken back" with scenarios {
  with_forgotten_delay(() => {
    board = dinner("show")
    expect board.lines()[1] == "Dinner is at 19:01:00, in 3h1m, which is 2h1m late."
    expect board.ends_with("allowed from 18:41:00\n  {rinse_is_delayed}\n")
    expect board.count("is delayed") == 1
    cooks = [open_terminal("chicken"), open_terminal("rice")]
    expect cooks.all(cook => shows(cook, rinse_is_delayed))

    on_time = dinner("delay rice 0")
    expect on_time.lines()[1].starts_with("Dinner is at 17:00:00")
    expect not on_time.contains("is delayed")
    expect becomes_true(1s, () => not cooks.any(cook => screen_of(cook).contains("is delayed")))
  })
}

test "a delay is shown until its time comes" with scenarios {
  with_forgotten_delay(() => {
    set_clock("18:38:59")
    expect dinner("show").contains(rinse_is_delayed)
    set_clock("18:39:00")
    expect not dinner("show").contains("is delayed")
  })
}
