// These tests run the real main on a simulated machine.
import server/scenarios {
  becomes_true, check_all_or_nothing, check_concurrent, consistently, read_file, run_command,
  start_command, write_file,
}
import ./scenes/helpers {
  bells, close_terminal, dinner, edit_recipe, in_kitchen, in_the_evening, offered_keys,
  on_january_8, open_terminal, plan_file, refusal, remedy_of, save_dishes, save_plan, saved_plan,
  screen_of, set_clock, shows, times_of, wait_until, while_beans_are_too_early, while_fish_bakes,
  with_soup_left_out, with_soup_made_early,
}
import ./samples { fish_text, respaced }

test "a dinner goes from its recipes to the table, through a delay and a conflict" with scenarios {
  in_kitchen(() => {
    expect dinner("show") == "Nothing is planned.\n"
    _ = dinner("add fish")
    expect dinner("add rice").contains("Rice: Start Rinse in 8m.")
    expect dinner("start fish").contains("Fish: Bake has 30m left.")
    expect dinner("more fish 4m").contains("Rice: Start Rinse in 12m.")
    expect dinner("delay rice 6m").starts_with("Fish can no longer meet Rice at the table.")
    expect dinner("allow fish 1m").contains("Rice: Start Rinse in 18m.")

    scenarios.wait(18m)
    expect dinner("show").contains("Rice: Start Rinse now")
    _ = dinner("start rice")
    expect dinner("done rice").contains("Rice: Start Simmer, covered now")
    _ = dinner("start rice")
    expect run_command("serve") == refusal(1, "Fish isn't ready, so finish it or drop it first")

    scenarios.wait(20m)
    expect dinner("show").starts_with("Dinner is ready.")
    expect dinner("serve") == "Nothing is planned.\n"
  })
}

test "each kitchen has its own plan" with scenarios {
  in_kitchen(() => {
    _ = dinner("--kitchen next-door add fish")
    expect dinner("show") == "Nothing is planned.\n"
    expect dinner("-k next-door drop FISH") == "Nothing is planned.\n"
  })
}

test "the plan is kept under XDG_STATE_HOME, if that's set" with scenarios {
  settings: List<Text> = ["HOME=home", "XDG_STATE_HOME=state"]
  files = [("fish", fish_text.bytes)]
  scenarios.run(main, autostart: false, settings: settings, files: files, () => {
    _ = dinner("add fish")
    expect read_file("state/dinner/plan.json") is not none and read_file(plan_file) is none
  })
}

test "a mistake is explained, and changes nothing" with scenarios {
  in_kitchen(() => {
    _ = dinner("add fish")
    saved = saved_plan()
    write_file("soup", "dish Soup\nstir")
    expect run_command("add fish") == refusal(1, "Fish is already in the plan")
    expect run_command("start soup") == refusal(1, "soup isn't in the plan")
    expect run_command("done fish") == refusal(1, "Fish: no step is running")
    expect run_command("add soup") == refusal(2, "soup:2: a line begins with dish, step, wait or #")
    expect run_command("add pie") == refusal(2, "\"pie\": no such file or folder")
    expect run_command("delay fish 5") == refusal(2, "expected {times.span_help}")
    expect saved_plan() == saved
  })
}

test "a damaged plan is never overwritten" with scenarios {
  in_kitchen(() => {
    _ = dinner("add fish")
    saved = saved_plan()
    damaged = each(saved[..20], saved.replace("1800", "-1"), saved.replace("Bake", "\\u001b"))
    save_plan(damaged)
    result = run_command(each("show", "add rice"))
    expect result.exit_code == 3 and result.stderr.contains("plan.json can't be read")
    expect saved_plan() == damaged
  })
}

table Sample | arguments: Str {
  show       | "show"
  add        | "add salad"
  update     | "update pilaf"
  start      | "start rice"
  done       | "done fish"
  more       | "more fish 2m"
  delay      | "delay rice 1m"
  allow      | "allow fish 1m"
  drop       | "drop rice"
  serve      | "serve"
  at         | "at 19:00 to 19:30"
  at_any     | "at any"
  postpone   | "postpone 5m"
}

test "two commands at once act as if one ran after the other" (first: Sample, second: Sample)
    with scenarios {
  // A command gives way on purpose if the other is paused for longer than it waits for the lock.
  while_fish_bakes(() => check_concurrent(first.arguments, second.arguments, busy: [
    "holding the plan",
  ]))
}

test "whatever fails, a report is saved whole or not at all" with scenarios {
  while_fish_bakes(
    () => check_all_or_nothing(each("add salad", "update pilaf", "more fish 2m", "drop rice"))
  )
}

test "nobody can change the plan while another cook is still reading it" with scenarios {
  while_fish_bakes(() => {
    scenarios.set_disk_fault(:stalled(plan_file))
    _ = start_command(each("show", "cook salad", "start rice"), has_terminal: true)
    scenarios.wait(1s)
    late = start_command("drop fish")
    expect late.wait_for_exit(6s) == 3 and late.stderr().contains("holding the plan")
    scenarios.set_disk_fault(:ok)
  })
}

test "the advised allowance catches up with a dish that hasn't begun" with scenarios {
  in_the_evening(() => {
    for command in ["add chicken", "add beans", "start beans"] { _ = dinner(command) }
    grows = "This grows until Chicken begins Season the thighs."
    expect remedy_of(dinner("start beans")) == [
      "Beans would have to be allowed 13m more after Blanch.",
      "Allow 14m, to leave time to spare.",
      grows,
    ]

    set_clock("18:00:03")
    expect remedy_of(dinner("show")) == [
      "Beans would have to be allowed 13m3s more after Blanch.",
      "Allow 15m, to leave time to spare.",
      grows,
    ]

    set_clock("18:01:00")
    expect dinner("allow beans 14m").starts_with("Dinner is at 18:46:00")
  })
}

test "the advised allowance doesn't grow once the slower dish has begun" with scenarios {
  in_the_evening(() => {
    for command in ["add chicken", "add beans", "start chicken", "start beans", "start beans"] {
      _ = dinner(command)
    }

    set_clock("18:00:03")
    expect remedy_of(dinner("show")) == [
      "Beans would have to be allowed 13m more after Blanch.",
      "Allow 14m, to leave time to spare.",
    ]
  })
}

test "an overdue dish is advised enough to meet the others too" with scenarios {
  in_the_evening(() => {
    for command in ["add chicken", "add rice", "start rice"] { _ = dinner(command) }
    set_clock("18:40:00")
    expect remedy_of(dinner("show")) == [
      "Rice would have to be allowed 8m more after Rinse.",
      "Allow 19m, to leave time to spare.",
    ]

    set_clock("18:40:30")
    expect dinner("allow rice 19m").starts_with("Dinner is at 19:25:30")
  })
}

test "a delay counts the same before and after another dish's conflict is mended" with scenarios {
  commands = ["delay rice 10m", "allow beans 30m"]
  first = each(0, 1)
  while_beans_are_too_early(() => {
    _ = dinner(commands[first])
    board = dinner(commands[1 - first])
    expect board.starts_with("Dinner is at 18:55:00") and board.contains("2m  start 18:33:00")
  })
}

test "a dish that's itself too early is delayed from its own earliest start" with scenarios {
  while_beans_are_too_early(() => {
    board = dinner("delay beans 25m")
    expect board.starts_with("Beans can no longer start Fry with garlic in time.")
    expect board.contains("its cook is delayed until 18:29:00")
  })
}

const cleared = "The last dinner was cleared"

test "cook clears a dinner that has been over for three hours, and not before" with scenarios {
  with_soup_left_out(first => {
    close_terminal(first, :quit)
    is_over = each(false, true)
    set_clock(if is_over { "21:20:00" } else { "21:19:59" })
    soup = open_terminal("soup")
    expect shows(soup, if is_over { "Start Simmer now." } else { "Dinner is ready" })
    expect consistently(2s, () => screen_of(soup).contains(cleared) == is_over)
  })
}

test "no other command clears an old dinner, and nor does one that's refused" with scenarios {
  with_soup_left_out(_ => {
    write_file("pie", "dish Pie\nbake")
    set_clock("21:20:00")
    saved = saved_plan()
    expect dinner("show").contains("Soup: Done.")
    for command in ["add pie", "cook rice", "start soup", "drop rice"] {
      expect run_command(command).exit_code != 0
    }

    // It's still open.
    expect start_command("cook soup", has_terminal: true).wait_for_exit(1s) == 1
    expect saved_plan() == saved
    expect dinner("more soup 1m").contains("Soup: Simmer has 1m left.")
  })
}

test "clearing an old dinner closes its terminal, even if the new dish has its name"
    with scenarios {
  with_soup_left_out(soup => {
    set_clock("21:20:00")
    expect dinner(each("add rice", "add soup")).starts_with(cleared)
    expect soup.wait_for_exit(1s) == 0 and soup.stdout().contains("has been served or dropped.")
  })
}

test "whatever fails, an old dinner is cleared only along with the new dish" with scenarios {
  with_soup_left_out(soup => {
    close_terminal(soup, :quit)
    set_clock("21:20:00")
    check_all_or_nothing("add rice")
  })
}

fn dishes_on(board: Str) -> Text {
  ["Trifle", "Chicken", "Rice", "Beans"].filter(name => board.contains("\n{name}: ")).join(" ")
}

table Evening | rice_starts: Int | beans_at: Str | left: Str {
  nearly_over | 2                | "21:59:59"    | "Chicken Rice Beans"
  over        | 2                | "22:00:00"    | "Beans"
  half_cooked | 1                | "18:00:00"    | "Chicken Rice Beans"
}

test "add clears a dinner only once it's over for every dish" with scenarios {
  evening = each(Evening.all)
  in_the_evening(() => {
    for command in ["add chicken", "add rice"] { expect not dinner(command).contains(cleared) }
    set_clock("18:05:00")
    for _ in 0..2 { _ = dinner("start chicken") }
    set_clock("18:25:00")
    for _ in 0..evening.rice_starts { _ = dinner("start rice") }

    set_clock(evening.beans_at)
    board = dinner("add beans")
    expect dishes_on(board) == evening.left and dishes_on(dinner("show")) == evening.left
    expect board.contains(cleared) == (evening is :over)
  })
}

test "a dish that was made the day before is kept while its wait lasts" with scenarios {
  in_the_evening(() => {
    write_file("trifle", "dish Trifle\nstep 10m Layer\nwait 4h to 24h")
    set_clock("17:50:00")
    for command in ["add trifle", "start trifle"] { _ = dinner(command) }
    set_clock("17:00:00")
    board = dinner("add chicken")
    expect board.starts_with("Dinner is at 17:45:00") and dishes_on(board) == "Trifle Chicken"
  })
}

test "each time that's accepted replaces both set times, and begins the board" with scenarios {
  (typed, shown) = each(
    ("18:00", "18:00:00"),
    ("17:30 to 18:30", "17:30:00 to 18:30:00"),
    ("23:30 to 2027-01-09 00:30", "23:30:00 to 2027-01-09 00:30:00"),
    ("2027-01-09 13:00 to 14:00", "2027-01-09 13:00:00 to 2027-01-09 14:00:00"),
    ("'2028-01-08 18:00'", "2028-01-08 18:00:00"),
  )

  on_january_8("18:00:00", () => {
    _ = dinner("at 20:00 to 21:00")
    board = "Dinner is set for {shown}.\nNothing is planned.\n"
    expect dinner("at {typed}") == board and dinner("show") == board
    expect dinner("at any") == "Nothing is planned.\n"
  })
}

test "a time that's refused changes nothing, and doesn't clear an old dinner" with scenarios {
  on_january_8("10:00:00", () => {
    for command in ["add salad", "start salad", "at 11:00"] { _ = dinner(command) }
    set_clock("18:00:00")
    saved = saved_plan()
    for typed in ["", "7pm", "19", "24:00", "19:00 to 19:00", "23:30 to 00:30", "7:00 to 6:00"] {
      expect run_command("at {typed}").exit_code == 2
    }

    berlin = "TZ=CET-1CEST,M3.5.0,M10.5.0/3"
    expect run_command("{berlin} at 2027-03-28 02:30") == refusal(2, "the clock skips that time")
    expect run_command("{berlin} at 2027-10-31 02:30")
      == refusal(2, "the clock shows that time twice")

    for typed in ["7:00", "17:59:59", "17:00 to 17:59:59", "1969-12-31 19:00"] {
      expect run_command("at {typed}") == refusal(1, "that time has passed")
    }

    too_far = refusal(1, messages.for_problem(:time_out_of_range))
    for typed in ["2028-01-09 19:00", "19:00 to 2028-01-08 18:00:01", "9999-12-31 23:59"] {
      expect run_command("at {typed}") == too_far
    }

    expect run_command("at 1969-12-31 19:00 to 2027-01-08 19:00") == too_far
    for typed in ["365d7h1s", "200y"] { expect run_command("postpone {typed}") == too_far }
    for typed in ["", "5", "-5m"] { expect run_command("postpone {typed}").exit_code == 2 }
    expect saved_plan() == saved
    expect dinner("postpone 365d7h").starts_with("Dinner is set for 2028-01-08 18:00:00.")
  })
}

test "the set times outlast every dish, until dinner is served" with scenarios {
  in_the_evening(() => {
    expect run_command("postpone 5m") == refusal(1, "no time is set for dinner")
    for command in ["at 19:00 to 19:30", "add rice", "postpone 15m"] { _ = dinner(command) }
    expect dinner("drop rice") == "Dinner is set for 19:15:00 to 19:45:00.\nNothing is planned.\n"
    for command in ["add salad", "start salad", "done salad"] { _ = dinner(command) }
    expect dinner("serve") == "Nothing is planned.\n"
  })
}

test "whatever fails, the time is saved whole or not at all" with scenarios {
  while_fish_bakes(() => {
    _ = dinner("at 10:00 to 10:30")
    check_all_or_nothing(each("at 11:00 to 11:30", "at any", "postpone 5m"))
  })
}

test "a plan that was saved before times could be set has none" with scenarios {
  in_the_evening(() => {
    step = `{"title":"Toss","takes":300,"wait":{"shortest":0}}`
    save_dishes([("Salad", `"steps":[` + step + `],"runs":[],"is_from_terminal":false`)])
    expect dinner("show").starts_with("Dinner is at 18:05:00, in 5m.\n")
  })
}

test "a saved end that isn't after its start is damage" with scenarios {
  in_the_evening(() => {
    end = each(60, 61)
    save_plan(`{"mealtime":{"start":60,"end":` + "{end}}}")
    expect run_command("show").exit_code == if end == 60 { 3 } else { 0 }
  })
}

test "a dish that was made early is kept until three hours after the set time" with scenarios {
  with_soup_made_early(() => {
    beans_at = each("15:00:00", "21:59:59", "22:00:00")
    set_clock(beans_at)
    board = dinner("add beans")
    is_over = beans_at == "22:00:00"
    expect board.starts_with(if is_over { cleared } else { "Dinner is set for 19:00:00.\n" })
    expect board.contains("\nBeans: ")
    expect board.contains("\nSoup: ") != is_over and board.contains("is set for") != is_over
  })
}

test "a new time clears a dinner that's over, and closes its terminal" with scenarios {
  with_soup_made_early(() => {
    soup = open_terminal("soup")
    set_clock("09:00:00")
    expect dinner("at 19:00")
      == "{messages.dinner_was_cleared}\nDinner is set for 19:00:00.\nNothing is planned.\n"
    expect soup.wait_for_exit(1s) == 0 and soup.stdout().contains("has been served or dropped.")
    expect dinner("add chicken").lines()[1].starts_with("Dinner is at 19:00:00, in ")
  })
}

test "postponing or removing the time clears nothing" with scenarios {
  with_soup_made_early(() => {
    set_clock("09:00:00")
    board = dinner(each("postpone 1m", "at any"))
    expect board.contains("Soup: Done.") and not board.contains(cleared)
  })
}

test "a dish that can't wait for the set start is advised enough to" with scenarios {
  in_the_evening(() => {
    for command in ["add chicken", "add beans", "at 19:00", "start beans"] { _ = dinner(command) }
    expect dinner("start beans").cut_text("\n\n").0 == """
      Dinner is set for 19:00:00.
      Beans can no longer wait for dinner.
        Beans has to be served by 18:32:00:
          Blanch ends at 18:03:00, then it waits at most 20m
          Fry with garlic takes 4m, then it waits at most 5m
        But dinner isn't before 19:00:00.
        Beans would have to be allowed 28m more after Blanch.
        Allow 29m, to leave time to spare.
      """

    if each(false, true) {
      set_clock("18:00:30")
      expect dinner("allow beans 29m").lines()[1] == "Dinner is at 19:00:00, in 59m30s."
      return
    }

    set_clock("18:14:59")
    expect dinner("show").lines()[1] == "Beans can no longer wait for dinner."
    set_clock("18:15:00")
    expect dinner("show").lines()[1] == "Beans can no longer meet Chicken at the table."
    set_clock("18:20:00")
    expect remedy_of(dinner("show"))[..2] == [
      "Beans would have to be allowed 33m more after Blanch.",
      "Allow 34m, to leave time to spare.",
    ]
  })
}

test "the set times move every suggested start, and bound the allowed ones" with scenarios {
  on_january_8("17:00:00", () => {
    expect dinner("at 19:00") == "Dinner is set for 19:00:00.\nNothing is planned.\n"
    for dish in ["chicken", "rice"] { _ = dinner("add {dish}") }
    open = dinner("add beans")
    expect open.lines()[1] == "Dinner is at 19:00:00, in 2h."
    expect times_of("Season the thighs", open) == "18:15:00  allowed from 17:35:00"
    expect times_of("Rinse", open) == "18:38:00  allowed from 17:53:00"
    expect times_of("Trim", open) == "18:47:00  allowed from 17:00:00"

    closed = dinner("at 19:00 to 19:30")
    expect closed.starts_with("Dinner is set for 19:00:00 to 19:30:00.\n")
    expect times_of("Season the thighs", closed) == "18:15:00  allowed 17:35:00 to 18:45:00"
    expect times_of("Rinse", closed) == "18:38:00  allowed 17:53:00 to 19:08:00"
    expect times_of("Trim", closed) == "18:47:00  allowed 17:00:00 to 19:17:00"
    expect dinner("at any").starts_with("Dinner is at 17:45:00, in 45m.\n")
  })
}

test "running past the start is only late, and running past the end rings the bell" with scenarios {
  on_january_8("18:25:00", () => {
    _ = dinner("add chicken")
    late = dinner("at 19:00")
    expect late.lines()[1] == "Dinner is at 19:10:00, in 45m, which is 10m late."
    expect late.contains("Chicken: Start Season the thighs now.")
    expect dinner("at 19:00 to 19:30").contains("Start Season the thighs now, and by 18:45:00.")

    set_clock("18:44:59")
    chicken = open_terminal("chicken")
    wait_until("18:45:00.900")
    expect bells(chicken) == 0 and screen_of(chicken).contains("Dinner is at 19:30:00")
    expect shows(chicken, "Chicken can no longer be ready by 19:30:00.")
    expect consistently(2s, () => bells(chicken) == 1)
  })
}

test "dishes that can't be ready by the set end are advised a later one" with scenarios {
  on_january_8("18:00:00", () => {
    for dish in ["chicken", "rice", "beans"] { _ = dinner("add {dish}") }
    _ = dinner("at 19:00 to 19:30")
    set_clock("19:10:20")
    expect dinner("show").cut_text("\n\n").0 == """
      Dinner is set for 19:00:00 to 19:30:00.
      Chicken and Rice can no longer be ready by 19:30:00.
        Chicken can't be served before 19:55:20:
          it's already 19:10:20
          Season the thighs takes 5m
          Roast takes 35m, then it waits at least 5m
        Set dinner to end at 19:57:00, to leave time to spare.
        This grows until Chicken begins Season the thighs.
      """

    set_clock("19:11:20")
    expect dinner("at 19:00 to 19:57").lines()[1].starts_with("Dinner is at 19:56:20,")
  })
}

test "a delay stays where it is as the time is postponed, by command or by key" with scenarios {
  on_january_8("18:00:00", () => {
    for command in ["add chicken", "add rice", "at 19:00 to 19:30"] { _ = dinner(command) }
    delayed = dinner("delay rice 10m")
    expect delayed.lines()[1] == "Dinner is at 19:10:00, in 1h10m, which is 10m late."
    expect times_of("Rinse", delayed).starts_with("18:48:00")

    postponed = dinner("postpone 15m")
    expect postponed.lines()[..2]
      == ["Dinner is set for 19:15:00 to 19:45:00.", "Dinner is at 19:15:00, in 1h15m."]
    expect times_of("Rinse", postponed).starts_with("18:53:00")

    cooks = [open_terminal("chicken"), open_terminal("rice")]
    for cook in cooks { cook.type_text("p") }
    expect cooks.all(cook => shows(cook, "Dinner is set for 19:25:00 to 19:55:00."))

    free = dinner("at any")
    expect free.starts_with("Dinner is at 19:10:00")
    expect times_of("Rinse", free).starts_with("18:48:00")
    expect run_command("postpone 5m") == refusal(1, "no time is set for dinner")
    expect becomes_true(1s, () => not offered_keys(cooks[0]).has("p"))
  })
}

// Saves a plan whose soup began at 18:00:00 on 2027-01-08, and may stand for 30m.
fn save_simmering_soup(more_fields: Str) {
  simmer = `{"title":"Simmer","takes":300,"wait":{"shortest":0,"longest":1800}}`
  run = `{"start":1799431200,"end":1799431500` + more_fields + "}"
  save_dishes([("Soup", `"steps":[` + simmer + `],"runs":[` + run + "]")])
}

test "a saved step need not have an allowance, but one that's over its wait's limit is damage"
    with scenarios {
  (field, exit_code) = each(("", 0), (`,"allowance":1800`, 0), (`,"allowance":1801`, 3))
  on_january_8("18:00:00", () => {
    save_simmering_soup(field)
    expect run_command("allow soup 1m").exit_code == exit_code
  })
}

test "an update keeps an allowance that an old plan has only in its wait" with scenarios {
  on_january_8("18:00:00", () => {
    save_simmering_soup("")
    _ = dinner("at 19:00")
    write_file("soup", "dish Soup\nstep 5m Simmer\nwait at most 20m")
    expect dinner("update soup").contains("then it waits at most 30m")
    edit_recipe("soup", "20m", "15m")
    expect dinner("update soup").contains("then it waits at most 25m")
  })
}

test "an update neither clears an old dinner nor closes its terminal" with scenarios {
  with_soup_left_out(soup => {
    set_clock("21:20:00")
    expect run_command("update rice") == refusal(1, "Rice isn't in the plan")
    edit_recipe("soup", "Simmer", "Simmer\nstep 5m Reheat")
    board = dinner("update soup")
    expect board.starts_with("Dinner is at 21:25:00") and board.contains("began 18:00:00")
    expect shows(soup, "Soup (yours): Start Reheat now.")
  })
}

test "a delay outlasts every update, but holds nothing back while no step is left" with scenarios {
  in_the_evening(() => {
    for command in ["add rice", "start rice"] { _ = dinner(command) }
    delayed = dinner("delay rice 20m")
    expect times_of("Simmer", delayed).starts_with("18:22:00") and dinner("update rice") == delayed

    write_file("rinse", "dish Rice\nstep 2m Rinse\nwait at most 5m")
    expect dinner("update rinse").starts_with("Dinner is at 18:02:00")
    expect dinner("update rice") == delayed

    _ = dinner("update rinse")
    expect offered_keys(open_terminal("rice")) == ["d", "m", "a"]
  })
}

test "a split length is refused, whatever kind of space splits it" with scenarios {
  line = each("step 1h 30~min Roast", "step 1h 30m~Roast", "step 20m to~25m Roast")
  in_kitchen(() => {
    write_file("lamb", "dish Lamb\n" + line.replace("~", " "))
    plain = run_command("add lamb")
    for space in ["\u{a0}", "\u{202f}", "\u{2009}"] {
      write_file("lamb", "dish Lamb\n" + line.replace("~", space))
      expect plain.exit_code == 2 and run_command("add lamb") == plain
    }

    write_file("lamb", "dish Lamb\nstep 35m\u{a0}Roast")
    expect dinner("add lamb").contains("  Roast  35m  start")
  })
}

test "a name with a no-break space is the name with a plain one" with scenarios {
  in_kitchen(() => {
    write_file("copied", "dish Green\u{a0}beans\nstep 5m Trim")
    write_file("typed", "dish Green beans\nstep 6m Trim")
    _ = dinner("add copied")
    expect run_command("add typed") == refusal(1, "Green beans is already in the plan")
    _ = dinner("update typed")
    expect dinner("start 'Green\u{a0}beans'").contains("Green beans: Trim has 6m left.")
    expect dinner("drop 'Green beans'") == "Nothing is planned.\n"
  })
}

// Saves a plan that has a dish of each name, as one from before spaces were made plain.
fn save_dishes_named(names: [Str]) {
  save_dishes(names.map(name => (name, `"steps":[{"title":"Trim","takes":300}]`)))
}

test "a saved name with a no-break space can be dropped by either spelling" with scenarios {
  in_kitchen(() => {
    save_dishes_named(["Green\u{a0}beans"])
    expect dinner("drop 'Green{each(" ", "\u{a0}")}beans'") == "Nothing is planned.\n"
  })
}

test "a run of spaces in a name is one space, as it is in a recipe" with scenarios {
  in_kitchen(() => {
    name = "\u{a0}Green \u{a0}beans"
    save_dishes_named([name])
    write_file("copied", "dish {name}\nstep 6m Trim")
    expect dinner("update copied").contains("\nGreen beans: ")
    expect dinner("drop '{each(name, "Green  beans", "Green beans")}'") == "Nothing is planned.\n"
  })
}

test "an old plan may have a dish under both spellings, and each drop removes one" with scenarios {
  in_kitchen(() => {
    save_dishes_named(["Green\u{a0}beans", "Green beans"])
    expect dinner("show").count("\nGreen beans: ") == 2
    expect dinner("drop 'Green beans'").count("\nGreen beans: ") == 1
    expect dinner("drop 'Green beans'") == "Nothing is planned.\n"
  })
}

table Naming | arguments: Str {
  add        | "add pod"
  update     | "update pod"
  start      | "start 'NAME'"
  done       | "done 'NAME'"
  more       | "more 'NAME' 1m"
  delay      | "delay 'NAME' 1m"
  allow      | "allow 'NAME' 1m"
  drop       | "drop 'NAME'"
  unknown    | "drop 'NAME pie'"
}

test "commands do the same, whatever kinds of space were saved, written or typed" (
  command: Naming,
  saved: [u8; 5],
  typed: [u8; 5],
) with scenarios {
  name = "Fine green beans"
  text = "dish {name}\nstep 5m Top and tail\nwait at most 1h\nstep 3m Blanch\nstep 1m Plate"
  in_the_evening(() => {
    write_file("pod", text)
    for arguments in ["add pod", "start '{name}'"] { _ = dinner(arguments) }
    before = saved_plan()
    write_file("pod", text.trim_suffix("step 1m Plate"))
    expected = run_command(command.arguments.replace("NAME", name))

    save_plan(respaced(before, saved))
    write_file("pod", respaced(text.trim_suffix("step 1m Plate"), typed))
    expect run_command(command.arguments.replace("NAME", respaced(name, typed))) == expected
    expect expected.exit_code == if command is :add | :unknown { 1 } else { 0 }
  })
}

const rinse_is_delayed = "Rinse is delayed until 18:39:00. A delay of 0 ends that."

// Rice is delayed by a minute for a dinner at 19:00:00, which is then set for 17:00:00.
fn with_forgotten_delay(scene: fn()) {
  on_january_8("16:00:00", () => {
    for command in ["add chicken", "add rice", "at 19:00", "delay rice 1m", "at 17:00"] {
      _ = dinner(command)
    }

    scene()
  })
}

test "a delay is shown below its dish's steps, until it's taken back" with scenarios {
  with_forgotten_delay(() => {
    board = dinner("show")
    expect board.lines()[1] == "Dinner is at 19:01:00, in 3h1m, which is 2h1m late."
    expect board.ends_with("allowed from 18:41:00\n  {rinse_is_delayed}\n")
    expect board.count("is delayed") == 1
    cooks = [open_terminal("chicken"), open_terminal("rice")]
    expect cooks.all(cook => shows(cook, rinse_is_delayed))

    on_time = dinner("delay rice 0")
    expect on_time.lines()[1].starts_with("Dinner is at 17:00:00")
    expect not on_time.contains("is delayed")
    expect becomes_true(1s, () => not cooks.any(cook => screen_of(cook).contains("is delayed")))
  })
}

test "a delay is shown until its time comes" with scenarios {
  with_forgotten_delay(() => {
    set_clock("18:38:59")
    expect dinner("show").contains(rinse_is_delayed)
    set_clock("18:39:00")
    expect not dinner("show").contains("is delayed")
  })
}
