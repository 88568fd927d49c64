// These tests run the real main on a simulated machine.
import server/scenarios {
  check_all_or_nothing, check_concurrent, consistently, read_file, run_command, start_command,
  write_file,
}
import ./scenes/helpers {
  close_terminal, dinner, edit_recipe, in_kitchen, in_the_evening, on_january_8, open_terminal,
  plan_file, refusal, save_dishes, save_plan, saved_plan, screen_of, set_clock, shows,
  while_fish_bakes, with_soup_left_out, with_soup_made_early,
}
import ./samples { fish_text, respaced }

test "a dinner goes from its recipes to the table, through a delay and a conflict" with scenarios {
  in_kitchen(() => {
    expect dinner("show") == "Nothing is planned.\n"
    _ = dinner("add fish")
    expect dinner("add rice").contains("Rice: Start Rinse in 8m.")
    expect dinner("start fish").contains("Fish: Bake has 30m left.")
    expect dinner("more fish 4m").contains("Rice: Start Rinse in 12m.")
    expect dinner("delay rice 6m").starts_with("Fish can no longer meet Rice at the table.")
    expect dinner("allow fish 1m").contains("Rice: Start Rinse in 18m.")

    scenarios.wait(18m)
    expect dinner("show").contains("Rice: Start Rinse now")
    _ = dinner("start rice")
    expect dinner("done rice").contains("Rice: Start Simmer, covered now")
    _ = dinner("start rice")
    expect run_command("serve") == refusal(1, "Fish isn't ready, so finish it or drop it first")

    scenarios.wait(20m)
    expect dinner("show").starts_with("Dinner is ready.")
    expect dinner("serve") == "Nothing is planned.\n"
  })
}

test "each kitchen has its own plan" with scenarios {
  in_kitchen(() => {
    _ = dinner("--kitchen next-door add fish")
    expect dinner("show") == "Nothing is planned.\n"
    expect dinner("-k next-door drop FISH") == "Nothing is planned.\n"
  })
}

test "the plan is kept under XDG_STATE_HOME, if that's set" with scenarios {
  settings: List<Text> = ["HOME=home", "XDG_STATE_HOME=state"]
  files = [("fish", fish_text.bytes)]
  scenarios.run(main, autostart: false, settings: settings, files: files, () => {
    _ = dinner("add fish")
    expect read_file("state/dinner/plan.json") is not none and read_file(plan_file) is none
  })
}

test "a mistake is explained, and changes nothing" with scenarios {
  in_kitchen(() => {
    _ = dinner("add fish")
    saved = saved_plan()
    write_file("soup", "dish Soup\nstir")
    expect run_command("add fish") == refusal(1, "Fish is already in the plan")
    expect run_command("start soup") == refusal(1, "soup isn't in the plan")
    expect run_command("done fish") == refusal(1, "Fish: no step is running")
    expect run_command("add soup") == refusal(2, "soup:2: a line begins with dish, step, wait or #")
    expect run_command("add pie") == refusal(2, "\"pie\": no such file or folder")
    expect run_command("delay fish 5") == refusal(2, "expected {times.span_help}")
    expect saved_plan() == saved
  })
}

test "a damaged plan is never overwritten" with scenarios {
  in_kitchen(() => {
    _ = dinner("add fish")
    saved = saved_plan()
    damaged = each(saved[..20], saved.replace("1800", "-1"), saved.replace("Bake", "\\u001b"))
    save_plan(damaged)
    result = run_command(each("show", "add rice"))
    expect result.exit_code == 3 and result.stderr.contains("plan.json can't be read")
    expect saved_plan() == damaged
  })
}

table Sample | arguments: Str {
  show       | "show"
  add        | "add salad"
  update     | "update pilaf"
  start      | "start rice"
  done       | "done fish"
  more       | "more fish 2m"
  delay      | "delay rice 1m"
  allow      | "allow fish 1m"
  drop       | "drop rice"
  serve      | "serve"
  at         | "at 19:00 to 19:30"
  at_any     | "at any"
  postpone   | "postpone 5m"
}

test "two commands at once act as if one ran after the other" (first: Sample, second: Sample)
    with scenarios {
  // A command gives way on purpose if the other is paused for longer than it waits for the lock.
  while_fish_bakes(() => check_concurrent(first.arguments, second.arguments, busy: [
    "holding the plan",
  ]))
}

test "whatever fails, a report is saved whole or not at all" with scenarios {
  while_fish_bakes(
    () => check_all_or_nothing(each("add salad", "update pilaf", "more fish 2m", "drop rice"))
  )
}

test "nobody can change the plan while another cook is still reading it" with scenarios {
  while_fish_bakes(() => {
    scenarios.set_disk_fault(:stalled(plan_file))
    _ = start_command(each("show", "cook salad", "start rice"), has_terminal: true)
    scenarios.wait(1s)
    late = start_command("drop fish")
    expect late.wait_for_exit(6s) == 3 and late.stderr().contains("holding the plan")
    scenarios.set_disk_fault(:ok)
  })
}

const cleared = "The last dinner was cleared"

test "cook clears a dinner that has been over for three hours, and not before" with scenarios {
  with_soup_left_out(first => {
    close_terminal(first, :quit)
    is_over = each(false, true)
    set_clock(if is_over { "21:20:00" } else { "21:19:59" })
    soup = open_terminal("soup")
    expect shows(soup, if is_over { "Start Simmer now." } else { "Dinner is ready" })
    expect consistently(2s, () => screen_of(soup).contains(cleared) == is_over)
  })
}

test "no other command clears an old dinner, and nor does one that's refused" with scenarios {
  with_soup_left_out(_ => {
    write_file("pie", "dish Pie\nbake")
    set_clock("21:20:00")
    saved = saved_plan()
    expect dinner("show").contains("Soup: Done.")
    for command in ["add pie", "cook rice", "start soup", "drop rice"] {
      expect run_command(command).exit_code != 0
    }

    // It's still open.
    expect start_command("cook soup", has_terminal: true).wait_for_exit(1s) == 1
    expect saved_plan() == saved
    expect dinner("more soup 1m").contains("Soup: Simmer has 1m left.")
  })
}

test "clearing an old dinner closes its terminal, even if the new dish has its name"
    with scenarios {
  with_soup_left_out(soup => {
    set_clock("21:20:00")
    expect dinner(each("add rice", "add soup")).starts_with(cleared)
    expect soup.wait_for_exit(1s) == 0 and soup.stdout().contains("has been served or dropped.")
  })
}

test "whatever fails, an old dinner is cleared only along with the new dish" with scenarios {
  with_soup_left_out(soup => {
    close_terminal(soup, :quit)
    set_clock("21:20:00")
    check_all_or_nothing("add rice")
  })
}

fn dishes_on(board: Str) -> Text {
  ["Trifle", "Chicken", "Rice", "Beans"].filter(name => board.contains("\n{name}: ")).join(" ")
}

table Evening | rice_starts: Int | beans_at: Str | left: Str {
  nearly_over | 2                | "21:59:59"    | "Chicken Rice Beans"
  over        | 2                | "22:00:00"    | "Beans"
  half_cooked | 1                | "18:00:00"    | "Chicken Rice Beans"
}

test "add clears a dinner only once it's over for every dish" with scenarios {
  evening = each(Evening.all)
  in_the_evening(() => {
    for command in ["add chicken", "add rice"] { expect not dinner(command).contains(cleared) }
    set_clock("18:05:00")
    for _ in 0..2 { _ = dinner("start chicken") }
    set_clock("18:25:00")
    for _ in 0..evening.rice_starts { _ = dinner("start rice") }

    set_clock(evening.beans_at)
    board = dinner("add beans")
    expect dishes_on(board) == evening.left and dishes_on(dinner("show")) == evening.left
    expect board.contains(cleared) == (evening is :over)
  })
}

test "a dish that was made the day before is kept while its wait lasts" with scenarios {
  in_the_evening(() => {
    write_file("trifle", "dish Trifle\nstep 10m Layer\nwait 4h to 24h")
    set_clock("17:50:00")
    for command in ["add trifle", "start trifle"] { _ = dinner(command) }
    set_clock("17:00:00")
    board = dinner("add chicken")
    expect board.starts_with("Dinner is at 17:45:00") and dishes_on(board) == "Trifle Chicken"
  })
}

test "whatever fails, the time is saved whole or not at all" with scenarios {
  while_fish_bakes(() => {
    _ = dinner("at 10:00 to 10:30")
    check_all_or_nothing(each("at 11:00 to 11:30", "at any", "postpone 5m"))
  })
}

test "a plan that was saved before times could be set has none" with scenarios {
  in_the_evening(() => {
    step = `{"title":"Toss","takes":300,"wait":{"shortest":0}}`
    save_dishes([("Salad", `"steps":[` + step + `],"runs":[],"is_from_terminal":false`)])
    expect dinner("show").starts_with("Dinner is at 18:05:00, in 5m.\n")
  })
}

test "a saved end that isn't after its start is damage" with scenarios {
  in_the_evening(() => {
    end = each(60, 61)
    save_plan(`{"mealtime":{"start":60,"end":` + "{end}}}")
    expect run_command("show").exit_code == if end == 60 { 3 } else { 0 }
  })
}

test "a dish that was made early is kept until three hours after the set time" with scenarios {
  with_soup_made_early(() => {
    beans_at = each("15:00:00", "21:59:59", "22:00:00")
    set_clock(beans_at)
    board = dinner("add beans")
    is_over = beans_at == "22:00:00"
    expect board.starts_with(if is_over { cleared } else { "Dinner is set for 19:00:00.\n" })
    expect board.contains("\nBeans: ")
    expect board.contains("\nSoup: ") != is_over and board.contains("is set for") != is_over
  })
}

test "a new time clears a dinner that's over, and closes its terminal" with scenarios {
  with_soup_made_early(() => {
    soup = open_terminal("soup")
    set_clock("09:00:00")
    expect dinner("at 19:00")
      == "{messages.dinner_was_cleared}\nDinner is set for 19:00:00.\nNothing is planned.\n"
    expect soup.wait_for_exit(1s) == 0 and soup.stdout().contains("has been served or dropped.")
    expect dinner("add chicken").lines()[1].starts_with("Dinner is at 19:00:00, in ")
  })
}

test "postponing or removing the time clears nothing" with scenarios {
  with_soup_made_early(() => {
    set_clock("09:00:00")
    board = dinner(each("postpone 1m", "at any"))
    expect board.contains("Soup: Done.") and not board.contains(cleared)
  })
}

// Saves a plan whose soup began at 18:00:00 on 2027-01-08, and may stand for 30m.
fn save_simmering_soup(more_fields: Str) {
  simmer = `{"title":"Simmer","takes":300,"wait":{"shortest":0,"longest":1800}}`
  run = `{"start":1799431200,"end":1799431500` + more_fields + "}"
  save_dishes([("Soup", `"steps":[` + simmer + `],"runs":[` + run + "]")])
}

test "a saved step need not have an allowance, but one that's over its wait's limit is damage"
    with scenarios {
  (field, exit_code) = each(("", 0), (`,"allowance":1800`, 0), (`,"allowance":1801`, 3))
  on_january_8("18:00:00", () => {
    save_simmering_soup(field)
    expect run_command("allow soup 1m").exit_code == exit_code
  })
}

test "an update keeps an allowance that an old plan has only in its wait" with scenarios {
  on_january_8("18:00:00", () => {
    save_simmering_soup("")
    _ = dinner("at 19:00")
    write_file("soup", "dish Soup\nstep 5m Simmer\nwait at most 20m")
    expect dinner("update soup").contains("then it waits at most 30m")
    edit_recipe("soup", "20m", "15m")
    expect dinner("update soup").contains("then it waits at most 25m")
  })
}

test "an update neither clears an old dinner nor closes its terminal" with scenarios {
  with_soup_left_out(soup => {
    set_clock("21:20:00")
    expect run_command("update rice") == refusal(1, "Rice isn't in the plan")
    edit_recipe("soup", "Simmer", "Simmer\nstep 5m Reheat")
    board = dinner("update soup")
    expect board.starts_with("Dinner is at 21:25:00") and board.contains("began 18:00:00")
    expect shows(soup, "Soup (yours): Start Reheat now.")
  })
}

test "a split length is refused, whatever kind of space splits it" with scenarios {
  line = each("step 1h 30~min Roast", "step 1h 30m~Roast", "step 20m to~25m Roast")
  in_kitchen(() => {
    write_file("lamb", "dish Lamb\n" + line.replace("~", " "))
    plain = run_command("add lamb")
    for space in ["\u{a0}", "\u{202f}", "\u{2009}"] {
      write_file("lamb", "dish Lamb\n" + line.replace("~", space))
      expect plain.exit_code == 2 and run_command("add lamb") == plain
    }

    write_file("lamb", "dish Lamb\nstep 35m\u{a0}Roast")
    expect dinner("add lamb").contains("  Roast  35m  start")
  })
}

test "a name with a no-break space is the name with a plain one" with scenarios {
  in_kitchen(() => {
    write_file("copied", "dish Green\u{a0}beans\nstep 5m Trim")
    write_file("typed", "dish Green beans\nstep 6m Trim")
    _ = dinner("add copied")
    expect run_command("add typed") == refusal(1, "Green beans is already in the plan")
    _ = dinner("update typed")
    expect dinner("start 'Green\u{a0}beans'").contains("Green beans: Trim has 6m left.")
    expect dinner("drop 'Green beans'") == "Nothing is planned.\n"
  })
}

// Saves a plan that has a dish of each name, as one from before spaces were made plain.
fn save_dishes_named(names: [Str]) {
  save_dishes(names.map(name => (name, `"steps":[{"title":"Trim","takes":300}]`)))
}

test "a saved name with a no-break space can be dropped by either spelling" with scenarios {
  in_kitchen(() => {
    save_dishes_named(["Green\u{a0}beans"])
    expect dinner("drop 'Green{each(" ", "\u{a0}")}beans'") == "Nothing is planned.\n"
  })
}

test "a run of spaces in a name is one space, as it is in a recipe" with scenarios {
  in_kitchen(() => {
    name = "\u{a0}Green \u{a0}beans"
    save_dishes_named([name])
    write_file("copied", "dish {name}\nstep 6m Trim")
    expect dinner("update copied").contains("\nGreen beans: ")
    expect dinner("drop '{each(name, "Green  beans", "Green beans")}'") == "Nothing is planned.\n"
  })
}

test "an old plan may have a dish under both spellings, and each drop removes one" with scenarios {
  in_kitchen(() => {
    save_dishes_named(["Green\u{a0}beans", "Green beans"])
    expect dinner("show").count("\nGreen beans: ") == 2
    expect dinner("drop 'Green beans'").count("\nGreen beans: ") == 1
    expect dinner("drop 'Green beans'") == "Nothing is planned.\n"
  })
}

table Naming | arguments: Str {
  add        | "add pod"
  update     | "update pod"
  start      | "start 'NAME'"
  done       | "done 'NAME'"
  more       | "more 'NAME' 1m"
  delay      | "delay 'NAME' 1m"
  allow      | "allow 'NAME' 1m"
  drop       | "drop 'NAME'"
  unknown    | "drop 'NAME pie'"
}

test "commands do the same, whatever kinds of space were saved, written or typed" (
  command: Naming,
  saved: [u8; 5],
  typed: [u8; 5],
) with scenarios {
  name = "Fine green beans"
  text = "dish {name}\nstep 5m Top and tail\nwait at most 1h\nstep 3m Blanch\nstep 1m Plate"
  in_the_evening(() => {
    write_file("pod", text)
    for arguments in ["add pod", "start '{name}'"] { _ = dinner(arguments) }
    before = saved_plan()
    write_file("pod", text.trim_suffix("step 1m Plate"))
    expected = run_command(command.arguments.replace("NAME", name))

    save_plan(respaced(before, saved))
    write_file("pod", respaced(text.trim_suffix("step 1m Plate"), typed))
    expect run_command(command.arguments.replace("NAME", respaced(name, typed))) == expected
    expect expected.exit_code == if command is :add | :unknown { 1 } else { 0 }
  })
}
