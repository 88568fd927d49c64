// Clearing a dinner that's over, which nobody served.
import server/scenarios {
  HostProcess, check_all_or_nothing, consistently, run_command, start_command, write_file,
}
import ./helpers {
  close_terminal, dinner, edit_recipe, in_the_evening, open_terminal, refusal, saved_plan,
  screen_of, set_clock, shows, with_soup_made_early,
}
import ../messages

const cleared = "The last dinner was cleared"

// The soup's one step ends at 18:20:00, and nobody serves it. The scene gets its terminal.
fn with_soup_left_out(scene: fn(HostProcess)) {
  in_the_evening(() => {
    write_file("soup", "dish Soup\nstep 20m Simmer")
    soup = open_terminal("soup")
    set_clock("18:00:00")
    soup.type_text("\r")
    expect shows(soup, "ends 18:20:00")
    scene(soup)
  })
}

test "cook clears a dinner that has been over for three hours, and not before" with scenarios {
  with_soup_left_out(first => {
    close_terminal(first, :quit)
    is_over = each(false, true)
    set_clock(if is_over { "21:20:00" } else { "21:19:59" })
    soup = open_terminal("soup")
    expect shows(soup, if is_over { "Start Simmer now." } else { "Dinner is ready" })
    expect consistently(2s, () => screen_of(soup).contains(cleared) == is_over)
  })
}

fn dishes_on(board: Str) -> Text {
  ["Trifle", "Chicken", "Rice", "Beans"].filter(name => board.contains("\n{name}: ")).join(" ")
}

table Evening | rice_starts: Int | beans_at: Str | left: Str {
  nearly_over | 2                | "21:59:59"    | "Chicken Rice Beans"
  over        | 2                | "22:00:00"    | "Beans"
  half_cooked | 1                | "18:00:00"    | "Chicken Rice Beans"
}

test "add clears a dinner only once it's over for every dish" with scenarios {
  evening = each(Evening.all)
  in_the_evening(() => {
    for command in ["add chicken", "add rice"] { expect not dinner(command).contains(cleared) }
    set_clock("18:05:00")
    for _ in 0..2 { _ = dinner("start chicken") }
    set_clock("18:25:00")
    for _ in 0..evening.rice_starts { _ = dinner("start rice") }

    set_clock(evening.beans_at)
    board = dinner("add beans")
    expect dishes_on(board) == evening.left and dishes_on(dinner("show")) == evening.left
    expect board.contains(cleared) == (evening is :over)
  })
}

test "a dish that was made the day before is kept while its wait lasts" with scenarios {
  in_the_evening(() => {
    write_file("trifle", "dish Trifle\nstep 10m Layer\nwait 4h to 24h")
    set_clock("17:50:00")
    for command in ["add trifle", "start trifle"] { _ = dinner(command) }
    set_clock("17:00:00")
    board = dinner("add chicken")
    expect board.starts_with("Dinner is at 17:45:00") and dishes_on(board) == "Trifle Chicken"
  })
}

test "a dish that was made early is kept until three hours after the set time" with scenarios {
  with_soup_made_early(() => {
    beans_at = each("15:00:00", "21:59:59", "22:00:00")
    set_clock(beans_at)
    board = dinner("add beans")
    is_over = beans_at == "22:00:00"
    expect board.starts_with(if is_over { cleared } else { "Dinner is set for 19:00:00.\n" })
    expect board.contains("\nBeans: ")
    expect board.contains("\nSoup: ") != is_over and board.contains("is set for") != is_over
  })
}

test "clearing an old dinner closes its terminal, even if the new dish has its name"
    with scenarios {
  with_soup_left_out(soup => {
    set_clock("21:20:00")
    expect dinner(each("add rice", "add soup")).starts_with(cleared)
    expect soup.wait_for_exit(1s) == 0 and soup.stdout().contains("has been served or dropped.")
  })
}

test "a new time clears a dinner that's over, and closes its terminal" with scenarios {
  with_soup_made_early(() => {
    soup = open_terminal("soup")
    set_clock("09:00:00")
    expect dinner("at 19:00")
      == "{messages.dinner_was_cleared}\nDinner is set for 19:00:00.\nNothing is planned.\n"
    expect soup.wait_for_exit(1s) == 0 and soup.stdout().contains("has been served or dropped.")
    expect dinner("add chicken").lines()[1].starts_with("Dinner is at 19:00:00, in ")
  })
}

test "no other command clears an old dinner, and nor does one that's refused" with scenarios {
  with_soup_left_out(_ => {
    write_file("pie", "dish Pie\nbake")
    set_clock("21:20:00")
    saved = saved_plan()
    expect dinner("show").contains("Soup: Done.")
    for command in ["add pie", "cook rice", "start soup", "drop rice"] {
      expect run_command(command).exit_code != 0
    }

    // It's still open.
    expect start_command("cook soup", has_terminal: true).wait_for_exit(1s) == 1
    expect saved_plan() == saved
    expect dinner("more soup 1m").contains("Soup: Simmer has 1m left.")
  })
}

test "postponing or removing the time clears nothing" with scenarios {
  with_soup_made_early(() => {
    set_clock("09:00:00")
    board = dinner(each("postpone 1m", "at any"))
    expect board.contains("Soup: Done.") and not board.contains(cleared)
  })
}

test "an update neither clears an old dinner nor closes its terminal" with scenarios {
  with_soup_left_out(soup => {
    set_clock("21:20:00")
    expect run_command("update rice") == refusal(1, "Rice isn't in the plan")
    edit_recipe("soup", "Simmer", "Simmer\nstep 5m Reheat")
    board = dinner("update soup")
    expect board.starts_with("Dinner is at 21:25:00") and board.contains("began 18:00:00")
    expect shows(soup, "Soup (yours): Start Reheat now.")
  })
}

test "whatever fails, an old dinner is cleared only along with the new dish" with scenarios {
  with_soup_left_out(soup => {
    close_terminal(soup, :quit)
    set_clock("21:20:00")
    check_all_or_nothing("add rice")
  })
}
