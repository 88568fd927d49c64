// The question that Enter asks before a start that would do harm.
import server/scenarios { HostProcess, becomes_true, consistently }
import ./helpers {
  close_terminal, dinner, in_kitchen, in_the_evening, on_january_8, open_terminal, screen_of,
  set_clock, shows,
}

// Returns the words in the screen's dialog, however they're wrapped, or none if there's no dialog.
fn question_of(cook: HostProcess) -> Text? {
  rows = screen_of(cook).lines()
  top = try rows.find_where(row => row.contains(" anyway?"))
  keys = try rows.find_where(row => row.contains("y: start it now"))
  rows[top + 1..keys].map(row => Text(row.split_text("│").last_items(2)[0].trim())).join(" ").trim()
}

fn asks(cook: HostProcess, question: Str?) -> Bool {
  becomes_true(1s, () => question_of(cook) == question)
}

test "a harmful start has to be confirmed, and can't start a later step" with scenarios {
  in_kitchen(() => {
    rice = open_terminal("rice")
    rice.type_text("\r\r\r")
    expect shows(rice, "Start Simmer, covered anyway?") and shows(rice, "Rinse still has")
    rice.type_text(each("n", "\x1b"))
    expect becomes_true(1s, () => not screen_of(rice).contains("anyway?"))
    expect consistently(1s, () => dinner("show").count("began") == 1)

    rice.type_text("\r")
    expect shows(rice, "Start Simmer, covered anyway?")
    is_overtaken = each(false, true)
    if is_overtaken {
      _ = dinner("start rice")
      expect asks(rice, none)
    }

    rice.type_text("y")
    expect shows(rice, "Simmer, covered has") and asks(rice, none)
  })
}

test "an open question follows the plan and the clock, and closes once no harm is left"
    with scenarios {
  in_the_evening(() => {
    for command in ["add chicken", "start chicken", "start chicken"] { _ = dinner(command) }
    rice = open_terminal("rice")
    set_clock("18:10:00")
    rice.type_text("\r\r")
    expect asks(rice, "Rinse still has 2m left.")

    too_early = "Rice would be ready too early to meet the other dishes."
    set_clock("18:10:30")
    _ = dinner("more chicken 20m")
    expect asks(rice, "Rinse still has 1m30s left. {too_early}")
    set_clock("18:12:00")
    expect asks(rice, too_early)
    set_clock("18:24:59")
    expect consistently(500ms, () => question_of(rice) == too_early)
    set_clock("18:25:00")
    expect asks(rice, none) and shows(rice, "Simmer, covered  15m  start 18:40:00")
  })
}

test "Enter asks before a start that's too early for the set time, and follows it" with scenarios {
  on_january_8("17:50:00", () => {
    _ = dinner("at 19:00")
    rice = open_terminal("rice")
    rice.type_text("\r")
    question = "Rice would be ready too early for dinner at 19:00:00."
    expect asks(rice, question)
    start = each("19:00:00", "18:55:00")
    if start == "19:00:00" {
      set_clock("17:52:59")
      expect consistently(500ms, () => question_of(rice) == question)
      set_clock("17:53:00")
    } else {
      _ = dinner("postpone 5m")
      expect asks(rice, "Rice would be ready too early for dinner at 19:05:00.")
      _ = dinner("at 18:55")
    }

    expect asks(rice, none) and not dinner("show").contains("began")
    close_terminal(rice, :kill)
    expect dinner("show") == "Dinner is set for {start}.\nNothing is planned.\n"
  })
}
