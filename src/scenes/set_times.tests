// Setting, postponing and removing the time for dinner.
import server/scenarios { consistently, run_command }
import ./helpers {
  bells, dinner, in_the_evening, on_january_8, open_terminal, refusal, saved_plan, screen_of,
  set_clock, shows, times_of, wait_until,
}
import ../messages

const berlin = "TZ=CET-1CEST,M3.5.0,M10.5.0/3"

test "each time that's accepted replaces both set times, and begins the board" with scenarios {
  (typed, shown) = each(
    ("18:00", "18:00:00"),
    ("17:30 to 18:30", "17:30:00 to 18:30:00"),
    ("23:30 to 2027-01-09 00:30", "23:30:00 to 2027-01-09 00:30:00"),
    ("2027-01-09 13:00 to 14:00", "2027-01-09 13:00:00 to 2027-01-09 14:00:00"),
    ("'2028-01-08 18:00'", "2028-01-08 18:00:00"),
  )

  on_january_8("18:00:00", () => {
    _ = dinner("at 20:00 to 21:00")
    board = "Dinner is set for {shown}.\nNothing is planned.\n"
    expect dinner("at {typed}") == board and dinner("show") == board
    expect dinner("at any") == "Nothing is planned.\n"
  })
}

test "a time that's refused changes nothing, and doesn't clear an old dinner" with scenarios {
  on_january_8("10:00:00", () => {
    for command in ["add salad", "start salad", "at 11:00"] { _ = dinner(command) }
    set_clock("18:00:00")
    saved = saved_plan()
    for typed in ["", "7pm", "19", "24:00", "19:00 to 19:00", "23:30 to 00:30", "7:00 to 6:00"] {
      expect run_command("at {typed}").exit_code == 2
    }

    expect run_command("{berlin} at 2027-03-28 02:30") == refusal(2, "the clock skips that time")
    expect run_command("{berlin} at 2027-10-31 02:30")
      == refusal(2, "the clock shows that time twice")

    for typed in ["7:00", "17:59:59", "17:00 to 17:59:59", "1969-12-31 19:00"] {
      expect run_command("at {typed}") == refusal(1, "that time has passed")
    }

    too_far = refusal(1, messages.for_problem(:time_out_of_range))
    for typed in ["2028-01-09 19:00", "19:00 to 2028-01-08 18:00:01", "9999-12-31 23:59"] {
      expect run_command("at {typed}") == too_far
    }

    expect run_command("at 1969-12-31 19:00 to 2027-01-08 19:00") == too_far
    for typed in ["365d7h1s", "200y"] { expect run_command("postpone {typed}") == too_far }
    for typed in ["", "5", "-5m"] { expect run_command("postpone {typed}").exit_code == 2 }
    expect saved_plan() == saved
    expect dinner("postpone 365d7h").starts_with("Dinner is set for 2028-01-08 18:00:00.")
  })
}

test "the set times outlast every dish, until dinner is served" with scenarios {
  in_the_evening(() => {
    expect run_command("postpone 5m") == refusal(1, "no time is set for dinner")
    for command in ["at 19:00 to 19:30", "add rice", "postpone 15m"] { _ = dinner(command) }
    expect dinner("drop rice") == "Dinner is set for 19:15:00 to 19:45:00.\nNothing is planned.\n"
    for command in ["add salad", "start salad", "done salad"] { _ = dinner(command) }
    expect dinner("serve") == "Nothing is planned.\n"
  })
}

test "a postponement is in real time, even across a change of the clocks" with scenarios {
  on_january_8("18:00:00", () => {
    _ = dinner("{berlin} at 2027-03-28 01:30 to 04:00")
    expect dinner("{berlin} postpone 1h")
      .starts_with("Dinner is set for 2027-03-28 03:30:00 to 2027-03-28 05:00:00.\n")
  })
}

test "the set times move every suggested start, and bound the allowed ones" with scenarios {
  on_january_8("17:00:00", () => {
    expect dinner("at 19:00") == "Dinner is set for 19:00:00.\nNothing is planned.\n"
    for dish in ["chicken", "rice"] { _ = dinner("add {dish}") }
    open = dinner("add beans")
    expect open.lines()[1] == "Dinner is at 19:00:00, in 2h."
    expect times_of("Season the thighs", open) == "18:15:00  allowed from 17:35:00"
    expect times_of("Rinse", open) == "18:38:00  allowed from 17:53:00"
    expect times_of("Trim", open) == "18:47:00  allowed from 17:00:00"

    closed = dinner("at 19:00 to 19:30")
    expect closed.starts_with("Dinner is set for 19:00:00 to 19:30:00.\n")
    expect times_of("Season the thighs", closed) == "18:15:00  allowed 17:35:00 to 18:45:00"
    expect times_of("Rinse", closed) == "18:38:00  allowed 17:53:00 to 19:08:00"
    expect times_of("Trim", closed) == "18:47:00  allowed 17:00:00 to 19:17:00"
    expect dinner("at any").starts_with("Dinner is at 17:45:00, in 45m.\n")
  })
}

test "running past the start is only late, and running past the end rings the bell" with scenarios {
  on_january_8("18:25:00", () => {
    _ = dinner("add chicken")
    late = dinner("at 19:00")
    expect late.lines()[1] == "Dinner is at 19:10:00, in 45m, which is 10m late."
    expect late.contains("Chicken: Start Season the thighs now.")
    expect dinner("at 19:00 to 19:30").contains("Start Season the thighs now, and by 18:45:00.")

    set_clock("18:44:59")
    chicken = open_terminal("chicken")
    wait_until("18:45:00.900")
    expect bells(chicken) == 0 and screen_of(chicken).contains("Dinner is at 19:30:00")
    expect shows(chicken, "Chicken can no longer be ready by 19:30:00.")
    expect consistently(2s, () => bells(chicken) == 1)
  })
}
