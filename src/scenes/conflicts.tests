// What ends a conflict: the allowance or the later end that it advises, or more time.
import server/scenarios
import ./helpers { dinner, in_the_evening, on_january_8, set_clock, times_of }

// Returns the lines of the first conflict that follow its chains.
fn remedy_of(board: Str) -> List<Text> {
  lines = board.cut_text("\n\n").0.lines().map(line => Text(line.trim()))
  lines[lines.find_where(line => line.contains("would have to")) else lines.size..]
}

test "the advised allowance catches up with a dish that hasn't begun" with scenarios {
  in_the_evening(() => {
    for command in ["add chicken", "add beans", "start beans"] { _ = dinner(command) }
    grows = "This grows until Chicken begins Season the thighs."
    expect remedy_of(dinner("start beans")) == [
      "Beans would have to be allowed 13m more after Blanch.",
      "Allow 14m, to leave time to spare.",
      grows,
    ]

    set_clock("18:00:03")
    expect remedy_of(dinner("show")) == [
      "Beans would have to be allowed 13m3s more after Blanch.",
      "Allow 15m, to leave time to spare.",
      grows,
    ]

    set_clock("18:01:00")
    expect dinner("allow beans 14m").starts_with("Dinner is at 18:46:00")
  })
}

test "the advised allowance doesn't grow once the slower dish has begun" with scenarios {
  in_the_evening(() => {
    for command in ["add chicken", "add beans", "start chicken", "start beans", "start beans"] {
      _ = dinner(command)
    }

    set_clock("18:00:03")
    expect remedy_of(dinner("show")) == [
      "Beans would have to be allowed 13m more after Blanch.",
      "Allow 14m, to leave time to spare.",
    ]
  })
}

test "an overdue dish is advised enough to meet the others too" with scenarios {
  in_the_evening(() => {
    for command in ["add chicken", "add rice", "start rice"] { _ = dinner(command) }
    set_clock("18:40:00")
    expect remedy_of(dinner("show")) == [
      "Rice would have to be allowed 8m more after Rinse.",
      "Allow 19m, to leave time to spare.",
    ]

    set_clock("18:40:30")
    expect dinner("allow rice 19m").starts_with("Dinner is at 19:25:30")
  })
}

test "more time after a wait has run out starts that wait afresh" with scenarios {
  in_the_evening(() => {
    for command in ["add beans", "start beans", "start beans"] { _ = dinner(command) }
    set_clock("18:28:00")
    expect dinner("show").starts_with("Beans can no longer start Fry with garlic in time.\n")

    board = dinner("more beans 1m")
    expect board.starts_with("Dinner is at 18:34:00")
    expect board.contains("Blanch           29m  began 18:00:00  ends 18:29:00")
    expect times_of("Fry with garlic", board).ends_with("allowed 18:30:00 to 18:49:00")
  })
}

test "a dish that can't wait for the set start is advised enough to" with scenarios {
  in_the_evening(() => {
    for command in ["add chicken", "add beans", "at 19:00", "start beans"] { _ = dinner(command) }
    expect dinner("start beans").cut_text("\n\n").0 == """
      Dinner is set for 19:00:00.
      Beans can no longer wait for dinner.
        Beans has to be served by 18:32:00:
          Blanch ends at 18:03:00, then it waits at most 20m
          Fry with garlic takes 4m, then it waits at most 5m
        But dinner isn't before 19:00:00.
        Beans would have to be allowed 28m more after Blanch.
        Allow 29m, to leave time to spare.
      """

    if each(false, true) {
      set_clock("18:00:30")
      expect dinner("allow beans 29m").lines()[1] == "Dinner is at 19:00:00, in 59m30s."
      return
    }

    set_clock("18:14:59")
    expect dinner("show").lines()[1] == "Beans can no longer wait for dinner."
    set_clock("18:15:00")
    expect dinner("show").lines()[1] == "Beans can no longer meet Chicken at the table."
    set_clock("18:20:00")
    expect remedy_of(dinner("show"))[..2] == [
      "Beans would have to be allowed 33m more after Blanch.",
      "Allow 34m, to leave time to spare.",
    ]
  })
}

test "dishes that can't be ready by the set end are advised a later one" with scenarios {
  on_january_8("18:00:00", () => {
    for dish in ["chicken", "rice", "beans"] { _ = dinner("add {dish}") }
    _ = dinner("at 19:00 to 19:30")
    set_clock("19:10:20")
    expect dinner("show").cut_text("\n\n").0 == """
      Dinner is set for 19:00:00 to 19:30:00.
      Chicken and Rice can no longer be ready by 19:30:00.
        Chicken can't be served before 19:55:20:
          it's already 19:10:20
          Season the thighs takes 5m
          Roast takes 35m, then it waits at least 5m
        Set dinner to end at 19:57:00, to leave time to spare.
        This grows until Chicken begins Season the thighs.
      """

    set_clock("19:11:20")
    expect dinner("at 19:00 to 19:57").lines()[1].starts_with("Dinner is at 19:56:20,")
  })
}
