// What a cook's screen shows, and what becomes of a dish when its terminal closes.
import server/scenarios { run_command, start_command }
import ./helpers {
  Closing, close_terminal, dinner, in_kitchen, in_the_evening, on_january_8, open_terminal, refusal,
  shows, while_fish_bakes,
}

test "a delay in one terminal moves the steps in the others" with scenarios {
  in_kitchen(() => {
    fish = open_terminal("fish")
    rice = open_terminal("rice")
    salad = open_terminal("salad")
    fish.type_text("\r")
    expect shows(rice, "Fish: Bake has") and shows(rice, "Start Rinse in 7m59s")

    fish.type_text("mmm")
    expect shows(rice, "Start Rinse in 10m5") and shows(salad, "Start Toss in 27m5")

    rice.type_text("llllll")
    expect [fish, rice, salad].all(cook => shows(cook, "Fish can no longer meet Rice"))
    fish.type_text("a")
    expect shows(salad, "Start Toss in 33m5")
    rice.type_text("o")
    expect shows(salad, "Start Toss in 27m5")
  })
}

test "a screen shows every step, and a conflict's chain down to the allowance that ends it"
    with scenarios {
  while_fish_bakes(() => {
    fish = open_terminal("fish")
    expect shows(fish, "Simmer, covered  15m  start 09:10:00  allowed 09:02:0")
    _ = dinner("delay rice 8m")
    expect shows(fish, "Bake ends at 09:30:00, then it waits at most 5m")
    expect shows(fish, "Fish would have to be allowed 3m more after Bake.")

    fish.type_text("a")
    expect shows(fish, "allowed 2m more")
    expect dinner("allow fish 119s").contains("allowed 1s more")
    expect dinner("allow fish 1s").starts_with("Dinner is at 09:38:00")
  })
}

test "every key is listed on a screen of 80 columns" with scenarios {
  in_the_evening(() => {
    _ = dinner("at 18:30")
    rice = open_terminal("rice")
    rice.type_text("\rl")
    keys = "enter start  d done  m more 1m  l late 1m  o on time  a allow 1m  p postpone 5m"
    expect shows(rice, "{keys}\nq quit")
  })
}

test "cook needs a terminal, and a dish that no other terminal has" with scenarios {
  in_kitchen(() => {
    expect run_command("cook fish") == refusal(2, "cook needs a terminal, but add doesn't")
    _ = open_terminal("fish")
    second = start_command("cook fish", has_terminal: true)
    expect second.wait_for_exit(1s) == 1 and shows(second, "Fish is open in another terminal")
  })
}

test "however a terminal closes, its dish stays if it has begun, and leaves if not" with scenarios {
  closing = each(Closing.all)
  in_kitchen(() => {
    fish = open_terminal("fish")
    rice = open_terminal("rice")
    fish.type_text("\r")
    expect shows(fish, "Bake has")
    close_terminal(fish, closing)
    if closing is not :power_loss { close_terminal(rice, closing) }

    scenarios.wait(10m)
    board = dinner("show")
    expect board.contains("Fish: Bake has 19m5") and not board.contains("Rice")
    expect shows(open_terminal("salad"), "Fish (no terminal): Bake has 19m5")
    expect shows(open_terminal("fish"), "Fish (yours): Bake has 19m5")
  })
}

test "however a terminal closes, a finished dish stays until it's served" with scenarios {
  in_kitchen(() => {
    salad = open_terminal("salad")
    salad.type_text("\rd")
    expect shows(salad, "Dinner is ready")
    close_terminal(salad, each(Closing.all))
    expect dinner("show").contains("Salad: Done.")
  })
}

test "serving dinner closes every terminal" with scenarios {
  in_kitchen(() => {
    cooks = [open_terminal("fish"), open_terminal("salad")]
    for cook in cooks { cook.type_text("\rd") }
    expect shows(cooks[0], "Dinner is ready")
    cooks[0].type_text("s")
    for cook in cooks {
      expect cook.wait_for_exit(1s) == 0 and cook.stdout().contains("has been served or dropped.")
    }
  })
}

test "the key s doesn't ask, even if dinner is set for another day" with scenarios {
  on_january_8("18:00:00", () => {
    _ = dinner("at 2027-01-09 19:00")
    salad = open_terminal("salad")
    salad.type_text("\rd")
    expect shows(salad, "Salad (yours): Done.")
    salad.type_text("s")
    expect salad.wait_for_exit(1s) == 0 and dinner("show") == "Nothing is planned.\n"
  })
}
