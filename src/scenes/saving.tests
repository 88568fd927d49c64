// The saved plan: commands at once, a failing disk, and plans that are old or damaged.
import server/scenarios {
  check_all_or_nothing, check_concurrent, run_command, start_command, write_file,
}
import ./helpers {
  dinner, edit_recipe, in_kitchen, in_the_evening, on_january_8, plan_file, save_dishes, save_plan,
  saved_plan, while_fish_bakes,
}

table Sample | arguments: Str {
  show       | "show"
  add        | "add salad"
  update     | "update pilaf"
  start      | "start rice"
  done       | "done fish"
  more       | "more fish 2m"
  delay      | "delay rice 1m"
  allow      | "allow fish 1m"
  drop       | "drop rice"
  serve      | "serve"
  at         | "at 19:00 to 19:30"
  at_any     | "at any"
  postpone   | "postpone 5m"
}

test "two commands at once act as if one ran after the other" (first: Sample, second: Sample)
    with scenarios {
  // A command gives way on purpose if the other is paused for longer than it waits for the lock.
  while_fish_bakes(() => check_concurrent(first.arguments, second.arguments, busy: [
    "holding the plan",
  ]))
}

test "nobody can change the plan while another cook is still reading it" with scenarios {
  while_fish_bakes(() => {
    scenarios.set_disk_fault(:stalled(plan_file))
    _ = start_command(each("show", "cook salad", "start rice"), has_terminal: true)
    scenarios.wait(1s)
    late = start_command("drop fish")
    expect late.wait_for_exit(6s) == 3 and late.stderr().contains("holding the plan")
    scenarios.set_disk_fault(:ok)
  })
}

test "whatever fails, a report is saved whole or not at all" with scenarios {
  while_fish_bakes(
    () => check_all_or_nothing(each("add salad", "update pilaf", "more fish 2m", "drop rice"))
  )
}

test "whatever fails, the time is saved whole or not at all" with scenarios {
  while_fish_bakes(() => {
    _ = dinner("at 10:00 to 10:30")
    check_all_or_nothing(each("at 11:00 to 11:30", "at any", "postpone 5m"))
  })
}

test "a damaged plan is never overwritten" with scenarios {
  in_kitchen(() => {
    _ = dinner("add fish")
    saved = saved_plan()
    damaged = each(saved[..20], saved.replace("1800", "-1"), saved.replace("Bake", "\\u001b"))
    save_plan(damaged)
    result = run_command(each("show", "add rice"))
    expect result.exit_code == 3 and result.stderr.contains("plan.json can't be read")
    expect saved_plan() == damaged
  })
}

test "a plan that was saved before times could be set has none" with scenarios {
  in_the_evening(() => {
    step = `{"title":"Toss","takes":300,"wait":{"shortest":0}}`
    save_dishes([("Salad", `"steps":[` + step + `],"runs":[],"is_from_terminal":false`)])
    expect dinner("show").starts_with("Dinner is at 18:05:00, in 5m.\n")
  })
}

test "a saved end that isn't after its start is damage" with scenarios {
  in_the_evening(() => {
    end = each(60, 61)
    save_plan(`{"mealtime":{"start":60,"end":` + "{end}}}")
    expect run_command("show").exit_code == if end == 60 { 3 } else { 0 }
  })
}

// Saves a plan whose soup began at 18:00:00 on 2027-01-08, and may stand for 30m.
fn save_simmering_soup(more_fields: Str) {
  simmer = `{"title":"Simmer","takes":300,"wait":{"shortest":0,"longest":1800}}`
  run = `{"start":1799431200,"end":1799431500` + more_fields + "}"
  save_dishes([("Soup", `"steps":[` + simmer + `],"runs":[` + run + "]")])
}

test "a saved step need not have an allowance, but one that's over its wait's limit is damage"
    with scenarios {
  (field, exit_code) = each(("", 0), (`,"allowance":1800`, 0), (`,"allowance":1801`, 3))
  on_january_8("18:00:00", () => {
    save_simmering_soup(field)
    expect run_command("allow soup 1m").exit_code == exit_code
  })
}

test "an update keeps an allowance that an old plan has only in its wait" with scenarios {
  on_january_8("18:00:00", () => {
    save_simmering_soup("")
    _ = dinner("at 19:00")
    write_file("soup", "dish Soup\nstep 5m Simmer\nwait at most 20m")
    expect dinner("update soup").contains("then it waits at most 30m")
    edit_recipe("soup", "20m", "15m")
    expect dinner("update soup").contains("then it waits at most 25m")
  })
}
