// A whole dinner, the kitchen's folder and mistakes in a command. Each other subject has its own
// file in scenes/.
import server/scenarios { read_file, run_command, write_file }
import ./scenes/helpers { dinner, in_kitchen, plan_file, refusal, saved_plan }
import ./samples { fish_text }

test "a dinner goes from its recipes to the table, through a delay and a conflict" with scenarios {
  in_kitchen(() => {
    expect dinner("show") == "Nothing is planned.\n"
    _ = dinner("add fish")
    expect dinner("add rice").contains("Rice: Start Rinse in 8m.")
    expect dinner("start fish").contains("Fish: Bake has 30m left.")
    expect dinner("more fish 4m").contains("Rice: Start Rinse in 12m.")
    expect dinner("delay rice 6m").starts_with("Fish can no longer meet Rice at the table.")
    expect dinner("allow fish 1m").contains("Rice: Start Rinse in 18m.")

    scenarios.wait(18m)
    expect dinner("show").contains("Rice: Start Rinse now")
    _ = dinner("start rice")
    expect dinner("done rice").contains("Rice: Start Simmer, covered now")
    _ = dinner("start rice")
    expect run_command("serve") == refusal(1, "Fish isn't ready, so finish it or drop it first")

    scenarios.wait(20m)
    expect dinner("show").starts_with("Dinner is ready.")
    expect dinner("serve") == "Nothing is planned.\n"
  })
}

test "each kitchen has its own plan" with scenarios {
  in_kitchen(() => {
    _ = dinner("--kitchen next-door add fish")
    expect dinner("show") == "Nothing is planned.\n"
    expect dinner("-k next-door drop FISH") == "Nothing is planned.\n"
  })
}

test "the plan is kept under XDG_STATE_HOME, if that's set" with scenarios {
  settings: List<Text> = ["HOME=home", "XDG_STATE_HOME=state"]
  files = [("fish", fish_text.bytes)]
  scenarios.run(main, autostart: false, settings: settings, files: files, () => {
    _ = dinner("add fish")
    expect read_file("state/dinner/plan.json") is not none and read_file(plan_file) is none
  })
}

test "with neither HOME nor XDG_STATE_HOME, the kitchen has to be named" with scenarios {
  scenarios.run(main, autostart: false, () => {
    expect run_command("show") == refusal(2, "HOME isn't set, so name a folder with --kitchen")
    expect dinner("--kitchen k show") == "Nothing is planned.\n"
  })
}

test "a mistake is explained, and changes nothing" with scenarios {
  in_kitchen(() => {
    _ = dinner("add fish")
    saved = saved_plan()
    write_file("soup", "dish Soup\nstir")
    expect run_command("add fish") == refusal(1, "Fish is already in the plan")
    expect run_command("start soup") == refusal(1, "soup isn't in the plan")
    expect run_command("done fish") == refusal(1, "Fish: no step is running")
    expect run_command("add soup") == refusal(2, "soup:2: a line begins with dish, step, wait or #")
    expect run_command("add pie") == refusal(2, "\"pie\": no such file or folder")
    expect run_command("delay fish 5") == refusal(2, "expected {times.span_help}")
    expect saved_plan() == saved
  })
}
