// Every kind of space is read as a plain one, in recipes, typed names and saved plans.
import server/scenarios { run_command, write_file }
import ./helpers { dinner, in_kitchen, in_the_evening, refusal, save_dishes, save_plan, saved_plan }
import ../samples { respaced }

test "a split length is refused, whatever kind of space splits it" with scenarios {
  line = each("step 1h 30~min Roast", "step 1h 30m~Roast", "step 20m to~25m Roast")
  in_kitchen(() => {
    write_file("lamb", "dish Lamb\n" + line.replace("~", " "))
    plain = run_command("add lamb")
    for space in ["\u{a0}", "\u{202f}", "\u{2009}"] {
      write_file("lamb", "dish Lamb\n" + line.replace("~", space))
      expect plain.exit_code == 2 and run_command("add lamb") == plain
    }

    write_file("lamb", "dish Lamb\nstep 35m\u{a0}Roast")
    expect dinner("add lamb").contains("  Roast  35m  start")
  })
}

test "a name with a no-break space is the name with a plain one" with scenarios {
  in_kitchen(() => {
    write_file("copied", "dish Green\u{a0}beans\nstep 5m Trim")
    write_file("typed", "dish Green beans\nstep 6m Trim")
    _ = dinner("add copied")
    expect run_command("add typed") == refusal(1, "Green beans is already in the plan")
    _ = dinner("update typed")
    expect dinner("start 'Green\u{a0}beans'").contains("Green beans: Trim has 6m left.")
    expect dinner("drop 'Green beans'") == "Nothing is planned.\n"
  })
}

// Saves a plan that has a dish of each name, as one from before spaces were made plain.
fn save_dishes_named(names: [Str]) {
  save_dishes(names.map(name => (name, `"steps":[{"title":"Trim","takes":300}]`)))
}

test "a saved name with a no-break space can be dropped by either spelling" with scenarios {
  in_kitchen(() => {
    save_dishes_named(["Green\u{a0}beans"])
    expect dinner("drop 'Green{each(" ", "\u{a0}")}beans'") == "Nothing is planned.\n"
  })
}

test "a run of spaces in a name is one space, as it is in a recipe" with scenarios {
  in_kitchen(() => {
    name = "\u{a0}Green \u{a0}beans"
    save_dishes_named([name])
    write_file("copied", "dish {name}\nstep 6m Trim")
    expect dinner("update copied").contains("\nGreen beans: ")
    expect dinner("drop '{each(name, "Green  beans", "Green beans")}'") == "Nothing is planned.\n"
  })
}

test "an old plan may have a dish under both spellings, and each drop removes one" with scenarios {
  in_kitchen(() => {
    save_dishes_named(["Green\u{a0}beans", "Green beans"])
    expect dinner("show").count("\nGreen beans: ") == 2
    expect dinner("drop 'Green beans'").count("\nGreen beans: ") == 1
    expect dinner("drop 'Green beans'") == "Nothing is planned.\n"
  })
}

table Naming | arguments: Str {
  add        | "add pod"
  update     | "update pod"
  start      | "start 'NAME'"
  done       | "done 'NAME'"
  more       | "more 'NAME' 1m"
  delay      | "delay 'NAME' 1m"
  allow      | "allow 'NAME' 1m"
  drop       | "drop 'NAME'"
  unknown    | "drop 'NAME pie'"
}

test "commands do the same, whatever kinds of space were saved, written or typed" (
  command: Naming,
  saved: [u8; 5],
  typed: [u8; 5],
) with scenarios {
  name = "Fine green beans"
  text = "dish {name}\nstep 5m Top and tail\nwait at most 1h\nstep 3m Blanch\nstep 1m Plate"
  in_the_evening(() => {
    write_file("pod", text)
    for arguments in ["add pod", "start '{name}'"] { _ = dinner(arguments) }
    before = saved_plan()
    write_file("pod", text.trim_suffix("step 1m Plate"))
    expected = run_command(command.arguments.replace("NAME", name))

    save_plan(respaced(before, saved))
    write_file("pod", respaced(text.trim_suffix("step 1m Plate"), typed))
    expect run_command(command.arguments.replace("NAME", respaced(name, typed))) == expected
    expect expected.exit_code == if command is :add | :unknown { 1 } else { 0 }
  })
}
