// A terminal whose plan can't be read or saved.
import sim
import server/scenarios { HostProcess, becomes_true, consistently, run_command, start_command }
import ./helpers {
  close_terminal, dinner, during, in_kitchen, offered_keys, open_terminal, refusal, screen_of,
  shows, while_fish_bakes,
}

test "a terminal says when a report wasn't saved, and hides times that it can't read"
    with scenarios {
  in_kitchen(() => {
    fish = open_terminal("fish")
    scenarios.set_disk_fault(:full)
    fish.type_text("\r")
    expect shows(fish, "That wasn't confirmed") and shows(fish, "Start Bake now")
    scenarios.set_disk_fault(:ok)

    during(:damage, () => {
      expect shows(fish, "No times can be shown") and not screen_of(fish).contains("Bake")
    })

    expect shows(fish, "Start Bake now")
  })
}

test "a terminal hides its times while the lock is held for too long, and carries on"
    with scenarios {
  while_fish_bakes(() => {
    rice = open_terminal("rice")
    scenarios.set_disk_fault(:slow(10s))  // The command has the lock for the two syncs of its save.
    slow = start_command("more fish 1m")
    hidden = "No times can be shown: another terminal is holding the plan"
    expect becomes_true(2m, () => screen_of(rice).contains(hidden))
    expect run_command("show") == refusal(3, "another terminal is holding the plan, so try again")

    expect slow.wait_for_exit(1m) == 0
    expect shows(rice, "Bake  31m  began")
  })
}

test "a terminal can be closed while the plan can't be read" with scenarios {
  while_fish_bakes(() => {
    fish = open_terminal("fish")
    during(:damage, () => {
      expect shows(fish, "No times can be shown")
      close_terminal(fish, each(:quit, :control_c))
    })

    expect fish.stdout().contains("If Fish has begun, it stays in the plan.")
  })
}

// Has a command hold the lock for 20 seconds, and types once the cook's screen has stopped counting
// down to wait for it.
fn type_while_held_up(cook: HostProcess, keys: Str) {
  // On a real terminal the key is read at once. If that took any time, the key would stay behind
  // the screen's overdue timer until the lock was free, and be saved then.
  sim.set_max_delay(0ms)
  scenarios.set_disk_fault(:slow(10s))
  slow = start_command("more fish 1m")
  expect becomes_true(2m, () => {
    seen = screen_of(cook)
    consistently(1.5s, () => screen_of(cook) == seen)
  })

  expect screen_of(cook).contains("(yours)")
  cook.type_text(keys)
  expect slow.wait_for_exit(1m) == 0
  scenarios.set_disk_fault(:ok)
  scenarios.wait(30s)  // A report that was on its way would be saved by now.
}

test "a start that's pressed while the lock is held for too long isn't lost in silence"
    with scenarios {
  while_fish_bakes(() => {
    rice = open_terminal("rice")
    type_while_held_up(rice, "\r")
    expect shows(rice, "Bake  31m  began") and shows(rice, "Rice (yours): Start Rinse in")
    expect shows(rice, "wasn't recorded")
  })
}

// Between them, these two offer every key.
table Stage | typed: Str | key_count: Int {
  rinsing   | "\rl"      | 6
  ready     | "\rd\rd"   | 3
}

test "whichever key is pressed while the plan can't be read, the cook is told that it was lost"
    with scenarios {
  stage = each(Stage.all)
  key_index = each(0..stage.key_count)
  is_locked = each(false, true)
  while_fish_bakes(() => {
    _ = dinner("done fish")
    rice = open_terminal("rice")
    rice.type_text(stage.typed)
    scenarios.wait(1s)
    keys = offered_keys(rice)
    expect keys.size == stage.key_count

    if is_locked {
      type_while_held_up(rice, keys[key_index])
    } else {
      during(:damage, () => {
        expect shows(rice, "No times can be shown")
        rice.type_text(keys[key_index])
        scenarios.wait(1s)
      })
    }

    expect shows(rice, "Rice (yours)")
    expect consistently(2s, () => screen_of(rice).contains("wasn't recorded"))
  })
}
