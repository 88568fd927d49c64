// When the bell rings, with the plan and without it.
import server/scenarios { HostProcess, becomes_true, consistently, write_file }
import ./helpers {
  Blackout, bells, during, in_kitchen, in_the_evening, open_terminal, screen_of, set_clock, shows,
  wait_until, with_soup_made_early,
}

test "the bell rings once for a due step, a timer, a conflict and dinner" with scenarios {
  in_kitchen(() => {
    write_file("egg", "dish Egg\nstep 20s Boil\nwait 5s to 10s")
    write_file("toast", "dish Toast\nstep 10s Toast\nwait at most 1m")
    egg = open_terminal("egg")
    egg.type_text("\r")
    toast = open_terminal("toast")
    scenarios.wait(12s)
    expect (bells(egg), bells(toast)) == (0, 0)

    scenarios.wait(5s)  // The toast is due at 15s.
    expect (bells(egg), bells(toast)) == (0, 1)
    toast.type_text("\r")
    scenarios.wait(5s)  // The egg's timer ends at 20s.
    expect (bells(egg), bells(toast)) == (1, 1)
    scenarios.wait(7s)  // The toast's timer ends at 27s, and with it the dinner is ready.
    expect (bells(egg), bells(toast)) == (2, 2)
    scenarios.wait(20s)  // The egg has stood too long after 30s.
    expect (bells(egg), bells(toast)) == (3, 3)
  })
}

test "a dinner that's made early is ready, and rings, at the set start" with scenarios {
  with_soup_made_early(() => {
    set_clock("18:59:58")
    soup = open_terminal("soup")
    wait_until("18:59:59.900")
    expect bells(soup) == 0 and screen_of(soup).contains("Dinner is at 19:00:00, in 1s.")
    expect shows(soup, "Dinner is ready. Serve it now.")
    expect consistently(2s, () => bells(soup) == 1)
  })
}

// The egg's timer ends at 18:01:00, and nothing else is due for ten minutes.
fn while_egg_boils(wait: Str, scene: fn(HostProcess)) {
  in_the_evening(() => {
    write_file("egg", "dish Egg\nstep 1m Boil\nwait {wait}")
    egg = open_terminal("egg")
    set_clock("18:00:00")
    egg.type_text("\r")
    expect shows(egg, "ends 18:01:00")
    scene(egg)
  })
}

const boil_has_ended = "Boil's timer has ended."

test "the bell rings when the plan can't be read, and then for the running timer" with scenarios {
  while_egg_boils("at least 10m", egg => {
    wait_until("18:00:10")
    during(each(Blackout.all), () => {
      wait_until("18:00:16")
      expect bells(egg) == 1
      wait_until("18:00:59")
      expect bells(egg) == 1 and not screen_of(egg).contains("Boil")
      wait_until("18:01:10")
      expect bells(egg) == 2 and screen_of(egg).contains(boil_has_ended)
      expect not screen_of(egg).contains("18:")
      wait_until("18:02:00")
    })

    expect shows(egg, "Dinner is at 18:11:00") and not screen_of(egg).contains(boil_has_ended)
    expect consistently(10s, () => bells(egg) == 2)
  })
}

test "whenever the plan is lost, and whatever is typed, the timer rings once within ten seconds"
    with scenarios {
  while_egg_boils("10m to 20m", egg => {
    set_clock(each("18:00:45", "18:00:52", "18:00:57", "18:00:59"))
    scenarios.wait(300ms)
    var rung = 0
    during(each(Blackout.all), () => {
      egg.type_text(each("", "a", "mmmm"))  // Each of these keys might wait for the lock.
      wait_until("18:00:59.999")
      rung = bells(egg)
      expect rung == screen_of(egg).count("No times can be shown")
      wait_until("18:01:10")
      expect bells(egg) == rung + 1 and screen_of(egg).contains(boil_has_ended)
      scenarios.wait(12s)
    })

    expect shows(egg, "ended 18:01:00") and consistently(2s, () => bells(egg) == rung + 1)
  })
}

test "a timer that ends while a key waits for the lock still rings" with scenarios {
  while_egg_boils("10m to 20m", egg => {
    set_clock("18:00:58")
    during(:held_lock, () => {
      egg.type_text("a")
      scenarios.wait(4s)
    })

    expect shows(egg, "ended 18:01:00") and becomes_true(1s, () => bells(egg) == 1)
  })
}

test "each new trouble rings, but not for a timer that had already rung" with scenarios {
  while_egg_boils("at least 10m", egg => {
    set_clock("18:01:00")
    expect becomes_true(1s, () => bells(egg) == 1)
    for troubles in 1..=2 {
      during(each(Blackout.all), () => {
        scenarios.wait(12s)
        expect bells(egg) == 1 + troubles and not screen_of(egg).contains("Boil")
      })

      expect shows(egg, "ended 18:01:00") and bells(egg) == 1 + troubles
    }
  })
}
