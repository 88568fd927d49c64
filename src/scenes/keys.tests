// A key goes only to the step that its cook saw, however far the screen is behind the plan.
import server/scenarios { HostProcess, start_command, write_file }
import ./helpers {
  bread_text, dinner, during, edit_recipe, in_the_evening, open_terminal, saved_dishes, saved_plan,
  screen_of, set_clock, shows,
}

const roast_was_unseen = "wasn't recorded, because Roast began before this screen showed it."

// The scene gets Chicken's terminal, just after its cook has begun the seasoning with Enter.
fn while_chicken_is_seasoned(scene: fn(HostProcess)) {
  in_the_evening(() => {
    _ = dinner("add rice")
    chicken = open_terminal("chicken")
    chicken.type_text("\r")
    expect shows(chicken, "Season the thighs has")
    scene(chicken)
  })
}

test "a key doesn't reach a step that its screen hasn't shown as begun" with scenarios {
  while_chicken_is_seasoned(chicken => {
    _ = dinner("start chicken")
    saved = saved_plan()
    expect screen_of(chicken).contains("Season the thighs has")
    chicken.type_text(each("d", "m", "a"))
    expect shows(chicken, "Roast has") and saved_plan() == saved
    expect shows(chicken, roast_was_unseen) and not screen_of(chicken).contains("no longer")

    chicken.type_text("d")
    expect shows(chicken, "Chicken (yours): Done.")
    expect not screen_of(chicken).contains("wasn't recorded")
  })
}

test "the key l doesn't delay the step after the one that its screen shows as next" with scenarios {
  in_the_evening(() => {
    write_file("bread", bread_text)
    bread = open_terminal("bread")
    bread.type_text("\r")
    expect shows(bread, "Knead has")
    _ = dinner("start bread")
    saved = saved_plan()
    expect screen_of(bread).contains("Knead has")
    bread.type_text("l")
    expect shows(bread, "Rise has") and saved_plan() == saved
    expect shows(bread, "wasn't recorded, because Rise began")
  })
}

test "the key o ends a delay, even of a step that its screen doesn't yet show as next"
    with scenarios {
  in_the_evening(() => {
    rice = open_terminal("rice")
    rice.type_text("l")
    expect shows(rice, "Rinse is delayed")
    set_clock("18:00:00")
    for command in ["start rice", "delay rice 5m"] { _ = dinner(command) }
    expect screen_of(rice).contains("Rinse is delayed")

    rice.type_text("o")
    expect shows(rice, "2m  began 18:00:00  ends 18:02:00") and shows(rice, "15m  start 18:02:00")
    expect saved_dishes()[0].held_until is none and not screen_of(rice).contains("is delayed")
    expect not screen_of(rice).contains("wasn't recorded")
  })
}

test "a key that's sent along with the cook's own Enter reaches that step" with scenarios {
  in_the_evening(() => {
    chicken = open_terminal("chicken")
    chicken.type_text("\rm")
    expect shows(chicken, "Season the thighs   6m  began")
  })
}

// What the stew's screen shows, and what another terminal then does to the stew.
table Elsewhere | shown_starts: Int | at: Str    | commands: Str {
  first_step    | 0                 | "18:01:00" | "start stew"
  while_running | 1                 | "18:01:00" | "start stew"
  after_timer   | 1                 | "18:06:00" | "start stew"
  last_step     | 1                 | "18:01:00" | "start stew, start stew"
  begun_again   | 1                 | "18:01:00" | "drop stew, add stew, start stew"
}

// How the terminal may read the plan between the press of a key and its turn.
type Interlude = nothing | same_key | other_key | refresh

fn type_during_refresh(cook: HostProcess, keys: Str) {
  during(:held_lock, () => {
    scenarios.wait(1s)  // The refresh is waiting for the lock by now.
    cook.type_text(keys)
  })
}

test "whatever is typed before the screen shows another terminal's start, the dish stays as it is"
    with scenarios {
  set_time_limit(120s)
  elsewhere = each(Elsewhere.all)
  interlude = each(Interlude.all)
  keys = each("d", "m", "a", "l", "\ry")
  in_the_evening(() => {
    write_file("stew", "dish Stew\n" + "step 5m Stir\nwait at most 1h\n".repeat(3))
    for command in ["at 18:15", "add stew"] { _ = dinner(command) }
    for _ in 0..elsewhere.shown_starts { _ = dinner("start stew") }
    set_clock(elsewhere.at)
    stew = open_terminal("stew")
    shown = screen_of(stew)
    for command in elsewhere.commands.split_text(", ") { _ = dinner(command) }
    begun = saved_dishes()
    expect screen_of(stew) == shown

    match interlude {
      :nothing => stew.type_text(keys)
      :same_key => stew.type_text(keys + keys)
      :other_key => stew.type_text("p{keys}")
      :refresh => type_during_refresh(stew, keys)
    }

    scenarios.wait(1s)
    expect saved_dishes() == begun
    expect keys == "\ry" or screen_of(stew).contains("wasn't recorded, because Stir began")
  })
}

test "a key that's typed before the screen opens doesn't reach a step that has begun"
    with scenarios {
  in_the_evening(() => {
    for command in ["add chicken", "start chicken", "start chicken"] { _ = dinner(command) }
    begun = saved_dishes()
    chicken = start_command("cook chicken", has_terminal: true)
    chicken.type_text(each("d", "m", "a", "l"))
    expect shows(chicken, roast_was_unseen) and shows(chicken, "Roast has")
    expect saved_dishes() == begun
  })
}

test "an Enter that waits behind a refresh can't start a step that an update has just put in"
    with scenarios {
  in_the_evening(() => {
    rice = open_terminal("rice")
    edit_recipe("rice", "step 2m Rinse", "step 20m Soak\nstep 2m Rinse")
    _ = dinner("update rice")
    expect not screen_of(rice).contains("Soak")
    type_during_refresh(rice, "\r")
    expect shows(rice, "Nothing was started, because the next step is now Soak.")
    expect not saved_dishes()[0].has_begun()
  })
}
