// What the scenes share. A scene is a test that runs the real main on a simulated machine.
import io
import json
import sim
import time
import extra/tui
import server/scenarios {
  CommandResult, HostProcess, becomes_true, read_file, run_command, start_command, write_file,
}
import ../dish { Dish }
import ../main
import ../plan { Plan }
import ../samples { fish_text, salad_text }

// ---- The machine and its recipes ----

pub const sample_recipes = embed "../../recipes/"

// Runs the scene with no plan yet. The sample recipes are in the files beans, chicken and rice, and
// there are two of one step, in fish and salad.
pub fn in_kitchen(scene: fn()) {
  files = sample_recipes.map(((name, text)) => (name.trim_suffix(".txt"), text))
    + [("fish", fish_text.bytes), ("salad", salad_text.bytes)]
  scenarios.run(main.main, autostart: false, settings: ["HOME=home"], files: files, scene)
}

// Runs the scene on a clock that stands at 18:00:00.
pub fn in_the_evening(scene: fn()) {
  in_kitchen(() => {
    sim.set_max_delay(0ms)  // These scenes are timed to the second.
    set_clock("18:00:00")
    scene()
  })
}

// Runs the scene from this time on 2027-01-08.
pub fn on_january_8(time_of_day: Str, scene: fn()) {
  in_the_evening(() => {
    wanted = time.parse("2027-01-08T{time_of_day}Z") else panic("it's a time")
    scenarios.move_clock(wanted - scenarios.main_host().run_function(() => Clock.now()))
    scene()
  })
}

pub fn while_fish_bakes(scene: fn()) {
  in_kitchen(() => {
    for command in ["add fish", "add rice", "start fish"] { _ = dinner(command) }
    write_file("pilaf", "dish Rice\nstep 3m Toast\nstep 15m Simmer")
    scene()
  })
}

pub fn while_beans_are_too_early(scene: fn()) {
  in_the_evening(() => {
    for dish in ["chicken", "rice", "beans"] { _ = dinner("add {dish}") }
    for dish in ["chicken", "beans", "beans"] { _ = dinner("start {dish}") }
    scene()
  })
}

// The soup is set for 19:00:00, but is cooked at 10:00:00, and nobody serves it.
pub fn with_soup_made_early(scene: fn()) {
  on_january_8("10:00:00", () => {
    write_file("soup", "dish Soup\nstep 20m Simmer")
    for command in ["at 19:00", "add soup", "start soup"] { _ = dinner(command) }
    scene()
  })
}

pub const bread_text = """
  dish Bread
  step 5m Knead
  step 1h Rise
  step 2m Knead
  step 45m Rise
  step 30m Bake

  """

pub fn edit_recipe(file: Str, from: Str, to: Str) {
  text = read_file(file) else panic("it's there")
  expect text.contains(from)
  write_file(file, text.replace(from, to))
}

// ---- The clock ----

// Returns how long it is until the clock next shows this.
fn time_until(time_of_day: Str) -> Duration {
  wanted = time.TimeOfDay.parse(time_of_day) else panic("it's a time of day")
  now = scenarios.main_host().run_function(() => Clock.now())
  Duration.from_ms((wanted.ms_since_midnight() - now.ms()).floor_mod(24h.ms()))
}

pub fn set_clock(time_of_day: Str) { scenarios.move_clock(time_until(time_of_day)) }

pub fn wait_until(time_of_day: Str) { scenarios.wait(time_until(time_of_day)) }

// ---- Commands, and the boards that they print ----

// Runs a command that has to succeed, and returns what it prints.
pub fn dinner(arguments: Str) -> Text {
  result = run_command(arguments)
  expect result.exit_code == 0 and result.stderr == ""
  result.stdout
}

pub fn refusal(exit_code: Int, message: Str) -> CommandResult {
  CommandResult { exit_code, stderr: "dinner: {message}\n" }
}

// Returns what the board says of this step after its length.
pub fn times_of(title: Str, board: Str) -> Text {
  rows = board.lines().filter(line => not line.contains(" is delayed until "))
  line = rows.last_where(line => line.starts_with("  {title}")) else panic("it's there")
  line.cut_text("  start ").1 else panic("it has a start")
}

// ---- The saved plan ----

const plan_folder = "home/.local/state/dinner/"
pub const plan_file = "{plan_folder}plan.json"

pub fn saved_plan() -> Text { read_file(plan_file) else panic("it was saved") }

// Saves a plan that today's program wouldn't, such as an old or a damaged one.
pub fn save_plan(text: Str) {
  scenarios.main_host().run_function(() => io.make_folders(plan_folder))
  write_file(plan_file, text)
}

// Saves a plan with no set time. Each dish is its name, and the JSON of its other fields.
pub fn save_dishes(dishes: [(Str, Str)]) {
  objects = dishes.map(((name, fields)) => "\{\"name\":\"{name}\",{fields}}")
  save_plan(`{"dishes":[` + objects.join(",") + "]}")
}

pub fn saved_dishes() -> List<Dish> { json.decode_saved<Plan>(saved_plan()).dishes }

pub type Blackout = damage | held_lock

// Keeps the plan from being read for as long as the scene runs.
pub fn during(blackout: Blackout, scene: fn()) {
  match blackout {
    :damage => {
      saved = saved_plan()
      save_plan("[")
      scene()
      save_plan(saved)
    }
    :held_lock => {
      _lock = scenarios.main_host().run_function(() => io.lock(plan_folder))
      scene()
    }
  }
}

// ---- Terminals ----

pub fn open_terminal(recipe_file: Str) -> HostProcess {
  cook = start_command("cook {recipe_file}", has_terminal: true)
  expect shows(cook, "quit")
  cook
}

pub type Closing = quit | control_c | hang_up | terminate | kill | power_loss

pub fn close_terminal(cook: HostProcess, closing: Closing) {
  match closing {
    :quit => cook.type_text("q")
    :control_c => cook.type_text("\x03")
    :hang_up => cook.signal(:hup)
    :terminate => cook.signal(:term)
    :kill => cook.signal(:kill)
    :power_loss => scenarios.power_loss()
  }

  _ = cook.wait_for_exit(1s)
}

pub fn screen_of(cook: HostProcess) -> Text {
  var pane = tui.Pane.new(80, 24, 0)
  _ = pane.push(cook.terminal_output().bytes)
  pane.frame(0).text()
}

pub fn shows(cook: HostProcess, text: Str) -> Bool {
  becomes_true(1s, () => screen_of(cook).contains(text))
}

// Returns the keys that the screen offers, other than the one that quits.
pub fn offered_keys(cook: HostProcess) -> List<Text> {
  help = screen_of(cook).lines().last_where(line => line.contains("q quit")) else ""
  names = help.trim().split_text("  ").map(entry => Text(entry.cut(' ').0))
  names.filter(name => name != "q").map(name => if name == "enter" { "\r" } else { name })
}

pub fn bells(cook: HostProcess) -> Int { cook.terminal_output().count("\x07") }
