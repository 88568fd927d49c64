// dinner [--kitchen FOLDER] COMMAND
import cli
import io
import screen_io { ScreenIo }
import settings
import system
import terminal
import zone { Zone }
import extra/term_ui as ui
import ./board { Board }
import ./kitchen { Kitchen, Snapshot }
import ./mealtime
import ./messages
import ./plan { Change, Report }
import ./recipe { Recipe }
import ./session { Session }
import ./times { Span }
import ./view
import ./wall_clock { WallClock }

// Times several cooks' dishes so that they reach the table together.
data Options {
  kitchen: cli.File?,  // the folder that the cooks share (default: ~/.local/state/dinner)
  command: Command,
}

type Command =
  | cook(recipe: cli.File)         // follow a recipe in this terminal, or take its dish up again
  | add(recipe: cli.File)          // add a dish that has no terminal of its own
  | update(recipe: cli.File)       // give a dish in the plan its file's steps and waits
  | show                           // print what to do next for each dish
  | start(dish: Text)              // the dish's next step begins now
  | done(dish: Text)               // its running step has ended early
  | more(dish: Text, time: Text)   // its latest step needs this much longer, such as 5m
  | delay(dish: Text, time: Text)  // its next step will start this much later, or with 0, on time
  | allow(dish: Text, time: Text)  // it may stand this much longer after its latest step
  | drop(dish: Text)               // take a dish out of the plan, even if it's cooking
  | at(time: List<Text>)           // say when dinner is, such as 19:00, 19:00 to 19:30 or any
  | postpone(time: Text)           // move the set time this much later
  | serve                          // everything is on the table, so clear the plan

Options is cli.Cli { kitchen as "-k --kitchen FOLDER", command as "COMMAND" }

// The claims on `Kitchen.commit` cover every save, since nothing else can write or remove the plan.
claim never uses Kitchen.save except [Kitchen.commit]
claim never uses files except [files.read, io.lock, io.make_folders, Kitchen.save]

// How long the screen has to close after a signal.
const time_to_stop = 5s

// A mistake in what the cook typed, or in the recipe that it names.
data BadInput { message: Text }

fn default_folder() -> Path {
  settings.path("XDG_STATE_HOME/dinner")
    else settings.path("HOME/.local/state/dinner")
    else fail BadInput { message: "HOME isn't set, so name a folder with --kitchen" }
}

fn read_recipe(file: cli.File) -> Recipe {
  text = io.read_text(file.path()) catch e { fail BadInput { message: "{e}" } }
  recipe.parse(text) catch e {
    fail BadInput { message: "{file}:{e.line_number}: {e.mistake.message}" }
  }
}

fn read_span(text: Str) -> Span {
  times.parse_span(text) else fail BadInput { message: "expected {times.span_help}" }
}

// It's for the plan to refuse one that's too long, by the time that it would set.
fn read_postponement(text: Str) -> Size {
  times.parse_seconds(text) else fail BadInput { message: "expected {times.span_help}" }
}

fn read_mealtime(words: [Text], local: Zone) -> Change {
  request = mealtime.parse(words.join(" "), local, Clock.now()) catch mistake {
    fail BadInput { message: mistake.message }
  }

  :set_time(request else return :remove_time)
}

fn report_on(dish: Str, report: Report) -> Change {
  :report(recipe.with_plain_spaces(dish), report)
}

fn cook(kitchen: Kitchen, local: Zone, recipe: Recipe) {
  // However the screen closes, it gives up no dish.
  claim before Kitchen.commit(_, change) { change is not :drop(_) }

  if not Terminal.is_terminal(:input) or not Terminal.is_terminal(:output) {
    fail BadInput { message: "cook needs a terminal, but add doesn't" }
  }

  (_seat, joined) = kitchen.join(recipe)
  var session = Session.new(kitchen, local, recipe.name, joined)
  (_, received) = terminal.full_screen(time_to_stop, screen => with ScreenIo = screen.io() {
    ui.run(edit session, (edit draft, edit provider) => with ui.View = edit provider {
      view.show(edit draft)
    })
  }) catch e {
    fail BadInput { message: "can't use the terminal: {e}" }
  }

  // After a hangup there's nowhere to print.
  if received is some(signal) { return Signals.exit_with_signal(signal) }
  Console.print(session.farewell())
}

fn update(kitchen: Kitchen, recipe: Recipe) -> Snapshot {
  snapshot = kitchen.apply(:update(recipe))
  own = snapshot.plan.find(recipe.name) else panic("it was just updated")
  if messages.for_kept_timer(snapshot.plan.dishes[own], recipe) is some(message) {
    io.print_error("dinner: {message}")
  }

  snapshot
}

fn run(options: Options) {
  folder = options.kitchen?.path() else default_folder()
  kitchen = Kitchen { folder }
  local = zone.local(system.time_zone()) catch e { fail BadInput { message: "{e}" } }
  snapshot = match options.command {
    :cook(file) => return cook(kitchen, local, read_recipe(file))
    :add(file) => kitchen.apply(:add(read_recipe(file)))
    :update(file) => update(kitchen, read_recipe(file))
    :show => kitchen.look()
    :start(dish) => kitchen.apply(report_on(dish, :start))
    :done(dish) => kitchen.apply(report_on(dish, :done))
    :more(dish, time) => kitchen.apply(report_on(dish, :more(read_span(time))))
    :delay(dish, time) => kitchen.apply(report_on(dish, :delay(read_span(time))))
    :allow(dish, time) => kitchen.apply(report_on(dish, :allow(read_span(time))))
    :drop(dish) => kitchen.apply(:drop(recipe.with_plain_spaces(dish)))
    :at(words) => kitchen.apply(read_mealtime(words, local))
    :postpone(time) => kitchen.apply(:postpone(read_postponement(time)))
    :serve => kitchen.apply(:serve)
  }

  if snapshot.has_cleared_dinner { Console.print(messages.dinner_was_cleared) }
  clock = WallClock { zone: local, now: snapshot.now }
  Console.print(Board.new(snapshot.plan.dishes, snapshot.plan.mealtime, clock).text().trim_end())
}

fn report_error(exit_code: u8, message: Str) -> u8 {
  io.report(exit_code, "dinner: {system.unquoted_line(message)}")
}

fn main() -> u8 {
  options = cli.read<Options>("dinner") catch e { return cli.report(e) }
  run(options) catch e {
    return match e {
      plan.Problem(problem) => report_error(1, messages.for_problem(problem))
      kitchen.SeatTaken(seat) => report_error(1, "{seat.name} is open in another terminal")
      BadInput(bad) => report_error(2, bad.message)
      settings.Invalid(invalid) => report_error(2, "{invalid}")
      kitchen.Trouble(trouble) => report_error(3, messages.for_trouble(trouble))
      io.Error(error) => report_error(3, messages.for_file(error))
    }
  }

  0
}
