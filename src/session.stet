// One cook's terminal: what it last read of the plan, and what its keys do. Each report is saved
// at once, so it may close at any time.
import io
import zone { Zone }
import ./board { Board }
import ./dish { Dish }
import ./kitchen { Kitchen, Snapshot }
import ./messages
import ./plan { Change, Report }
import ./wall_clock { WallClock }
import ./warnings

// `own` is the position of this terminal's dish.
pub data Sight { snapshot: Snapshot, board: Board, own: Size }

pub type State =
  | cooking(Sight)
  // The old times are hidden, since the others may have moved them.
  | unreadable(reason: Text)
  // The dish was served or dropped.
  | gone

// Asks whether to start the step at this position in spite of a warning.
pub data Question { step: Size, title: Text, warning: Text }

pub type Session {
  kitchen: Kitchen,
  zone: Zone,
  pub readonly name: Text,
  pub readonly state: State = :gone,
  pub readonly question: Question? = none,
  // Why the last key did nothing.
  pub readonly notice: Text = "",
}

pub fn Sight.dish(self) -> read Dish { @snapshot.plan.dishes[@own] }

pub fn Session.new(kitchen: Kitchen, zone: Zone, name: Str) -> Session {
  var session = Session { kitchen, zone, name }
  session.refresh()
  session
}

pub fn Session.refresh(edit self) {
  snapshot = @kitchen.look() catch e {
    @state = :unreadable(match e {
      kitchen.Trouble(trouble) => messages.for_trouble(trouble)
      io.Error(error) => messages.for_file(error)
    })

    return
  }

  @see(snapshot)
}

pub fn Session.report(edit self, report: Report) { @apply(:report(@name, report)) }

// Starts the next step that the cook can see, or asks first if that would do harm.
pub fn Session.start(edit self, sight: Sight) {
  step = sight.dish().runs.size
  warning = warnings.before_start(sight.snapshot.plan.dishes, sight.own, sight.snapshot.now)
    else return @report(:start_step(step))

  @question = Question { step, title: sight.dish().steps[step].title, warning }
}

pub fn Session.answer(edit self, is_yes: Bool) {
  if @question.take() is some(question) and is_yes { @report(:start_step(question.step)) }
}

pub fn Session.serve(edit self) { @apply(:serve) }

// Says what becomes of the dish now that this terminal is closing.
pub fn Session.farewell(edit self) -> Text {
  @refresh()
  match @state {
    :cooking(sight) if sight.dish().has_begun() or not sight.dish().is_from_terminal =>
      "{@name} stays in the plan. Cook the same recipe to take it up again."
    :cooking(_) => "{@name} hadn't begun, so it has left the plan."
    :unreadable(_) => "If {@name} has begun, it stays in the plan."
    :gone => "{@name} has been served or dropped."
  }
}

fn Session.apply(edit self, change: Change) {
  snapshot = @kitchen.apply(change) catch e {
    @notice = match e {
      plan.Problem(problem) => messages.for_problem(problem)
      kitchen.Trouble(trouble) => messages.for_trouble(trouble)
      // A save can fail after it has taken effect, so the board is what tells.
      io.Error(error) => "That wasn't confirmed, so check the board: {messages.for_file(error)}"
    }

    return
  }

  @notice = ""
  @see(snapshot)
}

fn Session.see(edit self, snapshot: Snapshot) {
  own = snapshot.plan.find(@name) else {
    @state = :gone
    return
  }

  board = Board.new(snapshot.plan.dishes, WallClock { zone: @zone, now: snapshot.now })
  @state = :cooking(Sight { snapshot, board, own })
}
