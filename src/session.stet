// One cook's terminal: what it last read of the plan, and what its keys do. Each report is saved
// at once, so it may close at any time.
import io
import zone { Zone }
import ./bell { Bell }
import ./board { Board }
import ./dish { Dish }
import ./key_guard { KeyGuard, Surprise }
import ./kitchen { Kitchen, Snapshot }
import ./messages
import ./plan { Change, Report }
import ./times { Span }
import ./wall_clock { WallClock }
import ./warnings { Harm, Warning }

// `own` is the position of this terminal's dish.
pub data Sight { snapshot: Snapshot, board: Board, own: Size }

pub type State =
  | cooking(Sight)
  // The old times are hidden, since the others may have moved them.
  | unreadable(reason: Text)
  // The dish was served or dropped.
  | gone

// Asks whether to start the step at this position in spite of a warning.
pub data Question { step: Size, title: Text, warning: Warning }

// Returns none if the step has begun, or if starting it would do no harm.
fn question_about(name: Str, step: Size, snapshot: Snapshot, zone: Zone) -> Question? {
  own = try snapshot.plan.find(name)
  dish = snapshot.plan.dishes[own]
  if dish.runs.size != step { return none }
  clock = WallClock { zone, now: snapshot.now }
  warning = try warnings.before_start(snapshot.plan.dishes, own, snapshot.plan.mealtime, clock)
  Question { step, title: dish.steps[step].title, warning }
}

// Fails with the question to ask, if the change is a start with a harm that wasn't accepted.
fn check_harms(change: Change, accepted: [Harm], snapshot: Snapshot, zone: Zone) {
  :report(name, :start_step(step)) = change else return
  question = question_about(name, step, snapshot, zone) else return
  if question.warning.harms.any(harm => not accepted.has(harm)) { fail question }
}

pub type Session {
  kitchen: Kitchen,
  zone: Zone,
  pub readonly name: Text,
  pub readonly state: State = :gone,
  pub readonly question: Question? = none,
  // This terminal's dish as it was last seen, to tell it from a later one of its name.
  last_seen: Dish? = none,
  pub readonly guard: KeyGuard,
  pub readonly bell: Bell = Bell.new(),
  // Why the last key did nothing, or that joining cleared an old dinner.
  pub readonly notice: Text = "",
}

pub fn Sight.dish(self) -> read Dish { @snapshot.plan.dishes[@own] }

pub fn Session.new(kitchen: Kitchen, zone: Zone, name: Str, joined: Snapshot) -> Session {
  var session = Session { kitchen, zone, name, guard: KeyGuard.new(name, joined) }
  if joined.has_cleared_dinner { session.notice = messages.dinner_was_cleared }
  session.take_in(joined)
  session
}

// Reads the plan again, and returns true if there's a new reason to call the cook.
pub fn Session.check_for_news(edit self) -> Bool {
  before = copy @bell
  @refresh()
  if @state is :unreadable(_) { @bell.follow_clock(Clock.now().seconds()) }
  @bell.has_news_since(before)
}

// Counts a beat of the guard's timer, and shows the plan that the guard held back once it lets go.
// Returns true if there's a new reason to call the cook.
pub fn Session.count_beat(edit self) -> Bool {
  snapshot = @guard.count_beat() else return false
  before = copy @bell
  @show(snapshot)
  @bell.has_news_since(before)
}

fn Session.refresh(edit self) {
  // To wait for the lock again would make the timer late, and the next tick tries anyway.
  wait = if @state is :unreadable(_) { 0s } else { kitchen.lock_wait }
  snapshot = @kitchen.look(wait) catch e {
    return @lose_sight(match e {
      kitchen.Trouble(trouble) => messages.for_trouble(trouble)
      io.Error(error) => messages.for_file(error)
    })
  }

  @show_or_hold_back(snapshot)
}

fn Session.lose_sight(edit self, reason: Str) {
  @state = :unreadable(reason)
  _ = @guard.release()
  @question = none
}

pub fn Session.report(edit self, report: Report) { @apply(:report(@name, report)) }

// Starts the next step that the cook can see, or asks first if that would do harm.
pub fn Session.start(edit self, sight: Sight) {
  step = sight.dish().runs.size
  @question = question_about(@name, step, sight.snapshot, @zone)
  if @question is none { @report(:start_step(step)) }
}

pub fn Session.answer(edit self, is_yes: Bool) {
  if @question.take() is some(question) and is_yes {
    @apply(:report(@name, :start_step(question.step)), accepted: question.warning.harms)
  }
}

pub fn Session.postpone(edit self, by: Span) { @apply(:postpone(by)) }

pub fn Session.serve(edit self) { @apply(:serve) }

// The notice outlasts the trouble, so it's still there for a cook who had turned away.
pub fn Session.tell_of_lost_key(edit self) {
  @notice = "Your last key wasn't recorded, because the plan couldn't be read."
}

// Says that the last key wasn't recorded, if a step has begun that the screen doesn't show yet.
pub fn Session.tell_of_unseen_start(edit self) {
  if @guard.unseen_start() is some(surprise) { @notice = surprise.notice() }
}

// Says what becomes of the dish now that this terminal is closing.
pub fn Session.farewell(edit self) -> Text {
  @refresh()
  if @guard.release() is some(snapshot) { @show(snapshot) }
  match @state {
    :cooking(sight) if sight.dish().has_begun() or not sight.dish().is_from_terminal =>
      "{@name} stays in the plan. Cook the same recipe to take it up again."
    :cooking(_) => "{@name} hadn't begun, so it has left the plan."
    :unreadable(_) => "If {@name} has begun, it stays in the plan."
    :gone => "{@name} has been served or dropped."
  }
}

// The screen may be out of date by now, so a report's step and a start's harms are checked again
// under the lock.
fn Session.apply(edit self, change: Change, accepted: [Harm] = []) {
  @guard.note_key()
  snapshot = @kitchen.apply_checked(change, latest => {
    @guard.check(change, latest)
    check_harms(change, accepted, latest, @zone)
  }) catch e {
    // Otherwise each key that was typed behind this one would wait for the lock too.
    if e is io.Error(error) and error.reason is :busy { @lose_sight(messages.for_file(error)) }
    @notice = match e {
      Question(question) => {
        @question = question
        return
      }
      Surprise(surprise) => surprise.notice()
      plan.Problem(problem) => messages.for_problem(problem)
      kitchen.Trouble(trouble) => messages.for_trouble(trouble)
      // A save can fail after it has taken effect, so the board is what tells.
      io.Error(error) => "That wasn't confirmed, so check the board: {messages.for_file(error)}"
    }

    return
  }

  @notice = ""
  before = copy @bell
  is_own_start = change is :report(_, :start | :start_step(_))
  if is_own_start { @show(snapshot) } else { @show_or_hold_back(snapshot) }

  // What a cook has just done is no news, but a timer that ended during the wait for the lock is.
  @bell.keep_timer_of(before)
}

fn Session.show_or_hold_back(edit self, snapshot: Snapshot) {
  if not @guard.try_hold_back(snapshot) { @show(snapshot) }
}

fn Session.show(edit self, snapshot: Snapshot) {
  @guard.mark_shown(snapshot)
  @take_in(snapshot)
}

// Brings the question, the board and the bell up to date.
fn Session.take_in(edit self, snapshot: Snapshot) {
  if @question.take() is some(open) {
    latest = question_about(@name, open.step, snapshot, @zone)
    if latest?.title == open.title { @question = latest }
  }

  own = @find_own(snapshot) else {
    @state = :gone
    return
  }

  clock = WallClock { zone: @zone, now: snapshot.now }
  board = Board.new(snapshot.plan.dishes, snapshot.plan.mealtime, clock)
  sight = Sight { snapshot, board, own }
  @last_seen = sight.dish()
  @bell.follow(sight)
  @state = :cooking(sight)
}

// The dish that clears an old dinner can have this one's name, but it isn't this terminal's.
fn Session.find_own(self, snapshot: Snapshot) -> Size? {
  own = try snapshot.plan.find(@name)
  is_replaced = @last_seen is some(known)
    and known.is_over(snapshot.now)
    and snapshot.plan.dishes[own].runs.first()?.start != known.runs[0].start

  if is_replaced { none } else { own }
}
