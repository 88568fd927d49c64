// One cook's terminal: what it last read of the plan, and what its keys do. Each report is saved
// at once, so it may close at any time.
import io
import zone { Zone }
import ./bell { Bell }
import ./board { Board }
import ./dish { Dish }
import ./kitchen { Kitchen, Snapshot }
import ./messages
import ./plan { Change, Report }
import ./times { Span }
import ./wall_clock { WallClock }
import ./warnings { Harm, Warning }

// `own` is the position of this terminal's dish.
pub data Sight { snapshot: Snapshot, board: Board, own: Size }

pub type State =
  | cooking(Sight)
  // The old times are hidden, since the others may have moved them.
  | unreadable(reason: Text)
  // The dish was served or dropped.
  | gone

// Asks whether to start the step at this position in spite of a warning.
pub data Question { step: Size, title: Text, warning: Warning }

// Returns none if the step has begun, or if starting it would do no harm.
fn question_about(name: Str, step: Size, snapshot: Snapshot, zone: Zone) -> Question? {
  own = try snapshot.plan.find(name)
  dish = snapshot.plan.dishes[own]
  if dish.runs.size != step { return none }
  clock = WallClock { zone, now: snapshot.now }
  warning = try warnings.before_start(snapshot.plan.dishes, own, snapshot.plan.mealtime, clock)
  Question { step, title: dish.steps[step].title, warning }
}

// What has happened to a dish that would send a key to another step than its cook meant.
type Surprise = begun(title: Text) | next_step(title: Text)

// A dish that was dropped and added again may have begun just as many steps, but at other times.
fn surprise_in(dish: Dish, shown: Dish?) -> Surprise? {
  if dish.latest() is some(latest)
      and (dish.runs.size != shown?.runs.size or latest.run.start != shown?.latest()?.run.start) {
    return :begun(latest.step.title)
  }

  next = try dish.next_step()
  if next.title == shown?.next_step()?.title { none } else { :next_step(next.title) }
}

fn Surprise.notice(self) -> Text {
  match self {
    :begun(title) =>
      "Your last key wasn't recorded, because {title} began before this screen showed it."
    :next_step(title) => "Nothing was started, because the next step is now {title}."
  }
}

// Fails with the question to ask, if the change is a start with a harm that wasn't accepted.
fn check_harms(change: Change, accepted: [Harm], snapshot: Snapshot, zone: Zone) {
  :report(name, :start_step(step)) = change else return
  question = question_about(name, step, snapshot, zone) else return
  if question.warning.harms.any(harm => not accepted.has(harm)) { fail question }
}

// A plan that has been read, and has a surprise for any keys that are waiting. It's quiet if none
// has been reported since the last `catch_up`.
data HeldBack { snapshot: Snapshot, is_quiet: Bool = false }

pub type Session {
  kitchen: Kitchen,
  zone: Zone,
  pub readonly name: Text,
  pub readonly state: State = :gone,
  pub readonly question: Question? = none,
  // This terminal's dish, as the screen last showed it.
  shown: Dish? = none,
  held_back: HeldBack? = none,
  // The dish had begun before this terminal opened, and is held back from keys that were typed
  // ahead.
  is_opening: Bool = false,
  pub readonly bell: Bell = Bell.new(),
  // Why the last key did nothing, or that joining cleared an old dinner.
  pub readonly notice: Text = "",
}

pub fn Sight.dish(self) -> read Dish { @snapshot.plan.dishes[@own] }

pub fn Session.new(kitchen: Kitchen, zone: Zone, name: Str, joined: Snapshot) -> Session {
  var session = Session { kitchen, zone, name }
  if joined.has_cleared_dinner { session.notice = messages.dinner_was_cleared }
  session.see(joined)
  session.is_opening = session.shown is some(dish) and dish.has_begun()
  if session.is_opening { session.held_back = HeldBack { snapshot: joined } }
  session
}

// Reads the plan again, and returns true if there's a new reason to call the cook.
pub fn Session.check_for_news(edit self) -> Bool {
  before = copy @bell
  @refresh()
  if @state is :unreadable(_) { @bell.follow_clock(Clock.now().seconds()) }
  @bell.has_news_since(before)
}

pub fn Session.is_behind(self) -> Bool { @held_back is not none }

// Says that nothing should be drawn yet, since a key that followed it would be refused.
pub fn Session.is_blank(self) -> Bool { @is_opening and @is_behind() }

// Shows the plan that was held back, if no key has been reported since the last call. Returns true
// if there's a new reason to call the cook.
pub fn Session.catch_up(edit self) -> Bool {
  edit held = @held_back else return false
  if not replace(edit held.is_quiet, true) { return false }

  before = copy @bell
  @see(held.snapshot)
  @bell.has_news_since(before)
}

fn Session.refresh(edit self) {
  // To wait for the lock again would make the timer late, and the next tick tries anyway.
  wait = if @state is :unreadable(_) { 0s } else { kitchen.lock_wait }
  snapshot = @kitchen.look(wait) catch e {
    return @lose_sight(match e {
      kitchen.Trouble(trouble) => messages.for_trouble(trouble)
      io.Error(error) => messages.for_file(error)
    })
  }

  @see_or_hold_back(snapshot)
}

fn Session.lose_sight(edit self, reason: Str) {
  @state = :unreadable(reason)
  @held_back = none
  @question = none
}

pub fn Session.report(edit self, report: Report) { @apply(:report(@name, report)) }

// Starts the next step that the cook can see, or asks first if that would do harm.
pub fn Session.start(edit self, sight: Sight) {
  step = sight.dish().runs.size
  @question = question_about(@name, step, sight.snapshot, @zone)
  if @question is none { @report(:start_step(step)) }
}

pub fn Session.answer(edit self, is_yes: Bool) {
  if @question.take() is some(question) and is_yes {
    @apply(:report(@name, :start_step(question.step)), accepted: question.warning.harms)
  }
}

pub fn Session.postpone(edit self, by: Span) { @apply(:postpone(by)) }

pub fn Session.serve(edit self) { @apply(:serve) }

// The notice outlasts the trouble, so it's still there for a cook who had turned away.
pub fn Session.refuse_key(edit self) {
  @notice = "Your last key wasn't recorded, because the plan couldn't be read."
}

// A key that isn't offered does nothing, but it may have been meant for a step that has just begun.
pub fn Session.ignore_key(edit self) {
  held = @held_back else return
  if @surprise(held.snapshot) is some(surprise) and surprise is :begun(_) {
    @notice = surprise.notice()
  }
}

// Says what becomes of the dish now that this terminal is closing.
pub fn Session.farewell(edit self) -> Text {
  @refresh()
  if @held_back.take() is some(held) { @see(held.snapshot) }
  match @state {
    :cooking(sight) if sight.dish().has_begun() or not sight.dish().is_from_terminal =>
      "{@name} stays in the plan. Cook the same recipe to take it up again."
    :cooking(_) => "{@name} hadn't begun, so it has left the plan."
    :unreadable(_) => "If {@name} has begun, it stays in the plan."
    :gone => "{@name} has been served or dropped."
  }
}

fn Session.surprise(self, snapshot: Snapshot) -> Surprise? {
  dish = snapshot.plan.dishes[try snapshot.plan.find(@name)]
  if @is_opening { surprise_in(dish, none) } else { surprise_in(dish, @shown) }
}

// Fails if the change would go to another step than the one that the cook saw.
fn Session.check_step(self, change: Change, snapshot: Snapshot) {
  :report(name, report) = change else return
  surprise = @surprise(snapshot) else return
  is_astray = match report {
    // The plan itself refuses a start at any other position.
    :start_step(position) =>
      snapshot.plan.find(name) is some(own) and snapshot.plan.dishes[own].runs.size == position
    :delay(0) => false
    :start | :done | :more(_) | :delay(_) | :allow(_) => surprise is :begun(_)
  }

  if is_astray { fail surprise }
}

// The screen may be out of date by now, so a report's step and a start's harms are checked again
// under the lock.
fn Session.apply(edit self, change: Change, accepted: [Harm] = []) {
  if edit @held_back is some(held) { held.is_quiet = false }
  snapshot = @kitchen.apply_checked(change, latest => {
    @check_step(change, latest)
    check_harms(change, accepted, latest, @zone)
  }) catch e {
    // Otherwise each key that was typed behind this one would wait for the lock too.
    if e is io.Error(error) and error.reason is :busy { @lose_sight(messages.for_file(error)) }
    @notice = match e {
      Question(question) => {
        @question = question
        return
      }
      Surprise(surprise) => surprise.notice()
      plan.Problem(problem) => messages.for_problem(problem)
      kitchen.Trouble(trouble) => messages.for_trouble(trouble)
      // A save can fail after it has taken effect, so the board is what tells.
      io.Error(error) => "That wasn't confirmed, so check the board: {messages.for_file(error)}"
    }

    return
  }

  @notice = ""
  before = copy @bell
  is_own_start = change is :report(_, :start | :start_step(_))
  if is_own_start { @see(snapshot) } else { @see_or_hold_back(snapshot) }

  // What a cook has just done is no news, but a timer that ended during the wait for the lock is.
  @bell.keep_timer_of(before)
}

// Keys may be waiting, which were pressed at the screen as it is. So they have their turn before it
// moves on to another step.
fn Session.see_or_hold_back(edit self, snapshot: Snapshot) {
  if @surprise(snapshot) is none { @see(snapshot) } else { @held_back = HeldBack { snapshot } }
}

fn Session.see(edit self, snapshot: Snapshot) {
  @held_back = none
  @is_opening = false
  if @question.take() is some(open) {
    latest = question_about(@name, open.step, snapshot, @zone)
    if latest?.title == open.title { @question = latest }
  }

  own = @find_own(snapshot) else {
    @state = :gone
    return
  }

  clock = WallClock { zone: @zone, now: snapshot.now }
  board = Board.new(snapshot.plan.dishes, snapshot.plan.mealtime, clock)
  sight = Sight { snapshot, board, own }
  @shown = sight.dish()
  @bell.follow(sight)
  @state = :cooking(sight)
}

// The dish that clears an old dinner can have this one's name, but it isn't this terminal's.
fn Session.find_own(self, snapshot: Snapshot) -> Size? {
  own = try snapshot.plan.find(@name)
  is_replaced = @shown is some(known)
    and known.is_over(snapshot.now)
    and snapshot.plan.dishes[own].runs.first()?.start != known.runs[0].start

  if is_replaced { none } else { own }
}
