// Keeps a key from a step that its cook hasn't seen.
//
// A key is meant for the screen at which it was pressed, but it may wait behind another key or a
// refresh, while another terminal moves the dish on. So the guard does two things:
// - It checks each change, under the lock, against the dish as the screen showed it.
// - It holds back a plan in which the dish has moved on, until the keys that were waiting have had
//   their turn. If that were shown first, they'd pass the check.
import ./dish { Dish }
import ./kitchen { Snapshot }
import ./plan { Change, Report }
import ./times { Time }

// term_ui can't say whether keys are waiting, but it hands them over just after a timer's first
// beat, and so before its second. That order was found by experiment, and isn't in its docs. If it
// changes, these tests in scenes/keys.tests fail, as does test/keys.py on a real terminal:
// - "whatever is typed before the screen shows another terminal's start, the dish stays as it is"
// - "an Enter that waits behind a refresh can't start a step that an update has just put in"
const beats_to_hold_back = 2
pub const beat = 1ms

// What has happened to a dish that would send a key to another step than its cook meant.
pub type Surprise = begun(title: Text) | next_step(title: Text)

// How far a dish has got. One that was dropped and added again may have begun just as many steps,
// but at other times.
data Progress { begun: Size = 0, latest_start: Time? = none, next_title: Text? = none }

// `quiet_beats` counts from when the plan was read, or from the last key that reported anything.
data HeldBack { snapshot: Snapshot, quiet_beats: Size = 0 }

pub type KeyGuard {
  dish_name: Text,
  // What the cook has seen of the dish. It's none until the screen first shows it.
  shown: Progress? = none,
  held_back: HeldBack? = none,
}

// Keys may have been typed before the screen opened, so a dish that has begun is held back too.
pub fn KeyGuard.new(dish_name: Str, joined: Snapshot) -> KeyGuard {
  var guard = KeyGuard { dish_name }
  if guard.surprise(joined) is some(:begun(_)) {
    guard.held_back = HeldBack { snapshot: joined }
  } else {
    guard.mark_shown(joined)
  }

  guard
}

// ---- Checking a key ----

// Says that the report has to reach the step that its cook saw. Ending a delay suits any step.
pub fn is_guarded(report: Report) -> Bool {
  match report {
    :delay(0) => false
    :start | :start_step(_) | :done | :more(_) | :delay(_) | :allow(_) => true
  }
}

// Fails with the surprise, if the change would go to another step than the one that the cook saw.
pub fn KeyGuard.check(self, change: Change, snapshot: Snapshot) {
  :report(_, report) = change else return
  surprise = @surprise(snapshot) else return
  is_astray = if report is :start_step(position) {
    // The plan itself refuses a start at any other position.
    @dish_in(snapshot)?.runs.size == position
  } else {
    is_guarded(report) and surprise is :begun(_)
  }

  if is_astray { fail surprise }
}

// Returns the start that's being held back from the screen, if there is one.
pub fn KeyGuard.unseen_start(self) -> Surprise? {
  held = try @held_back
  surprise = try @surprise(held.snapshot)
  if surprise is :begun(_) { surprise } else { none }
}

pub fn Surprise.notice(self) -> Text {
  match self {
    :begun(title) =>
      "Your last key wasn't recorded, because {title} began before this screen showed it."
    :next_step(title) => "Nothing was started, because the next step is now {title}."
  }
}

fn KeyGuard.surprise(self, snapshot: Snapshot) -> Surprise? {
  dish = try @dish_in(snapshot)
  shown = @shown else Progress {}
  if dish.latest() is some(latest)
      and (dish.runs.size != shown.begun or latest.run.start != shown.latest_start) {
    return :begun(latest.step.title)
  }

  next = try dish.next_step()
  if next.title == shown.next_title { none } else { :next_step(next.title) }
}

fn KeyGuard.dish_in(self, snapshot: Snapshot) -> read Dish? {
  snapshot.plan.dishes.get(try snapshot.plan.find(@dish_name))
}

// ---- Holding a plan back from the screen ----

pub fn KeyGuard.is_behind(self) -> Bool { @held_back is not none }

// Says that nothing should be drawn yet, since a key that followed it would be refused.
pub fn KeyGuard.is_blank(self) -> Bool { @shown is none and @is_behind() }

// Holds the plan back if it has a surprise for any keys that are waiting, and says whether it did.
pub fn KeyGuard.try_hold_back(edit self, snapshot: Snapshot) -> Bool {
  if @surprise(snapshot) is none { return false }
  @held_back = HeldBack { snapshot }
  true
}

// More keys may be waiting behind this one, so the beats are counted afresh.
pub fn KeyGuard.note_key(edit self) {
  if edit @held_back is some(held) { held.quiet_beats = 0 }
}

// Returns the plan that was held back, once no key can be waiting.
pub fn KeyGuard.count_beat(edit self) -> Snapshot? {
  edit held = @held_back else return none
  held.quiet_beats += 1
  if held.quiet_beats < beats_to_hold_back { none } else { @release() }
}

pub fn KeyGuard.release(edit self) -> Snapshot? { @held_back.take().map(held => held.snapshot) }

// From now on, keys are for the dish as this plan has it.
pub fn KeyGuard.mark_shown(edit self, snapshot: Snapshot) {
  @held_back = none
  dish = @dish_in(snapshot) else return
  @shown = Progress {
    begun: dish.runs.size,
    latest_start: dish.latest()?.run.start,
    next_title: dish.next_step().map(step => Text(step.title)),
  }
}
