// When a terminal rings. It rings once for each new reason to look up from the stove.
import ./session { Sight }
import ./times { Time }

type Call =
  | timer_rang(end: Time)
  | step_is_due(step: Size, title: Text)
  | plan_is_impossible
  | plan_is_unreadable
  | dinner_is_ready

data StepTimer { title: Text, end: Time }

pub type Bell {
  // The calls that held when the plan was last seen, and any since. The cook already knows of
  // these.
  calls: List<Call> = [],
  // The latest step's timer, as it was last seen.
  timer: StepTimer? = none,
  // The title of the step whose timer has rung since the plan became unreadable.
  pub readonly ended_step: Text? = none,
}

pub fn Bell.new() -> Bell { Bell {} }

pub fn Bell.has_news_since(self, before: Bell) -> Bool {
  @calls.any(call => not before.calls.has(call))
}

pub fn Bell.follow(edit self, sight: Sight) {
  dish = sight.dish()
  timer = dish.latest().map(latest => StepTimer { title: latest.step.title, end: latest.run.end })
  var calls = List<Call>()
  if timer?.end is some(end) and end <= sight.snapshot.now { calls.push(:timer_rang(end)) }
  if sight.board.cards[sight.own].is_due and dish.next_step() is some(step) {
    calls.push(:step_is_due(dish.runs.size, step.title))
  }

  if sight.board.status is :impossible { calls.push(:plan_is_impossible) }
  if sight.board.status is :ready { calls.push(:dinner_is_ready) }
  self = Bell { calls, timer }
}

// While the plan can't be read, the timer that was last seen still runs.
pub fn Bell.follow_clock(edit self, now: Int) {
  @calls.push_unique(:plan_is_unreadable)
  if @pending_timer() is some(timer) and timer.end <= now {
    @calls.push(:timer_rang(timer.end))
    @ended_step = timer.title
  }
}

// Leaves a timer that hadn't rung `before` to ring at the next refresh.
pub fn Bell.keep_timer_of(edit self, before: Bell) {
  if before.pending_timer() is some(timer) { @calls.retain(call => call != :timer_rang(timer.end)) }
}

fn Bell.pending_timer(self) -> StepTimer? {
  timer = try @timer
  if @calls.has(:timer_rang(timer.end)) { none } else { timer }
}
