// What the cooks read: when dinner is or why it can't be, and what to do next for each dish.
import unicode
import ./dish { Dish }
import ./explanations { Explanation }
import ./mealtime { Mealtime }
import ./schedule { DishTimes, Outlook, Window }
import ./times { Time, span_text }
import ./wall_clock { WallClock }

// A tone is only for the eye. Code that needs a fact reads it from the board's or a card's fields.
pub type Tone = plain | heading | past | due | trouble
pub data Line { text: Text, tone: Tone = :plain }

// One dish's part of the board.
pub data Card {
  name: Text,
  // The suggested start of its next step has come.
  is_due: Bool,
  advice: Line,
  steps: List<Line>,
  delay: Line?,
}

pub type Status = nothing_planned | on_its_way | ready | impossible

// The cards are in the order of the plan's dishes.
pub data Board { status: Status, overview: List<Line>, cards: List<Card> }

pub fn Board.new(dishes: [Dish], mealtime: Mealtime?, clock: WallClock) -> Board {
  outlook = schedule.outlook(dishes, mealtime, clock.now)
  var cards = List<Card>()
  for i, dish in dishes {
    times = if outlook is :possible(timetable) { some(timetable.dishes[i]) } else { none }
    cards.push(Card {
      name: dish.name,
      is_due: is_due(dish, times, clock.now),
      advice: advice(dish, times, clock),
      steps: step_lines(dish, times, clock),
      delay: delay_line(dish, times, clock),
    })
  }

  Board {
    status: status(dishes, outlook, clock.now),
    overview: set_time_lines(mealtime, clock) + overview(dishes, mealtime, outlook, clock),
    cards,
  }
}

pub fn Board.text(self) -> Text {
  var text = ""
  for line in @overview { text.add("{line.text}\n") }
  for card in @cards {
    text.add("\n{card.name}: {card.advice.text}\n")
    for line in card.steps { text.add("  {line.text}\n") }
    if card.delay is some(line) { text.add("  {line.text}\n") }
  }

  text
}

fn status(dishes: [Dish], outlook: Outlook, now: Time) -> Status {
  if dishes.is_empty() { return :nothing_planned }
  match outlook {
    :possible(timetable) => if is_ready(timetable.meal, dishes, now) { :ready } else { :on_its_way }
    :impossible(_) => :impossible
  }
}

fn is_ready(meal: Int, dishes: [Dish], now: Time) -> Bool {
  meal == now and dishes.all(dish => dish.is_ready(now))
}

fn is_due(dish: Dish, times: DishTimes?, now: Time) -> Bool {
  dish.next_step() is not none
    and times is some(planned)
    and planned.suggested[dish.runs.size] <= now
}

fn set_time_lines(mealtime: Mealtime?, clock: WallClock) -> List<Line> {
  set = mealtime else return []
  until = set.end.map(end => " to {clock.text(end)}")
  [Line { text: "Dinner is set for {clock.text(set.start)}{until else ""}.", tone: :heading }]
}

fn overview(dishes: [Dish], mealtime: Mealtime?, outlook: Outlook, clock: WallClock) -> List<Line> {
  proved require if outlook is :impossible(conflicts) {
    every conflict in conflicts { schedule.is_shown_by_sums(conflict, dishes, clock.now) }
  }

  if dishes.is_empty() { return [Line { text: "Nothing is planned." }] }
  match outlook {
    :possible(timetable) => meal_lines(timetable.meal, dishes, mealtime, clock)
    :impossible(conflicts) => conflicts.flat_map(conflict => {
      conflict_lines(explanations.explain(conflict, dishes, mealtime, clock))
    })
  }
}

fn conflict_lines(take explanation: Explanation) -> List<Line> {
  Explanation { headline, details } = take explanation
  var lines: List<Line> = [Line { text: headline, tone: :trouble }]
  for text in take details { lines.push(Line { text }) }
  lines
}

fn meal_lines(meal: Int, dishes: [Dish], mealtime: Mealtime?, clock: WallClock) -> List<Line> {
  late = if mealtime is some(set) and meal > set.start {
    some(span_text(meal - set.start))
  } else {
    none
  }

  if is_ready(meal, dishes, clock.now) {
    ready = Line { text: "Dinner is ready. Serve it now.", tone: :due }
    return if late is some(span) { [ready, Line { text: "It's {span} late." }] } else { [ready] }
  }

  remark = late.map(span => ", which is {span} late") else ""
  text = "Dinner is at {clock.text(meal)}, in {span_text(meal - clock.now)}{remark}."
  [Line { text, tone: :heading }]
}

// Says what the dish's cook should do next. There are no `times` while the plan is impossible.
fn advice(dish: Dish, times: DishTimes?, clock: WallClock) -> Line {
  var text = ""
  if dish.latest() is some(latest) and dish.is_running(clock.now) {
    text = "{latest.step.title} has {span_text(latest.run.end - clock.now)} left. "
  }

  step = dish.next_step()
    else return Line { text: text + if text.is_empty() { "Done." } else { "Then it's done." } }

  planned = times else return Line { text: "{text}Next is {step.title}." }
  if not is_due(dish, times, clock.now) {
    start = planned.suggested[dish.runs.size]
    return Line { text: "{text}Start {step.title} in {span_text(start - clock.now)}." }
  }

  deadline = planned.allowed[dish.runs.size].latest.map(latest => ", and by {clock.text(latest)}")
  Line { text: "Start {step.title} now{deadline else ""}.", tone: :due }
}

fn step_lines(dish: Dish, times: DishTimes?, clock: WallClock) -> List<Line> {
  rows = List.filled_by(dish.steps.size, i => step_cells(dish, i, times, clock))
  var lines = List<Line>()
  for i, text in unicode.format_table(rows, [:left, :right]).lines() {
    has_ended = dish.runs.get(i) is some(run) and run.end <= clock.now
    lines.push(Line { text, tone: if has_ended { :past } else { :plain } })
  }

  lines
}

// A delay keeps its time when the plan that it was counted from changes, so it has to be seen.
fn delay_line(dish: Dish, times: DishTimes?, clock: WallClock) -> Line? {
  until = dish.free_from(clock.now)
  if times is none or until == clock.now { return none }
  step = dish.next_step() else panic("only a step can be delayed")
  Line { text: "{step.title} is delayed until {clock.text(until)}. A delay of 0 ends that." }
}

fn step_cells(dish: Dish, index: Int, times: DishTimes?, clock: WallClock) -> List<Text> {
  step = dish.steps[index]
  if dish.runs.get(index) is some(run) {
    verb = if run.end > clock.now { "ends" } else { "ended" }
    return [
      step.title,
      span_text(run.end - run.start),
      "began {clock.text(run.start)}",
      "{verb} {clock.text(run.end)}{broken_wait(dish, index)}",
    ]
  }

  planned = times else return [step.title, span_text(step.takes)]
  [
    step.title,
    span_text(step.takes),
    "start {clock.text(planned.suggested[index])}",
    "allowed {window_text(planned.allowed[index], clock)}",
  ]
}

fn window_text(window: Window, clock: WallClock) -> Text {
  latest = window.latest else return "from {clock.text(window.earliest)}"
  "{clock.text(window.earliest)} to {clock.text(latest)}"
}

// Says so if a step began outside the wait before it.
fn broken_wait(dish: Dish, index: Int) -> Text {
  if index == 0 { return "" }
  wait = dish.steps[index - 1].wait
  waited = dish.runs[index].start - dish.runs[index - 1].end
  if waited < wait.shortest {
    return " (began {span_text(wait.shortest - waited)} too soon)"
  }

  if wait.longest is some(longest) and waited > longest {
    return " (began {span_text(waited - longest)} too late)"
  }

  ""
}
