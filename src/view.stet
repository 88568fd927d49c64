// A cook's screen, and its keys.
import screen_io { ScreenIo }
import extra/term_ui as ui
import extra/tui { Style }
import ./board { Card, Line, Tone }
import ./dish { Dish }
import ./key_guard
import ./plan { Report }
import ./session { Question, Session, Sight }
import ./times { Time }

// The plan is read again this often. Waiting for it to change wouldn't do, as the clock moves it
// too.
const tick = 250ms

const minute = 60
const bell = "\x07"

table style_of(tone: Tone) -> Style {
  :plain   => Style {}
  :heading => Style { bold: true }
  :past    => Style { dim: true }
  :due     => Style { bold: true, color: :green }
  :trouble => Style { bold: true, color: :red }
}

pub fn show(edit session: Session) {
  if ui.every("refresh", tick) { refresh(edit session) }
  if session.guard.is_behind() and ui.every("beat", key_guard.beat) and session.count_beat() {
    ring()
  }

  match copy session.state {
    :cooking(sight) => {
      if not session.guard.is_blank() { show_board(sight) }
      handle_keys(edit session, sight)
    }
    :unreadable(reason) => {
      if session.bell.ended_step is some(title) {
        ui.text("{title}'s timer has ended.", style: style_of(:due))
      }

      ui.text("No times can be shown: {reason}", style: style_of(:trouble))
      ui.spacer()
      handle_keys_without_plan(edit session)
    }
    :gone => ui.quit()
  }

  if ui.is_pressed(:char('q'), help: "quit") { ui.quit() }
  if not session.notice.is_empty() { ui.text(session.notice, style: style_of(:trouble)) }
  if not session.guard.is_blank() { ui.key_help() }
  if copy session.question is some(question) { ask(edit session, question) }
}

// Reading can wait for the lock, so it's put off while the screen catches up.
fn refresh(edit session: Session) {
  if not session.guard.is_behind() and session.check_for_news() { ring() }
}

fn ring() { _ = ScreenIo.draw(bell) }

// Enter doesn't answer, so that pressing it twice by accident starts nothing.
fn ask(edit session: Session, question: Question) {
  ui.dialog("start", "Start {question.title} anyway?", gap: 1, () => {
    ui.text(question.warning.text)
    ui.label("y: start it now    n: wait", style: style_of(:heading))
    if is_typed('y', "start it now") { session.answer(true) }
    if is_typed('n', "wait") or ui.is_pressed(:escape) { session.answer(false) }
  })
}

// The cook's own advice stays at the top, however far the rest is scrolled.
fn show_board(sight: Sight) {
  own = sight.board.cards[sight.own]
  ui.panel(own.name, padding: (1, 0), () => show_line(own.advice))
  ui.scroll("board", () => ui.column(gap: 1, padding: (2, 0), () => {
    ui.column(() => for line in sight.board.overview { show_line(line) })
    show_card(own, "yours")
    for i, card in sight.board.cards {
      if i == sight.own { continue }
      show_card(card, if sight.snapshot.attended.has(card.name) { "" } else { "no terminal" })
    }
  }))
}

fn show_card(card: Card, remark: Str) {
  title = if remark.is_empty() { card.name } else { "{card.name} ({remark})" }
  ui.column(() => {
    ui.styled_text([
      tui.Run { text: "{title}: ", style: style_of(:heading) },
      tui.Run { text: card.advice.text, style: style_of(card.advice.tone) },
    ])
    ui.column(padding: (2, 0), () => {
      for line in card.steps { show_line(line) }
      if card.delay is some(line) { show_line(line) }
    })
  })
}

fn show_line(line: Line) { ui.text(line.text, style: style_of(line.tone)) }

// The keys that report on the cook's own dish, in the order that they're listed.
table ReportKey | letter: Char | help: Str  | report: Report {
  done          | 'd'          | "done"     | :done
  more          | 'm'          | "more 1m"  | :more(minute)
  late          | 'l'          | "late 1m"  | :delay(minute)
  on_time       | 'o'          | "on time"  | :delay(0)
  allow         | 'a'          | "allow 1m" | :allow(minute)
}

fn ReportKey.is_offered(self, dish: Dish, now: Time) -> Bool {
  match self {
    :done => dish.is_running(now)
    :more => dish.has_begun()
    :late => dish.next_step() is not none
    :on_time => dish.free_from(now) > now
    :allow => dish.latest()?.step.wait.longest is not none
  }
}

// Only the keys that make sense now are offered.
fn handle_keys(edit session: Session, sight: Sight) {
  dish = sight.dish()
  now = sight.snapshot.now
  has_next = dish.next_step() is not none
  is_time_set = sight.snapshot.plan.mealtime is not none
  is_all_ready = sight.snapshot.plan.dishes.all(other => other.is_ready(now))

  if has_next and ui.is_pressed(:enter, help: "start") { session.start(sight) }
  for key in ReportKey.all {
    if key.is_offered(dish, now) {
      if is_typed(key.letter, key.help) { session.report(key.report) }
    } else if key_guard.is_guarded(key.report) and ui.is_pressed(:char(key.letter)) {
      // It does nothing here, but it may have been meant for a step that has just begun.
      refresh(edit session)
      session.tell_of_unseen_start()
    }
  }

  if is_time_set and is_typed('p', "postpone 5m") { session.postpone(5 * minute) }
  if is_all_ready and is_typed('s', "serve") { session.serve() }
}

// A key can be pressed at a screen that offers it, and arrive after the wait for the lock has
// failed.
fn handle_keys_without_plan(edit session: Session) {
  ui.on_event(event => {
    is_lost = event is :key(:enter | :char(_), :plain) and event is not :key(:char('q'), _)
    if is_lost { session.tell_of_lost_key() }
    is_lost
  })
}

fn is_typed(key: Char, help: Str) -> Bool { ui.is_pressed(:char(key), help: help) }
