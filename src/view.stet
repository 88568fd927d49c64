// A cook's screen, and its keys.
import screen_io { ScreenIo }
import extra/term_ui as ui
import extra/tui { Style }
import ./board { Card, Line, Tone }
import ./key_guard
import ./session { Question, Session, Sight }

// The plan is read again this often. Waiting for it to change wouldn't do, as the clock moves it
// too.
const tick = 250ms

const minute = 60
const bell = "\x07"

table style_of(tone: Tone) -> Style {
  :plain   => Style {}
  :heading => Style { bold: true }
  :past    => Style { dim: true }
  :due     => Style { bold: true, color: :green }
  :trouble => Style { bold: true, color: :red }
}

pub fn show(edit session: Session) {
  if ui.every("refresh", tick) { refresh(edit session) }
  if session.guard.is_behind() and ui.every("beat", key_guard.beat) and session.count_beat() {
    ring()
  }

  match copy session.state {
    :cooking(sight) => {
      if not session.guard.is_blank() { show_board(sight) }
      handle_keys(edit session, sight)
    }
    :unreadable(reason) => {
      if session.bell.ended_step is some(title) {
        ui.text("{title}'s timer has ended.", style: style_of(:due))
      }

      ui.text("No times can be shown: {reason}", style: style_of(:trouble))
      ui.spacer()
      refuse_keys(edit session)
    }
    :gone => ui.quit()
  }

  if ui.is_pressed(:char('q'), help: "quit") { ui.quit() }
  if not session.notice.is_empty() { ui.text(session.notice, style: style_of(:trouble)) }
  if not session.guard.is_blank() { ui.key_help() }
  if copy session.question is some(question) { ask(edit session, question) }
}

// Reading can wait for the lock, so it's put off while the screen catches up.
fn refresh(edit session: Session) {
  if not session.guard.is_behind() and session.check_for_news() { ring() }
}

fn ring() { _ = ScreenIo.draw(bell) }

// Enter doesn't answer, so that pressing it twice by accident starts nothing.
fn ask(edit session: Session, question: Question) {
  ui.dialog("start", "Start {question.title} anyway?", gap: 1, () => {
    ui.text(question.warning.text)
    ui.label("y: start it now    n: wait", style: style_of(:heading))
    if is_typed('y', "start it now") { session.answer(true) }
    if is_typed('n', "wait") or ui.is_pressed(:escape) { session.answer(false) }
  })
}

// The cook's own advice stays at the top, however far the rest is scrolled.
fn show_board(sight: Sight) {
  own = sight.board.cards[sight.own]
  ui.panel(own.name, padding: (1, 0), () => show_line(own.advice))
  ui.scroll("board", () => ui.column(gap: 1, padding: (2, 0), () => {
    ui.column(() => for line in sight.board.overview { show_line(line) })
    show_card(own, "yours")
    for i, card in sight.board.cards {
      if i == sight.own { continue }
      show_card(card, if sight.snapshot.attended.has(card.name) { "" } else { "no terminal" })
    }
  }))
}

fn show_card(card: Card, remark: Str) {
  title = if remark.is_empty() { card.name } else { "{card.name} ({remark})" }
  ui.column(() => {
    ui.styled_text([
      tui.Run { text: "{title}: ", style: style_of(:heading) },
      tui.Run { text: card.advice.text, style: style_of(card.advice.tone) },
    ])
    ui.column(padding: (2, 0), () => {
      for line in card.steps { show_line(line) }
      if card.delay is some(line) { show_line(line) }
    })
  })
}

fn show_line(line: Line) { ui.text(line.text, style: style_of(line.tone)) }

// Only the keys that make sense now are offered.
fn handle_keys(edit session: Session, sight: Sight) {
  dish = sight.dish()
  now = sight.snapshot.now
  has_next = dish.next_step() is not none
  is_delayed = dish.free_from(now) > now
  has_limit = dish.latest()?.step.wait.longest is not none
  is_time_set = sight.snapshot.plan.mealtime is not none
  is_all_ready = sight.snapshot.plan.dishes.all(other => other.is_ready(now))

  if has_next and ui.is_pressed(:enter, help: "start") { session.start(sight) }
  if dish.is_running(now) and is_typed('d', "done") { session.report(:done) }
  if dish.has_begun() and is_typed('m', "more 1m") { session.report(:more(minute)) }
  if has_next and is_typed('l', "late 1m") { session.report(:delay(minute)) }
  if is_delayed and is_typed('o', "on time") { session.report(:delay(0)) }
  if has_limit and is_typed('a', "allow 1m") { session.report(:allow(minute)) }
  if is_time_set and is_typed('p', "postpone 5m") { session.postpone(5 * minute) }
  if is_all_ready and is_typed('s', "serve") { session.serve() }
  explain_ignored_keys(edit session)
}

// A key that's not offered here may be one that a newer screen would offer.
fn explain_ignored_keys(edit session: Session) {
  ui.on_event(event => {
    is_ignored = event is :key(:char('d' | 'm' | 'l' | 'a'), :plain)
    if is_ignored {
      refresh(edit session)
      session.ignore_key()
    }

    is_ignored
  })
}

// A key can be pressed at a screen that offers it, and arrive after the wait for the lock has
// failed.
fn refuse_keys(edit session: Session) {
  ui.on_event(event => {
    is_refused = event is :key(:enter | :char(_), :plain) and event is not :key(:char('q'), _)
    if is_refused { session.refuse_key() }
    is_refused
  })
}

fn is_typed(key: Char, help: Str) -> Bool { ui.is_pressed(:char(key), help: help) }
