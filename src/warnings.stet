// A start can't be taken back, so a terminal asks before one that would do harm.
import ./dish { BegunStep, Dish }
import ./mealtime { Mealtime }
import ./schedule { Conflict }
import ./times { Time, span_text }
import ./wall_clock { WallClock }

pub type Harm = cuts_step_short | cuts_wait_short | too_early_for_others | too_early_for_dinner

// The text has a sentence for each harm.
pub data Warning { harms: List<Harm> = [], text: Text = "" }

fn Warning.add(edit self, harm: Harm, sentence: Str) {
  if not @harms.is_empty() { @text.add(" ") }
  @harms.push(harm)
  @text.add(sentence)
}

// Returns every harm that starting this dish's next step now would do, since a cook who accepts one
// may not accept the others.
pub fn before_start(
  dishes: [Dish],
  index: Size,
  mealtime: Mealtime?,
  clock: WallClock,
) -> Warning? {
  require index < dishes.size

  now = clock.now
  dish = dishes[index]
  var trial = copy dishes
  trial[index].begin_next(now) catch _ { return none }  // The real start will say why it's refused.

  var warning = Warning {}
  if dish.latest() is some(BegunStep { position, step, run }) {
    if now < run.end {
      warning.add(:cuts_step_short, "{step.title} still has {span_text(run.end - now)} left.")
    }

    // The start ends a step that's running, so its wait counts from then.
    rested = trial[index].runs[position].end + step.wait.shortest
    if now < rested {
      warning.add(
        :cuts_wait_short,
        "It should wait {span_text(rested - now)} more after {step.title}.",
      )
    }
  }

  too_early = "{dish.name} would be ready too early"
  match own_conflict(trial, index, mealtime, now) {
    some(:apart(_, _)) =>
      warning.add(:too_early_for_others, "{too_early} to meet the other dishes.")
    some(:early(_, start)) =>
      warning.add(:too_early_for_dinner, "{too_early} for dinner at {clock.text(start)}.")
    else => {}
  }

  if warning.harms.is_empty() { none } else { warning }
}

fn own_conflict(dishes: [Dish], index: Size, mealtime: Mealtime?, now: Time) -> Conflict? {
  :impossible(conflicts) = schedule.outlook(dishes, mealtime, now) else return none
  conflicts.first_where(conflict => conflict.dish() == index)
}
