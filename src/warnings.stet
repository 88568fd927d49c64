// A start can't be taken back, so a terminal asks before one that would do harm.
import ./dish { Dish }
import ./schedule
import ./times { Time, span_text }

pub type Harm = cuts_step_short | cuts_wait_short | too_early

// The text has a sentence for each harm.
pub data Warning { harms: List<Harm> = [], text: Text = "" }

fn Warning.add(edit self, harm: Harm, sentence: Str) {
  if not @harms.is_empty() { @text.add(" ") }
  @harms.push(harm)
  @text.add(sentence)
}

// Returns every harm that starting this dish's next step now would do, since a cook who accepts one
// may not accept the others.
pub fn before_start(dishes: [Dish], index: Size, now: Time) -> Warning? {
  require index < dishes.size

  dish = dishes[index]
  var trial = copy dishes
  trial[index].begin_next(now) catch _ { return none }  // The real start will say why it's refused.

  var warning = Warning {}
  if dish.runs.last() is some(run) {
    latest = dish.runs.size - 1
    step = dish.steps[latest]
    if now < run.end {
      warning.add(:cuts_step_short, "{step.title} still has {span_text(run.end - now)} left.")
    }

    // The start ends a step that's running, so its wait counts from then.
    rested = trial[index].runs[latest].end + step.wait.shortest
    if now < rested {
      warning.add(
        :cuts_wait_short,
        "It should wait {span_text(rested - now)} more after {step.title}.",
      )
    }
  }

  if is_too_early(trial, index, now) {
    warning.add(:too_early, "{dish.name} would be ready too early to meet the other dishes.")
  }

  if warning.harms.is_empty() { none } else { warning }
}

fn is_too_early(dishes: [Dish], index: Size, now: Time) -> Bool {
  :impossible(conflicts) = schedule.outlook(dishes, none, now) else return false
  conflicts.any(conflict => conflict is :apart(early, _) and early == index)
}
