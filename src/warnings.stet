// A start can't be taken back, so a terminal asks before one that would do harm.
import ./dish { Dish }
import ./schedule
import ./times { Time, span_text }

// Returns every harm that starting this dish's next step now would do, since a cook who accepts one
// may not accept the others.
pub fn before_start(dishes: [Dish], index: Size, now: Time) -> Text? {
  require index < dishes.size

  dish = dishes[index]
  var trial = copy dishes
  trial[index].begin_next(now) catch _ { return none }  // The real start will say why it's refused.

  var harms = List<Text>()
  if dish.runs.last() is some(run) {
    latest = dish.runs.size - 1
    step = dish.steps[latest]
    if now < run.end {
      harms.push("{step.title} still has {span_text(run.end - now)} left.")
    }

    // The start ends a step that's running, so its wait counts from then.
    rested = trial[index].runs[latest].end + step.wait.shortest
    if now < rested {
      harms.push("It should wait {span_text(rested - now)} more after {step.title}.")
    }
  }

  if is_too_early(trial, index, now) {
    harms.push("{dish.name} would be ready too early to meet the other dishes.")
  }

  if harms.is_empty() { none } else { harms.join(" ") }
}

fn is_too_early(dishes: [Dish], index: Size, now: Time) -> Bool {
  :impossible(conflicts) = schedule.outlook(dishes, now) else return false
  conflicts.any(conflict => conflict is :apart(early, _) and early == index)
}
