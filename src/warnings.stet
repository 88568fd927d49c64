// A start can't be taken back, so a terminal asks before one that would do harm.
import ./dish { Dish }
import ./schedule
import ./times { Time, span_text }

// Returns the harm that starting this dish's next step now would do.
pub fn before_start(dishes: [Dish], index: Size, now: Time) -> Text? {
  require index < dishes.size

  dish = dishes[index]
  if dish.runs.last() is some(run) {
    step = dish.steps[dish.runs.size - 1]
    if now < run.end {
      return "{step.title} still has {span_text(run.end - now)} left."
    }

    rested = run.end + step.wait.shortest
    if now < rested {
      return "It should wait {span_text(rested - now)} more after {step.title}."
    }
  }

  var trial = copy dishes
  trial[index].begin_next(now) catch _ { return none }  // The real start will say why it's refused.
  if is_too_early(trial, index, now) and not is_too_early(dishes, index, now) {
    return "{dish.name} would be ready too early to meet the other dishes."
  }

  none
}

fn is_too_early(dishes: [Dish], index: Size, now: Time) -> Bool {
  :impossible(conflicts) = schedule.outlook(dishes, now) else return false
  conflicts.any(conflict => conflict is :apart(early, _) and early == index)
}
