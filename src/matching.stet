// Matches a corrected recipe's steps to the ones that have begun. A file doesn't say which of its
// steps is which, so they're known by their places, titles and lengths.
import unicode
import ./dish { Dish }
import ./dish_spec { is_in_place, is_titled_alike, moves_no_step, shares_title }
import ./recipe { Step }

// Returns the position of the first step that has begun, and that `steps` don't have there. Where
// a title is new or is shared, it may be a different step's, so the length has to stay.
pub fn first_displaced(dish: Dish, steps: [Step]) -> Size? {
  claim if result is some(i) {
    i < dish.runs.size
      and not is_in_place(dish, steps, i)
      and every earlier in 0..i { is_in_place(dish, steps, earlier) }
  } else {
    every i in 0..dish.runs.size { is_in_place(dish, steps, i) }
  }

  may_retitle = steps.size == dish.steps.size and not moves_a_title(dish.steps, steps)
  repeated = repeated_titles(dish.steps)
  for i in 0..dish.runs.size {
    step = steps.get(i) else return i
    is_kept = if title_key(step) == title_key(dish.steps[i]) {
      dish.has_length(i, step.takes) or not repeated.has(title_key(step))
    } else {
      may_retitle and dish.has_length(i, step.takes)
    }

    if not is_kept { return i }
  }

  none
}

fn repeated_titles(steps: [Step]) -> Set<Text> {
  claim every i, step in steps { result.has(title_key(step)) == shares_title(steps, i) }

  var seen = Set<Text>(), repeated = Set<Text>()
  for at, step in steps {
    invariant every key in seen {
      any i in 0..at { title_key(steps[i]) == key }
    }

    invariant every i in 0..at { seen.has(title_key(steps[i])) }
    invariant every key in repeated { seen.has(key) }
    invariant every i in 0..at {
      repeated.has(title_key(steps[i])) == shares_title(steps[..at], i)
    }

    if not seen.add(title_key(step)) { repeated.add(title_key(step)) }
  }

  repeated
}

// Says that a title leaves one place and newly appears at another.
fn moves_a_title(before: [Step], after: [Step]) -> Bool {
  proved require after.size == before.size
  claim result != moves_no_step(before, after)

  var left = Set<Text>(), appeared = Set<Text>()
  for i, step in after {
    invariant every j in 0..i {
      is_titled_alike(before[j], after[j])
        or (left.has(title_key(before[j])) and appeared.has(title_key(after[j])))
    }

    invariant every key in left {
      any j in 0..i { title_key(before[j]) == key and title_key(after[j]) != key }
    }

    invariant every key in appeared {
      any j in 0..i { title_key(after[j]) == key and title_key(before[j]) != key }
    }

    if title_key(step) != title_key(before[i]) {
      left.add(title_key(before[i]))
      appeared.add(title_key(step))
    }
  }

  left.has_any(appeared)
}

fn title_key(step: Step) -> Text { unicode.name_key(step.title) }
