// What a cook is told when something can't be done, or was done unasked.
import io
import ./dish { Dish }
import ./kitchen { Trouble }
import ./plan { Problem }
import ./recipe { Recipe }
import ./times { span_text }

pub const dinner_was_cleared = "The last dinner was cleared, since it ended hours ago."

pub fn for_problem(problem: Problem) -> Text {
  match problem {
    :name_taken(name) => "{name} is already in the plan"
    :unknown_dish(name) => "{name} isn't in the plan"
    :not_ready(name) => "{name} isn't ready, so finish it or drop it first"
    :refused(name, refusal) => "{name}: {refusal.message}"
    :displaced(name, step) => "{name}: {step.title} has already begun, "
      + "so step {step.position + 1} has to stay as {span_text(step.takes)} {step.title}"
    :no_time_set => "no time is set for dinner"
    :time_has_passed => "that time has passed"
    :time_out_of_range => "dinner can't be set over 365 days ahead, or before 1970"
  }
}

// A cook who has updated the length of the latest step to begin may think that its timer has moved.
pub fn for_kept_timer(updated: Dish, recipe: Recipe) -> Text? {
  latest = try updated.latest()
  step = recipe.steps[latest.position]
  if updated.has_length(latest.position, step.takes) { return none }
  timer = latest.run.end - latest.run.start
  "{step.title} has already begun, so it stays at {span_text(timer)}. Only more or done changes that."
}

pub fn for_trouble(trouble: Trouble) -> Text {
  match trouble {
    :damaged_plan(reason) => "plan.json can't be read, so it was left as it is: {reason}"
    :clock_out_of_range => "this computer's clock isn't between the years 1970 and 9999"
  }
}

pub fn for_file(error: io.Error) -> Text {
  if error.reason is :busy {
    "another terminal is holding the plan, so try again"
  } else {
    "{error}"
  }
}
