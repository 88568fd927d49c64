// Recipes, and the text that they're written in:
//
//     dish Rice
//     step 3m Rinse
//     step 15m Simmer
//     wait 5m to 25m
import unicode
import ./times { Span }

// A name goes on other people's terminals, so it can't have control characters.
pub type Name = Text where is_name(it)

fn is_name(text: Str) -> Bool {
  not text.is_blank() and not text.char_list().any(char => char.is_unsafe_to_print())
}

// Joins the words with one plain space, whatever kinds of space were around them. Recipes, typed
// names and saved plans are all read through this, so that what looks the same is the same.
pub fn with_plain_spaces(text: Str) -> Text {
  unicode
    .split_where(text, char => unicode.category(char) is :space_separator)
    .filter(word => not word.is_empty())
    .join(" ")
}

// How long the food may stand. With no `longest`, it keeps.
pub data Wait { shortest: Span = 0, longest: Span? = none }
  where shortest <= (longest else shortest)

// `wait` runs from the end of this step to the start of the next, or to the table after the last.
pub data Step { title: Name, takes: Span, wait: Wait = Wait {} }

pub type Steps = List<Step> where it.size > 0

pub data Recipe { name: Name, steps: Steps }

pub table Mistake | message: Str {
  unknown_line    | "a line begins with dish, step, wait or #"
  no_dish         | "a recipe begins with its name, as in: dish Rice"
  second_dish     | "a recipe is for one dish"
  no_steps        | "a recipe needs a step, as in: step 15m Simmer"
  bad_name        | "a name can't be blank or have control characters"
  bad_span        | "expected {times.span_help}"
  split_span      | "a step has one length, with no spaces in it, as in: step 1h30m Roast"
  bad_wait        | "a wait is 'wait 5m to 20m', 'wait at least 5m' or 'wait at most 20m'"
  backward_wait   | "the shortest wait is longer than the longest"
  misplaced_wait  | "a wait comes after a step, and each step has at most one"
}

pub data BadRecipe { line_number: Int, mistake: Mistake }

// A recipe whose lines are still being read.
type Draft { name: Name? = none, steps: List<Step> = [], can_wait: Bool = false }

pub fn parse(text: Str) -> Recipe {
  var draft = Draft {}
  lines = text.trim_prefix("\u{feff}").lines()
  for index, line in lines {
    draft.add_line(with_plain_spaces(unicode.trim(line))) catch mistake {
      fail BadRecipe { line_number: index + 1, mistake }
    }
  }

  name = draft.name else fail BadRecipe { line_number: 1, mistake: :no_dish }
  if draft.steps.is_empty() {
    fail BadRecipe { line_number: lines.size, mistake: :no_steps }
  }

  Recipe { name, steps: draft.steps }
}

fn Draft.add_line(edit self, line: Str) {
  if line.is_empty() or line.starts_with("#") { return }
  words = line.words().list()
  match words {
    ["dish", ..] => {
      if @name is not none { fail Mistake.second_dish }
      @name = parse_name(words[1..])
    }
    ["step", takes, ..] => {
      if @name is none { fail Mistake.no_dish }
      @steps.push(Step { takes: parse_span(takes), title: parse_name(words[2..]) })
      if goes_on(takes, words[2..]) { fail Mistake.split_span }
      @can_wait = true
    }
    ["step"] => fail Mistake.bad_span
    ["wait", ..] => {
      if not @can_wait { fail Mistake.misplaced_wait }
      @steps[@steps.size - 1].wait = parse_wait(words[1..])
      @can_wait = false
    }
    else => fail Mistake.unknown_line
  }
}

fn parse_name(words: [Str]) -> Name { Name.of(words.join(" ")) else fail Mistake.bad_name }

fn parse_span(word: Str) -> Span { times.parse_span(word) else fail Mistake.bad_span }

// Says that the title begins with more of the length, as in 1h 30m, 1h 30 minutes or 20m to 25m.
fn goes_on(takes: Str, title: [Str]) -> Bool {
  (before, rest) = if title is ["to", ..] { ("", title[1..]) } else { ("{takes} ", title) }
  [1, 2].any(count => {
    times.parse_span(before + rest.first_items(count).join(" ").lower_ascii()) is not none
  })
}

fn parse_wait(words: [Str]) -> Wait {
  match words {
    ["at", "least", shortest] => Wait { shortest: parse_span(shortest) }
    ["at", "most", longest] => Wait { longest: parse_span(longest) }
    [from, "to", to] => {
      shortest = parse_span(from)
      longest = parse_span(to)
      if shortest > longest { fail Mistake.backward_wait }
      Wait { shortest, longest }
    }
    else => fail Mistake.bad_wait
  }
}
