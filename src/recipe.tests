import ./samples { respaced }

test "a recipe has a name, steps, and a wait after any step" {
  text = """
    # Serves four.
    dish Fried  rice

    step 3m Rinse
    step 15m Simmer, covered
      wait at least 10m
    step 90s Heat the wok
      wait at most 1m
    step 5m\tFry
      wait 30s to 10m
    """
  expect parse(text) == Recipe {
    name: "Fried rice",
    steps: [
      Step { title: "Rinse", takes: 180 },
      Step { title: "Simmer, covered", takes: 900, wait: Wait { shortest: 600 } },
      Step { title: "Heat the wok", takes: 90, wait: Wait { longest: 60 } },
      Step { title: "Fry", takes: 300, wait: Wait { shortest: 30, longest: 600 } },
    ],
  }
}

test "a recipe that was saved on Windows is read" {
  expect parse("\u{feff}dish Soup\r\nstep 1m Stir\r\n") == parse("dish Soup\nstep 1m Stir")
}

fn mistake_in(text: Str) -> (Int, Mistake)? {
  _ = parse(text) catch e { return (e.line_number, e.mistake) }
  none
}

test "a mistake is reported with its line" {
  expect mistake_in("") == (1, :no_dish)
  expect mistake_in("step 1m Stir") == (1, :no_dish)
  expect mistake_in("dish Soup\n# soon") == (2, :no_steps)
  expect mistake_in("dish Soup\ndish Stew") == (2, :second_dish)
  expect mistake_in("dish Soup\nstir") == (2, :unknown_line)
  expect mistake_in(each("dish", "dish \x1b[2J")) == (1, :bad_name)
  expect mistake_in("dish Soup\nstep 1m") == (2, :bad_name)
  expect mistake_in("dish Soup\n" + each("step", "step 5 Stir")) == (2, :bad_span)
  expect mistake_in("dish Soup\nwait 1m to 2m") == (2, :misplaced_wait)
  expect mistake_in("dish Soup\nstep 1m Stir\nwait 5m") == (3, :bad_wait)
  expect mistake_in("dish Soup\nstep 1m Stir\nwait 2m to 1m") == (3, :backward_wait)
  expect mistake_in("dish Soup\nstep 1m Stir\nwait 0 to 1m\nwait 0 to 2m") == (4, :misplaced_wait)
}

test "a damaged recipe is read or refused, and never panics" (position: u8, inserted: Text) {
  text = "dish Soup\nstep 1m Stir\nwait 1m to 2m\nstep 1h Boil\nwait at most 5m\n"
  at = Int(position) % text.size
  _ = mistake_in(text[..at] + inserted + text[at + 1..])
}

test "the rest of a step's length isn't taken for its title" {
  line = each("step 1h 30m Roast", "step 1h 30 Minutes Roast", "step 20m to 25m Bake")
  expect mistake_in("dish Lamb\n{line}") == (2, :split_span)
}

type Count = Int where 1 <= it <= 59
data Part { count: Count, is_spaced: Bool, is_spelled: Bool }

fn Part.text(self, short: Str, long: Str) -> Text {
  "{@count}{if @is_spaced { " " } else { "" }}{if @is_spelled { long } else { short }}"
}

test "however a length is written, a step has all of it or is refused" (
  hours: Part?,
  minutes: Part,
  seconds: Part?,
) {
  parts = [
    hours.map(part => part.text("h", "hours")),
    some(minutes.text("m", "minutes")),
    seconds.map(part => part.text("s", "seconds")),
  ]
  length = parts.filter_map(part => part).join(each("", " "))
  recipe = parse("dish Lamb\nstep {length} Roast") catch e {
    expect e.line_number == 2 and length.has(' ')
    return
  }

  takes = (hours?.count else 0) * 3600 + minutes.count * 60 + (seconds?.count else 0)
  expect recipe.steps == [Step { title: "Roast", takes }]
}

test "a title may begin with a number or with 'to'" {
  title = each("2 eggs, beaten", "2nd rise", "3 day old bread", "15 minute sauce", "to the boil")
  expect parse("dish Pie\nstep 10m {title}").steps == [Step { title, takes: 600 }]
}

test "a number with no unit is part of the title" {
  expect parse("dish Lamb\nstep 1h 30 Roast").steps == [Step { title: "30 Roast", takes: 3600 }]
}

test "a second length that's set off in another way is part of the title" {
  (line, takes, title) = each(
    ("step 1h and 30m Roast", 3600, "and 30m Roast"),
    ("step 1h 30m: Roast", 3600, "30m: Roast"),
    ("step 20m - 25m Roast", 1200, "- 25m Roast"),
  )

  expect parse("dish Lamb\n{line}").steps == [Step { title, takes }]
}

table SampleLine | text: Str {
  step           | "step 5m Fry with  garlic "
  split_minutes  | "step 1h 30 min Roast"
  split_length   | "step 1h 30m Roast"
  range          | "step 20m to 25m Roast"
  untitled       | "step 5m  "
  wait           | "  wait 1m to 2m"
  longest_wait   | "wait at most 5m"
  comment        | " # Serves four."
  blank          | "  "
}

test "recipes that differ only in their kinds of space are read alike" (
  lines: [SampleLine?; 3],
  choices: [u8; 5],
) {
  body = lines.filter_map(line => line).map(line => line.text).join("\n")
  plain = "dish  Green beans \nstep 1m Top and tail\n{body}"
  copied = respaced(plain, choices)
  expect mistake_in(copied) == mistake_in(plain)
  if mistake_in(plain) is none { expect parse(copied) == parse(plain) }
}

test "a line separator or a control character isn't a space" {
  expect mistake_in("dish Green{each("\u{2028}", "\u{85}", "\x0b")}beans") == (1, :bad_name)
}
