// The first dinner in README.md is run from the page itself, so that it stays true.
import io
import server/scenarios { write_file }
import ./helpers { dinner, in_the_evening, sample_recipes, set_clock }

const readme: Str = embed "../../README.md"

// Returns the section's indented blocks, without their indent.
fn blocks_in(heading: Str) -> List<Text> {
  rest = readme.cut_text("\n## {heading}\n").1 else panic("the page has that section")
  rest.cut_text("\n## ").0
    .lines()
    .split_where(line => not line.is_empty() and not line.starts_with("    "))
    .map(lines => Text(lines.map(line => line.trim_prefix("    ")).join("\n").trim()))
    .filter(block => not block.is_empty())
}

// Runs each command, at the time that its comment gives, and returns what the last one prints.
fn run_block(commands: Str) -> Text {
  var printed = ""
  for line in commands.lines() {
    (command, time_of_day) = line.cut_text("# at ")
    if time_of_day is some(at) { set_clock("{at}:00") }
    printed = dinner(command.trim().strip_prefix("dinner ") else panic("it's a command"))
  }

  printed
}

test "the first dinner's commands print the boards that the page shows" with scenarios {
  blocks = blocks_in("A first dinner")
  expect blocks.size == 7 and blocks[0].starts_with("stet build")
  in_the_evening(() => {
    scenarios.main_host().run_function(() => io.make_folders("recipes"))
    for (name, text) in sample_recipes { write_file("recipes/{name}", text) }
    for i in 1..blocks.size by 2 { expect run_block(blocks[i]) == "{blocks[i + 1]}\n" }
  })
}
