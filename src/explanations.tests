import time
import zone { Zone }
import ./times { Time }
import ./samples { SmallDinner, begun_at, dish_of, fish_text, rice_text }

pub fn lines_of(explanation: Explanation) -> List<Text> {
  [explanation.headline] + explanation.details
}

fn explained_at(minute: u8, dishes: [Dish], mealtime: Mealtime? = none) -> Text {
  clock = WallClock { zone: Zone.new_utc(), now: Int(minute) * 60 }
  :impossible(conflicts) = schedule.outlook(dishes, mealtime, clock.now) else return ""
  conflicts.flat_map(conflict => lines_of(explain(conflict, dishes, mealtime, clock))).join("\n")
}

test "a dish that began too early is set against the slowest" {
  stew = dish_of("dish Stew\nstep 10m Brown\nstep 50m Braise\nwait at least 5m")
  pie = dish_of("dish Pie\nstep 50m Bake")
  expect explained_at(1, [pie, begun_at(rice_text, [0]), stew]) == """
    Rice can no longer meet Pie or Stew at the table.
      Rice has to be served by 00:47:00:
        Rinse ends at 00:02:00, then it waits at most 10m
        Simmer takes 15m, then it waits at most 20m
      But Stew can't be served before 01:06:00:
        it's already 00:01:00
        Brown takes 10m
        Braise takes 50m, then it waits at least 5m
      Rice would have to be allowed 19m more after Rinse.
      Allow 20m, to leave time to spare.
      This grows until Stew begins Brown.
    """
}

test "a chain starts at the running step, if that's what holds the dish up" {
  expect explained_at(31, [begun_at(fish_text, [0]), begun_at(rice_text, [15, 20])]) == """
    Fish can no longer meet Rice at the table.
      Fish has to be served by 00:35:00:
        Bake ended at 00:30:00, then it waits at most 5m
      But Rice can't be served before 00:40:00:
        Simmer ends at 00:35:00, then it waits at least 5m
      Fish would have to be allowed 5m more after Bake.
      Allow 6m, to leave time to spare.
    """
}

test "a cook's delay can conflict with the dish's own wait" {
  var rice = begun_at(rice_text, [0])
  rice.hold(900)
  expect explained_at(3, [rice]) == """
    Rice can no longer start Simmer in time.
      It has to start Simmer by 00:12:00:
        Rinse ended at 00:02:00, then it waits at most 10m
      But its cook is delayed until 00:15:00.
      Rice would have to be allowed 3m more after Rinse.
      Allow 4m, to leave time to spare.
    """
}

test "a finished dish can stand for too long" {
  expect explained_at(36, [begun_at(fish_text, [0])]) == """
    Fish can no longer be served in time.
      It has to be served by 00:35:00:
        Bake ended at 00:30:00, then it waits at most 5m
      But it's already 00:36:00.
      Fish would have to be allowed 1m more after Bake.
      Allow 2m, to leave time to spare.
    """
}

test "no allowance is advised that would be refused as too long" {
  fish = begun_at(fish_text, [0])

  // With 29m, the advice raises the fish's wait to just a year.
  ham = "dish Ham\nstep 365d Cure\nwait at least"
  expect explained_at(0, [fish, dish_of("{ham} 29m")]).contains("Allow 8759h55m,")
  too_long = explained_at(0, [fish, dish_of("{ham} {each("29m1s", "365d")}")])
  expect too_long.contains("would have to be allowed") and not too_long.contains("Allow")
}

test "no end is advised that would be refused as too far ahead" {
  set = Mealtime { start: 0, end: 60 }
  ham = "dish Ham\nstep 364d Cure\nwait at least"
  expect explained_at(0, [dish_of("{ham} 23h59m")], set).contains("end at 1971-01-01 00:00:00,")
  too_far = explained_at(0, [dish_of("{ham} 23h59m1s")], set)
  expect too_far.contains("This grows") and not too_far.contains("Set dinner")
}

test "a finished dish can stand past the set end" {
  expect explained_at(32, [begun_at(fish_text, [0])], Mealtime { start: 0, end: 1860 }) == """
    Fish can no longer be ready by 00:31:00.
      Fish can't be served before 00:32:00:
        it's already 00:32:00
      Set dinner to end at 00:33:00, to leave time to spare.
    """
}

const punctuation = ascii_set(",.:")

// Adds up a chain as a cook would, from the time of day and the lengths in its words.
fn total_of(chain: [Text]) -> Int {
  chain.join(" ").words().list().sum(word => {
    bare = word.trim_chars(punctuation)
    if time.TimeOfDay.parse(bare) is some(at) { return at.ms_since_midnight() / 1000 }
    times.parse_span(bare) else 0
  })
}

test "each chain adds up to the time that it explains" (starts: [u8?; 2], held: u8?, minute: u8) {
  var rice = begun_at(rice_text, starts.filter_map(start => start))
  if held is some(until) and rice.runs.size < 2 { rice.hold(Int(until) * 60) }
  clock = WallClock { zone: Zone.new_utc(), now: Int(minute) * 60 }
  shortest = chains.shortest_chain(rice, 2, clock.now)
  window = schedule.table_window(rice, clock.now)
  expect total_of(chain_lines(shortest, :at_least, clock)) == window.earliest
  if rice.has_begun() {
    expect total_of(chain_lines(chains.longest_chain(rice, 2), :at_most, clock)) == window.latest
  }
}

// Returns the line that has these words, and then the chain that's indented below it.
fn passage(lines: [Text], words: Str) -> List<Text> {
  at = lines.find_where(line => line.contains(words)) else panic("no line says {words}")
  below = lines[at + 1..]
  [lines[at]] + below[..below.find_where(line => not line.starts_with("    ")) else below.size]
}

fn is_like(conflict: Conflict, other: Conflict) -> Bool {
  match conflict {
    :overdue(_) | :early(_, _) | :late(_, _) => other == conflict
    :apart(dish, _) => other is :apart(same, _) and same == dish
  }
}

fn conflicts_of(dishes: [Dish], mealtime: Mealtime?, now: Time) -> List<Conflict> {
  if schedule.outlook(dishes, mealtime, now) is :impossible(conflicts) { conflicts } else { [] }
}

test "a conflict's words add up, and name the least allowance that ends it" (small: SmallDinner) {
  dishes = small.dishes()
  clock = WallClock { zone: Zone.new_utc(), now: small.now() }
  mealtime = small.each_mealtime()
  for conflict in conflicts_of(dishes, mealtime, clock.now) {
    if conflict is :late(_, _) { continue }  // It has no allowance, and is tested below.
    lines = lines_of(explain(conflict, dishes, mealtime, clock))
    limit = passage(lines, " has to ")
    need = passage(lines, "But ")
    expect total_of(limit[..1]) == total_of(limit[1..])
    if conflict is :apart(_, _) {
      expect total_of(need[..1]) == total_of(need[1..])

      // A generated step's title begins with its dish's name.
      expect need[need.size - 1].trim().cut('/').0 == (need[0].words().get(1) else "")
    }

    [name, "would", "have", "to", "be", "allowed", amount, "more", "after", title] =
      passage(lines, "would have to")[0].words().list() else panic("it's the remedy")
    shortfall = times.parse_span(amount) else panic("it's a length")
    expect shortfall == total_of(need[..1]) - total_of(limit[..1])

    is_growing = conflict is :apart(_, _) and need[1].contains("it's already")
    expect lines[lines.size - 1].contains("This grows") == is_growing

    var eased = copy dishes
    index = dishes.find_where(dish => dish.name == name) else panic("it names a dish")
    expect title == "{dishes[index].steps[dishes[index].runs.size - 1].title}."
    eased[index].allow(shortfall - 1)
    expect conflicts_of(eased, mealtime, clock.now).any(other => is_like(conflict, other))
    eased[index].allow(1)
    expect not conflicts_of(eased, mealtime, clock.now).any(other => is_like(conflict, other))
  }
}

// Returns the last length that the words tell the cook to allow.
fn advice_in(lines: [Text]) -> Span {
  line = lines.last_where(line => line.lower_ascii().contains("allow")) else panic("there's one")
  total_of([line])
}

fn is_stuck_after(
  extra: Span,
  index: Size,
  dishes: [Dish],
  mealtime: Mealtime?,
  now: Time,
) -> Bool {
  var eased = copy dishes
  eased[index].allow(extra) catch _ { panic("the allowance is refused") }
  conflicts_of(eased, mealtime, now).any(conflict => conflict.dish() == index)
}

test "the advice, typed within a minute, leaves the dish in no conflict" (small: SmallDinner) {
  dishes = small.dishes()
  clock = WallClock { zone: Zone.new_utc(), now: small.now() }
  mealtime = small.each_mealtime()
  for conflict in conflicts_of(dishes, mealtime, clock.now) {
    stuck = conflict.dish() else continue
    advice = advice_in(lines_of(explain(conflict, dishes, mealtime, clock)))
    for late in [0, 1, 59, 60] {
      expect not is_stuck_after(advice, stuck, dishes, mealtime, clock.now + late)
    }

    // It's in whole minutes, and has less than two to spare.
    expect advice % 60 == 0 and not is_stuck_after(advice - 60, stuck, dishes, mealtime, clock.now)
    expect is_stuck_after(advice - 120, stuck, dishes, mealtime, clock.now)
  }
}

test "the end's conflict adds up, and its advice lasts a minute" (small: SmallDinner) {
  dishes = small.dishes()
  clock = WallClock { zone: Zone.new_utc(), now: small.now() }
  set = small.each_mealtime() else return
  conflict = conflicts_of(dishes, set, clock.now).last() else return
  :late(_, end) = conflict else return
  lines = lines_of(explain(conflict, dishes, set, clock))

  ready_times = dishes.map(dish => schedule.table_window(dish, clock.now).earliest)
  expect total_of(lines[..1]) == end
  for i, dish in dishes {
    expect lines[0].contains(dish.name) == (ready_times[i] > end)
  }

  need = passage(lines, "can't be served before")
  ready = total_of(need[..1])
  expect ready == total_of(need[1..]) and ready == ready_times.max()

  // The chain has a step to begin only if it has a line below the clock's.
  is_growing = need[1].contains("it's already") and need.size > 2
  expect lines[lines.size - 1].contains("This grows") == is_growing

  advice = total_of(passage(lines, "Set dinner to end at"))
  expect advice % 60 == 0 and 60 <= advice - ready < 120
  eased = Mealtime { start: set.start, end: Time(advice) }
  for late in [0, 1, 59, 60] {
    expect not conflicts_of(dishes, eased, clock.now + late).any(other => other is :late(_, _))
  }
}
