// Traces a conflict to two chains of steps and waits, which a cook can add up to check it.
part proofs/chains

import ./dish { BegunStep, Dish }
import ./dish_spec { is_allowed_more }
import ./mealtime { Mealtime }
import ./recipe { Name }
import ./schedule { Conflict, Outlook, is_shown_by_sums, is_stuck, suits }
import ./times { Span, Time }
import ./waits { deadline, has_deadline, runs_out, soonest }

// What fixes the time that a chain counts from.
pub type Anchor =
  | clock(now: Time)
  | delay(until: Time)
  // The latest step to begin, and the wait after it.
  | run(title: Name, end: Time, wait: Span)
  | set_time(Time)

// A step that hasn't begun, and the wait after it.
pub data Link { title: Name, takes: Span, wait: Span }

pub data Chain { anchor: Anchor, links: List<Link> }

// Two chains that have to end together, though the one by the longest waits ends before the one by
// the shortest. They lead to the table, or for an overdue dish, to whatever it has to do next. A
// set time is a chain with no links.
pub data Clash { longest: Chain, shortest: Chain, slowest: Size }

// Says that the chain has the dish's latest step to begin, then each step before `goal` in order,
// and after each, the longest wait that's recorded.
pub spec fn is_longest_chain(chain: Chain, dish: Dish, goal: Int) -> Bool {
  chain.anchor is :run(title, end, wait)
    and is_latest_run(title, end, dish)
    and dish.steps[dish.runs.size - 1].wait.longest == wait
    and has_steps(chain, dish, goal)
    and every i, link in chain.links { dish.steps[dish.runs.size + i].wait.longest == link.wait }
}

// Says the same with the shortest waits, except that it may begin with the clock or the cook's
// delay.
pub spec fn is_shortest_chain(chain: Chain, dish: Dish, goal: Int, now: Int) -> Bool {
  is_anchored = match chain.anchor {
    :clock(time) => time == now
    :delay(until) => dish.held_until == until
    :run(title, end, wait) =>
      is_latest_run(title, end, dish) and dish.steps[dish.runs.size - 1].wait.shortest == wait
    :set_time(_) => false
  }

  is_anchored
    and has_steps(chain, dish, goal)
    and every i, link in chain.links { dish.steps[dish.runs.size + i].wait.shortest == link.wait }
}

spec fn is_set_time(chain: Chain, time: Int) -> Bool {
  chain.links.size == 0 and chain.anchor is :set_time(set) and set == time
}

spec fn is_latest_run(title: Name, end: Int, dish: Dish) -> Bool {
  dish.runs.last() is some(run) and run.end == end and dish.steps[dish.runs.size - 1].title == title
}

spec fn has_steps(chain: Chain, dish: Dish, goal: Int) -> Bool {
  goal <= dish.steps.size
    and chain.links.size == goal - dish.runs.size
    and every i, link in chain.links {
      link.title == dish.steps[dish.runs.size + i].title
        and link.takes == dish.steps[dish.runs.size + i].takes
    }
}

pub spec fn total(chain: Chain) -> Int {
  chain.links.sum(link => link.takes + link.wait) + match chain.anchor {
    :clock(now) => now
    :delay(until) => until
    :set_time(time) => time
    :run(_, end, wait) => end + wait
  }
}

pub fn Chain.end(self) -> Int {
  claim result == total(self)

  start = match @anchor {
    :clock(time) | :delay(time) | :set_time(time) => Int(time)
    :run(_, end, wait) => end + wait
  }

  start + @links.sum(link => link.takes + link.wait)
}

pub fn Clash.shortfall(self) -> Int { @shortest.end() - @longest.end() }

// Only the slowest dish's chain is traced, since a wait that's long enough for it suits them all.
pub fn clash_of(conflict: Conflict, dishes: [Dish], now: Time) -> Clash {
  proved require is_shown_by_sums(conflict, dishes, now)

  // Every link is a recorded step or wait of a dish that the conflict names, and none is left out.
  claim match conflict {
    :overdue(i) => result.slowest == i
      and is_longest_chain(result.longest, dishes[i], dishes[i].runs.size)
      and is_shortest_chain(result.shortest, dishes[i], dishes[i].runs.size, now)
      and result.shortest.anchor is :clock(_) | :delay(_)
    :apart(i, slower) => slower.has(result.slowest)
      and is_longest_chain(result.longest, dishes[i], dishes[i].steps.size)
      and is_shortest_chain(
        result.shortest,
        dishes[result.slowest],
        dishes[result.slowest].steps.size,
        now,
      )
    :early(i, start) => result.slowest == i
      and is_longest_chain(result.longest, dishes[i], dishes[i].steps.size)
      and is_set_time(result.shortest, start)
    :late(slow, end) => slow.has(result.slowest)
      and is_set_time(result.longest, end)
      and is_shortest_chain(
        result.shortest,
        dishes[result.slowest],
        dishes[result.slowest].steps.size,
        now,
      )
  }

  // Added up, the two chains contradict each other.
  claim total(result.longest) < total(result.shortest)

  // Neither chain overstates the trouble, and no dish that's named is slower than the one traced.
  claim match conflict {
    :overdue(i) => total(result.longest) == deadline(dishes[i], dishes[i].runs.size)
      and total(result.shortest) == soonest(dishes[i], now, dishes[i].runs.size)
    :apart(i, slower) => total(result.longest) == deadline(dishes[i], dishes[i].steps.size)
      and total(result.shortest)
        == soonest(dishes[result.slowest], now, dishes[result.slowest].steps.size)
      and every j in slower {
        soonest(dishes[j], now, dishes[j].steps.size) <= total(result.shortest)
      }
    :early(i, start) => total(result.longest) == deadline(dishes[i], dishes[i].steps.size)
      and total(result.shortest) == start
    :late(slow, end) => total(result.longest) == end
      and total(result.shortest)
        == soonest(dishes[result.slowest], now, dishes[result.slowest].steps.size)
      and every j in slow {
        soonest(dishes[j], now, dishes[j].steps.size) <= total(result.shortest)
      }
  }

  match conflict {
    :overdue(i) => Clash {
      longest: longest_chain(dishes[i], dishes[i].runs.size),
      shortest: shortest_chain(dishes[i], dishes[i].runs.size, now),
      slowest: i,
    }
    :apart(i, slower) => {
      slowest = slowest_of(slower, dishes, now)
      Clash {
        longest: longest_chain(dishes[i], dishes[i].steps.size),
        shortest: shortest_chain(dishes[slowest], dishes[slowest].steps.size, now),
        slowest,
      }
    }
    :early(i, start) => Clash {
      longest: longest_chain(dishes[i], dishes[i].steps.size),
      shortest: Chain { anchor: :set_time(start), links: [] },
      slowest: i,
    }
    :late(slow, end) => {
      slowest = slowest_of(slow, dishes, now)
      Clash {
        longest: Chain { anchor: :set_time(end), links: [] },
        shortest: shortest_chain(dishes[slowest], dishes[slowest].steps.size, now),
        slowest,
      }
    }
  }
}

fn slowest_of(positions: [Size], dishes: [Dish], now: Time) -> Size {
  proved require positions.size > 0, every j in positions { j < dishes.size }

  positions.max_by(j => schedule.table_window(dishes[j], now).earliest) else never
}

// Says that they're the same kind of conflict for the same dish, whatever it's too early for.
pub spec fn is_like(first: Conflict, second: Conflict) -> Bool {
  first.dish() == second.dish() and (first is :overdue(_)) == (second is :overdue(_))
}

pub spec fn still_has(outlook: Outlook, conflict: Conflict) -> Bool {
  outlook is :impossible(others) and any other in others { is_like(other, conflict) }
}

// Allowing the time that a conflict names ends that conflict, and allowing any less doesn't.
pub proof fn shortfall_is_exact(
  dishes: [Dish],
  mealtime: Mealtime?,
  now: Time,
  conflict: Conflict,
  stuck: Size,
  extra: Span,
  eased: [Dish],
) {
  require schedule.outlook(dishes, mealtime, now) is :impossible(conflicts)
    and conflicts.has(conflict)
  require conflict.dish() == stuck
  require eased.size == dishes.size and every i, dish in dishes {
    if i == stuck { is_allowed_more(dish, eased[i], extra) } else { eased[i] == dish }
  }

  claim still_has(schedule.outlook(eased, mealtime, now), conflict)
    == (extra < clash_of(conflict, dishes, now).shortfall())

  allowing_moves_the_deadline(dishes[stuck], eased[stuck], now, extra, dishes[stuck].runs.size)
  allowing_moves_the_deadline(dishes[stuck], eased[stuck], now, extra, dishes[stuck].steps.size)
  prove every i, dish in dishes {
    soonest(eased[i], now, eased[i].steps.size) == soonest(dish, now, dish.steps.size)
  }

  if extra >= clash_of(conflict, dishes, now).shortfall() {
    is_not_reported(conflict, stuck, eased, mealtime, now)
  }
}

// Goes from the latest step to begin through the first `step_count` steps, by the longest waits.
pub fn longest_chain(dish: Dish, step_count: Size) -> Chain {
  proved require has_deadline(dish, step_count)
  claim is_longest_chain(result, dish, step_count)
  claim total(result) == deadline(dish, step_count)

  latest = dish.latest() else never
  Chain {
    anchor: :run(latest.step.title, latest.run.end, latest.step.wait.longest else never),
    links: dish.steps[dish.runs.size..step_count].map(next => {
      Link { title: next.title, takes: next.takes, wait: next.wait.longest else never }
    }),
  }
}

// Goes from whatever holds up the next step through the first `step_count`, by the shortest waits.
pub fn shortest_chain(dish: Dish, step_count: Size, now: Time) -> Chain {
  proved require dish.runs.size <= step_count <= dish.steps.size
  claim is_shortest_chain(result, dish, step_count, now)
  claim total(result) == soonest(dish, now, step_count)

  Chain {
    anchor: holdup(dish, now),
    links: dish.steps[dish.runs.size..step_count].map(next => {
      Link { title: next.title, takes: next.takes, wait: next.wait.shortest }
    }),
  }
}

fn holdup(dish: Dish, now: Time) -> Anchor {
  free = dish.free_from(now)
  if dish.latest() is some(BegunStep { step, run, .. }) and run.end + step.wait.shortest > free {
    return :run(step.title, run.end, step.wait.shortest)
  }

  if free > now { :delay(free) } else { :clock(now) }
}
