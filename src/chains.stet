// Traces a conflict to two chains of steps and waits, which a cook can add up to check it.
import ./dish { Dish }
import ./recipe { Name }
import ./schedule { Conflict }
import ./times { Span, Time }

// What fixes the time that a chain counts from.
pub type Anchor =
  | clock(now: Time)
  | delay(until: Time)
  // The latest step to begin, and the wait after it.
  | run(title: Name, end: Time, wait: Span)

// A step that hasn't begun, and the wait after it.
pub data Link { title: Name, takes: Span, wait: Span }

pub data Chain { anchor: Anchor, links: List<Link> }

// Two chains that have to end together, though the one by the longest waits ends before the one by
// the shortest. They lead to the table, or for an overdue dish, to whatever it has to do next.
pub data Clash { longest: Chain, shortest: Chain, slowest: Size }

pub fn Chain.end(self) -> Int {
  start = match @anchor {
    :clock(time) | :delay(time) => Int(time)
    :run(_, end, wait) => end + wait
  }

  start + @links.sum(link => link.takes + link.wait)
}

pub fn Clash.shortfall(self) -> Int { @shortest.end() - @longest.end() }

// Only the slowest dish's chain is traced, since a wait that's long enough for it suits them all.
pub fn clash_of(conflict: Conflict, dishes: [Dish], now: Time) -> Clash {
  match conflict {
    :overdue(i) => Clash {
      longest: longest_chain(dishes[i], dishes[i].runs.size),
      shortest: shortest_chain(dishes[i], dishes[i].runs.size, now),
      slowest: i,
    }
    :apart(i, slower) => {
      slowest = slower.max_by(j => schedule.table_window(dishes[j], now).earliest) else never
      Clash {
        longest: longest_chain(dishes[i], dishes[i].steps.size),
        shortest: shortest_chain(dishes[slowest], dishes[slowest].steps.size, now),
        slowest,
      }
    }
  }
}

// Goes from the latest step to begin through the first `step_count` steps, by the longest waits.
pub fn longest_chain(dish: Dish, step_count: Size) -> Chain {
  latest = dish.runs.size - 1
  step = dish.steps[latest]
  Chain {
    anchor: :run(step.title, dish.runs[latest].end, step.wait.longest else never),
    links: dish.steps[dish.runs.size..step_count].map(next => {
      Link { title: next.title, takes: next.takes, wait: next.wait.longest else never }
    }),
  }
}

// Goes from whatever holds up the next step through the first `step_count`, by the shortest waits.
pub fn shortest_chain(dish: Dish, step_count: Size, now: Time) -> Chain {
  Chain {
    anchor: holdup(dish, now),
    links: dish.steps[dish.runs.size..step_count].map(next => {
      Link { title: next.title, takes: next.takes, wait: next.wait.shortest }
    }),
  }
}

fn holdup(dish: Dish, now: Time) -> Anchor {
  free = max(now, dish.held_until else now)
  if dish.runs.last() is some(run) {
    step = dish.steps[dish.runs.size - 1]
    if run.end + step.wait.shortest > free { return :run(step.title, run.end, step.wait.shortest) }
  }

  if free > now { :delay(free) } else { :clock(now) }
}
