import ./samples { SmallDinner, begun_at, dish_of, fish_text, rice_text, salad_text }

fn timetable_at(minute: u8, dishes: [Dish]) -> Timetable {
  :possible(timetable) = outlook(dishes, none, Int(minute) * 60) else panic("it's impossible")
  timetable
}

fn suggested_minutes(minute: u8, dishes: [Dish]) -> List<List<Int>> {
  timetable_at(minute, dishes).dishes.map(times => times.suggested.map(start => start / 60))
}

test "every dish is timed to be ready with the slowest" {
  dishes = [dish_of(fish_text), dish_of(rice_text), dish_of(salad_text)]
  expect suggested_minutes(0, dishes) == [[0, 30], [8, 10, 30], [25, 30]]
  expect timetable_at(0, []) == Timetable { meal: 0, dishes: [] }
}

test "one cook's delay moves the other dishes' remaining steps" {
  var fish = begun_at(fish_text, [0])
  fish.extend(300, 540)
  expect suggested_minutes(9, [fish, begun_at(rice_text, [8])]) == [[0, 35], [8, 15, 35]]
}

test "a suggestion stays a minute before a deadline" {
  // The rinsed rice has to be on by minute 12, though minute 20 would suit the meal.
  dishes = [dish_of("dish Stew\nstep 40m Stew"), begun_at(rice_text, [0])]
  expect suggested_minutes(0, dishes)[1] == [0, 11, 40]
}

test "a conflict names every dish that's too slow, and no other" {
  stew = dish_of("dish Stew\nstep 1h Stew")
  dishes = [dish_of(salad_text), begun_at(fish_text, [0]), stew, stew]
  expect outlook(dishes, none, 0) == :impossible([:apart(1, [2, 3])])
}

test "the set start takes the place of slower dishes only if it's later than all of them" {
  dishes = [begun_at(fish_text, [0]), dish_of("dish Stew\nstep 1h Stew")]
  expect outlook(dishes, Mealtime { start: 3600 }, 0) == :impossible([:apart(0, [1])])
  expect outlook(dishes, Mealtime { start: 3601 }, 0) == :impossible([:early(0, 3601)])
  expect outlook(dishes, Mealtime { start: 9000 }, 2101) == :impossible([:overdue(0)])
}

test "one conflict, after the others, names every dish that can't be ready by the set end" {
  stew = dish_of("dish Stew\nstep 1h Stew")
  set = Mealtime { start: 60, end: 3600 }
  expect outlook([stew], set, 0) is :possible(_)
  expect outlook([stew, begun_at(fish_text, [0]), stew], set, 1)
    == :impossible([:apart(1, [0, 2]), :late([0, 2], 3600)])
  expect outlook([], set, 3601) is :possible(_)
}

test "a wait may be used to its last second" {
  expect outlook([begun_at(rice_text, [0])], none, 720) is :possible(_)
  expect outlook([begun_at(rice_text, [0])], none, 721) == :impossible([:overdue(0)])
}

test "a wait that was broken in the past doesn't spoil the rest of the plan" {
  expect suggested_minutes(40, [begun_at(rice_text, [0, 40])]) == [[0, 40, 60]]
}

// The rest compares the schedule with a general solver for difference constraints, which knows
// nothing of chains. Its points are the clock's zero, the meal, and the start of each step.

const zero_point = 0
const meal_point = 1

// Point `to` is at most `most` seconds after point `from`.
data Limit { from: Int, to: Int, most: Int }

// Returns the limits, and the points that stand for each dish's times.
fn limits_of(dishes: [Dish], mealtime: Mealtime?, now: Int) -> (List<Limit>, List<List<Int>>) {
  var limits: List<Limit> = [Limit { from: meal_point, to: zero_point, most: -now }]
  if mealtime is some(set) {
    limits.push(Limit { from: meal_point, to: zero_point, most: -set.start })
    if set.end is some(end) and not dishes.is_empty() {
      limits.push(Limit { from: zero_point, to: meal_point, most: end })
    }
  }

  var all_points = List<List<Int>>()
  for d, dish in dishes {
    points = List.filled_by(dish.steps.size, i => 2 + d * 3 + i) + [meal_point]
    for i, step in dish.steps {
      // The wait after this step is measured from `offset` seconds after the point `anchor`.
      var anchor = points[i], offset: Int = step.takes
      if dish.runs.get(i) is some(run) {
        limits.push(Limit { from: zero_point, to: points[i], most: run.start })
        limits.push(Limit { from: points[i], to: zero_point, most: -run.start })
        anchor = zero_point
        offset = run.end
      } else {
        not_before = max(now, dish.held_until else 0)
        limits.push(Limit { from: points[i], to: zero_point, most: -not_before })
      }

      if i + 1 < dish.runs.size { continue }
      limits.push(Limit { from: points[i + 1], to: anchor, most: -offset - step.wait.shortest })
      if step.wait.longest is some(longest) {
        limits.push(Limit { from: anchor, to: points[i + 1], most: offset + longest })
      }
    }

    all_points.push(points)
  }

  (limits, all_points)
}

// Returns the most that each point can be after each other, by Floyd and Warshall's method, or none
// if the limits contradict each other.
fn solve(limits: [Limit]) -> List<List<Int?>>? {
  size = 2 + 3 * 3
  var most = List.filled(size, List<Int?>.filled(size, none))
  for limit in limits {
    most[limit.from][limit.to] = min(limit.most, most[limit.from][limit.to] else limit.most)
  }

  for via in 0..size {
    for from in 0..size {
      for to in 0..size {
        if most[from][via] is some(a) and most[via][to] is some(b) {
          most[from][to] = min(a + b, most[from][to] else (a + b))
        }
      }
    }
  }

  for point in 0..size {
    if most[point][point] is some(gap) and gap < 0 { return none }
  }

  most
}

fn can_meet(dishes: [Dish], now: Int, mealtime: Mealtime? = none) -> Bool {
  solve(limits_of(dishes, mealtime, now).0) is not none
}

test "the schedule agrees with a general solver" (small: SmallDinner) {
  dishes = small.dishes()
  now = small.now()
  mealtime = small.each_mealtime()
  (limits, points) = limits_of(dishes, mealtime, now)
  match outlook(dishes, mealtime, now) {
    :possible(timetable) => {
      most = solve(limits) else panic("the solver finds it impossible")
      expect most[meal_point][zero_point] == -timetable.meal

      var suggested = Map.of_pairs([(zero_point, 0), (meal_point, timetable.meal)])
      for d, times in timetable.dishes {
        for i, point in points[d] {
          expect most[point][zero_point] == -times.allowed[i].earliest
          expect most[zero_point][point] == times.allowed[i].latest
          expect suggested.get_or_insert(point, times.suggested[i]) == times.suggested[i]
        }
      }

      expect limits.all(limit => suggested[limit.to] - suggested[limit.from] <= limit.most)
    }
    :impossible(conflicts) => {
      expect solve(limits) is none and not conflicts.is_empty()
      for conflict in conflicts {
        match conflict {
          :overdue(d) => expect not can_meet([dishes[d]], now)
          :apart(d, slower) => {
            expect can_meet([dishes[d]], now)
            expect slower.all(other => not can_meet([dishes[d], dishes[other]], now))
          }
          :late(slow, _) => expect slow.all(d => not can_meet([dishes[d]], now, mealtime))
          :early(d, _) =>
            expect can_meet([dishes[d]], now) and not can_meet([dishes[d]], now, mealtime)
        }
      }
    }
  }
}
