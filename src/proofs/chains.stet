// Why allowing the shortfall ends a conflict. It moves that dish's deadlines, and nothing else.
part of chains

proof fn allowing_moves_the_deadline(before: Dish, after: Dish, now: Int, extra: Int, step: Int) {
  require is_allowed_more(before, after, extra)
  claim soonest(after, now, step) == soonest(before, now, step)
  claim has_deadline(after, step) == has_deadline(before, step)
  claim deadline(after, step) == deadline(before, step) + extra
}

proof fn is_not_reported(
  conflict: Conflict,
  stuck: Size,
  dishes: [Dish],
  mealtime: Mealtime?,
  now: Time,
) {
  require conflict.dish() == stuck, stuck < dishes.size, not runs_out(dishes[stuck], now)
  require conflict is :overdue(_) or not is_stuck(dishes[stuck], dishes, mealtime, now)

  claim every other: Conflict {
    if is_shown_by_sums(other, dishes, now) and suits(other, dishes, mealtime, now) {
      not is_like(other, conflict)
    }
  }
}
