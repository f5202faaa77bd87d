// Finds what looks like a slip in the files. Any of it may be meant, so none of it is refused.
import ./voyage { DayCount, Menu, Schedule }

// Returns the days of the menu's cycle that come up on the voyage, but have nothing listed.
pub fn gaps(menu: Menu, schedule: Schedule) -> List<DayCount> {
  // The crew can't miss this menu on any day without being told.
  claim every day in schedule.departure..=schedule.last_day {
    if voyage.due_on(menu, day).is_empty() { result.has(menu.cycle_day_on(day)) }
  }

  // There's no false alarm.
  claim every gap in result {
    menu.ingredients.all(ingredient => ingredient.cycle_day != gap)
      and any day in schedule.departure..=schedule.last_day { menu.cycle_day_on(day) == gap }
  }

  // Each is given once, rising.
  claim every at in 1..result.size { result[at - 1] < result[at] }

  // This goes by the voyage's days, since a cycle's length has no limit.
  listed = Set.of(menu.ingredients.map(ingredient => ingredient.cycle_day))
  var found = List<DayCount>()
  for day in schedule.departure..schedule.last_day + 1 {
    cycle_day = menu.cycle_day_on(day)
    if not listed.has(cycle_day) { found.push(cycle_day) }
  }

  found.sort()
  found.dedup()
  found
}
