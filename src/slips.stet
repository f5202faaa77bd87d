// Finds what looks like a slip in the files. Any of it may be meant, so none of it is refused.
import ./voyage { DayCount, Ingredient, Menu, Schedule, Voyage }

// Returns the days of the menu's cycle that come up on the voyage, but have nothing listed.
pub fn gaps(menu: Menu, schedule: Schedule) -> List<DayCount> {
  // The crew can't miss this menu on any day without being told.
  claim every day in schedule.departure..=schedule.last_day {
    if voyage.due_on(menu, day).is_empty() { result.has(menu.cycle_day_on(day)) }
  }

  // There's no false alarm.
  claim every gap in result {
    menu.ingredients.all(ingredient => ingredient.cycle_day != gap)
      and any day in schedule.departure..=schedule.last_day { menu.cycle_day_on(day) == gap }
  }

  claim is_rising(result)

  // This goes by the voyage's days, since a cycle's length has no limit.
  listed = Set.of(menu.ingredients.map(ingredient => ingredient.cycle_day))
  var found = List<DayCount>()
  for day in schedule.departure..schedule.last_day + 1 {
    cycle_day = menu.cycle_day_on(day)
    if not listed.has(cycle_day) { found.push(cycle_day) }
  }

  found.sort()
  found.dedup()
  found
}

// Returns the positions of the items that have no row in the stock or the catalog. Each of those
// was named only as an ingredient, or among the substitutes.
pub fn unknown_items(trip: Voyage) -> List<Size> {
  claim every at, item in trip.items {
    result.has(at) == (item.stock.is_empty() and item.offers.is_empty())
  }

  claim is_rising(result)

  var found = List<Size>()
  for at, item in trip.items {
    if item.stock.is_empty() and item.offers.is_empty() { found.push(at) }
  }

  found
}

// Returns the positions of the items that have a row in the stock, but that no menu can use on any
// day of its cycle.
pub fn unusable_stock(trip: Voyage) -> List<Size> {
  claim every at, item in trip.items {
    result.has(at) == (not item.stock.is_empty() and not can_use(trip.menus, at))
  }

  claim is_rising(result)

  usable = usable_items(trip.menus)
  var found = List<Size>()
  for at, item in trip.items {
    if not item.stock.is_empty() and not usable.has(at) { found.push(at) }
  }

  found
}

fn usable_items(menus: [Menu]) -> Set<Size> {
  claim every item: Size { result.has(item) == can_use(menus, item) }

  var usable = Set<Size>()
  for menu in menus {
    spec before = usable
    for at, ingredient in menu.ingredients {
      invariant every item: Size {
        usable.has(item) == (before.has(item) or can_serve(menu.ingredients[..at], item))
      }

      _ = usable.add(ingredient.wanted.item)
      usable.extend(ingredient.substitutes.map(substitute => substitute.item))
    }
  }

  usable
}

spec fn can_use(menus: [Menu], item: Int) -> Bool {
  menus.any(menu => can_serve(menu.ingredients, item))
}

spec fn can_serve(ingredients: [Ingredient], item: Int) -> Bool {
  ingredients.any(ingredient => {
    ingredient.wanted.item == item or ingredient.substitutes.any(other => other.item == item)
  })
}

// So nothing is there twice.
spec fn is_rising(numbers: [Int]) -> Bool {
  every at in 1..numbers.size { numbers[at - 1] < numbers[at] }
}
