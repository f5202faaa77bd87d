// Serves one day's menus from the lockers, turning to substitutes for what is gone or expired.
import ./locker { Draw, Locker, ate_soonest, lasting }
import ./turns { Round, Turn, dish_of }
import ./voyage { Headcount, Need, Portion }

pub data Helping { portion: Portion, servings: Headcount }

// How a need was met. `missing` counts those who got nothing.
pub type Meal {
  pub readonly need: Need,
  pub readonly helpings: List<Helping>,
  pub readonly missing: Headcount,
}
  // Everyone is served once or is counted as missing.
  claim @helpings.sum(helping => helping.servings) + @missing == @need.servings
  // Nothing is served but the menu's item and its listed substitutes, in their full portions.
  claim every helping in @helpings { is_listed(@need, helping.portion) }

spec fn is_listed(need: Need, portion: Portion) -> Bool {
  portion == need.ingredient.wanted or need.ingredient.substitutes.has(portion)
}

// How many of those aboard have nothing on their plates.
pub spec fn unfed(meal: Meal) -> Int {
  meal.need.servings - meal.helpings.sum(helping => helping.servings)
}

// How much of an item went into a meal.
pub spec fn eaten(meal: Meal, item: Int) -> Int {
  meal.helpings.sum(helping => {
    if helping.portion.item == item { helping.servings * helping.portion.amount } else { 0 }
  })
}

// From `before` to `after`, no locker received anything, and each gave out `given` more.
pub spec fn gave_out(before: [Locker], after: [Locker], given: fn(Int) -> Int) -> Bool {
  after.size == before.size and every item in 0..after.size {
    after[item].received == before[item].received
      and drawn(after[item]) == drawn(before[item]) + given(item)
  }
}

// From `before` to `after`, each locker gave out `given` of what was good on `day`, soonest first.
pub spec fn gave_soonest(
  before: [Locker],
  after: [Locker],
  day: Int,
  given: fn(Int) -> Int,
) -> Bool {
  after.size == before.size and every item in 0..after.size {
    ate_soonest(before[item].lots, after[item].lots, day, given(item))
      and logged_on(before[item].draws, after[item].draws, day)
  }
}

// The log of draws has only grown, by draws on `day`.
pub spec fn logged_on(before: [Draw], after: [Draw], day: Int) -> Bool {
  after.size >= before.size and every at, draw in after {
    if at < before.size { draw == before[at] } else { draw.day == day }
  }
}

pub spec fn drawn(locker: Locker) -> Int { locker.draws.sum(draw => draw.amount) }

// There isn't one serving of this portion in date.
spec fn is_out(lockers: [Locker], day: Int, portion: Portion) -> Bool {
  portion.item < lockers.size and in_date(lockers[portion.item], day) < portion.amount
}

pub spec fn in_date(locker: Locker, day: Int) -> Int { lasting(locker.lots, day) }

pub spec fn all_in_date(lockers: [Locker], day: Int) -> [Int] {
  lockers.map(locker => in_date(locker, day))
}

spec fn turn_of(meal: Meal, lockers: [Locker]) -> Turn {
  Turn { dish: dish_of(meal), left: all_in_date(lockers, meal.need.day) }
}

spec fn none_refilled(before: [Locker], after: [Locker], day: Int) -> Bool {
  after.size == before.size
    and every item in 0..after.size { in_date(after[item], day) <= in_date(before[item], day) }
}

// Everyone got the menu's own item, or else it ran out.
pub spec fn own_item_came_first(meal: Meal, ran_out: fn(Portion) -> Bool) -> Bool {
  wanted = meal.need.ingredient.wanted
  ran_out(wanted)
    or (meal.missing == 0 and every helping in meal.helpings { helping.portion == wanted })
}

// Each substitute ran out, or else everyone was served without turning to a later one.
pub spec fn substitutes_were_tried(meal: Meal, ran_out: fn(Portion) -> Bool) -> Bool {
  substitutes = meal.need.ingredient.substitutes
  every at, portion in substitutes {
    ran_out(portion) or (meal.missing == 0 and served_only(meal, substitutes[..at + 1]))
  }
}

// Nothing was served but the menu's own item and these substitutes.
spec fn served_only(meal: Meal, substitutes: [Portion]) -> Bool {
  every helping in meal.helpings {
    helping.portion == meal.need.ingredient.wanted or substitutes.has(helping.portion)
  }
}

// Serves this portion to as many of those who are still waiting as there is food for.
fn Meal.serve(edit self, edit lockers: [Locker], portion: Portion) {
  proved require is_listed(@need, portion)
  claim @need == old @need
  claim gave_out(old lockers, lockers, item => eaten(self, item) - eaten(old self, item))
  claim gave_soonest(
    old lockers,
    lockers,
    @need.day,
    item => eaten(self, item) - eaten(old self, item),
  )

  // Nobody is left waiting while there's a serving in date.
  claim @missing == 0 or is_out(lockers, @need.day, portion)
  claim none_refilled(old lockers, lockers, @need.day)
  claim @missing <= old @missing and if old @missing == 0 { @helpings == old @helpings }
  claim every helping in @helpings { helping.portion == portion or (old @helpings).has(helping) }
  claim turn_of(self, lockers)
    == turns.serve_one(dish_of(old self), all_in_date(old lockers, @need.day), portion)

  edit locker = lockers[portion.item]
  servings = Headcount(min(i128(@missing), locker.good_on(@need.day) / portion.amount))
  if servings == 0 { return }

  locker.draw(@need.day, portion.amount * servings)
  @helpings.push(Helping { portion, servings })
  @missing -= servings
}

fn Meal.serve_substitutes(edit self, edit lockers: [Locker]) {
  proved require served_only(self, [])
  claim @need == old @need
  claim gave_out(old lockers, lockers, item => eaten(self, item) - eaten(old self, item))
  claim gave_soonest(
    old lockers,
    lockers,
    @need.day,
    item => eaten(self, item) - eaten(old self, item),
  )
  claim none_refilled(old lockers, lockers, @need.day)
  claim substitutes_were_tried(self, portion => is_out(lockers, @need.day, portion))
  claim if old @missing == 0 { @missing == 0 and @helpings == old @helpings }
  claim turn_of(self, lockers) == turns.serve_each(
    dish_of(old self),
    all_in_date(old lockers, @need.day),
    @need.ingredient.substitutes,
  )

  for at, substitute in copy @need.ingredient.substitutes {
    invariant served_only(self, @need.ingredient.substitutes[..at])

    @serve(edit lockers, substitute)
  }
}

// Every need gets its own item before any gets a substitute, so that standing in for one dish
// doesn't take an item from another that asks for it on the same day.
pub fn serve_day(edit lockers: [Locker], needs: [Need]) -> List<Meal> {
  proved require every need in needs { need.day == needs[0].day }
  claim result.size == needs.size and every at, meal in result { meal.need == needs[at] }
  claim gave_out(old lockers, lockers, item => result.sum(meal => eaten(meal, item)))
  claim if needs.is_empty() {
    lockers == old lockers
  } else {
    gave_soonest(old lockers, lockers, needs[0].day, item => result.sum(meal => eaten(meal, item)))
  }

  claim every meal in result {
    own_item_came_first(meal, portion => is_out(lockers, meal.need.day, portion))
  }

  claim every meal in result {
    substitutes_were_tried(meal, portion => is_out(lockers, meal.need.day, portion))
  }

  claim needs.is_empty() or turns.follow_from(result, all_in_date(old lockers, needs[0].day))

  spec day = if needs.is_empty() { 0 } else { needs[0].day }
  spec waiting = turns.unserved(needs)
  spec at_dawn = all_in_date(lockers, day)
  var meals = List<Meal>()
  for at, need in needs {
    invariant meals.size == at
    invariant turns.serve_round(waiting, at_dawn, turns.own_items(needs)[..at]) == Round {
      dishes: meals.map(meal => dish_of(meal)) + waiting[at..],
      left: all_in_date(lockers, day),
    }

    var meal = Meal { need, helpings: [], missing: need.servings }
    meal.serve(edit lockers, need.ingredient.wanted)
    meals.push(meal)
  }

  spec first = turns.serve_round(waiting, at_dawn, turns.own_items(needs))
  for at in 0..meals.size {
    invariant turns.serve_round(first.dishes, first.left, turns.substitutes(needs)[..at])
      == Round { dishes: meals.map(meal => dish_of(meal)), left: all_in_date(lockers, day) }

    invariant meals.size == needs.size and every i, meal in meals { meal.need == needs[i] }
    invariant every i in 0..at {
      substitutes_were_tried(meals[i], portion => is_out(lockers, needs[0].day, portion))
    }

    invariant every i in at..meals.size { served_only(meals[i], []) }

    meals[at].serve_substitutes(edit lockers)
  }

  meals
}
