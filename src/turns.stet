// Says how a day's meals follow from how much of each item is in date, with no lots or lockers.
// It's only for proofs, which use it to compare the meals that two orders would give.
import ./galley { Helping, Meal, eaten }
import ./voyage { Headcount, Need, Portion }

part proofs/turns

pub spec data Dish { helpings: List<Helping>, missing: Headcount }

// `left` has how much of each item is in date.
pub spec data Turn { dish: Dish, left: List<Int> }
pub spec data Round { dishes: List<Dish>, left: List<Int> }

pub spec fn dish_of(meal: Meal) -> Dish { Dish { helpings: meal.helpings, missing: meal.missing } }

// Serves one portion to as many of those who are waiting as there is food for.
pub spec fn serve_one(dish: Dish, left: [Int], portion: Portion) -> Turn {
  in_date = left.get(portion.item) else 0
  servings = min(dish.missing, in_date / portion.amount)
  if servings <= 0 { return Turn { dish, left } }

  Turn {
    dish: Dish {
      helpings: dish.helpings + [Helping { portion, servings }],
      missing: dish.missing - servings,
    },
    left: left.with_item_at(portion.item, in_date - servings * portion.amount),
  }
}

pub spec fn serve_each(dish: Dish, left: [Int], portions: [Portion]) -> Turn {
  claim is_less(result.left, left) and result.dish.missing <= dish.missing

  last = portions.last() else return Turn { dish, left }
  so_far = serve_each(dish, left, portions[..portions.size - 1])
  serve_one(so_far.dish, so_far.left, last)
}

// Goes through the dishes, and serves each one its list of portions.
pub spec fn serve_round(dishes: [Dish], left: [Int], lists: [List<Portion>]) -> Round {
  require lists.size <= dishes.size
  claim is_less(result.left, left) and result.dishes.size == dishes.size
  claim every at, dish in result.dishes {
    if at < lists.size { dish.missing <= dishes[at].missing } else { dish == dishes[at] }
  }

  last = lists.last() else return Round { dishes, left }
  at = lists.size - 1
  so_far = serve_round(dishes, left, lists[..at])
  turn = serve_each(dishes[at], so_far.left, last)
  Round { dishes: so_far.dishes.with_item_at(at, turn.dish), left: turn.left }
}

spec fn is_less(after: [Int], before: [Int]) -> Bool {
  after.size == before.size
    and every item in 0..after.size { min(before[item], 0) <= after[item] <= before[item] }
}

pub spec fn unserved(needs: [Need]) -> [Dish] {
  needs.map(need => Dish { helpings: [], missing: need.servings })
}

pub spec fn own_items(needs: [Need]) -> [List<Portion>] {
  needs.map(need => [need.ingredient.wanted])
}

pub spec fn substitutes(needs: [Need]) -> [List<Portion>] {
  needs.map(need => need.ingredient.substitutes)
}

// Every dish gets its own item, and then every dish gets its substitutes.
pub spec fn serve_all(needs: [Need], in_date: [Int]) -> Round {
  first = serve_round(unserved(needs), in_date, own_items(needs))
  serve_round(first.dishes, first.left, substitutes(needs))
}

// These are the meals that a day gives, if it begins with so much of each item in date.
pub spec fn follow_from(meals: [Meal], in_date: [Int]) -> Bool {
  served = serve_all(meals.map(meal => meal.need), in_date)
  meals.map(meal => dish_of(meal)) == served.dishes and every item, left in served.left {
    left == in_date[item] - meals.sum(meal => eaten(meal, item))
  }
}

// How much of an item it would take to serve these needs from everything that's listed for them.
pub spec fn asked(needs: [Need], item: Int) -> Int {
  claim result >= 0

  needs.sum(need => {
    asked_of([need.ingredient.wanted] + need.ingredient.substitutes, need.servings, item)
  })
}

pub spec fn asked_of(portions: [Portion], servings: Headcount, item: Int) -> Int {
  claim result >= 0

  portions.sum(portion => if portion.item == item { portion.amount * servings } else { 0 })
}

pub proof fn eats_at_most_asked(meals: [Meal], in_date: [Int], item: Int) {
  require follow_from(meals, in_date) and 0 <= item < in_date.size
  claim meals.sum(meal => eaten(meal, item)) <= asked(meals.map(meal => meal.need), item)

  all_takes_at_most_asked(meals.map(meal => meal.need), in_date, item)
}

// A day has the same meals with other supplies, if these hold what was eaten, and if they have more
// only of the items that couldn't have run out.
pub proof fn same_meals(meals: [Meal], in_date: [Int], other_meals: [Meal], other: [Int]) {
  require follow_from(meals, in_date) and follow_from(other_meals, other)
  require meals.map(meal => meal.need) == other_meals.map(meal => meal.need)
  require other.size == in_date.size
  require every item in 0..other.size {
    meals.sum(meal => eaten(meal, item)) <= other[item]
      and (other[item] <= in_date[item]
        or asked(meals.map(meal => meal.need), item) <= in_date[item])
  }

  claim other_meals == meals

  // Both are compared with a day that has the larger amount of each item.
  needs = meals.map(meal => meal.need)
  most = range_list(0, other.size).map(item => max(in_date[item], other[item]))
  prove every item in 0..other.size {
    most[item] - serve_all(needs, most).left[item] <= in_date[item]
  } by {
    all_takes_at_most_asked(needs, most, item)
  }

  all_is_same(needs, most, in_date)
  all_is_same(needs, most, other)
  prove every at in 0..meals.size {
    dish_of(other_meals[at]) == dish_of(meals[at]) and other_meals[at].need == meals[at].need
  }
}
