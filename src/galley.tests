import ./amounts { Amount }
import ./locker { Day, Lot }
import ./voyage { Ingredient }

const fresh = Portion { item: 0, amount: 10 }
const frozen = Portion { item: 1, amount: 6 }
const canned = Portion { item: 2, amount: 8 }

// Makes one locker for each lot.
fn lockers_of(lots: [(Day, Amount)]) -> List<Locker> {
  lots.map(((use_by, amount)) => Locker([Lot { use_by, amount }]))
}

fn for_five(wanted: Portion, substitutes: [Portion] = []) -> Need {
  Need {
    day: 3,
    menu: 0,
    servings: 5,
    ingredient: Ingredient { cycle_day: 1, wanted, substitutes },
  }
}

fn Meal.summary(self) -> Text {
  served = @helpings.map(helping => "{helping.servings} of {helping.portion.item}")
  "{served.join(", ")}; {@missing} missing"
}

test "the menu's own item is served while it's good, though a substitute expires sooner" {
  var lockers = lockers_of([(9, 50), (3, 50)])
  expect serve_day(edit lockers, [for_five(fresh, [frozen])])[0].summary() == "5 of 0; 0 missing"
  expect lockers.map(locker => locker.used()) == [50, 0]
}

test "an expired item is replaced by its first substitute" {
  var lockers = lockers_of([(2, 50), (9, 50), (9, 50)])
  meals = serve_day(edit lockers, [for_five(fresh, [frozen, canned])])
  expect meals[0].summary() == "5 of 1; 0 missing"
  expect lockers.map(locker => locker.used()) == [0, 30, 0]
}

test "whole servings come from each item in turn, and the rest are missing" {
  var lockers = lockers_of([(3, 29), (9, 6), (9, 15)])
  meals = serve_day(edit lockers, [for_five(fresh, [frozen, canned])])
  expect meals[0].summary() == "2 of 0, 1 of 1, 1 of 2; 1 missing"
  expect lockers.map(locker => locker.good_on(3)) == [9, 0, 7]
}

test "a dish that asks for an item gets it before one that would use it as a substitute" {
  var lockers = lockers_of([(2, 50), (9, 30), (9, 50)])
  meals = serve_day(edit lockers, [for_five(fresh, [frozen, canned]), for_five(frozen)])
  expect meals.map(meal => meal.summary()) == ["5 of 2; 0 missing", "5 of 1; 0 missing"]
}
