// What the desk knows about a voyage, and what its menus ask for on each day.
import time
import ./amounts { Amount, Measure }
import ./currency { Currency }
import ./locker { Day, Lot }
import ./money { Price }

// The limit keeps a whole voyage's sums inside an i128.
pub type Headcount = Int where 0 <= it <= 100_000, "must be 0 to 100000"
pub type DayCount = Int where it >= 1, "must be at least 1"
pub type PositiveAmount = Amount where it > 0

// This counts the day of departure and the last reserve day.
pub const max_voyage_days = 1000

// Meals are planned from `departure` through `last_day`. The days after `arrival` are the reserve.
pub data Schedule { departure: time.DayNumber, arrival: time.DayNumber, last_day: time.DayNumber }
  where departure <= arrival <= last_day and last_day - departure < max_voyage_days

// The count holds from its day until the next one's.
pub data CrewCount { since: Day, crew: Headcount }

// How an item is sold. `pack` is in the supplier's words, as in "case, 24 x 400 g", and `line` is
// where the catalog has it.
pub data Offer {
  supplier: Text,
  pack: Text,
  size: PositiveAmount,
  use_by: Day,
  price: Price = 0,
  line: Int = 0,
}

// The offers are in the order of the catalog's rows.
pub data Item { name: Text, measure: Measure, stock: List<Lot> = [], offers: List<Offer> = [] }

// What one person gets of the item at this position in `Voyage.items`.
pub data Portion { item: Size, amount: PositiveAmount }

// The substitutes are in order of preference.
pub data Ingredient { cycle_day: DayCount, wanted: Portion, substitutes: List<Portion> = [] }

// `day_one` is any date on which the cycle is at its first day.
pub data Menu { name: Text, cycle_days: DayCount, day_one: Day, ingredients: List<Ingredient> = [] }

// Which costs the report has.
pub type Pricing =
  | unpriced             // None. The catalog's prices aren't read, and no item has a second offer.
  | priced               // Those in the catalog's currency.
  | converted(Currency)  // Those, and the same in the shipowner's currency.

pub data Voyage {
  schedule: Schedule,
  crew: List<CrewCount>,
  menus: List<Menu>,
  items: List<Item>,
  pricing: Pricing = :unpriced,
}

// One ingredient of one menu, for everyone aboard on one day.
pub data Need { day: Day, menu: Size, servings: Headcount, ingredient: Ingredient }

// Returns the latest count on or before `day`.
pub fn listed_crew(counts: [CrewCount], day: Day) -> Headcount? {
  claim (result is none) == counts.all(count => count.since > day)
  claim if result is some(crew) {
    any count in counts {
      count.crew == crew
        and count.since <= day
        and every other in counts { other.since <= count.since or other.since > day }
    }
  }

  latest = try counts.filter(count => count.since <= day).max_by(count => count.since)
  latest.crew
}

// Nobody can sign off a ship that is late, so from the day of arrival on, there are at least as
// many to feed as on the day before.
pub fn Voyage.crew_on(self, day: Day) -> Headcount {
  // Nobody who is listed goes unfed, and nobody else is fed before the day of arrival.
  claim listed_crew(@crew, day) is some(listed)
    and result >= listed
    and if day < @schedule.arrival or day == @schedule.departure { result == listed }

  // From then on, so are those who were aboard on the last day at sea.
  claim if day >= @schedule.arrival {
    listed_crew(@crew, max(@schedule.departure, @schedule.arrival - 1)) is some(at_sea)
      and result >= at_sea
      and (result == at_sea or listed_crew(@crew, day) == result)
  }

  last_day_at_sea = max(@schedule.departure, @schedule.arrival - 1)
  max(@listed_on(day), @listed_on(min(day, last_day_at_sea)))
}

fn Voyage.listed_on(self, day: Day) -> Headcount {
  listed_crew(@crew, day) else panic("the crew list begins by the day of departure")
}

// The cycle runs both ways from `day_one`.
pub fn Menu.cycle_day_on(self, day: Day) -> DayCount {
  // The latest day 1 was `result - 1` days ago, a whole number of cycles from `day_one`.
  claim result <= @cycle_days and (day - (result - 1) - @day_one).floor_mod(@cycle_days) == 0

  (day - @day_one).floor_mod(@cycle_days) + 1
}

// A menu's ingredients for a day, each as often as it's listed.
pub spec fn due_on(menu: Menu, day: Day) -> [Ingredient] {
  menu.ingredients.filter(ingredient => {
    ingredient.cycle_day == (day - menu.day_one).floor_mod(menu.cycle_days) + 1
  })
}

spec fn aboard_on(voyage: Voyage, day: Day) -> Headcount {
  listed = listed_crew(voyage.crew, day) else 0
  if day < voyage.schedule.arrival { return listed }
  last_day_at_sea = max(voyage.schedule.departure, voyage.schedule.arrival - 1)
  max(listed, listed_crew(voyage.crew, last_day_at_sea) else 0)
}

pub spec fn needs_of(voyage: Voyage, day: Day) -> [Need] {
  range_list(0, voyage.menus.size).flat_map(menu => {
    due_on(voyage.menus[menu], day)
      .map(ingredient => Need { day, menu, servings: aboard_on(voyage, day), ingredient })
  })
}

pub fn Voyage.needs_on(self, day: Day) -> List<Need> {
  claim every need in result { need.day == day and need.servings == @crew_on(day) }

  // Every ingredient of the day is found, in the order of the files, and nothing else is.
  claim result == needs_of(self, day)

  servings = @crew_on(day)
  var needs = List<Need>()
  for position, menu in @menus {
    cycle_day = menu.cycle_day_on(day)
    for ingredient in menu.ingredients {
      if ingredient.cycle_day == cycle_day {
        needs.push(Need { day, menu: position, servings, ingredient })
      }
    }
  }

  needs
}
