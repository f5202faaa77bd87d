// Compares the order and the walk with a slow model, on small voyages.
//
// The model is written from the rules, and calls none of the program's functions. It keeps each
// unit of food apart, with its date, and throws away what has expired each morning.
import ./locker { Lot }
import ./order
import ./mix { Mix, Packs }
import ./plan { Account, Plan }
import ./voyage { CrewCount, Ingredient, Item, Menu, Offer, Portion, Schedule, Voyage }

type Few = Int where 1 <= it <= 4
type Date = Int where 0 <= it <= 9
type Units = Int where 0 <= it <= 30
type ItemIndex = Int where 0 <= it <= 2

data SmallItem { stock: [(Date, Units); 2], sold: [(Date, Few, Few)?; 3] }
data SmallLine { cycle_day: Few, wanted: (ItemIndex, Few), substitutes: [(ItemIndex, Few)?; 2] }
data SmallMenu { cycle_days: Few, day_one: Date, lines: [SmallLine; 3] }

// The ship departs on day 1.
data SmallVoyage {
  days_at_sea: Few,
  reserve_days: Few,
  first_crew: Few,
  change: (Date, Few),
  menus: [SmallMenu; 2],
  items: [SmallItem; 3],
}

fn portion(drawn: (ItemIndex, Few)) -> Portion { Portion { item: drawn.0, amount: drawn.1 } }

fn SmallMenu.menu(self) -> Menu {
  ingredients = @lines.map(line => Ingredient {
    cycle_day: min(line.cycle_day, @cycle_days),
    wanted: portion(line.wanted),
    substitutes: line.substitutes.filter_map(drawn => drawn.map(given => portion(given))),
  })

  Menu { name: "menu", cycle_days: @cycle_days, day_one: @day_one, ingredients }
}

fn SmallItem.item(self) -> Item {
  Item {
    name: "item",
    measure: :weight,
    stock: @stock.map(((use_by, amount)) => Lot { use_by, amount }),
    offers: @sold.filter_map(row => row).map(((use_by, size, price)) => {
      Offer { supplier: "supplier", pack: "pack", size, use_by, price }
    }),
  }
}

fn SmallVoyage.voyage(self) -> Voyage {
  arrival = 1 + @days_at_sea
  Voyage {
    schedule: Schedule { departure: 1, arrival, last_day: arrival + @reserve_days - 1 },
    crew: [
      CrewCount { since: @change.0, crew: @change.1 },
      CrewCount { since: -1, crew: @first_crew },
    ],
    menus: @menus.map(menu => menu.menu()),
    items: @items.map(item => item.item()),
  }
}

// For each day and each need, what each person got.
pub type Plate = Portion?
pub type Plates = List<List<List<Plate>>>

const empty: Plate = none

pub data Outcome { plates: Plates, accounts: List<Account>, left_on_arrival: List<i128> }

fn outcome_of(walked: Plan) -> Outcome {
  plates = walked.days.map(meals => meals.map(meal => {
    served = meal.helpings.flat_map(helping => List.filled(helping.servings, some(helping.portion)))
    served + List.filled(meal.missing, empty)
  }))

  Outcome {
    plates,
    accounts: walked.accounts,
    left_on_arrival: walked.left_on_arrival.map(left => i128(left)),
  }
}

// `dates` has the date of each unit that's aboard.
data Shelf { dates: List<Int>, account: Account }

fn shelf_of(item: Item, mix: [Packs]) -> Shelf {
  var dates = List<Int>()
  for lot in item.stock { dates.grow_by(Int(lot.amount), lot.use_by) }
  stock = dates.size
  for at, offer in item.offers { dates.grow_by(Int(mix[at] * offer.size), offer.use_by) }
  Shelf {
    account: Account { stock, bought: dates.size - stock, used: 0, spoiled: 0, left: 0 },
    dates,
  }
}

// Fills the empty plates, one at a time.
fn fill(edit plates: [Plate], edit shelves: [Shelf], portion: Portion) {
  edit shelf = shelves[portion.item]
  for edit plate in plates {
    if plate is not none or shelf.dates.size < portion.amount { continue }
    plate = portion
    for _ in 0..Int(portion.amount) {
      _ = shelf.dates.remove(shelf.dates.find_min_by(date => date) else panic("there's a unit"))
      shelf.account.used += 1
    }
  }
}

// Goes through the days in turn, and takes up each count as its day comes.
pub fn crew_on(voyage: Voyage, day: Int) -> Int {
  var listed = 0, at_sea = 0
  for passed in (voyage.crew.map(count => count.since).min() else panic("there's a count"))..=day {
    if voyage.crew.first_where(count => count.since == passed) is some(count) {
      listed = count.crew
    }

    if passed < voyage.schedule.arrival or passed == voyage.schedule.departure { at_sea = listed }
  }

  max(listed, at_sea)
}

pub fn dishes_of(menu: Menu, day: Int) -> List<Ingredient> {
  menu.ingredients.filter(ingredient => {
    (menu.day_one + ingredient.cycle_day - 1 - day) % menu.cycle_days == 0
  })
}

pub fn model(voyage: Voyage, packs: [Mix]) -> Outcome {
  var shelves = List.filled_by(packs.size, at => shelf_of(voyage.items[at], packs[at]))
  var outcome = Outcome { plates: [], accounts: [], left_on_arrival: [] }
  for day in voyage.schedule.departure..=voyage.schedule.last_day {
    for edit shelf in shelves {
      shelf.account.spoiled += shelf.dates.count(date => date < day)
      shelf.dates.retain(date => date >= day)
    }

    dishes = voyage.menus.flat_map(menu => dishes_of(menu, day))
    var plates = List.filled(dishes.size, List.filled(crew_on(voyage, day), empty))
    for at, dish in dishes { fill(edit plates[at], edit shelves, dish.wanted) }
    for at, dish in dishes {
      for substitute in dish.substitutes { fill(edit plates[at], edit shelves, substitute) }
    }

    outcome.plates.push(plates)
    if day == voyage.schedule.arrival {
      outcome.left_on_arrival = shelves.map(shelf => i128(shelf.dates.size))
    }
  }

  outcome.accounts = shelves.map(shelf => Account { ..shelf.account, left: shelf.dates.size })
  outcome
}

test "with any order, the walk serves and counts as the model does" (
  small: SmallVoyage,
  drawn: [[Units; 3]; 3],
) {
  items = small.voyage().items
  packs = List.filled_by(3, at => drawn[at][..items[at].offers.size].map(count => Packs(count)))
  expect outcome_of(plan.walk(small.voyage(), packs)) == model(small.voyage(), packs)
}

// `plenty` is more packs of any offer than the voyage could eat.
pub fn expect_right_size(voyage: Voyage, packs: [Mix], plenty: Packs) {
  plates = model(voyage, packs).plates
  expect model(voyage, packs.map(mix => List.filled(mix.size, plenty))).plates == plates
  expect model(voyage, packs.map(mix => mix.map(count => Packs(count + 1)))).plates == plates
  for at, mix in packs {
    for row, count in mix {
      if count == 0 { continue }
      var fewer = copy packs
      fewer[at][row] -= 1
      expect model(voyage, fewer).plates != plates
    }
  }
}

test "more packs would change no meal, and one pack fewer would" (small: SmallVoyage) {
  // Four people can't eat more than 4 units of 6 dishes on 8 days.
  expect_right_size(small.voyage(), order.choose_packs(small.voyage()), plenty: 768)
}

// Finds each item's best mix of at most two offers, for the meals that `plenty` of each would give.
pub fn best_packs(voyage: Voyage, plenty: Packs) -> List<Mix> {
  days = model(voyage, voyage.items.map(item => List.filled(item.offers.size, plenty))).plates
  List.filled_by(voyage.items.size, at => {
    daily_use = days.map(dishes => {
      portions = dishes.flat_map(plates => plates.filter_map(plate => plate))
      Int(portions.filter(served => served.item == at).sum(served => served.amount))
    })

    best_mix(voyage.items[at], daily_use)
  })
}

fn best_mix(item: Item, daily_use: [Int]) -> Mix {
  if item.offers.is_empty() { return [] }
  most = daily_use.sum()
  var enough = List<Mix>()
  for first in 0..item.offers.size {
    for second in first..item.offers.size {
      // This takes away one pack of the second while there's enough, and else adds one of the
      // first.
      var mix = List.filled(item.offers.size, Packs(0))
      mix[second] = most
      while mix[first] <= most {
        if not supplies(item, mix, daily_use) {
          if first == second { break }
          mix[first] += 1
        } else {
          enough.push(mix)
          if mix[second] == 0 { break }
          mix[second] -= 1
        }
      }
    }
  }

  best = enough.sorted().reversed().min_by(mix => {
    (List.filled_by(mix.size, at => Int(mix[at]) * item.offers[at].price).sum(), mix.sum())
  })

  best else panic("the offer that keeps longest is enough by itself")
}

// Eats the soonest to expire first, and says whether it lasts.
fn supplies(item: Item, mix: [Packs], daily_use: [Int]) -> Bool {
  var lots = item.stock.map(lot => (lot.use_by, Int(lot.amount)))
  for at, offer in item.offers { lots.push((offer.use_by, Int(mix[at] * offer.size))) }
  lots.sort()
  for offset, amount in daily_use {
    var wanted = amount
    for edit lot in lots {
      taken = if lot.0 > offset { min(wanted, lot.1) } else { 0 }
      lot.1 -= taken
      wanted -= taken
    }

    if wanted > 0 { return false }
  }

  true
}

test "each item gets the best mix of two offers that supplies its meals" (small: SmallVoyage) {
  expect order.choose_packs(small.voyage()) == best_packs(small.voyage(), plenty: 768)
}
