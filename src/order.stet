// Chooses how many packs to buy of each item.
//
// A first walk, with more of everything than could be eaten, shows which meals the dates allow.
// Each item then gets the cheapest packs that still supply those meals. Buying as things run out
// wouldn't do: by the time that long-lived stock is gone, a purchase may be past its date.
import ./amounts { Amount }
import ./bill { total_cost }
import ./galley { Meal }
import ./locker { Draw, Locker, Lot, drawn_since, is_by_date, lasting }
import ./mix {
  Deficit, Mix, Packs, bought_for, covers, fewest, is_allowed, is_no_worse, packs_for, packs_of,
}
import ./plan { Account, Plan }
import ./sheet { Place }
import ./supply { day_count, eaten_in_all, is_log_of, is_walk, most_at_dawn, most_left, supplied }
import ./turns { asked }
import ./voyage { Item, Need, Offer, Voyage, needs_of }

part proofs/order

// Where an item has several offers, the meals may use at most so many times the contents of each.
const max_packs_used = 100_000

// With these packs, there's enough of an item in date for the meals from each day on.
spec fn is_enough(voyage: Voyage, item: Int, packs: [Packs], days: [List<Meal>]) -> Bool {
  0 <= item < voyage.items.size and every offset in 0..days.size {
    eaten_in_all(days[offset..], item)
      <= supplied(voyage.items[item], packs, voyage.schedule.departure + offset)
  }
}

spec fn is_best(voyage: Voyage, item: Int, packs: [Packs], days: [List<Meal>]) -> Bool {
  is_enough(voyage, item, packs, days)
    and is_allowed(voyage.items[item].offers, packs)
    and every other: Mix {
      if is_allowed(voyage.items[item].offers, other) and is_enough(voyage, item, other, days) {
        is_no_worse(voyage.items[item].offers, packs, other)
      }
    }
}

// The item has several offers, and the meals use more than 100,000 times this one's contents.
spec fn is_too_small(voyage: Voyage, item: Int, offer: Offer, days: [List<Meal>]) -> Bool {
  0 <= item < voyage.items.size
    and voyage.items[item].offers.size > 1
    and eaten_in_all(days, item) > 100_000 * offer.size
}

// Returns the mix to buy of each of the voyage's items.
pub fn choose_packs(voyage: Voyage) -> List<Mix> {
  claim fails == any at, item in voyage.items {
    item.offers.any(
      offer => is_too_small(voyage, at, offer, plan.walk(voyage, ample_packs(voyage)).days)
    )
  }

  claim if succeeds { result.size == voyage.items.size }
  claim if succeeds {
    every item, packs in result {
      is_best(voyage, item, packs, plan.walk(voyage, ample_packs(voyage)).days)
    }
  }

  Plan { days, lockers, accounts, .. } = plan.walk(voyage, ample_packs(voyage))
  check_pack_sizes(voyage.items, accounts)
  List.filled_by(voyage.items.size, at => {
    item = voyage.items[at]
    stock = Locker(item.stock)
    deficits = deficits_left(stock, lockers[at].draws)
    proof covering_the_deficits_is_enough(voyage, at, days, stock.lots, lockers[at].draws, deficits)
    mix.cheapest(item.offers, deficits)
  })
}

// Of the offers that are too small, it names the first in the catalog.
fn check_pack_sizes(items: [Item], accounts: [Account]) {
  require accounts.size == items.size
  claim fails == any at, item in items {
    item.offers.size > 1 and item.offers.any(offer => accounts[at].used > 100_000 * offer.size)
  }

  var too_small = List<(Int, Text)>()
  for at, item in items {
    if item.offers.size > 1
        and item.offers.first_where(offer => accounts[at].used > max_packs_used * offer.size)
          is some(offer) {
      too_small.push((offer.line, item.name))
    }
  }

  (line, name) = too_small.min() else return
  fail Place { sheet: :catalog, line }.mistake(
    "the meals use more than {max_packs_used.with_commas()} of this pack of {name}"
  )
}

// The order is the right size: more packs would change no meal, and fewer of any item would.
// It's about the runs that end, since a voyage that's large enough would overflow.
pub proof fn order_is_right_size(voyage: Voyage, other: [Mix]) {
  require choose_packs(voyage) returns _ and plan.walk(voyage, choose_packs(voyage)) returns _
  require other.size == voyage.items.size and plan.walk(voyage, other) returns _
  claim if every item, packs in choose_packs(voyage) { holds_all(other[item], packs) } {
    plan.walk(voyage, other).days == plan.walk(voyage, choose_packs(voyage)).days
  }

  claim every item, packs in choose_packs(voyage) {
    if holds_all(packs, other[item]) and other[item] != packs {
      plan.walk(voyage, other).days != plan.walk(voyage, choose_packs(voyage)).days
    }
  }

  chosen = choose_packs(voyage)
  ample = ample_packs(voyage)
  days = plan.walk(voyage, ample).days
  same_walk(voyage, ample, days, chosen, plan.walk(voyage, chosen).days)
  only_more_gives_same_walk(voyage, ample, days, chosen, other, plan.walk(voyage, other).days)
}

// No order from at most two offers of each item supplies the same meals for less, or wins a tie.
pub proof fn order_is_cheapest(voyage: Voyage, other: [Mix]) {
  require choose_packs(voyage) returns _ and plan.walk(voyage, choose_packs(voyage)) returns _
  require other.size == voyage.items.size and plan.walk(voyage, other) returns _
  require every at, item in voyage.items { is_allowed(item.offers, other[at]) }
  require plan.walk(voyage, other).days == plan.walk(voyage, choose_packs(voyage)).days
  claim total_cost(voyage.items, choose_packs(voyage)) <= total_cost(voyage.items, other)
  claim every at, packs in choose_packs(voyage) {
    is_no_worse(voyage.items[at].offers, packs, other[at])
  }

  chosen = choose_packs(voyage)
  ample = ample_packs(voyage)
  days = plan.walk(voyage, ample).days
  same_walk(voyage, ample, days, chosen, plan.walk(voyage, chosen).days)
  prove every at, packs in chosen { is_no_worse(voyage.items[at].offers, packs, other[at]) } by {
    prove is_enough(voyage, at, other[at], days)
  }
}

// No price ever changes a meal.
pub proof fn prices_change_no_meal(voyage: Voyage, repriced: Voyage) {
  require differs_only_in_prices(voyage, repriced)
  require choose_packs(voyage) returns _ and plan.walk(voyage, choose_packs(voyage)) returns _
  require choose_packs(repriced) returns _ and plan.walk(repriced, choose_packs(repriced)) returns _
  claim plan.walk(voyage, choose_packs(voyage)).days
    == plan.walk(repriced, choose_packs(repriced)).days

  ample = ample_packs(repriced)
  days = plan.walk(repriced, ample).days
  same_walk(
    repriced,
    ample,
    days,
    choose_packs(repriced),
    plan.walk(repriced, choose_packs(repriced)).days,
  )
  own_ample = ample_packs(voyage)
  own_days = plan.walk(voyage, own_ample).days
  same_walk(
    voyage,
    own_ample,
    own_days,
    choose_packs(voyage),
    plan.walk(voyage, choose_packs(voyage)).days,
  )
  same_ample_walk(voyage, own_ample, own_days, repriced, ample, days)
}

spec fn differs_only_in_prices(voyage: Voyage, other: Voyage) -> Bool {
  other.schedule == voyage.schedule
    and other.crew == voyage.crew
    and other.menus == voyage.menus
    and other.items.size == voyage.items.size
    and every at, item in voyage.items {
      other.items[at].stock == item.stock
        and other.items[at].offers.size == item.offers.size
        and every row, offer in other.items[at].offers {
          offer.size == item.offers[row].size and offer.use_by == item.offers[row].use_by
        }
    }
}

spec fn holds_all(more: [Packs], fewer: [Packs]) -> Bool {
  more.size == fewer.size and every at in 0..more.size { more[at] >= fewer[at] }
}

// What the voyage's first `count` days ask for of an item.
spec fn asked_in(voyage: Voyage, count: Int, item: Int) -> Int {
  require count <= day_count(voyage)
  claim result >= 0

  if count <= 0 { return 0 }
  asked_in(voyage, count - 1, item)
    + asked(needs_of(voyage, voyage.schedule.departure + count - 1), item)
}

// Of each offer, these are the fewest packs that hold all that's asked for.
spec fn is_ample(voyage: Voyage, packs: [Mix]) -> Bool {
  packs.size == voyage.items.size and every at, item in voyage.items {
    packs[at].size == item.offers.size and every row, offer in item.offers {
      packs[at][row] == fewest(asked_in(voyage, day_count(voyage), at), offer.size)
    }
  }
}

// Returns enough of each offer to serve every need that lists its item, as its own or as a
// substitute.
fn ample_packs(voyage: Voyage) -> List<Mix> {
  claim is_ample(voyage, result)

  var most = List.filled(voyage.items.size, Amount(0))
  for day in voyage.schedule.departure..voyage.schedule.last_day + 1 {
    invariant every item, amount in most {
      amount == asked_in(voyage, day - voyage.schedule.departure, item)
    }

    add_asked(edit most, voyage.needs_on(day))
  }

  List.filled_by(
    most.size,
    at => voyage.items[at].offers.map(offer => packs_for(most[at], offer.size)),
  )
}

fn add_asked(edit totals: [Amount], needs: [Need]) {
  claim totals.size == (old totals).size
  claim every item, total in totals { total == (old totals)[item] + asked(needs, item) }

  for need in needs {
    for portion in [need.ingredient.wanted] + need.ingredient.substitutes {
      totals[portion.item] += portion.amount * need.servings
    }
  }
}

// What's eaten from any day on has to come from the purchases, or from stock that's still good on
// that day. The draws are in order of date.
fn deficits_left(stock: Locker, draws: [Draw]) -> List<Deficit> {
  claim are_deficits(result, stock.lots, draws, 0)

  var eaten_from_then: Amount = 0, deficits = List<Deficit>()
  for at, draw in reverse draws {
    invariant eaten_from_then == draws[at..].sum(later => later.amount)
    invariant are_deficits(deficits, stock.lots, draws, at)

    eaten_from_then += draw.amount
    amount = eaten_from_then - stock.good_on(draw.day)
    if amount > 0 { deficits.push(Deficit { since: draw.day, amount }) }
  }

  deficits
}

// These are the deficits that the stock leaves at each draw from `first` on.
spec fn are_deficits(deficits: [Deficit], stock: [Lot], draws: [Draw], first: Int) -> Bool {
  require 0 <= first

  every at in first..draws.size {
    deficit_from(stock, draws, at) <= 0
      or any deficit in deficits { is_deficit_at(deficit, stock, draws, at) }
  }
    and every deficit in deficits {
      any at in first..draws.size { is_deficit_at(deficit, stock, draws, at) }
    }
}

spec fn is_deficit_at(deficit: Deficit, stock: [Lot], draws: [Draw], at: Int) -> Bool {
  require 0 <= at < draws.size

  deficit.since == draws[at].day and deficit.amount == deficit_from(stock, draws, at)
}

spec fn deficit_from(stock: [Lot], draws: [Draw], at: Int) -> Int {
  require 0 <= at < draws.size

  draws[at..].sum(draw => draw.amount) - lasting(stock, draws[at].day)
}
