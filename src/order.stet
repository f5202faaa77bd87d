// Chooses how many packs to buy of each item.
//
// A first walk, with more of everything than could be eaten, shows which meals the dates allow.
// Each item then gets the fewest packs that still supply those meals. Buying as things run out
// wouldn't do: by the time that long-lived stock is gone, a purchase may be past its date.
import ./amounts { Amount }
import ./galley { Meal }
import ./locker { Draw, Locker, Lot, drawn_since, is_by_date, lasting }
import ./mix { Packs }
import ./plan { Plan }
import ./supply {
  bought, day_count, eaten_in_all, is_log_of, is_walk, most_at_dawn, most_left, supplied,
}
import ./turns { asked }
import ./voyage { Item, Need, Voyage, needs_of }

part proofs/order

// With this many packs, there's enough of an item in date for the meals from each day on.
spec fn is_enough(voyage: Voyage, item: Int, packs: Int, days: [List<Meal>]) -> Bool {
  0 <= item < voyage.items.size and every offset in 0..days.size {
    eaten_in_all(days[offset..], item)
      <= supplied(voyage.items[item], packs, voyage.schedule.departure + offset)
  }
}

spec fn is_fewest(voyage: Voyage, item: Int, packs: Int, days: [List<Meal>]) -> Bool {
  is_enough(voyage, item, packs, days)
    and (packs == 0 or not is_enough(voyage, item, packs - 1, days))
}

// Returns the number of packs for each of the voyage's items.
pub fn choose_packs(voyage: Voyage) -> List<Packs> {
  claim result.size == voyage.items.size
  claim every item, packs in result {
    is_fewest(voyage, item, packs, plan.walk(voyage, ample_packs(voyage)).days)
  }

  ample = ample_packs(voyage)
  Plan { days, lockers, .. } = plan.walk(voyage, ample)
  List.filled_by(voyage.items.size, at => {
    item = voyage.items[at]
    stock = Locker(item.stock)
    gap = amount_to_buy(stock, lockers[at].draws)
    packs = packs_for(item, gap)
    proof closing_the_gap_is_fewest(
      voyage,
      at,
      ample[at],
      days,
      stock.lots,
      lockers[at].draws,
      gap,
      packs,
    )
    packs
  })
}

// The order is the right size: more packs would change no meal, and fewer of any item would.
// It's about the runs that end, since a voyage that's large enough would overflow.
pub proof fn order_is_right_size(voyage: Voyage, other: [Packs]) {
  require choose_packs(voyage) returns _ and plan.walk(voyage, choose_packs(voyage)) returns _
  require other.size == voyage.items.size and plan.walk(voyage, other) returns _
  claim (plan.walk(voyage, other).days == plan.walk(voyage, choose_packs(voyage)).days)
    == every item, packs in choose_packs(voyage) { other[item] >= packs }

  chosen = choose_packs(voyage)
  ample = ample_packs(voyage)
  days = plan.walk(voyage, ample).days
  same_walk(voyage, ample, days, chosen, plan.walk(voyage, chosen).days)
  only_more_gives_same_walk(voyage, ample, days, chosen, other, plan.walk(voyage, other).days)
}

// What the voyage's first `count` days ask for of an item.
spec fn asked_in(voyage: Voyage, count: Int, item: Int) -> Int {
  require count <= day_count(voyage)
  claim result >= 0

  if count <= 0 { return 0 }
  asked_in(voyage, count - 1, item)
    + asked(needs_of(voyage, voyage.schedule.departure + count - 1), item)
}

spec fn is_ample(voyage: Voyage, packs: [Packs]) -> Bool {
  packs.size == voyage.items.size and every at, item in voyage.items {
    item.offer is none or bought(item, packs[at]) >= asked_in(voyage, day_count(voyage), at)
  }
}

// Returns enough of each item to serve every need that lists it, as its own or as a substitute.
fn ample_packs(voyage: Voyage) -> List<Packs> {
  claim is_ample(voyage, result)

  var most = List.filled(voyage.items.size, Amount(0))
  for day in voyage.schedule.departure..voyage.schedule.last_day + 1 {
    invariant every item, amount in most {
      amount == asked_in(voyage, day - voyage.schedule.departure, item)
    }

    add_asked(edit most, voyage.needs_on(day))
  }

  List.filled_by(most.size, at => packs_for(voyage.items[at], most[at]))
}

fn add_asked(edit totals: [Amount], needs: [Need]) {
  claim totals.size == (old totals).size
  claim every item, total in totals { total == (old totals)[item] + asked(needs, item) }

  for need in needs {
    for portion in [need.ingredient.wanted] + need.ingredient.substitutes {
      totals[portion.item] += portion.amount * need.servings
    }
  }
}

// What's eaten from any day on has to come from the purchase, or from stock that's still good on
// that day. So the purchase is the largest gap between the two. The draws are in order of date.
fn amount_to_buy(stock: Locker, draws: [Draw]) -> Amount {
  claim is_largest_gap(result, stock.lots, draws)

  var eaten_from_then: Amount = 0, largest_gap: Amount = 0
  for at, draw in reverse draws {
    invariant eaten_from_then == draws[at..].sum(later => later.amount)
    invariant every i in at..draws.size { gap_from(stock.lots, draws, i) <= largest_gap }
    invariant largest_gap == 0
      or any i in at..draws.size { gap_from(stock.lots, draws, i) == largest_gap }

    eaten_from_then += draw.amount
    largest_gap = max(largest_gap, eaten_from_then - stock.good_on(draw.day))
  }

  largest_gap
}

spec fn is_largest_gap(gap: Int, stock: [Lot], draws: [Draw]) -> Bool {
  every at in 0..draws.size { gap_from(stock, draws, at) <= gap }
    and (gap == 0 or any at in 0..draws.size { gap_from(stock, draws, at) == gap })
}

spec fn gap_from(stock: [Lot], draws: [Draw], at: Int) -> Int {
  require 0 <= at < draws.size

  draws[at..].sum(draw => draw.amount) - lasting(stock, draws[at].day)
}

fn packs_for(item: Item, amount: Amount) -> Packs {
  claim if item.offer is some(offer) {
    (result - 1) * offer.size < amount <= result * offer.size
  } else {
    result == 0
  }

  offer = item.offer else return 0
  amount.div_round(offer.size, :ceiling) else never
}
