// Chooses how many packs to buy of each item.
//
// A first walk, with more of everything than could be eaten, shows which meals the dates allow.
// Each item then gets the fewest packs that still supply those meals. Buying as things run out
// wouldn't do: by the time that long-lived stock is gone, a purchase may be past its date.
import ./amounts { Amount }
import ./galley { Meal }
import ./locker { Draw, Locker, Lot, drawn_since, is_by_date, lasting }
import ./plan { Packs, Plan, eaten_in_all, is_log_of, supplied }
import ./voyage { Item, Voyage }

part proofs/order

// With this many packs, there's enough of an item in date for the meals from each day on.
spec fn is_enough(voyage: Voyage, item: Int, packs: Int, days: [List<Meal>]) -> Bool {
  0 <= item < voyage.items.size and every offset in 0..days.size {
    eaten_in_all(days[offset..], item)
      <= supplied(voyage.items[item], packs, voyage.schedule.departure + offset)
  }
}

spec fn is_fewest(voyage: Voyage, item: Int, packs: Int, days: [List<Meal>]) -> Bool {
  is_enough(voyage, item, packs, days)
    and (packs == 0 or not is_enough(voyage, item, packs - 1, days))
}

// Returns the number of packs for each of the voyage's items.
pub fn choose_packs(voyage: Voyage) -> List<Packs> {
  claim result.size == voyage.items.size
  claim every item, packs in result {
    is_fewest(voyage, item, packs, plan.walk(voyage, ample_packs(voyage)).days)
  }

  ample = ample_packs(voyage)
  Plan { days, lockers, .. } = plan.walk(voyage, ample)
  List.filled_by(voyage.items.size, at => {
    item = voyage.items[at]
    stock = Locker(item.stock)
    gap = amount_to_buy(stock, lockers[at].draws)
    packs = packs_for(item, gap)
    proof closing_the_gap_is_fewest(
      voyage,
      at,
      ample[at],
      days,
      stock.lots,
      lockers[at].draws,
      gap,
      packs,
    )
    packs
  })
}

// Returns enough of each item to serve every need that lists it, as its own or as a substitute.
fn ample_packs(voyage: Voyage) -> List<Packs> {
  var most = List.filled(voyage.items.size, Amount(0))
  for day in voyage.schedule.departure..=voyage.schedule.last_day {
    for need in voyage.needs_on(day) {
      for portion in [need.ingredient.wanted] + need.ingredient.substitutes {
        most[portion.item] += portion.amount * need.servings
      }
    }
  }

  List.filled_by(most.size, at => packs_for(voyage.items[at], most[at]))
}

// What's eaten from any day on has to come from the purchase, or from stock that's still good on
// that day. So the purchase is the largest gap between the two. The draws are in order of date.
fn amount_to_buy(stock: Locker, draws: [Draw]) -> Amount {
  claim is_largest_gap(result, stock.lots, draws)

  var eaten_from_then: Amount = 0, largest_gap: Amount = 0
  for at, draw in reverse draws {
    invariant eaten_from_then == draws[at..].sum(later => later.amount)
    invariant every i in at..draws.size { gap_from(stock.lots, draws, i) <= largest_gap }
    invariant largest_gap == 0
      or any i in at..draws.size { gap_from(stock.lots, draws, i) == largest_gap }

    eaten_from_then += draw.amount
    largest_gap = max(largest_gap, eaten_from_then - stock.good_on(draw.day))
  }

  largest_gap
}

spec fn is_largest_gap(gap: Int, stock: [Lot], draws: [Draw]) -> Bool {
  every at in 0..draws.size { gap_from(stock, draws, at) <= gap }
    and (gap == 0 or any at in 0..draws.size { gap_from(stock, draws, at) == gap })
}

spec fn gap_from(stock: [Lot], draws: [Draw], at: Int) -> Int {
  require 0 <= at < draws.size

  draws[at..].sum(draw => draw.amount) - lasting(stock, draws[at].day)
}

fn packs_for(item: Item, amount: Amount) -> Packs {
  claim if item.offer is some(offer) {
    (result - 1) * offer.size < amount <= result * offer.size
  } else {
    result == 0
  }

  offer = item.offer else return 0
  amount.div_round(offer.size, :ceiling) else never
}
