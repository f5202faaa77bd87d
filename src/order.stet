// Chooses how many packs to buy of each item.
//
// A first walk, with more of everything than could be eaten, shows which meals the dates allow.
// Each item then gets the fewest packs that still supply those meals. Buying as things run out
// wouldn't do: by the time that long-lived stock is gone, a purchase may be past its date.
import ./amounts { Amount }
import ./locker { Draw, Locker }
import ./plan { Packs }
import ./voyage { Item, Voyage }

// Returns the number of packs for each of the voyage's items.
pub fn choose_packs(voyage: Voyage) -> List<Packs> {
  claim result.size == voyage.items.size

  lockers = plan.walk(voyage, ample_packs(voyage)).lockers
  List.filled_by(voyage.items.size, at => {
    item = voyage.items[at]
    packs_for(item, amount_to_buy(Locker(item.stock), lockers[at].draws))
  })
}

// Returns enough of each item to serve every need that lists it, as its own or as a substitute.
fn ample_packs(voyage: Voyage) -> List<Packs> {
  var most = List.filled(voyage.items.size, Amount(0))
  for day in voyage.schedule.departure..=voyage.schedule.last_day {
    for need in voyage.needs_on(day) {
      for portion in [need.ingredient.wanted] + need.ingredient.substitutes {
        most[portion.item] += portion.amount * need.servings
      }
    }
  }

  List.filled_by(most.size, at => packs_for(voyage.items[at], most[at]))
}

// What's eaten from any day on has to come from the purchase, or from stock that's still good on
// that day. So the purchase is the largest gap between the two. The draws are in order of date.
fn amount_to_buy(stock: Locker, draws: [Draw]) -> Amount {
  var eaten_from_then: Amount = 0, largest_gap: Amount = 0
  for draw in reverse draws {
    eaten_from_then += draw.amount
    largest_gap = max(largest_gap, eaten_from_then - stock.good_on(draw.day))
  }

  largest_gap
}

fn packs_for(item: Item, amount: Amount) -> Packs {
  claim if item.offer is some(offer) {
    (result - 1) * offer.size < amount <= result * offer.size
  } else {
    result == 0
  }

  offer = item.offer else return 0
  amount.div_round(offer.size, :ceiling) else never
}
