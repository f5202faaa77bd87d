// Walks through a voyage and its reserve days with a given order aboard.
import ./amounts { Amount }
import ./galley { Meal, drawn, eaten, in_date, unfed }
import ./locker { Day, Draw, Locker, Lot, drawn_since }
import ./mix { Mix, Packs }
import ./supply {
  bought, eaten_in_all, holds_most, is_log_of, is_walk, most_at_dawn, most_left, supplied,
  went_by_preference,
}
import ./turns
import ./voyage { Item, Voyage, needs_of }

part proofs/plan

// `days` has the meals of each day from departure on. The other lists have an entry for each item.
// `left_on_arrival` is what's still good after the meals of the day of arrival.
pub data Plan {
  days: List<List<Meal>>,
  lockers: List<Locker>,
  accounts: List<Account>,
  left_on_arrival: List<Amount>,
}

// Where all of an item came from, and where it went by the last day's end.
pub data Account { stock: Amount, bought: Amount, used: Amount, spoiled: Amount, left: Amount }

// Each offer makes a lot with its own date.
fn purchases(item: Item, mix: [Packs]) -> List<Lot> {
  require mix.size == item.offers.size

  List.filled_by(mix.size, at => {
    Lot { use_by: item.offers[at].use_by, amount: mix[at] * item.offers[at].size }
  })
}

fn load(item: Item, mix: [Packs]) -> Locker {
  claim result.received == item.stock.sum(lot => lot.amount) + bought(item, mix)
  claim drawn(result) == 0 and result.draws.is_empty()
  claim every lot in result.lots {
    item.stock.has(lot) or item.offers.any(offer => lot.use_by == offer.use_by)
  }

  // Every lot that's aboard keeps its own date, and so does each purchase.
  claim every date: Day { in_date(result, date) == supplied(item, mix, date) }

  Locker(item.stock + purchases(item, mix))
}

// `packs` has the mix to buy of each item.
pub fn walk(voyage: Voyage, packs: [Mix]) -> Plan {
  require packs.size == voyage.items.size

  // No day is skipped, and each has a meal for every one of its needs.
  claim result.days.size == voyage.schedule.last_day - voyage.schedule.departure + 1
  claim every offset, meals in result.days {
    meals.map(meal => meal.need) == voyage.needs_on(voyage.schedule.departure + offset)
  }

  // Stock plus purchases equals use plus spoilage plus leftovers, and use is what went into meals.
  claim result.accounts.size == voyage.items.size
  claim every account in result.accounts {
    account.stock + account.bought == account.used + account.spoiled + account.left
  }

  claim every item, account in result.accounts {
    account.stock == voyage.items[item].stock.sum(lot => lot.amount)
      and account.bought == bought(voyage.items[item], packs[item])
      and account.used == eaten_in_all(result.days, item)
  }

  // Only what's still good on the last day is counted as left over.
  claim result.lockers.size == voyage.items.size
  claim every item, account in result.accounts {
    account.left == in_date(result.lockers[item], voyage.schedule.last_day)
  }

  // Nothing is eaten past its date: the meals from any day on never take more of an item than was
  // supplied with that date or a later one.
  claim every item in 0..voyage.items.size {
    every offset in 0..result.days.size {
      eaten_in_all(result.days[offset..], item)
        <= supplied(voyage.items[item], packs[item], voyage.schedule.departure + offset)
    }
  }

  // The soonest to expire is eaten first, so no other choice of lots would have left more.
  claim every item, account in result.accounts {
    account.left == most_left(voyage, packs, result.days, item)
  }

  claim result.left_on_arrival.size == voyage.items.size
  claim every item, left in result.left_on_arrival {
    days_to_port = voyage.schedule.arrival - voyage.schedule.departure + 1
    left == most_left(voyage, packs, result.days[..days_to_port], item)
  }

  // On each day, nobody gets a substitute, or goes without, while something listed sooner is left.
  claim every count in 0..=result.days.size {
    went_by_preference(voyage, packs, result.days[..count])
  }

  // The proof that the order is the right size needs these two.
  claim is_walk(voyage, packs, result.days)
  claim every item, locker in result.lockers {
    is_log_of(locker.draws, voyage.schedule.departure, result.days, item)
  }

  var lockers = List.filled_by(packs.size, item => load(voyage.items[item], packs[item]))
  var days = List<List<Meal>>(), left_on_arrival = List<Amount>()
  for day in voyage.schedule.departure..voyage.schedule.last_day + 1 {
    invariant lockers.size == packs.size
    invariant every item in 0..lockers.size { drawn(lockers[item]) == eaten_in_all(days, item) }
    invariant days.size == day - voyage.schedule.departure
    invariant every item in 0..lockers.size { holds_most(voyage, packs, days, item, lockers[item]) }
    invariant every count in 0..=days.size { went_by_preference(voyage, packs, days[..count]) }
    invariant every item in 0..lockers.size {
      is_log_of(lockers[item].draws, voyage.schedule.departure, days, item)
    }

    invariant is_walk(voyage, packs, days)
    invariant if day > voyage.schedule.arrival {
      days_to_port = voyage.schedule.arrival - voyage.schedule.departure + 1
      left_on_arrival.size == packs.size and every item, left in left_on_arrival {
        left == most_left(voyage, packs, days[..days_to_port], item)
      }
    }

    spec at_dawn = lockers
    meals = galley.serve_day(edit lockers, voyage.needs_on(day))
    prove every item in 0..lockers.size {
      holds_most(voyage, packs, days + [meals], item, lockers[item])
        and is_log_of(lockers[item].draws, voyage.schedule.departure, days + [meals], item)
    } by {
      still_holds_most(voyage, packs, days, meals, item, at_dawn[item], lockers[item])
      still_is_log(
        at_dawn[item].draws,
        lockers[item].draws,
        voyage.schedule.departure,
        days,
        meals,
        item,
      )
    }

    proof still_is_walk(voyage, packs, days, meals, at_dawn)
    days.push(meals)
    if day == voyage.schedule.arrival {
      left_on_arrival = lockers.map(locker => locker.good_on(day))
    }
  }

  accounts = List.filled_by(packs.size, item => {
    account_of(voyage.items[item], packs[item], lockers[item], voyage.schedule.last_day)
  })

  Plan { days, lockers, accounts, left_on_arrival }
}

// Counts the days on which anyone goes without something.
pub fn Plan.short_day_count(self) -> Int {
  claim result == @days.count(meals => meals.any(meal => unfed(meal) > 0))

  @days.count(meals => meals.any(meal => meal.missing > 0))
}

fn account_of(item: Item, mix: [Packs], locker: Locker, last_day: Day) -> Account {
  Account {
    stock: item.stock.sum(lot => lot.amount),
    bought: purchases(item, mix).sum(lot => lot.amount),
    used: locker.used(),
    spoiled: locker.spoiled_on(last_day),
    left: locker.good_on(last_day),
  }
}
