// Walks through a voyage and its reserve days with a given order aboard.
import ./amounts { Amount }
import ./galley { Meal, drawn, eaten, in_date, own_item_came_first, substitutes_were_tried, unfed }
import ./locker { Day, Draw, Locker, Lot, drawn_since, is_by_date, lasting }
import ./turns
import ./voyage { Item, Portion, Voyage, needs_of }

part proofs/plan

pub type Packs = i128 where it >= 0

// `days` has the meals of each day from departure on. The other lists have an entry for each item.
// `left_on_arrival` is what's still good after the meals of the day of arrival.
pub data Plan {
  days: List<List<Meal>>,
  lockers: List<Locker>,
  accounts: List<Account>,
  left_on_arrival: List<Amount>,
}

// Where all of an item came from, and where it went by the last day's end.
pub data Account { stock: Amount, bought: Amount, used: Amount, spoiled: Amount, left: Amount }

pub spec fn bought(item: Item, packs: Int) -> Int {
  if item.offer is some(offer) { packs * offer.size } else { 0 }
}

pub spec fn eaten_in_all(days: [List<Meal>], item: Int) -> Int {
  days.sum(meals => meals.sum(meal => eaten(meal, item)))
}

// How much of an item's stock and purchase is still good on `date`, if none of it is eaten.
pub spec fn supplied(item: Item, packs: Int, date: Int) -> Int {
  claim result >= 0 or packs < 0

  is_purchase_good = item.offer is some(offer) and date <= offer.use_by
  lasting(item.stock, date) + if is_purchase_good { bought(item, packs) } else { 0 }
}

// The most of an item that could still be good after these days' meals, whichever lots they came
// from. Each morning, that's no more than there was the night before, nor than was supplied with so
// late a date. There's less if a lot is ever eaten before one that expires sooner.
pub spec fn most_left(voyage: Voyage, packs: [Packs], days: [List<Meal>], item: Int) -> Int {
  require 0 <= item < voyage.items.size == packs.size

  claim result
    <= supplied(voyage.items[item], packs[item], voyage.schedule.departure + max(days.size - 1, 0))
  claim every offset in 0..days.size {
    result + eaten_in_all(days[offset..], item)
      <= supplied(voyage.items[item], packs[item], voyage.schedule.departure + offset)
  }

  // It's what remains of all that was good on some day, so nothing that spoiled could have been
  // saved.
  claim days.is_empty() or any offset in 0..days.size {
    result + eaten_in_all(days[offset..], item)
      == supplied(voyage.items[item], packs[item], voyage.schedule.departure + offset)
  }

  meals =
    days.last() else return supplied(voyage.items[item], packs[item], voyage.schedule.departure)
  before = days[..days.size - 1]
  in_date_today = supplied(voyage.items[item], packs[item], voyage.schedule.departure + before.size)
  min(most_left(voyage, packs, before, item), in_date_today) - meals.sum(meal => eaten(meal, item))
}

// The most of an item that could be in date on the morning after these days.
pub spec fn most_at_dawn(voyage: Voyage, packs: [Packs], days: [List<Meal>], item: Int) -> Int {
  require 0 <= item < voyage.items.size == packs.size

  in_date_today = supplied(voyage.items[item], packs[item], voyage.schedule.departure + days.size)
  min(most_left(voyage, packs, days, item), in_date_today)
}

pub spec fn day_count(voyage: Voyage) -> Int {
  voyage.schedule.last_day - voyage.schedule.departure + 1
}

// Each day's meals follow from its needs, and from what the days before it left in date.
pub spec fn is_walk(voyage: Voyage, packs: [Packs], days: [List<Meal>]) -> Bool {
  packs.size == voyage.items.size
    and days.size <= day_count(voyage)
    and every offset, meals in days {
      meals.map(meal => meal.need) == needs_of(voyage, voyage.schedule.departure + offset)
        and turns.follow_from(
          meals,
          range_list(0, packs.size).map(item => most_at_dawn(voyage, packs, days[..offset], item)),
        )
    }
}

// No choice of lots would have left a serving of this portion in date after these days' meals.
spec fn ran_out(voyage: Voyage, packs: [Packs], days: [List<Meal>], portion: Portion) -> Bool {
  portion.item < voyage.items.size == packs.size
    and most_left(voyage, packs, days, portion.item) < portion.amount
}

// On the last of these days, each meal turned to a substitute, or went without, only once all
// that's listed before had run out.
spec fn went_by_preference(voyage: Voyage, packs: [Packs], days: [List<Meal>]) -> Bool {
  meals = days.last() else return true
  every meal in meals {
    own_item_came_first(meal, portion => ran_out(voyage, packs, days, portion))
      and substitutes_were_tried(meal, portion => ran_out(voyage, packs, days, portion))
  }
}

// After these days' meals, the locker has all that it could have, for that day and each later one.
spec fn holds_most(
  voyage: Voyage,
  packs: [Packs],
  days: [List<Meal>],
  item: Int,
  locker: Locker,
) -> Bool {
  require 0 <= item < voyage.items.size == packs.size

  most = most_left(voyage, packs, days, item)
  most >= 0 and every date: Day {
    if date >= voyage.schedule.departure + max(days.size - 1, 0) {
      in_date(locker, date) == min(most, supplied(voyage.items[item], packs[item], date))
    }
  }
}

// The draws are the ones for these days' meals, in order of date.
pub spec fn is_log_of(draws: [Draw], departure: Int, days: [List<Meal>], item: Int) -> Bool {
  is_by_date(draws)
    and every draw in draws { departure <= draw.day < departure + days.size }
    and every offset in 0..=days.size {
      drawn_since(draws, departure + offset) == eaten_in_all(days[offset..], item)
    }
}

fn load(item: Item, packs: Packs) -> Locker {
  claim result.received == item.stock.sum(lot => lot.amount) + bought(item, packs)
  claim drawn(result) == 0 and result.draws.is_empty()
  claim every lot in result.lots {
    item.stock.has(lot) or (item.offer is some(offer) and lot.use_by == offer.use_by)
  }

  // Every lot that's aboard keeps its own date, and so does the purchase.
  claim every date: Day { in_date(result, date) == supplied(item, packs, date) }

  offer = item.offer else return Locker(item.stock)
  Locker(item.stock + [Lot { use_by: offer.use_by, amount: packs * offer.size }])
}

// `packs` has the number to buy of each item.
pub fn walk(voyage: Voyage, packs: [Packs]) -> Plan {
  require packs.size == voyage.items.size

  // No day is skipped, and each has a meal for every one of its needs.
  claim result.days.size == voyage.schedule.last_day - voyage.schedule.departure + 1
  claim every offset, meals in result.days {
    meals.map(meal => meal.need) == voyage.needs_on(voyage.schedule.departure + offset)
  }

  // Stock plus purchases equals use plus spoilage plus leftovers, and use is what went into meals.
  claim result.accounts.size == voyage.items.size
  claim every account in result.accounts {
    account.stock + account.bought == account.used + account.spoiled + account.left
  }

  claim every item, account in result.accounts {
    account.stock == voyage.items[item].stock.sum(lot => lot.amount)
      and account.bought == bought(voyage.items[item], packs[item])
      and account.used == eaten_in_all(result.days, item)
  }

  // Only what's still good on the last day is counted as left over.
  claim result.lockers.size == voyage.items.size
  claim every item, account in result.accounts {
    account.left == in_date(result.lockers[item], voyage.schedule.last_day)
  }

  // Nothing is eaten past its date: the meals from any day on never take more of an item than was
  // supplied with that date or a later one.
  claim every item in 0..voyage.items.size {
    every offset in 0..result.days.size {
      eaten_in_all(result.days[offset..], item)
        <= supplied(voyage.items[item], packs[item], voyage.schedule.departure + offset)
    }
  }

  // The soonest to expire is eaten first, so no other choice of lots would have left more.
  claim every item, account in result.accounts {
    account.left == most_left(voyage, packs, result.days, item)
  }

  claim result.left_on_arrival.size == voyage.items.size
  claim every item, left in result.left_on_arrival {
    days_to_port = voyage.schedule.arrival - voyage.schedule.departure + 1
    left == most_left(voyage, packs, result.days[..days_to_port], item)
  }

  claim every count in 0..=result.days.size {
    went_by_preference(voyage, packs, result.days[..count])
  }

  // The proof that the order is the right size needs these two.
  claim is_walk(voyage, packs, result.days)
  claim every item, locker in result.lockers {
    is_log_of(locker.draws, voyage.schedule.departure, result.days, item)
  }

  var lockers = List.filled_by(packs.size, item => load(voyage.items[item], packs[item]))
  var days = List<List<Meal>>(), left_on_arrival = List<Amount>()
  for day in voyage.schedule.departure..voyage.schedule.last_day + 1 {
    invariant lockers.size == packs.size
    invariant every item in 0..lockers.size { drawn(lockers[item]) == eaten_in_all(days, item) }
    invariant days.size == day - voyage.schedule.departure
    invariant every item in 0..lockers.size { holds_most(voyage, packs, days, item, lockers[item]) }
    invariant every count in 0..=days.size { went_by_preference(voyage, packs, days[..count]) }
    invariant every item in 0..lockers.size {
      is_log_of(lockers[item].draws, voyage.schedule.departure, days, item)
    }

    invariant is_walk(voyage, packs, days)
    invariant if day > voyage.schedule.arrival {
      days_to_port = voyage.schedule.arrival - voyage.schedule.departure + 1
      left_on_arrival.size == packs.size and every item, left in left_on_arrival {
        left == most_left(voyage, packs, days[..days_to_port], item)
      }
    }

    spec at_dawn = lockers
    meals = galley.serve_day(edit lockers, voyage.needs_on(day))
    prove every item in 0..lockers.size {
      holds_most(voyage, packs, days + [meals], item, lockers[item])
        and is_log_of(lockers[item].draws, voyage.schedule.departure, days + [meals], item)
    } by {
      still_holds_most(voyage, packs, days, meals, item, at_dawn[item], lockers[item])
      still_is_log(
        at_dawn[item].draws,
        lockers[item].draws,
        voyage.schedule.departure,
        days,
        meals,
        item,
      )
    }

    proof still_is_walk(voyage, packs, days, meals, at_dawn)
    days.push(meals)
    if day == voyage.schedule.arrival {
      left_on_arrival = lockers.map(locker => locker.good_on(day))
    }
  }

  accounts = List.filled_by(packs.size, item => {
    account_of(voyage.items[item], packs[item], lockers[item], voyage.schedule.last_day)
  })

  Plan { days, lockers, accounts, left_on_arrival }
}

// Counts the days on which anyone goes without something.
pub fn Plan.short_day_count(self) -> Int {
  claim result == @days.count(meals => meals.any(meal => unfed(meal) > 0))

  @days.count(meals => meals.any(meal => meal.missing > 0))
}

fn account_of(item: Item, packs: Packs, locker: Locker, last_day: Day) -> Account {
  Account {
    stock: item.stock.sum(lot => lot.amount),
    bought: if item.offer is some(offer) { packs * offer.size } else { 0 },
    used: locker.used(),
    spoiled: locker.spoiled_on(last_day),
    left: locker.good_on(last_day),
  }
}
