// The terms for claims about a whole voyage: what was supplied, what was eaten and what's left.
// They're only for proofs, so nothing here is built.
import ./galley { Meal, eaten, in_date, own_item_came_first, substitutes_were_tried }
import ./locker { Day, Draw, Locker, drawn_since, is_by_date, lasting }
import ./mix { Mix, Packs, bought_for, packs_of }
import ./turns
import ./voyage { Item, Portion, Voyage, needs_of }

pub spec fn bought(item: Item, mix: [Packs]) -> Int {
  range_list(0, item.offers.size).sum(at => packs_of(mix, at) * item.offers[at].size)
}

pub spec fn eaten_in_all(days: [List<Meal>], item: Int) -> Int {
  days.sum(meals => meals.sum(meal => eaten(meal, item)))
}

// How much of an item's stock and purchases is still good on `date`, if none of it is eaten.
pub spec fn supplied(item: Item, mix: [Packs], date: Int) -> Int {
  claim result >= 0

  lasting(item.stock, date) + bought_for(item.offers, mix, date)
}

// The most of an item that could still be good after these days' meals, whichever lots they came
// from. Each morning, that's no more than there was the night before, nor than was supplied with so
// late a date. There's less if a lot is ever eaten before one that expires sooner.
pub spec fn most_left(voyage: Voyage, packs: [Mix], days: [List<Meal>], item: Int) -> Int {
  require 0 <= item < voyage.items.size == packs.size

  claim result
    <= supplied(voyage.items[item], packs[item], voyage.schedule.departure + max(days.size - 1, 0))
  claim every offset in 0..days.size {
    result + eaten_in_all(days[offset..], item)
      <= supplied(voyage.items[item], packs[item], voyage.schedule.departure + offset)
  }

  // It's what remains of all that was good on some day, so nothing that spoiled could have been
  // saved.
  claim days.is_empty() or any offset in 0..days.size {
    result + eaten_in_all(days[offset..], item)
      == supplied(voyage.items[item], packs[item], voyage.schedule.departure + offset)
  }

  meals =
    days.last() else return supplied(voyage.items[item], packs[item], voyage.schedule.departure)
  before = days[..days.size - 1]
  in_date_today = supplied(voyage.items[item], packs[item], voyage.schedule.departure + before.size)
  min(most_left(voyage, packs, before, item), in_date_today) - meals.sum(meal => eaten(meal, item))
}

// The most of an item that could be in date on the morning after these days.
pub spec fn most_at_dawn(voyage: Voyage, packs: [Mix], days: [List<Meal>], item: Int) -> Int {
  require 0 <= item < voyage.items.size == packs.size

  in_date_today = supplied(voyage.items[item], packs[item], voyage.schedule.departure + days.size)
  min(most_left(voyage, packs, days, item), in_date_today)
}

pub spec fn day_count(voyage: Voyage) -> Int {
  voyage.schedule.last_day - voyage.schedule.departure + 1
}

// Each day's meals follow from its needs, and from what the days before it left in date.
pub spec fn is_walk(voyage: Voyage, packs: [Mix], days: [List<Meal>]) -> Bool {
  packs.size == voyage.items.size
    and days.size <= day_count(voyage)
    and every offset, meals in days {
      meals.map(meal => meal.need) == needs_of(voyage, voyage.schedule.departure + offset)
        and turns.follow_from(
          meals,
          range_list(0, packs.size).map(item => most_at_dawn(voyage, packs, days[..offset], item)),
        )
    }
}

// No choice of lots would have left a serving of this portion in date after these days' meals.
spec fn ran_out(voyage: Voyage, packs: [Mix], days: [List<Meal>], portion: Portion) -> Bool {
  portion.item < voyage.items.size == packs.size
    and most_left(voyage, packs, days, portion.item) < portion.amount
}

// On the last of these days, each meal turned to a substitute, or went without, only once all
// that's listed before had run out.
pub spec fn went_by_preference(voyage: Voyage, packs: [Mix], days: [List<Meal>]) -> Bool {
  meals = days.last() else return true
  every meal in meals {
    own_item_came_first(meal, portion => ran_out(voyage, packs, days, portion))
      and substitutes_were_tried(meal, portion => ran_out(voyage, packs, days, portion))
  }
}

// After these days' meals, the locker has all that it could have, for that day and each later one.
pub spec fn holds_most(
  voyage: Voyage,
  packs: [Mix],
  days: [List<Meal>],
  item: Int,
  locker: Locker,
) -> Bool {
  require 0 <= item < voyage.items.size == packs.size

  most = most_left(voyage, packs, days, item)
  most >= 0 and every date: Day {
    if date >= voyage.schedule.departure + max(days.size - 1, 0) {
      in_date(locker, date) == min(most, supplied(voyage.items[item], packs[item], date))
    }
  }
}

// The draws are the ones for these days' meals, in order of date.
pub spec fn is_log_of(draws: [Draw], departure: Int, days: [List<Meal>], item: Int) -> Bool {
  is_by_date(draws)
    and every draw in draws { departure <= draw.day < departure + days.size }
    and every offset in 0..=days.size {
      drawn_since(draws, departure + offset) == eaten_in_all(days[offset..], item)
    }
}
