// Shows that the order is the right size and the cheapest, and that no price changes a meal.
part of order

// A mix supplies an item's meals just if it covers the deficits that the stock leaves.
proof fn covering_the_deficits_is_enough(
  voyage: Voyage,
  item: Int,
  days: [List<Meal>],
  stock: [Lot],
  draws: [Draw],
  deficits: [Deficit],
) {
  require 0 <= item < voyage.items.size and is_permutation(stock, voyage.items[item].stock)
  require is_log_of(draws, voyage.schedule.departure, days, item)
    and are_deficits(deficits, stock, draws, 0)
  claim every packs: Mix {
    covers(voyage.items[item].offers, packs, deficits) == is_enough(voyage, item, packs, days)
  }

  departure = voyage.schedule.departure
  offers = voyage.items[item].offers
  prove every packs: Mix {
    if covers(offers, packs, deficits) { is_enough(voyage, item, packs, days) }
  } by {
    prove every offset in 0..days.size {
      eaten_in_all(days[offset..], item) <= supplied(voyage.items[item], packs, departure + offset)
    } by {
      no_deficit_is_left(stock, draws, deficits, offers, packs, departure + offset)
    }
  }

  prove every packs: Mix {
    if is_enough(voyage, item, packs, days) { covers(offers, packs, deficits) }
  } by {
    prove every at in 0..draws.size {
      deficit_from(stock, draws, at) <= bought_for(offers, packs, draws[at].day)
    } by {
      day = draws[at].day
      prove drawn_since(draws, day) >= drawn_since(draws[at..], day)
    }
  }
}

proof fn no_deficit_is_left(
  stock: [Lot],
  draws: [Draw],
  deficits: [Deficit],
  offers: [Offer],
  packs: [Packs],
  date: Int,
) {
  require are_deficits(deficits, stock, draws, 0) and covers(offers, packs, deficits)
  claim drawn_since(draws, date) <= lasting(stock, date) + bought_for(offers, packs, date)

  if draws.find_where(draw => date <= draw.day) is some(at) {
    prove drawn_since(draws[..at], date) == 0
    prove drawn_since(draws[at..], date) <= draws[at..].sum(draw => draw.amount)
    prove deficit_from(stock, draws, at) <= bought_for(offers, packs, draws[at].day)
  }
}

proof fn only_more_gives_same_walk(
  voyage: Voyage,
  ample: [Mix],
  days: [List<Meal>],
  best: [Mix],
  other: [Mix],
  other_days: [List<Meal>],
) {
  require is_ample(voyage, ample) and is_walk(voyage, ample, days)
  require is_walk(voyage, other, other_days)
    and other_days.size == days.size
    and best.size == other.size
  require every item, packs in best { is_best(voyage, item, packs, days) }
  require every item, packs in other { is_enough(voyage, item, packs, other_days) }
  claim if every item, packs in best { holds_all(other[item], packs) } { other_days == days }
  claim every item, packs in best {
    if holds_all(packs, other[item]) and other[item] != packs { other_days != days }
  }

  if range_list(0, other.size).all(item => holds_all(other[item], best[item])) {
    prove every item in 0..other.size { is_enough(voyage, item, other[item], days) } by {
      more_is_enough(voyage, item, best[item], other[item], days)
    }

    same_walk(voyage, ample, days, other, other_days)
  }

  prove every item, packs in best {
    if holds_all(packs, other[item]) and other[item] != packs {
      not is_enough(voyage, item, other[item], days)
    }
  } by {
    mix.more_is_no_better(voyage.items[item].offers, other[item], packs)
    fewer_use_no_more_offers(other[item], packs)
  }
}

proof fn fewer_use_no_more_offers(fewer: [Packs], more: [Packs]) {
  require holds_all(more, fewer)
  claim fewer.count(packs => packs > 0) <= more.count(packs => packs > 0)

  if more.size > 0 {
    fewer_use_no_more_offers(fewer[..more.size - 1], more[..more.size - 1])
  }
}

proof fn more_is_enough(
  voyage: Voyage,
  item: Int,
  packs: [Packs],
  more: [Packs],
  days: [List<Meal>],
) {
  require is_enough(voyage, item, packs, days) and holds_all(more, packs)
  claim is_enough(voyage, item, more, days)

  offers = voyage.items[item].offers
  prove every at, offer in offers {
    packs_of(packs, at) * offer.size <= packs_of(more, at) * offer.size
  }

  prove every offset in 0..days.size {
    bought_for(offers, packs, voyage.schedule.departure + offset)
      <= bought_for(offers, more, voyage.schedule.departure + offset)
  }
}

// An order that holds enough for the ample order's meals gives those very meals.
proof fn same_walk(
  voyage: Voyage,
  ample: [Mix],
  days: [List<Meal>],
  packs: [Mix],
  other_days: [List<Meal>],
) {
  require is_ample(voyage, ample) and is_walk(voyage, ample, days)
  require is_walk(voyage, packs, other_days) and other_days.size == days.size
  require every item in 0..packs.size { is_enough(voyage, item, packs[item], days) }
  claim other_days == days

  prove every count in 0..days.size + 1 { other_days[..count] == days[..count] } by {
    if count > 0 {
      today = count - 1
      same_day(voyage, ample, days, packs, other_days, today)
    }
  }

  prove other_days[..days.size] == days[..days.size]
}

proof fn same_day(
  voyage: Voyage,
  ample: [Mix],
  days: [List<Meal>],
  packs: [Mix],
  other_days: [List<Meal>],
  today: Int,
) {
  require is_ample(voyage, ample) and is_walk(voyage, ample, days)
  require is_walk(voyage, packs, other_days) and 0 <= today < other_days.size == days.size
  require every item in 0..packs.size { is_enough(voyage, item, packs[item], days) }
  require other_days[..today] == days[..today]
  claim other_days[today] == days[today]

  with_ample =
    range_list(0, packs.size).map(item => most_at_dawn(voyage, ample, days[..today], item))
  with_packs =
    range_list(0, packs.size).map(item => most_at_dawn(voyage, packs, days[..today], item))
  prove every item in 0..packs.size {
    days[today].sum(meal => galley.eaten(meal, item)) <= with_packs[item]
      and (with_packs[item] <= with_ample[item]
        or asked(days[today].map(meal => meal.need), item) <= with_ample[item])
  } by {
    enough_lasts(voyage, packs, days, today, item)
    ample_lasts(voyage, ample, packs, days, today, item)
  }

  turns.same_meals(days[today], with_ample, other_days[today], with_packs)
}

proof fn enough_lasts(voyage: Voyage, packs: [Mix], days: [List<Meal>], today: Int, item: Int) {
  require 0 <= today < days.size and 0 <= item < packs.size == voyage.items.size
  require is_enough(voyage, item, packs[item], days)
  claim days[today].sum(meal => galley.eaten(meal, item))
    <= most_at_dawn(voyage, packs, days[..today], item)

  through_today = days[..today + 1]
  prove every offset in 0..today + 1 {
    eaten_in_all(through_today[offset..], item) <= eaten_in_all(days[offset..], item)
  } by {
    prove days[offset..] == through_today[offset..] + days[today + 1..]
  }
}

// While an ample purchase is in date, it can't run out. After that, no order would leave more.
proof fn ample_lasts(
  voyage: Voyage,
  ample: [Mix],
  packs: [Mix],
  days: [List<Meal>],
  today: Int,
  item: Int,
) {
  require is_ample(voyage, ample) and is_walk(voyage, ample, days)
  require 0 <= today < days.size and 0 <= item < packs.size == voyage.items.size
  claim most_at_dawn(voyage, packs, days[..today], item)
      <= most_at_dawn(voyage, ample, days[..today], item)
    or asked(days[today].map(meal => meal.need), item)
      <= most_at_dawn(voyage, ample, days[..today], item)

  before = days[..today]
  departure = voyage.schedule.departure
  eaten_is_asked(voyage, ample, days, today, item)
  asked_grows(voyage, today + 1, day_count(voyage), item)
  prove every offset in 0..today {
    eaten_in_all(before[offset..], item) <= eaten_in_all(before, item)
      and lasting(voyage.items[item].stock, departure + today)
        <= lasting(voyage.items[item].stock, departure + offset)
  }

  prove asked(days[today].map(meal => meal.need), item) + eaten_in_all(before, item)
    <= asked_in(voyage, day_count(voyage), item)
  prove lasting(voyage.items[item].stock, departure + today) >= 0
  offers = voyage.items[item].offers
  prove every offset in 0..=today {
    bought_for(offers, ample[item], departure + offset) >= asked_in(voyage, day_count(voyage), item)
      or (bought_for(offers, ample[item], departure + today) == 0
        and bought_for(offers, packs[item], departure + today) == 0
        and bought_for(offers, packs[item], departure + offset) == 0)
  } by {
    all_or_nothing(
      offers,
      ample[item],
      packs[item],
      asked_in(voyage, day_count(voyage), item),
      departure + offset,
    )
    all_or_nothing(
      offers,
      ample[item],
      packs[item],
      asked_in(voyage, day_count(voyage), item),
      departure + today,
    )
  }
}

proof fn all_or_nothing(offers: [Offer], ample: [Packs], packs: [Packs], amount: Int, date: Int) {
  require every at, offer in offers { packs_of(ample, at) * offer.size >= amount }
  claim if offers.any(offer => date <= offer.use_by) {
    bought_for(offers, ample, date) >= amount
  } else {
    bought_for(offers, ample, date) == 0 and bought_for(offers, packs, date) == 0
  }
}

proof fn eaten_is_asked(voyage: Voyage, packs: [Mix], days: [List<Meal>], count: Int, item: Int) {
  require is_walk(voyage, packs, days) and 0 <= count <= days.size and 0 <= item < packs.size
  claim eaten_in_all(days[..count], item) <= asked_in(voyage, count, item)

  if count > 0 {
    eaten_is_asked(voyage, packs, days, count - 1, item)
    turns.eats_at_most_asked(
      days[count - 1],
      range_list(0, packs.size).map(each => most_at_dawn(voyage, packs, days[..count - 1], each)),
      item,
    )
  }
}

proof fn asked_grows(voyage: Voyage, count: Int, more: Int, item: Int) {
  require 0 <= count <= more <= day_count(voyage)
  claim asked_in(voyage, count, item) <= asked_in(voyage, more, item)

  if count < more { asked_grows(voyage, count, more - 1, item) }
}

// The first walk, with more of everything than could be eaten, doesn't look at the prices.
proof fn same_ample_walk(
  voyage: Voyage,
  ample: [Mix],
  days: [List<Meal>],
  repriced: Voyage,
  other: [Mix],
  other_days: [List<Meal>],
) {
  require differs_only_in_prices(voyage, repriced)
  require is_ample(voyage, ample) and is_walk(voyage, ample, days)
  require is_ample(repriced, other)
    and is_walk(repriced, other, other_days)
    and other_days.size == days.size
  require every item, packs in ample { is_enough(voyage, item, packs, days) }
  claim other_days == days

  prove other == ample
  prove every offset, meals in other_days {
    meals.map(meal => meal.need) == needs_of(voyage, voyage.schedule.departure + offset)
      and turns.follow_from(
        meals,
        range_list(0, ample.size)
          .map(item => most_at_dawn(voyage, ample, other_days[..offset], item)),
      )
  } by {
    prove every item in 0..ample.size {
      most_at_dawn(voyage, ample, other_days[..offset], item)
        == most_at_dawn(repriced, ample, other_days[..offset], item)
    } by {
      same_left(voyage, repriced, ample, other_days[..offset], item)
    }

    prove range_list(0, ample.size)
        .map(item => most_at_dawn(voyage, ample, other_days[..offset], item))
      == range_list(0, ample.size)
        .map(item => most_at_dawn(repriced, ample, other_days[..offset], item))
  }

  same_walk(voyage, ample, days, ample, other_days)
}

proof fn same_left(voyage: Voyage, repriced: Voyage, packs: [Mix], days: [List<Meal>], item: Int) {
  require differs_only_in_prices(voyage, repriced) and 0 <= item < packs.size == voyage.items.size
  claim most_left(repriced, packs, days, item) == most_left(voyage, packs, days, item)
  claim most_at_dawn(repriced, packs, days, item) == most_at_dawn(voyage, packs, days, item)

  date = voyage.schedule.departure + days.size
  prove supplied(repriced.items[item], packs[item], date)
    == supplied(voyage.items[item], packs[item], date)
  if days.size > 0 {
    same_left(voyage, repriced, packs, days[..days.size - 1], item)
  }
}
