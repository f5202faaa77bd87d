// Shows that the order is the right size.
part of order

// An order that holds enough for the ample order's meals gives those very meals.
proof fn same_walk(
  voyage: Voyage,
  ample: [Mix],
  days: [List<Meal>],
  packs: [Mix],
  other_days: [List<Meal>],
) {
  require is_ample(voyage, ample) and is_walk(voyage, ample, days)
  require is_walk(voyage, packs, other_days) and other_days.size == days.size
  require every item in 0..packs.size { is_enough(voyage, item, packs[item], days) }
  claim other_days == days

  prove every count in 0..days.size + 1 { other_days[..count] == days[..count] } by {
    if count > 0 {
      today = count - 1
      same_day(voyage, ample, days, packs, other_days, today)
    }
  }

  prove other_days[..days.size] == days[..days.size]
}

proof fn same_day(
  voyage: Voyage,
  ample: [Mix],
  days: [List<Meal>],
  packs: [Mix],
  other_days: [List<Meal>],
  today: Int,
) {
  require is_ample(voyage, ample) and is_walk(voyage, ample, days)
  require is_walk(voyage, packs, other_days) and 0 <= today < other_days.size == days.size
  require every item in 0..packs.size { is_enough(voyage, item, packs[item], days) }
  require other_days[..today] == days[..today]
  claim other_days[today] == days[today]

  with_ample =
    range_list(0, packs.size).map(item => most_at_dawn(voyage, ample, days[..today], item))
  with_packs =
    range_list(0, packs.size).map(item => most_at_dawn(voyage, packs, days[..today], item))
  prove every item in 0..packs.size {
    days[today].sum(meal => galley.eaten(meal, item)) <= with_packs[item]
      and (with_packs[item] <= with_ample[item]
        or asked(days[today].map(meal => meal.need), item) <= with_ample[item])
  } by {
    enough_lasts(voyage, packs, days, today, item)
    ample_lasts(voyage, ample, packs, days, today, item)
  }

  turns.same_meals(days[today], with_ample, other_days[today], with_packs)
}

proof fn enough_lasts(voyage: Voyage, packs: [Mix], days: [List<Meal>], today: Int, item: Int) {
  require 0 <= today < days.size and 0 <= item < packs.size == voyage.items.size
  require is_enough(voyage, item, packs[item], days)
  claim days[today].sum(meal => galley.eaten(meal, item))
    <= most_at_dawn(voyage, packs, days[..today], item)

  through_today = days[..today + 1]
  prove every offset in 0..today + 1 {
    eaten_in_all(through_today[offset..], item) <= eaten_in_all(days[offset..], item)
  } by {
    prove days[offset..] == through_today[offset..] + days[today + 1..]
  }
}

// While an ample purchase is in date, it can't run out. After that, no order would leave more.
proof fn ample_lasts(
  voyage: Voyage,
  ample: [Mix],
  packs: [Mix],
  days: [List<Meal>],
  today: Int,
  item: Int,
) {
  require is_ample(voyage, ample) and is_walk(voyage, ample, days)
  require 0 <= today < days.size and 0 <= item < packs.size == voyage.items.size
  claim most_at_dawn(voyage, packs, days[..today], item)
      <= most_at_dawn(voyage, ample, days[..today], item)
    or asked(days[today].map(meal => meal.need), item)
      <= most_at_dawn(voyage, ample, days[..today], item)

  before = days[..today]
  departure = voyage.schedule.departure
  eaten_is_asked(voyage, ample, days, today, item)
  asked_grows(voyage, today + 1, day_count(voyage), item)
  prove every offset in 0..today {
    eaten_in_all(before[offset..], item) <= eaten_in_all(before, item)
      and lasting(voyage.items[item].stock, departure + today)
        <= lasting(voyage.items[item].stock, departure + offset)
  }

  prove asked(days[today].map(meal => meal.need), item) + eaten_in_all(before, item)
    <= asked_in(voyage, day_count(voyage), item)
  prove lasting(voyage.items[item].stock, departure + today) >= 0
}

proof fn eaten_is_asked(voyage: Voyage, packs: [Mix], days: [List<Meal>], count: Int, item: Int) {
  require is_walk(voyage, packs, days) and 0 <= count <= days.size and 0 <= item < packs.size
  claim eaten_in_all(days[..count], item) <= asked_in(voyage, count, item)

  if count > 0 {
    eaten_is_asked(voyage, packs, days, count - 1, item)
    turns.eats_at_most_asked(
      days[count - 1],
      range_list(0, packs.size).map(each => most_at_dawn(voyage, packs, days[..count - 1], each)),
      item,
    )
  }
}

proof fn asked_grows(voyage: Voyage, count: Int, more: Int, item: Int) {
  require 0 <= count <= more <= day_count(voyage)
  claim asked_in(voyage, count, item) <= asked_in(voyage, more, item)

  if count < more { asked_grows(voyage, count, more - 1, item) }
}
