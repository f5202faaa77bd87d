// Shows that one more day's meals keep what `walk` knows of each locker.
part of plan

proof fn still_holds_most(
  voyage: Voyage,
  packs: [Packs],
  days: [List<Meal>],
  meals: [Meal],
  item: Int,
  before: Locker,
  after: Locker,
) {
  require 0 <= item < voyage.items.size == packs.size
  require voyage.schedule.departure + days.size <= voyage.schedule.last_day
  require holds_most(voyage, packs, days, item, before)
  require locker.ate_soonest(
    before.lots,
    after.lots,
    voyage.schedule.departure + days.size,
    meals.sum(meal => eaten(meal, item)),
  )
  claim holds_most(voyage, packs, days + [meals], item, after)

  today = voyage.schedule.departure + days.size
  prove (days + [meals])[..days.size] == days
  prove in_date(before, today)
    == min(most_left(voyage, packs, days, item), supplied(voyage.items[item], packs[item], today))
  prove most_left(voyage, packs, days + [meals], item)
    == in_date(before, today) - meals.sum(meal => eaten(meal, item))
  prove in_date(after, today) == most_left(voyage, packs, days + [meals], item)
}

proof fn still_is_log(
  before: [Draw],
  after: [Draw],
  departure: Int,
  days: [List<Meal>],
  meals: [Meal],
  item: Int,
) {
  require is_log_of(before, departure, days, item)
  require galley.logged_on(before, after, departure + days.size)
  require after.sum(draw => draw.amount)
    == before.sum(draw => draw.amount) + meals.sum(meal => eaten(meal, item))
  claim is_log_of(after, departure, days + [meals], item)

  added = after[before.size..]
  prove after == before + added
  prove added.sum(draw => draw.amount) == meals.sum(meal => eaten(meal, item))
  prove every offset in 0..=days.size {
    drawn_since(after, departure + offset) == eaten_in_all((days + [meals])[offset..], item)
  } by {
    prove drawn_since(added, departure + offset) == added.sum(draw => draw.amount)
    prove (days + [meals])[offset..] == days[offset..] + [meals]
  }
}
