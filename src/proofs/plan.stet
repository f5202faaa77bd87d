// Shows that one more day's meals keep the invariants of `walk`.
part of plan

proof fn still_holds_most(
  voyage: Voyage,
  packs: [Mix],
  days: [List<Meal>],
  meals: [Meal],
  item: Int,
  before: Locker,
  after: Locker,
) {
  require 0 <= item < voyage.items.size == packs.size
  require voyage.schedule.departure + days.size <= voyage.schedule.last_day
  require holds_most(voyage, packs, days, item, before)
  require locker.ate_soonest(
    before.lots,
    after.lots,
    voyage.schedule.departure + days.size,
    meals.sum(meal => eaten(meal, item)),
  )
  claim holds_most(voyage, packs, days + [meals], item, after)

  // The day began with the most that could be in date, and lost only what was eaten.
  prove in_date(before, voyage.schedule.departure + days.size)
    == most_at_dawn(voyage, packs, days, item)
}

proof fn still_is_log(
  before: [Draw],
  after: [Draw],
  departure: Int,
  days: [List<Meal>],
  meals: [Meal],
  item: Int,
) {
  require is_log_of(before, departure, days, item)
  require galley.logged_on(before, after, departure + days.size)
  require after.sum(draw => draw.amount)
    == before.sum(draw => draw.amount) + meals.sum(meal => eaten(meal, item))
  claim is_log_of(after, departure, days + [meals], item)

  added = after[before.size..]
  prove after == before + added
  prove every offset in 0..=days.size {
    drawn_since(after, departure + offset) == eaten_in_all((days + [meals])[offset..], item)
  } by {
    prove drawn_since(added, departure + offset) == added.sum(draw => draw.amount)
  }
}

proof fn still_is_walk(
  voyage: Voyage,
  packs: [Mix],
  days: [List<Meal>],
  meals: [Meal],
  at_dawn: [Locker],
) {
  require is_walk(voyage, packs, days) and at_dawn.size == packs.size
  require voyage.schedule.departure + days.size <= voyage.schedule.last_day
  require every item, locker in at_dawn { holds_most(voyage, packs, days, item, locker) }
  require meals.map(meal => meal.need) == needs_of(voyage, voyage.schedule.departure + days.size)
  require meals.is_empty()
    or turns.follow_from(meals, galley.all_in_date(at_dawn, voyage.schedule.departure + days.size))
  claim is_walk(voyage, packs, days + [meals])

  most = range_list(0, packs.size).map(item => most_at_dawn(voyage, packs, days, item))
  prove turns.follow_from(meals, most)
}
