// Shows that the order is the right size.
part of order

// The fewest packs that close the largest gap are the fewest that supply the meals.
proof fn closing_the_gap_is_fewest(
  voyage: Voyage,
  item: Int,
  ample: Int,
  days: [List<Meal>],
  stock: [Lot],
  draws: [Draw],
  gap: Int,
  packs: Int,
) {
  require is_enough(voyage, item, ample, days) and gap >= 0
  require is_permutation(stock, voyage.items[item].stock)
  require is_log_of(draws, voyage.schedule.departure, days, item)
  require is_largest_gap(gap, stock, draws)
  require if voyage.items[item].offer is some(offer) {
    (packs - 1) * offer.size < gap <= packs * offer.size
  } else {
    packs == 0
  }

  claim is_fewest(voyage, item, packs, days)

  departure = voyage.schedule.departure
  prove every offset in 0..days.size {
    eaten_in_all(days[offset..], item) <= supplied(voyage.items[item], packs, departure + offset)
  } by {
    no_gap_is_larger(stock, draws, gap, departure + offset)
    prove lasting(stock, departure + offset)
      == lasting(voyage.items[item].stock, departure + offset)
  }

  if packs != 0
      and range_list(0, draws.size).first_where(at => gap_from(stock, draws, at) == gap)
        is some(at) {
    day = draws[at].day
    prove drawn_since(draws[at..], day) == draws[at..].sum(draw => draw.amount)
    prove drawn_since(draws, day) >= drawn_since(draws[at..], day)
    prove lasting(stock, day) == lasting(voyage.items[item].stock, day)
    prove eaten_in_all(days[day - departure..], item) > supplied(voyage.items[item], packs - 1, day)
  }
}

proof fn no_gap_is_larger(stock: [Lot], draws: [Draw], gap: Int, date: Int) {
  require is_largest_gap(gap, stock, draws) and gap >= 0
  claim drawn_since(draws, date) <= lasting(stock, date) + gap

  if draws.find_where(draw => date <= draw.day) is some(at) {
    prove drawn_since(draws[..at], date) == 0
    prove drawn_since(draws[at..], date) <= draws[at..].sum(draw => draw.amount)
    prove lasting(stock, draws[at].day) <= lasting(stock, date)
    prove gap_from(stock, draws, at) <= gap
  }
}
