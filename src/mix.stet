// Chooses among the ways in which one item is sold.
import ./amounts { Amount }
import ./locker { Day }
import ./voyage { Offer, PositiveAmount }

pub type Packs = i128 where it >= 0

// The packs to buy from each of an item's offers.
pub type Mix = List<Packs>

// The meals from this day on take this much more than the stock that's still good on it.
pub data Gap { since: Day, amount: PositiveAmount }

pub spec fn packs_of(mix: [Packs], at: Int) -> Int { mix.get(at) else 0 }

// How much of what a mix buys is still good on `date`.
pub spec fn bought_for(offers: [Offer], mix: [Packs], date: Int) -> Int {
  claim result >= 0

  range_list(0, offers.size)
    .sum(at => if date <= offers[at].use_by { packs_of(mix, at) * offers[at].size } else { 0 })
}

pub spec fn cost_of(offers: [Offer], mix: [Packs]) -> Int {
  range_list(0, offers.size).sum(at => packs_of(mix, at) * offers[at].price)
}

// The mix has a count for each offer, and orders from at most two of them.
pub spec fn is_allowed(offers: [Offer], mix: [Packs]) -> Bool {
  mix.size == offers.size and mix.count(packs => packs > 0) <= 2
}

pub spec fn closes(offers: [Offer], mix: [Packs], gaps: [Gap]) -> Bool {
  every gap in gaps { gap.amount <= bought_for(offers, mix, gap.since) }
}

// The mix costs less than the other, or else has fewer packs, or else has more of the first offer
// on which they differ, if there is one.
pub spec fn is_no_worse(offers: [Offer], mix: [Packs], other: [Packs]) -> Bool {
  if cost_of(offers, mix) != cost_of(offers, other) {
    return cost_of(offers, mix) < cost_of(offers, other)
  }

  if mix.sum() != other.sum() { return mix.sum() < other.sum() }
  every at in 0..offers.size {
    packs_of(mix, at) >= packs_of(other, at)
      or any sooner in 0..at { packs_of(mix, sooner) != packs_of(other, sooner) }
  }
}

// Returns the best mix of at most two offers that closes every gap.
pub fn cheapest(offers: [Offer], gaps: [Gap]) -> Mix {
  claim is_allowed(offers, result) and closes(offers, result, gaps)
  claim every other: Mix {
    if is_allowed(offers, other) and closes(offers, other, gaps) {
      is_no_worse(offers, result, other)
    }
  }

  if gaps.is_empty() { return List.filled(offers.size, Packs(0)) }

  mixes_to_try(offers, gaps).min_by(mix => rank(offers, mix))
    else panic("an offer lasts through the last gap")
}

fn mixes_to_try(offers: [Offer], gaps: [Gap]) -> List<Mix> {
  in_all = largest(gaps)
  once_expired = offers.map(offer => largest(gaps.filter(gap => gap.since > offer.use_by)))
  var mixes = List<Mix>()
  for late in 0..offers.size {
    // One of the offers has to last through the last gap. The other may expire sooner.
    if once_expired[late] > 0 { continue }
    for early in 0..offers.size {
      mixes.append(mixes_of_two(offers, early, late, in_all, once_expired[early]))
    }
  }

  mixes
}

// Each of these buys `in_all`, with `late_amount` of it from the late offer. The two may be the
// same.
fn mixes_of_two(
  offers: [Offer],
  early: Size,
  late: Size,
  in_all: Amount,
  late_amount: Amount,
) -> List<Mix> {
  (early_size, late_size) = (offers[early].size, offers[late].size)
  least = packs_for(late_amount, late_size)
  rest = max(in_all - least * late_size, 0)
  counts_to_try(early_size, late_size, rest).map(count => {
    of_two(offers.size, early, count, late, least + packs_for(rest - count * early_size, late_size))
  })
}

// To buy `amount` in packs of two sizes, take some count of the first, and enough of the other.
// Whatever their prices, the best count is among these few, so the rest needn't be tried.
//
// It works like Euclid's algorithm. A first pack is as good as some others and a remainder. If it
// costs no more than those others, the best count is about the most that fit. If it costs more,
// the remainder is like a smaller pack with a price, and the same question is asked of that.
fn counts_to_try(size: PositiveAmount, other_size: PositiveAmount, amount: Amount) -> List<Packs> {
  most = amount / size
  remainder = size % other_size

  // Even with the most remainders, it takes so many others. Only the rest leaves a choice.
  rest = amount - packs_for(amount - most * remainder, other_size) * other_size
  if rest <= 0 { return [0, most, most + 1] }

  var counts = counts_to_try(other_size, remainder, rest)
    .map(others => { packs_for(rest - others * other_size, remainder) })

  counts.extend([most, most + 1])
  counts
}

fn largest(gaps: [Gap]) -> Amount { gaps.map(gap => Amount(gap.amount)).max() else 0 }

fn of_two(size: Size, early: Size, early_packs: Packs, late: Size, late_packs: Packs) -> Mix {
  var mix = List.filled(size, Packs(0))
  mix[early] += early_packs
  mix[late] += late_packs
  mix
}

// The best mix has the least rank: by its cost, then its packs, and then the most of each offer.
fn rank(offers: [Offer], mix: [Packs]) -> (i128, i128, List<i128>) {
  var cost: i128 = 0
  for at, offer in offers { cost += mix[at] * offer.price }
  (cost, mix.sum(), mix.map(packs => -i128(packs)))
}

// Returns the fewest packs that hold the amount, which is none if nothing is lacking.
pub fn packs_for(amount: i128, size: PositiveAmount) -> Packs {
  claim amount <= result * size and (result == 0 or (result - 1) * size < amount)

  if amount <= 0 { return 0 }
  amount.div_round(size, :ceiling) else never
}
