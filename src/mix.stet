// Chooses among the ways in which one item is sold.
import ./amounts { Amount }
import ./locker { Day }
import ./voyage { Offer, PositiveAmount }

part proofs/mix

pub type Packs = i128 where it >= 0

// The packs to buy from each of an item's offers.
pub type Mix = List<Packs>

// The meals from this day on take this much more than the stock that's still good on it.
pub data Deficit { since: Day, amount: PositiveAmount }

pub spec fn packs_of(mix: [Packs], at: Int) -> Int { mix.get(at) else 0 }

// How much of what a mix buys is still good on `date`.
pub spec fn bought_for(offers: [Offer], mix: [Packs], date: Int) -> Int {
  claim result >= 0

  range_list(0, offers.size)
    .sum(at => if date <= offers[at].use_by { packs_of(mix, at) * offers[at].size } else { 0 })
}

pub spec fn cost_of(offers: [Offer], mix: [Packs]) -> Int {
  range_list(0, offers.size).sum(at => packs_of(mix, at) * offers[at].price)
}

// The mix has a count for each offer, and orders from at most two of them.
pub spec fn is_allowed(offers: [Offer], mix: [Packs]) -> Bool {
  mix.size == offers.size and mix.count(packs => packs > 0) <= 2
}

pub spec fn covers(offers: [Offer], mix: [Packs], deficits: [Deficit]) -> Bool {
  every deficit in deficits { deficit.amount <= bought_for(offers, mix, deficit.since) }
}

// The mix costs less than the other, or else has fewer packs, or else has more of the first offer
// on which they differ, if there is one.
pub spec fn is_no_worse(offers: [Offer], mix: [Packs], other: [Packs]) -> Bool {
  if cost_of(offers, mix) != cost_of(offers, other) {
    return cost_of(offers, mix) < cost_of(offers, other)
  }

  if mix.sum() != other.sum() { return mix.sum() < other.sum() }
  every at in 0..offers.size {
    packs_of(mix, at) >= packs_of(other, at)
      or any sooner in 0..at { packs_of(mix, sooner) != packs_of(other, sooner) }
  }
}

// Returns the best mix of at most two offers that covers every deficit.
pub fn cheapest(offers: [Offer], deficits: [Deficit]) -> Mix {
  claim is_allowed(offers, result) and covers(offers, result, deficits)
  claim every other: Mix {
    if is_allowed(offers, other) and covers(offers, other, deficits) {
      is_no_worse(offers, result, other)
    }
  }

  if deficits.is_empty() {
    nothing = List.filled(offers.size, Packs(0))
    prove every other: Mix {
      if other.size == offers.size { is_no_worse(offers, nothing, other) }
    } by {
      more_is_no_better(offers, nothing, other)
    }

    return nothing
  }

  mixes = mixes_to_try(offers, deficits)
  best =
    mixes.min_by(mix => rank(offers, mix)) else panic("an offer lasts through the last deficit")
  prove every mix in mixes { is_no_worse(offers, best, mix) } by {
    rank_decides(offers, best, mix, rank(offers, best), rank(offers, mix))
  }

  prove every other: Mix {
    if is_allowed(offers, other) and covers(offers, other, deficits) {
      is_no_worse(offers, best, other)
    }
  } by {
    if mixes.first_where(mix => is_no_worse(offers, mix, other)) is some(mix) {
      is_transitive(offers, best, mix, other)
    }
  }

  best
}

fn mixes_to_try(offers: [Offer], deficits: [Deficit]) -> List<Mix> {
  proved require not deficits.is_empty()
  claim every mix in result { is_allowed(offers, mix) and covers(offers, mix, deficits) }
  claim every other: Mix {
    if is_allowed(offers, other) and covers(offers, other, deficits) {
      any mix in result { is_no_worse(offers, mix, other) }
    }
  }

  in_all = largest(deficits)
  once_expired =
    offers.map(offer => largest(deficits.filter(deficit => deficit.since > offer.use_by)))
  prove are_largest(offers, deficits, in_all, once_expired)
  var mixes = List<Mix>()
  for late in 0..offers.size {
    // One of the offers has to last through the last deficit. The other may expire sooner.
    if once_expired[late] > 0 { continue }
    for early in 0..offers.size {
      invariant every mix in mixes { is_allowed(offers, mix) and covers(offers, mix, deficits) }
      invariant every done in 0..late {
        once_expired[done] > 0 or every other in 0..offers.size {
          has_best_of_two(mixes, offers, other, done, in_all, once_expired[other])
        }
      }

      invariant every done in 0..early {
        has_best_of_two(mixes, offers, done, late, in_all, once_expired[done])
      }

      more = mixes_of_two(offers, early, late, in_all, once_expired[early])
      prove every mix in more { is_allowed(offers, mix) and covers(offers, mix, deficits) } by {
        two_cover_the_deficits(offers, deficits, in_all, once_expired, mix, early, late)
      }

      mixes.append(more)
    }
  }

  prove every other: Mix {
    if is_allowed(offers, other) and covers(offers, other, deficits) {
      any mix in mixes { is_no_worse(offers, mix, other) }
    }
  } by {
    two_were_tried(offers, deficits, in_all, once_expired, other)
  }

  mixes
}

// Each of these buys `in_all`, with `late_amount` of it from the late offer. The two may be the
// same.
fn mixes_of_two(
  offers: [Offer],
  early: Size,
  late: Size,
  in_all: Amount,
  late_amount: Amount,
) -> List<Mix> {
  require early < offers.size and late < offers.size
  claim every mix in result { is_of_two(mix, offers, early, late, in_all, late_amount) }
  claim has_best_of_two(result, offers, early, late, in_all, late_amount)

  (early_size, late_size) = (offers[early].size, offers[late].size)
  least = packs_for(late_amount, late_size)
  rest = max(in_all - least * late_size, 0)
  counts = counts_to_try(early_size, late_size, rest)
  mixes = counts.map(count => {
    of_two(offers.size, early, count, late, least + packs_for(rest - count * early_size, late_size))
  })

  proof counts_give_best(offers, early, late, in_all, late_amount, least, rest, counts, mixes)
  mixes
}

// To buy `amount` in packs of two sizes, take some count of the first, and enough of the other.
// Whatever their prices, the best count is among these few, so the rest needn't be tried.
//
// It works like Euclid's algorithm. A first pack is as good as some others and a remainder. If it
// costs no more than those others, the best count is about the most that fit. If it costs more,
// the remainder is like a smaller pack with a price, and the same question is asked of that.
fn counts_to_try(size: PositiveAmount, other_size: PositiveAmount, amount: Amount) -> List<Packs> {
  claim has_best(result, size, other_size, amount)

  most = amount / size
  remainder = size % other_size

  // Even with the most remainders, it takes this many others. Only the rest leaves a choice.
  least = packs_for(amount - most * remainder, other_size)
  rest = amount - least * other_size
  inner: List<Packs> = if rest > 0 { counts_to_try(other_size, remainder, rest) } else { [] }
  var counts = inner.map(others => packs_for(rest - others * other_size, remainder))
  if rest <= 0 { counts.push(0) }
  counts.extend([most, most + 1])
  prove every trial: Trial {
    if is_valid(trial, size, other_size, amount) {
      any count in counts { matches(count, trial, size, other_size, amount) }
    }
  } by {
    step = Step { size, other_size, amount, times: size / other_size, remainder, most, least, rest }
    step_finds_best(step, inner, counts, trial)
  }

  counts
}

fn largest(deficits: [Deficit]) -> Amount {
  claim every deficit in deficits { deficit.amount <= result }
  claim result == 0 or any deficit in deficits { deficit.amount == result }

  deficits.map(deficit => Amount(deficit.amount)).max() else 0
}

fn of_two(size: Size, early: Size, early_packs: Packs, late: Size, late_packs: Packs) -> Mix {
  claim result.size == size and has_just(result, early, early_packs, late, late_packs)

  var mix = List.filled(size, Packs(0))
  mix[early] += early_packs
  mix[late] += late_packs
  mix
}

// The best mix has the least rank: by its cost, then its packs, and then the most of each offer.
fn rank(offers: [Offer], mix: [Packs]) -> (i128, i128, List<i128>) {
  claim is_rank(result, offers, mix)

  var cost: i128 = 0
  for at, offer in offers { cost += mix[at] * offer.price }
  (cost, mix.sum(), mix.map(packs => -i128(packs)))
}

pub spec fn fewest(amount: Int, size: Int) -> Int {
  require size > 0
  claim result >= 0 and amount <= result * size and (result == 0 or (result - 1) * size < amount)

  if amount <= 0 { 0 } else { (amount + size - 1) / size }
}

// Returns the fewest packs that hold the amount, which is none if nothing is lacking.
pub fn packs_for(amount: i128, size: PositiveAmount) -> Packs {
  claim result == fewest(amount, size)

  if amount <= 0 { return 0 }
  amount.div_round(size, :ceiling) else never
}
