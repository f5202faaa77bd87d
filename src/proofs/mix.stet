// Shows that the few mixes that are tried include the best of all.
part of mix

spec fn is_rank(key: (i128, i128, List<i128>), offers: [Offer], mix: [Packs]) -> Bool {
  key.0 == cost_of(offers, mix)
    and key.1 == mix.sum()
    and key.2.size == mix.size
    and every at, packs in mix { key.2[at] == -packs }
}

proof fn rank_decides(
  offers: [Offer],
  mix: [Packs],
  other: [Packs],
  key: (i128, i128, List<i128>),
  other_key: (i128, i128, List<i128>),
) {
  require mix.size == other.size == offers.size
  require is_rank(key, offers, mix) and is_rank(other_key, offers, other) and key <= other_key
  claim is_no_worse(offers, mix, other)
}

proof fn is_transitive(offers: [Offer], first: [Packs], second: [Packs], third: [Packs]) {
  require is_no_worse(offers, first, second) and is_no_worse(offers, second, third)
  claim is_no_worse(offers, first, third)

  if range_list(0, offers.size).find_where(
    at => packs_of(first, at) != packs_of(second, at) or packs_of(second, at) != packs_of(third, at)
  ) is some(at) {
    prove every sooner in 0..at {
      packs_of(first, sooner) == packs_of(second, sooner)
        and packs_of(second, sooner) == packs_of(third, sooner)
    }
  }
}

pub proof fn more_is_no_better(offers: [Offer], fewer: [Packs], more: [Packs]) {
  require fewer.size == more.size == offers.size
    and every at in 0..more.size { fewer[at] <= more[at] }
  claim is_no_worse(offers, fewer, more)
  claim fewer == more or not is_no_worse(offers, more, fewer)

  prove cost_of(offers, fewer) <= cost_of(offers, more)
}

// The mix has these packs of two offers, which may be the same one, and no others.
spec fn has_just(mix: [Packs], early: Int, early_packs: Int, late: Int, late_packs: Int) -> Bool {
  0 <= early < mix.size and 0 <= late < mix.size and every at, packs in mix {
    packs == (if at == early { early_packs } else { 0 }) + (if at == late { late_packs } else { 0 })
  }
}

proof fn sum_of_two(values: [Int], early: Int, late: Int) {
  require every at, value in values { at == early or at == late or value == 0 }
  claim values.sum()
    == (if early == late { 0 } else { values.get(early) else 0 }) + (values.get(late) else 0)

  if values.size > 0 { sum_of_two(values[..values.size - 1], early, late) }
}

proof fn totals_of_two(
  offers: [Offer],
  mix: [Packs],
  early: Int,
  early_packs: Int,
  late: Int,
  late_packs: Int,
) {
  require mix.size == offers.size and has_just(mix, early, early_packs, late, late_packs)
  claim cost_of(offers, mix) == early_packs * offers[early].price + late_packs * offers[late].price
  claim mix.sum() == early_packs + late_packs
  claim mix.count(packs => packs > 0) <= 2

  sum_of_two(
    range_list(0, offers.size).map(at => packs_of(mix, at) * offers[at].price),
    early,
    late,
  )
}

proof fn bought_of_two(
  offers: [Offer],
  mix: [Packs],
  early: Int,
  early_packs: Int,
  late: Int,
  late_packs: Int,
  date: Int,
) {
  require mix.size == offers.size and has_just(mix, early, early_packs, late, late_packs)
  claim bought_for(offers, mix, date)
    == (if date <= offers[early].use_by { early_packs * offers[early].size } else { 0 })
      + (if date <= offers[late].use_by { late_packs * offers[late].size } else { 0 })

  parts = range_list(0, offers.size)
    .map(at => if date <= offers[at].use_by { packs_of(mix, at) * offers[at].size } else { 0 })
  sum_of_two(parts, early, late)
}

// If the two offers are the same, all of its packs count as the late one's.
spec fn early_part(mix: [Packs], early: Int, late: Int) -> Int {
  if early == late { 0 } else { packs_of(mix, early) }
}

// The mix buys `in_all` from two offers, with `late_amount` of it from the late one.
spec fn is_of_two(
  mix: [Packs],
  offers: [Offer],
  early: Int,
  late: Int,
  in_all: Int,
  late_amount: Int,
) -> Bool {
  mix.size == offers.size
    and has_just(mix, early, early_part(mix, early, late), late, packs_of(mix, late))
    and mix[late] * offers[late].size >= late_amount
    and early_part(mix, early, late) * offers[early].size + mix[late] * offers[late].size >= in_all
}

spec fn has_best_of_two(
  mixes: [Mix],
  offers: [Offer],
  early: Int,
  late: Int,
  in_all: Int,
  late_amount: Int,
) -> Bool {
  every other: Mix {
    if is_of_two(other, offers, early, late, in_all, late_amount) {
      any mix in mixes { is_no_worse(offers, mix, other) }
    }
  }
}

// These are the largest of all the deficits, and of those after each offer's date.
spec fn are_largest(
  offers: [Offer],
  deficits: [Deficit],
  in_all: Int,
  once_expired: [Amount],
) -> Bool {
  once_expired.size == offers.size
    and every deficit in deficits { deficit.amount <= in_all }
    and any deficit in deficits { deficit.amount == in_all }
    and every at, amount in once_expired {
      every deficit in deficits {
        deficit.since <= offers[at].use_by or deficit.amount <= amount
      }
        and (amount == 0 or any deficit in deficits {
          deficit.since > offers[at].use_by and deficit.amount == amount
        })
    }
}

proof fn two_cover_the_deficits(
  offers: [Offer],
  deficits: [Deficit],
  in_all: Int,
  once_expired: [Amount],
  mix: [Packs],
  early: Int,
  late: Int,
) {
  require are_largest(offers, deficits, in_all, once_expired)
  require 0 <= early < offers.size and 0 <= late < offers.size and once_expired[late] == 0
  require is_of_two(mix, offers, early, late, in_all, once_expired[early])
  claim is_allowed(offers, mix) and covers(offers, mix, deficits)

  prove every deficit in deficits { deficit.amount <= bought_for(offers, mix, deficit.since) } by {
    bought_of_two(offers, mix, early, early_part(mix, early, late), late, mix[late], deficit.since)
  }
}

// Any mix that covers the deficits is of two offers that `mixes_to_try` takes together.
proof fn two_were_tried(
  offers: [Offer],
  deficits: [Deficit],
  in_all: Int,
  once_expired: [Amount],
  mix: [Packs],
) {
  require are_largest(offers, deficits, in_all, once_expired)
  require is_allowed(offers, mix) and covers(offers, mix, deficits)
  claim any late in 0..offers.size {
    once_expired[late] == 0 and any early in 0..offers.size {
      is_of_two(mix, offers, early, late, in_all, once_expired[early])
    }
  }

  first = mix.find_where(packs => packs > 0) else 0
  last = mix.find_last_where(packs => packs > 0) else 0
  prove every at in 0..mix.size { at == first or at == last or mix[at] == 0 } by {
    if first < at < last and mix[at] > 0 { prove mix[..at].count(packs => packs > 0) >= 1 }
  }

  (early, late) = if offers[first].use_by <= offers[last].use_by {
    (first, last)
  } else {
    (last, first)
  }

  count = early_part(mix, early, late)
  prove every deficit in deficits {
    deficit.since <= offers[late].use_by
      and deficit.amount <= count * offers[early].size + mix[late] * offers[late].size
      and (deficit.since <= offers[early].use_by or deficit.amount <= mix[late] * offers[late].size)
  } by {
    bought_of_two(offers, mix, early, count, late, mix[late], deficit.since)
  }
}

// One weight stands for a pack's price, for its being a pack, and for the tie that it would win.
// With a large enough scale, each of those outweighs all that come after it.
spec fn weight_of(offers: [Offer], at: Int, other: Int, scale: Int) -> Int {
  require 0 <= at < offers.size and scale >= 1
  claim result >= 0

  (offers[at].price * scale + 1) * scale - if at < other { 1 } else { 0 }
}

proof fn higher_digit_decides(high: Int, low: Int, scale: Int) {
  require -scale < low < scale and high * scale + low <= 0
  claim high < 0 or (high == 0 and low <= 0)
}

proof fn lighter_is_no_worse(
  offers: [Offer],
  early: Int,
  late: Int,
  scale: Int,
  mix: [Packs],
  count: Int,
  others: Int,
  other: [Packs],
  other_count: Int,
  other_others: Int,
) {
  require mix.size == other.size == offers.size
  require has_just(mix, early, count, late, others)
    and has_just(other, early, other_count, late, other_others)
  require count >= 0 and others >= 0 and other_count >= 0 and other_others >= 0
  require count + others < scale and other_count + other_others < scale
  require (count - other_count) * weight_of(offers, early, late, scale)
      + (others - other_others) * weight_of(offers, late, early, scale)
    <= 0
  claim is_no_worse(offers, mix, other)

  totals_of_two(offers, mix, early, count, late, others)
  totals_of_two(offers, other, early, other_count, late, other_others)
  dearer =
    (count - other_count) * offers[early].price + (others - other_others) * offers[late].price
  more = count + others - other_count - other_others
  behind = if early < late {
    other_count - count
  } else if late < early {
    other_others - others
  } else {
    0
  }

  // The weights differ by a number whose digits are these three, so the first that isn't 0 decides.
  higher_digit_decides(dearer * scale + more, behind, scale)

  // Within the higher two, the cost comes before the packs.
  higher_digit_decides(dearer, more, scale)
  if dearer == 0 and more == 0 {
    prove mix == other or packs_of(mix, min(early, late)) > packs_of(other, min(early, late))
  }
}

proof fn counts_give_best(
  offers: [Offer],
  early: Int,
  late: Int,
  in_all: Int,
  late_amount: Int,
  least: Int,
  rest: Int,
  counts: [Packs],
  mixes: [Mix],
) {
  require 0 <= early < offers.size and 0 <= late < offers.size
  require least == fewest(late_amount, offers[late].size)
    and rest == max(in_all - least * offers[late].size, 0)
  require has_best(counts, offers[early].size, offers[late].size, rest)
  require mixes.size == counts.size and every at, count in counts {
    mixes[at].size == offers.size
      and has_just(
        mixes[at],
        early,
        count,
        late,
        least + fewest(rest - count * offers[early].size, offers[late].size),
      )
  }

  claim every mix in mixes { is_of_two(mix, offers, early, late, in_all, late_amount) }
  claim has_best_of_two(mixes, offers, early, late, in_all, late_amount)

  (early_size, late_size) = (offers[early].size, offers[late].size)

  prove every other: Mix {
    if is_of_two(other, offers, early, late, in_all, late_amount) {
      any mix in mixes { is_no_worse(offers, mix, other) }
    }
  } by {
    count = early_part(other, early, late)
    scale = 1 + count + other[late] + counts.sum() + least + fewest(rest, late_size)
    trial = Trial {
      count,
      others: other[late] - least,
      weight: weight_of(offers, early, late, scale),
      other_weight: weight_of(offers, late, early, scale),
    }

    if counts.find_where(tried => matches(tried, trial, early_size, late_size, rest)) is some(at) {
      is_fewest(rest - counts[at] * early_size, late_size, fewest(rest, late_size))
      others = least + fewest(rest - counts[at] * early_size, late_size)
      lighter_is_no_worse(
        offers,
        early,
        late,
        scale,
        mixes[at],
        counts[at],
        others,
        other,
        count,
        other[late],
      )
    }
  }
}

proof fn is_fewest(amount: Int, size: Int, packs: Int) {
  require size > 0 and packs >= 0 and amount <= packs * size
  claim fewest(amount, size) <= packs
  claim if packs == 0 or (packs - 1) * size < amount { fewest(amount, size) == packs }
}

// A way to buy packs of two sizes, and what a pack of each is taken to cost.
spec data Trial { count: Int, others: Int, weight: Int, other_weight: Int }

spec fn is_valid(trial: Trial, size: Int, other_size: Int, amount: Int) -> Bool {
  trial.count >= 0
    and trial.others >= 0
    and trial.weight >= 0
    and trial.other_weight >= 0
    and trial.count * size + trial.others * other_size >= amount
}

// With enough of the other size, `count` weighs no more than the trial.
spec fn matches(count: Int, trial: Trial, size: Int, other_size: Int, amount: Int) -> Bool {
  other_size > 0
    and count * trial.weight + fewest(amount - count * size, other_size) * trial.other_weight
      <= trial.count * trial.weight + trial.others * trial.other_weight
}

// The terms of one step of `counts_to_try`. A first pack is `times` others and a remainder.
spec data Step {
  size: Int,
  other_size: Int,
  amount: Int,
  times: Int,
  remainder: Int,
  most: Int,
  least: Int,
  rest: Int,
}

spec fn is_step(step: Step) -> Bool {
  step.size > 0
    and step.times >= 0
    and 0 <= step.remainder < step.other_size
    and step.size == step.times * step.other_size + step.remainder
    and step.most >= 0
    and step.most * step.size <= step.amount < (step.most + 1) * step.size
    and step.least == fewest(step.amount - step.most * step.remainder, step.other_size)
    and step.rest == step.amount - step.least * step.other_size
}

// The same trial, as so many more others and so many remainders.
spec fn reduced(trial: Trial, step: Step) -> Trial {
  Trial {
    count: trial.others + step.times * trial.count - step.least,
    others: trial.count,
    weight: trial.other_weight,
    other_weight: trial.weight - step.times * trial.other_weight,
  }
}

proof fn takes_least(step: Step, trial: Trial) {
  require is_step(step) and is_valid(trial, step.size, step.other_size, step.amount)
  require trial.count <= step.most
  claim reduced(trial, step).count >= 0
  claim reduced(trial, step).count * step.other_size + trial.count * step.remainder >= step.rest

  // Each first pack is as good as so many others and a remainder.
  prove trial.count * step.size
    == step.times * trial.count * step.other_size + trial.count * step.remainder
}

// A count that covers the rest, with `more` others, and weighs no more in those terms.
proof fn lifts(step: Step, trial: Trial, count: Int, more: Int) {
  require is_step(step) and trial.other_weight >= 0 and 0 <= count <= step.most
  require more * step.other_size + count * step.remainder >= step.rest
  require more * trial.other_weight + count * reduced(trial, step).other_weight
    <= reduced(trial, step).count * trial.other_weight
      + trial.count * reduced(trial, step).other_weight
  claim matches(count, trial, step.size, step.other_size, step.amount)

  others = more + step.least - step.times * count
  is_fewest(step.amount - count * step.size, step.other_size, others)
}

proof fn step_finds_best(step: Step, inner: [Packs], counts: [Packs], trial: Trial) {
  require is_step(step) and is_valid(trial, step.size, step.other_size, step.amount)
  require any count in counts { count == step.most }
  require any count in counts { count == step.most + 1 }
  require if step.rest <= 0 {
    counts.has(0)
  } else {
    step.remainder > 0
      and has_best(inner, step.other_size, step.remainder, step.rest)
      and every more in inner {
        any count in counts {
          count == fewest(step.rest - more * step.other_size, step.remainder)
        }
      }
  }

  claim any count in counts {
    matches(count, trial, step.size, step.other_size, step.amount)
  }

  smaller = reduced(trial, step)

  // A trial with more than the most that fit is matched by `most + 1`, which needs no step.
  if trial.count <= step.most {
    takes_least(step, trial)
    if smaller.other_weight <= 0 {
      lifts(step, trial, step.most, 0)
    } else if step.rest <= 0 {
      lifts(step, trial, 0, 0)
    } else {
      if inner.first_where(
        more => matches(more, smaller, step.other_size, step.remainder, step.rest)
      ) is some(more) {
        is_fewest(step.rest - more * step.other_size, step.remainder, step.most)
        lifts(step, trial, fewest(step.rest - more * step.other_size, step.remainder), more)
      }
    }
  }
}

spec fn has_best(counts: [Packs], size: Int, other_size: Int, amount: Int) -> Bool {
  every trial: Trial {
    if is_valid(trial, size, other_size, amount) {
      any count in counts { matches(count, trial, size, other_size, amount) }
    }
  }
}
