// One item's lots aboard, and the only code that takes food from them.
import ./amounts { Amount }

// A date, as a count of days since 1970.
pub type Day = Int

// The date of food that doesn't expire.
pub const no_date: Day = Int.max_value()

// Food with one date. It's good on that day, and not after.
pub data Lot { use_by: Day, amount: Amount }

pub data Draw { day: Day, amount: Amount }

// A lot keeps its place when it's empty or past its date, so what's in it then is the spoilage.
pub type Locker {
  pub readonly received: Amount,
  pub readonly lots: List<Lot>,
  pub readonly draws: List<Draw>,
}
  // Nothing appears or goes missing.
  claim @received == @draws.sum(draw => draw.amount) + @lots.sum(lot => lot.amount)
  claim every later in 0..@lots.size {
    every sooner in 0..later { @lots[sooner].use_by <= @lots[later].use_by }
  }

// How much of these lots is still good on `date`.
pub spec fn lasting(lots: [Lot], date: Int) -> Int {
  lots.sum(lot => if date <= lot.use_by { lot.amount } else { 0 })
}

pub spec fn drawn_since(draws: [Draw], date: Int) -> Int {
  draws.sum(draw => if date <= draw.day { draw.amount } else { 0 })
}

pub spec fn is_by_date(draws: [Draw]) -> Bool {
  every later in 0..draws.size {
    every sooner in 0..later { draws[sooner].day <= draws[later].day }
  }
}

// From `before` to `after`, `amount` was eaten on `day`. All of it was good on that day, and what
// lasts to any later date was touched only once everything that expires sooner was gone.
pub spec fn ate_soonest(before: [Lot], after: [Lot], day: Int, amount: Int) -> Bool {
  amount >= 0 and every date: Day {
    if day <= date {
      lasting(after, date) == min(lasting(before, date), lasting(before, day) - amount)
    }
  }
}

pub fn Locker.new(lots: [Lot]) -> Locker {
  claim is_permutation(result.lots, lots) and result.draws.is_empty()
  claim result.received == lots.sum(lot => lot.amount)

  Locker {
    received: lots.sum(lot => lot.amount),
    lots: lots.sorted_by(lot => lot.use_by),
    draws: [],
  }
}

pub fn Locker.used(self) -> Amount { @draws.sum(draw => draw.amount) }

pub fn Locker.good_on(self, day: Day) -> Amount {
  claim result == @lots.sum(lot => if day <= lot.use_by { lot.amount } else { 0 })

  @lots.sum(lot => lot.good_on(day))
}

pub fn Locker.spoiled_on(self, day: Day) -> Amount {
  claim result == @lots.sum(lot => if lot.use_by < day { lot.amount } else { 0 })

  @lots.sum(lot => lot.amount - lot.good_on(day))
}

fn Lot.good_on(self, day: Day) -> Amount {
  if day <= @use_by { @amount } else { 0 }
}

// Takes food for a meal on `day`.
pub fn Locker.draw(edit self, day: Day, amount: Amount) {
  proved require amount <= @good_on(day)
  claim @received == old @received and @draws == old @draws + [Draw { day, amount }]
  claim @lots.size == (old @lots).size
  claim every at, lot in @lots {
    lot.use_by == (old @lots)[at].use_by and lot.amount <= (old @lots)[at].amount
  }

  // Nothing is taken from a lot that is past its date.
  claim every at, lot in @lots {
    if lot.use_by < day { lot.amount == (old @lots)[at].amount }
  }

  // If a lot is drawn on, then nothing that's good and expires sooner is left.
  claim every at, lot in @lots {
    if lot.amount < (old @lots)[at].amount {
      every other in @lots {
        if day <= other.use_by < lot.use_by { other.amount == 0 }
      }
    }
  }

  claim ate_soonest(old @lots, @lots, day, amount)

  var wanted = amount
  for at in 0..@lots.size {
    invariant 0 <= wanted <= (old @lots)[at..].sum(lot => lot.good_on(day))
    invariant @lots.sum(lot => lot.amount) + amount == (old @lots).sum(lot => lot.amount) + wanted
    invariant if wanted > 0 {
      every i in 0..at { @lots[i].good_on(day) == 0 }
    }

    taken = min(wanted, @lots[at].good_on(day))
    spec before = @lots
    @lots[at].amount -= taken
    proof if taken > 0 { first_good_lot_is_soonest(before, @lots, at, day, taken) }
    wanted -= taken
  }

  @draws.push(Draw { day, amount })
}

proof fn first_good_lot_is_soonest(before: [Lot], after: [Lot], at: Int, day: Day, taken: Int) {
  require 0 <= at < before.size and day <= before[at].use_by and 0 <= taken <= before[at].amount
  require after.size == before.size and after == before.with_item_at(at, after[at])
  require after[at].use_by == before[at].use_by and after[at].amount == before[at].amount - taken
  require every lot in before {
    if day <= lot.use_by < before[at].use_by { lot.amount == 0 }
  }

  claim ate_soonest(before, after, day, taken)

  // Up to the lot's own date, all that's good today lasts. The lot doesn't count for later dates.
  prove every date: Day {
    if day <= date <= before[at].use_by { lasting(before, date) == lasting(before, day) }
  }
}
