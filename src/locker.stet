// One item's lots aboard, and the only code that takes food from them.
import ./amounts { Amount }

// A date, as a count of days since 1970.
pub type Day = Int

// The date of food that doesn't expire.
pub const no_date: Day = Int.max_value()

// Food with one date. It's good on that day, and not after.
pub data Lot { use_by: Day, amount: Amount }

pub data Draw { day: Day, amount: Amount }

// A lot keeps its place when it's empty or past its date, so what's in it then is the spoilage.
pub type Locker {
  pub readonly received: Amount,
  pub readonly lots: List<Lot>,
  pub readonly draws: List<Draw>,
}
  // Nothing appears or goes missing.
  claim @received == @draws.sum(draw => draw.amount) + @lots.sum(lot => lot.amount)
  claim every later in 0..@lots.size {
    every sooner in 0..later { @lots[sooner].use_by <= @lots[later].use_by }
  }

pub fn Locker.new(lots: [Lot]) -> Locker {
  claim is_permutation(result.lots, lots) and result.draws.is_empty()
  claim result.received == lots.sum(lot => lot.amount)

  Locker {
    received: lots.sum(lot => lot.amount),
    lots: lots.sorted_by(lot => lot.use_by),
    draws: [],
  }
}

pub fn Locker.used(self) -> Amount { @draws.sum(draw => draw.amount) }

pub fn Locker.good_on(self, day: Day) -> Amount {
  claim result == @lots.sum(lot => if day <= lot.use_by { lot.amount } else { 0 })

  @lots.sum(lot => lot.good_on(day))
}

pub fn Locker.spoiled_on(self, day: Day) -> Amount {
  claim result == @lots.sum(lot => if lot.use_by < day { lot.amount } else { 0 })

  @lots.sum(lot => lot.amount - lot.good_on(day))
}

fn Lot.good_on(self, day: Day) -> Amount {
  if day <= @use_by { @amount } else { 0 }
}

// Takes food for a meal on `day`.
pub fn Locker.draw(edit self, day: Day, amount: Amount) {
  proved require amount <= @good_on(day)
  claim @received == old @received and @draws == old @draws + [Draw { day, amount }]
  claim @lots.size == (old @lots).size
  claim every at, lot in @lots {
    lot.use_by == (old @lots)[at].use_by and lot.amount <= (old @lots)[at].amount
  }

  // Nothing is taken from a lot that is past its date.
  claim every at, lot in @lots {
    if lot.use_by < day { lot.amount == (old @lots)[at].amount }
  }

  // If a lot is drawn on, then nothing that's good and expires sooner is left.
  claim every at, lot in @lots {
    if lot.amount < (old @lots)[at].amount {
      every other in @lots {
        if day <= other.use_by < lot.use_by { other.amount == 0 }
      }
    }
  }

  var wanted = amount
  for at in 0..@lots.size {
    invariant 0 <= wanted <= (old @lots)[at..].sum(lot => lot.good_on(day))
    invariant @lots.sum(lot => lot.amount) + amount == (old @lots).sum(lot => lot.amount) + wanted
    invariant if wanted > 0 {
      every i in 0..at { @lots[i].good_on(day) == 0 }
    }

    taken = min(wanted, @lots[at].good_on(day))
    @lots[at].amount -= taken
    wanted -= taken
  }

  @draws.push(Draw { day, amount })
}
