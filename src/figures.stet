// Rounds amounts for printing, in such a way that an item's figures still add up.
import ./amounts { Amount }
import ./plan { Account }

// The last printed digit is a gram, a millilitre or a thousandth of a piece or a can.
const step: i128 = amounts.one / 1000

pub type Thousandths = i128 where it >= 0

pub data Figures {
  stock: Thousandths,
  bought: Thousandths,
  used: Thousandths,
  spoiled: Thousandths,
  left: Thousandths,
}

spec fn is_close(figure: Int, amount: Int) -> Bool { -step < figure * step - amount < step }

// Rounding each amount by itself could leave the two sides a gram apart. So this rounds the running
// totals of each side, and takes their differences.
pub fn of_account(account: Account) -> Figures {
  require account.stock + account.bought == account.used + account.spoiled + account.left
  claim result.stock + result.bought == result.used + result.spoiled + result.left
  claim is_close(result.stock, account.stock) and is_close(result.bought, account.bought)
  claim is_close(result.used, account.used) and is_close(result.spoiled, account.spoiled)
  claim is_close(result.left, account.left)

  stock = nearest(account.stock)
  used = nearest(account.used)
  gone = nearest(account.used + account.spoiled)
  total = nearest(account.stock + account.bought)
  Figures { stock, bought: total - stock, used, spoiled: gone - used, left: total - gone }
}

// Rounds what's left on an earlier day as `of_account` does, so that equal amounts print the same.
pub fn remaining(account: Account, left: Amount) -> Thousandths {
  claim is_close(result, left)

  total = account.stock + account.bought
  nearest(total) - nearest(total - left)
}

// For a shortage, which mustn't print as 0.
pub fn rounded_up(amount: Amount) -> Thousandths {
  claim amount <= result * step < amount + step

  (amount + step - 1) / step
}

fn nearest(amount: Amount) -> Thousandths { (amount + step / 2) / step }

pub fn text(figure: Thousandths) -> Text { "{figure / 1000}.{Int(figure % 1000).zero_pad(3)}" }
