// Converts costs into the shipowner's currency.
import big
import ./money { Cents }

const million = 1_000_000

type Millionths = Int where 1 <= it <= 100_000 * million

// What one unit of the catalog's currency is worth in the owner's.
pub data Rate { millionths: Millionths }

pub Rate is Shown {
  fn text(self) -> Text {
    "{@millionths / million}.{(@millionths % million).zero_pad(6)}"
  }
}

pub Rate is FromText {
  misfit = "must be a plain number from 0.000001 to 100000, with at most six decimals"

  fn read(text: Str) -> Rate? {
    Rate { millionths: try Millionths.of(try money.parse_plain(text, places: 6)) }
  }
}

pub type Code = Text
  where it.size == 3 and it.bytes.all(byte => byte.is_letter()),
    "must be three letters from A to Z, such as USD"

pub data Currency { code: Code, rate: Rate }

// Cents of the owner's currency. The largest costs at the highest rate don't fit in an i128.
pub type Converted = big.Integer

pub spec fn nearest_cent(cents: Int, rate: Rate) -> Int {
  (cents * rate.millionths + 500_000).floor_div(1_000_000)
}

// Returns the cost times the rate, to the nearest cent. Half a cent goes up.
pub fn Rate.convert(self, cents: Cents) -> Converted {
  claim result.value() == nearest_cent(cents, self)

  exact = big.Integer.from_i128(cents).mul_int(@millionths)
  exact.div_rounded(big.Integer.from_int(million), :half_up) else panic("a million isn't 0")
}

pub fn text(cents: Converted) -> Text { money.with_point(cents.decimal()) }
