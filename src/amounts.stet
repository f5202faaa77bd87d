// Amounts of food, as people write them: "50 lb", "30 dozen" or "24 x 400 g".

// A count of 10^-18 of a kilo, a litre, a piece or a can. That is fine enough to hold a millionth
// of an ounce exactly, so sixteen ounces make a pound, and no pack is ordered for a rounding error.
pub type Amount = i128 where it >= 0

// One kilo, litre, piece or can.
pub const one: i128 = 1_000_000_000_000_000_000

// The most that one cell of a file may give. It keeps a whole voyage's sums inside an i128.
pub const max_amount: i128 = 1_000_000 * one

// Amounts can be added only if they have the same measure.
pub table Measure | unit: Str | description: Str {
  weight          | "kg"      | "by weight"
  volume          | "l"       | "by volume"
  pieces          | "each"    | "by the piece"
  cans            | "cans"    | "by the can"
}

pub data Quantity { amount: Amount, measure: Measure }

// `millionth` is the Amount in a millionth of the unit.
table Unit | measure: Measure | millionth: Int     | spellings: Str {
  gram     | :weight          | 1_000_000_000      | "g gram grams"
  kilo     | :weight          | 1_000_000_000_000  | "kg kgs kilo kilos"
  ounce    | :weight          | 28_349_523_125     | "oz ounce ounces"
  pound    | :weight          | 453_592_370_000    | "lb lbs pound pounds"
  ml       | :volume          | 1_000_000_000      | "ml"
  litre    | :volume          | 1_000_000_000_000  | "l litre litres liter liters"
  piece    | :pieces          | 1_000_000_000_000  | "each ea pc pcs piece pieces"
  dozen    | :pieces          | 12_000_000_000_000 | "dozen dozens doz"
  can      | :cans            | 1_000_000_000_000  | "can cans tin tins"
}

pub table Problem | message: Str {
  bad_number      | "expected an amount such as 2.5 kg or 24 x 400 g, with at most six decimals"
  unknown_unit    | "the unit has to be g, kg, oz, lb, ml, l, each, dozen or can"
  too_large       | "an amount can be at most a million kilos, litres, pieces or cans"
}

type Number = Decimal(6)

// Reads a number and a unit, after any whole multipliers, as in "3 x 24 x 400 g".
pub fn parse(text: Str) -> Quantity {
  claim if succeeds { result.amount <= max_amount }

  lower = text.lower_ascii().replace("×", "x")
  var rest = lower[..], times: i128 = 1
  while rest.cut('x') is (before, some(after)) and before.trim().parse_digits(10) is some(factor) {
    times = times.checked_mul(factor) else fail Problem.too_large
    rest = after
  }

  single = parse_single(rest)
  Quantity { ..single, amount: within_limit(single.amount.checked_mul(times)) }
}

fn parse_single(text: Str) -> Quantity {
  unit_start = text.bytes.find_where(byte => byte.is_letter()) else text.size
  number = Number.read(text[..unit_start].trim()) else fail Problem.bad_number
  if number < 0 { fail Problem.bad_number }

  word = text[unit_start..].trim()
  unit =
    Unit.all.first_where(unit => unit.spellings.words().has(word)) else fail Problem.unknown_unit

  Quantity { amount: within_limit(i128(number.units) * unit.millionth), measure: unit.measure }
}

// Takes none for a product that overflowed.
fn within_limit(amount: i128?) -> Amount {
  if amount is some(fitting) and fitting <= max_amount { return fitting }
  fail Problem.too_large
}
