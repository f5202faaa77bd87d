// Prices and costs, in whole cents.

// What one pack costs. It's 0 if the catalog's prices aren't read.
pub type Price = Int where 0 <= it <= 100_000_000

// The most packs at the highest price don't fit in a Decimal.
pub type Cents = i128 where it >= 0

// Reads a plain number from 0.01 to 1000000, with at most two decimals.
pub fn parse_price(cell: Str) -> Price? {
  claim result != 0

  (whole, after_point) = cell.cut('.')
  decimals = after_point else "00"
  if whole.is_empty() or decimals.is_empty() or decimals.size > 2 { return none }
  cents = try "{whole}{decimals.pad_end(2, '0')}".parse_digits(10)
  if cents == 0 { none } else { Price.of(cents) }
}

pub fn text(cents: Cents) -> Text { "{cents / 100}.{Int(cents % 100).zero_pad(2)}" }
