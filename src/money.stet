// Prices and costs, in whole cents.

// What one pack costs. It's 0 if the catalog's prices aren't read.
pub type Price = Int where 0 <= it <= 100_000_000

// The most packs at the highest price don't fit in a Decimal.
pub type Cents = i128 where it >= 0

// Reads a plain number from 0.01 to 1000000, with at most two decimals.
pub fn parse_price(cell: Str) -> Price? {
  claim result != 0

  cents = try parse_plain(cell, places: 2)
  if cents == 0 { none } else { Price.of(cents) }
}

// Reads a number with no sign and at most so many decimals, in units of the last of them.
pub fn parse_plain(written: Str, places: Size) -> Int? {
  (whole, after_point) = written.cut('.')
  decimals = after_point else "0"
  if whole.is_empty() or decimals.is_empty() or decimals.size > places { return none }
  "{whole}{decimals.pad_end(places, '0')}".parse_digits(10)
}

pub fn text(cents: Cents) -> Text { with_point("{cents}") }

// Spells a sum of any size from the digits of its cents, so that "5" is "0.05".
pub fn with_point(cents: Str) -> Text {
  digits = cents.pad_start(3, '0')
  "{digits[..digits.size - 2]}.{digits[digits.size - 2..]}"
}
