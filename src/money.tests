test parse_price {
  "48"         => 4800
  "48.5"       => 4850
  "48.50"      => 4850
  "048.05"     => 4805
  "0.01"       => 1
  "1000000"    => 100_000_000
  "1000000.00" => 100_000_000
}

test "anything but a plain number in the range is no price" {
  expect parse_price(each("0", "0.00", "1000000.01", "99999999999999999999999")) is none
  expect parse_price(each("", ".", ".5", "48.", "48.500", "10.505", "1.2.3", "1..")) is none
  expect parse_price(each("-1", "+1", "1.-5", "1e3", "1,000", "1 000", "1_000", "$4", "é.é"))
    is none
}

test text {
  5           => "0.05"
  4850        => "48.50"
  123_456_700 => "1234567.00"
}

test "a price reads back as it's printed" (price: Price) {
  expect parse_price(text(price)) == if price == 0 { none } else { price }
}
