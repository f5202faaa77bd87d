fn millionths(written: Str) -> Int? { Rate.read(written)?.millionths }

test millionths {
  "0.7414"        => 741_400
  "12150.5"       => 12_150_500_000
  "01"            => 1_000_000
  "0.000001"      => 1
  "100000"        => 100_000_000_000
  "100000.000000" => 100_000_000_000
}

test "anything but a plain number in the range is no rate" {
  expect Rate.read(each("0", "0.000000", "100000.000001", "99999999999999999999999")) is none
  expect Rate.read(each("", ".", ".75", "1.", "0.0000001", "0.7500000", "1.2.3", " 1")) is none
  expect Rate.read(each("-1", "+1", "1.-5", "1e3", "1,000", "0,75", "1_000", "$4", "é.é")) is none
}

test "a rate reads back as it's printed" (rate: Rate) { expect Rate.read("{rate}") == rate }

fn converted(cents: Cents, rate: Str) -> Text {
  text((Rate.read(rate) else panic("that's a rate")).convert(cents))
}

test converted {
  1050, "0.75"    => "7.88"
  1030, "0.75"    => "7.73"
  3600, "0.7414"  => "26.69"
  1720, "12150.5" => "208988.60"
  1, "0.5"        => "0.01"
  1, "0.499999"   => "0.00"
  1, "0.000001"   => "0.00"
  100, "1.005"    => "1.01"
}

test "the largest cost converts at the highest rate" {
  expect converted(i128.max_value(), "100000") == "170141183460469231731687303715884105727000.00"
}

test "at a rate of 1, a cost is printed as it was" (cents: Cents) {
  expect converted(cents, "1") == money.text(cents)
}
