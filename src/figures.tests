fn pounds(count: Int) -> Amount { i128(count) * 453_592_370_000_000_000 }

test "figures add up where plain rounding wouldn't" {
  // 0.454 + 0.454 isn't 0.907.
  account = Account { stock: pounds(1), bought: pounds(1), used: 0, spoiled: 0, left: pounds(2) }
  expect of_account(account) == Figures { stock: 454, bought: 453, used: 0, spoiled: 0, left: 907 }
}

test "what's left on arrival prints as the last day's does, if it's the same" (
  used: u16,
  left: u16,
) {
  stock = pounds(Int(used) + left)
  account = Account { stock, bought: 0, used: pounds(used), spoiled: 0, left: pounds(left) }
  expect remaining(account, account.left) == of_account(account).left
}

test rounded_up {
  0        => 0
  1        => 1
  step     => 1
  step + 1 => 2
}

test text {
  0         => "0.000"
  45        => "0.045"
  1_234_500 => "1234.500"
}
