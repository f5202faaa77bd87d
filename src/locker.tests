fn mixed_locker() -> Locker {
  Locker([
    Lot { use_by: no_date, amount: 100 },
    Lot { use_by: 5, amount: 10 },
    Lot { use_by: 2, amount: 7 },
    Lot { use_by: 5, amount: 20 },
  ])
}

test "food is good on its date, and not the day after" {
  locker = mixed_locker()
  expect (locker.good_on(2), locker.spoiled_on(2)) == (137, 0)
  expect (locker.good_on(3), locker.spoiled_on(3)) == (130, 7)
  expect (locker.good_on(6), locker.spoiled_on(6)) == (100, 37)
}

test "a draw takes the soonest to expire first, and goes on to the next lot" {
  var locker = mixed_locker()
  locker.draw(1, 20)
  expect locker.lots.map(lot => lot.amount) == [0, 0, 17, 100]
  expect locker.used() == 20
}

test "a draw passes over what has expired" {
  var locker = mixed_locker()
  locker.draw(3, 12)
  locker.draw(6, 1)
  expect locker.lots.map(lot => lot.amount) == [7, 0, 18, 99]
  expect (locker.used(), locker.spoiled_on(6), locker.good_on(6)) == (13, 25, 99)
}

test "an empty locker has nothing" { expect Locker([]).good_on(0) == 0 }
