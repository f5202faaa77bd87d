import ./fixtures { item, ten_days }

test "the order is rounded up to whole packs, and an exact fit isn't" {
  expect choose_packs(ten_days([item([], (99, 25))])) == [4]
  expect choose_packs(ten_days([item([], (99, 33))])) == [4]
  expect choose_packs(ten_days([item([], (99, 1000))])) == [1]
}

test "stock counts only as far as it can be eaten by its date" {
  expect choose_packs(ten_days([item([(99, 40)], (99, 1))])) == [60]
  expect choose_packs(ten_days([item([(2, 40)], (99, 1))])) == [80]
  expect choose_packs(ten_days([item([(0, 40)], (99, 1))])) == [100]
}

test "fresh food is bought for its shelf life, and the first substitute for the rest" {
  items = [item([], (4, 1)), item([], (99, 1)), item([], (99, 1))]
  expect choose_packs(ten_days(items)) == [40, 36, 0]
}

test "a short-lived purchase is made to save long-lived stock for later" {
  expect choose_packs(ten_days([item([(99, 70)], (3, 1))])) == [30]
  expect choose_packs(ten_days([item([(99, 90)], (3, 1))])) == [10]
  expect choose_packs(ten_days([item([(99, 100)], (3, 1))])) == [0]
}

test "what isn't sold isn't ordered" {
  expect choose_packs(ten_days([item([(99, 50)]), item([], (99, 1))])) == [0, 30]
}
