import ./fixtures { item, offer, ten_days }

test "the order is rounded up to whole packs, and an exact fit isn't" {
  expect choose_packs(ten_days([item([], (99, 25))])) == [[4]]
  expect choose_packs(ten_days([item([], (99, 33))])) == [[4]]
  expect choose_packs(ten_days([item([], (99, 1000))])) == [[1]]
}

test "stock counts only as far as it can be eaten by its date" {
  expect choose_packs(ten_days([item([(99, 40)], (99, 1))])) == [[60]]
  expect choose_packs(ten_days([item([(2, 40)], (99, 1))])) == [[80]]
  expect choose_packs(ten_days([item([(0, 40)], (99, 1))])) == [[100]]
}

test "fresh food is bought for its shelf life, and the first substitute for the rest" {
  items = [item([], (4, 1)), item([], (99, 1)), item([], (99, 1))]
  expect choose_packs(ten_days(items)) == [[40], [36], [0]]
}

test "a short-lived purchase is made to save long-lived stock for later" {
  expect choose_packs(ten_days([item([(99, 70)], (3, 1))])) == [[30]]
  expect choose_packs(ten_days([item([(99, 90)], (3, 1))])) == [[10]]
  expect choose_packs(ten_days([item([(99, 100)], (3, 1))])) == [[0]]
}

test "what isn't sold isn't ordered" {
  expect choose_packs(ten_days([item([(99, 50)]), item([], (99, 1))])) == [[], [30]]
}

test "a dear pack that keeps is ordered before a cheap substitute" {
  milk = Item { ..item([]), offers: [offer(4, 10, 100), offer(9, 10, 9000)] }
  expect choose_packs(ten_days([milk, item([], (99, 1))])) == [[4, 5], [6]]
}

test "stock that keeps is saved for the days after a cheap pack's date" {
  milk = Item { ..item([(99, 50)]), offers: [offer(99, 10, 200), offer(4, 10, 100)] }
  expect choose_packs(ten_days([milk])) == [[1, 4]]
}
