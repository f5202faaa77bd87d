import ./fixtures { item, offer, ten_days }

fn Plan.missing(self) -> List<Int> { @days.map(meals => meals.sum(meal => meal.missing)) }

test "fresh food is eaten until its date, and its substitute through the reserve" {
  plan = walk(ten_days([item([(2, 15)], (4, 20)), item([], (99, 25))]), [[2], [2]])
  expect plan.accounts == [
    Account { stock: 15, bought: 40, used: 40, spoiled: 15, left: 0 },
    Account { stock: 0, bought: 50, used: 36, spoiled: 0, left: 14 },
  ]
  expect plan.left_on_arrival == [0, 26]
  expect plan.missing() == List.filled(10, 0)
}

test "a purchase that expires before the stock does is eaten first" {
  plan = walk(ten_days([item([(99, 70)], (3, 30))]), [[1]])
  expect plan.accounts == [Account { stock: 70, bought: 30, used: 100, spoiled: 0, left: 0 }]
}

test "stock that expired before departure is spoilage, and what's good on the last day is left" {
  plan = walk(ten_days([item([(0, 500), (10, 120)])]), [[]])
  expect plan.accounts == [Account { stock: 620, bought: 0, used: 100, spoiled: 500, left: 20 }]
}

test "servings are missing once the food runs out" {
  expect walk(ten_days([item([(99, 78)])]), [[]]).missing() == [0, 0, 0, 0, 0, 0, 0, 1, 2, 2]
}

test "each offer that's bought is a lot with its own date" {
  milk = Item { ..item([(5, 20)]), offers: [offer(99, 25), offer(2, 30)] }
  plan = walk(ten_days([milk]), [[3, 1]])
  expect plan.accounts == [Account { stock: 20, bought: 105, used: 100, spoiled: 10, left: 15 }]
}
