// Small voyages for tests. Amounts are bare numbers, and the ship departs on day 1.
import ./amounts { Amount }
import ./locker { Day, Lot }
import ./money { Price }
import ./voyage { CrewCount, Ingredient, Item, Menu, Offer, Portion, Schedule, Voyage }

pub fn offer(use_by: Day, size: Amount, price: Price = 0) -> Offer {
  Offer { supplier: "supplier", pack: "pack", size, use_by, price }
}

// `stock` has each lot's date and amount, and `sold` has a pack's.
pub fn item(stock: [(Day, Amount)], sold: (Day, Amount)? = none) -> Item {
  Item {
    name: "item",
    measure: :weight,
    stock: stock.map(((use_by, amount)) => Lot { use_by, amount }),
    offers: if sold is some((use_by, size)) { [offer(use_by, size)] } else { [] },
  }
}

// Two people each eat 5 of the first item a day, or else 3 of a later one. They are due on day 8,
// with a reserve through day 10.
pub fn ten_days(items: [Item]) -> Voyage {
  ingredient = Ingredient {
    cycle_day: 1,
    wanted: Portion { item: 0, amount: 5 },
    substitutes: List.filled_by(items.size - 1, at => Portion { item: at + 1, amount: 3 }),
  }

  Voyage {
    schedule: Schedule { departure: 1, arrival: 8, last_day: 10 },
    crew: [CrewCount { since: 1, crew: 2 }],
    menus: [Menu { name: "daily", cycle_days: 1, day_one: 1, ingredients: [ingredient] }],
    items,
  }
}
