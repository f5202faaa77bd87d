import ./amounts { one }
import ./fixtures { item, ten_days }

// Two people each eat a kilo of kale a day, or half a kilo of peas.
fn kale_and_peas(kale: Item, peas: Item) -> Voyage {
  var found = ten_days([Item { ..kale, name: "kale" }, Item { ..peas, name: "Peas" }])
  edit ingredient = found.menus[0].ingredients[0]
  ingredient.wanted.amount = one
  ingredient.substitutes[0].amount = one / 2
  found
}

fn report_on(voyage: Voyage, packs: [Mix]) -> Text {
  write(voyage, packs, plan.walk(voyage, packs))
}

test "each short day is named, with what is missing" {
  found = kale_and_peas(item([], (4, 5 * one)), item([(99, one * 7 / 2)]))
  expect report_on(found, [[2], []]) == """
    Departs 1970-01-02, due 1970-01-09, with 2 reserve days.
    Meals for a crew of 2, over 10 days.
    3 days cannot be supplied.

    CANNOT BE SUPPLIED
    Date                  Menu   Item  Servings  Short by  Unit  Why it isn't ordered
    1970-01-09            daily  kale    1 of 2     1.000  kg    past its shelf life
    1970-01-10 (reserve)  daily  kale    2 of 2     2.000  kg    past its shelf life
    1970-01-11 (reserve)  daily  kale    2 of 2     2.000  kg    past its shelf life

    ORDER
    Supplier  Item  Packs  Pack
    supplier  kale      2  pack

    SUBSTITUTIONS
    Item  Replaced by  First       Last        Servings
    kale  Peas         1970-01-06  1970-01-09         7

    LEFTOVERS after 1970-01-11 (stock + bought = used + spoiled + left)
    Item  Unit  Stock  Bought   Used  Spoiled   Left  Left if on time
    kale  kg    0.000  10.000  8.000    2.000  0.000            0.000
    Peas  kg    3.500   0.000  3.500    0.000  0.000            0.000

    """
}

test "a ship that has enough orders nothing" {
  expect report_on(kale_and_peas(item([(99, 21 * one)]), item([], (99, one))), [[], [0]]) == """
    Departs 1970-01-02, due 1970-01-09, with 2 reserve days.
    Meals for a crew of 2, over 10 days.
    Every day's menus are supplied.

    ORDER
    Nothing to order.

    LEFTOVERS after 1970-01-11 (stock + bought = used + spoiled + left)
    Item  Unit   Stock  Bought    Used  Spoiled   Left  Left if on time
    kale  kg    21.000   0.000  20.000    0.000  1.000            5.000

    """
}

test "a day that the menus leave empty is named" {
  var found = kale_and_peas(item([]), item([]))
  found.menus[0].cycle_days = 2
  text = report_on(found, [[], []])
  expect text.count("No menu lists anything") == 5 and text.contains("anything for 1970-01-03.\n")
  expect text.count("not in the catalog") == 5
}

test "a single pack is on the order" {
  found = kale_and_peas(item([], (4, 8 * one)), item([], (99, 6 * one)))
  expect report_on(found, [[1], [1]]).contains("""
    ORDER
    Supplier  Item  Packs  Pack
    supplier  kale      1  pack
    supplier  Peas      1  pack

    """)
}

test "everything that is short on a day is listed, and the day counts once" {
  var found = kale_and_peas(item([(9, 18 * one)]), item([(9, 9 * one)]))
  peas = voyage.Ingredient { cycle_day: 1, wanted: voyage.Portion { item: 1, amount: one / 2 } }
  found.menus[0].ingredients.push(peas)
  expect report_on(found, [[], []]).contains("""
    1 day cannot be supplied.

    CANNOT BE SUPPLIED
    Date                  Menu   Item  Servings  Short by  Unit  Why it isn't ordered
    1970-01-11 (reserve)  daily  kale    2 of 2     2.000  kg    not in the catalog
    1970-01-11 (reserve)  daily  Peas    2 of 2     1.000  kg    not in the catalog

    ORDER
    """)
}

test "stock that is never touched is among the leftovers" {
  found = kale_and_peas(item([(99, 20 * one)]), item([(99, 3 * one)]))
  expect report_on(found, [[], []]).ends_with("""
    kale  kg    20.000   0.000  20.000    0.000  0.000            4.000
    Peas  kg     3.000   0.000   0.000    0.000  3.000            3.000

    """)
}

test "a shortage of less than a gram doesn't print as nothing" {
  var found = kale_and_peas(item([]), item([]))
  found.menus[0].ingredients[0].wanted.amount = 1
  expect report_on(found, [[], []]).count("2 of 2     0.001  kg") == 10
}

test "a character that's unsafe to print is replaced in TO CHECK, as in the leftovers" {
  var found = kale_and_peas(item([(99, 20 * one)]), item([(99, one)]))
  found.menus[0].ingredients[0].substitutes = []
  found.items[1].name = "Peas\u{10fe80}"
  text = report_on(found, [[], []])
  expect text.contains("\nPeas\u{fffd} is in stock.csv") and text.contains("\nPeas\u{fffd}  kg")
}
