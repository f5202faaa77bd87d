// The report points out what looks like a slip in the files.
import server/scenarios { CommandResult, run_command }
import ../files { Rows }
import ./helpers { example_voyage, small_ship, week, with_example, with_rows }

test "a forgotten day is pointed out" with scenarios {
  with_example([("Dinner,6,Rendang,Beef,8 oz\nDinner,6,Rendang,Rice,150 g\n", "")], () => {
    expect run_command(example_voyage) == CommandResult {
      stdout: """
        Departs 2027-02-01, due 2027-02-19, with 4 reserve days.
        Meals for a crew of 21 to 24, over 23 days.
        Every day's menus are supplied.

        TO CHECK
        Dinner lists nothing for day 6 of its cycle.

        ORDER
        Supplier               Item             Packs  Pack
        Jurong Cold Store      Beef                 3  box, 20 lb
        Jurong Cold Store      Chicken              5  box, 40 lb
        Jurong Cold Store      Frozen spinach       2  carton, 4 x 2.5 kg
        Pasir Panjang Produce  Bok choy             2  crate, 5 kg
        Pasir Panjang Produce  Cabbage              3  bag, 10 kg
        Pasir Panjang Produce  Eggs                 5  case, 15 dozen
        Pasir Panjang Produce  Milk                 3  crate, 6 x 2 l
        Pasir Panjang Produce  Tomatoes             3  crate, 5 kg
        Straits Dry Goods      Canned tomatoes      2  case, 24 x 400 g
        Straits Dry Goods      Milk powder          2  tin, 2.5 kg
        Straits Dry Goods      Oats                 2  bag, 10 lb
        Straits Dry Goods      Rice                 3  sack, 25 kg
        Straits Dry Goods      Sardines             4  case, 24 cans

        SUBSTITUTIONS
        Item      Replaced by      First       Last        Servings
        Bok choy  Cabbage          2027-02-07  2027-02-13        93
        Tomatoes  Canned tomatoes  2027-02-10  2027-02-23       240
        Milk      Milk powder      2027-02-11  2027-02-23       150
        Cabbage   Frozen spinach   2027-02-15  2027-02-22        63
        Bok choy  Frozen spinach   2027-02-16  2027-02-22        84

        LEFTOVERS after 2027-02-23 (stock + bought = used + spoiled + left)
        Item             Unit    Stock   Bought     Used  Spoiled     Left  Left if on time
        Beef             kg      9.979   27.216   30.958    0.000    6.237           11.000
        Bok choy         kg      0.000   10.000    8.190    1.810    0.000            0.000
        Cabbage          kg      0.000   30.000   25.380    4.620    0.000            0.000
        Canned tomatoes  kg      0.000   19.200   17.904    0.000    1.296            4.992
        Chicken          kg      0.000   90.718   88.791    0.000    1.927           17.406
        Eggs             each  180.000  900.000  858.000   57.000  165.000          270.000
        Frozen spinach   kg      0.000   20.000   14.112    0.000    5.888           12.062
        Milk             l       6.000   36.000   27.750   14.250    0.000            0.000
        Milk powder      kg      0.000    5.000    4.875    0.000    0.125            1.490
        Oats             kg      8.000    9.072   14.798    0.000    2.274            4.655
        Rice             kg     18.000   75.000   85.500    0.000    7.500           20.100
        Sardines         cans   14.000   96.000   87.000    0.000   23.000           44.000
        Tomatoes         kg      0.000   15.000   14.100    0.900    0.000            0.000

        """,
    }
  })
}

test "each menu's gaps have one line, in the order of menus.csv" with scenarios {
  rows = Rows {
    ..small_ship,
    menus: "Lunch,3,2027-02-01\nBarbecue,7,2027-02-01",
    ingredients: "Barbecue,5,Beef,250 g\nLunch,1,Rice,100 g\nLunch,2,Rice,100 g",
    catalog: "Rice,Grocer,sack,25 kg,none\nBeef,Butcher,box,10 kg,180",
  }

  with_rows(rows, () => {
    result = run_command("ship --depart 2027-02-01 --arrive 2027-02-07 --reserve-days 1")
    expect result == CommandResult {
      stdout: """
        Departs 2027-02-01, due 2027-02-07, with 1 reserve day.
        Meals for a crew of 20, over 8 days.
        No menu lists anything for 2027-02-03.
        No menu lists anything for 2027-02-06.
        Every day's menus are supplied.

        TO CHECK
        Lunch lists nothing for day 3 of its cycle.
        Barbecue lists nothing for days 1 to 4, 6, 7 of its cycle.

        ORDER
        Supplier  Item  Packs  Pack
        Butcher   Beef      1  box, 10 kg
        Grocer    Rice      1  sack, 25 kg

        LEFTOVERS after 2027-02-08 (stock + bought = used + spoiled + left)
        Item  Unit  Stock  Bought    Used  Spoiled    Left  Left if on time
        Beef  kg    0.000  10.000   5.000    0.000   5.000            5.000
        Rice  kg    0.000  25.000  12.000    0.000  13.000           15.000

        """,
    }
  })
}

test "only the days that come up are gaps, however long the cycle is" with scenarios {
  with_rows(Rows { ..small_ship, menus: "Lunch,9223372036854775807,2027-02-04" }, () => {
    expect run_command(week).stdout.contains(
      "\nLunch lists nothing for days 2 to 4, 9223372036854775805 to 9223372036854775807 of its"
    )
  })
}

test "misspelled names are pointed out" with scenarios {
  with_example([("Tomatoes,Pasir", "Tomatos,Pasir"), ("Oats,8 kg", "Oat,8 kg")], () => {
    expect run_command(example_voyage) == CommandResult {
      stdout: """
        Departs 2027-02-01, due 2027-02-19, with 4 reserve days.
        Meals for a crew of 21 to 24, over 23 days.
        Every day's menus are supplied.

        TO CHECK
        Tomatoes is in neither stock.csv nor catalog.csv.
        Oat is in stock.csv, but no menu can use it.

        ORDER
        Supplier               Item             Packs  Pack
        Jurong Cold Store      Beef                 4  box, 20 lb
        Jurong Cold Store      Chicken              5  box, 40 lb
        Jurong Cold Store      Frozen spinach       2  carton, 4 x 2.5 kg
        Pasir Panjang Produce  Bok choy             2  crate, 5 kg
        Pasir Panjang Produce  Cabbage              3  bag, 10 kg
        Pasir Panjang Produce  Eggs                 5  case, 15 dozen
        Pasir Panjang Produce  Milk                 3  crate, 6 x 2 l
        Straits Dry Goods      Canned tomatoes      4  case, 24 x 400 g
        Straits Dry Goods      Milk powder          2  tin, 2.5 kg
        Straits Dry Goods      Oats                 4  bag, 10 lb
        Straits Dry Goods      Rice                 4  sack, 25 kg
        Straits Dry Goods      Sardines             4  case, 24 cans

        SUBSTITUTIONS
        Item      Replaced by      First       Last        Servings
        Tomatoes  Canned tomatoes  2027-02-02  2027-02-23       396
        Bok choy  Cabbage          2027-02-07  2027-02-13        93
        Milk      Milk powder      2027-02-11  2027-02-23       150
        Cabbage   Frozen spinach   2027-02-15  2027-02-22        63
        Bok choy  Frozen spinach   2027-02-16  2027-02-22        84

        LEFTOVERS after 2027-02-23 (stock + bought = used + spoiled + left)
        Item             Unit    Stock   Bought     Used  Spoiled     Left  Left if on time
        Beef             kg      9.979   36.287   45.926    0.000    0.340            9.865
        Bok choy         kg      0.000   10.000    8.190    1.810    0.000            0.000
        Cabbage          kg      0.000   30.000   25.380    4.620    0.000            0.000
        Canned tomatoes  kg      0.000   38.400   29.184    0.000    9.216           12.912
        Chicken          kg      0.000   90.718   88.791    0.000    1.927           17.406
        Eggs             each  180.000  900.000  858.000   57.000  165.000          270.000
        Frozen spinach   kg      0.000   20.000   14.112    0.000    5.888           12.062
        Milk             l       6.000   36.000   27.750   14.250    0.000            0.000
        Milk powder      kg      0.000    5.000    4.875    0.000    0.125            1.490
        Oat              kg      8.000    0.000    0.000    0.000    8.000            8.000
        Oats             kg      0.000   18.144   14.798    0.000    3.346            5.727
        Rice             kg     18.000  100.000   95.400    0.000   22.600           38.350
        Sardines         cans   14.000   96.000   87.000    0.000   23.000           44.000

        """,
    }
  })
}

test "an ingredient's name counts even if its day doesn't come up" with scenarios {
  rows = Rows {
    ..small_ship,
    menus: "Lunch,1,2027-02-01\nDinner,28,2027-01-06",
    ingredients: """
      Lunch,1,Rice,100 g
      Dinner,27,Rice,100 g
      Dinner,1,Rice,100 g
      Dinner,10,Duck,200 g
      """,
    stock: "Lamb,5 kg,none",
    substitutes: "Duck,1 kg,Lamb,1 kg",
  }

  with_rows(rows, () => {
    result = run_command("ship --depart 2027-02-01 --arrive 2027-02-03 --reserve-days 1")
    expect result == CommandResult {
      stdout: """
        Departs 2027-02-01, due 2027-02-03, with 1 reserve day.
        Meals for a crew of 20, over 4 days.
        Every day's menus are supplied.

        TO CHECK
        Dinner lists nothing for days 2, 28 of its cycle.
        Duck is in neither stock.csv nor catalog.csv.

        ORDER
        Supplier  Item  Packs  Pack
        Grocer    Rice      1  sack, 25 kg

        LEFTOVERS after 2027-02-04 (stock + bought = used + spoiled + left)
        Item  Unit  Stock  Bought    Used  Spoiled    Left  Left if on time
        Lamb  kg    5.000   0.000   0.000    0.000   5.000            5.000
        Rice  kg    0.000  25.000  12.000    0.000  13.000           15.000

        """,
    }
  })
}

// The salt's row counts though it's empty, the peas only replace a substitute, and the flour is
// only in the catalog.
test "each odd name has one line, spelled and sorted as in the leftovers" with scenarios {
  rows = Rows {
    ..small_ship,
    ingredients: "Lunch,1,Kale,100 g\nLunch,1,Rice,100 g\nLunch,1,Salt,2 g",
    stock: "Peas,5 kg,none\ncoffee,1 kg,2027-01-15\nCOFFEE,2 kg,none\nSalt,0 kg,none",
    catalog: """
      Rice,Grocer,sack,25 kg,none
      Kale,Grocer,crate,5 kg,2
      Spinach,Grocer,bag,1 kg,2
      Flour,Grocer,sack,25 kg,none
      """,
    substitutes: """
      Kale,1 kg,Spinach,1 kg
      Kale,1 kg,cabage,1 kg
      Spinach,1 kg,Peas,1 kg
      Kail,1 kg,Cabage,1 kg
      """,
  }

  with_rows(rows, () => {
    result = run_command("ship --depart 2027-02-01 --arrive 2027-02-02 --reserve-days 0")
    expect result == CommandResult {
      exit_code: 1,
      stdout: """
        Departs 2027-02-01, due 2027-02-02, with 0 reserve days.
        Meals for a crew of 20, over 2 days.
        2 days cannot be supplied.

        TO CHECK
        cabage is in neither stock.csv nor catalog.csv.
        Kail is in neither stock.csv nor catalog.csv.
        coffee is in stock.csv, but no menu can use it.
        Peas is in stock.csv, but no menu can use it.

        CANNOT BE SUPPLIED
        Date        Menu   Item  Servings  Short by  Unit  Why it isn't ordered
        2027-02-01  Lunch  Salt  20 of 20     0.040  kg    not in the catalog
        2027-02-02  Lunch  Salt  20 of 20     0.040  kg    not in the catalog

        ORDER
        Supplier  Item  Packs  Pack
        Grocer    Kale      1  crate, 5 kg
        Grocer    Rice      1  sack, 25 kg

        LEFTOVERS after 2027-02-02 (stock + bought = used + spoiled + left)
        Item    Unit  Stock  Bought   Used  Spoiled    Left  Left if on time
        coffee  kg    3.000   0.000  0.000    1.000   2.000            2.000
        Kale    kg    0.000   5.000  4.000    0.000   1.000            1.000
        Peas    kg    5.000   0.000  0.000    0.000   5.000            5.000
        Rice    kg    0.000  25.000  4.000    0.000  21.000           21.000

        """,
    }
  })
}
