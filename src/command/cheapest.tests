// With --cheapest, each item gets its cheapest mix of packs, and the report has the costs.
import server/scenarios { CommandResult, run_command, write_file }
import ../desk { Desk }
import ../files { Rows, headings }
import ./helpers {
  example_voyage, expect_as_modeled, priced_ship, small_ship, ten_days, with_example, with_rows,
}

test "the cheapest mix of packs, with its cost" with scenarios {
  quotes = """
    item,supplier,pack,contents,shelf_days,price
    Beef,Jurong Cold Store,box,20 lb,180,118.00
    Beef,Tuas Meats,carton,15 kg,180,172.50
    Beef,Tuas Meats,bag,2 kg,180,29.80
    Chicken,Jurong Cold Store,box,40 lb,180,82.00
    Chicken,Tuas Meats,carton,6 x 2 kg,180,57.60
    Frozen spinach,Jurong Cold Store,carton,4 x 2.5 kg,365,38.00
    Frozen spinach,Jurong Cold Store,bag,2.5 kg,365,10.90
    Bok choy,Pasir Panjang Produce,crate,5 kg,5,16.00
    Cabbage,Pasir Panjang Produce,bag,10 kg,14,14.50
    Tomatoes,Pasir Panjang Produce,crate,5 kg,9,13.00
    Eggs,Pasir Panjang Produce,case,15 dozen,28,46.80
    Eggs,Pasir Panjang Produce,tray,30 each,28,8.60
    Milk,Pasir Panjang Produce,crate,6 x 2 l,10,27.00
    Milk,Straits Dry Goods,UHT case,12 x 1 l,180,31.20
    Canned tomatoes,Straits Dry Goods,case,24 x 400 g,720,33.60
    Milk powder,Straits Dry Goods,tin,2.5 kg,540,36.00
    Oats,Straits Dry Goods,bag,10 lb,365,19.50
    Rice,Straits Dry Goods,sack,25 kg,720,42.00
    Rice,Straits Dry Goods,bag,5 kg,720,10.50
    Sardines,Straits Dry Goods,case,24 cans,1080,39.60
    """

  with_example([], () => {
    write_file("ship/catalog.csv", quotes)
    expect run_command("{example_voyage} --cheapest") == CommandResult {
      stdout: """
        Departs 2027-02-01, due 2027-02-19, with 4 reserve days.
        Meals for a crew of 21 to 24, over 23 days.
        Every day's menus are supplied.

        ORDER
        Supplier               Item             Packs  Pack                 Price    Cost
        Jurong Cold Store      Chicken              5  box, 40 lb           82.00  410.00
        Jurong Cold Store      Frozen spinach       1  carton, 4 x 2.5 kg   38.00   38.00
        Jurong Cold Store      Frozen spinach       2  bag, 2.5 kg          10.90   21.80
        Pasir Panjang Produce  Bok choy             2  crate, 5 kg          16.00   32.00
        Pasir Panjang Produce  Cabbage              3  bag, 10 kg           14.50   43.50
        Pasir Panjang Produce  Eggs                 4  case, 15 dozen       46.80  187.20
        Pasir Panjang Produce  Eggs                 1  tray, 30 each         8.60    8.60
        Pasir Panjang Produce  Milk                 2  crate, 6 x 2 l       27.00   54.00
        Pasir Panjang Produce  Tomatoes             3  crate, 5 kg          13.00   39.00
        Straits Dry Goods      Canned tomatoes      2  case, 24 x 400 g     33.60   67.20
        Straits Dry Goods      Milk                 4  UHT case, 12 x 1 l   31.20  124.80
        Straits Dry Goods      Oats                 2  bag, 10 lb           19.50   39.00
        Straits Dry Goods      Rice                 3  sack, 25 kg          42.00  126.00
        Straits Dry Goods      Rice                 1  bag, 5 kg            10.50   10.50
        Straits Dry Goods      Sardines             4  case, 24 cans        39.60  158.40
        Tuas Meats             Beef                 2  carton, 15 kg       172.50  345.00
        Tuas Meats             Beef                 3  bag, 2 kg            29.80   89.40

        COST
        Supplier                  Cost
        Jurong Cold Store       469.80
        Pasir Panjang Produce   364.30
        Straits Dry Goods       525.90
        Tuas Meats              434.40
        Total                  1794.40

        SUBSTITUTIONS
        Item      Replaced by      First       Last        Servings
        Bok choy  Cabbage          2027-02-07  2027-02-13        93
        Tomatoes  Canned tomatoes  2027-02-10  2027-02-23       240
        Cabbage   Frozen spinach   2027-02-15  2027-02-22        63
        Bok choy  Frozen spinach   2027-02-16  2027-02-22        84

        LEFTOVERS after 2027-02-23 (stock + bought = used + spoiled + left)
        Item             Unit    Stock   Bought     Used  Spoiled    Left  Left if on time
        Beef             kg      9.979   36.000   45.926    0.000   0.053            9.578
        Bok choy         kg      0.000   10.000    8.190    1.810   0.000            0.000
        Cabbage          kg      0.000   30.000   25.380    4.620   0.000            0.000
        Canned tomatoes  kg      0.000   19.200   17.904    0.000   1.296            4.992
        Chicken          kg      0.000   90.718   88.791    0.000   1.927           17.406
        Eggs             each  180.000  750.000  858.000   57.000  15.000          120.000
        Frozen spinach   kg      0.000   15.000   14.112    0.000   0.888            7.062
        Milk             l       6.000   72.000   65.250    6.000   6.750           17.250
        Oats             kg      8.000    9.072   14.798    0.000   2.274            4.655
        Rice             kg     18.000   80.000   95.400    0.000   2.600           18.350
        Sardines         cans   14.000   96.000   87.000    0.000  23.000           44.000
        Tomatoes         kg      0.000   15.000   14.100    0.900   0.000            0.000

        """,
    }
  })
}

test "a row far down the catalog has its own price, even from the first column" with scenarios {
  rows = Rows {
    ..small_ship,
    ingredients: "Lunch,1,Rice,290 g\nLunch,1,Beef,170 g",
    catalog_headings: "price,{headings(:catalog)}",
    catalog: """
      12,Rice,Grocer,bag,5 kg,none
      2.00,Salt,Grocer,bag,1 kg,365
      3.35,Sugar,Grocer,bag,1 kg,365
      4.70,Flour,Grocer,bag,1 kg,365
      5.05,Oats,Grocer,bag,1 kg,365
      6.40,Barley,Grocer,bag,1 kg,365
      7.75,Lentils,Grocer,bag,1 kg,365
      8.10,Noodles,Grocer,bag,1 kg,365
      ,,,,,
      9.45,Pasta,Grocer,bag,1 kg,365
      10.80,Tea,Grocer,bag,1 kg,365
      11.15,Coffee,Grocer,bag,1 kg,365
      12.50,Cocoa,Grocer,bag,1 kg,365
      13.85,Pepper,Grocer,bag,1 kg,365
      14.20,Jam,Grocer,bag,1 kg,365
      15.55,Honey,Grocer,bag,1 kg,365
      16.90,Raisins,Grocer,bag,1 kg,365
      17.25,Prunes,Grocer,bag,1 kg,365
      ,,,,,
      18.60,Almonds,Grocer,bag,1 kg,365
      19.95,Peanuts,Grocer,bag,1 kg,365
      20.30,Semolina,Grocer,bag,1 kg,365
      21.65,Cornflour,Grocer,bag,1 kg,365
      22.00,Yeast,Grocer,bag,1 kg,365
      23.35,Mustard,Grocer,bag,1 kg,365

      40,Rice,Mill,sack,25 kg,none
      10.50,Rice,Mill,bag,5 kg,none
      172.50,Beef,Cold,carton,15 kg,180
      29.80,Beef,Cold,bag,2 kg,180
      """,
  }

  with_rows(rows, () => {
    expect run_command("{ten_days} --cheapest") == CommandResult {
      stdout: """
        Departs 2027-02-01, due 2027-02-08, with 2 reserve days.
        Meals for a crew of 20, over 10 days.
        Every day's menus are supplied.

        ORDER
        Supplier  Item  Packs  Pack            Price    Cost
        Cold      Beef      2  carton, 15 kg  172.50  345.00
        Cold      Beef      2  bag, 2 kg       29.80   59.60
        Mill      Rice      2  sack, 25 kg     40.00   80.00
        Mill      Rice      2  bag, 5 kg       10.50   21.00

        COST
        Supplier    Cost
        Cold      404.60
        Mill      101.00
        Total     505.60

        LEFTOVERS after 2027-02-10 (stock + bought = used + spoiled + left)
        Item  Unit  Stock  Bought    Used  Spoiled   Left  Left if on time
        Beef  kg    0.000  34.000  34.000    0.000  0.000            6.800
        Rice  kg    0.000  60.000  58.000    0.000  2.000           13.600

        """,
    }
  })
}

test "an item is ordered from two rows at most" with scenarios {
  rows = Rows {
    ..priced_ship,
    ingredients: """
      Lunch,1,Rice,290 g
      Lunch,1,Oats,70 g
      """,
    catalog: """
      Rice,Grocer,sack,25 kg,none,40
      Rice,Grocer,bag,5 kg,none,10.5
      Oats,Mill,sack,10 kg,none,18
      Oats,grocer,bag,3 kg,none,6.90
      Oats,Mill,box,1 kg,none,2.60
      """,
  }

  with_rows(rows, () => {
    expect run_command("{ten_days} --cheapest") == CommandResult {
      stdout: """
        Departs 2027-02-01, due 2027-02-08, with 2 reserve days.
        Meals for a crew of 20, over 10 days.
        Every day's menus are supplied.

        ORDER
        Supplier  Item  Packs  Pack         Price   Cost
        Grocer    Rice      2  sack, 25 kg  40.00  80.00
        Grocer    Rice      2  bag, 5 kg    10.50  21.00
        Mill      Oats      1  sack, 10 kg  18.00  18.00
        Mill      Oats      4  box, 1 kg     2.60  10.40

        COST
        Supplier    Cost
        Grocer    101.00
        Mill       28.40
        Total     129.40

        LEFTOVERS after 2027-02-10 (stock + bought = used + spoiled + left)
        Item  Unit  Stock  Bought    Used  Spoiled   Left  Left if on time
        Oats  kg    0.000  14.000  14.000    0.000  0.000            2.800
        Rice  kg    0.000  60.000  58.000    0.000  2.000           13.600

        """,
    }
  })
}

test "a dear pack that keeps comes before a substitute" with scenarios {
  rows = Rows {
    ..priced_ship,
    ingredients: "Lunch,1,Milk,250 ml",
    stock: "Milk,4 l,2027-02-06",
    catalog: """
      Milk,Dairy,crate,6 x 2 l,4,18
      Milk,Grocer,carton,10 l,9,30
      Milk powder,Grocer,tin,1 kg,none,5
      """,
    substitutes: "Milk,1 l,Milk powder,130 g",
  }

  with_rows(rows, () => {
    expect run_command("ship --depart 2027-02-01 --arrive 2027-02-09 --reserve-days 2 --cheapest")
      == CommandResult {
        stdout: """
          Departs 2027-02-01, due 2027-02-09, with 2 reserve days.
          Meals for a crew of 20, over 11 days.
          Every day's menus are supplied.

          ORDER
          Supplier  Item         Packs  Pack            Price   Cost
          Dairy     Milk             1  crate, 6 x 2 l  18.00  18.00
          Grocer    Milk             3  carton, 10 l    30.00  90.00
          Grocer    Milk powder      2  tin, 1 kg        5.00  10.00

          COST
          Supplier    Cost
          Dairy      18.00
          Grocer    100.00
          Total     118.00

          SUBSTITUTIONS
          Item  Replaced by  First       Last        Servings
          Milk  Milk powder  2027-02-10  2027-02-11        40

          LEFTOVERS after 2027-02-11 (stock + bought = used + spoiled + left)
          Item         Unit  Stock  Bought    Used  Spoiled   Left  Left if on time
          Milk         l     4.000  42.000  45.000    1.000  0.000            1.000
          Milk powder  kg    0.000   2.000   1.300    0.000  0.700            2.000

          """,
      }
  })
}

test "ties go to the fewest packs and the first row, and a short day is still named"
    with scenarios {
  rows = Rows {
    ..priced_ship,
    ingredients: """
      Lunch,1,Flour,125 g
      Lunch,1,Eggs,1 each
      """,
    catalog: """
      Flour,Mill,bag,5 kg,none,10
      Flour,Mill,sack,10 kg,none,20
      Flour,Grocer,sack,10 kg,none,20
      Eggs,Farm,tray,30 each,5,6
      Eggs,Farm,case,15 dozen,9,50
      """,
  }

  with_rows(rows, () => {
    expect run_command("{ten_days} --cheapest") == CommandResult {
      exit_code: 1,
      stdout: """
        Departs 2027-02-01, due 2027-02-08, with 2 reserve days.
        Meals for a crew of 20, over 10 days.
        1 day cannot be supplied.

        CANNOT BE SUPPLIED
        Date                  Menu   Item  Servings  Short by  Unit  Why it isn't ordered
        2027-02-10 (reserve)  Lunch  Eggs  20 of 20    20.000  each  past its shelf life

        ORDER
        Supplier  Item   Packs  Pack            Price   Cost
        Farm      Eggs       1  case, 15 dozen  50.00  50.00
        Mill      Flour      1  bag, 5 kg       10.00  10.00
        Mill      Flour      2  sack, 10 kg     20.00  40.00

        COST
        Supplier    Cost
        Farm       50.00
        Mill       50.00
        Total     100.00

        LEFTOVERS after 2027-02-10 (stock + bought = used + spoiled + left)
        Item   Unit  Stock   Bought     Used  Spoiled   Left  Left if on time
        Eggs   each  0.000  180.000  180.000    0.000  0.000           20.000
        Flour  kg    0.000   25.000   25.000    0.000  0.000            5.000

        """,
    }
  })
}

test "with nothing to order, there's no cost" with scenarios {
  rows = Rows { ..priced_ship, ingredients: "Lunch,1,Rice,290 g", stock: "Rice,60 kg,none" }

  with_rows(rows, () => {
    expect run_command("{ten_days} --cheapest") == CommandResult {
      stdout: """
        Departs 2027-02-01, due 2027-02-08, with 2 reserve days.
        Meals for a crew of 20, over 10 days.
        Every day's menus are supplied.

        ORDER
        Nothing to order.

        LEFTOVERS after 2027-02-10 (stock + bought = used + spoiled + left)
        Item  Unit   Stock  Bought    Used  Spoiled   Left  Left if on time
        Rice  kg    60.000   0.000  58.000    0.000  2.000           13.600

        """,
    }
  })
}

test "with --cheapest, the printed order is the best mix, and its costs add up" (given: Desk)
    with scenarios {
  expect_as_modeled(Desk { ..given, is_priced: true, rate: none })
}
