// These tests run the real main on a simulated machine, for a plain order. Each other subject has
// a file in command/, and so have the helpers.
import server/scenarios { CommandResult, run_command, start_command, write_file }
import ./command/helpers { expect_as_modeled, small_ship, ten_days, two_menus, week, with_rows }
import ./desk { Desk }
import ./files { Rows, priced_headings }

// Worked by hand. There are 3 days of 10 people, and then 4 days of 12.
// - Eggs: 156 are eaten. 40 of the 60 aboard are eaten in time, so 116 take 4 trays of 30.
// - Beef, on days 2, 4 and 6: 34 half pounds, less 3 lb aboard, take 3 boxes of 5 lb.
// - Tomatoes, on days 1 and 3: 4 kg take 2 crates. On days 5 and 7 they have expired, and 24
//   servings of 160 g take 2 cases of 2.4 kg.
test "a week's order" with scenarios {
  with_rows(two_menus, () => {
    expect run_command(week) == CommandResult {
      stdout: """
        Departs 2027-02-01, due 2027-02-05, with 2 reserve days.
        Meals for a crew of 10 to 12, over 7 days.
        Every day's menus are supplied.

        ORDER
        Supplier  Item             Packs  Pack
        Butcher   Beef                 3  box, 5 lb
        Farm      Eggs                 4  tray, 2.5 dozen
        Farm      Tomatoes             2  crate, 3 kg
        Grocer    Canned tomatoes      2  case, 6 x 400 g

        SUBSTITUTIONS
        Item      Replaced by      First       Last        Servings
        Tomatoes  Canned tomatoes  2027-02-05  2027-02-07        24

        LEFTOVERS after 2027-02-07 (stock + bought = used + spoiled + left)
        Item             Unit   Stock   Bought     Used  Spoiled   Left  Left if on time
        Beef             kg     1.361    6.804    7.711    0.000  0.454            3.175
        Canned tomatoes  kg     0.000    4.800    3.840    0.000  0.960            2.880
        Eggs             each  60.000  120.000  156.000   20.000  4.000           52.000
        Tomatoes         kg     0.000    6.000    4.000    2.000  0.000            0.000

        """,
    }
  })
}

test "days that can't be supplied are named, and the rest is still ordered" with scenarios {
  with_rows(Rows { ..two_menus, substitutes: "" }, () => {
    result = run_command(week)
    expect (result.exit_code, result.stderr) == (1, "")
    expect result.stdout.contains("""
      2 days cannot be supplied.

      CANNOT BE SUPPLIED
      Date                  Menu    Item      Servings  Short by  Unit  Why it isn't ordered
      2027-02-05            Dinner  Tomatoes  12 of 12     2.400  kg    past its shelf life
      2027-02-07 (reserve)  Dinner  Tomatoes  12 of 12     2.400  kg    past its shelf life

      ORDER
      Supplier  Item      Packs  Pack
      Butcher   Beef          3  box, 5 lb
      """)
  })
}

// 120 eggs are aboard, and still only 40 of them are eaten in time.
test "two rows of stock that are alike are two lots" with scenarios {
  with_rows(Rows { ..two_menus, stock: two_menus.stock + "\nEggs,5 dozen,2027-02-02" }, () => {
    expect run_command(week).stdout.contains(
      "Eggs             each  120.000  120.000  156.000   80.000  4.000           52.000\n"
    )
  })
}

// 34 lb are eaten, so the 31 lb that aren't aboard take 7 boxes.
test "an ingredient that's listed twice for a day is ordered twice" with scenarios {
  with_rows(
    Rows { ..two_menus, ingredients: two_menus.ingredients + "\nDinner,1,Beef,8 oz" },
    () => {
      expect run_command(week).stdout.contains("Butcher   Beef                 7  box, 5 lb\n")
    },
  )
}

test "a spreadsheet's export is read, and without --cheapest its prices aren't" with scenarios {
  dishes = [
    "Menu,Day,Dish,Item,Per person",
    `Lunch,1,"Rice, steamed",rice,100 g`,
    "lunch,1,Porridge,Oats,2 oz",
  ]

  rows = Rows {
    ..small_ship,
    catalog_headings: "\u{feff}Shelf days,Price,Item,Pack,Contents,Supplier,price\r",
    catalog: "none,ask,Rice,bag,5 kg,Grocer,\r\n,,,,,,\r\n365,,Oats,bag,10 lb,GROCER,n/a\r\n",
  }

  with_rows(rows, () => {
    write_file("ship/ingredients.csv", "\r\n{dishes.join("\r\n")}\r\n")
    expect run_command(ten_days) == CommandResult {
      stdout: """
        Departs 2027-02-01, due 2027-02-08, with 2 reserve days.
        Meals for a crew of 20, over 10 days.
        Every day's menus are supplied.

        ORDER
        Supplier  Item  Packs  Pack
        GROCER    Oats      3  bag, 10 lb
        Grocer    Rice      4  bag, 5 kg

        LEFTOVERS after 2027-02-10 (stock + bought = used + spoiled + left)
        Item  Unit  Stock  Bought    Used  Spoiled   Left  Left if on time
        Oats  kg    0.000  13.608  11.340    0.000  2.268            4.536
        Rice  kg    0.000  20.000  20.000    0.000  0.000            4.000

        """,
    }
  })
}

// The 18 who are aboard on the last day at sea are still fed when the list falls to 12 and to 9.
test "the crew list may be in any order, and nobody signs off a late ship" with scenarios {
  rows = Rows {
    ..small_ship,
    crew: "2027-02-10,9\n2027-02-08,12\n2027-01-15,20\n2027-02-09,23\n2027-02-05,18",
    catalog_headings: priced_headings,
    catalog: "Rice,Grocer,bag,5 kg,none,10.50\nBeef,Cold,box,10 kg,none,80",
  }

  with_rows(rows, () => {
    expect run_command(ten_days) == CommandResult {
      stdout: """
        Departs 2027-02-01, due 2027-02-08, with 2 reserve days.
        Meals for a crew of 18 to 23, over 10 days.
        Every day's menus are supplied.

        ORDER
        Supplier  Item  Packs  Pack
        Grocer    Rice      4  bag, 5 kg

        LEFTOVERS after 2027-02-10 (stock + bought = used + spoiled + left)
        Item  Unit  Stock  Bought    Used  Spoiled   Left  Left if on time
        Rice  kg    0.000  20.000  19.300    0.000  0.700            4.800

        """,
    }
  })
}

// Fresh milk is ordered to save the stock for later days. The last 50 g of kale is no portion.
test "short-lived food saves the stock, and a substitute leaves a later day short" with scenarios {
  rows = Rows {
    ..small_ship,
    ingredients: "Lunch,1,Milk,250 ml\nLunch,1,Kale,100 g\nLunch,1,Peas,50 g",
    stock: "Milk,35 l,none\nKale,16.25 kg,none\nPeas,11 kg,none",
    catalog: "Milk,Dairy,crate,6 x 1 l,3",
    substitutes: "Kale,1 kg,Peas,1 kg",
  }

  with_rows(rows, () => {
    expect run_command(ten_days) == CommandResult {
      exit_code: 1,
      stdout: """
        Departs 2027-02-01, due 2027-02-08, with 2 reserve days.
        Meals for a crew of 20, over 10 days.
        1 day cannot be supplied.

        CANNOT BE SUPPLIED
        Date                  Menu   Item  Servings  Short by  Unit  Why it isn't ordered
        2027-02-10 (reserve)  Lunch  Kale  20 of 20     2.000  kg    not in the catalog
        2027-02-10 (reserve)  Lunch  Peas  16 of 20     0.800  kg    not in the catalog

        ORDER
        Supplier  Item  Packs  Pack
        Dairy     Milk      3  crate, 6 x 1 l

        SUBSTITUTIONS
        Item  Replaced by  First       Last        Servings
        Kale  Peas         2027-02-09  2027-02-09        18

        LEFTOVERS after 2027-02-10 (stock + bought = used + spoiled + left)
        Item  Unit   Stock  Bought    Used  Spoiled   Left  Left if on time
        Kale  kg    16.250   0.000  16.200    0.000  0.050            0.250
        Milk  l     35.000  18.000  50.000    3.000  0.000           10.000
        Peas  kg    11.000   0.000  11.000    0.000  0.000            3.000

        """,
    }
  })
}

test "the printed order is the right size, and the rest of the report follows from it" (given: Desk)
    with scenarios {
  expect_as_modeled(Desk { ..given, is_priced: false, rate: none })
}

test "a voyage can be one day long" with scenarios {
  with_rows(two_menus, () => {
    result = run_command("ship --depart 2027-02-02 --arrive 2027-02-02 --reserve-days 0")
    expect result.exit_code == 0 and result.stdout.contains("crew of 10, over 1 day.")
  })
}

test "a voyage can be 1,000 days long" with scenarios {
  with_rows(small_ship, () => {
    result = run_command("ship --depart 2027-02-01 --arrive 2029-10-23 --reserve-days 4")
    expect result == CommandResult {
      stdout: """
        Departs 2027-02-01, due 2029-10-23, with 4 reserve days.
        Meals for a crew of 20, over 1,000 days.
        Every day's menus are supplied.

        ORDER
        Supplier  Item  Packs  Pack
        Grocer    Rice     80  sack, 25 kg

        LEFTOVERS after 2029-10-27 (stock + bought = used + spoiled + left)
        Item  Unit  Stock    Bought      Used  Spoiled   Left  Left if on time
        Rice  kg    0.000  2000.000  2000.000    0.000  0.000            8.000

        """,
    }
  })
}

test "a reader that goes away ends the tool with 141" with scenarios {
  with_rows(two_menus, () => {
    process = start_command(week)
    process.close_output()
    expect process.wait_for_exit(1m) == 141
  })
}
