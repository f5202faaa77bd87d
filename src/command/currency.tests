// With --currency and --rate, the costs are shown in the shipowner's currency too.
import server/scenarios { CommandResult, run_command }
import ../desk { Desk }
import ../files { Rows }
import ./helpers { expect_as_modeled, five_days, priced_ship, ten_days, with_rows }

test "half a cent goes up, and the code is printed in capitals" with scenarios {
  with_rows(Rows { ..priced_ship, ingredients: "Lunch,1,Rice,50 g" }, () => {
    expect run_command("{five_days} --cheapest --currency usd --rate 0.75") == CommandResult {
      stdout: """
        Departs 2027-03-01, due 2027-03-04, with 1 reserve day.
        Meals for a crew of 20, over 5 days.
        Every day's menus are supplied.

        ORDER
        Supplier  Item  Packs  Pack       Price   Cost  Cost in USD
        Grocer    Rice      1  bag, 5 kg  10.50  10.50         7.88

        COST
        Supplier   Cost  Cost in USD
        Grocer    10.50         7.88
        Total     10.50         7.88

        LEFTOVERS after 2027-03-05 (stock + bought = used + spoiled + left)
        Item  Unit  Stock  Bought   Used  Spoiled   Left  Left if on time
        Rice  kg    0.000   5.000  5.000    0.000  0.000            1.000

        """,
    }
  })
}

test "a short day still gives 1, and any currency has two decimals" with scenarios {
  rows = Rows {
    ..priced_ship,
    ingredients: "Lunch,1,Rice,300 g\nLunch,1,Lettuce,50 g",
    catalog: "Rice,Grocer,sack,25 kg,720,42\nLettuce,Market,crate,2 kg,3,8.60",
  }

  with_rows(rows, () => {
    expect run_command("{five_days} --cheapest --currency IDR --rate 12150.5") == CommandResult {
      exit_code: 1,
      stdout: """
        Departs 2027-03-01, due 2027-03-04, with 1 reserve day.
        Meals for a crew of 20, over 5 days.
        2 days cannot be supplied.

        CANNOT BE SUPPLIED
        Date                  Menu   Item     Servings  Short by  Unit  Why it isn't ordered
        2027-03-04            Lunch  Lettuce  20 of 20     1.000  kg    past its shelf life
        2027-03-05 (reserve)  Lunch  Lettuce  20 of 20     1.000  kg    past its shelf life

        ORDER
        Supplier  Item     Packs  Pack         Price   Cost  Cost in IDR
        Grocer    Rice         2  sack, 25 kg  42.00  84.00   1020642.00
        Market    Lettuce      2  crate, 2 kg   8.60  17.20    208988.60

        COST
        Supplier    Cost  Cost in IDR
        Grocer     84.00   1020642.00
        Market     17.20    208988.60
        Total     101.20   1229630.60

        LEFTOVERS after 2027-03-05 (stock + bought = used + spoiled + left)
        Item     Unit  Stock  Bought    Used  Spoiled    Left  Left if on time
        Lettuce  kg    0.000   4.000   3.000    1.000   0.000            0.000
        Rice     kg    0.000  50.000  30.000    0.000  20.000           26.000

        """,
    }
  })
}

test "with nothing to order, there's nothing to convert" with scenarios {
  with_rows(
    Rows { ..priced_ship, ingredients: "Lunch,1,Rice,50 g", stock: "Rice,8 kg,none" },
    () => {
      expect run_command("{five_days} --cheapest --currency EUR --rate 0.68") == CommandResult {
        stdout: """
          Departs 2027-03-01, due 2027-03-04, with 1 reserve day.
          Meals for a crew of 20, over 5 days.
          Every day's menus are supplied.

          ORDER
          Nothing to order.

          LEFTOVERS after 2027-03-05 (stock + bought = used + spoiled + left)
          Item  Unit  Stock  Bought   Used  Spoiled   Left  Left if on time
          Rice  kg    8.000   0.000  5.000    0.000  3.000            4.000

          """,
      }
    },
  )
}

// Converting the sums would give 15.75 and 23.63. A supplier may be called Total.
test "the converted costs add up, by supplier and in total" with scenarios {
  rows = Rows {
    ..priced_ship,
    ingredients: "Lunch,1,Rice,25 g\nLunch,1,Oats,25 g\nLunch,1,Oil,25 ml",
    catalog: """
      Rice,Grocer,bag,5 kg,720,10.50
      Oats,grocer,bag,5 kg,720,10.50
      Oil,Total,can,5 l,720,10.50
      """,
  }

  with_rows(rows, () => {
    expect run_command("{ten_days} --cheapest --currency USD --rate 0.75") == CommandResult {
      stdout: """
        Departs 2027-02-01, due 2027-02-08, with 2 reserve days.
        Meals for a crew of 20, over 10 days.
        Every day's menus are supplied.

        ORDER
        Supplier  Item  Packs  Pack       Price   Cost  Cost in USD
        Grocer    Oats      1  bag, 5 kg  10.50  10.50         7.88
        Grocer    Rice      1  bag, 5 kg  10.50  10.50         7.88
        Total     Oil       1  can, 5 l   10.50  10.50         7.88

        COST
        Supplier   Cost  Cost in USD
        Grocer    21.00        15.76
        Total     10.50         7.88
        Total     31.50        23.64

        LEFTOVERS after 2027-02-10 (stock + bought = used + spoiled + left)
        Item  Unit  Stock  Bought   Used  Spoiled   Left  Left if on time
        Oats  kg    0.000   5.000  5.000    0.000  0.000            1.000
        Oil   l     0.000   5.000  5.000    0.000  0.000            1.000
        Rice  kg    0.000   5.000  5.000    0.000  0.000            1.000

        """,
    }
  })
}

test "with a rate, the converted costs add up, and nothing else changes" (
  given: Desk,
  rate: desk.Percent,
) with scenarios {
  expect_as_modeled(Desk { ..given, is_priced: true, rate })
}
