// Stray marks that do no harm change nothing. Those that are refused are in mistakes.tests.
import server/scenarios { CommandResult, run_command, write_file }
import ../files { Rows }
import ./helpers { priced_ship, small_ship, ten_days, two_menus, week, with_rows }

// A no-break space, a doubled space and a zero-width space come with text that's pasted in.
test "a name is the same item, whatever is in it that can't be seen" with scenarios {
  name = each("Canned\u{a0}tomatoes", "Canned  tomatoes", "Canned tomatoes\u{200b}")
  with_rows(Rows { ..two_menus, stock: two_menus.stock + "\n{name},4 kg,none" }, () => {
    report = run_command(week).stdout
    expect report.contains("Canned tomatoes  kg     4.000    0.000    3.840    0.000  0.160")
    expect not report.contains("Grocer")
  })
}

test "a control character doesn't make a second item" with scenarios {
  rows = Rows {
    ..priced_ship,
    stock: "\u{7f}Ri\u{9d}ce,1 kg,none",
    catalog: "Rice,Grocer,bag,5 kg,3,10.50\nRice\u{1d},Grocer,sack,25 kg,none,40",
  }

  with_rows(rows, () => {
    expect run_command("{ten_days} --cheapest") == CommandResult {
      stdout: """
        Departs 2027-02-01, due 2027-02-08, with 2 reserve days.
        Meals for a crew of 20, over 10 days.
        Every day's menus are supplied.

        ORDER
        Supplier  Item  Packs  Pack         Price   Cost
        Grocer    Rice      1  sack, 25 kg  40.00  40.00

        COST
        Supplier   Cost
        Grocer    40.00
        Total     40.00

        LEFTOVERS after 2027-02-10 (stock + bought = used + spoiled + left)
        Item  Unit  Stock  Bought    Used  Spoiled   Left  Left if on time
        Rice  kg    1.000  25.000  20.000    0.000  6.000           10.000

        """,
    }
  })
}

test "a name's control characters are dropped in TO CHECK, as in the leftovers" with scenarios {
  with_rows(Rows { ..small_ship, stock: "Oat\u{1b}[2Js,1 kg,none" }, () => {
    report = run_command(week).stdout
    expect report.contains("\nOat[2Js is in stock.csv") and not report.contains("\u{1b}")
  })
}

test "a ditto mark is ignored in a column that isn't read, and an inch mark is kept"
    with scenarios {
  lots = [
    "item,amount,use_by,note",
    `Rice,3 kg,none,"dry store, top shelf"`,
    `Rice,3 kg,none,""""`,
    "Rice,20 kg,2027-01-20,”",
  ]

  with_rows(
    Rows { ..priced_ship, catalog: `Rice,"Tan, Lim & Co","12"" tray",5 kg,none,""""` },
    () => {
      write_file("ship/stock.csv", lots.join("\n"))
      expect run_command(ten_days) == CommandResult {
        stdout: """
          Departs 2027-02-01, due 2027-02-08, with 2 reserve days.
          Meals for a crew of 20, over 10 days.
          Every day's menus are supplied.

          ORDER
          Supplier       Item  Packs  Pack
          Tan, Lim & Co  Rice      3  12" tray, 5 kg

          LEFTOVERS after 2027-02-10 (stock + bought = used + spoiled + left)
          Item  Unit   Stock  Bought    Used  Spoiled   Left  Left if on time
          Rice  kg    26.000  15.000  20.000   20.000  1.000            5.000

          """,
      }
    },
  )
}
