// These tests run the real main on a simulated machine.
import server/scenarios { CommandResult, run_command, start_command, write_file }
import ./desk { Desk }
import ./model

const crew = "date,crew\n2027-02-01,10\n2027-02-04,12\n"
const menus = "menu,cycle_days,day_one\nBreakfast,1,2027-01-01\nDinner,2,2027-01-31\n"

const ingredients = """
  menu,day,dish,item,per_person
  Breakfast,1,Omelette,Eggs,2 each
  Dinner,1,Stew,Beef,8 oz
  Dinner,2,Salad,Tomatoes,200 g
  """

const stock = "item,amount,use_by\nEggs,5 dozen,2027-02-02\nBeef,3 lb,2027-06-01\n"

const catalog = """
  item,supplier,pack,contents,shelf_days
  Eggs,Farm,tray,2.5 dozen,21
  Beef,Butcher,box,5 lb,180
  Tomatoes,Farm,crate,3 kg,3
  Canned tomatoes,Grocer,case,6 x 400 g,700
  """

const substitutes =
  "item,amount,substitute,substitute_amount\nTomatoes,1 kg,Canned tomatoes,800 g\n"

const week = "ship --depart 2027-02-01 --arrive 2027-02-05 --reserve-days 2"

fn with_tool(scene: fn()) {
  files: List<(Str, [u8])> = [
    ("ship/crew.csv", crew),
    ("ship/menus.csv", menus),
    ("ship/ingredients.csv", ingredients),
    ("ship/stock.csv", stock),
    ("ship/catalog.csv", catalog),
    ("ship/substitutes.csv", substitutes),
  ]

  scenarios.run(main, autostart: false, files: files, scene)
}

// Worked by hand. There are 3 days of 10 people, and then 4 days of 12.
// - Eggs: 156 are eaten. 40 of the 60 aboard are eaten in time, so 116 take 4 trays of 30.
// - Beef, on days 2, 4 and 6: 34 half pounds, less 3 lb aboard, take 3 boxes of 5 lb.
// - Tomatoes, on days 1 and 3: 4 kg take 2 crates. On days 5 and 7 they have expired, and 24
//   servings of 160 g take 2 cases of 2.4 kg.
test "a week's order" with scenarios {
  with_tool(() => {
    expect run_command(week) == CommandResult {
      stdout: """
        Departs 2027-02-01, due 2027-02-05, with 2 reserve days.
        Meals for a crew of 10 to 12, over 7 days.
        Every day's menus are supplied.

        ORDER
        Supplier  Item             Packs  Pack
        Butcher   Beef                 3  box, 5 lb
        Farm      Eggs                 4  tray, 2.5 dozen
        Farm      Tomatoes             2  crate, 3 kg
        Grocer    Canned tomatoes      2  case, 6 x 400 g

        SUBSTITUTIONS
        Item      Replaced by      First       Last        Servings
        Tomatoes  Canned tomatoes  2027-02-05  2027-02-07        24

        LEFTOVERS after 2027-02-07 (stock + bought = used + spoiled + left)
        Item             Unit   Stock   Bought     Used  Spoiled   Left  Left if on time
        Beef             kg     1.361    6.804    7.711    0.000  0.454            3.175
        Canned tomatoes  kg     0.000    4.800    3.840    0.000  0.960            2.880
        Eggs             each  60.000  120.000  156.000   20.000  4.000           52.000
        Tomatoes         kg     0.000    6.000    4.000    2.000  0.000            0.000

        """,
    }
  })
}

test "days that can't be supplied are named, and the rest is still ordered" with scenarios {
  with_tool(() => {
    write_file("ship/substitutes.csv", "item,amount,substitute,substitute_amount\n")
    result = run_command(week)
    expect (result.exit_code, result.stderr) == (1, "")
    expect result.stdout.contains("""
      2 days cannot be supplied.

      CANNOT BE SUPPLIED
      Date                  Menu    Item      Servings  Short by  Unit  Why it isn't ordered
      2027-02-05            Dinner  Tomatoes  12 of 12     2.400  kg    past its shelf life
      2027-02-07 (reserve)  Dinner  Tomatoes  12 of 12     2.400  kg    past its shelf life

      ORDER
      Supplier  Item      Packs  Pack
      Butcher   Beef          3  box, 5 lb
      """)
  })
}

// 120 eggs are aboard, and still only 40 of them are eaten in time.
test "two rows of stock that are alike are two lots" with scenarios {
  with_tool(() => {
    write_file("ship/stock.csv", stock + "Eggs,5 dozen,2027-02-02\n")
    expect run_command(week).stdout.contains(
      "Eggs             each  120.000  120.000  156.000   80.000  4.000           52.000\n"
    )
  })
}

// 34 lb are eaten, so the 31 lb that aren't aboard take 7 boxes.
test "an ingredient that's listed twice for a day is ordered twice" with scenarios {
  with_tool(() => {
    write_file("ship/ingredients.csv", ingredients + "\nDinner,1,Stew,Beef,8 oz")
    expect run_command(week).stdout.contains("Butcher   Beef                 7  box, 5 lb\n")
  })
}

// A no-break space, a doubled space and a zero-width space come with text that's pasted in.
test "a name is the same item, whatever is in it that can't be seen" with scenarios {
  name = each("Canned\u{a0}tomatoes", "Canned  tomatoes", "Canned tomatoes\u{200b}")
  with_tool(() => {
    write_file("ship/stock.csv", stock + "{name},4 kg,none\n")
    report = run_command(week).stdout
    expect report.contains("Canned tomatoes  kg     4.000    0.000    3.840    0.000  0.160")
    expect not report.contains("Grocer")
  })
}

test "the printed order is the right size, and the rest of the report follows from it" (given: Desk)
    with scenarios {
  with_tool(() => {
    for (name, text) in given.files() { write_file("ship/{name}", text) }
    result = run_command("ship {given.options()}")
    lines = desk.lines_of(result.stdout)
    packs = desk.ordered_packs(lines)
    expect result.stderr == ""
    expect (result.exit_code, lines) == desk.expected(given.voyage(), packs)

    // Three people can't eat more than 4 units of 8 dishes on 7 days.
    model.expect_right_size(given.voyage(), packs, plenty: 672)
  })
}

test "a voyage can be one day long" with scenarios {
  with_tool(() => {
    result = run_command("ship --depart 2027-02-02 --arrive 2027-02-02 --reserve-days 0")
    expect result.exit_code == 0 and result.stdout.contains("crew of 10, over 1 day.")
  })
}

test "a mistake in a file gives 2, and no order" with scenarios {
  with_tool(() => {
    expect run_command(week.replace("ship", "boat")) == CommandResult {
      exit_code: 2,
      stderr: "provisions: boat/crew.csv: no such file or folder\n",
    }

    write_file("ship/crew.csv", "date,crew\n2027-02-01,-4\n")
    expect run_command(week) == CommandResult {
      exit_code: 2,
      stderr: "provisions: crew.csv, line 2: crew: must be 0 to 100000\n",
    }
  })
}

test "a wrong option gives 2, and no order" with scenarios {
  (dates, message) = each(
    ("--arrive 2027-01-31 --reserve-days 2", "--arrive is before --depart"),
    ("--arrive 2027-02-05 --reserve-days -1", "can't be negative"),
    ("--arrive 2027-02-05 --reserve-days 9223372036854775807", "runs past the year 9999"),
    ("--arrive 2027-02-05", "--reserve-days"),
  )

  with_tool(() => {
    result = run_command("ship --depart 2027-02-01 {dates}")
    expect (result.exit_code, result.stdout) == (2, "")
    expect result.stderr.contains(message)
  })
}

test "a reader that goes away ends the tool with 141" with scenarios {
  with_tool(() => {
    process = start_command(week)
    process.close_output()
    expect process.wait_for_exit(1m) == 141
  })
}
