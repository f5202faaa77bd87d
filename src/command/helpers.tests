// Ships, voyages and checks for the tests that run the real main on a simulated machine.
import server/scenarios { CommandResult, run_command, write_file }
import ../desk { Desk }
import ../files { Rows, priced_headings }
import ../main
import ../model
import ../sheet { Sheet }

// Twenty people eat 2 kg of rice a day.
pub const small_ship = Rows {
  crew: "2027-02-01,20",
  menus: "Lunch,1,2027-02-01",
  ingredients: "Lunch,1,Rice,100 g",
  catalog: "Rice,Grocer,sack,25 kg,none",
}

pub const priced_ship = Rows {
  ..small_ship,
  catalog_headings: priced_headings,
  catalog: "Rice,Grocer,sack,25 kg,none,40\nRice,Grocer,bag,5 kg,none,10.5",
}

// This one has a changing crew, stock that spoils, and a substitute.
pub const two_menus = Rows {
  crew: "2027-02-01,10\n2027-02-04,12",
  menus: "Breakfast,1,2027-01-01\nDinner,2,2027-01-31",
  ingredients: """
    Breakfast,1,Eggs,2 each
    Dinner,1,Beef,8 oz
    Dinner,2,Tomatoes,200 g
    """,
  stock: "Eggs,5 dozen,2027-02-02\nBeef,3 lb,2027-06-01",
  catalog: """
    Eggs,Farm,tray,2.5 dozen,21
    Beef,Butcher,box,5 lb,180
    Tomatoes,Farm,crate,3 kg,3
    Canned tomatoes,Grocer,case,6 x 400 g,700
    """,
  substitutes: "Tomatoes,1 kg,Canned tomatoes,800 g",
}

pub const five_days = "ship --depart 2027-03-01 --arrive 2027-03-04 --reserve-days 1"
pub const week = "ship --depart 2027-02-01 --arrive 2027-02-05 --reserve-days 2"
pub const ten_days = "ship --depart 2027-02-01 --arrive 2027-02-08 --reserve-days 2"
pub const example_voyage = "ship --depart 2027-02-01 --arrive 2027-02-19 --reserve-days 4"

const example = embed "../../example/"
pub const cheapest_example = embed "../../example-cheapest/"
const readme: [u8] = embed "../../README.md"

// Runs the scene with these files, by their names, in the folder ship.
pub fn with_folder(named: [(Str, [u8])], scene: fn()) {
  scenarios.run(main.main, autostart: false, () => {
    for (name, contents) in named { write_file("ship/{name}", contents) }
    scene()
  })
}

pub fn with_rows(rows: Rows, scene: fn()) {
  with_folder([], () => {
    for file in Sheet.all { write_file("ship/{file.file_name}", rows.text(file)) }
    scene()
  })
}

// Has the example of README.md, after the first text of each slip has become its second.
pub fn with_example(slips: [(Str, Str)], scene: fn()) {
  with_folder([], () => {
    for (name, contents) in example {
      var text = Text(contents.utf8() else panic("the example is in UTF-8"))
      for (meant, typed) in slips { text = text.replace(meant, typed) }
      write_file("ship/{name}", text)
    }

    scene()
  })
}

// Exit code 2, this message, and no order.
pub fn refusal(message: Str) -> CommandResult {
  CommandResult { exit_code: 2, stderr: "provisions: {message}\n" }
}

pub fn expect_open_quote(file: Str, line: Int, text: Str) {
  with_rows(small_ship, () => {
    write_file("ship/{file}", text)
    expect run_command(ten_days) == refusal(
      "{file}, line {line}: a quote isn't closed on this line. "
        + "Close or remove it, or put the cell on one line"
    )
  })
}

pub fn expect_ditto(rows: Str, line: Int, column: Str) {
  with_rows(Rows { ..priced_ship, catalog: rows }, () => {
    expect run_command("{ten_days} --cheapest")
      == refusal("catalog.csv, line {line}: {column}: can't be a ditto mark, so write the cell out")
  })
}

pub fn expect_as_modeled(given: Desk) {
  with_rows(given.rows(), () => {
    result = run_command("ship {given.options()}")
    lines = desk.lines_of(result.stdout)
    packs = given.ordered_packs(lines)
    expect result.stderr == ""
    expect (result.exit_code, lines) == given.expected(packs)

    // Three people can't eat more than 4 units of 8 dishes on 7 days.
    model.expect_right_size(given.voyage(), packs, plenty: 672)
    expect packs == model.best_packs(given.voyage(), plenty: 672)
  })
}

// README.md has this as the whole of one of its indented blocks.
pub fn is_shown(text: Str) -> Bool {
  lines = readme.utf8_lossy().lines().map(line => Text(line))
  blocks = lines.split_where(line => not line.is_empty() and not line.starts_with("    "))
  blocks.any(block => block.map(line => line.trim_prefix("    ")).join("\n").trim() == text.trim())
}
