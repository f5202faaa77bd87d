import ./amounts { one }
import ./files { Rows, priced_headings, texts_from }
import ./sheet { Sheet }
import ./voyage { Portion }

// The ship departs on 1970-01-11.
const schedule = Schedule { departure: 10, arrival: 12, last_day: 13 }

const lunch = Rows {
  crew: "1970-01-11,20",
  menus: "Lunch,2,1970-01-01",
  ingredients: "lunch,2,Kale,100 g",
  stock: "Kale,2 lb,1970-01-12",
  catalog_headings: priced_headings,
  catalog: "Peas,A,bag,1 kg,300,4",
  substitutes: "Kale,2 lb,Peas,1 lb",
}

fn voyage_from(texts: Texts) -> Voyage { read_voyage(texts, schedule, :priced) }

fn complaint(texts: Texts) -> Text {
  _ = voyage_from(texts) catch mistake { return mistake.describe() }
  "accepted"
}

test "the files make a voyage" {
  found = voyage_from(lunch.texts())
  kale = Ingredient {
    cycle_day: 2,
    wanted: Portion { item: 1, amount: one / 10 },
    substitutes: [Portion { item: 0, amount: one / 20 }],
  }

  expect found.crew == [CrewCount { since: 10, crew: 20 }]
  expect found.menus == [Menu { name: "Lunch", cycle_days: 2, day_one: 0, ingredients: [kale] }]
  expect found.items.map(item => item.name) == ["Peas", "Kale"]
}

test "an item is spelled as in the catalog, whatever the other files call it" {
  rows = Rows { ..lunch, ingredients: "Lunch,1,peas,1 g", stock: "PEAS,1 kg,none" }
  expect voyage_from(rows.texts()).items.map(item => item.name) == ["Peas", "Kale"]
}

test "mistakes in the crew list" {
  expect complaint(Rows { ..lunch, crew: each("", "1970-01-12,20") }.texts())
    == "crew.csv: there's no count on or before the departure, 1970-01-11"
  expect complaint(Rows { ..lunch, crew: "1970-01-11,20\n1970-01-11,21" }.texts())
    == "crew.csv, line 3: 1970-01-11 is listed twice"
  expect complaint(Rows { ..lunch, crew: "1970-01-11,{each(-1, 100_001)}" }.texts())
    == "crew.csv, line 2: crew: must be 0 to 100000"
}

test "mistakes in the menus" {
  expect complaint(Rows { ..lunch, menus: "" }.texts()) == "menus.csv: there are no menus"
  expect complaint(Rows { ..lunch, menus: "Lunch,0,1970-01-01" }.texts())
    == "menus.csv, line 2: cycle_days: must be at least 1"
  expect complaint(Rows { ..lunch, menus: "Lunch,2,1970-01-01\nLUNCH,3,1970-01-01" }.texts())
    == "menus.csv, line 3: LUNCH is listed twice"
}

test "mistakes in the ingredients" {
  expect complaint(Rows { ..lunch, ingredients: "" }.texts())
    == "ingredients.csv: nothing is listed for Lunch"
  expect complaint(Rows { ..lunch, ingredients: "Tea,1,Kale,1 g" }.texts())
    == "ingredients.csv, line 2: Tea isn't in menus.csv"
  expect complaint(Rows { ..lunch, ingredients: "Lunch,3,Kale,1 g" }.texts())
    == "ingredients.csv, line 2: Lunch has a 2-day cycle, so no day 3"
  expect complaint(Rows { ..lunch, ingredients: "Lunch,1,Kale,0 g" }.texts())
    == "ingredients.csv, line 2: per_person: must be more than 0"
}

table Space   | typed: Str {
  plain       | " "
  doubled     | "  "
  tab         | "\t"
  lone_cr     | "\r"
  no_break    | "\u{a0}"
  narrow      | "\u{202f}"
  ideographic | "\u{3000}"
}

table Unseen      | typed: Str {
  nothing         | ""
  zero_width      | "\u{200b}"
  soft_hyphen     | "\u{ad}"
  direction_mark  | "\u{200e}"
  byte_order_mark | "\u{feff}"
  null            | "\u{0}"
  group_separator | "\u{1d}"
  delete          | "\u{7f}"
  last_control    | "\u{9f}"
}

// One way to type a cell, of the many that look alike in a spreadsheet.
data Typing { before: Space?, between: Space, after: Space?, unseen: Unseen, unseen_at: u8 }

fn Typing.quoted(self, cell: Str) -> Text {
  var text = "{@before?.typed else ""}{cell.replace(" ", @between.typed)}{@after?.typed else ""}"
  text.insert(text.first_bytes(Int(@unseen_at) % (text.size + 1)).size, @unseen.typed)
  "\"{text}\""
}

// Types each cell, the headings included, in the next of these ways.
fn retyped(file: Str, ways: [Typing; 7]) -> Text {
  var text = "", count = 0
  for line in file.lines() {
    cells = line.split(',').list()
    typed = List.filled_by(cells.size, at => ways[(count + at) % ways.size].quoted(cells[at]))
    text.add("{typed.join(",")}\n")
    count += cells.size
  }

  text
}

test "files that look alike make the same voyage" (ways: [[Typing; 7]; 6]) {
  rows = Rows {
    ..lunch,
    menus: "Night meal,12,1970-01-01",
    ingredients: "Night meal,11,Bok choy,100 g",
    stock: "Bok choy,2 lb,1970-01-12\nSnow peas,1 kg,none\nSnowpeas,1 kg,none",
    catalog: "Snow peas,Cold store,big bag,4 x 1 kg,300,4",
    substitutes: "Bok choy,2 lb,Snow peas,1 lb",
  }

  // A heading may have a space for its underscore.
  typed = texts_from(file => retyped(rows.text(file).replace("_", " "), ways[Int(file)]))
  found = voyage_from(typed)
  expect found == voyage_from(rows.texts())
  expect read_voyage(typed, schedule) == read_voyage(rows.texts(), schedule)
  expect found.items.map(item => item.name) == ["Snow peas", "Bok choy", "Snowpeas"]
}

test "a bare ditto mark is an unclosed quote, even with another below it" {
  ingredients = """
    menu,day,dish,item,per_person
    Lunch,1,Stir-fry,Beef,200 g
    Lunch,1,",Kale,100 g
    Lunch,1,",Peas,50 g
    """

  expect complaint(Texts { ..lunch.texts(), ingredients })
    .starts_with("ingredients.csv, line 3: a quote isn't closed on this line.")
}

// One of the files of `lunch`, with a last column and an empty row that aren't read.
fn noted(file: Sheet) -> Text {
  lines = lunch.text(file).lines().map(line => Text(line))
  "{lines[0]},note\n{",".repeat(lines[0].count(",") + 1)}\n{lines[1]},fresh"
}

data Spot { file: Sheet, line: Int, column: Int }

fn every_spot() -> List<Spot> {
  var spots = List<Spot>()
  for file in Sheet.all {
    for at, row in noted(file).lines() {
      for column in 0..=row.count(",") { spots.push(Spot { file, line: at + 1, column }) }
    }
  }

  spots
}

fn Spot.cell(self) -> Text { noted(@file).lines()[@line - 1].split(',').list()[@column] }

fn Spot.describe(self) -> Text { "{@file.file_name}, line {@line}" }

// The six noted files, with this typed in place of the spot's cell.
fn Spot.with_cell(self, typed: Str) -> Texts {
  texts_from(file => {
    var grid = noted(file).lines().map(row => row.split(',').map(cell => Text(cell)))
    if file == @file { grid[@line - 1][@column] = typed }
    grid.map(row => row.join(",")).join("\n")
  })
}

test "a quoted cell has to close on its own line, in any file, row and column" {
  spot = each(every_spot())
  rest = each("", "\n\"", "\r\n\"", "\"\"\n\"", "\n\nand more\"", "\n\"and more")
  expect voyage_from(spot.with_cell("\"{spot.cell()}\""))
    == voyage_from(spot.with_cell(spot.cell()))
  expect complaint(spot.with_cell("\"{spot.cell()}{rest}"))
    .starts_with("{spot.describe()}: a quote isn't closed on this line.")
}

fn char_at(code: Int) -> Char { Char.of(u32(code)) else panic("no surrogate is asked for") }

test "a control character is dropped from any cell, unless it's a space" {
  code = each(0..0xa0)
  if code is 0x0a | 0x20..=0x7e { return }
  for spot in every_spot() {
    cell = spot.cell()
    seen_as = if code is 0x09..=0x0d | 0x85 { " " } else { "" }
    for at in [0, cell.size / 2, cell.size] {
      typed = "\"{cell[..at]}{char_at(code)}{cell[at..]}\""
      seen = "{cell[..at]}{seen_as}{cell[at..]}"
      expect complaint(spot.with_cell(typed)) == complaint(spot.with_cell(seen))
      if complaint(spot.with_cell(seen)) == "accepted" {
        expect voyage_from(spot.with_cell(typed)) == voyage_from(spot.with_cell(seen))
      }
    }
  }
}

table Mark | typed: Str {
  straight | `""`
  opening  | "“"
  closing  | "”"
  ditto    | "\u{3003}"
}

// A mark, and whatever comes after it that doesn't show.
data Stroke { mark: Mark, space: Space?, unseen: Unseen }

fn Stroke.typed(self) -> Text { "{@mark.typed}{@space?.typed else ""}{@unseen.typed}" }

test "a cell of ditto marks is a mistake in any column that's read, and ignored in any other" (
  before: Space?,
  first: Stroke,
  more: [Stroke?; 2],
) {
  rest = more.filter_map(stroke => stroke?.typed()).join("")
  typed = "\"{before?.typed else ""}{first.typed()}{rest}\""
  for spot in every_spot().filter(spot => spot.line == 3) {
    heading = Spot { ..spot, line: 1 }
    if heading.cell() == "note" {
      expect voyage_from(spot.with_cell(typed)) == voyage_from(spot.with_cell(""))
      expect voyage_from(heading.with_cell(typed)) == voyage_from(spot.with_cell(""))
    } else {
      expect complaint(spot.with_cell(typed))
        == "{spot.describe()}: {heading.cell()}: can't be a ditto mark, so write the cell out"
    }
  }
}

test "a name may have such marks, if it has anything else" {
  name = each(`12" tray`, "“Tan”", "\u{3003} 2", "'", "”.")
  supplier = Spot { file: :catalog, line: 3, column: 1 }
  found = voyage_from(supplier.with_cell("\"{name.replace(`"`, `""`)}\""))
  expect found.items[0].offers[0].supplier == name
}
