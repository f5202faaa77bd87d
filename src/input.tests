import ./amounts { one }
import ./sheet { Sheet }
import ./voyage { Portion }

// The ship departs on 1970-01-11.
const schedule = Schedule { departure: 10, arrival: 12, last_day: 13 }

fn texts_of(
  crew: Str = "1970-01-11,20",
  menus: Str = "Lunch,2,1970-01-01",
  ingredients: Str = "lunch,2,Kale,100 g",
) -> Texts {
  Texts {
    crew: "date,crew\n{crew}",
    menus: "menu,cycle_days,day_one\n{menus}",
    ingredients: "menu,day,item,per_person\n{ingredients}",
    stock: "item,amount,use_by\n",
    catalog: "item,supplier,pack,contents,shelf_days\nPeas,A,bag,1 kg,300",
    substitutes: "item,amount,substitute,substitute_amount\nKale,2 lb,Peas,1 lb",
  }
}

fn complaint(texts: Texts) -> Text {
  _ = read_voyage(texts, schedule) catch mistake { return mistake.describe() }
  "accepted"
}

test "the files make a voyage" {
  found = read_voyage(texts_of(), schedule)
  kale = Ingredient {
    cycle_day: 2,
    wanted: Portion { item: 1, amount: one / 10 },
    substitutes: [Portion { item: 0, amount: one / 20 }],
  }

  expect found.crew == [CrewCount { since: 10, crew: 20 }]
  expect found.menus == [Menu { name: "Lunch", cycle_days: 2, day_one: 0, ingredients: [kale] }]
  expect found.items.map(item => item.name) == ["Peas", "Kale"]
}

test "an item is spelled as in the catalog, whatever the other files call it" {
  texts = Texts {
    ..texts_of(ingredients: "Lunch,1,peas,1 g"),
    stock: "item,amount,use_by\nPEAS,1 kg,none",
  }

  expect read_voyage(texts, schedule).items.map(item => item.name) == ["Peas", "Kale"]
}

test "mistakes in the crew list" {
  expect complaint(texts_of(crew: each("", "1970-01-12,20")))
    == "crew.csv: there's no count on or before the departure, 1970-01-11"
  expect complaint(texts_of(crew: "1970-01-11,20\n1970-01-11,21"))
    == "crew.csv, line 3: 1970-01-11 is listed twice"
  expect complaint(texts_of(crew: "1970-01-11,{each(-1, 100_001)}"))
    == "crew.csv, line 2: crew: must be 0 to 100000"
}

test "mistakes in the menus" {
  expect complaint(texts_of(menus: "")) == "menus.csv: there are no menus"
  expect complaint(texts_of(menus: "Lunch,0,1970-01-01"))
    == "menus.csv, line 2: cycle_days: must be at least 1"
  expect complaint(texts_of(menus: "Lunch,2,1970-01-01\nLUNCH,3,1970-01-01"))
    == "menus.csv, line 3: LUNCH is listed twice"
}

test "mistakes in the ingredients" {
  expect complaint(texts_of(ingredients: "")) == "ingredients.csv: nothing is listed for Lunch"
  expect complaint(texts_of(ingredients: "Tea,1,Kale,1 g"))
    == "ingredients.csv, line 2: Tea isn't in menus.csv"
  expect complaint(texts_of(ingredients: "Lunch,3,Kale,1 g"))
    == "ingredients.csv, line 2: Lunch has a 2-day cycle, so no day 3"
  expect complaint(texts_of(ingredients: "Lunch,1,Kale,0 g"))
    == "ingredients.csv, line 2: per_person: must be more than 0"
}

table Space   | typed: Str {
  plain       | " "
  doubled     | "  "
  tab         | "\t"
  lone_cr     | "\r"
  no_break    | "\u{a0}"
  narrow      | "\u{202f}"
  ideographic | "\u{3000}"
}

table Unseen      | typed: Str {
  nothing         | ""
  zero_width      | "\u{200b}"
  soft_hyphen     | "\u{ad}"
  direction_mark  | "\u{200e}"
  byte_order_mark | "\u{feff}"
  null            | "\u{0}"
  group_separator | "\u{1d}"
  delete          | "\u{7f}"
  last_control    | "\u{9f}"
}

// One way to type a cell, of the many that look alike in a spreadsheet.
data Typing { before: Space?, between: Space, after: Space?, unseen: Unseen, unseen_at: u8 }

fn Typing.quoted(self, cell: Str) -> Text {
  var text = "{@before?.typed else ""}{cell.replace(" ", @between.typed)}{@after?.typed else ""}"
  text.insert(text.first_bytes(Int(@unseen_at) % (text.size + 1)).size, @unseen.typed)
  "\"{text}\""
}

// Types each cell, the headings included, in the next of these ways.
fn retyped(file: Str, ways: [Typing; 7]) -> Text {
  var text = "", count = 0
  for line in file.lines() {
    cells = line.split(',').list()
    typed = List.filled_by(cells.size, at => ways[(count + at) % ways.size].quoted(cells[at]))
    text.add("{typed.join(",")}\n")
    count += cells.size
  }

  text
}

test "files that look alike make the same voyage" (ways: [[Typing; 7]; 6]) {
  plain = Texts {
    crew: "date,crew\n1970-01-11,20",
    menus: "menu,cycle days,day one\nNight meal,12,1970-01-01",
    ingredients: "menu,day,item,per person\nNight meal,11,Bok choy,100 g",
    stock: "item,amount,use by\nBok choy,2 lb,1970-01-12\nSnow peas,1 kg,none\nSnowpeas,1 kg,none",
    catalog: "item,supplier,pack,contents,shelf days\nSnow peas,Cold store,big bag,4 x 1 kg,300",
    substitutes: "item,amount,substitute,substitute amount\nBok choy,2 lb,Snow peas,1 lb",
  }

  typed = Texts {
    crew: retyped(plain.crew, ways[0]),
    menus: retyped(plain.menus, ways[1]),
    ingredients: retyped(plain.ingredients, ways[2]),
    stock: retyped(plain.stock, ways[3]),
    catalog: retyped(plain.catalog, ways[4]),
    substitutes: retyped(plain.substitutes, ways[5]),
  }

  found = read_voyage(typed, schedule)
  expect found == read_voyage(plain, schedule)
  expect found.items.map(item => item.name) == ["Snow peas", "Bok choy", "Snowpeas"]
}

// To CSV, all that's between the two marks is one cell, so the kale would never be ordered.
test "ditto marks can't hide a row" {
  ingredients = """
    menu,day,dish,item,per_person
    Lunch,1,Stir-fry,Beef,200 g
    Lunch,1,",Kale,100 g
    Lunch,1,",Peas,50 g
    """

  expect complaint(Texts { ..texts_of(), ingredients })
    .starts_with("ingredients.csv, line 3: a quote isn't closed on this line.")
}

// Each file's last column isn't read, and nor is its empty row.
table noted(file: Sheet) -> Str {
  :crew        => "date,crew,note\n,,\n1970-01-11,20,full"
  :menus       => "menu,cycle_days,day_one,note\n,,,\nLunch,2,1970-01-01,hot"
  :ingredients => "menu,day,item,per_person,note\n,,,,\nLunch,2,Kale,100 g,raw"
  :stock       => "item,amount,use_by,note\n,,,\nKale,2 lb,1970-01-12,top"
  :catalog     => "item,supplier,pack,contents,shelf_days,price,note\n,\nPeas,A,bag,1 kg,300,4,dry"
  :substitutes => "item,amount,substitute,substitute_amount,note\n,\nKale,2 lb,Peas,1 lb,cold"
}

data Spot { file: Sheet, line: Int, column: Int }

fn every_spot() -> List<Spot> {
  var spots = List<Spot>()
  for file in Sheet.all {
    for at, row in noted(file).lines() {
      for column in 0..=row.count(",") { spots.push(Spot { file, line: at + 1, column }) }
    }
  }

  spots
}

fn Spot.cell(self) -> Text { noted(@file).lines()[@line - 1].split(',').list()[@column] }

fn Spot.describe(self) -> Text { "{@file.file_name}, line {@line}" }

fn Spot.file_with(self, file: Sheet, typed: Str) -> Text {
  var grid = noted(file).lines().map(row => row.split(',').map(cell => Text(cell)))
  if file == @file { grid[@line - 1][@column] = typed }
  grid.map(row => row.join(",")).join("\n")
}

// Reads the six files, prices and all, with this typed in place of the spot's cell.
fn Spot.read_with(self, typed: Str) -> Voyage {
  texts = Texts {
    crew: @file_with(:crew, typed),
    menus: @file_with(:menus, typed),
    ingredients: @file_with(:ingredients, typed),
    stock: @file_with(:stock, typed),
    catalog: @file_with(:catalog, typed),
    substitutes: @file_with(:substitutes, typed),
  }

  read_voyage(texts, schedule, pricing: :priced)
}

fn Spot.complaint_with(self, typed: Str) -> Text {
  _ = @read_with(typed) catch mistake { return mistake.describe() }
  "accepted"
}

test "a quoted cell has to close on its own line, in any file, row and column" {
  spot = each(every_spot())
  rest = each("", "\n\"", "\r\n\"", "\"\"\n\"", "\n\nand more\"", "\n\"and more")
  expect spot.read_with("\"{spot.cell()}\"") == spot.read_with(spot.cell())
  expect spot.complaint_with("\"{spot.cell()}{rest}")
    .starts_with("{spot.describe()}: a quote isn't closed on this line.")
}

fn char_at(code: Int) -> Char { Char.of(u32(code)) else panic("no surrogate is asked for") }

test "a control character is dropped from any cell, unless it's a space" {
  code = each(0..0xa0)
  if code is 0x0a | 0x20..=0x7e { return }
  for spot in every_spot() {
    cell = spot.cell()
    seen_as = if code is 0x09..=0x0d | 0x85 { " " } else { "" }
    for at in [0, cell.size / 2, cell.size] {
      typed = "\"{cell[..at]}{char_at(code)}{cell[at..]}\""
      seen = "{cell[..at]}{seen_as}{cell[at..]}"
      expect spot.complaint_with(typed) == spot.complaint_with(seen)
      if spot.complaint_with(seen) == "accepted" {
        expect spot.read_with(typed) == spot.read_with(seen)
      }
    }
  }
}

table Mark | typed: Str {
  straight | `""`
  opening  | "“"
  closing  | "”"
  ditto    | "\u{3003}"
}

// A mark, and whatever comes after it that doesn't show.
data Stroke { mark: Mark, space: Space?, unseen: Unseen }

fn Stroke.typed(self) -> Text { "{@mark.typed}{@space?.typed else ""}{@unseen.typed}" }

test "a cell of ditto marks is a mistake in any column that's read, and ignored in any other" (
  before: Space?,
  first: Stroke,
  more: [Stroke?; 2],
) {
  rest = more.filter_map(stroke => stroke?.typed()).join("")
  typed = "\"{before?.typed else ""}{first.typed()}{rest}\""
  for spot in every_spot().filter(spot => spot.line == 3) {
    heading = Spot { ..spot, line: 1 }
    if heading.cell() == "note" {
      expect spot.read_with(typed) == spot.read_with("")
      expect heading.read_with(typed) == spot.read_with("")
    } else {
      expect spot.complaint_with(typed)
        == "{spot.describe()}: {heading.cell()}: can't be a ditto mark, so write the cell out"
    }
  }
}

test "a name may have such marks, if it has anything else" {
  name = each(`12" tray`, "“Tan”", "\u{3003} 2", "'", "”.")
  supplier = Spot { file: :catalog, line: 3, column: 1 }
  found = supplier.read_with("\"{name.replace(`"`, `""`)}\"")
  expect found.items[0].offers[0].supplier == name
}
