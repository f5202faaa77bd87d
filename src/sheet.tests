import time

data Sample { day_one: time.Date, crew: u8 }
Sample is csv.Csv

fn complaint(text: Str) -> Text {
  _ = rows<Sample>(:crew, text) catch mistake { return mistake.describe() }
  "accepted"
}

test "a spreadsheet's export is read, with each row's line" {
  text = "\u{feff}Crew,Note, Day one \r\n 21 ,\"a, b\",2027-02-01\r\n,,\r\n\r\n19,,2027-02-03\r\n"
  expect rows<Sample>(:crew, text).map(((place, cells)) => (place.line, cells.crew))
    == [(some(2), 21), (some(5), 19)]
}

test "other columns are ignored, even if two have the same heading" {
  expect complaint("day_one,note,crew,{each("note", "Note")}\n2027-02-01,a,21,b\n") == "accepted"
}

test "an empty row is skipped, however many cells it has" {
  expect complaint("day_one,crew\n2027-02-01,21\n{each(" ", ",,")}\n") == "accepted"
}

test complaint {
  "day_one,crew\n"                   => "accepted"
  ""                                 => "crew.csv: the first line needs the headings day_one,crew"
  "2027-02-01,21\n"                  => "crew.csv: the first line needs the headings day_one,crew"
  "day_one,crew\n2027-02-30,21\n"    => "crew.csv, line 2: day_one: must be a date, such as 2026-01-02"
  "day_one,crew\n2027-02-01,\n"      => "crew.csv, line 2: crew: is empty, but must be a whole number"
  "day_one,crew\n2027-02-01,1,500\n" => "crew.csv, line 2: a row has a different number of cells than the header"
}

type Few = Int where 0 <= it <= 3

table Heading | typed: Str {
  blank       | ""
  note        | "note"
  capital     | "Note"
  dish        | "dish"
}

// A column that the program doesn't read, and how many columns come before it when it's added.
data Extra { heading: Heading, at: Few }

fn line_of(cells: [Text], extras: [Extra], cell_for: fn(Int) -> Text) -> Text {
  var line = copy cells
  for which, extra in extras { line.insert(min(extra.at, line.size), cell_for(which)) }
  "{line.join(",")}\n"
}

fn headings_with(extras: [Extra]) -> Text {
  line_of(["day_one", "crew"], extras, which => Text(extras[which].heading.typed))
}

// `commas` is for an empty row that comes before this one.
data Entry { crew: u8, commas: Few? }

test "every row is read, whatever other columns and empty rows are around it" (
  drawn: [Extra?; 3],
  entries: [Entry; 3],
) {
  extras = drawn.filter_map(extra => extra)
  var text = headings_with(extras), expected = List<(Int?, u8)>()
  for entry in entries {
    if entry.commas is some(commas) { text.add(" {",".repeat(commas)}\n") }
    text.add(line_of(["2027-02-01", "{entry.crew}"], extras, which => "{which}"))
    expected.push((text.count("\n"), entry.crew))
  }

  expect rows<Sample>(:crew, text).map(((place, cells)) => (place.line, cells.crew)) == expected
}

test "a row that has only a note isn't empty" {
  expect complaint(",,\nday_one,crew,note\n,,two more\n").starts_with("crew.csv, line 3: day_one:")
}

test "a column that's read can't be there twice" {
  expect complaint("day_one,crew,{each("crew", "Crew", "Day one")}\n")
    == "crew.csv, line 1: two columns have the same name"
}

table Note | typed: Str {
  blank    | ""
  plain    | "stew"
  ditto    | `"`
  opening  | `"top shelf`
  unclosed | `"washed, then steamed`
  inches   | `6"`
  quoted   | `"rice, jasmine"`
  doubled  | `"6"" deep"`
}

test "whatever is typed in the other columns, each line is one row, or a line at fault is named" (
  extras: [Extra; 3],
  column_count: Few,
  notes: [[Note; 3]; 4],
  has_cr: Bool,
) {
  columns = extras.first_items(column_count)
  var text = headings_with(columns)
  for crew, row in notes {
    text.add(line_of(["2027-02-01", "{crew}"], columns, which => Text(row[which].typed)))
  }

  if has_cr { text = text.replace("\n", "\r\n") }
  found = rows<Sample>(:crew, text) catch mistake {
    line = mistake.place.line else panic("a stray quote is on a line")
    expect notes[line - 2].first_items(column_count).any(note => note.typed.count(`"`) == 1)

    // The other rows have no part in it.
    alone = "{headings_with(columns)}{text.lines()[line - 1]}"
    expect complaint(alone) == "crew.csv, line 2: {mistake.message}"
    return
  }

  expect found.map(((place, cells)) => (place.line, Int(cells.crew)))
    == [(some(2), 0), (some(3), 1), (some(4), 2), (some(5), 3)]
}

test "with any pattern of bare ditto marks, a row that has one is named" {
  patterns = [each(0..8), each(0..8), each(0..8)]
  var text = "day_one,store,shelf,checked,crew\n"
  for pattern in patterns {
    notes = [1, 2, 4].map(bit => if pattern & bit == 0 { "A" } else { `"` })
    text.add("2027-02-01,{notes.join(",")},21\n")
  }

  found = rows<Sample>(:crew, text) catch mistake {
    expect mistake.place.line is some(line) and patterns[line - 2] != 0
    return
  }

  expect patterns == [0, 0, 0] and found.size == 3
}

test "a note can't run over several lines, though a spreadsheet saves it so" (extra: Extra) {
  note = each("two\nlines", "one line\n", "Joining:\r\nTan, Lim, Raj, Wu", "a, b, c\nd, e, f")
  text = headings_with([extra]) + line_of(["2027-02-01", "21"], [extra], _ => `"` + note + `"`)
  expect complaint(text).starts_with("crew.csv, line 2: a quote isn't closed on this line.")
}

test "the other mistakes of CSV have their own words" {
  (row, message) = each(
    (`2027-02-01,21,12" tray`, "an unquoted cell contains a quote"),
    ("\u{feff}\"2027-02-01\",21,", "an unquoted cell contains a quote"),
    (`2027-02-01,21,"top" shelf`, "there's text after a cell's closing quote"),
    ("2027-02-01,21,\r2027-02-02,22,", "a CR isn't followed by an LF"),
    ("2027-02-01,21,\r", "a CR isn't followed by an LF"),
  )

  expect complaint("day_one,crew,note\n{row}") == "crew.csv, line 2: {message}"
}

test "a character that can be seen is kept, even if its code is next to a control's" {
  char = each("!", "~", "¡", "é", "米")
  found = rows_with<Sample>(:crew, "day_one,crew,note\n2027-02-01,21,a{char}b", "note")
  expect found.map(((_, _, note)) => note) == ["a{char}b"]
}
