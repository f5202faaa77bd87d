// Reads the rows of one of the desk's CSV files, and says where a mistake is.
import csv
import unicode

pub table Sheet | file_name: Str {
  crew          | "crew.csv"
  menus         | "menus.csv"
  ingredients   | "ingredients.csv"
  stock         | "stock.csv"
  catalog       | "catalog.csv"
  substitutes   | "substitutes.csv"
}

// `line` is none for the file as a whole.
pub data Place { sheet: Sheet, line: Int? = none }

pub data Mistake { place: Place, message: Text }

pub fn Place.mistake(self, message: Str) -> Mistake { Mistake { place: self, message } }

pub fn Place.describe(self) -> Text {
  if @line is some(line) { "{@sheet.file_name}, line {line}" } else { @sheet.file_name }
}

pub fn Mistake.describe(self) -> Text { "{@place.describe()}: {@message}" }

// Headings may be in any order and any case. Other columns and empty rows are skipped.
pub fn rows<T: csv.Csv + Owned>(sheet: Sheet, text: Str) -> List<(Place, T)> {
  read_rows<T>(sheet, text) catch e {
    match e {
      csv.ParseError(broken) =>
        fail Place { sheet, line: broken.line }.mistake("{broken.kind.message()}")
      Mistake(mistake) => fail mistake
    }
  }
}

fn read_rows<T: csv.Csv + Owned>(sheet: Sheet, text: Str) -> List<(Place, T)> {
  var reader = csv.named_reader(text, ',')
  reader.rename_columns(name => as_seen(name).lower_ascii().replace(" ", "_"))

  // Without this, a file of one row and no headings would pass for an empty one.
  columns = csv.column_names<T>()
  if not columns.all(column => reader.names.has(column)) {
    fail Place { sheet }.mistake("the first line needs the headings {columns.join(",")}")
  }

  var found = List<(Place, T)>()
  while reader.next() {
    cells = reader.row.map(cell => as_seen(cell))
    if cells.all(cell => cell.is_empty()) { continue }
    place = Place { sheet, line: reader.line }
    found.push((place, decode<T>(place, reader.names, cells)))
  }

  found
}

// Drops what can't be seen, and leaves one plain space between words. Otherwise two names that look
// alike would be two items.
fn as_seen(cell: Str) -> Text {
  var visible = ""
  for char in cell.chars {
    if not unicode.is_default_ignorable(char) { visible.push_char(char) }
  }

  unicode.words(visible).join(" ")
}

// The library only makes a record from a row that it has read, so this writes one for it.
fn decode<T: csv.Csv + Owned>(place: Place, headings: [Text], cells: [Text]) -> T {
  var text = ""
  csv.add_exact_row(edit text, headings, ',')
  csv.add_exact_row(edit text, cells, ',')
  var reader = csv.named_reader(text, ',')
  if not reader.next() { panic("a row was written") }
  reader.decode<T>() catch cell { fail place.mistake("{cell.column}: {cell.message}") }
}
