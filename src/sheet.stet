// Reads the rows of one of the desk's CSV files, and says where a mistake is.
import csv
import unicode

pub table Sheet | file_name: Str {
  crew          | "crew.csv"
  menus         | "menus.csv"
  ingredients   | "ingredients.csv"
  stock         | "stock.csv"
  catalog       | "catalog.csv"
  substitutes   | "substitutes.csv"
}

// `line` is none for the file as a whole.
pub data Place { sheet: Sheet, line: Int? = none }

pub data Mistake { place: Place, message: Text }

pub fn Place.mistake(self, message: Str) -> Mistake { Mistake { place: self, message } }

pub fn Place.describe(self) -> Text {
  if @line is some(line) { "{@sheet.file_name}, line {line}" } else { @sheet.file_name }
}

pub fn Mistake.describe(self) -> Text { "{@place.describe()}: {@message}" }

// Headings may be in any order and any case. Other columns and empty rows are skipped.
pub fn rows<T: csv.Csv + Owned>(sheet: Sheet, text: Str) -> List<(Place, T)> {
  read_rows<T>(sheet, text) catch e {
    match e {
      csv.ParseError(broken) =>
        fail Place { sheet, line: broken.line }.mistake("{broken.kind.message()}")
      csv.RecordError(cell) =>
        fail Place { sheet, line: cell.line }.mistake("{cell.column}: {cell.message}")
      Mistake(mistake) => fail mistake
    }
  }
}

fn read_rows<T: csv.Csv + Owned>(sheet: Sheet, text: Str) -> List<(Place, T)> {
  var reader = csv.named_reader(text, ',')
  reader.rename_columns(name => unicode.trim(name).lower_ascii().replace(" ", "_"))

  // Without this, a file of one row and no headings would pass for an empty one.
  columns = csv.column_names<T>()
  if not columns.all(column => reader.names.has(column)) {
    fail Place { sheet }.mistake("the first line needs the headings {columns.join(",")}")
  }

  var found = List<(Place, T)>()
  while reader.next() {
    if reader.row.all(cell => cell.is_blank()) { continue }
    cells = reader.decode<T>(csv.RecordOptions { trim_cells: true })
    found.push((Place { sheet, line: reader.line }, cells))
  }

  found
}
