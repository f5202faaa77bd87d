// Reads the rows of one of the desk's CSV files, and says where a mistake is.
import csv
import unicode

pub table Sheet | file_name: Str {
  crew          | "crew.csv"
  menus         | "menus.csv"
  ingredients   | "ingredients.csv"
  stock         | "stock.csv"
  catalog       | "catalog.csv"
  substitutes   | "substitutes.csv"
}

// `line` is none for the file as a whole.
pub data Place { sheet: Sheet, line: Int? = none }

pub data Mistake { place: Place, message: Text }

pub fn Place.mistake(self, message: Str) -> Mistake { Mistake { place: self, message } }

pub fn Place.describe(self) -> Text {
  if @line is some(line) { "{@sheet.file_name}, line {line}" } else { @sheet.file_name }
}

pub fn Mistake.describe(self) -> Text { "{@place.describe()}: {@message}" }

// Headings may be in any order and any case. Other columns and empty rows are skipped.
pub fn rows<T: csv.Csv + Owned>(sheet: Sheet, text: Str) -> List<(Place, T)> {
  all = filled_rows(sheet, text)
  columns = csv.column_names<T>()
  headings = headings_of(all)

  // Without this, a file of one row and no headings would pass for an empty one.
  if not columns.all(column => headings.has(column)) {
    fail Place { sheet }.mistake("the first line needs the headings {columns.join(",")}")
  }

  if columns.any(column => headings.count(heading => heading == column) > 1) {
    fail all[0].place.mistake("two columns have the same name")
  }

  positions = columns.map(column => headings.find(column) else panic("each column has a heading"))
  all[1..].map(row => {
    if row.cells.size != headings.size {
      fail row.place.mistake("a row has a different number of cells than the header")
    }

    cells = positions.map(at => row.read_cell(at, headings[at]))
    (row.place, decode<T>(row.place, columns, cells))
  })
}

// Returns each row's cell under one more heading, in a file that `rows` has accepted.
pub fn cells_under(sheet: Sheet, text: Str, name: Str) -> List<Text> {
  all = filled_rows(sheet, text)
  headings = headings_of(all)
  position = headings.find(name) else fail all[0].place.mistake("there's no {name} column")
  if headings[position + 1..].has(name) {
    fail all[0].place.mistake("two columns have the same name")
  }

  all[1..].map(row => row.read_cell(position, name))
}

fn headings_of(all: [Row]) -> List<Text> {
  all.first()?.cells.map(cell => cell.lower_ascii().replace(" ", "_")) else []
}

data Row { place: Place, cells: List<Text> }

// Returns the cell of a column that's read. In any other column, a ditto mark does no harm.
fn Row.read_cell(self, position: Size, heading: Str) -> Text {
  cell = @cells[position]
  if is_ditto(cell) {
    fail @place.mistake("{heading}: can't be a ditto mark, so write the cell out")
  }

  cell
}

// Takes a cell as it's seen. U+3003 is the ditto mark of Chinese and Japanese.
fn is_ditto(cell: Str) -> Bool {
  not cell.is_empty() and cell.chars.all(char => char is '"' | '“' | '”' | '\u{3003}' | ' ')
}

// Returns the rows that have anything in them. The first has the headings.
fn filled_rows(sheet: Sheet, text: Str) -> List<Row> {
  var found = List<Row>()
  for at, line in text.lines() {
    place = Place { sheet, line: at + 1 }
    cells = cells_on(place, line)
    if cells.any(cell => not cell.is_empty()) { found.push(Row { place, cells }) }
  }

  found
}

// A row is one line. Given more, the library would take all that's between two stray quotes for one
// cell, and so hide rows.
fn cells_on(place: Place, line: Str) -> List<Text> {
  // Unlike `csv.reader`, this one doesn't take the line for the start of a file.
  var reader = csv.reader_with_blank_lines(line, ',')
  _ = reader.next() catch broken {
    if broken.kind is not :unclosed_quote { fail place.mistake("{broken.kind.message()}") }
    fail place.mistake(
      "a quote isn't closed on this line. Close or remove it, or put the cell on one line"
    )
  }

  reader.row.map(cell => as_seen(cell))
}

// Drops what can't be seen, and leaves one plain space between words. Otherwise two names that look
// alike would be two items.
fn as_seen(cell: Str) -> Text {
  var visible = ""
  for char in cell.chars {
    if not is_unseen(char) { visible.push_char(char) }
  }

  unicode.words(visible).join(" ")
}

// A tab is a control character too, but it shows as a space.
fn is_unseen(char: Char) -> Bool {
  is_control = char is '\u{0}'..='\u{1f}' | '\u{7f}'..='\u{9f}'
  (is_control and not char.is_space()) or unicode.is_default_ignorable(char)
}

// The library only makes a record from a row that it has read, so this writes one for it.
fn decode<T: csv.Csv + Owned>(place: Place, headings: [Text], cells: [Text]) -> T {
  var text = ""
  csv.add_exact_row(edit text, headings, ',')
  csv.add_exact_row(edit text, cells, ',')
  var reader = csv.named_reader(text, ',') catch _ { panic("no two fields share a name") }
  _ = reader.next() catch _ { panic("there's a cell for each heading") }
  reader.decode<T>() catch cell { fail place.mistake("{cell.column}: {cell.message}") }
}
