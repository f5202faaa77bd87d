// Reads the rows of one of the desk's CSV files, and says where a mistake is.
import csv
import unicode

pub table Sheet | file_name: Str {
  crew          | "crew.csv"
  menus         | "menus.csv"
  ingredients   | "ingredients.csv"
  stock         | "stock.csv"
  catalog       | "catalog.csv"
  substitutes   | "substitutes.csv"
}

// `line` is none for the file as a whole.
pub data Place { sheet: Sheet, line: Int? = none }

pub data Mistake { place: Place, message: Text }

pub fn Place.mistake(self, message: Str) -> Mistake { Mistake { place: self, message } }

pub fn Place.describe(self) -> Text {
  if @line is some(line) { "{@sheet.file_name}, line {line}" } else { @sheet.file_name }
}

pub fn Mistake.describe(self) -> Text { "{@place.describe()}: {@message}" }

// Headings may be in any order and any case. Other columns and empty rows are skipped.
pub fn rows<T: csv.Csv + Owned>(sheet: Sheet, text: Str) -> List<(Place, T)> {
  grid = read_grid(sheet, text, csv.column_names<T>())
  grid.rows.map(row => (row.place, grid.record<T>(row)))
}

// Like `rows`, but each row also comes with its cell under one more heading. A mistake in the
// record's own columns, on any line, is found before one in that column.
pub fn rows_with<T: csv.Csv + Owned>(
  sheet: Sheet,
  text: Str,
  extra: Str,
) -> List<(Place, T, Text)> {
  grid = read_grid(sheet, text, csv.column_names<T>())
  records: List<(read Row, T)> = grid.rows.map(row => (row, grid.record<T>(row)))
  position = column_of(grid.header, extra)
  var found = List<(Place, T, Text)>()
  for (row, record) in take records {
    found.push((row.place, record, row.read_cell(position, extra)))
  }

  found
}

// A file's rows below its `header`. A record's `fields` are in the columns at `positions`.
data Grid { header: Row, rows: List<Row>, fields: List<Text>, positions: List<Size> }

fn read_grid(sheet: Sheet, text: Str, take fields: List<Text>) -> Grid {
  var filled = filled_rows(sheet, text)
  headings = filled.first()?.cells.map(cell => cell.lower_ascii().replace(" ", "_")) else []

  // Without this, a file of one row and no headings would pass for an empty one.
  if not fields.all(field => headings.has(field)) {
    fail Place { sheet }.mistake("the first line needs the headings {fields.join(",")}")
  }

  header = Row { place: filled.remove(0).place, cells: headings }
  positions = fields.map(field => column_of(header, field))
  Grid { header, rows: filled, fields, positions }
}

fn column_of(header: Row, heading: Str) -> Size {
  position =
    header.cells.find(heading) else fail header.place.mistake("there's no {heading} column")
  if header.cells[position + 1..].has(heading) {
    fail header.place.mistake("two columns have the same name")
  }

  position
}

fn Grid.record<T: csv.Csv + Owned>(self, row: Row) -> T {
  if row.cells.size != @header.cells.size {
    fail row.place.mistake("a row has a different number of cells than the header")
  }

  decode<T>(row.place, @fields, @positions.map(at => row.read_cell(at, @header.cells[at])))
}

data Row { place: Place, cells: List<Text> }

// Returns the cell of a column that's read. In any other column, a ditto mark does no harm.
fn Row.read_cell(self, position: Size, heading: Str) -> Text {
  cell = @cells[position]
  if is_ditto(cell) {
    fail @place.mistake("{heading}: can't be a ditto mark, so write the cell out")
  }

  cell
}

// Takes a cell as it's seen. U+3003 is the ditto mark of Chinese and Japanese.
fn is_ditto(cell: Str) -> Bool {
  not cell.is_empty() and cell.chars.all(char => char is '"' | '“' | '”' | '\u{3003}' | ' ')
}

// Returns the rows that have anything in them. The first has the headings.
fn filled_rows(sheet: Sheet, text: Str) -> List<Row> {
  var found = List<Row>()
  for at, line in text.lines() {
    place = Place { sheet, line: at + 1 }
    cells = cells_on(place, line)
    if cells.any(cell => not cell.is_empty()) { found.push(Row { place, cells }) }
  }

  found
}

// A row is one line. Given more, the library would take all that's between two stray quotes for one
// cell, and so hide rows.
fn cells_on(place: Place, line: Str) -> List<Text> {
  // Unlike `csv.reader`, this one doesn't take the line for the start of a file.
  var reader = csv.reader_with_blank_lines(line, ',')
  _ = reader.next() catch broken {
    if broken.kind is not :unclosed_quote { fail place.mistake("{broken.kind.message()}") }
    fail place.mistake(
      "a quote isn't closed on this line. Close or remove it, or put the cell on one line"
    )
  }

  reader.row.map(cell => as_seen(cell))
}

// Drops what can't be seen, and leaves one plain space between words. Otherwise two names that look
// alike would be two items.
fn as_seen(cell: Str) -> Text {
  var visible = ""
  for char in cell.chars {
    if not is_unseen(char) { visible.push_char(char) }
  }

  unicode.words(visible).join(" ")
}

// A tab is a control character too, but it shows as a space.
fn is_unseen(char: Char) -> Bool {
  is_control = char is '\u{0}'..='\u{1f}' | '\u{7f}'..='\u{9f}'
  (is_control and not char.is_space()) or unicode.is_default_ignorable(char)
}

// The library only makes a record from a row that it has read, so this writes one for it.
fn decode<T: csv.Csv + Owned>(place: Place, headings: [Text], cells: [Text]) -> T {
  var text = ""
  csv.add_exact_row(edit text, headings, ',')
  csv.add_exact_row(edit text, cells, ',')
  var reader = csv.named_reader(text, ',') catch _ { panic("no two fields share a name") }
  _ = reader.next() catch _ { panic("there's a cell for each heading") }
  reader.decode<T>() catch cell { fail place.mistake("{cell.column}: {cell.message}") }
}
