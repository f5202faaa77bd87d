// Lines up the report's tables.
import unicode

pub data Column { heading: Text, align: unicode.Align }

pub fn left(heading: Str) -> Column { Column { heading, align: :left } }

pub fn right(heading: Str) -> Column { Column { heading, align: :right } }

// Returns nothing if there are no rows.
pub fn section(title: Str, columns: [Column], rows: [List<Text>]) -> Text {
  if rows.is_empty() { return "" }
  headings = columns.map(column => column.heading)
  "{title}\n{unicode.format_table([headings] + rows, columns.map(column => column.align))}"
}
