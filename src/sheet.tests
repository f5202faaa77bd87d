import time

data Sample { day_one: time.Date, crew: u8 }
Sample is csv.Csv

fn complaint(text: Str) -> Text {
  _ = rows<Sample>(:crew, text) catch mistake { return mistake.describe() }
  "accepted"
}

test "a spreadsheet's export is read, with each row's line" {
  text = "\u{feff}Crew,Note, Day one \r\n 21 ,\"a, b\",2027-02-01\r\n,,\r\n\r\n19,,2027-02-03\r\n"
  expect rows<Sample>(:crew, text).map(((place, cells)) => (place.line, cells.crew))
    == [(some(2), 21), (some(5), 19)]
}

test "other columns are ignored, even if two have the same heading" {
  expect complaint("day_one,note,crew,{each("note", "Note")}\n2027-02-01,a,21,b\n") == "accepted"
}

test "an empty row is skipped, however many cells it has" {
  expect complaint("day_one,crew\n2027-02-01,21\n{each(" ", ",,")}\n") == "accepted"
}

test complaint {
  "day_one,crew\n"                   => "accepted"
  ""                                 => "crew.csv: the first line needs the headings day_one,crew"
  "2027-02-01,21\n"                  => "crew.csv: the first line needs the headings day_one,crew"
  "day_one,crew\n2027-02-30,21\n"    => "crew.csv, line 2: day_one: must be a date, such as 2026-01-02"
  "day_one,crew\n2027-02-01,\n"      => "crew.csv, line 2: crew: is empty, but must be a whole number"
  "day_one,crew\n2027-02-01,1,500\n" => "crew.csv, line 2: a row has a different number of cells than the header"
}
