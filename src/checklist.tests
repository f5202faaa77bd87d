// Works out from the files' own text what TO CHECK should say, and makes up files with many slips.
//
// The model is written from the rules, and calls none of the program's functions.
import time
import ./files { Rows }
import ./input { Texts }
import ./order
import ./plan
import ./report
import ./voyage { Schedule }

// The cells below the headings. No made-up file has a quote.
fn rows_of(file: Str) -> List<List<Text>> {
  file.lines()[1..].map(line => line.split(',').map(cell => Text(cell)))
}

// A day is hidden in a range if it's between two others. The next one that's shown ends the range.
fn spelled(days: [Int]) -> Text {
  var text = if days.size == 1 { "day" } else { "days" }
  for day in days {
    if days.has(day - 1) and days.has(day + 1) { continue }
    ends_range = days.has(day - 1) and days.has(day - 2)
    text.add(if day == days[0] { " {day}" } else if ends_range { " to {day}" } else { ", {day}" })
  }

  text
}

fn gap_lines(texts: Texts, first_day: Int, last_day: Int) -> List<Text> {
  rows_of(texts.menus).filter_map(menu => {
    cycle_days = menu[1].to_int() else panic("a cycle is a number")
    day_one = time.Date.parse(menu[2])?.day_number() else panic("day one is a date")
    dates = List.filled_by(last_day - first_day + 1, offset => first_day + offset)
    gaps = List.filled_by(cycle_days, at => at + 1).filter(day => {
      dates.any(date => (day_one + day - 1 - date) % cycle_days == 0)
        and rows_of(texts.ingredients).all(row => row[0] != menu[0] or row[1] != "{day}")
    })

    if gaps.is_empty() { return none }
    "{menu[0]} lists nothing for {spelled(gaps)} of its cycle."
  })
}

fn key(name: Str) -> Text { name.lower_ascii() }

fn has_name(names: [Text], name: Str) -> Bool { names.any(other => key(other) == key(name)) }

fn name_lines(texts: Texts) -> List<Text> {
  sold = rows_of(texts.catalog).map(row => row[0])
  stocked = rows_of(texts.stock).map(row => row[0])
  pairs = rows_of(texts.substitutes)
  wanted = rows_of(texts.ingredients).map(row => row[2])
  asked = pairs.flat_map(row => [row[0], row[2]]) + wanted
  usable = wanted + pairs.filter(row => has_name(wanted, row[0])).map(row => row[2])

  // Each name, as it was first spelled.
  var names = List<Text>()
  for name in sold + stocked + asked {
    if not has_name(names, name) { names.push(name) }
  }

  names.sort_by(name => key(name))
  unknown = names.filter(name => has_name(asked, name) and not has_name(sold + stocked, name))
  unusable = names.filter(name => has_name(stocked, name) and not has_name(usable, name))
  unknown.map(name => "{name} is in neither stock.csv nor catalog.csv.")
    + unusable.map(name => "{name} is in stock.csv, but no menu can use it.")
}

// Returns the section's lines, from the blank one above its title.
pub fn expected(texts: Texts, departure: time.Date, last_day: time.Date) -> List<Text> {
  lines = gap_lines(texts, departure.day_number(), last_day.day_number()) + name_lines(texts)
  if lines.is_empty() { [] } else { ["", "TO CHECK"] + lines }
}

type Date = Int where 0 <= it <= 12
type CycleDay = Int where 1 <= it <= 12
type Count = Int where 0 <= it <= 1

fn date(day: Int) -> time.Date { time.Date.from_day_number(day) }

// There are enough foods for some to be left out of a file, and few enough for files to share them.
type Food = rice | oats | oat | kale | peas | beef | salt | duck

data Name { food: Food, is_upper: Bool }

fn Name.cell(self) -> Text {
  if @is_upper { @food.name.upper_ascii() } else { @food.name }
}

data MenuRows { cycle_days: CycleDay, day_one: Date, ingredients: [(CycleDay, Name); 3] }
data StockRow { name: Name, kilos: Count, use_by: Date }

// The ship departs on day 5.
data Draft {
  days_at_sea: Date,
  reserve_days: Date,
  crew: Count,
  menus: [MenuRows; 3],
  stock: [StockRow?; 6],
  catalog: [Name?; 4],
  substitutes: [(Name, Name); 6],
}

const menu_names: List<Text> = ["Lunch", "Barbecue", "Dinner"]

// The program refuses a day past the cycle's end, a second pack of an item, an item as its own
// substitute, and a pair that's listed twice.
fn Draft.texts(self) -> Texts {
  var menus = "", ingredients = ""
  for at, menu in @menus {
    menus.add("{menu_names[at]},{menu.cycle_days},{date(menu.day_one)}\n")
    for (day, name) in menu.ingredients {
      ingredients.add("{menu_names[at]},{min(day, menu.cycle_days)},{name.cell()},1 kg\n")
    }
  }

  var stock = ""
  for row in @stock.filter_map(row => row) {
    stock.add("{row.name.cell()},{row.kilos} kg,{date(row.use_by)}\n")
  }

  var catalog = "", sold = Set<Food>()
  for name in @catalog.filter_map(name => name) {
    if sold.add(name.food) { catalog.add("{name.cell()},Grocer,sack,5 kg,3\n") }
  }

  var substitutes = "", pairs = Set<(Food, Food)>()
  for (name, instead) in @substitutes {
    if name.food != instead.food and pairs.add((name.food, instead.food)) {
      substitutes.add("{name.cell()},1 kg,{instead.cell()},1 kg\n")
    }
  }

  Rows { crew: "{date(5)},{@crew}", menus, ingredients, stock, catalog, substitutes }.texts()
}

test "every slip is pointed out once, and nothing else is" (draft: Draft) {
  arrival = 5 + draft.days_at_sea
  last_day = arrival + draft.reserve_days
  trip = input.read_voyage(draft.texts(), Schedule { departure: 5, arrival, last_day })
  packs = order.choose_packs(trip)
  sections = report.write(trip, packs, plan.walk(trip, packs)).split_text("\n\n").list()
  printed = sections.filter(section => section.starts_with("TO CHECK"))
  expect printed.flat_map(section => "\n{section}".lines().map(line => Text(line)))
    == expected(draft.texts(), date(5), date(last_day))
}
