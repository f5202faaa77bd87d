// Writes a plan out for the desk.
import time
import unicode
import ./amounts { Amount }
import ./figures
import ./galley { Meal, unfed }
import ./layout { left, right, section }
import ./locker { Day }
import ./mix { Mix }
import ./order_form
import ./plan { Account, Plan }
import ./slips
import ./voyage { DayCount, Item, Menu, Schedule, Voyage }

pub fn write(voyage: Voyage, packs: [Mix], walked: Plan) -> Text {
  sections = [
    summary(voyage, walked),
    to_check(voyage),
    shortages(voyage, walked),
    order_form.order(voyage, packs),
    order_form.costs(voyage, packs),
    substitutions(voyage.items, walked),
    leftovers(voyage, walked),
  ]

  sections.filter(section => not section.is_empty()).join("\n")
}

fn summary(voyage: Voyage, walked: Plan) -> Text {
  schedule = voyage.schedule
  reserve = (schedule.last_day - schedule.arrival).with_noun("reserve day", "reserve days")
  var text = "Departs {date(schedule.departure)}, due {date(schedule.arrival)}, with {reserve}.\n"

  crews = List.filled_by(walked.days.size, offset => voyage.crew_on(schedule.departure + offset))
  fewest = crews.min() else panic("a voyage has a day")
  most = crews.max() else panic("a voyage has a day")
  crew = if fewest == most { "{most}" } else { "{fewest} to {most}" }
  text.add("Meals for a crew of {crew}, over {crews.size.with_noun("day", "days")}.\n")

  for offset, meals in walked.days {
    if meals.is_empty() {
      text.add("No menu lists anything for {date(schedule.departure + offset)}.\n")
    }
  }

  short = walked.short_day_count()
  if short == 0 { return text + "Every day's menus are supplied.\n" }
  text + "{short.with_noun("day", "days")} cannot be supplied.\n"
}

fn to_check(voyage: Voyage) -> Text {
  unknown = sorted_names(voyage.items, slips.unknown_items(voyage))
  unusable = sorted_names(voyage.items, slips.unusable_stock(voyage))
  lines = voyage.menus.filter_map(menu => gap_line(menu, voyage.schedule))
    + unknown.map(name => "{name} is in neither stock.csv nor catalog.csv.")
    + unusable.map(name => "{name} is in stock.csv, but no menu can use it.")

  if lines.is_empty() { return "" }

  // A table replaces U+10FE80 to U+10FEFF as unsafe to print. So this is a table of one column,
  // to spell a name as the others do.
  "TO CHECK\n{unicode.format_table(lines.map(line => [line]), [])}"
}

fn gap_line(menu: Menu, schedule: Schedule) -> Text? {
  gaps = slips.gaps(menu, schedule)
  if gaps.is_empty() { return none }
  noun = if gaps.size == 1 { "day" } else { "days" }
  "{menu.name} lists nothing for {noun} {with_ranges(gaps)} of its cycle."
}

// Lists rising days, with three or more in a row as a range, as in "1 to 4, 6, 7".
fn with_ranges(days: [DayCount]) -> Text {
  var runs = List<(DayCount, DayCount)>()
  for day in days {
    if edit runs.last() is some(run) and run.1 == day - 1 {
      run.1 = day
    } else {
      runs.push((day, day))
    }
  }

  parts = runs.map(((first, last)) => match last - first {
    0 => "{first}"
    1 => "{first}, {last}"
    else => "{first} to {last}"
  })

  parts.join(", ")
}

fn sorted_names(items: [Item], positions: [Size]) -> List<Text> {
  positions.map(at => items[at].name).sorted_by(name => unicode.name_key(name))
}

fn shortages(voyage: Voyage, walked: Plan) -> Text {
  columns = [
    left("Date"),
    left("Menu"),
    left("Item"),
    right("Servings"),
    right("Short by"),
    left("Unit"),
    left("Why it isn't ordered"),
  ]

  section("CANNOT BE SUPPLIED", columns, shortage_rows(voyage, walked))
}

fn shortage_rows(voyage: Voyage, walked: Plan) -> List<List<Text>> {
  // Each meal at which anyone goes without has a row, and no other meal has.
  claim result.size == walked.days.sum(meals => meals.count(meal => unfed(meal) > 0))
  claim every meals in walked.days {
    every meal in meals {
      if unfed(meal) > 0 { result.any(row => is_row_of_shortage(row, voyage, meal)) }
    }
  }

  var rows = List<List<Text>>()
  for meals in walked.days {
    for meal in meals {
      if meal.missing > 0 { rows.push(shortage(voyage, meal)) }
    }
  }

  rows
}

// The row has the meal's date, menu and item, and how many go without.
spec fn is_row_of_shortage(row: [Text], voyage: Voyage, meal: Meal) -> Bool {
  row.size >= 4
    and time.DayNumber.of(meal.need.day) is some(day)
    and row[0].starts_with("{time.Date.from_day_number(day)}")
    and voyage.menus.get(meal.need.menu) is some(menu)
    and row[1] == menu.name
    and voyage.items.get(meal.need.ingredient.wanted.item) is some(item)
    and row[2] == item.name
    and row[3] == "{meal.missing} of {meal.need.servings}"
}

fn shortage(voyage: Voyage, meal: Meal) -> List<Text> {
  claim is_row_of_shortage(result, voyage, meal)

  day = meal.need.day
  wanted = meal.need.ingredient.wanted
  item = voyage.items[wanted.item]
  [
    if day > voyage.schedule.arrival { "{date(day)} (reserve)" } else { "{date(day)}" },
    voyage.menus[meal.need.menu].name,
    item.name,
    "{meal.missing} of {meal.need.servings}",
    figures.text(figures.rounded_up(wanted.amount * meal.missing)),
    item.measure.unit,
    if item.offers.is_empty() { "not in the catalog" } else { "past its shelf life" },
  ]
}

data Spell { first: Day, last: Day, servings: Int }

// Has one row for each item and each substitute that stood in for it, from the earliest.
fn substitutions(items: [Item], walked: Plan) -> Text {
  var spells = Map<(Size, Size), Spell>()
  for meals in walked.days {
    for meal in meals {
      day = meal.need.day
      wanted = meal.need.ingredient.wanted.item
      for helping in meal.helpings {
        if helping.portion.item == wanted { continue }
        edit spell = spells.get_or_insert((wanted, helping.portion.item), Spell {
          first: day,
          last: day,
          servings: 0,
        })

        spell.last = day
        spell.servings += helping.servings
      }
    }
  }

  var rows = List<List<Text>>()
  for (wanted, served), spell in spells {
    rows.push([
      items[wanted].name,
      items[served].name,
      "{date(spell.first)}",
      "{date(spell.last)}",
      "{spell.servings}",
    ])
  }

  columns = [left("Item"), left("Replaced by"), left("First"), left("Last"), right("Servings")]
  section("SUBSTITUTIONS", columns, rows)
}

fn leftovers(voyage: Voyage, walked: Plan) -> Text {
  title =
    "LEFTOVERS after {date(voyage.schedule.last_day)} (stock + bought = used + spoiled + left)"
  amounts = ["Stock", "Bought", "Used", "Spoiled", "Left", "Left if on time"]
  columns = [left("Item"), left("Unit")] + amounts.map(heading => right(heading))
  section(title, columns, leftover_rows(voyage.items, walked))
}

fn leftover_rows(items: [Item], walked: Plan) -> List<List<Text>> {
  require walked.accounts.size == items.size and walked.left_on_arrival.size == items.size

  // Only the items of which there never was any are left out.
  claim result.size == walked.accounts.count(account => was_aboard(account))
  claim every at, account in walked.accounts {
    if was_aboard(account) {
      result.has(leftover_row(items[at], account, walked.left_on_arrival[at]))
    }
  }

  var rows = List<List<Text>>()
  for at, item in items {
    account = walked.accounts[at]
    if account.stock + account.bought == 0 { continue }
    rows.push(leftover_row(item, account, walked.left_on_arrival[at]))
  }

  by_names(rows)
}

spec fn was_aboard(account: Account) -> Bool { account.stock > 0 or account.bought > 0 }

fn leftover_row(item: Item, account: Account, left_on_arrival: Amount) -> List<Text> {
  // Each figure is in its own column.
  claim result.size == 8 and result[0] == item.name and result[1] == item.measure.unit
  claim if figures.of_account(account) returns rounded {
    result[2..7] == [
      figures.text(rounded.stock),
      figures.text(rounded.bought),
      figures.text(rounded.used),
      figures.text(rounded.spoiled),
      figures.text(rounded.left),
    ]
  }

  claim result[7] == figures.text(figures.remaining(account, left_on_arrival))

  shown = figures.of_account(account)
  on_time = figures.remaining(account, left_on_arrival)
  numbers = [shown.stock, shown.bought, shown.used, shown.spoiled, shown.left, on_time]
  var row: List<Text> = [item.name, item.measure.unit]
  for number in numbers { row.push(figures.text(number)) }
  row
}

fn by_names(rows: [List<Text>]) -> List<List<Text>> {
  claim is_permutation(result, rows)

  rows.sorted_by(row => (unicode.name_key(row[0]), unicode.name_key(row[1])))
}

fn date(day: Day) -> time.Date { time.Date.from_day_number(day) }
