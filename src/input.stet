// Makes a voyage from the texts of the desk's six files.
import csv
import time
import unicode
import ./items { Items, Name }
import ./sheet { Place }
import ./voyage { CrewCount, DayCount, Headcount, Ingredient, Menu, Pricing, Schedule, Voyage }

pub data Texts {
  crew: Text,
  menus: Text,
  ingredients: Text,
  stock: Text,
  catalog: Text,
  substitutes: Text,
}

data CrewRow { date: time.Date, crew: Headcount }
data MenuRow { menu: Name, cycle_days: DayCount, day_one: time.Date }
data IngredientRow { menu: Name, day: DayCount, item: Name, per_person: Text }

CrewRow is csv.Csv
MenuRow is csv.Csv
IngredientRow is csv.Csv

pub fn read_voyage(texts: Texts, schedule: Schedule, pricing: Pricing = :unpriced) -> Voyage {
  departure = time.Date.from_day_number(schedule.departure)
  crew = read_crew(texts.crew, departure)

  var known = Items()
  match pricing {
    :unpriced => known.read_catalog(texts.catalog, departure)
    :priced | :converted(_) => known.read_priced_catalog(texts.catalog, departure)
  }

  known.read_stock(texts.stock)
  known.read_substitutes(texts.substitutes)

  var menus = read_menus(texts.menus)
  read_ingredients(texts.ingredients, edit menus, edit known)
  Voyage { schedule, crew, menus: menus.values(), items: known.list, pricing }
}

fn read_crew(text: Str, departure: time.Date) -> List<CrewCount> {
  var counts = List<CrewCount>(), dates = Set<Int>()
  for (place, row) in sheet.rows<CrewRow>(:crew, text) {
    since = row.date.day_number()
    if not dates.add(since) { fail place.mistake("{row.date} is listed twice") }
    counts.push(CrewCount { since, crew: row.crew })
  }

  if voyage.listed_crew(counts, departure.day_number()) is none {
    fail Place { sheet: :crew }.mistake("there's no count on or before the departure, {departure}")
  }

  counts
}

// Returns the menus by their names' keys, with no ingredients yet.
fn read_menus(text: Str) -> Map<Text, Menu> {
  var menus = Map<Text, Menu>()
  for (place, row) in sheet.rows<MenuRow>(:menus, text) {
    key = unicode.name_key(row.menu)
    if menus.has(key) { fail place.mistake("{row.menu} is listed twice") }
    menus[key] = Menu {
      name: row.menu,
      cycle_days: row.cycle_days,
      day_one: row.day_one.day_number(),
    }
  }

  if menus.is_empty() { fail Place { sheet: :menus }.mistake("there are no menus") }
  menus
}

fn read_ingredients(text: Str, edit menus: Map<Text, Menu>, edit known: Items) {
  for (place, row) in sheet.rows<IngredientRow>(:ingredients, text) {
    edit menu =
      menus.get(unicode.name_key(row.menu)) else fail place.mistake("{row.menu} isn't in menus.csv")

    if row.day > menu.cycle_days {
      fail place.mistake("{menu.name} has a {menu.cycle_days}-day cycle, so no day {row.day}")
    }

    wanted = known.read_portion(place, row.item, "per_person", row.per_person)
    substitutes = known.substitutes_for(wanted)
    menu.ingredients.push(Ingredient { cycle_day: row.day, wanted, substitutes })
  }

  for _, menu in menus {
    if menu.ingredients.is_empty() {
      fail Place { sheet: :ingredients }.mistake("nothing is listed for {menu.name}")
    }
  }
}
