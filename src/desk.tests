// Makes up the desk's six files, and works out with the slow model what should be printed for them.
//
// Nothing here calls the program's functions. Each cell has few values, so that rows often repeat.
import time
import ./amounts { Measure }
import ./checklist
import ./files { Rows, priced_headings }
import ./locker { Lot }
import ./model { Outcome }
import ./mix { Mix, Packs }
import ./voyage { CrewCount, Ingredient, Item, Menu, Offer, Portion, Schedule, Voyage }

type Pair = Int where 1 <= it <= 2
type Few = Int where 1 <= it <= 3
type Quarters = Int where 1 <= it <= 6
pub type Percent = Int where 1 <= it <= 300
type Count = Int where 0 <= it <= 3

// Day 0 is 2028-02-25, so that a voyage passes a leap day and the month's end.
type Date = Int where 0 <= it <= 9

fn date(day: Int) -> time.Date { time.Date.from_day_number(21_239 + day) }

// The model counts in units, each of which is a `size` in the files and `thousandths` in print.
// The foods are in order of name, and their suppliers aren't.
table Food | title: Str | supplier: Str | measure: Measure | size: Str   | thousandths: Int {
  beans    | "Beans"    | "Wharf"       | :cans            | "1 can"     | 1000
  eggs     | "eggs"     | "Farm"        | :pieces          | "0.5 dozen" | 6000
  kale     | "Kale"     | "Farm"        | :weight          | "250 g"     | 250
}

fn Food.cell(self, units: Int) -> Text { "{units} x {@size}" }

fn Food.figure(self, units: i128) -> Text {
  thousandths = Int(units) * @thousandths
  "{thousandths / 1000}.{(thousandths % 1000).zero_pad(3)}"
}

const menu_names: List<Text> = ["Lunch", "Dinner"]
const pack_names: List<Text> = ["tub", "box", "sack"]
const after_the_voyage = 99

// A row of a file is written once or twice.
data StockRow { food: Food, units: Count, use_by: Date?, copies: Pair }
data IngredientRow { day: Few, food: Food, units: Pair, copies: Pair }
data CatalogRow { units: Few, shelf_days: Few?, quarters: Quarters, is_from_agent: Bool }
data SubstituteRow { food: Food, substitute: Food, units: Pair, times: Pair }
data MenuRows { cycle_days: Few, day_one: Date, ingredients: [IngredientRow; 2] }

// The ship departs on day 1.
pub data Desk {
  days_at_sea: Count,
  reserve_days: Count,
  first_crew: Few,
  changes: [(Date, Count); 2],
  menus: [MenuRows; 2],
  stock: [StockRow?; 4],
  catalog: [[CatalogRow?; 3]; 3],
  substitutes: [SubstituteRow; 10],
  is_priced: Bool,
  rate: Percent?,
}

fn Desk.schedule(self) -> Schedule {
  Schedule { departure: 1, arrival: 1 + @days_at_sea, last_day: 1 + @days_at_sea + @reserve_days }
}

// The program refuses a date that's listed twice.
fn Desk.crew(self) -> List<CrewCount> {
  var counts = List<CrewCount>()
  for (since, crew) in @changes {
    if counts.all(count => count.since != since) { counts.push(CrewCount { since, crew }) }
  }

  counts + [CrewCount { since: -1, crew: @first_crew }]
}

fn Desk.stock_rows(self) -> List<StockRow> {
  @stock.filter_map(row => row).flat_map(row => List.filled(row.copies, row))
}

// The program refuses a day that's past the cycle's end.
fn MenuRows.rows(self) -> List<IngredientRow> {
  @ingredients.flat_map(row => {
    List.filled(row.copies, IngredientRow { ..row, day: min(row.day, @cycle_days) })
  })
}

// The program refuses an item as its own substitute, and a pair that's listed twice.
fn Desk.substitute_rows(self) -> List<SubstituteRow> {
  var rows = List<SubstituteRow>()
  for row in @substitutes {
    is_listed = rows.any(other => (other.food, other.substitute) == (row.food, row.substitute))
    if row.food != row.substitute and not is_listed { rows.push(row) }
  }

  rows
}

// The program refuses an item's second row, unless it's to read the prices.
fn Desk.offers(self, food: Food) -> List<Offer> {
  rows = @catalog[Int(food)][..if @is_priced { 3 } else { 1 }].filter_map(row => row)
  List.filled_by(rows.size, at => Offer {
    supplier: if rows[at].is_from_agent { "agent" } else { food.supplier },
    pack: "{pack_names[at]}, {food.cell(rows[at].units)}",
    size: rows[at].units,
    use_by: rows[at].shelf_days else after_the_voyage,
    price: rows[at].quarters * 25,
  })
}

fn money(cents: Int) -> Text { (F64(cents) / 100.0).to_fixed(2) }

// A float holds half a cent exactly, and `round` takes it up.
fn converted(cents: Int, rate: Percent) -> Int {
  (F64(cents * rate) / 100.0).round().to_int() else panic("a cost is small")
}

pub fn Desk.options(self) -> Text {
  billing = if @rate is some(rate) { " --currency nZd --rate {money(rate)}" } else { "" }
  "--depart {date(1)} --arrive {date(1 + @days_at_sea)} --reserve-days {@reserve_days}"
    + if @is_priced { " --cheapest{billing}" } else { "" }
}

pub fn Desk.rows(self) -> Rows {
  var crew = ""
  for count in @crew() { crew.add("{date(count.since)},{count.crew}\n") }

  var menus = "", ingredients = ""
  for at, menu in @menus {
    menus.add("{menu_names[at]},{menu.cycle_days},{date(menu.day_one)}\n")
    for row in menu.rows() {
      ingredients.add("{menu_names[at]},{row.day},{row.food.title},{row.food.cell(row.units)}\n")
    }
  }

  var stock = ""
  for row in @stock_rows() {
    use_by = row.use_by.map(day => "{date(day)}") else "none"
    stock.add("{row.food.title},{row.food.cell(row.units)},{use_by}\n")
  }

  var catalog = ""
  for at in 0..pack_names.size {
    for food in reverse Food.all {
      offer = @offers(food).get(at) else continue
      shelf_days = if offer.use_by == after_the_voyage { "none" } else { "{offer.use_by}" }
      catalog.add("{food.title},{offer.supplier},{offer.pack},{shelf_days},{money(offer.price)}\n")
    }
  }

  var substitutes = ""
  for row in @substitute_rows() {
    substitutes.add("{row.food.title},{row.food.cell(row.units)},")
    substitutes.add("{row.substitute.title},{row.substitute.cell(row.units * row.times)}\n")
  }

  Rows { crew, menus, ingredients, stock, catalog_headings: priced_headings, catalog, substitutes }
}

// What the files say, in the model's units. Its items are in the order of `Food.all`.
pub fn Desk.voyage(self) -> Voyage {
  menus = List.filled_by(@menus.size, at => Menu {
    name: menu_names[at],
    cycle_days: @menus[at].cycle_days,
    day_one: @menus[at].day_one,
    ingredients: @menus[at].rows().map(row => @ingredient(row)),
  })

  items = Food.all.map(food => @item(food))
  Voyage { schedule: @schedule(), crew: @crew(), menus, items }
}

fn Desk.ingredient(self, row: IngredientRow) -> Ingredient {
  listed = @substitute_rows().filter(other => other.food == row.food)
  Ingredient {
    cycle_day: row.day,
    wanted: Portion { item: Int(row.food), amount: row.units },
    substitutes: listed.map(other => {
      Portion { item: Int(other.substitute), amount: row.units * other.times }
    }),
  }
}

fn Desk.item(self, food: Food) -> Item {
  rows = @stock_rows().filter(row => row.food == food)
  Item {
    name: food.title,
    measure: food.measure,
    stock: rows.map(row => Lot { use_by: row.use_by else after_the_voyage, amount: row.units }),
    offers: @offers(food),
  }
}

// Returns the report's lines, with a bar in place of the spaces between columns.
pub fn lines_of(report: Str) -> List<Text> {
  report.lines().map(line => {
    line.split_text("  ").map(cell => Text(cell.trim())).filter(cell => cell != "").join("|")
  })
}

// Reads the order as a supplier would, so that an item with no row isn't bought.
pub fn Desk.ordered_packs(self, lines: [Text]) -> List<Mix> {
  rows = lines.map(line => line.split('|').map(cell => Text(cell))).filter(row => row.size >= 4)
  Food.all.map(food => @offers(food).map(offer => {
    row = rows.first_where(row => row[1] == food.title and row[3] == offer.pack)
      else return Packs(0)
    Packs(row[2].to_int() else panic("the packs are a number"))
  }))
}

// What each person got of one ingredient on one day.
data Dish { day: Int, menu: Text, wanted: Portion, plates: List<model.Plate> }

fn dishes(voyage: Voyage, outcome: Outcome) -> List<Dish> {
  var found = List<Dish>()
  for day in 1..=voyage.schedule.last_day {
    first = found.size
    for menu in voyage.menus {
      for ingredient in model.dishes_of(menu, day) {
        plates = outcome.plates[day - 1][found.size - first]
        found.push(Dish { day, menu: menu.name, wanted: ingredient.wanted, plates })
      }
    }
  }

  found
}

// Returns the exit code and the report's lines.
pub fn Desk.expected(self, packs: [Mix]) -> (Int, List<Text>) {
  voyage = @voyage()
  outcome = model.model(voyage, packs)
  served = dishes(voyage, outcome)
  short = served.filter(dish => dish.plates.any(plate => plate is none))
  lines = summary(voyage, served, Set.of(short.map(dish => dish.day)).size)
    + checklist.expected(@rows().texts(), date(1), date(voyage.schedule.last_day))
    + shortages(voyage, short)
    + @order(voyage, packs)
    + substitutions(served)
    + leftovers(voyage, outcome)

  (if short.is_empty() { 0 } else { 1 }, lines)
}

fn summary(voyage: Voyage, served: [Dish], short_days: Int) -> List<Text> {
  Schedule { arrival, last_day, .. } = voyage.schedule
  crews = List.filled_by(last_day, offset => model.crew_on(voyage, 1 + offset)).sorted()
  (fewest, most) = (crews[0], crews[last_day - 1])
  crew = if fewest == most { "{most}" } else { "{fewest} to {most}" }
  reserve = (last_day - arrival).with_noun("reserve day", "reserve days")
  var lines: List<Text> = [
    "Departs {date(1)}, due {date(arrival)}, with {reserve}.",
    "Meals for a crew of {crew}, over {last_day.with_noun("day", "days")}.",
  ]

  for day in 1..=last_day {
    if served.all(dish => dish.day != day) { lines.push("No menu lists anything for {date(day)}.") }
  }

  if short_days == 0 { return lines + ["Every day's menus are supplied."] }
  lines + ["{short_days.with_noun("day", "days")} cannot be supplied."]
}

fn shortages(voyage: Voyage, short: [Dish]) -> List<Text> {
  rows = short.map(dish => {
    food = Food.all[dish.wanted.item]
    missing = dish.plates.count(plate => plate is none)
    reserve = if dish.day > voyage.schedule.arrival { " (reserve)" } else { "" }
    is_sold = not voyage.items[dish.wanted.item].offers.is_empty()
    why = if is_sold { "past its shelf life" } else { "not in the catalog" }
    "{date(dish.day)}{reserve}|{dish.menu}|{food.title}|{missing} of {dish.plates.size}|"
      + "{food.figure(dish.wanted.amount * missing)}|{food.measure.unit}|{why}"
  })

  section("CANNOT BE SUPPLIED", "Date|Menu|Item|Servings|Short by|Unit|Why it isn't ordered", rows)
}

fn Desk.order(self, voyage: Voyage, packs: [Mix]) -> List<Text> {
  var rows = List<Text>(), costs = List<Text>(), total = 0, total_billed = 0
  for supplier in ["agent", "Farm", "Wharf"] {
    var owed = 0, billed = 0
    for food in Food.all {
      for at, offer in voyage.items[Int(food)].offers {
        count = Int(packs[Int(food)][at])
        if count == 0 or offer.supplier != supplier { continue }
        cost = count * offer.price
        in_nzd = if @rate is some(percent) { converted(cost, percent) } else { 0 }
        prices = if @is_priced {
          "|{money(offer.price)}|{cost_cells(cost, in_nzd, @rate)}"
        } else {
          ""
        }

        rows.push("{supplier}|{food.title}|{count}|{offer.pack}{prices}")
        owed += cost
        billed += in_nzd
      }
    }

    if owed > 0 { costs.push("{supplier}|{cost_cells(owed, billed, @rate)}") }
    total += owed
    total_billed += billed
  }

  if rows.is_empty() { return ["", "ORDER", "Nothing to order."] }
  if not @is_priced { return section("ORDER", "Supplier|Item|Packs|Pack", rows) }
  headings = if @rate is none { "Cost" } else { "Cost|Cost in NZD" }
  costs.push("Total|{cost_cells(total, total_billed, @rate)}")
  section("ORDER", "Supplier|Item|Packs|Pack|Price|{headings}", rows)
    + section("COST", "Supplier|{headings}", costs)
}

fn cost_cells(cents: Int, billed: Int, rate: Percent?) -> Text {
  if rate is none { money(cents) } else { "{money(cents)}|{money(billed)}" }
}

fn substitutions(served: [Dish]) -> List<Text> {
  // The day of each plate that has a substitute.
  var days = Map<(Int, Int), List<Int>>()
  for dish in served {
    for plate in dish.plates {
      if plate is some(portion) and portion != dish.wanted {
        days.get_or_insert((dish.wanted.item, portion.item), []).push(dish.day)
      }
    }
  }

  rows = days.map(((wanted, instead), plates) => {
    "{Food.all[wanted].title}|{Food.all[instead].title}|"
      + "{date(plates[0])}|{date(plates[plates.size - 1])}|{plates.size}"
  })

  section("SUBSTITUTIONS", "Item|Replaced by|First|Last|Servings", rows)
}

fn leftovers(voyage: Voyage, outcome: Outcome) -> List<Text> {
  rows = Food.all.filter_map(food => {
    account = outcome.accounts[Int(food)]
    if account.stock == 0 and account.bought == 0 { return none }
    on_time = outcome.left_on_arrival[Int(food)]
    units = [account.stock, account.bought, account.used, account.spoiled, account.left, on_time]
    "{food.title}|{food.measure.unit}|{units.map(count => food.figure(count)).join("|")}"
  })

  title =
    "LEFTOVERS after {date(voyage.schedule.last_day)} (stock + bought = used + spoiled + left)"
  section(title, "Item|Unit|Stock|Bought|Used|Spoiled|Left|Left if on time", rows)
}

fn section(title: Text, headings: Text, rows: [Text]) -> List<Text> {
  if rows.is_empty() { [] } else { ["", title, headings] + rows }
}
