// Reads the catalog, the stock and the substitutes, and matches their items by name.
import csv
import time
import unicode
import ./amounts { Quantity }
import ./locker { Day, Lot, no_date }
import ./money
import ./sheet { Place }
import ./voyage { Item, Offer, Portion, PositiveAmount }

// The most rows that an item may have in the catalog.
const max_offers = 10

pub type Name = Text where not it.is_blank(), "can't be blank"

data CatalogRow { item: Name, supplier: Name, pack: Name, contents: Text, shelf_days: Text }
data StockRow { item: Name, amount: Text, use_by: Text }
data SubstituteRow { item: Name, amount: Text, substitute: Name, substitute_amount: Text }

CatalogRow is csv.Csv
StockRow is csv.Csv
SubstituteRow is csv.Csv

// So much of a substitute stands in for `replaces` of the item that it's listed for.
data Substitute { place: Place, replaces: PositiveAmount, instead: Portion }

// Every item that the files have named so far. `first_named` and `substitutes` follow `list`.
pub type Items {
  pub readonly list: List<Item> = [],
  first_named: List<Place> = [],
  substitutes: List<List<Substitute>> = [],
  positions: Map<Text, Size> = Map(),
}

pub fn Items.new() -> Items { Items {} }

// Without prices there's nothing to choose by, so each item has one row.
pub fn Items.read_catalog(edit self, text: Str, departure: time.Date) {
  for (place, row) in sheet.rows<CatalogRow>(:catalog, text) {
    pack = @read_portion(place, row.item, "contents", row.contents)
    edit offers = @list[pack.item].offers
    if not offers.is_empty() {
      fail place.mistake(
        "{row.item} is listed twice, so keep only the pack to order, or use --cheapest"
      )
    }

    offers.push(read_offer(place, row, pack.amount, departure))
  }
}

// An item may have several rows. Each supplier keeps its first spelling, so that it has one bill.
pub fn Items.read_priced_catalog(edit self, text: Str, departure: time.Date) {
  var suppliers = Map<Text, Text>()
  for (place, row, price) in sheet.rows_with<CatalogRow>(:catalog, text, "price") {
    pack = @read_portion(place, row.item, "contents", row.contents)
    var offer = read_offer(place, row, pack.amount, departure)
    offer.supplier = suppliers.get_or_insert(unicode.name_key(row.supplier), row.supplier)
    offer.price = money.parse_price(price) else fail place.mistake(
      "price: must be a number from 0.01 to 1000000, with at most two decimals"
    )

    edit offers = @list[pack.item].offers
    if offers.any(other => is_same_pack(offer, other)) {
      fail place.mistake("{row.item} is listed twice with this supplier, pack and contents")
    }

    if offers.size == max_offers {
      fail place.mistake("{row.item} has more than {max_offers} rows")
    }

    offers.push(offer)
  }
}

// The order is loaded on the day of departure, which is the first of its shelf life.
fn read_offer(place: Place, row: CatalogRow, size: PositiveAmount, departure: time.Date) -> Offer {
  use_by = shelf_life_end(row.shelf_days, departure)
    else fail place.mistake("shelf_days: must be a number of days from 1, or the word none")

  Offer {
    supplier: row.supplier,
    pack: "{row.pack}, {row.contents}",
    size,
    use_by,
    line: place.line else panic("a row is on a line"),
  }
}

// Each supplier has been given one spelling by now.
fn is_same_pack(offer: Offer, other: Offer) -> Bool {
  offer.supplier == other.supplier and unicode.name_key(offer.pack) == unicode.name_key(other.pack)
}

pub fn Items.read_stock(edit self, text: Str) {
  for (place, row) in sheet.rows<StockRow>(:stock, text) {
    quantity = read_quantity(place, "amount", row.amount)
    use_by = use_by_date(row.use_by)
      else fail place.mistake("use_by: must be a date, such as 2026-01-02, or the word none")

    item = @position(place, row.item, quantity)
    @list[item].stock.push(Lot { use_by, amount: quantity.amount })
  }
}

pub fn Items.read_substitutes(edit self, text: Str) {
  for (place, row) in sheet.rows<SubstituteRow>(:substitutes, text) {
    original = @read_portion(place, row.item, "amount", row.amount)
    instead = @read_portion(place, row.substitute, "substitute_amount", row.substitute_amount)
    if instead.item == original.item { fail place.mistake("{row.item} can't replace itself") }

    edit listed = @substitutes[original.item]
    if listed.any(other => other.instead.item == instead.item) {
      fail place.mistake("{row.substitute} is already a substitute for {row.item}")
    }

    listed.push(Substitute { place, replaces: original.amount, instead })
  }
}

// Reads an amount of an item that has to be more than nothing.
pub fn Items.read_portion(edit self, place: Place, name: Str, column: Str, cell: Str) -> Portion {
  quantity = read_quantity(place, column, cell)
  amount =
    PositiveAmount.of(quantity.amount) else fail place.mistake("{column}: must be more than 0")

  Portion { item: @position(place, name, quantity), amount }
}

// Returns the portions that can stand in for this one, in the order that they were listed.
pub fn Items.substitutes_for(self, wanted: Portion) -> List<Portion> {
  @substitutes[wanted.item].map(substitute => {
    // Rounding up would make three thirds of a pack into more than a pack.
    scaled = wanted.amount.mul_div(substitute.instead.amount, substitute.replaces, :floor)
    if scaled is some(amount) and 0 < amount <= amounts.max_amount {
      return Portion { item: substitute.instead.item, amount }
    }

    fail substitute.place.mistake("this makes one person's portion too large or too small")
  })
}

// Adds the item if it's new. All of an item's amounts have to be in the same measure.
fn Items.position(edit self, place: Place, name: Str, quantity: Quantity) -> Size {
  position = @positions.get_or_insert(unicode.name_key(name), @list.size)
  if position == @list.size {
    @list.push(Item { name, measure: quantity.measure })
    @first_named.push(place)
    @substitutes.push([])
  }

  known = @list[position].measure
  if known != quantity.measure {
    here = "{name} is given {quantity.measure.description} here"
    fail place.mistake("{here}, but {known.description} in {@first_named[position].describe()}")
  }

  position
}

fn read_quantity(place: Place, column: Str, cell: Str) -> Quantity {
  amounts.parse(cell) catch problem { fail place.mistake("{column}: {problem.message}") }
}

// A blank cell is refused, since a forgotten date mustn't pass for food that keeps forever.
fn use_by_date(cell: Str) -> Day? {
  if cell.equals_no_case_ascii("none") { return no_date }
  (try time.Date.parse(cell)).day_number()
}

fn shelf_life_end(cell: Str, departure: time.Date) -> Day? {
  if cell.equals_no_case_ascii("none") { return no_date }
  days = try u32.of(try cell.parse_digits(10))
  if days == 0 { none } else { departure.day_number() + Int(days) - 1 }
}
