import ./amounts { one }
import ./files { Rows, headings, priced_headings }

// Reads these rows for a ship that departs on day 10.
fn items_from(rows: Rows, is_priced: Bool = false) -> Items {
  departure = time.Date.from_day_number(10)
  var items = Items()
  if is_priced {
    items.read_priced_catalog(rows.text(:catalog), departure)
  } else {
    items.read_catalog(rows.text(:catalog), departure)
  }

  items.read_stock(rows.text(:stock))
  items.read_substitutes(rows.text(:substitutes))
  items
}

fn complaint(rows: Rows, is_priced: Bool = false) -> Text {
  _ = items_from(rows, is_priced) catch mistake { return mistake.describe() }
  "accepted"
}

fn Items.offers(self) -> List<Offer> { @list.flat_map(item => item.offers) }

// A catalog alone, which has prices unless its headings are given.
fn quotes(catalog: Text, catalog_headings: Text = priced_headings) -> Rows {
  Rows { catalog_headings, catalog }
}

test "the catalog and the stock meet by name, whatever its case" {
  items = items_from(Rows {
    catalog: "Eggs,Farm,case,30 dozen,7",
    stock: "EGGS,5 each,1970-01-13\n eggs ,0 doz,None",
  })

  expect items.list == [
    Item {
      name: "Eggs",
      measure: :pieces,
      stock: [Lot { use_by: 12, amount: 5 * one }, Lot { use_by: no_date, amount: 0 }],
      offers: [
        Offer { supplier: "Farm", pack: "case, 30 dozen", size: 360 * one, use_by: 16, line: 2 },
      ],
    },
  ]
}

test "a substitute's portion is scaled, and may be in another measure" {
  items = items_from(Rows { substitutes: "eggs,1 dozen,powder,150 g\neggs,3 each,liquid egg,1 l" })
  expect items.substitutes_for(Portion { item: 0, amount: 2 * one })
    == [Portion { item: 1, amount: one / 40 }, Portion { item: 2, amount: 2 * one / 3 }]
  expect items.substitutes_for(Portion { item: 1, amount: one }) == []
}

test "a substitute's portion can't vanish or pass the limit" {
  items = items_from(Rows { substitutes: "a,0.000001 g,b,1000000 kg\nc,1000000 kg,d,0.000001 g" })
  expect items.substitutes_for(Portion { item: 0, amount: each(one, amounts.max_amount) }) fails _
  expect items.substitutes_for(Portion { item: 2, amount: 1_000_000_000 }) fails _
}

test "mistakes in the catalog" {
  expect complaint(Rows { catalog: "Rice,A,sack,5 kg,none\nrice,B,bag,1 kg,9" })
    == "catalog.csv, line 3: rice is listed twice, so keep only the pack to order, or use --cheapest"
  expect complaint(Rows { catalog: "Rice,A,sack,0 kg,9" })
    == "catalog.csv, line 2: contents: must be more than 0"
  expect complaint(Rows { catalog: " ,A,sack,5 kg,9" })
    == "catalog.csv, line 2: item: can't be blank"
  expect complaint(Rows { catalog: "Rice,A,sack,5 kg,{each("", "0", "-1", "1.5", "99999999999")}" })
    == "catalog.csv, line 2: shelf_days: must be a number of days from 1, or the word none"
}

test "mistakes in the stock" {
  expect complaint(Rows { stock: "Rice,5 kg,{each("", "01/02/2027")}" })
    == "stock.csv, line 2: use_by: must be a date, such as 2026-01-02, or the word none"
  expect complaint(Rows { stock: "Rice,5,none" })
    == "stock.csv, line 2: amount: the unit has to be g, kg, oz, lb, ml, l, each, dozen or can"
  expect complaint(Rows { catalog: "Peas,A,case,24 x 400 g,700", stock: "Peas,9 cans,none" })
    == "stock.csv, line 2: Peas is given by the can here, but by weight in catalog.csv, line 2"
}

test "mistakes in the substitutes" {
  expect complaint(Rows { substitutes: "a,1 kg,A,2 kg" })
    == "substitutes.csv, line 2: a can't replace itself"
  expect complaint(Rows { substitutes: "a,1 kg,b,1 kg\na,1 kg,b,2 kg" })
    == "substitutes.csv, line 3: b is already a substitute for a"
}

test "each of an item's rows has its own pack, date and price" {
  rows = "Milk,Dairy,crate,6 x 2 l,4,18\n\nMILK,Grocer,carton,10 l,none, 30.5"
  expect items_from(quotes(rows), is_priced: true).offers() == [
    Offer {
      supplier: "Dairy",
      pack: "crate, 6 x 2 l",
      size: 12 * one,
      use_by: 13,
      price: 1800,
      line: 2,
    },
    Offer {
      supplier: "Grocer",
      pack: "carton, 10 l",
      size: 10 * one,
      use_by: no_date,
      price: 3050,
      line: 4,
    },
  ]
}

test "suppliers are spelled as they first were, but only if the prices are read" {
  rows = quotes("Rice,Émile  Ltd,bag,1 kg,9,1\nOats,éMILE LTD,bag,1 kg,9,1")
  expect items_from(rows, is_priced: true).offers().map(offer => offer.supplier)
    == ["Émile Ltd", "Émile Ltd"]
  expect items_from(rows).offers().map(offer => offer.supplier) == ["Émile Ltd", "éMILE LTD"]
}

test "prices that aren't read can't be mistakes" {
  rows = quotes("Rice,A,bag,1 kg,9,ask,", "{priced_headings},price")
  expect items_from(rows).offers().map(offer => offer.price) == [0]
}

test "mistakes in the prices" {
  expect complaint(
    quotes("Rice,A,sack,5 kg,9,1\nOats,A,bag,1 kg,9,{each("", "0", "1.005")}"),
    is_priced: true,
  )
    == "catalog.csv, line 3: price: must be a number from 0.01 to 1000000, with at most two decimals"
  expect complaint(quotes("Rice,A,sack,5 kg,9", "\n{headings(:catalog)}"), is_priced: true)
    == "catalog.csv, line 2: there's no price column"
  expect complaint(quotes("1,Rice,A,sack,5 kg,9,2", "Price,{priced_headings}"), is_priced: true)
    == "catalog.csv, line 1: two columns have the same name"
}

test "a row can't repeat an earlier one's item, supplier, pack and contents" {
  earlier = "Rice,Mill,sack,25 kg,9,40\nRice,Mill,bag,5 kg,9,10"
  expect complaint(quotes("{earlier}\nrice,MILL,Sack,25 KG,none,38"), is_priced: true)
    == "catalog.csv, line 4: rice is listed twice with this supplier, pack and contents"

  other = each(
    "Oats,Mill,sack,25 kg",
    "Rice,B,sack,25 kg",
    "Rice,Mill,bag,25 kg",
    "Rice,Mill,sack,5 x 5 kg",
  )
  expect complaint(quotes("{earlier}\n{other},9,40"), is_priced: true) == "accepted"
}

test "an item may have ten rows, and no more" {
  ten = List
    .filled_by(10, at => "Rice,A,sack,{at + 1} kg,9,1\nOats,A,sack,{at + 1} kg,9,1\n")
    .join("")
  expect complaint(quotes(ten), is_priced: true) == "accepted"
  expect complaint(quotes(ten + "Rice,B,bag,1 kg,9,1"), is_priced: true)
    == "catalog.csv, line 22: Rice has more than 10 rows"
}

// Each row's price is its line's number, and the empty rows put the lines out of step with the
// rows.
test "in a long catalog, each row has its own price" {
  var rows = ""
  for line in 2..=500 {
    rows.add(if line % 7 == 0 { ",,\n" } else { "{line},Item {line % 99},A,bag,{line} g,9\n" })
  }

  offers = items_from(quotes(rows, "price,{headings(:catalog)}"), is_priced: true).offers()
  expect offers.size == 428
  for offer in offers {
    expect (offer.pack, offer.price) == ("bag, {offer.line} g", offer.line * 100)
  }
}

test "a catalog's headings and blank names are checked before its prices" {
  expect complaint(quotes("Rice,A,sack,5 kg,9,”\nOats,,bag,1 kg,9,1"), is_priced: true)
    == "catalog.csv, line 3: supplier: can't be blank"
  expect complaint(quotes("Rice,,sack,5 kg,9", headings(:catalog)), is_priced: true)
    == "catalog.csv, line 2: supplier: can't be blank"
  expect complaint(quotes("Rice,A,sack", "item,supplier,pack"), is_priced: true)
    == "catalog.csv: the first line needs the headings item,supplier,pack,contents,shelf_days"
}

test "a ditto mark for a price is found before an earlier row's wrong amount" {
  expect complaint(quotes("Rice,A,sack,0 kg,9,1\nOats,A,bag,1 kg,9,”"), is_priced: true)
    == "catalog.csv, line 3: price: can't be a ditto mark, so write the cell out"
}
