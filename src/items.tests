import ./amounts { one }

// Reads these rows for a ship that departs on day 10.
fn items_from(catalog: Str = "", stock: Str = "", substitutes: Str = "") -> Items {
  var items = Items()
  items.read_catalog(
    "item,supplier,pack,contents,shelf_days\n{catalog}",
    time.Date.from_day_number(10),
  )
  items.read_stock("item,amount,use_by\n{stock}")
  items.read_substitutes("item,amount,substitute,substitute_amount\n{substitutes}")
  items
}

fn complaint(catalog: Str = "", stock: Str = "", substitutes: Str = "") -> Text {
  _ = items_from(catalog, stock, substitutes) catch mistake { return mistake.describe() }
  "accepted"
}

test "the catalog and the stock meet by name, whatever its case" {
  items = items_from("Eggs,Farm,case,30 dozen,7", "EGGS,5 each,1970-01-13\n eggs ,0 doz,None")
  expect items.list == [
    Item {
      name: "Eggs",
      measure: :pieces,
      stock: [Lot { use_by: 12, amount: 5 * one }, Lot { use_by: no_date, amount: 0 }],
      offers: [
        Offer { supplier: "Farm", pack: "case, 30 dozen", size: 360 * one, use_by: 16, line: 2 },
      ],
    },
  ]
}

test "a substitute's portion is scaled, and may be in another measure" {
  items = items_from(substitutes: "eggs,1 dozen,powder,150 g\neggs,3 each,liquid egg,1 l")
  expect items.substitutes_for(Portion { item: 0, amount: 2 * one })
    == [Portion { item: 1, amount: one / 40 }, Portion { item: 2, amount: 2 * one / 3 }]
  expect items.substitutes_for(Portion { item: 1, amount: one }) == []
}

test "a substitute's portion can't vanish or pass the limit" {
  items = items_from(substitutes: "a,0.000001 g,b,1000000 kg\nc,1000000 kg,d,0.000001 g")
  expect items.substitutes_for(Portion { item: 0, amount: each(one, amounts.max_amount) }) fails _
  expect items.substitutes_for(Portion { item: 2, amount: 1_000_000_000 }) fails _
}

test "mistakes in the catalog" {
  expect complaint("Rice,A,sack,5 kg,none\nrice,B,bag,1 kg,9")
    == "catalog.csv, line 3: rice is listed twice, so keep only the pack to order, or use --cheapest"
  expect complaint("Rice,A,sack,0 kg,9") == "catalog.csv, line 2: contents: must be more than 0"
  expect complaint(" ,A,sack,5 kg,9") == "catalog.csv, line 2: item: can't be blank"
  expect complaint("Rice,A,sack,5 kg,{each("", "0", "-1", "1.5", "99999999999")}")
    == "catalog.csv, line 2: shelf_days: must be a number of days from 1, or the word none"
}

test "mistakes in the stock" {
  expect complaint(stock: "Rice,5 kg,{each("", "01/02/2027")}")
    == "stock.csv, line 2: use_by: must be a date, such as 2026-01-02, or the word none"
  expect complaint(stock: "Rice,5,none")
    == "stock.csv, line 2: amount: the unit has to be g, kg, oz, lb, ml, l, each, dozen or can"
  expect complaint("Peas,A,case,24 x 400 g,700", "Peas,9 cans,none")
    == "stock.csv, line 2: Peas is given by the can here, but by weight in catalog.csv, line 2"
}

test "mistakes in the substitutes" {
  expect complaint(substitutes: "a,1 kg,A,2 kg")
    == "substitutes.csv, line 2: a can't replace itself"
  expect complaint(substitutes: "a,1 kg,b,1 kg\na,1 kg,b,2 kg")
    == "substitutes.csv, line 3: b is already a substitute for a"
}

const priced_headings = "item,supplier,pack,contents,shelf_days,price"

fn offers_in(text: Str, is_priced: Bool = true) -> List<Offer> {
  var items = Items()
  departure = time.Date.from_day_number(10)
  if is_priced {
    items.read_priced_catalog(text, departure)
  } else {
    items.read_catalog(text, departure)
  }

  items.list.flat_map(item => item.offers)
}

fn priced_complaint(rows: Str, headings: Str = priced_headings) -> Text {
  _ = offers_in("{headings}\n{rows}") catch mistake { return mistake.describe() }
  "accepted"
}

test "each of an item's rows has its own pack, date and price" {
  rows = "Milk,Dairy,crate,6 x 2 l,4,18\n\nMILK,Grocer,carton,10 l,none, 30.5"
  expect offers_in("{priced_headings}\n{rows}") == [
    Offer {
      supplier: "Dairy",
      pack: "crate, 6 x 2 l",
      size: 12 * one,
      use_by: 13,
      price: 1800,
      line: 2,
    },
    Offer {
      supplier: "Grocer",
      pack: "carton, 10 l",
      size: 10 * one,
      use_by: no_date,
      price: 3050,
      line: 4,
    },
  ]
}

test "suppliers are spelled as they first were, but only if the prices are read" {
  text = "{priced_headings}\nRice,Émile  Ltd,bag,1 kg,9,1\nOats,éMILE LTD,bag,1 kg,9,1"
  expect offers_in(text).map(offer => offer.supplier) == ["Émile Ltd", "Émile Ltd"]
  expect offers_in(text, is_priced: false).map(offer => offer.supplier)
    == ["Émile Ltd", "éMILE LTD"]
}

test "prices that aren't read can't be mistakes" {
  text = "{priced_headings},price\nRice,A,bag,1 kg,9,ask,"
  expect offers_in(text, is_priced: false).map(offer => offer.price) == [0]
}

test "mistakes in the prices" {
  expect priced_complaint("Rice,A,sack,5 kg,9,1\nOats,A,bag,1 kg,9,{each("", "0", "1.005")}")
    == "catalog.csv, line 3: price: must be a number from 0.01 to 1000000, with at most two decimals"
  expect priced_complaint("Rice,A,sack,5 kg,9", "\nitem,supplier,pack,contents,shelf_days")
    == "catalog.csv, line 2: there's no price column"
  expect priced_complaint("1,Rice,A,sack,5 kg,9,2", "Price,{priced_headings}")
    == "catalog.csv, line 1: two columns have the same name"
}

test "a row can't repeat an earlier one's item, supplier, pack and contents" {
  earlier = "Rice,Mill,sack,25 kg,9,40\nRice,Mill,bag,5 kg,9,10"
  expect priced_complaint("{earlier}\nrice,MILL,Sack,25 KG,none,38")
    == "catalog.csv, line 4: rice is listed twice with this supplier, pack and contents"

  other = each(
    "Oats,Mill,sack,25 kg",
    "Rice,B,sack,25 kg",
    "Rice,Mill,bag,25 kg",
    "Rice,Mill,sack,5 x 5 kg",
  )
  expect priced_complaint("{earlier}\n{other},9,40") == "accepted"
}

test "an item may have ten rows, and no more" {
  ten = List
    .filled_by(10, at => "Rice,A,sack,{at + 1} kg,9,1\nOats,A,sack,{at + 1} kg,9,1\n")
    .join("")
  expect priced_complaint(ten) == "accepted"
  expect priced_complaint(ten + "Rice,B,bag,1 kg,9,1")
    == "catalog.csv, line 22: Rice has more than 10 rows"
}

// Each row's price is its line's number, and the empty rows put the lines out of step with the
// rows.
test "in a long catalog, each row has its own price" {
  var text = "price,item,supplier,pack,contents,shelf_days\n"
  for line in 2..=500 {
    text.add(if line % 7 == 0 { ",,\n" } else { "{line},Item {line % 99},A,bag,{line} g,9\n" })
  }

  offers = offers_in(text)
  expect offers.size == 428
  for offer in offers {
    expect (offer.pack, offer.price) == ("bag, {offer.line} g", offer.line * 100)
  }
}

test "a catalog's headings and blank names are checked before its prices" {
  expect priced_complaint("Rice,A,sack,5 kg,9,”\nOats,,bag,1 kg,9,1")
    == "catalog.csv, line 3: supplier: can't be blank"
  expect priced_complaint("Rice,,sack,5 kg,9", "item,supplier,pack,contents,shelf_days")
    == "catalog.csv, line 2: supplier: can't be blank"
  expect priced_complaint("Rice,A,sack", "item,supplier,pack")
    == "catalog.csv: the first line needs the headings item,supplier,pack,contents,shelf_days"
}

test "a ditto mark for a price is found before an earlier row's wrong amount" {
  expect priced_complaint("Rice,A,sack,0 kg,9,1\nOats,A,bag,1 kg,9,”")
    == "catalog.csv, line 3: price: can't be a ditto mark, so write the cell out"
}
