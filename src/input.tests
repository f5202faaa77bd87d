import ./amounts { one }
import ./voyage { Portion }

// The ship departs on 1970-01-11.
const schedule = Schedule { departure: 10, arrival: 12, last_day: 13 }

fn texts_of(
  crew: Str = "1970-01-11,20",
  menus: Str = "Lunch,2,1970-01-01",
  ingredients: Str = "lunch,2,Kale,100 g",
) -> Texts {
  Texts {
    crew: "date,crew\n{crew}",
    menus: "menu,cycle_days,day_one\n{menus}",
    ingredients: "menu,day,item,per_person\n{ingredients}",
    stock: "item,amount,use_by\n",
    catalog: "item,supplier,pack,contents,shelf_days\nPeas,A,bag,1 kg,300",
    substitutes: "item,amount,substitute,substitute_amount\nKale,2 lb,Peas,1 lb",
  }
}

fn complaint(texts: Texts) -> Text {
  _ = read_voyage(texts, schedule) catch mistake { return mistake.describe() }
  "accepted"
}

test "the files make a voyage" {
  found = read_voyage(texts_of(), schedule)
  kale = Ingredient {
    cycle_day: 2,
    wanted: Portion { item: 1, amount: one / 10 },
    substitutes: [Portion { item: 0, amount: one / 20 }],
  }

  expect found.crew == [CrewCount { since: 10, crew: 20 }]
  expect found.menus == [Menu { name: "Lunch", cycle_days: 2, day_one: 0, ingredients: [kale] }]
  expect found.items.map(item => item.name) == ["Peas", "Kale"]
}

test "an item is spelled as in the catalog, whatever the other files call it" {
  texts = Texts {
    ..texts_of(ingredients: "Lunch,1,peas,1 g"),
    stock: "item,amount,use_by\nPEAS,1 kg,none",
  }

  expect read_voyage(texts, schedule).items.map(item => item.name) == ["Peas", "Kale"]
}

test "mistakes in the crew list" {
  expect complaint(texts_of(crew: each("", "1970-01-12,20")))
    == "crew.csv: there's no count on or before the departure, 1970-01-11"
  expect complaint(texts_of(crew: "1970-01-11,20\n1970-01-11,21"))
    == "crew.csv, line 3: 1970-01-11 is listed twice"
  expect complaint(texts_of(crew: "1970-01-11,{each(-1, 100_001)}"))
    == "crew.csv, line 2: crew: must be 0 to 100000"
}

test "mistakes in the menus" {
  expect complaint(texts_of(menus: "")) == "menus.csv: there are no menus"
  expect complaint(texts_of(menus: "Lunch,0,1970-01-01"))
    == "menus.csv, line 2: cycle_days: must be at least 1"
  expect complaint(texts_of(menus: "Lunch,2,1970-01-01\nLUNCH,3,1970-01-01"))
    == "menus.csv, line 3: LUNCH is listed twice"
}

test "mistakes in the ingredients" {
  expect complaint(texts_of(ingredients: "")) == "ingredients.csv: nothing is listed for Lunch"
  expect complaint(texts_of(ingredients: "Tea,1,Kale,1 g"))
    == "ingredients.csv, line 2: Tea isn't in menus.csv"
  expect complaint(texts_of(ingredients: "Lunch,3,Kale,1 g"))
    == "ingredients.csv, line 2: Lunch has a 2-day cycle, so no day 3"
  expect complaint(texts_of(ingredients: "Lunch,1,Kale,0 g"))
    == "ingredients.csv, line 2: per_person: must be more than 0"
}
