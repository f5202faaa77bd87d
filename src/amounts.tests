test "each unit has its legal size" {
  expect parse("1 kg") == Quantity { amount: one, measure: :weight }
  expect parse("1 l") == Quantity { amount: one, measure: :volume }
  expect parse("1 each") == Quantity { amount: one, measure: :pieces }
  expect parse("1 can") == Quantity { amount: one, measure: :cans }
  expect parse("1000 g") == parse("1 kg")
  expect parse("1 lb") == parse("453.59237 g")
  expect parse("16 oz") == parse("1 lb")
  expect parse("0.000016 oz") == parse("0.000001 lb")
  expect parse("250 ml") == parse("0.25 litres")
  expect parse("2.5 dozen") == parse("30 pcs")
}

test "a unit is the same however it's spelled" {
  (usual, others) = each(
    ("g", "gram grams"),
    ("kg", "kgs kilo kilos"),
    ("oz", "ounce ounces"),
    ("lb", "lbs pound pounds"),
    ("l", "litre litres liter liters"),
    ("each", "ea pc pcs piece pieces"),
    ("dozen", "dozens doz"),
    ("can", "cans tin tins"),
  )

  for other in others.words() { expect parse("3 {other}") == parse("3 {usual}") }
}

test "a case of cans is multiplied out" {
  expect parse("24 x 400 g") == parse("9.6 kg")
  expect parse("3X24×400G") == parse("28.8 kilos")
  expect parse(" 6 x 104 oz ") == parse("39 lb")
  expect parse("0 x 1 kg") == parse("0 g")
}

test "an unclear amount is refused" {
  expect parse(
    each("", "kg", "-1 kg", "1,500 g", "1 500 g", "1/2 lb", "0.0000001 g")
  ) fails :bad_number
  expect parse(each("x 1 kg", "1.5 x 1 kg", "-2 x 1 kg", "400 g x 24")) fails _
  expect parse(each("5", "5 stone", "5 kg net", "1e3 g", "2 gal", "2 box")) fails :unknown_unit
}

test "an amount is at most a million" {
  expect parse("1000000 kg").amount == max_amount
  expect parse(
    each("1000000.000001 kg", "2 x 500001 l", "999999999999999999 x 1000 kg")
  ) fails :too_large
}

test "any case of pounds is the same in ounces" (cans: u8, pounds: u8) {
  expect parse("{cans} x {pounds} lb") == parse("{Int(cans) * pounds * 16} oz")
}
