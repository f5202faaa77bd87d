// Writes the report's ORDER and COST.
import ./bill { Line, exact_cost, owed_to }
import ./currency { Rate }
import ./layout { Column, left, right, section }
import ./mix { Mix }
import ./money { Cents }
import ./voyage { Item, Pricing, Voyage }

pub fn order(voyage: Voyage, packs: [Mix]) -> Text {
  rows = order_rows(voyage.items, packs, voyage.pricing)
  if rows.is_empty() { return "ORDER\nNothing to order.\n" }
  var columns: List<Column> = [left("Supplier"), left("Item"), right("Packs"), left("Pack")]
  if voyage.pricing is not :unpriced { columns.push(right("Price")) }
  section("ORDER", columns + cost_columns(voyage.pricing), rows)
}

fn cost_columns(pricing: Pricing) -> List<Column> {
  match pricing {
    :unpriced => []
    :priced => [right("Cost")]
    :converted(owners) => [right("Cost"), right("Cost in {owners.code.upper_ascii()}")]
  }
}

fn order_rows(items: [Item], packs: [Mix], pricing: Pricing) -> List<List<Text>> {
  require packs.size == items.size

  // All that the plan buys has a row, and nothing else has.
  claim result.size == packs.sum(mix => mix.count(count => count > 0))
  claim every at, item in items {
    every row, count in packs[at] {
      if count > 0 {
        line = Line { item: item.name, offer: item.offers[row], packs: count }
        result.any(cells => orders(cells, line, pricing))
      }
    }
  }

  // With a rate, each row ends with its own line's cost, converted.
  claim if pricing is :converted(owners) {
    every at, line in bill.lines(items, packs) {
      result[at][6] == currency.text(owners.rate.convert(line.cost()))
    }
  }

  bill.lines(items, packs).map(line => order_row(line, pricing))
}

fn order_row(line: Line, pricing: Pricing) -> List<Text> {
  claim orders(result, line, pricing)
  claim if pricing is :converted(owners) {
    result[6] == currency.text(owners.rate.convert(line.cost()))
  }

  var row: List<Text> = [line.offer.supplier, line.item, "{line.packs}", line.offer.pack]
  if pricing is :unpriced { return row }
  row += [money.text(line.offer.price), money.text(line.cost())]
  if pricing is :converted(owners) { row.push(currency.text(owners.rate.convert(line.cost()))) }
  row
}

spec fn orders(row: [Text], line: Line, pricing: Pricing) -> Bool {
  row.size == (match pricing {
    :unpriced => 4
    :priced => 6
    :converted(_) => 7
  })
    and row[..4] == [line.offer.supplier, line.item, "{line.packs}", line.offer.pack]
    and if pricing is not :unpriced {
      shows(row[4], line.offer.price) and shows(row[5], exact_cost(line))
    }
}

spec fn shows(cell: Str, cents: Int) -> Bool {
  Cents.of(cents) is some(fitting) and cell == money.text(fitting)
}

pub fn costs(voyage: Voyage, packs: [Mix]) -> Text {
  rows = match voyage.pricing {
    :unpriced => return ""
    :priced => cost_rows(bill.lines(voyage.items, packs))
    :converted(owners) => converted_cost_rows(bill.lines(voyage.items, packs), owners.rate)
  }

  section("COST", [left("Supplier")] + cost_columns(voyage.pricing), rows)
}

fn cost_rows(lines: [Line]) -> List<List<Text>> {
  // The last row has the sum of all the lines, and each other has that of one supplier's.
  claim result.is_empty() == lines.is_empty()
  claim if result.last() is some(total) {
    total[0] == "Total" and shows(total[1], lines.sum(line => exact_cost(line)))
  }

  claim every at in 0..result.size - 1 {
    lines.any(line => line.offer.supplier == result[at][0])
      and shows(result[at][1], owed_to(result[at][0], lines))
  }

  // No supplier is left out, or is there twice.
  claim every line in lines {
    any at in 0..result.size - 1 { result[at][0] == line.offer.supplier }
  }

  claim every at in 0..result.size - 1 {
    every sooner in 0..at { result[sooner][0] != result[at][0] }
  }

  if lines.is_empty() { return [] }
  owed = bill.by_supplier(lines)
  rows = owed.entry_list().map(entry => cost_row(entry.key, entry.value))
  prove every line in lines { rows.any(row => row[0] == line.offer.supplier) } by {
    prove owed.has(line.offer.supplier)
  }

  rows + [cost_row("Total", owed.values().sum())]
}

fn cost_row(name: Str, cents: Cents) -> List<Text> { [name, money.text(cents)] }

fn converted_cost_rows(lines: [Line], rate: Rate) -> List<List<Text>> {
  // Each row of `cost_rows` gains a last cell, with the total or with its own supplier's part.
  claim result.size == cost_rows(lines).size
  claim every at, row in cost_rows(lines) {
    result[at].size == row.size + 1 and result[at][..row.size] == row
  }

  claim if result.last() is some(total) {
    total.last() == currency.text(bill.converted_total(lines, rate))
  }

  claim every at in 0..result.size - 1 {
    bill.converted_by_supplier(lines, rate).get(result[at][0]) is some(cents)
      and result[at].last() == currency.text(cents)
  }

  rows = cost_rows(lines)
  owed = bill.converted_by_supplier(lines, rate)
  List.filled_by(rows.size, at => {
    // The total is known by its place, since a supplier may be called Total too.
    cents = if at == rows.size - 1 { bill.converted_total(lines, rate) } else { owed[rows[at][0]] }
    rows[at] + [currency.text(cents)]
  })
}
