// Writes the report's ORDER and COST.
import ./bill { Line, billed_for, exact_cost, lines_from }
import ./currency { Converted }
import ./layout { Column, left, right, section }
import ./mix { Mix }
import ./money { Cents }
import ./voyage { Item, Pricing, Voyage }

pub fn order(voyage: Voyage, packs: [Mix]) -> Text {
  rows = order_rows(voyage.items, packs, voyage.pricing)
  if rows.is_empty() { return "ORDER\nNothing to order.\n" }
  var columns: List<Column> = [left("Supplier"), left("Item"), right("Packs"), left("Pack")]
  if voyage.pricing is not :unpriced { columns.push(right("Price")) }
  section("ORDER", columns + cost_columns(voyage.pricing), rows)
}

fn cost_columns(pricing: Pricing) -> List<Column> {
  match pricing {
    :unpriced => []
    :priced => [right("Cost")]
    :converted(owners) => [right("Cost"), right("Cost in {owners.code.upper_ascii()}")]
  }
}

fn order_rows(items: [Item], packs: [Mix], pricing: Pricing) -> List<List<Text>> {
  require packs.size == items.size

  // All that the plan buys has a row, and nothing else has.
  claim result.size == packs.sum(mix => mix.count(count => count > 0))
  claim every at, item in items {
    every row, count in packs[at] {
      if count > 0 {
        line = Line { item: item.name, offer: item.offers[row], packs: count }
        result.any(cells => is_row_of_line(cells, line, pricing))
      }
    }
  }

  // With a rate, each row ends with its own line's cost, converted.
  claim if pricing is :converted(owners) {
    every at, line in bill.lines(items, packs) {
      result[at][6] == currency.text(owners.rate.convert(line.cost()))
    }
  }

  bill.lines(items, packs).map(line => order_row(line, pricing))
}

fn order_row(line: Line, pricing: Pricing) -> List<Text> {
  claim is_row_of_line(result, line, pricing)
  claim if pricing is :converted(owners) {
    result[6] == currency.text(owners.rate.convert(line.cost()))
  }

  var row: List<Text> = [line.offer.supplier, line.item, "{line.packs}", line.offer.pack]
  if pricing is :unpriced { return row }
  row += [money.text(line.offer.price), money.text(line.cost())]
  if pricing is :converted(owners) { row.push(currency.text(owners.rate.convert(line.cost()))) }
  row
}

// The row has the line's supplier, item and packs, and any price and cost.
spec fn is_row_of_line(row: [Text], line: Line, pricing: Pricing) -> Bool {
  row.size == (match pricing {
    :unpriced => 4
    :priced => 6
    :converted(_) => 7
  })
    and row[..4] == [line.offer.supplier, line.item, "{line.packs}", line.offer.pack]
    and if pricing is not :unpriced {
      spells_cents(row[4], line.offer.price) and spells_cents(row[5], exact_cost(line))
    }
}

spec fn spells_cents(cell: Str, cents: Int) -> Bool {
  Cents.of(cents) is some(fitting) and cell == money.text(fitting)
}

pub fn costs(voyage: Voyage, packs: [Mix]) -> Text {
  if voyage.pricing is :unpriced { return "" }
  rows = cost_rows(bill.lines(voyage.items, packs), voyage.pricing)
  section("COST", [left("Supplier")] + cost_columns(voyage.pricing), rows)
}

fn cost_rows(lines: [Line], pricing: Pricing) -> List<List<Text>> {
  // The last row has the sums of all the lines, and each other has those of one supplier's.
  claim result.is_empty() == lines.is_empty()
  claim if result.last() is some(total) {
    total[0] == "Total" and has_sums_of(total, lines, pricing)
  }

  claim every at in 0..result.size - 1 {
    lines.any(line => line.offer.supplier == result[at][0])
      and has_sums_of(result[at], lines_from(result[at][0], lines), pricing)
  }

  // No supplier is left out, or is there twice.
  claim every line in lines {
    any at in 0..result.size - 1 { result[at][0] == line.offer.supplier }
  }

  claim every at in 0..result.size - 1 {
    every sooner in 0..at { result[sooner][0] != result[at][0] }
  }

  if lines.is_empty() { return [] }
  suppliers = bill.by_supplier(lines)
  rows = suppliers.map((supplier, own) => cost_row(supplier, own, pricing))
  prove every line in lines { rows.any(row => row[0] == line.offer.supplier) } by {
    prove suppliers.has(line.offer.supplier)
  }

  rows + [cost_row("Total", lines, pricing)]
}

fn cost_row(name: Str, lines: [Line], pricing: Pricing) -> List<Text> {
  claim result[0] == name and has_sums_of(result, lines, pricing)

  var row: List<Text> = [name, money.text(bill.total(lines))]
  if pricing is :converted(owners) {
    row.push(currency.text(bill.converted_total(lines, owners.rate)))
  }

  row
}

// After its name, the row has what these lines cost, and then any sum of their converted costs.
spec fn has_sums_of(row: [Text], lines: [Line], pricing: Pricing) -> Bool {
  row.size == (if pricing is :converted(_) { 3 } else { 2 })
    and spells_cents(row[1], lines.sum(line => exact_cost(line)))
    and if pricing is :converted(owners) {
      spells_converted(row[2], lines.sum(line => billed_for(line, owners.rate)))
    }
}

spec fn spells_converted(cell: Str, cents: Int) -> Bool {
  any converted: Converted {
    converted.value() == cents and cell == currency.text(converted)
  }
}
