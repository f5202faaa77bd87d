// Lists an order's lines, and adds up what they cost.
import big
import unicode
import ./currency { Converted, Rate, nearest_cent }
import ./mix { Mix, Packs, cost_of }
import ./money { Cents }
import ./voyage { Item, Offer }

pub data Line { item: Text, offer: Offer, packs: Packs }

pub fn Line.cost(self) -> Cents { @packs * @offer.price }

pub spec fn exact_cost(line: Line) -> Int { line.packs * line.offer.price }

pub spec fn total_cost(items: [Item], packs: [Mix]) -> Int {
  require packs.size == items.size

  range_list(0, items.size).sum(at => cost_of(items[at].offers, packs[at]))
}

// Returns the lines by supplier, then by item, and then in the order of the catalog.
pub fn lines(items: [Item], packs: [Mix]) -> List<Line> {
  require packs.size == items.size

  // All that's bought has a line, and nothing else has.
  claim result.size == packs.sum(mix => mix.count(count => count > 0))
  claim every at, item in items {
    every row, count in packs[at] {
      if count > 0 {
        result.has(Line { item: item.name, offer: item.offers[row], packs: count })
      }
    }
  }

  claim result.sum(line => exact_cost(line)) == total_cost(items, packs)

  var found = List<Line>()
  for at, item in items { found.append(lines_of(item, packs[at])) }
  found.sort_by(line => (unicode.name_key(line.offer.supplier), unicode.name_key(line.item)))
  found
}

fn lines_of(item: Item, mix: [Packs]) -> List<Line> {
  require mix.size == item.offers.size

  var found = List<Line>()
  for row, offer in item.offers {
    if mix[row] > 0 { found.push(Line { item: item.name, offer, packs: mix[row] }) }
  }

  found
}

pub spec fn billed_for(line: Line, rate: Rate) -> Int { nearest_cent(exact_cost(line), rate) }

pub spec fn lines_from(supplier: Str, ordered: [Line]) -> [Line] {
  ordered.filter(line => line.offer.supplier == supplier)
}

// Returns each supplier's lines, with the suppliers in the order of their first lines.
pub fn by_supplier(ordered: [Line]) -> Map<Text, List<Line>> {
  claim every supplier: Text {
    result.has(supplier) == ordered.any(line => line.offer.supplier == supplier)
  }

  claim every supplier, own in result { own == lines_from(supplier, ordered) }

  // The suppliers' parts add up to the whole, in either currency.
  claim result.values().sum(own => own.sum(line => exact_cost(line)))
    == ordered.sum(line => exact_cost(line))

  claim every rate: Rate {
    result.values().sum(own => own.sum(line => billed_for(line, rate)))
      == ordered.sum(line => billed_for(line, rate))
  }

  var grouped = Map<Text, List<Line>>()
  for at, line in ordered {
    invariant every rate: Rate {
      grouped.values().sum(own => own.sum(each => billed_for(each, rate)))
        == ordered[..at].sum(each => billed_for(each, rate))
    }

    grouped.get_or_insert(line.offer.supplier, []).push(line)
  }

  grouped
}

pub fn total(ordered: [Line]) -> Cents {
  claim result == ordered.sum(line => exact_cost(line))

  ordered.sum(line => line.cost())
}

// Converts each line and then adds, since converting a sum can differ from that by some cents.
pub fn converted_total(ordered: [Line], rate: Rate) -> Converted {
  claim result.value() == ordered.sum(line => billed_for(line, rate))

  // Rounding never costs the owner, or the desk, more than half a cent for each line.
  claim (result.value() * 1_000_000 - ordered.sum(line => exact_cost(line)) * rate.millionths).abs()
    <= ordered.size * 500_000

  var sum = big.Integer.from_int(0)
  for line in ordered { sum = sum.add(rate.convert(line.cost())) }
  sum
}
