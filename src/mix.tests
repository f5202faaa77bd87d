import ./fixtures { offer }

// Each offer is given as its date, its size and its price.
fn offers_of(rows: [(Day, Int, Int)]) -> List<Offer> {
  rows.map(((use_by, size, price)) => offer(use_by, size, price))
}

fn deficits_of(rows: [(Day, Int)]) -> List<Deficit> {
  rows.map(((since, amount)) => Deficit { since, amount })
}

test "the lowest price for each kilo isn't always the cheapest" {
  rice = offers_of([(99, 25, 4000), (99, 5, 1050)])
  expect cheapest(rice, deficits_of([(1, 58)])) == [2, 2]
  expect cheapest(rice, deficits_of([(1, 66)])) == [3, 0]
  expect cheapest(rice, deficits_of([(1, 15)])) == [0, 3]
  expect cheapest(rice, []) == [0, 0]
}

test "a third offer isn't used, even if it would save money" {
  oats = offers_of([(99, 10, 1800), (99, 3, 690), (99, 1, 260)])
  expect cheapest(oats, deficits_of([(1, 14)])) == [1, 0, 4]
}

test "a cheap pack that spoils early covers only the days through its date" {
  deficits = deficits_of([(1, 40), (2, 30), (3, 20), (4, 10)])
  expect cheapest(offers_of([(2, 10, 1), (4, 10, 900)]), deficits) == [2, 2]
  expect cheapest(offers_of([(99, 10, 900), (3, 10, 1)]), deficits) == [1, 3]
  expect cheapest(offers_of([(0, 10, 1), (4, 10, 900)]), deficits) == [0, 4]
}

test "ties go to the fewest packs, and then to the first offers" {
  flour = offers_of([(99, 5, 1000), (99, 10, 2000), (99, 10, 2000)])
  expect cheapest(flour, deficits_of([(1, 25)])) == [1, 2, 0]
  expect cheapest(offers_of([(99, 4, 7), (99, 5, 7)]), deficits_of([(1, 27)])) == [3, 3]
}

// Tries every mix of at most two offers, in the order in which the last ties are settled.
fn slowly(offers: [Offer], deficits: [Deficit]) -> Mix {
  most = Int(deficits.map(deficit => deficit.amount).max() else 0)
  var enough = List<List<Int>>()
  for first in 0..offers.size {
    for second in first + 1..offers.size {
      for packs in 0..=most {
        var mix = List.filled(offers.size, 0)
        mix[first] = packs
        while mix[second] <= most
            and not deficits.all(deficit => is_covered(offers, mix, deficit)) {
          mix[second] += 1
        }

        if mix[second] <= most { enough.push(mix) }
      }
    }
  }

  best = enough.sorted().reversed().min_by(mix => {
    (List.filled_by(mix.size, at => mix[at] * offers[at].price).sum(), mix.sum())
  })

  (best else panic("one offer keeps")).map(packs => Packs(packs))
}

fn is_covered(offers: [Offer], mix: [Int], deficit: Deficit) -> Bool {
  var good: i128 = 0
  for at, sold in offers {
    if sold.use_by >= deficit.since { good += sold.size * mix[at] }
  }

  good >= deficit.amount
}

type Date = Int where 1 <= it <= 4
type Small = Int where 1 <= it <= 13
type Large = Int where 1 <= it <= 80

test "no other mix is better" (
  drawn: [(Date, Small, Small); 4],
  keeps: Date,
  wanted: [(Date, Large); 3],
) {
  var offers = offers_of(drawn.map(((use_by, size, price)) => (Day(use_by), Int(size), Int(price))))
  offers[keeps - 1].use_by = 4
  deficits = wanted.map(((since, amount)) => Deficit { since, amount })
  expect cheapest(offers, deficits) == slowly(offers, deficits)
}

type Grams = Int where 1 <= it <= 999
type Markup = Int where 0 <= it <= 2
type Lacking = Int where 1 <= it <= 3000

// With prices that nearly follow the sizes, the best count may be anywhere.
test "the few counts that are tried include the best of two sizes" (
  drawn: [(Grams, Markup); 2],
  lacking: Lacking,
) {
  offers = drawn.map(((size, markup)) => offer(99, size, size + markup))
  all = List.filled_by(lacking / drawn[0].0 + 2, count => {
    [count, max(lacking - count * drawn[0].0, 0).ceil_div(drawn[1].0)]
  })

  best =
    all.reversed().min_by(mix => (mix[0] * offers[0].price + mix[1] * offers[1].price, mix.sum()))
  expect cheapest(offers, deficits_of([(1, lacking)])).map(packs => Int(packs))
    == best.map(mix => copy mix[..])
}

// Neighbors in Fibonacci's series give Euclid's algorithm its most steps.
test "few counts are tried, even of 100,000" {
  expect counts_to_try(1_836_311_903, 1_134_903_170, 113_490_317_000_000).size < 60
}
