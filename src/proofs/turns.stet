// Shows that food which isn't eaten makes no difference to a day, and bounds what is eaten.
part of turns

// `less` is no more than `more` of any item, but holds all that's taken as `more` goes down to
// `left`.
spec fn holds_taken(less: [Int], more: [Int], left: [Int]) -> Bool {
  less.size == more.size == left.size
    and every item in 0..less.size { more[item] - left[item] <= less[item] <= more[item] }
}

spec fn took_alike(less: [Int], less_left: [Int], more: [Int], more_left: [Int]) -> Bool {
  less.size == less_left.size == more.size == more_left.size
    and every item in 0..less.size { less[item] - less_left[item] == more[item] - more_left[item] }
}

proof fn one_is_same(dish: Dish, more: [Int], less: [Int], portion: Portion) {
  require holds_taken(less, more, serve_one(dish, more, portion).left)
  claim serve_one(dish, less, portion).dish == serve_one(dish, more, portion).dish
  claim took_alike(
    less,
    serve_one(dish, less, portion).left,
    more,
    serve_one(dish, more, portion).left,
  )

  // Less food can't make more servings, and it still makes all those that were taken.
  prove if portion.item < more.size {
    less[portion.item] / portion.amount <= more[portion.item] / portion.amount
  }
}

proof fn each_is_same(dish: Dish, more: [Int], less: [Int], portions: [Portion]) {
  require holds_taken(less, more, serve_each(dish, more, portions).left)
  claim serve_each(dish, less, portions).dish == serve_each(dish, more, portions).dish
  claim took_alike(
    less,
    serve_each(dish, less, portions).left,
    more,
    serve_each(dish, more, portions).left,
  )

  if portions.last() is some(last) {
    before = portions[..portions.size - 1]
    each_is_same(dish, more, less, before)
    so_far = serve_each(dish, more, before)
    one_is_same(so_far.dish, so_far.left, serve_each(dish, less, before).left, last)
  }
}

proof fn round_is_same(dishes: [Dish], more: [Int], less: [Int], lists: [List<Portion>]) {
  require lists.size <= dishes.size
    and holds_taken(less, more, serve_round(dishes, more, lists).left)
  claim serve_round(dishes, less, lists).dishes == serve_round(dishes, more, lists).dishes
  claim took_alike(
    less,
    serve_round(dishes, less, lists).left,
    more,
    serve_round(dishes, more, lists).left,
  )

  if lists.last() is some(last) {
    at = lists.size - 1
    round_is_same(dishes, more, less, lists[..at])
    each_is_same(
      dishes[at],
      serve_round(dishes, more, lists[..at]).left,
      serve_round(dishes, less, lists[..at]).left,
      last,
    )
  }
}

proof fn all_is_same(needs: [Need], more: [Int], less: [Int]) {
  require holds_taken(less, more, serve_all(needs, more).left)
  claim serve_all(needs, less).dishes == serve_all(needs, more).dishes
  claim took_alike(less, serve_all(needs, less).left, more, serve_all(needs, more).left)

  round_is_same(unserved(needs), more, less, own_items(needs))
  first = serve_round(unserved(needs), more, own_items(needs))
  round_is_same(
    first.dishes,
    first.left,
    serve_round(unserved(needs), less, own_items(needs)).left,
    substitutes(needs),
  )
}

proof fn each_takes_at_most_asked(
  dish: Dish,
  left: [Int],
  portions: [Portion],
  servings: Headcount,
  item: Int,
) {
  require dish.missing <= servings and 0 <= item < left.size
  claim left[item] - serve_each(dish, left, portions).left[item]
    <= asked_of(portions, servings, item)

  if portions.last() is some(last) {
    before = portions[..portions.size - 1]
    each_takes_at_most_asked(dish, left, before, servings, item)
  }
}

proof fn round_takes_at_most_asked(
  needs: [Need],
  dishes: [Dish],
  left: [Int],
  lists: [List<Portion>],
  item: Int,
) {
  require lists.size <= dishes.size == needs.size and 0 <= item < left.size
  require every at, dish in dishes { dish.missing <= needs[at].servings }
  claim left[item] - serve_round(dishes, left, lists).left[item]
    <= range_list(0, lists.size).sum(at => asked_of(lists[at], needs[at].servings, item))

  if lists.last() is some(last) {
    at = lists.size - 1
    round_takes_at_most_asked(needs, dishes, left, lists[..at], item)
    each_takes_at_most_asked(
      dishes[at],
      serve_round(dishes, left, lists[..at]).left,
      last,
      needs[at].servings,
      item,
    )
  }
}

proof fn all_takes_at_most_asked(needs: [Need], in_date: [Int], item: Int) {
  require 0 <= item < in_date.size
  claim in_date[item] - serve_all(needs, in_date).left[item] <= asked(needs, item)

  round_takes_at_most_asked(needs, unserved(needs), in_date, own_items(needs), item)
  first = serve_round(unserved(needs), in_date, own_items(needs))
  round_takes_at_most_asked(needs, first.dishes, first.left, substitutes(needs), item)
  prove asked(needs, item)
    == range_list(0, needs.size).sum(at => asked_of(own_items(needs)[at], needs[at].servings, item))
      + range_list(0, needs.size)
        .sum(at => asked_of(substitutes(needs)[at], needs[at].servings, item))
}
