// A menu whose ingredient on day n of its cycle is item `first_item + n`.
fn numbered_menu(cycle_days: DayCount, day_one: Day, first_item: Size) -> Menu {
  var menu = Menu { name: "menu", cycle_days, day_one }
  for cycle_day in 1..=cycle_days {
    wanted = Portion { item: first_item + cycle_day, amount: 1 }
    menu.ingredients.push(Ingredient { cycle_day, wanted })
  }

  menu
}

fn voyage_with(counts: [(Day, Headcount)], menus: [Menu] = []) -> Voyage {
  Voyage {
    schedule: Schedule { departure: 10, arrival: 14, last_day: 17 },
    crew: counts.map(((since, crew)) => CrewCount { since, crew }),
    menus,
    items: [],
  }
}

fn Voyage.daily_crew(self) -> List<Int> { List.filled_by(8, offset => Int(@crew_on(10 + offset))) }

test "a count holds until the next, whatever order they're listed in" {
  voyage = voyage_with([(13, 25), (3, 20), (11, 18), (1, 99), (400, 7)])
  expect voyage.daily_crew() == [20, 18, 18, 25, 25, 25, 25, 25]
}

test "those who sign off in port are fed through the reserve, and so are those who join" {
  expect voyage_with([(10, 20), (14, 12)]).daily_crew() == [20, 20, 20, 20, 20, 20, 20, 20]
  expect voyage_with([(10, 20), (13, 12)]).daily_crew() == [20, 20, 20, 12, 12, 12, 12, 12]
  expect voyage_with([(10, 20), (16, 23)]).daily_crew() == [20, 20, 20, 20, 20, 20, 23, 23]
  expect voyage_with([(10, 20), (14, 23), (16, 9)]).daily_crew() == [20, 20, 20, 20, 23, 23, 20, 20]
}

test "there's no count before the first" {
  expect listed_crew([CrewCount { since: 5, crew: 20 }], 4) is none
  expect listed_crew([], 4) is none
}

test "each menu turns on its own cycle, before its day one as well as after" {
  voyage = voyage_with([(10, 20)], [numbered_menu(2, 9, 0), numbered_menu(3, 14, 10)])
  items = List.filled_by(6, offset => {
    voyage.needs_on(10 + offset).map(need => need.ingredient.wanted.item)
  })

  expect items == [[2, 13], [1, 11], [2, 12], [1, 13], [2, 11], [1, 12]]
  expect voyage.needs_on(10).map(need => (need.menu, need.servings)) == [(0, 20), (1, 20)]
}
