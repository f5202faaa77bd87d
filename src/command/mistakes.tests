// A mistake in the options or the files gives exit code 2, its message, and no order.
import server/scenarios { run_command }
import ../files { Rows, headings }
import ./helpers {
  expect_ditto, expect_open_quote, five_days, priced_ship, refusal, small_ship, ten_days, two_menus,
  week, with_rows,
}

const too_long = "a voyage is at most 1,000 days, from --depart through the last reserve day"

test "a wrong option gives 2, and no order" with scenarios {
  (dates, message) = each(
    ("--arrive 2027-01-31 --reserve-days 2", "--arrive is before --depart"),
    ("--arrive 2027-02-05 --reserve-days -1", "--reserve-days: can't be negative"),
    ("--arrive 2027-02-05 --reserve-days 9223372036854775807", too_long),
    ("--arrive 2027-02-05", "--reserve-days is needed"),
  )

  with_rows(two_menus, () => {
    expect run_command("ship --depart 2027-02-01 {dates}") == refusal("{message} (see --help)")
  })
}

// There's no such folder as boat, so the length is refused before any file is read.
test "a longer voyage gives 2, and no order" with scenarios {
  dates = each(
    "2029-10-23 --reserve-days 5",
    "2207-02-19 --reserve-days 4",
    "9027-02-19 --reserve-days 4",
  )
  folder = each("ship", "boat")
  with_rows(small_ship, () => {
    expect run_command("{folder} --depart 2027-02-01 --arrive {dates}")
      == refusal("{too_long} (see --help)")
  })
}

test "the reserve can't run past the year 9999" with scenarios {
  with_rows(two_menus, () => {
    expect run_command("ship --depart 9999-12-30 --arrive 9999-12-31 --reserve-days 1")
      == refusal("--reserve-days runs past the year 9999 (see --help)")
  })
}

test "a wrong or missing currency option gives 2, and is named" with scenarios {
  bad_rate = "--rate must be a plain number from 0.000001 to 100000, with at most six decimals"
  bad_code = "--currency: must be three letters from A to Z, such as USD"
  (options, message) = each(
    ("--currency USD --rate 0.75", "--currency and --rate need --cheapest"),
    ("--currency USD", "--currency and --rate need --cheapest"),
    ("--rate 0.75", "--currency and --rate need --cheapest"),
    ("--cheapest --currency USD", "--currency needs --rate"),
    ("--cheapest --rate 0.75", "--rate needs --currency"),
    ("--cheapest --currency USD --rate 0", bad_rate),
    ("--cheapest --currency USD --rate -1", bad_rate),
    ("--cheapest --currency USD --rate=", bad_rate),
    ("--cheapest --currency US$ --rate 0.75", bad_code),
    ("--cheapest --currency US --rate 0.75", bad_code),
    ("--cheapest --currency USDT --rate 0.75", bad_code),
    ("--cheapest --currency Ré --rate 0.75", bad_code),
    ("--cheapest --currency= --rate 0.75", bad_code),
  )

  with_rows(priced_ship, () => {
    expect run_command("{five_days} {options}") == refusal("{message} (see --help)")
  })
}

test "a missing file gives 2, and no order" with scenarios {
  with_rows(two_menus, () => {
    expect run_command(week.replace("ship", "boat"))
      == refusal("boat/crew.csv: no such file or folder")
  })
}

test "a mistake in a file gives 2, and no order" with scenarios {
  with_rows(Rows { ..two_menus, crew: "2027-02-01,-4" }, () => {
    expect run_command(week) == refusal("crew.csv, line 2: crew: must be 0 to 100000")
  })
}

test "an item in two measures is named with both of its lines" with scenarios {
  rows = Rows {
    ..priced_ship,
    stock: "Peas,9 cans,none",
    catalog: "Rice,Grocer,bag,5 kg,none,10.50\nPeas,Grocer,case,24 x 400 g,700,30",
  }

  with_rows(rows, () => {
    expect run_command(ten_days) == refusal(
      "stock.csv, line 2: Peas is given by the can here, but by weight in catalog.csv, line 3"
    )
  })
}

test "--cheapest needs a price column, and names the headings' line" with scenarios {
  with_rows(Rows { ..small_ship, catalog_headings: "\n{headings(:catalog)}" }, () => {
    expect run_command("{ten_days} --cheapest")
      == refusal("catalog.csv, line 2: there's no price column")
  })
}

test "an item's second row needs --cheapest" with scenarios {
  with_rows(Rows { ..priced_ship, ingredients: "Lunch,1,Rice,290 g" }, () => {
    expect run_command(ten_days) == refusal(
      "catalog.csv, line 3: Rice is listed twice, so keep only the pack to order, or use --cheapest"
    )

    expect run_command("{ten_days} --cheapest").stdout.contains("Grocer    Rice      2  bag, 5 kg")
  })
}

test "a wrong price or a repeated row gives 2, and no order" with scenarios {
  (rest, message) = each(
    ("10.505", "line 3: price: must be a number from 0.01 to 1000000, with at most two decimals"),
    (
      "10.50\nrice,GROCER,Sack,25 kg,365,38",
      "line 4: rice is listed twice with this supplier, pack and contents",
    ),
  )

  rows = "Rice,Grocer,sack,25 kg,none,40\nRice,Grocer,bag,5 kg,none,{rest}"
  with_rows(Rows { ..priced_ship, catalog: rows }, () => {
    expect run_command("{ten_days} --cheapest") == refusal("catalog.csv, {message}")
  })
}

// The meals use 58 kg of each, which is just 100,000 times 0.58 g.
test "the meals can use 100,000 of any of several packs, and no more" with scenarios {
  (rice, oats, error) = each(
    ("0.58 g", "0.58 g", ""),
    ("0.579999 g", "0.58 g", "line 5: the meals use more than 100,000 of this pack of Rice"),
    ("0.1 g", "0.5 g", "line 4: the meals use more than 100,000 of this pack of Oats"),
  )

  rows = Rows {
    ..priced_ship,
    ingredients: "Lunch,1,Rice,290 g\nLunch,1,Oats,290 g\nLunch,1,Salt,290 g",
    stock: each("", "Rice,50 kg,none\nOats,60 kg,none"),
    catalog: """
      Salt,Grocer,grain,0.001 g,none,1
      Rice,Grocer,sack,25 kg,none,40
      Oats,Grocer,pinch,{oats},none,1
      Rice,Grocer,pinch,{rice},none,1
      Oats,Grocer,sack,25 kg,none,40
      """,
  }

  with_rows(rows, () => {
    result = run_command("{ten_days} --cheapest")
    if error.is_empty() {
      expect result.exit_code == 0 and result.stdout.contains("58000000.00")
    } else {
      expect result == refusal("catalog.csv, {error}")
    }
  })
}

test "the pack that's too small is named by its own line, past an empty one" with scenarios {
  catalog = """
    Rice,Grocer,sack,25 kg,none,40
    Rice,Grocer,spoon,0.2 g,none,0.01

    Rice,Grocer,pinch,0.1 g,none,0.01
    """

  with_rows(Rows { ..priced_ship, catalog }, () => {
    expect run_command("{ten_days} --cheapest")
      == refusal("catalog.csv, line 5: the meals use more than 100,000 of this pack of Rice")
  })
}

test "quote marks can't give expired food a later row's date" with scenarios {
  lots = """
    item,amount,store,shelf,checked,use_by
    Rice,1 kg,Dry,A,Tan,none
    Rice,20 kg,",",",2027-01-20
    Oil,5 l,Dry,B,Lim,none
    Beef,5 kg,",",",2027-06-01
    """

  expect_open_quote("stock.csv", 3, lots)
}

test "quote marks can't lose people from the crew list" with scenarios {
  counts = """
    date,crew,port,agent,note
    2027-02-01,20,Singapore,Lim,full crew
    2027-02-03,21,",","
    2027-02-05,40,",","
    """

  expect_open_quote("crew.csv", 3, counts)
}

test "a note that lacks its closing quote can't hide a dish" with scenarios {
  dishes = """
    menu,day,item,per_person,note
    Lunch,1,Rice,100 g,"washed, then steamed
    Lunch,1,Beef,200 g,cut to 1"
    """

  expect_open_quote("ingredients.csv", 2, dishes)
}

test "a real note of several lines is refused too" with scenarios {
  expect_open_quote("crew.csv", 2, "date,crew,note\n2027-02-01,20,\"Joining:\nTan\"\n")
}

test "a ditto mark isn't taken for a supplier" with scenarios {
  rows = [
    "Oil,Grocer,can,5 l,none,10",
    `Rice,"""",bag,5 kg,none,10.50`,
    "Pork,Cold,box,10 kg,none,50",
    `Beef,"""",box,10 kg,none,80`,
  ]

  expect_ditto(rows.join("\n"), 3, "supplier")
}

test "a ditto mark isn't taken for an item" with scenarios {
  expect_ditto("Rice,Grocer,bag,5 kg,none,10.50\n”,Grocer,sack,25 kg,none,20", 3, "item")
}
