#!/bin/sh
# Runs $PROGRAM on far more than a ship needs, and on the largest numbers that it accepts.
set -eu

# Checks that the report has this many items, and that each one's printed figures add up.
expect_balanced() {
  sed '1,/^Item  *Unit/d' out | tr -d . | awk -v items="$1" '
    $3 + $4 != $5 + $6 + $7 { print "does not add up: " $0; is_wrong = 1 }
    END { if (NR != items) print "expected " items " items, but got " NR; exit is_wrong || NR != items }'
}

# A year, with 3,000 items in 30,000 lots, and 20 menus of 50 ingredients a day.
mkdir ship
awk 'BEGIN {
  print "date,crew" > "ship/crew.csv"
  for (month = 1; month <= 12; month++) printf "2027-%02d-01,%d\n", month, 900 + 37 * month > "ship/crew.csv"

  print "item,supplier,pack,contents,shelf_days" > "ship/catalog.csv"
  print "item,amount,use_by" > "ship/stock.csv"
  print "item,amount,substitute,substitute_amount" > "ship/substitutes.csv"
  for (item = 0; item < 3000; item++) {
    is_fresh = item < 2000
    printf "i%d,s%d,case,%d x 14.5 oz,%s\n", item, item % 9, 6 + item % 19, (is_fresh ? 3 + item % 90 : "none") > "ship/catalog.csv"
    for (lot = 1; lot <= 10; lot++) printf "i%d,%d lb,2027-%02d-15\n", item, item % 70, lot > "ship/stock.csv"
    if (is_fresh) printf "i%d,3 lb,i%d,1 kg\ni%d,1 kg,i%d,700 g\n", item, (item + 1) % 2000, item, 2000 + item % 1000 > "ship/substitutes.csv"
  }

  print "menu,cycle_days,day_one" > "ship/menus.csv"
  print "menu,day,item,per_person" > "ship/ingredients.csv"
  for (menu = 1; menu <= 20; menu++) {
    printf "m%d,%d,2026-12-25\n", menu, 7 + menu > "ship/menus.csv"
    for (line = 0; line < (7 + menu) * 50; line++) printf "m%d,%d,i%d,%d g\n", menu, 1 + line / 50, (line * 7 + menu * 131) % 3000, 5 + line % 200 > "ship/ingredients.csv"
  }
}'
"$PROGRAM" ship --depart 2027-01-01 --arrive 2027-12-21 --reserve-days 10 > out

# i0 isn't listed: none is aboard, and it would expire before the menus ask for it.
expect_balanced 2999

# The longest voyage, with a slip in every row: 3,000 menus whose cycles are mostly gaps, each of an
# item that's nowhere to be had, and the same stock, which they can't use.
awk 'BEGIN {
  print "menu,cycle_days,day_one" > "ship/menus.csv"
  print "menu,day,item,per_person" > "ship/ingredients.csv"
  for (menu = 1; menu <= 3000; menu++) {
    printf "m%d,1000,2026-12-25\n", menu > "ship/menus.csv"
    printf "m%d,500,typo%d,1 g\n", menu, menu > "ship/ingredients.csv"
  }
}'
code=0
"$PROGRAM" ship --depart 2027-01-01 --arrive 2027-01-01 --reserve-days 999 > out || code=$?
[ "$code" = 1 ]
[ "$(grep -c 'lists nothing for days 1 to 499, 501 to 1000 of its cycle' out)" = 3000 ]
[ "$(grep -c 'is in neither' out)" = 3000 ]
[ "$(grep -c 'no menu can use it' out)" = 3000 ]

# The most people eat the largest portion for 1,000 days, from the smallest pack.
printf 'date,crew\n2027-01-01,100000\n' > ship/crew.csv
printf 'menu,cycle_days,day_one\nm,1,9999-12-31\n' > ship/menus.csv
printf 'menu,day,item,per_person\nm,1,rice,1000000 kg\n' > ship/ingredients.csv
printf 'item,amount,use_by\n' > ship/stock.csv
printf 'item,supplier,pack,contents,shelf_days\nrice,s,grain,0.000001 g,none\n' > ship/catalog.csv
printf 'item,amount,substitute,substitute_amount\n' > ship/substitutes.csv
"$PROGRAM" ship --depart 2027-01-01 --arrive 2027-01-01 --reserve-days 999 > out
grep -q 'rice  100000000000000000000000  grain' out
