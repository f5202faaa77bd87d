#!/bin/sh
# Runs $PROGRAM with --cheapest, on catalogs that leave it the most mixes to choose among.
set -eu

# Writes a year's files for 3,000 items with this many rows each. The meals use about 12,200 kg of
# an item, which is nearly 100,000 of any of its packs, and the packs cost much the same by weight.
write_ship() {
  mkdir -p ship
  printf 'date,crew\n2027-01-01,1000\n' > ship/crew.csv
  printf 'menu,cycle_days,day_one\nm,3,2027-01-01\n' > ship/menus.csv
  printf 'item,amount,substitute,substitute_amount\n' > ship/substitutes.csv
  awk -v rows="$1" 'BEGIN {
    print "menu,day,item,per_person" > "ship/ingredients.csv"
    print "item,amount,use_by" > "ship/stock.csv"
    print "item,supplier,pack,contents,shelf_days,price" > "ship/catalog.csv"
    for (item = 0; item < 3000; item++) {
      printf "m,%d,i%d,100 g\n", 1 + item % 3, item > "ship/ingredients.csv"
      printf "i%d,%d lb,2027-06-15\n", item, item % 70 > "ship/stock.csv"
      for (row = 0; row < rows; row++) {
        ounces = 4.4 + (item * 7919 + row * 104729) % 500000 / 1000000
        shelf_days = row == item % 20 ? 200 : "none"
        printf "i%d,s%d,p%d,%.6f oz,%s,%.2f\n", item, row, row, ounces, shelf_days, ounces * 1000 > "ship/catalog.csv"
      }
    }
  }'
}

# Checks that each item has one line or two, and that the costs add up. All the sums are in cents,
# and are below 2^53.
expect_costs_add_up() {
  tr -d . < out | awk '
    function expect(is_right, message) { if (!is_right) { print message ": " $0; is_wrong = 1 } }
    /^[A-Z][A-Z]/ { section = $1; getline; next }
    NF == 0 { next }
    section == "ORDER" {
      expect($3 * $(NF - 1) == $NF, "wrong cost")
      expect(++lines[$2] <= 2, "a third line")
      items += lines[$2] == 1
      owed[$1] += $NF
      owed["Total"] += $NF
    }
    section == "COST" { expect(owed[$1] == $2, "wrong sum"); delete owed[$1] }
    END {
      expect(items == 3000, "items are missing")
      for (supplier in owed) expect(0, supplier " is missing")
      exit is_wrong
    }'
}

# Checks that the file converted has each line's cost at a rate of 0.75, that those add up, and that
# it's otherwise the same as the file out.
expect_converted() {
  awk '
    function expect(is_right, message) { if (!is_right) { print message ": " $0 > "/dev/stderr"; exit 1 } }
    function cents(cell) { sub(/\./, "", cell); return cell + 0 }
    NF == 0 { section = "" }
    section == "ORDER" {
      expect(cents($NF) == int((cents($(NF - 1)) * 3 + 2) / 4), "wrongly converted")
      owed[$1] += cents($NF)
      owed["Total"] += cents($NF)
    }
    section == "COST" { expect(owed[$1] == cents($NF), "wrong converted sum") }
    section != "" { sub(/ +[0-9.]+$/, "") }
    /^(ORDER|COST)$/ { section = $1; print; getline; sub(/ +Cost in USD$/, "") }
    { print }' converted > rest
  cmp rest out
}

for rows in 5 10; do
  write_ship "$rows"
  timeout 50 "$PROGRAM" ship --depart 2027-01-01 --arrive 2027-12-21 --reserve-days 10 --cheapest > out
  expect_costs_add_up
done

timeout 50 "$PROGRAM" ship --depart 2027-01-01 --arrive 2027-12-21 --reserve-days 10 --cheapest \
  --currency USD --rate 0.75 > converted
expect_converted

# The most people eat the largest portion for 1,000 days, from the smallest pack at the top price.
printf 'date,crew\n2027-01-01,100000\n' > ship/crew.csv
printf 'menu,cycle_days,day_one\nm,1,2027-01-01\n' > ship/menus.csv
printf 'menu,day,item,per_person\nm,1,rice,1000000 kg\n' > ship/ingredients.csv
printf 'item,amount,use_by\n' > ship/stock.csv
printf 'item,supplier,pack,contents,shelf_days,price\nrice,s,grain,0.000001 g,none,1000000\n' > ship/catalog.csv
"$PROGRAM" ship --depart 2027-01-01 --arrive 2027-01-01 --reserve-days 999 --cheapest > out
grep -q '^Total     100000000000000000000000000000\.00$' out

# With 200 such dishes at the highest rate, the converted cents are past 2^127.
awk 'BEGIN { for (dish = 1; dish < 200; dish++) print "m,1,rice,1000000 kg" }' >> ship/ingredients.csv
"$PROGRAM" ship --depart 2027-01-01 --arrive 2027-01-01 --reserve-days 999 --cheapest \
  --currency USD --rate 100000 > out
grep -Eq '^Total +20{31}\.00  20{36}\.00$' out
