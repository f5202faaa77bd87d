#!/bin/sh
# Tests the output and exit codes of the built program, $PROGRAM. It runs in an empty folder.
set -eu

# Runs a command, saves what it prints in the files out and err, and checks its exit code.
expect_exit() {
  expected_code=$1
  shift
  code=0
  "$@" > out 2> err || code=$?
  if [ "$code" != "$expected_code" ]; then
    echo "$*: expected exit code $expected_code, but got $code: $(cat err)"
    exit 1
  fi
}

expect_text() {
  grep -qF -- "$2" "$1" || { echo "expected '$2' in $1, but got: $(cat "$1")"; exit 1; }
}

mkdir ship
printf 'date,crew\n2027-02-01,20\n' > ship/crew.csv
printf 'menu,cycle_days,day_one\nLunch,1,2027-02-01\n' > ship/menus.csv
printf 'menu,day,item,per_person\nLunch,1,Rice,4 oz\n' > ship/ingredients.csv
printf 'item,amount,use_by\n' > ship/stock.csv
printf 'item,supplier,pack,contents,shelf_days\nRice,Grocer,sack,25 lb,10\n' > ship/catalog.csv
printf 'item,amount,substitute,substitute_amount\n' > ship/substitutes.csv

expect_exit 0 "$PROGRAM" ship --depart 2027-02-01 --arrive 2027-02-08 --reserve-days 2
expect_text out 'Grocer    Rice      2  sack, 25 lb'

expect_exit 1 "$PROGRAM" ship/ --depart 2027-02-01 --arrive 2027-02-08 --reserve-days 3
expect_text out '2027-02-11 (reserve)  Lunch  Rice  20 of 20'

expect_exit 2 "$PROGRAM" missing --depart 2027-02-01 --arrive 2027-02-08 --reserve-days 2
expect_text err 'no such file or folder'

expect_exit 0 "$PROGRAM" --help
expect_text out usage

# The example in README.md.
expect_exit 0 "$PROGRAM" "$(dirname "$0")/../example" \
  --depart 2027-02-01 --arrive 2027-02-19 --reserve-days 4
expect_text out 'Bok choy  Frozen spinach   2027-02-16  2027-02-22        84'

# Output that can't be written mustn't pass for an order.
if [ -w /dev/full ]; then
  expect_exit 3 sh -c '"$0" ship --depart 2027-02-01 --arrive 2027-02-08 --reserve-days 2 > /dev/full' "$PROGRAM"
  expect_text err 'the output is incomplete'
fi
