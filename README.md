# Voyage Provisions Order

This command works out what food to order for a ship, so that its crew is fed until the next supply port, even if the ship is late. It's for a provisioning desk that knows the crew count by date, the rotating menus, what's aboard and how the suppliers pack their goods. It walks through the voyage a day at a time, and switches to the listed substitutes as fresh goods expire. Then it prints the whole packs to order, the expected leftovers and any day that cannot be supplied.

## Working out an order
`stet build` writes the program to tmp/main. Give it a folder of [six CSV files](#the-files) and the voyage's dates. The ship in [example/](example) sails for 19 days, and carries food for four more in case it's late:

    tmp/main example --depart 2027-02-01 --arrive 2027-02-19 --reserve-days 4

That prints:

    Departs 2027-02-01, due 2027-02-19, with 4 reserve days.
    Meals for a crew of 21 to 24, over 23 days.
    Every day's menus are supplied.

    ORDER
    Supplier               Item             Packs  Pack
    Jurong Cold Store      Beef                 4  box, 20 lb
    Jurong Cold Store      Chicken              5  box, 40 lb
    Jurong Cold Store      Frozen spinach       2  carton, 4 x 2.5 kg
    Pasir Panjang Produce  Bok choy             2  crate, 5 kg
    Pasir Panjang Produce  Cabbage              3  bag, 10 kg
    Pasir Panjang Produce  Eggs                 5  case, 15 dozen
    Pasir Panjang Produce  Milk                 3  crate, 6 x 2 l
    Pasir Panjang Produce  Tomatoes             3  crate, 5 kg
    Straits Dry Goods      Canned tomatoes      2  case, 24 x 400 g
    Straits Dry Goods      Milk powder          2  tin, 2.5 kg
    Straits Dry Goods      Oats                 2  bag, 10 lb
    Straits Dry Goods      Rice                 4  sack, 25 kg
    Straits Dry Goods      Sardines             4  case, 24 cans

    SUBSTITUTIONS
    Item      Replaced by      First       Last        Servings
    Bok choy  Cabbage          2027-02-07  2027-02-13        93
    Tomatoes  Canned tomatoes  2027-02-10  2027-02-23       240
    Milk      Milk powder      2027-02-11  2027-02-23       150
    Cabbage   Frozen spinach   2027-02-15  2027-02-22        63
    Bok choy  Frozen spinach   2027-02-16  2027-02-22        84

    LEFTOVERS after 2027-02-23 (stock + bought = used + spoiled + left)
    Item             Unit    Stock   Bought     Used  Spoiled     Left  Left if on time
    Beef             kg      9.979   36.287   45.926    0.000    0.340            9.865
    Bok choy         kg      0.000   10.000    8.190    1.810    0.000            0.000
    Cabbage          kg      0.000   30.000   25.380    4.620    0.000            0.000
    Canned tomatoes  kg      0.000   19.200   17.904    0.000    1.296            4.992
    Chicken          kg      0.000   90.718   88.791    0.000    1.927           17.406
    Eggs             each  180.000  900.000  858.000   57.000  165.000          270.000
    Frozen spinach   kg      0.000   20.000   14.112    0.000    5.888           12.062
    Milk             l       6.000   36.000   27.750   14.250    0.000            0.000
    Milk powder      kg      0.000    5.000    4.875    0.000    0.125            1.490
    Oats             kg      8.000    9.072   14.798    0.000    2.274            4.655
    Rice             kg     18.000  100.000   95.400    0.000   22.600           38.350
    Sardines         cans   14.000   96.000   87.000    0.000   23.000           44.000
    Tomatoes         kg      0.000   15.000   14.100    0.900    0.000            0.000

The report begins with a summary of the voyage. It always has ORDER, and has the other sections if there's anything to put in them.
- **TO CHECK** points out what [looks like a slip](#slips-in-the-files) in the files. This example has none.
- **CANNOT BE SUPPLIED** names each day and dish at which anyone goes without. To see it, try the example with `--arrive 2027-02-26`.
- **ORDER** has the packs to buy from each supplier, or says that there's nothing to order.
- **SUBSTITUTIONS** says when a substitute is served in place of the menu's own item.
- **LEFTOVERS** accounts for each item. "Left" is what's still good after the last reserve day, and "Left if on time" is what's still good after the day of arrival.

Meals are planned from `--depart` through `--arrive`, both included, and for `--reserve-days` more. In all, a voyage has at most 1,000 days, and a longer one is a mistake in the options.

The command exits with 0 if every day is supplied, 1 if any is not (the order is still printed), 2 for a mistake in the options or the files, and 3 if the output couldn't be written. A pipe that closes early, as with `| head`, ends it with 141.

## The files
The folder holds six CSV files in UTF-8, as in [example/](example). Each needs its headings, even if it has no rows. Other columns, such as a dish or a note, are ignored. Dates are written as 2027-02-01.

| File | Headings | A row says |
|-|-|-|
| crew.csv | date, crew | how many are aboard from that date on |
| menus.csv | menu, cycle_days, day_one | how often a menu repeats, and any date on which it's at day 1 |
| ingredients.csv | menu, day, item, per_person | what each person gets on that day of the cycle |
| stock.csv | item, amount, use_by | a lot that's aboard on the morning of departure |
| catalog.csv | item, supplier, pack, contents, shelf_days | how an item is sold, and how long it keeps |
| substitutes.csv | item, amount, substitute, substitute_amount | how much of a substitute replaces so much of an item. The first listed is tried first |

Amounts are written as `150 g`, `2.5 kg`, `8 oz`, `50 lb`, `250 ml`, `2 l`, `3 each`, `15 dozen`, `24 cans` or `24 x 400 g`. An item has to be given in one way throughout: by weight, by volume, by the piece or by the can. For food that doesn't expire, write `none` as its `use_by` or `shelf_days`.

## The cheapest mix of packs
With `--cheapest`, the program chooses among suppliers' packs by price, and shows what the order costs. The catalog then needs a `price` column, and an item may have several rows, each with its own supplier, pack, contents, shelf life and price. Without the option, prices are ignored and an item's second row is refused. The catalog in [example-cheapest/](example-cheapest) is:

    item,supplier,pack,contents,shelf_days,price
    Rice,Grocer,sack,25 kg,720,40
    Rice,Grocer,bag,5 kg,720,10.50
    Milk,Dairy,crate,6 x 2 l,5,18
    Milk,Grocer,UHT case,12 x 1 l,180,31.20

Its crew eats 58 kg of rice, and drinks 50 l of milk. The crates are cheaper, but keep for only five of the ten days:

    tmp/main example-cheapest --depart 2027-02-01 --arrive 2027-02-08 --reserve-days 2 --cheapest

That prints:

    Departs 2027-02-01, due 2027-02-08, with 2 reserve days.
    Meals for a crew of 20, over 10 days.
    Every day's menus are supplied.

    ORDER
    Supplier  Item  Packs  Pack                Price   Cost
    Dairy     Milk      2  crate, 6 x 2 l      18.00  36.00
    Grocer    Milk      3  UHT case, 12 x 1 l  31.20  93.60
    Grocer    Rice      2  sack, 25 kg         40.00  80.00
    Grocer    Rice      2  bag, 5 kg           10.50  21.00

    COST
    Supplier    Cost
    Dairy      36.00
    Grocer    194.60
    Total     230.60

    LEFTOVERS after 2027-02-10 (stock + bought = used + spoiled + left)
    Item  Unit  Stock  Bought    Used  Spoiled    Left  Left if on time
    Milk  l     0.000  60.000  50.000    0.000  10.000           20.000
    Rice  kg    0.000  60.000  58.000    0.000   2.000           13.600

The meals are those that the ship would get with no end of every row's packs, so a dear pack that keeps is ordered before any substitute is served or any day is named. Each item then gets the cheapest whole packs that supply those meals, from at most two of its rows. Ties go to the fewest packs, and then to the most packs of the item's first row, then of its second, and so on. COST is left out if there's nothing to order.

A catalog that breaks one of these limits gives exit code 2, with its file and line, and no order:
- A price is for one pack. It's a plain number from 0.01 to 1000000, with at most two decimals, such as `48`, `48.5` or `48.50`.
- An item has at most ten rows, and no two with the same supplier, pack and contents, whatever their case.
- Where an item has several rows, the meals may use at most 100,000 times the contents of each.

All prices are taken to be in one currency. Suppliers match as items do, and are printed as they were first spelled in the catalog.

## The cost in the shipowner's currency
To see the costs in a second currency too, give both of these options along with `--cheapest`:
- `--currency CODE` is three letters from A to Z, in any case, such as `USD`. It's printed in capitals.
- `--rate RATE` is what one unit of the catalog's currency is worth in that one. It's a plain number from 0.000001 to 100000, written as a price is, but with at most six decimals.

A bad code or rate, or either option without the other or without `--cheapest`, gives exit code 2, with the option's name, and no order. This shows the example above in US dollars:

    tmp/main example-cheapest --depart 2027-02-01 --arrive 2027-02-08 --reserve-days 2 --cheapest --currency USD --rate 0.7414

ORDER and COST each gain a column, and the rest of the report is the same:

    ORDER
    Supplier  Item  Packs  Pack                Price   Cost  Cost in USD
    Dairy     Milk      2  crate, 6 x 2 l      18.00  36.00        26.69
    Grocer    Milk      3  UHT case, 12 x 1 l  31.20  93.60        69.40
    Grocer    Rice      2  sack, 25 kg         40.00  80.00        59.31
    Grocer    Rice      2  bag, 5 kg           10.50  21.00        15.57

    COST
    Supplier    Cost  Cost in USD
    Dairy      36.00        26.69
    Grocer    194.60       144.28
    Total     230.60       170.97

Each line of ORDER has its `Cost` times the rate, to the nearest cent. Half a cent goes up, so 10.50 at a rate of 0.75 is 7.88. Every currency has two decimals, and `Price` isn't converted. If there's nothing to order, the report is the same as without these options.

COST has the sums of those lines, so that the bill adds up to the cent. A sum can therefore differ from its own `Cost` times the rate, by up to half a cent for each line in it: two lines of 7.88 make 15.76, though 21.00 times 0.75 is 15.75.

## Slips in the files
Under TO CHECK, the report points out what looks like a slip in the files, if anything does. It may be meant, as with a weekly barbecue, so it's never refused, and it changes neither the order nor the exit code.

- `Barbecue lists nothing for days 1 to 4, 6, 7 of its cycle.` Each menu with gaps has one line, in the order of menus.csv. Only the cycle days that come up from departure through the last reserve day count, whatever the crew.
- `Tomatoes is in neither stock.csv nor catalog.csv.` This is for a name in ingredients.csv, or in either name column of substitutes.csv.
- `Oat is in stock.csv, but no menu can use it.` It's neither an ingredient nor a listed substitute for one. A substitute's own substitutes don't count.

The lines come in that order, and names are sorted as in LEFTOVERS. For the names, a row counts whatever its amount or date, and an ingredient counts even if its day doesn't come up. A catalog item that no menu uses gets no line. A menu with no ingredients at all is a mistake in the files, and not a gap.

Look out for two slips that the program can't tell from what's meant, and so doesn't point out:
- A stock or ingredient row that's there twice counts twice.
- A crew count with a mistyped year may be passed over. Check the crew in the report's summary.

## Stray marks in the files
A stray quote, a ditto mark or a character that can't be seen could lose a row or split an item in two, so the files are read by three rules. A mistake gives exit code 2, with its file and line, and no order.
- **A row is one line.** A quoted cell that doesn't close on the line where it opens is a mistake, in any file and column, even in a heading, an ignored column or an otherwise empty row. Close or remove the quote, or put the cell on one line. That goes for a real note of several lines too.
- **Characters that can't be seen are dropped** from every cell. That includes zero-width spaces, and the control characters U+0000 to U+001F and U+007F to U+009F. Those that count as a space, such as a tab, still do. Any run of spaces is one space, or none at either end of the cell.
- **A ditto mark is a mistake in any column that's read,** so write the cell out. That's a cell with nothing but `"`, `“`, `”` or `〃`, once spaces and unseen characters are set aside. In an ignored column it's ignored, though a bare `"` opens a quoted cell there too. A name such as `12" tray` is fine, which a spreadsheet saves as `"12"" tray"`.

## When dishes compete for a substitute
The plan goes a dish and a day at a time, and holds no food back for another dish or a later day. So it can name a day that other choices would supply. Where dishes compete for a scarce substitute, listing another first may cure a named day. Say that kale may be replaced by spinach or else peas, bok choy only by spinach, and that the spinach aboard can't be bought again. The kale dish eats the spinach, no peas are ordered, and the bok choy dish is named. Listing the peas first cures that.

## What's proved
The compiler proves the rules below. They hold for any voyage, in any run that finishes. They begin once the options and the files have been read, and end with the tables' rows. Reading comes before that, and putting the rows into the printed report comes after, so both are only tested.

These are proved of the meals:
- **Everything on the menus is planned.** Each day has every ingredient that its menus list for it, for that day's crew. Each person gets a full portion of it or of a listed substitute, or is counted as going without.
- **Nothing is eaten past its date,** whether it was aboard or ordered.
- **The soonest to expire is eaten first.** No other choice of lots for the same meals would leave more, on arrival or after the reserve.
- **Substitutes come last, and in their order.** One is served only if the menu's own item and each earlier substitute have run out, which means that less than a serving is in date by that day's end. Anyone goes without only if they have all run out. Each day, every dish gets its own item before any gets a substitute.
- **Every item balances.** Stock plus purchases equals use plus spoilage plus leftovers. Use is exactly what went into the meals, and leftovers are what's in date on the last day. The rounded figures add up too. Each of them, and "Left if on time", is within 0.001 of the exact amount.

The order is judged against those meals, which are planned a day at a time. A cleverer plan might cost less, or supply a day that's named.
- **The order is the right size, in whole packs.** More packs would change no meal. Taking any away would change one.
- **It's the cheapest that takes each item from at most two rows** and supplies the same meals. Ties go to the fewest packs, and then to the item's earlier rows.
- **No price changes a meal.** Two voyages that differ only in their prices get the same meals.
- **A pack is refused as too small** exactly when its item has several rows and the meals use more than 100,000 times its contents. Which row is named is only tested.

These are proved of the report:
- **The costs add up to the cent.** A line's cost is its packs times its price. COST has each supplier once, with the sum of its lines, and then the sum of all the lines.
- **The converted costs add up too.** Each line of ORDER has its cost times the rate, to the nearest cent, with half a cent going up. COST has the sums of those, by supplier and in total. The total is off by at most half a cent for each line.
- **Three tables leave nothing out.** ORDER has every catalog row that's bought, with its supplier and its number of packs. CANNOT BE SUPPLIED has every dish that anyone goes without, with its date, menu, item and servings. LEFTOVERS has every item that was aboard or bought, with its figures.
- **Everything for TO CHECK is found once, and nothing else is.** That's the gaps in a cycle, the items in neither the stock nor the catalog, and the stock that no menu can use.

These are proved of the command:
- **It prints a report or exits with 2,** once it has accepted its options. A voyage that has been read gets the report on its order, unless a pack is refused as too small.
- **A short day is never passed over.** After a report, it exits with 1 if anyone goes without, and with 0 if nobody does. The exception, here and above, is output that can't be written, which gives 3, or 141 for a closed pipe.
- **No voyage of more than 1,000 days is planned,** and no file is read for one.

The claims on `walk` in [src/plan.stet](src/plan.stet) state most of this, in the terms of [src/supply.stet](src/supply.stet). The order's size and cost are `order_is_right_size`, `order_is_cheapest` and `prices_change_no_meal` in [src/order.stet](src/order.stet).

## What's only tested
- Reading the options and the files is only tested. That includes taking every line as one row, dropping unseen characters, refusing ditto marks, matching names and suppliers, reading dates, prices and the rate, converting units, dating purchases and scaling substitutes.
- So is the rule that every mistake in the options or the files is found, and gives exit code 2.
- The report's text is only tested. That's the summary, TO CHECK's sentences and ranges, the SUBSTITUTIONS table, a shortage's amount and reason, how figures and money are spelled, the order of rows, handing the order and the rate to the tables, and putting the rows and sections together.
- Tests check that TO CHECK changes no other line, and that `--currency` and `--rate` change no meal, no pack and nothing in the report but their own column.
- Tests check that a voyage of 1,000 days is accepted, and that a longer one gives exit code 2 and its message.
- Tests check that the command exits with 3 only if its output can't be written.

Besides the worked examples, one test runs the command on generated files, reads the packs from the printed order, and compares the whole report and the exit code with a slow model's. It does that with and without `--cheapest`, and with a rate, and the model tries every mix of two rows. Those voyages have three items and last up to a week. Another compares TO CHECK with a model that reads the files' own text, on longer cycles and more names.

[test/large.sh](test/large.sh) runs a year with 3,000 items, 1,000 days with 9,000 slips, and the largest amounts. [test/cheapest.sh](test/cheapest.sh) runs a year with 3,000 items of five and of ten rows, each near the limit of 100,000 packs, which takes about a second. It converts the larger of those too, and costs that pass 2^127 cents at the highest rate.

## What's checked at run time
Arithmetic is checked for overflow, and positions in lists for their range. A run that fails such a check stops without printing an order. That this never happens is only tested.

## The finer rules
[NOTES.md](NOTES.md) has the finer rules, and what was decided where the spec is silent.
