# Voyage Provisions Order

Turns a ship's rotating menus and changing crew into an order in suppliers' packs. It walks through the voyage and its reserve days, switches to the listed substitutes as fresh goods expire, and prints the order, the expected leftovers and any day that cannot be supplied.

    stet build
    tmp/main example --depart 2027-02-01 --arrive 2027-02-19 --reserve-days 4

Meals are planned from `--depart` through `--arrive`, both included, and for `--reserve-days` more in case the ship is late. "Left" is what's still good after the last reserve day, and "Left if on time" is what's still good after the day of arrival. To see a day that cannot be supplied, try the example with `--arrive 2027-02-26`.

It exits with 0 if every day is supplied, 1 if any is not (the order is still printed), 2 for a mistake in the options or the files, and 3 if the output couldn't be written.

## The files
The folder holds six CSV files in UTF-8, as in [example/](example). Each needs its headings, even if it has no rows. Other columns, such as a dish or a note, are ignored. Dates are written as 2027-02-01.

| File | Headings | A row says |
|-|-|-|
| crew.csv | date, crew | how many are aboard from that date on |
| menus.csv | menu, cycle_days, day_one | how often a menu repeats, and any date on which it's at day 1 |
| ingredients.csv | menu, day, item, per_person | what each person gets on that day of the cycle |
| stock.csv | item, amount, use_by | a lot that's aboard on the morning of departure |
| catalog.csv | item, supplier, pack, contents, shelf_days | how an item is sold, and how long it keeps |
| substitutes.csv | item, amount, substitute, substitute_amount | how much of a substitute replaces so much of an item. The first listed is tried first |

Amounts are written as `150 g`, `2.5 kg`, `8 oz`, `50 lb`, `250 ml`, `2 l`, `3 each`, `15 dozen`, `24 cans` or `24 x 400 g`. An item has to be given in one way throughout: by weight, by volume, by the piece or by the can. For food that doesn't expire, write `none` as its `use_by` or `shelf_days`.

[NOTES.md](NOTES.md) has the finer rules, and what was decided where the spec is silent.

## What's proved
These hold for any voyage, once it has been read from the files.
- Food is never drawn from a lot that is past its date on the day of the meal, nor while a good lot of the same item expires sooner.
- For every item, stock plus purchases equals use plus spoilage plus leftovers. Purchases are whole packs, use is exactly what went into the meals, and leftovers are what's in date on the last day. The figures still add up after rounding, and each is within 0.001 of the exact amount.
- No day is skipped. For each thing that a day's menus were found to ask for, each person gets a full portion of it or of a listed substitute, or is counted as missing.
- A substitute is served only if the menu's own item has run out of servings in date by that day's end, and anyone goes without only if its substitutes have too.

## What's only tested
- That the order is the right size: more packs would change no meal, and one fewer would. This, the crew and menus on each day, the order among substitutes and "Left if on time" are compared with a slow model on generated voyages.
- Reading the files, which includes converting units, dating purchases and scaling substitutes.
- Printing the report, which includes naming each day on which someone is counted as missing, and the exit codes.

Arithmetic is checked for overflow at run time.
