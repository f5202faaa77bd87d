# Notes

## Rules that must always hold
1. No meal is planned from food that is past its date. Each catalog row that's ordered is a lot with its own date.
2. Of each item, what expires soonest is used first, whether it was aboard or ordered.
3. For every item, stock plus purchases equals use plus spoilage plus leftovers, in the printed figures too.
4. Everyone aboard gets everything on each day's menus, or a listed substitute, or else that day is named.
5. A substitute is served only when there isn't a serving of the menu's own item in date.
6. The meals are those that the ship would get with no end of every row's packs, whatever their prices.
7. The order is in whole packs, however many rows an item has. More packs would change no meal, and one pack fewer would.
8. An item is ordered from at most two of its rows, and no such order supplies the same meals for less. Ties go to the fewest packs, and then to the most packs of the item's first row, then of its second, and so on.
9. The costs add up to the cent, by line, by supplier and in total, in either currency. A line's converted cost is its cost times the rate, to the nearest cent, with half a cent going up.
10. TO CHECK points out every gap in a cycle, every name that's in neither the stock nor the catalog, and all stock that no menu can use. It gives each once, and nothing else.
11. A voyage has at most 1,000 days, from departure through the last reserve day. A longer one is refused before any file is read.
12. Every line that has something in it is read as one row, or the run stops with exit code 2, a file and a line, and no order.
13. A character that's dropped from a cell changes nothing in the report.

## Other rules
The crew and the dates:
- The order is aboard before the first meal of the day of departure, which is the first day of a catalog's shelf life.
- Food is good on its date, and not the day after. Stock that expired before departure counts as stock and as spoilage.
- The crew list needs a count on or before the departure. Its rows may be in any order, but a date can't repeat.
- Nobody can sign off a ship that is late. From the day of arrival on, the count never falls below that of the last day at sea, though it may rise above it. A rise in port may fall back, to that count.

The meals and the order:
- Every menu feeds the whole crew.
- A person's portion is never split between an item and its substitute. Less than a portion stays aboard, and is left over or spoils.
- Dishes that want the same food on a day get it in the order of menus.csv, and then of ingredients.csv.
- No substitute is used just to save a pack. The menu's own item is ordered for as long as it would be in date, even if most of the last pack will spoil.
- The first listed substitute is ordered even if a later one is aboard. A substitute's own substitutes aren't followed.
- A short-lived item is ordered if eating it early saves longer-lived stock for days that would otherwise lack it.

The report:
- A day for which no menu lists anything is named at the top of the report, and doesn't change the exit code.
- Names of items and menus match whatever their case, and are printed as they were first spelled, starting with the catalog. Without `--cheapest`, a supplier is printed as its own row spells it.
- A pound is 453.59237 g, and an ounce is a weight. Leftovers are printed in kg, l, each or cans.
- So that a row adds up, a figure may be rounded the other way by 0.001. A shortage is rounded up.

The files and the options:
- The first mistake that's found in the files stops the run. One in a file as a whole, such as missing headings or text that isn't UTF-8, has no line number.
- A file may be a link only to somewhere inside the folder, so a catalog that ships share has to be copied in.
- Empty rows are skipped, even above the headings. Every other row needs a cell for each column. Only the columns that are read need headings of their own.
- A line ends with LF or CR LF. A CR by itself is a space inside a quoted cell, and a mistake anywhere else.
- A cell's quotes come right next to its commas. Anything outside them is a mistake, even a space or a character that can't be seen.
- An amount has at most six decimals, and is at most a million kilos, litres, pieces or cans. A crew is at most 100,000. Portions and packs can't be 0.
- A price or a rate has digits on both sides of any point, and no sign, so `.5`, `48.` and `+48` are mistakes. Zeros count as decimals, so `48.500` is no price, and `0.7500000` is no rate.
- With `--cheapest`, every catalog row needs a price, even if no menu uses its item.
- Two rows' contents are compared as they're written, so `25 kg` doesn't repeat `25000 g`, nor `6 x 2 l` `12 x 1 l`.
- The limit of 100,000 times a row's contents counts all that the meals use, even from the stock or as a substitute. It's checked once the files have no other mistake.
- A currency's code needn't be a real one. The code and the rate are checked before any file is read, even if there's nothing to order.
