# Notes

## Rules that must always hold
1. No meal is planned from food that is past its date.
2. Of each item, what expires soonest is used first, whether it was aboard or ordered.
3. For every item, stock plus purchases equals use plus spoilage plus leftovers, in the printed figures too.
4. Everyone aboard gets everything on each day's menus, or a listed substitute, or else that day is named.
5. A substitute is served only when there isn't a serving of the menu's own item in date.
6. The order is in whole packs. More packs would change no meal, and one pack fewer would.
7. TO CHECK points out every gap in a cycle, every name that's in neither the stock nor the catalog, and all stock that no menu can use. It gives each once, and nothing else.
8. TO CHECK changes no meal, no pack, no other line of the report and no exit code.
9. A voyage has at most 1,000 days, from departure through the last reserve day. A longer one is refused before any file is read.
10. With `--cheapest`, the meals are those that the ship would get with no end of every row's packs. No price ever changes a meal.
11. An item is ordered from at most two of its rows, and no such order supplies the same meals for less. Ties go to the fewest packs, and then to the most packs of the item's first row, then of its second, and so on.
12. The costs add up to the cent: by line, by supplier and in total. So do the converted costs.
13. Each row that's ordered is a lot with its own date, and rules 1 to 6 hold with several packs of an item too.
14. With `--currency` and `--rate`, each line of ORDER has its cost times the rate, to the nearest cent, with half a cent going up. COST has the sums of those figures.
15. Converting changes no meal, no pack, no amount in the catalog's currency and no exit code.
16. Every line that has something in it is read as one row, or the run stops with exit code 2, a file and a line, and no order.
17. A character that's dropped from a cell changes nothing in the report.

## Other rules
- It's the ship that is late, which the reserve days cover. The order is aboard before the first meal of the day of departure.
- Food is good on its date, and not the day after. The day of departure is the first day of a catalog's shelf life.
- No substitute is used just to save a pack. The menu's own item is ordered for as long as it would be in date, even if most of the last pack will spoil.
- The plan goes a dish and a day at a time. No food is held back for another dish or a later day, so it can name a day that other choices would supply.
- Without `--cheapest`, the catalog has one pack for each item, and a second is refused. Prices aren't read, and each row's supplier is printed as that row spells it.
- With it, a row's contents are compared as they're written, so `25 kg` doesn't repeat `25000 g`, nor `6 x 2 l` `12 x 1 l`.
- A price has digits on both sides of any point, and no sign, so `.5`, `48.`, `+48` and `48.500` are mistakes. Every row needs one, even if no menu uses its item.
- A rate is written as a price is, so `.75`, `1.`, `+1` and `0.7500000` are mistakes. A currency's code needn't be a real one. Both are checked before any file is read, even if there's nothing to order.
- The limit of 100,000 times a row's contents counts all that the meals use, even from the stock or as a substitute. It's checked once the files have no other mistake.
- Every menu feeds the whole crew, and an ingredient that's listed twice for a day is served twice.
- Nobody can sign off a ship that is late. From the day of arrival on, the count never falls below that of the last day at sea, though it may rise above it. A rise in port may fall back, to that count.
- The crew list needs a count on or before the departure. Its rows may be in any order, but a date can't repeat.
- A person's portion is never split between an item and its substitute. Less than a portion stays aboard, and is left over or spoils.
- Each day, every dish gets its own item before any gets a substitute. Ties go by the order of menus.csv, and then of ingredients.csv.
- The first listed substitute is ordered even if a later one is aboard. A substitute's own substitutes aren't followed.
- A short-lived item is ordered if eating it early saves longer-lived stock for days that would otherwise lack it.
- Stock that expired before departure counts as stock and as spoilage.
- An ingredient that is neither aboard nor in the catalog is replaced, or its days are named.
- A day for which no menu lists anything is named at the top of the report, and doesn't change the exit code. A menu with no ingredients at all is refused.
- A file may be a link only to somewhere inside the folder, so a catalog that ships share has to be copied in.
- A cell's quotes come right next to its commas. Anything outside them is a mistake, even a space or a character that can't be seen.
- Names of items and menus match whatever their case, and are printed as they were first spelled, starting with the catalog.
- A pound is 453.59237 g, and an ounce is a weight. Leftovers are printed in kg, l, each or cans, and an item with no stock and no purchase is left out of them.
- So that a row adds up, a figure may be rounded the other way by 0.001. A shortage is rounded up.
- An amount has at most six decimals, and is at most a million kilos, litres, pieces or cans. A crew is at most 100,000. Portions and packs can't be 0.
- Empty rows are skipped, even above the headings. Every other row needs a cell for each column. Only the columns that are read need headings of their own.
- A line ends with LF or CR LF. A CR by itself is a space inside a quoted cell, and a mistake anywhere else.
- The first mistake that's found in the files stops the run, with its file and line, and no order is printed. One in a file as a whole, such as missing headings or text that isn't UTF-8, has no line number.
