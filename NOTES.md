# Notes

## Open questions about the spec
- **What arrives late?** "Delayed arrival" is read as the ship reaching its next supply port late, which the reserve days cover. The order itself is aboard before the first meal of the day of departure.
- **Is food good on its date?** Yes, and not the day after. A catalog's shelf life counts the day of departure as its first day, which is the safer of the two readings.
- **Should a substitute be used to save a pack?** No. The menu's own item is ordered for as long as it would be in date, even if most of the last pack will spoil. The spoilage is printed, so the desk can see it.
- **Should food be held back for a later day?** No. The plan goes a day at a time, as a cook would. So an item that can't be bought may be used up as a substitute before the menu asks for it. The later day is then served from that item's own substitutes, or named.
- **Which supplier, if several sell an item?** The spec has no prices to choose by, so the catalog has one pack for each item, and a second is refused.

## Rules that must always hold
1. No meal is planned from food that is past its date.
2. Of each item, what expires soonest is used first, whether it was aboard or ordered.
3. For every item, stock plus purchases equals use plus spoilage plus leftovers, in the printed figures too.
4. Everyone aboard gets everything on each day's menus, or a listed substitute, or else that day is named.
5. A substitute is served only when there isn't a serving of the menu's own item in date.
6. The order is in whole packs. More packs would change no meal, and one pack fewer would.

## Other rules
