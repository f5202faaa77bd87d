# Reviews

## 2027-01-07, of a34a36f
One bug, in reading the files. I found none in the plan, the order or the money.

### What I tried
- 4,000 generated voyages against my own model in exact fractions, with mixed units, several menus, changing crews, substitutes, up to four rows an item, and rates. Every table and exit code matched.
- Odd amounts, counts, dates, names, rates and codes, and the years 0000 and 9999. Files with a byte-order mark, bare CRs, UTF-16, repeated headings, ditto marks and notes of several lines.
- Links to the folder and within it, a link out of it, a folder inside the folder, a file cut short, and a report given as the stock.
- 1,000 days with 10,000 lots of one item, 21,000 crew rows, 500 substitutes, 300,000 short dishes, or 100,000 catalog rows. None took over 3 s.

Each case below starts from these files, and runs with `--depart 2027-02-01 --arrive 2027-02-08 --reserve-days 2`. So 20 people eat 2 kg of rice on each of ten days.

| File | Rows under the usual headings |
|-|-|
| crew.csv | `2027-02-01,20` |
| menus.csv | `Lunch,1,2027-02-01` |
| ingredients.csv | `Lunch,1,Rice,100 g` |
| catalog.csv | `Rice,Grocer,bag,5 kg,none,10.50` and `Beef,Cold,box,10 kg,none,80` |
| stock.csv, substitutes.csv | none |

### Bug: ditto marks in three columns merge two rows, with no warning
With this stock.csv, expired food is served:

    item,amount,store,shelf,checked,use_by
    Rice,1 kg,Dry,A,Tan,none
    Rice,20 kg,",",",2027-01-20
    Beef,5 kg,",",",2027-06-01

**The right answer** is exit code 2, naming line 3. NOTES.md says that a quoted cell is refused if its first and last lines would each make a whole row, as these do, and ditto marks in one column are refused. Reading the rows as they look would do too: the 20 kg expired before departure, so it spoils and 4 bags are ordered.

**The program** exits with 0, and prints `Every day's menus are supplied.` and `Nothing to order.` It gives the expired rice the beef's date, and plans the meals from it, against SPEC.md and rule 1. The beef isn't in the report. The ship sails with 1 kg of good rice, and needs 20.

With this ingredients.csv, a dish is lost. The program exits with 0, says that every day is supplied, and orders no beef. With the marks blanked, it orders 4 boxes.

    menu,day,meal,dish,cook,item,per_person
    Lunch,1,Main,Beef rice,Tan,Rice,100 g
    Lunch,1,",",",Beef,200 g
    Lunch,1,",",",Rice,50 g

With this crew.csv, 19 people are lost. The program exits with 0, and orders 5 bags for `a crew of 20 to 21`. With the marks blanked, it orders 7 for 20 to 40.

    date,crew,port,agent,note
    2027-02-01,20,Singapore,Lim,full crew
    2027-02-03,21,",","
    2027-02-05,40,",","

### For the owner to decide
These are as README.md or NOTES.md says, so they aren't bugs, but each could hurt. I ran each one.

1. **The converted COST isn't what the currency ticket asks for.** Two lines of 10.50 at `--rate 0.75` give a `Total` of 21.00 and 15.76. The ticket's rule gives 15.75, so an owner who checks the total on a calculator finds another figure. This is the open question in NOTES.md.
2. **A day is named that other choices would supply.** It exits with 1, but the order lacks what would feed the ship.
   - Rice isn't in the catalog, 10 kg is aboard, and its substitute is bread that keeps for 5 days. Nothing is ordered, and the last five days are named. Bread first and then rice would supply them all, but rule 5 forbids that, and no order of the substitutes cures it.
   - In README.md's case of kale and bok choy, with 20 kg of spinach, five days are named. Peas in the kale dish from the first day would supply them all.
3. **Days with no food at all exit with 0.** With `Lunch,5,2027-02-01`, eight of the ten days have no meal. Each is named, but the summary ends with `Every day's menus are supplied.`, and a script that reads only the exit code sees nothing wrong.
4. **People who are aboard only on the day of arrival aren't fed in the reserve.** With counts of 30 from 2027-02-08 and 20 from 2027-02-09, the reserve feeds 20. That's right if they join in port, and 10 short if they join at sea that morning and the ship is then held up.
5. **A whole pack is ordered for one portion.** With 19.9 kg of rice and 50 kg of its substitute aboard, a 50 kg sack is ordered for the last 100 g.
6. **Two rows an item can cost well over three.** With 2 kg packs that keep for 3 days at 1.00, for 6 days at 5.00 and for good at 10.00, `--cheapest` costs 70.00. All three would cost 58.00, and the report doesn't say so.
7. **A small pack in the catalog can stop the run, though nothing need be bought.** With rice in 0.1 g sachets and in sacks, and 50 kg aboard, `--cheapest` exits with 2.
8. **A real note can be refused as ditto marks.** Under `date,crew,note`, a quoted note of the two lines `Joining:` and `Tan, Lim, Ong` exits with 2.

## 2027-01-07, of ed917ca
The code is the same as in the review above, so I looked where it didn't. I found one new, small bug, and more inputs for the ditto bug, which isn't fixed yet. The cases start from the files and options above.

### What I tried
- The example, with prices, saved in 1,500 ways: shuffled and extra columns, quoting, CRLF, padding, empty rows and notes of several lines. The report never changed. In 1,500 more with one cell blanked, the mistake always had the right file and line.
- 12,000 runs with extreme or ill-fitting values in up to three cells. None panicked.
- All 512 patterns of ditto marks in three columns of three rows. Control characters, names such as `none` and `=1+1`, and two items that replace each other.
- Options before the folder or repeated, odd folder names, and a closed or full standard error.
- A million empty rows, 16,384 columns, 3,000 menus and 30,000 suppliers. For 1,000 days, 3,000 dishes a day with substitutes (1 GB of memory), and 50 dishes a day from 10,000 lots. None took over 4 s.

### The ditto bug has more shapes
13 of the 512 patterns lose a row with no warning. Each has a row with three marks, but one mark in the other row is enough:

    item,amount,store,shelf,checked,use_by
    Rice,1 kg,Dry,A,Tan,none
    Rice,20 kg,Dry,",Lim,2027-01-20
    Beef,5 kg,",",",2027-06-01

The rows needn't be next to each other, and a row between them is lost too:

    item,amount,store,shelf,checked,use_by
    Rice,1 kg,Dry,A,Tan,none
    Rice,20 kg,",",",2027-01-20
    Oil,5 l,Dry,B,Lim,none
    Beef,5 kg,",",",2027-06-01

**The right answer** is as above: exit code 2, or 4 bags of rice. **The program** exits with 0 for both, plans the meals from the expired rice, and prints `Nothing to order.`

### Bug: a control character that can't be seen makes a second item
Run this catalog.csv with `--cheapest`, where `<1D>` is the one byte 0x1D, as a barcode scanner may type it:

    item,supplier,pack,contents,shelf_days,price
    Rice,Grocer,bag,5 kg,3,10.50
    Rice<1D>,Grocer,sack,25 kg,none,40

**The right answer** is one sack for 40.00, with every day supplied. NOTES.md says that a cell is read as it looks, and that characters that can't be seen are dropped. That's the answer with a zero-width space in the byte's place.

**The program** orders 2 bags, names seven days as `past its shelf life`, and exits with 1. Nothing in the report points to the sack's row. If the bag's `shelf_days` is `none` and the sack costs 20, it exits with 0, and orders 42.00 of bags where 20.00 would do.

In stock.csv, `Rice<1D>,20 kg,none` isn't used and 4 bags are ordered, though TO CHECK does point that one out. The bytes 0x00, 0x01, 0x08, 0x1A, 0x1B and 0x7F split a name there too.

### For the owner to decide
These break no rule in README.md or NOTES.md, but each could hurt. I ran each one, and the numbers go on from the list above.

9. **A forgotten closing quote can hide a row.** Under `menu,day,item,per_person,note`, the rows `Lunch,1,Rice,100 g,"washed, then steamed` and `Lunch,1,Beef,200 g,cut to 1"` are read as one. It exits with 0, and orders none of the 4 boxes of beef. The check for ditto marks lets it by, since with the note's comma the first line isn't a whole row.
10. **Rows that are pasted twice count twice, and nothing says so.** With `Rice,10 kg,2027-06-01` twice in stock.csv, nothing is ordered. If there's only one such lot, the ship lacks half its rice. An ingredient's row that's there twice doubles its order.
11. **With `--cheapest`, a slip in the name on an item's second row is never pointed out.** With `Rcie,Grocer,sack,25 kg,none,20` in the catalog, the order costs 42.00 and not 20.00. A ditto mark that a spreadsheet saves for the name does the same.
12. **A ditto mark that a spreadsheet saves is taken for a supplier's name.** With `""""` as the supplier of the rice and the beef, under rows of two different suppliers, ORDER and COST have one supplier called `"`, who is owed for both.
13. **A mistyped year in crew.csv loses people.** With `2026-02-03,40` for `2027-02-03,40`, it feeds 20 throughout, and exits with 0. Only the crew in the summary shows it.
14. **Substitutes that are listed as a chain aren't followed.** Kale keeps for 3 days and is replaced by spinach, which keeps for 5 and is replaced by frozen spinach. Five days are named, and no frozen spinach is ordered.
15. **A substitute is bought while a later one is aboard, even with `--cheapest`.** With beef and then rice listed for pork, and 20 kg of rice aboard that's good through the last day, it orders 160.00 of beef, and leaves all the rice.
