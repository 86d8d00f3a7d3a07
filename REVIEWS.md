# Reviews

## 7 January 2027, at feb8734
I tried some 450 handwritten entries on counts, roosters and "Lost no hens" through a scratch caller of the reader, and saw each bug below again in the built program, on a terminal. These were fine: the ticket's cases 1 and 2 by keys, erasing a count and undoing that, two windows (one through a link), a hangup while typing, and terminals down to 1×1. So were 150,000 jumbles of recorded sentences and counts, which I only checked for panics. In test/long_diary.py a key took at most about 0.3 s.

Unless it says otherwise, each input is a day's whole entry, after an earlier day's `Mabel and Hazel lay brown eggs. Dot lays blue. Collected 20 eggs.` None of the bugs has any yellow.

### Bugs, worst first
1. **A count between a sale and its places doubles the sale.** `Sold 12 eggs, 8 eggs left. Six went to Sue and six went to Tom.`
   - Right: 12 given away and a basket of 8, as without the count. The ticket says that a count never changes the eggs given away (rule 18).
   - It gave 24 away, and left the basket at -4. So did `Sold 12 eggs. 8 eggs left. 6 eggs to Sue and 6 eggs to Tom.` The other way round, `Sold six brown (12 eggs left) and two blue.` gave 6 away for 8, and collected the two blue for Dot.
2. **A total's colors are collected again after a count or a gift.** `Five eggs today. 12 eggs left. Three brown and two blue.`
   - Right: 5 collected and a basket of 12, by rule 7 and NOTES.md's "Giving their colors, hens or times after a count doesn't add them to it again".
   - It collected 10, and the basket had 17. With `Dot laid one.` as the last sentence it collected 6, though that's 5 without the count. `Five eggs today. Gave Sue two. Three brown and two blue.` collected 10 too.
3. **A second person's eggs stay in the basket.** `Gave Sue six eggs and Tom two.`
   - Right: 8 given away, or a yellow "two" (rule 13).
   - It gave 6 away, and said nothing of Tom's.
4. **Eggs after "Counted the basket:" can still be collected.** `Counted the basket: there were 12 eggs.`
   - Right: a basket of 12, or yellow. NOTES.md says that such eggs "are the count or are yellow".
   - It collected 12, and the basket had 32. So did `Counted the basket: wow, 12 eggs.`
5. **A count's own eggs are added to it.** `12 eggs left, including two blue eggs.`
   - Right: a basket of 12, and none collected. NOTES.md says that "including" never adds an egg, and that a count's own colors add none.
   - It collected 2 for Dot, and the basket had 14. `Sold 12 eggs, including two blue eggs.` collected 2 too. `Counted the basket: 12 eggs. 8 brown eggs and 4 blue eggs.` and `Counted the basket: 12 eggs, 8 big eggs and 4 small eggs.` each collected 12, for a basket of 24.
6. **The reason for a count is taken out after it.** `12 eggs left because I gave Sue six.`
   - Right: a basket of 12, with 6 given away and 2 used, or yellow. The sentence says that the gift came first.
   - It used 8 and then gave 6, so the basket had 6. `No eggs left because I sold 20.` left it at -20.
7. **A rooster who's first named while he molts becomes a layer.** A new diary has `Dot lays blue. Our rooster Rex is molting.` and, on a later day, `Rex has finished molting. One blue egg.`
   - Right: the egg is Dot's, and Rex is a rooster with no line in the record, as the ticket says.
   - The flock showed Rex as laying, the egg was "shared, Dot or Rex", and he had a line.
8. **"½" is skipped, though it's underlined.** `Gave Sue ½ dozen eggs.`
   - Right: 6, as with `1/2 dozen`, or yellow.
   - It gave 12 away. `1½ dozen eggs left.` set the basket to 12, and not 18 (rule 17).
9. **A rough count, or someone else's, sets the basket.** `Approx. 12 eggs left.` and `"No eggs left!" said Sue.`
   - Right: both are yellow, and the basket stays at 20, as the ticket says.
   - The first used 8 eggs, and the second used all 20.
10. **A new egg is lost after a count or a meal.** `12 eggs left. Got the first blue one today.`
    - Right: a blue egg for Dot and a basket of 13. The second sentence collects one by itself, and the ticket says that later sentences go on from the count.
    - It collected nothing, and the basket had 12. The egg was lost after `Ate two eggs.` too.

### For the owner to decide
These are named in README.md or NOTES.md, or follow from their rules. I tried each, and each could hurt.
- **A count's extra eggs can be credited to the wrong hen** (the open question in NOTES.md). A new diary has `Mabel lays brown eggs. Dot lays blue.`, later `Mabel died.`, and two days after that `Counted the basket: 12 eggs, all brown.` All 12 are credited to Dot, and her record says 12.0 a week. The only sign is "(so many?)" in the sidebar. That goes against the spirit of rule 2, and crediting such eggs to nobody would keep it.
- **A file that's cut short while it's open stays short.** The next save kept the cut, and dropped the window's whole copy of the lost days with no warning.
- **Erased text is gone once the page is turned.** Undo doesn't bring it back, and the file no longer has it.
- **A near miss of a count adds to the basket.** `Counted the basket, 12 eggs.` and `Counted the basket and found 12 eggs.` each made it 32, with no yellow.
- **A count can be taken from another place.** `Went to the shop. No eggs left.` used all 20. `12 eggs left in the basket and 6 eggs left in the fridge.` left 6, and not 18.
- **A `[` that's never closed hides the rest of the entry**, with no yellow: `Rain [cold. Gave Sue six eggs. 12 eggs left.` counted nothing.
- **The known misreadings still give wrong figures with no yellow.** `Tom bought Mabel` and `A dog got Mabel by the tail` take her out, `Mabel was adopted by Sue` leaves her in, `Sue arrived` adds a hen, and `Sue brought us Clover` doesn't. `3 eggs, 28 overnight` collects 31, `The hens next door laid six` collects 6, and `Sold 12. 6 eggs to Sue` gives 18 away.
