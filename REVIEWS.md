# Reviews
Bugs that have been fixed since are taken out.

## 7 January 2027, at feb8734
I tried some 450 handwritten entries on counts, roosters and "Lost no hens" through a scratch caller of the reader, and saw each bug below again in the built program, on a terminal. These were fine: the ticket's cases 1 and 2 by keys, erasing a count and undoing that, two windows (one through a link), a hangup while typing, and terminals down to 1×1. So were 150,000 jumbles of recorded sentences and counts, which I only checked for panics. In test/long_diary.py a key took at most about 0.3 s.

Unless it says otherwise, each input is a day's whole entry, after an earlier day's `Mabel and Hazel lay brown eggs. Dot lays blue. Collected 20 eggs.` None of the bugs has any yellow.

### Bugs, worst first
1. **A total's colors are collected again after a count or a gift.** `Five eggs today. 12 eggs left. Three brown and two blue.`
   - Right: 5 collected and a basket of 12, by rule 7 and NOTES.md's "Giving their colors, hens or times after a count doesn't add them to it again".
   - It collected 10, and the basket had 17. With `Dot laid one.` as the last sentence it collected 6, though that's 5 without the count. `Five eggs today. Gave Sue two. Three brown and two blue.` collected 10 too.
2. **A second person's eggs stay in the basket.** `Gave Sue six eggs and Tom two.`
   - Right: 8 given away, or a yellow "two" (rule 13).
   - It gave 6 away, and said nothing of Tom's.
3. **A count's own eggs are added to it.** `Counted the basket: 12 eggs. 8 brown eggs and 4 blue eggs.`
   - Right: a basket of 12, and none collected. NOTES.md says that a count's own colors add none.
   - It collected 12, for a basket of 24. So did `Counted the basket: 12 eggs, 8 big eggs and 4 small eggs.`
4. **The reason for a count is taken out after it.** `12 eggs left because I gave Sue six.`
   - Right: a basket of 12, with 6 given away and 2 used, or yellow. The sentence says that the gift came first.
   - It used 8 and then gave 6, so the basket had 6. `No eggs left because I sold 20.` left it at -20.
5. **A rooster who's first named while he molts becomes a layer.** A new diary has `Dot lays blue. Our rooster Rex is molting.` and, on a later day, `Rex has finished molting. One blue egg.`
   - Right: the egg is Dot's, and Rex is a rooster with no line in the record, as the ticket says.
   - The flock showed Rex as laying, the egg was "shared, Dot or Rex", and he had a line.
6. **"½" is skipped, though it's underlined.** `Gave Sue ½ dozen eggs.`
   - Right: 6, as with `1/2 dozen`, or yellow.
   - It gave 12 away. `1½ dozen eggs left.` set the basket to 12, and not 18 (rule 17).
7. **A rough count, or someone else's, sets the basket.** `Approx. 12 eggs left.` and `"No eggs left!" said Sue.`
   - Right: both are yellow, and the basket stays at 20, as the ticket says.
   - The first used 8 eggs, and the second used all 20.
8. **A new egg is lost after a count or a meal.** `12 eggs left. Got the first blue one today.`
   - Right: a blue egg for Dot and a basket of 13. The second sentence collects one by itself, and the ticket says that later sentences go on from the count.
   - It collected nothing, and the basket had 12. The egg was lost after `Ate two eggs.` too.

### For the owner to decide
These are named in README.md or NOTES.md, or follow from their rules. I tried each, and each could hurt.
- **A file that's cut short while it's open stays short.** The next save kept the cut, and dropped the window's whole copy of the lost days with no warning.
- **Erased text is gone once the page is turned.** Undo doesn't bring it back, and the file no longer has it.
- **A count can be taken from another place.** `Went to the shop. No eggs left.` used all 20. `12 eggs left in the basket and 6 eggs left in the fridge.` left 6, and not 18.
- **A `[` that's never closed hides the rest of the entry**, with no yellow: `Rain [cold. Gave Sue six eggs. 12 eggs left.` counted nothing.
- **The known misreadings still give wrong figures with no yellow.** `Tom bought Mabel` takes her out, `Mabel was adopted by Sue` leaves her in, `Sue arrived` adds a hen, and `Sue brought us Clover` doesn't. `3 eggs, 28 overnight` collects 31, `The hens next door laid six` collects 6, and `Sold 12. 6 eggs to Sue` gives 18 away.

## 7 January 2027, a second look, at a471f02
The review above was about counts, so I tried the rest: some 780 handwritten entries on hens' news, names, lists, headings and numbers, through a scratch caller of the reader. I saw each bug below in the built program, on a terminal, and I haven't repeated those above. These were fine: pasted line endings, tabs and control characters, Ctrl-C, a missing folder, a link to no file, a bad heading, the year 0, 30 KB with no period, and reading a flock of 500. So were 100,000 jumbled diaries, which I only checked for panics in the reader, the tallies and the record, and for phrases outside their sentences.

Unless it says "a new diary", each input comes after an earlier day's `Mabel and Hazel lay brown eggs. Dot lays blue. Collected 20 eggs.` A `/` turns to the next day, and `⏎` is a line break. There's no yellow unless it says so.

### Bugs, worst first
1. **A hen leaves because of what's said of something else.** `A hawk went for Mabel. He flew away.` / `One brown egg.`
   - Right: Mabel stays, and the egg is shared (rule 2).
   - She left, and the egg went to Hazel. So it did after `Mabel had mites but they are gone.` and `I thought Mabel was dead.` A hen named Betty left at `Our dog Betty died.` and at `My aunt Betty died.`
2. **A hen who sees a rooster becomes one.** `Mabel saw a rooster.` / `One brown egg.`
   - Right: nothing changes, and the egg is shared (rule 2).
   - The flock showed Mabel as "a rooster", and the egg went to Hazel. `Mabel saw the chicks.` made her "too young".
3. **Two hens become one if a name ends in the other's.** A new diary has `Ann lays brown. Mary Ann lays brown. One brown egg.`
   - Right: two hens and a shared egg (rule 2).
   - The flock had only Ann, and the egg was hers. `Red lays brown. Little Red lays blue.` left one hen, Red, laying blue.
4. **Eggs that went out are collected.** `Sold Sue B. a dozen eggs.`
   - Right: 12 given away and a basket of 8, or yellow (rule 13).
   - It collected 12, and the basket had 32.
5. **Eggs that came in are taken out.** `Brought three eggs to the house.`
   - Right: 3 collected and a basket of 23, or yellow. Nobody was given them.
   - It gave 3 away, and the basket had 17. So did `Three eggs to start the day.`, and `Three eggs went into the basket.` used 3.
6. **A hen who's laying again, or is back, is still ruled out.** `Mabel is broody.` / `Mabel isn't broody any more. One brown egg.`
   - Right: the egg is shared (rule 2), as it is with `anymore`.
   - She stayed broody, and it went to Hazel. So it did the day after `Mabel is still laying even though she is molting.` In a new diary, `Dot lays blue. Bought two hens.` / `Two hens went missing.` / `The two hens came back.` / `One blue egg.` had a flock of 1, and credited Dot.
7. **Other days' eggs are collected today.** `Mabel died. She laid 600 eggs in her life.`
   - Right: the basket stays at 20. NOTES.md says that yesterday's eggs and those of other months aren't counted.
   - It had 620. `Four eggs. 100 eggs since Christmas.` collected 104. `Yesterday:⏎5 eggs` collected 5, though it's yellow on one line.
8. **A hen who died stays in the flock.** `Mabel suddenly died.` / `One brown egg.`
   - Right: she leaves and the egg is Hazel's, or yellow.
   - She was still laying, and shared it. So she was after `Mabel, our oldest hen, died.`
9. **An egg that's described is collected twice.** `Found an egg. It was a blue egg.`
   - Right: one egg (rule 7).
   - It collected 2. So did `Dot laid her first egg! A tiny blue egg.`
10. **Other things go out as eggs, and eggs go out twice.** `Baked muffins and gave six to Sue.`
    - Right: the basket stays at 20, as NOTES.md has it for "Baked muffins. Six to Sue".
    - It gave 6 eggs away. `Bought three hens. Gave one to Sue.` gave an egg away and kept the hen. `Boiled six eggs and ate two of them.` used 8, and not 6.
11. **A later collection is dropped.** `Collected 3 eggs at 7am and 2 at 5pm.`
    - Right: 5, or a yellow "2". NOTES.md says that eggs from different times are different eggs, and that "5pm" is a time.
    - It collected 3, and said nothing of the 2.
12. **A plan or a guess is counted.** `I want to give Sue six eggs and two eggs to Tom.`
    - Right: both are yellow. NOTES.md says that plans aren't counted.
    - The six were yellow, and the two were given away. `I may have used 3 eggs.` used 3, and `Mabel may have laid an egg.` collected one.

### For the owner to decide
These follow from README.md or NOTES.md, or could be meant. I tried each, and each could hurt.
- **A hen named for a food or a plant leaves with it**, since a name may be in any case. `Sold honey at the market.` took Honey out, and `Gave pumpkin to the hens.` took Pumpkin out.
- **A name with other punctuation is a second hen.** `Mrs Cluck is molting` added one beside Mrs. Cluck, and `O’Hara` one beside O'Hara.
- **Saying who laid the day's eggs adds them again.** `Three eggs today. Dot laid an egg, Mabel laid an egg and Hazel laid an egg.` collected 6.
- **Only a dash marks a list.** `Sold:⏎* 12 eggs⏎* 6 eggs` gave 12 away and collected 6.
- **A broken egg that never reached the basket comes out of it.** `Two eggs and one broken egg.` added 1.
- **A sale with no "eggs" can be missed with no yellow**, as in `Sue bought a dozen.`
- **Shopping and wild birds count.** `Bought a whole chicken.` added an unnamed hen, who then shared Dot's egg. `Found a blue robin egg.` was credited to Dot.
- **An open window doesn't see another's writing until it saves.** It showed an old basket, and an empty page for a day that had an entry. Writing there puts that entry in brackets, where its eggs aren't counted, and the warning lasts only until the next save.
