# Notes

## Open questions
None.

## Rules that must always hold
The known misreadings break some of these. [README.md](README.md#limits) says how.

1. My basket is the eggs I collected, minus the eggs I used or gave away.
2. A hen gets credit for an egg only when no other hen who was here that day could have laid it.
3. When I correct an old entry, every later figure is as if I had written it that way in the first place.
4. The figures add up. Every figure in a monthly tally adds up from the sentences that it links to, and no egg is in two hens' tallies. A month's sets add up to its shared eggs. The estimates in a year's record, with the eggs found by counting, add up to its eggs collected.
5. What's underlined is what was counted, and nothing else is.
6. I never lose what I wrote.
7. Listing a total's colors, pointing back to an egg, or the punctuation after a time of day, never changes how many eggs I collected.
8. No hen joins, leaves or goes on a break because a sentence left her out, or spoke of her chicks or of someone else's birds. Nor does one leave because I said which hens are left, or how many.
9. What I say of one egg in a count, or of all but one, is never put on the whole count.
10. A named hen who has come to us is in the flock, whoever owned her before.
11. A name that the diary knows for a dog's, a medicine's or the like joins the flock only if I say that it's a bird's.
12. Describing birds never changes how many there are. That goes for naming hens that I've counted, for saying which of them is a rooster in the entry that counts them, and for the color that a new hen arrives with, which never changes another bird either. A rooster with no name isn't one that I've counted.
13. Eggs that I say went to someone, or were for a meal, leave the basket or are yellow. Eggs that are only "for Sue" haven't gone yet. A count that I sold or gave away leaves once if the places straight after its colon add up to it.
14. A hen's estimate is never less than her credited eggs. She has neither credit for nor a part of an egg that she couldn't have laid, or that only a count found.
15. Straight after an underlined count of the basket, it holds the number that I counted. A count never changes the flock, or the eggs that I gave away.

## Other rules
These are the finer rules, which SPEC.md and README.md don't give.

### Hens who come
- A hen joins the flock when she's first written about, with a capital letter. After that her name may be in any case, unless it's a word such as Hope, Magpie or Sunday. What's said of her counts from that day on, and never backward.
- A color in brackets is read after her arrival, and isn't counted if that isn't. It shows that she's a hen, so "Summer (green) arrived" adds one.
- A breed after her name is a part of her phrase, but a plain "the hen" isn't a breed.
- Birds are someone else's after an owner who isn't in the flock ("Sue's hens", "the neighbors' rooster", "their hens"). News of them, and eggs from them, are yellow. They're mine once I've bought or got them, or they've joined the flock. A hen's own chicks are mine too, and join once they have names. Rescuing a hen who's already mine changes nothing.
- A new name that arrives is yellow, and doesn't join, if it's a well-known medicine, feed, illness or holiday, or if I got it from a vet or a pharmacy. A word for a bird or a shell color settles it, as in "the vet gave me her hen Clover" or a later "Clover lays blue". Names of dogs, cats and farm animals, and what the hens were fed, are left alone.
- A hen who "came back" keeps her color and her break. One who "arrived" with a departed hen's name is a new bird, but shares her line in a month that has both. If the first one left that same day, either could have laid. Remembering or describing her brings nobody back, and "found Mabel" is yellow.

### Hens who leave
- A hen leaves if a dog, a cat or "something" got her, if she's put down or to sleep, or if someone else bought or adopted her. She stays if they bought her "for us", "from the farm" or "in 2019". "Put her down" needs "had to" or a vet.
- A departure or a break that goes on to a place or a manner is yellow, as in "disappeared into the hedge" and "isn't laying much". A time or a reason is fine. So is "died" anywhere. "A dog got Mabel by the tail" is yellow, as is any other part of her, but "by the pond" takes her out.
- "Mabel and Dot are left" and "four hens are left" are left alone, and "we have four hens left" says what "we have four hens" does. "Mabel and Dot left" is a departure, but it's yellow if they're the whole flock and the entry has just lost another.
- "Lost no hens" is underlined, and changes nothing.
- Where hens are picked out by "but", "except", "apart from", "but not", "neither … nor" or "or", nothing that's said of them is counted, and the phrase is yellow. That goes for a trailing "but not Hazel" too, and for a "they" that follows. Eggs that are set apart from the phrase, as in "One brown egg (Mabel or Hazel)", are still collected.

### Unnamed hens, roosters and chicks
- Hens that are counted and not named ("bought two hens") keep every egg shared. Each new name after that is one of theirs, unless it arrives on a later day, is given to me or taken in, or is brought up as a chick or a rooster ("a rooster named Rex"). A named hen who only "joined" may be one of that day's. Unnamed chicks don't join the flock. "Got a sick hen" and "rescued a hen from the pond" are yellow, since she may be mine already. So is "bought two hens in December", and a count of something unknown with a capital that comes, as in "bought two ISA Browns".
- "One is a rooster named Rex" and "Rex is a rooster" make him one of the unnamed hens, unless the entry has chicks or a rooster that he could be. So does "the rooster is Rex", after hens have come in that entry, and so does "three hens: Pip, Fern and a rooster named Rex".
- Every hen in a list such as "a rooster, two hens and a pullet" is counted. As many names as it has birds go to them in order, and a rooster or a chick joins the flock then. Other names go to its last kind, and are yellow if they're too many for its roosters or chicks.
- "The two hens arrived" adds nobody if that many have come in its entry. Otherwise it's yellow if the diary has ever counted hens who came, and adds them if it hasn't.
- "Named him Rex" names the dog, the rooster or the chick that was last spoken of, if that sentence had just one kind of creature.

### Breaks and colors
- A break covers the day it's written, unless that entry also says that she laid. It lasts until the diary says that it's over, or that she laid.
- Being ill isn't a break. Being a chick or a rooster is. A rooster is still one when his molt ends, but not if he lays, goes broody or is said to be a hen.
- The colors are white, cream, brown, pink, blue and green. Shades count as their color, so "dark brown" is brown and "olive" is green.
- A hen with no color or with several could have laid any egg, and an egg with no color could be any laying hen's.
- "Hazel always lays brown" and "so does Hazel" give her the color, and bring her in if she's new. Any other "lays" with a color that isn't given to a hen is yellow, as "mostly lays" and "never lays" are.
- "Dot laid an egg" collects an egg of her color. "Dot laid a green egg" makes green her color, and two colors from her in one entry give her several. So do "also lays white", and eggs from two hens in a color that neither lays. She keeps several until a sentence says what she lays.

### Whose eggs they are
- "An egg from Mabel", "an egg, from Mabel", "an egg (Mabel)" and "an egg (Mabel's)" all say that she laid it. "By Mabel" does only after "laid". The name has to be in the egg's sentence.
- "Mabel and Dot both laid an egg" and "Mabel laid an egg and so did Dot" are two eggs. "Laid no eggs" doesn't end a break.
- After a count, "including", "even" or "first" speaks of one of its eggs for each hen named, or of as many as it says ("including Pearl's first two"). It never adds an egg, and says nothing if the count wasn't collected. Eggs after "including" that don't fit the count are yellow, as Dot's is in "three brown eggs, including one from Dot" if she lays blue.
- My word alone doesn't credit a hen. The egg of "Mabel laid an egg" is shared if another hen fits it, and so are two brown eggs from two brown layers.
- An egg that no hen could have laid is in the basket, and is tallied as "no hen fits". Several eggs that only one hen could have laid are all hers, with a query beside them.

### Eggs that go out
- Eggs with no verb were collected. Broken eggs count as used, and sold ones as given away.
- A heading such as "Sold:" covers its own line or the next, and then any that begin with a dash. A bare number after a label such as "- Sue:" is yellow, and so are the eggs of a second such line with no dash.
- Eggs that may be a verb's last object, as in "sold honey and six eggs", are yellow. So are eggs with no verb or time after a dish and a comma, a colon or a dash.
- Eggs with no verb are yellow after a meal's name or a gift that has only said who got it. So are those with no time after a colon, a dash or a bracket that follows what was made, eaten, given or sold. "At breakfast" is a time of day.
- After eggs, a number that's "to Sue", "for breakfast" or "in a cake" goes out. It's yellow if no eggs came before it, if those were yellow, or if other things came between, as in "Baked muffins. Six to Sue". "One for Sue" hasn't gone yet, unless it follows eggs that were given away.
- After eggs, a number that someone else took, bought or got is yellow, as in "Sue took 2".
- "Collected two eggs for breakfast" collects them, and "for breakfast" is yellow.
- Places after a count that went out share it out, so "Sold 12: 6 to Sue and 6 to Tom" is 12, with a period too. If the count has its own person or meal, they have to follow its colon and add up to it. In a later sentence, those with a color, a verb or "eggs" have to add up too. Eggs that were broken or thrown out aren't shared out. "To Sue", "for breakfast" or "were used" covers a list of colors that has no verb.
- Boxes, cartons, trays and packs that go out are yellow, even if their size is given.
- "Dropped it" or "gave it to Sue", straight after one egg that was collected or counted, takes that egg out. After several, or with "them", it's yellow.
- If more eggs go out than came in, the basket goes below zero, with a warning.

### Totals, colors and times
- A total and its colors count once, in either order, however many lines or sentences they take. A color with a verb or a time of its own ("Found a blue egg") is more eggs. A single color that says "egg" again, as in "Three eggs. One blue egg.", is one of the three only after a colon, or with other colors beside it.
- After eggs that went out, colors in a later sentence are those eggs' if they follow a colon, say "were" or "of them", or add up to the total. Otherwise they're the day's eggs.
- "The blue one", "one of them" and "one of the eggs" point back to eggs that the entry has, and may give them a color. So does "one from Mabel" after several eggs of her color. If the entry has none that could be meant, they're new eggs.
- Where "all" of a count, or "the rest", has eggs left out of it by "but", "except" or "apart from", the count gets no color or hen from it, and the whole phrase is yellow. "But one broke" and "but one was tiny" leave no egg out. "Used all but two eggs" is yellow too.
- "Noon", "dusk", "after lunch", "PM" and "5pm" are times of day too. "Today" and "a cold morning" aren't.
- A time of day, or "later", covers the whole list of colors that it begins or ends, whatever punctuation sets it off. A list that it begins may go on for several lines. One that it ends goes back no further than its sentence, or an earlier list's "and", as in "two brown and a blue, and a white tonight". A time between a count and its colors is the count's if it follows the count directly or ends its line, and otherwise begins the colors.
- A list of colors shares its verb whatever time ends it, and so do two times that are joined by "and" ("used 2 this morning and 3 tonight"). "Yesterday" after "two brown and a blue" covers both.
- "Today" and "as usual" add nothing to a total's colors, or to an egg that's pointed back to. "Today" does turn to new eggs after yesterday's or last night's. After eggs that went out it does too, unless the colors follow their colon or add up to them in the same sentence.
- Where counts at two times are parts of one that has none, a dash or a bracket does for its colon, and a part that doesn't fit is yellow. That goes for eggs that went out too, unless the count has its own person or meal. A count is also the total of colors that repeat its own time and add up. One time is enough if the colors add up, and either follow the count's colon or end its sentence with the time.

### Numbers that aren't counted
- A number that only compares ("one more than yesterday", "two fewer") or that has a minus sign is left alone, even if it says "eggs". So is a bare one that the temperature, a price, a weight or "it" dropped. A dash is a minus sign when it touches the digits after it and no word before it, and isn't at the head of a line.
- Plans, questions, vague amounts, stock-taking that isn't a count of the basket, other people's eggs, ducks' eggs, eggs from a name that isn't in the flock, and numbers over a million aren't counted. Nor are yesterday's eggs, which belong on yesterday's page. Nor are those from "last Tuesday", "in December" or a date in another month, but "on Tuesday" is taken for today. Yesterday's or last Tuesday's news of a hen counts from the page that it's on.

### Counts of the basket
- A count has just a number and "eggs". One of "big eggs" or "boiled eggs" is yellow, as one of blue eggs is. "Only" may go with "we have" or "there are", and "there is" does for one egg.
- A count with a minus sign is yellow, and so is one whose number touches a dash at the head of its line.
- A count may follow a time of day, but not "last night". It may share its sentence with what I did with eggs, with a meal or with news of a hen. Beside anything else, or under another heading, it's yellow, since "Went to the shop, no eggs left" isn't about my basket.
- Eggs after "Counted the basket:" are the count or are yellow, on its line or the next. A dash or a bracket does for the colon. With no colon they're yellow, in that sentence or the next, unless they went out, or are said to be collected, a hen's or found somewhere, or follow a time of day.
- Eggs that are found by counting are also tallied under "color not given", so the colors add up.
- A count's own colors add no eggs. They're read as those of eggs that went out are, and also after a comma if they add up to it or it follows "Counted the basket:".
- Eggs are in the basket from the first phrase that tells of them. Giving their colors, hens or times after a count doesn't add them to it again.
- "12 eggs left" isn't the eggs that a bare "two to Sue" needs before it, but "Counted the basket: 12 eggs" is. After either, that number is yellow if it could be one of the places of eggs that went out before the count. Places that add up to those eggs share them out, as they would with no count.

### Sets and the record
- A shared egg's set is all who could have laid it that day, in order of joining, and then the unnamed. Unnamed hens count on the day they leave, but not on the day they're named.
- A month's largest set comes first, and a tie goes to the set with the earlier egg.
- A namesake keeps her number, as in "Mabel (2)", even in a year that the first wasn't here.
- A year outside the record opens the nearest that it has.
- The record has a line for each bird who was here that year, in order of joining, unless he was a rooster on all his days of it. One who was a hen for some of them is off for the rest.
- A hen's parts from before she was named stay with the unnamed hens, whose days are added together.
- The year's parts are added exactly, and each line is rounded down. The eggs left over go one each to the largest fractions, and a tie goes to the earlier line.
- "A week" is worked out from the estimate shown. It has one decimal, with halves rounded up, or is a dash if she has no days.
- A sentence is listed behind a figure once for each of its phrases.

### The diary
- Pages end at today, by the local clock, or at the last entry if that's later.
- If another window's version of a day has stray brackets of its own, it gets extra ones to match. A version that the window has already seen isn't added again, and one at the entry's end gives way to a later one that only goes on from it. The cursor stays where it was.
- A file that isn't a diary is never overwritten. Writing that still can't be saved at the end is printed, and the exit code is 1.
