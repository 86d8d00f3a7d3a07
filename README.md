# Henhouse Diary

Henhouse Diary is a full-screen terminal diary for someone who keeps a few hens. You write about the day in everyday sentences. It underlines the egg counts, arrivals and departures, keeps the flock and the egg basket beside the text, and works out which hen laid what. Its monthly tallies and its yearly record link back to your sentences.

## Try it
Build the program, and open a new diary:

    stet build
    tmp/main tmp/diary.txt

It opens on today's page. Type these two lines:

    Mabel and Hazel lay brown eggs. Dot lays blue. Mabel is molting.
    One brown egg and a blue. Gave one to Sue.

The basket now has 1 egg, and the flock has three hens. The blue egg is credited to Dot. The brown one is credited to Hazel, since Mabel is molting.

Press Ctrl-T to see the month's tallies. They begin like this:

    Eggs collected              2
      Mabel                     0
      Hazel                     1
      Dot                       1
      shared                    0

Press Down three times to select Dot, and the sentence behind her egg appears on the right. Press Enter twice to go back to that sentence, and Ctrl-Q to quit.

The diary is plain text, and is saved every second as you write. If you name no file, the program opens `~/henhouse-diary.txt`. These are its keys:

| Key | |
|-|-|
| PgUp, PgDn | The day before or after. Any old entry can be corrected |
| Ctrl-G | Go to a date |
| Ctrl-T | Monthly tallies. Left and Right turn the month, Enter lists a figure's sentences, and Enter again opens one. Esc goes back |
| Ctrl-R | The laying record for the year of the page or the tallies. Left and Right turn the year, and Enter and Esc work as in the tallies |
| Tab | Move to the flock, to scroll it |
| Ctrl-_ | Undo on this page. The other readline keys work too |
| F1 | Help |
| Ctrl-Q | Quit |

## What it understands
It reads English by a fixed vocabulary, so check the underlines. A yellow phrase wasn't counted, and the list below the entry says why. Text in [square brackets] is left alone. So is other talk of a hen, such as `Gave Mabel a bath`. [NOTES.md](NOTES.md) has the finer rules.

| | For example |
|-|-|
| Collected | `Got 3 eggs`, `Five eggs, three brown and two blue`, `Dot laid an egg`, `One brown egg (Mabel)`, `Three eggs, including Pearl's first` |
| Used | `Baked a cake with three eggs`, `Two eggs for breakfast`, `Dropped one`, `Found an egg and dropped it` |
| Given away | `Gave Sue half a dozen`, `Sold two dozen`, `Sold: 12 eggs`, `Five eggs, two to Sue` |
| Counts of the basket | `Only ten eggs left`, `Counted the basket: 12 eggs`, `The basket is empty` |
| Arrivals | `Pip arrived`, `Pip the Araucana arrived`, `Bought two hens, Pip (green) and Fern (white)`, `Sue gave us her hen Clover`, `Rescued three hens` |
| Departures | `Mabel died`, `A fox got Dot`, `Gave Mabel to Sue`, `Sue bought Mabel`, `Had to put Mabel down` |
| Shell colors | `Pip lays green eggs`, `Pip is a brown layer`, `Pip lays green and so does Fern` |
| Breaks | `Mabel is molting`, `Dot went broody`, `Mabel stopped laying`, `Mabel is laying again` |

### Eggs that you collect
A total's colors may follow on their own lines, and `Dot laid the blue one` points back to an egg that the entry already has. `Four eggs: two brown and two blue this morning` is four eggs. `Three eggs this morning. One blue egg.` is four too, but it's three with a colon in place of its first period.

Eggs from different times are different eggs, so `Morning: 3 eggs` and `Evening: 1 blue` add 4. Counts at two or more times are parts of a count that has no time in two cases: if they add up to it, before or after it, or if they follow its colon in its sentence. So `Five eggs today. Morning: 3 eggs. Evening: 2 eggs` is five, and so is `Five eggs today: two brown in the morning, one blue in the evening`. Otherwise they're more eggs, with no yellow, and `Five eggs. Morning: 3 eggs. Evening: 1 egg` is nine. If a count only happens to be their sum, give it a time or say `five more`.

A number with a minus sign isn't eggs (`3 eggs, -5 overnight`), and nor is a comparison (`one more than yesterday`).

### Eggs that you use or give away
Under `Sold:`, each line such as `- Sue: 12 eggs` is given away. `Sold 12. 6 to Sue` is 12 in all. In `Four eggs, one for Sue`, the one is only put by, and stays in the basket.

`Breakfast: 2 eggs`, `Made bread (2 eggs)` and `Gave Sue, our neighbor, six eggs` are yellow. Write `2 eggs for breakfast`, `Made bread with 2 eggs` or `Gave Sue six eggs`.

### Counting the basket
If the basket has drifted, count it and say so:

    12 eggs left in the fridge.

At that place in the entry the basket holds 12, and later sentences and days go on from there. If the diary had 20, the missing 8 are used that day. The list below the entry says `counted 12, so 8 used`, and "Eggs used" in the tallies links to the count. Write a forgotten meal on an earlier page, and the count uses that many fewer. If the diary had only 10, the other 2 are collected that day, with no color. They may have been laid on any day, so they're neither credited nor shared. They're shown as "found by counting" beside the entry, in the tallies and in the record, and link to the count.

`12 eggs left` may go on `in the basket` or `in the fridge`, and may begin with `only`, `we have` or `there are`. `Counted the basket: 12 eggs`, `No eggs left` and `The basket is empty` are counts too. Keep to those words: `I have 12 eggs left` and `12 eggs left today` are yellow, and so is `Counted the basket, 12 eggs`, with no colon.

`Three eggs in the basket` may be today's eggs, so it's yellow. So are counts of one color, rough ones, other people's, yesterday's, questions, and eggs that are left over or left anywhere else. A count is safest in a sentence of its own, though `Gave Sue six, 12 eggs left` works. In the middle of a sale, as in `Sold six brown (12 eggs left) and two blue`, it's yellow, and the sale is read without it.

### Hens who come and go
`Mabel left` and `Two hens have left` are departures. `Only Mabel and Dot are left` and `We have four hens left` take nobody out. `Two hens left`, `Only Mabel left` and `Mabel's left` could mean either, so they're yellow.

`Sue's hen Clover arrived` could mean at Sue's, so it's yellow. She's yours if the sentence that names her says that she was given to you, that you took her in or rescued her, or that she joined you or the flock. She's then a bird of her own, and not one of the unnamed hens. After that, call her just `Clover`. `Tom bought two hens` is yellow, since Tom may not be family, so write `we bought`.

A rooster with no name isn't counted or remembered. So `Bought two hens and a rooster` adds two birds, and a third once he's named.

## Who earns her keep
Under "shared", the tallies list each set of hens that shared eggs, such as `Mabel or Hazel` or `Dot or 2 unnamed`. Select one to see it whole. A later hen with an earlier one's name is `Mabel (2)`, there and in the record.

The record has the year's basket and each month's eggs, and then a line for each hen. It runs from the diary's first entry to its last.

| Column | |
|-|-|
| Credited | The eggs that only she could have laid |
| Estimate | Those, plus an equal part of each shared egg that she could have laid, rounded so that the lines add up |
| Days | The days on which she could have laid, whether or not they have an entry |
| Off | Her other days here, on a break or too young |
| A week | Her estimate, times seven, divided by her days |

The unnamed hens share one line, and eggs that no hen fits have their own. So do eggs that were found by counting.

## Limits
### Sentences that it misreads
Some sentences are misread and give wrong figures, most of them with no yellow. [wrong.txt](src/readings/wrong.txt) lists those that are known, grouped by what goes wrong.

**These misreadings break some of the rules that [NOTES.md](NOTES.md) says must always hold.** `Five eggs today. 12 eggs left. Three brown and two blue.` collects ten, which breaks rule 7. `Gave Sue six eggs and Tom two.` leaves Tom's eggs in the basket, which breaks rule 13. `Mabel saw a rooster.` makes her one, so that Hazel is credited with an egg that could be Mabel's, which breaks rule 2.

These habits avoid the commonest:
- **Put a count of the basket at the end of the entry.** Between a total and its colors it can double the total.
- **Put people and products in brackets if they come or go.** A capital is all that marks a new name. It queries `Bought Purina` and `The vet gave me Baytril`, and knows `our dog Rex`. But `Sue arrived`, or a product that it hasn't heard of, joins the flock. `Tom bought Mabel` takes her out, even if Tom is family.
- **Put other people's eggs in brackets.** It knows their birds only by an owner, as in `Sue's hens`, so `The hens next door laid six` is collected.
- **Close each bracket.** A `[` that's never closed hides the rest of the entry.
- **Give other numbers a unit.** A bare number after eggs is taken for more eggs, so `3 eggs, 28 overnight` and `3 eggs, overnight: 28` add 31. Write `28°` or `28 degrees`.
- **Don't say "eggs" again for a part of a sale.** `Sold 12. 6 eggs to Sue` gives 18 away.
- **Name a rooster in the entry where he comes.** On a later day, `Rex is a rooster` takes an unnamed hen's place, and `The rooster is Rex` adds a bird even if he's one of the hens that you counted.
- **Take care with a hen who's named for a food.** `Gave pumpkin to the hens` takes Pumpkin out of the flock. A yellow phrase then covers a part of that underline, which breaks rule 5.

### What it doesn't work out
- It doesn't work out who `everyone but Dot` or `Mabel or Hazel` is, or the colors in `all brown but one`, so those are yellow.
- `Mabel is laying in the sun` ends her break, which only keeps eggs shared.
- An estimate can't tell apart two hens who lay the same color on the same days.
- While a rooster molts, the tallies give him a line, and an egg that no hen fits may ask "is Rex laying?". `Rex's hens` are then taken for someone else's. The record still knows him for a rooster.

### Saving and undoing
- Undo works only until you turn the page. After that, text that you erased is gone from the file too.
- Days that go from the file while it's open are taken to have been erased on purpose. So a file that's cut short stays short, with no warning. Only a file that's gone, or is cut to nothing, is made again.
- A window doesn't see another's writing until it next saves, so it may show an old basket, or an empty page for a day that has an entry. If both write on one day, the later save keeps the other's version in square brackets, where its eggs aren't counted. The warning about that lasts only until the next save.

## What's proved
The proofs start from the phrases that are listed under an entry, and stop before anything is drawn or saved. Reading your sentences rightly, the screen and the file are only tested.

- **The basket.** Each day's basket is all the eggs collected up to then, minus all those used or given away. That includes what a count collects or uses.
- **Counts.** A count sets the basket to your number at that place in the entry, whatever you correct before it. To do so it only uses eggs, or collects some as "found by counting". Those are in no hen's tally, aren't shared, and aren't among the eggs that limit a hen's estimate. It never gives eggs away or changes a hen itself. It's only tested that a count leaves the sentences around it as they were, and [sometimes it doesn't](#limits). A count also allows for earlier eggs that you describe after it, as in `Three eggs. Ten eggs left. The blue one was Dot's.` The proof takes that allowance on trust, so the basket is right only if the allowance is.
- **The flock.** No named hen joins, leaves, comes back, starts or ends a break or changes color without a phrase that names her. A hen counts as here all day on the days that she comes and leaves, even if a newcomer takes her name. One who laid counts as laying all that day. An unnamed hen who arrived stays until a new name takes her place or she leaves, and she counts on the day that she leaves. It's only tested that each departure, break, color and head count takes effect, that a rooster stays one, which names take unnamed hens' places, and which spellings are one name.
- **Credit.** A hen is credited with an egg exactly when she could have laid it, there are no unnamed hens that day, and every other hen is ruled out: gone before that day, on a break, or laying another color. A hen who was laying that color in the morning loses the egg to another only if that day's entry gives her a break or a new color. All this takes an egg to have been laid on the day of its entry. It doesn't apply to a count's extra eggs.
- **Corrections.** Changing an entry keeps all the others. Each day's phrases, flock and basket are then just as if you had written it that way in the first place.
- **The tallies.** Each figure about eggs is the sum of all that month's phrases of its kind, and links only to those. None is missing or listed twice, and together they take the opening basket to the closing one. A hen's figure has just the eggs credited to her name, so no egg is in two hens' figures. Arrivals and departures link only to that month's phrases about hens, but their sizes are only tested.
- **The sets.** A set's figure has just the shared eggs that those hens, and no others, could have laid. A month's sets add up to its shared eggs. Their order, their names and the number of unnamed hens who left that day are only tested.
- **The record.** A year's estimates add up to the eggs collected in it. A hen's "Credited" is the eggs that she's credited with that year. Her estimate is at least that, and at most the eggs that she could have laid, and she gets no part of an egg that she's ruled out for. Rounding moves a share by less than one egg. The rest is only tested: that shared eggs are split equally, who has a line, who gets the eggs left over from rounding, and all the other figures and links.
- **Who laid.** Each number worked out for a color in this panel is the day's eggs of that color. It gets a hen's name in bold exactly when she's credited. The number found by counting is only tested.
- **Two windows.** When two changed versions of a day are merged, the result has this window's writing, and each of the file's versions that this window hadn't seen, in square brackets and added once. An older version in brackets goes only if a later one goes on from it. If only this window changed the day, nothing is added. Telling the versions apart in an entry that already has several, keeping track of what each window changed, keeping the other days, and skipping what's in brackets are only tested.

The compiler also checks that only the save writes to a file, and only by replacing it whole.

Three more things are checked as the program runs, and only a bug could fail them. Entries are added in order of date, no more unnamed hens leave than there are, and every egg in the record has a line to go to.

## What's only tested
- **What a sentence means.** [src/readings/](src/readings) records how more than a thousand sentences read and what's underlined in them, and has every phrase in the vocabulary. A change that alters one of them fails a test. The next four subjects are tested on generated sentences and combinations of wordings, so other wordings may still be misread.
- **Eggs that you collect.** The tests check that no count is changed by a total's colors, an egg that's pointed back to, a word at the end of a list or a comparison. What's said of one egg, or of all but one, isn't put on the whole count. Eggs from different times are counted apart, whatever marks follow the time, and a day's count isn't added to its times. Another day's eggs stay out.
- **Eggs that go out.** The tests check that eggs that went to someone, or were for a meal, leave the basket once or are yellow. Eggs aren't collected when a heading, a list's end or their source says otherwise. A count of the basket doesn't change the sale that it interrupts.
- **Who's in the flock.** The tests check that a hen who has come to you is in it, that counted hens join however they come, and that a hen leaves however it's put. Nothing changes because of a hen who's left out or remembered, an errand of hers, someone else's birds or dealings, or saying which hens are left. Naming birds, or saying which is a rooster, doesn't change how many there are. Examples show that a name it knows for a dog's or a medicine's stays out.
- **Shell colors.** The tests check that a color that's laid goes to its hen or is yellow, and that a breed or a newcomer's color in brackets changes no other bird.
- **The figures.** The basket, the flock's size, each tally's links, the sidebar, each month's sets and each year's record are compared with a plain model, on generated diaries. Those have totals, unnamed hens, returns, namesakes, gifts, counts of the basket, times of day and hens who lay an egg, and most events have several wordings. Those for the record have days with no entry, and run over a new year. Roosters, chicks, "A week" and the order of sets are tested on examples.
- **The screen.** The tests cover what it shows, including the underlines, and that Ctrl-Q quits whatever is open.
- **Saving.** The tests cover a crash or a disk fault during a save, a power cut, a full disk and two windows at once. Generated turns check that windows which take turns don't repeat a version.

## The code
An entry goes through the reader, which turns it into a list of `Mention`s, each a phrase and the fact that it gives. The rules work out every figure from those, and the screen shows them.

| In src/ | What it's for |
|-|-|
| reader/ | The reader, which is described below |
| mention, flock, flock_rules, diary, tally, record, estimates | The facts, the rules and the figures |
| app, view, page_view, sidebar, tally_view, record_view, dialogs, wording, calendar | The screen and its keys |
| main, diary_file, versions | Starting, loading and saving |

### The reader
Start at `read` in [reading.stet](src/reader/reading.stet), which takes these steps:

1. `words` splits the entry into sentences and words, and `vocabulary` makes tokens of them. `vocabulary` also has the small tools that every step uses, such as `clause_start` and `clause_end`.
2. [passes.stet](src/reader/passes.stet) puts tokens together into phrases, such as a *lot* ("two brown eggs") or a list of names. It lists the passes in order, and says why they're in that order and where a new one goes. Most of them are in phrases/. Then `clauses` splits each sentence.
3. `hen_clauses`, in hens/, reads what each clause says of the birds. Then `egg_clauses`, in eggs/, reads what it says of eggs. `hen_context` and `egg_context` have what they remember from earlier clauses.
4. `day_totals` keeps a day's count from being added to its parts, and each count of the basket is given the eggs that it used or found.

### The tests
Run `stet test` for the tests, and `stet prove` for the proofs. A module's tests are beside it, in a `.tests` file of the same name. The tests of a kind of sentence are with the module that reads it:

| Sentences about | Tests in src/reader/ |
|-|-|
| Numbers, boxes and plain verbs | phrases/lots, phrases/adverbs, eggs/egg_clauses |
| A total and its colors | eggs/totals, eggs/referents, phrases/list_ends, phrases/odd_eggs |
| Times and days | phrases/timings, eggs/day_totals, phrases/other_days |
| Where eggs went or came from | eggs/places, eggs/lead_ins (headings and dishes), eggs/egg_pronouns, eggs/strays |
| Who laid an egg | eggs/layers, phrases/attributions, phrases/inclusions |
| Counts of the basket | eggs/recounts |
| Names | phrases/names, phrases/breeds, phrases/non_birds, phrases/picks |
| Birds who come | phrases/newcomers, hens/unnamed_clauses, phrases/batches, hens/roosters |
| Birds who go, or are left | phrases/departures, hens/survivors |
| Other people and their birds | phrases/owners, phrases/doers |
| Other news of a hen | hens/hen_clauses, hens/breaks, hens/shell_colors, hens/echoes, hens/senses |

readings.tests checks the recorded sentences, and reader/jumbles.tests reads random text. figures.tests compares the program with the plain models in model.tests and year_model.tests. The shared helpers are in src/testing/, and [first_pages.tests](src/testing/first_pages.tests) says which one a new test needs. The scripts in test/ run the built program on a terminal.
