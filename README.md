# Henhouse Diary

A full-screen diary for a backyard hen keeper. Write about the day in everyday sentences, and it underlines the egg counts, arrivals and departures, keeps the flock and the egg basket beside the text, and works out who laid what.

    stet build
    tmp/main diary.txt

With no file, it opens `~/henhouse-diary.txt`. The diary is plain text, and is saved every second as you write. Start by saying who lives there:

    Mabel and Hazel lay brown eggs. Dot lays blue. Collected ten eggs.

On the next day's page (or press PgUp first, to write that one on yesterday's):

    two brown eggs and a blue, Mabel is molting, gave six away

The basket now has 7 eggs. The blue one is Dot's, and the brown ones are Hazel's, since Mabel is molting.

| Key | |
|-|-|
| PgUp, PgDn | The day before or after. Any old entry can be corrected |
| Ctrl-G | Go to a date |
| Ctrl-T | Monthly tallies. Left and Right turn the month, Enter lists a figure's sentences, and Enter again opens one. Esc goes back |
| Ctrl-R | The laying record for the year of the page or the tallies. Left and Right turn the year, and Enter and Esc work as in the tallies |
| Tab | Move to the flock, to scroll it |
| Ctrl-_ | Undo on this page. The other readline keys work too |
| F1 | Help |
| Ctrl-Q | Quit |

## Counting the basket
If the basket has drifted, count it and say so:

    12 eggs left in the fridge.

At that place in the entry the basket holds 12, and later sentences and days go on from there. If the diary had 20, the missing 8 are used that day. The list below the entry says `counted 12, so 8 used`, and "Eggs used" in the tallies links to the count. Write a forgotten meal on an earlier page, and the count uses that many fewer. If the diary had only 10, the other 2 are collected that day, with no color. They may have been laid on any day, so they're neither credited nor shared. They're shown as "found by counting" beside the entry, in the tallies and in the record, and link to the count.

`12 eggs left` may go on `in the basket` or `in the fridge`, and may begin with `only`, `we have` or `there are`. `Counted the basket: 12 eggs`, `No eggs left` and `The basket is empty` are counts too. Keep to those words: `I have 12 eggs left` and `12 eggs left today` are yellow, and so is `Counted the basket, 12 eggs`, with no colon.

`Three eggs in the basket` may be today's eggs, so it's yellow. So are counts of one color, rough ones, other people's, yesterday's, questions, and eggs that are left over or left anywhere else. A count is safest in a sentence of its own, though `Gave Sue six, 12 eggs left` works. In the middle of a sale, as in `Sold six brown (12 eggs left) and two blue`, it's yellow, and the sale is read without it.

## Who earns her keep
Under "shared", the tallies list each set of hens that shared eggs, such as `Mabel or Hazel` or `Dot or 2 unnamed`. Select one to see it whole. A later hen with an earlier one's name is `Mabel (2)`, there and in the record.

The record has the year's basket and each month's eggs, and then a line for each hen. It runs from the diary's first entry to its last.

| Column | |
|-|-|
| Credited | The eggs that only she could have laid |
| Estimate | Those, plus an equal part of each shared egg that she could have laid, rounded so that the lines add up |
| Days | The days on which she could have laid, whether or not they have an entry |
| Off | Her other days here, on a break or too young |
| A week | Her estimate, times seven, divided by her days |

An estimate can't tell apart two hens who lay the same color on the same days. The unnamed hens share one line, and eggs that no hen fits have their own. So do eggs that were found by counting.

## What it understands
It reads English, by a fixed vocabulary, so check the underlines. A yellow phrase wasn't counted, and the list below the entry says why. Text in [square brackets] is left alone.

| | For example |
|-|-|
| Collected | `Got 3 eggs`, `Five eggs, three brown and two blue`, `Dot laid an egg`, `One brown egg (Mabel)`, `Three eggs, including Pearl's first` |
| Used | `Baked a cake with three eggs`, `Two eggs for breakfast`, `Dropped one`, `Found an egg and dropped it` |
| Given away | `Gave Sue half a dozen`, `Sold two dozen`, `Sold: 12 eggs`, `Five eggs, two to Sue` |
| Counts of the basket | `Only ten eggs left`, `Counted the basket: 12 eggs`, `The basket is empty` |
| Arrivals | `Pip arrived`, `Pip the Araucana arrived`, `Bought two hens, Pip (green) and Fern (white)`, `Sue gave us her hen Clover`, `Rescued three hens` |
| Departures | `Mabel died`, `A fox got Dot`, `Gave Mabel to Sue`, `Sue bought Mabel`, `Had to put Mabel down` |
| Shell colors | `Pip lays green eggs`, `Pip is a brown layer`, `Pip lays green and so does Fern` |
| Breaks | `Mabel is molting`, `Dot went broody`, `Mabel stopped laying`, `Mabel is laying again` |

A total's colors may follow on their own lines, and `Dot laid the blue one` points back to an egg that the entry already has. Eggs from different times are different eggs, so `Morning: 3 eggs` and `Evening: 1 blue` add 4. It doesn't work out who `everyone but Dot` or `Mabel or Hazel` is, or the colors in `all brown but one`, so those are yellow. It knows other people's birds by their owner, as in `Sue's hens`, so `The hens next door laid six` is collected unless it's in brackets. `Tom bought two hens` is yellow, since Tom may not be family: write `we bought`.

`Mabel left` and `Two hens have left` are departures. `Only Mabel and Dot are left` and `We have four hens left` take nobody out. `Two hens left`, `Only Mabel left` and `Mabel's left` could mean either, so they're yellow.

`Sue's hen Clover arrived` could mean at Sue's, so it's yellow. She's yours if the sentence that names her says that she was given to you, that you took her in or rescued her, or that she joined you or the flock. After that, call her just `Clover`.

A capital is all that marks a new name, so a thing or a person can be taken for a hen. It queries `Bought Purina` and `The vet gave me Baytril`, and knows `our dog Rex`. But `Sue arrived`, or a product that it hasn't heard of, joins the flock, so put those in brackets.

Under `Sold:`, each line such as `- Sue: 12 eggs` is given away. `Breakfast: 2 eggs`, `Made bread (2 eggs)` and `Gave Sue, our neighbor, six eggs` are yellow, so write `2 eggs for breakfast`, `Made bread with 2 eggs` or `Gave Sue six eggs`.

A bare number after eggs is taken for more eggs, so `3 eggs, 28 overnight` and `3 eggs, overnight: 28` add 31. Write `28°` or `28 degrees`. A minus sign is enough by itself (`3 eggs, -5 overnight`), and so is a comparison (`one more than yesterday`).

Counts at two or more times of day are parts of a count that has no time, if they add up to it (before or after it), or follow its colon in its sentence. So `Five eggs today. Morning: 3 eggs. Evening: 2 eggs` is five, and so is `Five eggs today: two brown in the morning, one blue in the evening`. Otherwise they're more eggs, with no yellow, and `Five eggs. Morning: 3 eggs. Evening: 1 egg` is nine. If a count only happens to be their sum, give it a time or say `five more`.

`Four eggs: two brown and two blue this morning` is four. `Three eggs this morning. One blue egg.` is four too, and three with a colon in place of its first period.

A rooster with no name isn't counted or remembered. So `Bought two hens and a rooster` adds two birds, and a third once he's named. On a later day, `Rex is a rooster` takes an unnamed hen's place, and `The rooster is Rex` adds a bird even if he's one of the hens that you counted. Neither is yellow, so name him in the entry where he comes.

`Tom bought Mabel` takes her out of the flock, even if Tom is family. In `Four eggs, one for Sue`, the one is put by and stays in the basket. `Sold 12. 6 to Sue` is 12, but `Sold 12. 6 eggs to Sue` is 18. None of those is yellow.

Other talk of a hen, such as `Gave Mabel a bath`, is neither underlined nor yellow. `Mabel is laying in the sun` ends her break, which only keeps eggs shared.

Days that go from the file while it's open are taken to have been erased on purpose. Only a file that's gone, or is cut to nothing, is made again.

[NOTES.md](NOTES.md) has the finer rules.

## What's proved
The proofs start from the phrases that are listed under an entry, and stop before anything is drawn or saved. Reading your sentences rightly, the screen and the file are only tested. [REVIEWS.md](REVIEWS.md) has sentences that are known to give wrong figures.

- **The basket.** Each day's basket is all the eggs collected up to then, minus all those used or given away. That includes what a count collects or uses.
- **Counts.** A count sets the basket to your number at that place in the entry, whatever you correct before it. To do so it only uses eggs, or collects some as "found by counting". Those are in no hen's tally, aren't shared, and aren't among the eggs that limit a hen's estimate. It never gives eggs away or changes a hen itself. Two things are only tested:
  - A count allows for earlier eggs that you describe after it, as in `Three eggs. Ten eggs left. The blue one was Dot's.` The proof takes that allowance on trust, so the basket is right only if the allowance is.
  - A count shouldn't change how the sentences around it are read, but it can. It's tested in and after a sale, but between a total and its colors it can double the total. It's safest at the end of an entry.
- **The flock.** No named hen joins, leaves, comes back, starts or ends a break or changes color without a phrase that names her. A hen counts as here all day on the days that she comes and leaves, even if a newcomer takes her name. One who laid counts as laying all that day. An unnamed hen who arrived stays until a new name takes her place or she leaves, and she counts on the day that she leaves. It's only tested that each departure, break, color and head count takes effect, that a rooster stays one, which names take unnamed hens' places, and which spellings are one name.
- **Credit.** A hen is credited with an egg exactly when she could have laid it, there are no unnamed hens that day, and every other hen is ruled out: gone before that day, on a break, or laying another color. A hen who was laying that color in the morning loses the egg to another only if that day's entry gives her a break or a new color. All this takes an egg to have been laid on the day of its entry. It doesn't apply to a count's extra eggs.
- **Corrections.** Changing an entry keeps all the others. Each day's phrases, flock and basket are then just as if you had written it that way in the first place.
- **The tallies.** Each figure about eggs is the sum of all that month's phrases of its kind, and links only to those. None is missing or listed twice, and together they take the opening basket to the closing one. A hen's figure has just the eggs credited to her name, so no egg is in two hens' figures. Arrivals and departures link only to that month's phrases about hens, but their sizes are only tested.
- **The sets.** A set's figure has just the shared eggs that those hens, and no others, could have laid. A month's sets add up to its shared eggs. Their order, their names and the number of unnamed hens who left that day are only tested.
- **The record.** A year's estimates add up to the eggs collected in it. A hen's "Credited" is the eggs that she's credited with that year. Her estimate is at least that, and at most the eggs that she could have laid, and she gets no part of an egg that she's ruled out for. Rounding moves a share by less than one egg. The rest is only tested: that shared eggs are split equally, who has a line, who gets the eggs left over from rounding, and all the other figures and links.
- **Who laid.** Each number worked out for a color in this panel is the day's eggs of that color. It gets a hen's name in bold exactly when she's credited. The number found by counting is only tested.
- **Two windows.** When two changed versions of a day are merged, the result has this window's writing, and each of the file's versions that this window hadn't seen, in square brackets and added once. An older version in brackets goes only if a later one goes on from it. If only this window changed the day, nothing is added. Telling the versions apart in an entry that already has several, keeping track of what each window changed, keeping the other days, and skipping what's in brackets are only tested.

The compiler also checks that only the save writes to a file, and only by replacing it whole.

## What's only tested
- What a sentence means. [src/readings/](src/readings) records how some 1,100 sentences read and what's underlined in them, and has every phrase in the vocabulary. A change that alters one of them fails a test. [wrong.txt](src/readings/wrong.txt) has the misreadings that are known.
- That a name it knows for a dog's or a medicine's stays out of the flock. This is tested on examples. Any other bare new name joins (see above).
- The basket, the flock's size, each tally's links and the sidebar, on generated diaries against a plain model. Those have totals, unnamed hens, returns, namesakes, gifts, counts of the basket, times of day and hens who lay an egg, and most events have several wordings.
- Each month's sets, and each year's record, on the same kind of diaries against a plain model. Those for the record have days with no entry, and run over a new year. Roosters, chicks, "A week" and the order of sets are tested on examples.
- That a total's colors, an egg that's pointed back to, a word at the end of a list, a comparison, a hen who's left out and someone else's birds change no count. These are tested on generated sentences.
- That what's said of one egg, or of all but one, isn't put on the whole count, that a hen who has come to you is in the flock, and that eggs from different times are counted apart, whatever marks follow the time. These are tested on generated sentences too.
- That remembering a hen, an errand of hers or someone else's dealings don't change the flock, that counted hens join it however they come, and that eggs aren't collected when a heading, a list's end or their source says otherwise. These are tested on combinations of wordings, so others may still be misread.
- That eggs that went to someone or were for a meal leave the basket once or are yellow, that a day's count isn't added to its times, and that another day's eggs stay out. That naming birds, or saying which is a rooster, doesn't change how many there are, and that a hen leaves however it's put. These are tested on combinations of wordings too, and the exceptions that are known are given above and in wrong.txt.
- That saying which hens are left takes none out, that a color that's laid goes to its hen or is yellow, that a breed or a newcomer's color in brackets changes no other bird, and that a count doesn't change the sale that it interrupts. These are tested on combinations of wordings too.
- The screen, including the underlines, and that Ctrl-Q quits whatever is open.
- Saving, including a crash or a disk fault during a save, a power cut, a full disk and two windows at once. That windows which take turns don't repeat a version is tested on generated turns.

## What's checked as it runs
That entries are added in order of date, that no more unnamed hens leave than there are, and that every egg in the record has a line to go to. Only a bug could fail these checks.

## The code
| In src/ | |
|-|-|
| words, vocabulary, adverbs, lots, odd_eggs, times, timings, other_days, list_ends, names, breeds, non_birds, newcomers, batches, departures, survivors, doers, owners, picks, inclusions, attributions | Turn text into phrases |
| reading, egg_clauses, lead_ins, recounts, places, strays, totals, day_totals, egg_pronouns, referents, layers, hen_clauses, senses, echoes, unnamed_clauses, roosters, mention | Turn phrases into facts |
| flock, flock_rules, diary, tally, record, estimates | The rules and the figures |
| app, view, page_view, sidebar, tally_view, record_view, dialogs, wording, calendar | The screen and its keys |
| main, diary_file, versions | Starting, loading and saving |
