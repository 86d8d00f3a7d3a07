# Numbers
{<One|A single|An|Another> egg} => +1
{<Two|A couple of|Couple of|A pair of|A brace of> eggs} => +2
{<A dozen|Dozen|1 doz|Twelve> eggs} => +12
{<Half a dozen|Half dozen|A half dozen|1/2 dozen|1/2 a dozen> eggs} => +6
{A dozen and a half eggs} => +18
{Twenty-four eggs} => +24
{1,200 eggs} => +1200
{No eggs} => +0
<Some|A few|Few|Several|Many|Lots of|Loads of|Plenty of|Dozens of|Two or three|2-3> eggs => ? how_many
<A lot|A bunch|A handful|A carton|A box|A basket|A tray> of eggs => ? how_many
Sold <2 half-dozen boxes|2 cartons of eggs|a box of six|2 half dozen> => ? how_many
Sold two cartons (24 eggs) => ? how_many, ? what_happened
{Sold a dozen}< in two boxes|, two boxes> => gave 12
<Sold two boxes of apples|Sold two box cutters|Bought 20 egg cartons|Got 20 cartons|Made 2 nest boxes> =>
Checked 3 boxes, found 2 => ? maybe_not_eggs
Used <most|half|two hundred|a thousand|all|both|the rest|the others|the other> => ? how_many
{Two <big|large|huge|small|little|tiny|medium|fresh|warm|lovely|nice|beautiful|perfect> brown} => +2 brown
{Two <light|dark|pale|deep|speckled|muddy|dirty|new|old|very|whole|first|sweet|young> brown} => +2 brown
{Two brown <colored|coloured|ones>} => +2 brown
{Used two of <today's|yesterday's|this week's|last week's> eggs} => used 2
{Got 3}, then {two <more|extra>} => +3, +2
{Four eggs}, two <fewer|less> than <yesterday|last week> => +4

# Colors
{Two <white|whites>} => +2 white
{Two <cream|creams|ivory|tinted|off-white>} => +2 cream
{Two <brown|browns|tan|chocolate|beige>} => +2 brown
{Two <pink|pinks|pinkish>} => +2 pink
{Two <blue|blues|bluish>} => +2 blue
{Two <green|greens|greenish|olive>} => +2 green
{Two blue-green eggs} => +2

# What happened to them
{<Collected|Gathered|Found|Picked|Picked up|Fetched|Brought in|There were|Got|Had> four} => +4
{There was one} => +1
{<Used|Used up|Ate|Made|Fed|Froze|Broke|Dropped|Smashed|Tossed|Composted|Discarded> four} => used 4
{<Threw|Threw out|Cooked|Baked|Boiled|Hard boiled|Soft boiled|Fried|Scrambled> four} => used 4
{<Poached|Pickled|Deviled|Devilled|Cracked> four} => used 4
{Four eggs were <eaten|thrown out|thrown away|broken>} => used 4
{Four eggs went into} the pan => used 4
{Baked bread <with|using> four eggs} => used 4
{Four eggs} for <breakfast|brunch|lunch|dinner|supper|tea|baking> => used 4
{Had four eggs} <on toast|with toast|with bacon> => used 4
{Four eggs} in the <cake|omelet|omelette|quiche|frittata|pancakes|waffles|muffins> => used 4
{Four eggs} in the <cookies|brownies|custard|cakes|omelets|omelettes|quiches|frittatas> => used 4
{<Gave|Sold|Donated|Gifted|Traded|Swapped|Shared|Delivered|Dropped off> four} => gave 4
{Four eggs were given away} => gave 4
{Four eggs <given to|went to>} Sue => gave 4
{<Took|Brought|Sent> four eggs} to Sue => gave 4
{Got 3} and <ate them|used them|sold them|cooked them|boiled them|gave them away|gave them to Sue> => +3, ? how_many
{Found an egg} and {<dropped it|it broke>} => +1, used 1
{Found an egg} and <gave it a wash|made it home|dropped it in the basket|it was cracked|it froze> => +1
{Found an egg} and <nearly dropped it|a crow ate it|took it to the house> => +1, ? maybe_gone
{Found an egg}. Filled the feeder and dropped it => +1
{Got 3} and <fed them|gave them water> => +3
{Mabel and Dot laid one} <each|apiece> => Mabel is laying, Dot is laying, +1 brown, +1 blue
{Mabel laid an egg} and so {did Dot} => Mabel is laying, +1 brown, Dot is laying, +1 blue

# Eggs that aren't today's, or aren't mine
We <have|have got|bought> four eggs => ? stock
We've <got |>four eggs => ? stock
Sue <has|gave us|gave me|left us|left me|sold us|sold me> four eggs => ? stock
Four eggs <left over|remaining|in the basket|in the fridge|in the incubator|on the counter> => ? stock
Got four eggs <from the store|from the shop|from the supermarket|at the store|at the shop> => ? stock
Sue gave four eggs to us => ? stock
Got four eggs from <the neighbor|a friend|the market> => ? stock
Got four eggs from Sue => ? maybe_not_a_hen
Sue <dropped off|picked up> four eggs => ? what_happened
Four <duck|goose|quail> eggs => ? stock
{Goose lays blue}. {An egg} from Goose => Goose lays blue, +1 blue, Goose is laying
I <will|would|could|should|might|maybe|perhaps|probably|can|almost|nearly|usually> have used 3 eggs => ? uncertain
<If|Unless|Whether|I think|I wonder|I hope|Hoping|I wish|I expect|Expecting|Promised> we used 3 eggs => ? uncertain
<I'll|I'd|Going to|About to|Need|Needs|Want|Wants|Plan|Planning|Used to> have used 3 eggs => ? uncertain
<Not|No longer|Never|Nobody|No one|Didn't|Didnt|Don't|Doesn't|Won't|Can't|Couldn't> used 3 eggs => ? uncertain
3 eggs <isn't|isnt|aren't|wasn't|weren't|hasn't|haven't|hadn't> used => ? uncertain
Got four eggs <yesterday|this week|tomorrow|a day|per day|every day|each day|a week|per week> => ? other_day
Got four eggs <on average|this month|this year|last week|last month|last year|next week|next month> => ? other_day
Got four eggs <last Tuesday|next Tuesday|in December|on Dec 3|in 2025> => ? other_day
<December|December 30>: four eggs => ? other_day
<January 7|May>: {four eggs} => +4
{Got four eggs} <on Tuesday|since last Tuesday|in December weather> => +4
{Got four eggs}, <not bad for December|more than in December> => +4
{Used four eggs} <from last Tuesday|for next Tuesday> => used 4
Got four eggs ages ago => ? other_day
{Got four eggs}, <same as yesterday|like yesterday> => +4
{Got four eggs} <since yesterday|for tomorrow> => +4
{Got four eggs}, better than <last month|last year> => +4

# Counts of the basket
{<|Only |We have |There are >12 eggs left<| in the basket| in the fridge>} => counted 12
{<We have only|We only have|There are only> twelve eggs left} => counted 12
{<One|An|A single|There is one|There is only one> egg left} => counted 1
{<Half a dozen|Six|1/2 dozen> eggs left} => counted 6
{A dozen and a half eggs left} => counted 18
{A couple of eggs left} => counted 2
{1,200 eggs left} => counted 1200
{<No|Zero|There are no> eggs left} => counted 0
<About |~|They have |Sue has |I have >12 eggs left => ? stock
12 <blue|big|boiled|duck|Easter|more|of the> eggs left => ? stock
12 eggs left <over|in the incubator|on the counter|at Sue's|or so|to sell|today> => ? stock
12 eggs left <yesterday|last Tuesday> => ? other_day
{Four eggs}:< |\n- >{two brown}. Two blue eggs left => +2, +2 brown, ? stock
{Two eggs}. Two blue eggs left => +2, ? stock
{Four eggs}. {Three brown eggs} and {a blue}, then {Mabel left} => +0, +3 brown, +1 blue, Mabel leaves
12 eggs left? => ? uncertain
<A few|10-12> eggs left =>
2000000 eggs left => ? too_large
<−|->5 eggs left => ? stock
{The basket is empty} => counted 0
<The basket is nearly empty|Sue's basket is empty|The basket was empty|Is the basket empty?> =>
{<Counted|I counted|We counted> the basket<: | - >12 eggs} => counted 12
Counted the basket:<\n|\n- >{12 eggs} => counted 12
{Counted the basket: <no eggs|there are no eggs left>} => counted 0
Counted the basket: <12 blue eggs|about 12 eggs|12|12 eggs in the nest> => ? stock
<Sue counted the basket|Counted Sue's basket|Counted the basket yesterday>: 12 eggs => ? stock
Counted the basket: 12 eggs <yesterday|last week> => ? other_day
Counted the basket<,|.| and found|: there were> 12 eggs => ? stock
Bought: feed, {found 3 eggs} => +3
Counted the basket: 12 eggs? => ? uncertain
Counted the basket: 8 brown and 4 blue => ? stock, ? stock
{Counted the basket: 12 eggs}. 8 brown and 4 blue => counted 12
{Counted the basket: 12 eggs}. {Three eggs} tonight => counted 12, +3
The basket is empty? => ? uncertain
<Today|Evening|At noon|This morning><,|:|:\n> {12 eggs left} => counted 12
<Last night|Sue's|At Sue's|In the nest|Blue|Roughly><,|:|:\n> 12 eggs left => ? stock
Yesterday<,|:> 12 eggs left => ? other_day
Yesterday:\n12 eggs left => ? stock
Sue's fridge:\n- milk\n- 12 eggs left => ? stock
Sue's fridge:\n- milk\n{12 eggs left} => counted 12
{Gave Sue six}<,|, so| and| -> {12 eggs left} => gave 6, counted 12
{Three eggs} today, {12 eggs left}, {Mabel is molting} => +3, counted 12, Mabel molting
Used a few eggs, {12 eggs left} => ? how_many, counted 12
<Baked bread|Made a cake|We had pancakes> and {the basket is empty} => counted 0
{Counted the basket: 12 eggs}, {gave six away} => counted 12, gave 6
<Went to the shop|Checked the nest|Sue baked a cake|If I bake|Ten>, <no|12> eggs left => ? stock
Went to Sue's, the basket is empty => ? stock
{Found two eggs} in the nest, one egg left => +2, ? stock
Two eggs hatched, three eggs left => ? what_happened, ? stock
{Mabel is broody}, three eggs left => Mabel broody, ? stock
12 eggs left, <I think|more or less|roughly|Sue says|in the nest> => ? stock
{12 eggs left}. 8 brown and 4 blue => counted 12, ? what_happened, ? what_happened
{12 eggs left}<,|:> 8 brown< eggs|> and 4 blue => counted 12
{12 eggs left}:\n- 8 brown eggs\n- 4 blue eggs => counted 12
{Counted the basket: 12 eggs}, 8 brown eggs => counted 12
{12 eggs left}, {two brown eggs} => counted 12, +2 brown
{12 eggs left}: 8 eggs at noon, 4 eggs tonight => counted 12, ? stock, ? stock
{Counted the basket: 12 eggs}. {Two} to Sue => counted 12, gave 2
{Three eggs}. {12 eggs left}. {Two} to Sue => +3, counted 12, gave 2
{12 eggs left}<.|,> two to Sue => counted 12, ? maybe_not_eggs
{Sold 12}. {8 eggs left}. 6 to Sue and 6 to Tom => gave 12, counted 8
{Sold 12}. {8 eggs left}. <6|6 of them went> to Sue => gave 12, counted 8, ? maybe_gone
{Sold 12}. {8 eggs left}. {Gave Sue two} => gave 12, counted 8, gave 2
{Sold six brown} (<12 eggs left|about 12 eggs left|12 left>) and {two blue} => gave 6, ? mid_sale, gave 2
{Sold six brown}, {12 eggs left}, 8 brown and 4 blue => gave 6, counted 12
{Gave Sue six}, {12 eggs left}, {two brown eggs} => gave 6, counted 12, +2 brown
{12 eggs left}. Two were blue => counted 12
{12 eggs left}. The blue one is huge => counted 12
{No eggs left}. {Found the blue one} in the hedge => counted 0, +1 blue
{12 eggs left}. {Two brown eggs} and {a blue} => counted 12, +2 brown, +1 blue
{12 eggs left}. {Five eggs} in all => counted 12, +5

# Words that change nothing
{Four eggs} <today|tonight|this morning|this afternoon|this evening|last night|overnight|later> => +4
{Four eggs} <for the day|for today|again|so far|already|waiting|too|anymore> => +4
<Morning|Afternoon|Evening>: {four eggs} => +4
{Four eggs} <in|into|on|at|by|from|under|behind|near|over> the hedge => +4
{Four eggs} <before|after|during|despite|since> the storm => +4
{Four eggs} <making|baking|like|as> usual => +4
{Four eggs} as always => +4
<Just|Only|Also|Even|Still|Now|Finally|About|Exactly|Sadly|Unfortunately|Thankfully> {four eggs} => +4
<I saw|We noticed|Looks like|Turns out|It turned out|Seems|Definitely|Really> {four eggs} => +4
<Officially|Actually|Apparently|Monday|Tuesday|Wednesday|Thursday|Friday|Saturday|Sunday> {4 eggs} => +4
Rain <and|plus|but|then|so|because|though|although|while|when> {four eggs} => +4

# Totals and their colors
{Three brown}, {two blue}. <Total|In total|In all|A total of|Altogether|All told|That makes|That's> 5 eggs => +3 brown, +2 blue
{Four eggs}, {two <of them|of those|of these|of which> were blue} => +2, +2 blue
{Four eggs}: {two brown} and {two blue} => +0, +2 brown, +2 blue
{Four eggs}: {two brown} and {two blue} this morning => +0, +2 brown, +2 blue
{Four eggs}. This evening, {two brown} and {two blue} => +4, +2 brown, +2 blue
{Four eggs} today:\n- {2 brown}\n- {2 blue} => +0, +2 brown, +2 blue
{Four eggs}, all brown <but|except|except for|apart from|aside from|other than|excluding> one => +4, ? odd_egg
{Three eggs}, {including Dot's} => +2, +1 blue, Dot is laying
{Three brown eggs}, including {one} from Mabel => +3 brown, Mabel is laying
{Three eggs}. {One blue egg} => +3, +1 blue
{Three eggs} and {a blue} today => +3, +1 blue
{Three eggs}, {two more brown} today => +3, +2 brown
{Five eggs} today: {two brown} in the morning, {one blue} in the evening => +2, +2 brown, +1 blue
{Five eggs}\nMorning: {3 eggs}\nEvening: {2 eggs} => +0, +3, +2
{Five eggs}: {3} in the morning, 4 in the evening => +2, +3, ? too_many_parts
{Five eggs}. Morning: {5 eggs}. Evening: {no eggs} => +0, +5, +0
{Five eggs}: {2 eggs} at noon, {1 egg} tonight. Five eggs in all => +2, +2, +1
{Five brown eggs}. Morning: {3 eggs}. Evening: {2 eggs} => +5 brown, +0, +0
{Three brown eggs}. {Two blue} at noon, {one white} tonight => +3 brown, +2 blue, +1 white
{Three eggs} ({2 brown}), {1 egg} at noon, {1 egg} tonight => +1, +2 brown, +1, +1
{Used five eggs}: {3 eggs} at noon, {2 eggs} tonight => used 5, +0, +0
{Used five eggs}. Morning: {3 eggs}. Evening: {2 eggs} => used 5, +3, +2
{Gave 6} to Sue. {3} to Tom at noon, {3} to Ann tonight => gave 6, gave 3, gave 3
Five eggs yesterday: 3 eggs at noon, 2 eggs at dusk => ? other_day, ? other_day, ? other_day
{Two brown eggs}. {Mabel laid} one and {Pip laid} the other one => +2 brown, Mabel is laying, Pip is laying
{Two brown} and {a blue}. {Dot laid} the blue one today => +2 brown, +1 blue, Dot is laying
{Gave away four eggs}, two brown and two blue this morning => gave 4
{Gave away 12 eggs}: 6 to Sue and 6 to Tom => gave 12
{Sold 12} at the market: 6 to Sue and 6 to Tom => gave 12
{Sold 12}. Six of them went to Sue => gave 12
{Sold 9 brown}. {7 blue} to Sue. {2 white} to Tom => gave 9, gave 7, gave 2
{9 eggs were sold}. {7 were sold}. {2 were sold} => gave 9, gave 7, gave 2
{Sold 12}. Then {6} to Sue => gave 12, gave 6
{Gave 6} to Sue - {3} to Tom - {3} to Ann => gave 6, gave 3, gave 3
{Gave 6} to Sue, 2 of them for a cake => gave 6, ? what_happened
{Used five eggs}, two for breakfast, three for a cake => used 5
{Five eggs}: three eggs in the box and two eggs in the hedge => +5

# Several things in one sentence
{two brown eggs} and {a blue}, {Mabel is molting}, {gave six away} => +2 brown, +1 blue, Mabel molting, gave 6
{Used two brown} and {a blue} => used 2, used 1
{Used two brown} and {a blue} in a cake => used 2, used 1
{Gave two brown} and {a blue} to Sue => gave 2, gave 1
{Sold two brown} and {a blue} at the market => gave 2, gave 1
{Used 2}, {3 eggs} today => used 2, +3
{Used two eggs}, {a blue} today => used 2, +1 blue
{Used two eggs} and {three eggs} today => used 2, +3
{Used two brown} this morning, {a blue} tonight => used 2, +1 blue
{Used two brown} and {found a blue} today => used 2, +1 blue
{Gave six away} and {two brown} today => gave 6, +2 brown
Sold: {12 eggs} => gave 12
Sold:\n- Sue: {12 eggs}\n- Tom: {6 eggs} => gave 12, gave 6
Sold:\n- Sue: {12 eggs}\n- {6} to Tom => gave 12, gave 6
Sold:\n- Sue: {12 eggs}\n- Total: 12 eggs => gave 12, ? what_happened
Sold:\n- <Sue|Honey>: 12 => ? maybe_not_eggs
Used:\n- cake: {3 eggs}\n- breakfast: {2 eggs} => used 3, used 2
<Gave Sue, our neighbor,|Breakfast:|Tea:|Made bread:> 2 eggs => ? what_happened
<Gave Sue, our neighbor,|Gave to Sue,> half a dozen => ? maybe_not_eggs
Sold <at the market|yesterday>:\n- Sue: 12 eggs\n- the vet: 6 eggs => ? what_happened, ? what_happened
Came home for lunch - {3 eggs} => +3
Sue gave away two hens - {3 eggs} => ? not_your_doing, +3
{Sold four}, Noon: {3 eggs} => gave 4, +3
Sue gave us jam - {3 eggs} => +3
Breakfast: {2 boiled eggs} => used 2
Collected: {4}, used: {2} => +4, used 2
It froze - {3 eggs} => +3
{Sold Mabel} - {3 eggs} => Mabel leaves, +3
<Made pancakes,|Pancakes:|Baked a cake:> 2 eggs => ? what_happened
Sold honey and six eggs => ? what_happened
{Used two brown} in the cake and a blue => used 2, ? what_happened
{Used two} for lunch and {one} to glaze a pie => used 2, used 1
Gave them all to Sue => ? how_many
{Four eggs}, one for Sue => +4
{Got 6 eggs}: {2} for breakfast and {4} to Sue => +6, used 2, gave 4
{Six eggs}: {two} to <Sue|a friend|the neighbors|work>, {four brown} => +2, gave 2, +4 brown
{Six eggs}, the {blue one} to Sue => +6, gave 1
{Gave 6} to Sue. {6} for Tom => gave 6, gave 6
{Six eggs}, <two to hatch|kept two for breakfast|we were two for dinner> => +6, ? maybe_not_eggs
{Six eggs}. <Baked muffins|Saw 3 rats|Rehomed the roosters>. Two to Sue => +6, ? maybe_not_eggs
{Six eggs}<, two to go|. Got up at 6 for breakfast> => +6
Six to Sue => ? maybe_not_eggs
Baked 12 muffins, six to Sue =>
{Collected two eggs} for breakfast => +2, ? maybe_gone
{Three eggs} this morning, {dropped one} on the path => +3, used 1
Cleaned the coop [3 eggs in the old straw], {two eggs} => +2
Minus ten at dawn and the water froze, but {2 eggs} => +2
Temperature dropped 10 =>
Paid $4 for 2 bags of grit at 6:30 =>

# A word at the end of a list
{Four eggs}: {two brown} and {two blue} today => +0, +2 brown, +2 blue
{Four eggs}: {two brown} and {two blue collected} => +0, +2 brown, +2 blue
{Gave away four eggs}: two brown and two blue today => gave 4
{Four eggs}, {all brown} today => +0, +4 brown
{Two brown eggs}, {one} from Mabel today => +2 brown, Mabel is laying
{Two brown} and {a blue} for breakfast => used 2, used 1
{Two brown} and {a blue} to Sue => gave 2, gave 1
{Two brown} and {a blue were used} => used 2, used 1
{Two brown} and {a blue} for a change => +2 brown, +1 blue
{Two brown} and {a blue was cracked} => +2 brown, used 1
{Sold two brown} and {a blue} <quickly|online> => gave 2, gave 1
{Sold two brown} and a blue <bucket|jelly|butterfly> => gave 2
Four eggs <daily|hopefully> => ? what_happened
{Used two brown} and {a blue} <this morning|today> => used 2, used 1
Two brown and a blue yesterday => ? other_day, ? other_day
{Used 2 eggs} this morning and {3 eggs} tonight => used 2, used 3
{Gave Sue six}, {three brown} and {a blue} today => gave 6, +3 brown, +1 blue
Used two brown and a blue yesterday => ? other_day, ? other_day
{Used 2} this morning and {3} tonight => used 2, used 3
{Two brown} and {two blue}, so four eggs as usual => +2 brown, +2 blue
{Four eggs}: {two brown} and {two blue}, and {a white} today => +0, +2 brown, +2 blue, +1 white
{Four eggs}: {two brown} and {two blue}, and {a white found} in the hedge => +0, +2 brown, +2 blue, +1 white
{Four eggs}, {one blue} today => +3, +1 blue
{Two eggs} overnight, {one blue} today => +2, +1 blue
{Two brown} overnight. {Mabel laid one} today => +2 brown, Mabel is laying, +1 brown
Five eggs yesterday, {two brown} today => ? other_day, +2 brown
Two brown yesterday and {a blue} today => ? other_day, +1 blue
{Two brown}, one blue yesterday => +2 brown, ? other_day
Today {two brown} and a blue yesterday => +2 brown, ? other_day
{Sold six brown}, {two brown} today => gave 6, +2 brown
{Used two brown} and later {a blue} => used 2, +1 blue
{Gave six away}, {two brown} and {a blue} today => gave 6, +2 brown, +1 blue
