# These are misread. They're recorded as they read now, so that it shows when that changes.

# A person or a thing joins the flock
{Sue arrived} => Sue arrives
Sue {gave me Zylox} => Zylox arrives
{Sue is a sweet girl} => Sue is here
Gave {Sue the Orpington} => Sue is here
At {Easter the Orpington} arrived => Easter is here
{Bought a whole chicken}. => 1 arrive
{Picked up two hens} to check for mites. => 2 arrive

# A hen who has come, or come back, is left out
Sue brought us Clover =>
{Bought two hens}. {Two hens went missing}. The two hens came back. => 2 arrive, 2 leave

# Two hens become one, or one becomes two
{Ann lays brown}. Mary {Ann lays brown}. => Ann lays brown, Ann lays brown
{Red lays brown}. Little {Red lays blue}. => Red lays brown, Red lays blue
{Mrs. Cluck lays brown}. {Mrs Cluck is molting} => Mrs. Cluck lays brown, Mrs Cluck molting
{O'Hara lays brown}. {O’Hara is molting} => O'Hara lays brown, O’Hara molting

# A hen who's still here leaves
A hawk went for Mabel. {He flew away}. => Mabel leaves
Mabel had mites but {they are gone}. => Mabel leaves
I thought {Mabel was dead}. => Mabel leaves
{Betty lays brown}. Our dog {Betty died}. => Betty lays brown, Betty leaves
{Betty lays brown}. My aunt {Betty died}. => Betty lays brown, Betty leaves
{Honey lays brown}. {Sold honey} at the market. => Honey lays brown, Honey leaves
Something's {got Mabel} in a mood. => Mabel leaves
Had to {put Mabel down} for a minute. => Mabel leaves
Tom {bought Mabel} => Mabel leaves

# A hen who has gone stays
Mabel was adopted by Sue =>
Mabel suddenly died. =>
Mabel, our oldest hen, died. =>
{Hazel lays brown}. {Hazel died} and Mabel left too. => Hazel lays brown, Hazel leaves
{Bought three hens}. {Gave one} to Sue. => 3 arrive, gave 1

# A bird is wrongly taken for laying, or for not laying
{Mabel is laying} in the sun => Mabel is laying
{One brown egg} not from Mabel. => +1 brown, Mabel is laying
Our rooster {Rex is molting}. {Rex has finished molting}. => Rex molting, Rex is laying
{Mabel saw a rooster}. => Mabel rooster
{Mabel saw the chicks}. => Mabel too_young
{Mabel is broody}. Mabel isn't broody any more. => Mabel broody
{Mabel is still laying} even though {she is molting}. => Mabel is laying, Mabel molting

# The same eggs are collected twice
{Five eggs} today. {12 eggs left}. {Three brown} and {two blue}. => +5, counted 12, +3 brown, +2 blue
{Five eggs} today. {12 eggs left}. {Dot laid one}. => +5, counted 12, Dot is laying, +1 blue
{Five eggs} today. {Gave Sue two}. {Three brown} and {two blue}. => +5, gave 2, +3 brown, +2 blue
{Found an egg}. It was {a blue egg}. => +1, +1 blue
{Dot laid her first egg}! {A tiny blue egg}. => Dot is laying, +1 blue, +1 blue
{Three eggs} today. {Dot laid an egg}, {Mabel laid an egg} and {Hazel laid an egg}. => +3, Dot is laying, +1 blue, Mabel is laying, +1 brown, Hazel is laying, +1

# What wasn't collected today is
The hens next door {laid six} => +6
{3 eggs}, {28} overnight => +3, +28
{Found a blue robin egg}. => +1 blue
{Mabel died}. {She laid 600 eggs} in her life. => Mabel leaves, Mabel is laying, +600 brown
{Four eggs}. {100 eggs} since Christmas. => +4, +100
Yesterday:\n{5 eggs} => +5
Mabel may have {laid an egg}. => +1 brown, Mabel is laying

# Eggs that were collected are missed
{Two eggs}. Plus {a blue}. => +1, +1 blue
{Two eggs} before breakfast and one after lunch. => +2
{Collected 3 eggs} at 7am and 2 at 5pm. => +3
{12 eggs left}. Got the first blue one today. => counted 12
{Ate two eggs}. Got the first blue one today. => used 2
Three eggs including a double yolker. => ? what_happened

# Eggs that went out stay in the basket, or are collected
{Gave Sue six eggs} and Tom two. => gave 6
Sue bought a dozen. =>
Sold Sue B. {a dozen eggs}. => +12
Sold:\n* {12 eggs}\n* {6 eggs} => gave 12, +6

# Eggs go out twice, in the wrong way, or when none did
{Sold 12}. {Used 2}. {6} to Sue and {6} to Tom => gave 12, used 2, gave 6, gave 6
{Sold 12}. {6 eggs} to Sue => gave 12, gave 6
{Sold 12 eggs}. Evening: {6 eggs} to Sue and {6 eggs} to Tom. => gave 12, gave 6, gave 6
{Boiled six eggs} and {ate two of them}. => used 6, used 2
{Dropped a dozen} to Sue. => used 12
{Gave Sue ½ dozen eggs}. => gave 12
{Brought three eggs} to the house. => gave 3
{Three eggs} to start the day. => gave 3
{Three eggs went into} the basket. => used 3
Baked muffins and {gave six} to Sue. => gave 6
{Two eggs} and {one broken egg}. => +2, used 1
I want to give Sue six eggs and {two eggs} to Tom. => ? uncertain, gave 2
I may have {used 3 eggs}. => used 3

# A count of the basket is misread
{Five eggs}, {two blue eggs} left => +3, +2 blue
{Counted the basket: 12 eggs}. {8 brown eggs} and {4 blue eggs}. => counted 12, +8 brown, +4 blue
{Counted the basket: 12 eggs}, {8 big eggs} and {4 small eggs}. => counted 12, +8, +4
Counted the fridge: {12 eggs}. => +12
{12 eggs left}. {12 eggs} in all. => counted 12, +12
{12 eggs left} because I {gave Sue six}. => counted 12, gave 6
{No eggs left} because I {sold 20}. => counted 0, gave 20
{12 eggs left in the basket} and {6 eggs left in the fridge}. => counted 12, counted 6
{1½ dozen eggs left}. => counted 12
Approx. {12 eggs left}. => counted 12
"{No eggs left}!" said Sue. => counted 0
Went to the shop. {No eggs left}. => counted 0

# A bracket that's never closed hides the rest
Rain [cold. Gave Sue six eggs. 12 eggs left. =>
