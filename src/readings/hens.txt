# Arrivals
{Pip <arrived|arrives|joined|joined us|joined the flock|joined our flock|joined my flock>} => Pip arrives
{Pip <moved in|hatched>} => Pip arrives
{<Bought|Adopted|Brought home|Added|Welcome|Welcomed|Got|Took in|Rescued> Pip} => Pip arrives
Sue {<gave us|gave me|left us|left me|sold us|sold me> Pip} => Pip arrives
Sue {gave us Pip and Fern} => Pip arrives, Fern arrives
Sue {gave us Pip} for Christmas => Pip arrives
{Got Pip} from the farm => Pip arrives
I was {given Pip} => Pip arrives
{Pip was given to us} by Tom => Pip arrives
The vet {gave me her hen Pip} => Pip arrives
The vet {gave me a hen named Pip} => Pip arrives
The vet {gave me Pip (green)} => Pip arrives, Pip lays green
{Pip the <Araucana|Orpington|Cream Legbar> arrived} => Pip arrives
{Pip the Orpington lays brown eggs} => Pip lays brown
Pip the hen lays brown eggs => ? whose_color
{Summer lays green} => Summer lays green
{Hope lays green} => Hope lays green
{Bought Hope} => Hope arrives
Hope Mabel lays blue => ? uncertain
Sunday {Pip lays blue} => Pip lays blue
{Bought Summer} => Summer arrives
{Bought a hen} {named Winter} => 1 arrive, Winter is here
{Ivy <returned|came back|came home|has come back|has come home|is back|turned up>} => Ivy returns
{Ivy <is home|showed up|reappeared>} => Ivy returns
{Ivy and Mabel <are back|are home>} => Ivy returns, Mabel returns
Found Ivy in the hedge => ? has_left
{Ivy arrived} => Ivy arrives
New {hen Ivy} => Ivy is here
A hen {<named|called> Pip} => Pip is here
{Got a hen}. {Named her Pip} => 1 arrive, Pip is here
{Got a hen}. Her {name is Pip} => 1 arrive, Pip is here
{Got two hens}. {Named them Pip and Fern} => 2 arrive, Pip is here, Fern is here
{Got two hens}. Their {names are Pip and Fern} => 2 arrive, Pip is here, Fern is here
New {<hen|pullet|chicken|bird|girl|bantam|Orpington|Buff Orpington|Marans|Leghorn> Pip} => Pip is here
New {<Wyandotte|Australorp|Silkie|Ameraucana|Easter Egger|Olive Egger|Barred Rock> Pip} => Pip is here
New {<Rhode Island Red|Sussex|Brahma|layer|egg layer> Pip} => Pip is here
{Bought two <hens|pullets|chickens|birds|girls|ladies|bantams|Orpingtons|Buff Orpingtons|Leghorns>} => 2 arrive
{Bought two <Wyandottes|Australorps|Silkies|Ameraucanas|Easter Eggers|Olive Eggers|Barred Rocks>} => 2 arrive
{Bought two <Rhode Island Reds|layers|egg layers>} => 2 arrive
Sue {<gave me|brought us|brought me|bought us|bought me> two of her hens} => 2 arrive
Sue {gave two hens to us} => 2 arrive
{Two hens were given to us} => 2 arrive
{<Inherited|Rescued|Took in> two <red|laying|point-of-lay> hens} => 2 arrive
{Bought two hens} <online|in town> => 2 arrive
{Bought Pip and Fern} online => Pip arrives, Fern arrives
Bought two hens <in December|in 2019|unseen> => ? maybe_not_new
<Found two hens outside|Got two hens inside|Bought two hens some treats|Lost Mabel briefly> =>
Bought two ISA Browns => ? maybe_hens
{Bought two hens} and a Welsummer => 2 arrive, ? maybe_hens
Bought a Welsummer {named Pip} => Pip is here
<Bought two Christmas presents|Bought two bags of Purina|Found a Frisbee> =>
{Bought two hens}. The two hens arrived at noon => 2 arrive
{Bought two hens}. The three hens arrived => 2 arrive, ? maybe_not_new
{Bought two hens}. The other {two hens arrived} => 2 arrive, 2 arrive
The {two hens arrived} => 2 arrive
Rescued two hens from the pond => ? maybe_not_new
Got a sick hen => ? maybe_not_new
Our flock: {Pip, Fern} => Pip is here, Fern is here
Fed my {hens Pip and Fern} => Pip is here, Fern is here
Fed our {hen Pip} => Pip is here
New {<rooster|cockerel|roo> Rex} => Rex comes as rooster
{Rex and Sam are <roosters|cockerels>} => Rex rooster, Sam rooster
{Bought three hens}. One is a rooster {named Rex} => 3 arrive, Rex rooster
We {have five hens}. The {rooster is Rex} => at least 5, Rex comes as rooster
{Bought two hens and a rooster}, {Pip and Fern and Rex} => 2 arrive, Pip is here, Fern is here, Rex comes as rooster
{Bought two hens and a rooster}, Pip and Fern => 2 arrive, ? which_is_which
{Bought <a rooster and two hens|a hen and a pullet>} => 2 arrive
{Bought four hens, two Leghorns and two Silkies} => 4 arrive
{Bought five hens}, two Leghorns and a Silkie => 5 arrive
{Bought two hens} and {a hen died} => 2 arrive, 1 leave
Sue bought two hens and a rooster, Pip, Fern and Rex => ? not_your_doing
A chick {named Pip} => Pip comes as too_young
Bought six chicks => ? unnamed_chicks

# Departures
{Mabel <died|is dead|passed|passed away|is gone|is missing|disappeared|vanished|ran away>} => Mabel leaves
{Mabel <left|left the flock|went to a new home|moved out|flew away>} => Mabel leaves
<Only Mabel and Dot are|We have Mabel and Dot|Four hens are|There were two hens> left =>
<Only Mabel|Mabel's|Two hens|Only one hen|No hens> left => ? gone_or_here
{Got Pip}<,| and> {Mabel left} => Pip arrives, Mabel leaves
{Got two hens} and {Mabel left} => 2 arrive, Mabel leaves
Sat with Dot and {Mabel left} => Mabel leaves
We {have four hens left} => at least 4
{Bought two hens}. {Two hens <have left|left the flock>} => 2 arrive, 2 leave
{Mabel went to live} with Sue => Mabel leaves
{Mabel and Dot are gone} => Mabel leaves, Dot leaves
{<Lost|Rehomed|Culled|Buried|Killed|Butchered|Put down> Mabel} => Mabel leaves
{Mabel was <put to sleep|carried off>} => Mabel leaves
{Mabel was <taken by|eaten by>} a fox => Mabel leaves
A <fox|hawk|raccoon|coyote|owl|eagle|weasel|mink|possum|skunk|badger|bobcat|bear> {got Mabel} => Mabel leaves
A <snake|rat|crow|magpie> ate two eggs => ? what_happened
{Mabel died}. She was a good hen => Mabel leaves
{Mabel died}. She was a lovely hen => Mabel leaves, ? has_left
We bought Ivy in 2019 => ? has_left
{Buried our hen Ivy} => Ivy leaves
{Mabel died}. I miss our hen Mabel => Mabel leaves
We all loved <my|our dear|our poor|our old> hen Ivy =>
Our new {hen Ivy} => Ivy is here
Bought Sue's old {hen Ivy} => Ivy is here
Sue <bought|got|picked up|took in|lost|gave away> two hens => ? not_your_doing
Sue adopted Clover => ? not_your_doing
Tom {sold our hen Mabel} => Mabel leaves
Tom {gave Sue six eggs} => gave 6
Sue has six hens =>
Tom {bought two hens} for us => 2 arrive
Mabel <disappeared into the hedge|ran away from the dog|passed by the window> => ? maybe_still_here
{Mabel died} <last Tuesday|in December> => Mabel leaves
A dog {got Mabel} => Mabel leaves
A dog got Mabel by the tail => ? maybe_still_here
Had to {put Mabel down} => Mabel leaves
{Had Mabel put to sleep} => Mabel leaves
Sue {bought Mabel} => Mabel leaves
Had to put Mabel down in the garden => ? maybe_still_here
Have to put Mabel down => ? uncertain
{Mabel passed} in her sleep => Mabel leaves
Sue's hen Pip died => ? not_yours

# Laying and breaks
{Pip lays green eggs} => Pip lays green
{Pip is laying green eggs} => Pip is laying, Pip lays green
{Pip <always|reliably|consistently|faithfully> lays green} => Pip lays green
{Pip lays green} and so {does Fern} => Pip lays green, Fern lays green
{Pip lays green} and <so does the bantam|Fern also does|Fern does as well> => Pip lays green, ? whose_color
<Pip mostly lays|Dot never lays|The hens lay|Leghorns lay> white eggs => ? whose_color
{Dot lays blue}. {Pip is too young} => Dot lays blue, Pip too_young
{Pip and Fern lay green} => Pip lays green, Fern lays green
{Dot <laid|layed> an egg} => Dot is laying, +1 blue
{Found a blue egg} by Mabel => +1 blue
{A blue egg laid} by Mabel => +1 blue, Mabel is laying, Mabel lays blue
{Dot laid a green egg} => Dot is laying, +1 green, Dot lays green
{Mabel laid a brown}. {She laid a white} => Mabel is laying, +1 brown, Mabel is laying, +1 white, Mabel lays any
{Mabel laid a brown egg} and {a white} => Mabel is laying, +1 brown, +1 white, Mabel lays any
{Mabel also lays white} => Mabel lays any
{Mabel is <molting|moulting|in molt|in a full moult|going through a heavy molt|in a hard molt>} => Mabel molting
{Mabel <started|is starting|began|has begun|has been|seems to be|looks to be> molting} => Mabel molting
{Mabel <is broody|is brooding|went broody|has gone broody|is being broody>} => Mabel broody
{Mabel <stopped laying|quit laying|is off lay|is off the lay|is taking a break|is on a break>} => Mabel resting
{Mabel <is on strike|is retired|isn't laying>} => Mabel resting
Mabel <isn't laying much|stopped laying soft eggs|retired to the coop> => ? maybe_laying
Mabel isn't laying <so much|so well|so often|so early> => ? maybe_laying
{Pip is <too young|too young to lay>} => Pip too_young
{Mabel is <laying|back in lay|back to laying|back laying>} => Mabel is laying
{Mabel <started to lay|resumed laying|finished molting|finished moulting|finished her molt>} => Mabel is laying
{Mabel <is done molting|is done moulting|stopped molting|stopped moulting|finished her moult>} => Mabel is laying
{Mabel <stopped being broody|is done being broody>} => Mabel is laying
{Mabel's <molt is over|moult is over>} => Mabel is laying
{Mabel's molt} has ended => Mabel is laying
{Rex is a rooster}. {He has finished molting} => Rex rooster, Rex is still a rooster
{Pip is a rooster}. {Pip is molting}. {Pip is a hen} => Pip rooster, Pip molting, Pip is here, Pip is a hen
{Mabel <is over her molt|is over her moult|recovered from her molt|lays again>} => Mabel is laying
{Mabel <has come back into lay|came back into lay>} => Mabel is laying
{Mabel is molting}. So {is Dot} => Mabel molting, Dot molting
{Mabel and Dot are back <in lay|to laying|laying>} => Mabel is laying, Dot is laying
Mabel {laid no eggs} => +0
Poor dear Mabel is thin. {<She's|He's|They're> molting} => Mabel molting
Fed Mabel, {who is molting} => Mabel molting
Fed Mabel, which is molting => ? which_hen
<Someone|Somebody|Everyone|Everybody|Anyone|Something|Everything|This> is molting => ? which_hen
<Nothing|None|Neither|Either|You|There|Here|What|Where|How|Why|Whoever> is laying =>
Everyone but Dot is molting => ? picked_out
I think that Mabel is molting => ? uncertain

# Talk that brings no bird
Gave Mabel Baytril =>
Gave <the hens|the girls|those hens|these birds> Corid =>
Put the chicks on Corid =>
Added Corid to the water =>
Bought Purina feed =>
Sue gave us Grandma's recipe =>
Sue gave us her dog Rex =>
Sue gave us a kitten named Tom =>
Adopted a kitten, Tom =>
Got a dog. Named him Rex => ? maybe_not_a_hen
Got a rooster. {Named him Rex} => Rex comes as rooster
The dog is called Rex =>
Sue joined us for lunch =>
Sue came back =>
Called the vet, Dr. Smith =>
Bought Christmas presents =>
The vet gave me Baytril => ? maybe_not_a_hen
Got Baytril from the vet => ? maybe_not_a_hen
Bought Purina => ? maybe_not_a_hen
Fed the hens Purina =>
Christmas arrived => ? maybe_not_a_hen
Adopted Rex, a beagle =>
Our dog Rex is molting =>
Tom laid the patio =>
Tom laid straw => ? maybe_not_a_hen
Tom is retired => ? maybe_not_a_hen
Ducks laid 3 eggs => ? stock
The vet gave me Zylox => ? maybe_not_a_hen
