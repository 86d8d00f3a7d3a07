# These are misread. They're recorded as they read now, so that it shows when that changes.
{Sue arrived} => Sue arrives
Sue {gave me Zylox} => Zylox arrives
{Sue is a sweet girl} => Sue is here
The hens next door {laid six} => +6
{3 eggs}, {28} overnight => +3, +28
{Mabel is laying} in the sun => Mabel is laying
Sue brought us Clover =>
Mabel was adopted by Sue =>
{Sold 12}. {Used 2}. {6} to Sue and {6} to Tom => gave 12, used 2, gave 6, gave 6
{Five eggs}, {two blue eggs} left => +3, +2 blue
Gave {Sue the Orpington} => Sue is here
At {Easter the Orpington} arrived => Easter is here
