# These are misread. They're recorded as they read now, so that it shows when that changes.
{Sold two brown} and a blue quickly => gave 2
{Five eggs}\nMorning: {3 eggs}\nEvening: {2 eggs} => +5, +3, +2
Got a dog. {Named him Rex} => Rex is here
{Sue arrived} => Sue arrives
Got a rooster. {Named him Rex} => Rex is here
{Mabel laid a brown egg} and {a white} => Mabel is laying, +1 brown, +1 white
Sue {gave me Zylox} => Zylox arrives
