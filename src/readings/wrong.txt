# These are misread. They're recorded as they read now, so that it shows when that changes.
{Sold two brown} and a blue quickly => gave 2
{Five eggs}\nMorning: {3 eggs}\nEvening: {2 eggs} => +5, +3, +2
{Sue arrived} => Sue arrives
Sue {gave me Zylox} => Zylox arrives
