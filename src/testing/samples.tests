// What the generated tests of several files draw from.
import /src/flock { Shell }

pub type ZeroToTwo = Int where 0 <= it <= 2
pub type OneToThree = Int where 1 <= it <= 3
pub type OneToNine = Int where 1 <= it <= 9
pub type OneToTwelve = Int where 1 <= it <= 12
pub type TwoToNine = Int where 2 <= it <= 9

// Some of a total's eggs, and how they're written.
pub data Part { count: OneToNine, shell: Shell, wording: u8, separator: u8 }

pub type Parts = List<Part> where 2 <= it.size <= 5

pub fn pick(choices: [Str], choice: u8) -> Text { choices[choice % choices.size] }

pub fn egg_word(count: Int) -> Str {
  if count == 1 { "egg" } else { "eggs" }
}

pub table Layer | called: Str | color: Str {
  mabel         | "Mabel"     | "brown"
  dot           | "Dot"       | "blue"
  pearl         | "Pearl"     | "white"
}

pub type Counts = [OneToNine; 3]

// Whatever can be said of a hen.
pub const predicates: List<Text> = [
  "is molting",
  "has gone broody",
  "stopped laying",
  "is laying again",
  "lays green eggs",
  "died",
  "was killed by a hawk",
  "arrived today",
  "is a rooster",
  "laid an egg",
  "laid two brown and a blue",
  "laid three eggs: two brown, one blue",
  "is molting and not laying",
]

// Whatever can be done to one, or come from one. The birds go in place of the star.
pub const frames: List<Text> = ["A fox got *", "Sold *", "Gave * away", "Two eggs from *"]

pub fn everything_about(birds: Str) -> List<Text> {
  predicates.map(predicate => "{birds} {predicate}")
    + frames.map(frame => frame.replace("*", birds))
}

// Pearl is on a break, so that news which ends one shows too.
pub const pearl_molts = "Pearl is molting."

pub const all_molt = "Mabel, Dot and Pearl are molting."

// None of these tells one day's or time's eggs from another's.
pub const idle_endings: List<Text> = [
  " today", " for the day", " again", " so far", " as usual", " again today", ", today",
]
