// The first pages that the helpers write before a test's own entries. Take the helper that returns
// what the test needs to see:
//
// - `facts.understood` returns the facts that one entry's phrases give.
// - `evenings.evening` returns one day's basket, credit and flock, to compare two wordings by.
// - `diaries.three_hen_diary` and `one_hen_diary` return a whole diary, for its tallies or record.
// - `diaries.new_diary` and `diary_of` do too, and have no first page but the test's own.
//
// samples.tests has what the generated tests draw from.

// This is for `understood`. Ivy is there for what's said of a hen who has gone.
pub const two_hens_and_a_loss = "Mabel (brown), Dot (blue), Ivy (white). Ivy died."

// Brown eggs are shared, and blue ones are Dot's.
pub const three_hens = "Mabel and Hazel lay brown eggs. Dot lays blue."

// This is for `three_hen_diary`.
pub const three_hens_and_20_eggs: Text = "{three_hens} Collected 20 eggs."

// This is for `evening`. With Pearl, two hens can each be credited in one entry.
pub const four_hens_and_50_eggs: Text = "{three_hens} Pearl lays white. Collected 50 eggs."

// This is for `one_hen_diary`. Every egg is Dot's, so any that a count gave her or took would show.
pub const one_hen_and_20_eggs = "Dot lays blue. Collected 20 blue eggs."
