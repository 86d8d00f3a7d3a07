import /src/reader/vocabulary
import /src/reader/words

fn lots_in(text: Str) -> List<Lot> {
  words.sentences(text)
    .flat_map(sentence => join_lots(vocabulary.tokens(sentence.words)))
    .filter_map(token => if token.term is :lot(lot) { lot } else { none })
}

fn amounts(text: Str) -> List<Amount> { lots_in(text).map(lot => lot.amount) }

test "numbers may be digits, words or dozens" {
  (text, count): (Str, Count) = each(
    ("7 eggs", 7),
    ("1,200 eggs", 1200),
    ("Nineteen eggs", 19),
    ("twenty-one eggs", 21),
    ("ninety nine eggs", 99),
    ("an egg", 1),
    ("no eggs", 0),
    ("a couple of eggs", 2),
    ("another two eggs", 2),
    ("half a dozen eggs", 6),
    ("a dozen", 12),
    ("a dozen and a half", 18),
    ("two and a half dozen eggs", 30),
    ("three of the eggs", 3),
    ("two enormous brown eggs", 2),
    ("six of them", 6),
    ("1000000 eggs", 1_000_000),
  )
  expect amounts(text) == [:exact(count)]
}

test "an amount that isn't exact is never taken for one that is" {
  text = each(
    "a few",
    "two or three",
    "2-3",
    "2 to 3",
    "two hundred",
    "1.5 dozen",
    "a carton of",
    "99999999999999999999",
  )
  expect amounts("{text} eggs") == [:vague]
}

expect amounts("1000001 eggs, 9223372036854775807 dozen") == [:too_large, :too_large]
expect amounts("the blue egg, the eggs, all the eggs") == [:singular, :plural, :rest]

test "a number of something else isn't a lot" {
  text = each(
    "two brown dogs",
    "a blue sky",
    "two egg cups",
    "6 inches",
    "one of the nest boxes",
    "two pancakes",
    "$4",
    "no rain",
  )
  expect lots_in(text) == []
}

test "each lot has its own color, unless it's a mix" {
  lots = lots_in("2 dark brown one blue, an olive one and a blue-green egg")
  expect lots.map(lot => (lot.amount, lot.shell()))
    == [(:exact(2), :brown), (:exact(1), :blue), (:exact(1), :green), (:exact(1), none)]
}

expect lots_in("two egg cartons") == [Lot { amount: :vague, is_boxed: true }]
