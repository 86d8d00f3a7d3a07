import /src/reader/vocabulary
import /src/reader/words
import /src/testing/evenings { Evening, evening }
import /src/testing/facts { understood }
import /src/testing/samples { OneToNine, TwoToNine, egg_word, pick }

fn lots_in(text: Str) -> List<Lot> {
  words.sentences(text)
    .flat_map(sentence => join_lots(vocabulary.tokens(sentence.words)))
    .filter_map(token => if token.term is :lot(lot) { lot } else { none })
}

fn amounts(text: Str) -> List<Amount> { lots_in(text).map(lot => lot.amount) }

test "numbers may be digits, words or dozens" {
  (text, count): (Str, Count) = each(
    ("7 eggs", 7),
    ("1,200 eggs", 1200),
    ("Nineteen eggs", 19),
    ("twenty-one eggs", 21),
    ("ninety nine eggs", 99),
    ("an egg", 1),
    ("no eggs", 0),
    ("a couple of eggs", 2),
    ("another two eggs", 2),
    ("half a dozen eggs", 6),
    ("a dozen", 12),
    ("a dozen and a half", 18),
    ("two and a half dozen eggs", 30),
    ("three of the eggs", 3),
    ("two enormous brown eggs", 2),
    ("six of them", 6),
    ("1000000 eggs", 1_000_000),
  )
  expect amounts(text) == [:exact(count)]
}

test "an amount that isn't exact is never taken for one that is" {
  text = each(
    "a few",
    "two or three",
    "2-3",
    "2 to 3",
    "two hundred",
    "1.5 dozen",
    "a carton of",
    "99999999999999999999",
  )
  expect amounts("{text} eggs") == [:vague]
}

expect amounts("1000001 eggs, 9223372036854775807 dozen") == [:too_large, :too_large]
expect amounts("the blue egg, the eggs, all the eggs") == [:singular, :plural, :rest]

test "a number of something else isn't a lot" {
  text = each(
    "two brown dogs",
    "a blue sky",
    "two egg cups",
    "6 inches",
    "one of the nest boxes",
    "two pancakes",
    "$4",
    "no rain",
  )
  expect lots_in(text) == []
}

test "each lot has its own color, unless it's a mix" {
  lots = lots_in("2 dark brown one blue, an olive one and a blue-green egg")
  expect lots.map(lot => (lot.amount, lot.shell()))
    == [(:exact(2), :brown), (:exact(1), :blue), (:exact(1), :green), (:exact(1), none)]
}

expect lots_in("two egg cartons") == [Lot { amount: :vague, is_boxed: true }]

test "a comparison or a frost isn't eggs" {
  expect evening("Four eggs, one more than yesterday.")
    == Evening { basket: 54, laid: "4 plain shared" }
  expect evening("3 eggs, -5 overnight.") == Evening { basket: 53, laid: "3 plain shared" }
  expect evening("Four eggs, and one more at dusk.").basket == 55
  expect evening("4 eggs - 2 brown, 1 blue, 1 white")
    == Evening { basket: 54, laid: "1 blue Dot, 1 white Pearl, 2 brown shared" }
  expect evening("3 eggs, 28 overnight.").basket == 81
}

test "a number that compares or is below zero changes no figure" (
  n: OneToNine,
  count: OneToNine,
  choice: u8,
) {
  eggs = egg_word(n)
  (start, rest) = [
    ("{count} eggs", ""),
    ("Collected {count} brown eggs today", ""),
    ("Used {count}", ""),
    ("{count + 1} eggs", ", {count} brown and 1 blue"),
    ("{count} eggs", ", and one more at dusk"),
  ][choice % 5]
  remarks = [
    "-{n} overnight",
    "−{n} overnight",
    "–{n} tonight",
    "-{n}.5 this morning",
    "-{n} to -12 overnight",
    "-{n} {eggs}",
  ]
    + ["more", "fewer", "less"].flat_map(more => [
      "{n} {more} than yesterday",
      "{n} {more} today than on Monday",
      "{n} {more} {eggs} than usual",
      "{n} {eggs} {more} than last week",
      "{n} {more} brown than yesterday",
      "{n} {more} {eggs} in the box than yesterday",
      "{n} {more} brown and {n} more blue than yesterday",
      "that's {n} {more} than Sue got",
    ])
  expected = evening("{start}{rest}")
  for remark in remarks {
    for set_off in [", {remark}", " ({remark})", " - {remark}", " {remark}"] {
      // With nothing between them, "used 3 2 more" has no number that could be told apart.
      if set_off == " {remark}" and start.starts_with("Used") { continue }
      expect (set_off, evening("{start}{set_off}{rest}")) == (set_off, expected)
    }
  }
}

test "a dash isn't a minus sign" (count: OneToNine, dash: u8) {
  mark = pick(["-", "–", "—"], dash)
  eggs = "{count} brown {egg_word(count)}"
  entries = [
    "{mark}{eggs}",
    "Rain\n  {mark}{eggs}",
    "Rain\n{mark} {eggs}",
    "Rain {mark} {eggs}",
    "Eggs:{mark}{eggs}",
    "Rain {mark}{mark}{eggs}",
  ]
  for entry in entries { expect (entry, evening(entry)) == (entry, evening(eggs)) }
}

test "boxes that go out aren't eggs, and aren't passed over" {
  expect evening(each("Sold 2 half-dozen boxes", "Sold 2 cartons of eggs"))
    == Evening { basket: 50, has_yellow: true }
  expect evening("Sold a dozen in two boxes") == Evening { basket: 38 }
}

test "however counted boxes go out, they're yellow and change no figure" (count: TwoToNine) {
  frame = each(
    "Sold *",
    "Gave Sue *",
    "Used *",
    "Took * to work",
    "* were sold",
    "* to Sue",
    "Sold:\n*",
    "Sold six eggs and *",
    "Got six eggs. * to Sue",
  )
  expected = Evening { ..evening(frame.replace("*", "0 eggs")), has_yellow: true }
  for size in ["", "big ", "full ", "egg ", "half-dozen ", "dozen-egg ", "six-egg "] {
    for (amount, box) in [("{count}", "boxes"), ("a dozen", "cartons"), ("one", "carton")] {
      for contents in ["", " of eggs", " of brown eggs", " of six", " of 12 eggs"] {
        entry = frame.replace("*", "{amount} {size}{box}{contents}")
        expect (entry, evening(entry)) == (entry, expected)
      }
    }
  }
}

test "a fall in temperature breaks no eggs" {
  expect understood("Temperature dropped 10") == ""
  expect evening("Three eggs. Tom dropped 2").basket == 51
}

test "a number that measures something else changes no figure" (count: TwoToNine) {
  subject =
    each("Temperature", "The temps", "It", "The price of feed", "Egg production", "Mabel's weight")
  for verb in ["dropped", "has dropped", "suddenly dropped", "dropped about", "went to"] {
    for rest in ["", " overnight", " more"] {
      for frame in ["*", "Three eggs. *", "Got 3, *", "* and 3 eggs"] {
        entry = frame.replace("*", "{subject} {verb} {count}{rest}")
        expect (entry, understood(entry)) == (entry, if frame == "*" { "" } else { "+3" })
      }
    }
  }
}

test "anybody may still drop an egg" (count: TwoToNine) {
  subject =
    each("Tom", "My son", "The kids", "In the heat I", "Emily", "The temperature fell and I")
  expect understood("{subject} dropped {count}") == "used {count}"
}
