import /src/testing/evenings { Evening, evening }
import /src/testing/facts { understood }
import /src/testing/samples { TwoToNine }

test "eggs that are shared out go out once" {
  expect evening("Gave away 12 eggs: 6 to Sue and 6 to Tom") == Evening { basket: 38 }
}

// A count that goes in place of the star, and two places that some of its eggs went to or were in.
const breakdowns: List<(Text, Text, Text)> = [
  ("Gave away * eggs", "to Sue", "to Tom"),
  ("Gave * away", "to Sue", "for the raffle"),
  ("Sold *", "eggs to Sue", "eggs to the shop"),
  ("Used * eggs", "for breakfast", "in a cake"),
  ("Used * today", "for a cake", "eggs for lunch"),
  ("Collected * eggs", "eggs in the box", "eggs under the hedge"),
]

test "saying where a count's eggs went or were changes no figure" (
  a: TwoToNine,
  b: TwoToNine,
  has_spare: Bool,
) {
  for (opening, first, second) in breakdowns {
    count = opening.replace("*", "{a + b + if has_spare { 1 } else { 0 }}")
    for mark in [": ", " - ", " (", ", "] {
      // After a comma, eggs that were found somewhere may be more eggs.
      if mark == ", " and opening.starts_with("Collected") { continue }
      for link in [" and ", ", "] {
        entry = "{count}{mark}{a} {first}{link}{b} {second}"
        expect (entry, evening(entry)) == (entry, evening(count))
      }
    }
  }
}

test "eggs that went somewhere else are other eggs" (a: TwoToNine, b: TwoToNine) {
  for entry in [
    "Gave {a} to Sue, {b} to Tom",
    "Gave Sue {a}, {b} to Tom",
    "Gave {a} away and {b} to Tom",
    "Used {a} for breakfast, {b} in a cake",
    "Used {a}, {b} to Sue",
    "Sold {a}, {b} for breakfast",
    "Sold {a}. {b} eggs to Sue",
  ] {
    expect (entry, evening(entry).basket) == (entry, 50 - a - b)
  }
}

test "where eggs went says how they went" {
  expect understood("Used 3, six to Sue") == "used 3, gave 6"
  expect understood("Had two eggs on toast") == "used 2"
}

test "eggs go where they're said to, whatever went out before them" (a: TwoToNine, b: TwoToNine) {
  (place, fate) = each(
    ("to Sue", "gave"),
    ("for breakfast", "used"),
    ("in a cake", "used"),
    ("on toast", "used"),
    ("with bacon", "used"),
  )
  for (before, first) in [("Used {a} for lunch", "used"), ("Gave {a} to Tom", "gave")] {
    for link in [", ", " and "] {
      expect understood("{before}{link}{b} {place}") == "{first} {a}, {fate} {b}"
    }
  }

  if fate == "used" { expect understood("Had {b} eggs {place}") == "used {b}" }
}

test "a number after eggs goes where it's said to" {
  expect evening("Two brown and a blue, six to Sue")
    == Evening { basket: 47, laid: "1 blue Dot, 2 brown shared" }
  expect understood("Got 6 eggs: 2 for breakfast and 4 to Sue") == "+6, used 2, gave 4"
  expect evening(each("Gave 6 to Sue. 6 to Tom", "Sold 12: 6 to Sue and 6 to Tom"))
    == Evening { basket: 38 }
}

// Where eggs may go, and what that makes them.
const destinations: List<(Text, Text)> = [
  ("to Sue", "gave"),
  ("to the neighbors", "gave"),
  ("to a friend", "gave"),
  ("to work today", "gave"),
  ("for breakfast", "used"),
  ("on toast", "used"),
  ("in a cake", "used"),
]

const separators: List<Text> = [
  ", ",
  ": ",
  " - ",
  " and ",
  ". ",
  "\n",
  ":\n- ",
  ". Then ",
  ". Rain all day. Fed the hens. ",
]

test "after any eggs, those that went somewhere leave the basket" (a: TwoToNine, b: TwoToNine) {
  eggs = each(
    "Got {a} eggs",
    "{a} brown and a blue",
    "{a + 1} eggs: {a} brown, 1 blue",
    "Dot laid an egg",
    "Collected: {a}",
    "Morning: {a} eggs",
    "Gave {a} to Tom",
    "Used {a} for lunch",
  )
  for mark in separators {
    for (place, fate) in destinations {
      entry = "{eggs}{mark}{b} {place}"
      expect (entry, understood(entry)) == (entry, "{understood(eggs)}, {fate} {b}")
    }
  }
}

test "eggs that went somewhere are never passed over" (count: TwoToNine) {
  before = each(
    "",
    "Got 20 eggs. ",
    "Got 20 eggs and baked 12 muffins. ",
    "Got 20 eggs yesterday. ",
    "12 eggs in the fridge, ",
  )
  for eggs in [
    "{count}",
    "{count} eggs",
    "{count} brown",
    "{count} of them",
    "handed {count} eggs",
    "kept {count} brown",
    "maybe {count} eggs",
  ] {
    for (place, _) in destinations {
      entry = "{before}{eggs} {place}"
      (seen, start) = (evening(entry), evening(before))
      is_out = seen.basket == start.basket - count
      is_queried = understood(entry).count("?") > understood(before).count("?")
      expect (entry, is_out or seen.basket == start.basket and is_queried) == (entry, true)
    }
  }
}

test "a count's places don't take it out again" {
  entry =
    each("Sold 12 at the market: 6 to Sue and 6 to Tom", "Sold 12:\n6 eggs to Sue\n6 eggs to Tom")
  expect evening(entry) == Evening { basket: 38 }
}

test "places that add up to a count that went out change no figure" (a: TwoToNine, b: TwoToNine) {
  (count, first, second) = each(
    ("Sold {a + b}", "to Sue", "to Tom"),
    ("Tom sold {a + b} eggs", "eggs to Sue", "eggs to the shop"),
    ("Sold {a + b} at the market", "went to Sue", "went to Tom"),
    ("{a + b} eggs were sold at the market", "to Sue", "to Tom"),
    ("Gave away {a + b} brown eggs", "to Sue this morning", "to Tom tonight"),
    ("Gave away {a + b}", "brown to Sue", "blue to Tom"),
    ("Sold {a + b - 1} brown and 1 blue", "to Sue", "to Tom"),
    ("Used {a + b} eggs", "eggs for breakfast", "in a cake"),
  )
  for mark in [": ", " - ", ", ", ". ", "\n", ":\n- "] {
    for link in [" and ", ", ", ". ", "\n- "] {
      entry = "{count}{mark}{a} {first}{link}{b} {second}"
      expect (entry, evening(entry)) == (entry, evening(count))
    }
  }
}

test "after a colon they may even follow a place of the count's own" (a: TwoToNine, b: TwoToNine) {
  count = each(
    "Gave the neighbors {a + b}",
    "Took {a + b} eggs to work",
    "Got 20 eggs, {a + b} to the neighbors",
    "Had {a + b} eggs for breakfast",
  )
  entry = "{count}: {a} {each("to Sue", "on toast")} and {b} to Tom"
  expect evening(entry) == evening(count)
}

test "eggs for a meal aren't among those that I broke" {
  expect understood("Broke one. One for breakfast") == "used 1, used 1"
  expect understood("Got 6 eggs, 2 for my breakfast") == "+6, used 2"
}

test "a place shares out only eggs that could have gone there" (count: TwoToNine) {
  before = each("Broke 9", "Dropped 9 eggs", "Threw out 9", "Composted 9", "Got 9 eggs")
  for mark in [", ", ". "] {
    for meal in ["for breakfast", "for my lunch", "for Tom's supper", "in a cake"] {
      entry = "{before}{mark}{count} {meal}"
      expect (entry, understood(entry)) == (entry, "{understood(before)}, used {count}")
    }

    expect understood("Sold 9{mark}also {count} to Sue") == "gave 9, gave {count}"
    for way in ["over to the neighbors", "went next door"] {
      expect (way, evening("{before}{mark}{count} {way}"))
        == (way, Evening { ..evening(before), has_yellow: true })
    }
  }
}

test "eggs that Sue took aren't passed over" {
  expect evening("Got 6 eggs, Sue took 2") == Evening { ..evening("Got 6 eggs"), has_yellow: true }
}

test "whoever takes or buys some of the eggs, they're yellow" (count: TwoToNine) {
  before = each("Got 20 eggs", "Sold 20")
  for taker in ["Sue", "the neighbors", "my sister"] {
    for deed in ["took *", "bought *", "got *", "took * home", "took home *"] {
      for eggs in ["{count}", "{count} of them", "{count} eggs", "a dozen"] {
        entry = "{before}. Then {taker} {deed.replace("*", eggs)}"
        expect (entry, evening(entry)) == (entry, Evening { ..evening(before), has_yellow: true })
      }
    }
  }

  for other in ["Sue took {count} photos", "Sue took {count} hours", "Sue took an hour"] {
    expect (other, evening("{before}. {other}")) == (other, evening(before))
  }
}
