// Writes everyday sentences about where eggs went, and checks that they leave the basket once.
import ./testing/diaries { last_day, three_hen_diary, total, yellow }
import ./testing/evenings { Evening, evening }
import ./testing/facts { understood }
import ./testing/samples { TwoToNine }

test "a number after eggs goes where it's said to" {
  expect evening("Two brown and a blue, six to Sue")
    == Evening { basket: 47, laid: "1 blue Dot, 2 brown shared" }
  expect understood("Got 6 eggs: 2 for breakfast and 4 to Sue") == "+6, used 2, gave 4"
  expect evening(each("Gave 6 to Sue. 6 to Tom", "Sold 12: 6 to Sue and 6 to Tom"))
    == Evening { basket: 38 }
}

// Where eggs may go, and what that makes them.
const places: List<(Text, Text)> = [
  ("to Sue", "gave"),
  ("to the neighbors", "gave"),
  ("to a friend", "gave"),
  ("to work today", "gave"),
  ("for breakfast", "used"),
  ("on toast", "used"),
  ("in a cake", "used"),
]

const marks: List<Text> = [
  ", ",
  ": ",
  " - ",
  " and ",
  ". ",
  "\n",
  ":\n- ",
  ". Then ",
  ". Rain all day. Fed the hens. ",
]

test "after any eggs, those that went somewhere leave the basket" (a: TwoToNine, b: TwoToNine) {
  eggs = each(
    "Got {a} eggs",
    "{a} brown and a blue",
    "{a + 1} eggs: {a} brown, 1 blue",
    "Dot laid an egg",
    "Collected: {a}",
    "Morning: {a} eggs",
    "Gave {a} to Tom",
    "Used {a} for lunch",
  )
  for mark in marks {
    for (place, fate) in places {
      entry = "{eggs}{mark}{b} {place}"
      expect (entry, understood(entry)) == (entry, "{understood(eggs)}, {fate} {b}")
    }
  }
}

test "eggs that went somewhere are never passed over" (count: TwoToNine) {
  before = each(
    "",
    "Got 20 eggs. ",
    "Got 20 eggs and baked 12 muffins. ",
    "Got 20 eggs yesterday. ",
    "12 eggs in the fridge, ",
  )
  for eggs in [
    "{count}",
    "{count} eggs",
    "{count} brown",
    "{count} of them",
    "handed {count} eggs",
    "kept {count} brown",
    "maybe {count} eggs",
  ] {
    for (place, _) in places {
      entry = "{before}{eggs} {place}"
      (seen, start) = (evening(entry), evening(before))
      is_out = seen.basket == start.basket - count
      is_queried = understood(entry).count("?") > understood(before).count("?")
      expect (entry, is_out or seen.basket == start.basket and is_queried) == (entry, true)
    }
  }
}

test "a count's places don't take it out again" {
  entry =
    each("Sold 12 at the market: 6 to Sue and 6 to Tom", "Sold 12:\n6 eggs to Sue\n6 eggs to Tom")
  expect evening(entry) == Evening { basket: 38 }
}

test "places that add up to a count that went out change no figure" (a: TwoToNine, b: TwoToNine) {
  (count, first, second) = each(
    ("Sold {a + b}", "to Sue", "to Tom"),
    ("Tom sold {a + b} eggs", "eggs to Sue", "eggs to the shop"),
    ("Sold {a + b} at the market", "went to Sue", "went to Tom"),
    ("{a + b} eggs were sold at the market", "to Sue", "to Tom"),
    ("Gave away {a + b} brown eggs", "to Sue this morning", "to Tom tonight"),
    ("Gave away {a + b}", "brown to Sue", "blue to Tom"),
    ("Sold {a + b - 1} brown and 1 blue", "to Sue", "to Tom"),
    ("Used {a + b} eggs", "eggs for breakfast", "in a cake"),
  )
  for mark in [": ", " - ", ", ", ". ", "\n", ":\n- "] {
    for link in [" and ", ", ", ". ", "\n- "] {
      entry = "{count}{mark}{a} {first}{link}{b} {second}"
      expect (entry, evening(entry)) == (entry, evening(count))
    }
  }
}

test "after a colon they may even follow a place of the count's own" (a: TwoToNine, b: TwoToNine) {
  count = each(
    "Gave the neighbors {a + b}",
    "Took {a + b} eggs to work",
    "Got 20 eggs, {a + b} to the neighbors",
    "Had {a + b} eggs for breakfast",
  )
  entry = "{count}: {a} {each("to Sue", "on toast")} and {b} to Tom"
  expect evening(entry) == evening(count)
}

test "the eggs after a dish aren't collected" {
  expect evening("Baked a cake, 3 eggs") == Evening { basket: 50, has_yellow: true }
  expect evening(each("Made pancakes, collected 2 eggs", "Made soup, two brown eggs")).basket == 52
}

const dishes: List<Text> = [
  "Baked a cake",
  "Made two omelets for Sue",
  "Had pancakes",
  "Waffles",
  "Quiche for lunch",
]

test "whatever mark follows a dish, its eggs are yellow" (count: TwoToNine) {
  eggs = each("{count} eggs", "{count} brown", "{count} brown eggs and a blue")
  for dish in dishes {
    for mark in [", ", ": ", " - ", " (", ":\n"] {
      entry = "{dish}{mark}{eggs}"
      expect (entry, evening(entry)) == (entry, Evening { basket: 50, has_yellow: true })
    }
  }
}

test "the day's eggs may still follow a dish" (count: TwoToNine) {
  eggs = each(
    ", found {count} eggs",
    ", {count} eggs today",
    ", but only {count} eggs",
    ". {count} eggs",
  )
  for dish in dishes { expect (dish, understood(dish + eggs)) == (dish, "+{count}") }
}

test "boxes that go out aren't eggs, and aren't passed over" {
  expect evening(each("Sold 2 half-dozen boxes", "Sold 2 cartons of eggs"))
    == Evening { basket: 50, has_yellow: true }
  expect evening("Sold a dozen in two boxes") == Evening { basket: 38 }
}

test "however counted boxes go out, they're yellow and change no figure" (count: TwoToNine) {
  frame = each(
    "Sold *",
    "Gave Sue *",
    "Used *",
    "Took * to work",
    "* were sold",
    "* to Sue",
    "Sold:\n*",
    "Sold six eggs and *",
    "Got six eggs. * to Sue",
  )
  expected = Evening { ..evening(frame.replace("*", "0 eggs")), has_yellow: true }
  for size in ["", "big ", "full ", "egg ", "half-dozen ", "dozen-egg ", "six-egg "] {
    for (amount, box) in [("{count}", "boxes"), ("a dozen", "cartons"), ("one", "carton")] {
      for contents in ["", " of eggs", " of brown eggs", " of six", " of 12 eggs"] {
        entry = frame.replace("*", "{amount} {size}{box}{contents}")
        expect (entry, evening(entry)) == (entry, expected)
      }
    }
  }
}

test "an egg that I dropped isn't in the basket" {
  expect understood("Found an egg and dropped it") == "+1, used 1"
}

// What may become of the eggs that go in place of the star.
const doings: List<Text> = [
  "dropped *",
  "I ate *",
  "boiled *",
  "threw * away",
  "fed * to the dog",
  "had * for breakfast",
  "sold *",
  "gave * to Sue",
  "gave * away",
  "took * to Sue",
]

test "whatever becomes of an egg may be said of it" {
  egg = each("Found an egg", "One blue egg today", "Dot laid an egg", "Four eggs, one blue")
  for doing in doings {
    expected = understood("{egg}. {doing.replace("*", "one")}")
    for mark in [" and ", ", ", " but ", ". ", ", picked it up and "] {
      entry = "{egg}{mark}{doing.replace("*", "it")}"
      expect (entry, understood(entry)) == (entry, expected)
    }
  }
}

test "and if it's said of several, they're yellow" (count: TwoToNine) {
  expected = Evening { ..evening("Got {count} eggs"), has_yellow: true }
  others: List<Text> = ["they went to Sue", "which we had for breakfast"]
  for doing in doings.map(each => each.replace("*", "them")) + others {
    for mark in [" and ", ", ", ". "] {
      // "Which" goes on with its own sentence.
      if mark != ", " and doing.starts_with("which") { continue }
      entry = "Got {count} eggs{mark}{doing}"
      expect (entry, evening(entry)) == (entry, expected)
    }
  }
}

test "an adverb doesn't hide the last egg" {
  expect evening("Sold two brown and a blue quickly") == Evening { basket: 47 }
}

test "saying how it was done changes no figure" (a: TwoToNine, b: TwoToNine) {
  verb = each("Sold", "Used", "Collected", "Gave Sue")
  for eggs in [
    "{a}",
    "{a} brown",
    "{a} eggs",
    "{a} brown and a blue",
    "{a} brown, {b} blue and one white",
    "{a} brown eggs and a blue egg",
    "{a} brown and a blue one",
  ] {
    for adverb in ["quickly", "easily", "eventually", "accidentally", "locally", "online", "fast"] {
      for rest in ["", " today", " at the market", ", and Mabel is molting"] {
        entry = "{verb} {eggs} {adverb}{rest}"
        expect (entry, evening(entry)) == (entry, evening("{verb} {eggs}{rest}"))
      }
    }
  }
}

test "a fall in temperature breaks no eggs" {
  expect understood("Temperature dropped 10") == ""
  expect evening("Three eggs. Tom dropped 2").basket == 51
}

test "a number that measures something else changes no figure" (count: TwoToNine) {
  subject =
    each("Temperature", "The temps", "It", "The price of feed", "Egg production", "Mabel's weight")
  for verb in ["dropped", "has dropped", "suddenly dropped", "dropped about", "went to"] {
    for rest in ["", " overnight", " more"] {
      for frame in ["*", "Three eggs. *", "Got 3, *", "* and 3 eggs"] {
        entry = frame.replace("*", "{subject} {verb} {count}{rest}")
        expect (entry, understood(entry)) == (entry, if frame == "*" { "" } else { "+3" })
      }
    }
  }
}

test "anybody may still drop an egg" (count: TwoToNine) {
  subject =
    each("Tom", "My son", "The kids", "In the heat I", "Emily", "The temperature fell and I")
  expect understood("{subject} dropped {count}") == "used {count}"
}

test "eggs for a meal aren't among those that I broke" {
  expect understood("Broke one. One for breakfast") == "used 1, used 1"
  expect understood("Got 6 eggs, 2 for my breakfast") == "+6, used 2"
}

test "a place shares out only eggs that could have gone there" (count: TwoToNine) {
  before = each("Broke 9", "Dropped 9 eggs", "Threw out 9", "Composted 9", "Got 9 eggs")
  for mark in [", ", ". "] {
    for meal in ["for breakfast", "for my lunch", "for Tom's supper", "in a cake"] {
      entry = "{before}{mark}{count} {meal}"
      expect (entry, understood(entry)) == (entry, "{understood(before)}, used {count}")
    }

    expect understood("Sold 9{mark}also {count} to Sue") == "gave 9, gave {count}"
    for way in ["over to the neighbors", "went next door"] {
      expect (way, evening("{before}{mark}{count} {way}"))
        == (way, Evening { ..evening(before), has_yellow: true })
    }
  }
}

test "eggs that Sue took aren't passed over" {
  expect evening("Got 6 eggs, Sue took 2") == Evening { ..evening("Got 6 eggs"), has_yellow: true }
}

test "whoever takes or buys some of the eggs, they're yellow" (count: TwoToNine) {
  before = each("Got 20 eggs", "Sold 20")
  for taker in ["Sue", "the neighbors", "my sister"] {
    for deed in ["took *", "bought *", "got *", "took * home", "took home *"] {
      for eggs in ["{count}", "{count} of them", "{count} eggs", "a dozen"] {
        entry = "{before}. Then {taker} {deed.replace("*", eggs)}"
        expect (entry, evening(entry)) == (entry, Evening { ..evening(before), has_yellow: true })
      }
    }
  }

  for other in ["Sue took {count} photos", "Sue took {count} hours", "Sue took an hour"] {
    expect (other, evening("{before}. {other}")) == (other, evening(before))
  }
}

test "eggs that went out aren't collected behind a name, a meal or a bracket" {
  sold = three_hen_diary(["Sold:\n- Sue: 12 eggs\n- Tom: 6 eggs"])
  expect total(sold, :given) == 18 and last_day(sold).basket == 2
  diary = three_hen_diary([
    each("Gave Sue, our neighbor, six eggs.", "Breakfast: 2 eggs", "Made bread (2 eggs)."),
  ])
  expect total(diary, :collected) == 20 and yellow(diary).size == 1
  expect total(three_hen_diary(["Morning: 2 eggs"]), :collected) == 22
}

test "a heading covers its list whoever each line names" (a: TwoToNine, b: TwoToNine) {
  (first, second) = each(("Sue", "Tom"), ("Mrs Smith", "the neighbors"), ("Dot", "market"))
  for mark in [": ", " - ", ", ", " ("] {
    for eggs in [" eggs", " brown eggs"] {
      entry = "Sold:\n- {first}{mark}{a}{eggs}\n- {second}{mark}{b}{eggs}\nGot one egg"
      diary = three_hen_diary([entry])
      expect (entry, total(diary, :given), total(diary, :collected)) == (entry, a + b, 21)
    }
  }
}

test "whatever stands between, eggs that went out leave the basket or are yellow" (
  count: TwoToNine,
) {
  eggs = each("{count} eggs", "{count} brown eggs and a blue")
  for lead in [
    "Gave Sue, our neighbor, *",
    "Gave Sue, a friend, * today",
    "Gave my sister, Ann, *",
    "Sold Tom, who lives next door, * this morning",
    "Gave Sue - our neighbor - *",
    "Gave Sue, *",
    "Breakfast: *",
    "Lunch - *",
    "Dinner, *",
    "Supper *",
    "Brunch (*)",
    "Breakfast\n*",
    "Sunday breakfast: *",
    "Breakfast today: *",
    "Had lunch: *",
    "Breakfast: toast, bacon and *",
    "Breakfast:\n- toast\n- *",
    "For breakfast, *",
    "Made bread (*)",
    "Baked a pie: *",
    "Made pasta - *",
    "Made bread (flour, milk, *)",
    "Made bread:\n- flour\n- *",
    "Gave Sue a present (*)",
    "Gave Sue some (*)",
    "Sold: honey, *",
    "Sold: Sue: 3 eggs, Tom: *",
    "Sold:\nSue: 3 eggs\nTom: *",
    "Sold 18 eggs:\n- Sue: 3 eggs\n- Tom: *",
  ] {
    entry = lead.replace("*", eggs)
    diary = three_hen_diary([entry])
    is_noted = total(diary, :used) + total(diary, :given) >= count or not yellow(diary).is_empty()
    expect (entry, total(diary, :collected), is_noted) == (entry, 20, true)
  }
}

test "the day's eggs may still follow a gift, a meal or a chore" (count: TwoToNine) {
  for lead in [
    "Morning: *",
    "After breakfast: *",
    "At lunch, *",
    "Lunchtime: *",
    "Lunch was late. *",
    "Lunch: soup. *",
    "Lunch: soup, evening: *",
    "Breakfast, then found *",
    "Gave Sue a lift, *",
    "Gave Dot a bath - *",
    "Fed the hens (*)",
    "Sold the tractor, *",
    "Made a perch - * today",
    "Sold:\nSue: 3 eggs\nEvening: *",
    "Sold:\nSue: 3 eggs\nDot: *",
    "Sold 3, evening: *",
  ] {
    entry = lead.replace("*", "{count} eggs")
    expect (entry, total(three_hen_diary([entry]), :collected)) == (entry, 20 + count)
  }
}
