import /src/testing/evenings { Evening, evening }
import /src/testing/samples { Counts, Layer, TwoToNine, idle_endings, pick }

test "a word at the end of a list doesn't split it" {
  expect evening("Four eggs: two brown and two blue today")
    == Evening { basket: 54, laid: "2 blue Dot, 2 brown shared" }
  expect evening("Used two brown and a blue this morning") == Evening { basket: 47 }
  expect evening("Two brown and a blue yesterday") == Evening { basket: 50, has_yellow: true }
}

test "every color in a list goes the same way, whatever ends it" (counts: Counts, form: u8) {
  colors = Layer.all.map(each => "{counts[Int(each)]} {each.color}{pick(["", " eggs"], form)}")

  // There's no comma after an "and", where a time of day would begin a second list.
  (a, b, c) = (colors[0], colors[1], colors[2])
  list = pick(
    [
      "{a}, {b}, {c}",
      "{a}, {b} and {c}",
      "{a}, {b}, and {c}",
      "{a} and {b} and {c}",
      "{a} {b} {c}",
    ],
    form / 2,
  )
  total = counts.sum(count => Int(count))
  openings: List<(Text, Int)> = [
    ("Collected", total),
    ("{total} eggs:", total),
    ("Used", -total),
    ("Sold", -total),
    ("Gave Sue", -total),
    ("Baked a cake with", -total),
    ("Gave away {total} eggs:", -total),
    ("I would have used", 0),
    ("Sue's hens laid", 0),
  ]
  for (opening, change) in openings {
    for ending in idle_endings + ["", " this morning", " tonight", " at noon", " (this evening)"] {
      entry = "{opening} {list}{ending}"
      expect (entry, evening(entry).basket) == (entry, 50 + change)
    }
  }
}

test "a day at the end of a list is the whole list's" (counts: Counts) {
  colors = Layer.all.map(each => "{counts[Int(each)]} {each.color}")
  list = "{colors[0]}, {colors[1]} and {colors[2]}"
  total = counts.sum(count => Int(count))
  for opening in ["", "Got ", "Used "] {
    for day in ["yesterday", "last week", "a day"] {
      expect evening("{opening}{list} {day}") == Evening { basket: 50, has_yellow: true }
    }
  }

  expect evening("Used {total} eggs, {list} today").basket == 50 - total
  expect evening("{total} eggs yesterday, {list} today").basket == 50 + total
  expect evening("{total} eggs overnight, {list} today").basket == 50 + 2 * total
  expect evening("Gave Sue 30, {list} today").basket == 20 + total
}

test "a list that ends in what became of it isn't collected" {
  expect evening("Two brown and a blue {each("were used", "for breakfast")}")
    == Evening { basket: 47 }
}

test "what ends a list is said of each of its colors" (
  a: TwoToNine,
  b: TwoToNine,
  has_third: Bool,
) {
  colors = ["{a} brown eggs", "{b} blue"] + if has_third { ["2 white"] } else { [] }
  list = "{colors[..colors.size - 1].join(", ")} and {colors[colors.size - 1]}"
  for ending in [
    "were used", "have been eaten", "for breakfast", "in the cake", "to Sue", "went to Sue",
    "were sold today", "in the fridge", "left", "from the store", "from Sue's hens", "for Sue",
    "were collected", "under the hedge",
  ] {
    one_by_one = evening(colors.map(color => "{color} {ending}").join(". "))
    for opening in ["", "Rain, ", "Mabel is molting and "] {
      seen = evening("{opening}{list} {ending}")
      expect (ending, seen.basket) == (ending, one_by_one.basket)
    }
  }
}

test "a list with a verb or a total of its own keeps it" {
  entry = each(
    "Got two brown and a blue",
    "Three eggs: two brown and a blue",
    "Got a white, a brown and a blue",
  )
  expect evening("{entry} for Sue").basket == 53
  expect evening("Two brown{each(",", ", and")} a blue for breakfast").basket == 51
}
