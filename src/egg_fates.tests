// Writes everyday sentences about eggs that go out or aren't the flock's, and checks the basket.
import ./testing/evenings { Evening, evening }
import ./testing/facts { understood }
import ./testing/samples { TwoToNine }

test "eggs that are shared out go out once" {
  expect evening("Gave away 12 eggs: 6 to Sue and 6 to Tom") == Evening { basket: 38 }
}

// A count that goes in place of the star, and two places that some of its eggs went to or were in.
const breakdowns: List<(Text, Text, Text)> = [
  ("Gave away * eggs", "to Sue", "to Tom"),
  ("Gave * away", "to Sue", "for the raffle"),
  ("Sold *", "eggs to Sue", "eggs to the shop"),
  ("Used * eggs", "for breakfast", "in a cake"),
  ("Used * today", "for a cake", "eggs for lunch"),
  ("Collected * eggs", "eggs in the box", "eggs under the hedge"),
]

test "saying where a count's eggs went or were changes no figure" (
  a: TwoToNine,
  b: TwoToNine,
  has_spare: Bool,
) {
  for (opening, first, second) in breakdowns {
    count = opening.replace("*", "{a + b + if has_spare { 1 } else { 0 }}")
    for mark in [": ", " - ", " (", ", "] {
      // After a comma, eggs that were found somewhere may be more eggs.
      if mark == ", " and opening.starts_with("Collected") { continue }
      for link in [" and ", ", "] {
        entry = "{count}{mark}{a} {first}{link}{b} {second}"
        expect (entry, evening(entry)) == (entry, evening(count))
      }
    }
  }
}

test "eggs that went somewhere else are other eggs" (a: TwoToNine, b: TwoToNine) {
  for entry in [
    "Gave {a} to Sue, {b} to Tom",
    "Gave Sue {a}, {b} to Tom",
    "Gave {a} away and {b} to Tom",
    "Used {a} for breakfast, {b} in a cake",
    "Used {a}, {b} to Sue",
    "Sold {a}, {b} for breakfast",
    "Sold {a}. {b} eggs to Sue",
  ] {
    expect (entry, evening(entry).basket) == (entry, 50 - a - b)
  }
}

test "eggs that went out aren't collected because their verb is a clause away" {
  expect evening("Sold: 12 eggs") == Evening { basket: 38 }
  expect evening("Made a cake with flour, sugar and three eggs").laid == ""
  expect evening("Used two brown in the cake and a blue").laid == ""
}

test "a heading does what its verb would" (count: TwoToNine) {
  (heading, sentence) = each(
    ("Sold", "Sold *"),
    ("Gave away", "Gave away *"),
    ("Eggs given away", "Gave away *"),
    ("Sold to Sue today", "Sold *"),
    ("To Sue", "Gave * to Sue"),
    ("Used", "Used *"),
    ("Eggs used", "Used *"),
    ("For breakfast", "Used *"),
    ("Collected", "Collected *"),
    ("Bought", "Bought * eggs"),
    ("In the fridge", "* eggs in the fridge"),
    ("Basket", "* eggs in the basket"),
    ("Left", "* eggs left over"),
  )
  expected = evening(sentence.replace("*", "{count}"))
  for mark in [": ", " - ", ":\n", ":\n- "] {
    for eggs in ["{count}", "{count} eggs"] {
      expect (mark, eggs, evening("{heading}{mark}{eggs}")) == (mark, eggs, expected)
    }
  }
}

test "a heading covers its own list, and no more" {
  expect evening("Sold:\n- 2 brown\n- 3 blue\nOne white egg").basket == 46
  expect evening("Collected: 4, used: 2, sold: 6. Three eggs").basket == 49
}

test "eggs that may be a verb's last object are never collected" (count: TwoToNine) {
  for lead in [
    "Sold honey",
    "Gave Sue some jam, bread",
    "Made a cake with flour, sugar",
    "Ate bacon",
    "Bought milk",
    "Sue gave us jam",
    "I need flour, milk",
    "Sold six eggs at the market",
    "Used two brown in the cake",
  ] {
    for eggs in ["{count} eggs", "{count} blue"] {
      seen = evening("{lead} and {eggs}")
      expect (lead, seen) == (lead, Evening { ..evening(lead), has_yellow: true })
    }
  }

  expect evening("Made a cake ({count} eggs)") == Evening { basket: 50, has_yellow: true }
}

test "the day's eggs may still follow other news" {
  entry = each(
    "Made soup, two eggs",
    "Made soup and two eggs today",
    "Made soup and found two eggs",
    "Fed the hens and two eggs",
    "Bought feed. Two eggs",
    "Bought feed, but only two eggs",
    "Made soup, and two eggs from Dot",
    "Rain and two eggs",
    "Bought feed - two eggs",
    "Might rain - two eggs",
  )
  expect evening(entry).basket == 52
}

test "a list that ends in what became of it isn't collected" {
  expect evening("Two brown and a blue {each("were used", "for breakfast")}")
    == Evening { basket: 47 }
}

test "what ends a list is said of each of its colors" (
  a: TwoToNine,
  b: TwoToNine,
  has_third: Bool,
) {
  colors = ["{a} brown eggs", "{b} blue"] + if has_third { ["2 white"] } else { [] }
  list = "{colors[..colors.size - 1].join(", ")} and {colors[colors.size - 1]}"
  for ending in [
    "were used", "have been eaten", "for breakfast", "in the cake", "to Sue", "went to Sue",
    "were sold today", "in the fridge", "left", "from the store", "from Sue's hens", "for Sue",
    "were collected", "under the hedge",
  ] {
    one_by_one = evening(colors.map(color => "{color} {ending}").join(". "))
    for opening in ["", "Rain, ", "Mabel is molting and "] {
      seen = evening("{opening}{list} {ending}")
      expect (ending, seen.basket) == (ending, one_by_one.basket)
    }
  }
}

test "a list with a verb or a total of its own keeps it" {
  entry = each(
    "Got two brown and a blue",
    "Three eggs: two brown and a blue",
    "Got a white, a brown and a blue",
  )
  expect evening("{entry} for Sue").basket == 53
  expect evening("Two brown{each(",", ", and")} a blue for breakfast").basket == 51
}

test "eggs that aren't my hens' stay out of the basket" {
  entry = each("Sue gave six eggs to us", "Got six eggs from the neighbor", "Got two duck eggs")
  expect evening(entry) == Evening { basket: 50, has_yellow: true }
}

test "however they come, eggs from elsewhere are yellow and change no figure" (count: TwoToNine) {
  var entries = List<Text>()
  for verb in ["gave", "brought", "sold", "delivered", "sent"] {
    entries.append(["Sue {verb} * to us", "The neighbor {verb} * to me today"])
  }

  entries.append([
    "* were given to us", "* were sold to me", "Sue dropped off *", "Sue picked up *",
  ])
  for source in [
    "from Sue", "from the neighbors", "from a friend", "from the market", "at the farm stand",
  ] {
    entries.append(["Got * {source}", "Picked up * {source}", "* {source}"])
  }

  for entry in entries.map(each => each.replace("*", "{count} eggs")) {
    expect (entry, evening(entry)) == (entry, Evening { basket: 50, has_yellow: true })
  }
}

test "other birds' eggs are yellow and change no figure" (count: TwoToNine) {
  for bird in ["duck", "goose", "quail", "turkey"] {
    for entry in [
      "{count} {bird} eggs",
      "Found a big {bird} egg",
      "Used {count} {bird} eggs",
      "The {bird} laid an egg",
      "Got {count} eggs from the {bird}",
    ] {
      expect (entry, evening(entry)) == (entry, Evening { basket: 50, has_yellow: true })
    }
  }
}

test "my own eggs may come from anywhere on the place" {
  entry = each(
    "Got two eggs from the coop",
    "Got two eggs from under Mabel",
    "Two eggs from Mabel and Hazel",
    "Tom collected two eggs",
    "Tom picked up two eggs from the nest box",
    "Found two eggs in the duck house",
    "Got four eggs. Dropped off two at the neighbor's",
    "Got four eggs. Tom delivered two to Sue",
    "Got four eggs. Sold two at the market",
  )
  expect evening(entry).basket == 52
}

test "the second hen's egg is collected too" {
  entry = each("Mabel laid an egg and so did Dot", "Mabel and Dot both laid an egg")
  expect evening(entry) == Evening { basket: 52, laid: "1 blue Dot, 1 brown shared" }
}

test "however several hens are said to have laid an egg, each has hers" {
  (a, b) = (each("Mabel", "Dot", "Pearl"), "Hazel")
  expected = evening("{a} laid an egg. {b} laid an egg")
  var entries: List<Text> = [
    "{a} and {b} both laid an egg",
    "Both {a} and {b} laid an egg",
    "{a} and {b} each laid one",
  ]
  for mark in [", ", " and ", ". "] {
    for echo in ["so did {b}", "{b} too", "{b} did too", "as did {b}"] {
      entries.push("{a} laid an egg{mark}{echo}")
    }
  }

  for entry in entries { expect (entry, evening(entry)) == (entry, expected) }
}

test "an egg from every hen isn't one egg" {
  expect evening("{each("Every hen", "Everyone", "Both", "They all")} laid an egg")
    == Evening { basket: 50, has_yellow: true }
}

test "an echo of other news adds no egg" {
  entry =
    each("Dot laid an egg. Mabel is molting. Hazel too", "An egg, Mabel is laying, and so is Hazel")
  expect evening(entry).basket == 51
}

test "where eggs went says how they went" {
  expect understood("Used 3, six to Sue") == "used 3, gave 6"
  expect understood("Had two eggs on toast") == "used 2"
}

test "eggs go where they're said to, whatever went out before them" (a: TwoToNine, b: TwoToNine) {
  (place, fate) = each(
    ("to Sue", "gave"),
    ("for breakfast", "used"),
    ("in a cake", "used"),
    ("on toast", "used"),
    ("with bacon", "used"),
  )
  for (before, first) in [("Used {a} for lunch", "used"), ("Gave {a} to Tom", "gave")] {
    for link in [", ", " and "] {
      expect understood("{before}{link}{b} {place}") == "{first} {a}, {fate} {b}"
    }
  }

  if fate == "used" { expect understood("Had {b} eggs {place}") == "used {b}" }
}
