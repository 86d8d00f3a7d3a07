import /src/testing/evenings { Evening, evening }
import /src/testing/facts { understood }
import /src/testing/samples { Part, Parts, ZeroToTwo, egg_word, idle_endings, pick }

test "a total that's broken down is counted once" {
  expect understood(
    each(
      "Five eggs today, three brown and two blue",
      "Collected 5 eggs (3 brown, 2 blue)",
      "5 eggs: 3 brown eggs and 2 blue eggs",
      "Five eggs! Three brown, two blue.",
      "Five eggs, three of them were brown and the rest blue",
    )
  ) == "+0, +3 brown, +2 blue"
  expect understood("Pip laid her first egg, a tiny white one")
    == "Pip is laying, +0, +1 white, Pip lays white"
  expect understood("Four eggs, all brown") == "+0, +4 brown"
  expect understood("Five eggs, including one blue") == "+4, +1 blue"
  expect understood("Four eggs, one from Dot") == "+3, +1 blue, Dot is laying"
  expect understood("Four eggs. Dot laid one of them") == "+3, Dot is laying, +1 blue"
}

test "its colors may come later, or follow the hens who laid it" {
  expect understood(
    each(
      "Five eggs. Lovely weather. Cleaned the coop. Three brown, two blue",
      "Five eggs. Three brown. The rest blue",
      "Five eggs. Three brown eggs. Two blue eggs",
      "Five eggs and three were brown. Two were blue",
    )
  ) == "+0, +3 brown, +2 blue"
  expect understood("Mabel and Dot laid two eggs: a brown and a blue")
    == "Mabel is laying, Dot is laying, +0, +1 brown, +1 blue"
  expect understood("Five eggs yesterday:\n3 brown\n2 blue") == "? other_day"
  expect understood("Gave six away. Four were brown") == "gave 6"
}

test "a later sentence may still have eggs of its own" {
  expect understood(
    each(
      "Three eggs. One blue egg",
      "Three eggs. A blue egg in the hedge",
      "Three eggs. Then a blue egg",
      "Three eggs. Later, a blue egg",
    )
  ) == "+3, +1 blue"
  expect understood("Gave six away. Two brown and a blue") == "gave 6, +2 brown, +1 blue"
  expect understood("A brown and a blue. Two eggs tonight") == "+1 brown, +1 blue, +2"
}

test "the colors of eggs that went out aren't eggs that came in" {
  expect understood("Gave away six eggs, four brown and two blue") == "gave 6"
  expect understood("Gave six to Sue (four brown and two blue)") == "gave 6"
  expect understood("Gave six to Sue, four brown") == "gave 6, ? what_happened"
  expect understood("Five eggs yesterday: three brown, two blue") == "? other_day"
}

test "more eggs aren't a part of the total" {
  expect understood("Two eggs and a blue") == "+2, +1 blue"
  expect understood("Three eggs this morning, two brown tonight") == "+3, +2 brown"
  expect understood("Three eggs, two more brown") == "+3, +2 brown"
  expect understood("Three eggs. Found a blue egg in the hedge") == "+3, +1 blue"
  expect understood("Three eggs. Dot laid an egg") == "+3, Dot is laying, +1 blue"
  expect understood("A brown, a blue, two eggs in the hedge") == "+1 brown, +1 blue, +2"
  expect understood("Dot laid an egg, two brown") == "Dot is laying, +1 blue, +2 brown"
  expect understood("Five eggs, used two of them") == "+5, used 2"
}

test "a total that comes afterward isn't added" {
  expect understood(
    each(
      "Three brown and two blue, so five eggs",
      "Three brown. Two blue. Five eggs in all",
      "3 brown, 2 blue. Total: 5 eggs",
    )
  ) == "+3 brown, +2 blue"
  expect understood("A total of five eggs") == "+5"
}

test "sums that don't agree are pointed out" {
  expect understood("Three eggs: two brown and two blue") == "+1, +2 brown, ? too_many_parts"
  expect understood("Three eggs:\n2 brown\n2 blue") == "+1, +2 brown, ? too_many_parts"
  expect understood("Three brown. Six eggs in all") == "+3 brown, ? other_total"
}

test "a total's colors may take several lines or sentences" {
  bullet = each("", "- ")
  expect evening("Four eggs today:\n{bullet}2 brown\n{bullet}1 blue\n{bullet}1 white")
    == Evening { basket: 54, laid: "1 blue Dot, 1 white Pearl, 2 brown shared" }
  expect evening("Four eggs. Two were brown. One was blue.")
    == Evening { basket: 54, laid: "1 blue Dot, 1 plain shared, 2 brown shared" }
  expect evening("Three eggs. Found a blue egg in the hedge.")
    == Evening { basket: 54, laid: "1 blue Dot, 3 plain shared" }
}

// Writes the parts one after another, in whatever sentences or lines they've drawn.
fn colors_listed(parts: [Part], may_say_eggs: Bool) -> Text {
  var text = ""
  for at, part in parts {
    if at > 0 {
      text.add(pick([", ", " and ", ". ", "; ", "\n", "\n- ", "\nand "], part.separator))
    }

    text.add(match part.wording % 3 {
      0 if may_say_eggs => "{part.count} {part.shell.name} {egg_word(part.count)}"
      1 => "{part.count} were {part.shell.name}"
      else => "{part.count} {part.shell.name}"
    })
  }

  text
}

const after_a_total: List<Text> = [", ", ": ", " - ", ". ", "\n", ":\n", ":\n- ", ":\n\n"]

test "however a total's colors are laid out, they're the same eggs" (
  parts: Parts,
  spare: ZeroToTwo,
) {
  total = parts.sum(part => Int(part.count)) + spare
  one_by_one = parts.map(part => "Collected {part.count} {part.shell.name}. ").join("")
  expected = evening("{one_by_one}Collected {spare}.")
  expect expected.basket == 50 + total
  for opening in ["{total} eggs", "Collected {total} eggs today", "Eggs: {total}"] {
    for separator in after_a_total {
      expect evening("{opening}{separator}{colors_listed(parts, may_say_eggs: true)}") == expected
    }
  }
}

test "a total after its colors adds nothing to them" (parts: Parts) {
  total = parts.sum(part => Int(part.count))
  colors = colors_listed(parts, may_say_eggs: true)
  for ending in [", so {total} eggs", ". {total} eggs", "\n{total} eggs today"] {
    expect evening("{colors}{ending}") == evening(colors)
  }
}

test "the colors of eggs that went out are never collected" (parts: Parts) {
  total = parts.sum(part => Int(part.count))
  for opening in ["Gave away {total} eggs", "Used {total}", "Gave {total} to Sue"] {
    for separator in after_a_total {
      colors = colors_listed(parts, may_say_eggs: separator.contains(":"))
      seen = evening("{opening}{separator}{colors}")
      expect seen.basket == 50 - total and seen.laid == ""
    }
  }
}

test "an idle word after a total's colors changes no figure" (
  parts: Parts,
  spare: ZeroToTwo,
  form: u8,
) {
  total = parts.sum(part => Int(part.count))
  colors = colors_listed(parts, may_say_eggs: true)
  opening = pick(["{total + spare} eggs", "Used 2. Got {total + spare} today"], form)
  entries = after_a_total.map(separator => "{opening}{separator}{colors}")
    + ["{opening}, all brown", "{colors}, so {total} eggs", "{colors}. {total} eggs"]
  for entry in entries {
    for ending in idle_endings {
      expect (entry + ending, evening(entry + ending)) == (entry + ending, evening(entry))
    }
  }
}
