import /src/testing/evenings { Evening, evening }
import /src/testing/facts { understood }
import /src/testing/samples { Counts, Layer, OneToNine, egg_word, idle_endings, pick }

test "pointing back tells of the hen, and leaves the egg where it was counted" {
  expect understood("Two brown and a blue. The blue one was from Dot")
    == "+2 brown, +1 blue, Dot is laying"
  expect understood("Three eggs, one blue. Dot laid one of them") == "+2, +1 blue, Dot is laying"
  expect understood("A green egg. Pip laid the green one")
    == "+1 green, Pip is laying, Pip lays green"
  expect understood("Two brown eggs, one from Mabel") == "+2 brown, Mabel is laying"
  expect understood("Two brown eggs. Mabel laid one and Pip laid the other one")
    == "+2 brown, Mabel is laying, Pip is laying"
  expect understood("Gave away two brown eggs. Mabel laid one of them") == "gave 2, Mabel is laying"
}

test "it gives a color to eggs that had none" {
  expect understood("Three eggs. Dot laid the blue egg. Two were brown")
    == "+0, Dot is laying, +1 blue, +2 brown"
  expect understood("Three eggs. Found a white egg. One was blue") == "+2, +1 white, +1 blue"
  expect understood("Two eggs. Mabel and Dot laid one each")
    == "+0, Mabel is laying, Dot is laying, +1 brown, +1 blue"
}

test "more than the entry has is pointed out" {
  expect understood("Two brown eggs. Found three of them in the hedge")
    == "+2 brown, ? too_many_parts"
  expect understood("Two brown eggs. One of them was blue") == "+2 brown, ? too_many_parts"
}

test "an egg that the entry doesn't have is new" {
  expect understood("Dot laid the blue one") == "Dot is laying, +1 blue"
  expect understood(each("Two brown. Dot laid the blue one", "Two brown. Dot laid one"))
    == "+2 brown, Dot is laying, +1 blue"
  expect understood(
    each(
      "Two brown. Mabel laid an egg",
      "Two brown. Mabel laid another",
      "Two brown. Later, Mabel laid one",
      "Two brown and Mabel laid one",
      "Two brown. Mabel laid one too",
      "Two brown. Mabel laid one in the hedge",
    )
  ) == "+2 brown, Mabel is laying, +1 brown"
  expect understood("Mabel laid two. Mabel laid one")
    == "Mabel is laying, +2 brown, Mabel is laying, +1 brown"
  expect understood(each("Two brown, one was blue", "Two of them were brown. One of them was blue"))
    == "+2 brown, +1 blue"
  expect understood("Sue's hens laid six. Dot laid the blue one")
    == "? not_yours, Dot is laying, +1 blue"
  expect understood("One white, one was white") == "+1 white, +1 white"
  expect understood("Used one. Collected the eggs. Two of them were brown")
    == "used 1, ? how_many, +2 brown"
  expect understood("One egg. Found the other one in the hedge") == "+1, +1"
  expect understood("Two brown and a blue. Ate the blue one") == "+2 brown, +1 blue, used 1"
}

test "an egg that's pointed back to is one that the entry has" {
  expect evening("Two brown eggs and a blue. Dot laid the blue one.")
    == Evening { basket: 53, laid: "1 blue Dot, 2 brown shared" }
  expect evening("Two brown eggs. Mabel laid one of them.")
    == Evening { basket: 52, laid: "2 brown shared" }
}

// Ways to speak of an egg that the entry already has.
fn pointers(layer: Layer) -> List<Text> {
  (hen, color) = (layer.called, layer.color)
  [
    "{hen} laid the {color} one",
    "{hen} laid the {color} egg",
    "{hen} laid that one",
    "{hen} laid one of them",
    "{hen} laid one of the {color} ones",
    "{hen} laid one of today's eggs",
    "One of them from {hen}",
    "The {color} one was from {hen}",
    "Found the {color} one in the hedge",
    "Found one of them in the hedge",
    "One egg was huge",
    "One {color} egg was huge",
  ]
}

test "pointing back to an egg changes no figure" (counts: Counts, layer: Layer, choice: u8) {
  colors = Layer.all.map(each => "{counts[Int(each)]} {each.color}")
  total = counts.sum(count => Int(count))
  eggs = pick(
    [
      colors.join(" and "),
      colors.join(". "),
      "{total} eggs:\n{colors.join("\n")}",
      "{total + 2} eggs, {colors.join(", ")}",
    ],
    choice,
  )
  for between in [", ", ". ", "\n", ". Rain all day. Cleaned the coop. ", ". Gave two away. "] {
    expected = evening("{eggs}{between}")
    for pointer in pointers(layer) { expect evening("{eggs}{between}{pointer}") == expected }
  }
}

test "pointing back may give an egg a color, but never adds one" (count: OneToNine, layer: Layer) {
  for between in [". ", ". Rain all day. Cleaned the coop. "] {
    for pointer in pointers(layer) {
      expect evening("{count} {egg_word(count)}{between}{pointer}").basket == 50 + count
    }
  }
}

test "an idle word after an egg that's pointed back to adds none" (layer: Layer, count: OneToNine) {
  eggs = "{count + 1} {layer.color} eggs"
  for pointer in pointers(layer) + ["One from {layer.called}", "{layer.called} laid one"] {
    for ending in idle_endings {
      entry = "{eggs}. {pointer}{ending}"
      expect (entry, evening(entry).basket) == (entry, 51 + count)
    }
  }
}
