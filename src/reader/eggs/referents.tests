import /src/testing/facts { understood }

test "pointing back tells of the hen, and leaves the egg where it was counted" {
  expect understood("Two brown and a blue. The blue one was from Dot")
    == "+2 brown, +1 blue, Dot is laying"
  expect understood("Three eggs, one blue. Dot laid one of them") == "+2, +1 blue, Dot is laying"
  expect understood("A green egg. Pip laid the green one")
    == "+1 green, Pip is laying, Pip lays green"
  expect understood("Two brown eggs, one from Mabel") == "+2 brown, Mabel is laying"
  expect understood("Two brown eggs. Mabel laid one and Pip laid the other one")
    == "+2 brown, Mabel is laying, Pip is laying"
  expect understood("Gave away two brown eggs. Mabel laid one of them") == "gave 2, Mabel is laying"
}

test "it gives a color to eggs that had none" {
  expect understood("Three eggs. Dot laid the blue egg. Two were brown")
    == "+0, Dot is laying, +1 blue, +2 brown"
  expect understood("Three eggs. Found a white egg. One was blue") == "+2, +1 white, +1 blue"
  expect understood("Two eggs. Mabel and Dot laid one each")
    == "+0, Mabel is laying, Dot is laying, +1 brown, +1 blue"
}

test "more than the entry has is pointed out" {
  expect understood("Two brown eggs. Found three of them in the hedge")
    == "+2 brown, ? too_many_parts"
  expect understood("Two brown eggs. One of them was blue") == "+2 brown, ? too_many_parts"
}

test "an egg that the entry doesn't have is new" {
  expect understood("Dot laid the blue one") == "Dot is laying, +1 blue"
  expect understood(each("Two brown. Dot laid the blue one", "Two brown. Dot laid one"))
    == "+2 brown, Dot is laying, +1 blue"
  expect understood(
    each(
      "Two brown. Mabel laid an egg",
      "Two brown. Mabel laid another",
      "Two brown. Later, Mabel laid one",
      "Two brown and Mabel laid one",
      "Two brown. Mabel laid one too",
      "Two brown. Mabel laid one in the hedge",
    )
  ) == "+2 brown, Mabel is laying, +1 brown"
  expect understood("Mabel laid two. Mabel laid one")
    == "Mabel is laying, +2 brown, Mabel is laying, +1 brown"
  expect understood(each("Two brown, one was blue", "Two of them were brown. One of them was blue"))
    == "+2 brown, +1 blue"
  expect understood("Sue's hens laid six. Dot laid the blue one")
    == "? not_yours, Dot is laying, +1 blue"
  expect understood("One white, one was white") == "+1 white, +1 white"
  expect understood("Used one. Collected the eggs. Two of them were brown")
    == "used 1, ? how_many, +2 brown"
  expect understood("One egg. Found the other one in the hedge") == "+1, +1"
  expect understood("Two brown and a blue. Ate the blue one") == "+2 brown, +1 blue, used 1"
}
