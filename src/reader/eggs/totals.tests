import /src/testing/facts { understood }

test "a total that's broken down is counted once" {
  expect understood(
    each(
      "Five eggs today, three brown and two blue",
      "Collected 5 eggs (3 brown, 2 blue)",
      "5 eggs: 3 brown eggs and 2 blue eggs",
      "Five eggs! Three brown, two blue.",
      "Five eggs, three of them were brown and the rest blue",
    )
  ) == "+0, +3 brown, +2 blue"
  expect understood("Pip laid her first egg, a tiny white one")
    == "Pip is laying, +0, +1 white, Pip lays white"
  expect understood("Four eggs, all brown") == "+0, +4 brown"
  expect understood("Five eggs, including one blue") == "+4, +1 blue"
  expect understood("Four eggs, one from Dot") == "+3, +1 blue, Dot is laying"
  expect understood("Four eggs. Dot laid one of them") == "+3, Dot is laying, +1 blue"
}

test "its colors may come later, or follow the hens who laid it" {
  expect understood(
    each(
      "Five eggs. Lovely weather. Cleaned the coop. Three brown, two blue",
      "Five eggs. Three brown. The rest blue",
      "Five eggs. Three brown eggs. Two blue eggs",
      "Five eggs and three were brown. Two were blue",
    )
  ) == "+0, +3 brown, +2 blue"
  expect understood("Mabel and Dot laid two eggs: a brown and a blue")
    == "Mabel is laying, Dot is laying, +0, +1 brown, +1 blue"
  expect understood("Five eggs yesterday:\n3 brown\n2 blue") == "? other_day"
  expect understood("Gave six away. Four were brown") == "gave 6"
}

test "a later sentence may still have eggs of its own" {
  expect understood(
    each(
      "Three eggs. One blue egg",
      "Three eggs. A blue egg in the hedge",
      "Three eggs. Then a blue egg",
      "Three eggs. Later, a blue egg",
    )
  ) == "+3, +1 blue"
  expect understood("Gave six away. Two brown and a blue") == "gave 6, +2 brown, +1 blue"
  expect understood("A brown and a blue. Two eggs tonight") == "+1 brown, +1 blue, +2"
}

test "the colors of eggs that went out aren't eggs that came in" {
  expect understood("Gave away six eggs, four brown and two blue") == "gave 6"
  expect understood("Gave six to Sue (four brown and two blue)") == "gave 6"
  expect understood("Gave six to Sue, four brown") == "gave 6, ? what_happened"
  expect understood("Five eggs yesterday: three brown, two blue") == "? other_day"
}

test "more eggs aren't a part of the total" {
  expect understood("Two eggs and a blue") == "+2, +1 blue"
  expect understood("Three eggs this morning, two brown tonight") == "+3, +2 brown"
  expect understood("Three eggs, two more brown") == "+3, +2 brown"
  expect understood("Three eggs. Found a blue egg in the hedge") == "+3, +1 blue"
  expect understood("Three eggs. Dot laid an egg") == "+3, Dot is laying, +1 blue"
  expect understood("A brown, a blue, two eggs in the hedge") == "+1 brown, +1 blue, +2"
  expect understood("Dot laid an egg, two brown") == "Dot is laying, +1 blue, +2 brown"
  expect understood("Five eggs, used two of them") == "+5, used 2"
}

test "a total that comes afterward isn't added" {
  expect understood(
    each(
      "Three brown and two blue, so five eggs",
      "Three brown. Two blue. Five eggs in all",
      "3 brown, 2 blue. Total: 5 eggs",
    )
  ) == "+3 brown, +2 blue"
  expect understood("A total of five eggs") == "+5"
}

test "sums that don't agree are pointed out" {
  expect understood("Three eggs: two brown and two blue") == "+1, +2 brown, ? too_many_parts"
  expect understood("Three eggs:\n2 brown\n2 blue") == "+1, +2 brown, ? too_many_parts"
  expect understood("Three brown. Six eggs in all") == "+3 brown, ? other_total"
}
