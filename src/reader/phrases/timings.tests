import /src/testing/facts { understood }

test "a count's own time leaves its colors among its eggs" {
  expect understood(
    each(
      "Three eggs this morning two brown one blue",
      "Three eggs this morning. Two brown and a blue",
      "This morning: 3 eggs 2 brown 1 blue",
      "Three eggs (2 brown, 1 blue) this morning",
      "Three eggs (morning): two brown and a blue",
      "Three eggs - morning\n2 brown\n1 blue",
      "Morning: 3 eggs\nMorning: 2 brown, 1 blue",
      "Three eggs. Cold morning, two brown and a blue",
      "Three eggs, two brown and a blue, this evening I raked",
    )
  ) == "+0, +2 brown, +1 blue"
  expect understood("Two brown and a blue, so three eggs this morning") == "+2 brown, +1 blue"
}

test "so does one time on colors that are plainly its list" {
  expect understood(
    each(
      "Three eggs: two brown and a blue this morning",
      "Three eggs, two brown and a blue, this morning",
      "Three eggs today:\nMorning: 2 brown, 1 blue",
    )
  ) == "+0, +2 brown, +1 blue"
  expect understood(
    each(
      "Three eggs. This evening, two brown and a blue",
      "Three eggs, and two brown and a blue this evening",
      "Three eggs - later, two brown and a blue",
    )
  ) == "+3, +2 brown, +1 blue"
}

test "a time covers no more than its own list" {
  expect understood(
    each(
      "Three eggs this morning: two brown and a blue, and a white tonight",
      "Three eggs this morning: two brown, one blue, then a white tonight",
      "Morning: 3 eggs (2 brown, 1 blue), 1 white this evening",
      "Morning: 3 eggs, 2 brown, 1 blue, evening: 1 white",
      "Three eggs. Two brown. One blue. One white this evening",
      "Three eggs today: two brown at 7am, a blue at noon. Later, a white",
    )
  ) == "+0, +2 brown, +1 blue, +1 white"
  expect understood("Three eggs, two brown and a blue for lunch at noon") == "+1, +2 brown, used 1"
}

test "there are many ways to give a time" {
  time = each(
    "PM:",
    "5 pm -",
    "6:30",
    "After lunch,",
    "Later on,",
    "Evening check:",
    "Tonight at 6:",
    "Went out again this evening,",
  )
  expect understood("Three eggs. {time} one blue") == "+3, +1 blue"
  expect understood("Dawn lays blue. Three eggs. Dawn: 1 blue") == "Dawn lays blue, +2, +1 blue"
}

test "two times side by side may be one or two" {
  expect understood("Three eggs this morning{each(" ", ", ", ". ")}later one blue") == "+3, +1 blue"
  time = each("tonight at dusk", "later this evening", "at 5pm this evening")
  expect understood("Three eggs {time}, one blue") == "+2, +1 blue"
}

test "numbers at two times may be a count's parts too" {
  expect understood(
    each("Five eggs today - morning: 3, evening: 2", "Five eggs, 3 at noon, 2 tonight")
  ) == "+0, +3, +2"
  expect understood("Four eggs, two for dinner tonight, two for lunch at noon")
    == "+4, used 2, used 2"
}

test "a time doesn't bring in eggs that went out, or another day's" {
  expect understood("Gave away four eggs: two brown at noon, two blue tonight") == "gave 4"
  expect understood("Yesterday evening{each(" ", ", ", ": ")}3 eggs") == "? other_day"
}
