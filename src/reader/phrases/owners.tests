import /src/testing/facts { understood }

test "other people's eggs are pointed out, and mine beside them are counted" {
  expect understood(
    each(
      "Sue's hens laid six eggs:\n4 brown\n2 blue",
      "Got six eggs from Sue's hens",
      "Used six eggs from Sue's hens",
      "Sue's hens gave us six eggs",
      "Sue's dozen hens laid six eggs",
      "Sue's poor hens laid six eggs",
      "Visited Sue. Her hens laid six eggs",
      "Aunt Mabel's hens laid six eggs",
    )
  ) == "? not_yours"
  expect understood("Sold their hen Mabel") == "? not_yours"
  expect understood("Sue's hens: six eggs") == "? what_happened"
  expect understood("Sue's hens laid six eggs, Dot laid one")
    == "? not_yours, Dot is laying, +1 blue"
  expect understood("Four eggs. Sue's hens laid two brown") == "+4, ? not_yours"
  expect understood("Fed Sue's hens and collected six eggs") == "+6"
  expect understood("Gave Sue's hens two eggs") == "gave 2"
  expect understood("Fed Sue's hens, Mabel is molting") == "Mabel molting"
}

test "their names don't join the flock" {
  expect understood(
    each(
      "Sue's hens are Pip and Fern",
      "Sue's hens: Pip (green) and Fern (white)",
      "Tom's rooster, Rex, woke us up",
      "Tom's rooster is named Rex",
      "Fed Sue's hens. They are named Pip and Fern",
      "Sue's hens' eggs are blue",
      "Mabel's poor chicks died",
      "Dot is the rooster's favorite",
      "Mabel is the chicks' mother",
    )
  ) == ""
}

test "birds that I take in are mine" {
  expect understood(each("Bought two of Sue's hens", "Two of Sue's hens joined the flock"))
    == "2 arrive"
  expect understood("Adopted Sue's hen Pip") == "Pip is here"
  expect understood("Sue bought two of Tom's hens") == "? not_your_doing"
}

test "so are the birds of one of my own" {
  expect understood("Got two hens. Sue came, and I sold her two hens") == "2 arrive, 2 leave"
  expect understood("Mabel's pullets laid two eggs") == "+2"
  expect understood("Rex is a rooster. Rex's hens laid two eggs") == "Rex rooster, +2"
  expect understood("Mabel's chick is named Pip") == "Pip comes as too_young"
  expect understood("Mabel's chicks are grown. She is laying again") == "Mabel is laying"
}

test "an 's may still mean is" {
  expect understood("Pip's our new hen") == "Pip is here"
  expect understood("Pip's a brown layer") == "Pip lays brown"
  expect understood("Mabel's brooding chicks") == "Mabel broody"
}
