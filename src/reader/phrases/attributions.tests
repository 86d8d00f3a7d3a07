import /src/testing/evenings { Evening, evening }
import /src/testing/facts { understood }

test "several hens may be named after their eggs" {
  expect understood(
    each("Two eggs (Mabel and Dot)", "Two eggs (Mabel's and Dot's)", "Two eggs: Mabel, Dot")
  ) == "+2, Mabel is laying, Dot is laying"
}

test "their colors may still be listed" {
  expect understood("Two eggs (Mabel, Dot): 1 blue (Dot), 1 brown")
    == "+0, Mabel is laying, Dot is laying, +1 blue, +1 brown"
  expect understood("One egg (Dot): 1 blue") == "+0 blue, Dot is laying, +1 blue"
}

test "an egg may be given to a hen afterward" {
  expect understood(each("A brown. The brown one was Mabel's", "A brown, Mabel's first since June"))
    == "+1 brown, Mabel is laying"
}

test "the eggs of someone else's hens still aren't mine" {
  expect understood(each("Six eggs, from the neighbor's hens", "Six eggs (Sue's hens)"))
    == "? not_yours"
}

test "a name in brackets may go with something else" {
  expect understood("Saw two (Mabel and Dot)") == ""
  expect understood("One egg under the broody (Mabel)") == "+1"
  expect understood("Gave six away (Sue)") == "gave 6"
  expect understood("Dot laid an egg (Mabel)") == "Dot is laying, +1 blue"
}

test "an egg that's found by a hen isn't hers" {
  expect evening("Found a blue egg by Mabel. One brown egg.")
    == Evening { basket: 52, laid: "1 blue Dot, 1 brown shared" }
  expect evening("A blue egg laid by Mabel. One brown egg.").laid == "1 blue shared, 1 brown Hazel"
}

test "without laid, by says no more of a hen than near does" {
  frame = each(
    "Found a blue egg *",
    "A blue egg, *",
    "An egg (*)",
    "Three eggs, one *",
    "Three eggs, including one *",
    "Three eggs, the first *",
    "Two blue eggs. The big one was *",
    "Dot laid an egg *",
    "Dot laid today, and a white egg *",
    "An egg laid by Dot, and found a white one *",
  )
  for hens in ["Mabel", "poor Mabel", "Mabel and Pearl", "Sue's hens"] {
    seen = evening(frame.replace("*", "by {hens}"), yesterday: "Mabel is molting.")
    expect (hens, seen) == (hens, evening(frame.replace("*", "near {hens}"), "Mabel is molting."))
    expect seen.flock == "Mabel molting"
  }
}

test "with it, by is as good as from" {
  frame = each("A blue egg*Mabel", "A blue egg,*Mabel", "A green egg*Mabel and a pink*Dot")
  expect evening(frame.replace("*", " laid by ")) == evening(frame.replace("*", " from "))
  expect evening("Two eggs laid by Mabel and one by Dot").laid == "1 blue Dot, 2 brown shared"
}
