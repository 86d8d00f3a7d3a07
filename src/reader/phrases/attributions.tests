import /src/testing/evenings { Evening, evening }
import /src/testing/facts { understood }
import /src/testing/samples { Layer, OneToNine, all_molt, egg_word }

test "several hens may be named after their eggs" {
  expect understood(
    each("Two eggs (Mabel and Dot)", "Two eggs (Mabel's and Dot's)", "Two eggs: Mabel, Dot")
  ) == "+2, Mabel is laying, Dot is laying"
}

test "their colors may still be listed" {
  expect understood("Two eggs (Mabel, Dot): 1 blue (Dot), 1 brown")
    == "+0, Mabel is laying, Dot is laying, +1 blue, +1 brown"
  expect understood("One egg (Dot): 1 blue") == "+0 blue, Dot is laying, +1 blue"
}

test "an egg may be given to a hen afterward" {
  expect understood(each("A brown. The brown one was Mabel's", "A brown, Mabel's first since June"))
    == "+1 brown, Mabel is laying"
}

test "the eggs of someone else's hens still aren't mine" {
  expect understood(each("Six eggs, from the neighbor's hens", "Six eggs (Sue's hens)"))
    == "? not_yours"
}

test "a name in brackets may go with something else" {
  expect understood("Saw two (Mabel and Dot)") == ""
  expect understood("One egg under the broody (Mabel)") == "+1"
  expect understood("Gave six away (Sue)") == "gave 6"
  expect understood("Dot laid an egg (Mabel)") == "Dot is laying, +1 blue"
}

test "an egg that's found by a hen isn't hers" {
  expect evening("Found a blue egg by Mabel. One brown egg.")
    == Evening { basket: 52, laid: "1 blue Dot, 1 brown shared" }
  expect evening("A blue egg laid by Mabel. One brown egg.").laid == "1 blue shared, 1 brown Hazel"
}

test "without laid, by says no more of a hen than near does" {
  frame = each(
    "Found a blue egg *",
    "A blue egg, *",
    "An egg (*)",
    "Three eggs, one *",
    "Three eggs, including one *",
    "Three eggs, the first *",
    "Two blue eggs. The big one was *",
    "Dot laid an egg *",
    "Dot laid today, and a white egg *",
    "An egg laid by Dot, and found a white one *",
  )
  for hens in ["Mabel", "poor Mabel", "Mabel and Pearl", "Sue's hens"] {
    seen = evening(frame.replace("*", "by {hens}"), yesterday: "Mabel is molting.")
    expect (hens, seen) == (hens, evening(frame.replace("*", "near {hens}"), "Mabel is molting."))
    expect seen.flock == "Mabel molting"
  }
}

test "with it, by is as good as from" {
  frame = each("A blue egg*Mabel", "A blue egg,*Mabel", "A green egg*Mabel and a pink*Dot")
  expect evening(frame.replace("*", " laid by ")) == evening(frame.replace("*", " from "))
  expect evening("Two eggs laid by Mabel and one by Dot").laid == "1 blue Dot, 2 brown shared"
}

test "an egg that I say is Mabel's ends her break" {
  whose = each(" from Mabel", ", from Mabel", " (Mabel)", " (Mabel's)")
  expect evening("One brown egg{whose}.", "Mabel is molting.")
    == Evening { basket: 51, laid: "1 brown shared" }
}

test "every way to say whose eggs they are reads like from" (a: Layer, b: Layer, count: OneToNine) {
  (hen, eggs) = (a.called, "{count} {a.color} {egg_word(count)}")
  ways = [
    ", from {hen}",
    " (from {hen})",
    " ({hen})",
    " ({hen}'s)",
    " ({hen}’s)",
    ", {hen}'s",
    " - {hen}'s",
    ", laid by {hen}",
    ", from poor {hen}",
    ", it was {hen}'s",
  ]
  for start in [eggs, "Collected {count}", "Found {eggs} in the hedge", "12 eggs:\n{eggs}"] {
    for rest in ["", ", gave one away", " and one {b.color} ({b.called})", ", Hazel is broody"] {
      expected = evening("{start} from {hen}{rest}", all_molt)
      expect not expected.flock.contains(hen)
      for way in ways {
        expect (way, evening("{start}{way}{rest}", all_molt)) == (way, expected)
      }
    }
  }
}

test "a hen who's only mentioned after an egg stays on her break" (layer: Layer) {
  hen = layer.called
  for aside in [
    "{hen} is sulking",
    "{hen}'s molting",
    "{hen}'s box",
    "not {hen}'s",
    "from {hen}'s box",
    "{hen}'s chicks",
  ] {
    for entry in ["One brown egg, {aside}", "One brown egg ({aside})"] {
      expect (entry, evening(entry, all_molt)) == (entry, evening("One brown egg", all_molt))
    }
  }
}
