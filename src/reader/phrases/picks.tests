import /src/flock { Flock }
import /src/reader/reading
import /src/testing/diaries { january }
import /src/testing/facts { understood }

test "a pick is one yellow phrase" {
  entry = each("Everyone but Dot laid an egg", "A fox got Pip or Dot", "All laid an egg except Dot")
  flock = reading.read(january(1), "Dot lays blue", Flock {}).flock
  mentions = reading.read(january(2), entry, flock).mentions
  expect mentions.map(mention => (mention.fact, Text(mention.phrase.text_in(entry))))
    == [(:doubt(:picked_out), entry.trim_prefix("A fox "))]
}

test "there are other ways to pick hens out" {
  expect understood(
    each(
      "Pip or Fern arrived",
      "Mabel or Olive laid an egg",
      "Mabel is molting, or Dot is",
      "Mabel, not Dot, is molting",
      "All but two laid an egg",
      "All 3 but Dot stopped laying",
      "Everyone but the rooster laid an egg",
      "Everyone in the coop but Dot is molting",
      "All the brown ones but Mabel are molting",
      "Fewer eggs since everyone but Dot is molting",
      "Gave everyone but Dot an egg",
    )
  ) == "? picked_out"
}

test "the rest of the sentence is counted" {
  expect understood("Four eggs, everyone but Dot is molting, gave two away")
    == "+4, ? picked_out, gave 2"
  expect understood("Everyone is well except Dot, who is molting") == "? picked_out, Dot molting"
  expect understood("Everyone but Dot laid two eggs, Dot laid one")
    == "? picked_out, Dot is laying, +1 blue"
  expect understood("Three eggs: two from Mabel or Pip, one blue") == "+2, ? picked_out, +1 blue"
  expect understood("One brown egg (Mabel or Pip)") == "+1 brown, ? picked_out"
}

test "these words don't always pick out hens" {
  expect understood(each("Gave six eggs to Sue or Bob", "Gave six to everyone but Sue")) == "gave 6"
  expect understood("Four eggs, all brown but Dot is molting") == "+0, +4 brown, Dot molting"
  expect understood("Mabel is molting but Dot, sadly, died").starts_with("Mabel molting")
  expect understood("Mabel isn't laying, nor is Dot") == "Mabel resting"
  expect understood("Mabel is molting, not Dot") == "Mabel molting"
  expect understood("Fed the dog and the hens but Dot is molting") == "Dot molting"
  expect understood("Two eggs but not from Dot") == "+2"
}
