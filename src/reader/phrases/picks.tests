import /src/flock { Flock }
import /src/reader/reading
import /src/testing/diaries { january }
import /src/testing/evenings { Evening, evening }
import /src/testing/facts { understood }
import /src/testing/samples { Layer, everything_about, pearl_molts, pick, predicates }

test "a pick is one yellow phrase" {
  entry = each("Everyone but Dot laid an egg", "A fox got Pip or Dot", "All laid an egg except Dot")
  flock = reading.read(january(1), "Dot lays blue", Flock {}).flock
  mentions = reading.read(january(2), entry, flock).mentions
  expect mentions.map(mention => (mention.fact, Text(mention.phrase.text_in(entry))))
    == [(:doubt(:picked_out), entry.trim_prefix("A fox "))]
}

test "there are other ways to pick hens out" {
  expect understood(
    each(
      "Pip or Fern arrived",
      "Mabel or Olive laid an egg",
      "Mabel is molting, or Dot is",
      "Mabel, not Dot, is molting",
      "All but two laid an egg",
      "All 3 but Dot stopped laying",
      "Everyone but the rooster laid an egg",
      "Everyone in the coop but Dot is molting",
      "All the brown ones but Mabel are molting",
      "Fewer eggs since everyone but Dot is molting",
      "Gave everyone but Dot an egg",
    )
  ) == "? picked_out"
}

test "the rest of the sentence is counted" {
  expect understood("Four eggs, everyone but Dot is molting, gave two away")
    == "+4, ? picked_out, gave 2"
  expect understood("Everyone is well except Dot, who is molting") == "? picked_out, Dot molting"
  expect understood("Everyone but Dot laid two eggs, Dot laid one")
    == "? picked_out, Dot is laying, +1 blue"
  expect understood("Three eggs: two from Mabel or Pip, one blue") == "+2, ? picked_out, +1 blue"
  expect understood("One brown egg (Mabel or Pip)") == "+1 brown, ? picked_out"
}

test "these words don't always pick out hens" {
  expect understood(each("Gave six eggs to Sue or Bob", "Gave six to everyone but Sue")) == "gave 6"
  expect understood("Four eggs, all brown but Dot is molting") == "+0, +4 brown, Dot molting"
  expect understood("Mabel is molting but Dot, sadly, died").starts_with("Mabel molting")
  expect understood("Mabel isn't laying, nor is Dot") == "Mabel resting"
  expect understood("Mabel is molting, not Dot") == "Mabel molting"
  expect understood("Fed the dog and the hens but Dot is molting") == "Dot molting"
  expect understood("Two eggs but not from Dot") == "+2"
}

test "a hen who's left out doesn't get the news" {
  expect evening("Everyone but Dot is molting. One blue egg.")
    == Evening { basket: 51, laid: "1 blue Dot", has_yellow: true }
  expect evening(each("Everyone but Dot laid an egg.", "All but Dot died."))
    == Evening { basket: 50, has_yellow: true }
  expect evening("{each("Neither Mabel nor Hazel", "Mabel or Hazel")} is molting. One brown egg.")
    == Evening { basket: 51, laid: "1 brown shared", has_yellow: true }
  expect evening("Mabel is molting but Hazel is laying. One brown egg.")
    == Evening { basket: 51, laid: "1 brown Hazel", flock: "Mabel molting" }
}

test "hens who are picked out leave every figure as it was" (a: Layer, b: Layer, choice: u8) {
  group = pick(
    [
      "everyone", "all", "all the hens", "all of them", "every hen", "nobody", "the whole flock",
      "everyone else",
    ],
    choice,
  )
  (one, other) = (a.called, b.called)
  picks = [
    "{group} but {one}",
    "{group} except {one}",
    "{group} except for poor old {one}",
    "{group} but {one} and {other}",
    "{group} apart from {one}, Hazel and {other}",
    "{one} but not {other}",
    "neither {one} nor {other}",
    "{one} or {other}",
    "either {one}, Hazel or {other}",
  ]
  var entries = picks.flat_map(birds => everything_about(birds))
  for predicate in predicates[..10] {
    entries.append([
      "{group}, except {one}, {predicate}",
      "{group} {predicate} but {one}",
      "{group} {predicate}, except {one}",
      "Except for {one}, {group} {predicate}",
      "{one} {predicate}, but not {other}",
      "I hear that {group} but {one} {predicate}",
    ])
  }

  unchanged = Evening { ..evening("", pearl_molts), has_yellow: true }
  for entry in entries {
    expect (entry, evening(entry, pearl_molts)) == (entry, unchanged)
    expect (entry, evening("{entry}. They stopped laying", pearl_molts)) == (entry, unchanged)
  }
}

test "a but between two statements is as good as a period" (a: Layer, b: Layer, choice: u8) {
  firsts = predicates.map(predicate => "{a.called} {predicate}") + [
    "Fed the hens",
    "Checked everyone",
    "Wormed {a.called}",
    "Everyone is well",
    "No eggs",
    "Got three",
    "All quiet",
  ]
  second =
    "{b.called} {pick(["is molting", "died", "isn't laying", "laid an egg", "lays green"], choice)}"
  for first in firsts {
    for but in [" but ", ", but "] {
      expect (first, evening("{first}{but}{second}")) == (first, evening("{first}. {second}"))
    }
  }
}
