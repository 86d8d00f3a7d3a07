import /src/testing/evenings { Evening, evening }
import /src/testing/facts { understood }
import /src/testing/samples { Layer, everything_about, pearl_molts, pick, predicates }

test "other people's eggs are pointed out, and mine beside them are counted" {
  expect understood(
    each(
      "Sue's hens laid six eggs:\n4 brown\n2 blue",
      "Got six eggs from Sue's hens",
      "Used six eggs from Sue's hens",
      "Sue's hens gave us six eggs",
      "Sue's dozen hens laid six eggs",
      "Sue's poor hens laid six eggs",
      "Visited Sue. Her hens laid six eggs",
      "Aunt Mabel's hens laid six eggs",
    )
  ) == "? not_yours"
  expect understood("Sold their hen Mabel") == "? not_yours"
  expect understood("Sue's hens: six eggs") == "? what_happened"
  expect understood("Sue's hens laid six eggs, Dot laid one")
    == "? not_yours, Dot is laying, +1 blue"
  expect understood("Four eggs. Sue's hens laid two brown") == "+4, ? not_yours"
  expect understood("Fed Sue's hens and collected six eggs") == "+6"
  expect understood("Gave Sue's hens two eggs") == "gave 2"
  expect understood("Fed Sue's hens, Mabel is molting") == "Mabel molting"
}

test "their names don't join the flock" {
  expect understood(
    each(
      "Sue's hens are Pip and Fern",
      "Sue's hens: Pip (green) and Fern (white)",
      "Tom's rooster, Rex, woke us up",
      "Tom's rooster is named Rex",
      "Fed Sue's hens. They are named Pip and Fern",
      "Sue's hens' eggs are blue",
      "Mabel's poor chicks died",
      "Dot is the rooster's favorite",
      "Mabel is the chicks' mother",
    )
  ) == ""
}

test "birds that I take in are mine" {
  expect understood(each("Bought two of Sue's hens", "Two of Sue's hens joined the flock"))
    == "2 arrive"
  expect understood("Adopted Sue's hen Pip") == "Pip is here"
  expect understood("Sue bought two of Tom's hens") == "? not_your_doing"
}

test "so are the birds of one of my own" {
  expect understood("Got two hens. Sue came, and I sold her two hens") == "2 arrive, 2 leave"
  expect understood("Mabel's pullets laid two eggs") == "+2"
  expect understood("Rex is a rooster. Rex's hens laid two eggs") == "Rex rooster, +2"
  expect understood("Mabel's chick is named Pip") == "Pip comes as too_young"
  expect understood("Mabel's chicks are grown. She is laying again") == "Mabel is laying"
}

test "an 's may still mean is" {
  expect understood("Pip's our new hen") == "Pip is here"
  expect understood("Pip's a brown layer") == "Pip lays brown"
  expect understood("Mabel's brooding chicks") == "Mabel broody"
}

test "an owner isn't taken for her birds" {
  expect evening("Fed Sue's chickens. One blue egg.") == Evening { basket: 51, laid: "1 blue Dot" }
  expect evening("{each("Sue's", "The neighbor's")} hens laid six eggs.")
    == Evening { basket: 50, has_yellow: true }
  expect evening("Tom's rooster woke us up.") == Evening { basket: 50 }
  expect evening("Mabel's chicks are doing well. One brown egg.")
    == Evening { basket: 51, laid: "1 brown shared" }
  expect evening("Mabel's molting. One brown egg.")
    == Evening { basket: 51, laid: "1 brown Hazel", flock: "Mabel molting" }
  expect evening("Mabel's molt is over.", "Mabel is molting.") == Evening { basket: 50 }
  expect evening("Pip's a rooster.") == Evening { basket: 50, flock: "Pip joined, Pip a rooster" }
}

// Each thing that can be said of these birds, straight away or after they've been brought up.
fn talk_of(birds: Str, pronoun: Str) -> List<Text> {
  everything_about(birds)
    + ["Fed {birds}", "Gave away {birds}", "{birds} is doing well"]
    + predicates.flat_map(predicate => [
      "{birds} is well and {predicate}",
      "Dot is well. {birds} is ill. {pronoun} {predicate}",
      "Fed {birds}, who {predicate}",
    ])
}

test "other people's birds change no figure" (owner: u8, kind: u8) {
  owners = pick(
    [
      "Sue's", "Sue’s", "the neighbor's", "the neighbors'", "James'", "my friend Sue's",
      "Sue and Tom's", "two of Sue's", "their",
    ],
    owner,
  )
  birds = pick(
    [
      "hens", "chickens", "three hens", "new brown hens", "noisy hens", "broody hen", "hen Pip",
      "hen Mabel", "flock",
    ],
    kind,
  )
  for entry in talk_of("{owners} {birds}", "They")
      + talk_of("Tom's {pick(["rooster", "chicks", "Leghorns", "brown layers"], kind)}", "She") {
    seen = Evening { ..evening(entry, pearl_molts), has_yellow: false }
    expect (entry, seen) == (entry, evening("", pearl_molts))
  }
}

test "talk of a hen's chicks is no news of her" (mother: Layer, kind: u8) {
  hen = mother.called
  chicks = pick(["chicks", "three chicks", "little chicks", "pullets", "cockerels"], kind)
  entries = talk_of("{hen}'s {chicks}", "They")
    + talk_of("{hen}'s chick", "She")
    + talk_of("Hazel and {hen}'s {chicks}", "They")
    + predicates.map(predicate => "{hen} is proud of her {chicks}. They {predicate}")
  for entry in entries {
    // Her pullets may arrive or lay, since they're the keeper's own.
    named = evening(entry, pearl_molts).flock.replace(", 3 unnamed", "")
    expect (entry, named) == (entry, "Pearl molting")
  }
}
