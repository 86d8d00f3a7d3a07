// Writes everyday sentences about birds who come and go, and checks how many there are.
import ./testing/evenings { Evening, evening }
import ./testing/samples { OneToThree, TwoToNine }

test "hens that I bought online could have laid the egg" {
  expect evening("Bought two hens online. One blue egg.")
    == Evening { basket: 51, laid: "1 blue shared", flock: "2 unnamed" }
}

test "saying how or where hens were bought doesn't keep them out" {
  hens = each("a hen", "two hens", "three red pullets")
  for how in [
    "online", "locally", "cheap", "online from a farm", "online yesterday", "in town",
    "on Craigslist", "on Tuesday", "off Sue", "with the egg money", "too",
  ] {
    for verb in ["Bought", "We adopted", "Sue sold us"] {
      expect (how, evening("{verb} {hens} {how}")) == (how, evening("Bought {hens}"))
    }
  }

  for entry in ["Got {hens} online", "Sue gave us {hens} unexpectedly", "{hens} arrived safely"] {
    expect (entry, evening(entry)) == (entry, evening("Bought {hens}"))
  }
}

test "a breed that the diary doesn't know isn't passed over" {
  expect evening("Bought two ISA Browns") == Evening { basket: 50, has_yellow: true }
}

test "a count of anything unknown with a capital is yellow, however it comes" {
  count = each("a", "two", "11", "a pair of", "two more", "three young")
  for breed in ["ISA Browns", "ISA browns", "Welsummers", "Cream Legbars", "Black Copper Zorks"] {
    for coming in [
      "Bought *",
      "Bought * online",
      "Got * from the farm",
      "Adopted * today",
      "Sue gave us *",
      "* arrived",
      "Bought *, Pip and Fern",
    ] {
      entry = coming.replace("*", "{count} {breed}")
      expect (entry, evening(entry)) == (entry, Evening { basket: 50, has_yellow: true })
    }
  }
}

test "a hen that I was given isn't the one that I bought" {
  expect evening("Bought a hen. Sue gave us Clover. Clover lays green. One blue egg.")
    == Evening { basket: 51, laid: "1 blue shared", flock: "Clover joined, 1 unnamed" }
  expect evening("Bought a hen. Named her Clover.").flock == "Clover joined"
}

test "a gift is one more bird, whatever came before or after it" (count: TwoToNine) {
  gift = each(
    "Sue gave us Clover",
    "Sue gave her hen Clover to me",
    "Sue gave us a hen named Clover",
    "Clover was given to us",
    "I was given Clover",
    "Took in Sue's hen Clover",
    "Rescued Clover",
  )
  for others in ["Bought {count} hens", "{count} pullets arrived", "Tom gave us {count} hens"] {
    for entry in ["{others}. {gift}", "{gift}. {others}"] {
      expect (entry, evening(entry).flock) == (entry, "Clover joined, {count} unnamed")
    }
  }
}

test "a rooster among the hens that I bought isn't one more" {
  entry = "Bought three hens. One is a rooster named Rex. Pip lays green. Fern lays white."
  expect evening("{entry} One blue egg.") == Evening {
    basket: 51,
    laid: "1 blue Dot",
    flock: "Rex joined, Rex a rooster, Pip joined, Fern joined",
  }
}

test "saying which is a rooster never changes how many there are" (count: TwoToNine) {
  saying = each(
    "Rex is a rooster",
    "one is a rooster named Rex",
    "one of them is a rooster called Rex",
    "one of the hens is a young cockerel, Rex",
    "one is a rooster. Named him Rex",
    "one of the new hens turned out to be a rooster. His name is Rex",
    "the last is a rooster (Rex)",
    "one a rooster named Rex",
    "including a rooster named Rex",
    "the rooster is Rex",
    "named the rooster Rex",
  )
  for birds in ["hens", "chickens", "new birds"] {
    for mark in [". ", ", ", ". Two eggs. "] {
      entry = "Bought {count} {birds}{mark}{saying}"
      expect (entry, evening(entry).flock)
        == (entry, "Rex joined, Rex a rooster, {count - 1} unnamed")
    }
  }
}

test "a rooster who came besides them takes no hen's place" (count: TwoToNine) {
  entry = each(
    "Bought {count} hens and a rooster. Rex is the rooster",
    "Got a rooster. Bought {count} hens. The rooster is Rex",
    "Bought {count} hens. Got a rooster. Rex is a rooster",
    "Bought {count} hens. Fed the rooster, Rex",
    "Bought {count} hens. Mabel's chicks are growing. One is a rooster named Rex",
    "Bought {count} hens. One of the chicks is a rooster named Rex",
  )
  expect evening(entry).flock == "Rex joined, Rex a rooster, {count} unnamed"
}

test "a list's last kind of bird isn't every name's" {
  entry = "Bought two hens and a rooster, Pip, Fern and Rex. Pip lays green. Fern lays white."
  expect evening("{entry} One green egg.") == Evening {
    basket: 51,
    laid: "1 green Pip",
    flock: "Pip joined, Fern joined, Rex joined, Rex a rooster",
  }
}

fn listed(words: [Text]) -> Text {
  if words.size == 1 { return words[0] }
  "{words[..words.size - 1].join(", ")} and {words[words.size - 1]}"
}

test "as many names as birds go to them in order" (
  hens: OneToThree,
  others: OneToThree,
  is_first: Bool,
) {
  (bird, label) = each(("rooster", "a rooster"), ("chick", "too young"))
  (her_names, his_names): (List<Text>, List<Text>) = (["Pip", "Fern", "Ivy"], ["Rex", "Sam", "Max"])
  var kinds: List<Text> = ["{hens} hens", "{others} {bird}s"]
  var names = [copy her_names[..hens], copy his_names[..others]]
  if is_first {
    kinds.reverse()
    names.reverse()
  }

  all = names[0] + names[1]
  expected = all
    .map(name => if his_names.has(name) {
      "{name} joined, {name} {label}"
    } else {
      "{name} joined"
    })
    .join(", ")
  birds = listed(kinds)
  for coming in [
    "Bought {birds}",
    "Sue gave us {birds} today",
    "{birds} arrived",
    "Bought {all.size} birds: {birds}",
  ] {
    for lead in [", ", ": ", ". Named them ", ". Their names are "] {
      entry = "{coming}{lead}{listed(all)}"
      expect (entry, evening(entry)) == (entry, Evening { basket: 50, flock: expected })
    }
  }
}

test "too few names for a list add no bird that wasn't in it" (count: TwoToNine) {
  birds = "Bought {count + 1} hens and a rooster"
  expect evening("{birds}, Pip and Fern") == Evening { ..evening(birds), has_yellow: true }
  expect evening("{birds}{each(", ", " named ", ". Named him ")}Rex").flock
    == "Rex joined, Rex a rooster, {count + 1} unnamed"
}

test "the hens that I bought don't arrive twice" {
  expect evening("Bought two hens. The two hens arrived at noon.")
    == Evening { basket: 50, flock: "2 unnamed" }
}

test "pointing back to hens never adds any" (count: TwoToNine) {
  again = each(
    "The {count} hens arrived at noon",
    "Those {count} new pullets joined the flock",
    "Our {count} red hens arrived safely",
    "Picked up the {count} hens",
    "Brought home the {count} hens at noon",
    "One of the hens arrived late",
  )
  for coming in [
    "Bought {count} hens",
    "Sue gave us {count + 1} hens",
    "Got {count} hens, Pip and Fern",
  ] {
    expect (coming, evening("{coming}. {again}")) == (coming, evening(coming))

    // The next day they may be others.
    expect (coming, evening(again, yesterday: coming))
      == (coming, Evening { ..evening("", yesterday: coming), has_yellow: true })
  }
}

test "a hen who has gone isn't left in the flock" {
  gone =
    each("A dog got Mabel", "Had to put Mabel down", "Had Mabel put to sleep", "Sue bought Mabel")
  expect evening(gone) == Evening { basket: 50, flock: "Mabel left" }
  here = each("A dog chased Mabel", "Put Mabel down on the grass", "Sue bought Mabel a treat")
  expect evening(here) == Evening { basket: 50 }
}

// Ways to lose the hens that go in place of the star.
const losses: List<Text> = [
  "A dog got *",
  "The neighbor's dog took *",
  "A cat ate *",
  "Something got *",
  "Had to put * down",
  "The vet put * down",
  "We put * to sleep",
  "Had * put down",
  "Had to have * put to sleep",
  "* had to be put down",
]

test "however a hen goes, it's as if a fox had got her" {
  for hens in ["Mabel", "poor Mabel", "our hen Mabel", "Mabel and Dot"] {
    for loss in losses + ["Sue bought *", "The neighbors have adopted *"] {
      for rest in ["", " today", " on Tuesday", ", three eggs"] {
        entry = "{loss.replace("*", hens)}{rest}"
        expect (entry, evening(entry)) == (entry, evening("A fox got {hens}{rest}"))
      }
    }
  }

  expect evening("Mabel was ill. Had to put her down").flock == "Mabel left"
}

test "so it is for a hen with no name" {
  for loss in losses[..9] {
    entry = "Bought three hens. {loss.replace("*", "one of the hens")}"
    expect (entry, evening(entry).flock) == (entry, "2 unnamed")
  }
}

test "the same words may leave her where she is" {
  entry = each(
    "The dog got Mabel out of the hedge",
    "The dog dropped Mabel",
    "A dog nearly got Mabel",
    "A dog got Mabel's egg",
    "With the dog I got Mabel from the hedge",
    "Put Mabel down gently",
    "Picked up Mabel and put her down",
    "Put Mabel to bed",
    "Might have to put Mabel down",
    "Decided not to put Mabel down",
    "Sue bought Mabel and Dot some corn",
    "Sue bought Mabel for us",
    "Sue bought Mabel in 2019",
    "Sue never bought Mabel",
    "Sue and I bought Mabel",
  )
  expect evening(entry).flock == ""
}

test "a rooster at the end of their names is just one of them" {
  expect evening("Bought three hens: Pip, Fern and a rooster named Rex").flock
    == "Pip joined, Fern joined, Rex joined, Rex a rooster"
}

test "however he ends the list, the others are hens and nobody is added" (others: OneToThree) {
  hens: List<Text> = ["Pip", "Fern", "Ivy"]
  expected = hens[..others].map(name => "{name} joined, ").join("") + "Rex joined, Rex a rooster"
  for rex in ["a rooster named Rex", "a rooster, Rex", "Rex the rooster", "Rex, a rooster"] {
    entry = "Bought {others + 1} chickens: {hens[..others].join(", ")} and {rex}"
    expect (entry, evening(entry).flock) == (entry, expected)
  }

  // If the names have used up the count, he came besides them.
  besides = "Bought {others} hens: {listed(hens[..others])}, and a rooster, Rex"
  expect evening(besides, yesterday: "Got a hen.").flock == "{expected}, 1 unnamed"
}
