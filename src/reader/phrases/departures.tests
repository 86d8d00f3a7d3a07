// Writes that a hen has gone, may have, or is back, and checks the flock.
import /src/testing/evenings { Evening, evening, is_back, is_still_laying }

test "a hen who has gone isn't left in the flock" {
  gone =
    each("A dog got Mabel", "Had to put Mabel down", "Had Mabel put to sleep", "Sue bought Mabel")
  expect evening(gone) == Evening { basket: 50, flock: "Mabel left" }
  here = each("A dog chased Mabel", "Put Mabel down on the grass", "Sue bought Mabel a treat")
  expect evening(here) == Evening { basket: 50 }
}

// Ways to lose the hens that go in place of the star.
const losses: List<Text> = [
  "A dog got *",
  "The neighbor's dog took *",
  "A cat ate *",
  "Something got *",
  "Had to put * down",
  "The vet put * down",
  "We put * to sleep",
  "Had * put down",
  "Had to have * put to sleep",
  "* had to be put down",
]

test "however a hen goes, it's as if a fox had got her" {
  for hens in ["Mabel", "poor Mabel", "our hen Mabel", "Mabel and Dot"] {
    for loss in losses + ["Sue bought *", "The neighbors have adopted *"] {
      for rest in ["", " today", " on Tuesday", ", three eggs"] {
        entry = "{loss.replace("*", hens)}{rest}"
        expect (entry, evening(entry)) == (entry, evening("A fox got {hens}{rest}"))
      }
    }
  }

  expect evening("Mabel was ill. Had to put her down").flock == "Mabel left"
}

test "so it is for a hen with no name" {
  for loss in losses[..9] {
    entry = "Bought three hens. {loss.replace("*", "one of the hens")}"
    expect (entry, evening(entry).flock) == (entry, "2 unnamed")
  }
}

test "the same words may leave her where she is" {
  entry = each(
    "The dog got Mabel out of the hedge",
    "The dog dropped Mabel",
    "A dog nearly got Mabel",
    "A dog got Mabel's egg",
    "With the dog I got Mabel from the hedge",
    "Put Mabel down gently",
    "Picked up Mabel and put her down",
    "Put Mabel to bed",
    "Might have to put Mabel down",
    "Decided not to put Mabel down",
    "Sue bought Mabel and Dot some corn",
    "Sue bought Mabel for us",
    "Sue bought Mabel in 2019",
    "Sue never bought Mabel",
    "Sue and I bought Mabel",
  )
  expect evening(entry).flock == ""
}

test "a word in memory of a hen doesn't bring her back" {
  seen = evening("A blue egg", yesterday: "Mabel died. She was a lovely hen.")
  expect seen.flock == "Mabel left" and seen.laid == "1 blue Dot"
}

// Ways to speak of a bird that don't say that one has come. Her name goes in place of the star.
fn memories(bird: Str) -> List<Text> {
  ["", "lovely ", "sweet little ", "good "].flat_map(kind => [
    "* was a {kind}{bird}",
    "She was a {kind}{bird}",
    "* is a {kind}{bird}",
    "*, a {kind}{bird}",
    "I miss that {kind}{bird} *",
    "Goodbye, {kind}{bird} *",
    "* was a new {bird} when Dot came",
    "* arrived in 2019",
    "We bought * in 2019",
  ])
}

test "nothing that's remembered of a bird who has gone changes the flock" {
  (name, bird) =
    each(("Mabel", "hen"), ("Mabel", "girl"), ("Mabel", "Buff Orpington"), ("Rex", "rooster"))
  gone = "A rooster named Rex. {name} died."
  expected = evening(gone).flock
  for memory in memories(bird).map(each => each.replace("*", name)) {
    expect (memory, evening("{gone} {memory}").flock) == (memory, expected)
    expect (memory, evening("{name}! {memory}", yesterday: gone).flock) == (memory, expected)
  }
}

test "a new hen may still be given her name" {
  coming = each(
    "Mabel arrived",
    "Our new hen Mabel",
    "Got a hen named Mabel",
    "Bought a hen, Mabel",
    "Bought a hen. Mabel is a Leghorn",
    "Sue gave us her hen Mabel",
  )
  expect evening(coming, yesterday: "Mabel died.").flock == "Mabel left, Mabel joined"
}

test "a hen who only ran off somewhere could still have laid the egg" {
  news =
    each("Mabel disappeared into the hedge", "Mabel isn't laying much", "Mabel retired to the coop")
  seen = evening("A brown egg", yesterday: news)
  expect seen.flock == "" and seen.laid == "1 brown shared"
}

test "a hen who was only grabbed is still here" {
  expect evening("A dog got Mabel by the tail.") == Evening { basket: 50, has_yellow: true }
}

test "whatever has a hen by a part of her, she may have got away" {
  hen = each("Mabel", "our hen Mabel", "Mabel and Dot", "a hen")
  for attack in ["A dog got", "The fox took", "Something got", "A hawk carried off"] {
    for part in [
      "by the tail",
      "by her neck",
      "by one leg",
      "on the wing",
      "by the tail feathers",
    ] {
      entry = "{attack} {hen} {part}"
      expect (entry, evening(entry, yesterday: "Bought a hen."))
        == (entry, Evening { basket: 50, flock: "1 unnamed", has_yellow: true })
    }
  }

  expect evening(each("A fox got Mabel by the pond", "A fox killed Mabel by the neck")).flock
    == "Mabel left"
}

test "going somewhere isn't leaving" {
  verb = each(
    "disappeared",
    "vanished",
    "ran away",
    "flew away",
    "passed",
    "is gone",
    "got lost",
    "was put down",
    "moved out",
    "retired",
  )
  for place in [
    "into the hedge", "under the shed", "behind the coop", "from the dog", "by the window",
    "over the fence", "in the garden", "on the grass", "to bed", "of the nest box",
  ] {
    expect (place, is_still_laying("Mabel {verb} {place}")) == (place, true)
  }
}

test "saying when or why doesn't keep a hen from leaving, or from a break" {
  gone = each("disappeared", "ran away", "passed", "went missing", "was put down")
  for when in ["", " today", " in the night", " at dusk", " during the storm", " after lunch"] {
    expect (when, evening("Mabel {gone}{when}").flock) == (when, "Mabel left")
  }

  for when in [
    "", " yet", " at all", " any more", " eggs", " for the winter", " since the storm",
    " completely",
  ] {
    expect (when, evening("Mabel isn't laying{when}").flock) == (when, "Mabel not laying")
  }
}

test "however her return is put, she's back" {
  verb = each("is back", "is home", "came back", "turned up", "showed up", "reappeared")
  for more in ["", " home", " alive", " safe", " with six chicks", " this morning"] {
    expect (more, is_back("Mabel {verb}{more}", after: "Mabel is missing.")) == (more, true)
  }

  expect is_back("Mabel and Dot are back", after: "Mabel and Dot are missing.")
}
