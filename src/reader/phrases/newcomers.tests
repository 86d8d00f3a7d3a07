import /src/testing/evenings { Evening, evening }
import /src/testing/facts { understood }
import /src/testing/samples { TwoToNine, pick, predicates }

test "the sentence may go on about her" {
  expect understood(
    each(
      "Sue gave us her hen Pip (green)",
      "Sue gave us her hen Pip, who lays green eggs",
      "Took in Sue's hen Pip, a green layer",
      "Sue's hen Pip joined the flock and lays green",
      "Rescued Sue's hen Pip from Tom. She lays green",
      "Visited Sue and took in her hen Pip, green eggs",
    )
  ) == "Pip arrives, Pip lays green"
}

test "each bird keeps its kind" {
  expect understood("Took in Sue's hen Pip and her rooster Rex")
    == "Pip arrives, Rex comes as rooster"
  expect understood("Sue gave her chick Pip to me") == "Pip comes as too_young"
}

test "a list of them ends where other news begins" {
  expect understood("Sue gave me two of her hens, Pip and Fern, and Mabel is molting")
    == "Pip arrives, Fern arrives, Mabel molting"
  expect understood("Gave six to Sue and Pip was given to us") == "gave 6, Pip arrives"
  expect understood("Fed Sue's hens, took in Tom's hen Pip, three eggs") == "Pip arrives, +3"
}

test "a hen who's given to us doesn't leave" {
  expect understood(each("Mabel was given to us", "Sue gave Mabel to us")) == "Mabel arrives"
}

test "these words don't always bring a hen" {
  expect understood(
    each(
      "Rescued Mabel from the pond",
      "Took Dot in tonight",
      "Took in Grandma",
      "Sue gave us Christmas cake",
      "Took Sue's hen Pip in for a checkup",
      "Sue's rescued hen Pip is well",
    )
  ) == ""
  expect understood("Sue gave us her hen Pip last year") == "? other_day"
}

test "a hen that I was given is in the flock" {
  arrival = each(
    "Sue gave us her hen Clover.",
    "Sue's hen Clover joined the flock.",
    "Took in Sue's hen Clover.",
    "Rescued Sue's hen Clover.",
  )
  expect evening("{arrival} She lays blue eggs. One blue egg.")
    == Evening { basket: 51, laid: "1 blue shared", flock: "Clover joined" }

  // Only her color rules her out.
  expect evening("{arrival} She lays blue eggs. One white egg.").laid == "1 white Pearl"
  expect evening("Sue gave me two of her hens, Clover and Fern.")
    == Evening { basket: 50, flock: "Clover joined, Fern joined" }
}

test "a hen who may still be Sue's isn't" {
  expect evening(
    each("Sue's hen Clover arrived.", "Sue's hen Clover died.", "Sue gave her hen Clover to Tom.")
  ) == Evening { basket: 50, has_yellow: true }
}

// Ways for a hen to come to us. She goes in place of the star.
const comings: List<Text> = [
  "Sue gave us *",
  "Sue has given me *",
  "Sue gave * to us",
  "I was given *",
  "* was given to us",
  "* has been given to me by Tom",
  "Took in *",
  "We've taken in *",
  "I took * in",
  "Rescued *",
  "Today we rescued * from the farm",
  "On Monday we gladly took in *",
  "* joined us",
  "* has joined the flock",
  "* joined our flock today",
  "* was taken in by us",
  "* was lonely, so we took her in",
  "* came today and joined the flock",
]

fn old_owner(choice: u8) -> Text {
  pick(["Sue's", "the neighbors'", "my friend Sue’s", "Sue and Tom's", "her", "their"], choice)
}

test "a named hen who has come to us is as mine as one I bought" (
  owner: u8,
  wording: u8,
  news: u8,
) {
  whose = old_owner(owner)
  hen = pick(
    [
      "{whose} hen Clover",
      "{whose} hen, Clover,",
      "{whose} little brown hen named Clover",
      "one of {whose} hens (Clover)",
      "Clover, {whose} hen,",
    ],
    wording,
  )
  predicate = predicates[news % predicates.size]

  // She isn't one of the unnamed hens who were here before her.
  for yesterday in ["", "Got two hens."] {
    for rest in [". She {predicate}", ". Clover {predicate}", " and Mabel {predicate}"] {
      expected = evening("Bought Clover{rest}. One blue egg", yesterday)
      expect expected.flock.contains("Clover joined")
      for coming in comings {
        entry = "{coming.replace("*", hen)}{rest}. One blue egg"
        expect (entry, evening(entry, yesterday)) == (entry, expected)
      }
    }
  }
}

test "so are several, and one whose owner isn't named" (owner: u8) {
  expected = evening("Bought Clover and Fern. They lay green eggs. One blue egg")
  whose = old_owner(owner)
  for hens in ["{whose} hens Clover and Fern", "two of {whose} hens, Clover and Fern,"] {
    for coming in comings {
      plural = coming.replace("* was", "* were").replace("* has", "* have").replace("her", "them")
      entry = "{plural.replace("*", hens)}. They lay green eggs. One blue egg"
      expect (entry, evening(entry)) == (entry, expected)
    }
  }

  for coming in comings[..15] {
    entry = coming.replace("*", "Clover")
    expect (entry, evening(entry)) == (entry, evening("Bought Clover"))
  }
}

test "a hen who hasn't come to us changes no figure" (owner: u8) {
  for frame in [
    "Sue gave * to Tom",
    "Sue gave Tom *",
    "Sue gave us a picture of *",
    "Sue gave us *'s feather",
    "Sue never gave us *",
    "I wish Sue had given us *",
    "I've given * a bath",
    "Tom took in *",
    "Tom came by and rescued *",
    "Took * in to the vet",
    "Took * in the car",
    "* was rescued",
    "* was given to Tom",
    "* joined Tom's flock",
    "* joined the flock next door",
    "* hasn't joined us",
    "* might have joined the flock",
    "Has * joined the flock?",
    "* was lonely, so Tom took her in",
    "* is ill, and Mabel was cold, so I took her in",
  ] {
    entry = "{frame.replace("*", "{old_owner(owner)} hen Clover")}. One blue egg"
    seen = Evening { ..evening(entry), has_yellow: false }
    expect (entry, seen) == (entry, evening("One blue egg"))
  }
}

test "a hen that I was given isn't the one that I bought" {
  expect evening("Bought a hen. Sue gave us Clover. Clover lays green. One blue egg.")
    == Evening { basket: 51, laid: "1 blue shared", flock: "Clover joined, 1 unnamed" }
  expect evening("Bought a hen. Named her Clover.").flock == "Clover joined"
}

test "a gift is one more bird, whatever came before or after it" (count: TwoToNine) {
  gift = each(
    "Sue gave us Clover",
    "Sue gave her hen Clover to me",
    "Sue gave us a hen named Clover",
    "Clover was given to us",
    "I was given Clover",
    "Took in Sue's hen Clover",
    "Rescued Clover",
  )
  for others in ["Bought {count} hens", "{count} pullets arrived", "Tom gave us {count} hens"] {
    for entry in ["{others}. {gift}", "{gift}. {others}"] {
      expect (entry, evening(entry).flock) == (entry, "Clover joined, {count} unnamed")
    }
  }
}
