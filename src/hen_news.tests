// Writes everyday news of the hens, and checks the flock and the credit that the keeper would see.
import ./flock { Shell }
import ./testing/evenings { Evening, evening }

test "a word in memory of a hen doesn't bring her back" {
  seen = evening("A blue egg", yesterday: "Mabel died. She was a lovely hen.")
  expect seen.flock == "Mabel left" and seen.laid == "1 blue Dot"
}

// Ways to speak of a bird that don't say that one has come. Her name goes in place of the star.
fn memories(bird: Str) -> List<Text> {
  ["", "lovely ", "sweet little ", "good "].flat_map(kind => [
    "* was a {kind}{bird}",
    "She was a {kind}{bird}",
    "* is a {kind}{bird}",
    "*, a {kind}{bird}",
    "I miss that {kind}{bird} *",
    "Goodbye, {kind}{bird} *",
    "* was a new {bird} when Dot came",
    "* arrived in 2019",
    "We bought * in 2019",
  ])
}

test "nothing that's remembered of a bird who has gone changes the flock" {
  (name, bird) =
    each(("Mabel", "hen"), ("Mabel", "girl"), ("Mabel", "Buff Orpington"), ("Rex", "rooster"))
  gone = "A rooster named Rex. {name} died."
  expected = evening(gone).flock
  for memory in memories(bird).map(each => each.replace("*", name)) {
    expect (memory, evening("{gone} {memory}").flock) == (memory, expected)
    expect (memory, evening("{name}! {memory}", yesterday: gone).flock) == (memory, expected)
  }
}

test "a new hen may still be given her name" {
  coming = each(
    "Mabel arrived",
    "Our new hen Mabel",
    "Got a hen named Mabel",
    "Bought a hen, Mabel",
    "Bought a hen. Mabel is a Leghorn",
    "Sue gave us her hen Mabel",
  )
  expect evening(coming, yesterday: "Mabel died.").flock == "Mabel left, Mabel joined"
}

test "hens that I was given could have laid the egg" {
  expect evening(each("Sue gave us two hens. A blue egg", "Bought two red hens. A blue egg"))
    == Evening { basket: 51, laid: "1 blue shared", flock: "2 unnamed" }
}

const comings: List<Text> = [
  "Bought *",
  "Got * from the store",
  "Picked up * at the farm",
  "* arrived",
  "Sue gave us *",
  "Sue gave * to us",
  "Tom bought me *",
  "Sue brought us *",
  "We were given *",
  "* were given to us",
  "Rescued *",
  "We took in *",
  "Inherited *",
]

const kinds: List<Text> = [
  "hens",
  "red hens",
  "laying hens",
  "broody hens",
  "fluffy black pullets",
  "ex-battery hens",
  "point-of-lay pullets",
  "rescue hens",
  "big red Leghorns",
  "Red Star hens",
]

test "however hens come and whatever they're like, they're counted" {
  count = each(("two", 2), ("11", 11), ("a dozen", 12))
  for coming in comings {
    for kind in kinds {
      entry = coming.replace("*", "{count.0} {kind}")
      expect (entry, evening(entry)) == (entry, Evening { basket: 50, flock: "{count.1} unnamed" })
    }
  }
}

test "it doesn't matter whose they were" {
  coming = each("Sue gave us", "Sue brought me", "We were given", "Rescued", "We took in")
  expect evening("{coming} two of {each("her", "Sue's", "the neighbors'")} hens").flock
    == "2 unnamed"
}

test "a chicken that can't lay, or one that was here already, isn't a newcomer" {
  entry = each(
    "Bought a roast chicken",
    "Sue gave us a ceramic hen",
    "Bought two chicken feeders",
    "Rescued a hen from the netting",
    "Took two hens to the vet",
    "Got a shock the hens were out",
  )
  expect evening(entry).flock == ""
}

test "a neighbor's loss isn't mine" {
  expect evening("A blue egg", yesterday: "Bought two hens. Sue lost two hens.").flock
    == "2 unnamed"
  expect evening("Sue bought two hens").flock == ""
}

const dealings: List<Text> = [
  "bought two hens",
  "got two red hens today",
  "picked up a hen",
  "rescued three hens",
  "took in two of Tom's hens",
  "adopted Clover",
  "got a new hen named Clover",
  "bought two hens, Pip and Fern",
  "has nine hens",
  "has a hen called Clover",
  "lost two hens",
  "has lost a hen",
  "sold two hens",
  "gave a hen away",
]

test "what someone else does with their birds changes no figure" {
  doer = each("Sue", "Today Sue", "Sue and Tom", "The neighbors", "My sister", "Saw Sue, and she")
  expected = evening("A blue egg", yesterday: "Bought two hens.")
  for dealing in dealings {
    entry = "{doer} {dealing}. A blue egg"
    seen = evening(entry, yesterday: "Bought two hens.")
    expect (entry, Evening { ..seen, has_yellow: false }) == (entry, expected)
  }
}

test "what I do counts, whoever else is in the sentence" {
  doer = each(
    "I",
    "Sue and I",
    "At the fair we",
    "Went with Sue and",
    "After lunch",
    "On Sue's advice I",
  )
  for dealing in dealings {
    expect (dealing, evening("{doer} {dealing}", yesterday: "Bought two hens.").flock)
      == (dealing, evening(dealing, yesterday: "Bought two hens.").flock)
  }
}

test "someone else may still bring my hens, or kill them" {
  expect evening(each("Tom brought home two hens", "Sue sold us two hens")).flock == "2 unnamed"
  expect evening("Bought two hens. {each("The dog killed", "A fox got")} a hen").flock
    == "1 unnamed"
}

test "a hen who only ran off somewhere could still have laid the egg" {
  news =
    each("Mabel disappeared into the hedge", "Mabel isn't laying much", "Mabel retired to the coop")
  seen = evening("A brown egg", yesterday: news)
  expect seen.flock == "" and seen.laid == "1 brown shared"
}

fn is_still_laying(news: Str) -> Bool {
  evening("A brown egg", yesterday: news) == Evening { basket: 51, laid: "1 brown shared" }
}

test "a hen who was only grabbed is still here" {
  expect evening("A dog got Mabel by the tail.") == Evening { basket: 50, has_yellow: true }
}

test "whatever has a hen by a part of her, she may have got away" {
  hen = each("Mabel", "our hen Mabel", "Mabel and Dot", "a hen")
  for attack in ["A dog got", "The fox took", "Something got", "A hawk carried off"] {
    for part in [
      "by the tail",
      "by her neck",
      "by one leg",
      "on the wing",
      "by the tail feathers",
    ] {
      entry = "{attack} {hen} {part}"
      expect (entry, evening(entry, yesterday: "Bought a hen."))
        == (entry, Evening { basket: 50, flock: "1 unnamed", has_yellow: true })
    }
  }

  expect evening(each("A fox got Mabel by the pond", "A fox killed Mabel by the neck")).flock
    == "Mabel left"
}

test "going somewhere isn't leaving" {
  verb = each(
    "disappeared",
    "vanished",
    "ran away",
    "flew away",
    "passed",
    "is gone",
    "got lost",
    "was put down",
    "moved out",
    "retired",
  )
  for place in [
    "into the hedge", "under the shed", "behind the coop", "from the dog", "by the window",
    "over the fence", "in the garden", "on the grass", "to bed", "of the nest box",
  ] {
    expect (place, is_still_laying("Mabel {verb} {place}")) == (place, true)
  }
}

test "laying less, or differently, isn't a break" {
  verb = each("isn't laying", "is not laying", "stopped laying", "has quit laying")
  for manner in ["much", "well", "as often", "regularly", "soft eggs", "big eggs", "so early"] {
    expect (manner, is_still_laying("Mabel {verb} {manner}")) == (manner, true)
  }
}

expect is_still_laying(
  each(
    "Mabel was a tiny chick once",
    "Mabel was a chick",
    "Mabel is a rooster magnet",
    "Mabel is too young to retire",
  )
)

test "saying when or why doesn't keep a hen from leaving, or from a break" {
  gone = each("disappeared", "ran away", "passed", "went missing", "was put down")
  for when in ["", " today", " in the night", " at dusk", " during the storm", " after lunch"] {
    expect (when, evening("Mabel {gone}{when}").flock) == (when, "Mabel left")
  }

  for when in [
    "", " yet", " at all", " any more", " eggs", " for the winter", " since the storm",
    " completely",
  ] {
    expect (when, evening("Mabel isn't laying{when}").flock) == (when, "Mabel not laying")
  }
}

test "a hen whose molt has ended could have laid the egg" {
  expect is_still_laying(
    each("Mabel is molting. Mabel's molt has ended", "Mabel is missing. Mabel is back home")
  )
}

fn is_back(news: Str, after: Str) -> Bool {
  evening("{news}. A brown egg", yesterday: after).flock == ""
}

test "however the end of a break is put, it ends" {
  var endings: List<Text> = [
    "Mabel is through molting",
    "Mabel is finally through her molt",
    "Mabel is over her molt",
    "Mabel has recovered from her molt",
    "Mabel is broody no more",
    "Mabel lays again",
    "Mabel has come back into lay",
  ]
  for link in ["is", "has", "is finally", "has now"] {
    for end in ["over", "ended", "finished", "done"] { endings.push("Mabel's molt {link} {end}") }
  }

  for ending in endings {
    expect (ending, is_back(ending, after: "Mabel is molting.")) == (ending, true)
  }
}

expect is_back("Mabel is a hen after all", after: "Mabel is a rooster.")

test "however the end of his molt is put, a rooster is still a rooster" {
  ending = each(
    "Rex has finished molting",
    "Rex is done moulting",
    "Rex stopped molting",
    "Rex's molt is over",
    "Rex's molt has ended",
    "Rex is through molting",
    "Rex is no longer molting",
    "Rex looks well. He has finished molting",
  )
  before = "Bought a rooster named Rex. {each("Rex is molting.", "")}"
  expect evening("{ending}. One blue egg.", yesterday: before)
    == Evening { basket: 51, laid: "1 blue Dot", flock: "Rex joined, Rex a rooster" }
}

test "a hen and a rooster may end their molts together" {
  ending = each(
    "Mabel and Rex have finished molting",
    "Mabel has finished molting, and so has Rex",
    "Mabel is no longer molting. Hazel too. So is Rex",
    "Rex has finished molting, and so has Mabel",
  )
  expect evening(ending, yesterday: "Rex is a rooster. Mabel and Rex are molting.").flock
    == "Rex joined, Rex a rooster"
}

test "a molting rooster who turns out to be a hen lays when the molt ends" {
  before = "Pip is a rooster. Pip is molting. Pip is a hen after all."
  expect evening("One blue egg.", yesterday: before).laid == "1 blue Dot"
  expect evening("Pip has finished molting. One blue egg.", yesterday: before).laid
    == "1 blue shared"
}

test "a break that hasn't ended goes on" {
  news = each(
    "Mabel's molt is nearly over",
    "Mabel's molt isn't done",
    "Mabel is going through her molt",
  )
  expect evening(news, yesterday: "Mabel is molting.").flock == "Mabel molting"
}

test "news that's said of a second hen too is hers as well" {
  echo = each("so is Hazel", "Hazel too", "Hazel is too", "as is Hazel")
  mark = each(", ", ", and ", ". ", "\n")
  expect is_back("Mabel is laying again{mark}{echo}", after: "Mabel and Hazel are molting.")
  expect evening("Mabel is molting{mark}{echo}").flock == "Mabel molting, Hazel molting"
  expect evening("Mabel died, I am sad{mark}{echo}").flock == "Mabel left"
}

test "however her return is put, she's back" {
  verb = each("is back", "is home", "came back", "turned up", "showed up", "reappeared")
  for more in ["", " home", " alive", " safe", " with six chicks", " this morning"] {
    expect (more, is_back("Mabel {verb}{more}", after: "Mabel is missing.")) == (more, true)
  }

  expect is_back("Mabel and Dot are back", after: "Mabel and Dot are missing.")
}

test "what may put a hen back among the layers is yellow if it doesn't" {
  for news in ["Everyone is laying again", "The girls are all laying", "Both are laying again"] {
    expect evening(news, yesterday: "Mabel is molting.").has_yellow and not evening(news).has_yellow
  }

  for news in [
    "Found Mabel in the hedge",
    "Mabel's back",
    "Got Mabel back",
    "Looked for Mabel. Found her",
  ] {
    expect evening(news, yesterday: "Mabel is missing.").has_yellow and not evening(news).has_yellow
  }
}

test "a hen who lays two colors could have laid either" {
  expect evening("A blue egg", yesterday: "Pip lays blue or green. Pip laid a green egg.").laid
    == "1 blue shared"
  expect evening("Mabel laid a brown egg and a white").laid == "1 brown shared, 1 white shared"
}

test "no other hen gets an egg of a color that I've said is one of hers" (a: Shell, b: Shell) {
  (first, second) = (a.name, b.name)
  for saying in [
    "Pip lays {first} or {second}",
    "Pip lays {first}, {second} and {first}",
    "Pip lays {first}, sometimes {second}",
    "Pip lays {first}. She also lays {second}",
    "Pip lays {first}. She lays {second} too",
    "Pip laid a {first} egg. Pip laid a {second} egg",
    "Pip laid a {first} egg and a {second}",
  ] {
    for next in ["", "Pip laid a {first} egg.", "Pip laid a {second} egg."] {
      laid = evening("{next} Found a {first}. Found a {second}", yesterday: saying).laid
      expect (saying, next, ["Dot", "Pearl", "unexplained"].any(other => laid.contains(other)))
        == (saying, next, false)
    }
  }
}

test "eggs that I say are two hens' are never a third's" (shell: Shell) {
  entry =
    each("Mabel and Hazel laid two {shell.name} eggs", "Two {shell.name} eggs from Mabel and Hazel")
  expect evening(entry).laid == "2 {shell.name} shared"
}

test "a hen's color can still be put right" {
  expect evening("Pip lays green. A blue egg", yesterday: "Pip lays blue or green").laid
    == "1 blue Dot"
  expect evening("A blue egg", yesterday: "Pip lays blue. Pip laid a green egg").laid
    == "1 blue Dot"
}

test "a hen called Hope could have laid the egg" {
  expect evening("Hope lays blue eggs. A blue egg")
    == Evening { basket: 51, laid: "1 blue shared", flock: "Hope joined" }
}

test "a name that's also a word reads as any other name does" {
  name =
    each("Hope", "Wish", "Magpie", "Bear", "Hawk", "Wednesday", "Roo", "Chicken Little", "Big Bird")
  for (yesterday, entry) in [
    ("", "* lays blue eggs. A blue egg"),
    ("", "Pip and * lay green"),
    ("", "* and Pip lay green"),
    ("", "* (green) arrived"),
    ("* lays blue.", "* is molting. A blue egg"),
    ("* lays green.", "* laid an egg. An egg from *"),
    ("* lays green.", "* died"),
    ("* lays green.", "A fox got *"),
  ] {
    seen = evening(entry.replace("*", name), yesterday: yesterday.replace("*", name))
    usual = evening(entry.replace("*", "Fern"), yesterday: yesterday.replace("*", "Fern"))
    expect (entry, "{seen}") == (entry, "{usual}".replace("Fern", name))
  }
}

test "the word keeps its meaning beside a hen of that name" {
  hens = "Hope, Hawk and Sunday lay green."
  expect evening("Hope we got 3 eggs", yesterday: hens).basket == 50
  expect evening("Sunday we got 3 eggs", yesterday: hens).basket == 53
  expect evening("{each("A hawk", "Hawk", "A Hawk")} got Mabel").flock == "Mabel left"
  expect evening("A hawk got Mabel", yesterday: hens).flock.starts_with("Mabel left")
  expect evening("Pip arrived on Sunday. Bought Fern on Monday").flock == "Pip joined, Fern joined"
}

test "laying something else, or nothing, isn't laying" {
  expect evening("Tom laid straw in the coop").flock == ""
  expect evening("Dot laid no eggs", yesterday: "Dot is molting.").flock == "Dot molting"
}

test "nobody joins the flock by a chore or a rest, or by being a duck" {
  var entries: List<Text> = [
    "Tom is retired",
    "Tom is taking a break",
    "Tom is on strike",
    "Ducks laid 3 eggs",
    "Geese are laying again",
    "Whoever laid the blue egg",
  ]
  for verb in ["laid", "has laid", "is laying", "started laying"] {
    for thing in [
      "straw", "new bedding", "the patio", "a path", "some turf", "down fresh straw",
      "out her tools",
    ] {
      entries.push("Tom {verb} {thing}")
    }
  }

  for entry in entries { expect (entry, evening(entry).flock) == (entry, "") }
}

test "a new hen joins by laying, however it's put" {
  more = each(
    "",
    " today",
    " an egg",
    " her 100th egg",
    " a tiny one",
    " early",
    " regularly",
    " in the hedge",
    " at last",
  )
  expect evening("Pip laid{more}").flock == "Pip joined"
}

test "a break goes on while she lays nothing" {
  verb = each("laid", "has laid", "is laying", "still laid")
  for nothing in ["no eggs", "0 eggs", "zero", "nothing", "none today", "down in the straw"] {
    expect (nothing, evening("Dot {verb} {nothing}", yesterday: "Dot is molting.").flock)
      == (nothing, "Dot molting")
  }
}

test "a dog or a rooster that's named in the next sentence isn't a laying hen" {
  expect evening("Got a dog. Named him Rex").flock == ""
  expect evening("Bought a hen. Got a rooster. Named him Rex").flock
    == "Rex joined, Rex a rooster, 1 unnamed"
}

test "a name in the next clause or sentence reads as it does in the same one" {
  (creature, pronoun) = each(
    ("a dog", "him"),
    ("a new puppy", "her"),
    ("a goat", "her"),
    ("a rooster", "him"),
    ("a chick", "her"),
    ("a hen", "her"),
  )
  expected = evening("Got {creature} named Rex", yesterday: "Bought a hen.").flock
  for mark in [", ", " and ", ". ", ".\n", ". It rained. "] {
    for naming in ["named {pronoun} Rex", "we named {pronoun} Rex", "the name is Rex"] {
      entry = "Got {creature}{mark}{naming}"
      expect (entry, evening(entry, yesterday: "Bought a hen.").flock) == (entry, expected)
    }
  }
}

test "a hen keeps her name when other creatures come up" {
  expect evening("Bought a hen and a rooster. Named her Pip").flock == "Pip joined"
  expect evening("Bought a hen. Fed the rooster. Named her Pip").flock == "Pip joined"
  expect evening("Fed the dog. Bought a hen. Named her Pip").flock == "Pip joined"
  expect evening("Bought a hen. The dog barked. Named her Pip").has_yellow
}

test "a word that only begins the sentence isn't someone else" {
  opening = each("Currently", "Luckily", "Yay", "Last Saturday", "The other day", "Me and Tom")
  expect evening("{opening} bought two hens").flock == "2 unnamed"
  expect evening("{opening} have six hens").flock == "2 unnamed"
}
