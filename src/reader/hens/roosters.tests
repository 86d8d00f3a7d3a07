import /src/testing/evenings { Evening, evening }
import /src/testing/samples { TwoToNine }

test "a rooster among the hens that I bought isn't one more" {
  entry = "Bought three hens. One is a rooster named Rex. Pip lays green. Fern lays white."
  expect evening("{entry} One blue egg.") == Evening {
    basket: 51,
    laid: "1 blue Dot",
    flock: "Rex joined, Rex a rooster, Pip joined, Fern joined",
  }
}

test "saying which is a rooster never changes how many there are" (count: TwoToNine) {
  saying = each(
    "Rex is a rooster",
    "one is a rooster named Rex",
    "one of them is a rooster called Rex",
    "one of the hens is a young cockerel, Rex",
    "one is a rooster. Named him Rex",
    "one of the new hens turned out to be a rooster. His name is Rex",
    "the last is a rooster (Rex)",
    "one a rooster named Rex",
    "including a rooster named Rex",
    "the rooster is Rex",
    "named the rooster Rex",
  )
  for birds in ["hens", "chickens", "new birds"] {
    for mark in [". ", ", ", ". Two eggs. "] {
      entry = "Bought {count} {birds}{mark}{saying}"
      expect (entry, evening(entry).flock)
        == (entry, "Rex joined, Rex a rooster, {count - 1} unnamed")
    }
  }
}

test "a rooster who came besides them takes no hen's place" (count: TwoToNine) {
  entry = each(
    "Bought {count} hens and a rooster. Rex is the rooster",
    "Got a rooster. Bought {count} hens. The rooster is Rex",
    "Bought {count} hens. Got a rooster. Rex is a rooster",
    "Bought {count} hens. Fed the rooster, Rex",
    "Bought {count} hens. Mabel's chicks are growing. One is a rooster named Rex",
    "Bought {count} hens. One of the chicks is a rooster named Rex",
  )
  expect evening(entry).flock == "Rex joined, Rex a rooster, {count} unnamed"
}

test "however the end of his molt is put, a rooster is still a rooster" {
  ending = each(
    "Rex has finished molting",
    "Rex is done moulting",
    "Rex stopped molting",
    "Rex's molt is over",
    "Rex's molt has ended",
    "Rex is through molting",
    "Rex is no longer molting",
    "Rex looks well. He has finished molting",
  )
  before = "Bought a rooster named Rex. {each("Rex is molting.", "")}"
  expect evening("{ending}. One blue egg.", yesterday: before)
    == Evening { basket: 51, laid: "1 blue Dot", flock: "Rex joined, Rex a rooster" }
}

test "a hen and a rooster may end their molts together" {
  ending = each(
    "Mabel and Rex have finished molting",
    "Mabel has finished molting, and so has Rex",
    "Mabel is no longer molting. Hazel too. So is Rex",
    "Rex has finished molting, and so has Mabel",
  )
  expect evening(ending, yesterday: "Rex is a rooster. Mabel and Rex are molting.").flock
    == "Rex joined, Rex a rooster"
}

test "a molting rooster who turns out to be a hen lays when the molt ends" {
  before = "Pip is a rooster. Pip is molting. Pip is a hen after all."
  expect evening("One blue egg.", yesterday: before).laid == "1 blue Dot"
  expect evening("Pip has finished molting. One blue egg.", yesterday: before).laid
    == "1 blue shared"
}
