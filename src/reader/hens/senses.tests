import /src/testing/evenings { evening }

test "laying something else, or nothing, isn't laying" {
  expect evening("Tom laid straw in the coop").flock == ""
  expect evening("Dot laid no eggs", yesterday: "Dot is molting.").flock == "Dot molting"
}

test "nobody joins the flock by a chore or a rest, or by being a duck" {
  var entries: List<Text> = [
    "Tom is retired",
    "Tom is taking a break",
    "Tom is on strike",
    "Ducks laid 3 eggs",
    "Geese are laying again",
    "Whoever laid the blue egg",
  ]
  for verb in ["laid", "has laid", "is laying", "started laying"] {
    for thing in [
      "straw", "new bedding", "the patio", "a path", "some turf", "down fresh straw",
      "out her tools",
    ] {
      entries.push("Tom {verb} {thing}")
    }
  }

  for entry in entries { expect (entry, evening(entry).flock) == (entry, "") }
}

test "a new hen joins by laying, however it's put" {
  more = each(
    "",
    " today",
    " an egg",
    " her 100th egg",
    " a tiny one",
    " early",
    " regularly",
    " in the hedge",
    " at last",
  )
  expect evening("Pip laid{more}").flock == "Pip joined"
}
