import /src/testing/evenings { Evening, evening }

test "a neighbor's loss isn't mine" {
  expect evening("A blue egg", yesterday: "Bought two hens. Sue lost two hens.").flock
    == "2 unnamed"
  expect evening("Sue bought two hens").flock == ""
}

const dealings: List<Text> = [
  "bought two hens",
  "got two red hens today",
  "picked up a hen",
  "rescued three hens",
  "took in two of Tom's hens",
  "adopted Clover",
  "got a new hen named Clover",
  "bought two hens, Pip and Fern",
  "has nine hens",
  "has a hen called Clover",
  "lost two hens",
  "has lost a hen",
  "sold two hens",
  "gave a hen away",
]

test "what someone else does with their birds changes no figure" {
  doer = each("Sue", "Today Sue", "Sue and Tom", "The neighbors", "My sister", "Saw Sue, and she")
  expected = evening("A blue egg", yesterday: "Bought two hens.")
  for dealing in dealings {
    entry = "{doer} {dealing}. A blue egg"
    seen = evening(entry, yesterday: "Bought two hens.")
    expect (entry, Evening { ..seen, has_yellow: false }) == (entry, expected)
  }
}

test "what I do counts, whoever else is in the sentence" {
  doer = each(
    "I",
    "Sue and I",
    "At the fair we",
    "Went with Sue and",
    "After lunch",
    "On Sue's advice I",
  )
  for dealing in dealings {
    expect (dealing, evening("{doer} {dealing}", yesterday: "Bought two hens.").flock)
      == (dealing, evening(dealing, yesterday: "Bought two hens.").flock)
  }
}

test "someone else may still bring my hens, or kill them" {
  expect evening(each("Tom brought home two hens", "Sue sold us two hens")).flock == "2 unnamed"
  expect evening("Bought two hens. {each("The dog killed", "A fox got")} a hen").flock
    == "1 unnamed"
}

test "a word that only begins the sentence isn't someone else" {
  opening = each("Currently", "Luckily", "Yay", "Last Saturday", "The other day", "Me and Tom")
  expect evening("{opening} bought two hens").flock == "2 unnamed"
  expect evening("{opening} have six hens").flock == "2 unnamed"
}
