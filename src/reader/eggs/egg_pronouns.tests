import /src/testing/evenings { Evening, evening }
import /src/testing/facts { understood }
import /src/testing/samples { TwoToNine }

test "an egg that I dropped isn't in the basket" {
  expect understood("Found an egg and dropped it") == "+1, used 1"
}

// What may become of the eggs that go in place of the star.
const doings: List<Text> = [
  "dropped *",
  "I ate *",
  "boiled *",
  "threw * away",
  "fed * to the dog",
  "had * for breakfast",
  "sold *",
  "gave * to Sue",
  "gave * away",
  "took * to Sue",
]

test "whatever becomes of an egg may be said of it" {
  egg = each("Found an egg", "One blue egg today", "Dot laid an egg", "Four eggs, one blue")
  for doing in doings {
    expected = understood("{egg}. {doing.replace("*", "one")}")
    for mark in [" and ", ", ", " but ", ". ", ", picked it up and "] {
      entry = "{egg}{mark}{doing.replace("*", "it")}"
      expect (entry, understood(entry)) == (entry, expected)
    }
  }
}

test "and if it's said of several, they're yellow" (count: TwoToNine) {
  expected = Evening { ..evening("Got {count} eggs"), has_yellow: true }
  others: List<Text> = ["they went to Sue", "which we had for breakfast"]
  for doing in doings.map(each => each.replace("*", "them")) + others {
    for mark in [" and ", ", ", ". "] {
      // "Which" goes on with its own sentence.
      if mark != ", " and doing.starts_with("which") { continue }
      entry = "Got {count} eggs{mark}{doing}"
      expect (entry, evening(entry)) == (entry, expected)
    }
  }
}
