import /src/testing/evenings { Evening, evening }
import /src/testing/samples { TwoToNine }

test "an adverb doesn't hide the last egg" {
  expect evening("Sold two brown and a blue quickly") == Evening { basket: 47 }
}

test "saying how it was done changes no figure" (a: TwoToNine, b: TwoToNine) {
  verb = each("Sold", "Used", "Collected", "Gave Sue")
  for eggs in [
    "{a}",
    "{a} brown",
    "{a} eggs",
    "{a} brown and a blue",
    "{a} brown, {b} blue and one white",
    "{a} brown eggs and a blue egg",
    "{a} brown and a blue one",
  ] {
    for adverb in ["quickly", "easily", "eventually", "accidentally", "locally", "online", "fast"] {
      for rest in ["", " today", " at the market", ", and Mabel is molting"] {
        entry = "{verb} {eggs} {adverb}{rest}"
        expect (entry, evening(entry)) == (entry, evening("{verb} {eggs}{rest}"))
      }
    }
  }
}
