import /src/testing/evenings { Evening, evening }
import /src/testing/facts { mentions_in }
import /src/testing/samples { OneToThree, TwoToNine }
import /src/wording

test "a day's count isn't added to its times" {
  entry = each(
    "Five eggs today. Morning: 3 eggs. Evening: 2 eggs",
    "Morning: 3 eggs. Evening: 2 eggs. Five eggs today.",
  )
  expect evening(entry) == Evening { basket: 55, laid: "5 plain shared" }
  expect evening("Five eggs today: two brown in the morning, one blue in the evening")
    == Evening { basket: 55, laid: "1 blue Dot, 2 brown shared, 2 plain shared" }
  expect evening("Five eggs. Morning: 3 eggs. Evening: 1 egg.").basket == 59
}

// Ways to give this many eggs at a time of day, within one sentence.
fn at_time(count: Int, time: Str) -> List<Text> {
  [
    "{count} eggs {time}",
    "{time}: {count} eggs",
    "{time} I went out and found {count} eggs",
    "got {count} {time}",
    "{count} blue {time}",
    "{time}, {count} eggs ({count - 1} brown, 1 white)",
  ]
}

// Each way to give the day's eggs at two times.
fn at_two_times(a: Int, b: Int, mark: Str) -> List<Text> {
  at_time(a, "this morning")
    .flat_map(first => at_time(b, "in the evening").map(second => first + mark + second))
}

test "a count that its times add up to changes no figure" (a: TwoToNine, b: TwoToNine) {
  total = each("{a + b} eggs", "Collected {a + b} today", "Eggs: {a + b}")
  for parts in at_two_times(a, b, each(". ", "\n", ". Sold 20. ")) {
    for entry in ["{total}. {parts}", "{total}:\n{parts}", "{parts}. {total}"] {
      expect (entry, evening(entry)) == (entry, evening(parts))
    }
  }
}

test "times that fall short are its parts only after its colon" (
  a: TwoToNine,
  b: TwoToNine,
  spare: OneToThree,
) {
  total = a + b + spare
  for parts in at_two_times(a, b, ", ") {
    expect (parts, evening("{total} eggs today: {parts}"))
      == (parts, evening("{parts}. Found {spare} more"))
    for entry in ["{total} eggs. {parts}", "{parts}. Got {total} eggs"] {
      expect (entry, evening(entry).basket) == (entry, 50 + total + a + b)
    }
  }
}

test "one time, or a time of the count's own, keeps them apart" (a: TwoToNine, b: TwoToNine) {
  entry = each(
    "{a + b} eggs. Morning: {a} eggs. Morning: {b} eggs",
    "At dawn I went and got {a + b} eggs. Noon: {a} eggs. Evening: {b} eggs",
    "Noon: {a} eggs. Evening: {b} eggs. {a + b} eggs at bedtime",
    "Noon: {a} eggs. Evening: {b} eggs. {a + b} more eggs",
  )
  expect evening(entry).basket == 50 + 2 * (a + b)
}

test "the list under the entry says which phrases count them" {
  meanings = mentions_in("Noon: 3 eggs. Evening: 2 eggs. Five eggs, one blue")
    .map(mention => wording.meaning(mention))
  expect meanings == [
    "3 eggs collected",
    "1 egg collected, besides those in other phrases",
    "counted in other phrases",
    "1 blue egg collected",
  ]
}
