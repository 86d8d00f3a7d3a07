import ./evenings { Evening, evening }
import ./helpers { mentions_in }
import ./wording

test "a day's count isn't added to its times" {
  entry = each(
    "Five eggs today. Morning: 3 eggs. Evening: 2 eggs",
    "Morning: 3 eggs. Evening: 2 eggs. Five eggs today.",
  )
  expect evening(entry) == Evening { basket: 55, laid: "5 plain shared" }
  expect evening("Five eggs today: two brown in the morning, one blue in the evening")
    == Evening { basket: 55, laid: "1 blue Dot, 2 brown shared, 2 plain shared" }
  expect evening("Five eggs. Morning: 3 eggs. Evening: 1 egg.").basket == 59
}
