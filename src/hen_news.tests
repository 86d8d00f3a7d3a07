// Writes everyday news of the hens, and checks the flock and the credit that the keeper would see.
import ./evenings { Evening, evening }

test "a word in memory of a hen doesn't bring her back" {
  seen = evening("A blue egg", yesterday: "Mabel died. She was a lovely hen.")
  expect seen.flock == "Mabel left" and seen.laid == "1 blue Dot"
}
