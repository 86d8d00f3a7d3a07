// Writes everyday sentences about birds who come and go, and checks how many there are.
import ./evenings { Evening, evening }

test "hens that I bought online could have laid the egg" {
  expect evening("Bought two hens online. One blue egg.")
    == Evening { basket: 51, laid: "1 blue shared", flock: "2 unnamed" }
}
