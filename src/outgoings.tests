// Writes everyday sentences about where eggs went, and checks that they leave the basket once.
import ./evenings { Evening, evening }
import ./helpers { understood }

test "a number after eggs goes where it's said to" {
  expect evening("Two brown and a blue, six to Sue")
    == Evening { basket: 47, laid: "1 blue Dot, 2 brown shared" }
  expect understood("Got 6 eggs: 2 for breakfast and 4 to Sue") == "+6, used 2, gave 4"
  expect evening(each("Gave 6 to Sue. 6 to Tom", "Sold 12: 6 to Sue and 6 to Tom"))
    == Evening { basket: 38 }
}
