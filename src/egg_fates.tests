// Writes everyday sentences about eggs that go out or aren't the flock's, and checks the basket.
import ./evenings { Evening, evening }

test "eggs that are shared out go out once" {
  expect evening("Gave away 12 eggs: 6 to Sue and 6 to Tom") == Evening { basket: 38 }
}
