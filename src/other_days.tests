import ./evenings { Evening, evening }

test "another day's eggs stay out of today's basket" {
  expect evening(each("Got 30 eggs in December", "Last Tuesday I collected 4 eggs"))
    == Evening { basket: 50, has_yellow: true }
}
