import /src/testing/evenings { Evening, evening }

test "another day's eggs stay out of today's basket" {
  expect evening(each("Got 30 eggs in December", "Last Tuesday I collected 4 eggs"))
    == Evening { basket: 50, has_yellow: true }
}

fn dates() -> List<Text> {
  weekdays = "Monday Tuesday Wednesday Thursday Friday Saturday Sunday weekend summer"
  months = "January February March April May June July August September October November December"
  weekdays.words().map(day => "last {day}") + months.words()
    .list()
    .flat_map(
      month => ["in", "during", "last", "in early", "in the month of"].map(lead => "{lead} {month}")
    )
}

test "any month, or any day of last week, reads as last week does" {
  frame = each(
    "Got 30 eggs *",
    "* I collected 4 eggs",
    "*, 4 eggs",
    "Sold two *",
    "Used two brown and a blue *",
    "Two brown and a blue *",
    "The girls laid 30 eggs *",
    "Got 30 eggs *, 4 eggs today",
    "Got 4 eggs. Gave six to Sue *",
  )
  expected = evening(frame.replace("*", "last week"))
  expect expected.has_yellow
  for date in dates() {
    for entry in [frame.replace("*", date), frame.replace("*", date.lower_ascii())] {
      expect (entry, evening(entry)) == (entry, expected)
    }
  }
}

test "a hen may still be named for a month" {
  name = each("April", "May", "June", "August")
  expect evening("{name} laid an egg. An egg from {name}", yesterday: "{name} lays green.")
    == Evening { basket: 52, laid: "2 green {name}", flock: "{name} joined" }
}
