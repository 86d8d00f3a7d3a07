import time { Date }
import ./helpers { january }

fn sample() -> Diary {
  var diary = Diary.of([])
  diary.write(
    Date { year: 2026, month: 12, day: 31 },
    "Mabel and Hazel lay brown. Ivy lays white. Ivy died. Ten eggs",
  )
  diary.write(january(1), "Dot (blue) arrived. Two brown eggs and a blue. Used a few")
  diary.write(january(31), "A brown and a green. Mabel is molting, gave six away. Dot died")
  diary.write(Date { year: 2027, month: 2, day: 1 }, "A brown egg")
  diary
}

test "a month has a line for each hen, color and use" {
  tally = of_month(sample(), january(1).year_month())
  expect tally.opening_basket == 10 and tally.closing_basket == 9
  expect tally.lines.map(line => (line.heading, line.total())) == [
    (:collected, 5),
    (:hen("Mabel"), 0),
    (:hen("Hazel"), 1),
    (:hen("Dot"), 1),
    (:shared, 2),
    (:unexplained, 1),
    (:shell(:brown), 3),
    (:shell(:blue), 1),
    (:shell(:green), 1),
    (:used, 0),
    (:given, 6),
    (:arrivals, 1),
    (:departures, 1),
    (:not_counted, 1),
  ]
}

test "a figure links to its sentences" {
  tally = of_month(sample(), january(1).year_month())
  brown = tally.lines.first_where(line => line.heading == :shell(:brown)) else panic("it's listed")
  expect brown.sources.map(source => Text(source.mention.sentence.text_in(source.day.entry.text)))
    == ["Two brown eggs and a blue", "A brown and a green"]
}

test "a month with no entries keeps the basket" {
  tally = of_month(sample(), YearMonth { year: 2027, month: 3 })
  expect tally.opening_basket == 10 and tally.closing_basket == 10
  expect tally.lines.all(line => line.total() == 0)
}

test "two hens with one name share a line" {
  var diary = Diary.of([])
  diary.write(january(1), "Dot lays blue. A blue egg. Dot died")
  diary.write(january(2), "Dot (white) arrived. A white egg")
  lines = of_month(diary, january(1).year_month()).lines.filter(line => line.heading is :hen(_))
  expect lines.map(line => (line.heading, line.total())) == [(:hen("Dot"), 2)]
}
