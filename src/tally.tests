import time { Date }
import ./testing/diaries { diary_of, january, june_diary, march_diary, new_year_diary }
import ./wording

fn sample() -> Diary {
  var diary = Diary.of([])
  diary.write(
    Date { year: 2026, month: 12, day: 31 },
    "Mabel and Hazel lay brown. Ivy lays white. Ivy died. Ten eggs",
  )
  diary.write(january(1), "Dot (blue) arrived. Two brown eggs and a blue. Used a few")
  diary.write(january(31), "A brown and a green. Mabel is molting, gave six away. Dot died")
  diary.write(Date { year: 2027, month: 2, day: 1 }, "A brown egg")
  diary
}

test "a month has a line for each hen, color and use" {
  tally = of_month(sample(), january(1).year_month())
  expect tally.opening_basket == 10 and tally.closing_basket == 9
  expect tally.lines.map(line => (line.heading, line.total())) == [
    (:collected, 5),
    (:hen("Mabel"), 0),
    (:hen("Hazel"), 1),
    (:hen("Dot"), 1),
    (:shared, 2),
    (:shared_by(Layers { hens: [0, 1], unnamed: 0 }), 2),
    (:unexplained, 1),
    (:shell(:brown), 3),
    (:shell(:blue), 1),
    (:shell(:green), 1),
    (:used, 0),
    (:given, 6),
    (:arrivals, 1),
    (:departures, 1),
    (:not_counted, 1),
  ]
}

test "a figure links to its sentences" {
  tally = of_month(sample(), january(1).year_month())
  brown = tally.lines.first_where(line => line.heading == :shell(:brown)) else panic("it's listed")
  expect brown.sources.map(source => Text(source.mention.sentence.text_in(source.day.entry.text)))
    == ["Two brown eggs and a blue", "A brown and a green"]
}

test "a month with no entries keeps the basket" {
  tally = of_month(sample(), YearMonth { year: 2027, month: 3 })
  expect tally.opening_basket == 10 and tally.closing_basket == 10
  expect tally.lines.all(line => line.total() == 0)
}

test "two hens with one name share a line" {
  var diary = Diary.of([])
  diary.write(january(1), "Dot lays blue. A blue egg. Dot died")
  diary.write(january(2), "Dot (white) arrived. A white egg")
  lines = of_month(diary, january(1).year_month()).lines.filter(line => line.heading is :hen(_))
  expect lines.map(line => (line.heading, line.total())) == [(:hen("Dot"), 2)]
}

// Returns each set of a month in 2026, with its count and the days that it links to.
fn sets(diary: Diary, month: time.Month) -> List<Text> {
  tally = of_month(diary, YearMonth { year: 2026, month })
  tally.lines.filter_map(line => {
    :shared_by(layers) = line.heading else return none
    days = line.sources.map(source => source.day.entry.date.day)
    "{wording.any_of(layers, tally.names)}: {line.total()} on {days}"
  })
}

test "shared eggs are listed by set, and a tie goes to the earlier egg" {
  diary = march_diary()
  expect sets(diary, 3) == ["Mabel or Hazel: 3 on [1, 10]", "Mabel or Hazel or Dot: 3 on [2]"]
  lines = of_month(diary, YearMonth { year: 2026, month: 3 }).lines
  expect lines[1..8].map(line => line.total()) == [0, 1, 1, 6, 3, 3, 1]
  expect lines[4].heading is :shared and lines[7].heading is :unexplained
}

test "the largest set comes first" {
  var diary = march_diary()
  diary.write(Date { year: 2026, month: 3, day: 10 }, "One brown egg. One green egg.")
  expect sets(diary, 3) == ["Mabel or Hazel or Dot: 3 on [2]", "Mabel or Hazel: 2 on [1]"]
}

test "a set ends with its unnamed hens" {
  expect sets(june_diary(), 6)
    == ["Dot or 2 unnamed: 6 on [1]", "Dot or 1 unnamed: 4 on [2]", "Pip or 1 unnamed: 3 on [3]"]
  expect sets(diary_of([("2026-06-01", "Bought a hen. One egg.")]), 6) == ["1 unnamed: 1 on [1]"]
}

test "a namesake has a number in a set, and still shares her monthly line" {
  var diary = new_year_diary()
  diary.write(Date { year: 2026, month: 1, day: 6 }, "Dot is laying again. One egg.")
  expect sets(diary, 1) == ["Dot or Mabel (2): 1 on [6]"]
  lines = of_month(diary, YearMonth { year: 2026, month: 1 }).lines
  expect lines.filter(line => line.heading is :hen(_)).map(line => (line.heading, line.total()))
    == [(:hen("Mabel"), 3), (:hen("Dot"), 0)]
}

test "losing no hens changes nothing" {
  loss = each("Lost no hens", "No hens died", "Sold 0 hens")
  diary = diary_of([("2026-03-01", "Dot lays blue. {loss}. One blue egg.")])
  lines = of_month(diary, YearMonth { year: 2026, month: 3 }).lines
  expect lines.filter(line => line.total() > 0).map(line => (line.heading, line.total()))
    == [(:collected, 1), (:hen("Dot"), 1), (:shell(:blue), 1), (:arrivals, 1)]
}

test "a hen who was lost still shares that day's eggs, after no more are" {
  diary = diary_of([("2026-06-01", "Dot lays blue. Got a hen. Lost a hen. Lost no hens. One egg.")])
  expect sets(diary, 6) == ["Dot or 1 unnamed: 1 on [1]"]
}
