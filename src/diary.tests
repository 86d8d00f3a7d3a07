import ./testing/diaries { january }

test "entries are kept in order of date, one for each day" {
  var diary = Diary.of([])
  for (day, text) in [(5, "a"), (2, "b"), (9, "c"), (5, "d")] { diary.write(january(day), text) }
  expect diary.entries().map(entry => entry.date.day) == [2, 5, 9]
  expect diary.text_on(january(5)) == "d" and diary.text_on(january(6)) == ""
}

test "a blank entry is removed" {
  var diary = Diary.of([])
  diary.write(january(5), "rain")
  diary.write(january(5), " \n")
  expect diary.entries().is_empty()
}

test "the basket carries over, and a correction changes every later day" {
  var diary = Diary.of([])
  diary.write(january(2), "five eggs")
  diary.write(january(4), "two eggs, used one, gave three away")
  expect [1, 2, 3, 4, 5].map(day => diary.day(january(day)).basket) == [0, 5, 5, 3, 3]
  diary.write(january(2), "one egg")
  expect [1, 2, 3, 4, 5].map(day => diary.day(january(day)).basket) == [0, 1, 1, -1, -1]
}
