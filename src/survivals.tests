// Writes which hens are left, or how many, and checks that they're still in the flock.
import ./march { last_day, new_diary, roll_call, total, usual_diary, yellow }

test "the hens who are left stay in the flock" {
  diary = usual_diary(["Hazel died. Only Mabel and Dot are left.", "One blue egg. One brown egg."])
  expect roll_call(diary) == "Mabel brown, Dot blue" and total(diary, :departures) == 1
  expect total(diary, :hen("Mabel")) == 1 and total(diary, :hen("Dot")) == 1
}

test "so do those who are only counted" {
  (entry, queried) = each(("We have four hens left.", ""), ("Two hens left.", "Two hens left"))
  diary = new_diary(["Dot lays blue. Bought four hens.", entry, "One blue egg."])
  expect last_day(diary).flock.size() == 5 and total(diary, :shared) == 1
  expect yellow(diary).join("") == queried
}
