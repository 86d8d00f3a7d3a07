// Writes what color a hen lays, and checks that it goes to her and to no other bird.
import ./march { new_diary, roll_call, total, yellow }

test "a second brown layer isn't left out" {
  diary = new_diary([
    each(
      "Mabel lays brown eggs and so does Hazel. One brown egg.",
      "Mabel lays brown. Hazel always lays brown eggs. One brown egg.",
    ),
  ])
  expect roll_call(diary) == "Mabel brown, Hazel brown" and total(diary, :shared) == 1
}
