import time { YearMonth }
import /src/diary { Diary }
import /src/record
import /src/tally { Heading }
import /src/testing/diaries {
  diary_of, last_day, links, march, one_hen_diary, three_hen_diary, total, yellow,
}
import /src/testing/evenings { Evening, evening }
import /src/testing/samples { OneToTwelve }
import /src/wording

fn estimates(diary: Diary) -> List<Text> {
  year = record.of_year(diary, 2026) else panic("it has entries")
  year.lines.map(line => "{wording.owner_title(line.owner, year.names)} {line.estimate}")
}

test "eggs that have gone missing are used on the day of the count" {
  diary = one_hen_diary("12 eggs left in the fridge.")
  expect [4, 5, 6].map(day => diary.day(march(day)).basket) == [20, 12, 12]
  month = tally.of_month(diary, YearMonth { year: 2026, month: 3 })
  expect (month.opening_basket, month.closing_basket) == (0, 12)
  expect total(diary, :collected) == 20 and total(diary, :hen("Dot")) == 20
  expect links(diary, :used) == [(8, "12 eggs left in the fridge")]
  expect record.of_year(diary, 2026)?.used == 8
}

test "a meal that's written later comes out of what the count used" {
  var diary = one_hen_diary("12 eggs left in the fridge.")
  diary.write(march(3), "Baked a cake with three eggs.")
  expect [3, 5].map(day => diary.day(march(day)).basket) == [17, 12]
  expect links(diary, :used)
    == [(3, "Baked a cake with three eggs"), (5, "12 eggs left in the fridge")]
  diary.write(march(5), "")
  expect diary.day(march(5)).basket == 17 and total(diary, :used) == 3
}

test "later sentences go on from the count" {
  diary = one_hen_diary("Three eggs. Only ten eggs left. Gave Sue six eggs.")
  expect diary.day(march(5)).basket == 4
  expect [Heading.collected, :used, :given].map(heading => total(diary, heading)) == [23, 13, 6]
  expect links(one_hen_diary("15 eggs left. Got two eggs. 9 eggs left."), :used)
    == [(5, "15 eggs left"), (8, "9 eggs left")]
}

test "a count that agrees with the diary has no link" {
  diary = one_hen_diary("Counted the basket: 20 eggs.")
  expect diary.day(march(5)).basket == 20 and total(diary, :collected) == 20
  expect links(diary, :used) == [] and links(diary, :not_counted) == []
}

test "a count may be put in several ways" {
  (entry, left) = each(
    ("We have a dozen eggs left.", 12),
    ("Counted the basket: 12 eggs", 12),
    ("No eggs left.", 0),
    ("The basket is empty.", 0),
  )
  expect one_hen_diary(entry).day(march(5)).basket == left
    and total(one_hen_diary(entry), :used) == 20 - left
}

test "other talk of what's left is yellow, and leaves the basket alone" {
  entry = each(
    "Three eggs in the basket.",
    "Two blue eggs left.",
    "About a dozen eggs left.",
    "Sue has 12 eggs left.",
    "12 eggs left yesterday.",
    "Are there 12 eggs left?",
    "Two eggs left over from the cake.",
    "Two eggs left in the nest.",
  )
  day = one_hen_diary(entry).day(march(5))
  expect day.basket == 20 and day.mentions.map(mention => mention.fact is :doubt(_)) == [true]
}

test "eggs that the diary didn't have are collected on the day of the count" {
  diary = one_hen_diary("25 eggs left.")
  expect diary.day(march(5)).basket == 25 and links(diary, :used) == []
  expect links(diary, :shell(none)) == [(5, "25 eggs left")] and total(diary, :collected) == 25
  expect estimates(diary) == ["Dot 20", "found by counting 5"]
  expect evening("52 eggs left") == Evening { basket: 52 }
}

// Pip comes to an empty coop, and the basket has ten eggs more than the diary.
fn pips_diary() -> Diary {
  diary_of([
    ("2026-03-01", "Mabel lays brown eggs. Two brown eggs."),
    ("2026-03-04", "Mabel died."),
    ("2026-03-05", "Pip arrived. 12 eggs left."),
    ("2026-03-06", "One green egg."),
  ])
}

test "a newcomer doesn't get the eggs that a count found" {
  diary = pips_diary()
  expect diary.day(march(6)).basket == 13 and total(diary, :collected) == 13
  expect [Heading.hen("Mabel"), :hen("Pip"), :shared].map(each => total(diary, each)) == [2, 1, 0]
  pip = (record.of_year(diary, 2026) else panic("it has entries")).lines[1]
  expect pip.estimate == 1 and pip.tenths_a_week() == 35
}

test "they have a line of their own, which follows a correction" {
  var diary = pips_diary()
  expect links(diary, :found) == [(10, "12 eggs left")]
  expect estimates(diary) == ["Mabel 2", "Pip 1", "found by counting 10"]
  diary.write(march(2), "Four brown eggs.")
  expect [Heading.hen("Mabel"), :hen("Pip"), :found].map(each => total(diary, each)) == [6, 1, 6]
  expect estimates(diary) == ["Mabel 6", "Pip 1", "found by counting 6"]
  diary.write(march(5), "Pip arrived.")
  month = tally.of_month(diary, YearMonth { year: 2026, month: 3 })
  expect not month.lines.any(line => line.heading is :found)
  expect estimates(diary) == ["Mabel 6", "Pip 1"]
}

test "a count mends a basket that's below zero" {
  diary = one_hen_diary("Gave Sue 23 eggs. No eggs left.")
  expect diary.day(march(5)).basket == 0
  expect [Heading.collected, :used, :given].map(heading => total(diary, heading)) == [23, 0, 23]
}

test "a count may be more than a million eggs out" {
  expect total(one_hen_diary("Got 1000000 eggs. Got 1000000 more eggs. No eggs left."), :used)
    == 2_000_020
  expect total(one_hen_diary("Sold 1000000 eggs. 1000000 eggs left."), :collected) == 2_000_000
}

test "the punctuation after a time of day doesn't change a count" {
  time = each("Evening", "This morning", "At noon", "5pm", "Later")
  mark = each(" ", ", ", ": ", " - ", "\n", ":\n", ":\n- ")
  (count, left) =
    each(("60 eggs left", 60), ("counted the basket: 12 eggs", 12), ("the basket is empty", 0))
  expect evening("{time}{mark}{count}").basket == left
  expect evening("Last night{mark}60 eggs left") == Evening { basket: 50, has_yellow: true }
}

test "a count between two sentences changes neither the flock nor what's given away" {
  (before, after) = each(
    ("Mabel is thin", "She died"),
    ("Bought a rooster", "Named him Rex"),
    ("Bought two hens", "Pip lays green"),
    ("Three eggs", "Two to Sue"),
    ("Gave Sue six", "Two to Tom"),
    ("Sold 12", "6 to Sue and 6 to Tom"),
    ("Sold 12", "6 to Sue"),
    ("Sold 12. 8 eggs left", "6 to Sue"),
    ("Baked 12 muffins. Got 3 eggs yesterday", "6 to Sue"),
  )
  count = each("12 eggs left", "Counted the basket: 12 eggs", "No eggs left", "The basket is empty")
  (plain, with_count) =
    (one_hen_diary("{before}. {after}"), one_hen_diary("{before}. {count}. {after}"))
  expect with_count.day(march(5)).flock == plain.day(march(5)).flock
  expect total(with_count, :given) == total(plain, :given)
}

test "a count between a sale and its buyers doesn't double the sale" {
  diary = three_hen_diary([
    each(
      "Sold 12 eggs, 8 eggs left. Six went to Sue and six went to Tom.",
      "Sold 12 eggs. 8 eggs left. 6 eggs to Sue and 6 eggs to Tom.",
    ),
  ])
  expect total(diary, :given) == 12 and total(diary, :used) == 0 and last_day(diary).basket == 8
}

test "a count in the middle of a sale doesn't cut it short" {
  diary = three_hen_diary(["Sold six brown (12 eggs left) and two blue."])
  expect total(diary, :given) == 8 and total(diary, :collected) == 20
  expect yellow(diary) == ["12 eggs left"]
}

test "eating the eggs that were counted isn't passed over" {
  diary = three_hen_diary(["Only two eggs left. Ate them for lunch."])
  expect last_day(diary).basket == 2 and yellow(diary) == ["Ate them"]
}

test "a count with a comma or a period isn't collected" {
  diary = three_hen_diary([each("Counted the basket, 12 eggs.", "Counted the basket. 12 eggs.")])
  expect last_day(diary).basket == 20 and yellow(diary) == ["12 eggs"]
}

test "a count below zero isn't read without its sign" {
  diary = three_hen_diary(["-3 eggs left."])
  expect last_day(diary).basket == 20 and yellow(diary) == ["3 eggs"]
}

test "what became of the eggs reads after a count as it does after collecting them" (
  count: OneToTwelve,
) {
  eggs = each("{count} eggs*", "{count + 1} eggs*: 1 blue and {count} brown")
  for fate in [
    "Ate them for lunch",
    "Gave them to Sue",
    "Dropped them",
    "They were sold",
    "Ate it",
    "Took it to Sue",
    "Washed them. Sold them",
    "It rained",
  ] {
    for mark in [". ", "\n"] {
      (collected, left) = (eggs.replace("*", ""), eggs.replace("*", " left"))
      expected = evening("Used 50. {collected}{mark}{fate}")
      seen = evening("{left}{mark}{fate}")
      expect (left, mark, fate, seen.basket, seen.has_yellow)
        == (left, mark, fate, expected.basket, expected.has_yellow)
    }
  }
}

test "the eggs that follow counting the basket are the count or are yellow" (count: OneToTwelve) {
  counting =
    each("Counted the basket", "I counted the basket tonight", "Counted the eggs in the basket")
  for mark in [", ", ". ", "\n", ": ", " - ", " and ", "! ", ", wow, "] {
    for eggs in [
      "* eggs", "* eggs today", "only * eggs", "* eggs in all", "* brown and a blue",
      "there were * eggs", "found * eggs", "we had * eggs",
    ] {
      entry = counting + mark + eggs.replace("*", "{count}")
      seen = evening(entry)
      is_right = seen.laid == "" and seen.basket == if seen.has_yellow { 50 } else { count }
      expect (entry, is_right) == (entry, true)
    }
  }
}

test "a dash that touches a count's number makes it yellow, wherever it is" (count: OneToTwelve) {
  lead = each("", "Rain\n", "Rain. ", "Gave Sue none, ", "We have ", "Counted the basket:", "- ")
  for sign in ["-", "–", "−"] {
    entry = "{lead}{sign}{count} eggs left"
    expect (entry, evening(entry)) == (entry, Evening { basket: 50, has_yellow: true })
  }

  expect evening(each("- {count} eggs left", "Today --{count} eggs left")).basket == count
}

test "other news may still follow counting the basket" {
  (news, change) = each(
    ("Collected 3 eggs", 3),
    ("Found 3 eggs in the hedge", 3),
    ("Dot laid an egg", 1),
    ("Evening: 3 eggs", 3),
    ("Rain. 3 eggs", 3),
    ("3 eggs for breakfast", -3),
  )
  seen = evening("Counted the basket. {news}")
  expect seen.basket == 50 + change and not seen.has_yellow
}

test "wherever a count interrupts a sale, no egg is added to it or collected" (
  a: OneToTwelve,
  b: OneToTwelve,
) {
  (before, mark, after) = each(
    ("Sold {a + b} eggs", ". ", "{a} went to Sue and {b} went to Tom"),
    ("Sold {a + b} eggs", ". ", "{a} eggs to Sue. {b} eggs to Tom"),
    ("Sold {a + b}", ". ", "{a} brown to Sue and {b} blue to Tom"),
    ("Sold {a + b} eggs", ". ", "{a} of them went to Sue"),
    ("Sold {a + b} eggs", ", ", "{a} eggs to Sue and {b} eggs to Tom"),
    ("Sold {a + b} eggs: {a} to Sue", ". ", "{b} eggs to Tom"),
    ("Used {a + b} eggs", ". ", "{a} eggs for breakfast and {b} eggs in a cake"),
    ("Gave Sue {a + b} eggs", ". ", "{a} eggs to Tom and {b} eggs to Ann"),
    ("Sold {a} brown", " and ", "{b} blue"),
    ("Sold {a} brown", ", ", "{b} blue"),
    ("Sold: {a} brown eggs", " and ", "{b} blue eggs"),
    ("Gave {a} to Sue", " and ", "{b} to Tom"),
  )
  given = total(three_hen_diary([before + mark + after]), :given)
  for count in [
    "30 eggs left",
    "no eggs left",
    "the basket is empty",
    "counted the basket: 30 eggs",
  ] {
    for (open, close) in [(", ", ""), (" (", ")"), (" - ", ""), (mark.replace(" and", ","), "")] {
      entry = "{before}{open}{count}{close}{mark}{after}"
      diary = three_hen_diary([entry])
      collected = total(diary, :collected) - total(diary, :found)
      expect (entry, total(diary, :given), collected) == (entry, given, 20)
    }
  }
}

test "eggs from before a count aren't added again by their colors, hens or times" (
  a: OneToTwelve,
  b: OneToTwelve,
) {
  (before, after, change) = each(
    ("{a + 1} eggs", "The blue one was Dot's", 0),
    ("{a + b} eggs today", "Morning: {a} eggs. Evening: {b} eggs", 0),
    ("{a + b} eggs today. Morning: {a} eggs", "Evening: {b} eggs", 0),
    (
      "{a + b + 1} eggs today. Morning: {a + 1} eggs",
      "The blue one was Dot's. Evening: {b} eggs",
      0,
    ),
    ("{a + b} brown eggs today. Morning: {a} eggs", "Evening: {b} eggs", 0),
    ("{a + b} eggs", "Morning: {a} blue. Evening: {b} brown. Gave Sue two", -2),
    ("Used {a + b} eggs", "Used {a} this morning. Used {b} tonight", 0),
    ("Morning: {a} eggs", "Evening: {b} eggs. Got {a + b} eggs today", b),
    ("Morning: {a} eggs", "Evening: {b} eggs. Got {a + b} brown eggs today", b),
    ("Morning: {a} eggs. Evening: {b} eggs", "Got {a + b} brown eggs today", 0),
  )
  (count, left) = each(
    ("15 eggs left", 15),
    ("Counted the basket: 70 eggs", 70),
    ("The basket is empty", 0),
    ("16 eggs left. 15 eggs left", 15),
  )
  entry = "{before}. {count}. {after}."
  expect (entry, evening(entry).basket) == (entry, left + change)
}

test "pointing back past a count leaves what it used, and credits the hen" {
  diary = one_hen_diary("Three eggs. Only ten eggs left. The blue one was Dot's.")
  expect total(diary, :collected) == 23 and links(diary, :used) == [(13, "Only ten eggs left")]
  expect total(diary, :shell(:blue)) == 21
  expect evening("Three eggs. The basket is empty. Two brown and a blue.")
    == Evening { basket: 0, laid: "1 blue Dot, 2 brown shared" }
}

test "a count's time or colors don't part a sale from its places" {
  count = each(
    "Evening: 8 eggs left",
    "This evening, 8 eggs left",
    "8 eggs left: 6 brown and 2 blue",
    "8 eggs left (6 brown eggs, 2 blue eggs)",
    "Counted the basket: 8 eggs, 6 brown and 2 blue",
  )
  places = each("6 eggs to Sue and 6 eggs to Tom", "Six went to Sue and six went to Tom")
  diary = three_hen_diary(["Sold 12 eggs. {count}. {places}."])
  expect (total(diary, :given), total(diary, :collected), total(diary, :used)) == (12, 20, 0)
}
