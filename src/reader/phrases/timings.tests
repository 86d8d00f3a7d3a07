import /src/testing/evenings { Evening, evening }
import /src/testing/facts { understood }
import /src/testing/samples { Part, Parts, ZeroToTwo, egg_word, pick }

test "a count's own time leaves its colors among its eggs" {
  expect understood(
    each(
      "Three eggs this morning two brown one blue",
      "Three eggs this morning. Two brown and a blue",
      "This morning: 3 eggs 2 brown 1 blue",
      "Three eggs (2 brown, 1 blue) this morning",
      "Three eggs (morning): two brown and a blue",
      "Three eggs - morning\n2 brown\n1 blue",
      "Morning: 3 eggs\nMorning: 2 brown, 1 blue",
      "Three eggs. Cold morning, two brown and a blue",
      "Three eggs, two brown and a blue, this evening I raked",
    )
  ) == "+0, +2 brown, +1 blue"
  expect understood("Two brown and a blue, so three eggs this morning") == "+2 brown, +1 blue"
}

test "so does one time on colors that are plainly its list" {
  expect understood(
    each(
      "Three eggs: two brown and a blue this morning",
      "Three eggs, two brown and a blue, this morning",
      "Three eggs today:\nMorning: 2 brown, 1 blue",
    )
  ) == "+0, +2 brown, +1 blue"
  expect understood(
    each(
      "Three eggs. This evening, two brown and a blue",
      "Three eggs, and two brown and a blue this evening",
      "Three eggs - later, two brown and a blue",
    )
  ) == "+3, +2 brown, +1 blue"
}

test "a time covers no more than its own list" {
  expect understood(
    each(
      "Three eggs this morning: two brown and a blue, and a white tonight",
      "Three eggs this morning: two brown, one blue, then a white tonight",
      "Morning: 3 eggs (2 brown, 1 blue), 1 white this evening",
      "Morning: 3 eggs, 2 brown, 1 blue, evening: 1 white",
      "Three eggs. Two brown. One blue. One white this evening",
      "Three eggs today: two brown at 7am, a blue at noon. Later, a white",
    )
  ) == "+0, +2 brown, +1 blue, +1 white"
  expect understood("Three eggs, two brown and a blue for lunch at noon") == "+1, +2 brown, used 1"
}

test "there are many ways to give a time" {
  time = each(
    "PM:",
    "5 pm -",
    "6:30",
    "After lunch,",
    "Later on,",
    "Evening check:",
    "Tonight at 6:",
    "Went out again this evening,",
  )
  expect understood("Three eggs. {time} one blue") == "+3, +1 blue"
  expect understood("Dawn lays blue. Three eggs. Dawn: 1 blue") == "Dawn lays blue, +2, +1 blue"
}

test "two times side by side may be one or two" {
  expect understood("Three eggs this morning{each(" ", ", ", ". ")}later one blue") == "+3, +1 blue"
  time = each("tonight at dusk", "later this evening", "at 5pm this evening")
  expect understood("Three eggs {time}, one blue") == "+2, +1 blue"
}

test "numbers at two times may be a count's parts too" {
  expect understood(
    each("Five eggs today - morning: 3, evening: 2", "Five eggs, 3 at noon, 2 tonight")
  ) == "+0, +3, +2"
  expect understood("Four eggs, two for dinner tonight, two for lunch at noon")
    == "+4, used 2, used 2"
}

test "a time doesn't bring in eggs that went out, or another day's" {
  expect understood("Gave away four eggs: two brown at noon, two blue tonight") == "gave 4"
  expect understood("Yesterday evening{each(" ", ", ", ": ")}3 eggs") == "? other_day"
}

test "the evening's eggs aren't among the morning's" {
  expect evening(
    each(
      "Morning: 3 eggs\nEvening: 1 blue, 1 brown",
      "Morning - 3 eggs\nEvening - 1 blue, 1 brown",
      "Three eggs this morning. One blue and one brown this evening.",
    )
  ) == Evening { basket: 55, laid: "1 blue Dot, 1 brown shared, 3 plain shared" }
  expect evening("Three eggs this morning. {each("This evening", "Later")}, one blue.")
    == Evening { basket: 54, laid: "1 blue Dot, 3 plain shared" }
  expect evening("Morning: 3 eggs\n2 brown, 1 blue")
    == Evening { basket: 53, laid: "1 blue Dot, 2 brown shared" }
}

test "a day's total may be listed by its times" {
  expect evening(
    each(
      "Four eggs today: two brown in the morning, a blue and a white in the evening.",
      "Four eggs today:\nMorning: 2 brown\nEvening: 1 blue, 1 white",
    )
  ) == Evening { basket: 54, laid: "1 blue Dot, 1 white Pearl, 2 brown shared" }
}

const later_times: List<Text> = [
  "this evening",
  "in the afternoon",
  "tonight",
  "later",
  "later in the day",
  "at noon",
  "at dusk",
  "at 5pm",
]

const after_a_time: List<Text> = [" ", ", ", ": ", " - ", " — ", "; ", ". ", "\n", ":\n", ":\n- "]

// Every way to begin or end a list of colors with a time.
fn at_time(time: Str, parts: [Part]) -> List<Text> {
  colors = parts.map(part => if part.wording % 2 == 0 {
    "{part.count} {part.shell.name}"
  } else {
    "{part.count} {part.shell.name} {egg_word(part.count)}"
  })

  list = colors.join(pick([", ", " and "], parts[0].separator))
  after_a_time.map(mark => "{time}{mark}{list}")
    + [" {time}", ", {time}", " - {time}", " ({time})"].map(ending => list + ending)
    + ["{time}:\n{colors.join("\n")}"]
}

fn collected_apart(parts: [Part]) -> Text {
  parts.map(part => "Collected {part.count} {part.shell.name}. ").join("")
}

test "eggs from different times are different eggs" (parts: Parts, spare: ZeroToTwo, when: u8) {
  // The colors would fit the count, so only their time tells them from it.
  count = parts.sum(part => Int(part.count)) + spare
  expected = evening("{collected_apart(parts)}Collected {count}.")
  for first in [
    "{count} eggs this morning. ",
    "{count} eggs this morning, ",
    "Morning: {count} eggs\n",
    "Morning:\n{count} eggs\n",
    "{count} eggs. ",
  ] {
    for second in at_time(later_times[when % later_times.size], parts) {
      expect (first + second, evening(first + second)) == (first + second, expected)
    }
  }
}

test "a count at another time isn't the total of the colors before it" (parts: Parts, mark: u8) {
  count = parts.sum(part => Int(part.count))
  expected = evening("{collected_apart(parts)}Collected {count}.")
  for first in at_time("this morning", parts) {
    for second in [
      ", {count} eggs tonight",
      "\nEvening{after_a_time[mark % after_a_time.size]}{count} eggs",
    ] {
      expect (first + second, evening(first + second)) == (first + second, expected)
    }
  }
}

test "colors at two times are a count's only if they add up to it or follow its colon" (
  parts: Parts,
  when: u8,
) {
  total = parts.sum(part => Int(part.count))
  mornings = at_time("in the morning", parts[..1])
  for at, second in at_time(later_times[when % later_times.size], parts[1..]) {
    for between in [": ", ":\n", ". "] {
      colors = "{between}{mornings[at]}{if between == ": " { ", " } else { "\n" }}{second}"
      expect (colors, evening("{total} eggs today{colors}"))
        == (colors, evening(collected_apart(parts)))
      is_one_sentence = not "\n.;".bytes.any(mark => colors.has(mark))
      expect (colors, evening("{total + 1} eggs today{colors}").basket)
        == (colors, 51 + if is_one_sentence { total } else { 2 * total })
      expect (colors, evening("At dawn, {total} eggs{colors}").basket) == (colors, 50 + 2 * total)
    }
  }
}

test "the punctuation after a time never changes how many I collected" (a: u8, b: u8, when: u8) {
  eggs = [
    "4 eggs",
    "2 brown",
    "2 brown and 2 blue",
    "2 brown 1 blue",
    "4 eggs 2 brown 2 blue",
    "a blue egg",
    "blue egg",
    "2",
    "2 more",
    "one from Dot",
    "Dot laid one",
    "2 were blue",
    "gave 4 away",
  ]
  (first, second) = (pick(eggs, a), pick(eggs, b))
  time = pick(["Evening", "Noon", "PM", "Later", "In the evening", "Yesterday evening"], when)
  for start in ["{first}. ", "Morning: {first}\n", "{first}, ", "8 eggs today: {first} at dawn, "] {
    expected = evening("{start}{time} {second}").basket
    for mark in [", ", ": ", " - "] {
      entry = "{start}{time}{mark}{second}"
      expect (entry, evening(entry).basket) == (entry, expected)
    }
  }
}
