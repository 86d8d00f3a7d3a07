import /src/testing/diaries { roll_call, three_hen_diary, total, yellow }
import /src/testing/evenings { Evening, evening }
import /src/testing/facts { understood }
import /src/testing/samples { Counts, Layer, OneToNine, all_molt, pick }

test "her share is one egg, unless it says how many" {
  expect understood(
    each(
      "Three today, including Dot's first",
      "The girls laid three eggs, Dot's first of the season",
      "Three eggs from the girls, even from Dot",
      "Three eggs, including Dot's and Pip's",
    )
  ) == "+2, +1 blue, Dot is laying"
  expect understood("Three eggs, including Dot's first two") == "+1, +2 blue, Dot is laying"
  expect understood("Three eggs, including Dot's first green egg")
    == "+2, +1 green, Dot is laying, Dot lays green"
  expect understood("Three eggs, including Dot's and Mabel is molting")
    == "+2, +1 blue, Dot is laying, Mabel molting"
}

test "it's taken from the count before it" {
  expect understood("One blue. Three eggs, including Dot's")
    == "+1 blue, +2, +1 blue, Dot is laying"
  expect understood("Four eggs, two blue, including Dot's") == "+2, +2 blue, Dot is laying"
  expect understood("Four eggs, all brown, even Mabel's") == "+0, +4 brown, Mabel is laying"
  expect understood("Two brown and a green, Dot's first") == "+2 brown, +1 green, Dot is laying"
  expect understood("A green egg, Dot's first") == "+1 green, Dot is laying, Dot lays green"
}

test "a doubt about her egg leaves the count alone" {
  expect understood("Three eggs, including Ivy's") == "+3, ? has_left"
  expect understood("Three eggs, even from Sue's hens") == "+3, ? not_yours"
}

test "these words don't always speak of an egg" {
  expect understood(
    each(
      "Three eggs, Dot's first time out",
      "Three eggs, not even Dot's",
      "Three eggs, even Dot is happy",
      "Three eggs, all are well, even Dot",
      "Three eggs, saw two, including Dot",
    )
  ) == "+3"
}

test "an egg that doesn't fit its count isn't one more" {
  diary = three_hen_diary(["Three brown eggs, including one from Dot."])
  expect total(diary, :collected) == 23 and yellow(diary) == ["one"]
  expect roll_call(diary) == "Mabel brown, Hazel brown, Dot blue"
}

test "whatever a count includes, no egg is added to it" {
  (count, collected) = each(
    ("Three brown eggs", 3),
    ("Three eggs", 3),
    ("Got two brown and a green", 3),
    ("Sold three eggs", 0),
    ("12 eggs left", 0),
  )
  for mark in [", ", " ", " (", " - ", ". "] {
    for part in [
      "including one from Dot",
      "including a blue egg from Dot",
      "including one laid by Dot",
      "including two blue eggs",
      "including one huge egg",
      "including five from Mabel",
      "including one from Mabel and one from Dot",
      "even one from Dot",
    ] {
      // With no mark before it, "laid" makes the count itself yellow.
      if mark == " " and part.contains("laid") { continue }
      entry = count + mark + part
      diary = three_hen_diary([entry])
      expect (entry, total(diary, :collected), roll_call(diary))
        == (entry, 20 + collected, "Mabel brown, Hazel brown, Dot blue")
      expect (entry, total(diary, :given)) == (entry, total(three_hen_diary([count]), :given))
    }
  }
}

test "eggs that no count includes are still collected" {
  expect understood("A busy day, including three eggs") == "+3"
  expect understood("Three brown eggs and even a blue") == "+3 brown, +1 blue"
}

test "one egg's hen doesn't get them all" {
  pearls = each(
    ", including Pearl's first egg.",
    ", Pearl's first!",
    " (including Pearl's).",
    ", even Pearl's.",
  )
  expect evening("Three eggs{pearls}")
    == Evening { basket: 53, laid: "1 white Pearl, 2 plain shared" }
  expect evening("Three eggs, including Pearl's and Dot's.")
    == Evening { basket: 53, laid: "1 blue Dot, 1 plain shared, 1 white Pearl" }
  expect evening("Three eggs, including Mabel's first.", "Mabel is molting.")
    == Evening { basket: 53, laid: "1 brown shared, 2 plain shared" }
}

test "a hen may still have laid the whole count" {
  expect evening(each("Three eggs from Pearl.", "Three eggs (Pearl)."))
    == Evening { basket: 53, laid: "3 white Pearl" }
  expect evening("One egg, Pearl's first!") == Evening { basket: 51, laid: "1 white Pearl" }
}

// Ways to say, after a count, that one of its eggs is this hen's.
fn one_egg_of(hen: Str) -> List<Text> {
  [
    "including {hen}'s",
    "including {hen}’s first egg",
    "including little {hen}'s egg",
    "including {hen}",
    "even {hen}'s",
    "even from {hen}",
    "{hen}'s first",
    "{hen}'s very first egg",
    "{hen}'s first one",
    "{hen}'s first ever",
    "{hen}'s first this year",
    "the first from {hen}",
  ].flat_map(words => [", {words}", " ({words})", " - {words}"])
    + [" including {hen}'s", " even from {hen}"]
}

test "what's said of one egg in a count is said of just one" (
  layer: Layer,
  others: OneToNine,
  form: u8,
) {
  (hen, count) = (layer.called, others + 1)
  start = pick(["{count} eggs", "Got {count}", "Eggs: {count}", "{count} eggs today"], form)
  for rest in ["", ", gave one away", ", and one more at dusk", ", 1 green", ". She died"] {
    expected = evening("{start}, including one from {hen}{rest}", all_molt)
    expect expected.laid.contains("1 {layer.color}") and not expected.flock.contains("{hen} molt")
    for way in one_egg_of(hen) {
      expect (way, evening("{start}{way}{rest}", all_molt)) == (way, expected)
    }
  }
}

test "each hen that's named has one of them" (others: OneToNine) {
  expected = evening("A brown from Mabel, a blue from Dot, a white from Pearl. Got {others}.")
  for hens in [
    "including Mabel's, Dot's and Pearl's",
    "including Mabel, Dot and Pearl's first eggs",
    "even from Mabel, Dot and Pearl",
    "Mabel's first, Dot's first and Pearl's first",
    "Mabel's and Dot's and Pearl's first",
  ] {
    expect (hens, evening("{others + 3} eggs, {hens}", all_molt)) == (hens, expected)
  }
}

test "one egg's hen changes no count and no color that was given" (layer: Layer, counts: Counts) {
  colors = Layer.all.map(each => "{counts[Int(each)]} {each.color}").join(" and ")
  for start in [colors, "Used {colors}", "Gave away 3 eggs", "3 {layer.color} eggs yesterday"] {
    for way in one_egg_of(layer.called) {
      expect (way, evening("{start}{way}")) == (way, evening(start))
    }
  }
}
