import /src/flock { Flock }
import /src/reader/reading
import /src/testing/diaries { january }
import /src/testing/evenings { Evening, evening }
import /src/testing/facts { understood }
import /src/testing/samples { Layer, OneToNine, all_molt, pick }

test "the count is underlined, and the rest is one yellow phrase" {
  rest = each("all brown, except one", "all but one brown, the other blue", "all brown but Dot's")
  entry = "Four eggs, {rest}, gave two away"
  mentions = reading.read(january(2), entry, Flock {}).mentions
  expect mentions.map(mention => (mention.fact, Text(mention.phrase.text_in(entry))))
    == [(:collected(4, none), "Four eggs"), (:doubt(:odd_egg), rest), (:given(2), "gave two away")]
}

test "there are other ways to leave an egg out" {
  expect understood(
    each(
      "Four eggs all brown but one",
      "Four eggs (all brown) but one",
      "Four eggs, all brown and warm but one",
      "Four eggs, all, except one, were brown",
      "Four eggs, all Mabel's but one",
      "Four eggs, all brown but not Dot's",
      "Four eggs, all brown but one was blue",
      "Four eggs, all brown but the one Dot laid",
      "Four eggs, all brown but one today",
    )
  ) == "+4, ? odd_egg"
  expect understood("Four eggs. Mabel laid all but one") == "+4, Mabel is laying, ? odd_egg"
}

test "what's plainly said beside it still counts" {
  expect understood("Five eggs, one blue, the rest brown but one") == "+4, +1 blue, ? odd_egg"
  expect understood("Four eggs, all brown but one. One was blue") == "+3, ? odd_egg, +1 blue"
  expect understood("Four eggs, all brown but one, and one more at dusk") == "+4, ? odd_egg, +1"
  expect understood("Four eggs. The hens are all brown but one") == "+4"
}

test "the eggs that I kept aren't the ones that I used" {
  expect evening("Used all but two eggs.") == Evening { basket: 50, has_yellow: true }
}

test "eggs that are left out of all of them change no figure, and are yellow" {
  all_but = each(
    "all but",
    "all the eggs but",
    "all of them but",
    "everything but",
    "every egg but",
    "all except for",
  )
  for eggs in ["two", "two eggs", "a dozen eggs", "the two blue eggs", "two brown and a blue"] {
    for fate in [
      "Used *", "Boiled * today", "Gave Sue *", "Sold * to Tom", "Collected *", "* were sold",
    ] {
      entry = fate.replace("*", "{all_but} {eggs}")
      expect (entry, evening(entry)) == (entry, Evening { basket: 50, has_yellow: true })
    }
  }
}

test "a but may still begin other news" {
  expect understood("Used all the eggs but found two eggs") == "? how_many, +2"
  expect understood("Used all the eggs but two eggs were collected") == "? how_many, +2"
  expect understood("Wormed all but two") == ""
}

test "the odd egg out doesn't get the others' color" {
  colors = each(
    "all brown but one",
    "all brown but Dot's",
    "all brown, except one",
    "all brown but one blue",
    "all but one brown",
  )
  expect evening("Four eggs, {colors}.", "Mabel is molting.")
    == Evening { basket: 54, laid: "4 plain shared", flock: "Mabel molting", has_yellow: true }
}

test "all of a count may still have one color" {
  expect evening("Four eggs, all brown{each("", " but small")}.")
    == Evening { basket: 54, laid: "4 brown shared" }
}

test "what's said of all but one egg is never put on the count" (
  layer: Layer,
  n: OneToNine,
  form: u8,
) {
  (hen, color, count) = (layer.called, layer.color, n + 2)
  start =
    pick(["{count} eggs", "Collected {count}", "Eggs: {count}", "Gave away {count} eggs"], form)
  between = pick([", ", ": ", ". ", "\n"], form / 4)
  odd = pick(
    [
      "one",
      "two",
      "Hazel's",
      "Hazel's and Dot's",
      "one green",
      "a green one",
      "the green egg",
      "one from Hazel",
      "one (green)",
      "one, which was green",
      "one green and one pink",
      "the last",
      "one oddball",
    ],
    form / 16,
  )
  var phrases: List<Text> = ["apart from {odd}, all {color}", "except for {odd}, all were {color}"]
  for but in [" but ", ", but ", " except ", ", except for ", ". Except ", " apart from "] {
    for all in [
      "all {color}",
      "all of them were {color}",
      "all {count} {color}",
      "all from {hen}",
    ] {
      phrases.push("{all}{but}{odd}")
    }
  }

  for but in ["but", "except", "apart from"] {
    for left_out in ["one", "two", "Hazel's"] {
      for said in [color, "were {color}", "from {hen}"] {
        phrases.push("all {but} {left_out} {said}")
      }
    }
  }

  for rest in ["", ", gave one away"] {
    expected = Evening { ..evening("{start}{rest}", all_molt), has_yellow: true }
    for phrase in phrases {
      entry = "{start}{between}{phrase}{rest}"
      expect (entry, evening(entry, all_molt)) == (entry, expected)
    }
  }
}

test "a but that leaves no egg out is as good as a comma" (layer: Layer, count: OneToNine) {
  start = "{count + 1} eggs, all {layer.color}"
  for rest in [
    "small",
    "one was cracked",
    "one was tiny",
    "two went to Sue",
    "gave one away",
    "one more at dusk",
    "one fewer than yesterday",
    "no blue",
    "a green one later",
    "Dot's molting",
    "Dot's sulking",
    "one hen is ill",
    "the coop leaks",
  ] {
    expect (rest, evening("{start} but {rest}")) == (rest, evening("{start}, {rest}"))
  }
}
