import /src/testing/diaries { last_day, new_diary, roll_call, three_hen_diary, total }

test "a hen's breed isn't taken for her" {
  expect roll_call(new_diary(["Pip the Araucana arrived."])) == "Pip"
  diary = new_diary(["Mabel lays brown. Hazel the Orpington lays brown eggs. One brown egg."])
  expect roll_call(diary) == "Mabel brown, Hazel brown" and total(diary, :shared) == 1
}

const breeds: List<Text> = [
  "Araucana", "Orpington", "Buff Orpington", "Cream Legbar", "Lavender Orpington", "little bantam",
  "brown Leghorn", "Marans", "black Araucana",
]

test "a breed after her name changes nothing that's said of her" {
  name = each("Pip", "Polly", "Mildred", "Olive", "Mabel")
  for news in [
    "* arrived",
    "* has arrived",
    "* lays green",
    "* always lays green",
    "* (green) arrived",
    "* and Fern lay green",
    "Fern and * arrived",
    "* and Fern the Sussex arrived",
    "* is molting",
    "* died",
    "Bought * (green)",
    "Sue gave us *",
    "A fox got *",
    "* is a green layer",
  ] {
    plain = last_day(three_hen_diary([news.replace("*", name)]))
    for entry in breeds.map(breed => news.replace("*", "{name} the {breed}")) {
      expect (entry, last_day(three_hen_diary([entry])).flock) == (entry, plain.flock)
    }
  }
}

test "the word before a breed isn't always a name" {
  entry = each(
    "Luckily the Orpington arrived",
    "Glad the Orpington is laying",
    "Wormed the Orpington",
    "Checked the Sussex is laying",
    "Hear the hen lays brown",
    "Told Dot the Sussex died",
    "Swept the Eglu and Mabel is molting",
  )
  expect roll_call(three_hen_diary([entry])) == "Mabel brown, Hazel brown, Dot blue"
}
