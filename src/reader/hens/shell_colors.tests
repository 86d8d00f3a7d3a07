// Writes what color a hen lays, and checks that it goes to her and to no other bird.
import /src/flock { Layers, Shell }
import /src/testing/diaries { last_day, new_diary, roll_call, three_hen_diary, total, yellow }
import /src/testing/evenings { evening }

test "a second brown layer isn't left out" {
  diary = new_diary([
    each(
      "Mabel lays brown eggs and so does Hazel. One brown egg.",
      "Mabel lays brown. Hazel always lays brown eggs. One brown egg.",
    ),
  ])
  expect roll_call(diary) == "Mabel brown, Hazel brown" and total(diary, :shared) == 1
}

test "however it's said that she lays the same, she joins with that color" {
  hazel = each(
    " and so does Hazel",
    ". So does Hazel",
    ", as does Hazel",
    ". Hazel does too",
    ", and Hazel too",
    ". Hazel always lays brown",
    ". Hazel reliably lays big brown eggs",
    ". Poor Hazel still always lays brown",
  )
  diary = new_diary(["Mabel lays brown eggs{hazel}"])
  expect roll_call(diary) == "Mabel brown, Hazel brown" and yellow(diary) == []
  expect roll_call(new_diary(["Mabel lays blue, and so do Pip and Fern"]))
    == "Mabel blue, Pip blue, Fern blue"
}

test "a color that's laid goes to its hen or is yellow" {
  subject = each(
    "Hazel",
    "hazel",
    "Hazel mostly",
    "Hazel sometimes",
    "Hazel never",
    "Hazel, our oldest,",
    "Hazel from next door",
    "Hazel's sister",
    "The new one",
    "The Orpington",
    "It",
  )
  for eggs in [
    " brown",
    " enormous brown eggs",
    " eggs that are brown",
    " big, brown eggs",
    ": brown",
  ] {
    for entry in ["{subject} lays{eggs}", "Mabel lays brown eggs and so does {subject}"] {
      diary = new_diary([entry])
      is_noted = roll_call(diary).contains("Hazel brown") or not yellow(diary).is_empty()
      expect (entry, is_noted) == (entry, true)
    }
  }
}

test "laying with no color of egg is left alone" {
  entry = each(
    "Mabel lays well",
    "My brown hen lays well",
    "Mabel lays in the blue bucket",
    "Mabel lays, rain",
    "Mabel is molting and so does Sue",
  )
  diary = new_diary(["Mabel lays white", entry])
  expect roll_call(diary) == "Mabel white" and yellow(diary) == []
}

test "a new hen's color in brackets doesn't put her in another's place" {
  diary = new_diary(["Bought a hen.", "Dot (blue) arrived. One blue egg."])
  expect roll_call(diary) == "Dot blue, 1 unnamed" and total(diary, :shared) == 1
}

test "nor does it go to the hen who had her name" {
  same_day = three_hen_diary(["One brown egg. Mabel died. Mabel (white) arrived."])
  expect last_day(same_day).flock.hens.map(hen => hen.shell) == [:brown, :brown, :blue, :white]
  expect total(same_day, :shared_by(Layers { hens: [0, 1], unnamed: 0 })) == 1
  later = three_hen_diary(["Mabel died.", "Mabel (white) arrived.", "One brown egg."])
  expect yellow(later) == [] and total(later, :hen("Hazel")) == 1
}

test "the color that she comes with changes only her" {
  (name, earlier, lead) = each(
    ("Pip", "Bought two hens", ""),
    ("Pip", "Rain", "Bought two hens. "),
    ("Mabel", "Mabel died. Bought a hen", ""),
    ("Mabel", "Bought a hen", "Mabel died. "),
  )
  for coming in [
    "* arrived",
    "* has joined the flock",
    "* and Fern arrived",
    "Bought *",
    "Got * from the farm",
    "Sue gave us her hen *",
    "Our new hen * arrived",
    "* arrives tomorrow",
    "* hasn't arrived",
    "Maybe * arrived",
    "Bought * last week",
    "Sue gave us * last week",
    "Bought *. Dot too",
    "Bought a hen named * last week",
    "* arrived. So did Dot",
  ] {
    var expected = last_day(three_hen_diary([earlier, lead + coming.replace("*", name)])).flock
    for edit hen in expected.hens[3..] {
      if hen.name == name { hen.shell = :white }
    }

    entry = lead + coming.replace("*", "{name} (white)")
    expect (entry, last_day(three_hen_diary([earlier, entry])).flock) == (entry, expected)
  }
}

test "a color shows that whoever arrives is a hen, and a new one" {
  entry = each(
    "Summer (green) arrived",
    "Summer (green) came today",
    "Summer (green) suddenly arrived",
    "Summer (green) arrived with a cold",
    "Pip arrived. So did Summer (green)",
  )
  expect roll_call(new_diary(["Bought a hen", entry])).ends_with("Summer green, 1 unnamed")
}

test "a hen who lays two colors could have laid either" {
  expect evening("A blue egg", yesterday: "Pip lays blue or green. Pip laid a green egg.").laid
    == "1 blue shared"
  expect evening("Mabel laid a brown egg and a white").laid == "1 brown shared, 1 white shared"
}

test "no other hen gets an egg of a color that I've said is one of hers" (a: Shell, b: Shell) {
  (first, second) = (a.name, b.name)
  for saying in [
    "Pip lays {first} or {second}",
    "Pip lays {first}, {second} and {first}",
    "Pip lays {first}, sometimes {second}",
    "Pip lays {first}. She also lays {second}",
    "Pip lays {first}. She lays {second} too",
    "Pip laid a {first} egg. Pip laid a {second} egg",
    "Pip laid a {first} egg and a {second}",
  ] {
    for next in ["", "Pip laid a {first} egg.", "Pip laid a {second} egg."] {
      laid = evening("{next} Found a {first}. Found a {second}", yesterday: saying).laid
      expect (saying, next, ["Dot", "Pearl", "unexplained"].any(other => laid.contains(other)))
        == (saying, next, false)
    }
  }
}

test "eggs that I say are two hens' are never a third's" (shell: Shell) {
  entry =
    each("Mabel and Hazel laid two {shell.name} eggs", "Two {shell.name} eggs from Mabel and Hazel")
  expect evening(entry).laid == "2 {shell.name} shared"
}

test "a hen's color can still be put right" {
  expect evening("Pip lays green. A blue egg", yesterday: "Pip lays blue or green").laid
    == "1 blue Dot"
  expect evening("A blue egg", yesterday: "Pip lays blue. Pip laid a green egg").laid
    == "1 blue Dot"
}
