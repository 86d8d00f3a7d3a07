import /src/testing/evenings { Evening, evening }
import /src/testing/facts { understood }
import /src/testing/samples { Layer }

test "an egg from a named hen is her color, and shows that she's laying" {
  expect understood("Mabel laid an egg") == "Mabel is laying, +1 brown"
  expect understood("Dot laid her first egg!") == "Dot is laying, +1 blue"
  expect understood(
    each("An egg from Dot", "Found Dot's egg", "Dot gave us an egg", "One from Dot")
  ) == "+1 blue, Dot is laying"
  expect understood("Mabel laid a brown, Dot a blue")
    == "Mabel is laying, +1 brown, +1 blue, Dot is laying"
}

test "her egg's color is news if it wasn't known" {
  expect understood("Pip laid a green egg") == "Pip is laying, +1 green, Pip lays green"
}

test "several hens don't say whose is which, unless they laid one each" {
  expect understood("Mabel and Dot laid a blue and a brown")
    == "Mabel is laying, Dot is laying, +1 blue, +1 brown"
  expect understood("Mabel and Dot each laid an egg")
    == "Mabel is laying, Dot is laying, +1 brown, +1 blue"
  expect understood("The girls laid five eggs") == "+5"
  expect understood("The girls gave us five eggs") == "+5"
}

test "a hen who's only near an egg didn't lay it" {
  expect understood("Used Mabel's egg") == "used 1"
  expect understood("Got an egg from Mabel's box") == "+1"
  expect understood("No eggs from Mabel") == "+0"
  expect understood("Worms everywhere. Mabel got three") == ""
  expect understood("Mabel ate two eggs") == "? what_happened"
  expect understood("A snake ate two eggs") == "? what_happened"
  expect understood("An egg from Ivy") == "? has_left"
}

test "a hen who has died may have laid today, though another has her name" {
  expect evening("One brown egg. Mabel died. Mabel arrived. She lays white eggs.")
    == Evening { basket: 51, laid: "1 brown shared", flock: "Mabel left, Mabel joined" }
  expect evening("One brown egg.", "Mabel died. Mabel arrived. She lays white eggs.").laid
    == "1 brown Hazel"
}

test "an egg that I say is one hen's is never another's" (layer: Layer, a: Shell, b: Shell) {
  (hen, one, other) = (layer.called, "one {a.name} egg", "one {b.name} egg")
  for entry in [
    "{hen} laid {one}. {hen} laid {other}",
    "{hen} laid {one}, and then she laid {other}",
    "Found {one} from {hen}, and later {other} ({hen})",
    "{hen} laid {one}. She is molting",
    "{hen} laid {one}. {hen} died. {hen} arrived. She laid {other}",
  ] {
    for credit in evening(entry).laid.split_text(", ") {
      expect (entry, credit.ends_with(hen) or credit.ends_with("shared")) == (entry, true)
    }
  }
}

test "the second hen's egg is collected too" {
  entry = each("Mabel laid an egg and so did Dot", "Mabel and Dot both laid an egg")
  expect evening(entry) == Evening { basket: 52, laid: "1 blue Dot, 1 brown shared" }
}

test "however several hens are said to have laid an egg, each has hers" {
  (a, b) = (each("Mabel", "Dot", "Pearl"), "Hazel")
  expected = evening("{a} laid an egg. {b} laid an egg")
  var entries: List<Text> = [
    "{a} and {b} both laid an egg",
    "Both {a} and {b} laid an egg",
    "{a} and {b} each laid one",
  ]
  for mark in [", ", " and ", ". "] {
    for echo in ["so did {b}", "{b} too", "{b} did too", "as did {b}"] {
      entries.push("{a} laid an egg{mark}{echo}")
    }
  }

  for entry in entries { expect (entry, evening(entry)) == (entry, expected) }
}

test "an egg from every hen isn't one egg" {
  expect evening("{each("Every hen", "Everyone", "Both", "They all")} laid an egg")
    == Evening { basket: 50, has_yellow: true }
}

test "an echo of other news adds no egg" {
  entry =
    each("Dot laid an egg. Mabel is molting. Hazel too", "An egg, Mabel is laying, and so is Hazel")
  expect evening(entry).basket == 51
}
