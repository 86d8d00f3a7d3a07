import /src/flock { Flock }
import /src/testing/diaries { january }
import /src/testing/facts { understood }

test "hens may be counted without being named" {
  expect understood("Bought three new brown hens from the farm") == "3 arrive"
  expect understood("Two pullets arrived today") == "2 arrive"
  expect understood("We have five hens") == "at least 5"
  expect understood("Got two hens. A fox took one of the hens") == "2 arrive, 1 leave"
  expect understood("Got two hens. One hen died") == "2 arrive, 1 leave"
}

test "what can't be put in the flock is pointed out" {
  expect understood("Lost a hen") == "? which_hen"
  expect understood("Bought some hens") == "? how_many"
  expect understood("Bought six chicks") == "? unnamed_chicks"
  expect understood("Wish we had bought two hens") == "? uncertain"
  expect understood("Gave two hens a bath. Found a hen in the garden. Got a rooster") == ""
  expect understood("Lost our hen Mabel") == "Mabel leaves"
}

// Returns the flock after these entries, which are on the first days of January.
fn flock_after(entries: [Str]) -> Flock {
  var flock = Flock {}
  for index, entry in entries { flock = reading.read(january(index + 1), entry, flock).flock }
  flock
}

test "their names don't make more of them" {
  flock = flock_after([
    each(
      "Bought two hens, Pip and Fern",
      "Bought two hens from the farm: Pip and Fern",
      "Two hens arrived, Pip and Fern",
      "Got two hens named Pip and Fern",
      "Got two hens. Named them Pip and Fern",
      "Got two hens. Pip and Fern arrived in a box",
      "We have two hens: Pip (brown) and Fern (blue)",
      "Pip and Fern lay brown. We have two hens",
    ),
  ])
  expect flock.hens.size == 2 and flock.size() == 2
}

test "a hen who arrives later isn't one of them" {
  expect flock_after(["Got two hens", "Pip arrived"]).size() == 3
  expect flock_after(["Got two hens", "Pip is molting"]).size() == 2
}

test "nobody is credited until they've been named or have gone" {
  entries = ["Dot lays blue. Got a hen"[..], "Sold a hen"]
  expect flock_after(entries[..1]).credit(:blue, january(1)) == :shared
  expect flock_after(entries).credit(:blue, january(2)) == :shared
  expect flock_after(entries).credit(:blue, january(3)) == :hen(0)
  expect flock_after([entries[0], "Pip lays white"]).credit(:blue, january(2)) == :hen(0)
}

test "a rooster or a chick doesn't take the place of one of them" {
  bird = each("Got a rooster named Rex", "Sue gave us her rooster Rex", "A new chick, Rex")
  flock = flock_after(["Dot lays blue. Bought a hen. {bird}"])
  expect flock.size() == 3 and flock.credit(:blue, january(1)) == :shared
}

test "one of them may turn out to be a rooster, or too young" {
  expect flock_after(["Got two hens", "Rex turned out to be a rooster"]).size() == 2
  expect flock_after(["Bought two pullets, Pip and Fern. They are too young to lay"]).size() == 2
}
