import /src/flock { Flock }
import /src/testing/diaries { january }
import /src/testing/evenings { Evening, evening }
import /src/testing/facts { understood }
import /src/testing/samples { TwoToNine }

test "hens may be counted without being named" {
  expect understood("Bought three new brown hens from the farm") == "3 arrive"
  expect understood("Two pullets arrived today") == "2 arrive"
  expect understood("We have five hens") == "at least 5"
  expect understood("Got two hens. A fox took one of the hens") == "2 arrive, 1 leave"
  expect understood("Got two hens. One hen died") == "2 arrive, 1 leave"
}

test "what can't be put in the flock is pointed out" {
  expect understood("Lost a hen") == "? which_hen"
  expect understood("Bought some hens") == "? how_many"
  expect understood("Bought six chicks") == "? unnamed_chicks"
  expect understood("Wish we had bought two hens") == "? uncertain"
  expect understood("Gave two hens a bath. Found a hen in the garden. Got a rooster") == ""
  expect understood("Lost our hen Mabel") == "Mabel leaves"
}

// Returns the flock after these entries, which are on the first days of January.
fn flock_after(entries: [Str]) -> Flock {
  var flock = Flock {}
  for index, entry in entries { flock = reading.read(january(index + 1), entry, flock).flock }
  flock
}

test "their names don't make more of them" {
  flock = flock_after([
    each(
      "Bought two hens, Pip and Fern",
      "Bought two hens from the farm: Pip and Fern",
      "Two hens arrived, Pip and Fern",
      "Got two hens named Pip and Fern",
      "Got two hens. Named them Pip and Fern",
      "Got two hens. Pip and Fern arrived in a box",
      "We have two hens: Pip (brown) and Fern (blue)",
      "Pip and Fern lay brown. We have two hens",
    ),
  ])
  expect flock.hens.size == 2 and flock.size() == 2
}

test "a hen who arrives later isn't one of them" {
  expect flock_after(["Got two hens", "Pip arrived"]).size() == 3
  expect flock_after(["Got two hens", "Pip is molting"]).size() == 2
}

test "nobody is credited until they've been named or have gone" {
  entries = ["Dot lays blue. Got a hen"[..], "Sold a hen"]
  expect flock_after(entries[..1]).credit(:blue, january(1)) == :shared
  expect flock_after(entries).credit(:blue, january(2)) == :shared
  expect flock_after(entries).credit(:blue, january(3)) == :hen(0)
  expect flock_after([entries[0], "Pip lays white"]).credit(:blue, january(2)) == :hen(0)
}

test "a rooster or a chick doesn't take the place of one of them" {
  bird = each("Got a rooster named Rex", "Sue gave us her rooster Rex", "A new chick, Rex")
  flock = flock_after(["Dot lays blue. Bought a hen. {bird}"])
  expect flock.size() == 3 and flock.credit(:blue, january(1)) == :shared
}

test "one of them may turn out to be a rooster, or too young" {
  expect flock_after(["Got two hens", "Rex turned out to be a rooster"]).size() == 2
  expect flock_after(["Bought two pullets, Pip and Fern. They are too young to lay"]).size() == 2
}

test "hens that I bought online could have laid the egg" {
  expect evening("Bought two hens online. One blue egg.")
    == Evening { basket: 51, laid: "1 blue shared", flock: "2 unnamed" }
}

test "saying how or where hens were bought doesn't keep them out" {
  hens = each("a hen", "two hens", "three red pullets")
  for how in [
    "online", "locally", "cheap", "online from a farm", "online yesterday", "in town",
    "on Craigslist", "on Tuesday", "off Sue", "with the egg money", "too",
  ] {
    for verb in ["Bought", "We adopted", "Sue sold us"] {
      expect (how, evening("{verb} {hens} {how}")) == (how, evening("Bought {hens}"))
    }
  }

  for entry in ["Got {hens} online", "Sue gave us {hens} unexpectedly", "{hens} arrived safely"] {
    expect (entry, evening(entry)) == (entry, evening("Bought {hens}"))
  }
}

test "a breed that the diary doesn't know isn't passed over" {
  expect evening("Bought two ISA Browns") == Evening { basket: 50, has_yellow: true }
}

test "a count of anything unknown with a capital is yellow, however it comes" {
  count = each("a", "two", "11", "a pair of", "two more", "three young")
  for breed in ["ISA Browns", "ISA browns", "Welsummers", "Cream Legbars", "Black Copper Zorks"] {
    for coming in [
      "Bought *",
      "Bought * online",
      "Got * from the farm",
      "Adopted * today",
      "Sue gave us *",
      "* arrived",
      "Bought *, Pip and Fern",
    ] {
      entry = coming.replace("*", "{count} {breed}")
      expect (entry, evening(entry)) == (entry, Evening { basket: 50, has_yellow: true })
    }
  }
}

test "the hens that I bought don't arrive twice" {
  expect evening("Bought two hens. The two hens arrived at noon.")
    == Evening { basket: 50, flock: "2 unnamed" }
}

test "pointing back to hens never adds any" (count: TwoToNine) {
  again = each(
    "The {count} hens arrived at noon",
    "Those {count} new pullets joined the flock",
    "Our {count} red hens arrived safely",
    "Picked up the {count} hens",
    "Brought home the {count} hens at noon",
    "One of the hens arrived late",
  )
  for coming in [
    "Bought {count} hens",
    "Sue gave us {count + 1} hens",
    "Got {count} hens, Pip and Fern",
  ] {
    expect (coming, evening("{coming}. {again}")) == (coming, evening(coming))

    // The next day they may be others.
    expect (coming, evening(again, yesterday: coming))
      == (coming, Evening { ..evening("", yesterday: coming), has_yellow: true })
  }
}

test "hens that I was given could have laid the egg" {
  expect evening(each("Sue gave us two hens. A blue egg", "Bought two red hens. A blue egg"))
    == Evening { basket: 51, laid: "1 blue shared", flock: "2 unnamed" }
}

const comings: List<Text> = [
  "Bought *",
  "Got * from the store",
  "Picked up * at the farm",
  "* arrived",
  "Sue gave us *",
  "Sue gave * to us",
  "Tom bought me *",
  "Sue brought us *",
  "We were given *",
  "* were given to us",
  "Rescued *",
  "We took in *",
  "Inherited *",
]

const kinds: List<Text> = [
  "hens",
  "red hens",
  "laying hens",
  "broody hens",
  "fluffy black pullets",
  "ex-battery hens",
  "point-of-lay pullets",
  "rescue hens",
  "big red Leghorns",
  "Red Star hens",
]

test "however hens come and whatever they're like, they're counted" {
  count = each(("two", 2), ("11", 11), ("a dozen", 12))
  for coming in comings {
    for kind in kinds {
      entry = coming.replace("*", "{count.0} {kind}")
      expect (entry, evening(entry)) == (entry, Evening { basket: 50, flock: "{count.1} unnamed" })
    }
  }
}

test "it doesn't matter whose they were" {
  coming = each("Sue gave us", "Sue brought me", "We were given", "Rescued", "We took in")
  expect evening("{coming} two of {each("her", "Sue's", "the neighbors'")} hens").flock
    == "2 unnamed"
}

test "a chicken that can't lay, or one that was here already, isn't a newcomer" {
  entry = each(
    "Bought a roast chicken",
    "Sue gave us a ceramic hen",
    "Bought two chicken feeders",
    "Rescued a hen from the netting",
    "Took two hens to the vet",
    "Got a shock the hens were out",
  )
  expect evening(entry).flock == ""
}
