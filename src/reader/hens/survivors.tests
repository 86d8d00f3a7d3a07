// Writes which hens are left, or how many, and checks that they're still in the flock.
import /src/testing/diaries { last_day, new_diary, roll_call, three_hen_diary, total, yellow }

test "the hens who are left stay in the flock" {
  diary =
    three_hen_diary(["Hazel died. Only Mabel and Dot are left.", "One blue egg. One brown egg."])
  expect roll_call(diary) == "Mabel brown, Dot blue" and total(diary, :departures) == 1
  expect total(diary, :hen("Mabel")) == 1 and total(diary, :hen("Dot")) == 1
}

test "so do those who are only counted" {
  (entry, queried) = each(("We have four hens left.", ""), ("Two hens left.", "Two hens left"))
  diary = new_diary(["Dot lays blue. Bought four hens.", entry, "One blue egg."])
  expect last_day(diary).flock.size() == 5 and total(diary, :shared) == 1
  expect yellow(diary).join("") == queried
}

// The hens go in place of the star.
const survivals: List<Text> = [
  "* are left",
  "* were left",
  "* are still left",
  "* still left",
  "* are all I have left",
  "* are all we've got left",
  "Only * are left",
  "Only * left",
  "Just * left",
  "Now only * left",
  "There are * left",
  "There were * left",
  "There's only * left",
  "It's just * left",
  "We have * left",
  "We have only * left",
  "I've only got * left",
  "Got * left",
  "We had * left",
  "That leaves * left",
  "With * left",
]

const losses: List<Text> = [
  "Hazel died",
  "Lost Hazel",
  "Lost our poor hen Hazel",
  "A fox got Hazel",
  "Sold Hazel",
  "Sue bought Hazel",
  "Had to put Hazel down",
]

test "saying which hens are left, or how many, takes none out" {
  hens = each(
    "Mabel and Dot",
    "poor Mabel and Dot",
    "Mabel, Hazel and little Dot",
    "the pullets and Dot",
    "Dot",
    "two hens",
    "two of the hens",
    "a hen",
  )
  for survival in survivals.map(each => each.replace("*", hens)) {
    for entry in [survival, "{survival} today", "{survival} in the coop", "{survival}, sadly"] {
      seen = roll_call(three_hen_diary(["Bought four hens", entry]))
      expect (entry, seen) == (entry, "Mabel brown, Hazel brown, Dot blue, 4 unnamed")
    }
  }
}

test "after a loss, only the hen who was lost goes" {
  mark = each(". ", ", ", " and ", ", so ", " - ")
  for loss in losses {
    for survival in survivals + ["* left"] {
      entry = loss + mark + survival.replace("*", "Mabel and Dot")
      expect (entry, roll_call(three_hen_diary([entry]))) == (entry, "Mabel brown, Dot blue")
    }
  }
}

test "what may mean either is yellow" {
  entry = each("Two hens left", "One hen left today", "Only Mabel left", "Mabel's left")
  diary = three_hen_diary(["Bought four hens", entry])
  expect last_day(diary).flock.size() == 7 and yellow(diary).size == 1
}

test "hens who have left are still gone" {
  (entry, gone) = each(
    ("Mabel left", 1),
    ("Poor Mabel just left", 1),
    ("Only Mabel has left", 1),
    ("Mabel and Dot left", 2),
    ("Mabel and Dot have left", 2),
    ("Hazel died. Mabel left", 2),
    ("Hazel died. Mabel and Dot have left", 3),
    ("Two hens have left", 2),
    ("Two hens left the flock", 2),
  )
  diary = three_hen_diary(["Bought four hens", entry])
  expect last_day(diary).flock.size() == 7 - gone and yellow(diary) == []
}
