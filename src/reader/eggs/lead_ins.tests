import /src/testing/diaries { last_day, three_hen_diary, total, yellow }
import /src/testing/evenings { Evening, evening }
import /src/testing/facts { understood }
import /src/testing/samples { TwoToNine }

test "eggs that went out aren't collected because their verb is a clause away" {
  expect evening("Sold: 12 eggs") == Evening { basket: 38 }
  expect evening("Made a cake with flour, sugar and three eggs").laid == ""
  expect evening("Used two brown in the cake and a blue").laid == ""
}

test "a heading does what its verb would" (count: TwoToNine) {
  (heading, sentence) = each(
    ("Sold", "Sold *"),
    ("Gave away", "Gave away *"),
    ("Eggs given away", "Gave away *"),
    ("Sold to Sue today", "Sold *"),
    ("To Sue", "Gave * to Sue"),
    ("Used", "Used *"),
    ("Eggs used", "Used *"),
    ("For breakfast", "Used *"),
    ("Collected", "Collected *"),
    ("Bought", "Bought * eggs"),
    ("In the fridge", "* eggs in the fridge"),
    ("Basket", "* eggs in the basket"),
    ("Left", "* eggs left over"),
  )
  expected = evening(sentence.replace("*", "{count}"))
  for mark in [": ", " - ", ":\n", ":\n- "] {
    for eggs in ["{count}", "{count} eggs"] {
      expect (mark, eggs, evening("{heading}{mark}{eggs}")) == (mark, eggs, expected)
    }
  }
}

test "a heading covers its own list, and no more" {
  expect evening("Sold:\n- 2 brown\n- 3 blue\nOne white egg").basket == 46
  expect evening("Collected: 4, used: 2, sold: 6. Three eggs").basket == 49
}

test "eggs that may be a verb's last object are never collected" (count: TwoToNine) {
  for lead in [
    "Sold honey",
    "Gave Sue some jam, bread",
    "Made a cake with flour, sugar",
    "Ate bacon",
    "Bought milk",
    "Sue gave us jam",
    "I need flour, milk",
    "Sold six eggs at the market",
    "Used two brown in the cake",
  ] {
    for eggs in ["{count} eggs", "{count} blue"] {
      seen = evening("{lead} and {eggs}")
      expect (lead, seen) == (lead, Evening { ..evening(lead), has_yellow: true })
    }
  }

  expect evening("Made a cake ({count} eggs)") == Evening { basket: 50, has_yellow: true }
}

test "the day's eggs may still follow other news" {
  entry = each(
    "Made soup, two eggs",
    "Made soup and two eggs today",
    "Made soup and found two eggs",
    "Fed the hens and two eggs",
    "Bought feed. Two eggs",
    "Bought feed, but only two eggs",
    "Made soup, and two eggs from Dot",
    "Rain and two eggs",
    "Bought feed - two eggs",
    "Might rain - two eggs",
  )
  expect evening(entry).basket == 52
}

test "the eggs after a dish aren't collected" {
  expect evening("Baked a cake, 3 eggs") == Evening { basket: 50, has_yellow: true }
  expect evening(each("Made pancakes, collected 2 eggs", "Made soup, two brown eggs")).basket == 52
}

const dishes: List<Text> = [
  "Baked a cake",
  "Made two omelets for Sue",
  "Had pancakes",
  "Waffles",
  "Quiche for lunch",
]

test "whatever mark follows a dish, its eggs are yellow" (count: TwoToNine) {
  eggs = each("{count} eggs", "{count} brown", "{count} brown eggs and a blue")
  for dish in dishes {
    for mark in [", ", ": ", " - ", " (", ":\n"] {
      entry = "{dish}{mark}{eggs}"
      expect (entry, evening(entry)) == (entry, Evening { basket: 50, has_yellow: true })
    }
  }
}

test "the day's eggs may still follow a dish" (count: TwoToNine) {
  eggs = each(
    ", found {count} eggs",
    ", {count} eggs today",
    ", but only {count} eggs",
    ". {count} eggs",
  )
  for dish in dishes { expect (dish, understood(dish + eggs)) == (dish, "+{count}") }
}

test "eggs that went out aren't collected behind a name, a meal or a bracket" {
  sold = three_hen_diary(["Sold:\n- Sue: 12 eggs\n- Tom: 6 eggs"])
  expect total(sold, :given) == 18 and last_day(sold).basket == 2
  diary = three_hen_diary([
    each("Gave Sue, our neighbor, six eggs.", "Breakfast: 2 eggs", "Made bread (2 eggs)."),
  ])
  expect total(diary, :collected) == 20 and yellow(diary).size == 1
  expect total(three_hen_diary(["Morning: 2 eggs"]), :collected) == 22
}

test "a heading covers its list whoever each line names" (a: TwoToNine, b: TwoToNine) {
  (first, second) = each(("Sue", "Tom"), ("Mrs Smith", "the neighbors"), ("Dot", "market"))
  for mark in [": ", " - ", ", ", " ("] {
    for eggs in [" eggs", " brown eggs"] {
      entry = "Sold:\n- {first}{mark}{a}{eggs}\n- {second}{mark}{b}{eggs}\nGot one egg"
      diary = three_hen_diary([entry])
      expect (entry, total(diary, :given), total(diary, :collected)) == (entry, a + b, 21)
    }
  }
}

test "whatever stands between, eggs that went out leave the basket or are yellow" (
  count: TwoToNine,
) {
  eggs = each("{count} eggs", "{count} brown eggs and a blue")
  for lead in [
    "Gave Sue, our neighbor, *",
    "Gave Sue, a friend, * today",
    "Gave my sister, Ann, *",
    "Sold Tom, who lives next door, * this morning",
    "Gave Sue - our neighbor - *",
    "Gave Sue, *",
    "Breakfast: *",
    "Lunch - *",
    "Dinner, *",
    "Supper *",
    "Brunch (*)",
    "Breakfast\n*",
    "Sunday breakfast: *",
    "Breakfast today: *",
    "Had lunch: *",
    "Breakfast: toast, bacon and *",
    "Breakfast:\n- toast\n- *",
    "For breakfast, *",
    "Made bread (*)",
    "Baked a pie: *",
    "Made pasta - *",
    "Made bread (flour, milk, *)",
    "Made bread:\n- flour\n- *",
    "Gave Sue a present (*)",
    "Gave Sue some (*)",
    "Sold: honey, *",
    "Sold: Sue: 3 eggs, Tom: *",
    "Sold:\nSue: 3 eggs\nTom: *",
    "Sold 18 eggs:\n- Sue: 3 eggs\n- Tom: *",
  ] {
    entry = lead.replace("*", eggs)
    diary = three_hen_diary([entry])
    is_noted = total(diary, :used) + total(diary, :given) >= count or not yellow(diary).is_empty()
    expect (entry, total(diary, :collected), is_noted) == (entry, 20, true)
  }
}

test "the day's eggs may still follow a gift, a meal or a chore" (count: TwoToNine) {
  for lead in [
    "Morning: *",
    "After breakfast: *",
    "At lunch, *",
    "Lunchtime: *",
    "Lunch was late. *",
    "Lunch: soup. *",
    "Lunch: soup, evening: *",
    "Breakfast, then found *",
    "Gave Sue a lift, *",
    "Gave Dot a bath - *",
    "Fed the hens (*)",
    "Sold the tractor, *",
    "Made a perch - * today",
    "Sold:\nSue: 3 eggs\nEvening: *",
    "Sold:\nSue: 3 eggs\nDot: *",
    "Sold 3, evening: *",
  ] {
    entry = lead.replace("*", "{count} eggs")
    expect (entry, total(three_hen_diary([entry]), :collected)) == (entry, 20 + count)
  }
}
