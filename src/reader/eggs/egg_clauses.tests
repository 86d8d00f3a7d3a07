import /src/flock { Flock }
import /src/testing/diaries { january }
import /src/testing/facts { understood }

test "eggs that were collected" {
  expect understood("two brown eggs and a blue") == "+2 brown, +1 blue"
  expect understood("2 brown 1 blue") == "+2 brown, +1 blue"
  expect understood("Cold morning, but we still got 3 eggs.") == "+3"
  expect understood("There were four eggs in the nest box") == "+4"
  expect understood("Three eggs under the hedge!") == "+3"
  expect understood("Five eggs collected") == "+5"
  expect understood("Collected 3 this morning and 2 tonight") == "+3, +2"
  expect understood("Found one in the run, then two more") == "+1, +2"
  expect understood("Eggs today: 4") == "+4"
  expect understood("Collected the eggs, 3 brown and a white") == "+3 brown, +1 white"
  expect understood("First green egg today!") == "+1 green"
  expect understood("When I looked I found six eggs which is a record") == "+6"
  expect understood("No eggs today") == "+0"
}

test "eggs that were used" {
  expect understood("Baked a cake with three eggs") == "used 3"
  expect understood("Made a three egg omelet") == "used 3"
  expect understood("Had two eggs for breakfast") == "used 2"
  expect understood("We had two scrambled eggs") == "used 2"
  expect understood("Four eggs in the quiche") == "used 4"
  expect understood("Two eggs have been used") == "used 2"
  expect understood("Used two brown, one blue and a white") == "used 2, used 1, used 1"
  expect understood("Boiled the blue egg. Dropped one.") == "used 1, used 1"
  expect understood("Used three of yesterday's eggs") == "used 3"
}

test "eggs that were given away" {
  expect understood("gave six away") == "gave 6"
  expect understood("Gave the neighbors half a dozen") == "gave 6"
  expect understood("Gave Sue a dozen eggs for her birthday") == "gave 12"
  expect understood("Sold two dozen at the market") == "gave 24"
  expect understood("gave two to Sue and four to Bob") == "gave 2, gave 4"
  expect understood("Took a dozen eggs to work") == "gave 12"
  expect understood("Six eggs went to the food bank") == "gave 6"
  expect understood("Six eggs to Sue") == "gave 6"
}

test "a verb doesn't spill over onto the next clause's eggs" {
  expect understood("gave six away, two brown eggs and a blue") == "gave 6, +2 brown, +1 blue"
  expect understood("used 2, 3 eggs today") == "used 2, +3"
  expect understood("Used two eggs. Three brown.") == "used 2, +3 brown"
  expect understood("collected 5 eggs used 2") == "+5, used 2"
  expect understood("3 eggs and two eggs for lunch") == "+3, used 2"
}

test "what may not have happened today isn't counted" {
  expect understood("Hope we'll have 3 eggs") == "? uncertain"
  expect understood("I would have used 3 brown and a blue") == "? uncertain, ? uncertain"
  expect understood("Never sold the dozen eggs") == "? uncertain"
  expect understood("Two eggs were not used") == "? uncertain"
  expect understood("Was it three eggs?") == "? uncertain"
  expect understood("Yesterday I collected 3 and used 2") == "? other_day, ? other_day"
  expect understood("5 eggs yesterday, 4 eggs today") == "? other_day, +4"
  expect understood("We got 200 eggs this year") == "? other_day"
}

test "what isn't plain is pointed out" {
  expect understood("Gave away a few eggs") == "? how_many"
  expect understood("Gave some away") == "? how_many"
  expect understood("Got 3 eggs and ate them") == "+3, ? how_many"
  expect understood("Only one today") == "? maybe_not_eggs"
  expect understood("Used the rest") == "? how_many"
  expect understood("Collected the eggs") == "? how_many"
  expect understood("Gave the twins two eggs each") == "? how_many"
  expect understood("2000000 eggs") == "? too_large"
  expect understood("The recipe calls for 3 eggs") == "? what_happened"
  expect understood("Found two cracked eggs") == "? what_happened"
  expect understood("Two eggs hatched") == "? what_happened"
  expect understood("12 eggs left over") == "? stock"
  expect understood("Sue gave us six eggs") == "? stock"
  expect understood("Got a dozen eggs from the store") == "? stock"
  expect understood("Saw three rats, got one") == "? maybe_not_eggs"
}

test "eggs beside a comparison are still counted" {
  expect understood(
    each(
      "Got two more eggs earlier than usual",
      "Got two eggs less than an hour later",
      "Got two more eggs in less than an hour",
      "Got two eggs, more than yesterday",
      "Got two eggs more quickly than usual",
      "Got two eggs rather than five",
      "Two eggs, one fewer",
      "Two eggs, 28° overnight",
      "Two eggs, 28 degrees overnight",
    )
  ) == "+2"
}

test "the rest of a diary is left alone" {
  expect understood(
    each(
      "Got up at 6, gave them two scoops of feed",
      "Used 3 bales of straw",
      "Painted the coop a nice blue",
      "It was 5 below, then 12",
      "I love eggs",
      "The blue egg was huge",
      "Had a lovely day",
      "[used 3 eggs]",
    )
  ) == ""
}

test "a phrase covers the words that it was read from" {
  entry = "Rain. Two brown eggs and a blue, so I gave six away to Sue."
  mentions = reading.read(january(7), entry, Flock {}).mentions
  expect mentions.map(mention => Text(mention.phrase.text_in(entry)))
    == ["Two brown eggs", "a blue", "gave six away"]
  expect mentions[2].sentence.text_in(entry)
    == "Two brown eggs and a blue, so I gave six away to Sue"
}
