import /src/testing/evenings { Evening, evening }
import /src/testing/samples { TwoToNine }

test "eggs that aren't my hens' stay out of the basket" {
  entry = each("Sue gave six eggs to us", "Got six eggs from the neighbor", "Got two duck eggs")
  expect evening(entry) == Evening { basket: 50, has_yellow: true }
}

test "however they come, eggs from elsewhere are yellow and change no figure" (count: TwoToNine) {
  var entries = List<Text>()
  for verb in ["gave", "brought", "sold", "delivered", "sent"] {
    entries.append(["Sue {verb} * to us", "The neighbor {verb} * to me today"])
  }

  entries.append([
    "* were given to us", "* were sold to me", "Sue dropped off *", "Sue picked up *",
  ])
  for source in [
    "from Sue", "from the neighbors", "from a friend", "from the market", "at the farm stand",
  ] {
    entries.append(["Got * {source}", "Picked up * {source}", "* {source}"])
  }

  for entry in entries.map(each => each.replace("*", "{count} eggs")) {
    expect (entry, evening(entry)) == (entry, Evening { basket: 50, has_yellow: true })
  }
}

test "other birds' eggs are yellow and change no figure" (count: TwoToNine) {
  for bird in ["duck", "goose", "quail", "turkey"] {
    for entry in [
      "{count} {bird} eggs",
      "Found a big {bird} egg",
      "Used {count} {bird} eggs",
      "The {bird} laid an egg",
      "Got {count} eggs from the {bird}",
    ] {
      expect (entry, evening(entry)) == (entry, Evening { basket: 50, has_yellow: true })
    }
  }
}

test "my own eggs may come from anywhere on the place" {
  entry = each(
    "Got two eggs from the coop",
    "Got two eggs from under Mabel",
    "Two eggs from Mabel and Hazel",
    "Tom collected two eggs",
    "Tom picked up two eggs from the nest box",
    "Found two eggs in the duck house",
    "Got four eggs. Dropped off two at the neighbor's",
    "Got four eggs. Tom delivered two to Sue",
    "Got four eggs. Sold two at the market",
  )
  expect evening(entry).basket == 52
}
