// Writes that a hen has stopped laying or begun again, and checks who could have laid.
import /src/testing/evenings { evening, is_back, is_still_laying }

test "laying less, or differently, isn't a break" {
  verb = each("isn't laying", "is not laying", "stopped laying", "has quit laying")
  for manner in ["much", "well", "as often", "regularly", "soft eggs", "big eggs", "so early"] {
    expect (manner, is_still_laying("Mabel {verb} {manner}")) == (manner, true)
  }
}

expect is_still_laying(
  each(
    "Mabel was a tiny chick once",
    "Mabel was a chick",
    "Mabel is a rooster magnet",
    "Mabel is too young to retire",
  )
)

test "a hen whose molt has ended could have laid the egg" {
  expect is_still_laying(
    each("Mabel is molting. Mabel's molt has ended", "Mabel is missing. Mabel is back home")
  )
}

test "however the end of a break is put, it ends" {
  var endings: List<Text> = [
    "Mabel is through molting",
    "Mabel is finally through her molt",
    "Mabel is over her molt",
    "Mabel has recovered from her molt",
    "Mabel is broody no more",
    "Mabel lays again",
    "Mabel has come back into lay",
  ]
  for link in ["is", "has", "is finally", "has now"] {
    for end in ["over", "ended", "finished", "done"] { endings.push("Mabel's molt {link} {end}") }
  }

  for ending in endings {
    expect (ending, is_back(ending, after: "Mabel is molting.")) == (ending, true)
  }
}

expect is_back("Mabel is a hen after all", after: "Mabel is a rooster.")

test "a break that hasn't ended goes on" {
  news = each(
    "Mabel's molt is nearly over",
    "Mabel's molt isn't done",
    "Mabel is going through her molt",
  )
  expect evening(news, yesterday: "Mabel is molting.").flock == "Mabel molting"
}

test "what may put a hen back among the layers is yellow if it doesn't" {
  for news in ["Everyone is laying again", "The girls are all laying", "Both are laying again"] {
    expect evening(news, yesterday: "Mabel is molting.").has_yellow and not evening(news).has_yellow
  }

  for news in [
    "Found Mabel in the hedge",
    "Mabel's back",
    "Got Mabel back",
    "Looked for Mabel. Found her",
  ] {
    expect evening(news, yesterday: "Mabel is missing.").has_yellow and not evening(news).has_yellow
  }
}

test "a break goes on while she lays nothing" {
  verb = each("laid", "has laid", "is laying", "still laid")
  for nothing in ["no eggs", "0 eggs", "zero", "nothing", "none today", "down in the straw"] {
    expect (nothing, evening("Dot {verb} {nothing}", yesterday: "Dot is molting.").flock)
      == (nothing, "Dot molting")
  }
}
