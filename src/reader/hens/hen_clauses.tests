import /src/testing/facts { understood }

test "the spec's own sentence" {
  expect understood("two brown eggs and a blue, Mabel is molting, gave six away")
    == "+2 brown, +1 blue, Mabel molting, gave 6"
}

test "arrivals" {
  expect understood("Pip arrived today") == "Pip arrives"
  expect understood("Pip, Fern and Hen Solo joined the flock")
    == "Pip arrives, Fern arrives, Hen Solo arrives"
  expect understood("Brought home Pip and Fern from the farm") == "Pip arrives, Fern arrives"
  expect understood("Got Olive (green)") == "Olive arrives, Olive lays green"
  expect understood("Our hens are Pip and Fern") == "Pip is here, Fern is here"
  expect understood("Flock: Pip, Fern") == "Pip is here, Fern is here"
  expect understood("A Buff Orpington named Pip") == "Pip is here"
  expect understood("Pip, a brown layer, arrived") == "Pip lays brown, Pip arrives"
  expect understood("Ivy came back!") == "Ivy returns"
}

test "departures" {
  expect understood(
    each(
      "Mabel died last night",
      "Poor Mabel passed away yesterday",
      "A fox got Mabel",
      "Mabel was killed by a hawk",
      "We lost Mabel to a raccoon",
      "Gave Mabel away",
      "Gave Mabel to Sue",
      "Sold Mabel",
      "Mabel has been rehomed",
      "Mabel went missing",
      "Mabel went to live with Sue",
      "Mabel left today",
      "Found Mabel dead in the run",
    )
  ) == "Mabel leaves"
}

test "shell colors" {
  expect understood("Pip lays big green eggs") == "Pip lays green"
  expect understood("Pip lays a white egg every morning") == "Pip lays white"
  expect understood("Pip is a blue egg layer") == "Pip lays blue"
  expect understood("Pip and Fern lay white") == "Pip lays white, Fern lays white"
  expect understood("Pip lays blue or green eggs") == "Pip lays any"
  expect understood("Pip lays blue and green eggs") == "Pip lays any"
  expect understood("Pip lays pink, Fern white") == "Pip lays pink, Fern lays white"
  expect understood("Pip's eggs are blue") == "Pip lays blue"
  expect understood("New hen Pip, white eggs") == "Pip is here, Pip lays white"
  expect understood("Pip arrived. She lays cream eggs.") == "Pip arrives, Pip lays cream"
  expect understood("Bought Pip, who lays pink") == "Pip arrives, Pip lays pink"
  expect understood("Pip is a brown hen") == "Pip is here"
}

test "breaks" {
  expect understood("mabel's moulting") == "Mabel molting"
  expect understood("Mabel has gone into a hard molt") == "Mabel molting"
  expect understood("Mabel and Dot have both gone broody") == "Mabel broody, Dot broody"
  expect understood("Mabel stopped laying") == "Mabel resting"
  expect understood("Mabel isn't laying") == "Mabel resting"
  expect understood("Mabel hasn't laid for weeks") == "Mabel resting"
  expect understood("Mabel is molting, so is Dot") == "Mabel molting, Dot molting"
  expect understood("Two eggs Mabel is molting") == "+2, Mabel molting"
  expect understood("Rex turned out to be a rooster") == "Rex rooster"
  expect understood("A chick named Pip") == "Pip comes as too_young"
  expect understood("Mabel is molting but still laying") == "Mabel molting, Mabel is laying"
}

test "the end of a break" {
  expect understood(
    each(
      "Mabel is laying again",
      "Mabel is back to laying",
      "Mabel has finished molting",
      "Mabel's molt is over",
      "Mabel is no longer broody",
      "Mabel isn't broody anymore",
      "Mabel laid today",
    )
  ) == "Mabel is laying"
}

test "news that can't be relied on is pointed out" {
  expect understood("I think Mabel is molting") == "? uncertain"
  expect understood("Is Mabel broody?") == "? uncertain"
  expect understood("A hawk nearly got Dot") == "? uncertain"
  expect understood("Pip arrives tomorrow") == "? other_day"
  expect understood("Mabel was broody last year") == "? other_day"
  expect understood("Ivy was a white layer") == "? has_left"
  expect understood("The hens are molting") == "? which_hen"
  expect understood("Bad molt") == "? which_hen"
  expect understood("pip is broody") == "? which_hen"
}

test "other talk of hens and people changes nothing" {
  expect understood(
    each(
      "Gave Mabel a bath",
      "Took Mabel to the vet",
      "Mabel lost her tail feathers",
      "Mabel killed a mouse",
      "Mabel left the nest",
      "Mabel isn't molting",
      "Mabel isn't laying in the box",
      "Mabel didn't lay today",
      "Mabel's sister died",
      "Got Mabel from the hedge",
      "Called Sue",
      "Let the girls out",
      "Love the brown layers",
      "Nothing laid",
      "Keeps laying",
      "Mabel was broody in June",
      "Rain, the hens stayed in",
      "Fed Mabel and the rooster",
      "Wormed Mabel and came home",
      "Mabel jumped off the nest and left",
      "Mabel left in a huff",
      "Met a dog named Rex",
      "Sue has a rooster",
      "Sue arrived with cake",
      "Uncle Joe died",
      "Snow arrived overnight",
      "Fed the hens, Sue came over",
      "Fed the hens, Sue is ill",
      "Bought Sue a present",
    )
  ) == ""
}
