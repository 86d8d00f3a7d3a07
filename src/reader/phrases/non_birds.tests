import /src/testing/evenings { evening }
import /src/testing/facts { understood }

// Ways to bring in a new name. It goes in place of the star.
const arrivals: List<Text> = [
  "The vet gave me *",
  "Sue gave us * for Mabel",
  "Sue left me *",
  "I was given *",
  "* was given to me",
  "Got * from the farm",
  "Bought *",
  "Brought home * today",
  "Added *",
  "* arrived",
]

test "a medicine, a feed or a holiday doesn't join the flock" {
  thing = each("Baytril", "Corid", "Amoxicillin", "Purina Layena", "Covid", "Christmas")
  for frame in arrivals {
    expect (frame, understood(frame.replace("*", "Pip"))) != (frame, "")
    expect (frame, understood("{frame.replace("*", thing)}. 3 eggs"))
      == (frame, "? maybe_not_a_hen, +3")
  }
}

test "nor does another animal" {
  animal = each("Rex the dog", "Rex, a puppy,", "our cat Rex", "a goat named Rex")
  for frame in arrivals + ["Took in *", "Adopted *", "* joined us", "* is molting"] {
    expect (frame, understood(frame.replace("*", animal)).contains("Rex")) == (frame, false)
  }
}

test "nor does what the hens were fed, or someone who lays something else" {
  expect understood(
    each(
      "Fed the hens Scratch",
      "Fed our chickens Purina and Scratch",
      "Tom laid the patio",
      "Tom is laying the floor",
    )
  ) == ""
}

test "a name that comes from the vet is queried" {
  expect understood(
    each(
      "The vet gave me Zylox",
      "The vet gave me Zylox for the hens",
      "Dr. Smith gave us Zylox",
      "Zylox was given to me by the vet",
      "Got Zylox from the pharmacy",
    )
  ) == "? maybe_not_a_hen"
  expect understood("The vet gave me Zylox. She is molting") == "? maybe_not_a_hen, ? which_hen"
}

test "a hen may have any name, and come from anyone" {
  name = each("Clover", "Corid", "Christmas")
  for frame in [
    "The vet gave me her hen *",
    "The vet gave me a pullet named *",
    "The vet gave me *, her old hen",
    "The vet gave me * (blue)",
    "The vet gave me *, a blue layer",
    "The vet gave me two hens, * and Fern",
    "Got a hen. Named her *",
    "* lays blue",
    "* is a hen",
    "* is molting",
    "Flock: Pip, *, Fern",
    "* and Pip lay blue",
  ] {
    expect (frame, understood(frame.replace("*", name)).contains(name)) == (frame, true)
  }
}

test "she joins once she's said to lay, or if she was rescued" {
  expect understood("The vet gave me Clover. She lays blue")
    == "? maybe_not_a_hen, Clover lays blue"
  expect understood("Rescued Clover from the vet") == "Clover arrives"
  expect understood("Went to the vet and Sue gave us Clover") == "Clover arrives"
  expect understood("Bought Easter and Fern") == "? maybe_not_a_hen, Fern arrives"
  expect understood("Got Pip, the dog is jealous") == "Pip arrives"
}

test "a later she isn't the medicine" {
  expect understood("Mabel is on Baytril. She laid an egg") == "+1"
  expect understood("The vet gave me {each("Baytril", "Zylox")}. She laid an egg")
    == "? maybe_not_a_hen, +1"
  expect understood("The vet gave me Baytril. She lays brown") == "? maybe_not_a_hen, ? whose_color"
}

test "a dog or a rooster that's named in the next sentence isn't a laying hen" {
  expect evening("Got a dog. Named him Rex").flock == ""
  expect evening("Bought a hen. Got a rooster. Named him Rex").flock
    == "Rex joined, Rex a rooster, 1 unnamed"
}

test "a name in the next clause or sentence reads as it does in the same one" {
  (creature, pronoun) = each(
    ("a dog", "him"),
    ("a new puppy", "her"),
    ("a goat", "her"),
    ("a rooster", "him"),
    ("a chick", "her"),
    ("a hen", "her"),
  )
  expected = evening("Got {creature} named Rex", yesterday: "Bought a hen.").flock
  for mark in [", ", " and ", ". ", ".\n", ". It rained. "] {
    for naming in ["named {pronoun} Rex", "we named {pronoun} Rex", "the name is Rex"] {
      entry = "Got {creature}{mark}{naming}"
      expect (entry, evening(entry, yesterday: "Bought a hen.").flock) == (entry, expected)
    }
  }
}

test "a hen keeps her name when other creatures come up" {
  expect evening("Bought a hen and a rooster. Named her Pip").flock == "Pip joined"
  expect evening("Bought a hen. Fed the rooster. Named her Pip").flock == "Pip joined"
  expect evening("Fed the dog. Bought a hen. Named her Pip").flock == "Pip joined"
  expect evening("Bought a hen. The dog barked. Named her Pip").has_yellow
}
