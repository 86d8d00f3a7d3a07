import /src/testing/facts { understood }

test "the sentence may go on about her" {
  expect understood(
    each(
      "Sue gave us her hen Pip (green)",
      "Sue gave us her hen Pip, who lays green eggs",
      "Took in Sue's hen Pip, a green layer",
      "Sue's hen Pip joined the flock and lays green",
      "Rescued Sue's hen Pip from Tom. She lays green",
      "Visited Sue and took in her hen Pip, green eggs",
    )
  ) == "Pip arrives, Pip lays green"
}

test "each bird keeps its kind" {
  expect understood("Took in Sue's hen Pip and her rooster Rex")
    == "Pip arrives, Rex comes as rooster"
  expect understood("Sue gave her chick Pip to me") == "Pip comes as too_young"
}

test "a list of them ends where other news begins" {
  expect understood("Sue gave me two of her hens, Pip and Fern, and Mabel is molting")
    == "Pip arrives, Fern arrives, Mabel molting"
  expect understood("Gave six to Sue and Pip was given to us") == "gave 6, Pip arrives"
  expect understood("Fed Sue's hens, took in Tom's hen Pip, three eggs") == "Pip arrives, +3"
}

test "a hen who's given to us doesn't leave" {
  expect understood(each("Mabel was given to us", "Sue gave Mabel to us")) == "Mabel arrives"
}

test "these words don't always bring a hen" {
  expect understood(
    each(
      "Rescued Mabel from the pond",
      "Took Dot in tonight",
      "Took in Grandma",
      "Sue gave us Christmas cake",
      "Took Sue's hen Pip in for a checkup",
      "Sue's rescued hen Pip is well",
    )
  ) == ""
  expect understood("Sue gave us her hen Pip last year") == "? other_day"
}
