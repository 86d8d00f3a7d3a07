import /src/testing/evenings { evening, is_back }

test "news that's said of a second hen too is hers as well" {
  echo = each("so is Hazel", "Hazel too", "Hazel is too", "as is Hazel")
  mark = each(", ", ", and ", ". ", "\n")
  expect is_back("Mabel is laying again{mark}{echo}", after: "Mabel and Hazel are molting.")
  expect evening("Mabel is molting{mark}{echo}").flock == "Mabel molting, Hazel molting"
  expect evening("Mabel died, I am sad{mark}{echo}").flock == "Mabel left"
}
