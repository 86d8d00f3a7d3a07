import /src/testing/evenings { Evening, evening }
import /src/testing/samples { OneToThree, TwoToNine }

test "a list's last kind of bird isn't every name's" {
  entry = "Bought two hens and a rooster, Pip, Fern and Rex. Pip lays green. Fern lays white."
  expect evening("{entry} One green egg.") == Evening {
    basket: 51,
    laid: "1 green Pip",
    flock: "Pip joined, Fern joined, Rex joined, Rex a rooster",
  }
}

fn in_a_list(words: [Text]) -> Text {
  if words.size == 1 { return words[0] }
  "{words[..words.size - 1].join(", ")} and {words[words.size - 1]}"
}

test "as many names as birds go to them in order" (
  hens: OneToThree,
  others: OneToThree,
  is_first: Bool,
) {
  (bird, label) = each(("rooster", "a rooster"), ("chick", "too young"))
  (her_names, his_names): (List<Text>, List<Text>) = (["Pip", "Fern", "Ivy"], ["Rex", "Sam", "Max"])
  var kinds: List<Text> = ["{hens} hens", "{others} {bird}s"]
  var names = [copy her_names[..hens], copy his_names[..others]]
  if is_first {
    kinds.reverse()
    names.reverse()
  }

  all = names[0] + names[1]
  expected = all
    .map(name => if his_names.has(name) {
      "{name} joined, {name} {label}"
    } else {
      "{name} joined"
    })
    .join(", ")
  birds = in_a_list(kinds)
  for coming in [
    "Bought {birds}",
    "Sue gave us {birds} today",
    "{birds} arrived",
    "Bought {all.size} birds: {birds}",
  ] {
    for lead in [", ", ": ", ". Named them ", ". Their names are "] {
      entry = "{coming}{lead}{in_a_list(all)}"
      expect (entry, evening(entry)) == (entry, Evening { basket: 50, flock: expected })
    }
  }
}

test "too few names for a list add no bird that wasn't in it" (count: TwoToNine) {
  birds = "Bought {count + 1} hens and a rooster"
  expect evening("{birds}, Pip and Fern") == Evening { ..evening(birds), has_yellow: true }
  expect evening("{birds}{each(", ", " named ", ". Named him ")}Rex").flock
    == "Rex joined, Rex a rooster, {count + 1} unnamed"
}

test "a rooster at the end of their names is just one of them" {
  expect evening("Bought three hens: Pip, Fern and a rooster named Rex").flock
    == "Pip joined, Fern joined, Rex joined, Rex a rooster"
}

test "however he ends the list, the others are hens and nobody is added" (others: OneToThree) {
  hens: List<Text> = ["Pip", "Fern", "Ivy"]
  expected = hens[..others].map(name => "{name} joined, ").join("") + "Rex joined, Rex a rooster"
  for rex in ["a rooster named Rex", "a rooster, Rex", "Rex the rooster", "Rex, a rooster"] {
    entry = "Bought {others + 1} chickens: {hens[..others].join(", ")} and {rex}"
    expect (entry, evening(entry).flock) == (entry, expected)
  }

  // If the names have used up the count, he came besides them.
  besides = "Bought {others} hens: {in_a_list(hens[..others])}, and a rooster, Rex"
  expect evening(besides, yesterday: "Got a hen.").flock == "{expected}, 1 unnamed"
}
