import /src/reader/words
import /src/testing/diaries { january }
import /src/testing/evenings { Evening, evening }
import ./lots

// Returns each list of names, when the flock has Mabel, Dot and Big Red. A new name ends in "?".
fn lists_in(entry: Str) -> List<Text> {
  var known = Flock {}
  for name in ["Mabel", "Dot", "Big Red"] { known.record(name, :arrives, january(1)) }
  words.sentences(entry)
    .map(sentence => join_names(lots.join_lots(vocabulary.tokens(sentence.words)), entry, known))
    .flat_map(singles => join_lists(singles))
    .filter_map(token => if token.term is :names(names) {
      names.map(name => shown(name)).join("+")
    } else {
      none
    })
}

fn shown(name: Name) -> Text {
  mark = if name.is_known { "" } else { "?" }
  "{name.text}{mark}{name.shells.map(shell => "/{shell.name}").join("")}"
}

test "a known name may be in any case, and a new one needs a capital" {
  expect lists_in("mabel chased big red and a moth") == ["Mabel", "Big Red"]
  expect lists_in("met Hen Solo, pip") == ["Hen Solo?"]
  expect lists_in("Olive is here. Waffles is too. Mrs. Cluck is too")
    == ["Olive?", "Waffles?", "Mrs. Cluck?"]
  expect lists_in("Wormed Mabel. Lovely day") == ["Mabel"]
}

test "names are gathered into lists" {
  expect lists_in("Mabel, Pip and Dot are here") == ["Mabel+Pip?+Dot"]
  expect lists_in("hens: Pip (blue), Ivy (Leghorn, white eggs), and Fern (a brown hen)")
    == ["Pip?/blue+Ivy?/white+Fern?"]
}

test "a list doesn't run from one clause into the next" {
  expect lists_in("six to Sue, Mabel is here") == ["Sue?", "Mabel"]
  expect lists_in("six to Sue and Bob, Mabel and Dot are here") == ["Sue?+Bob?", "Mabel+Dot"]
  expect lists_in("six to Sue, Mabel and Dot are here") == ["Sue?", "Mabel+Dot"]
  expect lists_in("Rain, Mabel and Dot are here") == ["Rain?", "Mabel+Dot"]
  expect lists_in("Rain and Mabel is here") == ["Rain?", "Mabel"]
}

test "a hen called Hope could have laid the egg" {
  expect evening("Hope lays blue eggs. A blue egg")
    == Evening { basket: 51, laid: "1 blue shared", flock: "Hope joined" }
}

test "a name that's also a word reads as any other name does" {
  name =
    each("Hope", "Wish", "Magpie", "Bear", "Hawk", "Wednesday", "Roo", "Chicken Little", "Big Bird")
  for (yesterday, entry) in [
    ("", "* lays blue eggs. A blue egg"),
    ("", "Pip and * lay green"),
    ("", "* and Pip lay green"),
    ("", "* (green) arrived"),
    ("* lays blue.", "* is molting. A blue egg"),
    ("* lays green.", "* laid an egg. An egg from *"),
    ("* lays green.", "* died"),
    ("* lays green.", "A fox got *"),
  ] {
    seen = evening(entry.replace("*", name), yesterday: yesterday.replace("*", name))
    usual = evening(entry.replace("*", "Fern"), yesterday: yesterday.replace("*", "Fern"))
    expect (entry, "{seen}") == (entry, "{usual}".replace("Fern", name))
  }
}

test "the word keeps its meaning beside a hen of that name" {
  hens = "Hope, Hawk and Sunday lay green."
  expect evening("Hope we got 3 eggs", yesterday: hens).basket == 50
  expect evening("Sunday we got 3 eggs", yesterday: hens).basket == 53
  expect evening("{each("A hawk", "Hawk", "A Hawk")} got Mabel").flock == "Mabel left"
  expect evening("A hawk got Mabel", yesterday: hens).flock.starts_with("Mabel left")
  expect evening("Pip arrived on Sunday. Bought Fern on Monday").flock == "Pip joined, Fern joined"
}
