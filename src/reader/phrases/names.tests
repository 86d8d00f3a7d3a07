import /src/reader/words
import /src/testing/diaries { january }
import ./lots

// Returns each list of names, when the flock has Mabel, Dot and Big Red. A new name ends in "?".
fn lists_in(entry: Str) -> List<Text> {
  var known = Flock {}
  for name in ["Mabel", "Dot", "Big Red"] { known.record(name, :arrives, january(1)) }
  words.sentences(entry)
    .map(sentence => join_names(lots.join_lots(vocabulary.tokens(sentence.words)), entry, known))
    .flat_map(singles => join_lists(singles))
    .filter_map(token => if token.term is :names(names) {
      names.map(name => shown(name)).join("+")
    } else {
      none
    })
}

fn shown(name: Name) -> Text {
  mark = if name.is_known { "" } else { "?" }
  "{name.text}{mark}{name.shells.map(shell => "/{shell.name}").join("")}"
}

test "a known name may be in any case, and a new one needs a capital" {
  expect lists_in("mabel chased big red and a moth") == ["Mabel", "Big Red"]
  expect lists_in("met Hen Solo, pip") == ["Hen Solo?"]
  expect lists_in("Olive is here. Waffles is too. Mrs. Cluck is too")
    == ["Olive?", "Waffles?", "Mrs. Cluck?"]
  expect lists_in("Wormed Mabel. Lovely day") == ["Mabel"]
}

test "names are gathered into lists" {
  expect lists_in("Mabel, Pip and Dot are here") == ["Mabel+Pip?+Dot"]
  expect lists_in("hens: Pip (blue), Ivy (Leghorn, white eggs), and Fern (a brown hen)")
    == ["Pip?/blue+Ivy?/white+Fern?"]
}

test "a list doesn't run from one clause into the next" {
  expect lists_in("six to Sue, Mabel is here") == ["Sue?", "Mabel"]
  expect lists_in("six to Sue and Bob, Mabel and Dot are here") == ["Sue?+Bob?", "Mabel+Dot"]
  expect lists_in("six to Sue, Mabel and Dot are here") == ["Sue?", "Mabel+Dot"]
  expect lists_in("Rain, Mabel and Dot are here") == ["Rain?", "Mabel+Dot"]
  expect lists_in("Rain and Mabel is here") == ["Rain?", "Mabel"]
}
