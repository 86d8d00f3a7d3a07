import /src/readings

test "every phrase is in a recorded reading" {
  keys = readings.entries()
    .flat_map(entry => words.sentences(entry))
    .flat_map(sentence => sentence.words.map(word => word.key))
  recorded = " {keys.join(" ")} "
  phrases = phrase_lists.flat_map(((_, list)) => list.split('|').map(phrase => Text(phrase)))
  expect phrases.filter(phrase => not recorded.contains(" {phrase} ")) == []
}
