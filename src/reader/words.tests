fn keys(entry: Str) -> List<Text> {
  sentences(entry).map(sentence => sentence.words.map(word => word.key).join(" "))
}

expect keys("Two eggs, at last! Rain\nMrs. Cluck sulked")
  == ["two eggs , at last", "rain", "mrs cluck sulked"]

expect keys("Zoë’s molting; she isn’t laying") == ["zoë 's molting", "she isn't laying"]
expect keys("twenty-four eggs - $3.50 at 6:30.") == ["twenty four eggs : $3.50 at 6:30"]
expect keys("Dot (blue) & 'Pip'") == ["dot ( blue ) and pip"]
expect keys("rain [3 eggs. [or 4] maybe] and sun [unclosed") == ["rain and sun"]
expect keys(" ...\n") == []
expect sentences("Two eggs? Yes").map(sentence => sentence.is_question) == [true, false]

test "words are in order, and each is a part of its sentence" (entry: Text) {
  var end = 0
  for sentence in sentences(entry) {
    for word in sentence.words {
      expect end <= word.span.start and sentence.span.to(word.span) == sentence.span
      expect not word.span.text_in(entry).is_empty()
      end = word.span.end
    }
  }
}
