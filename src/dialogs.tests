import ./flock { Flock }
import ./reader/reading
import ./reader/words
import ./testing/diaries { january }

test "every sentence in the help is understood" {
  entry = examples.map(((_, text)) => text).join(" ")
  mentions = reading.read(january(7), entry, Flock {}).mentions
  expect mentions.all(mention => mention.fact is not :doubt(_))
  for sentence in words.sentences(entry) {
    expect mentions.any(mention => mention.sentence == sentence.span)
  }
}
