// Finds the counts of the basket, such as "12 eggs left". A wrong one could use up every egg, so
// only wordings that leave no doubt are listed.
import ./lots { Count }
import ./reading { Clause }
import ./vocabulary
import ./words { Sentence, Span }

pub data Found { eggs: Count, phrase: Span }

const openings: List<Text> = [
  "", "only", "we have", "we have only", "we only have", "there are", "there are only", "there is",
  "there is only",
]

const endings: List<Text> = ["left", "left in the basket", "left in the fridge"]

// The clauses are this sentence's.
pub fn mark(edit clauses: List<Clause>, sentence: Sentence, entry: Str) {
  if clauses.size == 1 { clauses[0].recount = count_in(clauses[0], sentence, entry) }
}

fn count_in(clause: Clause, sentence: Sentence, entry: Str) -> Found? {
  tokens = clause.tokens
  if clause.doubt is not none or not tokens.any(token => token.first.key == "left") { return none }
  at = try tokens.find_where(token => token.term is :lot(_))
  :lot(lot) = tokens[at].term else panic("it was found so")
  :exact(eggs) = lot.amount else return none
  (phrase, number) = (vocabulary.span_of(tokens), tokens[at].span)
  is_count = lot.is_only_eggs
    and not is_rough(entry[..number.start])
    and openings.has(words_in(sentence, phrase.start, number.start))
    and endings.has(words_in(sentence, number.end, phrase.end))
  if is_count { Found { eggs, phrase } } else { none }
}

// The sign in "~12 eggs" isn't one of the sentence's words.
fn is_rough(before: Str) -> Bool {
  ["~", "≈", "<", ">"].any(sign => before.trim_end().ends_with(sign))
}

// Returns the words in this range of the entry, in lower case and with a space between them.
fn words_in(sentence: Sentence, start: Size, end: Size) -> Text {
  rest = sentence.words[sentence.words.partition_point(word => word.span.start < start)..]
  rest[..rest.partition_point(word => word.span.start < end)].map(word => word.key).join(" ")
}
