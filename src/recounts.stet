// Finds the counts of the basket, such as "12 eggs left". A wrong one could use up every egg, so
// only wordings that leave no doubt are listed.
import ./lots { Count }
import ./reading { Clause }
import ./vocabulary { Token }
import ./words { Sentence, Span }

pub data Found { eggs: Count, phrase: Span }

const openings: List<Text> = [
  "", "only", "we have", "we have only", "we only have", "there are", "there are only", "there is",
  "there is only",
]

const endings: List<Text> = ["left", "left in the basket", "left in the fridge"]

// The clauses are this sentence's, and `heading` is the one that ended the line before in a colon.
pub fn mark(edit clauses: List<Clause>, heading: Clause?, sentence: Sentence, entry: Str) {
  if clauses is [only] {
    is_announced = heading is some(above) and is_announcement(above)
    clauses[0].recount = count_in(only, is_announced, sentence, entry)
  } else if clauses is [first, last] and is_announcement(first) {
    found = count_in(last, true, sentence, entry) else return
    clauses[1].recount = Found { ..found, phrase: first.tokens[0].span.to(found.phrase) }
  }
}

// "Counted Sue's basket" and "counted the basket yesterday" do too, and collect no eggs either.
pub fn says_counted(clause: Clause) -> Bool {
  clause.ends_in_colon
    and ["counted", "basket"].all(key => clause.tokens.any(token => token.first.key == key))
}

fn is_announcement(clause: Clause) -> Bool {
  clause.ends_in_colon
    and clause.doubt is none
    and keys_of(clause.tokens) is ["counted", "the", "basket"]
      | ["i" | "we", "counted", "the", "basket"]
}

fn keys_of(tokens: [Token]) -> List<Str> { tokens.map(token => token.first.key[..]) }

// `is_announced` after "Counted the basket:", where the eggs need no "left".
fn count_in(clause: Clause, is_announced: Bool, sentence: Sentence, entry: Str) -> Found? {
  tokens = clause.tokens
  if clause.doubt is not none { return none }
  if not is_announced and not tokens.any(token => token.first.key is "left" | "empty") {
    return none
  }

  phrase = vocabulary.span_of(tokens)
  if keys_of(tokens) is ["the", "basket", "is", "empty"] { return Found { eggs: 0, phrase } }
  at = try tokens.find_where(token => token.term is :lot(_))
  :lot(lot) = tokens[at].term else panic("it was found so")
  :exact(eggs) = lot.amount else return none
  number = tokens[at].span
  ending = words_in(sentence, number.end, phrase.end)
  is_count = lot.is_only_eggs
    and not is_rough(entry[..number.start])
    and openings.has(words_in(sentence, phrase.start, number.start))
    and (endings.has(ending) or is_announced and ending.is_empty())
  if is_count { Found { eggs, phrase } } else { none }
}

// The sign in "~12 eggs" isn't one of the sentence's words.
fn is_rough(before: Str) -> Bool {
  ["~", "≈", "<", ">"].any(sign => before.trim_end().ends_with(sign))
}

// Returns the words in this range of the entry, in lower case and with a space between them.
fn words_in(sentence: Sentence, start: Size, end: Size) -> Text {
  rest = sentence.words[sentence.words.partition_point(word => word.span.start < start)..]
  rest[..rest.partition_point(word => word.span.start < end)].map(word => word.key).join(" ")
}
