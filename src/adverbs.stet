// Finds words such as "quickly" and "online", which only say how something was done. Any other
// unknown word after a count may be what it counts, as in "a blue bucket".
import ./vocabulary { Token, ends_clause, term_at }

const plain_adverbs = "online outside inside outdoors indoors fast late cheap secondhand"

// These end in "ly" too, but they're things, or they say how often, when or whether.
const false_adverbs = "jelly holly belly lolly dolly lily family supply assembly daily weekly monthly yearly nightly normally typically generally regularly occasionally mostly rarely recently lately previously possibly hopefully supposedly likely"

// Says whether there's one at this position, with no noun after it.
pub fn is_at(tokens: [Token], at: Size) -> Bool {
  token = tokens.get(at) else return false
  if token.term is not :other { return false }
  (key, next) = (token.first.key, term_at(tokens, at + 1))
  is_adverb = plain_adverbs.words().has(key)
    or key.ends_with("ly") and not false_adverbs.words().has(key) and not is_insect(key)
  is_adverb
    and (ends_clause(next)
      or next is :preposition | :to | :recipient | :meal | :today | :recently | :other_day)
}

fn is_insect(word: Str) -> Bool { word.ends_with("fly") and word != "briefly" }

// Leaves out those after birds who are bought or sold. After other verbs they may matter, as in
// "found two hens outside" and "lost Mabel briefly".
pub fn drop_after_birds(take tokens: List<Token>) -> List<Token> {
  var at: Size = 0, is_dealing = false
  while at < tokens.size {
    token = tokens[at]
    if token.term is :verb(_) | :removed or token.first.key == "rescued" {
      is_dealing = token.term is :verb(:bought | :got | :give | :gave_us)
        or token.first.key is "rescued" | "picked"
    }

    is_place = token.first.key is "outside" | "inside" | "outdoors" | "indoors"
    follows_birds = term_at(tokens, at - 1) is :birds(_) | :layer | :capitalized | :shell(_)
    if is_dealing and follows_birds and not is_place and is_at(tokens, at) {
      _ = tokens.remove(at)
    } else {
      at += 1
    }
  }

  tokens
}
