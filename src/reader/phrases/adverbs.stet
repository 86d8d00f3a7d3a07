// Finds words such as "quickly" and "online", which only say how something was done. Any other
// unknown word after a count may be what it counts, as in "a blue bucket".
import /src/reader/vocabulary { Token, ends_clause, term_at }

// These end in "ly" too, but they're things, or they say how often, when or whether.
const false_adverbs = "jelly holly belly lolly dolly lily family supply assembly daily weekly monthly yearly nightly normally typically generally regularly occasionally mostly rarely recently lately previously possibly hopefully supposedly likely"

// Says whether there's one at this position, with no noun after it.
pub fn is_at(tokens: [Token], at: Size) -> Bool {
  token = tokens.get(at) else return false
  if token.term is not :other { return false }
  (key, next) = (token.first.key, term_at(tokens, at + 1))
  is_adverb = key is "online" | "fast" | "late" | "cheap" | "secondhand"
    or is_place(key)
    or key.ends_with("ly") and not false_adverbs.words().has(key) and not is_insect(key)
  is_adverb
    and (ends_clause(next)
      or next is :preposition | :to | :recipient | :meal | :today(_) | :recently | :other_day)
}

fn is_place(word: Str) -> Bool { word is "outside" | "inside" | "outdoors" | "indoors" }

fn is_insect(word: Str) -> Bool { word.ends_with("fly") and word != "briefly" }

// Leaves out those after birds who are bought or sold. After other verbs they may matter, as in
// "found two hens outside" and "lost Mabel briefly".
pub fn drop_after_birds(take tokens: List<Token>) -> List<Token> {
  var dropped = Set<Size>(), is_dealing = false
  for at, token in tokens {
    if token.term is :verb(_) | :removed or token.first.key == "rescued" {
      is_dealing = token.term is :verb(:bought | :got | :give | :gave_us)
        or token.first.key is "rescued" | "picked"
    }

    if not is_dealing or not is_at(tokens, at) { continue }
    follows_birds = term_at(tokens, at - 1) is :birds(_) | :layer | :capitalized | :shell(_)
    if follows_birds and not is_place(token.first.key) { dropped.add(token.span.start) }
  }

  if not dropped.is_empty() { tokens.retain(token => not dropped.has(token.span.start)) }
  tokens
}

// "Always lays" says just what "lays" does, unlike "mostly lays" and "sometimes lays".
pub fn mark_always(take tokens: List<Token>) -> List<Token> {
  for at in 1..tokens.size {
    is_steady = tokens[at - 1].first.key is "always" | "reliably" | "consistently" | "faithfully"
    if is_steady and tokens[at].term is :verb(:lays) { tokens[at - 1].term = :filler }
  }

  tokens
}
