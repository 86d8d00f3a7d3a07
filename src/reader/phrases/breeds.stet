// Finds a breed after a name, as in "Pip the Araucana", so that what's said next is said of her.
import /src/flock { Flock }
import /src/reader/vocabulary { Token, ends_clause, term_at }
import ./names { Name }

// These begin a sentence with a capital, as in "Glad the Orpington arrived".
const openers = "glad happy sure pity shame hear heard guess seems afterwards meanwhile anyway once until soon next yes oh well somehow"

// These aren't breeds, and any word may come before them, as in "saw the hens".
const any_birds = "hen hens pullet pullets chicken chickens bird birds girl girls ladies flock"

// If a breed follows the name at `start..end`, returns where it ends.
pub fn end_after(tokens: [Token], name: Name, start: Size, end: Size, known: Flock) -> Size? {
  breed_end = try phrase_end(tokens, end, known)
  before = term_at(tokens, start - 1)

  // "At Easter the Orpington arrived", "gave Sue the Orpington" and "told Dot the Sussex died"
  if before is :preposition | :to | :verb(:give) | :other | :capitalized { return none }
  if start == 0 and not name.is_known and is_opener(tokens[0].first.key) { return none }
  is_object = before is :verb(:bought | :got | :gave_us) | :removed
  if is_object or has_news(tokens[breed_end..]) { breed_end } else { none }
}

// Returns the end of a phrase such as "the little black Cream Legbar" that starts here.
fn phrase_end(tokens: [Token], start: Size, known: Flock) -> Size? {
  if tokens.get(start)?.first.key != "the" or tokens[start].term is not :filler { return none }
  var end = start + 1
  while term_at(tokens, end) is :adjective | :shell(_) { end += 1 }
  if term_at(tokens, end) is :other { end += 1 }
  while term_at(tokens, end) is :adjective | :shell(_) | :capitalized | :birds(none) { end += 1 }
  last = tokens[end - 1]
  is_breed = if last.first.is_capitalized {
    known.find(last.first.key) is none
  } else {
    last.term is :birds(_) and not any_birds.words().has(last.first.key)
  }

  if end > start + 1 and is_breed { end } else { none }
}

// Polly, Fred and Mildred are names, and "Luckily" and "Checked" aren't.
fn is_opener(word: Str) -> Bool {
  openers.words().has(word)
    or word.ends_with("ly") and word.size > 6
    or word.ends_with("ed") and not word.ends_with("dred") and not word.ends_with("fred")
}

// Says whether these words go on about the hen before them. After more names only a color or an
// arrival does, since "swept the Eglu and Mabel laid" is two statements.
fn has_news(rest: [Token]) -> Bool {
  if not names.tag_at(rest, 0).0.is_empty() { return true }
  verb = rest.find_where(token => not is_before_verb(token)) else return false
  if rest[..verb].any(token => ends_clause(token.term)) {
    rest[verb].term is :verb(:lays) | :news(:arrives)
  } else {
    rest[verb].term is :verb(_) | :news(_) | :removed | :layer
  }
}

fn is_before_verb(token: Token) -> Bool {
  token.term is :filler
      | :article
      | :negation
      | :verb(:have)
      | :capitalized
      | :birds(none)
      | :shell(_)
    or token.first.key is "and" | ","
}
