// Finds eggs that aren't the flock's, as in "got six eggs from the neighbor" and "two duck eggs".
import /src/mention { Doubt }
import /src/reader/hens/unnamed_clauses
import /src/reader/phrases/doers
import /src/reader/phrases/names
import /src/reader/vocabulary { Token, term_at }

const other_fowl = "duck ducks goose geese quail quails turkey turkeys guinea guineas"

const suppliers =
  "neighbor neighbors neighbour neighbours friend friends farmer farmers market stand"

// A hen may be called Goose.
pub fn is_other_fowl(token: Token) -> Bool {
  other_fowl.words().has(token.first.key) and not names.is_known(token.term)
}

// Returns why the lot at this position isn't counted, whatever became of it. `verb` is its verb's
// position.
pub fn doubt_about(tokens: [Token], at: Size, verb: Size?) -> Doubt? {
  if tokens[at].term is :lot(lot) and lot.is_foreign { return :stock }
  if source(tokens, at).any(token => is_other_fowl(token)) { return :stock }
  verb_at = verb else return none
  if tokens[verb_at].term is :verb(:laid) {
    return if tokens[..verb_at].any(token => is_other_fowl(token)) { :stock } else { none }
  }

  if unnamed_clauses.is_to_us(tokens, verb_at, max(at, verb_at) + 1) { return :stock }

  // Whoever "dropped off" or "picked up" eggs may have brought them, or taken them home.
  is_errand = tokens[verb_at].first.key is "delivered" | "picked"
    or tokens[verb_at].first.key == "dropped" and tokens[verb_at].term is :verb(:give)
  says_where = term_at(tokens, at + 1) is :to | :preposition
  if is_errand and not says_where and doers.is_someone_else(tokens, verb_at) {
    :what_happened
  } else {
    none
  }
}

// Returns why it isn't counted as collected. A new name may be a hen's or a person's.
pub fn doubt_about_source(tokens: [Token], at: Size) -> Doubt? {
  words = source(tokens, at)
  if words.any(token => suppliers.words().has(token.first.key)) { return :stock }
  is_stranger = tokens.get(at + 1)?.first.key == "from"
    and words.first()?.term is some(:names(named))
    and names.doubt_of(named) is none
    and not named.any(name => name.is_known)
  if is_stranger { :maybe_not_a_hen } else { none }
}

// Returns the "the farm stand" of "six eggs from the farm stand".
fn source(tokens: [Token], at: Size) -> [Token] {
  if tokens.get(at + 1)?.first.key is not some("from" | "at") { return [] }
  rest = tokens[at + 2..]
  words = rest[..(rest.find_where(token => not is_in_noun(token)) else rest.size)]

  // "The duck house"
  if words.last()?.first.key is some("house" | "coop" | "pen" | "run") { [] } else { words }
}

fn is_in_noun(token: Token) -> Bool {
  token.term is :filler | :article | :adjective | :other | :capitalized | :names(_)
}
