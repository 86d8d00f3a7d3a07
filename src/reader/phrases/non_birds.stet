// Finds new names that aren't birds', as in "the vet gave me Baytril" and "our dog Rex". A capital
// is all that marks a name, so it takes a sign such as one of these to tell.
import /src/flock
import /src/reader/vocabulary { Token, ends_clause, term_at }
import ./names { Name, Suspicion }

const things: Set<Text> = set_of(
  "baytril corid tylan tylenol aspirin advil benadryl metacam flubenvet safeguard valbazen panacur vetericyn vetrx neosporin betadine vaseline elector sevin nutridrench epsom amprolium purina layena nutrena dumor kalmbach cheerios tupperware amazon covid christmas easter thanksgiving halloween"
)

// These arrive in a diary too, with a capital at the start of a sentence.
const not_hens = "spring summer autumn fall winter snow rain frost feed straw mail package order grandma grandpa mom mum dad vet guests visitors family kids"

const drug_endings = "cillin mycin cycline floxacin mectin azole oxicam methrin"

const animals: Set<Text> = set_of(
  "dog puppy pup beagle collie terrier retriever cat kitten goat sheep lamb pig piglet rabbit bunny horse pony donkey cow calf"
)

const healers: Set<Text> =
  set_of("vet vets veterinarian doctor dr pharmacy pharmacist chemist clinic")

fn set_of(list: Str) -> Set<Text> { Set.of(list.words().map(word => Text(word))) }

// The tokens have single names, not yet lists of them. A name that's plainly something else becomes
// a word. One that only may be is marked, since a hen who's dropped would lose her eggs to others.
pub fn mark_names(take tokens: List<Token>) -> List<Token> {
  has_healer = tokens.any(token => is_healer(token))
  for at in 0..tokens.size {
    :names([name]) = tokens[at].term else continue
    if name.is_known or not name.shells.is_empty() { continue }
    if name.text is "Ducks" | "Geese" | "Quail" | "Turkeys" | "Guineas" {
      tokens[at].term = :other
      continue
    }

    if term_at(tokens, at + 1) is :verb(:lays | :laid) { continue }
    (before, after) = (word_before(tokens, at), word_after(tokens, at))
    if is_pet_or_livestock(before) or is_pet_or_livestock(after) or is_feed(tokens, at) {
      tokens[at].term = :other
    } else if not is_bird(before) and not is_bird(after) {
      suspicion: Suspicion? = if is_thing(name.text) {
        :is_a_thing
      } else if has_healer and is_from_a_healer(tokens, at) {
        :is_from_a_vet
      } else {
        none
      }

      if edit tokens[at].term is :names(single) { single[0].suspicion = suspicion }
    }
  }

  tokens
}

fn is_thing(name: Str) -> Bool {
  key = flock.key_of(name)
  things.has(key.cut(' ').0) or drug_endings.words().any(ending => key.ends_with(ending))
}

pub fn has_non_hen(names: [Name]) -> Bool {
  names.any(name => not_hens.words().has(flock.key_of(name.text)))
}

pub fn is_pet_or_livestock(word: Token?) -> Bool {
  word is some(token) and token.term is :other and animals.has(token.first.key)
}

fn is_bird(word: Token?) -> Bool { word?.term is some(:birds(_) | :layer | :naming) }

// Returns the "dog" of "our dog Rex" and of "a dog named Rex", or the "hens" of "two hens, Pip".
fn word_before(tokens: [Token], at: Size) -> Token? {
  if term_at(tokens, at - 1) is :comma | :colon and is_bird(tokens.get(at - 2)) {
    return tokens[at - 2]
  }

  is_named = term_at(tokens, at - 1) is :naming and is_pet_or_livestock(tokens.get(at - 2))
  tokens.get(at - if is_named { 2 } else { 1 })
}

// Returns the "dog" of "Rex the dog", "Rex, our old dog" and "Rex is a dog".
fn word_after(tokens: [Token], at: Size) -> Token? {
  start = if term_at(tokens, at + 1) is :comma | :colon { at + 2 } else { at + 1 }
  if start >= tokens.size or tokens[start].first.key == "'s" { return none }
  noun = start + try tokens[start..].find_where(
    token => token.term is not :filler | :article | :adjective | :shell(_)
  )

  // "Got Pip, the dog is jealous" has moved on.
  is_whole = start == at + 1 or ends_clause(term_at(tokens, noun + 1))
  if noun > start and is_whole { tokens[noun] } else { none }
}

// "Fed the hens Scratch" names their food, and "fed the hens Pip and Fern" names them.
fn is_feed(tokens: [Token], at: Size) -> Bool {
  birds = tokens.get(at - 1) else return false
  is_last =
    term_at(tokens, at + 1) is :today(_) | :preposition | :meal or not is_in_clause(tokens, at + 1)
  birds.term is :birds(_)
    and (birds.first.key.ends_with("s") or birds.first.key == "flock")
    and tokens[..at - 1].last_where(token => token.term is not :filler)?.first.key == "fed"
    and (is_thing(tokens[at].first.key) or is_last)
}

// What's rescued or taken in is alive, whoever had it.
fn is_from_a_healer(tokens: [Token], at: Size) -> Bool {
  var start = at, end = at + 1
  while is_in_clause(tokens, start - 1) { start -= 1 }
  while is_in_clause(tokens, end) { end += 1 }
  (before, after) = (tokens[start..at], tokens[at + 1..end])
  (before.any(token => is_healer(token)) or after.any(token => is_healer(token)))
    and tokens[start..end].any(
      token => token.term is :verb(:gave_us | :got | :bought) or token.first.key is "gave" | "given"
    )
    and not before.any(token => token.term is :birds(_) | :layer)
}

fn is_healer(token: Token) -> Bool {
  token.term is :other | :names(_) and healers.has(token.first.key)
}

// A mark between two names doesn't end the clause.
fn is_in_clause(tokens: [Token], at: Int) -> Bool {
  not ends_clause(term_at(tokens, at))
    or term_at(tokens, at - 1) is :names(_) and term_at(tokens, at + 1) is :names(_)
}
