// Finds the names in a sentence, and lists of them such as "Mabel (brown), Hazel and Dot". Whether
// a new name is a hen's depends on what's said about it.
import /src/flock { Flock, Shell }
import /src/mention { Doubt }
import /src/reader/hens/survivors
import /src/reader/vocabulary { Term, Token, span_of, term_at }
import ./breeds

// It's the name of a medicine or the like, or else it came from a vet.
pub type Suspicion = is_a_thing | is_from_a_vet

pub data Name {
  text: Text,
  is_known: Bool,
  // The colors in brackets after it.
  shells: List<Shell> = [],
  // It's a stand-in, and this is why nothing that's said of it is counted.
  doubt: Doubt? = none,
  // It's new, and coming to us wouldn't show that it's a hen's.
  suspicion: Suspicion? = none,
}

// A stand-in takes the place of birds that aren't any one of the flock. It's read as a name is, so
// that whatever goes on about them, such as a "they", doesn't land on another hen.
pub fn stand_in(doubt: Doubt, is_known: Bool) -> Term {
  :names([Name { text: "", is_known, doubt }])
}

pub fn doubt_of(names: [Name]) -> Doubt? { try (try names.first()).doubt }

// The most words that a known name is matched by. One in capitals may have any number.
const max_lower_case_words = 3

// Replaces the tokens of each name with one.
pub fn join_names(take tokens: List<Token>, entry: Str, known: Flock) -> List<Token> {
  for at in 0..tokens.size {
    if is_borrowed(tokens, at, known) { tokens[at].term = :capitalized }
  }

  var singles = List<Token>(), at: Size = 0
  while at < tokens.size {
    if name_at(tokens, at, entry, known) is some((name, name_end)) {
      (shells, end) =
        tag_at(tokens, breeds.end_after(tokens, name, at, name_end, known) else name_end)
      singles.push(vocabulary.joined(tokens[at..end], :names([Name { ..name, shells }])))
      at = end
    } else {
      singles.push(tokens[at])
      at += 1
    }
  }

  singles
}

// Says whether a word of the vocabulary is a name here, as it is in "Hope lays blue" and in
// "Chicken Little".
fn is_borrowed(tokens: [Token], at: Size, known: Flock) -> Bool {
  token = tokens[at]
  if not token.first.is_capitalized or not token.is_one_word() { return false }
  key = token.first.key
  (before, after) = (tokens.get(at - 1)?.first, tokens.get(at + 1)?.first)
  if key == "chicken" {
    return after is some(word) and word.is_capitalized and word.key == "little"
  }

  if key == "bird" {
    return before is some(word) and word.is_capitalized and word.key == "big"
  }

  is_day = key.ends_with("day") and token.term is :filler
  if not is_day and token.term is not :predator and key is not "hope" | "wish" | "roo" {
    return false
  }

  // "On Sunday" and "Hope Mabel lays blue"
  if before?.key is some("a" | "the" | "on" | "last" | "next" | "i" | "we")
      or after?.is_capitalized == true {
    return false
  }

  is_layer = gives_color(tokens, at + 1)
  is_likely = key == "hope" or known.find(key) is not none
  is_layer or is_likely and (at > 0 or follows_subject(tokens, at + 1))
}

// Says whether "lays" or a color in brackets comes here, after any more names.
fn gives_color(tokens: [Token], at: Size) -> Bool {
  next = tokens[at..].first_where(
    token => token.first.key is not "and" | "," and not token.first.is_capitalized
  )
  is_listed = term_at(tokens, at) is :verb(_) or next?.first.key == "lay"
  is_listed and next?.term is some(:verb(:lays)) or not tag_at(tokens, at).0.is_empty()
}

fn follows_subject(tokens: [Token], at: Size) -> Bool {
  token = tokens.get(at) else return false
  token.term is :verb(:laid | :have) | :news(_)
    or vocabulary.is_copula(token)
    or token.first.key is "and" | "'s" | "isn't" | "went"
}

// Hens are often named for colors and food, as Olive and Waffles are, or by a pun like Hen Solo.
fn may_be_name(token: Token) -> Bool {
  if token.first.key == "rescued" { return false }
  token.term is :other | :capitalized | :shell(_) | :dish | :adjective or token.first.key == "hen"
}

fn is_proper(token: Token) -> Bool { token.first.is_capitalized and may_be_name(token) }

// Returns the name that starts at this position, and where it ends.
fn name_at(tokens: [Token], at: Size, entry: Str, known: Flock) -> (Name, Size)? {
  if not may_be_name(tokens[at]) { return none }
  var capitals_end = at
  while tokens.get(capitals_end) is some(token) and is_proper(token) { capitals_end += 1 }

  for end in reverse max(capitals_end, at + 1)..=max(
    capitals_end,
    min(at + max_lower_case_words, tokens.size),
  ) {
    is_plain_word = end == at + 1 and capitals_end == at and tokens[at].term is not :other
    if not is_plain_word and known_name(tokens[at..end], entry, known) is some(name) {
      return (name, end)
    }
  }

  if capitals_end == at { return none }

  // The first word of "Wormed Mabel" is in capitals only because it begins the sentence.
  if at == 0
      and capitals_end > 1
      and known_name(tokens[1..capitals_end], entry, known) is not none {
    return none
  }

  // So is that of "Cold morning" or "Lovely day".
  is_ordinary = at == 0
    and capitals_end == 1
    and term_at(tokens, 1) is :other | :lot(_)
    and tokens[1..].first_items(2).map(token => token.first.key) != ["does", "too"]
  if is_ordinary { return none }
  (Name { text: span_of(tokens[at..capitals_end]).text_in(entry), is_known: false }, capitals_end)
}

fn known_name(tokens: [Token], entry: Str, known: Flock) -> Name? {
  at = try known.find(flock.key_of(span_of(tokens).text_in(entry)))
  Name { text: known.hens[at].name, is_known: true }
}

// Reads brackets such as "(brown)" or "(Leghorn, white eggs)". Returns the colors of eggs in them,
// and where they end.
pub fn tag_at(tokens: [Token], at: Size) -> (List<Shell>, Size) {
  if tokens.get(at)?.first.key != "(" { return ([], at) }
  size = tokens[at..].find_where(token => token.first.key == ")") else return ([], at)
  inside = tokens[at + 1..at + size]
  if not inside.all(token => is_description(token.term)) { return ([], at) }
  (shells_in(inside), at + size + 1)
}

fn is_description(term: Term) -> Bool {
  match term {
    :lot(lot) => lot.amount is :plural
    :shell(_) | :adjective | :article | :layer | :birds(none) | :verb(:lays) | :vague => true
    :other | :capitalized | :comma | :conjunction | :filler => true
    else => false
  }
}

// Returns the colors of eggs that these words give. That of "a brown hen" is her feathers'.
pub fn shells_in(tokens: [Token]) -> List<Shell> {
  var shells = List<Shell>()
  for at, token in tokens {
    is_of_feathers = term_at(tokens, at + 1) is :birds(_) | :capitalized | :other | :names(_)
    if token.term is :shell(shell) and not is_of_feathers { shells.push_unique(shell) }
    if token.term is :lot(lot) {
      for shell in lot.shells { shells.push_unique(shell) }
    }
  }

  shells
}

// Replaces the tokens of each list of names with one.
pub fn join_lists(tokens: [Token]) -> List<Token> {
  var gathered = List<Token>(), at: Size = 0
  while at < tokens.size {
    if tokens[at].term is :names(_) {
      end = list_end(tokens, at)
      gathered.push(vocabulary.joined(tokens[at..end], :names(listed_in(tokens[at..end]))))
      at = end
    } else {
      gathered.push(tokens[at])
      at += 1
    }
  }

  gathered
}

pub fn listed_in(tokens: [Token]) -> List<Name> {
  tokens.flat_map(token => if token.term is :names(names) { names } else { [] })
}

// Returns where the list that begins at this position ends.
pub fn list_end(tokens: [Token], at: Size) -> Size {
  var end = at + 1, has_and = false
  loop {
    comma_end = if tokens.get(end)?.first.key == "," { end + 1 } else { end }
    is_and = tokens.get(comma_end)?.first.key == "and"
    next = if is_and { comma_end + 1 } else { comma_end }
    if next == end or term_at(tokens, next) is not :names(_) or has_and and not is_and { break }
    (end, has_and) = (next + 1, has_and or is_and)
  }

  if end > at + 1 and is_one_list(tokens, at, end, has_and) { end } else { at + 1 }
}

// Names that are side by side may be in different clauses, as they are in "six to Sue, Mabel is
// molting" and in "Rain, Mabel and Dot are broody".
fn is_one_list(tokens: [Token], at: Size, end: Size, has_and: Bool) -> Bool {
  if survivors.are_one_list(tokens, at, end) is some(is_one) { return is_one and has_and }
  before = term_at(tokens, at - 1)
  is_subject = term_at(tokens, end) is not (:comma
    | :colon
    | :conjunction
    | :preposition
    | :today(_)
    | :recently
    | :other_day
    | :to
    | :away)
  if not is_subject {
    return has_and or end > at + 3 or before is :colon | :filler | :naming
  }

  is_object = before is :verb(_) | :preposition | :to | :of | :recipient | :using | :naming | :other
  is_singular = tokens[end].first.key is "is" | "'s" | "was" | "has" | "lays" | "isn't" | "hasn't"
  is_stray = at == 0
    and not is_known(tokens[0].term)
    and tokens[1].term is :comma
    and tokens[1..end].any(token => is_known(token.term))
  has_and and not is_object and not is_singular and not is_stray
}

pub fn is_known(term: Term) -> Bool { term is :names(names) and names.all(name => name.is_known) }
