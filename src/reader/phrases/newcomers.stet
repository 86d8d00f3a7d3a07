// Finds named hens who have come to us, as in "Sue gave us her hen Clover". Each such statement
// becomes one token before the owners are looked for, so it doesn't matter whose she was.
import /src/flock { Break, Flock, News }
import /src/reader/vocabulary {
  Token, clause_before, ends_clause, is_possessive, is_us_at, term_at,
}
import ./names { Name }
import ./non_birds
import ./owners

// A phrase at `start..end`, such as "two of her hens, Clover and Fern".
data Birds {
  start: Size,
  end: Size,
  names: List<Name>,
  // Why they don't lay, if they're called chicks or roosters.
  on_break: Break? = none,
  has_owner: Bool = false,
  // A comma or a bracket may close it.
  is_set_off: Bool = false,
}

// The tokens have single names, not yet lists of them.
pub fn join_comings(take tokens: List<Token>, entry: Str, known: Flock) -> List<Token> {
  if not tokens.any(token => is_cue(token)) { return tokens }
  var at: Size = 0, antecedent: Birds? = none
  while at < tokens.size {
    phrases = phrases_at(tokens, at, entry, antecedent)
    if phrases.filter_map(birds => coming(tokens, birds, known)).first() is some(found) {
      news = news_of(found, tokens[found.start..found.end])
      vocabulary.join(edit tokens, found.start, found.end, :newcomers(found.names, news))
      (at, antecedent) = (found.start + 1, none)
      continue
    }

    // "Sue's hen Clover was lonely, so Sue gave her to us" goes on about Clover.
    if tokens[at].term is :names(_) and phrases.first() is some(birds) {
      is_giver = not names.is_known(tokens[at].term)
        and term_at(tokens, at + 1) is :verb(:give | :gave_us | :have)
      if not is_giver {
        antecedent = if birds.has_owner { birds } else { none }
      }

      at = birds.end
    } else {
      if tokens[at].term is :birds(_) { antecedent = none }
      at += 1
    }
  }

  tokens
}

// One who only "joined us" may be a hen that I've just bought.
fn news_of(birds: Birds, statement: [Token]) -> News {
  if birds.on_break is some(reason) { return :comes_as(reason) }
  if statement.any(token => token.first.key == "joined") { :arrives } else { :is_given }
}

// Every way of coming to us has one of these words.
fn is_cue(token: Token) -> Bool {
  token.term is :verb(:gave_us)
    or token.first.key is "us" | "me" | "given" | "gifted" | "took" | "taken" | "rescued" | "joined"
}

// Returns what the name or the pronoun at this position could stand for, the likeliest first. The
// list in "gave us her hen Clover and Mabel died" is only one name long.
fn phrases_at(tokens: [Token], at: Size, entry: Str, antecedent: Birds?) -> List<Birds> {
  if tokens[at].term is :names(_) {
    // This is the owner in "Sue's hen".
    if is_possessive(tokens, at) and term_at(tokens, at + 2) is :birds(_) { return [] }
    return [names.list_end(tokens, at), at + 1].filter_map(end => phrase(tokens, at, end, entry))
  }

  birds = antecedent else return []
  match tokens[at].first.key {
    "she" | "he" | "they" | "who" | "her" | "him" | "them" => [
      Birds { ..birds, start: at, end: at + 1 },
    ]
    // "Sue's hen Clover came today and joined the flock"
    "and" => [Birds { ..birds, start: at + 1, end: at + 1 }]
    else => []
  }
}

// Returns the phrase around the names at `first..last`.
fn phrase(tokens: [Token], first: Size, last: Size, entry: Str) -> Birds? {
  listed = names.listed_in(tokens[first..last])
  var noun = first - 1, start = first, end = last
  if term_at(tokens, noun) is :naming { noun -= 1 }
  var is_set_off = term_at(tokens, noun) is :comma | :colon
  if is_set_off { noun -= 1 }
  if term_at(tokens, noun) is :birds(_) | :layer {
    start = noun
    while describes_birds(tokens, start - 1) { start -= 1 }
  } else if describes_birds(tokens, last) and tokens[last].first.key == "and" {
    // This is the Sue of "Sue and Tom's hen".
    return none
  } else {
    while term_at(tokens, start - 1) is :adjective { start -= 1 }
    if start > 1 and tokens[start - 1].first.key == "'s" { start -= 2 }

    // "Clover, Sue's hen,"
    noun = last
    while describes_birds(tokens, noun + 1) { noun += 1 }
    is_set_off = term_at(tokens, last) is :comma | :colon
      and term_at(tokens, noun) is :birds(_) | :layer
      and ends_clause(term_at(tokens, noun + 1))
      and has_owner(tokens, last, noun, entry)
    if is_set_off { end = noun + 1 } else if non_birds.has_non_hen(listed) { return none }
  }

  on_break = if start <= noun < end and tokens[noun].term is :birds(kind) { kind } else { none }
  has_owner = has_owner(tokens, start, end - 1, entry)
  Birds { start, end, names: listed, on_break, has_owner, is_set_off }
}

// Says whether the word at this position could be one of "two of Sue and Tom's broody hens".
fn describes_birds(tokens: [Token], at: Int) -> Bool {
  token = tokens.get(at) else return false
  before = term_at(tokens, at - 1)
  match token.first.key {
    "us" | "me" | "given" | "taken" => false
    "rescued" =>
      before is :article or tokens.get(at - 1) is some(word) and is_the_or_possessive(word)
    "of" => before is :number(_) | :one | :vague | :rest
    "and" => before is :names(_) and is_possessive(tokens, max(at + 1, 0))
    else => is_the_or_possessive(token)
      or owners.describes_owned_birds(token)
      or token.term is :birds(_) | :layer | :article | :rest | :names(_)
      or token.term is :news(:stops(_)) and term_at(tokens, at + 1) is :birds(_)
  }
}

fn is_the_or_possessive(token: Token) -> Bool {
  token.first.key is "the" | "my" | "our" | "her" | "his" | "their" | "'s"
}

fn has_owner(tokens: [Token], start: Size, end: Size, entry: Str) -> Bool {
  for at in start..end {
    if owners.possessive_end(tokens, at, entry) is not none { return true }
  }

  false
}

// If the words around these birds say that they've come to us, returns them with those words.
fn coming(tokens: [Token], birds: Birds, known: Flock) -> Birds? {
  (start, end) = as_subject(tokens, birds)
    else given_to_us(tokens, birds)
    else taken_in(tokens, birds, known)
    else return none
  is_doubted = clause_before(tokens, start).any(token => token.term is :hedge | :negation)
  if is_doubted or not ends_statement(tokens, end) { none } else { Birds { ..birds, start, end } }
}

// "Sue's hen Clover has joined us", "was given to us" or "was taken in by us". A hen with no owner
// joins as any does.
fn as_subject(tokens: [Token], birds: Birds) -> (Size, Size)? {
  if tokens.get(birds.start - 1)?.first.key is some("of" | "from") { return none }
  next = after(tokens, birds)
  at = next + try tokens[next..].find_where(token => not is_auxiliary(token))

  // A bare "joined" doesn't say whom.
  has_joined = tokens[at].first.key == "joined" and not tokens[at].is_one_word()
  if has_joined and birds.has_owner { return (birds.start, at + 1) }
  by = if term_at(tokens, at + 2) is :preposition { at + 2 } else { at + 1 }
  match tokens[at].first.key {
    "given" | "gifted" => (birds.start, try to_us_end(tokens, at + 1))
    "rescued" | "taken"
      if birds.has_owner and tokens.get(by)?.first.key == "by" and is_us_at(tokens, by + 1) =>
        (birds.start, by + 2)
    else => none
  }
}

fn given_to_us(tokens: [Token], birds: Birds) -> (Size, Size)? {
  verb = birds.start - 1
  if verb < 0 or birds.start == birds.end { return none }
  if tokens[verb].term is :verb(:gave_us) { return (verb, birds.end) }
  if is_us_at(tokens, verb) and is_giving(tokens, verb - 1) { return (verb - 1, birds.end) }

  // "Gave us her hen Clover and her rooster Rex"
  if tokens[verb].first.key == "and" and term_at(tokens, verb - 1) is :newcomers(..) {
    return if birds.names.any(name => name.is_known) { none } else { (birds.start, birds.end) }
  }

  if not is_giving(tokens, verb) { return none }
  is_passive = tokens.get(verb - 1)?.first.key is some("was" | "were" | "been")
  if is_passive and is_keeper(tokens, verb) { return (verb, birds.end) }
  (verb, try to_us_end(tokens, after(tokens, birds)))
}

fn taken_in(tokens: [Token], birds: Birds, known: Flock) -> (Size, Size)? {
  // "Rescued Mabel from the pond" doesn't make her new.
  if not birds.has_owner and birds.names.all(name => known.has_present(name.text)) { return none }
  if birds.start == birds.end { return none }
  is_in_first = tokens.get(birds.start - 1)?.first.key == "in"
  verb = birds.start - if is_in_first { 2 } else { 1 }
  next = after(tokens, birds)
  end = match (try tokens.get(verb)).first.key {
    "rescued" if not is_in_first => birds.end
    "took" | "taken" if is_in_first => birds.end
    // "Took her in to the vet" and "took her in for a checkup" are errands.
    "took" | "taken"
      if tokens.get(next)?.first.key == "in"
        and term_at(tokens, next + 1) is not :to | :recipient => next + 1
    else => return none
  }

  if is_keeper(tokens, verb) { (verb, end) } else { none }
}

fn after(tokens: [Token], birds: Birds) -> Size {
  is_closed = birds.is_set_off and tokens.get(birds.end)?.term is some(:comma)
  if is_closed { birds.end + 1 } else { birds.end }
}

fn is_giving(tokens: [Token], at: Int) -> Bool {
  tokens.get(at)?.first.key is some("gave" | "given" | "gifted")
}

// The "to" may be a part of the verb before this position.
fn to_us_end(tokens: [Token], start: Size) -> Size? {
  at = if term_at(tokens, start) is :to { start + 1 } else { start }
  if is_us_at(tokens, at) { at + 1 } else { none }
}

fn is_auxiliary(token: Token) -> Bool {
  token.term is :filler | :verb(:have | :had) | :today(_) | :recently | :other_day
    or token.term is :other and token.first.key.ends_with("ly")
}

// Says whether the verb at this position is the keeper's. One with no subject is, unless it shares
// someone else's, as in "Tom came and rescued her".
fn is_keeper(tokens: [Token], verb: Size) -> Bool {
  lead = clause_before(tokens, verb)
  if lead.find_last_where(token => token.first.key is "i" | "we") is some(subject) {
    return lead[subject..].all(token => is_auxiliary(token))
  }

  shares_subject = tokens.get(verb - lead.size - 1)?.first.key == "and"
  is_about_another = tokens[0].term is :names(_) | :capitalized | :pronoun
      and not tokens[0].first.key.ends_with("ed")
    or is_the_or_possessive(tokens[0])
  lead.all(token => is_auxiliary(token)) and not (shares_subject and is_about_another)
}

// It goes on in "gave us her hen Clover's egg" and "joined the flock next door".
fn ends_statement(tokens: [Token], at: Size) -> Bool {
  ends_clause(term_at(tokens, at))
    or tokens[at].term is :today(_)
      | :recently
      | :other_day
      | :preposition
      | :recipient
      | :to
      | :using
    or tokens[at].first.key is "who" | "that" | "too" | "last"
    or tokens[at].first.key.ends_with("day")
}
