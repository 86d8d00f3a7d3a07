// Finds birds that are someone's, as in "Sue's hens" and "Mabel's chicks", so that the owner isn't
// read as their subject. Other people's birds become a stand-in, as do those that they buy or lose.
import /src/flock { Flock }
import /src/mention { Doubt }
import /src/reader/hens/senses
import /src/reader/hens/unnamed_clauses
import /src/reader/vocabulary { Token, ends_clause, is_copula, is_us, join, term_at }
import ./doers
import ./names

// After these, 's means "is" or "us".
const not_owners = "there here this what where how why let"

pub fn join_owned_birds(take tokens: List<Token>, entry: Str, known: Flock) -> List<Token> {
  var at: Size = 0
  while at < tokens.size {
    if dealt_in(tokens, at) is some((start, end)) {
      doubt: Doubt = if tokens[at].term is :verb(:have) { :not_yours } else { :not_your_doing }
      join(edit tokens, start, end, names.stand_in(doubt, is_known: false))
    }

    owner_end = possessive_end(tokens, at, entry) else {
      at += 1
      continue
    }

    birds_end = birds_after(tokens, owner_end) else {
      // "Dot is the rooster's favorite"
      if tokens[at].term is :birds(_) and term_at(tokens, owner_end) is :other {
        join(edit tokens, at, owner_end, :owner([]))
      }

      at += 1
      continue
    }

    start = owners_start(tokens, at)
    if not is_ours(tokens[at], tokens[birds_end - 1], known)
        and not is_taken_in(tokens, start, birds_end) {
      join(
        edit tokens,
        start,
        names_end(tokens, birds_end),
        names.stand_in(:not_yours, is_known: false),
      )

      // Without its colon, "Sue's hens: six eggs" isn't a count of the day's eggs.
      if ends_clause(term_at(tokens, start - 1))
          and term_at(tokens, start + 1) is :colon
          and term_at(tokens, start + 2) is :lot(_) {
        _ = tokens.remove(start + 1)
      }
    } else if not is_pronoun(tokens[at]) {
      hens = if tokens[at].term is :names(named) { named.filter(name => name.is_known) } else { [] }
      join(edit tokens, start, owner_end, :owner(hens))
    }

    at = start + 1
  }

  tokens
}

// If the verb at this position is someone else's, as in "Sue bought two hens" or "Sue adopted
// Clover", returns where its birds start and end.
fn dealt_in(tokens: [Token], verb: Size) -> (Size, Size)? {
  if not is_dealing(tokens[verb]) or not doers.is_someone_else(tokens, verb) { return none }
  if senses.is_predators_doing(tokens[..verb].last_items(2)) { return none }
  start = if tokens.get(verb + 1)?.first.key == "in" { verb + 2 } else { verb + 1 }
  var noun = start
  while tokens.get(noun) is some(token) and leads_to_birds(token) { noun += 1 }
  end = if birds_after(tokens, noun) is some(birds_end) {
    names_end(tokens, birds_end)
  } else if noun == start + 1
      and tokens[start].term is :names(_)
      and tokens[verb].term is :verb(:bought | :got) {
    noun
  } else {
    return none
  }

  // "Tom gave Sue six eggs"
  if term_at(tokens, end) is :lot(_) | :article | :other | :vague { return none }

  // "Tom sold our hen", "Tom bought me a hen" and "Sue gave a hen to us"
  are_ours = tokens[start..end].any(token => is_us(token) or names.is_known(token.term))
    or tokens[start..noun].any(token => token.first.key is "our" | "my")
    or term_at(tokens, end) is :to | :recipient and vocabulary.is_us_at(tokens, end + 1)

  // "She has six chicks"
  is_brood = term_at(tokens, verb - 1) is :pronoun
    and tokens[start..end].any(token => token.term is :birds(some(:too_young)))
  if are_ours or is_brood { none } else { (start, end) }
}

// Whoever does one of these to some birds has them, or had. "Brought home" and "sold us" don't.
fn is_dealing(verb: Token) -> Bool {
  match verb.first.key {
    "bought" | "adopted" | "inherited" | "rescued" | "took" | "picked" => true
    "got" | "has" | "have" | "'ve" | "lost" | "rehomed" => true
    "sold" | "gave" => verb.is_one_word()
    else => false
  }
}

fn leads_to_birds(token: Token) -> Bool {
  describes_owned_birds(token) or token.term is :article | :another | :of | :filler | :away
}

fn is_pronoun(token: Token) -> Bool { token.first.key is "her" | "his" | "their" }

// If the word at this position could be an owner, returns the position after her 's.
pub fn possessive_end(tokens: [Token], at: Size, entry: Str) -> Size? {
  token = tokens[at]

  // "Sold her two hens" says who got them.
  if is_pronoun(token) {
    is_recipient =
      term_at(tokens, at - 1) is :verb(:give) and term_at(tokens, at + 1) is :number(_) | :one
    return if is_recipient { none } else { at + 1 }
  }

  if token.term is :filler | :pronoun | :today(_) | :recently | :other_day | :lot(_) { return none }
  if vocabulary.is_possessive(tokens, at) {
    return if not_owners.words().has(token.first.key) { none } else { at + 2 }
  }

  // "The neighbors' hens"
  rest = entry[token.span.end..]
  has_apostrophe = rest.starts_with("'") or rest.starts_with("’")
  if has_apostrophe and token.span.text_in(entry).ends_with("s") { at + 1 } else { none }
}

// Returns the end of a phrase such as "three noisy hens" that starts here. One with an article
// says what somebody is, as in "Pip's a rooster".
fn birds_after(tokens: [Token], start: Size) -> Size? {
  var at = start
  while tokens.get(at) is some(token) and describes_owned_birds(token) { at += 1 }

  // "Sue's broody hen", but "Mabel's brooding chicks"
  has_news = term_at(tokens, at) is :news(_) and tokens[at].first.key != "brooding"
  if has_news { at += 1 }
  if term_at(tokens, at) is not :birds(_) | :layer { return none }
  while term_at(tokens, at) is :birds(_) | :layer { at += 1 }

  // "Dot's laying bantam eggs"
  if has_news and term_at(tokens, at) is :lot(_) { none } else { at }
}

// These words may stand between an owner and her birds, as in "Sue's three noisy hens".
pub fn describes_owned_birds(token: Token) -> Bool {
  match token.term {
    :adjective | :shell(_) | :number(_) | :one | :dozen | :vague | :more | :stock | :other => true
    :batches(_) => true
    :filler => token.first.key is "poor" | "dear" | "only"
    :lot(lot) => not lot.says_eggs
    :names(_) => not names.is_known(token.term)
    else => false
  }
}

// The birds of "Mabel and Hazel's chicks" belong to both, and those of "Mabel and Sue's hens"
// don't.
fn owners_start(tokens: [Token], at: Size) -> Size {
  if tokens[at].term is not :names(_) or tokens.get(at - 1)?.first.key != "and" { return at }
  other = if tokens.get(at - 2)?.first.key == "'s" { at - 3 } else { at - 2 }
  is_partner = term_at(tokens, other) is :names(_)
    and names.is_known(tokens[other].term) == names.is_known(tokens[at].term)
  if is_partner { other } else { at }
}

// A hen has chicks and a rooster has hens, but whoever else has hens is a person, even if she
// shares a hen's name. So is a rooster while he's on another break.
fn is_ours(owner: Token, birds: Token, known: Flock) -> Bool {
  are_grown = birds.first.key is "hen" | "hens" | "chicken" | "chickens" | "flock" | "birds"
  match owner.term {
    :birds(_) | :layer => true
    :names([name]) if known.hen_named(name.text) is some(hen) =>
      not are_grown or hen.kind() is :rooster
    _ if is_pronoun(owner) =>
      not are_grown or owner.first.key == "his" and known.hens.any(hen => hen.kind() is :rooster)
    else => false
  }
}

// The birds at `start..end` are the keeper's now in "bought two of Sue's hens".
fn is_taken_in(tokens: [Token], start: Size, end: Size) -> Bool {
  next = term_at(tokens, end)
  if next is :news(:arrives) and tokens[end].first.key is "joined" | "moved" { return true }
  if next is not :comma | :colon | :names(_) | :naming | :today(_) | :recently | :preposition {
    return false
  }

  verb = tokens[..start].find_last_where(
    token => token.term is not :filler | :of and not describes_owned_birds(token)
      or token.first.key is "given" | "rescued" | "us" | "me"
  ) else return false
  if next is not :names(_) | :naming and unnamed_clauses.adoption_start(tokens, verb) is not none {
    return true
  }

  doer = tokens[..verb].last_where(token => token.term is not :filler | :today(_) | :recently)?.term
  tokens[verb].term is :verb(:bought | :got)
    and (ends_clause(doer else :comma) or tokens[verb].first.key == "sold")
}

// Takes in the birds' own names, as in "Tom's rooster, Rex," and "Sue's hens are Pip and Fern".
fn names_end(tokens: [Token], birds_end: Size) -> Size {
  is_set_off = term_at(tokens, birds_end) is :comma | :colon
  var at = if is_set_off { birds_end + 1 } else { birds_end }
  if tokens.get(at) is some(token) and is_copula(token) { at += 1 }
  if term_at(tokens, at) is :naming { at += 1 }

  // "Fed Sue's hens, Mabel is molting" has moved on.
  is_theirs =
    term_at(tokens, at) is :names(_) and (not is_set_off or ends_clause(term_at(tokens, at + 1)))
  if is_theirs { at + 1 } else { birds_end }
}
