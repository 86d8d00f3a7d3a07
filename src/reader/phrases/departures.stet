// Finds a departure whose words don't stand where "Mabel was rehomed" has them, as in "had to put
// Mabel down" and "Sue bought Mabel". Each is put in that order, so they all read alike.
import /src/reader/hens/senses
import /src/reader/vocabulary { Token, clause_from, ends_clause, is_copula, span_of, term_at }
import /src/reader/words { Word }
import ./doers
import ./names

// The statement ends at `end`. `verb` is the word that says how the hens went.
data Departure { hens: List<Token>, verb: Word, end: Size }

pub fn put_in_order(take tokens: List<Token>) -> List<Token> {
  var gathered = List<Token>(), copied: Size = 0
  for at in 0..tokens.size {
    if at < copied { continue }
    found = put_down(tokens, at) else bought(tokens, at) else continue

    // "Have to put her down" hasn't happened yet.
    if term_at(tokens, at - 1) is :to and term_at(tokens, at - 2) is :verb(:have) {
      tokens[at - 2].term = :hedge
    }

    span = span_of(tokens[at..found.end])
    gathered.extend(tokens[copied..at])
    gathered.extend(found.hens)
    gathered.push(Token { term: :filler, span, first: Word { span, key: "was" } })
    gathered.push(Token { term: :removed, span, first: found.verb })
    copied = found.end
  }

  if copied == 0 { return tokens }
  gathered.extend(tokens[copied..])
  gathered
}

// "Put Mabel down", "put her to sleep" or "had Mabel put down"
fn put_down(tokens: [Token], at: Size) -> Departure? {
  is_put = tokens[at].first.key == "put" and tokens[at].term is not :removed
  if not is_put and tokens[at].term is not :verb(:had | :have) { return none }
  (hens, next) = try hens_at(tokens, at + 1)
  word = try tokens.get(next)
  end = match word.first.key {
    "down" if is_put => next + 1
    "to" if is_put and tokens.get(next + 1)?.first.key == "sleep" => next + 2
    _ if not is_put and word.term is :removed => next + 1
    else => return none
  }

  lead = tokens[..at].last_items(4)
  if lead.any(token => token.term is :negation) or not is_whole(tokens, end) { return none }

  // "Put her down" and "put Mabel down on the grass" may only set her there.
  verb = if is_put { tokens[at].first } else { word.first }
  is_plain = word.first.key != "down" or lead.any(token => token.first.key is "had" | "vet")
  has_place =
    term_at(tokens, end) is :preposition and not senses.says_when(clause_from(tokens, end))
  if is_put and not is_plain and (has_place or hens[0].term is :pronoun) { return none }
  Departure { hens, verb, end }
}

// "Sue bought Mabel", where Mabel is one of the flock.
fn bought(tokens: [Token], at: Size) -> Departure? {
  is_sale = tokens[at].term is :verb(:bought) and tokens[at].first.key is "bought" | "adopted"
  if not is_sale or not doers.is_someone_else(tokens, at) { return none }
  (hens, end) = try hens_at(tokens, at + 1)
  if not names.is_known(hens[hens.size - 1].term) or not is_whole(tokens, end) { return none }

  // "For us", "from the farm" and "in 2019" tell how she came.
  has_us = vocabulary.is_us_at(tokens, end + 1)
  has_gone = match tokens.get(end)?.first.key {
    some("for") => not has_us
    some("from") => has_us
    some("at" | "on") => true
    else => term_at(tokens, end) is not :preposition
  }

  if has_gone { Departure { hens, verb: tokens[at].first, end } } else { none }
}

// Reads a phrase such as "poor Mabel and Dot", "a hen" or "her". Returns it as a subject, and where
// it ends.
fn hens_at(tokens: [Token], start: Size) -> (List<Token>, Size)? {
  first = try tokens.get(start)
  if first.first.key is "her" | "him" | "them" and term_at(tokens, start + 1) is not :birds(_) {
    key = if first.first.key == "them" { "they" } else { "she" }
    return ([Token { ..first, term: :pronoun, first: Word { ..first.first, key } }], start + 1)
  }

  at = start + try tokens[start..].find_where(
    token => token.term is not :filler | :adjective | :article | :one | :number(_) | :of | :birds(_)
  )
  if tokens[at].term is not :names(_) {
    return if term_at(tokens, at - 1) is :birds(_) { (copy tokens[start..at], at) } else { none }
  }

  // The list ends before the Dot of "Sue bought Mabel and Dot is sad".
  var end = at + 1
  while tokens.get(end)?.first.key is some("," | "and")
      and term_at(tokens, end + 1) is :names(_)
      and not begins_statement(tokens, end + 2) {
    end += 2
  }

  ([vocabulary.joined(tokens[at..end], :names(names.listed_in(tokens[at..end])))], end)
}

fn begins_statement(tokens: [Token], at: Size) -> Bool {
  token = tokens.get(at) else return false
  is_copula(token) or token.term is :verb(_) | :news(_) | :negation or token.first.key == "still"
}

// "Bought Mabel a treat" and "put Mabel down gently" go on.
fn is_whole(tokens: [Token], end: Size) -> Bool {
  next = term_at(tokens, end)
  ends_clause(next)
    or next is :today(_) | :recently | :other_day | :preposition | :recipient
    or tokens[end].first.key == "due"
}
