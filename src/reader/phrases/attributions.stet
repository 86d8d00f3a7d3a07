// Finds the words after some eggs that say whose they are, such as ", from Mabel", "(Mabel)" and
// "(Mabel's)". Each becomes a plain "from Mabel" in the eggs' own clause, so they all read alike.
import /src/reader/eggs/layers
import /src/reader/vocabulary { Term, Token, ends_clause, is_copula, term_at }
import /src/reader/words { Word }
import ./names { Name, doubt_of }

// "By Mabel" only says where an egg was, unless it was "laid by" her, or by another hen earlier in
// the sentence. Each other "by" becomes "near", so that nothing takes her for its layer.
pub fn mark_places(take tokens: List<Token>) -> List<Token> {
  var is_laid_by = false
  for at in 0..tokens.size {
    if tokens[at].term is :verb(verb) {
      subject = tokens[..at].last_where(token => token.term is not :filler)?.term
      is_laid_by =
        verb is :laid and (subject is some(:lot(_)) or tokens.get(at + 1)?.first.key == "by")
    }

    if tokens[at].first.key == "by" and not is_laid_by { tokens[at].first.key = "near" }
  }

  tokens
}

pub fn put_as_from(take tokens: List<Token>) -> List<Token> {
  var at: Size = 0
  while at < tokens.size {
    if attribution_at(tokens, at) is some((hens, end)) {
      span = tokens[at].span
      vocabulary.join(edit tokens, at, end, :names(hens))
      tokens.insert(at, Token { term: :preposition, span, first: Word { span, key: "from" } })
    }

    at += 1
  }

  tokens
}

// If the token at this position leads from some eggs to their hens, returns them and where they
// end.
fn attribution_at(tokens: [Token], at: Size) -> (List<Name>, Size)? {
  // "The brown one was Mabel's"
  is_linked = is_copula(tokens[at]) and term_at(tokens, at - 1) is :lot(lot) and lot.points_back()
  if tokens[at].term is not :comma | :colon and not is_linked { return none }
  clause_start = vocabulary.clause_start(tokens, at)
  clause = tokens[clause_start..at]
  eggs = clause_start + try clause.find_last_where(token => token.term is :lot(_))
  if clause.any(token => names.is_known(token.term)) { return none }

  start =
    at + 1 + try tokens[at + 1..].find_where(token => token.term is not :filler | :verb(:laid))
  if tokens[start].first.key is "from" | "by" {
    source = try layers.names_from(tokens, start + 1)
    return (try layers_in(tokens[source].term), source + 1)
  }

  // The name in "an egg under the broody (Mabel)" goes with the hen.
  if tokens[eggs..at].any(token => token.term is :news(_) | :birds(_)) { return none }
  (hens, end) = try list_at(tokens, start)

  // Whatever "three eggs, Pearl's first time out" means, it doesn't speak of all three.
  is_several = tokens[eggs].term is :lot(lot) and (lot.amount is :rest or (lot.count() else 0) > 1)
  is_said = if tokens[end - 1].first.key == "'s" {
    ends_clause(term_at(tokens, end))
      or tokens[end].term is :today(_)
      or tokens[end].first.key == "first" and not is_several
  } else {
    start == at + 1 and is_label(tokens, at, end) and are_eggs(tokens[..eggs + 1])
  }

  if is_said { (hens, end) } else { none }
}

// Anyone else that's named may be a person. Hens who are picked out stay in their own phrase.
pub fn layers_in(term: Term) -> List<Name>? {
  :names(named) = term else return none
  is_layer = match doubt_of(named) {
    some(doubt) => doubt is :not_yours
    none => named.any(name => name.is_known)
  }

  if is_layer { named } else { none }
}

// Reads "Mabel", "Mabel's" or "Mabel's and Hazel's". Returns the hens, and where the list ends.
fn list_at(tokens: [Token], start: Size) -> (List<Name>, Size)? {
  var hens = try layers_in(tokens[start].term), end = start + 1
  loop {
    if tokens.get(end)?.first.key == "'s" { end += 1 }
    if tokens.get(end)?.first.key != "and" { break }
    hens.append(layers_in(term_at(tokens, end + 1)) else break)
    end += 2
  }

  (hens, end)
}

// A name with nothing more labels the eggs if it's in brackets, or is all that follows a colon or a
// dash. It doesn't in "two brown (Mabel and Hazel) are molting".
fn is_label(tokens: [Token], start: Size, end: Size) -> Bool {
  next = tokens.get(end + 1)
  tokens[start].term is :colon
    and (end == tokens.size or tokens[end].first.key == ")")
    and not (next is some(token) and (is_copula(token) or token.term is :news(_) | :verb(:have)))
}

// These tokens end in a lot. That of "saw two (Mabel and Dot)" counts hens.
pub fn are_eggs(tokens: [Token]) -> Bool {
  tokens.any(
    token => token.term is :verb(:collect | :got | :laid)
      or token.term is :lot(lot) and not lot.is_bare_number()
  )
}
