// Finds the words after a count that speak of one egg for each hen named, such as "including
// Pearl's", "even from Dot" and "Mabel's first". They become one token in the count's own clause.
import /src/flock { Flock }
import /src/reader/clauses { Clause }
import /src/reader/vocabulary { Token, ends_clause, is_copula, term_at }
import ./attributions
import ./lots { Lot }
import ./names { Name }

// The part of a count that a hen is said to have laid.
pub data Share { hen: Name, lot: Lot }

pub fn join_shares(take tokens: List<Token>, known: Flock) -> List<Token> {
  var at: Size = 0
  while at < tokens.size {
    if inclusion_at(tokens, at, known) is some((shares, start, end)) {
      token = vocabulary.joined(tokens[start..end], :included(shares))
      tokens[at] = token
      tokens.remove_range(at + 1, end)
    }

    at += 1
  }

  tokens
}

fn includes(token: Token) -> Bool { token.first.key is "including" | "even" }

// Says whether the lot at this position is said to be among earlier eggs. "Even a blue" and "and
// even one from Dot" may be one more.
pub fn is_included(clause: Clause, at: Size, has_hens: Bool) -> Bool {
  word = clause.tokens[..at].find_last_where(token => includes(token)) else return false
  clause.tokens[word].first.key == "including" or has_hens and (word > 0 or not clause.follows_and)
}

fn singles_out(token: Token) -> Bool { includes(token) or token.first.key == "first" }

// If the token at this position leads from a count to some of its eggs, returns them, and where
// their words start and end.
fn inclusion_at(tokens: [Token], at: Size, known: Flock) -> (List<Share>, Size, Size)? {
  is_set_off = tokens[at].term is :comma | :colon
  if not is_set_off and not singles_out(tokens[at]) { return none }
  if term_at(tokens, at - 1) is :negation { return none }
  eggs = try tokens[..at].find_last_where(token => token.term is :lot(_) or ends_clause(token.term))
  :lot(count) = tokens[eggs].term else return none
  if count.amount is not :rest and (count.count() else 0) == 0 { return none }

  start = if is_set_off { at + 1 } else { at }
  (shares, end) = try shares_from(tokens, start)
  words = tokens[start..end]

  // A name with nothing more is one of the hens in "saw three, including Mabel" and in "three eggs
  // from the girls, even Mabel".
  follows_eggs = count.amount is not :rest
    and attributions.are_eggs(tokens[..eggs + 1].last_items(3))
    and not tokens[eggs..at].any(token => token.term is :news(_) | :birds(_))
  if not follows_eggs and not words.any(token => token.first.key is "'s" | "from" | "by") {
    return none
  }

  // "A green egg, Pip's first" reads as "a green egg from Pip". "Two brown and a blue, Mabel's
  // first" doesn't if she lays brown, and "her first this year" isn't an egg from another day.
  is_that_egg = count.count() == 1
    and not words.any(token => includes(token) or token.term is :recently | :other_day)
    and (not tokens[..eggs].any(token => token.term is :lot(_))
      or known.hen_named(shares[0].hen.text) is some(hen) and hen.matches(count.shell()))
  if is_that_egg { none } else { (shares, start, end) }
}

// Reads a list such as "including Pearl's and Dot's first". Returns its eggs, and where it ends.
fn shares_from(tokens: [Token], start: Size) -> (List<Share>, Size)? {
  var shares = List<Share>(), end = start, next = start, is_singled_out = false
  while item_at(tokens, next) is some((item, item_end)) {
    words = tokens[next..item_end]
    if words.any(token => singles_out(token)) { is_singled_out = true }
    if not is_singled_out and words.any(token => token.term is :lot(_)) { break }
    shares.append(item)
    (end, next) = (item_end, item_end)
    if tokens.get(next)?.first.key == "," { next += 1 }
    if tokens.get(next)?.first.key == "and" { next += 1 }
    if next == end { break }
  }

  if is_singled_out { (shares, end) } else { none }
}

// Reads one hen's part of that list, or that of several in "from Pearl and Dot".
fn item_at(tokens: [Token], start: Size) -> (List<Share>, Size)? {
  at = start + try tokens[start..].find_where(
    token => token.term is not :filler | :adjective | :article | :verb(:laid)
      and token.first.key is not "from" | "by"
  )
  hens = try attributions.layers_in(tokens[at].term)
  is_source = tokens[start..at].any(token => token.first.key is "from" | "by")
  var end = at + 1, count: lots.Count = 1
  if tokens.get(end)?.first.key == "'s" {
    if is_source { return none }
    end += 1
    while term_at(tokens, end) is :adjective | :shell(_) or tokens.get(end)?.first.key == "ever" {
      end += 1
    }

    if term_at(tokens, end) is :lot(lot) {
      if lot.amount is not :plural { count = try lot.count() }
      end += 1
    }

    if tokens[at..end].any(token => token.first.key == "first") { end = remark_end(tokens, end) }
  }

  // "Pearl's first molt" and "even Pearl is laying" aren't eggs.
  is_whole = ends_clause(term_at(tokens, end))
    or tokens[end].term is :today(_) | :preposition | :pronoun
    or tokens[end].first.key == "too"
  if not is_source and not is_whole { return none }

  shells = names.shells_in(tokens[at..end])
  shares = hens.map(hen => Share {
    hen,
    lot: Lot { amount: :exact(count), shells: hen.shells + shells, is_subset: true },
  })

  (shares, end)
}

// Takes in a remark on a first egg, as in "Pearl's first this year" and "her first of the season".
fn remark_end(tokens: [Token], start: Size) -> Size {
  if term_at(tokens, start) is not :preposition | :of | :recently | :other_day { return start }
  end = vocabulary.clause_end(tokens, start)
  has_news = tokens[start..end].any(
    token => token.term is :lot(_) | :verb(_) or names.is_known(token.term) or is_copula(token)
  )
  if has_news { start } else { end }
}
