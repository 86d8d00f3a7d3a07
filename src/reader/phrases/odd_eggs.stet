// Finds what's said of all of a count but some, as in "all brown but one" and "all but Dot's were
// brown". The diary doesn't work out which egg is which, so none of those words is read.
import /src/reader/vocabulary { Token, clause_end, ends_clause, is_copula, is_period }
import ./times
import ./timings

// The tokens are a whole entry's, since "Except one." may be a sentence of its own.
pub fn mark_all_but(take tokens: List<Token>) -> List<Token> {
  var at: Size = 0, has_count = false
  while at < tokens.size {
    if tokens[at].term is :lot(lot) and lot.count() is not none { has_count = true }
    described = if has_count { all_but(tokens, at) else but_all(tokens, at) } else { none }
    if (described else all_but_some(tokens, at)) is some(end) {
      for edit token in tokens[at..end] {
        if not is_period(token) { token.term = :all_but }
      }

      at = end
    } else {
      at += 1
    }
  }

  tokens
}

// Returns the end of a phrase such as "all brown, except one" that starts here.
fn all_but(tokens: [Token], start: Size) -> Size? {
  if not is_all(tokens[start]) { return none }
  all_end = description_end(tokens, start)
  but = all_end + try tokens[all_end..].find_where(token => token.term is not :comma | :colon)
  is_except = tokens[but].term is :except
  if not is_except and tokens[but].first.key != "but" { return none }
  odd = try odd_end(tokens, but + 1)
  end = details_end(tokens, odd)

  // "All brown, but a blue one tonight" is one more.
  is_later =
    tokens[but..odd].any(token => token.first.key == "later" or but > all_end and is_time(token))
  if is_later and not is_except { return none }

  // "Mabel laid all but one" says whose they are, and "used all but one" doesn't.
  lead = tokens[..start].last_where(token => token.term is not :filler)?.term
  is_told = match lead else :comma {
    :verb(:laid) => true
    :verb(_) | :birds(_) => false
    else => tokens[start..end].any(token => tells_apart(token))
  }

  if is_told { end } else { none }
}

// Returns the end of a phrase that starts here, such as that of "used all but two eggs". Its number
// is of the eggs that its verb doesn't speak of.
fn all_but_some(tokens: [Token], start: Size) -> Size? {
  if not is_all(tokens[start]) and tokens[start].first.key is not "every" | "everything" {
    return none
  }

  but = if tokens[start + 1].term is :lot(_) { start + 2 } else { start + 1 }
  if tokens[but].term is not :except and tokens[but].first.key != "but" { return none }
  var last = if tokens[but + 1].first.key is "the" | "for" { but + 2 } else { but + 1 }
  if tokens[last].term is not :lot(_) | :one | :number(_) or not is_odd(tokens, last) {
    return none
  }

  while tokens[last + 1].first.key is "and" | "," and timings.is_color(tokens[last + 2]) {
    last += 2
  }

  // It has one verb. With none it may count hens, and with two it's two statements, as "all brown
  // but one broke" is.
  lead = tokens[..start].last_items(6)
  before = vocabulary.clause_before(lead, lead.size)
  next = tokens[last + 1..].first_where(token => token.term is not :filler | :verb(:have))?.term
  has_verb = if before.any(token => token.term is :verb(_) | :cooked) {
    next is not some(:verb(_) | :cooked | :news(_) | :birds(_) | :other)
  } else {
    next is some(:verb(:use | :give) | :cooked | :meal) and not tells_apart(tokens[start])
  }

  if has_verb { last + 1 } else { none }
}

// Returns the end of a phrase such as "apart from one, all brown" that starts here.
fn but_all(tokens: [Token], start: Size) -> Size? {
  if tokens[start].term is not :except { return none }
  all = start + try tokens[start..].find_where(token => is_all(token) or is_period(token))
  if not is_all(tokens[all]) { return none }
  odd = try odd_end(tokens, start + 1)
  end = description_end(tokens, all)
  is_next = tokens[min(details_end(tokens, odd), all)..all].all(
    token => token.term is :comma | :colon | :filler | :pronoun
  )
  if is_next and tokens[all..end].any(token => tells_apart(token)) { end } else { none }
}

fn is_all(token: Token) -> Bool {
  token.term is :rest or token.term is :lot(lot) and lot.amount is :rest
}

fn is_time(token: Token) -> Bool { token.term is :today(_) and not times.is_whole_day(token) }

// It gives a color or a hen.
fn tells_apart(token: Token) -> Bool {
  token.term is :shell(_)
    or token.term is :lot(lot) and not lot.shells.is_empty()
    or token.first.key is "'s" | "from" | "by"
}

// It tells of something that happened, or of something other than eggs.
fn is_news(token: Token) -> Bool {
  token.term is :verb(_) | :cooked | :news(_) | :birds(_) | :to | :recipient | :meal
    and token.term is not :verb(:laid)
}

// Returns the end of a phrase such as "all of them were brown and warm" that starts here.
fn description_end(tokens: [Token], start: Size) -> Size {
  var end = start + 1
  while not ends_clause(tokens[end].term)
        and tokens[end].term is not :except
        and not is_news(tokens[end])
        and not is_all(tokens[end])
      or tokens[end].first.key == "and" and tokens[end + 1].term is :shell(_) | :adjective {
    end += 1
  }

  end
}

// If these words leave some eggs out, as "one blue" and "Dot's" do, returns the end of their
// clause.
fn odd_end(tokens: [Token], start: Size) -> Size? {
  at = start + try tokens[start..].find_where(
    token => token.term is not :filler | :recipient and token.first.key != "not"
  )
  if not is_odd(tokens, at) { return none }
  end = clause_end(tokens, at)
  words = tokens[at..end]

  // "But one broke" and "but one was tiny" are statements, unlike "but one that broke".
  has_verb = words.any(token => is_copula(token) or token.term is :lot(lot) and lot.is_described)
  is_statement =
    words.any(token => is_news(token)) or has_verb and not words.any(token => tells_apart(token))
  if is_statement and not words.any(token => token.first.key == "that") { none } else { end }
}

fn is_odd(tokens: [Token], at: Size) -> Bool {
  match tokens[at].term {
    :lot(lot) => not lot.is_extra and (lot.amount is :vague or (lot.count() else 0) > 0)
    :one | :number(_) => true
    :capitalized | :other | :adjective | :shell(_) | :dish => {
      // "The last", or "the last one"
      next = tokens[at + 1]
      tokens[at - 1].first.key == "the" and (ends_clause(next.term) or next.term is :lot(_))
        or tokens[at].term is :capitalized and is_period(next)
        or is_hens_egg(tokens, at)
    }
    else => false
  }
}

// Says whether the name at this position stands for her egg. It doesn't in "Dot's molting".
fn is_hens_egg(tokens: [Token], at: Size) -> Bool {
  var end = at + 1
  while tokens[end].term is :capitalized or tokens[end].first.key == "and" { end += 1 }
  if tokens[end].first.key != "'s" { return false }
  next = tokens[end + 1..].first_where(token => token.term is not :adjective) else return false
  ends_clause(next.term)
    or next.term is :lot(_) | :shell(_) | :today(_)
    or is_copula(next)
    or next.first.key == "from"
}

// Takes in the clauses that go on about the odd eggs, as in "but one, a blue" and "but Dot's and
// Pearl's".
fn details_end(tokens: [Token], start: Size) -> Size {
  var end = start
  while not is_period(tokens[end]) {
    at = end
      + (tokens[end..].find_where(
        token => is_period(token) or not ends_clause(token.term) and token.term is not :filler
      ) else panic("an entry's tokens end in a period"))
    if is_period(tokens[at]) { break }
    next = clause_end(tokens, at)
    words = tokens[at..next]
    is_detail = (tokens[at].term is :shell(_) or is_all(tokens[at]) or is_odd(tokens, at))
      and words.any(token => tells_apart(token))
      and not words.any(token => is_news(token) or is_time(token))
    if not is_detail { break }
    end = next
  }

  end
}
