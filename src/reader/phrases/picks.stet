// Finds hens that are picked out, as in "everyone but Dot" and "Mabel or Hazel". The diary doesn't
// work out who is meant, so each such phrase becomes a stand-in that no news is recorded for.
import /src/reader/vocabulary { Token, ends_clause, is_copula, span_of, term_at }
import ./names

// The tokens at `start..end` become one stand-in. So does each word for hens in `reach`, which is
// the statement that a phrase such as the last two words of "everyone laid but Dot" belongs to.
data Pick { start: Size, end: Size, reach: (Size, Size) = (0, 0), keeps_names: Bool = false }

// What follows one of these is a statement, so the hens in it aren't its object.
const reporting_verbs = "found realized realised discovered learned noticed decided confirmed"

pub fn join_picks(take tokens: List<Token>) -> List<Token> {
  var at: Size = 0
  while at < tokens.size {
    Pick { start, end, reach, keeps_names } = pick_at(tokens, at) else {
      at += 1
      continue
    }

    span = span_of(tokens[start..end])
    stand_in = names.stand_in(
      :picked_out,
      is_known: tokens[start..end].any(token => names.is_known(token.term)),
    )
    for edit token in tokens[reach.0..reach.1] {
      if is_hens(token) { (token.term, token.span) = (stand_in, token.span.to(span)) }
    }

    if keeps_names {
      at = end
    } else {
      vocabulary.join(edit tokens, start, end, stand_in)
      at = start + 1
    }
  }

  tokens
}

// Returns the pick that turns on the word at this position.
fn pick_at(tokens: [Token], at: Size) -> Pick? {
  if tokens[at].term is :except { return exception(tokens, at, at + 1) }
  match tokens[at].first.key {
    "or" | "nor" => alternative(tokens, at)
    "but" | "and" if tokens.get(at + 1)?.first.key == "not" => exception(tokens, at, at + 2)
    "but" | "not" => exception(tokens, at, at + 1)
    else => none
  }
}

fn alternative(tokens: [Token], at: Size) -> Pick? {
  (clause_start, clause_end) = clause_leading_to(tokens, at)
  hens_end = hens_after(tokens, at + 1)
  if term_at(tokens, clause_end - 1) is :names(_) and (clause_end == at or hens_end is not none) {
    var start = clause_end - 1
    while term_at(tokens, start - 1) is :comma and names.is_known(term_at(tokens, start - 2)) {
      start -= 2
    }

    if tokens.get(start - 1)?.first.key is some("either" | "neither") { start -= 1 }
    return Pick { start, end: hens_end else at + 1 }
  }

  // "Mabel is molting, or Hazel is" leaves Mabel in doubt too.
  end = try hens_end
  if tokens[end - 1].term is not :names(_) { return none }
  is_either = tokens[at].first.key == "or" and names.is_known(tokens[end - 1].term)
  Pick { start: at, end, reach: if is_either { (clause_start, clause_end) } else { (0, 0) } }
}

// The words at `at..after` are "but", "except", "but not" or the like.
fn exception(tokens: [Token], at: Size, after: Size) -> Pick? {
  end = try hens_after(tokens, after)
  (clause_start, clause_end) = clause_leading_to(tokens, at)
  before = tokens[clause_start..clause_end]
  is_except = tokens[at].term is :except
  is_plain_but = tokens[at].first.key == "but" and after == at + 1
  follows_names = term_at(tokens, clause_end - 1) is :names(_)

  // "Mabel, not Hazel, is molting"
  if not is_except and tokens[at].first.key != "but" {
    return if follows_names and before.size == 1 { Pick { start: clause_start, end } } else { none }
  }

  // "Except for Dot, everyone laid"
  if before.is_empty() and is_except {
    next = min(further_names_end(tokens, end) + 1, tokens.size)
    reach = (next, vocabulary.clause_end(tokens, next))
    return Pick { start: at, end: further_names_end(tokens, end), reach }
  }

  if follows_names and not is_plain_but { return Pick { start: clause_end - 1, end } }
  is_statement = begins_statement(tokens, end)
  if group_start(before) is some(start) {
    // "Fed everyone but Dot is molting" is two statements. So is "fed the dog and the hens but Dot
    // is molting", and so is any with a comma before its "but".
    is_listed = tokens.get(clause_start - 1)?.first.key == "and" and not is_quantified(before)
    is_apart = is_object(before, start) and term_at(tokens, end) is not :lot(_)
      or is_plain_but and is_statement and (clause_end < at or is_listed)
    if not is_apart {
      return Pick { start: clause_start + start, end: further_names_end(tokens, end) }
    }
  }

  if is_statement {
    // Nothing that's left of "the brown ones but Hazel are molting" is a statement either.
    is_subject = is_except and not before.any(token => is_verb(token)) or disagrees(tokens, end)
    return if is_subject { Pick { start: at, end: further_names_end(tokens, end) } } else { none }
  }

  // "Everyone is well except Dot, who is molting" still has news of Dot.
  has_hens = if is_plain_but { is_quantified(before) } else { before.any(token => is_hens(token)) }
  is_person = tokens[end - 1].term is :names(_) and not names.is_known(tokens[end - 1].term)
  if not has_hens or is_person { return none }
  Pick { start: at, end, reach: (clause_start, clause_end), keeps_names: true }
}

// Returns the range of the clause that leads up to this position, even past a comma or a colon.
fn clause_leading_to(tokens: [Token], at: Size) -> (Size, Size) {
  end = if at > 0 and tokens[at - 1].term is :comma | :colon { at - 1 } else { at }
  (vocabulary.clause_start(tokens, end), end)
}

// Returns the end of a phrase such as "poor Dot" or "the two brown hens" that starts here.
fn hens_after(tokens: [Token], start: Size) -> Size? {
  at = start + try tokens[start..].find_where(
    token => not describes_picked_hens(token) and token.term is not :hedge | :article | :another
  )
  match tokens[at].term {
    :names(_) | :birds(_) | :layer => at + 1
    // "All but two laid" counts hens, and "all but two were used" counts eggs.
    :lot(lot)
      if lot.is_bare_number()
        and tokens[at + 1..].first_where(token => token.term is not :filler | :verb(:have))?.term
          is some(:verb(:laid | :lays) | :news(_)) => at + 1
    else => none
  }
}

// These words may come before a hen who's picked out, as in "but the two brown hens".
fn describes_picked_hens(token: Token) -> Bool {
  token.term is :adjective | :shell(_) | :number(_) | :one | :of | :owner(_)
    or token.first.key is "the" | "my" | "our" | "those" | "these" | "poor" | "dear"
      and token.term is :filler
}

// Takes in any more names that go on from here.
fn further_names_end(tokens: [Token], start: Size) -> Size {
  var end = start
  while tokens.get(end)?.first.key is some("," | "and") and term_at(tokens, end + 1) is :names(_) {
    end += 2
  }

  end
}

fn is_quantifier(token: Token) -> Bool {
  match token.term {
    :rest => true
    :lot(lot) => lot.amount is :rest and lot.is_bare_number()
    :negation => token.first.key is "nobody" | "no"
    else => token.first.key is "everyone" | "everybody" | "anyone" | "none"
  }
}

fn is_hens(token: Token) -> Bool {
  token.term is :names(_) | :pronoun | :birds(_) | :layer or is_quantifier(token)
}

fn means_every_one(token: Token) -> Bool {
  token.first.key is "every" | "each" | "whole" | "entire"
}

// If the clause ends in a group, such as "all the hens" or "everyone in the coop", returns where
// that starts.
fn group_start(clause: [Token]) -> Size? {
  head = try clause.find_last_where(token => is_hens(token))
  if clause[head].term is :names(_) { return none }
  var start = head
  while clause.get(start - 1) is some(token)
      and (describes_picked_hens(token)
        or is_quantifier(token)
        or means_every_one(token)
        or token.term is :birds(_)) {
    start -= 1
  }

  tail = clause[head + 1..]
  is_placed = is_quantified(clause[start..])
    and tail.first()?.first.key is some("in" | "of")
    and not tail.any(token => is_verb(token) or token.term is :lot(_))
  is_whole = tail.all(token => token.term is :today(_) or token.first.key is "else" | "here")
    or clause[head].first.key == "all"
      and tail is [count]
      and count.term is :lot(lot)
      and lot.is_bare_number()
  if is_whole or is_placed { start } else { none }
}

fn is_quantified(phrase: [Token]) -> Bool {
  phrase.any(token => is_quantifier(token))
    or phrase.any(token => means_every_one(token)) and phrase.any(token => token.term is :birds(_))
}

// Says whether something is done to the group at `start..`. "Everyone but" is taken for a subject
// unless that's plain, and "the hens but" for an object unless it begins the clause.
fn is_object(clause: [Token], start: Size) -> Bool {
  lead =
    clause[..start].last_where(token => token.term is not :today(_) | :recently) else return false
  if not is_quantified(clause[start..]) { return true }
  if reporting_verbs.words().has(lead.first.key) { return false }
  lead.term is :verb(_) | :removed | :to | :recipient | :using | :total
    or lead.first.key is "in" | "on" | "at" | "from"
    or lead.first.key.ends_with("ed")
}

fn is_verb(token: Token) -> Bool { token.term is :verb(_) | :news(_) or is_copula(token) }

// Says whether the words at this position go on to say something of the hens before them.
fn begins_statement(tokens: [Token], at: Size) -> Bool {
  next = term_at(tokens, at)
  not ends_clause(next) and next is not :today(_) | :recently | :preposition | :away | :to
}

// One hen can't be the subject of "are".
fn disagrees(tokens: [Token], at: Size) -> Bool {
  tokens[at - 1].term is :names([_]) and tokens[at].first.key is "are" | "were" | "have" | "aren't"
}
