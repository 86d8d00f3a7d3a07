// Reads hens that are counted and not named, as in "bought three hens". They matter because they
// could have laid any egg.
import ./lots { Amount }
import ./mention { Fact }
import ./reading { Clause, Reading }
import ./vocabulary { Token, term_at }

type Movement = arrive | leave | keep

// Reads the word for birds at this position. Returns true if they've joined the flock.
pub fn read(edit reading: Reading, clause: Clause, at: Size) -> Bool {
  tokens = clause.tokens
  (amount, start) = amount_before(tokens, at) else return false
  (movement, first, last) = movement_of(tokens, start, at) else return false
  if tokens[at].term is :birds(some(:rooster))
      or tokens[..last].any(token => token.term is :negation) {
    return false
  }

  fact: Fact = if tokens[..last].any(token => token.term is :hedge) {
    :doubt(:uncertain)
  } else if clause.doubt is some(doubt) and not clause.is_recent {
    :doubt(doubt)
  } else if tokens[at].term is :birds(some(:too_young)) {
    :doubt(:unnamed_chicks)
  } else {
    fact_for(movement, amount, reading.flock.unnamed)
  }

  reading.add(fact, vocabulary.span_of(tokens[first..last + 1]), clause)
  fact is :unnamed(:arrive(_) | :at_least(_))
}

fn fact_for(movement: Movement, amount: Amount, unnamed: Int) -> Fact {
  if amount is :too_large { return :doubt(:too_large) }
  :exact(count) = amount else return :doubt(:how_many)
  match movement {
    :arrive => :unnamed(:arrive(count))
    :keep => :unnamed(:at_least(count))
    :leave => if count <= unnamed { :unnamed(:leave(count)) } else { :doubt(:which_hen) }
  }
}

// Returns the amount in a phrase such as "two new brown hens", and where the phrase starts.
fn amount_before(tokens: [Token], at: Size) -> (Amount, Size)? {
  last = try tokens[..at].find_last_where(token => not is_modifier(token))
  for start in max(last - 3, 0)..=last {
    if lots.first_amount(tokens[start..last + 1]) is some((amount, size))
        and start + size == last + 1 {
      return (amount, start)
    }
  }

  none
}

fn is_modifier(token: Token) -> Bool {
  token.term is :adjective | :more | :shell(_) | :of | :filler | :names(_) | :owner(_) | :birds(_)
}

// Returns what the birds at `start..=at` did, and the first and last tokens that say so.
fn movement_of(tokens: [Token], start: Size, at: Size) -> (Movement, Size, Size)? {
  next = term_at(tokens, at + 1)
  ends_phrase = next is :comma | :today | :recently | :other_day | :preposition | :naming
  verb_at = tokens[..start].find_last_where(token => token.term is not :filler | :away)
  if verb_at is some(found) and (ends_phrase or next is :away | :to | :recipient) {
    is_predators_doing = tokens[..found].any(token => token.term is :predator)
    match tokens[found].term {
      :verb(:got | :took | :use) if is_predators_doing => return (:leave, found, at)
      :removed | :verb(:give) => return (:leave, found, at)
      :verb(:bought | :got | :collect)
        if next is not :preposition or tokens[at + 1].first.key is "from" | "at" =>
          return (:arrive, found, at)
      :verb(:have) if next is :comma | :today | :naming => return (:keep, found, at)
      else => {}
    }
  }

  predicate =
    at + 1 + try tokens[at + 1..].find_where(token => token.term is not :filler | :verb(:have))
  is_whole =
    term_at(tokens, predicate + 1) is :comma | :today | :recently | :preposition | :other_day
  match tokens[predicate].term {
    :news(:arrives) if is_whole => (:arrive, start, predicate)
    :news(:leaves) | :removed | :verb(:give)
      if is_whole or tokens[at + 1].first.key is "was" | "were" => (:leave, start, predicate)
    else => none
  }
}
