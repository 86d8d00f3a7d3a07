// Reads hens that are counted and not named, as in "bought three hens". They matter because they
// could have laid any egg.
import /src/mention { Doubt, Fact }
import /src/reader/clauses { Clause }
import /src/reader/phrases/adverbs
import /src/reader/phrases/batches
import /src/reader/phrases/lots { Amount, Count }
import /src/reader/phrases/names
import /src/reader/phrases/other_days
import /src/reader/reading { Reading }
import /src/reader/vocabulary { Term, Token, term_at }
import ./senses
import ./survivors

// Hens who may have arrived may also be ours already, as in "rescued a hen from the pond".
type Movement = arrive | may_arrive | leave | may_leave(Doubt) | keep

// These come before a word for birds that will never lay.
const not_alive = "roast roasted rotisserie frozen meat rubber toy stuffed plastic ceramic china wooden metal concrete"

// Reads the word for birds at this position. Returns true if they've joined the flock.
pub fn read(edit reading: Reading, clause: Clause, at: Size) -> Bool {
  tokens = clause.tokens
  (amount, start) = amount_before(tokens, at) else return false
  (movement, first, last) = movement_of(tokens, start, at) else return false
  listed = batches.before(tokens, at)
  kind = if listed.any(batch => batch.is_counted) {
    none
  } else if tokens[at].term is :birds(own) {
    own
  } else {
    none
  }

  if kind is some(:rooster) or tokens[..last].any(token => token.term is :negation) { return false }

  var fact: Fact = if tokens[..last].any(token => token.term is :hedge) {
    :doubt(:uncertain)
  } else if clause.doubt is some(doubt) and not clause.is_recent {
    :doubt(doubt)
  } else if kind is some(:too_young) {
    :doubt(:unnamed_chicks)
  } else {
    fact_for(movement, amount, reading.flock.unnamed)
  }

  // "The two hens" may have been counted when they were bought.
  if fact is :unnamed(:arrive(count)) and is_definite(tokens, start, at) {
    if count <= arrivals(reading) { return true }
    if reading.flock.unnamed_arrived_on is not none { fact = :doubt(:maybe_not_new) }
  }

  reading.add(fact, vocabulary.span_of(tokens[first..last + 1]), clause)
  fact is :unnamed(:arrive(_) | :at_least(_))
}

// Says whether the birds at `start..=at` are "the two hens", or begin "one of the hens arrived".
fn is_definite(tokens: [Token], start: Size, at: Size) -> Bool {
  tokens.get(start - 1) is some(before) and marks_known_birds(before)
    or start == 0 and tokens[..at].any(token => marks_known_birds(token))
}

fn marks_known_birds(token: Token) -> Bool {
  token.term is :filler and token.first.key is "the" | "those" | "these" | "our" | "my"
}

// Returns how many hens the entry has said came.
fn arrivals(reading: Reading) -> Int {
  reading.mentions.sum(mention => match mention.fact {
    :unnamed(:arrive(count)) => count
    :hen(_, :arrives | :is_given) => 1
    else => 0
  })
}

// Finds a count of something unknown that has come, such as "two ISA Browns", and makes it a
// stand-in. `follows_hens` is true after a clause such as "bought two hens".
pub fn mark_breeds(edit clause: Clause, follows_hens: Bool) {
  for at in 0..clause.tokens.size {
    if is_breed(clause, at, follows_hens) {
      clause.tokens[at].term = names.stand_in(:maybe_hens, is_known: false)
    }
  }
}

fn is_breed(clause: Clause, at: Size, follows_hens: Bool) -> Bool {
  tokens = clause.tokens
  :names([name, ..]) = tokens[at].term else return false
  if name.is_known or name.doubt is not none { return false }

  // The capital in "two Red Star hens" or "a hen Pip" isn't the last word about them.
  last = if term_at(tokens, at + 1) is :shell(_) { at + 1 } else { at }
  if term_at(tokens, last + 1) is :birds(_) | :layer | :naming | :other { return false }
  (:exact(_), start) = amount_before(tokens, at) else return false
  if not tokens[start + 1..at].all(token => is_in_breed(token.term)) { return false }
  is_listed = start == 0 and last == tokens.size - 1 and clause.follows_and
  if is_listed and follows_hens { return true }
  movement_of(tokens, start, last) is some((:arrive | :may_arrive, first, _))
    and tokens[first].first.key != "found"
}

fn is_in_breed(term: Term) -> Bool { term is not :birds(_) | :layer | :filler | :owner(_) }

fn fact_for(movement: Movement, amount: Amount, unnamed: Int) -> Fact {
  if amount is :too_large { return :doubt(:too_large) }
  :exact(count) = amount else return :doubt(:how_many)
  match movement {
    :arrive => :unnamed(:arrive(count))
    :may_arrive => :doubt(:maybe_not_new)
    :may_leave(doubt) => :doubt(doubt)
    :keep => :unnamed(:at_least(count))
    :leave => if count <= unnamed { :unnamed(:leave(count)) } else { :doubt(:which_hen) }
  }
}

// Returns the amount in a phrase such as "two new brown hens", and where the phrase starts.
pub fn amount_before(tokens: [Token], at: Size) -> (Amount, Size)? {
  if term_at(tokens, at - 1) is :batches(listed) {
    sum = listed.sum(batch => if batch.is_counted { Int(batch.count) } else { 0 })
    return (if Count.of(sum) is some(count) { :exact(count) } else { :too_large }, at - 1)
  }

  last = try tokens[..description_start(tokens, at)].find_last_where(
    token => not may_follow_amount(token)
  )
  for start in max(last - 3, 0)..=last {
    if lots.first_amount(tokens[start..last + 1]) is some((amount, size))
        and start + size == last + 1 {
      return (amount, start)
    }
  }

  none
}

// Returns where the words such as "fluffy black" or "laying" before these birds begin.
fn description_start(tokens: [Token], at: Size) -> Size {
  last = tokens[..at].find_last_where(token => not describes(token)) else return 0
  last + 1
}

pub fn describes(token: Token) -> Bool {
  token.term is :adjective | :shell(_) | :names(_) | :news(:is_laying | :ends_molt | :stops(_))
    or token.term is :other and not not_alive.words().has(token.first.key)
}

// These words may stand between a number and its birds, as in "two more of our hens".
fn may_follow_amount(token: Token) -> Bool {
  token.term is :adjective | :more | :shell(_) | :of | :filler | :names(_) | :owner(_) | :birds(_)
}

// Returns what the birds at `start..=at` did, and the first and last tokens that say so.
fn movement_of(tokens: [Token], start: Size, at: Size) -> (Movement, Size, Size)? {
  next = term_at(tokens, at + 1)
  ends_phrase =
    next is :comma | :today(_) | :recently | :other_day | :preposition | :stock | :naming
  verb_at = tokens[..start].find_last_where(token => token.term is not :filler | :away)
  if verb_at is some(found) and tokens[found].term is :verb(:bought) {
    if purchase(tokens[at..]) is some(movement) { return (movement, found, at) }
  }

  if verb_at is some(found) and (ends_phrase or next is :away | :to | :recipient) {
    is_predators_doing = senses.is_predators_doing(tokens[..found])
    if is_to_us(tokens, found, at + 1) { return (:arrive, found, at + 2) }
    if ends_phrase and adoption_start(tokens, found) is some(first) {
      is_saved = tokens[first].first.key == "rescued" and tokens.get(at + 1)?.first.key == "from"
      return (if is_saved { :may_arrive } else { :arrive }, first, at)
    }

    match tokens[found].term {
      _ if is_predators_doing and senses.is_a_grab(tokens[found], tokens[at + 1..]) =>
        return (:may_leave(:maybe_still_here), found, at)
      :verb(:got | :took | :use) if is_predators_doing => return (:leave, found, at)
      :removed | :verb(:give) => return (:leave, found, at)
      :verb(:got | :collect) if is_remark(tokens[start..at], next) =>
        return (:may_arrive, found, at)
      :verb(:got | :collect)
        if next is not :preposition or tokens[at + 1].first.key is "from" | "at" =>
          return (:arrive, found, at)
      :verb(:have) if next is :comma | :today(_) | :naming => return (:keep, found, at)
      else => {}
    }
  }

  predicate =
    at + 1 + try tokens[at + 1..].find_where(token => token.term is not :filler | :verb(:have))
  if is_to_us(tokens, predicate, predicate + 1) { return (:arrive, start, predicate + 1) }
  is_whole =
    term_at(tokens, predicate + 1) is :comma | :today(_) | :recently | :preposition | :other_day
  if survivors.is_left(tokens[predicate]) and is_whole {
    match survivors.sense(tokens[..start], tokens[at + 1..predicate], are_named: false) {
      :gone => return (:leave, start, predicate)
      :either => return (:may_leave(:gone_or_here), start, predicate)
      // "We have four hens left" says what "we have four hens" does.
      :still_here => {
        verb = try verb_at
        return if tokens[verb].term is :verb(:have) { (:keep, verb, predicate) } else { none }
      }
    }
  }

  match tokens[predicate].term {
    // "Two hens were left behind"
    _ if survivors.is_left(tokens[predicate]) => none
    :news(:arrives) if is_whole or adverbs.is_at(tokens, predicate + 1) =>
      (:arrive, start, predicate)
    :news(:leaves) | :removed | :verb(:give)
      if is_whole or tokens[at + 1].first.key is "was" | "were" => (:leave, start, predicate)
    else => none
  }
}

// Hens that were bought have come, wherever that was. These tokens begin with the word for them.
fn purchase(tokens: [Token]) -> Movement? {
  rest = tokens[1..]
  next = rest.first_where(token => token.term is not :filler) else return :arrive
  match next.term {
    // "In December" may recall hens that are here already.
    :preposition if other_days.has_date(rest) => :may_arrive
    :today(_) | :recently | :other_day | :preposition | :stock | :naming => :arrive
    :away | :to | :recipient | :using => :arrive
    :other if next.first.key == "off" => :arrive
    // "Two hens treats" may be for them, and "two chicken feeders" aren't birds.
    :other if tokens[0].first.key.ends_with("s") => :may_arrive
    else => none
  }
}

// "Got a sick hen" and "got two broody hens" may only say how the flock is. `lead` has the amount
// and the description.
fn is_remark(lead: [Token], next: Term) -> Bool {
  next is :comma | :today(_)
    and lead.any(
      token => token.term is :news(:stops(_)) or token.term is :other and lead[0].term is :article
    )
}

// Says whether the verb at `verb` hands something over, and the words at `at` say "to us". The "to"
// may be a part of the verb.
pub fn is_to_us(tokens: [Token], verb: Size, at: Size) -> Bool {
  us = if term_at(tokens, at) is :to { at + 1 } else { at }
  tokens[verb].term is :verb(:give | :took) and vocabulary.is_us_at(tokens, us)
}

// If a verb such as "gave us", "rescued" or "took in" ends here, returns where it starts.
pub fn adoption_start(tokens: [Token], at: Size) -> Size? {
  before = tokens.get(at - 1)?.first.key else ""
  match tokens[at].first.key {
    _ if tokens[at].term is :verb(:gave_us) => at
    "us" | "me" if before is "bought" | "brought" => at - 1
    "rescued" => at
    "given" if tokens[at].term is :other and before is "was" | "were" | "been" => at
    "in" if before is "took" | "taken" => at - 1
    else => none
  }
}
