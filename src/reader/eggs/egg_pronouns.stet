// Reads what became of eggs that a clause only points to, as in "found an egg and dropped it".
import /src/mention { Fact }
import /src/reader/clauses { Clause }
import /src/reader/phrases/doers
import /src/reader/phrases/lots { Lot }
import /src/reader/reading { Reading }
import /src/reader/vocabulary { Token, term_at }
import /src/reader/words { Span }
import ./fates { Fate }

// `lot` was collected just before this clause, which has none. Returns true if the next clause may
// still point to it, as it does after "picked it up".
pub fn read(edit reading: Reading, clause: Clause, lot: Lot) -> Bool {
  (fact, phrase) = fact_in(clause, lot)
    else return clause.tokens.any(token => token.first.key is "it" | "they" | "them")
      and not clause.tokens.any(token => token.term is :spent_them)

  reading.add(fact, phrase, clause)
  false
}

// Only a single egg is counted, since "them" may be any of the day's.
fn fact_in(clause: Clause, lot: Lot) -> (Fact, Span)? {
  tokens = clause.tokens
  at = tokens.find_where(
    token => token.term is :verb(:use | :give | :took | :had) | :cooked | :meal
  ) else return none
  (lead, rest) = (tokens[..at], tokens[at + 1..])
  is_object = rest.first()?.first.key is some("it" | "them")
  is_subject = lead.all(token => token.term is :filler | :pronoun | :hedge | :verb(:have))
    and (clause.follows_which or lead.any(token => token.first.key is "it" | "they"))
  if not is_object and not is_subject { return none }
  fate = fate_by(
    tokens[at],
    if is_object { rest[1..] } else { rest },
    is_object or clause.follows_which,
  ) else return none

  is_one = lot.count() == 1 and not tokens.any(token => token.first.key is "them" | "they")
  is_sure = clause.doubt is none
    and not lead.any(token => token.term is :hedge | :negation or doers.is_animal(token.term))
  fact: Fact = match fate {
    :used if is_one and is_sure => :used(1)
    :given if is_one and is_sure => :given(1)
    else => :doubt(:maybe_gone)
  }

  phrase = if is_object { tokens[at..at + 2] } else { tokens[..at + 1] }
  (fact, vocabulary.span_of(phrase))
}

// `rest` has the words after the verb and its pronoun. `is_plain` unless "it" may be the weather.
fn fate_by(verb: Token, rest: [Token], is_plain: Bool) -> Fate? {
  if fates.is_stock(rest) { return none }
  is_sent = term_at(rest, 0) is :to | :away
  is_eaten = rest.any(token => token.term is :meal | :dish | :cooked)
  match verb.term {
    // "Fed them", "made it home" and "gave it a wash"
    _ if verb.first.key is "fed" | "made" | "gave" and not is_sent and not is_eaten => none
    // "It was cracked" only describes it.
    :cooked if not is_plain => none
    _ if verb.first.key is "froze" | "dropped" and not is_plain => none
    :verb(:use) | :cooked | :meal => :used
    :verb(:had) => if is_eaten { :used } else { none }
    :verb(:took) if not is_sent => none
    // "Took it to the house" and "gave it to me"
    _ if rest.any(token => vocabulary.is_us(token)) => :unclear(:maybe_gone)
    :verb(:took) if term_at(rest, 1) is not :names(_) => :unclear(:maybe_gone)
    else => :given
  }
}
