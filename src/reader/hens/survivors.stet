// Tells the hens who are left from those who have left.
import /src/reader/phrases/names
import /src/reader/vocabulary { Token, ends_clause, is_copula, term_at }
import ./senses

pub type Sense = gone | still_here | either

// It isn't the start of "left the flock".
pub fn is_left(token: Token) -> Bool { token.first.key == "left" and token.is_one_word() }

// `lead` has the words before some hens, and `links` those between them and "left". With no other
// sign, "Mabel left" has gone, but "two hens left" may not have.
pub fn sense(lead: [Token], links: [Token], are_named: Bool) -> Sense {
  if links.any(token => is_copula(token) or token.first.key is "'re" | "be" | "been" | "i" | "we") {
    return :still_here
  }

  if links.any(token => token.term is :verb(:have | :had)) { return :gone }
  if are_kept(lead) { return :still_here }
  opening = lead[opening_start(lead)..]
  may_stay = opening.any(token => is_copula(token) or token.first.key is "'s" | "only" | "just")
    or links.any(token => token.first.key is "'s" | "only" | "still")
  if are_named and not may_stay { :gone } else { :either }
}

// Says whether this clause may begin a list that "left" ends, as "only Mabel" does in "only Mabel
// and little Dot left".
pub fn begins_list(tokens: [Token]) -> Bool {
  last = tokens.size - 1

  // "Got two hens" is an arrival.
  is_new =
    tokens.any(token => token.term is :verb(:got)) and tokens.any(token => token.term is :number(_))
  (names.is_known(tokens[last].term) or tokens[last].term is :birds(_) and not is_new)
    and sense(tokens[..last], [], true) is not :gone
}

// Says whether the hens after these words are the keeper's still, as after "we only have".
fn are_kept(lead: [Token]) -> Bool {
  start = opening_start(lead)
  verb = lead.get(start - 1) else return false
  clause = vocabulary.clause_before(lead, start)
  verb.term is :verb(:have | :had)
    or verb.term is :using and ends_clause(term_at(lead, start - 2))
    or verb.term is :verb(:got) and not senses.is_predators_doing(clause)
    or verb.first.key is "there" | "leaves" | "leaving"
}

// Returns where the words such as "only our poor hen" that end these begin.
fn opening_start(lead: [Token]) -> Size {
  lead
      .find_last_where(token => token.term is not :filler | :adjective | :number(_) | :birds(_))
      .map(at => at + 1)
    else 0
}

// Says whether the names at `start..end` are one list, if they may be those who are left and that
// settles it. They are in "we have Mabel and Dot left", but not in "lost Hazel, Mabel and Dot are
// all I have left".
pub fn are_one_list(tokens: [Token], start: Size, end: Size) -> Bool? {
  (lead, rest) = (tokens[..start], tokens[end..])
  says_left = rest.first_where(token => token.term is not :filler) is some(next) and is_left(next)
  if says_left and names.is_known(tokens[start].term) and are_kept(lead) { return true }
  are_subject = says_left or rest.first()?.first.key is some("are" | "were")
  follows_loss = term_at(lead, opening_start(lead) - 1) is :removed | :verb(:give | :got | :took)
  if are_subject and follows_loss { false } else { none }
}
