// Finds out whether it was someone other than the keeper who did something.
import /src/reader/vocabulary { Term, Token, clause_before }
import ./names

// These have a capital at the start of a sentence, as a name does.
const openers = "currently luckily happily quickly eventually recently accidentally somehow yay hooray woohoo oops well last"

// A subject is looked for this far back, so that a clause with many verbs is still quick to read.
const max_lead = 12

// Says whether the verb at this position has a subject such as "Sue", "they" or "my sister".
pub fn is_someone_else(tokens: [Token], verb: Size) -> Bool {
  near = tokens[..verb].last_items(max_lead)
  lead = clause_before(near, near.size).filter(token => not is_idle_in_subject(token))
  subject = lead.last() else return false
  if lead.any(token => token.term is :preposition or token.first.key is "i" | "we") { return false }
  if subject.is_one_word() and openers.words().has(subject.first.key) { return false }

  // "Me and Tom" and "the other day"
  if subject.first.key is "me" | "day" { return false }
  match subject.term {
    :names(_) => not names.is_known(subject.term)
    :pronoun | :capitalized => true
    :other if subject.first.key is "coop" | "henhouse" | "run" => false
    :other =>
      lead[0].first.key is "the" | "my" | "our" | "a" or lead.any(token => token.first.key == "'s")
    else => false
  }
}

fn is_idle_in_subject(token: Token) -> Bool {
  token.term is :today(_) | :recently | :other_day | :verb(:have | :had)
    or token.term is :filler and token.first.key is not "i" | "we" | "the" | "my" | "our" | "'s"
    or token.term is :other and token.first.key.ends_with("ly") and token.first.key != "family"
}

// Says whether it's a bird or a predator, whose doings with an egg aren't the keeper's.
pub fn is_animal(term: Term) -> Bool {
  term is :predator | :birds(_)
    or term is :names(names) and names.any(name => name.is_known or name.doubt is not none)
}
