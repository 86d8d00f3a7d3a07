// Tells news of a hen from the same words in another sense, as in "disappeared into the hedge",
// "isn't laying much" and "laid straw". A hen who's wrongly ruled out loses her eggs to others, so
// it's the words that leave no doubt that are listed.
import /src/flock { News }
import /src/mention { Doubt }
import /src/reader/phrases/names
import /src/reader/vocabulary { Token, ends_clause, term_at }

const time_words = "night sleep dawn dusk noon storm weekend winter vet age"

const body_parts = "tail feathers wing wings leg legs foot feet toe neck throat scruff head comb"

// The vocabulary doesn't have these as predators, since a dog that eats an egg was given it.
fn may_kill(token: Token) -> Bool {
  token.first.key is "dog" | "dogs" | "puppy" | "terrier" | "cat" | "cats" | "something" | "foxes"
      | "hawks" | "raccoons" | "coyotes"
    and not names.is_known(token.term)
}

// Says whether these words, which come before a verb, make it the doing of a fox, a dog or the
// like.
pub fn is_predators_doing(lead: [Token]) -> Bool {
  if lead.any(token => token.term is :predator) { return true }
  near = lead.last_items(8)
  killer = near.find_last_where(token => may_kill(token)) else return false

  // It isn't in "with the dog I got Mabel from the hedge".
  not near[killer..].any(token => token.first.key is "i" | "we")
    and not near[..killer].any(token => token.term is :verb(_) | :using)
}

// Says whether a hen was only grabbed, as in "got Mabel by the tail". `rest` follows her.
pub fn is_a_grab(verb: Token, rest: [Token]) -> Bool {
  verb.first.key is "got" | "took" | "carried"
    and term_at(rest, 0) is :preposition
    and rest.first_items(4).any(token => body_parts.words().has(token.first.key))
}

// Returns why the words after this position leave its news in doubt.
pub fn doubt_about(tokens: [Token], at: Size, news: News) -> Doubt? {
  rest = tokens[at + 1..]
  match news {
    :leaves if may_be_a_move(tokens, at) => :maybe_still_here
    // Only a word as in "a rooster magnet" changes what a bird is.
    _ if tokens[at].term is :birds(_) and term_at(rest, 0) is not :other => none
    :stops(:resting | :too_young | :rooster) if not leaves_it_whole(rest) => :maybe_laying
    else => none
  }
}

fn may_be_a_move(tokens: [Token], at: Size) -> Bool {
  (verb, rest) = (tokens[at], tokens[at + 1..])
  has_two_senses = match verb.first.key {
    // The last two begin "is gone" and "are gone".
    "disappeared" | "vanished" | "ran" | "flew" | "moved" | "put" | "is" | "are" => true
    "passed" => verb.is_one_word()
    // "Was lost to a fox" and "found dead in the run" have just one.
    "lost" => term_at(rest, 0) is not :to or tokens.get(at - 1)?.first.key == "got"
    "dead" => term_at(rest, 0) is :to
    else => false
  }

  has_two_senses and term_at(rest, 0) is :preposition | :to | :of and not says_when(rest)
}

pub fn says_when(phrase: [Token]) -> Bool {
  phrase[0].first.key is "after" | "before" | "during" | "since" | "despite"
    or phrase.any(
      token => token.term is :today(_)
        or time_words.words().has(token.first.key)
        or token.first.key.ends_with("day")
    )
}

// Says whether these words add at most a time or a reason to a break.
fn leaves_it_whole(rest: [Token]) -> Bool {
  next = rest.first_where(token => token.term is not :filler) else return true
  match next.term {
    :today(_) | :recently | :other_day | :recipient | :naming | :names(_) | :pronoun => true
    :lot(lot) => lot.amount is :plural and (next.is_one_word() or next.first.key == "any")
    :preposition => next.first.key is "at" | "after" | "since" | "during" | "despite" | "in"
      or rest.last()?.first.key == "laying"
    else => ends_clause(next.term)
      or next.first.key is "yet" | "any" | "this" | "either" | "lately" | "recently" | "due"
        | "completely" | "entirely" | "altogether" | "days" | "right" | "alright"
  }
}

// Says whether the words before and after "molt" or "broody" put it in the past, as in "is through
// her molt" and "molt has ended".
pub fn has_ended(before: [Token], after: [Token]) -> Bool {
  is_through = before.any(token => token.first.key == "through")
    and not before.any(token => token.first.key is "going" | "gone" | "went")
  end = after.find_where(token => token.term is not :filler | :verb(:have)) else return is_through
  is_through
    or after[end].first.key is "ended" | "finished" | "done"
    or after[end].first.key == "over"
      and end > 0
      and term_at(after, end + 1) is :comma | :today(_) | :filler
    or after[end].first.key == "no" and term_at(after, end + 1) is :more
}

// Says whether the words after "laid" or "laying" say that there was no egg.
pub fn is_no_egg(after: [Token]) -> Bool {
  next = after.first() else return false
  next.first.key is "nothing" | "none" | "down"
    or next.term is :lot(lot) and lot.amount == :exact(0)
}

// People retire and lay straw, so the news at this position may not show that a name is a hen's.
pub fn may_be_anyones(tokens: [Token], at: Size, news: News) -> Bool {
  match news {
    :is_laying =>
      tokens[at].first.key is "laid" | "layed" | "laying" and is_other_thing(tokens[at + 1..])
    :stops(:resting) => tokens[at].first.key is "retired" | "taking" | "on"
    else => false
  }
}

fn is_other_thing(after: [Token]) -> Bool {
  noun = after.first_where(token => token.term is not :filler | :article | :adjective | :vague)
    else return false
  noun.term is :other
    and not noun.first.key.ends_with("ly")
    and noun.first.key is not "well" | "late" | "twice" | "somewhere" | "outside" | "inside"
    and not after.any(
      token => token.term is :lot(lot) and lot.says_eggs or token.term is :egg | :eggs
    )
}
