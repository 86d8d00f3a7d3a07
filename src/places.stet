// Reads where some eggs went, when no verb says so, as in "six to Sue" and "two for breakfast".
import ./egg_clauses { Fate }
import ./vocabulary { Token }

// After "to" these need no "the". Any other word may be a verb, as in "two to hatch".
const recipients = "neighbor neighbors neighbour neighbours friends family mom mum dad grandma grandpa work church school market"

// `rest` has the words after the eggs.
pub fn fate_after(rest: [Token]) -> Fate? {
  at = try rest.find_where(token => token.term is not :filler | :today | :each)
  (word, object) = (rest[at], rest[at + 1..])
  match word.term {
    :meal => :used
    :to if is_somebody(object) => :given
    _ if word.first.key is "in" | "into" | "for" and is_dish(object) => :used
    else => none
  }
}

fn is_somebody(words: [Token]) -> Bool {
  first = words.first() else return false
  first.term is :names(_) | :capitalized | :filler | :article
    or recipients.words().has(first.first.key)
}

fn is_dish(words: [Token]) -> Bool {
  words.first_where(
    token => token.term is not :filler | :article | :adjective | :shell(_) | :other
  )?.term is some(:dish)
}
