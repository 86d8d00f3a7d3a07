// Reads where some eggs went, when no verb says so, as in "six to Sue" and "two for breakfast".
import /src/reader/phrases/doers
import /src/reader/vocabulary { Token, clause_end, ends_clause }
import /src/reader/words { Span }
import ./fates { Fate }
import ./recounts

// After "to" these need no "the". Any other word may be a verb, as in "two to hatch".
const recipients = "neighbor neighbors neighbour neighbours friends family mom mum dad grandma grandpa work church school market"

// `rest` has the words after the eggs.
pub fn fate_after(rest: [Token]) -> Fate? {
  at = try rest.find_where(token => token.term is not :filler | :today(_) | :each)
  (word, object) = (rest[at], rest[at + 1..])
  match word.term {
    :meal => :used
    :to if is_somebody(object) => :given
    _ if word.first.key is "in" | "into" | "for" and begins_with_dish(object) => :used
    :recipient if is_somebodys_meal(object) => :used
    else => none
  }
}

// "Two over to Sue", "two to hatch" and "two went next door" may have gone out. "Two to go"
// haven't.
pub fn may_lead_somewhere(rest: [Token]) -> Bool {
  if rest.first()?.first.key == "went" { return true }
  at = rest.first_items(2).find_where(token => token.term is :to) else return false
  if at == 0 { rest.get(1)?.first.key != "go" } else { is_somebody(rest[2..]) }
}

// Says whether the lot at this position is the two of "Sue took two" or "Sue bought two at noon".
pub fn is_taken_by_somebody(tokens: [Token], at: Size) -> Bool {
  verb = tokens[..at].find_last_where(
    token => token.term is not :filler and token.first.key != "home"
  ) else return false
  tokens[verb].term is :verb(:took | :bought | :got) and doers.is_someone_else(tokens, verb)
}

// Returns a phrase such as "took two of them home" that ends at this position. Its count isn't a
// lot, since "home" stands where the thing that's counted would.
pub fn taken_home(tokens: [Token], at: Size) -> Span? {
  if tokens[at].first.key != "home" { return none }
  verb = try tokens[..at].find_last_where(
    token => token.term is :verb(_) | :lot(_) | :other | :birds(_) | :names(_) | :capitalized
  )
  has_count = tokens[verb..at].any(token => token.term is :number(_) | :one | :dozen | :half_dozen)
  if tokens[verb].term is not :verb(:took) or not has_count { return none }
  vocabulary.span_of(tokens[verb..at + 1])
}

// "My breakfast" or "Tom's lunch"
fn is_somebodys_meal(words: [Token]) -> Bool {
  noun = words.first_where(token => token.term is not :filler | :article | :adjective | :names(_))
  noun?.first.key is some("breakfast" | "brunch" | "lunch" | "dinner" | "supper")
}

fn is_somebody(words: [Token]) -> Bool {
  first = words.first() else return false
  first.term is :names(_) | :capitalized | :filler | :article or is_recipient(first)
}

pub fn is_recipient(token: Token) -> Bool { recipients.words().has(token.first.key) }

fn begins_with_dish(words: [Token]) -> Bool {
  words.first_where(
    token => token.term is not :filler | :article | :adjective | :shell(_) | :other
  )?.term is some(:dish)
}

// Marks the places that add up to the count before them, as in "sold 12 at the market: 6 to Sue and
// 6 to Tom". They may take several lines, so the tokens are a whole entry's.
pub fn mark_shares(take tokens: List<Token>) -> List<Token> {
  var verb: Size? = none
  for at in 0..tokens.size {
    if ends_clause(tokens[at].term) { verb = none }
    if tokens[at].term is :verb(:use | :give) | :cooked { verb = at }
    :lot(lot) = tokens[at].term else continue
    count = lot.count() else continue
    for share in shares_of(tokens, verb else at + 1, count) {
      if edit tokens[share].term is :lot(part) { part.is_share = true }
    }

    verb = none
  }

  tokens
}

// `start` is where the words begin that may say how the count went out.
fn shares_of(tokens: [Token], start: Size, count: Int) -> List<Size> {
  var end = clause_end(tokens, start), shares = List<Size>(), sum = 0
  own = fate_in(tokens[start..end]) else return []
  is_set_off = tokens[recounts.past_counts(tokens, end)].term is :colon
  if not is_set_off and has_recipient(tokens[start..end]) { return [] }
  while sum < count {
    end = recounts.past_counts(tokens, end)
    size = tokens[end..].find_where(token => not ends_clause(token.term)) else return []
    (marks, next) = (tokens[end..end + size], end + size)

    // "Sold 6 and 3 to Tom" goes on, and so does "gave 6 to Sue - 3 to Tom - 3 to Ann".
    goes_on = if shares.is_empty() {
      marks.any(mark => mark.term is :conjunction)
    } else {
      marks[0].term is :colon
    }

    :lot(lot) = tokens[next].term else return []
    end = clause_end(tokens, next)
    place = tokens[next + 1..end]
    fate = fate_in(place) else return []
    if goes_on or lot.is_extra or not has_recipient(place) { return [] }
    if fate != own and not is_set_off { return [] }
    sum += lot.count() else return []
    shares.push(next)
  }

  if sum == count and shares.size > 1 { shares } else { [] }
}

// These words begin with a verb or a place.
fn fate_in(rest: [Token]) -> Fate? {
  match rest.first_where(token => token.term is not :filler)?.term {
    some(:verb(:give)) => :given
    some(:verb(:use) | :cooked) => :used
    else => fate_after(rest)
  }
}

// Says whether a verb's words name a person or a meal, and not just a place such as "at the
// market".
pub fn has_recipient(phrase: [Token]) -> Bool {
  place = phrase.find_where(token => token.term is :preposition) else phrase.size
  phrase.any(token => token.term is :to | :recipient | :meal | :dish)
    or phrase[..place].any(token => token.term is :names(_) | :capitalized | :other)
}
