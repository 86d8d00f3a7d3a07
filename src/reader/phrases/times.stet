// Finds the times of day in an entry, such as "this evening", "at noon", "5pm" and "later".
import /src/reader/vocabulary { Token, ends_clause, term_at }

// The tokens at `start..end`. Phrases for the same time have the same name.
pub data Time { start: Size, end: Size, name: Text, is_later: Bool }

pub fn find(tokens: [Token], entry: Str) -> List<Time> {
  var found = List<Time>(), at: Size = 0
  while at < tokens.size {
    if not names_time(tokens, at) {
      at += 1
      continue
    }

    var start = at
    floor = found.last()?.end else 0
    while start > floor and leads_in(tokens, start - 1) { start -= 1 }
    at = phrase_end(tokens, at + 1)

    // Each "later" is later than the last.
    is_later = tokens[start..at].any(token => token.first.key == "later")
    name = if is_later { "later {start}" } else { name_of(tokens[start..at], entry) }
    found.push(Time { start, end: at, name, is_later })
  }

  found
}

pub fn is_whole_day(token: Token) -> Bool { token.term is :today(:whole_day) }

// Eggs from then aren't the ones that are said to be today's.
pub fn is_overnight(token: Token) -> Bool { token.term is :today(:overnight) }

// Says whether these tokens have a phrase such as "in 2019".
pub fn has_year(tokens: [Token]) -> Bool {
  for at, token in tokens {
    is_year = token.first.key.to_int() is some(1900..=2200)
    if is_year and tokens.get(at - 1)?.first.key == "in" { return true }
  }

  false
}

fn is_only_a_time(word: Str) -> Bool { word is "noon" | "midday" | "lunchtime" | "pm" | "bedtime" }

fn has_other_uses(word: Str) -> Bool {
  word is "dawn" | "sunrise" | "breakfast" | "am" | "lunch" | "dinner" | "supper" | "sunset"
    | "dusk" | "night"
}

// It may have been taken for a name, as the "Noon" of "Noon: 3 eggs" is.
pub fn may_name_a_time(token: Token) -> Bool {
  key = token.first.key
  token.term is :today(_) and not is_whole_day(token) or is_only_a_time(key) or has_other_uses(key)
}

// Says whether these words are a time and no more, as "this evening" is.
pub fn is_whole_clause(tokens: [Token]) -> Bool {
  for at in 0..tokens.size {
    if names_time(tokens, at) { return phrase_end(tokens, at + 1) == tokens.size }
    if not leads_in(tokens, at) { break }
  }

  false
}

fn names_time(tokens: [Token], at: Size) -> Bool {
  token = tokens[at]
  if token.term is :today(_) { return not is_whole_day(token) }
  if token.term is not :other | :capitalized { return false }
  key = token.first.key
  if key[0].is_digit() {
    return key.ends_with("am") or key.ends_with("pm") or key.has(':')
  }

  if key is "am" | "pm" and term_at(tokens, at - 1) is :number(_) { return true }
  is_plain = is_only_a_time(key)
  if not is_plain and not has_other_uses(key) { return false }

  // "A cold night" and "laid by Dawn" don't say when, and "Dawn: 1 blue" may be a hen.
  if at > 0 and leads_in(tokens, at - 1) {
    return tokens[at - 1].first.key != "by" or not token.first.is_capitalized
  }

  next = term_at(tokens, at + 1)
  ends_clause(term_at(tokens, at - 1))
    and (is_plain or ends_clause(next) or next is :lot(_))
    and not (key == "dawn" and token.first.is_capitalized)
}

fn leads_in(tokens: [Token], at: Size) -> Bool {
  is_small_word(tokens[at])
    or tokens[at].first.key is "early" | "late" | "mid"
    or tokens[at].term is :number(_) and tokens.get(at + 1)?.first.key is some("am" | "pm")
}

fn is_small_word(token: Token) -> Bool {
  token.term is :preposition | :filler | :other | :capitalized
    and token.first.key is "in" | "at" | "by" | "around" | "about" | "after" | "before" | "the"
      | "that"
}

// Takes in the rest of "later on", "later in the day", "this morning at 7" or "evening check".
fn phrase_end(tokens: [Token], start: Size) -> Size {
  var end = start
  loop {
    var next = end
    while next < tokens.size and leads_in(tokens, next) { next += 1 }
    word = tokens.get(next) else break
    is_hour = word.term is :lot(lot) and lot.is_bare_number() and tokens[next - 1].first.key == "at"

    // "Tonight at dusk" and "later tonight" are one time, and "this morning tonight" is two.
    last = tokens[end - 1].first.key
    is_same_time = tokens[end].first.key is "at" | "around" | "about" | "before" | "after"
      or last is "later" | "on" | "am" | "pm"
      or last[0].is_digit()
    goes_on = is_same_time and names_time(tokens, next)
      or is_hour
      or word.first.key is "day" | "today" | "check" | "round" | "collection"
      or word.first.key == "on" and tokens[next - 1].first.key == "later"
    if not goes_on { break }
    end = next + 1
  }

  end
}

fn name_of(phrase: [Token], entry: Str) -> Text {
  phrase
    .filter(token => not is_small_word(token))
    .map(token => Text(token.span.text_in(entry).lower_ascii().trim_prefix("this ")))
    .join(" ")
}
