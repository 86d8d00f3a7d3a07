// Finds the phrases that name another day or a longer stretch, such as "last Tuesday" and "in
// December". Each becomes one token that reads as "yesterday" does: the eggs aren't today's, but
// news of a hen still holds.
import time { Date }
import /src/reader/vocabulary { Token, ends_clause, join, term_at }
import ./times

const months: List<Text> = [
  "january", "february", "march", "april", "may", "june", "july", "august", "september", "october",
  "november", "december",
]

const days_and_seasons = "monday tuesday wednesday thursday friday saturday sunday weekend spring summer autumn fall winter"

// A date's eggs are looked for this far away, so that a clause with many is still quick to read.
const max_gap = 12

// These tokens have no lots yet, since the "last" of "sold two last Tuesday" would hide one.
pub fn mark_last(take tokens: List<Token>) -> List<Token> {
  var at: Size = 0
  while at + 1 < tokens.size {
    (word, next) = (tokens[at], tokens[at + 1])
    if word.first.key is "last" | "next"
        and word.term is :other | :capitalized
        and (days_and_seasons.words().has(next.first.key) or month_of(next) is not none)
        and not only_refers(tokens, at, at + 2) {
      join(edit tokens, at, at + 2, if word.first.key == "last" { :recently } else { :other_day })
    }

    at += 1
  }

  tokens
}

// A date is marked where it begins the sentence, or is in a clause with eggs. "Mabel was broody in
// June" is read as it stands.
pub fn mark_dates(take tokens: List<Token>, today: Date) -> List<Token> {
  var at: Size = 0
  while at < tokens.size {
    if date_end(tokens, at, today) is some(end)
        and not only_refers(tokens, at, end)
        and term_at(tokens, end) is not :other
        and (at == 0 and not times.has_year(tokens[..end]) or has_eggs_beside(tokens, at, end)) {
      join(edit tokens, at, end, :recently)
    }

    at += 1
  }

  tokens
}

// "The first since last Tuesday" and "last Tuesday's eggs" don't say when anything happened.
fn only_refers(tokens: [Token], start: Size, end: Size) -> Bool {
  tokens.get(start - 1)?.first.key is some("since" | "than" | "like" | "as" | "from" | "for" | "of")
    or tokens.get(end)?.first.key == "'s"
}

// Says whether these words have a month or a year.
pub fn has_date(tokens: [Token]) -> Bool {
  times.has_year(tokens) or tokens.any(token => months.has(token.first.key))
}

fn month_of(token: Token) -> Int? {
  if token.term is not :other | :capitalized { return none }
  key = token.first.key
  index = try months.find_where(name => key == name or key == name[..3])
  index + 1
}

// Returns the end of a phrase such as "in early May", "in 2019" or "on May 3" that starts here.
fn date_end(tokens: [Token], start: Size, today: Date) -> Size? {
  key = tokens[start].first.key
  if key == "in" and times.has_year(tokens[start..].first_items(2)) { return start + 2 }
  is_whole = key is "in" | "during" | "throughout" | "this"
    or key == "for" and term_at(tokens, start - 1) is :lot(_)
  if not is_whole and key != "on" and start > 0 { return none }
  var at = if is_whole or key == "on" { start + 1 } else { start }
  while tokens.get(at)?.first.key is some("early" | "mid" | "late" | "the" | "month" | "of") {
    at += 1
  }

  month = try month_of(try tokens.get(at))
  has_day = tokens.get(at + 1) is some(next)
    and next.first.key[0].is_digit()
    and not (next.term is :lot(lot) and not lot.is_bare_number())
  end = if has_day or tokens.get(at + 1)?.first.key == "alone" { at + 2 } else { at + 1 }
  if is_whole { return end }

  // A page may begin with its own date, and "May: 1 blue" may be a hen.
  is_heading = term_at(tokens, end) is :colon | :total
    and tokens[at].first.key is not "jan" | "april" | "may" | "june" | "august"
  if month != today.month and (has_day or is_heading) { end } else { none }
}

fn has_eggs_beside(tokens: [Token], start: Size, end: Size) -> Bool {
  before = tokens[..start].last_items(max_gap)
    .last_where(token => token.term is :lot(_) or ends_clause(token.term))
  after = tokens[end..].first_items(max_gap)
    .first_where(token => token.term is :lot(_) or ends_clause(token.term))
  before?.term is some(:lot(_)) or after?.term is some(:lot(_))
}
