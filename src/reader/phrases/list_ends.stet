// Finds what ends a list of colors, as in "two brown and a blue yesterday" or "… were used". Each
// color is read in a clause of its own, so the earlier ones have to be told.
import /src/reader/eggs/fates { Fate }
import /src/reader/vocabulary { Token, clause_from }
import ./lots { ListDay }
import ./names
import ./times
import ./timings { is_color }

// The tokens are one sentence's.
pub fn mark_days(take tokens: List<Token>) -> List<Token> {
  var has_today = false
  for end in 1..tokens.size {
    if tokens[end - 1].term is :today(_) { has_today = true }
    is_today = times.is_whole_day(tokens[end])
    if not is_today and tokens[end].term is not :recently | :other_day { continue }
    if not is_color(tokens[end - 1]) { continue }
    start = list_start(tokens, end - 1)
    if start == end - 1 { continue }

    // "Two brown, one blue yesterday" and "today two brown and a blue yesterday" are two days'
    // eggs.
    if not is_today
        and (has_today or tokens[start..end].last_items(3).any(token => token.term is :comma)) {
      continue
    }

    sum = tokens[start..end].sum(token => if token.term is :lot(lot) {
      Int(lot.count() else 0)
    } else {
      0
    })

    day: ListDay = if is_today { :today(sum) } else { :other_day }
    for edit token in tokens[start..end] {
      if edit token.term is :lot(lot) { lot.list_day = day }
    }
  }

  tokens
}

// The tokens are one sentence's, with its names and owners put together.
pub fn mark_fates(take tokens: List<Token>) -> List<Token> {
  for last in 2..tokens.size {
    if not is_color(tokens[last]) or tokens[last - 1].first.key != "and" { continue }
    fate = fate_in(clause_from(tokens, last + 1)) else continue
    start = list_start(tokens, last)

    // "Two brown, and a blue for breakfast" is two statements.
    if start == last - 3 and tokens[last - 2].term is :comma { continue }
    for edit token in tokens[start..last] {
      if edit token.term is :lot(lot) { lot.list_fate = fate }
    }
  }

  tokens
}

// Returns what the words after a list say of it, unless that leaves it collected. "Was cracked" and
// "broke" may be said of the last egg alone.
fn fate_in(ending: [Token]) -> Fate? {
  if ending.any(token => token.term is :lot(_)) { return none }
  at = try ending.find_where(token => token.term is not :filler | :today(_) | :verb(:have))
  word = ending[at]
  is_plural = ending[0].first.key is "were" | "are" | "have"
  match word.term {
    :verb(:give) => :given
    :to if is_for_somebody(ending) => :given
    :verb(:use) | :cooked => if is_plural { :used } else { none }
    :meal => :used
    _ if word.first.key is "in" | "for" and ending.any(token => token.term is :dish) => :used
    _ if fates.is_stock(ending) => :unclear(:stock)
    _ if ending.any(token => token.term is :names(named) and names.doubt_of(named) == :not_yours) =>
      :unclear(:not_yours)
    :recipient if is_for_somebody(ending) => :unclear(:what_happened)
    else => none
  }
}

// "For once" and "to glaze a pie" aren't for anybody.
pub fn is_for_somebody(ending: [Token]) -> Bool {
  at = ending.find_where(token => token.term is :to | :recipient) else return false
  vocabulary.term_at(ending, at + 1) is :names(_) | :filler
}

// Returns where the list begins, given its last color.
fn list_start(tokens: [Token], last: Size) -> Size {
  var start = last
  while tokens[..start].find_last_where(token => token.first.key is not "," | "and" | "plus")
        is some(earlier)
      and is_color(tokens[earlier]) {
    start = earlier
  }

  start
}
