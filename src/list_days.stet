// Finds a day at the end of a list of colors, as in "two brown and a blue yesterday". Each color is
// read in a clause of its own, so the earlier ones have to be told.
import ./lots { ListDay }
import ./times
import ./timings { is_color }
import ./vocabulary { Token }

// The tokens are one sentence's.
pub fn mark(take tokens: List<Token>) -> List<Token> {
  var has_today = false
  for end in 1..tokens.size {
    if tokens[end - 1].term is :today { has_today = true }
    is_today = times.is_whole_day(tokens[end])
    if not is_today and tokens[end].term is not :recently | :other_day { continue }
    if not is_color(tokens[end - 1]) { continue }
    start = list_start(tokens, end - 1)
    if start == end - 1 { continue }

    // "Two brown, one blue yesterday" and "today two brown and a blue yesterday" are two days'
    // eggs.
    if not is_today
        and (has_today or tokens[start..end].last_items(3).any(token => token.term is :comma)) {
      continue
    }

    sum = tokens[start..end].sum(token => if token.term is :lot(lot) {
      Int(lot.count() else 0)
    } else {
      0
    })

    day: ListDay = if is_today { :today(sum) } else { :other_day }
    for edit token in tokens[start..end] {
      if edit token.term is :lot(lot) { lot.list_day = day }
    }
  }

  tokens
}

// Returns where the list begins, given its last color.
fn list_start(tokens: [Token], last: Size) -> Size {
  var start = last
  while tokens[..start].find_last_where(token => token.first.key is not "," | "and" | "plus")
        is some(earlier)
      and is_color(tokens[earlier]) {
    start = earlier
  }

  start
}
