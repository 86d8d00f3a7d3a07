// Finds a list of counted birds, such as "two hens and a rooster". All but its last word becomes
// one token, so that the list is read as a single count is.
import /src/flock { Break }
import /src/reader/hens/unnamed_clauses
import /src/reader/vocabulary { Token, ends_clause, term_at }
import ./lots { Count }

// One item of the list. Chicks and roosters aren't counted, unless the list breaks down a count, as
// in "three birds: two hens and a rooster".
pub data Batch { count: Count, kind: Break?, is_counted: Bool }

// An item, and the positions of its first word and its last.
data Item { batch: Batch, start: Size, noun: Size }

pub fn join_batches(take tokens: List<Token>) -> List<Token> {
  if tokens.count(token => token.term is :birds(_)) < 2 { return tokens }
  var at: Size = 0
  while at < tokens.size {
    items = items_at(tokens, at)
    last = items.last()?.noun else at
    if batches_of(tokens, items) is some(batches) {
      vocabulary.join(edit tokens, at, last, :batches(batches))
      at += 1
    } else {
      at = last + 1
    }
  }

  tokens
}

// Returns the list that the word for birds at this position ends.
pub fn before(tokens: [Token], at: Size) -> List<Batch> {
  if term_at(tokens, at - 1) is :batches(batches) { batches } else { [] }
}

fn item_at(tokens: [Token], start: Size) -> Item? {
  (:exact(count), size) = try lots.first_amount(tokens[start..]) else return none
  var noun = start + size
  while tokens.get(noun) is some(token)
      and (unnamed_clauses.describes(token) or token.term is :more) {
    noun += 1
  }

  while term_at(tokens, noun) is :birds(_) and term_at(tokens, noun + 1) is :birds(_) { noun += 1 }
  :birds(kind) = term_at(tokens, noun) else return none
  Item { batch: Batch { count, kind, is_counted: kind is none }, start, noun }
}

fn items_at(tokens: [Token], start: Size) -> List<Item> {
  var items = List<Item>(), next = start
  while item_at(tokens, next) is some(item) {
    items.push(item)
    next = item.noun + 1
    while tokens.get(next)?.first.key is some("," | "and" | "plus" | ":" | "(") { next += 1 }
    if next == item.noun + 1 { break }
  }

  // The last begins a statement of its own in "bought two hens and a rooster crowed".
  if items.size > 1 and not ends_clause(term_at(tokens, start - 1)) {
    after = term_at(tokens, items[items.size - 1].noun + 1)
    is_object = ends_clause(after)
      or after is :today(_)
        | :recently
        | :other_day
        | :preposition
        | :naming
        | :names(_)
        | :to
        | :away
        | :recipient
    if not is_object { _ = items.pop() }
  }

  items
}

fn batches_of(tokens: [Token], items: [Item]) -> List<Batch>? {
  if items.size < 2 { return none }
  (first, rest) = (items[0], items[1..].map(item => item.batch))
  sum = rest.sum(batch => Int(batch.count))
  mark = tokens[first.noun + 1].term
  is_mixed = items.any(item => item.batch.kind is not none)

  // After a comma, "hens" doesn't take in a rooster.
  may_break_down = mark is :colon
    or mark is :comma and (not is_mixed or tokens[first.noun].first.key is "birds" | "chickens")
  if may_break_down and first.batch.kind is none {
    if sum == first.batch.count and rest.size > 1 {
      return rest.map(batch => Batch { ..batch, is_counted: true })
    }

    // "Five hens, two Leghorns and a Silkie" describes some of the five.
    if sum <= first.batch.count { return none }
  }

  has_and = tokens[items[items.size - 1].start - 1].term is :conjunction
  if mark is not :colon and (has_and or is_mixed) { [first.batch] + rest } else { none }
}
