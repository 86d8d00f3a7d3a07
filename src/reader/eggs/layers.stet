// Reads who the keeper says laid some eggs. That ends her break and tells us the color, but it
// isn't credit: the flock decides that.
import /src/flock { Hen, Shell }
import /src/mention { Doubt }
import /src/reader/clauses { Clause }
import /src/reader/phrases/lots { Lot }
import /src/reader/phrases/names { Name, doubt_of }
import /src/reader/reading { Reading }
import /src/reader/vocabulary { Token }
import /src/reader/words { Span }

// `doubt` is why eggs from there aren't counted.
pub data Source { hens: List<Hen>, doubt: Doubt? }

// Returns the hens that the lot at this position is from, as in "Mabel laid an egg", "Mabel's egg"
// or "an egg from Mabel". `subject` is who the clause is about.
pub fn named(known: flock.Flock, tokens: [Token], at: Size, subject: [Name]) -> Source {
  names: [Name] = if source_after(tokens, at) is some(source)
      and tokens[source].term is :names(after) {
    after
  } else if tokens[..at].any(token => token.term is :verb(:laid | :gave_us)) {
    subject
  } else if tokens[..at].last_where(token => token.first.key != "'s")?.term is some(:names(before))
      and doubt_of(before) is not some(:not_yours) {
    before
  } else {
    []
  }

  Source {
    hens: names.filter_map(name => if known.hen_named(name.text) is some(hen) {
      copy hen
    } else {
      none
    }),
    doubt: doubt_of(names),
  }
}

// Returns the position of the names that follow a "from" or a "by" after this lot.
fn source_after(tokens: [Token], at: Size) -> Size? {
  for next in at + 1..tokens.size {
    if tokens[next].term is :lot(_) { break }
    if tokens[next].first.key is "from" | "by" and names_from(tokens, next + 1) is some(source) {
      return source
    }
  }

  none
}

// Returns the position of the names in a phrase that starts here, such as "poor Mabel". A stand-in
// may have any words of its own before it, as in "one of my friend Sue's hens".
pub fn names_from(tokens: [Token], start: Size) -> Size? {
  at = start + try tokens[start..].find_where(
    token => token.term is not :filler | :adjective | :article | :other | :number(_) | :one | :of
  )
  :names(names) = tokens[at].term else return none
  is_near = doubt_of(names) is not none
    or tokens[start..at].all(token => token.term is :filler | :adjective)
  if is_near and not vocabulary.is_possessive(tokens, at) { at } else { none }
}

// Returns how many eggs the lot is in all, which for "one each" is one for each of these hens.
pub fn eggs_laid(clause: Clause, lot: Lot, hens: [Hen]) -> Int? {
  count = try lot.count()
  if not clause.says_each() { return count }
  if hens.is_empty() { none } else { count * hens.size }
}

// Records what follows from these hens' having laid the lot.
pub fn note_laying(edit reading: Reading, clause: Clause, hens: [Hen], lot: Lot, phrase: Span) {
  count = lot.count() else return
  if count == 0 or hens.is_empty() { return }
  if not clause.says_each() {
    reading.from_named_hens.get_or_insert(shell_meant(lot, hens), 0) += count
  }

  for hen in hens {
    if clause.says_each() {
      reading.from_named_hens.get_or_insert(shell_of(lot, [hen]), 0) += count
    }

    if reading.flock.hen_named(hen.name)?.seen_laying != reading.date {
      reading.add(:hen(hen.name, :is_laying), phrase, clause)
    }

    if hens.size == 1 and not lot.shells.is_empty() {
      note_color(edit reading, clause, hen, lot, phrase)
    } else if not hens.any(each => each.matches(lot.shell())) {
      // One of them lays this color as well, and it isn't said which.
      reading.add(:hen(hen.name, :lays(none)), phrase, clause)
    }
  }
}

// Her second color in one entry mustn't rule her out for her first, so she then has several.
fn note_color(edit reading: Reading, clause: Clause, hen: Hen, lot: Lot, phrase: Span) {
  at = reading.flock.find(hen.key) else panic("a layer is one of the flock")
  edit colors = reading.colors_laid.get_or_insert(at, Set())
  colors.extend(lot.shells)
  shell = if colors.size == 1 { lot.shell() } else { none }
  if not hen.lays_several and (shell is none or shell != hen.shell) {
    reading.add(:hen(hen.name, :lays(shell)), phrase, clause)
  }
}

// Eggs that are all from one hen are her color, if they're given no other.
pub fn shell_of(lot: Lot, hens: [Hen]) -> Shell? {
  if lot.shells.is_empty() and hens.size == 1 and lot.amount != :exact(0) {
    hens[0].shell
  } else {
    lot.shell()
  }
}

// The same, but several hens will do if they all lay one color.
pub fn shell_meant(lot: Lot, hens: [Hen]) -> Shell? {
  is_one_color = hens.all(hen => hen.shell == hens[0].shell)
  shell_of(lot, if is_one_color { hens.first_items(1) } else { hens })
}
