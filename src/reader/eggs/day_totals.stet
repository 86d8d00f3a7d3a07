// Keeps a day's count from being added to its own parts, as in "Five eggs today. Morning: 3 eggs.
// Evening: 2 eggs". They may come in any order, so this goes back over what has been read.
import /src/flock { Shell }
import /src/mention { Fact }
import /src/reader/clauses { Clause }
import /src/reader/phrases/lots { Count }
import /src/reader/reading { Reading }
import /src/reader/words { Span }
import ./fates { Fate }
import ./places

// A count that wasn't read as a part of an earlier one.
pub data Counted {
  count: Int,
  time: Text?,
  // None for a bare number, such as "evening: 2", that wasn't taken for eggs.
  fate: Fate?,
  has_verb: Bool,
  may_be_total: Bool,
  span: Span,
  // Where the words after its colon end, if it has one.
  set_off_end: Size?,
  // Its mentions, and those of its colors, go from here up to the next count's.
  first_mention: Size,
}

// Returns the lot at this position, if it's a count. Its mentions begin at `first_mention`.
pub fn counted(reading: Reading, first_mention: Size, clause: Clause, at: Size) -> Counted? {
  :lot(lot) = clause.tokens[at].term else panic("a lot was just read")
  mentions = reading.mentions[first_mention..]
  has_verb = clause.tokens.any(token => token.term is :verb(_) | :cooked)
  fate: Fate? = match mentions.first()?.fact {
    _ if clause.recount is not none => :unclear(:stock)
    some(:collected(..)) => :collected
    some(:used(_)) => :used
    some(:given(_)) => :given
    some(:doubt(doubt)) if doubt is not :maybe_not_eggs => :unclear(doubt)
    _ if lot.is_bare_number() and lot.time is not none and not has_verb => none
    else => return none
  }

  count = max(try lot.count(), mentions.sum(each => eggs_in(each.fact)))

  // The eggs after "gave six to Sue" aren't Sue's.
  is_spoken_for = fate is some(:used | :given) and places.has_recipient(clause.tokens)
  may_be_total = lot.time is none and not lot.is_extra and count > 0 and not is_spoken_for
  span = clause.tokens[at].span
  Counted {
    count,
    time: lot.time,
    fate,
    has_verb,
    may_be_total,
    span,
    set_off_end: clause.set_off_end,
    first_mention,
  }
}

fn eggs_in(fact: Fact) -> Count { mention.basket_change(fact).abs() }

// Returns true if any of the counts were parts of another.
pub fn settle(edit reading: Reading, counts: [Counted]) -> Bool {
  if counts.all(count => count.time is none) { return false }
  var has_parts = false
  for at, total in counts {
    if not total.may_be_total { continue }
    parts = listed(counts, at) else adding_up(counts, at) else continue
    merge(edit reading, counts, at, parts)
    has_parts = true
  }

  has_parts
}

fn has_two_times(counts: [Counted], parts: [Size]) -> Bool {
  parts.any(part => counts[part].time != counts[parts[0]].time)
}

// Returns the positions of the parts that follow the colon of the count at this position.
fn listed(counts: [Counted], at: Size) -> List<Size>? {
  end = try counts[at].set_off_end
  var parts = List<Size>()
  for next in at + 1..counts.size {
    part = counts[next]
    if part.span.end > end or part.time is none and part.set_off_end is not none { break }

    // Eggs with no verb were read as collected, but those of "used five:" weren't.
    is_alike = part.fate is none
      or part.fate == counts[at].fate
      or part.fate is some(:collected) and not part.has_verb
    if is_alike and part.time is not none { parts.push(next) }
  }

  if has_two_times(counts, parts) { parts } else { none }
}

// Returns the positions of the parts that add up to it, after it, before it or on both sides.
fn adding_up(counts: [Counted], at: Size) -> List<Size>? {
  if counts[at].fate is some(:unclear(_)) { return none }
  (after, before) = (timed_beside(counts, at, step: 1), timed_beside(counts, at, step: -1))
  [after, before, before + after].first_where(
    parts => parts.sum(part => counts[part].count) == counts[at].count
      and has_two_times(counts, parts)
  )
}

// Returns the counts with times on one side of this one, until they have as many eggs. A count with
// no time that's as large as this one has its own.
fn timed_beside(counts: [Counted], at: Size, step: Int) -> List<Size> {
  total = counts[at]
  var parts = List<Size>(), sum = 0, next = at + step
  while counts.get(next) is some(other) {
    is_alike = other.fate is none or other.fate == total.fate
    if other.time is none {
      if is_alike and other.count >= total.count { break }
    } else if is_alike {
      is_same_time = parts.last() is some(last) and counts[last].time == other.time
      if sum >= total.count and other.count > 0 and not is_same_time { break }
      parts.push(next)
      sum += other.count
    }

    next += step
  }

  parts
}

// The eggs that a mention has.
data Eggs { mention: Size, count: Count, shell: Shell? }

fn eggs_of(reading: Reading, counts: [Counted], at: Size) -> List<Eggs> {
  var found = List<Eggs>()
  for index in counts[at].first_mention..(counts.get(at + 1)?.first_mention
      else reading.mentions.size) {
    fact = reading.mentions[index].fact
    shell = if fact is :collected(_, color) { color } else { none }
    if eggs_in(fact) > 0 {
      found.push(Eggs { mention: index, count: eggs_in(fact), shell })
    }
  }

  found
}

fn merge(edit reading: Reading, counts: [Counted], at: Size, parts: [Size]) {
  total = counts[at]
  var room = total.count, merged = List<Counted>(), theirs = List<Eggs>()
  for index in parts {
    (part, eggs) = (counts[index], eggs_of(reading, counts, index))
    if part.count > room {
      for each in eggs { reading.withdraw(each.mention, :too_many_parts) }
      continue
    }

    room -= part.count
    if total.fate is some(:unclear(doubt)) {
      for each in eggs { reading.withdraw(each.mention, doubt) }
    } else if part.fate != total.fate {
      for each in eggs { reading.take_from(each.mention, each.count, is_repeat: true) }
    } else {
      merged.push(part)
      theirs.append(eggs)
    }
  }

  own = eggs_of(reading, counts, at)
  chosen = repeats(own, theirs, merged.sum(part => part.count)) else return

  // For a count of the basket among them, each egg is there from the first phrase that tells of it.
  end = (copy own + theirs).map(each => each.mention).max() else return
  sign = if total.fate is some(:collected) { 1 } else { -1 }
  for part in merged {
    reading.carry_past_recounts(
      max(part.first_mention, total.first_mention),
      end,
      -sign * part.count,
    )
  }

  for (index, count) in chosen {
    reading.carry_past_recounts(index, end, sign * count)
    is_first = index == total.first_mention and parts.all(part => part > at)
    reading.take_from(index, count, is_repeat: not is_first)
  }
}

// Chooses this many eggs to leave uncounted, by their mentions, so that no color is lost. None
// means that the total's colors and its parts' can't be those of the same eggs.
fn repeats(own: [Eggs], take theirs: List<Eggs>, count: Int) -> List<(Size, Count)>? {
  var chosen = List<(Size, Count)>(), left = count, unmatched = Map<Shell?, Int>()
  for eggs in theirs { unmatched.get_or_insert(eggs.shell, 0) += eggs.count }

  // A color that both have goes first, and then any eggs that have none.
  plain = (copy own + theirs).filter(each => each.shell is none)
  for eggs in own.filter(each => each.shell is not none) + plain {
    edit matches = unmatched.get_or_insert(eggs.shell, 0)
    taken = min(min(eggs.count, left), if eggs.shell is none { left } else { matches })
    if taken == 0 { continue }
    chosen.push((eggs.mention, taken))
    (left, matches) = (left - taken, matches - taken)
  }

  if left == 0 { chosen } else { none }
}
