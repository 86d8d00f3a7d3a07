// Works out which eggs each time of day is said of, so that no punctuation has to be weighed later.
// A time may head the next line, so this reads a whole entry, with a period after each sentence.
import /src/reader/vocabulary { Token, ends_clause, is_period, term_at }
import /src/reader/words { Word }
import ./lots { Timing }
import ./times { Time }

// A lot's time, by its position among the entry's. `is_headed` if it's the first lot after it.
data Cover { time: Size, leads: Bool, is_headed: Bool = false }

data Timeline { times: List<Time>, covers: Map<Size, Cover> = Map() }

pub fn mark_times(take tokens: List<Token>, entry: Str) -> List<Token> {
  var line = Timeline { times: times.find(tokens, entry) }, headings = List<Time>()
  for index in 0..line.times.size {
    if line.last_ended(tokens, index) is some(last) {
      line.cover_back(tokens, index, last)
    } else if line.first_begun(tokens, index) is some(first) {
      line.cover_on(tokens, index, first)
      headings.push(line.times[index])
    }
  }

  if line.times.is_empty() { return tokens }
  line.name_times(edit tokens)
  if line.covers.is_empty() { return tokens }
  for at, timing in line.timings(tokens) {
    if edit tokens[at].term is :lot(lot) { lot.timing = timing }
  }

  with_even_marks(tokens, headings)
}

fn Timeline.floor(self, index: Size) -> Size { @times.get(index - 1)?.end else 0 }

fn Timeline.ceiling(self, tokens: [Token], index: Size) -> Size {
  @times.get(index + 1)?.start else tokens.size
}

// If this time ends some eggs, as in "one blue this evening" or "one blue (evening)", returns the
// position of the last of them.
fn Timeline.last_ended(self, tokens: [Token], index: Size) -> Size? {
  time = @times[index]
  (last, gap) = try lot_before(tokens, @floor(index), time.start)
  marks = try closing_marks(gap)
  next = tokens[time.end]
  if @first_begun(tokens, index) is none {
    // It isn't about them in "two brown, this evening I raked".
    is_whole = is_period(next)
      or next.term is :conjunction
      or next.first.key == ")"
      or time.end + 1 == @ceiling(tokens, index)
    return if marks.is_empty() or is_whole { last } else { none }
  }

  // It stands between two lots. In "morning 3 eggs evening 1 blue" the first already has a time.
  is_taken = @covers.get(last) is some(cover) and cover.is_headed
  is_theirs = if marks.is_empty() {
    opening = tokens[time.start]
    opening.term is :preposition or not is_taken and not opening.first.is_capitalized
  } else {
    marks.any(mark => mark.first.key == "(")
      or not is_taken and is_color(tokens[last]) and @next_time_ends(tokens, index)
  }

  if is_theirs { last } else { none }
}

// Both times come after their eggs in "two brown, this morning, one blue, tonight".
fn Timeline.next_time_ends(self, tokens: [Token], index: Size) -> Bool {
  next = @times.get(index + 1) else return false
  not tokens[@times[index].end..next.start].any(token => is_period(token))
    and lot_before(tokens, @floor(index + 1), next.start) is some((_, gap))
    and closing_marks(gap) is not none
    and @first_begun(tokens, index + 1) is none
}

// Returns the position of the first eggs that this time could begin.
fn Timeline.first_begun(self, tokens: [Token], index: Size) -> Size? {
  time = @times[index]
  ahead = tokens[time.end..@ceiling(tokens, index)]
  start = try ahead.find_where(token => token.term is not :comma | :colon and not is_plural(token))
  size = try ahead[start..].find_where(token => is_eggs(token) or ends_clause(token.term))
  if not is_eggs(ahead[start + size]) { return none }
  if start == 0 { return time.end + size }

  lead = clause_since_eggs(tokens, time.start)
  before = tokens[..time.start - lead.size]
  reaches = if ahead[..start].any(token => is_period(token)) {
    stands_alone(lead) and @heads_next_line(before, is_heading: ahead[0].term is :colon)
  } else {
    // "Went out again this evening, one blue" tells when, and "cold morning, two brown" doesn't.
    stands_alone(lead)
      or ends_at_line_start(before) and size == 0 and not is_noun(tokens[time.start])
  }

  if reaches { time.end + start + size } else { none }
}

// Says whether a time that ends its line after these tokens is about the next. It isn't if it could
// be the end of its own, as in "3 eggs - morning".
fn Timeline.heads_next_line(self, before: [Token], is_heading: Bool) -> Bool {
  if ends_at_line_start(before) { return true }
  [word, mark] = before.last_items(2) else return false
  if not ends_clause(mark.term) { return false }
  follows_timed_eggs = lot_before(before, 0, before.size) is some((last, _))
    and @covers.get(last) is some(cover)
    and (cover.is_headed or not cover.leads)
  follows_timed_eggs or if mark.term is :colon { times.is_whole_day(word) } else { is_heading }
}

// A dash may begin the line.
fn ends_at_line_start(tokens: [Token]) -> Bool {
  tokens.last_where(token => token.term is not :colon).map(token => is_period(token)) else true
}

// Gives the time to the lot at `last`, and to any list of colors that ends there.
fn Timeline.cover_back(edit self, tokens: [Token], index: Size, last: Size) {
  cover = Cover { time: index, leads: false }
  if @covers.get(last)?.is_headed is not some(true) { @covers[last] = cover }
  if vocabulary.clause_from(tokens, last + 1).any(token => ends_list(token)) { return }
  var at = last
  while is_color(tokens[at])
      and lot_before(tokens, @floor(index), at) is some((earlier, gap))
      and is_color(tokens[earlier])
      and continues_list(gap)
      and @covers.get(earlier)?.is_headed is not some(true) {
    // "Two brown and a blue, one white tonight" is two lists.
    if tokens.get(earlier - 1)?.first.key == "and" and gap.any(token => token.term is :comma) {
      break
    }

    @covers[earlier] = cover
    at = earlier
  }
}

// Gives the time to the lot at `first`, and to any list of colors that begins there.
fn Timeline.cover_on(edit self, tokens: [Token], index: Size, first: Size) {
  @covers[first] = Cover { time: index, leads: true, is_headed: true }
  if not is_color(tokens[first]) { return }
  for at in first + 1..@ceiling(tokens, index) {
    if tokens[at].term is not :lot(_) { continue }
    if not is_color(tokens[at]) { break }
    @covers[at] = Cover { time: index, leads: true }
  }
}

// A time that covers no eggs is still the next count's in "this morning I went out and got six".
fn Timeline.name_times(self, edit tokens: List<Token>) {
  covering = Set.of(@covers.map((_, cover) => cover.time))
  var waiting: Size? = none, next: Size = 0, sentence_start: Size = 0, has_verb = false
  for at in 0..tokens.size {
    if @times.get(next)?.start == at {
      is_remark = is_noun(tokens[at]) and not stands_alone(clause_since_eggs(tokens, at))
      waiting = if is_remark or covering.has(next) { none } else { next }
      next += 1
    }

    if is_period(tokens[at]) { (waiting, sentence_start, has_verb) = (none, at, false) }
    if tokens[at].term is :verb(_) { has_verb = true }
    if not is_eggs(tokens[at]) or @times.get(next - 1) is some(last) and at < last.end { continue }
    time = match @covers.get(at) {
      // A list that a time begins doesn't go on into a sentence with a verb of its own.
      some(cover)
        if has_verb and not cover.is_headed and @times[cover.time].end <= sentence_start => none
      some(cover) => some(cover.time)
      none => if times.is_whole_day(tokens[at + 1]) { none } else { waiting }
    }

    if edit tokens[at].term is :lot(lot) { lot.time = time.map(index => @times[index].name) }
    waiting = none
  }
}

// The time that begins with this word may be the "morning" of "cold morning".
fn is_noun(token: Token) -> Bool {
  token.first.key is "morning" | "afternoon" | "evening" | "the"
}

fn Timeline.timings(self, tokens: [Token]) -> Map<Size, Timing> {
  var found = Map<Size, Timing>()
  for at, cover in @covers {
    if not @sums_up(tokens, at, cover) { found[at] = :own }
  }

  // The latest time in the sentence so far is the count's, as in "this morning I went and got six".
  var latest: Size? = none, next: Size = 0
  for at, token in tokens {
    if @times.get(next)?.start == at { (latest, next) = (next, next + 1) }
    if is_period(token) { latest = none }
    :lot(lot) = token.term else continue
    count = lot.count() else continue
    if not lot.shells.is_empty() or found.get(at) is some(:part_of(_)) { continue }
    says_today = times.is_whole_day(tokens[at + 1])
    time = @covers.get(at)?.time else if says_today { none } else { latest }
    for part in @parts_of(tokens, at, count, time) { found[part] = :part_of(count) }
  }

  found
}

// The count in "two brown and a blue, so three eggs this morning" is from the colors' own time.
fn Timeline.sums_up(self, tokens: [Token], at: Size, cover: Cover) -> Bool {
  time = @times[cover.time]
  if cover.leads or time.is_later or time.start != at + 1 or is_color(tokens[at]) { return false }
  (earlier, _) = lot_before(tokens, 0, at) else return false
  is_color(tokens[earlier])
    and clause_since_eggs(tokens, at).all(token => token.term is :filler)
    and (@covers.get(earlier).map(theirs => @times[theirs.time].name == time.name) else true)
}

// Returns the lots after the count at this position that have times, and yet are its own eggs.
// `time` is the count's.
fn Timeline.parts_of(self, tokens: [Token], at: Size, count: Int, time: Size?) -> List<Size> {
  var parts = List<Size>(), names = List<Text>(), sum = 0, has_more = false
  for next in at + 1..tokens.size {
    :lot(lot) = tokens[next].term else continue
    cover = @covers.get(next) else break
    name = @times[cover.time].name
    is_number = lot.is_bare_number()
      and not lot.is_extra
      and (ends_clause(tokens[next + 1].term) or @times[cover.time].start == next + 1)
    if not is_color(tokens[next]) and not (is_number and time is none) { break }

    // A part with a verb is read as a count of its own, and compared with this one afterward.
    has_verb = clause_since_eggs(tokens, next)
      .any(token => token.term is :verb(verb) and (verb is not :laid or lot.says_eggs))
    if has_verb and time is none { break }
    if time is some(own) and @times[own].name != name { break }
    if sum >= count and names.last() != name {
      has_more = true
      break
    }

    sum += lot.count() else break
    parts.push(next)
    if names.last() != name { names.push(name) }
  }

  is_total = sum == count
    and not parts.is_empty()
    and (time is not none or names.size > 1 or not has_more and @is_plain_list(tokens, at, parts))
  if is_total { parts } else { [] }
}

// Says whether these lots are written as the count's own colors, though they have just one time,
// as in "four eggs: two brown and two blue this morning".
fn Timeline.is_plain_list(self, tokens: [Token], at: Size, parts: [Size]) -> Bool {
  cover = @covers.get(parts[0]) else panic("every part has a time")
  time = @times[cover.time]
  if time.is_later or not parts.all(part => is_color(tokens[part])) { return false }
  marks = closing_marks(tokens[at + 1..min(parts[0], time.start)]) else return false
  marks.first()?.term is some(:colon)
    or parts.size > 1
      and not cover.leads
      and marks.all(mark => mark.term is :comma and not is_period(mark))
}

// Makes the marks after these times the same, however they were written. A number that goes on
// from other eggs ("got 3, later 2") or a "yesterday" has to be in the time's own clause. Anything
// else reads best in a clause of its own.
fn with_even_marks(take tokens: List<Token>, headings: [Time]) -> List<Token> {
  var dropped = Set<Size>(), commas = Set<Size>()
  for time in headings {
    lead = clause_since_eggs(tokens, time.start)
    if not stands_alone(lead) { continue }
    var next = time.end
    while tokens[next].term is :comma | :colon and not is_period(tokens[next]) { next += 1 }
    is_number = tokens[next].term is :lot(lot)
      and lot.is_bare_number()
      and tokens[time.start..time.end].all(token => token.term is :today(_) | :filler)
    shares_subject =
      term_at(tokens, time.start - lead.size - 1) is :conjunction and not is_eggs(tokens[next])
    if is_number or lead.any(token => token.term is :recently | :other_day) {
      for at in time.end..next { dropped.add(at) }
    } else if next == time.end and not shares_subject and not is_period(tokens[next]) {
      commas.add(next)
    }
  }

  if dropped.is_empty() and commas.is_empty() { return tokens }
  var even = List<Token>()
  for at, token in take tokens {
    if commas.has(at) {
      even.push(Token {
        term: :comma,
        span: token.span,
        first: Word { span: token.span, key: "," },
      })
    }

    if not dropped.has(at) { even.push(token) }
  }

  even
}

// Returns the last eggs before this position in its sentence, and the tokens between. It passes
// over whatever is in brackets.
fn lot_before(tokens: [Token], floor: Size, end: Size) -> (Size, List<Token>)? {
  var gap = List<Token>(), depth = 0
  for at in reverse floor..end {
    token = tokens[at]
    if is_period(token) { break }
    if token.first.key == ")" {
      depth += 1
    } else if depth > 0 {
      if token.first.key == "(" { depth -= 1 }
    } else if is_eggs(token) {
      return (at, gap.reversed())
    } else {
      gap.push(token)
    }
  }

  none
}

// Returns the marks at the end of these tokens, unless another clause comes before them.
fn closing_marks(gap: [Token]) -> [Token]? {
  marks = gap[vocabulary.clause_end(gap, 0)..]
  if marks.all(token => ends_clause(token.term)) { marks } else { none }
}

fn continues_list(gap: [Token]) -> Bool {
  marks = closing_marks(gap) else return false
  marks.all(mark => mark.term is not :conjunction or mark.first.key is "and" | "plus")
    and (gap.is_empty() or not marks.is_empty())
    and not gap.any(token => ends_list(token))
}

// Eggs that have somewhere else to go are news of their own.
fn ends_list(token: Token) -> Bool {
  token.term is :verb(_) | :cooked | :news(_) | :to | :recipient | :meal | :dish
    and token.term is not :verb(:collect | :laid)
}

// Returns what `vocabulary.clause_before` does, but goes back no further than the last eggs.
fn clause_since_eggs(tokens: [Token], at: Size) -> [Token] {
  last = tokens[..at].find_last_where(token => ends_clause(token.term) or is_eggs(token))
  tokens[(last.map(found => found + 1) else 0)..at]
}

fn stands_alone(lead: [Token]) -> Bool {
  lead.all(token => token.term is :filler | :today(_) | :recently | :other_day or is_plural(token))
}

// The "eggs" of "evening eggs: 1 blue" is only a heading.
fn is_plural(token: Token) -> Bool { token.term is :lot(lot) and lot.amount is :plural }

fn is_eggs(token: Token) -> Bool { token.term is :lot(_) and not is_plural(token) }

// Says whether it could be an item in a list of colors.
pub fn is_color(token: Token) -> Bool {
  token.term is :lot(lot)
    and not lot.shells.is_empty()
    and lot.count() is not none
    and not lot.is_extra
    and not lot.points_back()
}
