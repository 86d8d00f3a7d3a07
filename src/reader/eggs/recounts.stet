// Finds the counts of the basket, such as "12 eggs left". A wrong one could use up every egg, so
// only wordings that leave no doubt are listed.
import /src/reader/clauses { Clause }
import /src/reader/phrases/lots { Count }
import /src/reader/phrases/names
import /src/reader/phrases/times
import /src/reader/phrases/timings
import /src/reader/vocabulary { Token, ends_clause }
import /src/reader/words { Sentence, Span }

// `is_announced` after "Counted the basket:", where the eggs need no "left".
pub data BasketCount { eggs: Count, phrase: Span, is_announced: Bool }

const openings: List<Text> = [
  "", "only", "we have", "we have only", "we only have", "there are", "there are only", "there is",
  "there is only",
]

const endings: List<Text> = ["left", "left in the basket", "left in the fridge"]

// Eggs that are left after talk of these may still be there.
const nest_words = "nest nests box boxes coop incubator broody under hatched"

// The clauses are this sentence's, and `heading` is the one that it comes under.
pub fn mark_counts(edit clauses: List<Clause>, heading: Clause?, sentence: Sentence, entry: Str) {
  // "Counted" was taken for a new name, which a later "she" mustn't mean.
  for edit clause in clauses {
    if is_announcement(clause, entry) and clause.tokens[0].first.key == "counted" {
      clause.tokens[0].term = :other
    }
  }

  mark_asides(edit clauses, heading)
  var counts = Map<Size, BasketCount>()
  for at, clause in clauses {
    if clause.is_aside { continue }
    is_announced = (clauses.get(at - 1) else heading) is some(lead) and is_announcement(lead, entry)
    var count = count_in(clause, is_announced, sentence, entry) else continue
    if is_announced and at > 0 {
      count.phrase = count.phrase.to(clauses[at - 1].tokens[0].span)
    }

    counts[at] = count
  }

  if counts.is_empty() or heading is some(above) and not may_go_with_a_count(above, entry) {
    return
  }

  for at, clause in clauses {
    if not counts.has(at) and not clause.is_aside and not may_go_with_a_count(clause, entry) {
      return
    }
  }

  for at, count in counts {
    clauses[at].recount = count

    // With a colon, the colors are read as the count's own and not as the day's eggs.
    if lists_its_colors(clauses[at + 1..], count) { clauses[at + 1].opener = :colon }
  }
}

// The count in "sold six brown (12 eggs left) and two blue" may be from before the two went or
// after. So it's an aside, and the sale is read as if it weren't there.
fn mark_asides(edit clauses: List<Clause>, heading: Clause?) {
  var is_sale = heading is some(above) and sends_eggs_out(above), start: Size = 0
  for at in 0..clauses.size {
    follows_announcement = clauses.get(at - 1) is some(lead) and says_counted(lead)
    if takes_stock(clauses[at].tokens) or follows_announcement { continue }
    if is_sale and 0 < start < at and goes_on(clauses[start - 1], clauses[at - 1], clauses[at..]) {
      for edit clause in clauses[start..at] { clause.is_aside = true }
    }

    (is_sale, start) = (is_sale or sends_eggs_out(clauses[at]), at + 1)
  }
}

fn sends_eggs_out(clause: Clause) -> Bool {
  clause.tokens.any(token => token.term is :verb(:use | :give) | :cooked)
}

// Says whether the clauses after a count begin with more of the sale's eggs.
fn goes_on(sale: Clause, count: Clause, rest: [Clause]) -> Bool {
  next = rest[0]
  has_eggs = next.tokens[0].term is :lot(_) and sale.tokens.any(token => token.term is :lot(_))
  if count.tokens.any(token => timings.is_color(token)) { return false }
  if not has_eggs or next.tokens.any(token => token.term is :verb(_) | :cooked) { return false }
  are_colors =
    timings.is_color(next.tokens[0]) and sale.tokens.any(token => timings.is_color(token))
  if next.follows_and {
    return are_colors or not next.tokens.any(token => token.term is :today(_))
  }

  are_its_own =
    count.tokens.any(token => token.term is :lot(lot) and lot.count() == colors_sum(rest))
  are_colors and next.opener is :comma and not are_its_own
}

// Says whether a clause with these words only tells what's left, whether or not it's a count.
fn takes_stock(tokens: [Token]) -> Bool {
  if tokens.any(token => token.term is :verb(:use | :give) | :cooked) { return false }
  eggs = tokens.find_where(token => token.term is :lot(_))
    else return says_empty(tokens) or has_counted(tokens)
  tokens.get(eggs + 1)?.first.key == "left"
}

// A clause ends at this position in a whole entry's tokens. Returns where it would end if it took
// in any counts that follow it, with their times and colors.
pub fn past_counts(tokens: [Token], start: Size) -> Size {
  var end = start, at = start, is_announced = false
  while tokens[at..].find_where(token => not ends_clause(token.term)) is some(marks) {
    words = tokens[at + marks..vocabulary.clause_end(tokens, at + marks)]
    goes_on = end > start and not tokens[at..at + marks].all(mark => vocabulary.is_period(mark))
    is_its_color = goes_on and words is [token] and timings.is_color(token)
    at += marks + words.size
    if is_announced or is_its_color or takes_stock(words) {
      (end, is_announced) = (at, has_counted(words) and tokens[at].term is :colon)
    } else if not times.is_whole_clause(words) {
      break
    }
  }

  end
}

// Says whether these clauses begin as those after "12 eggs left, 8 brown eggs and 4 blue" do.
fn lists_its_colors(rest: [Clause], count: BasketCount) -> Bool {
  rest.first() is some(next)
    and next.opener is :comma
    and eggs_of_one_color(next) is not none
    and (count.is_announced or colors_sum(rest) == count.eggs)
}

// Adds up the colors that these clauses begin with.
fn colors_sum(clauses: [Clause]) -> Int {
  size = clauses.find_where(clause => eggs_of_one_color(clause) is none) else clauses.size
  clauses[..size].filter_map(clause => eggs_of_one_color(clause)).sum()
}

fn eggs_of_one_color(clause: Clause) -> Int? {
  [token] = clause.tokens else return none
  if timings.is_color(token) and token.term is :lot(lot) { try lot.count() } else { none }
}

// A heading covers the next line, and then any that begin with a dash, but it announces just one
// count. `next` has the words of the sentence after these clauses.
pub fn heading_after(
  clauses: [Clause],
  take heading: Clause?,
  next: [Token],
  entry: Str,
) -> Clause? {
  if clauses.last() is some(last) and last.is_heading { return last }
  goes_on = vocabulary.term_at(next, 0) is :colon
    and heading is some(above)
    and not is_announcement(above, entry)
  if goes_on { heading } else { none }
}

// The other clauses of a count's sentence have to be about the keeper's own day, since "went to the
// shop, no eggs left" isn't about her basket, and "12 eggs left, I think" is rough.
fn may_go_with_a_count(clause: Clause, entry: Str) -> Bool {
  tokens = after_time(clause.tokens, entry)
  is_elsewhere =
    tokens.any(token => token.term is :stock or nest_words.words().has(token.first.key))
  if clause.doubt is not none or is_elsewhere or tokens.any(token => token.term is :hedge) {
    return false
  }

  if is_announcement(clause, entry) or tokens.all(token => times.is_whole_day(token)) {
    return true
  }

  first = tokens.first_where(token => token.term is not :filler and not times.is_whole_day(token))
    else return false
  has_meal = tokens.any(token => token.term is :meal | :dish | :cooked)
  match first.term {
    // "Went to" is one of the verbs for giving.
    :verb(:collect | :use | :give | :got | :had) | :cooked if first.first.key != "went" =>
      has_meal or tokens.any(token => token.term is :lot(_))
    :lot(lot) => lot.amount is not :plural
      and (not lot.is_bare_number() or has_meal or tokens.any(token => token.term is :to))
    :names(_) =>
      names.is_known(first.term) and tokens.any(token => token.term is :news(_) | :verb(:laid))
    else => first.term is :spent_them
  }
}

// Leaves out a time of day that begins the clause. A count from last night is yesterday's.
fn after_time(tokens: [Token], entry: Str) -> [Token] {
  time = times.find(tokens, entry).first() else return tokens
  if time.start == 0 and not tokens[..time.end].any(token => times.is_overnight(token)) {
    tokens[time.end..]
  } else {
    tokens
  }
}

pub fn says_empty(tokens: [Token]) -> Bool {
  tokens.last()?.first.key == "empty"
    and keys_of(tokens.last_items(4)) is ["the", "basket", "is", "empty"]
}

// "Counted Sue's basket" and "counted the basket yesterday" do too, and collect no eggs either.
pub fn says_counted(clause: Clause) -> Bool { clause.ends_in_colon and has_counted(clause.tokens) }

pub fn has_counted(tokens: [Token]) -> Bool {
  tokens.any(token => token.first.key == "counted")
    and tokens.any(token => token.first.key == "basket" or token.term is :stock)
}

fn is_announcement(clause: Clause, entry: Str) -> Bool {
  clause.ends_in_colon
    and clause.doubt is none
    and keys_of(after_time(clause.tokens, entry)) is ["counted", "the", "basket"]
      | ["i" | "we", "counted", "the", "basket"]
}

fn keys_of(tokens: [Token]) -> List<Str> { tokens.map(token => token.first.key[..]) }

fn count_in(clause: Clause, is_announced: Bool, sentence: Sentence, entry: Str) -> BasketCount? {
  may_be_one = is_announced or clause.tokens.any(token => token.first.key is "left" | "empty")
  if not may_be_one or clause.doubt is not none { return none }
  tokens = after_time(clause.tokens, entry)
  if tokens.size == 4 and says_empty(tokens) {
    return BasketCount { eggs: 0, phrase: vocabulary.span_of(tokens), is_announced }
  }

  at = try tokens.find_where(token => token.term is :lot(_))
  :lot(lot) = tokens[at].term else panic("it was found so")
  :exact(eggs) = lot.amount else return none
  (phrase, number) = (vocabulary.span_of(tokens), tokens[at].span)
  ending = words_in(sentence, number.end, phrase.end)
  is_count = lot.is_only_eggs
    and lot.time is not some("last night" | "overnight")
    and not has_sign(entry[..number.start])
    and openings.has(words_in(sentence, phrase.start, number.start))
    and (endings.has(ending) or is_announced and ending.is_empty())
  if is_count { BasketCount { eggs, phrase, is_announced } } else { none }
}

// The sign in "~12 eggs" or "-3 eggs" isn't one of the sentence's words. That dash may mark a list,
// but it may be a minus.
fn has_sign(before: Str) -> Bool {
  ["~", "≈", "<", ">"].any(sign => before.trim_end().ends_with(sign))
    or ["-", "–"].any(dash => before.ends_with(dash)) and not before.ends_with("--")
}

// Returns a phrase such as the "3 eggs" of "we have -3 eggs left".
pub fn below_zero(tokens: [Token]) -> Span? {
  at = try tokens.find_where(token => token.term is :not_eggs and token.first.has_minus)
  if tokens.get(at + 1)?.first.key == "left" { tokens[at].span } else { none }
}

// Returns the words in this range of the entry, in lower case and with a space between them.
fn words_in(sentence: Sentence, start: Size, end: Size) -> Text {
  rest = sentence.words[sentence.words.partition_point(word => word.span.start < start)..]
  rest[..rest.partition_point(word => word.span.start < end)].map(word => word.key).join(" ")
}
