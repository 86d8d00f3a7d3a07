// Finds the phrases that could be a number of eggs, such as "two big brown eggs" or "a blue".
import /src/flock { Shell }
import /src/reader/eggs/fates { Fate }
import /src/reader/eggs/strays
import /src/reader/vocabulary { Term, Token, ends_clause, is_copula, term_at }
import ./adverbs

// A larger number is taken for a slip of the keyboard, and is pointed out.
pub const max_count = 1_000_000

const egg_compounds = "carton cartons box boxes basket tray cup cups shell shells sandwich salad thief eater song bound count day production"

const containers = "box boxes carton cartons tray trays pack packs"

// These drop, break or go to a number that isn't eggs.
const measures = "temperature temperatures temp temps thermometer mercury heat humidity pressure barometer wind price prices cost weight production count average"

pub type Count = Int where 0 <= it <= max_count

pub type Amount =
  | exact(Count)
  | too_large
  | vague
  // "All" or "the rest".
  | rest
  // No number is given, as in "the blue egg" and "the eggs".
  | singular
  | plural

// What a time of day says of some eggs.
pub type Timing =
  | untimed
  // They have a time, so they aren't among the eggs before them.
  | own
  // They have one, but with those beside them they add up to this count before them.
  | part_of(Count)

// The day that ends a list of colors. `sum` is how many eggs the list has.
pub type ListDay = today(sum: Int) | other_day

pub data Lot {
  amount: Amount,
  // A mix, such as "blue-green", lists both.
  shells: List<Shell> = [],
  says_eggs: Bool = false,
  // It has just a number and "eggs", with no word for their kind or their owner.
  is_only_eggs: Bool = false,
  is_cooked: Bool = false,
  // It counts boxes or cartons, and not the eggs in them.
  is_boxed: Bool = false,
  // It says that they're a duck's, or the like.
  is_foreign: Bool = false,
  // It says "another" or "more".
  is_extra: Bool = false,
  // It says "of them".
  is_subset: Bool = false,
  // It says what some eggs were like, as "two were brown" does.
  is_described: Bool = false,
  // It speaks of eggs that are already known, as "the blue one", "one of the eggs" and "one egg was
  // huge" do.
  is_definite: Bool = false,
  // It ends in "one", as "a blue one" does.
  says_one: Bool = false,
  timing: Timing = :untimed,
  // Eggs from the same time of day have the same name for it.
  time: Text? = none,
  list_day: ListDay? = none,
  // What the end of its list says became of it, as in "two brown and a blue for breakfast".
  list_fate: Fate? = none,
  // With those beside it, it tells where all of the count before them went.
  is_share: Bool = false,
}

pub fn Lot.shell(self) -> Shell? {
  if @shells.size == 1 { @shells[0] } else { none }
}

pub fn Lot.count(self) -> Count? {
  match @amount {
    :exact(count) => count
    :singular => 1
    :too_large | :vague | :rest | :plural => none
  }
}

// A number by itself could be counting anything.
pub fn Lot.is_bare_number(self) -> Bool { not @says_eggs and not @is_boxed and @shells.is_empty() }

pub fn Lot.points_back(self) -> Bool { @is_subset or @is_described or @is_definite }

// Replaces the tokens of each such phrase with one.
pub fn join_lots(tokens: [Token]) -> List<Token> {
  var gathered = List<Token>(), at: Size = 0
  while at < tokens.size {
    if measurement_end(tokens, at) is some(end) {
      gathered.push(vocabulary.joined(tokens[at..end], :not_eggs))
      at = end
    } else if first_lot(tokens[at..]) is some((lot, size)) {
      term: Term = if tokens[at].first.has_minus or compares(tokens[at..], lot, size) {
        :not_eggs
      } else {
        :lot(Lot { ..lot, is_definite: is_definite(tokens, at, at + size, lot) })
      }

      end = at
        + size
        + if term is :not_eggs and term_at(tokens, at + size) is :more | :fewer { 1 } else { 0 }
      gathered.push(vocabulary.joined(tokens[at..end], term))

      // An adverb is left out, so that it doesn't hide what follows.
      at = if adverbs.is_at(tokens, end) { end + 1 } else { end }
    } else {
      gathered.push(tokens[at])
      at += 1
    }
  }

  gathered
}

// If the verb at this position is that of "the temperature dropped 10", returns its number's end.
fn measurement_end(tokens: [Token], verb: Size) -> Size? {
  if tokens[verb].term is not :verb(:use | :give) { return none }
  number = if tokens.get(verb + 1)?.first.key is some("about" | "nearly" | "almost") {
    verb + 2
  } else {
    verb + 1
  }

  (lot, size) = try first_lot(tokens[number..])
  near = tokens[..verb].last_items(6)
  at = try near.find_last_where(
    token => token.term is not :verb(:have | :had) | :today(_) | :recently
      and token.first.key is not "'s" | "just" | "also"
      and not token.first.key.ends_with("ly")
  )

  // "The price of feed"
  subject = near[if term_at(near, at - 1) is :of and at > 1 { at - 2 } else { at }].first.key
  is_weather = subject == "it" and tokens[verb].first.key is "dropped" | "went"
  if lot.is_bare_number() and (is_weather or measures.words().has(subject)) {
    number + size
  } else {
    none
  }
}

// Says whether the lot that these tokens begin with is a difference, as in "one more than
// yesterday", "two eggs fewer than usual" and "one more brown and one more blue than Monday".
fn compares(tokens: [Token], lot: Lot, size: Size) -> Bool {
  if tokens[..size].any(token => token.term is :fewer) { return true }
  if term_at(tokens, size) is :more | :fewer {
    // "Two eggs more quickly than usual" are eggs.
    return term_at(tokens, size + 1) is :preposition | :today(_)
      and leads_to_than(tokens[size + 1..])
  }

  if not tokens[..size].any(token => token.term is :more) { return false }
  if not lot.shells.is_empty()
      and tokens.get(size)?.first.key == "and"
      and first_lot(tokens[size + 1..]) is some((next, next_size))
      and not next.shells.is_empty() {
    return leads_to_than(tokens[size + 1 + next_size..])
  }

  leads_to_than(tokens[size..])
}

// The "than" mustn't belong to another word, as in "earlier than usual", or to a time, as in "less
// than an hour later".
fn leads_to_than(tokens: [Token]) -> Bool {
  at = tokens.find_where(
    token => token.first.key == "than"
      or ends_clause(token.term)
      or token.term is :more | :fewer | :number(_) | :one
  ) else return false
  tokens[at].first.key == "than"
    and not (tokens.get(at - 1) is some(before)
      and before.term is :other
      and before.first.key.ends_with("er"))
    and not tokens[at..].first_items(4)
      .any(token => token.first.key is "hour" | "hours" | "minutes")
}

// The lot is at `start..end`.
fn is_definite(tokens: [Token], start: Size, end: Size, lot: Lot) -> Bool {
  determiner = tokens.get(start - 1)?.first.key else ""
  is_one = lot.amount is :singular or tokens[start].term is :one
  term_at(tokens, start - 1) is :filler
      and (determiner is "the" | "these" | "those" or determiner == "that" and is_one)
    or tokens[start + 1..end].any(token => token.first.key is "the" | "today")
    or lot.says_eggs
      and tokens.get(end) is some(next)
      and is_copula(next)
      and term_at(tokens, end + 1) is :adjective
}

// Returns the amount that the tokens begin with, and how many tokens it has.
pub fn first_amount(tokens: [Token]) -> (Amount, Size)? {
  (number, size): (Int, Size) = match term_at(tokens, 0) {
    :number(n) => (n, 1)
    // The count in "a three egg omelet" starts at the three.
    :article if term_at(tokens, 1) is :number(_) => return none
    :one | :article => (1, 1)
    :no => (0, 1)
    :another => if term_at(tokens, 1) is :number(n) { (n, 2) } else { (1, 1) }
    :dozen => (1, 0)
    :half_dozen => (6, 1)
    :rest => return (:rest, 1)
    :vague => (0, 0)
    else => return none
  }

  var count = i128(number), end = size
  if term_at(tokens, end) is :and_a_half and term_at(tokens, end + 1) is :dozen {
    (count, end) = (count * 12 + 6, end + 2)
  } else if term_at(tokens, end) is :dozen {
    (count, end) = (count * 12, end + 1)
    if term_at(tokens, end) is :and_a_half { (count, end) = (count + 6, end + 1) }
  }

  // "Two or three", "2-3" and "two hundred" mustn't pass for two.
  exact_end = end
  while continues_amount(tokens, end) { end += 1 }
  if end > exact_end { return (:vague, end) }
  (if count <= max_count { :exact(Int(count)) } else { :too_large }, end)
}

fn continues_amount(tokens: [Token], at: Size) -> Bool {
  match term_at(tokens, at) {
    :number(_) | :vague | :dozen | :half_dozen | :and_a_half => true
    :to => term_at(tokens, at + 1) is :number(_)
    else => false
  }
}

fn first_lot(tokens: [Token]) -> (Lot, Size)? {
  (amount, amount_size) = first_amount(tokens) else (Amount.plural, 0)
  if amount_size > 0 and boxes(tokens, amount_size) is some(found) { return found }
  var start = amount_size
  if amount_size > 0 {
    if term_at(tokens, start) is :of { start += 1 }
    if term_at(tokens, start) is :filler and (start > amount_size or amount is :rest) { start += 1 }
  }

  (lot, end) = with_noun(tokens, amount, start) else try without_noun(tokens, amount, start)
  (described(lot, tokens[..end]), end)
}

// Reads a phrase such as "two half-dozen boxes" or "2 cartons of eggs", whose amount ends at
// `start`. The diary doesn't know how many a box holds.
fn boxes(tokens: [Token], start: Size) -> (Lot, Size)? {
  noun = start + try tokens[start..].find_where(
    token => token.term is not :adjective | :more | :egg | :number(_) | :dozen
      and token.first.key != "full"
  )

  // "A box of six" begins with a phrase of the vocabulary.
  is_a_box = tokens[0].term is :vague
    and tokens[0].first.key == "a"
    and term_at(tokens, 1) is :of
    and term_at(tokens, 2) is :number(_)
  if not is_a_box and not containers.words().has(tokens[noun].first.key) { return none }
  end = if is_a_box { 1 } else { noun + 1 }
  if term_at(tokens, end) is :of {
    // "Two boxes of apples" aren't eggs. Only a few words are tried, lest boxes go on nesting.
    (contents, size) = try first_lot(tokens[end + 1..].first_items(8))
    return (Lot { amount: :vague, is_boxed: true, says_eggs: contents.says_eggs }, end + 1 + size)
  }

  // "Two box cutters"
  if term_at(tokens, end) is :other and not tokens[noun].first.key.ends_with("s") { return none }
  (Lot { amount: :vague, is_boxed: true }, end)
}

fn describes_eggs(term: Term) -> Bool { term is :adjective | :more | :fewer | :shell(_) }

// Reads a phrase that ends in "egg" or "eggs", whose modifiers begin at `start`.
fn with_noun(tokens: [Token], amount: Amount, start: Size) -> (Lot, Size)? {
  var at = start

  // After a number there may be one word that isn't in the vocabulary, as in "two enormous eggs".
  var unknown_words_left = if start > 0 { 1 } else { 0 }
  loop {
    term = term_at(tokens, at)
    if term is :other | :capitalized | :birds(_) and unknown_words_left > 0 {
      unknown_words_left -= 1
    } else if not describes_eggs(term) and not (term is :cooked and start > 0) {
      break
    }

    at += 1
  }

  is_plural = term_at(tokens, at) is :eggs
  if not is_plural and term_at(tokens, at) is not :egg { return none }

  // "Two egg cartons" and "a day without eggs" aren't eggs.
  if not is_plural
      and tokens.get(at + 1) is some(next)
      and next.term is :other
      and not adverbs.is_at(tokens, at + 1) {
    if start > 0 and amount != :exact(1) or egg_compounds.words().has(next.first.key) {
      return none
    }
  }

  if is_plural and start == 1 and tokens[0].term is :article { return none }

  unstated: Amount = if is_plural { :plural } else { :singular }
  (Lot { amount: if start > 0 { amount } else { unstated }, says_eggs: true }, at + 1)
}

// Reads a phrase that leaves the eggs understood, as "a blue" and the "six" of "gave six away" do.
fn without_noun(tokens: [Token], amount: Amount, start: Size) -> (Lot, Size)? {
  var at = start
  if start > 0 {
    // "Two of them were blue"
    if term_at(tokens, at) is :ones { at += 1 }
    if tokens.get(at) is some(token) and is_copula(token) { at += 1 }
    if not describes_eggs(term_at(tokens, at)) { at = start }
  }

  while describes_eggs(term_at(tokens, at)) { at += 1 }
  has_shell = tokens[start..at].any(token => token.term is :shell(_))

  // The "one" of "a blue one" belongs here, and that of "two brown one blue" doesn't.
  next = term_at(tokens, at + 1)
  says_one =
    at > start and term_at(tokens, at) is :one and not describes_eggs(next) and next is not :egg
  if says_one or term_at(tokens, at) is :ones { at += 1 }

  has_noun = term_at(tokens, at) is :other
    | :capitalized
    | :except
    | :dish
    | :of
    | :egg
    | :eggs
    | :birds(_)
    | :layer
  if has_noun and not adverbs.is_at(tokens, at) { return none }

  // "Two laying hens"
  if term_at(tokens, at) is :news(_) and term_at(tokens, at + 1) is :birds(_) { return none }
  if start == 0 {
    return if has_shell and says_one { (Lot { amount: :singular }, at) } else { none }
  }

  if at == start and term_at(tokens, at - 1) is :of | :filler { return none }
  is_determiner = start == 1 and (tokens[0].term is :article | :no or tokens[0].first.key == "or")
  if is_determiner and not has_shell and not says_one { return none }
  (Lot { amount, says_one }, at)
}

fn is_in_number(term: Term) -> Bool {
  term is :number(_) | :one | :article | :no | :dozen | :half_dozen | :and_a_half
}

// Adds what the phrase's other words say.
fn described(lot: Lot, phrase: [Token]) -> Lot {
  var shells = List<Shell>()
  for token in phrase {
    if token.term is :shell(shell) { shells.push_unique(shell) }
  }

  Lot {
    ..lot,
    shells,
    is_only_eggs: lot.says_eggs
      and phrase.all(token => token.term is :egg | :eggs | :of or is_in_number(token.term)),
    is_cooked: phrase.any(token => token.term is :cooked),
    is_foreign: phrase.any(token => strays.is_other_fowl(token)),
    is_extra: phrase.any(token => token.term is :another | :more),
    is_subset: phrase.any(token => token.term is :ones and token.first.key == "of"),
    is_described: phrase.any(token => is_copula(token)),
  }
}
