// Finds what an earlier clause says of eggs that have no verb in their own, as in "sold: 12 eggs"
// and "sold honey and six eggs". Without it they'd be taken for collected.
import /src/reader/clauses { Clause }
import /src/reader/phrases/doers
import /src/reader/phrases/lots { Lot }
import /src/reader/phrases/names
import /src/reader/phrases/times
import /src/reader/vocabulary { Token }
import ./fates { Fate }
import ./places
import ./recounts

pub type LeadIn =
  | heading(Fate)
  // A label under a heading, such as the "Sue:" of a list of buyers.
  | item(Fate)
  // A verb whose objects may go on.
  | objects
  // The same, and what was made may have its eggs after a comma, a colon or a bracket.
  | dish
  // A meal or a gift that hasn't said yet what it was, as in "gave Sue, our neighbor,".
  | unfinished
  // The basket was counted. A colon says that its eggs come next.
  | counting(has_colon: Bool)

const meals = "breakfast brunch lunch dinner supper tea"

// Returns what this clause leaves for the next. `earlier` is what it was left itself, and `fate` is
// that of its own last count.
pub fn after(clause: Clause, earlier: LeadIn?, fate: Fate?) -> LeadIn? {
  tokens = clause.tokens
  if fate is none and recounts.has_counted(tokens) { return :counting(clause.ends_in_colon) }
  if heading_of(clause) is some(heading) { return :heading(heading) }
  if earlier is some(lead_in) and carried(lead_in, clause) is some(next) { return next }
  if fate is none and (is_meal(clause) or names_only_a_recipient(tokens)) { return :unfinished }
  if fate is none and tokens.any(token => names_a_dish(token)) or may_list_its_eggs(clause) {
    return :dish
  }

  has_objects = if fate is not none {
    fate is some(:used | :given)
  } else if tokens.all(token => token.term is :other | :vague | :article | :adjective) {
    earlier is some(:objects | :dish)
  } else {
    tokens[..tokens.size - 1].any(
      token => token.term is :verb(:use | :give | :bought | :gave_us) | :cooked | :hedge
    ) and not tokens.any(token => token.term is :birds(_) or names.is_known(token.term))
  }

  if has_objects { :objects } else { none }
}

// Returns what's left of a lead-in after a clause that's only a label or a remark.
fn carried(lead_in: LeadIn, clause: Clause) -> LeadIn? {
  tokens = clause.tokens
  has_news = tokens.any(token => token.term is :verb(_) | :news(_) | :birds(_) | :somebody)
  if tokens.any(token => token.term is :lot(_)) or has_news and tokens[0].first.key != "who" {
    return none
  }

  follows_dash = clause.opener is :sentence_start and clause.sentence.start < tokens[0].span.start
  is_label =
    (clause.ends_in_colon or follows_dash) and not tokens.any(token => token.term is :total)
  moves_on = clause.opener is :conjunction and not clause.follows_and
    or tokens.any(token => times.may_name_a_time(token))
  match lead_in {
    :heading(:collected) => none
    :heading(fate) | :item(fate) if is_label => :item(fate)
    _ if moves_on => none
    :counting(_) => :counting(false)
    :heading(_) | :item(_) | :unfinished => :unfinished
    :objects | :dish if is_label and (follows_dash or tokens.all(token => is_stranger(token))) =>
      :unfinished
    :dish if tokens.all(token => token.term is :other) => :dish
    else => none
  }
}

fn is_stranger(token: Token) -> Bool {
  token.term is :names(named)
    and named.all(name => not name.is_known and name.doubt is none and name.suspicion is none)
}

// "Breakfast" and "Sunday lunch:" are meals, and "after breakfast" is only a time.
fn is_meal(clause: Clause) -> Bool {
  words = clause.tokens.filter(token => not is_idle_in_heading(token))
  last = words.last() else return false
  (last.term is :meal and words.size == 1 or meals.words().has(last.first.key))
    and (words.size == 1 or clause.ends_in_colon)
    and not words.any(token => token.term is :preposition or doers.is_animal(token.term))
}

// Returns what a heading says of the eggs that come next.
pub fn LeadIn.fate(self) -> Fate? {
  match self {
    :heading(fate) => fate
    :counting(true) => :unclear(:stock)
    else => none
  }
}

// Says whether the clause is a heading even with no colon after it.
pub fn heads_next_line(clause: Clause) -> Bool {
  clause.is_heading
    or clause.is_last and clause.opener is :sentence_start and is_meal(clause)
    or clause.is_last and recounts.has_counted(clause.tokens)
}

// Says whether the eggs in this clause may be those that were in the basket, as in "counted the
// basket and found 12 eggs". `verb` is their verb's position.
pub fn may_be_counted(lead_in: LeadIn?, tokens: [Token], verb: Size?) -> Bool {
  if lead_in is not some(:counting(_)) { return false }
  at = verb else return true
  tokens[at].first.key is "there" | "found" | "got" | "had"
    and not tokens[at..].any(token => token.term is :preposition)
}

// "Gave Sue" and "gave my friend Ann" do, unlike "gave Sue a lift" and "sold the tractor".
fn names_only_a_recipient(tokens: [Token]) -> Bool {
  verb = tokens.find_where(token => token.term is :verb(:give)) else return false
  (key, rest) = (tokens[verb].first.key, tokens[verb + 1..])
  is_somebody = match rest.filter(token => token.term is not :filler | :adjective | :to) {
    [name] if is_stranger(name) => true
    [noun] => rest.size > 1 and noun.term is :other and key == "gave" or places.is_recipient(noun)
    [noun, name] => noun.term is :other and is_stranger(name)
    else => false
  }

  is_somebody and key != "went"
}

// "Made bread (" and "gave Sue some:" may go on to the eggs that they took.
fn may_list_its_eggs(clause: Clause) -> Bool {
  tokens = clause.tokens
  clause.ends_in_colon
    and tokens[..tokens.size - 1].any(
      token => token.term is :cooked
        or token.term is :verb(:use | :give)
          and token.first.key is "made" | "ate" | "used" | "gave" | "sold"
    )
    and not tokens.any(
      token => doers.is_animal(token.term)
        or token.term is :lot(lot) and (lot.count() is not none or lot.is_boxed)
    )
}

// With a capital it has been taken for a new name.
fn names_a_dish(token: Token) -> Bool {
  token.term is :dish
    or token.term is :names([name])
      and not name.is_known
      and vocabulary.tokens([token.first])[0].term is :dish
}

// If the clause is only a heading such as "Eggs sold to Sue:", returns what it says of the eggs.
pub fn heading_of(clause: Clause) -> Fate? {
  if recounts.says_counted(clause) { return :unclear(:stock) }
  if not clause.ends_in_colon or clause.doubt is not none { return none }
  words = clause.tokens.filter(token => not is_idle_in_heading(token))
  first = try words.first()
  is_whole = words[1..].all(
    token => token.term is :to | :meal or token.term is :names(_) and not names.is_known(token.term)
  )

  // These may be all there is to say of the hens or the weather.
  if not is_whole or first.first.key is "fed" | "froze" { return none }
  match first.term {
    :verb(:use) | :cooked | :meal => :used
    :verb(:give) | :to => :given
    :verb(:collect) if words.size == 1 => :collected
    :verb(:bought) | :stock if words.size == 1 => :unclear(:stock)
    _ if first.first.key is "left" | "basket" | "fridge" => :unclear(:stock)
    else => none
  }
}

fn is_idle_in_heading(token: Token) -> Bool {
  token.term is :filler | :today(_) | :away or token.term is :lot(lot) and lot.amount is :plural
}

// Says whether eggs that begin this clause may be one more of a verb's objects. A time of their own
// sets them apart, unless the verb has none yet.
pub fn may_be_object(lead_in: LeadIn?, clause: Clause, lot: Lot) -> Bool {
  if lead_in is some(:unfinished) {
    return clause.opener is not :conjunction or clause.follows_and
  }

  is_joined = lead_in is some(:objects | :dish) and clause.follows_and
    or lead_in is some(:dish) and clause.opener is not :conjunction
  is_joined
    and lot.timing is :untimed
    and lot.list_day is none
    and not clause.tokens.any(token => token.term is :today(_))
}
