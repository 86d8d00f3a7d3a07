// Finds what an earlier clause says of eggs that have no verb in their own, as in "sold: 12 eggs"
// and "sold honey and six eggs". Without it they'd be taken for collected.
import ./egg_clauses { Fate }
import ./lots { Lot }
import ./names
import ./reading { Clause }
import ./recounts
import ./vocabulary { Token }

pub type LeadIn =
  | heading(Fate)
  // A verb whose objects may go on.
  | objects
  // The same, and what was made may have its eggs after a comma, a colon or a bracket.
  | dish

// Returns what this clause leaves for the next. `earlier` is what it was left itself, and `fate` is
// that of its own last count.
pub fn after(clause: Clause, earlier: LeadIn?, fate: Fate?) -> LeadIn? {
  tokens = clause.tokens
  if heading_of(clause) is some(heading) { return :heading(heading) }
  if fate is none and tokens.any(token => is_dish(token)) { return :dish }
  has_objects = if fate is not none {
    fate is some(:used | :given)
  } else if tokens.all(token => token.term is :other | :vague | :article | :adjective) {
    earlier is some(:objects | :dish)
  } else {
    tokens[..tokens.size - 1].any(
      token => token.term is :verb(:use | :give | :bought | :gave_us) | :cooked | :hedge
    ) and not tokens.any(token => token.term is :birds(_) or names.is_known(token.term))
  }

  if has_objects { :objects } else { none }
}

// With a capital it has been taken for a new name.
fn is_dish(token: Token) -> Bool {
  token.term is :dish
    or token.term is :names([name])
      and not name.is_known
      and vocabulary.tokens([token.first])[0].term is :dish
}

// If the clause is only a heading such as "Eggs sold to Sue:", returns what it says of the eggs.
pub fn heading_of(clause: Clause) -> Fate? {
  if recounts.says_counted(clause) { return :unclear(:stock) }
  if not clause.ends_in_colon or clause.doubt is not none { return none }
  words = clause.tokens.filter(token => not is_idle(token))
  first = try words.first()
  is_whole = words[1..].all(
    token => token.term is :to | :meal or token.term is :names(_) and not names.is_known(token.term)
  )

  // These may be all there is to say of the hens or the weather.
  if not is_whole or first.first.key is "fed" | "froze" { return none }
  match first.term {
    :verb(:use) | :cooked | :meal => :used
    :verb(:give) | :to => :given
    :verb(:collect) if words.size == 1 => :collected
    :verb(:bought) | :stock if words.size == 1 => :unclear(:stock)
    _ if first.first.key is "left" | "basket" | "fridge" => :unclear(:stock)
    else => none
  }
}

fn is_idle(token: Token) -> Bool {
  token.term is :filler | :today | :away or token.term is :lot(lot) and lot.amount is :plural
}

// Says whether eggs that begin this clause may be one more of a verb's objects. A time of their own
// sets them apart.
pub fn may_be_object(lead_in: LeadIn?, clause: Clause, lot: Lot) -> Bool {
  is_joined = lead_in is some(:objects | :dish) and clause.follows_and
    or lead_in is some(:dish) and clause.opener is not :conjunction
  is_joined
    and lot.timing is :untimed
    and lot.list_day is none
    and not clause.tokens.any(token => token.term is :today)
}
