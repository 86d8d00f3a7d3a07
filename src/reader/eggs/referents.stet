// Finds the eggs that a phrase points back to, as "the blue one" and "one of them" do.
import /src/flock { Hen, Shell }
import /src/reader/clauses { Clause }
import /src/reader/phrases/lots { Count, Lot }
import /src/reader/phrases/times
import /src/reader/reading { Reading }
import /src/reader/vocabulary { Token }
import ./egg_context { EggContext }
import ./layers

pub type Referent =
  | counted
  // They have no color yet.
  | uncolored(mention: Size, Count)
  | too_many

// `hens` are said to have laid the lot. None means that these eggs are new to the entry.
pub fn find(
  reading: Reading,
  context: EggContext,
  clause: Clause,
  lot: Lot,
  hens: [Hen],
) -> Referent? {
  if not lot.points_back() or lot.is_extra and not lot.is_subset {
    return if shares_out(reading, context, clause, lot, hens) { :counted } else { none }
  }

  count = try layers.eggs_laid(clause, lot, hens)
  shell = layers.shell_meant(lot, hens)

  // "Hazel laid one of them" isn't the egg that Mabel was said to have laid.
  taken = if lot.shells.is_empty() and not hens.is_empty() { reading.attributed(shell) } else { 0 }

  // A bare "two were brown" is there to give a color, so it isn't about eggs that have one.
  gives_color = not lot.shells.is_empty() and not lot.is_subset and not lot.is_definite
  if not gives_color and count <= collected(reading, shell) - taken { return :counted }
  if shell is not none
      and reading.mentions.find_last_where(each => each.fact is :collected(n, none) and n >= count)
        is some(at) {
    return :uncolored(at, count)
  }

  // None of the eggs that were counted fits.
  if context.entry.has_uncounted { return none }

  // A count of the basket is among these, unless it found no eggs to point back to.
  has_gone_out =
    reading.mentions.any(each => each.fact is :used(_) | :given(_) and each.recount?.eggs != 0)
  if lot.is_subset and context.entry.has_uncollected
      or lot.is_definite and not lot.says_eggs and has_gone_out {
    return :counted
  }

  in_all = collected(reading, none)
  if not lot.is_subset or in_all == 0 { return none }
  if lot.shells.is_empty() and count <= in_all { :counted } else { :too_many }
}

// Her egg in "three eggs, including Pearl's" is one of those three, whatever came before them. In
// "three eggs, two white, including Pearl's" it's one that already has its color.
pub fn of_share(
  reading: Reading,
  context: EggContext,
  clause: Clause,
  lot: Lot,
  hen: Hen,
) -> Referent? {
  count = try lot.count()
  if context.entry.total is some(total)
      and total.fate is :collected
      and not total.has_parts
      and count <= total.left {
    return :uncolored(total.mention, count)
  }

  find(reading, context, clause, lot, [hen])
}

// A bare number may say whose some eggs are, as in "two brown eggs, one from Mabel". It doesn't in
// "two brown eggs and one from Mabel", or in "two brown eggs. Later, Mabel laid one".
fn shares_out(
  reading: Reading,
  context: EggContext,
  clause: Clause,
  lot: Lot,
  hens: [Hen],
) -> Bool {
  if not lot.is_bare_number() or lot.is_extra or lot.timing is not :untimed { return false }
  shell = layers.shell_meant(lot, hens)
  is_the_other = clause.tokens.any(token => token.term is :lot(_) and token.first.key == "the")
  if shell is none and not is_the_other { return false }
  count = layers.eggs_laid(clause, lot, hens) else return false
  (fitting, taken) = (collected(reading, shell), reading.attributed(shell))
  follows_on = is_the_other
    or taken > 0
    or clause.tokens[0].span.start == clause.sentence.start
    or context.sentence.previous is not none and clause.opener is not :conjunction
  follows_on
    and fitting > 1
    and count <= fitting - taken
    and not clause.tokens.any(token => is_addition(token, context))
}

fn is_addition(token: Token, context: EggContext) -> Bool {
  if times.is_whole_day(token) { return context.entry.has_overnight }
  token.term is :today(_)
    or token.first.key is "too" | "also"
    or token.term is :preposition
      and token.first.key is not "from" | "by"
      and not vocabulary.is_as_usual(token)
}

// A shell of none stands for every color.
fn collected(reading: Reading, shell: Shell?) -> Int {
  reading.mentions.sum(each => match each.fact {
    :collected(count, found) if shell is none or found == shell => count
    else => 0
  })
}
