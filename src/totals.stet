// Keeps eggs that are mentioned twice from being counted twice, as in "five eggs, three brown and
// two blue" and "three brown and two blue, so five eggs".
import ./egg_clauses { Fate }
import ./flock { Hen }
import ./lots { Count, Lot }
import ./mention
import ./reading { Clause, Reading }
import ./words { Span }

// A count with no color, which the next phrases may break down.
pub data Total {
  // Its position in the reading's mentions.
  mention: Size,
  fate: Fate,
  // How many of its eggs no later phrase has accounted for.
  left: Count,
  // The hens that it's said to be from.
  layers: List<Hen>,
  sentence: Span,
  ended_clause: Bool,
  has_parts: Bool = false,
  // How many sentences have begun since its own.
  age: Int = 0,
}

pub type Role = separate | part(Count) | too_many | ambiguous

// Says how a lot stands to the total, when it has no verb but "laid".
pub fn Total.role_of(self, clause: Clause, lot: Lot, has_layers: Bool) -> Role {
  is_addition = lot.is_extra
    or clause.tokens.any(token => token.term is :today | :to | :recipient | :meal | :dish)
    or clause.opener is :conjunction and not @has_parts
  narrows = not lot.shells.is_empty() or has_layers
  if not narrows or is_addition and not lot.is_subset { return :separate }

  // "Dot laid an egg, a blue one" describes her egg, and "Dot laid an egg, two brown" goes on.
  if not @layers.is_empty() and (has_layers or not lot.says_one and not lot.is_subset) {
    return :separate
  }

  is_same_sentence = clause.sentence == @sentence
  is_set_off = lot.is_subset or is_same_sentence and (@has_parts or clause.opener is :colon)
  if @fate is :collected {
    if not is_set_off and not is_same_sentence and (lot.says_eggs or @age > 1) { return :separate }
  } else if not is_set_off {
    // "Gave six away, two brown eggs" has moved on to the day's eggs, and with no "eggs" it may
    // have.
    if lot.says_eggs or not is_same_sentence { return :separate }
    if not @ended_clause { return :ambiguous }
  }

  count = if lot.amount is :rest { @left } else { lot.count() else return :separate }
  if count <= @left { :part(count) } else { :too_many }
}

// Takes eggs out of the total's own mention, for a part's mention to count.
pub fn Total.give_up(edit self, edit reading: Reading, count: Count) {
  require count <= @left

  (@left, @has_parts) = (@left - count, true)
  if @fate is :collected {
    edit mention = reading.mentions[@mention]
    :collected(_, shell) = mention.fact else panic("a total that was collected is recorded so")
    (mention.fact, mention.is_remainder) = (:collected(@left, shell), true)
  }
}

// How a count of collected eggs stands to those that the entry already has.
pub type Restatement = new_eggs | same_total | other_total

// `says_total` is true after a word such as "total" or "altogether".
pub fn restatement(reading: Reading, clause: Clause, lot: Lot, says_total: Bool) -> Restatement {
  :exact(count) = lot.amount else return :new_eggs
  if says_total {
    so_far = reading.mentions.sum(each => mention.eggs_collected(each.fact))
    return if so_far == 0 {
      :new_eggs
    } else if so_far == count {
      :same_total
    } else {
      :other_total
    }
  }

  start = reading.mentions.partition_point(each => each.sentence.start < clause.sentence.start)
  parts = reading.mentions[start..].filter(each => each.fact is :collected(_, some(_)))
  is_sum = parts.size > 1 and parts.sum(each => mention.eggs_collected(each.fact)) == count
  is_elsewhere = clause.tokens.any(token => token.term is :preposition)
  if is_sum and lot.shells.is_empty() and not lot.is_extra and not is_elsewhere {
    :same_total
  } else {
    :new_eggs
  }
}
