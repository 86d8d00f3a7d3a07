// Keeps eggs that are mentioned twice from being counted twice, as in "five eggs, three brown and
// two blue" and "three brown and two blue, so five eggs".
import /src/flock { Hen }
import /src/mention { Mention }
import /src/reader/clauses { Clause }
import /src/reader/phrases/lots { Count, Lot }
import /src/reader/phrases/times
import /src/reader/reading { Reading }
import /src/reader/vocabulary { Token, is_as_usual }
import ./fates { Fate }
import ./layers { Source }
import ./places

// A count that the next phrases may break down.
pub data Total {
  // Its position in the reading's mentions.
  mention: Size,
  fate: Fate,
  count: Count,
  // How many of its eggs no later phrase has accounted for.
  left: Count,
  // It went out and has its colors, so only its places may follow.
  has_color: Bool,
  // The hens that it's said to be from.
  layers: List<Hen>,
  ended_clause: Bool,
  // How many of its eggs haven't been given a place or a person, by its own clause or a later one.
  unplaced: Count,
  has_places: Bool = false,
  // The basket has been counted since, so a place may be for these eggs or for those that are left.
  precedes_count: Bool = false,
  // It ended its line with a colon.
  is_heading: Bool,
  // "Today" would tell other eggs from these, as it does in "one overnight, two brown today".
  is_earlier: Bool,
  has_parts: Bool = false,
  // It has a part, or a phrase that was queried because it might be one.
  may_have_parts: Bool = false,
  // How many sentences have begun since its own, or since the last that went on with its parts.
  age: Int = 0,
  // How many of the coming sentences list its colors. They're read as if they were in its own.
  list_size: Size = 0,
}

// `ahead` has the rest of the entry's sentences, from the one that's about to be read.
pub fn Total.begin_sentence(edit self, ahead: [List<Token>]) {
  // "Sold 12. Then 6 to Sue"
  if ahead[0].first()?.term is some(:conjunction) and not @has_places { @unplaced = 0 }
  if @list_size == 0 { @list_size = @size_of_list(ahead) }
  if @list_size == 0 { @age += 1 } else { (@age, @list_size) = (0, @list_size - 1) }
}

// Returns how many of these sentences, from the first on, list the total's colors.
fn Total.size_of_list(self, ahead: [List<Token>]) -> Size {
  if @age > 0 and @fate is not :collected { return 0 }
  is_headed = @is_heading and @age == 0
  size = ahead.find_where(sentence => not @lists_colors(sentence, is_headed)) else ahead.size
  if size == 0 or is_headed { return size }

  // "Three eggs. And a blue one."
  if ahead[0][0].term is :conjunction and not @may_have_parts { return 0 }

  parts = ahead[..size].flat_map(sentence => lots_in(sentence))
  sum = parts.sum(part => Int(part.count() else 0))
  is_complete = sum == @left or sum < @left and parts.any(part => part.amount is :rest)
  is_list = if @fate is not :collected {
    // The day's eggs often come after the ones that went out, so only the sum can show it.
    is_complete
  } else if parts[0].says_eggs {
    // "Three eggs. One blue egg." may be four, but several colors that fit are a list.
    is_complete or sum < @left and (@has_parts or parts.size > 1)
  } else {
    @age == 0 or sum <= @left
  }

  if is_list { size } else { 0 }
}

// Under a heading, a line that begins with a color will do. Otherwise a verb, a time or a place
// makes it news of its own.
fn Total.lists_colors(self, sentence: [Token], is_headed: Bool) -> Bool {
  at = sentence.find_where(token => token.term is not :colon | :conjunction) else return false
  sentence[at].term is :lot(lot)
    and not lot.shells.is_empty()
    and lot.amount is not :plural
    and not lot.is_definite
    // "Two blue eggs left" is stock-taking, even if the total has two eggs with no color.
    and sentence.get(at + 1)?.first.key != "left"
    and (is_headed or not sentence.any(token => @is_set_apart_by(token)))
}

fn Total.is_set_apart_by(self, token: Token) -> Bool {
  if times.is_whole_day(token) { return @fate is not :collected or @is_earlier }
  token.term is :verb(_) | :today(_) | :preposition | :to | :recipient | :meal
    and token.first.key != "from"
    and not is_as_usual(token)
}

fn lots_in(sentence: [Token]) -> List<Lot> {
  sentence.filter_map(token => if token.term is :lot(lot) { lot } else { none })
}

pub type Role = separate | part(Count) | placed(Count) | too_many | ambiguous(Count)

// Says how a lot stands to the total, when it has no verb but "laid".
pub fn Total.role_of(self, clause: Clause, lot: Lot, source: Source) -> Role {
  has_layers = not source.hens.is_empty() or source.doubt is not none

  // Dot's egg is her own in "everyone but Dot laid two eggs, Dot laid one".
  if has_layers and @fate is :unclear(:picked_out | :not_yours) { return :separate }
  has_destination = names_a_place(clause)
  if lot.timing == :part_of(@count) and not has_destination and lot.count() is some(count) {
    return if count <= @left { :part(count) } else { :too_many }
  }

  if not has_layers and @is_placed_by(clause, lot) and lot.count() is some(count) {
    if count <= @unplaced { return :placed(count) }
    if @has_places and @unplaced > 0 { return :too_many }
  }

  // "Gave 6 to Sue, 2 of them for a cake" may speak of those, or of the day's.
  has_place = has_destination or clause.tokens.any(token => token.term is :verb(:give))
  if @fate is :used | :given and has_place and lot.is_subset and (lot.count() else 0) <= @count {
    return :ambiguous(0)
  }

  if @has_color { return :separate }

  is_addition = lot.is_extra
    or has_destination
    or lot.timing is not :untimed
    or @gives_way_to_today(clause, lot)
    or clause.opener is :conjunction and not @may_have_parts
  narrows = not lot.shells.is_empty() or has_layers
  is_among_them = lot.is_subset or lot.is_described
  if not narrows or is_addition and not is_among_them { return :separate }

  // "Dot laid an egg, a blue one" describes her egg, and "Dot laid an egg, two brown" goes on.
  if not @layers.is_empty() and not @describes_theirs(clause, lot, source) { return :separate }

  is_same_sentence = @age == 0
  is_set_off =
    is_among_them or is_same_sentence and (@has_parts or @is_heading or clause.opener is :colon)
  if @fate is :collected {
    if not is_set_off and not is_same_sentence and (lot.says_eggs or @age > 1) { return :separate }
  } else if not is_set_off {
    // "Gave six away, two brown eggs" has moved on to the day's eggs, and with no "eggs" it may
    // have.
    if lot.says_eggs or not is_same_sentence { return :separate }
    if not @ended_clause { return :ambiguous(min(lot.count() else 0, @left)) }
  }

  if lot.amount is :rest and not clause.says_each() { return :part(@left) }
  count = layers.eggs_laid(clause, lot, if has_layers { source.hens } else { @layers })
    else return :separate
  if count <= @left { :part(count) } else { :too_many }
}

fn names_a_place(clause: Clause) -> Bool {
  clause.tokens.any(token => token.term is :to | :recipient | :meal | :dish)
}

// Says whether the lot goes back to these eggs, which went out before a count of the basket.
pub fn Total.is_resumed_by(self, clause: Clause, lot: Lot) -> Bool {
  has_place = names_a_place(clause) or clause.tokens.any(token => token.term is :verb(:give))
  lot.is_share or @unplaced > 0 and has_place
}

// Says whether the lot is one of several that tell where all of the total went.
pub fn Total.is_shared_by(self, lot: Lot) -> Bool {
  lot.is_share and @fate is not :collected and not @has_other_color(lot)
}

// The blue ones in "sold six brown: two blue to Sue" aren't among the six.
fn Total.has_other_color(self, lot: Lot) -> Bool { @has_color and not lot.shells.is_empty() }

// Says whether the lot tells where some of the total went, as in "sold 12: 6 to Sue and 6 to Tom",
// or where they were found.
pub fn Total.is_placed_by(self, clause: Clause, lot: Lot) -> Bool {
  if lot.is_extra or lot.timing is not :untimed or @has_other_color(lot) { return false }
  tokens = clause.tokens
  if tokens.any(token => token.first.key is "also" | "too") and not @has_places { return false }
  has_gone = @fate is not :collected
  is_set_off = has_gone
    and (lot.points_back() or @has_places or @is_heading or @age == 0 and clause.opener is :colon)

  // Otherwise a color, a verb, or "eggs" in a later sentence, makes them other eggs.
  is_plain = lot.shells.is_empty()
    and not tokens.any(token => token.term is :verb(:give))
    and (@age == 0 or has_gone and not lot.says_eggs)
    and (clause.opener is not :conjunction or @has_places)
  if not is_set_off and not is_plain { return false }
  is_eaten = tokens.any(token => token.term is :meal | :dish)
  match @fate {
    :used => is_eaten
    :given => not is_eaten and tokens.any(token => token.term is :to | :recipient | :verb(:give))
    :collected => lot.says_eggs
      and not is_eaten
      and (clause.opener is :colon or @has_places)
      and tokens.any(token => token.first.key is "in" | "under" | "behind" | "on")
    :unclear(_) => false
  }
}

// Says whether the clause has said where its eggs went, from this position on. Those of "sold 12 at
// the market:" may still be shared out.
pub fn has_place(clause: Clause, start: Size, fate: Fate) -> Bool {
  phrase = clause.tokens[start..]
  places.has_recipient(phrase)
    or phrase.any(token => is_waste(token))
    or (fate is :collected or not clause.ends_in_colon)
      and phrase.any(token => token.term is :preposition and not is_as_usual(token))
}

// Eggs that were lost weren't for any meal.
fn is_waste(token: Token) -> Bool {
  token.term is :verb(:use)
    and token.first.key is "broke" | "dropped" | "smashed" | "tossed" | "composted" | "threw"
      | "thrown" | "discarded"
}

// Says whether a "today" turns from the total to the day's own eggs. It does in "gave Sue six, two
// brown today", but it adds nothing to "four eggs: two brown and two blue".
fn Total.gives_way_to_today(self, clause: Clause, lot: Lot) -> Bool {
  says_today = clause.tokens.any(token => times.is_whole_day(token))
  if not says_today and lot.list_day is not some(:today(_)) { return false }
  if @left == 0 or @is_earlier and says_today { return true }
  if @fate is :collected and not @is_earlier { return false }
  adds_up = lot.list_day == :today(@left) and not @is_earlier
  @age > 0 or not (@may_have_parts or @is_heading or clause.opener is :colon or adds_up)
}

// For a total that's from named hens. "Mabel and Dot laid three eggs, two brown and a blue" has
// the colors of theirs, and "three eggs (Mabel, Dot): one from Dot" says whose one of them is.
fn Total.describes_theirs(self, clause: Clause, lot: Lot, source: Source) -> Bool {
  fits = (lot.count() else 0) <= @left
  if source.doubt is not none { return false }
  if not source.hens.is_empty() {
    return fits
      and @layers.size > 1
      and source.hens.all(hen => @layers.any(layer => layer.key == hen.key))
  }

  is_set_off = @is_heading or clause.opener is :colon
  is_their_color = @layers.any(hen => hen.matches(lot.shell()))
  lot.says_one
    or lot.is_subset
    or lot.is_described
    or fits and (@has_parts or is_their_color and (is_set_off or @left > 1))
}

// Takes eggs out of the total's own mention, for a part's mention to count.
pub fn Total.give_up(edit self, edit reading: Reading, count: Count) {
  require count <= @left

  (@left, @has_parts, @may_have_parts) = (@left - count, true, true)
  if @fate is :collected { reading.hand_on(@mention, count) }
}

// How a count of collected eggs stands to those that the entry already has.
pub type Restatement = new_eggs | same_total | other_total

// `says_total` is true after a word such as "total" or "altogether".
pub fn restatement(reading: Reading, clause: Clause, lot: Lot, says_total: Bool) -> Restatement {
  :exact(count) = lot.amount else return :new_eggs
  if says_total {
    so_far = reading.mentions.sum(each => mention.eggs_collected(each.fact))
    return if so_far == 0 {
      :new_eggs
    } else if so_far == count {
      :same_total
    } else {
      :other_total
    }
  }

  is_elsewhere = lot.timing is not :untimed
    or clause.tokens.any(token => token.term is :preposition and not is_as_usual(token))
  if not lot.shells.is_empty() or lot.is_extra or is_elsewhere { return :new_eggs }
  mentions = reading.mentions
  start = mentions.partition_point(each => each.sentence.start < clause.sentence.start)
  if colors_add_up(mentions[start..], count) { return :same_total }

  // In "Three brown. Two blue. Five eggs." the colors go back as far as the last eggs with none.
  is_alone = clause.tokens.all(
    token => token.term is :lot(_) | :filler or times.is_whole_day(token) or is_as_usual(token)
  )
  follows_colors =
    clause.opener is :sentence_start or mentions[start..].any(each => has_color(each))
  if not is_alone or not follows_colors { return :new_eggs }
  list_start = mentions.find_last_where(each => each.fact is :collected(_, none)) else 0
  if colors_add_up(mentions[list_start..], count) { :same_total } else { :new_eggs }
}

fn has_color(each: Mention) -> Bool { each.fact is :collected(_, some(_)) }

fn colors_add_up(mentions: [Mention], count: Count) -> Bool {
  parts = mentions.filter(each => has_color(each))
  parts.size > 1 and parts.sum(each => mention.eggs_collected(each.fact)) == count
}
