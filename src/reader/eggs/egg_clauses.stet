// Works out what happened to the eggs in a clause. Where that isn't plain, it counts nothing and
// says why, since a wrong count is harder to notice than a missing one.
import /src/flock { Hen, Shell }
import /src/mention { Doubt, Fact }
import /src/reader/clauses { Clause }
import /src/reader/hens/echoes
import /src/reader/phrases/doers
import /src/reader/phrases/inclusions { Share }
import /src/reader/phrases/list_ends
import /src/reader/phrases/lots { Count, Lot }
import /src/reader/phrases/names { Name }
import /src/reader/phrases/times
import /src/reader/reading { Reading }
import /src/reader/vocabulary { Term, Token, Verb, term_at }
import /src/reader/words { Span }
import ./day_totals
import ./egg_context { EggContext, Previous }
import ./egg_pronouns
import ./fates { Fate, is_stock }
import ./layers { Source }
import ./lead_ins
import ./places
import ./recounts
import ./referents { Referent }
import ./strays
import ./totals { Total }

// `subject` is the hens that the clause is about, if any.
pub fn read(edit reading: Reading, edit context: EggContext, clause: Clause, subject: [Name]) {
  if clause.is_aside {
    return reading.query(:mid_sale, vocabulary.span_of(clause.tokens), clause)
  }

  if context.handover.last_laid is some(count) and echoes.hens_in(clause) is some(hens) {
    return read_echo(edit reading, clause, hens, count)
  }

  context.handover.last_laid = none
  in_hand = context.handover.in_hand.take()
  read_stock_taking(edit reading, clause)
  for at, token in clause.tokens {
    if counts_something_else(token) { context.sentence.counts_other_things = true }
    query_uncounted(edit reading, context, clause, at, has_in_hand: in_hand is not none)
    match token.term {
      :lot(lot) if clause.recount is not none =>
        note_recount(edit context, reading, clause, at, lot)
      :lot(lot) => read_eggs(edit reading, edit context, clause, at, lot, subject)
      :included(shares) => for share in shares {
        read_share(edit reading, edit context, clause, share, token.span)
      }
      else => {}
    }
  }

  // What comes after "four eggs, one more than yesterday" goes on from the four.
  has_lot = clause.tokens.any(token => token.term is :lot(_) | :not_eggs | :all_but)
  if not has_lot {
    read_without_lot(edit reading, edit context, clause, in_hand)
  }

  end_clause(edit context, clause, has_lot)
}

// Records a count of the basket, or points out what would be one if it were plain.
fn read_stock_taking(edit reading: Reading, clause: Clause) {
  if clause.recount is some(count) {
    reading.add_recount(count, clause)
  } else if recounts.says_empty(clause.tokens) {
    reading.add(:doubt(clause.doubt else :stock), vocabulary.span_of(clause.tokens), clause)
  } else if recounts.below_zero(clause.tokens) is some(phrase) {
    reading.add(:doubt(:stock), phrase, clause)
  }
}

fn counts_something_else(token: Token) -> Bool {
  token.term is :number(_) | :one | :batches(_) or token.term is :lot(lot) and lot.is_boxed
}

// Points out words at this position that speak of eggs, but aren't a lot that could be counted.
fn query_uncounted(
  edit reading: Reading,
  context: EggContext,
  clause: Clause,
  at: Size,
  has_in_hand: Bool,
) {
  token = clause.tokens[at]
  if token.term is :spent_them and (context.sentence.previous is not none or has_in_hand) {
    reading.add(:doubt(:how_many), token.span, clause)
  }

  if context.entry.topic is :eggs and places.taken_home(clause.tokens, at) is some(phrase) {
    reading.add(:doubt(:maybe_not_eggs), phrase, clause)
  }

  if token.term is :all_but {
    has_gone = clause.tokens.any(each => each.term is :verb(:use | :give) | :cooked)
    reading.query(if has_gone { :how_many } else { :odd_egg }, token.span, clause)
  }
}

// Such a clause may still point to the eggs `in_hand`, or turn the talk to other things.
fn read_without_lot(
  edit reading: Reading,
  edit context: EggContext,
  clause: Clause,
  in_hand: Lot?,
) {
  if in_hand is some(lot) and egg_pronouns.read(edit reading, clause, lot) {
    context.handover.in_hand = lot
  }

  context.sentence.previous = none
  if context.entry.topic is :eggs and has_other_things(clause.tokens) {
    context.entry.topic = :unsure
  }
}

// Remembers what the clause says of the eggs that come after it.
fn end_clause(edit context: EggContext, clause: Clause, has_lot: Bool) {
  lead_in = lead_ins.after(clause, context.handover.lead_in, context.sentence.previous?.fate)
  if lead_ins.heads_next_line(clause) {
    (context.sentence.heading, context.sentence.is_heading) = (lead_in, true)
  } else if clause.ends_in_colon and lead_in is some(:item(_) | :unfinished) {
    context.sentence.is_item = true

    // Tom's eggs aren't the colors of Sue's.
    if context.entry.total?.fate is some(:used | :given) { context.entry.total = none }
  }

  if has_lot and clause.tokens.any(token => token.first.key == "including") {
    context.sentence.says_including = true
  }

  context.handover.lead_in = lead_in
  context.handover.is_total_heading = not has_lot and says_total(clause)
}

// A lot, and what the words around it say of it. `at` and `verb` are positions in its clause.
data Eggs { lot: read Lot, at: Size, verb: Size?, source: Source, referent: Referent? }

// Reads the lot at this position, as a part of the total before it or else by itself.
fn read_eggs(
  edit reading: Reading,
  edit context: EggContext,
  clause: Clause,
  at: Size,
  lot: Lot,
  subject: [Name],
) {
  if context.entry.interrupted is some(sale) and sale.is_resumed_by(clause, lot) {
    context.entry.total = context.entry.interrupted.take()
  }

  source = same_layer(reading, context.sentence.previous, clause, lot)
    else layers.named(reading.flock, clause.tokens, at, subject)
  referent = referents.find(reading, context, clause, lot, source.hens)

  // After "three eggs, one blue", Dot's is that blue one, and not one of the other two.
  is_known = referent is some(:counted)
    and (lot.is_definite or lot.is_subset and not source.hens.is_empty())
    and context.entry.total?.fate is some(:collected)
  eggs = Eggs { lot, at, verb: verb_for(clause.tokens, at), source, referent }
  if is_known or not read_part(edit reading, edit context.entry.total, clause, eggs) {
    first = reading.mentions.size
    read_lot(edit reading, edit context, clause, eggs)
    if referent is none and day_totals.counted(reading, first, clause, at) is some(count) {
      context.entry.counts.push(count)
    }
  } else if context.entry.total?.fate is some(:collected | :unclear(:stock)) {
    context.handover.in_hand = lot
  }
}

// The eggs of a count that has just been recorded aren't new, and nor are their colors or times.
fn note_recount(edit context: EggContext, reading: Reading, clause: Clause, at: Size, lot: Lot) {
  fate = Fate.unclear(:stock)
  context.sentence.previous = Previous {
    fate,
    lot,
    ended_clause: at == clause.tokens.size - 1,
    layer: none,
  }

  (context.sentence.counts_other_things, context.entry.has_uncollected) = (false, true)
  context.handover.in_hand = if lot.count() != 0 { lot } else { none }

  if context.entry.total is some(total) and total.fate is :used | :given {
    context.entry.interrupted = Total { ..total, precedes_count: true }
  }

  // The six of "Sold 12. 8 eggs left. 6 to Sue" may be among those that have gone already.
  has_open_places = context.entry.interrupted is some(sale) and sale.unplaced > 0
  follows_eggs = context.entry.topic is :eggs
    or context.entry.topic is :nothing and clause.recount?.is_announced == true
  context.entry.topic = if follows_eggs and not has_open_places { :eggs } else { :unsure }
  source = Source { hens: [], doubt: none }
  eggs = Eggs { lot, at, verb: verb_for(clause.tokens, at), source, referent: none }
  note_total(edit context.entry.total, reading, clause, eggs, fate)
  context.entry.counts.push(
    day_totals.counted(reading, reading.mentions.size - 1, clause, at) else panic("it has a number")
  )
}

// "Saw three rats" and "baked muffins" do.
fn has_other_things(tokens: [Token]) -> Bool {
  if tokens.any(token => token.term is :number(_) | :one | :dozen | :half_dozen | :batches(_)) {
    return true
  }

  verb = tokens.find_where(token => token.term is :verb(_) | :cooked | :removed) else return false
  tokens[verb].first.key != "fed"
    and tokens[verb..].any(
      token => token.term is :other | :dish | :birds(_) and token.first.key.ends_with("s")
    )
}

// The last egg of "Mabel laid a brown egg and a white" is hers too. The two of "Dot laid a blue egg
// and two brown" are the rest of the day's.
fn same_layer(reading: Reading, previous: Previous?, clause: Clause, lot: Lot) -> Source? {
  earlier = try previous
  goes_on = earlier.is_listed_with(clause, lot)
    and (lot.count() else 0) <= (earlier.lot.count() else 0)
    and clause.tokens.all(token => token.term is :lot(_) | :today(_) | :filler)
  if not goes_on { return none }
  Source { hens: [copy try reading.flock.hen_named(try earlier.layer)], doubt: none }
}

fn read_echo(edit reading: Reading, clause: Clause, hens: [Name], count: Count) {
  lot = Lot { amount: :exact(count), says_eggs: true }
  for name in hens {
    hen = copy (reading.flock.hen_named(name.text) else continue)
    if not hen.was_here(reading.date) or clause.doubt is not none { continue }
    record(edit reading, clause, :collected, lot, [hen], vocabulary.span_of(clause.tokens))
  }
}

// Returns false if the lot isn't a part of the total before it.
fn read_part(edit reading: Reading, edit open_total: Total?, clause: Clause, eggs: Eggs) -> Bool {
  Eggs { lot, at, verb, source, .. } = eggs
  edit total = open_total else return false
  if total.is_shared_by(lot) {
    (total.unplaced, total.has_places) = (0, true)
    return true
  }

  is_plain = if verb is some(verb_at) {
    // The verb in "four eggs: two brown and two blue collected" is the whole list's.
    ends_list = verb_at > at
      and total.fate is :collected
      and total.has_parts
      and total.age == 0
      and total.left > 0
    clause.tokens[verb_at].term is :verb(:collect) and ends_list
      or clause.tokens[verb_at].term is :verb(:laid)
        and not lot.says_eggs
        and source.doubt is not some(:not_yours)
      // "Sold 12. Six of them went to Sue"
      or verb_at > at and total.fate is :given and total.is_placed_by(clause, lot)
  } else {
    clause.tokens[..at].all(token => is_light(token.term) and token.term is not :hedge | :negation)
  }

  if not is_plain { return false }
  phrase = phrase_around(clause.tokens, at, verb)
  match total.role_of(clause, lot, source) {
    :separate => return false
    :too_many => reading.add(:doubt(:too_many_parts), phrase, clause)
    :placed(count) => {
      (total.unplaced, total.has_places) = (total.unplaced - count, true)
      if total.precedes_count { reading.add(:doubt(:maybe_gone), phrase, clause) }
    }
    :ambiguous(count) => {
      (total.left, total.may_have_parts) = (total.left - count, true)
      reading.add(:doubt(:what_happened), phrase, clause)
    }
    :part(_) if source.doubt is some(doubt) => {
      (total.age, total.may_have_parts) = (0, true)
      reading.query(doubt, phrase, clause)
    }
    :part(count) => {
      total.give_up(edit reading, count)
      total.age = 0
      if total.fate is :collected {
        part = if lot.amount is :rest { Lot { ..lot, amount: :exact(count) } } else { lot }
        record(
          edit reading,
          clause,
          :collected,
          part,
          if source.hens.is_empty() { total.layers } else { source.hens },
          phrase,
        )
      }
    }
  }

  true
}

fn read_lot(edit reading: Reading, edit context: EggContext, clause: Clause, eggs: Eggs) {
  Eggs { lot, at, verb, source, referent } = eggs
  fate = decide_fate(edit reading, edit context, clause, eggs) else return
  phrase = phrase_around(clause.tokens, at, verb)
  note_last_lot(edit context, clause, eggs, fate)
  if fate is :collected and referent is some(earlier) {
    return point_back(
      edit reading,
      edit context.entry.total,
      clause,
      earlier,
      lot,
      source.hens,
      phrase,
    )
  }

  note_new_eggs(edit context, reading, clause, eggs, fate)

  // "Collected the eggs" and "eggs sold:" leave the count to what follows, if anything does.
  is_opening = fate is :collected and not clause.is_last or lead_ins.heading_of(clause) is not none
  if lot.amount is :plural and is_opening { return }
  record(edit reading, clause, fate, lot, source.hens, phrase)

  // "Collected two for breakfast" doesn't say that they've been eaten.
  rest = clause.tokens[at + 1..]
  if fate is :collected and places.fate_after(rest) is not none {
    place = rest[..(rest.find_where(token => token.term is :lot(_)) else rest.size)]
    reading.add(:doubt(:maybe_gone), vocabulary.span_of(place), clause)
  }
}

// Returns none if the lot isn't eggs, or only repeats the entry's total.
fn decide_fate(
  edit reading: Reading,
  edit context: EggContext,
  clause: Clause,
  eggs: Eggs,
) -> Fate? {
  fate = try apparent_fate(context, clause, eggs)

  // "Got 20 cartons" may be empty ones.
  if fate is :collected and eggs.lot.is_boxed and not eggs.lot.says_eggs { return none }
  if first_doubt(reading, context, clause, eggs, fate) is some(doubt) { return :unclear(doubt) }
  if fate is not :collected { return fate }

  // A total is compared with the day's eggs, so none of those may still be there twice.
  is_total = context.handover.is_total_heading or says_total(clause)
  if is_total and day_totals.settle(edit reading, context.entry.counts) {
    (context.entry.counts, context.entry.total) = ([], none)
  }

  may_restate = is_total or eggs.verb is none and eggs.source.hens.is_empty()
  if not may_restate { return :collected }
  match totals.restatement(reading, clause, eggs.lot, is_total) {
    :new_eggs => :collected
    :same_total => none
    :other_total => :unclear(:other_total)
  }
}

// Returns what the words say became of the eggs, if nothing stands in the way.
fn apparent_fate(context: EggContext, clause: Clause, eggs: Eggs) -> Fate? {
  Eggs { lot, at, verb, source, referent } = eggs
  stated = if verb is some(verb_at) {
    fate_by_verb(clause, at, lot, verb_at, source.hens)
  } else {
    fate_without_verb(clause, at, lot, context, source.hens)
  }

  if stated is not none { return stated }

  // "The blue one was from Dot"
  if verb is none and referent is not none and not source.hens.is_empty() { return :collected }
  if not may_have_gone(clause, at, lot, context) { return none }
  :unclear(if lot.is_bare_number() { :maybe_not_eggs } else { :what_happened })
}

// A phrase shows one doubt, so where several apply, the first here wins.
fn first_doubt(
  reading: Reading,
  context: EggContext,
  clause: Clause,
  eggs: Eggs,
  fate: Fate,
) -> Doubt? {
  eggs.source.doubt
    else doubt_about_event(context, clause, eggs)
    else fate.doubt()
    else strays.doubt_about(clause.tokens, eggs.at, eggs.verb)
    else (if fate is :collected {
      doubt_about_collecting(reading, context, clause, eggs)
    } else {
      none
    })
    else doubt_about_inclusion(context, clause, eggs, fate)
}

// Returns why this may not have happened today, or to eggs.
fn doubt_about_event(context: EggContext, clause: Clause, eggs: Eggs) -> Doubt? {
  lead = clause.tokens[..max(eggs.at, eggs.verb else 0)]
  if lead.any(token => token.term is :hedge | :negation) { return :uncertain }
  if clause.doubt is not none { return clause.doubt }
  if eggs.lot.list_day is some(:other_day) { return :other_day }
  may_be_other = eggs.lot.is_bare_number() and context.sentence.counts_other_things
  if may_be_other { :maybe_not_eggs } else { none }
}

// Returns why eggs that seem to be collected may not be new ones from the flock.
fn doubt_about_collecting(
  reading: Reading,
  context: EggContext,
  clause: Clause,
  eggs: Eggs,
) -> Doubt? {
  hens = eggs.source.hens
  if strays.doubt_about_source(clause.tokens, eggs.at) is some(doubt) { return doubt }
  if hens.is_empty()
      and lead_ins.may_be_counted(context.handover.lead_in, clause.tokens, eggs.verb) {
    return :stock
  }

  if hens.any(hen => not hen.was_here(reading.date)) { :has_left } else { none }
}

// Eggs that a count is said to include must never add to it.
fn doubt_about_inclusion(context: EggContext, clause: Clause, eggs: Eggs, fate: Fate) -> Doubt? {
  has_hens = not eggs.source.hens.is_empty()
  is_included = inclusions.is_included(clause, eggs.at, has_hens)
    or context.sentence.says_including and eggs.verb is none and has_hens
  would_add = fate is :collected and eggs.referent is none and context.entry.topic is not :nothing
    or fate is :used | :given and context.sentence.previous?.fate == fate
  if is_included and would_add { :not_among_them } else { none }
}

// Remembers the lot for the words that go on from it, whether or not its eggs are new to the entry.
fn note_last_lot(edit context: EggContext, clause: Clause, eggs: Eggs, fate: Fate) {
  Eggs { lot, at, verb, source, .. } = eggs
  if lot.says_eggs { context.sentence.counts_other_things = false }
  has_laid = verb is some(verb_at) and clause.tokens[verb_at].term is :verb(:laid)
  layer: Text? = if source.hens.size == 1 and has_laid { source.hens[0].name } else { none }
  context.sentence.previous = Previous {
    fate,
    lot,
    ended_clause: at == clause.tokens.size - 1,
    layer,
  }

  context.handover.in_hand = if fate is :collected and lot.count() != 0 { lot } else { none }
  context.entry.topic = if fate is :unclear(_) { :unsure } else { :eggs }
  if fate is not :collected { context.entry.has_uncollected = true }
}

// Remembers eggs that aren't only pointed back to. They're about to be recorded.
fn note_new_eggs(
  edit context: EggContext,
  reading: Reading,
  clause: Clause,
  eggs: Eggs,
  fate: Fate,
) {
  lot = eggs.lot
  if fate is :collected {
    if context.sentence.previous is some(last) and last.layer is not none {
      context.handover.last_laid = lot.count()
    }

    if lot.count() is none or lot.is_subset { context.entry.has_uncounted = true }
  }

  if clause.tokens.any(token => times.is_overnight(token)) { context.entry.has_overnight = true }
  note_total(edit context.entry.total, reading, clause, eggs, fate)
  context.entry.interrupted = none

  // An item's label has said where its eggs went.
  if context.handover.lead_in is some(:item(_)) and edit context.entry.total is some(total) {
    total.unplaced = 0
  }
}

// Makes this lot the total that later phrases may break down, if it can be one.
fn note_total(edit open_total: Total?, reading: Reading, clause: Clause, eggs: Eggs, fate: Fate) {
  Eggs { lot, at, verb, source, .. } = eggs
  var count = if clause.says_each() { 0 } else { lot.count() else 0 }
  has_color = not lot.shells.is_empty()
  if verb is none and open_total is some(last) {
    // The colors in "six eggs: two to Sue, four brown" are still the six's.
    is_aside = last.fate is :collected and fate is not :collected and lot.is_bare_number()
    if is_aside and not clause.ends_in_colon { return }

    // "Sold six brown and six blue" is twelve to share out.
    if has_color and last.has_color and last.fate == fate and last.age == 0 {
      count = Count.of(count + last.unplaced) else 0
    }
  }

  open_total = none
  if count == 0 or has_color and fate is not :used | :given { return }
  open_total = Total {
    mention: reading.mentions.size,
    fate,
    count,
    left: count,
    has_color,
    layers: source.hens,
    ended_clause: at == clause.tokens.size - 1,
    unplaced: if totals.has_place(clause, min(verb else 0, at), fate) { 0 } else { count },
    is_heading: clause.is_heading,
    is_earlier: clause.tokens.any(token => times.is_overnight(token))
      or fate is :unclear(:other_day),
  }
}

// Says whether a lot that isn't understood could be eggs that went somewhere.
fn may_have_gone(clause: Clause, at: Size, lot: Lot, context: EggContext) -> Bool {
  (tokens, rest) = (clause.tokens, clause.tokens[at + 1..])
  if context.entry.topic is :eggs and places.is_taken_by_somebody(tokens, at) { return true }
  has_place = places.fate_after(rest) is not none or at == 0 and places.may_lead_somewhere(rest)
  if not has_place or lot.amount is :plural or term_at(tokens, at - 1) is :preposition {
    return false
  }

  // Before any eggs, the six of "baked 12 muffins, six to Sue" and "invited six for dinner" aren't.
  not lot.is_bare_number()
    or context.entry.topic is not :nothing
    or at == 0 and clause.opener is :sentence_start
}

// A hen's share of the count before it is never more eggs.
fn read_share(
  edit reading: Reading,
  edit context: EggContext,
  clause: Clause,
  share: Share,
  phrase: Span,
) {
  if (context.sentence.previous?.fate else context.entry.total?.fate) is not some(:collected) {
    return
  }

  if share.hen.doubt is some(doubt) { return reading.query(doubt, phrase, clause) }
  hen = copy (reading.flock.hen_named(share.hen.text) else return)
  if not hen.was_here(reading.date) { return reading.query(:has_left, phrase, clause) }
  referent = referents.of_share(reading, context, clause, share.lot, hen) else return
  point_back(edit reading, edit context.entry.total, clause, referent, share.lot, [hen], phrase)
}

// Records what's new about eggs that were already counted, which is their color or their hen.
fn point_back(
  edit reading: Reading,
  edit open_total: Total?,
  clause: Clause,
  referent: Referent,
  lot: Lot,
  hens: [Hen],
  phrase: Span,
) {
  match referent {
    :counted => layers.note_laying(edit reading, clause, hens, lot, phrase)
    :too_many => reading.add(:doubt(:too_many_parts), phrase, clause)
    :uncolored(at, count) => {
      if edit open_total is some(total) and total.fate is :collected and total.mention == at {
        total.give_up(edit reading, count)
      } else {
        reading.hand_on(at, count)
      }

      record(edit reading, clause, :collected, lot, hens, phrase)
    }
  }
}

fn record(edit reading: Reading, clause: Clause, fate: Fate, lot: Lot, hens: [Hen], phrase: Span) {
  if fate is :unclear(doubt) and doubt is :picked_out | :not_yours {
    return reading.query(doubt, phrase, clause)
  }

  fact = fact_for(fate, lot, layers.shell_of(lot, hens))
  if clause.says_each() and (hens.is_empty() or fact is :used(_) | :given(_)) {
    return reading.add(:doubt(:how_many), phrase, clause)
  }

  :collected(count, _) = fact else return reading.add(fact, phrase, clause)
  if clause.says_each() {
    for hen in hens {
      reading.add(:collected(count, layers.shell_of(lot, [hen])), phrase, clause)
    }
  } else {
    reading.add(fact, phrase, clause)
  }

  layers.note_laying(edit reading, clause, hens, lot, phrase)
}

fn says_total(clause: Clause) -> Bool { clause.tokens.any(token => token.term is :total) }

// The phrase takes in the verb and an "away", but never another lot.
fn phrase_around(tokens: [Token], at: Size, verb: Size?) -> Span {
  var phrase = tokens[at].span
  if term_at(tokens, at + 1) is :away { phrase = phrase.to(tokens[at + 1].span) }
  verb_at = verb else return phrase
  between = tokens[min(at, verb_at) + 1..max(at, verb_at)]
  if between.any(token => token.term is :lot(_)) { phrase } else { phrase.to(tokens[verb_at].span) }
}

fn fact_for(fate: Fate, lot: Lot, shell: Shell?) -> Fact {
  if lot.amount is :too_large { return :doubt(:too_large) }
  count = lot.count() else return :doubt(fate.doubt() else :how_many)
  match fate {
    :collected => :collected(count, shell)
    :used => :used(count)
    :given => :given(count)
    :unclear(doubt) => :doubt(doubt)
  }
}

fn as_verb(term: Term) -> Verb? {
  match term {
    :verb(verb) => verb
    :cooked => :use
    else => none
  }
}

// These words may stand between a verb and its eggs.
fn is_light(term: Term) -> Bool {
  if term is :names(names) { return names.all(name => name.is_known) }
  term is :filler
    | :adjective
    | :today(_)
    | :recently
    | :other_day
    | :away
    | :total
    | :each
    | :article
    | :negation
    | :hedge
    | :owner(_)
    | :not_eggs
    | :all_but
    | :lot(_)
}

// Returns the position of a verb that follows its eggs, as in "two eggs were used".
fn verb_after(tokens: [Token], at: Size) -> Size? {
  var next = at + 1
  while term_at(tokens, next) is :filler | :today(_) | :negation | :hedge { next += 1 }
  if term_at(tokens, next) is :verb(:have | :had | :got) { return verb_after(tokens, next) }
  _ = try as_verb(term_at(tokens, next))
  if tokens[next..].any(token => token.term is :lot(_)) { none } else { next }
}

fn verb_for(tokens: [Token], at: Size) -> Size? {
  tokens[..at].find_last_where(token => as_verb(token.term) is not none) else verb_after(tokens, at)
}

// None means that the phrase isn't worth pointing out, as it probably isn't about a count of eggs.
fn unclear(lot: Lot, doubt: Doubt) -> Fate? {
  is_count = lot.is_boxed or lot.amount is :exact(_) | :too_large
  if lot.says_eggs and is_count { :unclear(doubt) } else { none }
}

fn fate_by_verb(clause: Clause, at: Size, lot: Lot, verb_at: Size, hens: [Hen]) -> Fate? {
  tokens = clause.tokens
  verb = as_verb(tokens[verb_at].term) else panic("verb_for found it")
  between = if verb_at < at { tokens[verb_at + 1..at] } else { tokens[..at] }
  gap = between.filter(token => not is_light(token.term))
  is_connected = gap.is_empty()
    or verb_at < at and match verb {
      // "Made a cake with three eggs"
      :use => gap.last()?.term is some(:using)
      // "Gave the neighbors six"
      :give => gap.size <= 2 and gap.all(token => token.term is :other | :names(_) | :birds(_))
      else => false
    }

  if not is_connected { return unclear(lot, :what_happened) }

  // "Found two cracked eggs" may never have reached the basket.
  is_spoiled = lot.is_cooked or verb_at < at and verb_after(tokens, at) is not none
  is_eaten = lot.is_cooked or tokens.any(token => token.term is :meal | :dish)
  is_keepers_doing = tokens[..verb_at].all(token => is_light(token.term) or token.term is :verb(_))
  is_birds_doing = tokens[..verb_at].any(token => token.term is :birds(_))
  is_animals_doing = tokens[..min(at, verb_at)].any(token => doers.is_animal(token.term))
  match verb {
    // What a hen eats or finds never reaches the basket.
    :use | :collect | :got if is_animals_doing => unclear(lot, :what_happened)
    :use => :used
    :lays => none
    :give => :given
    :took if tokens[at..].any(token => token.term is :to) => :given
    :had if is_eaten => :used
    :laid => :collected
    :gave_us if is_birds_doing or not hens.is_empty() => :collected
    :have | :bought | :gave_us => unclear(lot, :stock)
    :collect | :got | :had if is_stock(tokens[at..]) => unclear(lot, :stock)
    :collect if not is_spoiled => :collected
    :got | :had if not is_spoiled and is_keepers_doing => :collected
    :collect | :got | :had | :took => unclear(lot, :what_happened)
  }
}

// Eggs with no verb were collected, unless they continue a list or have somewhere to go.
fn fate_without_verb(
  clause: Clause,
  at: Size,
  lot: Lot,
  context: EggContext,
  hens: [Hen],
) -> Fate? {
  tokens = clause.tokens
  if not tokens[..at].all(token => is_light(token.term)) { return unclear(lot, :what_happened) }
  rest = tokens[at + 1..]
  place = places.fate_after(rest)
  if lot.amount is :singular and at > 0 { return place }
  next = rest.first_where(token => not is_light(token.term))?.term

  if is_stock(rest) { return unclear(lot, :stock) }
  if next is not none and next is not some(:to | :recipient | :meal | :preposition | :included(_)) {
    return unclear(lot, :what_happened)
  }

  is_eaten = lot.is_cooked or place is some(:used) or rest.any(token => token.term is :meal | :dish)
  if context.handover.lead_in?.fate() is some(fate) and lot.amount is not :plural {
    return if context.entry.topic is :eggs { place else fate } else { fate }
  }

  // The three of "Honey: 3" aren't eggs.
  if context.handover.lead_in is some(:item(fate)) and lot.amount is not :plural {
    return if lot.is_bare_number() { :unclear(:maybe_not_eggs) } else { fate }
  }

  // The eggs of "sold two cartons (24 eggs)" may be the cartons'.
  if context.sentence.previous is some(earlier)
      and earlier.lot.is_boxed
      and earlier.fate is :used | :given
      and lot.timing is :untimed
      and not tokens.any(token => token.term is :today(_)) {
    return :unclear(:what_happened)
  }

  if context.sentence.previous is some(earlier)
      and continues(earlier, clause, at, lot, is_eaten or next is some(:to | :recipient)) {
    if earlier.fate is :used and place is some(:given) { return :given }
    return if earlier.fate is :given and is_eaten { :used } else { earlier.fate }
  }

  // "Eggs: 4" begins with a heading.
  if lot.amount is :plural {
    return if clause.is_last { none } else { :collected }
  }

  if lot.is_bare_number() and hens.is_empty() and next is not some(:included(_)) {
    // "We were six for dinner" counts people.
    if context.entry.topic is :eggs and not tokens[..at].any(token => vocabulary.is_copula(token)) {
      if place is not none { return place }

      // "Gave 6 to Sue. 6 for Tom"
      is_gift = next is some(:recipient) and list_ends.is_for_somebody(rest)
      if is_gift and context.entry.total?.fate is some(:given) { return :given }
    }

    is_whole_sentence = clause.opener is :sentence_start and clause.is_last and next is none
    is_awaited = context.handover.lead_in is some(:unfinished) and next is none
    return if (is_whole_sentence or is_awaited) and lot.amount is :exact(_) {
      :unclear(:maybe_not_eggs)
    } else {
      none
    }
  }

  if is_eaten { return :used }
  if lot.list_fate is some(fate) { return fate }
  match next {
    some(:to) => :given
    some(:recipient) => unclear(lot, :what_happened)
    _ if hens.is_empty() and lead_ins.may_be_object(context.handover.lead_in, clause, lot) =>
      :unclear(:what_happened)
    else => :collected
  }
}

// Says whether eggs with no verb share the fate of the ones before them. They do in "used two
// brown, one blue" and "gave two to Sue, four to Bob", but not in "gave six away, two brown eggs".
fn continues(earlier: Previous, clause: Clause, at: Size, lot: Lot, has_destination: Bool) -> Bool {
  // "Got two brown and a blue for Sue"
  if earlier.is_listed_with(clause, lot)
      and term_at(clause.tokens, at + 1) is :recipient
      and not clause.tokens.any(token => token.term is :dish) {
    return true
  }

  if has_destination {
    return earlier.fate is :used | :given and lot.is_bare_number()
  }

  if earlier.lot.amount is :plural and earlier.fate is :collected { return true }
  if clause.tokens.find_where(token => token.term is :today(_)) is some(time) {
    if earlier.fate is :collected { return lot.is_bare_number() }
    if time < at or earlier.fate is :unclear(:other_day) { return false }

    // "Used two this morning and three tonight"
    has_two_times = earlier.lot.timing is :own and lot.timing is :own
    if has_two_times and clause.opener is :conjunction { return true }

    // A time may end a list of colors, but "sold six brown, two brown today" isn't one.
    is_repeat = clause.opener is not :conjunction and lot.shells == earlier.lot.shells
    if lot.shells.is_empty() or is_repeat { return false }
  }

  if lot.is_bare_number() { return lot.is_extra }
  earlier.ended_clause and (clause.opener is :conjunction or not earlier.lot.shells.is_empty())
}
