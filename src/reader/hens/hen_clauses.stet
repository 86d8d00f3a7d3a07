// Works out what a clause says about the hens: who came, who left, and who is laying what.
import /src/flock { News, Shell }
import /src/mention { Doubt }
import /src/reader/clauses { Clause }
import /src/reader/phrases/names { Name, doubt_of }
import /src/reader/phrases/non_birds
import /src/reader/phrases/times
import /src/reader/reading { Reading }
import /src/reader/vocabulary { Token, is_possessive, term_at }
import /src/reader/words { Span }
import ./echoes
import ./hen_context { Creature, Handover, HenContext }
import ./senses
import ./survivors { Sense }
import ./unnamed_clauses

// Those that something is said about, and where the words that say it begin.
data Subject { names: List<Name>, span: Span, end: Size }

// What the clause has said so far.
data Progress {
  // Who it's about.
  topic: List<Name> = [],
  // It has counted hens who came.
  has_arrivals: Bool = false,
  // It has named hens who came to us.
  has_newcomers: Bool = false,
  // Newcomers' colors, which wait for the end of the clause.
  tags: List<Tag> = [],
}

pub fn read(edit reading: Reading, edit context: HenContext, clause: Clause) {
  context.note_subject_matter(clause.tokens)
  read_shorthand(edit reading, context, clause)

  var progress = Progress {}
  for at, token in clause.tokens {
    context.note_creature(token)
    match token.term {
      :names(names) => read_names(edit reading, edit context, edit progress, clause, at, names)
      :newcomers(names, news) => {
        tell(edit reading, clause, names, news, token.span, may_be_new: true)
        progress.note_newcomers(names, token.span)
        context.turn_to(names)
        context.entry.last_group = none
      }
      :owner(names) => context.turn_to(names)
      :included(shares) => context.turn_to(shares.map(share => share.hen))
      :birds(_) | :layer => read_birds(edit reading, edit context, edit progress, clause, at)
      else => if read_predicate(edit reading, context, clause, at) is some(said) {
        progress.topic = said.names
      }
    }
  }

  end_clause(edit reading, edit context, clause, progress)
}

fn Progress.note_newcomers(edit self, names: [Name], phrase: Span) {
  for name in names.filter(each => not each.shells.is_empty()) { @tags.push(Tag { name, phrase }) }
  (@topic, @has_newcomers) = (names, true)
}

// Reads the word for birds at this position, which may count them or say what a bird is.
fn read_birds(
  edit reading: Reading,
  edit context: HenContext,
  edit progress: Progress,
  clause: Clause,
  at: Size,
) {
  tokens = clause.tokens
  if unnamed_clauses.read(edit reading, clause, at) {
    progress.has_arrivals = true
    if reading.mentions.last()?.fact is some(:unnamed(:arrive(count))) {
      context.entry.roosters.note_new_hens(count)
    }
  }

  if tokens[at].term is :birds(_) { context.entry.roosters.note(tokens, at) }

  // "One of the hens is a rooster" speaks of just one kind of creature.
  if tokens[at].term is :birds(some(kind)) and context.entry.roosters.is_counted {
    context.entry.creatures = Set.of([Creature.bird(kind)])
  }

  if read_predicate(edit reading, context, clause, at) is some(said) {
    progress.topic = said.names
    if said.has_mention { return }
  }

  if is_brood(tokens, at) {
    // "Mabel's chick is ill. She died" is about the chick.
    is_she = not tokens[at].first.key.ends_with("s")
      and tokens[..at].all(each => is_link(each) or each.term is :owner(_))
    context.turn_to_brood(is_she)
  }
}

// Reads the names at this position, and what's done to them.
fn read_names(
  edit reading: Reading,
  edit context: HenContext,
  edit progress: Progress,
  clause: Clause,
  at: Size,
  names: [Name],
) {
  (tokens, phrase) = (clause.tokens, clause.tokens[at].span)
  if tokens.size == 1 { context.entry.roosters.new_names += names.size }
  if doubt_of(names) is some(doubt)
      and (doubt is :not_your_doing | :maybe_hens or doubt is :picked_out and names[0].is_known) {
    reading.query(doubt, phrase, clause)
  }

  absent = names.filter(name => not reading.flock.has_present(name.text))
  is_object = read_object(edit reading, edit context, clause, at, names)
  arrives = is_arriving(context, clause, at)
  var has_mention = is_object
  for name in names.filter(each => not each.shells.is_empty()) {
    tag = Tag { name, phrase, arrives: arrives == true }
    may_be_coming = arrives is not none or is_object or is_hen(reading.flock, name)
    if absent.has(name) and may_be_coming {
      progress.tags.push(tag)
    } else if tag.read(edit reading, clause) {
      has_mention = true
    }
  }

  // "She" is still Clover after "rescued Clover from Tom".
  is_giver = progress.has_newcomers and not names.any(name => is_introduced(reading.flock, name))
  if not is_giver { context.turn_to(names) }
  context.note_group(names)

  is_subject = tokens[..at].all(each => is_link(each))
    or doubt_of(names) is not none and progress.topic.is_empty()
  if is_subject or has_mention { progress.topic = names }
}

// Reads what had to wait for the whole clause, and hands over to the next.
fn end_clause(
  edit reading: Reading,
  edit context: HenContext,
  clause: Clause,
  take progress: Progress,
) {
  tokens = clause.tokens

  // A layer who's passed over would lose her eggs to another hen.
  is_noted = reading.clause_mentions().any(each => each.fact is :hen(_, :lays(_)) | :doubt(_))
  if not is_noted and tells_a_color(context, clause) {
    reading.query(:whose_color, vocabulary.span_of(tokens), clause)
  }

  if reading.clause_mentions().is_empty() { query_finding(edit reading, context, clause) }
  last_news = news_to_echo(reading, context, clause)
  is_doubted = reading.clause_mentions().any(each => each.fact is :doubt(_))
  for tag in progress.tags { tag.read_after_arrival(edit reading, clause, is_doubted) }

  goes_on_listing = context.handover.may_list_survivors
    and tokens.all(token => is_link(token) or token.term is :names(_))
  context.handover = Handover {
    last_news,
    topic: take progress.topic,
    birds_to_name: birds_to_name(tokens, progress.has_arrivals),
    has_arrivals: progress.has_arrivals,
    may_list_survivors: goes_on_listing or survivors.begins_list(tokens),
    awaits_color: not is_noted and tokens.any(token => token.term is :verb(:lays)),
  }
}

// Returns what a "so is Dot" after this clause would say of her.
fn news_to_echo(reading: Reading, context: HenContext, clause: Clause) -> News? {
  :hen(_, news) = (try reading.clause_mentions().last()).fact else return none
  if news is :is_laying and is_about_a_molt(context, clause) { :ends_molt } else { news }
}

// Returns the clause's last word for birds, if their names may follow it.
fn birds_to_name(tokens: [Token], has_arrivals: Bool) -> Token? {
  birds = try tokens.find_last_where(token => token.term is :birds(_) | :layer)
  ending = tokens.find_last_where(token => token.term is not :filler | :today(_) | :recently)
  is_loss = tokens.any(token => token.term is :removed | :predator | :verb(:give))
  if has_arrivals or ending == birds and not is_loss { tokens[birds] } else { none }
}

// "So has Rex" repeats that a hen's molt has ended, and not that she could be laying.
fn is_about_a_molt(context: HenContext, clause: Clause) -> Bool {
  clause.tokens.any(token => token.term is :news(:ends_molt | :stops(:molting)))
    or context.handover.last_news is some(:ends_molt) and echoes.hens_in(clause) is not none
}

// Returns what the names at this position are said to be, after this word.
fn creature_named(context: HenContext, tokens: [Token], at: Size, lead: Token) -> Creature? {
  if lead.term is :birds(kind) { return :bird(kind) }
  if lead.term is not :naming { return none }
  if tokens[..at].last_where(each => each.term is :birds(_))?.term is some(:birds(kind)) {
    return :bird(kind)
  }

  // "Named him" is a phrase of the vocabulary, as "named them" is.
  is_he = lead.first.key == "named" and not lead.is_one_word() and tokens[at].term is :names([_])
  if is_he
      and context.entry.creatures.has(:bird(:rooster))
      and not context.entry.creatures.has(:animal) {
    return :bird(:rooster)
  }

  [creature] = context.entry.creatures.keys() else return none
  is_she = tokens.get(at - 1)?.first.key == "her"
  if is_she and creature == :bird(:rooster) { none } else { creature }
}

// Says whether the word at this position is for chicks, or for other birds that are a hen's own.
fn is_brood(tokens: [Token], at: Size) -> Bool {
  :birds(kind) = tokens[at].term else return false
  lead = tokens[..at].last_where(token => token.term is not :adjective | :shell(_) | :number(_))
  kind == :too_young or lead?.term is some(:owner(_)) or lead?.first.key == "her"
}

// Reads a clause that leaves out its verb, or leans on the clause before it.
fn read_shorthand(edit reading: Reading, context: HenContext, clause: Clause) {
  tokens = clause.tokens
  phrase = vocabulary.span_of(tokens)
  color = News.lays(only(names.shells_in(tokens)))
  last = tokens[tokens.size - 1]
  if tokens[0].term is :names(listed) and tokens.size > 1 {
    // "Pip lays pink, Fern white"
    is_listed = context.sentence.mentions_colors and colors_size(tokens[1..]) == tokens.size - 1

    // "Pip's eggs are blue"
    is_described = is_possessive(tokens, 0)
      and term_at(tokens, 2) is :lot(lot)
      and lot.amount is :plural
      and term_at(tokens, 3) is :filler
      and tokens.size > 4
      and colors_size(tokens[4..]) == tokens.size - 4
    if is_listed or is_described { tell(edit reading, clause, listed, color, phrase, true) }
  } else if tokens.size == 1 and last.term is :lot(lot) and lot.amount is :plural {
    // "New hen Pip, white eggs"
    if context.sentence.mentions_birds and not lot.shells.is_empty() {
      tell(edit reading, clause, context.handover.topic, color, phrase, false)
    }
  }

  // "Mabel is molting, and so is Dot" or "and Dot too". A color shows that a new name is a hen's.
  news = context.handover.last_news else return
  is_color = news is :lays(_)
  listed = (if is_color { echoes.layers_in(clause) } else { echoes.hens_in(clause) }) else return
  tell(edit reading, clause, listed, news, phrase, may_be_new: is_color)
}

// Says whether the clause tells what color is laid, whether or not that can be read.
fn tells_a_color(context: HenContext, clause: Clause) -> Bool {
  tokens = clause.tokens
  if tokens.find_where(token => token.term is :verb(:lays)) is some(verb) {
    // "A blue egg lay in the grass" doesn't.
    start = if tokens[verb].first.key == "lay" { verb } else { 0 }
    return not names.shells_in(tokens[start..]).is_empty()
  }

  context.handover.last_news is some(:lays(_)) and echoes.says_so_does(clause)
    or context.handover.awaits_color
      and colors_size(tokens) == tokens.size
      and not tokens.any(token => token.term is :lot(lot) and lot.amount is not :plural)
}

// Points out a clause that may bring back a hen who has left, as "found Mabel" or "found her" may.
fn query_finding(edit reading: Reading, context: HenContext, clause: Clause) {
  tokens = clause.tokens
  if not tokens.any(token => token.first.key is "found" | "back" | "alive") { return }
  is_of_her = tokens.any(token => token.term is :names(_))
    or tokens.size > 1 and tokens[0].first.key == "found" and tokens[1].first.key == "her"
  has_left =
    context.entry.last_named.any(name => reading.flock.hen_named(name.text)?.left_on is not none)
  if is_of_her and has_left { reading.query(:has_left, vocabulary.span_of(tokens), clause) }
}

// Records the news for each hen. A name that isn't a hen's yet is ignored unless `may_be_new`.
// Returns true if that made any mention.
fn tell(
  edit reading: Reading,
  clause: Clause,
  names: [Name],
  take news: News,
  phrase: Span,
  may_be_new: Bool,
) -> ignorable Bool {
  if doubt_of(names) is some(doubt) { return reading.query(doubt, phrase, clause) }
  lead_in = clause.tokens.filter(token => token.span.end <= phrase.end)
  var has_mention = false
  for name in names {
    hen = reading.flock.hen_named(name.text)
    if hen is none and not may_be_new { continue }
    doubt: Doubt? = if lead_in.any(token => token.term is :hedge)
        or clause.doubt is some(:uncertain) {
      :uncertain
    } else if clause.doubt is not none and not clause.is_recent and news is not :lays(_) {
      clause.doubt
    } else if hen is some(known)
        and not known.was_here(reading.date)
        and news is :lays(_) | :stops(_) | :is_laying | :ends_molt | :is_no_rooster {
      :has_left
    } else if hen?.left_on is not none
        and news is :is_here | :arrives | :is_given | :comes_as(_)
        and not is_namesake(reading, clause, news) {
      :has_left
    } else if hen is none and name.suspicion is not none and news is :arrives | :is_given {
      :maybe_not_a_hen
    } else {
      none
    }

    // "She also lays white"
    adds_color = news is :lays(some(shell))
      and hen is some(known)
      and (known.lays_several or not known.matches(shell))
      and clause.tokens.any(token => token.first.key is "also" | "too")
    reading.add(
      if doubt is some(why) {
        :doubt(why)
      } else if news is :ends_molt and hen?.kind() is none | some(:hen) {
        :hen(name.text, :is_laying)
      } else {
        :hen(name.text, if adds_color { :lays(none) } else { news })
      },
      phrase,
      clause,
    )
    has_mention = true
  }

  has_mention
}

// Says whether a departed hen's name is now a new bird's. It's her own in "Ivy was a lovely hen"
// and "we bought Ivy in 2019".
fn is_namesake(reading: Reading, clause: Clause, news: News) -> Bool {
  tokens = clause.tokens
  if times.has_year(tokens) { return false }
  if news is :arrives or tokens.any(token => token.term is :newcomers(..)) { return true }
  if tokens.any(token => token.first.key is "was" | "were") { return false }
  reading.flock.unnamed > 0 and reading.flock.unnamed_arrived_on == reading.date
    or tokens.any(
      token => token.term is :naming | :verb(:bought | :got) | :news(:arrives)
        or token.first.key == "new"
    )
}

// Reads what's done to these names, as in "bought Mabel", "a hen named Dot" and "a fox got Pip".
// Returns true if that made any mention.
fn read_object(
  edit reading: Reading,
  edit context: HenContext,
  clause: Clause,
  at: Size,
  names: [Name],
) -> Bool {
  tokens = clause.tokens
  lead_at = lead_before(tokens, at)
  lead = if lead_at is some(found) {
    tokens[found]
  } else if clause.opener is :conjunction {
    none
  } else {
    context.handover.birds_to_name
  }

  phrase = if lead_at is some(found) {
    tokens[found].span.to(tokens[at].span)
  } else {
    tokens[at].span
  }

  if tokens[..at].any(token => token.term is :negation) { return false }
  token = lead else return false
  news = object_news(tokens, at, token, context) else return false
  creature = creature_named(context, tokens, at, token)
  if creature is some(:animal) { return reading.query(:maybe_not_a_hen, phrase, clause) }
  if news is :leaves and senses.is_a_grab(token, tokens[at + 1..]) {
    return reading.query(:maybe_still_here, phrase, clause)
  }

  edit roosters = context.entry.roosters
  are_new = news is :is_here and not names.any(name => reading.flock.has_present(name.text))
  if are_new and roosters.naming_in_order(names.size) is some(each) {
    var has_mention = false
    for index, name in names {
      if tell(edit reading, clause, [name], each[index], phrase, may_be_new: true) {
        has_mention = true
      }
    }

    return has_mention
  }

  if creature is some(:bird(some(reason))) {
    if roosters.has_fewer_than(names.size, reason) {
      return reading.query(:which_is_which, phrase, clause)
    }

    return tell(edit reading, clause, names, roosters.naming(reason), phrase, may_be_new: true)
  }

  // "Got Mabel from the hedge" doesn't make her new, and nor does "I miss our hen Ivy".
  is_remembered = news is :is_here and is_already_ours(tokens, at)
  affected = names.filter(name => match reading.flock.hen_named(name.text) {
    some(hen) => if hen.left_on is none { news is not :arrives } else { not is_remembered }
    none => true
  })

  tell(edit reading, clause, affected, news, phrase, may_be_new: news is not :leaves)
}

// Says whether the name at this position ends a phrase such as "our old hen Ivy".
fn is_already_ours(tokens: [Token], at: Size) -> Bool {
  tokens.get(at - 2)?.first.key is some("our" | "my" | "poor" | "dear" | "old")
    and not tokens[..at].any(token => token.term is :verb(:bought | :got))
}

// If the clause speaks of the arrival of the names at this position, says whether it affirms it.
fn is_arriving(context: HenContext, clause: Clause, at: Size) -> Bool? {
  if context.handover.last_news is some(:arrives) and echoes.hens_in(clause) is not none {
    return true
  }

  rest = clause.tokens[at + 1..]
  verb = try rest.find_where(token => not is_link(token) and not token.first.key.ends_with("ly"))
  has_come = rest[verb].term is :other
    and rest[verb].first.key == "came"
    and term_at(rest, verb + 1) is :comma | :today(_) | :recently
  if not has_come and rest[verb].term is not :news(:arrives) { return none }
  not rest[..verb].any(token => token.term is :negation)
}

// A name with colors in brackets. `arrives` if its clause says so, even in words that wouldn't show
// that it's a hen's.
data Tag { name: Name, phrase: Span, arrives: Bool = false }

fn Tag.read(self, edit reading: Reading, clause: Clause) -> ignorable Bool {
  tell(edit reading, clause, [@name], :lays(only(@name.shells)), @phrase, may_be_new: true)
}

// A newcomer's color waits until she's in the flock. Before that her name would mean an unnamed
// hen, or the one who had it. `is_doubted` if the clause is yellow already.
fn Tag.read_after_arrival(self, edit reading: Reading, clause: Clause, is_doubted: Bool) {
  if @arrives and not is_doubted and not is_hen(reading.flock, @name) {
    tell(edit reading, clause, [@name], :arrives, @phrase, may_be_new: true)
  }

  if reading.flock.has_present(@name.text) {
    @read(edit reading, clause)
  } else if not is_doubted {
    reading.query(
      if is_hen(reading.flock, @name) { :has_left } else { :maybe_not_new },
      @phrase,
      clause,
    )
  }
}

// Returns the last word before these names that says what happened to them. That's the "lost" of
// "lost our hen Mabel", and the "hen" of "love our hen Mabel".
fn lead_before(tokens: [Token], at: Size) -> Size? {
  nearest = try tokens[..at].find_last_where(token => token.term is not :filler | :away)
  if tokens[nearest].term is not :birds(_) { return nearest }
  verb = tokens[..nearest].find_last_where(
    token => token.term is not :filler | :away | :adjective | :owner(_)
  )
  is_loss = verb is some(found)
    and (tokens[found].term is :removed | :verb(:give)
      or senses.is_predators_doing(tokens[..found]))
  if is_loss { verb } else { nearest }
}

// `lead` is the last word before the names that says anything.
fn object_news(tokens: [Token], at: Size, lead: Token, context: HenContext) -> News? {
  next = term_at(tokens, at + 1)
  is_whole_object = next is :comma | :today(_) | :recently | :other_day | :preposition | :filler
    and not is_possessive(tokens, at)
  is_predators_doing = senses.is_predators_doing(tokens[..at])
  is_sent_off = next is :away | :to or term_at(tokens, at - 1) is :away
  match lead.term {
    _ if lead.first.key == "dropped" and lead.term is :verb(:use) => none
    :verb(:got | :took | :use) | :removed if is_predators_doing and is_whole_object => :leaves
    :removed if is_whole_object or next is :to => :leaves
    :verb(:give) if is_sent_off or lead.first.key == "sold" and is_whole_object => :leaves
    :verb(:bought) if is_whole_object => :arrives
    :verb(:got)
      if is_whole_object and (next is not :preposition or tokens[at + 1].first.key == "from") =>
        :arrives
    :naming if names_a_bird(tokens[..at], lead, context) => :is_here
    :birds(_) | :layer
      if is_whole_object and tokens.get(at + 1)?.first.key is not some("is" | "was")
        or next is :verb(:lays) | :news(:arrives) => :is_here
    else => none
  }
}

// "Called Sue" and "a dog named Rex" don't.
fn names_a_bird(lead_in: [Token], naming: Token, context: HenContext) -> Bool {
  named = lead_in.last_where(token => token.term is not :naming | :filler)?.term
  if named is some(:pronoun) and doubt_of(context.entry.last_named) is not none { return false }
  named is some(:birds(_) | :layer | :names(_) | :pronoun | :ones)
    or named is none and (context.sentence.mentions_birds or naming.first.key != "called")
}

// A hen with several colors counts as one whose color isn't known.
fn only(shells: [Shell]) -> Shell? {
  if shells.size == 1 { shells[0] } else { none }
}

// These words may stand between a hen and what's said of her, as in "has gone into a full molt".
fn is_link(token: Token) -> Bool {
  token.term is :filler
      | :adjective
      | :article
      | :today(_)
      | :recently
      | :negation
      | :hedge
      | :each
      | :to
      | :shell(_)
    or token.term is :verb(:have | :had | :got) | :rest
    or token.term is :lot(lot) and lot.amount is :rest
    or token.first.key is "in" | "into"
}

// Returns who the words at this position are about.
fn subject_of(known: flock.Flock, context: HenContext, clause: Clause, at: Size) -> Subject? {
  tokens = clause.tokens
  found = tokens[..at].find_last_where(token => not is_link(token)) else {
    // "Pip, a brown layer" brings in a new name, and "Rain, molting season" doesn't.
    is_description = tokens[at].term is :birds(_) | :layer
    is_apposition =
      tokens[0].term is :article and clause.opener is not :conjunction and at == tokens.size - 1
    if is_description and not is_apposition { return none }
    names = context.handover.topic.filter(name => is_description or is_introduced(known, name))
    return Subject { names, span: tokens[0].span, end: 0 }
  }

  names = match tokens[found].term {
    :names(names) | :newcomers(names, _) => names
    :pronoun if tokens[found].first.key == "who" => context.entry.last_named
    :pronoun if tokens[found].first.key == "they" and context.entry.last_group is some(group) =>
      group
    :pronoun if tokens[found].first.key == "she" and context.entry.mother is some(mother) =>
      mother.filter(name => is_introduced(known, name))
    :pronoun => context.entry.last_named.filter(
      name => is_introduced(known, name)
        or name.suspicion is some(:is_from_a_vet) and tokens[at].term is :verb(:lays)
    )
    :birds(_) | :layer | :somebody => []
    :other if found == 0 => []
    else => return none
  }

  Subject { names, span: tokens[found].span, end: found + 1 }
}

fn is_hen(known: flock.Flock, name: Name) -> Bool { known.hen_named(name.text) is not none }

fn is_introduced(known: flock.Flock, name: Name) -> Bool {
  name.doubt is not none or is_hen(known, name)
}

// Who some words are about, and whether any mention was made of them.
data Said { names: List<Name>, has_mention: Bool }

// Reads what's said at this position, as in "is molting" or "lays blue".
fn read_predicate(edit reading: Reading, context: HenContext, clause: Clause, at: Size) -> Said? {
  tokens = clause.tokens
  if tokens[at].term is not :news(_)
      | :verb(:lays | :laid | :give)
      | :removed
      | :birds(_)
      | :layer {
    return none
  }

  var subject = try subject_of(reading.flock, context, clause, at)

  // "Pip, Fern and Rex the rooster" has just one.
  if tokens[at].term is :birds(some(_)) and not tokens[at].first.key.ends_with("s") {
    subject.names = copy subject.names.last_items(1)
  }

  colors = tokens[at + 1..].first_items(colors_size(tokens[at + 1..]))
  phrase = subject.span.to((colors.last() else tokens[at]).span)
  var has_mention = false
  for news in predicate_news(tokens, at, tokens[subject.end..at], colors) {
    is_new_mention = match meaning_of(reading, context, tokens, at, subject, news) {
      :plain => read_news(edit reading, context, clause, at, subject, news, phrase)
      :unclear(doubt) => reading.query(doubt, phrase, clause)
      :something_else => false
    }

    if is_new_mention { has_mention = true }
  }

  Said { names: take subject.names, has_mention }
}

// Records what the words at this position plainly say. Returns true if that made any mention.
fn read_news(
  edit reading: Reading,
  context: HenContext,
  clause: Clause,
  at: Size,
  subject: Subject,
  news: News,
  phrase: Span,
) -> Bool {
  tokens = clause.tokens
  may_be_new = match news {
    :leaves | :returns => false
    :arrives => not non_birds.has_non_hen(subject.names)
    else => subject.span.start > clause.sentence.start
      or has_verb(tokens[subject.end..at + 1])
      or subject.end == 0
  }

  // "Got a rooster. Rex is the rooster" doesn't make him one of the unnamed hens.
  is_uncounted = news is :stops(:rooster)
    and context.entry.roosters.has_spare
    and not subject.names.any(name => is_introduced(reading.flock, name))
  told: News = if is_uncounted { :comes_as(:rooster) } else { news }
  is_told = tell(edit reading, clause, subject.names, told, phrase, may_be_new)

  is_nobody = subject.names.is_empty()
    or not may_be_new and subject.names.all(name => not is_introduced(reading.flock, name))
  needs_a_hen = is_nobody
    and (news is :stops(:molting | :broody | :resting)
      or news is :is_laying | :ends_molt and may_end_breaks(reading.flock, tokens, at))
  if needs_a_hen { reading.add(:doubt(:which_hen), phrase, clause) }

  says_hen = news is :is_here and tokens[at].first.key is "hen" | "pullet" | "hens" | "pullets"
  is_corrected = says_hen and correct_roosters(edit reading, clause, subject.names, phrase)
  is_told or needs_a_hen or is_corrected
}

// Reads "Pip is a hen after all". Returns true if that made any mention.
fn correct_roosters(edit reading: Reading, clause: Clause, names: [Name], phrase: Span) -> Bool {
  mistaken = names.filter(name => reading.flock.hen_named(name.text)?.kind() == :rooster)
  has_mistaken = tell(edit reading, clause, mistaken, :is_laying, phrase, may_be_new: false)

  // One who's molting goes on with that, and is a hen when it ends.
  resting =
    names.filter(name => reading.flock.hen_named(name.text)?.kind() == :rooster_on_other_break)
  has_resting = tell(edit reading, clause, resting, :is_no_rooster, phrase, may_be_new: false)
  has_mistaken or has_resting
}

// Returns what the "left" at this position says of its subject.
fn sense_of_left(
  reading: Reading,
  context: HenContext,
  tokens: [Token],
  subject: Subject,
  at: Size,
) -> Sense {
  links = tokens[subject.end..at]
  sense = survivors.sense(tokens[..max(subject.end - 1, 0)], links, are_named: true)

  // "Hazel died. Mabel and Dot left" may list the survivors, if there are no others.
  are_the_rest = 1 < subject.names.size == reading.flock.size()
    and reading.mentions.any(each => each.fact is :hen(_, :leaves) | :unnamed(:leave(_)))
  may_stay = links.is_empty() and (are_the_rest or context.handover.may_list_survivors)
  if sense is :gone and may_stay { :either } else { sense }
}

type Meaning = plain | unclear(Doubt) | something_else

// Says whether the words at this position mean this news, since they may have another sense.
fn meaning_of(
  reading: Reading,
  context: HenContext,
  tokens: [Token],
  at: Size,
  subject: Subject,
  news: News,
) -> Meaning {
  if not subject.names.is_empty() and doubt_of(subject.names) is none {
    is_new = not subject.names.any(name => is_introduced(reading.flock, name))
    if senses.doubt_about(tokens, at, news) is some(doubt) {
      return if is_new and news is :leaves { :something_else } else { :unclear(doubt) }
    }

    if is_new and senses.may_be_anyones(tokens, at, news) {
      // "Tom laid the patio" leaves no doubt.
      is_a_chore = tokens.get(at + 1)?.first.key == "the"
      return if is_a_chore { :something_else } else { :unclear(:maybe_not_a_hen) }
    }
  }

  says_left =
    survivors.is_left(tokens[at]) and subject.names.any(name => is_hen(reading.flock, name))
  if not says_left { return :plain }
  match sense_of_left(reading, context, tokens, subject, at) {
    :gone => :plain
    :either => :unclear(:gone_or_here)
    :still_here => :something_else
  }
}

// "Everyone is laying" may speak of a hen who's on a break, and "the hens are laying well" doesn't.
fn may_end_breaks(known: flock.Flock, tokens: [Token], at: Size) -> Bool {
  tokens[at].term is :news(_)
    and tokens.any(token => token.first.key is "everyone" | "everybody" | "all" | "both" | "again")
    and known.hens.any(
      hen => hen.left_on is none
        and hen.on_break is not none
        and hen.kind() is :hen | :rooster_on_other_break
    )
}

// Any word may begin a sentence, as in "Bad molt" or "Let the girls out", so it takes a verb to
// show that one is a new name.
fn has_verb(predicate: [Token]) -> Bool {
  predicate.any(
    token => token.term is :verb(_) | :negation
      or token.first.key is "is" | "are" | "was" | "'s" | "went" | "started" | "began" | "turned"
        | "stopped" | "quit"
  )
}

// Returns how many of these tokens are a phrase such as "big blue or green eggs".
fn colors_size(tokens: [Token]) -> Size {
  size = tokens.find_where(
    token => token.term is not :article
        | :shell(_)
        | :adjective
        | :vague
        | :conjunction
        | :comma
        | :lot(_)
      and token.first.key != "sometimes"
  ) else tokens.size
  if names.shells_in(tokens[..size]).is_empty() { 0 } else { size }
}

// `links` has the words between the subject and this position, and `colors` any colors after it.
fn predicate_news(tokens: [Token], at: Size, links: [Token], colors: [Token]) -> List<News> {
  is_denied = links.any(token => token.term is :negation)
  is_passive = links.any(token => token.first.key is "was" | "were" | "been" | "got")
    or links.last_items(3).map(token => token.first.key) == ["had", "to", "be"]
  is_past = links.any(token => token.first.key is "was" | "were")
  is_about_a_place = tokens.get(at + 1)?.first.key is some("in" | "on" | "under" | "outside")
  color: List<News> = if colors.is_empty() { [] } else { [:lays(only(names.shells_in(colors)))] }
  ending: News = if tokens[at].term is :news(:ends_molt | :stops(:molting)) {
    :ends_molt
  } else {
    :is_laying
  }

  match tokens[at].term {
    // "Isn't laying in the box" may well be laying under a hedge.
    :news(:stops(:resting)) if is_about_a_place => []
    :news(:is_laying | :ends_molt) if is_denied => if is_about_a_place or not colors.is_empty() {
      []
    } else {
      [:stops(:resting)]
    }
    :news(:stops(:molting | :broody))
      if not is_denied and senses.has_ended(links, tokens[at + 1..]) => [ending]
    :news(:stops(_)) if is_denied => if says_no_longer(tokens) { [ending] } else { [] }
    :verb(:laid) if is_denied and tokens.get(at + 1)?.first.key is some("for" | "since") => [
      :stops(:resting),
    ]
    // "Was broody in June" is over by now.
    :news(:stops(_)) if is_past and term_at(tokens, at + 1) is :preposition => []
    _ if is_denied => []
    :news(:is_laying | :ends_molt) | :verb(:laid) if senses.is_no_egg(tokens[at + 1..]) => []
    :news(:is_laying | :ends_molt) => [ending] + color
    :verb(:laid) => [:is_laying]
    :news(:arrives | :leaves | :returns) if not is_whole_news(tokens, at) => []
    :news(news) => [news]
    :verb(:lays) => color
    :verb(:give) | :removed if is_passive => [:leaves]
    :layer => if names.shells_in(links).is_empty() {
      []
    } else {
      [:lays(only(names.shells_in(links)))]
    }
    :birds(some(:too_young)) if is_past => []
    :birds(some(reason)) if is_a(links) => [:stops(reason)]
    :birds(none) if is_a(links) => [:is_here]
    else => []
  }
}

fn says_no_longer(tokens: [Token]) -> Bool {
  tokens.any(
    token => token.first.key is "anymore" | "now"
      or token.term is :negation and token.first.key == "no"
  )
}

// "Left the nest" isn't leaving, and someone who "arrived with cake" isn't a hen.
fn is_whole_news(tokens: [Token], at: Size) -> Bool {
  if tokens[at].first.key == "left" {
    return at > 0 and term_at(tokens, at + 1) is :comma | :today(_) | :recently
  }

  term_at(tokens, at + 1) is :comma | :today(_) | :recently | :other_day | :preposition | :of | :to
    or tokens[at].first.key == "went"
    or tokens[at + 1].first.key is "again" | "suddenly" | "peacefully" | "safely"
    or tokens[at].term is :news(:returns)
      and tokens[at + 1].first.key is "home" | "alive" | "safe" | "with"
}

// "Rex is a rooster" says what Rex is, and "Sue has a rooster" doesn't.
fn is_a(links: [Token]) -> Bool {
  not links.is_empty()
    and links.all(token => token.term is :filler | :article | :adjective | :shell(_) | :to)
}
