// Reads an entry, one clause at a time.
import time { Date }
import /src/flock { Flock, Shell }
import /src/flock_rules { follows_from }
import /src/mention {
  Doubt, Fact, Mention, Recount, basket_change, eggs_in, eggs_out, is_harmless, keeps_its_counts,
}
import ./eggs/day_totals
import ./eggs/egg_clauses { EggContext }
import ./eggs/places
import ./eggs/recounts
import ./hens/hen_clauses { HenContext }
import ./hens/unnamed_clauses
import ./phrases/adverbs
import ./phrases/attributions
import ./phrases/batches
import ./phrases/departures
import ./phrases/inclusions
import ./phrases/list_ends
import ./phrases/lots { Count }
import ./phrases/names
import ./phrases/newcomers
import ./phrases/non_birds
import ./phrases/odd_eggs
import ./phrases/other_days
import ./phrases/owners
import ./phrases/picks
import ./phrases/timings
import ./vocabulary { Token }
import ./words { Sentence, Span }

// What comes just before a clause.
pub type Opener = sentence_start | comma | colon | conjunction

pub data Clause {
  tokens: List<Token>,
  opener: Opener,
  sentence: Span,
  // Its conjunction is "and".
  follows_and: Bool = false,
  follows_which: Bool = false,
  is_last: Bool = false,
  // A colon, a dash or a bracket comes next.
  ends_in_colon: Bool = false,
  // Where the words that it sets off end, in the entry.
  set_off_end: Size? = none,
  // It ends its line with a colon, as "Four eggs today:" does.
  is_heading: Bool = false,
  // This keeps everything in the clause from being counted.
  doubt: Doubt? = none,
  // The only doubt is a word such as "yesterday". News of a hen still holds today.
  is_recent: Bool = false,
  // It's a count of the basket.
  recount: recounts.Found? = none,
  // It takes stock in the middle of a sale, which goes on after it.
  is_aside: Bool = false,
}

// "Both laid an egg" says it too, unlike "both laid, three eggs" and "they all laid six eggs".
pub fn Clause.says_each(self) -> Bool {
  if @tokens.any(token => token.term is :each) { return true }
  verb = @tokens.find_where(token => token.term is :verb(:laid)) else return false
  @tokens[..verb].any(
    token => token.first.key is "both" | "all" | "every" | "everyone" | "everybody"
  )
    and vocabulary.term_at(@tokens, verb + 1) is :lot(lot)
    and lot.amount == :exact(1)
}

// What has been understood so far, and the flock as that leaves it.
pub type Reading {
  pub readonly date: Date,
  pub readonly morning: ProofOnly<Flock>,
  pub readonly flock: Flock,
  pub readonly mentions: List<Mention> = [],
  // How many eggs of each color the entry has said are from named hens.
  pub from_named_hens: Map<Shell?, Int> = Map(),
  // The colors that it has given for each hen's eggs, by her position in the flock.
  pub colors_laid: Map<Size, Set<Shell>> = Map(),
  // The positions of the mentions that count the basket, in order.
  recounts: List<Size> = [],
}
  // However a sentence is read, it changes the flock only through a phrase that's listed.
  claim follows_from(@morning, @mentions, @flock, @date)
  claim every each in @mentions { is_harmless(each) }

// A shell of none stands for every color.
pub fn Reading.attributed(self, shell: Shell?) -> Int {
  @from_named_hens
    .filter_map((color, count) => if shell is none or color == shell { count } else { none })
    .sum()
}

pub fn Reading.add(edit self, take fact: Fact, phrase: Span, clause: Clause) {
  fact.apply_to(edit @flock, @date)
  @mentions.push(Mention { fact, phrase, sentence: clause.sentence })
}

// It uses no eggs until `settle_recounts`, since a later phrase may change those before it.
pub fn Reading.add_recount(edit self, found: recounts.Found, clause: Clause) {
  @recounts.push(@mentions.size)
  @mentions.push(Mention {
    fact: :used(0),
    phrase: found.phrase,
    sentence: clause.sentence,
    recount: Recount { eggs: found.eggs },
  })
}

// Has each count use the eggs that are missing, or find those that the diary didn't have.
fn Reading.settle_recounts(edit self, opening_basket: Int) {
  claim keeps_its_counts(opening_basket, @mentions)

  var basket = opening_basket
  for at, edit each in @mentions {
    invariant basket == opening_basket + eggs_in(@mentions[..at]) - eggs_out(@mentions[..at])
    invariant keeps_its_counts(opening_basket, @mentions[..at])

    if each.recount is some(recount) {
      missing = basket + recount.listed_later - recount.eggs
      each.fact = if missing >= 0 { :used(missing) } else { :found(-missing) }
    }

    basket += basket_change(each.fact)
  }
}

// The same stand-in may be read several times, as a subject and as a layer, and is one query.
pub fn Reading.query(edit self, doubt: Doubt, phrase: Span, clause: Clause) {
  if edit @mentions.last() is some(last)
      and last.fact == :doubt(doubt)
      and last.sentence == clause.sentence {
    last.phrase = last.phrase.to(phrase)
  } else {
    @add(:doubt(doubt), phrase, clause)
  }
}

// Takes eggs out of the mention at this position, since others count them. Those are its own parts,
// which follow it, unless `is_repeat`.
pub fn Reading.take_from(edit self, at: Size, count: Count, is_repeat: Bool = false) {
  edit total = @mentions[at]
  total.fact = match total.fact {
    :collected(had, shell) => :collected(had - count, shell)
    :used(had) => :used(had - count)
    :given(had) => :given(had - count)
    else => panic("a total that was counted is recorded so")
  }

  (total.is_remainder, total.is_repeat) = (true, is_repeat)
}

// Takes eggs out of a collected total, for the next mention to give their color or their hen.
pub fn Reading.hand_on(edit self, at: Size, count: Count) {
  @take_from(at, count)
  @carry_past_recounts(at, @mentions.size, count)
}

// Has the counts of the basket between these positions allow for eggs that are listed after them.
pub fn Reading.carry_past_recounts(edit self, start: Size, end: Size, change: Int) {
  for at in @recounts[@recounts.partition_point(each => each <= start)..] {
    if at >= end { break }
    if edit @mentions[at].recount is some(recount) { recount.listed_later += change }
  }
}

// Turns the eggs that were counted at this position into a query.
pub fn Reading.withdraw(edit self, at: Size, doubt: Doubt) {
  edit counted = @mentions[at]
  if counted.recount is none and counted.fact is :collected(..) | :used(_) | :given(_) {
    counted.fact = :doubt(doubt)
  }
}

// All that was understood from an entry, and the flock that evening.
pub data Outcome { mentions: List<Mention>, flock: Flock }

// `flock` and `basket` are as the earlier entries left them.
pub fn read(date: Date, entry: Str, flock: Flock, basket: Int = 0) -> Outcome {
  claim follows_from(flock, result.mentions, result.flock, date)
  claim keeps_its_counts(basket, result.mentions)

  var reading = Reading { date, morning: proof_only(flock), flock }
  var eggs = EggContext {}, hens = HenContext {}, heading: Clause? = none
  sentences = words.sentences(entry)
  phrases = phrases_of(sentences, entry, date)
  for index, sentence in sentences {
    eggs.begin_sentence(phrases[index..])
    singles = non_birds.mark(names.gather(phrases[index], entry, reading.flock))
    named = names.gather_lists(newcomers.gather(singles, entry, reading.flock))
    picked = picks.gather(owners.gather(batches.gather(named), entry, reading.flock))
    placed = attributions.mark_places(departures.gather(picked))
    tokens = attributions.gather(inclusions.gather(placed, reading.flock))
    var clauses = split_clauses(sentence, list_ends.mark_fates(tokens))
    recounts.mark(edit clauses, heading, sentence, entry)
    heading = recounts.heading_after(clauses, heading, phrases.get(index + 1) else [], entry)
    for edit clause in clauses {
      unnamed_clauses.mark_breeds(edit clause, follows_hens: hens.has_arrivals)
      hen_clauses.read(edit reading, edit hens, clause)
      egg_clauses.read(edit reading, edit eggs, clause, subject: hens.topic)
    }
  }

  _ = day_totals.settle(edit reading, eggs.counts)
  reading.settle_recounts(basket)
  Outcome { mentions: reading.mentions, flock: reading.flock }
}

// Returns each sentence's tokens, with the phrases that don't depend on the flock put together.
fn phrases_of(sentences: [Sentence], entry: Str, date: Date) -> List<List<Token>> {
  var tokens = List<Token>()
  tokens.reserve(sentences.sum(sentence => sentence.words.size + 1))
  for sentence in sentences {
    plain = adverbs.mark_always(vocabulary.tokens(sentence.words))
    counts = lots.gather(other_days.mark_last(plain))
    tokens.append(other_days.mark_dates(adverbs.drop_after_birds(counts), date))
    tokens.push(vocabulary.period(sentence.span.end))
  }

  var phrases = List<List<Token>>(), current = List<Token>()
  for token in take timings.gather(places.mark_shares(odd_eggs.mark(tokens)), entry) {
    if vocabulary.is_period(token) {
      phrases.push(list_ends.mark_days(replace(edit current, [])))
    } else {
      current.push(token)
    }
  }

  phrases
}

fn split_clauses(sentence: Sentence, tokens: [Token]) -> List<Clause> {
  var found = List<Clause>()
  var clause = Clause { tokens: [], opener: :sentence_start, sentence: sentence.span }
  for at, token in tokens {
    opener: Opener = match token.term {
      :comma if not joins_colors(tokens, at) => :comma
      :colon => :colon
      :conjunction if not joins_colors(tokens, at) => :conjunction
      // "Two brown eggs Mabel is molting" has left out a comma.
      :names(_) if vocabulary.term_at(tokens, at - 1) is :lot(lot) and lot.says_eggs => :comma
      else => {
        clause.tokens.push(token)
        continue
      }
    }

    if not clause.tokens.is_empty() {
      clause.ends_in_colon = opener is :colon
      if opener is :colon { clause.set_off_end = set_off_end(sentence, tokens[at..]) }
      found.push(replace(edit clause, Clause { tokens: [], opener, sentence: sentence.span }))
    } else if not found.is_empty() {
      clause.opener = opener
    }

    clause.follows_and = clause.opener is :conjunction and token.first.key == "and"
    clause.follows_which = clause.opener is :conjunction and token.first.key == "which"

    if token.term is :names(_) { clause.tokens.push(token) }
  }

  if not clause.tokens.is_empty() {
    found.push(clause)
  } else if edit found.last() is some(last) {
    last.is_heading = clause.opener is :colon
  }

  mark_doubts(edit found, sentence)
  found
}

// Returns where the words end that a colon, a dash or a bracket sets off. The tokens begin with it.
fn set_off_end(sentence: Sentence, tokens: [Token]) -> Size {
  if tokens[0].first.key != "(" { return sentence.span.end }
  tokens.first_where(token => token.first.key == ")")?.span.end else sentence.span.end
}

// The comma and the "and" of "lays white, blue and green eggs" don't begin clauses.
fn joins_colors(tokens: [Token], at: Size) -> Bool {
  if vocabulary.term_at(tokens, at - 1) is not :shell(_) or tokens[at].first.key == ")" {
    return false
  }

  next = if tokens.get(at + 1)?.first.key == "sometimes" { at + 2 } else { at + 1 }
  match vocabulary.term_at(tokens, next) {
    :shell(_) => true
    :lot(lot) => lot.amount is :plural and tokens[at].term is :conjunction
    else => false
  }
}

fn mark_doubts(edit clauses: List<Clause>, sentence: Sentence) {
  // "Yesterday" at the start of a sentence covers all of it, up to a "today".
  var opening = clauses.first()?.tokens[0].term
  last = clauses.size - 1
  for index, edit clause in clauses {
    if clause.tokens.any(token => token.term is :today(_)) { opening = none }
    clause.is_last = index == last
    if sentence.is_question {
      clause.doubt = :uncertain
    } else if opening is some(:other_day) or clause.tokens.any(token => token.term is :other_day) {
      clause.doubt = :other_day
    } else if opening is some(:recently) or clause.tokens.any(token => token.term is :recently) {
      (clause.doubt, clause.is_recent) = (:other_day, true)
    }
  }
}
