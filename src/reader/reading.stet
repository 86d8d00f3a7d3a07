// Reads an entry, one clause at a time. `read` is the way in, and passes.stet makes its clauses.
import time { Date }
import /src/flock { Flock, Shell }
import /src/flock_rules { follows_from }
import /src/mention {
  Doubt, Fact, Mention, Recount, basket_change, eggs_in, eggs_out, is_harmless, keeps_its_counts,
}
import ./clauses { Clause }
import ./eggs/day_totals
import ./eggs/egg_clauses
import ./eggs/egg_context { EggContext }
import ./eggs/recounts
import ./hens/hen_clauses
import ./hens/hen_context { HenContext }
import ./hens/unnamed_clauses
import ./passes
import ./phrases/lots { Count }
import ./words { Span }

// What has been understood so far, and the flock as that leaves it.
pub type Reading {
  pub readonly date: Date,
  pub readonly morning: ProofOnly<Flock>,
  pub readonly flock: Flock,
  pub readonly mentions: List<Mention> = [],
  // How many eggs of each color the entry has said are from named hens.
  pub from_named_hens: Map<Shell?, Int> = Map(),
  // The colors that it has given for each hen's eggs, by her position in the flock.
  pub colors_laid: Map<Size, Set<Shell>> = Map(),
  // The positions of the mentions that count the basket, in order.
  recounts: List<Size> = [],
  // The position of the first mention from the clause that's being read.
  clause_start: Size = 0,
}
  // However a sentence is read, it changes the flock only through a phrase that's listed.
  claim follows_from(@morning, @mentions, @flock, @date)
  claim every each in @mentions { is_harmless(each) }

// A shell of none stands for every color.
pub fn Reading.attributed(self, shell: Shell?) -> Int {
  @from_named_hens
    .filter_map((color, count) => if shell is none or color == shell { count } else { none })
    .sum()
}

// Returns what has been made so far of the clause that's being read.
pub fn Reading.clause_mentions(self) -> [Mention] { @mentions[@clause_start..] }

pub fn Reading.add(edit self, take fact: Fact, phrase: Span, clause: Clause) {
  fact.apply_to(edit @flock, @date)
  @mentions.push(Mention { fact, phrase, sentence: clause.sentence })
}

// It uses no eggs until `settle_recounts`, since a later phrase may change those before it.
pub fn Reading.add_recount(edit self, count: recounts.BasketCount, clause: Clause) {
  @recounts.push(@mentions.size)
  @mentions.push(Mention {
    fact: :used(0),
    phrase: count.phrase,
    sentence: clause.sentence,
    recount: Recount { eggs: count.eggs },
  })
}

// Has each count use the eggs that are missing, or find those that the diary didn't have.
fn Reading.settle_recounts(edit self, opening_basket: Int) {
  claim keeps_its_counts(opening_basket, @mentions)

  var basket = opening_basket
  for at, edit each in @mentions {
    invariant basket == opening_basket + eggs_in(@mentions[..at]) - eggs_out(@mentions[..at])
    invariant keeps_its_counts(opening_basket, @mentions[..at])

    if each.recount is some(recount) {
      missing = basket + recount.listed_later - recount.eggs
      each.fact = if missing >= 0 { :used(missing) } else { :found(-missing) }
    }

    basket += basket_change(each.fact)
  }
}

// The same stand-in may be read several times, as a subject and as a layer, and is one query.
// Returns true if this makes a new mention, and false if it only lengthens the last.
pub fn Reading.query(edit self, doubt: Doubt, phrase: Span, clause: Clause) -> ignorable Bool {
  if edit @mentions.last() is some(last)
      and last.fact == :doubt(doubt)
      and last.sentence == clause.sentence {
    last.phrase = last.phrase.to(phrase)
    return false
  }

  @add(:doubt(doubt), phrase, clause)
  true
}

// Takes eggs out of the mention at this position, since others count them. Those are its own parts,
// which follow it, unless `is_repeat`.
pub fn Reading.take_from(edit self, at: Size, count: Count, is_repeat: Bool = false) {
  edit total = @mentions[at]
  total.fact = match total.fact {
    :collected(had, shell) => :collected(had - count, shell)
    :used(had) => :used(had - count)
    :given(had) => :given(had - count)
    else => panic("a total that was counted is recorded so")
  }

  (total.is_remainder, total.is_repeat) = (true, is_repeat)
}

// Takes eggs out of a collected total, for the next mention to give their color or their hen.
pub fn Reading.hand_on(edit self, at: Size, count: Count) {
  @take_from(at, count)
  @carry_past_recounts(at, @mentions.size, count)
}

// Has the counts of the basket between these positions allow for eggs that are listed after them.
pub fn Reading.carry_past_recounts(edit self, start: Size, end: Size, change: Int) {
  for at in @recounts[@recounts.partition_point(each => each <= start)..] {
    if at >= end { break }
    if edit @mentions[at].recount is some(recount) { recount.listed_later += change }
  }
}

// Turns the eggs that were counted at this position into a query.
pub fn Reading.withdraw(edit self, at: Size, doubt: Doubt) {
  edit counted = @mentions[at]
  if counted.recount is none and counted.fact is :collected(..) | :used(_) | :given(_) {
    counted.fact = :doubt(doubt)
  }
}

// All that was understood from an entry, and the flock that evening.
pub data Outcome { mentions: List<Mention>, flock: Flock }

// `flock` and `basket` are as the earlier entries left them.
pub fn read(date: Date, entry: Str, flock: Flock, basket: Int = 0) -> Outcome {
  claim follows_from(flock, result.mentions, result.flock, date)
  claim keeps_its_counts(basket, result.mentions)

  var reading = Reading { date, morning: proof_only(flock), flock }
  var eggs = EggContext {}, hens = HenContext {}, heading: Clause? = none
  sentences = words.sentences(entry)
  phrases = passes.phrases_of(sentences, entry, date)
  for index, sentence in sentences {
    hens.begin_sentence()
    eggs.begin_sentence(phrases[index..])
    var clauses = passes.clauses_of(sentence, phrases[index], entry, reading.flock)

    // Whether a clause counts the basket depends on the clauses around it, and on its heading.
    recounts.mark_counts(edit clauses, heading, sentence, entry)
    heading = recounts.heading_after(clauses, heading, phrases.get(index + 1) else [], entry)
    for edit clause in clauses {
      reading.clause_start = reading.mentions.size
      unnamed_clauses.mark_breeds(edit clause, follows_hens: hens.handover.has_arrivals)

      // The hens come first, since eggs may be from one who joins in this very clause.
      hen_clauses.read(edit reading, edit hens, clause)
      egg_clauses.read(edit reading, edit eggs, clause, subject: hens.handover.topic)
    }
  }

  // A count of the basket goes by all the eggs before it, so those have to be settled first.
  _ = day_totals.settle(edit reading, eggs.entry.counts)
  reading.settle_recounts(basket)
  Outcome { mentions: reading.mentions, flock: reading.flock }
}
