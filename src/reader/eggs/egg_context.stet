// What the reader remembers of eggs, by how long it lasts.
import /src/reader/clauses { Clause }
import /src/reader/phrases/lots { Count, Lot }
import /src/reader/vocabulary { Token }
import ./day_totals { Counted }
import ./fates { Fate }
import ./lead_ins { LeadIn }
import ./totals { Total }

pub data EggContext {
  entry: InEntry = InEntry {},
  sentence: InSentence = InSentence {},
  handover: Handover = Handover {},
}

// This lasts until the entry ends.
pub data InEntry {
  topic: Topic = :nothing,
  total: Total? = none,
  // Eggs that went out, while `total` is a later count of the basket. Their places may still
  // follow.
  interrupted: Total? = none,
  // Those that may yet turn out to be a day's total, or its parts.
  counts: List<Counted> = [],
  // It has spoken of eggs that it didn't collect, which a phrase may point back to.
  has_uncollected: Bool = false,
  // It has collected some without saying how many, so "one of them" may be news.
  has_uncounted: Bool = false,
  // It has spoken of eggs from last night.
  has_overnight: Bool = false,
}

// Each sentence begins this afresh, but for a heading that it comes under.
pub data InSentence {
  previous: Previous? = none,
  // A heading such as "Sold:" covers the next line, and then any that begin with a dash.
  heading: LeadIn? = none,
  is_heading: Bool = false,
  // It's a line such as "Sue: 12 eggs" in a list, which the next may go on with.
  is_item: Bool = false,
  // It has counted something else, as "saw three rats, got one" does.
  counts_other_things: Bool = false,
  // It has said "including", so "and one from Dot" is included too.
  says_including: Bool = false,
}

// What one clause leaves for the next.
pub data Handover {
  // What it collected or counted, which "it" or "them" would be.
  in_hand: Lot? = none,
  // How many eggs it said that a hen laid, which "so did Dot" says again.
  last_laid: Count? = none,
  // These two don't reach into the next sentence.
  lead_in: LeadIn? = none,
  // It was a heading such as "Total:".
  is_total_heading: Bool = false,
}

// The last lot in the sentence, which a clause such as "and a blue" may continue.
pub data Previous {
  fate: Fate,
  lot: Lot,
  ended_clause: Bool,
  // The name of the one hen who "laid" it.
  layer: Text?,
}

// Says whether the lot is the "a blue" of "two brown and a blue".
pub fn Previous.is_listed_with(self, clause: Clause, lot: Lot) -> Bool {
  clause.follows_and and @ended_clause and not @lot.shells.is_empty() and not lot.shells.is_empty()
}

// What a bare number with somewhere to go, as in "six to Sue", would be counting.
pub type Topic = nothing | eggs | unsure

// `ahead` has the rest of the entry's sentences, from the one that's about to be read.
pub fn EggContext.begin_sentence(edit self, ahead: [List<Token>]) {
  is_covered = @sentence.is_heading or ahead[0].first()?.term is some(:colon)
  heading = if is_covered { @sentence.heading } else { none }
  @handover.lead_in = heading else if @sentence.is_item { LeadIn.objects } else { none }
  @handover.is_total_heading = false
  @sentence = InSentence { heading }
  if edit @entry.total is some(total) { total.begin_sentence(ahead) }
  if edit @entry.interrupted is some(total) { total.begin_sentence(ahead) }
}
