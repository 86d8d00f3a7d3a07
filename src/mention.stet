// What was made of a phrase in an entry.
import time { Date }
import ./flock { Flock, Headcount, News, Shell }
import ./reader/phrases/lots { Count }
import ./reader/words { Span }

// Why a phrase that looks as if it matters wasn't counted.
pub table Doubt    | advice: Str {
  how_many         | "how many?"
  too_large        | "that's over a million"
  what_happened    | "collected, used or given away?"
  maybe_gone       | "if they've been used or given away, say so"
  maybe_not_eggs   | "if these are eggs, say so"
  uncertain        | "it may not have happened"
  other_day        | "write it on its own day's page"
  stock            | "the basket only counts your hens' eggs, once"
  mid_sale         | "count the basket after the sale"
  too_many_parts   | "that's more than the total before it"
  not_among_them   | "that doesn't fit the eggs before it"
  other_total      | "that isn't the sum of the eggs before it"
  maybe_not_a_hen  | "if she's a hen, say so"
  maybe_hens       | "if they're hens, say so"
  maybe_not_new    | "if they've joined the flock, say so"
  which_hen        | "which hen? A new name needs a capital"
  whose_color      | "which hen, and which color? Write it as “Mabel lays brown”"
  which_is_which   | "which is which? Name them all, in order"
  unnamed_chicks   | "chicks join the flock once they have names"
  maybe_still_here | "if she has left the flock, say so"
  gone_or_here     | "gone, or still here? Say “have left” or “are left”"
  maybe_laying     | "if she has stopped laying, say just that"
  has_left         | "she has left the flock"
  picked_out       | "which hens? Name just those that you mean"
  odd_egg          | "which eggs? Give a number for each color"
  not_your_doing   | "if those are your birds, say I or we"
  not_yours        | "those are someone else's birds"
}

pub type Fact =
  | collected(Size, Shell?)
  // Only a count of the basket found these, so nobody knows when they were laid, or by whom. It may
  // find or miss more eggs than a phrase can state.
  | found(Size)
  | used(Size)
  | given(Size)
  | hen(Text, News)
  | unnamed(Headcount)
  | doubt(Doubt)

pub fn Fact.apply_to(self, edit flock: Flock, date: Date) {
  match self {
    :hen(name, news) => flock.record(name, news, date)
    :unnamed(headcount) => flock.record_headcount(headcount, date)
    :collected(..) | :found(_) | :used(_) | :given(_) | :doubt(_) => {}
  }
}

pub fn eggs_collected(fact: Fact) -> Int {
  if fact is :collected(count, _) | :found(count) { count } else { 0 }
}

pub fn basket_change(fact: Fact) -> Int {
  match fact {
    :collected(count, _) | :found(count) => count
    :used(count) | :given(count) => -count
    :hen(..) | :unnamed(_) | :doubt(_) => 0
  }
}

// A count of the basket.
pub data Recount {
  eggs: Count,
  // What the basket had gained by then, though later mentions have it. That's the blue egg in
  // "Three eggs. Ten eggs left. The blue one was Dot's".
  listed_later: Int = 0,
}

// Both spans are ranges of the entry's text.
pub data Mention {
  fact: Fact,
  phrase: Span,
  sentence: Span,
  // The phrase is a total, and the fact has just the eggs that other phrases don't count.
  is_remainder: Bool = false,
  // The phrases that count the others may be anywhere in the entry, and aren't just its parts.
  is_repeat: Bool = false,
  // The phrase counts the basket, and the fact has the eggs that bring it to that number.
  recount: Recount? = none,
}

// A count of the basket can use eggs or find them, but can't give any away or change the flock.
pub spec fn is_harmless(mention: Mention) -> Bool {
  mention.recount is none or mention.fact is :used(_) | :found(_)
}

pub spec fn eggs_in(mentions: [Mention]) -> Int {
  mentions.sum(mention => if mention.fact is :collected(count, _) | :found(count) {
    count
  } else {
    0
  })
}

pub spec fn eggs_out(mentions: [Mention]) -> Int {
  mentions.sum(mention => if mention.fact is :used(count) | :given(count) { count } else { 0 })
}

// Straight after each count, a basket that began the day with `opening` holds what was counted.
pub spec fn keeps_its_counts(opening: Int, mentions: [Mention]) -> Bool {
  every at, mention in mentions {
    is_harmless(mention)
      and if mention.recount is some(recount) {
        opening + eggs_in(mentions[..at + 1]) - eggs_out(mentions[..at + 1]) + recount.listed_later
          == recount.eggs
      } else {
        true
      }
  }
}
