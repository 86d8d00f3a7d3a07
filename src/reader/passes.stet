// The passes that turn an entry's words into clauses, in the order that they run.
//
// Each takes tokens and returns them. One called `join_` makes one token of several, one called
// `mark_` changes what tokens mean, and one called `put_` rewords a phrase so that it reads as
// another does. A pass sees only what those above it have made, and no longer sees the words that
// they've joined. So a new one goes in the first stage that knows enough for it, below the passes
// whose tokens it needs, and above any that would take its words.
import time { Date }
import /src/flock { Flock }
import ./clauses { Clause }
import ./eggs/places
import ./phrases/adverbs
import ./phrases/attributions
import ./phrases/batches
import ./phrases/departures
import ./phrases/inclusions
import ./phrases/list_ends
import ./phrases/lots
import ./phrases/names
import ./phrases/newcomers
import ./phrases/non_birds
import ./phrases/odd_eggs
import ./phrases/other_days
import ./phrases/owners
import ./phrases/picks
import ./phrases/timings
import ./vocabulary { Token }
import ./words { Sentence }

// Stages 1 to 3 don't depend on the flock, so they're run on the whole entry before any of it is
// read. Returns each sentence's tokens.
pub fn phrases_of(sentences: [Sentence], entry: Str, date: Date) -> List<List<Token>> {
  var tokens = List<Token>()
  tokens.reserve(sentences.sum(sentence => sentence.words.size + 1))
  for sentence in sentences {
    tokens.append(within_sentence(sentence, date))
    tokens.push(vocabulary.period(sentence.span.end))
  }

  var phrases = List<List<Token>>(), current = List<Token>()
  for token in take across_sentences(tokens, entry) {
    if vocabulary.is_period(token) {
      // Stage 3 gives the day that ends a list of colors to all of them, within one sentence.
      phrases.push(list_ends.mark_days(replace(edit current, [])))
    } else {
      current.push(token)
    }
  }

  phrases
}

// Stage 1 finds the numbers of eggs, and the other days, in one sentence.
fn within_sentence(sentence: Sentence, date: Date) -> List<Token> {
  var tokens = vocabulary.tokens(sentence.words)
  tokens = adverbs.mark_always(tokens)

  // This comes before the lots, since the "last" of "sold two last Tuesday" would hide one.
  tokens = other_days.mark_last(tokens)
  tokens = lots.join_lots(tokens)
  tokens = adverbs.drop_after_birds(tokens)

  // This comes after them, since a date matters only beside eggs or at the sentence's start.
  other_days.mark_dates(tokens, date)
}

// Stage 2 relates lots that may be sentences apart. The tokens are the whole entry's, with a period
// after each sentence.
fn across_sentences(take tokens: List<Token>, entry: Str) -> List<Token> {
  // This comes first, so that the "one" of "all brown but one" is no lot for the others to find.
  tokens = odd_eggs.mark_all_but(tokens)
  tokens = places.mark_shares(tokens)

  // This comes last, since it adds and drops the marks that the others go by.
  timings.mark_times(tokens, entry)
}

// Stage 4 finds the birds in one sentence's phrases, and splits it into clauses. It has to wait
// until the sentences before it have been read, since `known` is the flock as they leave it.
pub fn clauses_of(sentence: Sentence, phrases: [Token], entry: Str, known: Flock) -> List<Clause> {
  var tokens = names.join_names(phrases, entry, known)

  // These two need each name by itself. A dog's has to be set aside before it can be a newcomer's.
  tokens = non_birds.mark_names(tokens)
  tokens = newcomers.join_comings(tokens, entry, known)
  tokens = names.join_lists(tokens)

  // The birds that someone owns may be a whole list of batches. Those who have come to us are
  // newcomers by now, so it doesn't matter whose they were.
  tokens = batches.join_batches(tokens)
  tokens = owners.join_owned_birds(tokens, entry, known)

  // Owners and picks make stand-ins, which the passes below them take for names.
  tokens = picks.join_picks(tokens)
  tokens = departures.put_in_order(tokens)

  // A "by" that only says where has to go before a layer is looked for. Then "Pearl's first" has to
  // be one egg's share before "Pearl's" can be put on the whole count.
  tokens = attributions.mark_places(tokens)
  tokens = inclusions.join_shares(tokens, known)
  tokens = attributions.put_as_from(tokens)

  // This needs to know whose birds end a list, and the whole list, which the split will part.
  tokens = list_ends.mark_fates(tokens)
  clauses.split(sentence, tokens)
}
