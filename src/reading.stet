// Reads an entry, one clause at a time.
import ./egg_clauses { EggContext }
import ./lots
import ./mention { Doubt, Fact, Mention }
import ./vocabulary { Token }
import ./words { Sentence, Span }

// What comes just before a clause.
pub type Opener = sentence_start | comma | colon | conjunction

pub data Clause {
  tokens: List<Token>,
  opener: Opener,
  sentence: Span,
  is_last: Bool = false,
  // This keeps everything in the clause from being counted.
  doubt: Doubt? = none,
}

// What has been understood so far.
pub data Reading { mentions: List<Mention> = [] }

pub fn Reading.add(edit self, take fact: Fact, phrase: Span, clause: Clause) {
  @mentions.push(Mention { fact, phrase, sentence: clause.sentence })
}

pub fn read(entry: Str) -> Reading {
  var reading = Reading {}, eggs = EggContext {}
  for sentence in words.sentences(entry) {
    tokens = lots.gather(vocabulary.tokens(sentence.words))
    for clause in clauses(sentence, tokens) { egg_clauses.read(edit reading, edit eggs, clause) }
  }

  reading
}

fn clauses(sentence: Sentence, tokens: [Token]) -> List<Clause> {
  var found = List<Clause>()
  var clause = Clause { tokens: [], opener: :sentence_start, sentence: sentence.span }
  for token in tokens {
    opener: Opener = match token.term {
      :comma => :comma
      :colon => :colon
      :conjunction => :conjunction
      else => {
        clause.tokens.push(token)
        continue
      }
    }

    if not clause.tokens.is_empty() {
      found.push(replace(edit clause, Clause { tokens: [], opener, sentence: sentence.span }))
    } else if not found.is_empty() {
      clause.opener = opener
    }
  }

  if not clause.tokens.is_empty() { found.push(clause) }

  // "Yesterday" at the start of a sentence covers all of it, up to a "today".
  var is_about_other_day = vocabulary.term_at(tokens, 0) is :recently | :other_day
  last = found.size - 1
  for index, edit each in found {
    if each.tokens.any(token => token.term is :today) { is_about_other_day = false }
    each.is_last = index == last
    if sentence.is_question {
      each.doubt = :uncertain
    } else if is_about_other_day or each.tokens.any(token => token.term is :recently | :other_day) {
      each.doubt = :other_day
    }
  }

  found
}
