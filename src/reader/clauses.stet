// Splits a sentence into clauses, which are what the readers of hens and of eggs take.
import /src/mention { Doubt }
import ./eggs/recounts
import ./vocabulary { Token }
import ./words { Sentence, Span }

// What comes just before a clause.
pub type Opener = sentence_start | comma | colon | conjunction

pub data Clause {
  tokens: List<Token>,
  opener: Opener,
  sentence: Span,
  // Its conjunction is "and".
  follows_and: Bool = false,
  follows_which: Bool = false,
  is_last: Bool = false,
  // A colon, a dash or a bracket comes next.
  ends_in_colon: Bool = false,
  // Where the words that it sets off end, in the entry.
  set_off_end: Size? = none,
  // It ends its line with a colon, as "Four eggs today:" does.
  is_heading: Bool = false,
  // This keeps everything in the clause from being counted.
  doubt: Doubt? = none,
  // The only doubt is a word such as "yesterday". News of a hen still holds today.
  is_recent: Bool = false,
  // It's a count of the basket.
  recount: recounts.BasketCount? = none,
  // It takes stock in the middle of a sale, which goes on after it.
  is_aside: Bool = false,
}

// "Both laid an egg" says it too, unlike "both laid, three eggs" and "they all laid six eggs".
pub fn Clause.says_each(self) -> Bool {
  if @tokens.any(token => token.term is :each) { return true }
  verb = @tokens.find_where(token => token.term is :verb(:laid)) else return false
  @tokens[..verb].any(
    token => token.first.key is "both" | "all" | "every" | "everyone" | "everybody"
  )
    and vocabulary.term_at(@tokens, verb + 1) is :lot(lot)
    and lot.amount == :exact(1)
}

pub fn split(sentence: Sentence, tokens: [Token]) -> List<Clause> {
  var found = List<Clause>()
  var clause = Clause { tokens: [], opener: :sentence_start, sentence: sentence.span }
  for at, token in tokens {
    opener: Opener = match token.term {
      :comma if not joins_colors(tokens, at) => :comma
      :colon => :colon
      :conjunction if not joins_colors(tokens, at) => :conjunction
      // "Two brown eggs Mabel is molting" has left out a comma.
      :names(_) if vocabulary.term_at(tokens, at - 1) is :lot(lot) and lot.says_eggs => :comma
      else => {
        clause.tokens.push(token)
        continue
      }
    }

    if not clause.tokens.is_empty() {
      clause.ends_in_colon = opener is :colon
      if opener is :colon { clause.set_off_end = set_off_end(sentence, tokens[at..]) }
      found.push(replace(edit clause, Clause { tokens: [], opener, sentence: sentence.span }))
    } else if not found.is_empty() {
      clause.opener = opener
    }

    clause.follows_and = clause.opener is :conjunction and token.first.key == "and"
    clause.follows_which = clause.opener is :conjunction and token.first.key == "which"

    if token.term is :names(_) { clause.tokens.push(token) }
  }

  if not clause.tokens.is_empty() {
    found.push(clause)
  } else if edit found.last() is some(last) {
    last.is_heading = clause.opener is :colon
  }

  mark_doubts(edit found, sentence)
  found
}

// Returns where the words end that a colon, a dash or a bracket sets off. The tokens begin with it.
fn set_off_end(sentence: Sentence, tokens: [Token]) -> Size {
  if tokens[0].first.key != "(" { return sentence.span.end }
  tokens.first_where(token => token.first.key == ")")?.span.end else sentence.span.end
}

// The comma and the "and" of "lays white, blue and green eggs" don't begin clauses.
fn joins_colors(tokens: [Token], at: Size) -> Bool {
  if vocabulary.term_at(tokens, at - 1) is not :shell(_) or tokens[at].first.key == ")" {
    return false
  }

  next = if tokens.get(at + 1)?.first.key == "sometimes" { at + 2 } else { at + 1 }
  match vocabulary.term_at(tokens, next) {
    :shell(_) => true
    :lot(lot) => lot.amount is :plural and tokens[at].term is :conjunction
    else => false
  }
}

fn mark_doubts(edit clauses: List<Clause>, sentence: Sentence) {
  // "Yesterday" at the start of a sentence covers all of it, up to a "today".
  var opening = clauses.first()?.tokens[0].term
  last = clauses.size - 1
  for index, edit clause in clauses {
    if clause.tokens.any(token => token.term is :today(_)) { opening = none }
    clause.is_last = index == last
    if sentence.is_question {
      clause.doubt = :uncertain
    } else if opening is some(:other_day) or clause.tokens.any(token => token.term is :other_day) {
      clause.doubt = :other_day
    } else if opening is some(:recently) or clause.tokens.any(token => token.term is :recently) {
      (clause.doubt, clause.is_recent) = (:other_day, true)
    }
  }
}
