// The words and phrases that the diary knows, and the part that each plays in a sentence.
import /src/flock { Break, News, Shell }
import ./phrases/batches { Batch }
import ./phrases/inclusions { Share }
import ./phrases/lots { Lot }
import ./phrases/names { Name }
import ./words { Span, Word }

pub type Verb =
  | collect
  | use
  | give
  // What these mean depends on the words around them.
  | got
  | had
  | have
  | took
  | bought
  | gave_us
  | lays
  | laid

// How much of today a phrase speaks of. The night before belongs to today's page.
pub type Stretch = whole_day | overnight | part_of_day

pub type Term =
  | number(Int)
  | one
  | article
  | another
  | no
  | dozen
  | and_a_half
  | half_dozen
  | vague
  | rest
  | shell(Shell)
  | egg
  | eggs
  | ones
  | adjective
  | more
  | fewer
  | verb(Verb)
  // This is a verb in "boiled two eggs", and an adjective in "two boiled eggs".
  | cooked
  // Eggs went out, and all that says how many is "them".
  | spent_them
  | meal
  | dish
  // Eggs that are being counted again, or that aren't the flock's.
  | stock
  | total
  | each
  // Whatever follows may not have happened.
  | hedge
  | negation
  | today(Stretch)
  | recently
  | other_day
  // A word for chickens, and why that kind doesn't lay.
  | birds(Break?)
  | layer
  | naming
  | news(News)
  // A hen leaves if this is done to her.
  | removed
  | predator
  | pronoun
  | somebody
  | away
  | to
  | of
  | using
  | recipient
  | preposition
  // A word that changes nothing.
  | filler
  | conjunction
  | except
  | comma
  | colon
  | capitalized
  | other
  // Whole phrases, such as "two brown eggs" and "Mabel and Dot", once they've been put together.
  | lot(Lot)
  // A number that only compares or measures, or is below zero.
  | not_eggs
  // Each word of a phrase such as "all brown but one".
  | all_but
  | names(List<Name>)
  // The "Mabel's" of "Mabel's chicks".
  | owner(List<Name>)
  // All of "gave us her hen Clover", and how she came.
  | newcomers(List<Name>, News)
  // All but the last word of "two hens and a rooster".
  | batches(List<Batch>)
  // The "including Pearl's" of "three eggs, including Pearl's".
  | included(List<Share>)

// `first` is the first of its words.
pub data Token { term: Term, span: Span, first: Word }

// A token that `first` begins may be a longer phrase, such as "left the flock" or "sold us".
pub fn Token.is_one_word(self) -> Bool { @span == @first.span }

pub fn span_of(parts: [Token]) -> Span { parts[0].span.to(parts[parts.size - 1].span) }

pub fn joined(parts: [Token], take term: Term) -> Token {
  Token { term, span: span_of(parts), first: parts[0].first }
}

// Replaces the tokens at `start..end` with one.
pub fn join(edit tokens: List<Token>, start: Size, end: Size, take term: Term) {
  tokens[start] = joined(tokens[start..end], term)
  tokens.remove_range(start + 1, end)
}

const number_words = "zero one two three four five six seven eight nine ten eleven twelve thirteen fourteen fifteen sixteen seventeen eighteen nineteen"
const tens_words = "twenty thirty forty fifty sixty seventy eighty ninety"

// Phrases are separated by bars. Where several match, the longest wins.
const phrase_lists: List<(Term, Text)> = [
  (:one, "one|the other one"),
  (:number(1), "a single"),
  (:number(2), "a couple|couple|a pair|a brace"),
  (:article, "a|an"),
  (:another, "another"),
  (:no, "no"),
  (:dozen, "dozen|doz"),
  (:and_a_half, "and a half"),
  (:half_dozen, "half a dozen|half dozen|a half dozen|1/2 dozen|1/2 a dozen"),
  (:vague, "some|a few|few|several|many|lots|loads|plenty|most|half|dozens|hundred|thousand|or"),
  (:vague, "a lot|a bunch|a handful|a carton|a box|a basket|a tray"),
  (:rest, "all|both|the rest|them all|the other|the others"),
  (:shell(:white), "white|whites"),
  (:shell(:cream), "cream|creams|ivory|tinted|off white"),
  (:shell(:brown), "brown|browns|tan|chocolate|beige"),
  (:shell(:pink), "pink|pinks|pinkish"),
  (:shell(:blue), "blue|blues|bluish"),
  (:shell(:green), "green|greens|greenish|olive"),
  (:egg, "egg"),
  (:eggs, "eggs"),
  (:ones, "ones|of them|of those|of these|of which"),
  (:adjective, "big|large|huge|small|little|tiny|medium|fresh|warm|lovely|nice|beautiful|perfect"),
  (:adjective, "light|dark|pale|deep|speckled|muddy|dirty|new|old|very|whole|colored|coloured"),
  (:adjective, "first|sweet|young|today 's|yesterday 's|this week 's|last week 's"),
  (:adjective, "point of lay|so much|so well|so often|so early"),
  (:more, "more|extra"),
  (:fewer, "fewer|less"),
  (
    :verb(:collect),
    "collected|gathered|found|picked|picked up|fetched|brought in|there were|there was",
  ),
  (:verb(:use), "used|used up|ate|eaten|made|fed|froze|broke|dropped|smashed|tossed|composted"),
  (:verb(:use), "threw|threw out|thrown out|thrown away|discarded|went into"),
  (:cooked, "cooked|baked|boiled|hard boiled|soft boiled|fried|scrambled|poached|pickled"),
  (:cooked, "deviled|devilled|cracked|broken"),
  (:verb(:give), "gave|given away|given to|sold|donated|gifted|traded|swapped|shared|delivered"),
  (:verb(:give), "dropped off|went to"),
  (:verb(:got), "got"),
  (:verb(:had), "had"),
  (:verb(:have), "have|has|'ve|'ve got|have got"),
  (:verb(:bought), "bought|adopted|brought home|added|welcome|welcomed|sold us|sold me"),
  (:verb(:bought), "inherited"),
  (:verb(:gave_us), "gave us|gave me|left us|left me"),
  (:verb(:took), "took|brought|sent"),
  (:spent_them, "ate them|used them|sold them|cooked them|boiled them|gave them away|gave them to"),
  (:meal, "for breakfast|for brunch|for lunch|for dinner|for supper|for tea|for baking"),
  (:meal, "on toast|with toast|with bacon"),
  (:dish, "cake|omelet|omelette|quiche|frittata|pancakes|waffles|muffins|cookies|brownies|custard"),
  (:dish, "cakes|omelets|omelettes|quiches|frittatas"),
  (:stock, "left over|remaining|in the basket|in the fridge|in the incubator|on the counter"),
  (:stock, "from the store|from the shop|from the supermarket|at the store|at the shop"),
  (:total, "total|in total|in all|a total of|altogether|all told|that makes|that 's"),
  (:each, "each|apiece"),
  (:hedge, "will|'ll|would|'d|could|should|might|maybe|perhaps|probably|if|unless|whether"),
  (:hedge, "going to|about to|need|needs|want|wants|hope|hoping|wish|plan|planning|promised"),
  (:hedge, "expect|expecting|think|wonder|almost|nearly|usually|used to|can"),
  (:negation, "not|no longer|never|nobody|no one|didn't|didnt|don't|doesn't|won't|can't|couldn't"),
  (:negation, "isn't|isnt|aren't|wasn't|weren't|hasn't|haven't|hadn't"),
  (:today(:whole_day), "today|for the day|for today"),
  (:today(:overnight), "last night|overnight"),
  (:today(:part_of_day), "tonight|this morning|this afternoon|this evening|later"),
  (:today(:part_of_day), "morning|afternoon|evening"),
  (:recently, "yesterday|this week"),
  (:other_day, "tomorrow|ago|a day|per day|every day|each day|a week|per week|on average"),
  (:other_day, "this month|this year|last week|last month|last year|next week|next month"),
  (:verb(:lays), "lays|lay"),
  (:verb(:laid), "laid|layed"),
  (:news(:arrives), "arrived|arrives|joined|joined us|joined the flock|moved in|hatched"),
  (:news(:arrives), "joined our flock|joined my flock"),
  (:news(:returns), "returned|came back|came home|come back|come home|is back|turned up"),
  (:news(:returns), "are back|is home|are home|showed up|reappeared"),
  (
    :news(:leaves),
    "died|dead|passed|passed away|is gone|are gone|missing|disappeared|vanished|ran away",
  ),
  (:news(:leaves), "left|left the flock|went to a new home|went to live|moved out|flew away"),
  (:news(:stops(:molting)), "molting|moulting|molt|moult"),
  (:news(:stops(:broody)), "broody|brooding"),
  (:news(:stops(:resting)), "stopped laying|quit laying|off lay|off the lay|taking a break"),
  (:news(:stops(:resting)), "on a break|on strike|retired"),
  (:news(:stops(:too_young)), "too young|too young to lay"),
  (:news(:is_laying), "laying|back in lay|back to laying|is back in lay|is back to laying"),
  (:news(:is_laying), "started to lay|resumed laying|is back laying"),
  (:news(:ends_molt), "finished molting|finished moulting|done molting|done moulting|molt is over"),
  (:news(:ends_molt), "stopped molting|stopped moulting|moult is over|finished her molt"),
  (:news(:ends_molt), "finished her moult|over her molt|over her moult|recovered from her molt"),
  (:news(:is_laying), "stopped being broody|done being broody|lays again"),
  (:news(:is_laying), "come back into lay|came back into lay"),
  (:news(:is_laying), "are back in lay|are back to laying|are back laying"),
  (:removed, "lost|rehomed|culled|buried|killed|butchered|put down|put to sleep|carried off"),
  (:removed, "taken by|eaten by"),
  (:predator, "fox|hawk|raccoon|coyote|owl|eagle|weasel|mink|possum|skunk|badger|bobcat|bear"),
  (:predator, "snake|rat|crow|magpie"),
  (:pronoun, "she|he|they|who"),
  (:somebody, "someone|somebody|everyone|everybody|anyone|nothing|none|neither|either|you"),
  (:somebody, "something|everything|this|there|here|what|where|how|why|whoever"),
  (:birds(none), "hen|hens|pullet|pullets|chicken|chickens|bird|birds|girl|girls|ladies|flock"),
  (:birds(none), "bantam|bantams|orpington|orpingtons|buff orpington|buff orpingtons|marans"),
  (:birds(none), "leghorn|leghorns|wyandotte|wyandottes|australorp|australorps|silkie|silkies"),
  (:birds(none), "ameraucana|ameraucanas|easter egger|easter eggers|olive egger|olive eggers"),
  (:birds(none), "barred rock|barred rocks|rhode island red|rhode island reds|sussex|brahma"),
  (:birds(:too_young), "chick|chicks"),
  (:birds(:rooster), "rooster|roosters|cockerel|cockerels|roo"),
  (:layer, "layer|layers|egg layer|egg layers"),
  (:naming, "named|called|named him|named them|names are|name is"),
  (:away, "away"),
  (:to, "to"),
  (:of, "of"),
  (:using, "with|using"),
  (:recipient, "for"),
  (:preposition, "in|into|on|at|by|from|under|behind|before|after|during|despite|since|near|over"),
  (:preposition, "making|baking|like|as|than|same as yesterday|since yesterday|like yesterday"),
  (:preposition, "as usual|as always"),
  (:preposition, "than yesterday|than last week|than last month|than last year|for tomorrow"),
  (:filler, "the|my|our|her|their|those|these|i|we|it|is|are|was|were|been|'s|'re|just|only|also"),
  (:filler, "even|again|still|now|so far|finally|already|about|exactly|waiting|including|sadly"),
  (:filler, "poor|dear|saw|noticed|that|looks like|turns out|unfortunately|thankfully|too"),
  (:filler, "started|starting|began|begun|went|gone|going|seems|looks|turned out|be|being|through"),
  (:filler, "definitely|really|officially|actually|apparently|hard|full|heavy|anymore"),
  (:filler, "monday|tuesday|wednesday|thursday|friday|saturday|sunday"),
  (:conjunction, "and|plus|but|then|so|because|though|although|while|when|which"),
  (:except, "except|except for|apart from|aside from|other than|excluding"),
  (:comma, ",|)"),
  (:colon, ":|("),
]

// The start of a longer phrase is in here too, with a term of `other` unless it has its own.
const terms: Map<Text, Term> = index_phrases()

fn index_phrases() -> Map<Text, Term> {
  var index = Map<Text, Term>()
  for value, word in number_words.words().list() { index[word] = :number(value) }
  for tens, word in tens_words.words().list() {
    index[word] = :number(20 + 10 * tens)
    for units, unit_word in number_words.words().list()[1..10] {
      index["{word} {unit_word}"] = :number(21 + 10 * tens + units)
    }
  }

  for (term, phrases) in phrase_lists {
    for phrase in phrases.split('|') {
      index[phrase] = term
      for at, byte in phrase.bytes {
        if byte == ' ' { _ = index.get_or_insert(phrase[..at], :other) }
      }
    }
  }

  index
}

// Returns the longest phrase that the words begin with, and how many words it has.
fn first_phrase(words: [Word]) -> (Term, Size) {
  var best: (Term, Size) = (unlisted(words[0]), 1), phrase = ""
  for index, word in words {
    if index > 0 { phrase.add(" ") }
    phrase.add(word.key)
    term = terms.get(phrase) else break
    if term is not :other { best = (term, index + 1) }
  }

  best
}

fn unlisted(word: Word) -> Term {
  if word.key.bytes.all(byte => byte.is_digit() or byte is ',' | '.' | '/') {
    is_whole = word.key.split(',').list()[1..].all(group => group.size == 3)
    return if is_whole and word.key.replace(",", "").to_int() is some(n) {
      :number(n)
    } else {
      :vague
    }
  }

  if word.is_capitalized { :capitalized } else { :other }
}

pub fn tokens(words: [Word]) -> List<Token> {
  var found = List<Token>(), at: Size = 0
  while at < words.size {
    (term, size) = first_phrase(words[at..])
    found.push(Token { term, span: words[at].span.to(words[at + size - 1].span), first: words[at] })
    at += size
  }

  found
}

// Returns the term at this position, and a comma beyond either end, since the clause ends there.
pub fn term_at(tokens: [Token], at: Int) -> Term { tokens.get(at)?.term else :comma }

pub fn ends_clause(term: Term) -> Bool { term is :comma | :colon | :conjunction }

// Returns the position after the last mark or conjunction before this one, or 0 if there's none.
pub fn clause_start(tokens: [Token], at: Size) -> Size {
  tokens[..at].find_last_where(token => ends_clause(token.term)).map(mark => mark + 1) else 0
}

// Returns the position of the next mark or conjunction, which may be this one, or else the end of
// the tokens. A whole entry's tokens always have one, since they end in a period.
pub fn clause_end(tokens: [Token], at: Size) -> Size {
  tokens[at..].find_where(token => ends_clause(token.term)).map(size => at + size) else tokens.size
}

// Returns the words of this position's clause that come before it.
pub fn clause_before(tokens: [Token], at: Size) -> [Token] { tokens[clause_start(tokens, at)..at] }

// Returns the rest of the clause, from this position on.
pub fn clause_from(tokens: [Token], at: Size) -> [Token] { tokens[at..clause_end(tokens, at)] }

// It stands for the end of a sentence, where an entry's tokens are in one list.
pub fn period(end: Size) -> Token {
  span = Span { start: end, end }
  Token { term: :comma, span, first: Word { span, key: "." } }
}

pub fn is_period(token: Token) -> Bool { token.term is :comma and token.first.key == "." }

// Unlike other prepositions, "as usual" doesn't say where or when.
pub fn is_as_usual(token: Token) -> Bool {
  token.term is :preposition and token.first.key == "as" and not token.is_one_word()
}

pub fn is_copula(token: Token) -> Bool { token.first.key is "is" | "are" | "was" | "were" }

pub fn is_us(token: Token) -> Bool { token.first.key is "us" | "me" }

pub fn is_us_at(tokens: [Token], at: Int) -> Bool { tokens.get(at) is some(token) and is_us(token) }

// Says whether an 's follows the token at this position.
pub fn is_possessive(tokens: [Token], at: Size) -> Bool { tokens.get(at + 1)?.first.key == "'s" }

test "no phrase is listed twice" {
  phrases = phrase_lists.flat_map(((_, list)) => list.split('|').map(phrase => Text(phrase)))
  expect phrases.filter(phrase => phrases.count(each => each == phrase) > 1) == []
}
