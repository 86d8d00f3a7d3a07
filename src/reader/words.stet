// Splits an entry into sentences and words, and keeps track of where each one is.
import unicode

// A range of bytes in an entry.
pub data Span { start: Size, end: Size }

// `key` is the word in lower case. A comma, a colon and the like are words too.
pub data Word { span: Span, key: Text, is_capitalized: Bool = false, has_minus: Bool = false }

pub data Sentence { span: Span, words: List<Word>, is_question: Bool }

pub fn Span.to(self, other: Span) -> Span {
  Span { start: min(@start, other.start), end: max(@end, other.end) }
}

pub fn Span.text_in(self, entry: Str) -> Str { entry[@start..@end] }

// How many square brackets are open after this text.
spec fn depth_after(text: [u8]) -> Int {
  text.sum(byte => if byte == '[' { 1 } else if byte == ']' { -1 } else { 0 })
}

// Its first bracket stays open until its last byte, which closes it.
pub spec fn is_one_aside(text: [u8]) -> Bool {
  depth_after(text) == 0 and every at in 1..text.size { depth_after(text[..at]) > 0 }
}

// Puts the text in square brackets. If its own don't pair up, it gets one more for each of them.
// That outlasts them, and keeps "a [b" and "a [b]" from making the same aside.
pub fn as_aside(text: Str) -> Text {
  claim is_one_aside(result.bytes) and result.contains(text)

  var depth = 0, lowest = 0, brackets = 0
  for at, byte in text.bytes {
    invariant depth == depth_after(text.bytes[..at])
      and lowest <= depth
      and -brackets <= lowest <= 0
    invariant every end in 0..=at { lowest <= depth_after(text.bytes[..end]) }

    if byte == '[' { depth += 1 } else if byte == ']' { depth -= 1 }
    if byte is '[' | ']' { brackets += 1 }
    lowest = min(lowest, depth)
  }

  layers = if lowest == 0 and depth == 0 { 1 } else { 1 + brackets }
  "[".repeat(layers) + text + "]".repeat(layers + depth)
}

// If the text begins with an aside that's closed, returns its size.
pub fn aside_size(text: [u8]) -> Size? {
  claim if result is some(size) { size <= text.size and is_one_aside(text[..size]) }

  var depth = 0
  for at, byte in text {
    invariant depth == depth_after(text[..at])

    if byte == '[' { depth += 1 } else if byte == ']' { depth -= 1 }
    if depth <= 0 {
      return if at > 0 { at + 1 } else { none }
    }
  }

  none
}

// Returns each aside that's closed, with its brackets.
pub fn asides(entry: Str) -> List<Span> {
  var found = List<Span>(), start: Size = 0, depth = 0
  for at, byte in entry.bytes {
    if byte == '[' {
      if depth == 0 { start = at }
      depth += 1
    } else if byte == ']' and depth > 0 {
      depth -= 1
      if depth == 0 { found.push(Span { start, end: at + 1 }) }
    }
  }

  found
}

// Whatever is in square brackets is an aside, and is left out.
pub fn sentences(entry: Str) -> List<Sentence> {
  var found = List<Sentence>(), words = List<Word>(), next: Size = 0, aside_depth = 0
  for (at, char) in unicode.char_indices(entry) {
    if at < next { continue }
    span = Span { start: at, end: at + char.utf8_size() }
    if char == '[' {
      aside_depth += 1
    } else if aside_depth > 0 {
      if char == ']' { aside_depth -= 1 }
    } else if is_word_char(char) {
      next = word_end(entry, at)
      add_word(edit words, entry, Span { start: at, end: next })
    } else if char is '.' | '!' | '?' | ';' | '\n' | '…' {
      if char == '.' and words.last() is some(last) and is_title(last.key) { continue }
      end_sentence(edit found, edit words, is_question: char == '?')
    } else if mark(char) is some(key) and not is_hyphen(entry, span) {
      words.push(Word { span, key })
    }
  }

  end_sentence(edit found, edit words, is_question: false)
  found
}

fn end_sentence(edit found: List<Sentence>, edit words: List<Word>, is_question: Bool) {
  if words.is_empty() { return }
  span = words[0].span.to(words[words.size - 1].span)
  found.push(Sentence { span, words: replace(edit words, []), is_question })
}

table mark(char: Char) -> Str? {
  ',' or '/'                      => ","
  ':' or '=' or '-' or '–' or '—' => ":"
  '&' or '+'                      => "and"
  '('                             => "("
  ')'                             => ")"
  else                            => none
}

// The halves of "twenty-four" or "blue-green" are read as two words with nothing between them.
fn is_hyphen(entry: Str, span: Span) -> Bool {
  span.text_in(entry) is "-" | "–"
    and entry[..span.start].bytes.last() is some(before)
    and not before.is_space()
    and entry.get(span.end) is some(after)
    and not after.is_space()
}

// A dash is a minus sign if it's on the number alone. It isn't in "eggs-4" or "eggs --4", or at the
// head of a line, where it marks a list.
fn ends_in_minus(before: Str) -> Bool {
  if before.ends_with("−") { return true }
  lead = before.strip_suffix("-") else before.strip_suffix("–") else return false
  last = lead.bytes.last_where(byte => byte is not ' ' | '\t') else '\n'
  last != '\n' and lead.bytes.last() is some(' ' | '\t' | ',' | '(' | '/' | '~')
}

fn is_title(key: Str) -> Bool { key is "mr" | "mrs" | "ms" | "dr" }

// A price or a temperature keeps its sign, so that it isn't taken for a count.
fn is_word_char(char: Char) -> Bool {
  unicode.is_letter(char)
    or char.is_digit()
    or char is '$' | '£' | '€' | '%' | '°' | '#' | '\u{300}'..='\u{36f}'
}

// A word runs on through the marks in "isn't", "6:30" and "1.5".
fn word_end(entry: Str, start: Size) -> Size {
  var end = start, follows_digit = false
  while entry.decode_char(end) is some((char, size)) {
    following = entry.decode_char(end + size)?.0 else ' '
    joins = match char {
      '\'' | '’' => unicode.is_letter(following)
      '.' | ',' | ':' | '/' => follows_digit and following.is_digit()
      else => is_word_char(char)
    }

    if not joins { break }
    end += size
    follows_digit = char.is_digit()
  }

  end
}

// An ending such as the 's of "Mabel's" is a word of its own.
fn add_word(edit words: List<Word>, entry: Str, span: Span) {
  text = span.text_in(entry)
  is_capitalized = text.decode_char(0) is some((first, _)) and unicode.is_upper(first)
  key = if text.is_ascii() { text.lower_ascii() } else { unicode.lower(text).replace("’", "'") }
  if key.cut('\'') is (stem, some(ending)) and ending is "s" | "ve" | "ll" | "d" | "re" | "m" {
    split = span.start + (text.find('\'') else text.find_bytes("’") else panic("it has an ending"))
    words.push(Word { span: Span { ..span, end: split }, key: stem, is_capitalized })
    words.push(Word { span: Span { ..span, start: split }, key: "'{ending}" })
  } else {
    words.push(Word {
      span,
      key,
      is_capitalized,
      has_minus: key[0].is_digit() and ends_in_minus(entry[..span.start]),
    })
  }
}
