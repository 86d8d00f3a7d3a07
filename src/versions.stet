// The versions of a day that several windows have changed. Its entry is one window's own writing,
// and has each of the others in an aside:
//
//     Three eggs.
//     [Written elsewhere: Gave Sue six.]
import ./reader/words { Span, is_one_aside }

const label = "Written elsewhere: "

// It has no other version.
spec fn is_plain(entry: Str) -> Bool { entry.bytes.find_bytes("[{label}") is none }

// Returns each of an entry's versions as an aside, with its own writing first.
pub fn all_in(entry: Str) -> List<Text> {
  claim every version in result { is_one_aside(version.bytes) }
  claim if is_plain(entry) and not entry.is_blank() {
    result.size == 1 and result[0].contains(entry)
  }

  var own = "", others = List<Text>(), copied: Size = 0
  for span in find_others(entry) {
    add_line(edit own, entry[copied..span.start].trim_suffix("\n"))
    others.push(span.text_in(entry))
    copied = span.end
  }

  add_line(edit own, entry[copied..])
  if own.is_blank() { others } else { [words.as_aside(label + own)] + others }
}

// Words that an aside kept apart mustn't run together.
fn add_line(edit text: Text, line: Str) {
  if not text.is_empty() and not line.is_empty() and not line.starts_with("\n") { text.add("\n") }
  text.add(line)
}

spec fn is_aside_at(entry: Str, span: Span) -> Bool {
  span.start <= span.end <= entry.size and is_one_aside(entry.bytes[span.start..span.end])
}

// It goes by the label, since the keeper may have left a bracket of her own open before it.
fn find_others(entry: Str) -> List<Span> {
  claim every span in result { is_aside_at(entry, span) }
  claim if is_plain(entry) { result.is_empty() }

  var found = List<Span>(), next: Size = 0
  while entry.bytes[next..].find_bytes("[{label}") is some(offset) {
    var start = next + offset
    while start > next and entry[start - 1] == '[' { start -= 1 }
    if words.aside_size(entry.bytes[start..]) is some(size) {
      found.push(Span { start, end: start + size })
      next = start + size
    } else {
      next += offset + 1
    }
  }

  found
}

// Returns an entry without the versions on its last lines, and then those versions.
pub fn split_off_last(entry: Str) -> (Text, List<Text>) {
  claim entry.starts_with(result.0) and every version in result.1 { is_one_aside(version.bytes) }
  claim if is_plain(entry) { result.0 == entry }

  var end = entry.size, last = List<Text>()
  for span in find_others(entry).reversed() {
    if span.end != end or entry.get(span.start - 1) != '\n' { break }
    last.push(span.text_in(entry))
    end = span.start - 1
  }

  (entry[..end], last.reversed())
}

// Puts each version on a line of its own, after a window's own writing.
pub fn joined(own: Str, others: [Text]) -> Text {
  // Eggs that are in two versions mustn't be counted twice.
  proved require every version in others { is_one_aside(version.bytes) }
  claim result.starts_with(own) and every version in others { result.contains(version) }

  var text = Text(own)
  for at, version in others {
    invariant text.starts_with(own) and every earlier in others[..at] { text.contains(earlier) }

    text.add("\n{version}")
  }

  text
}

// The later version is the earlier one with more typed at its end.
pub fn goes_on_from(later: Str, earlier: Str) -> Bool {
  later.starts_with(earlier.trim_suffix("]"))
}

// Returns the versions to list after a window's own writing. It has `ours` there now, the file has
// `saved`, and `seen` has all that the window has or has had.
pub fn to_list(ours: [Text], saved: [Text], seen: [Text]) -> List<Text> {
  // Nothing new is lost, and one of ours goes only if the file has gone on from it.
  claim every version in saved { seen.has(version) or result.has(version) }
  claim every version in ours {
    result.has(version)
      or not saved.has(version) and result.any(each => goes_on_from(each, version))
  }

  // Whatever is added is new, and is added once.
  claim every version in result {
    ours.has(version)
      or saved.has(version) and not seen.has(version) and result.count_of(version) == 1
  }

  unseen = Set.of(saved.filter(version => not seen.has(version))).keys()
  ours.filter(version => saved.has(version) or not unseen.any(each => goes_on_from(each, version)))
    + unseen
}
