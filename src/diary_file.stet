// The diary's file. It's plain text, so that it can be read and mended without this program:
//
//     # 2027-01-06
//     two brown eggs and a blue
//
// Only the writing is saved. Every figure is worked out from it again.
import io
import time { Date }
import ./diary { Entry }
import ./versions

pub data Malformed { line_number: Int }

pub Malformed is Shown {
  fn text(self) -> LogLine {
    "line {@line_number} should be a heading such as # 2027-01-07"
  }
}

// A day's new text, and what the file had for that day when the keeper began to change it.
pub data Change { date: Date, before: Text, after: Text }

// `clashes` has the days that someone else had changed too.
pub data Saved { entries: List<Entry>, clashes: List<Date> }

pub fn load(path: Path) -> List<Entry> {
  decode(io.read_text(path) catch io.Error { reason: :missing, .. } { "" })
}

// Applies the changes to whatever the file holds now, since another window may have saved to it.
// If the file has gone or has been cut to nothing, it's made again from `known`, which is the whole
// diary.
pub fn save(path: Path, changes: [Change], known: [Entry]) -> Saved {
  claim never uses files except [io.update]

  var saved = Saved { entries: [], clashes: [] }
  io.update(path, contents => {
    saved = if contents is some(bytes) and not bytes.is_empty() {
      merge(decode(bytes.utf8() else fail io.error(path, :not_utf8)), changes)
    } else {
      merge(known, changes)
    }

    // A diary whose last entry was erased mustn't look like one that was cut to nothing.
    (if saved.entries.is_empty() { "\n" } else { encode(saved.entries) }).into_bytes()
  })

  saved
}

fn merge(entries: [Entry], changes: [Change]) -> Saved {
  var texts = Map.of(entries, entry => (entry.date, entry.text)), clashes = List<Date>()
  for change in changes {
    text = merged(texts.get(change.date) else "", change)
    if text != change.after { clashes.push(change.date) }
    texts[change.date] = text
  }

  Saved { entries: in_order(texts), clashes }
}

// `theirs` is what the file has for that day now.
fn merged(theirs: Str, change: Change) -> Text {
  // Ours is kept, up to the other windows' versions at its end, and so is any version that the
  // keeper hadn't seen.
  claim result == change.after or result.starts_with(versions.split_off_last(change.after).0)
  claim theirs.is_blank() or every version in versions.all_in(theirs) {
    versions.all_in(change.before).has(version)
      or versions.all_in(change.after).has(version)
      or result.contains(version)
  }

  // Nothing is added unless someone else has changed the day.
  claim if theirs == change.before or theirs == change.after { result == change.after }

  if theirs.is_blank() or theirs == change.before or theirs == change.after { return change.after }
  seen = versions.all_in(change.before) + versions.all_in(change.after)
  (own, others) = versions.split_off_last(change.after)
  versions.joined(own, versions.to_list(others, versions.all_in(theirs), seen))
}

fn in_order(texts: Map<Date, Text>) -> List<Entry> {
  texts
    .map((date, text) => Entry { date, text })
    .filter(entry => not entry.text.is_blank())
    .sorted_by(entry => entry.date.day_number())
}

// A backslash in front of a line keeps it from being read as a heading.
fn needs_escape(line: Str) -> Bool { line.starts_with("#") or line.starts_with("\\") }

pub fn encode(entries: [Entry]) -> Text {
  var file = ""
  for entry in entries {
    file.add("# {entry.date}\n")
    for line in entry.text.split('\n') {
      if needs_escape(line) { file.add("\\") }
      file.add("{line}\n")
    }

    file.add("\n")
  }

  file
}

// Days may be in any order, and a day that has two headings gets the text of both.
fn decode(file: Str) -> List<Entry> {
  var texts = Map<Date, Text>(), day: Date? = none, line_number = 0
  var line_ending = ""
  for whole_line in file.trim_prefix("\u{feff}").trim_suffix("\n").split('\n') {
    line_number += 1
    line = whole_line.trim_suffix(line_ending)
    if line.strip_prefix("#") is some(heading) {
      // An entry may have a carriage return of its own, so its heading shows how its lines end.
      line_ending = if whole_line.ends_with("\r") { "\r" } else { "" }
      day = Date.parse(heading.trim()) else fail Malformed { line_number }
    } else if day is some(date) {
      unescaped = if line.strip_prefix("\\") is some(rest) and needs_escape(rest) {
        rest
      } else {
        line
      }

      texts.get_or_insert(date, "").add("{unescaped}\n")
    } else if not line.is_blank() {
      fail Malformed { line_number }
    }
  }

  // This drops the last line's ending, and the blank line between days.
  in_order(texts)
    .map(entry => Entry { ..entry, text: entry.text.trim_suffix("\n").trim_suffix("\n") })
}
