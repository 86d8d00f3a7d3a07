// Reads every sentence in readings/, so that a change to the reader shows each one that it alters.
// A line there is an entry, " => " and what's understood from it:
//
//     {<Sold|Donated> six} on Friday => gave 6
//
// Braces are around what's underlined, "<a|b>" tries both wordings, and "\n" is a line break. The
// flock is that of `understood`. A line that ends in "=>" has no facts.
import ./helpers { brief, mentions_in }
import ./mention { Mention }

const files = embed "readings/"

data Case { marked: Text, facts: Text }

fn Case.entry(self) -> Text { @marked.replace("\{", "").replace("}", "") }

fn wordings(pattern: Str) -> List<Text> {
  (before, some(rest)) = pattern.cut('<') else return [pattern]
  (choices, some(after)) = rest.cut('>') else panic("a < isn't closed in {pattern}")
  choices.split('|').list().flat_map(choice => wordings("{before}{choice}{after}"))
}

fn cases() -> List<Case> {
  var all = List<Case>()
  for (_, bytes) in files {
    for line in bytes.utf8_lossy().lines() {
      if line.is_blank() or line.starts_with("#") { continue }
      (pattern, some(facts)) = line.cut_text(" =>") else panic("there's no => in {line}")
      for marked in wordings(pattern.replace("\\n", "\n")) {
        all.push(Case { marked, facts: facts.trim() })
      }
    }
  }

  all
}

pub fn entries() -> List<Text> { cases().map(case => case.entry()) }

// Returns each entry, and its underlined phrases run together.
pub fn underlines() -> List<(Text, Text)> {
  cases().map(
    case => (
      case.entry(),
      case.marked.split('\u{7b}').list()[1..].map(part => part.cut('}').0).join(""),
    )
  )
}

fn is_counted(mentions: [Mention], at: Int) -> Bool {
  mentions.any(each => each.fact is not :doubt(_) and each.phrase.start <= at < each.phrase.end)
}

fn as_read(entry: Str) -> Case {
  mentions = mentions_in(entry)
  var marked = "", start: Size = 0
  for at in 0..=entry.size {
    if is_counted(mentions, at) != is_counted(mentions, at - 1) {
      marked.add(entry[start..at] + if is_counted(mentions, at) { "\{" } else { "}" })
      start = at
    }
  }

  Case { marked: marked + entry[start..], facts: mentions.map(each => brief(each)).join(", ") }
}

test "every sentence reads as it's recorded" {
  changes = cases().filter_map(case => {
    now = as_read(case.entry())
    if now == case { none } else { "{now.marked} => {now.facts} (was {case.facts})" }
  })

  expect changes == []
}

expect wordings("<a|b> <c|>") == ["a c", "a ", "b c", "b "]
