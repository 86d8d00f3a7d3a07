// Reads every sentence in readings/, so that a change to the reader shows each one that it alters.
// A line there is an entry, " => " and what's understood from it:
//
//     {<Sold|Donated> six} on Friday => gave 6
//
// Braces are around what's underlined, "<a|b>" tries both wordings, and "\n" is a line break. The
// flock is that of `understood`. A line that ends in "=>" has no facts.
import ./mention { Mention }
import ./testing/diaries { last_day, roll_call, three_hen_diary, total, yellow }
import ./testing/facts { brief, mentions_in }

const files = embed "readings/"

data Case { marked: Text, facts: Text }

fn Case.entry(self) -> Text { @marked.replace("\{", "").replace("}", "") }

fn wordings(pattern: Str) -> List<Text> {
  (before, some(rest)) = pattern.cut('<') else return [pattern]
  (choices, some(after)) = rest.cut('>') else panic("a < isn't closed in {pattern}")
  choices.split('|').list().flat_map(choice => wordings("{before}{choice}{after}"))
}

fn cases() -> List<Case> {
  var all = List<Case>()
  for (_, bytes) in files {
    for line in bytes.utf8_lossy().lines() {
      if line.is_blank() or line.starts_with("#") { continue }
      (pattern, some(facts)) = line.cut_text(" =>") else panic("there's no => in {line}")
      for marked in wordings(pattern.replace("\\n", "\n")) {
        all.push(Case { marked, facts: facts.trim() })
      }
    }
  }

  all
}

pub fn entries() -> List<Text> { cases().map(case => case.entry()) }

// Returns each entry, and its underlined phrases run together.
pub fn underlines() -> List<(Text, Text)> {
  cases().map(
    case => (
      case.entry(),
      case.marked.split('\u{7b}').list()[1..].map(part => part.cut('}').0).join(""),
    )
  )
}

fn is_counted(mentions: [Mention], at: Int) -> Bool {
  mentions.any(each => each.fact is not :doubt(_) and each.phrase.start <= at < each.phrase.end)
}

fn as_read(entry: Str) -> Case {
  mentions = mentions_in(entry)
  var marked = "", start: Size = 0
  for at in 0..=entry.size {
    if is_counted(mentions, at) != is_counted(mentions, at - 1) {
      marked.add(entry[start..at] + if is_counted(mentions, at) { "\{" } else { "}" })
      start = at
    }
  }

  Case { marked: marked + entry[start..], facts: mentions.map(each => brief(each)).join(", ") }
}

test "every sentence reads as it's recorded" {
  changes = cases().filter_map(case => {
    now = as_read(case.entry())
    if now == case { none } else { "{now.marked} => {now.facts} (was {case.facts})" }
  })

  expect changes == []
}

// These are wrong, and are in wrong.txt too. Here they have a basket to be wrong in.
test "the known misreadings give the figures that they did" {
  for (entry, collected, used, given, basket) in [
    ("Two eggs. Plus a blue.", 2, 0, 0, 22),
    ("Two eggs before breakfast and one after lunch.", 2, 0, 0, 22),
    ("Counted the fridge: 12 eggs.", 12, 0, 0, 32),
    ("12 eggs left. 12 eggs in all.", 12, 8, 0, 24),
    ("Dropped a dozen to Sue.", 0, 12, 0, 8),
    ("Sold 12 eggs. Evening: 6 eggs to Sue and 6 eggs to Tom.", 0, 0, 24, -4),
    ("Three eggs including a double yolker.", 0, 0, 0, 20),
  ] {
    diary = three_hen_diary([entry])
    expect (entry, total(diary, :collected) - 20, total(diary, :used), total(diary, :given))
      == (entry, collected, used, given)
    expect (entry, last_day(diary).basket) == (entry, basket)
  }

  expect yellow(three_hen_diary(["Three eggs including a double yolker."])) == ["Three eggs"]
}

test "the known misreadings leave the flock that they did" {
  for (entry, flock) in [
    ("Something's got Mabel in a mood.", "Hazel brown, Dot blue"),
    ("Had to put Mabel down for a minute.", "Hazel brown, Dot blue"),
    ("Hazel died and Mabel left too.", "Mabel brown, Dot blue"),
    ("Picked up two hens to check for mites.", "Mabel brown, Hazel brown, Dot blue, 2 unnamed"),
  ] {
    expect (entry, roll_call(three_hen_diary([entry]))) == (entry, flock)
  }

  day = last_day(three_hen_diary(["One brown egg not from Mabel."]))
  expect day.mentions.any(each => each.fact == :hen("Mabel", :is_laying))
}

expect wordings("<a|b> <c|>") == ["a c", "a ", "b c", "b "]
