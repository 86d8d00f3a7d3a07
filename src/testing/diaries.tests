// Makes whole diaries, and reads their figures back.
import time { Date, YearMonth }
import /src/diary { Day, Diary, Entry }
import /src/tally { Heading }
import ./first_pages { one_hen_and_20_eggs, three_hens_and_20_eggs }

pub fn january(day: Int) -> Date { Date.of(2027, 1, day) else panic("January has no day {day}") }

pub fn march(day: Int) -> Date { Date.of(2026, 3, day) else panic("March has no day {day}") }

// Each entry has a date such as 2026-03-01, and then its text.
pub fn diary_of(entries: [(Str, Str)]) -> Diary {
  Diary.of(entries.map(((date, text)) => Entry {
    date: Date.parse(date) else panic("it's a date"),
    text,
  }))
}

// Writes an entry for each day from 1 March 2026 on.
pub fn new_diary(entries: [Str]) -> Diary {
  Diary.of(List.filled_by(entries.size, at => Entry { date: march(at + 1), text: entries[at] }))
}

// These entries follow one that has three hens and 20 eggs.
pub fn three_hen_diary(entries: [Str]) -> Diary {
  var diary = new_diary([three_hens_and_20_eggs])
  for at, entry in entries { diary.write(march(at + 2), entry) }
  diary
}

// This entry is on 5 March, so there are free days between it and the first, which has 20 eggs.
pub fn one_hen_diary(entry: Str) -> Diary {
  diary_of([("2026-03-01", one_hen_and_20_eggs), ("2026-03-05", entry)])
}

// Three hens share most of their eggs, and one of them molts.
pub fn march_diary() -> Diary {
  diary_of([
    ("2026-03-01", "Mabel and Hazel lay brown eggs. Dot lays blue. Two brown and a blue."),
    ("2026-03-02", "Three eggs."),
    ("2026-03-05", "Mabel is molting. One brown egg. Gave two eggs to Sue."),
    ("2026-03-10", "Mabel is laying again. One brown egg. One green egg."),
  ])
}

// Of two unnamed hens, one is named and the other is sold.
pub fn june_diary() -> Diary {
  diary_of([
    ("2026-06-01", "Dot lays blue. Bought two hens. Six eggs."),
    ("2026-06-02", "Pip lays green. Four blue eggs."),
    ("2026-06-03", "Three green eggs. Sold a hen."),
    ("2026-06-04", "One green egg."),
  ])
}

// A second Mabel comes after the first, and then a rooster.
pub fn new_year_diary() -> Diary {
  diary_of([
    ("2025-12-30", "Mabel lays brown eggs. Dot is molting. Two brown eggs."),
    ("2026-01-02", "One brown egg. Mabel died."),
    ("2026-01-04", "Mabel arrived. Two eggs."),
    ("2026-01-05", "Bought a rooster named Rex."),
  ])
}

pub fn last_day(diary: Diary) -> Day { diary.days[diary.days.size - 1] }

// Returns what each sentence adds to one of March's figures.
pub fn links(diary: Diary, heading: Heading) -> List<(Int, Text)> {
  tally.of_month(diary, YearMonth { year: 2026, month: 3 }).lines
    .filter(line => line.heading == heading)
    .flat_map(line => line.sources)
    .map(source => (source.count, Text(source.mention.sentence.text_in(source.day.entry.text))))
}

pub fn total(diary: Diary, heading: Heading) -> Int { links(diary, heading).sum(link => link.0) }

pub fn yellow(diary: Diary) -> List<Text> {
  diary.days.flat_map(
    day => day.mentions
      .filter(mention => mention.fact is :doubt(_))
      .map(mention => Text(mention.phrase.text_in(day.entry.text)))
  )
}

// Lists the birds who are here at the end, as in "Mabel brown, Pip, 2 unnamed".
pub fn roll_call(diary: Diary) -> Text {
  flock = last_day(diary).flock
  var birds = flock.hens
    .filter(hen => hen.left_on is none)
    .map(hen => if hen.shell is some(shell) { "{hen.name} {shell.name}" } else { hen.name })
  if flock.unnamed > 0 { birds.push("{flock.unnamed} unnamed") }
  birds.join(", ")
}
