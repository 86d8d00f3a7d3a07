// Writes an entry for each day from 1 March 2026 on, and reads back the month's figures.
import time { Date, YearMonth }
import ./diary { Day, Diary, Entry }
import ./tally { Heading }

pub fn march(day: Int) -> Date { Date.of(2026, 3, day) else panic("March has no day {day}") }

pub fn new_diary(entries: [Str]) -> Diary {
  Diary.of(List.filled_by(entries.size, at => Entry { date: march(at + 1), text: entries[at] }))
}

// These entries follow one that has three hens and 20 eggs.
pub fn usual_diary(entries: [Str]) -> Diary {
  var diary = new_diary(["Mabel and Hazel lay brown eggs. Dot lays blue. Collected 20 eggs."])
  for at, entry in entries { diary.write(march(at + 2), entry) }
  diary
}

pub fn last_day(diary: Diary) -> Day { diary.days[diary.days.size - 1] }

// Returns what each sentence adds to one of March's figures.
pub fn links(diary: Diary, heading: Heading) -> List<(Int, Text)> {
  tally.of_month(diary, YearMonth { year: 2026, month: 3 }).lines
    .filter(line => line.heading == heading)
    .flat_map(line => line.sources)
    .map(source => (source.count, Text(source.mention.sentence.text_in(source.day.entry.text))))
}

pub fn total(diary: Diary, heading: Heading) -> Int { links(diary, heading).sum(link => link.0) }

pub fn yellow(diary: Diary) -> List<Text> {
  diary.days.flat_map(
    day => day.mentions
      .filter(mention => mention.fact is :doubt(_))
      .map(mention => Text(mention.phrase.text_in(day.entry.text)))
  )
}

// Lists the birds who are here at the end, as in "Mabel brown, Pip, 2 unnamed".
pub fn roll_call(diary: Diary) -> Text {
  flock = last_day(diary).flock
  var birds = flock.hens
    .filter(hen => hen.left_on is none)
    .map(hen => if hen.shell is some(shell) { "{hen.name} {shell.name}" } else { hen.name })
  if flock.unnamed > 0 { birds.push("{flock.unnamed} unnamed") }
  birds.join(", ")
}
