// The diary: an entry for each day that has any writing, in order of date.
import time { Date }

pub data Entry { date: Date, text: Text }

pub type Diary { pub readonly entries: List<Frozen<Entry>> = [] }

// The entries have to be in order of date.
pub fn Diary.of(entries: [Entry]) -> Diary {
  Diary { entries: entries.map(entry => Frozen.of(entry)) }
}

// Returns where this date's entry is, or where it would go.
fn Diary.position(self, date: Date) -> Size {
  @entries.partition_point(entry => entry.date.is_before(date))
}

pub fn Diary.text_on(self, date: Date) -> Text {
  if @entries.get(@position(date)) is some(entry) and entry.date == date { entry.text } else { "" }
}

// Replaces a day's entry. A blank text removes it.
pub fn Diary.write(edit self, date: Date, text: Str) {
  at = @position(date)
  if @entries.get(at)?.date == date { _ = @entries.remove(at) }
  if not text.is_blank() { @entries.insert(at, Frozen.of(Entry { date, text })) }
}
