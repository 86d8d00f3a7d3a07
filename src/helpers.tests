import time { Date }
import ./mention { Fact }
import ./reading

pub fn january(day: Int) -> Date { Date.of(2027, 1, day) else panic("January has no day {day}") }

// Puts a fact in a few words, such as "+2 brown", "used 3" or "? how_many".
pub fn brief(fact: Fact) -> Text {
  match fact {
    :collected(count, some(shell)) => "+{count} {shell.name}"
    :collected(count, none) => "+{count}"
    :used(count) => "used {count}"
    :given(count) => "gave {count}"
    :doubt(doubt) => "? {doubt.name}"
  }
}

// Returns what's understood from an entry, with commas between the facts.
pub fn understood(entry: Str) -> Text {
  reading.read(entry).mentions.map(mention => brief(mention.fact)).join(", ")
}
