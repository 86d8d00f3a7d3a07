import time { Date }
import ./diary { Diary, Entry }
import ./flock { Flock }
import ./mention { Mention }
import ./reader/reading

pub fn january(day: Int) -> Date { Date.of(2027, 1, day) else panic("January has no day {day}") }

// Each entry has a date such as 2026-03-01, and then its text.
pub fn diary_of(entries: [(Str, Str)]) -> Diary {
  Diary.of(entries.map(((date, text)) => Entry {
    date: Date.parse(date) else panic("it's a date"),
    text,
  }))
}

// Three hens share most of their eggs, and one of them molts.
pub fn march_diary() -> Diary {
  diary_of([
    ("2026-03-01", "Mabel and Hazel lay brown eggs. Dot lays blue. Two brown and a blue."),
    ("2026-03-02", "Three eggs."),
    ("2026-03-05", "Mabel is molting. One brown egg. Gave two eggs to Sue."),
    ("2026-03-10", "Mabel is laying again. One brown egg. One green egg."),
  ])
}

// Of two unnamed hens, one is named and the other is sold.
pub fn june_diary() -> Diary {
  diary_of([
    ("2026-06-01", "Dot lays blue. Bought two hens. Six eggs."),
    ("2026-06-02", "Pip lays green. Four blue eggs."),
    ("2026-06-03", "Three green eggs. Sold a hen."),
    ("2026-06-04", "One green egg."),
  ])
}

// A second Mabel comes after the first, and then a rooster.
pub fn new_year_diary() -> Diary {
  diary_of([
    ("2025-12-30", "Mabel lays brown eggs. Dot is molting. Two brown eggs."),
    ("2026-01-02", "One brown egg. Mabel died."),
    ("2026-01-04", "Mabel arrived. Two eggs."),
    ("2026-01-05", "Bought a rooster named Rex."),
  ])
}

// Puts a mention in a few words, such as "+2 brown", "used 3" or "? how_many".
pub fn brief(mention: Mention) -> Text {
  if mention.recount is some(recount) { return "counted {recount.eggs}" }
  match mention.fact {
    :collected(count, some(shell)) => "+{count} {shell.name}"
    :collected(count, none) => "+{count}"
    :found(count) => "found {count}"
    :used(count) => "used {count}"
    :given(count) => "gave {count}"
    :hen(name, :lays(shell)) => "{name} lays {shell?.name else "any"}"
    :hen(name, :stops(reason)) => "{name} {reason.name}"
    :hen(name, :is_here) => "{name} is here"
    :hen(name, :arrives | :is_given) => "{name} arrives"
    :hen(name, :comes_as(reason)) => "{name} comes as {reason.name}"
    :hen(name, :returns) => "{name} returns"
    :hen(name, :leaves) => "{name} leaves"
    :hen(name, :is_laying) => "{name} is laying"
    :hen(name, :ends_molt) => "{name} is still a rooster"
    :hen(name, :is_no_rooster) => "{name} is a hen"
    :unnamed(:arrive(count)) => "{count} arrive"
    :unnamed(:leave(count)) => "{count} leave"
    :unnamed(:at_least(count)) => "at least {count}"
    :doubt(doubt) => "? {doubt.name}"
  }
}

pub const first_page = "Mabel (brown), Dot (blue), Ivy (white). Ivy died."

// Reads an entry that comes after that page.
pub fn mentions_in(entry: Str) -> List<Mention> {
  before = reading.read(january(1), first_page, Flock {})
  reading.read(january(7), entry, before.flock).mentions
}

// Returns what's understood from such an entry, with commas between the facts.
pub fn understood(entry: Str) -> Text {
  mentions_in(entry).map(mention => brief(mention)).join(", ")
}
