import time { Date }
import ./flock { Flock }
import ./mention { Fact, Mention }
import ./reading

pub fn january(day: Int) -> Date { Date.of(2027, 1, day) else panic("January has no day {day}") }

// Puts a fact in a few words, such as "+2 brown", "used 3" or "? how_many".
pub fn brief(fact: Fact) -> Text {
  match fact {
    :collected(count, some(shell)) => "+{count} {shell.name}"
    :collected(count, none) => "+{count}"
    :used(count) => "used {count}"
    :given(count) => "gave {count}"
    :hen(name, :lays(shell)) => "{name} lays {shell?.name else "any"}"
    :hen(name, :stops(reason)) => "{name} {reason.name}"
    :hen(name, :is_here) => "{name} is here"
    :hen(name, :arrives | :is_given) => "{name} arrives"
    :hen(name, :comes_as(reason)) => "{name} comes as {reason.name}"
    :hen(name, :returns) => "{name} returns"
    :hen(name, :leaves) => "{name} leaves"
    :hen(name, :is_laying) => "{name} is laying"
    :unnamed(:arrive(count)) => "{count} arrive"
    :unnamed(:leave(count)) => "{count} leave"
    :unnamed(:at_least(count)) => "at least {count}"
    :doubt(doubt) => "? {doubt.name}"
  }
}

pub const first_page = "Mabel (brown), Dot (blue), Ivy (white). Ivy died."

// Reads an entry that comes after that page.
pub fn mentions_in(entry: Str) -> List<Mention> {
  before = reading.read(january(1), first_page, Flock {})
  reading.read(january(7), entry, before.flock).mentions
}

// Returns what's understood from such an entry, with commas between the facts.
pub fn understood(entry: Str) -> Text {
  mentions_in(entry).map(mention => brief(mention.fact)).join(", ")
}
