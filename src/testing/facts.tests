// Reads one entry, and puts its facts in a few words.
import /src/flock { Flock }
import /src/mention { Mention }
import /src/reader/reading
import ./diaries { january }
import ./first_pages { two_hens_and_a_loss }

// Puts a mention in a few words, such as "+2 brown", "used 3" or "? how_many".
pub fn brief(mention: Mention) -> Text {
  if mention.recount is some(recount) { return "counted {recount.eggs}" }
  match mention.fact {
    :collected(count, some(shell)) => "+{count} {shell.name}"
    :collected(count, none) => "+{count}"
    :found(count) => "found {count}"
    :used(count) => "used {count}"
    :given(count) => "gave {count}"
    :hen(name, :lays(shell)) => "{name} lays {shell?.name else "any"}"
    :hen(name, :stops(reason)) => "{name} {reason.name}"
    :hen(name, :is_here) => "{name} is here"
    :hen(name, :arrives | :is_given) => "{name} arrives"
    :hen(name, :comes_as(reason)) => "{name} comes as {reason.name}"
    :hen(name, :returns) => "{name} returns"
    :hen(name, :leaves) => "{name} leaves"
    :hen(name, :is_laying) => "{name} is laying"
    :hen(name, :ends_molt) => "{name} is still a rooster"
    :hen(name, :is_no_rooster) => "{name} is a hen"
    :unnamed(:arrive(count)) => "{count} arrive"
    :unnamed(:leave(count)) => "{count} leave"
    :unnamed(:at_least(count)) => "at least {count}"
    :doubt(doubt) => "? {doubt.name}"
  }
}

// Reads an entry that comes after a page with Mabel, Dot and Ivy, who has died.
pub fn mentions_in(entry: Str) -> List<Mention> {
  before = reading.read(january(1), two_hens_and_a_loss, Flock {})
  reading.read(january(7), entry, before.flock).mentions
}

// Returns what's understood from such an entry, with commas between the facts.
pub fn understood(entry: Str) -> Text {
  mentions_in(entry).map(mention => brief(mention)).join(", ")
}
