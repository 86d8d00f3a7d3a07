// How the screen puts what was understood into words and colors.
import extra/tui { Style }
import ./flock { News, Shell }
import ./mention { Fact, Mention }

pub const muted = Style { dim: true }
pub const caution = Style { color: :yellow }
pub const alarm = Style { color: :red, bold: true }

pub fn eggs(count: Int, shell: Shell? = none) -> Text {
  color = if shell is some(known) { "{known.name} " } else { "" }
  "{count.with_commas()} {color}{if count.abs() == 1 { "egg" } else { "eggs" }}"
}

fn hens(count: Int) -> Text { count.with_noun("hen", "hens") }

pub fn meaning(mention: Mention) -> Text {
  match mention.fact {
    :collected(0, _) if mention.is_remainder => "the total of these:"
    :collected(count, _) if mention.is_remainder => "{eggs(count)} collected, besides these:"
    :collected(count, shell) => "{eggs(count, shell)} collected"
    :used(count) => "{eggs(count)} used"
    :given(count) => "{eggs(count)} given away"
    :hen(name, news) => "{name} {predicate(news)}"
    :unnamed(:arrive(count)) => "{hens(count)} joined the flock"
    :unnamed(:leave(count)) => "{hens(count)} left the flock"
    :unnamed(:at_least(count)) => "the flock has at least {hens(count)}"
    :doubt(doubt) => "not counted: {doubt.advice}"
  }
}

fn predicate(news: News) -> Text {
  match news {
    :is_here => "is in the flock"
    :arrives => "arrives"
    :comes_as(reason) => "is in the flock, and is {reason.label}"
    :returns => "is back"
    :leaves => "leaves the flock"
    :lays(some(shell)) => "lays {shell.name}"
    :lays(none) => "may lay any color"
    :stops(reason) => "is {reason.label}"
    :is_laying => "could be laying"
  }
}

pub fn phrase_style(fact: Fact) -> Style {
  // Only what was counted is underlined.
  claim result.underline == (fact is not :doubt(_))

  match fact {
    :collected(..) => Style { color: :green, underline: true }
    :used(_) | :given(_) => Style { color: :magenta, underline: true }
    :hen(..) | :unnamed(_) => Style { color: :cyan, underline: true }
    :doubt(_) => Style { ..caution, italic: true }
  }
}
