// How the screen puts what was understood into words and colors.
import extra/tui { Style }
import ./flock { Layers, News, Shell }
import ./mention { Fact, Mention }
import ./record { Owner }

pub const muted = Style { dim: true }
pub const caution = Style { color: :yellow }
pub const alarm = Style { color: :red, bold: true }

// The titles for eggs that aren't any hen's, wherever they're shown.
pub const unexplained = "no hen fits"
pub const found = "found by counting"

pub fn eggs(count: Int, shell: Shell? = none) -> Text {
  color = if shell is some(known) { "{known.name} " } else { "" }
  "{count.with_commas()} {color}{if count.abs() == 1 { "egg" } else { "eggs" }}"
}

pub fn hens(count: Int) -> Text { count.with_noun("hen", "hens") }

// Names a set of hens, as in "Dot or 2 unnamed".
pub fn any_of(layers: Layers, names: [Text]) -> Text {
  var parts = layers.hens.map(at => names[at])
  if layers.unnamed > 0 { parts.push("{layers.unnamed.with_commas()} unnamed") }
  parts.join(" or ")
}

// Returns the title of a line of the record.
pub fn owner_title(owner: Owner, names: [Text]) -> Text {
  match owner {
    :hen(at) => names[at]
    :unnamed => "unnamed hens"
    :unexplained => unexplained
    :found => found
  }
}

pub fn meaning(mention: Mention) -> Text {
  if mention.recount is some(recount) {
    return match mention.fact {
      :found(extra) =>
        "counted {recount.eggs.with_commas()}, so {extra.with_commas()} more collected"
      :used(missing) => "counted {recount.eggs.with_commas()}, so {missing.with_commas()} used"
      else => panic("a count only uses eggs or finds them")
    }
  }

  others = if mention.is_repeat {
    ", besides those in other phrases"
  } else if mention.is_remainder {
    ", besides these:"
  } else {
    ""
  }

  match mention.fact {
    :collected(0, _) | :used(0) | :given(0) if mention.is_remainder => if mention.is_repeat {
      "counted in other phrases"
    } else {
      "the total of these:"
    }
    :collected(count, _) if mention.is_remainder and not mention.is_repeat =>
      "{eggs(count)} collected{others}"
    :collected(count, shell) => "{eggs(count, shell)} collected{others}"
    :found(count) => "{eggs(count)} {found}"
    :used(count) => "{eggs(count)} used{others}"
    :given(count) => "{eggs(count)} given away{others}"
    :hen(name, news) => "{name} {predicate(news)}"
    :unnamed(:arrive(count)) => "{hens(count)} joined the flock"
    :unnamed(:leave(count)) => "{hens(count)} left the flock"
    :unnamed(:at_least(count)) => "the flock has at least {hens(count)}"
    :doubt(doubt) => "not counted: {doubt.advice}"
  }
}

fn predicate(news: News) -> Text {
  match news {
    :is_here => "is in the flock"
    :arrives | :is_given => "arrives"
    :comes_as(reason) => "is in the flock, and is {reason.label}"
    :returns => "is back"
    :leaves => "leaves the flock"
    :lays(some(shell)) => "lays {shell.name}"
    :lays(none) => "may lay any color"
    :stops(reason) => "is {reason.label}"
    :is_laying => "could be laying"
    :ends_molt => "is still a rooster"
    :is_no_rooster => "is a hen"
  }
}

pub fn phrase_style(fact: Fact) -> Style {
  // Only what was counted is underlined.
  claim result.underline == (fact is not :doubt(_))

  match fact {
    :collected(..) | :found(_) => Style { color: :green, underline: true }
    :used(_) | :given(_) => Style { color: :magenta, underline: true }
    :hen(..) | :unnamed(_) => Style { color: :cyan, underline: true }
    :doubt(_) => Style { ..caution, italic: true }
  }
}
