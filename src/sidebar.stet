// How things stood on the evening of the page that's open.
import time { Date }
import extra/term_ui as ui
import extra/tui { Run, Style }
import ./diary { Day, Diary, eggs_of_color }
import ./flock { Hen, Shell }
import ./wording

const width = 34

// Shared eggs name this many hens at most.
const max_names = 3

pub fn show(diary: Diary, day: Day) {
  ui.column(width: :fixed(width), () => {
    basket(diary, day)
    who_laid(day)
    flock_list(day)
  })
}

fn basket(diary: Diary, day: Day) {
  ui.panel("Basket", padding: (1, 0), () => {
    is_short = day.basket < 0
    ui.label(
      wording.eggs(day.basket),
      style: if is_short { wording.alarm } else { Style { bold: true } },
    )
    if is_short { ui.text("More out than came in", style: wording.caution) }

    if day.basket > 0 {
      ui.label(carton(day.basket), style: Style { color: :yellow })
    }

    // This shows a correction reaching the end of the diary.
    if diary.days.last() is some(last) and last.entry.date.is_after(day.entry.date) {
      ui.label("{wording.eggs(last.basket)} at the last entry", style: wording.muted)
    }
  })
}

// Draws the last, open carton, after a count of the full ones.
fn carton(count: Int) -> Text {
  full = (count - 1) / 12
  loose = count - 12 * full
  picture = "●".repeat(loose) + "·".repeat(12 - loose)
  if full > 0 { "{full.with_commas()} dozen + {picture}" } else { picture }
}

fn who_laid(day: Day) {
  claim before layers(shown, shell, count) {
    identical(shown, day) and count == eggs_of_color(day.mentions, shell)
  }

  counts = day.collected_by_shell()
  found = day.mentions.sum(mention => if mention.fact is :found(count) { count } else { 0 })
  if counts.is_empty() and found == 0 { return }
  ui.panel("Who laid", padding: (1, 0), () => {
    for shell, count in counts {
      ui.styled_text([
        swatch(shell),
        Run { text: "{count.with_commas()} {shell?.name else "any color"}: " },
        layers(day, shell, count),
      ])
    }

    if found > 0 {
      ui.styled_text([swatch(none), Run { text: "{found.with_commas()} {wording.found}" }])
    }
  })
}

fn layers(day: Day, shell: Shell?, count: Int) -> Run {
  // A hen's name is in bold exactly when she's credited.
  claim match day.flock.credit(shell, day.entry.date) {
    :hen(at) => result.style.bold and result.text.starts_with(day.flock.hens[at].name)
    :shared => not result.style.bold and result.text.starts_with("shared")
    :unexplained => result.style == wording.caution
  }

  hens = day.flock.hens
  date = day.entry.date
  match day.flock.credit(shell, date) {
    // A hen lays once a day at most, so these may be old eggs, or the diary may be behind.
    :hen(at) if count > 1 => Run { text: "{hens[at].name} (so many?)", style: Style { bold: true } }
    :hen(at) => Run { text: hens[at].name, style: Style { bold: true } }
    :shared if day.flock.had_unnamed(date) => Run { text: "shared with the unnamed" }
    :shared => {
      names = hens.filter(hen => hen.could_lay(shell, date)).map(hen => hen.name)
      Run {
        text: if names.size <= max_names {
          "shared, {names.join(" or ")}"
        } else {
          "shared by {names.size} hens"
        },
      }
    }
    :unexplained => {
      // It's a known fault that this may ask whether a molting rooster is laying.
      resting = hens.first_where(
        hen => hen.was_here(date)
          and hen.matches(shell)
          and hen.kind() is :hen | :rooster_on_other_break
      )
      text = if resting is some(hen) { "is {hen.name} laying?" } else { wording.unexplained }
      Run { text, style: wording.caution }
    }
  }
}

fn flock_list(day: Day) {
  date = day.entry.date
  hens = day.flock.hens.filter(hen => hen.was_here(date))
  ui.panel("Flock of {day.flock.size().with_commas()}", height: :fill, padding: (1, 0), () => {
    if day.flock.unnamed > 0 {
      ui.text("{day.flock.unnamed.with_commas()} not named yet", style: wording.caution)
    }

    if hens.is_empty() {
      ui.text("Write who lives here, as in: Mabel lays brown eggs.", style: wording.muted)
    }

    ui.scroll_list("flock", hens.size, index => hen_row(hens[index], date))
  })
}

fn hen_row(hen: Hen, date: Date) {
  ui.row(gap: 1, () => {
    ui.styled_text([swatch(hen.shell), Run { text: hen.name }], wraps: false, width: :fill)
    ui.label(hen.shell?.name else "?", style: wording.muted, width: :fixed(5))
    status = if hen.left_on is not none { "left" } else { hen.on_break?.label else "laying" }
    ui.label(status, style: Style { dim: not hen.could_lay(none, date) }, width: :fixed(10))
  })
}

table shell_color(shell: Shell) -> u8 {
  :white => 255
  :cream => 223
  :brown => 137
  :pink  => 217
  :blue  => 117
  :green => 108
}

pub fn swatch(shell: Shell?) -> Run {
  known = shell else return Run { text: "○ " }
  Run { text: "● ", style: Style { color: :numbered(shell_color(known)) } }
}

expect carton(12) == "●●●●●●●●●●●●"
expect carton(26) == "2 dozen + ●●··········"
