// How things stood on the evening of the page that's open.
import extra/term_ui as ui
import extra/tui { Style }
import ./diary { Day, Diary }
import ./wording

const width = 30

pub fn show(diary: Diary, day: Day) { ui.column(width: :fixed(width), () => basket(diary, day)) }

fn basket(diary: Diary, day: Day) {
  ui.panel("Basket", padding: (1, 0), () => {
    is_short = day.basket < 0
    ui.label(
      wording.eggs(day.basket),
      style: if is_short { wording.alarm } else { Style { bold: true } },
    )
    if is_short { ui.text("More out than came in", style: wording.caution) }

    if day.basket > 0 {
      ui.label(carton(day.basket), style: Style { color: :yellow })
    }

    // This shows a correction reaching the end of the diary.
    if diary.days.last() is some(last) and last.entry.date.is_after(day.entry.date) {
      ui.label("{wording.eggs(last.basket)} at the last entry", style: wording.muted)
    }
  })
}

// Draws the last, open carton, after a count of the full ones.
fn carton(count: Int) -> Text {
  full = (count - 1) / 12
  loose = count - 12 * full
  picture = "●".repeat(loose) + "·".repeat(12 - loose)
  if full > 0 { "{full.with_commas()} dozen + {picture}" } else { picture }
}

expect carton(12) == "●●●●●●●●●●●●"
expect carton(26) == "2 dozen + ●●··········"
