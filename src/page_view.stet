// A day's page: its entry, what was understood from it, and the sidebar.
import time
import extra/term_ui as ui
import extra/tui { Frame, Style }
import ./app { App }
import ./calendar
import ./diary { Day }
import ./mention { Mention }
import ./reader/words
import ./sidebar
import ./wording

const placeholder = "Write about the day, as in: two brown eggs and a blue, gave six away"

pub fn show(edit app: App) {
  day = app.diary.day(app.page)
  ui.row(height: :fill, () => {
    ui.column(width: :fill, () => {
      ui.panel(title(app), height: :fill, padding: (1, 0), () => editor(edit app, day))
      ui.panel(
        "Understood",
        height: :fill,
        padding: (1, 0),
        () => understood(day, app.editor.before_cursor.size),
      )
    })

    sidebar.show(app.diary, day)
  })

  if ui.is_pressed(:page_up, help: "prev") { app.turn_page(-1) }
  if ui.is_pressed(:page_down, help: "next") { app.turn_page(1) }
  if ui.is_pressed(:char('t'), mods: :ctrl, help: "tallies") { app.show_tallies() }
  if ui.is_pressed(:char('g'), mods: :ctrl, help: "date") { app.ask_for_date() }
}

fn title(app: App) -> Text {
  age = match time.days_between(app.page, app.today) {
    0 => "today"
    1 => "yesterday"
    days if days > 1 => "{days} days ago"
    else => "still to come"
  }

  "{calendar.long_date(app.page)} · {age}"
}

fn editor(edit app: App, day: Day) {
  ui.control("entry", height: :fill, has_focus => ui.with_size((columns, _) => {
    ui.on_event(event => app.type_in(event, columns))
    ui.canvas((edit frame) => draw_entry(edit frame, app.editor, day, has_focus))
  }))
}

fn draw_entry(edit frame: Frame, entry: tui.Editor, day: Day, has_focus: Bool) {
  hint = tui.Run {
    text: if entry.text().is_empty() { placeholder } else { "" },
    style: wording.muted,
  }

  styles = day.mentions.map(mention => tui.StyledRange {
    start: mention.phrase.start,
    end: mention.phrase.end,
    style: wording.phrase_style(mention.fact),
  })

  // A later style wins, so an aside in the middle of a phrase isn't underlined with it.
  plain = words.asides(day.entry.text)
    .map(aside => tui.StyledRange { start: aside.start, end: aside.end, style: Style {} })

  (rows, cursor) = entry.visible_rows(frame.columns, frame.rows, styles + plain, [hint])
  for row, runs in rows { frame.put_row(0, row, runs) }
  if has_focus { frame.cursor = cursor }
}

// Lists what each phrase was taken to mean. A long list follows the cursor.
fn understood(day: Day, cursor: Size) {
  ui.canvas((edit frame) => {
    reached = day.mentions.count(mention => mention.phrase.start <= cursor)
    var rows = List<List<tui.Run>>(), rows_to_cursor = 0
    for index, mention in day.mentions {
      rows.append(tui.wrap(explanation(day, mention), frame.columns))
      if index < reached { rows_to_cursor = rows.size }
    }

    for row, runs in rows[max(rows_to_cursor - frame.rows, 0)..].first_items(frame.rows) {
      frame.put_row(0, row, runs)
    }
  })
}

fn explanation(day: Day, mention: Mention) -> List<tui.Run> {
  style = Style { ..wording.phrase_style(mention.fact), underline: false }
  [
    tui.Run { text: mention.phrase.text_in(day.entry.text), style },
    tui.Run { text: " → ", style: wording.muted },
    tui.Run { text: wording.meaning(mention) },
  ]
}
