// A day's page.
import time
import extra/term_ui as ui
import extra/tui { Frame, Style }
import ./app { App }
import ./calendar

const placeholder = "Write about the day…"

pub fn show(edit app: App) {
  ui.panel(title(app), height: :fill, padding: (1, 0), () => editor(edit app))
  if ui.is_pressed(:page_up, help: "earlier") { app.turn_page(-1) }
  if ui.is_pressed(:page_down, help: "later") { app.turn_page(1) }
}

fn title(app: App) -> Text {
  age = match time.days_between(app.page, app.today) {
    0 => "today"
    1 => "yesterday"
    days if days > 1 => "{days} days ago"
    else => "still to come"
  }

  "{calendar.long_date(app.page)} · {age}"
}

fn editor(edit app: App) {
  ui.control("entry", height: :fill, has_focus => ui.with_size((columns, _) => {
    ui.on_event(event => app.type_in(event, columns))
    ui.canvas((edit frame) => draw_entry(edit frame, app, has_focus))
  }))
}

fn draw_entry(edit frame: Frame, app: App, has_focus: Bool) {
  is_empty = app.editor.text().is_empty()
  hint = tui.Run { text: if is_empty { placeholder } else { "" }, style: Style { dim: true } }
  (rows, cursor) = app.editor.visible_rows(frame.columns, frame.rows, hint: [hint])
  for row, runs in rows { frame.put_row(0, row, runs) }
  if has_focus { frame.cursor = cursor }
}
