// What the screen shows, and what each key does.
import extra/term_ui as ui
import ./app { App }
import ./page_view
import ./tally_view
import ./wording

// This runs again after every key or timer, so change the state only inside a handler.
pub fn show(edit app: App) {
  match app.screen {
    :page => page_view.show(edit app)
    :tallies => tally_view.show(edit app)
  }

  if ui.is_pressed(:char('q'), mods: :ctrl, help: "quit") { ui.quit() }
  if not app.warning.is_empty() { ui.text(app.warning, style: wording.alarm) }

  ui.key_help()
}
