// What the screen shows, and what each key does.
import extra/term_ui as ui
import ./app { App }
import ./dialogs
import ./page_view
import ./record_view
import ./tally_view
import ./wording

// A dialog hides the shortcuts outside it, so the key is taken before any widget gets it. The
// shortcut puts it in the line of keys.
fn quit_key() {
  _ = ui.is_pressed(:char('q'), mods: :ctrl, help: "quit")
  ui.intercept_keys(event => {
    if event is not :key(:char('q'), :ctrl) { return false }
    ui.quit()
    true
  })
}

// This runs again after every key or timer, so change the state only inside a handler.
pub fn show(edit app: App) {
  match app.screen {
    :page => page_view.show(edit app)
    :tallies => tally_view.show(edit app)
    :record => record_view.show(edit app)
  }

  // The line of keys has no room for this one at 80 columns, so it's only in the help.
  if app.screen is not :record and ui.is_pressed(:char('r'), mods: :ctrl) { app.show_record() }
  if ui.is_pressed(:function(1), help: "help") { app.dialog = :help }
  quit_key()
  if not app.warning.is_empty() { ui.text(app.warning, style: wording.alarm) }

  ui.key_help()

  match app.dialog {
    some(:help) => dialogs.help(edit app)
    some(:go_to) => dialogs.go_to(edit app)
    none => {}
  }
}
