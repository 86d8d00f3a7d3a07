// The help, and the box that asks which day to go to.
import extra/term_ui as ui
import extra/tui { Style }
import ./app { App }
import ./wording

const examples: List<(Text, Text)> = [
  ("Hens", "Mabel lays brown eggs. Dot (blue) arrived."),
  ("Eggs", "Two brown eggs and a blue. Five eggs, one green."),
  ("Basket", "Baked a cake with three eggs. Gave half a dozen away."),
  ("Counting", "12 eggs left. Counted the basket: 12 eggs."),
  ("Breaks", "Mabel is molting. Dot went broody. Mabel is laying again."),
  ("Leaving", "A fox got Dot. Gave Mabel to Sue."),
]

const keys: List<(Text, Text)> = [
  ("PgUp PgDn", "the day before or after"),
  ("Ctrl-G", "go to a date"),
  ("Ctrl-T", "monthly tallies, where Enter follows a link"),
  ("Ctrl-R", "the year's laying record, with each hen's share"),
  ("Tab", "move between the entry and the flock"),
  ("Ctrl-_", "undo"),
  ("Ctrl-Q", "quit. The diary is saved as you write"),
]

pub fn help(edit app: App) {
  ui.dialog("help", "Henhouse Diary", width: :fixed(74), gap: 1, () => {
    ui.text(
      "Write as you like. What's underlined was counted. Yellow means that it wasn't, and the list below the entry says why. Put [square brackets] around anything that should be left alone."
    )
    two_columns(examples)
    two_columns(keys)
    if ui.is_pressed(:escape, help: "close") or ui.is_pressed(:function(1)) { app.dialog = none }
    ui.key_help()
  })
}

fn two_columns(rows: [(Text, Text)]) {
  ui.column(
    () => for (title, text) in rows {
      ui.row(() => {
        ui.label(title, style: Style { bold: true }, width: :fixed(11))
        ui.text(text, width: :fill)
      })
    }
  )
}

pub fn go_to(edit app: App) {
  ui.dialog("go to", "Go to a date", () => {
    if ui.text_input("date", edit app.typed_date, placeholder: "{app.today}") {
      app.go_to_typed_date()
    }

    ui.text(app.date_problem, style: wording.alarm)
    if ui.is_pressed(:escape, help: "cancel") { app.dialog = none }
    ui.key_help()
  })
}
