// henhouse [FILE]
//
// A diary editor that keeps count of a flock and its eggs.
import cli
import io
import screen_io { ScreenIo }
import settings
import system
import terminal
import time { Date }
import zone { Zone }
import extra/term_ui as ui
import ./app { App }
import ./diary { Diary, Entry }
import ./diary_file
import ./view

// Opens a henhouse diary, and saves it as you write.
data Options {
  file: cli.File?,  // the diary, which is ~/henhouse-diary.txt if you name none
}

Options is cli.Cli { file as "FILE" }

// The diary is only ever replaced whole, by one function.
claim never uses files except [files.read, diary_file.save]

// How long the program has to finish after a signal such as SIGTERM.
const time_to_stop = 5s
const save_interval = 1s

type Failure { message: LogLine }

fn diary_path(options: Options) -> Path {
  if options.file is some(file) { return file.path() }
  settings.path("HOME/henhouse-diary.txt") else fail settings.invalid("HOME", "it isn't set")
}

fn today(local: Zone) -> Date { local.to_local(Clock.now()).date }

fn save_changes(path: Path, edit app: App) {
  if not app.unsaved.is_empty() {
    app.mark_saved(diary_file.save(path, app.changes(), app.diary.entries()))
  }
}

// After a save fails, the keeper can go on writing, and it's tried again.
fn keep_up(path: Path, local: Zone, edit app: App) {
  if ui.every("save", save_interval) {
    app.today = today(local)
    save_changes(path, edit app) catch e { app.warning = "Not saved: {e}" }
  }
}

fn run(path: Path, local: Zone) -> ui.Ending {
  entries = diary_file.load(path) catch e { fail Failure { message: "can't read the diary: {e}" } }
  var app = App.new(Diary.of(entries), today(local))
  (ending, received) = terminal.full_screen(time_to_stop, screen => with ScreenIo = screen.io() {
    ui.run(edit app, (edit draft, edit provider) => with ui.View = edit provider {
      view.show(edit draft)
      keep_up(path, local, edit draft)
    })
  }) catch e {
    save_or_print(path, edit app)
    fail Failure { message: "can't use the terminal: {e}" }
  }

  // If a signal stopped the program, it exits by that signal once main has returned.
  if received is some(signal) { Signals.exit_with_signal(signal) }
  save_or_print(path, edit app)
  ending
}

fn save_or_print(path: Path, edit app: App) {
  save_changes(path, edit app) catch e {
    unsaved = app.changes().map(change => Entry { date: change.date, text: change.after })
    Console.print(diary_file.encode(unsaved))
    fail Failure { message: "can't save the diary, so the changed days are printed above: {e}" }
  }
}

fn main() -> u8 {
  options = cli.read<Options>("henhouse") catch e { return cli.report(e) }
  path = diary_path(options) catch e { return io.report(2, "henhouse: {e}") }
  local = zone.local(system.time_zone()) catch e { return io.report(2, "henhouse: {e}") }
  ending = run(path, local) catch failure { return io.report(1, "henhouse: {failure.message}") }
  match ending {
    :quit => 0
    :interrupted => 130  // as a shell reports Ctrl-C
  }
}
