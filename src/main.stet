// henhouse
//
// A diary editor that keeps count of a flock and its eggs.
import cli
import io
import screen_io { ScreenIo }
import system
import terminal
import zone { Zone }
import extra/term_ui as ui
import ./app { App }
import ./diary { Diary }
import ./view

// Opens a henhouse diary.
data Options is cli.Cli {}

// How long the program has to finish after a signal such as SIGTERM.
const time_to_stop = 5s

// Takes over the terminal, runs the view until it ends, and then puts the terminal back.
fn run_on_screen(edit app: App, local: Zone) -> ui.Ending {
  (ending, received) = terminal.full_screen(time_to_stop, screen => with ScreenIo = screen.io() {
    ui.run(edit app, (edit draft, edit provider) => with ui.View = edit provider {
      if ui.every("date", 1m) { draft.today = local.to_local(Clock.now()).date }
      view.show(edit draft)
    })
  })

  // If a signal stopped the program, it exits by that signal once main has returned.
  if received is some(signal) { Signals.exit_with_signal(signal) }
  ending
}

fn main() -> u8 {
  _ = cli.read<Options>("henhouse") catch e { return cli.report(e) }
  local = zone.local(system.time_zone()) catch e { return io.report(2, "henhouse: {e}") }
  var app = App.new(Diary.new(), local.to_local(Clock.now()).date)
  ending = run_on_screen(edit app, local) catch e {
    return io.report(1, "henhouse: can't use the terminal: {e}")
  }

  match ending {
    :quit => 0
    :interrupted => 130  // as a shell reports Ctrl-C
  }
}
