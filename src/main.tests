// These tests run the real main on a simulated machine, where waiting takes no time.
import extra/tui
import server/scenarios { HostProcess, becomes_true, read_file, start_command, write_file }

const quit = "\x11"
const page_up = "\x1b[5~"
const leave_full_screen = "\x1b[?1049l"

fn screen(window: HostProcess) -> Text {
  var pane = tui.Pane.new(80, 24, 0)
  _ = pane.push(window.terminal_output().bytes)
  pane.frame(0).text()
}

// Types the keys, and waits for the screen to show the text.
fn press(window: HostProcess, keys: Str, expected: Str) {
  window.type_text(keys)
  expect becomes_true(3s, () => screen(window).contains(expected))
}

fn open_window() -> HostProcess {
  window = start_command("diary.txt", has_terminal: true)
  press(window, "", "today")
  window
}

fn file_has(text: Str) -> Bool { read_file("diary.txt") is some(file) and file.contains(text) }

test "what's written is there the next time, however the program was stopped" with scenarios {
  scenarios.run(main, autostart: false, () => {
    first = open_window()
    first.type_text("rain{quit}")
    expect first.wait_for_exit(1s) == 0

    second = open_window()
    second.type_text(", hail\x03")
    expect second.wait_for_exit(1s) == 130

    third = open_window()
    press(third, ", sun", "rain, hail, sun")
    third.signal(:term)
    _ = third.wait_for_exit(1s)
    expect file_has("\nrain, hail, sun\n")
    expect [first, second, third].all(
      window => window.terminal_output().contains(leave_full_screen)
    )
  })
}

test "Ctrl-Q saves and quits with the help or the date box open" with scenarios {
  scenarios.run(main, autostart: false, () => {
    (keys, title) = each(("\x1bOP", "Write as you like"), ("\x07", "Go to a date"))
    windows = [open_window(), open_window()]
    for at, window in windows {
      press(window, "rain {at}{keys}", title)
      window.type_text(quit)
      expect window.wait_for_exit(1s) == 0 and file_has("rain {at}")
    }
  })
}

test "writing that's two seconds old survives a power cut" with scenarios {
  scenarios.run(main, autostart: false, () => {
    press(open_window(), "rain", "rain")
    scenarios.wait(2s)
    scenarios.power_loss()
    expect file_has("\nrain\n")
  })
}

test "a crash or a failing disk during a save never loses what was there" with scenarios {
  scenarios.run(main, autostart: false, () => {
    earlier = "# 1969-07-20\nfog\n\n"
    write_file("diary.txt", earlier)
    simulate(() => {
      window = start_command("diary.txt", has_terminal: true)
      window.type_text("rain{quit}")
      exit_code = window.wait_for_exit(60s)
      scenarios.power_loss()
      file = read_file("diary.txt") else ""
      expect file.starts_with(earlier)
      expect file.ends_with("\nrain\n\n") or file == earlier and exit_code != 0
    })
  })
}

test "two windows that write at once lose nothing" with scenarios {
  scenarios.run(main, autostart: false, () => {
    first = open_window()
    second = open_window()
    first.type_text("rain{page_up}fog{quit}")
    second.type_text("hail{page_up}{page_up}snow{quit}")
    expect first.wait_for_exit(5s) == 0 and second.wait_for_exit(5s) == 0
    expect ["rain", "fog", "hail", "snow"].all(word => file_has(word))
  })
}

test "the second window to save a day warns, and counts only its own version" with scenarios {
  scenarios.run(main, autostart: false, () => {
    (first, second) = (open_window(), open_window())
    for window in [first, second] { press(window, "\x072026-03-02\r", "Monday 2 March 2026") }
    first.type_text("Three eggs.")
    expect becomes_true(3s, () => file_has("Three eggs."))
    press(
      second,
      "Two eggs.",
      "Monday 2 March 2026 was also changed elsewhere. It has both versions.",
    )
    expect screen(second).contains("│ 2 eggs ")
    expect read_file("diary.txt") == "# 2026-03-02\nTwo eggs.\n[Written elsewhere: Three eggs.]\n\n"
  })
}

test "a file with a byte order mark and CR LF opens" with scenarios {
  scenarios.run(main, autostart: false, () => {
    write_file("diary.txt", "\u{feff}# 2026-03-01\r\nTwo eggs.\r\n")
    press(open_window(), "", "│ 2 eggs ")
  })
}

test "with no file named, the diary is in my home folder" with scenarios {
  scenarios.run(
    main,
    autostart: false,
    settings: ["HOME=/home/keeper"],
    files: [("/home/keeper/other.txt", "")],
    () => {
      window = start_command("", has_terminal: true)
      press(window, "", "today")
      window.type_text("Two eggs.{quit}")
      expect window.wait_for_exit(1s) == 0
      expect read_file("/home/keeper/henhouse-diary.txt")
        == "# {time.date(Clock.now())}\nTwo eggs.\n\n"
    },
  )
}

test "with no file named and no home folder, it says so" with scenarios {
  scenarios.run(main, autostart: false, () => {
    refused = scenarios.run_command("")
    expect refused.exit_code == 2 and refused.stderr == "henhouse: HOME: it isn't set\n"
  })
}

test "two windows that take turns on one page keep the file small" with scenarios {
  scenarios.run(main, autostart: false, () => {
    (first, second) = (open_window(), open_window())
    for _ in 0..14 {
      for (window, letter) in [(first, "x"), (second, "z")] {
        window.type_text(letter)
        scenarios.wait(1100ms)
      }

      expect (read_file("diary.txt") else "").size < 5000
    }

    expect file_has("\n{"z".repeat(14)}\n[Written elsewhere: {"x".repeat(14)}]\n\n")
  })
}

test "a file that's removed while it's open is made again in full" with scenarios {
  scenarios.run(main, autostart: false, () => {
    write_file("diary.txt", "# 1969-07-20\nfog\n")
    window = open_window()
    scenarios.remove_file("diary.txt")
    window.type_text("rain{quit}")
    expect window.wait_for_exit(1s) == 0 and file_has("fog") and file_has("rain")
  })
}

test "a file that's emptied while it's open is made again in full" with scenarios {
  scenarios.run(main, autostart: false, () => {
    write_file("diary.txt", "# 1969-07-20\nfog\n")
    window = open_window()
    write_file("diary.txt", "")
    window.type_text("rain{quit}")
    expect window.wait_for_exit(1s) == 0 and file_has("fog") and file_has("rain")
  })
}

test "a day leaves the diary only when somebody erases it" with scenarios {
  scenarios.run(main, autostart: false, () => {
    writer = open_window()
    press(writer, "{page_up}fog", "fog")
    expect becomes_true(3s, () => file_has("fog"))
    window = open_window()
    mishap = each("none", "removed", "emptied", "erased")
    if mishap == "removed" { scenarios.remove_file("diary.txt") }
    if mishap == "emptied" { write_file("diary.txt", "") }
    writer.type_text(if mishap == "erased" { "\x15{quit}" } else { quit })
    expect writer.wait_for_exit(1s) == 0

    window.type_text("rain{quit}")
    expect window.wait_for_exit(1s) == 0 and file_has("rain")
    expect file_has("fog") == (mishap != "erased")
  })
}

test "a save that fails is reported, and tried again" with scenarios {
  scenarios.run(main, autostart: false, () => {
    window = open_window()
    scenarios.set_disk_fault(:full)
    press(window, "rain", "Not saved")
    scenarios.set_disk_fault(:ok)
    expect becomes_true(3s, () => file_has("rain") and not screen(window).contains("Not saved"))
  })
}

test "writing that can't be saved is printed at the end" with scenarios {
  scenarios.run(main, autostart: false, () => {
    window = open_window()
    write_file("diary.txt", "shopping list")
    window.type_text("rain{quit}")
    expect window.wait_for_exit(1s) == 1 and screen(window).contains("rain")
    expect read_file("diary.txt") == "shopping list"
  })
}

test "it won't start on a file that isn't a diary, or without a terminal" with scenarios {
  scenarios.run(main, autostart: false, () => {
    write_file("list.txt", "shopping list")
    refused = scenarios.run_command("list.txt")
    expect refused.exit_code == 1 and refused.stderr.contains("line 1 should be a heading")
    piped = scenarios.run_command("diary.txt")
    expect piped.exit_code == 1 and piped.stderr.contains("can't use the terminal")
  })
}
