// A Session runs the view with no terminal.
import extra/tui { Frame }
import ./diary { Diary }
import ./helpers { january }

const up = "\x1b[A"
const page_up = "\x1b[5~"
const page_down = "\x1b[6~"

// The program on a terminal of 80 by 24, on 7 January 2027.
type Desk { app: App, session: ui.Session }

fn Desk.new() -> Desk {
  Desk { app: App.new(Diary.of([]), january(7)), session: ui.Session.new((80, 24)) }
}

fn Desk.draw(edit self) -> Frame {
  @session.render((edit provider) => with ui.View = edit provider { show(edit @app) })
}

// Returns the text on the screen after these keys are typed.
fn Desk.press(edit self, keys: Str) -> Text {
  @session.send_keys(keys)
  @draw().text()
}

test "it opens on today's page, ready to write" {
  var desk = Desk.new()
  expect desk.press("").contains("Thursday 7 January 2027 · today")
  expect desk.press("quiet day\rsnow").contains("quiet day")
  expect desk.app.diary.text_on(january(7)) == "quiet day\nsnow"
}

test "each page keeps its own entry, and pages end at today" {
  var desk = Desk.new()
  screen = desk.press("snow{page_up}rain")
  expect screen.contains("Wednesday 6 January 2027 · yesterday") and not screen.contains("snow")
  expect desk.press("{page_down}{page_down}").contains("snow") and desk.app.page == january(7)
  expect desk.app.diary.text_on(january(6)) == "rain"
}

test "Up moves through the rows of a long line, and stops at the top" {
  var desk = Desk.new()
  _ = desk.press("{"cluck ".repeat(15)}{up}{up}{up}!")
  text = desk.app.diary.text_on(january(7))
  expect text.size == 91 and text.find('!') is some(at) and at < 45
}
