// A Session runs the view with no terminal.
import extra/tui { Frame }
import ./diary { Diary }
import ./diary_file
import ./readings
import ./testing/diaries {
  diary_of, january, june_diary, march_diary, new_diary, new_year_diary, total,
}
import ./testing/first_pages { three_hens, two_hens_and_a_loss }

const up = "\x1b[A"
const down = "\x1b[B"
const right = "\x1b[C"
const left = "\x1b[D"
const escape = "\x1b"
const tallies = "\x14"
const record = "\x12"
const go_to = "\x07"
const f1 = "\x1bOP"
const page_up = "\x1b[5~"
const page_down = "\x1b[6~"

// The program on a terminal of 80 by 24, on 7 January 2027.
type Desk { app: App, session: ui.Session }

fn Desk.new(diary: Diary = Diary.of([])) -> Desk {
  Desk { app: App.new(diary, january(7)), session: ui.Session.new((80, 24)) }
}

fn Desk.draw(edit self) -> Frame {
  @session.render((edit provider) => with ui.View = edit provider { show(edit @app) })
}

// Returns the text on the screen after these keys are typed.
fn Desk.press(edit self, keys: Str) -> Text {
  @session.send_keys(keys)
  @draw().text()
}

test "it opens on today's page, ready to write" {
  var desk = Desk.new()
  expect desk.press("").contains("Thursday 7 January 2027 · today")
  expect desk.press("quiet day\rsnow").contains("quiet day")
  expect desk.app.diary.text_on(january(7)) == "quiet day\nsnow"
}

test "each page keeps its own entry, and pages end at today" {
  var desk = Desk.new()
  screen = desk.press("snow{page_up}rain")
  expect screen.contains("Wednesday 6 January 2027 · yesterday") and not screen.contains("snow")
  expect desk.press("{page_down}{page_down}").contains("snow") and desk.app.page == january(7)
  expect desk.app.diary.text_on(january(6)) == "rain"
}

test "pages go on past today to the last entry, and no further" {
  var desk = Desk.new(diary_of([("2027-01-09", "Two eggs.")]))
  screen = desk.press(page_down.repeat(3))
  expect screen.contains("Saturday 9 January 2027 · still to come") and desk.app.page == january(9)
  expect screen.contains("│ 2 eggs ")
  expect desk.press("{go_to}2027-01-10\r").contains("That day hasn't come yet.")
}

test "Up moves through the rows of a long line, and stops at the top" {
  var desk = Desk.new()
  _ = desk.press("{"cluck ".repeat(15)}{up}{up}{up}!")
  text = desk.app.diary.text_on(january(7))
  expect text.size == 91 and text.find('!') is some(at) and at < 45
}

fn Desk.underlined(edit self) -> List<Text> {
  @draw().runs().flat_map(row => row.filter(run => run.style.underline).map(run => run.text))
}

test "what was counted is underlined as it's typed, and what wasn't is explained" {
  var desk = Desk.new()
  screen = desk.press("Sunny, 8 eggs\rgave six away\rused a few eggs")
  expect desk.underlined() == ["8 eggs", "gave six away"]
  expect screen.contains("gave six away → 6 eggs given away")
  expect screen.contains("used a few eggs → not counted: how many?")
  expect screen.contains("│ 2 eggs")
}

test "an aside in the middle of a phrase isn't underlined" {
  var desk = Desk.new()
  _ = desk.press("Gave away [not 6 [or 7] eggs] two] eggs")
  expect desk.underlined() == ["Gave away ", " two] eggs"]
}

test "the screen underlines what's recorded for each sentence" {
  var desk = Desk.new()
  desk.session.resize((140, 12))
  desk.app.diary.write(january(1), two_hens_and_a_loss)
  for (entry, underlined) in readings.underlines() {
    desk.app.diary.write(january(7), entry)
    desk.app.open(january(7))
    expect (entry, desk.underlined().join("")) == (entry, underlined)
  }
}

test "hens that are picked out, or are someone else's, are yellow and have a reason" {
  var desk = Desk.new()
  _ = desk.press("{page_up}{three_hens}{page_down}")
  screen = desk.press("All but Dot died.\rSue's hens laid 6.\r3 eggs, -5 overnight")
  expect desk.underlined() == ["3 eggs"] and screen.contains("Flock of 3")
  expect screen.contains("All but Dot died → not counted: which") and screen.contains("Name just")
  expect screen.contains("Sue's hens laid 6 → not counted: those are")
  yellow = desk.draw()
    .runs()
    .flat_map(row => row.filter(run => run.style.color == :yellow).map(run => run.text))
  expect yellow.first_items(2) == ["All but Dot died", "Sue's hens laid 6"]
}

test "all but one is yellow and has a reason, and one hen's egg is underlined by itself" {
  var desk = Desk.new()
  _ = desk.press("{page_up}{three_hens}{page_down}")
  screen = desk.press("4 eggs, all brown but one\r3 eggs, even Dot's")
  expect desk.underlined() == ["4 eggs", "3 eggs", "even Dot's"] and screen.contains("│ 7 eggs")
  expect screen.contains("all brown but one → not counted: which") and screen.contains("each color")
}

test "the basket follows a correction to an earlier page, even below zero" {
  var desk = Desk.new()
  expect desk.press("used 3 eggs").contains("More out than came in")
  screen = desk.press("{page_up}ten eggs")
  expect screen.contains("│ 10 eggs") and screen.contains("7 eggs at the last entry")
  expect desk.press(page_down).contains("│ 7 eggs")
}

test "a long list of what was understood follows the cursor" {
  var desk = Desk.new()
  for count in 1..=30 { _ = desk.press("{count} eggs. ") }
  expect desk.press("").contains("→ 30 eggs") and not desk.press("").contains("→ 1 egg ")
  expect desk.press("\x01").contains("→ 1 egg ")
}

test "the sidebar lists the flock, and says who laid" {
  var desk = Desk.new()
  screen = desk.press("{page_up}{three_hens}{page_down}a brown egg and a blue")
  expect screen.contains("Flock of 3") and screen.contains("● Mabel      brown laying")
  expect screen.contains("1 brown: shared, Mabel or") and screen.contains("1 blue: Dot")

  molting = desk.press(", Mabel is molting")
  expect molting.contains("● Mabel      brown molting") and molting.contains("1 brown: Hazel")
}

test "shared eggs name three hens at most" {
  var desk = Desk.new()
  expect desk.press("Mabel, Hazel, Dot and Pip lay brown eggs. Two brown eggs.")
    .contains("2 brown: shared by 4 hens")
  screen = desk.press(" Pip is molting.")
  expect sidebar_text(screen).contains("2 brown: shared, Mabel or Hazel or Dot ")
}

// Returns the words in the sidebar, so that it doesn't matter where its lines wrap.
fn sidebar_text(screen: Str) -> Text {
  screen.lines()
    .flat_map(line => line.char_list().last_items(33).first_items(32).map(char => "{char}"))
    .join("")
    .words()
    .list()
    .join(" ")
}

test "an egg that no laying hen fits is questioned" {
  var desk = Desk.new()
  screen = desk.press("{three_hens} Dot is broody. A blue egg and a white.")
  expect screen.contains("1 blue: is Dot laying?") and screen.contains("1 white: no hen fits")
}

test "several eggs from one hen are hers, but are questioned" {
  var desk = Desk.new()
  expect desk.press("{three_hens} Two blue eggs.").contains("2 blue: Dot (so many?)")
}

test "the flock shows a rooster as one when his molt ends" {
  var desk = Desk.new()
  _ = desk.press("{page_up}Dot lays blue. Bought a rooster named Rex. Rex is molting.{page_down}")
  screen = desk.press("Rex has finished molting. One blue egg.")
  expect screen.contains("Rex        ?     a rooster") and screen.contains("1 blue: Dot")
  expect screen.contains("Rex has finished molting → Rex is still a")
}

test "a hen is listed on the day she leaves, and not after" {
  var desk = Desk.new()
  screen = desk.press("{page_up}{three_hens} Dot died.")
  expect screen.contains("Flock of 2") and screen.contains("Dot        blue  left")
  expect not desk.press(page_down).contains("Dot")
}

// Returns the figure that's on the line with this title.
fn figure(screen: Str, title: Str) -> Text {
  row = screen.lines().first_where(line => line.contains(title))
    else panic("no {title} in {screen}")
  cell = row.split_text("│").get(1) else panic("it's in a panel")
  cell.words().last() else ""
}

test "a tally leads to its sentence, and a correction there changes it" {
  var desk = Desk.new()
  _ = desk.press("a blue egg{page_up}Rain. Two blue eggs at last.{page_up}{three_hens}")
  screen = desk.press(tallies)
  expect screen.contains("January 2027") and screen.contains("Basket: 0 → 3")
  expect figure(screen, "│   Dot") == "3" and figure(screen, "│   Mabel") == "0"

  dots = desk.press("{down}{down}{down}\r")
  expect dots.contains("Sentences behind “Dot”")
    and dots.contains("Wed  6   2 Two blue eggs at last")
  expect desk.press("\r").contains("Wednesday 6 January")
  expect desk.app.editor.before_cursor == "Rain. "

  corrected = desk.press("\x0bNo eggs{tallies}")
  expect corrected.contains("Sentences behind “Dot”") and figure(corrected, "│   Dot") == "1"
}

test "the example in README.md runs as it's shown" {
  var desk = Desk.new()
  page = desk.press("{three_hens} Mabel is molting.\rOne brown egg and a blue. Gave one to Sue.")
  expect page.contains(each("│ 1 egg ", "Flock of 3", "1 blue: Dot", "1 brown: Hazel"))
  expect first_column(desk.press(tallies))
    .contains("Eggs collected 2\nMabel 0\nHazel 1\nDot 1\nshared 0\n")
  screen = desk.press(down.repeat(3))
  expect screen.contains("Sentences behind “Dot”") and screen.contains("One brown egg and a blue")
  expect desk.press("\r\r").contains("Thursday 7 January 2027 · today")
}

test "a count says how many eggs it used, and the tallies lead back to it" {
  var desk = Desk.new(diary_of([("2026-03-01", "Dot lays blue. Collected 20 blue eggs.")]))
  screen = desk.press("{go_to}2026-03-05\rRain. 12 eggs left in the fridge.")
  expect desk.underlined() == ["12 eggs left in the fridge"] and screen.contains("│ 12 eggs  ")
  expect screen.contains("left in the fridge → counted 12,") and screen.contains("│ so 8 used")
  used = desk.press("{page_down}{tallies}{down.repeat(4)}")
  expect figure(used, "│ Eggs used") == "8" and used.contains("Thu  5   8 12 eggs left in the")
  expect desk.press("\r\r").contains("Thursday 5 March")
    and desk.app.editor.before_cursor == "Rain. "
  expect has_row(desk.press(record), "Basket: 0 → 12 · 20 collected · 8 used · 0 given away")
}

test "a count says how many eggs it found, or that it used none" {
  var desk = Desk.new()
  screen = desk.press("3 eggs left. Used 1. 2 eggs left")
  expect screen.contains("counted 3, so 3 more") and screen.contains("counted 2, so 0 used")
  expect desk.underlined() == ["3 eggs left", "Used 1", "2 eggs left"]
}

test "eggs that a count found are shown apart, and each line leads back to the count" {
  var desk = Desk.new(diary_of([("2026-03-01", "Pip lays green. Two green eggs.")]))
  page = desk.press("{go_to}2026-03-05\rRain. 12 eggs left.")
  expect page.contains("○ 10 found by counting") and not page.contains("any color")
  month = desk.press("{tallies}{down.repeat(3)}")
  expect figure(month, "│   found by counting") == "10" and figure(month, "│   Pip") == "2"
  expect desk.press("\r\r").contains("Thursday 5 March")
    and desk.app.editor.before_cursor == "Rain. "
  year = desk.press("{page_down}{record}{down}")
  expect has_row(year, "Pip 2 2 5 0 2.8") and has_row(year, "found by counting 10")
  expect desk.press("\r\r").contains("Thursday 5 March")
}

test "each figure is beside its own title" {
  var desk = Desk.new()
  _ = desk.press("{page_up}{three_hens} Got 10 brown, 20 blue and 30 green. Used 4, sold 5.")
  screen = desk.press("{page_down}Got 7 eggs. Used a few. Sold Dot and Hazel{tallies}")
  expect screen.contains("Basket: 0 → 58")
  for (title, total) in [
    ("│ Eggs collected", "67"),
    ("│   Mabel", "0"),
    ("│   Dot", "20"),
    ("│   shared", "17"),
    ("│     Mabel or Hazel  ", "10"),
    ("│     Mabel or Hazel or Dot", "7"),
    ("│   no hen fits", "30"),
    ("● brown", "10"),
    ("● blue", "20"),
    ("● green", "30"),
    ("○ color not given", "7"),
    ("│ Eggs used", "4"),
    ("│ Eggs given away", "5"),
    ("│ Arrivals", "3"),
    ("│ Departures", "2"),
    ("│ Phrases not counted", "1"),
  ] {
    expect (title, figure(screen, title)) == (title, total)
  }
}

// Returns that many names of hens, from "Henriettaaa" on.
fn hen_names(count: Size) -> List<Text> {
  List.filled_by(count, at => "Henrietta{Char(u8(97 + at / 26))}{Char(u8(97 + at % 26))}")
}

// Writes an entry in which these hens share ten eggs.
fn Desk.write_flock(edit self, names: [Text]) {
  entry = names.map(name => "{name} lays brown. ").join("") + "Ten brown eggs"
  @session.send_event(:paste(entry))
}

test "a set that's too long for its line is shown whole when it's selected" {
  var desk = Desk.new()
  names = hen_names(30)
  desk.write_flock(names)
  screen = desk.press(tallies + down.repeat(32))
  expect names.all(name => screen.contains(name)) and screen.contains("Thu  7  10 Ten brown eggs")
  expect desk.press("\r\r").contains("Thursday 7 January")
}

test "a set that's too long for the screen scrolls" {
  var desk = Desk.new()
  names = hen_names(80)
  desk.write_flock(names)
  top = desk.press(tallies + down.repeat(82))
  expect top.contains("Tab to scroll") and top.contains("Thu  7  10 Ten brown eggs")
  bottom = desk.press("\t{page_down}")
  expect names.all(name => top.contains(name) or bottom.contains(name))
  expect desk.press(escape).contains("Tab to scroll") and desk.session.focused_name() == "tallies"
}

test "tallies turn by the month, and Esc goes back to the diary" {
  var desk = Desk.new()
  expect desk.press("3 eggs{tallies}{left}").contains("December 2026")
  expect desk.press("\r").contains("None this month")
  expect figure(desk.press("{right}{right}"), "│ Eggs collected") == "3"
  _ = desk.press(escape)
  expect desk.press(", used 1").contains("│ 2 eggs")
}

// Says whether a row of the screen has just these words, however they're spaced.
fn has_row(screen: Str, expected: Str) -> Bool {
  screen.lines()
    .any(line => line.replace("│", " ").replace("┃", " ").words().list() == expected.words().list())
}

test "Ctrl-R opens the nearest year's record, and Esc goes back to the page" {
  var desk = Desk.new(march_diary())
  screen = desk.press(record)
  expect screen.contains("Laying record for 2026") and screen.contains("splits shared eggs evenly")
  expect has_row(
    screen,
    each(
      "Basket: 0 → 7 · 9 collected · 0 used · 2 given away",
      "Jan Feb Mar Apr May Jun Jul Aug Sep Oct Nov Dec",
      "0 0 9 0 0 0 0 0 0 0 0 0",
      "Hen Credited Estimate Days Off A week",
      "Mabel 0 3 5 5 4.2",
      "Hazel 1 3 10 0 2.1",
      "Dot 1 2 10 0 1.4",
      "no hen fits 1",
    ),
  )
  expect screen.contains("ctrl+q quit")
  _ = desk.press(escape)
  expect desk.press("3 eggs").contains("│ 10 eggs")
}

test "a line of the record leads to its sentence, and a correction there changes it" {
  var desk = Desk.new(march_diary())
  screen = desk.press(record)
  expect screen.contains("Sentences behind “Mabel”")
  expect has_row(screen, "1 Mar 2 eggs among 2 hens Two brown and a blue")
  expect has_row(screen, "2 Mar 3 eggs among 3 hens Three eggs")
  expect has_row(screen, "10 Mar 1 egg among 2 hens One brown egg") and not screen.contains("5 Mar")
  expect desk.press("\r{down}{down}\r").contains("Tuesday 10 March 2026")
  expect desk.app.editor.before_cursor == "Mabel is laying again. "

  corrected = desk.press("\x15{record}")
  expect has_row(corrected, "Mabel 0 2 4 6 3.5") and has_row(corrected, "Hazel 2 4 10 0 2.8")
  expect not corrected.contains("10 Mar")
}

test "each line of the record has its own sentences, and Esc leaves them first" {
  var desk = Desk.new(march_diary())
  expect has_row(desk.press("{record}{down}\r"), "5 Mar 1 egg from 1 hen One brown egg")
  expect has_row(desk.press("{down}{escape}"), "Hazel 1 3 10 0 2.1")
  expect has_row(desk.press("{down}{down}"), "10 Mar 1 egg One green egg")
  _ = desk.press("\r\r")
  expect desk.app.editor.before_cursor == "Mabel is laying again. One brown egg. "
  expect desk.press(record).contains("Sentences behind “no hen fits”")
}

test "a hen with no eggs has no sentences to open" {
  var desk = Desk.new(new_year_diary())
  expect desk.press("{record}{down}\r\r").contains("None this year")
}

test "a year of sentences scrolls" {
  var diary = Diary.of([])
  for day in 1..=31 { diary.write(january(day), "{three_hens} {day} brown eggs") }
  var desk = Desk.new(diary)
  screen = desk.press("{record}\r{down.repeat(30)}")
  expect has_row(screen, "31 Jan 31 eggs among 2 hens 31 brown eggs")
  expect desk.press("\r").contains("Sunday 31 January")
}

test "the unnamed hens have a line in the record" {
  var desk = Desk.new(june_diary())
  screen = desk.press("{record}{down}{down}")
  expect has_row(screen, "unnamed hens 0 7 4 0 12.3")
  expect has_row(screen, "1 Jun 6 eggs among 3 hens Six eggs")
}

// Returns the rows of the screen's first panel, with one space between their words.
fn first_column(screen: Str) -> Text {
  screen.lines()
    .filter_map(line => line.split_text("│").get(1).map(cell => cell.words().list().join(" ")))
    .join("\n")
}

test "eggs that no hen fits and eggs that a count found are told apart on every screen" {
  var desk = Desk.new(new_diary([
    "Dot lays blue. One blue egg. One green egg.",
    "Bought a hen. Two eggs.",
    "9 eggs left.",
  ]))
  page = sidebar_text(desk.press("{go_to}2026-03-02\r"))
  expect page.contains("2 any color: shared with the unnamed")
  expect desk.press("").contains("Flock of 2") and page.contains("1 not named yet")

  month = desk.press(tallies)
  expect first_column(month).contains(
    "Eggs collected 9\nDot 1\nshared 2\nDot or 1 unnamed 2\nno hen fits 1\nfound by counting 5\n"
  )
  expect figure(month, "color not given") == "7"

  expect first_column(desk.press(record))
    .contains("Dot 1 2 3 0 4.7\nunnamed hens 0 1 2 0 3.5\nno hen fits 1\nfound by counting 5")
  expect has_row(desk.press("{down}{down}"), "1 Mar 1 egg One green egg")
  expect has_row(desk.press(down), "3 Mar 5 eggs 9 eggs left")
}

// This is a known fault. Only the record has it right.
test "a molting rooster is taken for a hen in the sidebar and the tallies" {
  var desk = Desk.new(new_diary([
    "Dot lays blue. Bought a rooster named Rex.",
    "Rex is molting. One green egg.",
  ]))
  expect desk.press("{go_to}2026-03-02\r").contains("1 green: is Rex laying?")
  expect figure(desk.press(tallies), "│   Rex") == "0"
  year = desk.press(record)
  expect year.contains("Laying record for 2026") and not year.contains("Rex")
}

test "the record turns by the year, from the first entry's to the last's" {
  var desk = Desk.new(new_year_diary())
  screen = desk.press("{record}{right}")
  expect screen.contains("record for 2026") and screen.contains("Basket: 2 → 5")
  expect has_row(screen, "Dot 0 0 0 5 –") and has_row(screen, "Mabel (2) 2 2 2 0 7.0")
  earlier = desk.press(left)
  expect has_row(earlier, "Mabel 2 2 2 0 7.0") and not earlier.contains("Mabel (2)")
  expect desk.press(left).contains("record for 2025")
  expect desk.press(right).contains("record for 2026")
}

test "in the tallies, Ctrl-R opens their year, and Esc goes back to them" {
  var desk = Desk.new(new_year_diary())
  expect desk.press("{tallies}{left.repeat(13)}{down}{record}").contains("record for 2025")
  _ = desk.press(right)
  screen = desk.press(escape)
  expect screen.contains("December 2025") and screen.contains("Sentences behind “Mabel”")
}

test "an empty diary has nothing yet, and one with no hens says so" {
  var desk = Desk.new()
  expect desk.press("{record}{left}{right}\r").contains("There's nothing yet")
  _ = desk.press(escape)
  expect desk.press("snow{record}\r").contains("No hens this year")
}

test "the record follows a change from another window" {
  var desk = Desk.new(diary_of([("2024-05-01", "1 egg"), ("2026-05-01", "2 eggs")]))
  expect desk.press(record).contains("record for 2026")
  entries = diary_of([("2024-05-01", "1 egg"), ("2025-05-01", "3 eggs")]).entries()
  desk.app.mark_saved(diary_file.Saved { entries, clashes: [] })
  expect desk.press("").contains("Basket: 1 → 4")
  expect desk.press(left).contains("record for 2024")
}

test "thirty hens scroll, with all their columns" {
  var desk = Desk.new()
  names = hen_names(30)
  desk.write_flock(names)
  _ = desk.press(record)
  for at, name in names {
    expect has_row(
      desk.press(""),
      if at < 10 { "{name} 0 1 1 0 7.0" } else { "{name} 0 0 1 0 0.0" },
    )
    _ = desk.press(down)
  }
}

test "the largest counts are shown whole" {
  var desk = Desk.new(diary_of([
    ("2026-01-01", "Bought 1000000 hens. Dot lays blue."),
    ("2026-12-31", "Collected 1000000 eggs. Got 1000000 more eggs."),
  ]))
  screen = desk.press(record)
  expect has_row(screen, "unnamed hens 0 1,999,998 364,999,635 0 0.0")
  expect has_row(screen, "Aug Sep Oct Nov Dec") and has_row(screen, "0 0 0 0 2,000,000")
}

test "Ctrl-G goes to a date that has come" {
  var desk = Desk.new()
  expect desk.press("{go_to}2026-02-30\r").contains("Write a date like 2027-01-07")
  expect desk.press("\x152027-01-08\r").contains("That day hasn't come yet")
  expect desk.press("\x152024-02-29\rleap").contains("Thursday 29 February 2024")
  expect desk.press("{go_to}\r").contains("· today")
  expect desk.app.diary.entries().map(entry => entry.text) == ["leap"]
}

test "the help fits the screen, and so does the line of keys" {
  var desk = Desk.new()
  expect desk.press("").contains("ctrl+q quit")
  help = desk.press(f1)
  expect help.contains("Write as you like") and help.contains("close")
  expect help.contains("Counting   12 eggs left.")
  expect help.contains("Ctrl-R     the year's laying record")
  expect not desk.press(escape).contains("Write as you like")
  expect desk.press("3 eggs{tallies}").contains("ctrl+q quit")
}

type Extent = Int where 0 <= it <= 100
type Step = key(u8) | write(Text) | sample | resize(Extent, Extent)

test "no keys or sizes part the editor from the diary, or stop Ctrl-Q" (steps: List<Step>) {
  keys = [
    up,
    down,
    left,
    right,
    page_up,
    page_down,
    escape,
    tallies,
    record,
    go_to,
    f1,
    "\r",
    "\t",
    "\x7f",
    "\x15",
    "\x1f",
  ]
  var desk = Desk.new()
  for step in steps.first_items(40) {
    match step {
      :key(choice) => desk.session.send_keys(keys[choice % keys.size])
      :write(text) => desk.session.send_event(:paste(text))
      :sample => desk.session.send_event(:paste(" {three_hens} 2 brown, used a few. "))
      :resize(columns, rows) => desk.session.resize((columns, rows))
    }

    _ = desk.draw()
    typed = desk.app.editor.text()
    expect desk.app.diary.text_on(desk.app.page) == if typed.is_blank() { "" } else { typed[..] }
  }

  _ = desk.press("\x11")
  expect desk.session.has_quit()
}
