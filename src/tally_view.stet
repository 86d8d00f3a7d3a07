// A month's tallies, beside the sentences that the selected one comes from.
import time { YearMonth }
import extra/term_ui as ui
import extra/tui { Run, Style }
import ./app { App }
import ./calendar
import ./sidebar
import ./tally { Heading, Line, Source, Tally }
import ./wording

// How much of a long sentence is shown on each side of its phrase.
const context_bytes = 120

// What a long set leaves for the panel of sentences, with its border.
const min_sentence_rows = 4

pub fn show(edit app: App) {
  month = app.tallies.month
  figures = tally.of_month(app.diary, month)
  ui.row(height: :fill, () => {
    ui.panel(
      calendar.month_name(month),
      width: :fixed(34),
      padding: (1, 0),
      () => lines(edit app, figures),
    )
    if figures.lines.get(app.tallies.line) is some(line) {
      name = title(line.heading, figures.names).trim()
      ui.with_size((columns, rows) => {
        if line.heading is :shared_by(_) { whole_set(name, columns, rows) }
        ui.panel(
          "Sentences behind “{name}”",
          height: :fill,
          padding: (1, 0),
          () => sources(edit app, line),
        )
      })
    }
  })

  if ui.is_pressed(:left, help: "prev") { app.turn_month(-1) }
  if ui.is_pressed(:right, help: "next") { app.turn_month(1) }
  if ui.is_pressed(:escape, help: "back") or ui.is_pressed(:char('t'), mods: :ctrl) {
    app.screen = :page
  }
}

fn lines(edit app: App, figures: Tally) {
  ui.label(
    "Basket: {figures.opening_basket.with_commas()} → {figures.closing_basket.with_commas()}",
    style: Style { bold: true },
  )
  ui.sparkline(eggs_by_day(figures, app.tallies.month), style: Style { color: :green })
  ui.separator()
  selected = ui.list(
    "tallies",
    figures.lines.size,
    app.tallies.line,
    index => line_row(figures.lines[index], figures.names),
  )
  app.select_line(selected)
  if not figures.lines[selected].sources.is_empty() and ui.is_pressed(:enter, help: "open") {
    ui.focus("sources")
  }
}

fn eggs_by_day(figures: Tally, month: YearMonth) -> List<Size> {
  var counts = List.filled(month.last_day().day, Size(0))
  for line in figures.lines {
    if line.heading is not :collected { continue }
    for source in line.sources { counts[source.day.entry.date.day - 1] += source.count }
  }

  counts
}

fn line_row(line: Line, names: [Text]) {
  style = if line.heading is :not_counted | :unexplained { wording.caution } else { Style {} }
  ui.row(gap: 1, () => {
    name = Run { text: title(line.heading, names), style }
    ui.styled_text(
      if line.heading is :shell(shell) {
        [Run { text: "  " }, sidebar.swatch(shell), name]
      } else {
        [name]
      },
      wraps: false,
      width: :fill,
    )
    ui.label(line.total().with_commas(), style: style)
  })
}

fn title(heading: Heading, names: [Text]) -> Text {
  match heading {
    :collected => "Eggs collected"
    :hen(name) => "  {name}"
    :shared => "  shared"
    :shared_by(layers) => "    {wording.any_of(layers, names)}"
    :unexplained => "  {wording.unexplained}"
    :found => "  {wording.found}"
    :shell(shell) => shell?.name else "color not given"
    :used => "Eggs used"
    :given => "Eggs given away"
    :arrivals => "Arrivals"
    :departures => "Departures"
    :not_counted => "Phrases not counted"
  }
}

// Shows a set in full above its sentences, since its own line may cut it short.
fn whole_set(names: Str, columns: Size, rows: Size) {
  wrapped = tui.wrap([Run { text: names }], max(columns - 4, 1))
  room = max(rows - min_sentence_rows - 2, 1)
  scrolls = wrapped.size > room
  heading = if scrolls { "Shared by (Tab to scroll)" } else { "Shared by" }
  ui.panel(heading, height: :fixed(min(wrapped.size, room) + 2), padding: (1, 0), () => {
    if scrolls {
      ui.scroll("set", () => ui.text(names))
      if ui.is_pressed(:escape, help: "back") { ui.focus("tallies") }
    } else {
      ui.text(names)
    }
  })
}

fn sources(edit app: App, line: Line) {
  if line.sources.is_empty() { return ui.label("None this month.", style: wording.muted) }
  app.tallies.source = ui.list(
    "sources",
    line.sources.size,
    app.tallies.source,
    index => source_row(line.sources[index]),
  )
  if ui.is_pressed(:enter, help: "open") { app.follow(line.sources[app.tallies.source]) }
  if ui.is_pressed(:escape, help: "back") { ui.focus("tallies") }
}

fn source_row(source: Source) {
  ui.row(gap: 1, () => {
    ui.label(calendar.day_name(source.day.entry.date), style: wording.muted, width: :fixed(6))
    ui.label(source.count.with_commas().pad_start(3), style: Style { bold: true })
    ui.styled_text(in_sentence(source), width: :fill)
  })
}

// Returns the source's phrase, in its own style, and the sentence around it.
pub fn in_sentence(source: Source) -> List<Run> {
  text = source.day.entry.text
  phrase = source.mention.phrase
  sentence = source.mention.sentence
  before = text[sentence.start..phrase.start]
  after = text[phrase.end..sentence.end]
  [
    Run {
      text: if before.size > context_bytes {
        "…{before.last_bytes(context_bytes)}"
      } else {
        before
      },
    },
    Run { text: phrase.text_in(text), style: wording.phrase_style(source.mention.fact) },
    Run {
      text: if after.size > context_bytes { "{after.first_bytes(context_bytes)}…" } else { after },
    },
  ]
}
