// A year's laying record, above the sentences that the selected line comes from.
import time
import extra/term_ui as ui
import extra/tui { Style }
import ./app { App }
import ./calendar
import ./record { Clutch, Line, Record }
import ./tally_view
import ./wording

const figure_titles = ["Credited", "Estimate", "Days", "Off", "A week"]

pub fn show(edit app: App) {
  if record.of_year(app.diary, app.record.year) is some(figures) {
    summary(figures)
    ui.with_size((_, rows) => hens_and_sentences(edit app, figures, rows))
  } else {
    ui.panel("Laying record", height: :fill, padding: (1, 0), () => {
      ui.text("There's nothing yet. Write an entry first.", style: wording.muted)
    })
  }

  if ui.is_pressed(:left, help: "prev") { app.turn_year(-1) }
  if ui.is_pressed(:right, help: "next") { app.turn_year(1) }
  if ui.is_pressed(:escape, help: "back") { app.screen = app.before_record }
}

fn summary(figures: Record) {
  ui.panel("Laying record for {figures.year}", padding: (1, 0), () => {
    totals = [
      "Basket: {figures.opening_basket.with_commas()} → {figures.closing_basket.with_commas()}",
      "{figures.collected.with_commas()} collected",
      "{figures.used.with_commas()} used",
      "{figures.given.with_commas()} given away",
    ]
    ui.text(totals.join(" · "), style: Style { bold: true })
    ui.with_size(height: :fit, (columns, _) => months(figures.collected_by_month, columns))
  })
}

// Puts each month's eggs under its name, on as many rows as they need.
fn months(counts: [Int], columns: Size) {
  width = max(counts.map(count => count.with_commas().size).max() else 0, 4) + 1
  per_row = max(columns / width, 1)
  for first in 0..counts.size by per_row {
    var names = "", eggs = ""
    for month in first..min(first + per_row, counts.size) {
      names.add(time.month_names[month][..3].pad_start(width))
      eggs.add(counts[month].with_commas().pad_start(width))
    }

    ui.label(names, style: wording.muted)
    ui.label(eggs)
  }
}

fn hens_and_sentences(edit app: App, figures: Record, rows: Size) {
  // The table's border and titles take three rows. A long one leaves a third of the room.
  ui.panel(
    "Hens · an estimate splits shared eggs evenly",
    height: :fixed(min(figures.lines.size + 3, rows * 2 / 3)),
    padding: (1, 0),
    () => lines(edit app, figures),
  )
  line = figures.lines.get(app.record.line) else return
  ui.panel(
    "Sentences behind “{wording.owner_title(line.owner, figures.names)}”",
    height: :fill,
    padding: (1, 0),
    () => sentences(edit app, figures.clutches_behind(line.owner)),
  )
}

fn lines(edit app: App, figures: Record) {
  if figures.lines.is_empty() { return ui.label("No hens this year.", style: wording.muted) }
  columns = [ui.TableColumn { title: "Hen" }]
    + figure_titles.map(title => ui.TableColumn { title, width: :fit, align: :right })
  selected = ui.table_list(
    "record",
    columns,
    figures.lines.size,
    app.record.line,
    (row, column) => {
      line = figures.lines[row]
      style = if line.owner is :unexplained { wording.caution } else { Style {} }
      if column == 0 {
        ui.label(wording.owner_title(line.owner, figures.names), style: style)
      } else {
        ui.label(cells(line)[column - 1], style: style, align: :right)
      }
    },
  )

  app.select_record_line(selected)
  has_sentences = not figures.clutches_behind(figures.lines[selected].owner).is_empty()
  if has_sentences and ui.is_pressed(:enter, help: "open") { ui.focus("sentences") }
}

// Returns what goes under each of `figure_titles`.
fn cells(line: Line) -> List<Text> {
  if line.owner is :unexplained | :found { return ["", line.estimate.with_commas(), "", "", ""] }
  rate = if line.tenths_a_week() is some(tenths) {
    "{(tenths / 10).with_commas()}.{tenths % 10}"
  } else {
    "–"
  }

  [line.credited, line.estimate, line.days, line.off].map(count => count.with_commas()) + [rate]
}

fn sentences(edit app: App, clutches: [Clutch]) {
  if clutches.is_empty() { return ui.label("None this year.", style: wording.muted) }
  app.record.source =
    ui.list("sentences", clutches.size, app.record.source, index => sentence_row(clutches[index]))
  if ui.is_pressed(:enter, help: "open") { app.follow(clutches[app.record.source].source) }
  if ui.is_pressed(:escape, help: "back") { ui.focus("record") }
}

fn sentence_row(clutch: Clutch) {
  eggs = wording.eggs(clutch.source.count)
  sharing = match clutch.origin {
    :laid(laying) if laying.hen_count == 1 => "{eggs} from 1 hen"
    :laid(laying) => "{eggs} among {wording.hens(laying.hen_count)}"
    :unexplained | :found => eggs
  }

  ui.row(gap: 1, () => {
    ui.label(calendar.short_date(clutch.source.day.entry.date), style: wording.muted)
    ui.label(sharing.pad_end(21), style: Style { bold: true })
    ui.styled_text(tally_view.in_sentence(clutch.source), width: :fill)
  })
}
