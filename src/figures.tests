// Writes and corrects generated entries, and compares every figure with the plain model's.
import time { Date, YearMonth }
import extra/term_ui as ui
import ./diary { Diary }
import ./model { Color, Event, Model }
import ./record { Record }
import ./sidebar
import ./tally { Heading, Source }
import ./testing/diaries { january }
import ./wording
import ./year_model { Row, YearModel }

// Some days are in January, and some in February.
type DayIndex = Int where 0 <= it <= 5

data Told { event: Event, wording: u8, ending: u8 }
data Write { day: DayIndex, page: List<Told> }

// An entry, and where the words for each of its events begin.
data Page {
  text: Text = "",
  events: List<Event> = [],
  times: List<Text?> = [],
  starts: List<Size> = [],
}

// A figure's name, a day, and the position of one of that day's events.
type Link = (Text, Date, Int)

fn date_of(day: Int) -> Date { january(29).plus_days(day) else panic("it's in 2027") }

fn page_of(story: [Told]) -> Page {
  var page = Page {}
  for told in story {
    page.starts.push(page.text.size)
    page.events.push(told.event)
    page.times.push(model.time_of(told.event, told.wording))
    page.text.add(model.sentence(told.event, told.wording) + [". ", "\n", "! "][told.ending % 3])
  }

  page
}

fn name_of(heading: Heading, names: [Text]) -> Text {
  match heading {
    :hen(name) => name
    :shared_by(layers) => "set: {wording.any_of(layers, names)}"
    :shell(shell) => shell?.name else "any color"
    else => "{heading}"
  }
}

fn check_figures(diary: Diary, pages: [Page]) {
  var plain = Model.new(), expected = Map<Link, Int>()
  for day, page in pages {
    plain.live_through(page.events, page.times)
    evening = diary.day(date_of(day))
    expect (page.text, evening.basket, evening.flock.size())
      == (page.text, plain.basket, plain.size())
    for (figure, event), count in plain.figures_today {
      expected[(figure, date_of(day), event)] = count
    }
  }

  var found = Map<Link, Int>()
  for month in [date_of(0).year_month(), date_of(5).year_month()] {
    figures = tally.of_month(diary, month)
    eve = month.first_day().plus_days(-1) else panic("it's in 2026 or 2027")
    expect figures.opening_basket == diary.day(eve).basket
    expect figures.closing_basket == diary.day(month.last_day()).basket
    for line in figures.lines {
      for source in line.sources {
        check_link(source, line.heading, month)
        date = source.day.entry.date
        starts = pages[time.days_between(date_of(0), date)].starts
        event = starts.count(start => start <= source.mention.phrase.start) - 1
        if line.heading is not :not_counted {
          found.get_or_insert(
            (name_of(line.heading, figures.names), date, event),
            0,
          ) += source.count
        }
      }
    }
  }

  expect found == expected
}

// A figure about eggs links to a phrase in that month that has its number in it, or that counts
// the basket.
fn check_link(source: Source, heading: Heading, month: YearMonth) {
  expect source.day.entry.date.year_month() == month
  if heading is :arrivals | :departures | :not_counted or source.mention.is_remainder { return }
  if source.mention.recount is not none { return }
  expect source.mention.phrase.text_in(source.day.entry.text)
    .words()
    .any(
      word => word == "{source.count}"
        or word == model.number_words[source.count]
        or source.count == 1 and word is "a" | "an"
    )
}

test "the figures match the model after every correction" (writes: List<Write>) {
  var diary = Diary.of([]), pages = List.filled(6, Page {})
  for write in writes {
    pages[write.day] = page_of(write.page)
    diary.write(date_of(write.day), pages[write.day].text)
    check_figures(diary, pages)
    expect diary == Diary.of(diary.entries())
  }
}

// A generated diary soon has unnamed hens, and then nothing is credited.
test "they match it when every hen has a name" (stories: [List<Told>; 6]) {
  var diary = Diary.of([]), pages = List<Page>()
  for day, story in stories {
    pages.push(page_of(story.filter(told => told.event is not :buy_hens(_) | :count_hens(_))))
    diary.write(date_of(day), pages[day].text)
  }

  check_figures(diary, pages)
  check_sidebars(diary, pages)
}

fn check_sidebars(diary: Diary, pages: [Page]) {
  var plain = Model.new(), session = ui.Session.new((40, 30))
  for day, page in pages {
    plain.live_through(page.events, page.times)
    screen = session
      .render((edit provider) => with ui.View = edit provider {
        sidebar.show(diary, diary.day(date_of(day)))
      })
      .text()
    expect screen.contains("│ {plain.basket.with_commas()} egg")
      and screen.contains("Flock of {plain.size()} ")
    expect screen.contains("found by counting") == (plain.found_today > 0)
    expect plain.found_today == 0
      or screen.contains(" {plain.found_today.with_commas()} found by counting")
    colors: List<Color?> = [:brown, :blue, none]
    for color in colors {
      count = plain.eggs_today.sum(egg => if egg.color == color { egg.count } else { 0 })
      label = " {color?.name else "any color"}: "
      expect screen.contains(label) == (count > 0)
      if count == 0 { continue }
      layers: List<Text> = match plain.layer(color) {
        "unexplained" => ["no hen fits", "is "]
        layer => [layer]
      }

      expect layers.any(layer => screen.contains(" {count.with_commas()}{label}{layer}"))
    }
  }
}

test "the sidebar matches the model" (stories: [List<Told>; 6]) {
  var diary = Diary.of([])
  pages = stories.map(story => page_of(story))
  for day, page in pages { diary.write(date_of(day), page.text) }
  check_sidebars(diary, pages)
}

// These are days after 26 December 2026. They have gaps between them, and one is over the new year.
const entry_days = [0, 1, 4, 8, 9, 12]

fn rows_of(figures: Record) -> List<Row> {
  figures.lines.map(line => {
    var eggs = Map<(Date, Int), Int>()
    for clutch in figures.clutches_behind(line.owner) {
      hen_count = if clutch.origin is :laid(laying) { laying.hen_count } else { 0 }
      eggs.get_or_insert((clutch.source.day.entry.date, hen_count), 0) += clutch.source.count
    }

    Row {
      title: wording.owner_title(line.owner, figures.names),
      credited: line.credited,
      estimate: line.estimate,
      days: line.days,
      off: line.off,
      eggs,
    }
  })
}

fn check_records(stories: [List<Told>]) {
  start = Date { year: 2026, month: 12, day: 26 }
  var diary = Diary.of([]), pages = Map<Date, Page>()
  for at, story in reverse stories {
    if story.is_empty() { continue }
    date = start.plus_days(entry_days[at]) else panic("it's in 2026 or 2027")
    pages[date] = page_of(story)
    diary.write(date, page_of(story).text)
  }

  first = pages.keys().min() else return
  last = pages.keys().max() else return
  var plain = Model.new()
  for year in first.year..=last.year {
    figures = record.of_year(diary, year) else panic("it has entries")
    expect figures.opening_basket == plain.basket
    var expected = YearModel.new(), totals = Map<Text, Int>(), by_month = List.filled(12, 0)
    for date in first.through(last).filter(each => each.year == year) {
      page = pages.get(date) else Page {}
      plain.live_through(page.events, page.times)
      expected.add_day(date, plain)
      by_month[date.month - 1] += plain.eggs_today.sum(egg => egg.count) + plain.found_today
      for (figure, _), count in plain.figures_today { totals.get_or_insert(figure, 0) += count }
    }

    expect rows_of(figures) == expected.rows()
    expect figures.closing_basket == plain.basket and figures.collected_by_month == by_month
    expect [figures.collected, figures.used, figures.given][..]
      == ["collected", "used", "given"].map(figure => totals.get(figure) else 0)[..]
  }
}

test "each year's record matches the model" (stories: [List<Told>; 6]) {
  check_records(stories)
  check_records(
    stories.map(story => story.filter(told => told.event is not :buy_hens(_) | :count_hens(_)))
  )
}
