// Writes and corrects generated entries, and compares every figure with a plain model of the spec.
// The model never reads text: it's given the events that the sentences were made from.
import time { Date }
import ./diary { Diary }
import ./helpers { january }
import ./tally

type Who = mabel | hazel | olive
type Color = brown | blue
type Few = Int where 1 <= it <= 12

// Some days are in January, and some in February.
type DayIndex = Int where 0 <= it <= 5

type Event =
  | collect(Few, Color?)
  | use(Few)
  | give(Few)
  | arrive(Who, Color?)
  | leave(Who)
  | molt(Who)
  | resume(Who)
  | chatter

data Write { day: DayIndex, events: List<Event> }

table name_of(who: Who) -> Str {
  :mabel => "Mabel"
  :hazel => "Hazel"
  :olive => "Olive"
}

fn date_of(day: Int) -> Date { january(29).plus_days(day) else panic("it's in 2027") }

fn sentence(event: Event) -> Text {
  match event {
    :collect(count, some(color)) => "Collected {count} {color.name} eggs"
    :collect(count, none) => "We got {count} eggs"
    :use(count) => "Baked a cake with {count} eggs"
    :give(count) => "Gave {count} away"
    :arrive(who, some(color)) => "{name_of(who)} arrived, and she lays {color.name} eggs"
    :arrive(who, none) => "{name_of(who)} arrived"
    :leave(who) => "A fox got {name_of(who)}"
    :molt(who) => "{name_of(who)} is molting"
    :resume(who) => "{name_of(who)} is laying again"
    :chatter => "Cleaned the coop at 6"
  }
}

data ModelHen {
  color: Color? = none,
  is_here: Bool = true,
  is_resting: Bool = false,
  laid_today: Bool = false,
  left_today: Bool = false,
}

// `laid_by` has the figures for each month and each name, "shared" and "unexplained".
data Model {
  hens: Map<Who, ModelHen> = Map(),
  // Today's hens whose names have gone to newcomers.
  replaced: List<(Who, ModelHen)> = [],
  basket: Int = 0,
  laid_by: Map<(Int, Text), Int> = Map(),
}

fn Model.live_through(edit self, month: Int, events: [Event]) {
  for _, edit hen in @hens { (hen.laid_today, hen.left_today) = (false, false) }
  @replaced = []
  for event in events { @apply(event) }
  for event in events {
    :collect(count, color) = event else continue
    possible = (@hens.map((who, hen) => (who, hen)) + @replaced).filter_map(((who, hen)) => {
      is_laying = (hen.is_here or hen.left_today) and (hen.laid_today or not hen.is_resting)
      if is_laying and (color is none or hen.color is none or hen.color == color) {
        who
      } else {
        none
      }
    })

    layer = match possible {
      [] => "unexplained"
      [who] => name_of(who)
      else => "shared"
    }

    @laid_by.get_or_insert((month, layer), 0) += count
  }
}

fn Model.apply(edit self, event: Event) {
  match event {
    :collect(count, _) => @basket += count
    :use(count) | :give(count) => @basket -= count
    :arrive(who, color) => {
      edit hen = @hens.get_or_insert(who, ModelHen {})
      if not hen.is_here { @replaced.push((who, replace(edit hen, ModelHen {}))) }
      hen.color = color else hen.color
    }
    :leave(who) => if edit @hens.get(who) is some(hen) and hen.is_here {
      (hen.is_here, hen.left_today) = (false, true)
    }
    :molt(who) => @hens.get_or_insert(who, ModelHen {}).is_resting = true
    :resume(who) => {
      edit hen = @hens.get_or_insert(who, ModelHen {})
      (hen.is_resting, hen.laid_today) = (false, true)
    }
    :chatter => {}
  }
}

fn check(diary: Diary, pages: [List<Event>]) {
  var model = Model {}
  for day, events in pages {
    model.live_through(date_of(day).month, events)
    expect diary.day(date_of(day)).basket == model.basket
    expect diary.day(date_of(day)).flock.size() == model.hens.count((_, hen) => hen.is_here)
  }

  var laid_by = Map<(Int, Text), Int>()
  for month in [date_of(0).year_month(), date_of(5).year_month()] {
    figures = tally.of_month(diary, month)
    var net = 0, by_shell = 0, collected = 0, growth = 0
    for line in figures.lines.filter(line => line.total() > 0) {
      match line.heading {
        :hen(name) => laid_by[(month.month, name)] = line.total()
        :shared => laid_by[(month.month, "shared")] = line.total()
        :unexplained => laid_by[(month.month, "unexplained")] = line.total()
        :collected => collected = line.total()
        :shell(_) => by_shell += line.total()
        :used | :given => net -= line.total()
        :arrivals => growth += line.total()
        :departures => growth -= line.total()
        :not_counted => {}
      }

      for source in line.sources { check_link(source, line.heading, month) }
    }

    expect figures.closing_basket == figures.opening_basket + collected + net
      and by_shell == collected
    eve = month.first_day().plus_days(-1) else panic("it's in 2026 or 2027")
    expect growth == diary.day(month.last_day()).flock.size() - diary.day(eve).flock.size()
  }

  expect laid_by == model.laid_by
}

// A figure about eggs links to a phrase in that month that has its number in it.
fn check_link(source: tally.Source, heading: tally.Heading, month: time.YearMonth) {
  expect source.day.entry.date.year_month() == month
  if heading is :arrivals | :departures | :not_counted { return }
  expect source.mention.phrase.text_in(source.day.entry.text).words().has("{source.count}")
}

test "the figures match the model after every correction" (writes: List<Write>) {
  var diary = Diary.of([]), pages = List.filled(6, List<Event>())
  for write in writes {
    pages[write.day] = write.events
    diary.write(date_of(write.day), write.events.map(event => sentence(event)).join(". "))
    check(diary, pages)
    expect diary == Diary.of(diary.entries())
  }
}
