// A month's figures. Each is the sum of its sources, so it can't differ from what it links to.
import time { YearMonth }
import ./diary { Day, Diary, flock_after }
import ./flock { Flock, Shell }
import ./mention { Mention }

pub type Heading =
  | collected
  // Each collected egg is under one of these three.
  | hen(Text)
  | shared
  | unexplained
  // It's under its color too.
  | shell(Shell?)
  | used
  | given
  | arrivals
  | departures
  | not_counted

// A phrase in the diary, and how much it adds to a figure.
pub data Source { day: Frozen<Day>, mention: Mention, count: Int }

pub data Line { heading: Heading, sources: List<Source> }

pub data Tally { opening_basket: Int, closing_basket: Int, lines: List<Line> }

pub fn Line.total(self) -> Int { @sources.sum(source => source.count) }

pub fn of_month(diary: Diary, month: YearMonth) -> Tally {
  first = diary.position(month.first_day())
  before = diary.days.get(first - 1)
  days = diary.days[first..].filter(day => day.entry.date.year_month() == month)

  var found = Map<Heading, List<Source>>(), flock = flock_after(before)
  for day in days {
    for mention in day.mentions {
      for (heading, count) in contributions(day, mention, edit flock) {
        if count > 0 {
          found.get_or_insert(heading, []).push(Source { day, mention, count })
        }
      }
    }
  }

  opening_basket = before?.basket else 0
  Tally {
    opening_basket,
    closing_basket: days.last()?.basket else opening_basket,
    lines: headings(flock, month, found)
      .map(heading => Line { heading, sources: found.get(heading) else [] }),
  }
}

// `flock` is as it stood just before the mention, and is moved on past it.
fn contributions(day: Day, mention: Mention, edit flock: Flock) -> List<(Heading, Int)> {
  match mention.fact {
    :collected(count, shell) => [
      (:collected, count),
      (layer(day, shell), count),
      (:shell(shell), count),
    ]
    :used(count) => [(:used, count)]
    :given(count) => [(:given, count)]
    :doubt(_) => [(:not_counted, 1)]
    :hen(..) | :unnamed(_) => {
      size_before = flock.size()
      mention.fact.apply_to(edit flock, day.entry.date)
      [(:arrivals, flock.size() - size_before), (:departures, size_before - flock.size())]
    }
  }
}

fn layer(day: Day, shell: Shell?) -> Heading {
  match day.flock.credit(shell, day.entry.date) {
    :hen(at) => :hen(day.flock.hens[at].name)
    :shared => :shared
    :unexplained => :unexplained
  }
}

// Every hen who was here has a line, even if it's 0. The rarer lines appear only when they're used.
fn headings(flock: Flock, month: YearMonth, found: Map<Heading, List<Source>>) -> List<Heading> {
  var all: List<Heading> = [:collected]
  for hen in flock.hens {
    left_earlier = hen.left_on is some(date) and date.is_before(month.first_day())
    if not left_earlier and hen.on_break != :rooster { all.push_unique(:hen(hen.name)) }
  }

  for heading, _ in found {
    if heading is :hen(_) { all.push_unique(heading) }
  }

  all.push(:shared)
  rare: List<Heading> =
    [Heading.unexplained] + Shell.all.map(shell => Heading.shell(shell)) + [Heading.shell(none)]
  all.append(rare.filter(heading => found.has(heading)))
  all.append([:used, :given, :arrivals, :departures])
  if found.has(:not_counted) { all.push(:not_counted) }
  all
}
