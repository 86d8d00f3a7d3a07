// A year's laying record: the basket's figures, and each hen's share of the eggs.
import time { Date, Year }
import ./diary { Day, Diary }
import ./estimates { Pool }
import ./flock { Credit, Hen, Shell }
import ./mention { Fact, eggs_collected }
import ./tally { Source }

// Whose line it is. A hen goes by her position in the flock.
pub type Owner = hen(Size) | unnamed | nobody

// The eggs of one phrase, and how many hens could have laid them.
pub data Clutch { source: Source, shell: Shell?, credit: Credit, hen_count: Int }

pub data Line {
  owner: Owner,
  credited: Int,
  estimate: Int,
  // The days on which she could have laid, and her other days here.
  days: Int,
  off: Int,
}

pub data Record {
  year: Year,
  opening_basket: Int,
  closing_basket: Int,
  collected: Int,
  used: Int,
  given: Int,
  collected_by_month: List<Int>,
  lines: List<Line>,
  // What the record calls each hen, by her position in the flock.
  names: List<Text>,
  clutches: List<Clutch>,
}

// The record runs from the diary's first entry to its last, so an empty diary has none.
pub fn nearest_year(diary: Diary, year: Int) -> Year? {
  first = try diary.days.first()
  last = try diary.days.last()
  max(first.entry.date.year, min(year, last.entry.date.year))
}

// Returns the record of this year, or of the nearest that has one.
pub fn of_year(diary: Diary, wanted: Year) -> Record? {
  year = try nearest_year(diary, wanted)
  pages = pages_of(diary, year)
  last = pages.last() else panic("each of the diary's years has a page")
  clutches = clutches_of(pages)
  Record {
    year,
    opening_basket: diary.days.get(diary.position(pages[0].entry.date) - 1)?.basket else 0,
    closing_basket: last.basket,
    collected: total(pages, eggs_collected),
    used: total(pages, fact => if fact is :used(count) { count } else { 0 }),
    given: total(pages, fact => if fact is :given(count) { count } else { 0 }),
    collected_by_month: by_month(clutches),
    lines: lines_of(owners_of(pages, clutches, last.flock.hens.size), pages, clutches),
    names: last.flock.distinct_names(),
    clutches,
  }
}

// Returns a page for each of the record's days in that year, whether or not it has an entry.
fn pages_of(diary: Diary, year: Year) -> List<Frozen<Day>> {
  first = max(diary.days[0].entry.date, Date { year, month: 1, day: 1 })
  last = min(diary.days[diary.days.size - 1].entry.date, Date { year, month: 12, day: 31 })
  first.through(last).map(date => diary.day(date))
}

fn total(pages: [Frozen<Day>], eggs: fn(Fact) -> Int) -> Int {
  pages.sum(day => day.mentions.sum(mention => eggs(mention.fact)))
}

fn clutches_of(pages: [Frozen<Day>]) -> List<Clutch> {
  var clutches = List<Clutch>()
  for day in pages {
    for mention in day.mentions {
      if mention.fact is :collected(count, shell) and count > 0 {
        clutches.push(clutch_of(Source { day, mention, count }, shell))
      }
    }
  }

  clutches
}

fn clutch_of(source: Source, shell: Shell?) -> Clutch {
  flock = source.day.flock
  date = source.day.entry.date
  hen_count = flock.hens.count(hen => hen.could_lay(shell, date)) + flock.unnamed_on(date)
  Clutch { source, shell, credit: flock.credit(shell, date), hen_count }
}

fn by_month(clutches: [Clutch]) -> List<Int> {
  var counts = List.filled(12, 0)
  for clutch in clutches {
    counts[clutch.source.day.entry.date.month - 1] += clutch.source.count
  }

  counts
}

fn owners_of(pages: [Frozen<Day>], clutches: [Clutch], hen_count: Size) -> List<Owner> {
  var owners = List<Owner>()
  for at in 0..hen_count {
    if count_days(pages, at, is_a_hen_here) > 0 { owners.push(:hen(at)) }
  }

  if unnamed_days(pages) > 0 { owners.push(:unnamed) }
  if clutches.any(clutch => clutch.parts_for(:nobody) > 0) { owners.push(:nobody) }

  owners
}

// One who laid and was then called a rooster may be credited with that day's egg.
fn is_a_hen_here(hen: Hen, date: Date) -> Bool {
  hen.was_here(date) and hen.on_break != :rooster or hen.could_lay(none, date)
}

// Counts the days on which the hen at this position had joined, and passes the test.
fn count_days(pages: [Frozen<Day>], at: Size, passes: fn(Hen, Date) -> Bool) -> Int {
  pages.count(day => day.flock.hens.get(at) is some(hen) and passes(hen, day.entry.date))
}

fn unnamed_days(pages: [Frozen<Day>]) -> Int {
  pages.sum(day => day.flock.unnamed_on(day.entry.date))
}

// How many equal parts of these eggs go to a line.
fn Clutch.parts_for(self, owner: Owner) -> Size {
  flock = @source.day.flock
  date = @source.day.entry.date
  match owner {
    :hen(at) => if flock.hens.get(at) is some(hen) and hen.could_lay(@shell, date) { 1 } else { 0 }
    :unnamed => flock.unnamed_on(date)
    :nobody => if @hen_count == 0 { 1 } else { 0 }
  }
}

fn lines_of(owners: [Owner], pages: [Frozen<Day>], clutches: [Clutch]) -> List<Line> {
  pools = clutches.map(clutch => Pool {
    eggs: clutch.source.count,
    parts: owners.map(owner => clutch.parts_for(owner)),
  })

  shares = estimates.split(pools, owners.size)
  List.filled_by(owners.size, at => line_of(owners[at], shares[at], pages, clutches))
}

fn line_of(owner: Owner, estimate: Int, pages: [Frozen<Day>], clutches: [Clutch]) -> Line {
  match owner {
    :hen(at) => {
      credited =
        clutches.sum(clutch => if clutch.credit == :hen(at) { clutch.source.count } else { 0 })
      days = count_days(pages, at, (hen, date) => hen.could_lay(none, date))
      days_here = count_days(pages, at, (hen, date) => hen.was_here(date))
      Line { owner, credited, estimate, days, off: days_here - days }
    }
    :unnamed => Line { owner, credited: 0, estimate, days: unnamed_days(pages), off: 0 }
    :nobody => Line { owner, credited: 0, estimate, days: 0, off: 0 }
  }
}

// Returns her eggs a week in tenths, with halves rounded up, or none if she has no days.
pub fn Line.tenths_a_week(self) -> Int? {
  if @days == 0 { return none }
  (@estimate * 140 + @days) / (2 * @days)
}

// Returns the eggs that a line has a part of, by date.
pub fn Record.clutches_behind(self, owner: Owner) -> List<Clutch> {
  @clutches.filter(clutch => clutch.parts_for(owner) > 0)
}

pub fn Record.title(self, owner: Owner) -> Text {
  match owner {
    :hen(at) => @names[at]
    :unnamed => "unnamed hens"
    :nobody => "no hen fits"
  }
}
