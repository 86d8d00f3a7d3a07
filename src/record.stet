// A year's laying record: the basket's figures, and each hen's share of the eggs.
import time { Date, Year }
import ./diary { Day, Diary }
import ./estimates { Pool, own_eggs, possible_eggs }
import ./flock { Credit, Hen, Shell, is_ruled_out }
import ./mention { Fact, Mention, eggs_in }
import ./tally { Source }

// Whose line it is. A hen goes by her position in the flock. The last two are as in `Origin`.
pub type Owner = hen(Size) | unnamed | unexplained | found

// Eggs that at least one hen could have laid, and how many hens could.
pub data Laying { shell: Shell?, credit: Credit, hen_count: Int }

pub type Origin =
  | laid(Laying)
  // They were collected, but no hen fits them.
  | unexplained
  // Only a count of the basket found them, so they may be from any day.
  | found

// The eggs of one phrase.
pub data Clutch { source: Source, origin: Origin }

pub data Line {
  owner: Owner,
  credited: Int,
  estimate: Int,
  // The days on which she could have laid, and her other days here.
  days: Int,
  off: Int,
}

pub data Record {
  year: Year,
  opening_basket: Int,
  closing_basket: Int,
  collected: Int,
  used: Int,
  given: Int,
  collected_by_month: List<Int>,
  lines: List<Line>,
  // What the record calls each hen, by her position in the flock.
  names: List<Text>,
  clutches: List<Clutch>,
}

// The record runs from the diary's first entry to its last, so an empty diary has none.
pub fn nearest_year(diary: Diary, year: Int) -> Year? {
  first = try diary.days.first()
  last = try diary.days.last()
  max(first.entry.date.year, min(year, last.entry.date.year))
}

// The eggs of a phrase that the hen at this position is credited with.
spec fn credited_to(at: Size, day: Day, fact: Fact) -> Int {
  :collected(count, shell) = fact else return 0
  if day.flock.credit(shell, day.entry.date) == :hen(at) { count } else { 0 }
}

// The eggs of a phrase that could be hers. She may not have joined yet.
spec fn open_to(at: Size, day: Day, fact: Fact) -> Int {
  :collected(count, shell) = fact else return 0
  hen = day.flock.hens.get(at) else return 0
  if is_ruled_out(hen, shell, day.entry.date) { 0 } else { count }
}

spec fn all_credited_to(at: Size, days: [Frozen<Day>]) -> Int {
  days.sum(day => day.mentions.sum(mention => credited_to(at, day, mention.fact)))
}

spec fn all_open_to(at: Size, days: [Frozen<Day>]) -> Int {
  days.sum(day => day.mentions.sum(mention => open_to(at, day, mention.fact)))
}

// A hen's estimate has all the eggs that she's credited with, and no more than could be hers.
spec fn is_fair(line: Line, days: [Frozen<Day>]) -> Bool {
  :hen(at) = line.owner else return true
  line.credited == all_credited_to(at, days)
    and line.credited <= line.estimate <= all_open_to(at, days)
}

// The harm: the eggs that a count found aren't among those that a hen's estimate may draw on.
pub proof fn counts_are_in_no_estimate(diary: Diary, at: Size, mention: Mention, hen: Size) {
  require at < diary.days.size and diary.days[at].mentions.has(mention)
  require mention.recount is not none
  claim open_to(hen, diary.days[at], mention.fact) == 0
}

// Returns the record of this year, or of the nearest that has one.
pub fn of_year(diary: Diary, wanted: Year) -> Record? {
  claim (result is none) == diary.days.is_empty()
  claim if result is some(record) {
    its_days = diary.days.filter(day => day.entry.date.year == record.year)
    record.collected == its_days.sum(day => eggs_in(day.mentions))
      and record.lines.sum(line => line.estimate) == record.collected
      and every line in record.lines { is_fair(line, its_days) }
  }

  year = try nearest_year(diary, wanted)
  entries = diary.days.filter(day => day.entry.date.year == year)
  pages = pages_of(diary, year)
  last = pages.last() else panic("each of the diary's years has a page")
  clutches = clutches_of(entries)
  Record {
    year,
    opening_basket: diary.days.get(diary.position(pages[0].entry.date) - 1)?.basket else 0,
    closing_basket: last.basket,
    collected: clutches.sum(clutch => clutch.source.count),
    used: total(entries, fact => if fact is :used(count) { count } else { 0 }),
    given: total(entries, fact => if fact is :given(count) { count } else { 0 }),
    collected_by_month: by_month(clutches),
    lines: lines_of(owners_of(pages, clutches, last.flock.hens.size), pages, clutches),
    names: last.flock.distinct_names(),
    clutches,
  }
}

// Returns a page for each of the record's days in that year, whether or not it has an entry.
fn pages_of(diary: Diary, year: Year) -> List<Frozen<Day>> {
  first = max(diary.days[0].entry.date, Date { year, month: 1, day: 1 })
  last = min(diary.days[diary.days.size - 1].entry.date, Date { year, month: 12, day: 31 })
  first.through(last).map(date => diary.day(date))
}

fn total(days: [Frozen<Day>], eggs: fn(Fact) -> Int) -> Int {
  days.sum(day => day.mentions.sum(mention => eggs(mention.fact)))
}

// Its figures are those of its own phrase, on its own day.
spec fn is_sound(clutch: Clutch) -> Bool {
  day = clutch.source.day
  match clutch.source.mention.fact {
    :collected(count, shell) => count == clutch.source.count
      and is_origin_of(clutch.origin, shell, day.flock.credit(shell, day.entry.date))
    :found(count) => count == clutch.source.count and clutch.origin is :found
    else => false
  }
}

spec fn is_origin_of(origin: Origin, shell: Shell?, credit: Credit) -> Bool {
  match origin {
    :laid(laying) => laying.shell == shell
      and laying.credit == credit
      and credit is not :unexplained
      and if credit is :hen(_) { laying.hen_count == 1 } else { true }
    :unexplained => credit is :unexplained
    :found => false
  }
}

spec fn credited_in(at: Size, clutches: [Clutch]) -> Int {
  clutches.sum(clutch => credited_to(at, clutch.source.day, clutch.source.mention.fact))
}

spec fn open_in(at: Size, clutches: [Clutch]) -> Int {
  clutches.sum(clutch => open_to(at, clutch.source.day, clutch.source.mention.fact))
}

fn clutches_of(days: [Frozen<Day>]) -> List<Clutch> {
  claim every clutch in result { is_sound(clutch) }
  claim result.sum(clutch => clutch.source.count) == days.sum(day => eggs_in(day.mentions))
  claim every at: Size {
    credited_in(at, result) == all_credited_to(at, days)
      and open_in(at, result) == all_open_to(at, days)
  }

  var clutches = List<Clutch>()
  for day in days {
    for mention in day.mentions {
      if mention.fact is :collected(count, shell) and count > 0 {
        clutches.push(clutch_of(Source { day, mention, count }, shell))
      } else if mention.fact is :found(count) and count > 0 {
        clutches.push(Clutch { source: Source { day, mention, count }, origin: :found })
      }
    }
  }

  clutches
}

fn clutch_of(source: Source, shell: Shell?) -> Clutch {
  flock = source.day.flock
  date = source.day.entry.date
  credit = flock.credit(shell, date)
  if credit is :unexplained { return Clutch { source, origin: :unexplained } }
  hen_count = flock.hens.count(hen => hen.could_lay(shell, date)) + flock.unnamed_on(date)
  Clutch { source, origin: :laid(Laying { shell, credit, hen_count }) }
}

fn by_month(clutches: [Clutch]) -> List<Int> {
  var counts = List.filled(12, 0)
  for clutch in clutches {
    counts[clutch.source.day.entry.date.month - 1] += clutch.source.count
  }

  counts
}

fn owners_of(pages: [Frozen<Day>], clutches: [Clutch], hen_count: Size) -> List<Owner> {
  claim every owner: Owner { result.count_of(owner) <= 1 }

  var owners = List<Owner>()
  for at in 0..hen_count {
    invariant every owner: Owner {
      owners.count_of(owner) <= if owner is :hen(earlier) and earlier < at { 1 } else { 0 }
    }

    if count_days(pages, at, is_a_hen_here) > 0 { owners.push(:hen(at)) }
  }

  if unnamed_days(pages) > 0 { owners.push(:unnamed) }
  if clutches.any(clutch => clutch.origin is :unexplained) { owners.push(:unexplained) }
  if clutches.any(clutch => clutch.origin is :found) { owners.push(:found) }

  owners
}

// One who laid and was then called a rooster may be credited with that day's egg.
fn is_a_hen_here(hen: Hen, date: Date) -> Bool {
  hen.was_here(date) and hen.kind() is :hen or hen.could_lay(none, date)
}

// Counts the days on which the hen at this position had joined, and passes the test.
fn count_days(pages: [Frozen<Day>], at: Size, passes: fn(Hen, Date) -> Bool) -> Int {
  pages.count(day => day.flock.hens.get(at) is some(hen) and passes(hen, day.entry.date))
}

fn unnamed_days(pages: [Frozen<Day>]) -> Int {
  pages.sum(day => day.flock.unnamed_on(day.entry.date))
}

// How many equal parts of these eggs go to a line.
fn Clutch.parts_for(self, owner: Owner) -> Size {
  flock = @source.day.flock
  date = @source.day.entry.date
  match (@origin, owner) {
    (:laid(laying), :hen(at)) => if flock.hens.get(at) is some(hen)
        and hen.could_lay(laying.shell, date) {
      1
    } else {
      0
    }
    (:laid(_), :unnamed) => flock.unnamed_on(date)
    (:unexplained, :unexplained) | (:found, :found) => 1
    else => 0
  }
}

// The pool has the clutch's eggs. Those that a hen is credited with are hers alone, and she has no
// part of those that she's ruled out for.
spec fn is_pool_of(pool: Pool, clutch: Clutch, owners: [Owner]) -> Bool {
  pool.eggs == clutch.source.count
    and pool.parts.size == owners.size
    and every line, owner in owners {
      if owner is :hen(at) {
        credited_to(at, clutch.source.day, clutch.source.mention.fact) <= own_eggs(pool, line)
          and possible_eggs(pool, line)
            == open_to(at, clutch.source.day, clutch.source.mention.fact)
      }
    }
}

fn pool_of(clutch: Clutch, owners: [Owner]) -> Pool {
  proved require is_sound(clutch) and every owner: Owner { owners.count_of(owner) <= 1 }
  claim is_pool_of(result, clutch, owners)

  Pool { eggs: clutch.source.count, parts: owners.map(owner => clutch.parts_for(owner)) }
}

proof fn pools_keep_bounds(
  pools: [Pool],
  clutches: [Clutch],
  owners: [Owner],
  line: Size,
  at: Size,
) {
  require line < owners.size and owners[line] == :hen(at) and pools.size == clutches.size
  require every each in 0..pools.size { is_pool_of(pools[each], clutches[each], owners) }
  claim credited_in(at, clutches) <= pools.sum(pool => own_eggs(pool, line))
  claim open_in(at, clutches) == pools.sum(pool => possible_eggs(pool, line))

  if pools.size > 0 {
    pools_keep_bounds(pools[..pools.size - 1], clutches[..pools.size - 1], owners, line, at)
  }
}

fn lines_of(owners: [Owner], pages: [Frozen<Day>], clutches: [Clutch]) -> List<Line> {
  proved require every owner: Owner { owners.count_of(owner) <= 1 }
  proved require every clutch in clutches { is_sound(clutch) }
  claim result.sum(line => line.estimate) == clutches.sum(clutch => clutch.source.count)
  claim every line in result {
    if line.owner is :hen(at) {
      line.credited == credited_in(at, clutches)
        and line.credited <= line.estimate <= open_in(at, clutches)
    }
  }

  pools = clutches.map(clutch => pool_of(clutch, owners))
  prove every line, owner in owners {
    if owner is :hen(at) {
      credited_in(at, clutches) <= pools.sum(pool => own_eggs(pool, line))
        and open_in(at, clutches) == pools.sum(pool => possible_eggs(pool, line))
    }
  } by {
    if owner is :hen(at) { pools_keep_bounds(pools, clutches, owners, line, at) }
  }

  shares = estimates.split(pools, owners.size)
  List.filled_by(owners.size, at => line_of(owners[at], shares[at], pages, clutches))
}

fn line_of(owner: Owner, estimate: Int, pages: [Frozen<Day>], clutches: [Clutch]) -> Line {
  match owner {
    :hen(at) => {
      credited = clutches.sum(
        clutch => if clutch.origin is :laid(laying) and laying.credit == :hen(at) {
          clutch.source.count
        } else {
          0
        }
      )
      days = count_days(pages, at, (hen, date) => hen.could_lay(none, date))
      days_here = count_days(pages, at, (hen, date) => hen.was_here(date))
      Line { owner, credited, estimate, days, off: days_here - days }
    }
    :unnamed => Line { owner, credited: 0, estimate, days: unnamed_days(pages), off: 0 }
    :unexplained | :found => Line { owner, credited: 0, estimate, days: 0, off: 0 }
  }
}

// Returns her eggs a week in tenths, with halves rounded up, or none if she has no days.
pub fn Line.tenths_a_week(self) -> Int? {
  if @days == 0 { return none }
  (@estimate * 140 + @days) / (2 * @days)
}

// Returns the eggs that a line has a part of, by date.
pub fn Record.clutches_behind(self, owner: Owner) -> List<Clutch> {
  @clutches.filter(clutch => clutch.parts_for(owner) > 0)
}
