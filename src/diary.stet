// The diary: an entry for each day that has any writing, and the figures that follow from them.
import time { Date, YearMonth }
import ./flock { Flock, Shell }
import ./flock_rules { follows_from, says_break, says_color }
import ./mention { Mention, basket_change, eggs_in, eggs_out, keeps_its_counts }
import ./reader/reading { Outcome }

pub data Entry { date: Date, text: Text }

// An entry, what was understood from it, and how things stood that evening.
pub data Day { entry: Entry, mentions: List<Mention>, flock: Flock, basket: Int }

pub spec fn eggs_of_color(mentions: [Mention], shell: Shell?) -> Int {
  mentions.sum(mention => if mention.fact is :collected(count, found) and found == shell {
    count
  } else {
    0
  })
}

pub fn Day.collected_by_shell(self) -> Map<Shell?, Int> {
  claim every shell: Shell? {
    (result.get(shell) else 0) == eggs_of_color(@mentions, shell)
  }

  var counts = Map<Shell?, Int>()
  for mention in @mentions {
    if mention.fact is :collected(count, shell) and count > 0 {
      counts.get_or_insert(shell, 0) += count
    }
  }

  counts
}

pub type Diary { pub readonly days: List<Frozen<Day>> = [] }
  // There's one entry for each date, in order.
  claim every a in 0..@days.size {
    every b in 0..a { is_earlier(@days[b].entry, @days[a].entry) }
  }

  // Nothing is out of date: each entry is read with the flock and the basket that the one before it
  // left.
  claim every at in 0..@days.size {
    is_reading_of(
      @days[at],
      reading.read(
        @days[at].entry.date,
        @days[at].entry.text,
        flock_after(@days.get(at - 1)),
        basket_after(@days.get(at - 1)),
      ),
    )
  }

  // Each day's flock follows from the one before it and that day's phrases.
  claim every at in 0..@days.size {
    follows_from(
      flock_after(@days.get(at - 1)),
      @days[at].mentions,
      @days[at].flock,
      @days[at].entry.date,
    )
  }

  // The basket is all that was collected, minus all that was used or given away.
  claim every at in 0..@days.size {
    @days[at].basket
      == @days[..at + 1].sum(day => eggs_in(day.mentions))
        - @days[..at + 1].sum(day => eggs_out(day.mentions))
  }

  // Each count of the basket holds, whatever is written or corrected before it.
  claim every at in 0..@days.size {
    keeps_its_counts(basket_after(@days.get(at - 1)), @days[at].mentions)
  }

spec fn is_earlier(a: Entry, b: Entry) -> Bool { a.date.day_number() < b.date.day_number() }

spec fn is_reading_of(day: Day, fresh: Outcome) -> Bool {
  identical(day.mentions, fresh.mentions) and identical(day.flock, fresh.flock)
}

pub fn flock_after(day: Frozen<Day>?) -> Flock {
  if day is some(known) { known.flock } else { Flock {} }
}

fn basket_after(day: Frozen<Day>?) -> Int { day?.basket else 0 }

fn read_day(entry: Entry, previous: Frozen<Day>?) -> Day {
  claim result.entry == entry
  claim is_reading_of(
    result,
    reading.read(entry.date, entry.text, flock_after(previous), basket_after(previous)),
  )
  claim follows_from(flock_after(previous), result.mentions, result.flock, entry.date)
  claim keeps_its_counts(basket_after(previous), result.mentions)
  claim result.basket
    == basket_after(previous) + eggs_in(result.mentions) - eggs_out(result.mentions)

  var basket = basket_after(previous)
  Outcome { mentions, flock } = reading.read(entry.date, entry.text, flock_after(previous), basket)
  for mention in mentions { basket += basket_change(mention.fact) }

  Day { entry, mentions, flock, basket }
}

// The entries have to be in order of date.
pub fn Diary.of(entries: [Entry]) -> Diary {
  claim result.entries() == entries

  var diary = Diary {}
  for entry in entries { diary.append(entry) }

  diary
}

pub fn Diary.entries(self) -> List<Entry> { @days.map(day => day.entry) }

fn Diary.append(edit self, entry: Entry) {
  require if @days.last() is some(last) { last.entry.date.day_number() < entry.date.day_number() }
  claim @entries() == old @entries() + [entry]

  @days.push(Frozen.of(read_day(entry, @days.last())))
}

// Returns how many entries are from before this date.
pub fn Diary.position(self, date: Date) -> Size {
  claim result <= @days.size
  claim every at in 0..@days.size {
    (at < result) == (@days[at].entry.date.day_number() < date.day_number())
  }

  @days.partition_point(day => day.entry.date.day_number() < date.day_number())
}

pub fn Diary.days_in(self, month: YearMonth) -> [Frozen<Day>] {
  spec first = @position(month.first_day())
  claim first + result.size <= @days.size and identical(result, @days[first..first + result.size])
  claim every at in 0..@days.size {
    (first <= at < first + result.size) == (@days[at].entry.date.year_month() == month)
  }

  last = month.last_day().day_number()
  prove every day in @days {
    (month.first_day().day_number() <= day.entry.date.day_number() <= last)
      == (day.entry.date.year_month() == month)
  } by {
    time.epoch_day_is_monotonic(day.entry.date, month.first_day())
    time.epoch_day_is_monotonic(month.last_day(), day.entry.date)
  }

  @days[
    @position(month.first_day())..@days.partition_point(day => day.entry.date.day_number() <= last)
  ]
}

// The basket after this many entries.
pub spec fn Diary.basket_before(self, count: Size) -> Int {
  earlier = @days.first_items(count)
  earlier.sum(day => eggs_in(day.mentions)) - earlier.sum(day => eggs_out(day.mentions))
}

// Returns this date's figures, which carry over from the last entry if it has none of its own.
pub fn Diary.day(self, date: Date) -> Frozen<Day> {
  claim result.entry.date == date
  claim every day in @days { day.entry.date != date or identical(result, day) }
  claim @days.any(day => day.entry.date == date)
    or result.mentions.is_empty()
      and identical(result.flock, flock_after(@days.get(@position(date) - 1)))
  spec earlier = @days[..@position(date)]
  claim result.basket
    == earlier.sum(day => eggs_in(day.mentions))
      + eggs_in(result.mentions)
      - earlier.sum(day => eggs_out(day.mentions))
      - eggs_out(result.mentions)

  at = @position(date)
  if @days.get(at) is some(day) and day.entry.date == date { return day }
  previous = @days.get(at - 1)
  Frozen.of(Day {
    entry: Entry { date, text: "" },
    mentions: [],
    flock: flock_after(previous),
    basket: basket_after(previous),
  })
}

pub fn Diary.text_on(self, date: Date) -> Text { @day(date).entry.text }

// Replaces a day's entry, and reads the later ones again. A blank text removes the entry.
pub fn Diary.write(edit self, date: Date, text: Str) {
  // The entries before and after that day are kept as they were.
  spec start = (old self).position(date)
  spec end = if (old @days).get(start)?.entry.date == date { start + 1 } else { start }
  claim @entries()
    == (old @entries())[..start]
      + (if text.is_blank() { [] } else { [Entry { date, text }] })
      + (old @entries())[end..]

  var later = @days.split_off(@position(date))
  if later.first()?.entry.date == date { _ = later.remove(0) }
  if not text.is_blank() { @append(Entry { date, text }) }
  spec kept = @entries()
  for at, day in later {
    invariant @entries() == kept + later[..at].map(each => each.entry)

    @append(day.entry)
  }
}

// The harm: a diary that was corrected never differs from one that was written right the first
// time.
pub proof fn history_is_forgotten(corrected: Diary, fresh: Diary, at: Size) {
  require corrected.entries() == fresh.entries() and at < corrected.days.size
  claim identical(corrected.days[at].mentions, fresh.days[at].mentions)
  claim identical(corrected.days[at].flock, fresh.days[at].flock)
  claim corrected.days[at].basket == fresh.days[at].basket

  if at > 0 { history_is_forgotten(corrected, fresh, at - 1) }
}

// The harm: however much was forgotten, an entry that ends in a count leaves just those eggs.
pub proof fn a_count_settles_the_basket(diary: Diary, at: Size) {
  require at < diary.days.size
  claim if diary.days[at].mentions.last()?.recount is some(recount) and recount.listed_later == 0 {
    diary.days[at].basket == recount.eggs
  }
}

// The harm: a hen who was laying this color that morning never loses the egg to another hen, unless
// the entry itself gives her a break or another color. It doesn't matter who dies or arrives.
pub proof fn no_hen_is_passed_over(diary: Diary, at: Size, her: Size, other: Size, shell: Shell?) {
  spec morning = flock_after(diary.days.get(at - 1))

  require at < diary.days.size and her < morning.hens.size and other != her
  require morning.hens[her].left_on is none and morning.hens[her].on_break is none
  require shell is none or morning.hens[her].shell is none or morning.hens[her].shell == shell

  spec day = diary.days[at]
  claim if day.flock.credit(shell, day.entry.date) == :hen(other) {
    says_break(day.mentions, day.flock.hens[her]) or says_color(day.mentions, day.flock.hens[her])
  }
}
