// A month's figures. Each is the sum of its sources, so it can't differ from what it links to.
import time { YearMonth }
import ./diary { Day, Diary, flock_after }
import ./flock { Flock, Layers, Shell }
import ./mention { Fact, Mention, eggs_in, eggs_out }

pub type Heading =
  | collected
  // Each collected egg is under one of these four.
  | hen(Text)
  | shared
  | unexplained
  | found
  // A shared egg is under the set of hens who could have laid it too.
  | shared_by(Layers)
  // Each is also under its color.
  | shell(Shell?)
  | used
  | given
  | arrivals
  | departures
  | not_counted

// A phrase in the diary, and how much it adds to a figure.
pub data Source { day: Frozen<Day>, mention: Mention, count: Int }

pub data Line { heading: Heading, sources: List<Source> }

pub data Tally {
  opening_basket: Int,
  closing_basket: Int,
  lines: List<Line>,
  // What a set calls each hen, by her position in the flock.
  names: List<Text>,
}

// Each heading's sources, if it has any.
type SourcesByHeading = Map<Heading, List<Source>>

pub fn Line.total(self) -> Int {
  claim result == total_of(@sources)

  @sources.sum(source => source.count)
}

spec fn total_of(sources: [Source]) -> Int { sources.sum(source => source.count) }

// What a phrase adds to a figure. Arrivals and departures depend on the phrases before it too, so
// they aren't worked out here.
pub spec fn share(heading: Heading, day: Day, fact: Fact) -> Int {
  match fact {
    :collected(count, shell) => if takes_eggs(heading, day, shell) { count } else { 0 }
    :found(count) => if heading is :collected | :found | :shell(none) { count } else { 0 }
    :used(count) => if heading is :used { count } else { 0 }
    :given(count) => if heading is :given { count } else { 0 }
    :doubt(_) => if heading is :not_counted { 1 } else { 0 }
    :hen(..) | :unnamed(_) => 0
  }
}

spec fn takes_eggs(heading: Heading, day: Day, shell: Shell?) -> Bool {
  credit = day.flock.credit(shell, day.entry.date)
  match heading {
    :collected => true
    :hen(name) => credit is :hen(at) and day.flock.hens.get(at)?.name == name
    :shared => credit is :shared
    :unexplained => credit is :unexplained
    :shared_by(layers) => credit is :shared and day.flock.has_layers(layers, shell, day.entry.date)
    :shell(color) => color == shell
    :found | :used | :given | :arrivals | :departures | :not_counted => false
  }
}

spec fn figure(heading: Heading, days: [Frozen<Day>]) -> Int {
  days.sum(day => day.mentions.sum(mention => share(heading, day, mention.fact)))
}

// The source is a phrase from one of these days, and has what that phrase adds to the figure.
spec fn is_link(source: Source, heading: Heading, days: [Frozen<Day>]) -> Bool {
  days.has(source.day)
    and source.day.mentions.has(source.mention)
    and source.count > 0
    and if heading is :arrivals | :departures {
      source.mention.fact is :hen(..) | :unnamed(_)
    } else {
      source.count == share(heading, source.day, source.mention.fact)
    }
}

spec fn sources_of(filed: SourcesByHeading, heading: Heading) -> [Source] {
  filed.get(heading) else []
}

pub fn of_month(diary: Diary, month: YearMonth) -> Tally {
  spec its_days = diary.days_in(month)

  // Each figure links to its own phrases, and has all of them.
  claim every line in result.lines {
    (line.heading is :arrivals | :departures
        or total_of(line.sources) == figure(line.heading, its_days))
      and every source in line.sources { is_link(source, line.heading, its_days) }
  }

  // No figure is listed twice or left out.
  claim every heading: Heading { result.lines.count(line => line.heading == heading) <= 1 }
  claim every heading: Heading {
    heading is :arrivals | :departures
      or figure(heading, its_days) == 0
      or result.lines.any(line => line.heading == heading)
  }

  // The sets add up to the shared eggs.
  claim result.lines.sum(line => if line.heading is :shared_by(_) {
    total_of(line.sources)
  } else {
    0
  }) == figure(:shared, its_days)

  // The figures account for all that happened to the basket.
  claim result.opening_basket == diary.basket_before(diary.position(month.first_day()))
  claim result.closing_basket
    == result.opening_basket
      + figure(:collected, its_days)
      - figure(:used, its_days)
      - figure(:given, its_days)

  before = diary.days.get(diary.position(month.first_day()) - 1)
  days = diary.days_in(month)
  var flock = flock_after(before)
  filed = find_sources(days, edit flock)
  opening_basket = before?.basket else 0
  listed = headings(flock, month, filed)
  proof figures_are_the_baskets(days)
  proof sets_add_up(listed, days)
  Tally {
    opening_basket,
    closing_basket: days.last()?.basket else opening_basket,
    lines: listed.map(heading => Line { heading, sources: filed.get(heading) else [] }),
    names: flock.distinct_names(),
  }
}

// `flock` is as it stood before these days, and is moved on past them.
fn find_sources(days: [Frozen<Day>], edit flock: Flock) -> SourcesByHeading {
  claim every heading: Heading {
    heading is :arrivals | :departures
      or total_of(sources_of(result, heading)) == figure(heading, days)
  }

  claim has_only_links(result, days)
  claim every day in days {
    every mention in day.mentions { has_a_set(day, mention.fact) }
  }

  var filed = SourcesByHeading()
  for at, day in days {
    for next, mention in day.mentions {
      // Each figure has the earlier days' phrases, and this day's so far.
      invariant every heading: Heading {
        heading is :arrivals | :departures
          or total_of(sources_of(filed, heading))
            == figure(heading, days[..at])
              + day.mentions[..next].sum(each => share(heading, day, each.fact))
      }

      add_mention(edit filed, day, mention, edit flock, proof_only(days))
    }
  }

  filed
}

// If it's a phrase about shared eggs, some set takes them.
spec fn has_a_set(day: Day, fact: Fact) -> Bool {
  share(:shared, day, fact) == 0 or any layers: Layers { share(:shared_by(layers), day, fact) > 0 }
}

spec fn has_only_links(filed: SourcesByHeading, days: [Frozen<Day>]) -> Bool {
  every heading: Heading {
    every source in sources_of(filed, heading) { is_link(source, heading, days) }
  }
}

fn add_mention(
  edit filed: SourcesByHeading,
  day: Frozen<Day>,
  mention: Mention,
  edit flock: Flock,
  days: ProofOnly<List<Frozen<Day>>>,
) {
  proved require days.has(day) and day.mentions.has(mention) and has_only_links(filed, days)
  claim has_only_links(filed, days) and has_a_set(day, mention.fact)
  claim every heading: Heading {
    heading is :arrivals | :departures
      or total_of(sources_of(filed, heading))
        == total_of(sources_of(old filed, heading)) + share(heading, day, mention.fact)
  }

  match mention.fact {
    :collected(count, shell) => {
      add(edit filed, :collected, Source { day, mention, count })
      credited = layer(day, shell)
      add(edit filed, credited, Source { day, mention, count })
      if credited is :shared {
        layers = day.flock.layers(shell, day.entry.date)
        add(edit filed, :shared_by(layers), Source { day, mention, count })
      }

      add(edit filed, :shell(shell), Source { day, mention, count })
    }
    :found(count) => {
      add(edit filed, :collected, Source { day, mention, count })
      add(edit filed, :found, Source { day, mention, count })
      add(edit filed, :shell(none), Source { day, mention, count })
    }
    :used(count) => add(edit filed, :used, Source { day, mention, count })
    :given(count) => add(edit filed, :given, Source { day, mention, count })
    :doubt(_) => add(edit filed, :not_counted, Source { day, mention, count: 1 })
    :hen(..) | :unnamed(_) => {
      size_before = flock.size()
      mention.fact.apply_to(edit flock, day.entry.date)
      growth = flock.size() - size_before
      heading: Heading = if growth > 0 { :arrivals } else { :departures }
      add(edit filed, heading, Source { day, mention, count: growth.abs() })
    }
  }
}

fn add(edit filed: SourcesByHeading, heading: Heading, take source: Source) {
  if source.count > 0 { filed.get_or_insert(heading, []).push(source) }
}

fn layer(day: Day, shell: Shell?) -> Heading {
  match day.flock.credit(shell, day.entry.date) {
    :hen(at) => :hen(day.flock.hens[at].name)
    :shared => :shared
    :unexplained => :unexplained
  }
}

// Every hen who was here has a line, even if it's 0. The rarer lines appear only when they're used.
fn headings(flock: Flock, month: YearMonth, filed: SourcesByHeading) -> List<Heading> {
  claim every heading: Heading { result.count_of(heading) <= 1 }
  claim every heading: Heading { not filed.has(heading) or result.has(heading) }

  var all = Set.of([Heading.collected])
  for hen in flock.hens {
    left_earlier = hen.left_on is some(date) and date.is_before(month.first_day())

    // It's a known fault that a molting rooster gets a line.
    has_line = hen.kind() is :hen | :rooster_on_other_break
    if not left_earlier and has_line { all.add(:hen(hen.name)) }
  }

  all.extend(filed.keys().filter(heading => heading is :hen(_)))
  all.add(:shared)
  all.extend(sets_by_size(filed))
  rare: List<Heading> = [Heading.unexplained, :found]
    + Shell.all.map(shell => Heading.shell(shell))
    + [Heading.shell(none)]
  all.extend(rare.filter(heading => filed.has(heading)))
  all.extend([:used, :given, :arrivals, :departures])
  all.extend(filed.keys())
  all.keys()
}

// The largest comes first. Ties stay in the order that they were found, which is by earliest egg.
fn sets_by_size(filed: SourcesByHeading) -> List<Heading> {
  sets = filed.filter_map((heading, sources) => if heading is :shared_by(_) {
    (heading, sources.sum(source => source.count))
  } else {
    none
  })

  sets.sorted_by(((_, eggs)) => -eggs).map(((heading, _)) => heading)
}

// The harm: an egg is never in two hens' tallies, or in a hen's and among the shared ones.
pub proof fn no_egg_is_tallied_twice(day: Day, fact: Fact, one: Heading, other: Heading) {
  require one is :hen(_) | :shared | :unexplained | :found
  require other is :hen(_) | :shared | :unexplained | :found
  claim one == other or share(one, day, fact) == 0 or share(other, day, fact) == 0
}

// The harm: nobody knows when the eggs that a count found were laid, so no hen is credited with
// them, and no hens share them.
pub proof fn counts_credit_nobody(diary: Diary, at: Size, mention: Mention, heading: Heading) {
  require at < diary.days.size and diary.days[at].mentions.has(mention)
  require mention.recount is not none and heading is :hen(_) | :shared | :shared_by(_)
  claim share(heading, diary.days[at], mention.fact) == 0
}

proof fn figures_are_the_baskets(days: [Frozen<Day>]) {
  claim figure(:collected, days) == days.sum(day => eggs_in(day.mentions))
  claim figure(:used, days) + figure(:given, days) == days.sum(day => eggs_out(day.mentions))

  if days.size > 0 { figures_are_the_baskets(days[..days.size - 1]) }
}

spec fn set_figure(heading: Heading, days: [Frozen<Day>]) -> Int {
  if heading is :shared_by(_) { figure(heading, days) } else { 0 }
}

spec fn set_share(heading: Heading, day: Day, fact: Fact) -> Int {
  if heading is :shared_by(_) { share(heading, day, fact) } else { 0 }
}

proof fn sets_add_up(listed: [Heading], days: [Frozen<Day>]) {
  require every day in days {
    every mention in day.mentions { has_a_set(day, mention.fact) }
  }

  require every heading: Heading { listed.count_of(heading) <= 1 }
  require every heading: Heading { set_figure(heading, days) == 0 or listed.has(heading) }
  claim listed.sum(heading => set_figure(heading, days)) == figure(:shared, days)

  day = days.last() else return
  earlier = days[..days.size - 1]
  sets_add_up(listed, earlier)
  days_sets_add_up(listed, day, day.mentions)
  prove every heading in listed {
    set_figure(heading, days)
      == set_figure(heading, earlier) + days_set_figure(heading, day, day.mentions)
  }
}

spec fn days_set_figure(heading: Heading, day: Day, mentions: [Mention]) -> Int {
  mentions.sum(mention => set_share(heading, day, mention.fact))
}

proof fn days_sets_add_up(listed: [Heading], day: Day, mentions: [Mention]) {
  require every mention in mentions { has_a_set(day, mention.fact) }
  require every heading: Heading { listed.count_of(heading) <= 1 }
  require every heading: Heading {
    days_set_figure(heading, day, mentions) == 0 or listed.has(heading)
  }

  claim listed.sum(heading => days_set_figure(heading, day, mentions))
    == mentions.sum(mention => share(:shared, day, mention.fact))

  mention = mentions.last() else return
  days_sets_add_up(listed, day, mentions[..mentions.size - 1])
  one_set_takes_it(listed, day, mention.fact)
}

proof fn one_set_takes_it(listed: [Heading], day: Day, fact: Fact) {
  require has_a_set(day, fact)
  require every heading: Heading { listed.count_of(heading) <= 1 }
  require every heading: Heading { set_share(heading, day, fact) == 0 or listed.has(heading) }
  claim listed.sum(heading => set_share(heading, day, fact)) == share(:shared, day, fact)

  prove every heading in listed {
    set_share(heading, day, fact) == 0
      or listed.sum(each => set_share(each, day, fact))
        == listed.count_of(heading) * share(:shared, day, fact)
  }
}
