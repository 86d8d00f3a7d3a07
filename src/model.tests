// A plain model of SPEC.md and NOTES.md, and ways to write its events as sentences. The model never
// reads text, and shares no code with the program.
import ./testing/samples { OneToTwelve }

pub type Who = mabel | hazel | olive
pub type Color = brown | blue
pub type Spare = Int where 0 <= it <= 2
pub type Stock = Int where 0 <= it <= 30
pub type Heads = Int where 1 <= it <= 3

pub type Event =
  | collect(OneToTwelve, Color?)
  // A total, with its brown eggs, its blue ones and those of no color.
  | total(OneToTwelve, OneToTwelve, Spare)
  | lay(Who, Color?)
  | use(OneToTwelve)
  | give(OneToTwelve)
  | count_basket(Stock)
  | arrive(Who, Color?)
  | receive(Who, Color?)
  | leave(Who)
  | come_back(Who)
  | describe(Who, Color)
  | rest(Who)
  | resume(Who)
  | buy_hens(Heads)
  | lose_hen
  | count_hens(Heads)
  | chatter

pub table name_of(who: Who) -> Str {
  :mabel => "Mabel"
  :hazel => "Hazel"
  :olive => "Olive"
}

pub const number_words: List<Text> = [
  "no", "one", "two", "three", "four", "five", "six", "seven", "eight", "nine", "ten", "eleven",
  "twelve",
]

// Each of these means the same whatever comes before it. A hen goes in place of the star.
fn wordings(event: Event, n: fn(Int) -> Text) -> List<Text> {
  match event {
    :collect(count, some(color)) => [
      "Collected {n(count)} {color.name} eggs",
      "Found {n(count)} big {color.name} in the hedge",
      "Cold day, but we still got {n(count)} {color.name} today",
      "This evening I gathered {n(count)} {color.name} eggs",
    ]
    :collect(count, none) => [
      "We got {n(count)} eggs",
      "There were {n(count)} eggs in the box",
      "Picked up {n(count)} at noon",
      "The girls laid {n(count)} eggs",
    ]
    :total(brown, blue, spare) => [
      ": {n(brown)} brown and {n(blue)} blue",
      ", {n(blue)} blue and {n(brown)} brown today",
      " ({n(brown)} brown, {n(blue)} blue)",
      " today:\n- {n(brown)} brown eggs\n- {n(blue)} blue eggs",
      ". {n(brown)} were brown. {n(blue)} were blue",
    ].map(colors => "Collected {n(brown + blue + spare)} eggs{colors}")
    :lay(_, none) => ["* laid an egg", "* has laid one egg today", "At last * laid a tiny egg"]
    :lay(_, some(color)) => ["* laid a {color.name} egg", "* laid one {color.name} egg at dusk"]
    :use(count) => [
      "Baked a cake with {n(count)} eggs",
      "Had {n(count)} eggs for breakfast",
      "Dropped {n(count)} on the path",
      "{n(count)} eggs were used this morning",
    ]
    :give(count) => [
      "Gave {n(count)} away",
      "Gave Sue {n(count)} eggs today",
      "Sold {n(count)} at the market",
      "Took {n(count)} eggs to work",
    ]
    :count_basket(count) => [
      "{n(count)} eggs left",
      "Only {n(count)} eggs left in the fridge",
      "We have {n(count)} eggs left in the basket",
      "There are {n(count)} eggs left",
      "Counted the basket: {n(count)} eggs",
      if count == 0 { "The basket is empty" } else { "Baked bread, so {n(count)} eggs left" },
    ]
    :arrive(_, color) => with_color(["* arrived", "Bought *", "* joined the flock"], color)
    :receive(_, color) => with_color(["Sue gave us her hen *", "* was given to us"], color)
    :leave(_) => ["A fox got *", "* died", "Gave * to Sue", "Poor * passed away last night"]
    :come_back(_) => ["* came back", "* is back", "* turned up this morning"]
    :describe(_, color) => ["* lays {color.name} eggs", "* is a {color.name} layer"]
    :rest(_) => ["* is molting", "* has gone broody", "* stopped laying", "* isn't laying"]
    :resume(_) => ["* is laying again", "* has finished molting", "* is no longer broody"]
    :buy_hens(count) => ["Bought {n(count)} hens", "{n(count)} new pullets arrived today"]
    :lose_hen => ["Lost a hen", "A hawk took one of the hens", "One hen died"]
    :count_hens(count) => ["We have {n(count)} hens"]
    :chatter => [
      "Cleaned the coop at 6",
      "The vet gave me Baytril",
      "Sue's hens laid six eggs",
      "Hope we'll get 3 eggs tomorrow",
      "[used 3 eggs]",
      "Gave * a bath",
      "Lost no hens",
      "Two blue eggs left",
    ]
  }
}

fn with_color(comings: [Str], color: Color?) -> List<Text> {
  comings.flat_map(coming => if color is some(known) {
    [
      "{coming}, and she lays {known.name} eggs",
      "{coming}. She lays {known.name}",
      coming.replace("*", "* ({known.name})"),
    ]
  } else {
    [Text(coming)]
  })
}

pub fn sentence(event: Event, wording: u8) -> Text {
  choices = wordings(event, count => if wording % 2 == 1 and count <= 12 {
    number_words[count]
  } else {
    "{count}"
  })

  who: Who = match event {
    :lay(who, _) | :arrive(who, _) | :receive(who, _) | :describe(who, _) => who
    :leave(who) | :come_back(who) | :rest(who) | :resume(who) => who
    else => :mabel
  }

  choices[wording / 2 % choices.size].replace("*", name_of(who))
}

// The time of day that this wording gives, if any.
pub fn time_of(event: Event, wording: u8) -> Text? {
  times: List<Text> = ["noon", "evening", "dusk"]
  times.first_where(time => sentence(event, wording).contains(time))
}

data Bird {
  who: Who,
  // Her name, with a number if she isn't the first to have it.
  title: Text,
  color: Color? = none,
  lays_several: Bool = false,
  is_here: Bool = true,
  is_resting: Bool = false,
  left_today: Bool = false,
  laid_today: Bool = false,
  colors_today: Set<Color> = Set(),
}

pub data Egg { event: Int, count: Int, color: Color? }

pub type Model {
  birds: List<Bird> = [],
  unnamed: Int = 0,
  unnamed_came_today: Bool = false,
  unnamed_left_today: Int = 0,
  pub readonly basket: Int = 0,
  pub readonly eggs_today: List<Egg> = [],
  // How many more eggs today's counts found.
  pub readonly found_today: Int = 0,
  // What each of today's events, by its position, adds to each figure.
  pub readonly figures_today: Map<(Text, Int), Int> = Map(),
}

pub fn Model.new() -> Model { Model {} }

pub fn Model.size(self) -> Int { @birds.count(bird => bird.is_here) + @unnamed }

pub fn Model.live_through(edit self, events: [Event], times: [Text?]) {
  self = Model { birds: @birds, unnamed: @unnamed, basket: @basket }
  for edit bird in @birds {
    (bird.left_today, bird.laid_today, bird.colors_today) = (false, false, Set())
  }

  morning = @basket
  for at, event in events {
    before = @size()
    @apply(at, event)
    @add("arrivals", at, @size() - before)
    @add("departures", at, before - @size())
  }

  @count_basket(events, morning, @count_parts_once(times))
  for egg in copy @eggs_today {
    @basket += egg.count
    for figure in ["collected", egg.color?.name else "any color", @layer(egg.color)] {
      @add(figure, egg.event, egg.count)
    }

    if @layer(egg.color) == "shared" { @add("set: {@set(egg.color)}", egg.event, egg.count) }
  }
}

// Goes through the day with the basket in hand. Eggs that a count misses were eaten, and any others
// are collected, but are nobody's.
fn Model.count_basket(edit self, events: [Event], morning: Int, new_eggs: [Int]) {
  var held = morning
  for at, event in events {
    held += new_eggs[at]
    if event is :use(count) | :give(count) { held -= count }
    :count_basket(count) = event else continue
    for figure in ["collected", "found", "any color"] { @add(figure, at, count - held) }
    @add("used", at, held - count)
    @found_today += max(count - held, 0)
    @basket += count - held
    held = count
  }
}

// Counts at two or more times of day are parts of a count with no time that they add up to. Returns
// how many eggs each event is the first to tell of.
fn Model.count_parts_once(edit self, times: [Text?]) -> List<Int> {
  sizes = List.filled_by(times.size, event => @eggs_today.sum(egg => if egg.event == event {
    egg.count
  } else {
    0
  }))

  var new_eggs = copy sizes
  for total, size in sizes {
    if size == 0 or times[total] is not none { continue }
    later = List.filled_by(times.size - total - 1, at => total + 1 + at)
    earlier = List.filled_by(total, at => total - 1 - at)
    (after, before) = (nearest(later, size, sizes, times), nearest(earlier, size, sizes, times))
    parts = [after, before, before + after].first_where(
      events => events.sum(event => sizes[event]) == size
        and events.any(event => times[event] != times[events[0]])
    ) else continue
    if not @drop_repeats(total, parts, size) { continue }
    for part in parts { new_eggs[max(part, total)] -= sizes[part] }
  }

  new_eggs
}

// Takes whole times from these events until they have this many eggs, or a count that large comes.
fn nearest(events: [Int], size: Int, sizes: [Int], times: [Text?]) -> List<Int> {
  var parts = List<Int>()
  for event in events.filter(each => sizes[each] > 0) {
    if times[event] is none {
      if sizes[event] >= size { break }
    } else if parts.sum(part => sizes[part]) < size
        or times[event] == times[parts[parts.size - 1]] {
      parts.push(event)
    } else {
      break
    }
  }

  parts
}

// Every color that either has is kept. If that's too many, they weren't the same eggs.
fn Model.drop_repeats(edit self, total: Int, parts: [Int], size: Int) -> Bool {
  var eggs = copy @eggs_today, left = size
  for edit egg in eggs {
    if egg.event != total or egg.color is none { continue }
    in_parts = @eggs_today.filter(other => parts.has(other.event) and other.color == egg.color)
    same = min(egg.count, in_parts.sum(other => other.count))
    (egg.count, left) = (egg.count - same, left - same)
  }

  for event in [total] + parts {
    for edit egg in eggs {
      same = if egg.event == event and egg.color is none { min(egg.count, left) } else { 0 }
      (egg.count, left) = (egg.count - same, left - same)
    }
  }

  if left == 0 { @eggs_today = eggs }
  left == 0
}

// Returns a hen's name, "shared" or "unexplained".
pub fn Model.layer(self, color: Color?) -> Text {
  if @unnamed + @unnamed_left_today > 0 { return "shared" }
  match @birds.filter(bird => bird.fits(color)) {
    [] => "unexplained"
    [bird] => name_of(bird.who)
    else => "shared"
  }
}

fn Bird.fits(self, color: Color?) -> Bool {
  (@is_here or @left_today)
    and (@laid_today or not @is_resting)
    and (color is none or @color is none or @color == color)
}

fn Model.set(self, color: Color?) -> Text {
  names = @birds.filter(bird => bird.fits(color)).map(bird => bird.title)
  unnamed = @unnamed + @unnamed_left_today
  if unnamed > 0 { (names + ["{unnamed} unnamed"]).join(" or ") } else { names.join(" or ") }
}

pub fn Model.titles(self) -> List<Text> { @birds.map(bird => bird.title) }

pub fn Model.titles_today(self) -> List<Text> {
  @birds.filter(bird => bird.is_here or bird.left_today).map(bird => bird.title)
}

// Each unnamed hen is listed by the title of their line in the record.
pub fn Model.possible_layers(self, color: Color?) -> List<Text> {
  @birds.filter(bird => bird.fits(color)).map(bird => bird.title)
    + List.filled(@unnamed + @unnamed_left_today, Text("unnamed hens"))
}

fn Model.add(edit self, figure: Str, event: Int, count: Int) {
  if count > 0 { @figures_today.get_or_insert((figure, event), 0) += count }
}

fn Model.latest(self, who: Who) -> Size? { @birds.find_last_where(bird => bird.who == who) }

fn Model.take_in(edit self, who: Who, may_be_unnamed: Bool) -> Size {
  if may_be_unnamed and @unnamed > 0 { @unnamed -= 1 }
  earlier = @birds.count(bird => bird.who == who)
  @birds.push(Bird { who, title: name_of(who) + if earlier > 0 { " ({earlier + 1})" } else { "" } })
  @birds.size - 1
}

// A hen joins when she's first written about, but news of one who left before today isn't counted.
fn Model.subject(edit self, who: Who) -> Size? {
  at = @latest(who) else @take_in(who, may_be_unnamed: true)
  if @birds[at].is_here or @birds[at].left_today { at } else { none }
}

fn Model.apply(edit self, event: Int, what: Event) {
  match what {
    :collect(count, color) => @eggs_today.push(Egg { event, count, color })
    :total(brown, blue, spare) => @eggs_today.append([
      Egg { event, count: brown, color: :brown },
      Egg { event, count: blue, color: :blue },
      Egg { event, count: spare, color: none },
    ])
    :lay(who, color) => if @subject(who) is some(at) {
      edit bird = @birds[at]
      (bird.is_resting, bird.laid_today) = (false, true)
      @eggs_today.push(Egg { event, count: 1, color: color else bird.color })
      if color is some(known) {
        bird.colors_today.add(known)
        if bird.colors_today.size > 1 { bird.lays_several = true }
        bird.color = if bird.lays_several { none } else { known }
      }
    }
    :use(count) | :give(count) => {
      @basket -= count
      @add(if what is :use(_) { "used" } else { "given" }, event, count)
    }
    :arrive(who, color) | :receive(who, color) => {
      at = if @latest(who) is some(known) and @birds[known].is_here {
        known
      } else {
        @take_in(who, may_be_unnamed: @unnamed_came_today and what is :arrive(..))
      }

      if color is not none { (@birds[at].color, @birds[at].lays_several) = (color, false) }
    }
    :leave(who) => if @latest(who) is some(at) and @birds[at].is_here {
      (@birds[at].is_here, @birds[at].left_today) = (false, true)
    }
    :come_back(who) => if @latest(who) is some(at) { @birds[at].is_here = true }
    :describe(who, color) => if @subject(who) is some(at) {
      (@birds[at].color, @birds[at].lays_several) = (color, false)
    }
    :rest(who) => if @subject(who) is some(at) { @birds[at].is_resting = true }
    :resume(who) => if @subject(who) is some(at) {
      (@birds[at].is_resting, @birds[at].laid_today) = (false, true)
    }
    :buy_hens(count) => (@unnamed, @unnamed_came_today) = (@unnamed + count, true)
    :lose_hen => if @unnamed > 0 {
      (@unnamed, @unnamed_left_today) = (@unnamed - 1, @unnamed_left_today + 1)
    }
    :count_hens(count) => @unnamed += max(count - @size(), 0)
    :count_basket(_) | :chatter => {}
  }
}
