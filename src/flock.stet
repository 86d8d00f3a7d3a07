// The hens, and which of them could have laid an egg.
import time { Date }
import unicode
import ./reader/phrases/lots { Count }

pub type Shell = white | cream | brown | pink | blue | green

// Why a hen isn't laying.
pub table Break | label: Str {
  molting       | "molting"
  broody        | "broody"
  resting       | "not laying"
  too_young     | "too young"
  rooster       | "a rooster"
}

// What the diary can say about a hen. She joins the flock the first time that it says any of it.
pub type News =
  | is_here
  | arrives
  // She was given to us or taken in, and so can't be one of the unnamed hens.
  | is_given
  // Nor can a bird who's brought up as a chick or a rooster.
  | comes_as(Break)
  | returns
  | leaves
  // None means that her eggs vary, or that the color isn't one of ours.
  | lays(Shell?)
  | stops(Break)
  | is_laying
  // These two are for a bird who's known as a rooster. A hen whose molt ends `is_laying`.
  | ends_molt
  | is_no_rooster

// What the diary can say about hens without naming them.
pub type Headcount = arrive(Count) | leave(Count) | at_least(Count)

pub data Hen {
  name: Text,
  key: Text,
  shell: Shell? = none,
  // The diary has said that her color varies, so no one egg settles it.
  lays_several: Bool = false,
  on_break: Break? = none,
  // He still is one when another break, such as a molt, replaces that in `on_break`. Other
  // modules ask `kind`, and not these two fields.
  is_rooster: Bool = false,
  // The last day on which the diary said that she laid, or was laying.
  seen_laying: Date? = none,
  left_on: Date? = none,
}

// A rooster who's molting, or who's called a chick, is listed with that break in place of "a
// rooster". Each caller has to say which side he's on.
pub type Kind = hen | rooster | rooster_on_other_break

pub fn Hen.kind(self) -> Kind {
  if @on_break == :rooster {
    :rooster
  } else if @is_rooster {
    :rooster_on_other_break
  } else {
    :hen
  }
}

pub data Flock {
  // Hens stay in the list after they leave, so a position always means the same hen.
  hens: List<Hen> = [],
  // How many more hens there are, of whom nothing is known.
  unnamed: Size = 0,
  unnamed_arrived_on: Date? = none,
  unnamed_left_on: Date? = none,
  // How many left on that day.
  unnamed_left: Size = 0,
}

// Who laid an egg: one hen, any of several, or none that the diary knows of.
pub type Credit = hen(Size) | shared | unexplained

// All who could have laid an egg: the named hens' positions, in order, and a count of the others.
pub data Layers { hens: List<Size>, unnamed: Size }

// Names are the same if they differ only in case.
pub fn key_of(name: Str) -> Text {
  if name.is_ascii() { name.lower_ascii() } else { unicode.name_key(name) }
}

// A name means the latest hen who has had it.
pub fn Flock.find(self, key: Str) -> Size? { @hens.find_last_where(hen => hen.key == key) }

pub fn Flock.hen_named(self, name: Str) -> read Hen? { @hens[try @find(key_of(name))] }

pub fn Flock.has_present(self, name: Str) -> Bool {
  @hen_named(name) is some(hen) and hen.left_on is none
}

// She's the same bird, and if she was here on `date`, she still counts as having been.
pub spec fn is_kept(before: Hen, after: Hen, date: Date) -> Bool {
  after.name == before.name
    and after.key == before.key
    and if before.left_on is none or before.left_on == date {
      after.left_on is none or after.left_on == date
    } else {
      true
    }
}

spec fn bears_out(hen: Hen, news: News, date: Date) -> Bool {
  match news {
    :is_here | :arrives | :is_given | :returns => hen.left_on is none
    :comes_as(reason) => hen.left_on is none and hen.on_break == reason
    :leaves => hen.left_on is not none
    :lays(shell) => hen.shell == shell
    :stops(_) => hen.on_break is not none
    :is_laying => hen.on_break is none and hen.seen_laying == date
    :ends_molt => not hen.is_rooster or hen.on_break != :molting
    :is_no_rooster => hen.is_rooster == (hen.on_break == :rooster)
  }
}

// Says that the hen differs only in what this news is about.
pub spec fn changes_only_by(before: Hen, after: Hen, news: News, date: Date) -> Bool {
  (after.shell == before.shell or news == :lays(after.shell))
    and (after.left_on == before.left_on or news is :leaves | :returns)
    and (after.on_break == before.on_break
      or news is :stops(_) | :comes_as(_) | :is_laying
      or news is :ends_molt and before.on_break == :molting and after.on_break == :rooster)
    and (after.seen_laying == before.seen_laying
      or news is :is_laying and after.seen_laying == date)
}

pub fn Flock.record(edit self, name: Str, news: News, date: Date) {
  spec before = old @hens
  spec is_new = match (old self).find(key_of(name)) {
    none => true
    some(at) =>
      news is :is_here | :arrives | :is_given | :comes_as(_) and before[at].left_on is not none
  }

  // Nobody is lost, and no other hen changes.
  claim @hens.size == before.size + if is_new { 1 } else { 0 }
  claim every at in 0..before.size {
    is_kept(before[at], @hens[at], date)
      and changes_only_by(before[at], @hens[at], news, date)
      and (before[at].key == key_of(name) or @hens[at] == before[at])
  }

  // A hen is added if her name is new, or she has come after one who had it. Nothing else is known
  // of her, and she's the only way that an unnamed hen can go.
  claim if is_new {
    is_kept(Hen { name, key: key_of(name) }, @hens[before.size], date)
      and changes_only_by(Hen { name, key: key_of(name) }, @hens[before.size], news, date)
  }

  claim @unnamed == old @unnamed or is_new and @unnamed == old @unnamed - 1
  claim if news is :is_given | :comes_as(_) { @unnamed == old @unnamed }
  claim @unnamed_left_on == old @unnamed_left_on

  // The news holds for the hen who has that name now.
  claim @find(key_of(name)) is some(at) and bears_out(@hens[at], news, date)

  key = key_of(name)
  var at = @find(key) else @hens.size

  // A newcomer who has the name of a hen that left is another bird. That hen keeps her own place,
  // since she may have laid today.
  if news is :is_here | :arrives | :is_given | :comes_as(_) and @hens.get(at)?.left_on is not none {
    at = @hens.size
  }

  if at == @hens.size {
    @hens.push(Hen { name, key })

    // A new name belongs to one of the unnamed hens, unless she came after them.
    is_apart = news is :is_given | :comes_as(_) or news is :arrives and @unnamed_arrived_on != date
    if @unnamed > 0 and not is_apart { @unnamed -= 1 }
  }

  edit hen = @hens[at]
  match news {
    :is_here | :arrives | :is_given => {}
    :returns => hen.left_on = none
    :leaves => if hen.left_on is none { hen.left_on = date }
    :lays(shell) => (hen.shell, hen.lays_several) = (shell, shell is none)
    :stops(:resting) => hen.on_break = hen.on_break else :resting
    :stops(reason) | :comes_as(reason) => hen.on_break = reason
    :is_laying => (hen.on_break, hen.seen_laying) = (none, date)
    :ends_molt => if hen.is_rooster and hen.on_break == :molting { hen.on_break = :rooster }
    :is_no_rooster => hen.is_rooster = false
  }

  match hen.on_break {
    some(:rooster) => hen.is_rooster = true
    some(:broody) | none => hen.is_rooster = false
    some(:molting | :resting | :too_young) => {}
  }
}

pub fn Flock.record_headcount(edit self, headcount: Headcount, date: Date) {
  require if headcount is :leave(count) { count <= @unnamed }
  claim @hens == old @hens
  claim match headcount {
    :arrive(count) => @unnamed == old @unnamed + count
    :at_least(count) => @size() == max((old self).size(), count)
    :leave(0) => self == old self
    :leave(count) => @unnamed == old @unnamed - count and @unnamed_left_on == date
  }

  claim headcount is :leave(_) or @unnamed_left_on == old @unnamed_left_on

  // Those who leave still count that day.
  claim if headcount is :leave(_) { @unnamed_on(date) == (old self).unnamed_on(date) }

  match headcount {
    :arrive(count) => (@unnamed, @unnamed_arrived_on) = (@unnamed + count, date)
    :at_least(count) => @unnamed += max(count - @size(), 0)
    :leave(0) => {}
    :leave(count) => {
      @unnamed_left = @unnamed_leaving(date) + count
      (@unnamed, @unnamed_left_on) = (@unnamed - count, date)
    }
  }
}

pub fn Flock.size(self) -> Int { @hens.count(hen => hen.left_on is none) + @unnamed }

// Returns each hen's name, with a number if an earlier one had it, as in "Mabel (2)".
pub fn Flock.distinct_names(self) -> List<Text> {
  var counts = Map<Text, Int>(), names = List<Text>()
  for hen in @hens {
    edit count = counts.get_or_insert(hen.key, 0)
    count += 1
    names.push(if count == 1 { hen.name } else { "{hen.name} ({count})" })
  }

  names
}

// The questions below are for the flock as it stands on the evening of `date`.

// A hen may still have laid on the day that she left.
pub fn Hen.was_here(self, date: Date) -> Bool { @left_on is none or @left_on == date }

// A shell of none is one whose color the diary doesn't give, so it rules nobody out.
pub fn Hen.matches(self, shell: Shell?) -> Bool {
  shell is none or @shell is none or @shell == shell
}

pub fn Hen.could_lay(self, shell: Shell?, date: Date) -> Bool {
  @was_here(date) and (@on_break is none or @seen_laying == date) and @matches(shell)
}

pub fn Flock.had_unnamed(self, date: Date) -> Bool { @unnamed > 0 or @unnamed_left_on == date }

fn Flock.unnamed_leaving(self, date: Date) -> Int {
  if @unnamed_left_on == date { @unnamed_left } else { 0 }
}

// Unnamed hens count on the day that they leave.
pub fn Flock.unnamed_on(self, date: Date) -> Int { @unnamed + @unnamed_leaving(date) }

// The only three grounds for saying that an egg isn't this hen's.
pub spec fn is_ruled_out(hen: Hen, shell: Shell?, date: Date) -> Bool {
  was_gone = hen.left_on is some(left) and left != date
  was_on_break = hen.on_break is not none and hen.seen_laying != date
  is_other_color = hen.shell is some(hers) and shell is some(found) and hers != found
  was_gone or was_on_break or is_other_color
}

pub fn Flock.credit(self, shell: Shell?, date: Date) -> Credit {
  // A hen is credited only if she could have laid the egg, and every other hen is ruled out.
  claim if result is :hen(at) {
    at < @hens.size
      and not is_ruled_out(@hens[at], shell, date)
      and every other in 0..@hens.size { other == at or is_ruled_out(@hens[other], shell, date) }
  }

  // While there's a hen that we know nothing about, any egg could be hers. Otherwise, an egg that
  // can be credited is.
  claim if @unnamed > 0 or @unnamed_left_on == date {
    result is :shared
  } else {
    (result is :shared) == (@hens.count(hen => not is_ruled_out(hen, shell, date)) >= 2)
      and (result is :unexplained) == @hens.all(hen => is_ruled_out(hen, shell, date))
  }

  if @had_unnamed(date) { return :shared }
  first = @hens.find_where(hen => hen.could_lay(shell, date)) else return :unexplained
  if @hens.count(hen => hen.could_lay(shell, date)) == 1 { :hen(first) } else { :shared }
}

// They're just the hens who aren't ruled out, and the unnamed who are here or left that day.
pub spec fn Flock.has_layers(self, layers: Layers, shell: Shell?, date: Date) -> Bool {
  layers.hens == range_list(0, @hens.size)
      .filter(at => @hens.get(at) is some(hen) and not is_ruled_out(hen, shell, date))
    and layers.unnamed == @unnamed + if @unnamed_left_on == date { @unnamed_left } else { 0 }
}

pub fn Flock.layers(self, shell: Shell?, date: Date) -> Layers {
  claim @has_layers(result, shell, date)

  var hens = List<Size>()
  for at, hen in @hens {
    if hen.could_lay(shell, date) { hens.push(at) }
  }

  Layers { hens, unnamed: @unnamed_on(date) }
}

// The harm: of two hens who are both laying the same color, one never gets the other's egg.
pub proof fn look_alikes_get_no_credit(flock: Flock, a: Size, b: Size, shell: Shell?, date: Date) {
  require a < flock.hens.size and b < flock.hens.size and a != b
  require flock.hens[b].left_on is none and flock.hens[b].on_break is none
  require flock.hens[a].shell == flock.hens[b].shell
  claim flock.credit(shell, date) != :hen(a)
}
