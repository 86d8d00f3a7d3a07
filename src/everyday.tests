// Writes everyday sentences in a diary, and checks the figures that the keeper would see.
import ./flock { Shell }
import ./testing/evenings { Evening, evening }
import ./testing/samples { OneToNine, ZeroToTwo }

test "a total's colors may take several lines or sentences" {
  bullet = each("", "- ")
  expect evening("Four eggs today:\n{bullet}2 brown\n{bullet}1 blue\n{bullet}1 white")
    == Evening { basket: 54, laid: "1 blue Dot, 1 white Pearl, 2 brown shared" }
  expect evening("Four eggs. Two were brown. One was blue.")
    == Evening { basket: 54, laid: "1 blue Dot, 1 plain shared, 2 brown shared" }
  expect evening("Three eggs. Found a blue egg in the hedge.")
    == Evening { basket: 54, laid: "1 blue Dot, 3 plain shared" }
}

// Some of a total's eggs, and how they're written.
data Part { count: OneToNine, shell: Shell, wording: u8, separator: u8 }
type Parts = List<Part> where 2 <= it.size <= 5

fn pick(choices: [Str], choice: u8) -> Text { choices[choice % choices.size] }

fn egg_word(count: Int) -> Str {
  if count == 1 { "egg" } else { "eggs" }
}

// Writes the parts one after another, in whatever sentences or lines they've drawn.
fn listed(parts: [Part], may_say_eggs: Bool) -> Text {
  var text = ""
  for at, part in parts {
    if at > 0 {
      text.add(pick([", ", " and ", ". ", "; ", "\n", "\n- ", "\nand "], part.separator))
    }

    text.add(match part.wording % 3 {
      0 if may_say_eggs => "{part.count} {part.shell.name} {egg_word(part.count)}"
      1 => "{part.count} were {part.shell.name}"
      else => "{part.count} {part.shell.name}"
    })
  }

  text
}

const after_a_total: List<Text> = [", ", ": ", " - ", ". ", "\n", ":\n", ":\n- ", ":\n\n"]

test "however a total's colors are laid out, they're the same eggs" (
  parts: Parts,
  spare: ZeroToTwo,
) {
  total = parts.sum(part => Int(part.count)) + spare
  one_by_one = parts.map(part => "Collected {part.count} {part.shell.name}. ").join("")
  expected = evening("{one_by_one}Collected {spare}.")
  expect expected.basket == 50 + total
  for opening in ["{total} eggs", "Collected {total} eggs today", "Eggs: {total}"] {
    for separator in after_a_total {
      expect evening("{opening}{separator}{listed(parts, may_say_eggs: true)}") == expected
    }
  }
}

test "a total after its colors adds nothing to them" (parts: Parts) {
  total = parts.sum(part => Int(part.count))
  colors = listed(parts, may_say_eggs: true)
  for ending in [", so {total} eggs", ". {total} eggs", "\n{total} eggs today"] {
    expect evening("{colors}{ending}") == evening(colors)
  }
}

test "the colors of eggs that went out are never collected" (parts: Parts) {
  total = parts.sum(part => Int(part.count))
  for opening in ["Gave away {total} eggs", "Used {total}", "Gave {total} to Sue"] {
    for separator in after_a_total {
      colors = listed(parts, may_say_eggs: separator.contains(":"))
      seen = evening("{opening}{separator}{colors}")
      expect seen.basket == 50 - total and seen.laid == ""
    }
  }
}

test "an egg that's pointed back to is one that the entry has" {
  expect evening("Two brown eggs and a blue. Dot laid the blue one.")
    == Evening { basket: 53, laid: "1 blue Dot, 2 brown shared" }
  expect evening("Two brown eggs. Mabel laid one of them.")
    == Evening { basket: 52, laid: "2 brown shared" }
}

table Layer | called: Str | color: Str {
  mabel     | "Mabel"     | "brown"
  dot       | "Dot"       | "blue"
  pearl     | "Pearl"     | "white"
}

type Counts = [OneToNine; 3]

// Ways to speak of an egg that the entry already has.
fn pointers(layer: Layer) -> List<Text> {
  (hen, color) = (layer.called, layer.color)
  [
    "{hen} laid the {color} one",
    "{hen} laid the {color} egg",
    "{hen} laid that one",
    "{hen} laid one of them",
    "{hen} laid one of the {color} ones",
    "{hen} laid one of today's eggs",
    "One of them from {hen}",
    "The {color} one was from {hen}",
    "Found the {color} one in the hedge",
    "Found one of them in the hedge",
    "One egg was huge",
    "One {color} egg was huge",
  ]
}

test "pointing back to an egg changes no figure" (counts: Counts, layer: Layer, choice: u8) {
  colors = Layer.all.map(each => "{counts[Int(each)]} {each.color}")
  total = counts.sum(count => Int(count))
  eggs = pick(
    [
      colors.join(" and "),
      colors.join(". "),
      "{total} eggs:\n{colors.join("\n")}",
      "{total + 2} eggs, {colors.join(", ")}",
    ],
    choice,
  )
  for between in [", ", ". ", "\n", ". Rain all day. Cleaned the coop. ", ". Gave two away. "] {
    expected = evening("{eggs}{between}")
    for pointer in pointers(layer) { expect evening("{eggs}{between}{pointer}") == expected }
  }
}

test "pointing back may give an egg a color, but never adds one" (count: OneToNine, layer: Layer) {
  for between in [". ", ". Rain all day. Cleaned the coop. "] {
    for pointer in pointers(layer) {
      expect evening("{count} {egg_word(count)}{between}{pointer}").basket == 50 + count
    }
  }
}

test "a hen who's left out doesn't get the news" {
  expect evening("Everyone but Dot is molting. One blue egg.")
    == Evening { basket: 51, laid: "1 blue Dot", has_yellow: true }
  expect evening(each("Everyone but Dot laid an egg.", "All but Dot died."))
    == Evening { basket: 50, has_yellow: true }
  expect evening("{each("Neither Mabel nor Hazel", "Mabel or Hazel")} is molting. One brown egg.")
    == Evening { basket: 51, laid: "1 brown shared", has_yellow: true }
  expect evening("Mabel is molting but Hazel is laying. One brown egg.")
    == Evening { basket: 51, laid: "1 brown Hazel", flock: "Mabel molting" }
}

// Whatever can be said of a hen.
const predicates: List<Text> = [
  "is molting",
  "has gone broody",
  "stopped laying",
  "is laying again",
  "lays green eggs",
  "died",
  "was killed by a hawk",
  "arrived today",
  "is a rooster",
  "laid an egg",
  "laid two brown and a blue",
  "laid three eggs: two brown, one blue",
  "is molting and not laying",
]

// Whatever can be done to one, or come from one. The birds go in place of the star.
const frames: List<Text> = ["A fox got *", "Sold *", "Gave * away", "Two eggs from *"]

fn everything_about(birds: Str) -> List<Text> {
  predicates.map(predicate => "{birds} {predicate}")
    + frames.map(frame => frame.replace("*", birds))
}

// Pearl is on a break, so that news which ends one shows too.
const pearl_molts = "Pearl is molting."

test "hens who are picked out leave every figure as it was" (a: Layer, b: Layer, choice: u8) {
  group = pick(
    [
      "everyone", "all", "all the hens", "all of them", "every hen", "nobody", "the whole flock",
      "everyone else",
    ],
    choice,
  )
  (one, other) = (a.called, b.called)
  picks = [
    "{group} but {one}",
    "{group} except {one}",
    "{group} except for poor old {one}",
    "{group} but {one} and {other}",
    "{group} apart from {one}, Hazel and {other}",
    "{one} but not {other}",
    "neither {one} nor {other}",
    "{one} or {other}",
    "either {one}, Hazel or {other}",
  ]
  var entries = picks.flat_map(birds => everything_about(birds))
  for predicate in predicates[..10] {
    entries.append([
      "{group}, except {one}, {predicate}",
      "{group} {predicate} but {one}",
      "{group} {predicate}, except {one}",
      "Except for {one}, {group} {predicate}",
      "{one} {predicate}, but not {other}",
      "I hear that {group} but {one} {predicate}",
    ])
  }

  unchanged = Evening { ..evening("", pearl_molts), has_yellow: true }
  for entry in entries {
    expect (entry, evening(entry, pearl_molts)) == (entry, unchanged)
    expect (entry, evening("{entry}. They stopped laying", pearl_molts)) == (entry, unchanged)
  }
}

test "a but between two statements is as good as a period" (a: Layer, b: Layer, choice: u8) {
  firsts = predicates.map(predicate => "{a.called} {predicate}") + [
    "Fed the hens",
    "Checked everyone",
    "Wormed {a.called}",
    "Everyone is well",
    "No eggs",
    "Got three",
    "All quiet",
  ]
  second =
    "{b.called} {pick(["is molting", "died", "isn't laying", "laid an egg", "lays green"], choice)}"
  for first in firsts {
    for but in [" but ", ", but "] {
      expect (first, evening("{first}{but}{second}")) == (first, evening("{first}. {second}"))
    }
  }
}

test "an owner isn't taken for her birds" {
  expect evening("Fed Sue's chickens. One blue egg.") == Evening { basket: 51, laid: "1 blue Dot" }
  expect evening("{each("Sue's", "The neighbor's")} hens laid six eggs.")
    == Evening { basket: 50, has_yellow: true }
  expect evening("Tom's rooster woke us up.") == Evening { basket: 50 }
  expect evening("Mabel's chicks are doing well. One brown egg.")
    == Evening { basket: 51, laid: "1 brown shared" }
  expect evening("Mabel's molting. One brown egg.")
    == Evening { basket: 51, laid: "1 brown Hazel", flock: "Mabel molting" }
  expect evening("Mabel's molt is over.", "Mabel is molting.") == Evening { basket: 50 }
  expect evening("Pip's a rooster.") == Evening { basket: 50, flock: "Pip joined, Pip a rooster" }
}

// Each thing that can be said of these birds, straight away or after they've been brought up.
fn talk_of(birds: Str, pronoun: Str) -> List<Text> {
  everything_about(birds)
    + ["Fed {birds}", "Gave away {birds}", "{birds} is doing well"]
    + predicates.flat_map(predicate => [
      "{birds} is well and {predicate}",
      "Dot is well. {birds} is ill. {pronoun} {predicate}",
      "Fed {birds}, who {predicate}",
    ])
}

test "other people's birds change no figure" (owner: u8, kind: u8) {
  owners = pick(
    [
      "Sue's", "Sue’s", "the neighbor's", "the neighbors'", "James'", "my friend Sue's",
      "Sue and Tom's", "two of Sue's", "their",
    ],
    owner,
  )
  birds = pick(
    [
      "hens", "chickens", "three hens", "new brown hens", "noisy hens", "broody hen", "hen Pip",
      "hen Mabel", "flock",
    ],
    kind,
  )
  for entry in talk_of("{owners} {birds}", "They")
      + talk_of("Tom's {pick(["rooster", "chicks", "Leghorns", "brown layers"], kind)}", "She") {
    seen = Evening { ..evening(entry, pearl_molts), has_yellow: false }
    expect (entry, seen) == (entry, evening("", pearl_molts))
  }
}

test "talk of a hen's chicks is no news of her" (mother: Layer, kind: u8) {
  hen = mother.called
  chicks = pick(["chicks", "three chicks", "little chicks", "pullets", "cockerels"], kind)
  entries = talk_of("{hen}'s {chicks}", "They")
    + talk_of("{hen}'s chick", "She")
    + talk_of("Hazel and {hen}'s {chicks}", "They")
    + predicates.map(predicate => "{hen} is proud of her {chicks}. They {predicate}")
  for entry in entries {
    // Her pullets may arrive or lay, since they're the keeper's own.
    named = evening(entry, pearl_molts).flock.replace(", 3 unnamed", "")
    expect (entry, named) == (entry, "Pearl molting")
  }
}

test "a comparison or a frost isn't eggs" {
  expect evening("Four eggs, one more than yesterday.")
    == Evening { basket: 54, laid: "4 plain shared" }
  expect evening("3 eggs, -5 overnight.") == Evening { basket: 53, laid: "3 plain shared" }
  expect evening("Four eggs, and one more at dusk.").basket == 55
  expect evening("4 eggs - 2 brown, 1 blue, 1 white")
    == Evening { basket: 54, laid: "1 blue Dot, 1 white Pearl, 2 brown shared" }
  expect evening("3 eggs, 28 overnight.").basket == 81
}

test "a number that compares or is below zero changes no figure" (
  n: OneToNine,
  count: OneToNine,
  choice: u8,
) {
  eggs = egg_word(n)
  (start, rest) = [
    ("{count} eggs", ""),
    ("Collected {count} brown eggs today", ""),
    ("Used {count}", ""),
    ("{count + 1} eggs", ", {count} brown and 1 blue"),
    ("{count} eggs", ", and one more at dusk"),
  ][choice % 5]
  remarks = [
    "-{n} overnight",
    "−{n} overnight",
    "–{n} tonight",
    "-{n}.5 this morning",
    "-{n} to -12 overnight",
    "-{n} {eggs}",
  ]
    + ["more", "fewer", "less"].flat_map(more => [
      "{n} {more} than yesterday",
      "{n} {more} today than on Monday",
      "{n} {more} {eggs} than usual",
      "{n} {eggs} {more} than last week",
      "{n} {more} brown than yesterday",
      "{n} {more} {eggs} in the box than yesterday",
      "{n} {more} brown and {n} more blue than yesterday",
      "that's {n} {more} than Sue got",
    ])
  expected = evening("{start}{rest}")
  for remark in remarks {
    for set_off in [", {remark}", " ({remark})", " - {remark}", " {remark}"] {
      // With nothing between them, "used 3 2 more" has no number that could be told apart.
      if set_off == " {remark}" and start.starts_with("Used") { continue }
      expect (set_off, evening("{start}{set_off}{rest}")) == (set_off, expected)
    }
  }
}

test "a dash isn't a minus sign" (count: OneToNine, dash: u8) {
  mark = pick(["-", "–", "—"], dash)
  eggs = "{count} brown {egg_word(count)}"
  entries = [
    "{mark}{eggs}",
    "Rain\n  {mark}{eggs}",
    "Rain\n{mark} {eggs}",
    "Rain {mark} {eggs}",
    "Eggs:{mark}{eggs}",
    "Rain {mark}{mark}{eggs}",
  ]
  for entry in entries { expect (entry, evening(entry)) == (entry, evening(eggs)) }
}

test "an egg that I say is Mabel's ends her break" {
  whose = each(" from Mabel", ", from Mabel", " (Mabel)", " (Mabel's)")
  expect evening("One brown egg{whose}.", "Mabel is molting.")
    == Evening { basket: 51, laid: "1 brown shared" }
}

const all_molt = "Mabel, Dot and Pearl are molting."

test "every way to say whose eggs they are reads like from" (a: Layer, b: Layer, count: OneToNine) {
  (hen, eggs) = (a.called, "{count} {a.color} {egg_word(count)}")
  ways = [
    ", from {hen}",
    " (from {hen})",
    " ({hen})",
    " ({hen}'s)",
    " ({hen}’s)",
    ", {hen}'s",
    " - {hen}'s",
    ", laid by {hen}",
    ", from poor {hen}",
    ", it was {hen}'s",
  ]
  for start in [eggs, "Collected {count}", "Found {eggs} in the hedge", "12 eggs:\n{eggs}"] {
    for rest in ["", ", gave one away", " and one {b.color} ({b.called})", ", Hazel is broody"] {
      expected = evening("{start} from {hen}{rest}", all_molt)
      expect not expected.flock.contains(hen)
      for way in ways {
        expect (way, evening("{start}{way}{rest}", all_molt)) == (way, expected)
      }
    }
  }
}

test "a hen who's only mentioned after an egg stays on her break" (layer: Layer) {
  hen = layer.called
  for aside in [
    "{hen} is sulking",
    "{hen}'s molting",
    "{hen}'s box",
    "not {hen}'s",
    "from {hen}'s box",
    "{hen}'s chicks",
  ] {
    for entry in ["One brown egg, {aside}", "One brown egg ({aside})"] {
      expect (entry, evening(entry, all_molt)) == (entry, evening("One brown egg", all_molt))
    }
  }
}

test "one egg's hen doesn't get them all" {
  pearls = each(
    ", including Pearl's first egg.",
    ", Pearl's first!",
    " (including Pearl's).",
    ", even Pearl's.",
  )
  expect evening("Three eggs{pearls}")
    == Evening { basket: 53, laid: "1 white Pearl, 2 plain shared" }
  expect evening("Three eggs, including Pearl's and Dot's.")
    == Evening { basket: 53, laid: "1 blue Dot, 1 plain shared, 1 white Pearl" }
  expect evening("Three eggs, including Mabel's first.", "Mabel is molting.")
    == Evening { basket: 53, laid: "1 brown shared, 2 plain shared" }
}

test "a hen may still have laid the whole count" {
  expect evening(each("Three eggs from Pearl.", "Three eggs (Pearl)."))
    == Evening { basket: 53, laid: "3 white Pearl" }
  expect evening("One egg, Pearl's first!") == Evening { basket: 51, laid: "1 white Pearl" }
}

// Ways to say, after a count, that one of its eggs is this hen's.
fn one_egg_of(hen: Str) -> List<Text> {
  [
    "including {hen}'s",
    "including {hen}’s first egg",
    "including little {hen}'s egg",
    "including {hen}",
    "even {hen}'s",
    "even from {hen}",
    "{hen}'s first",
    "{hen}'s very first egg",
    "{hen}'s first one",
    "{hen}'s first ever",
    "{hen}'s first this year",
    "the first from {hen}",
  ].flat_map(words => [", {words}", " ({words})", " - {words}"])
    + [" including {hen}'s", " even from {hen}"]
}

test "what's said of one egg in a count is said of just one" (
  layer: Layer,
  others: OneToNine,
  form: u8,
) {
  (hen, count) = (layer.called, others + 1)
  start = pick(["{count} eggs", "Got {count}", "Eggs: {count}", "{count} eggs today"], form)
  for rest in ["", ", gave one away", ", and one more at dusk", ", 1 green", ". She died"] {
    expected = evening("{start}, including one from {hen}{rest}", all_molt)
    expect expected.laid.contains("1 {layer.color}") and not expected.flock.contains("{hen} molt")
    for way in one_egg_of(hen) {
      expect (way, evening("{start}{way}{rest}", all_molt)) == (way, expected)
    }
  }
}

test "each hen that's named has one of them" (others: OneToNine) {
  expected = evening("A brown from Mabel, a blue from Dot, a white from Pearl. Got {others}.")
  for hens in [
    "including Mabel's, Dot's and Pearl's",
    "including Mabel, Dot and Pearl's first eggs",
    "even from Mabel, Dot and Pearl",
    "Mabel's first, Dot's first and Pearl's first",
    "Mabel's and Dot's and Pearl's first",
  ] {
    expect (hens, evening("{others + 3} eggs, {hens}", all_molt)) == (hens, expected)
  }
}

test "one egg's hen changes no count and no color that was given" (layer: Layer, counts: Counts) {
  colors = Layer.all.map(each => "{counts[Int(each)]} {each.color}").join(" and ")
  for start in [colors, "Used {colors}", "Gave away 3 eggs", "3 {layer.color} eggs yesterday"] {
    for way in one_egg_of(layer.called) {
      expect (way, evening("{start}{way}")) == (way, evening(start))
    }
  }
}

test "a hen that I was given is in the flock" {
  arrival = each(
    "Sue gave us her hen Clover.",
    "Sue's hen Clover joined the flock.",
    "Took in Sue's hen Clover.",
    "Rescued Sue's hen Clover.",
  )
  expect evening("{arrival} She lays blue eggs. One blue egg.")
    == Evening { basket: 51, laid: "1 blue shared", flock: "Clover joined" }

  // Only her color rules her out.
  expect evening("{arrival} She lays blue eggs. One white egg.").laid == "1 white Pearl"
  expect evening("Sue gave me two of her hens, Clover and Fern.")
    == Evening { basket: 50, flock: "Clover joined, Fern joined" }
}

test "a hen who may still be Sue's isn't" {
  expect evening(
    each("Sue's hen Clover arrived.", "Sue's hen Clover died.", "Sue gave her hen Clover to Tom.")
  ) == Evening { basket: 50, has_yellow: true }
}

// Ways for a hen to come to us. She goes in place of the star.
const comings: List<Text> = [
  "Sue gave us *",
  "Sue has given me *",
  "Sue gave * to us",
  "I was given *",
  "* was given to us",
  "* has been given to me by Tom",
  "Took in *",
  "We've taken in *",
  "I took * in",
  "Rescued *",
  "Today we rescued * from the farm",
  "On Monday we gladly took in *",
  "* joined us",
  "* has joined the flock",
  "* joined our flock today",
  "* was taken in by us",
  "* was lonely, so we took her in",
  "* came today and joined the flock",
]

fn old_owner(choice: u8) -> Text {
  pick(["Sue's", "the neighbors'", "my friend Sue’s", "Sue and Tom's", "her", "their"], choice)
}

test "a named hen who has come to us is as mine as one I bought" (
  owner: u8,
  wording: u8,
  news: u8,
) {
  whose = old_owner(owner)
  hen = pick(
    [
      "{whose} hen Clover",
      "{whose} hen, Clover,",
      "{whose} little brown hen named Clover",
      "one of {whose} hens (Clover)",
      "Clover, {whose} hen,",
    ],
    wording,
  )
  predicate = predicates[news % predicates.size]

  // She isn't one of the unnamed hens who were here before her.
  for yesterday in ["", "Got two hens."] {
    for rest in [". She {predicate}", ". Clover {predicate}", " and Mabel {predicate}"] {
      expected = evening("Bought Clover{rest}. One blue egg", yesterday)
      expect expected.flock.contains("Clover joined")
      for coming in comings {
        entry = "{coming.replace("*", hen)}{rest}. One blue egg"
        expect (entry, evening(entry, yesterday)) == (entry, expected)
      }
    }
  }
}

test "so are several, and one whose owner isn't named" (owner: u8) {
  expected = evening("Bought Clover and Fern. They lay green eggs. One blue egg")
  whose = old_owner(owner)
  for hens in ["{whose} hens Clover and Fern", "two of {whose} hens, Clover and Fern,"] {
    for coming in comings {
      plural = coming.replace("* was", "* were").replace("* has", "* have").replace("her", "them")
      entry = "{plural.replace("*", hens)}. They lay green eggs. One blue egg"
      expect (entry, evening(entry)) == (entry, expected)
    }
  }

  for coming in comings[..15] {
    entry = coming.replace("*", "Clover")
    expect (entry, evening(entry)) == (entry, evening("Bought Clover"))
  }
}

test "a hen who hasn't come to us changes no figure" (owner: u8) {
  for frame in [
    "Sue gave * to Tom",
    "Sue gave Tom *",
    "Sue gave us a picture of *",
    "Sue gave us *'s feather",
    "Sue never gave us *",
    "I wish Sue had given us *",
    "I've given * a bath",
    "Tom took in *",
    "Tom came by and rescued *",
    "Took * in to the vet",
    "Took * in the car",
    "* was rescued",
    "* was given to Tom",
    "* joined Tom's flock",
    "* joined the flock next door",
    "* hasn't joined us",
    "* might have joined the flock",
    "Has * joined the flock?",
    "* was lonely, so Tom took her in",
    "* is ill, and Mabel was cold, so I took her in",
  ] {
    entry = "{frame.replace("*", "{old_owner(owner)} hen Clover")}. One blue egg"
    seen = Evening { ..evening(entry), has_yellow: false }
    expect (entry, seen) == (entry, evening("One blue egg"))
  }
}

test "the evening's eggs aren't among the morning's" {
  expect evening(
    each(
      "Morning: 3 eggs\nEvening: 1 blue, 1 brown",
      "Morning - 3 eggs\nEvening - 1 blue, 1 brown",
      "Three eggs this morning. One blue and one brown this evening.",
    )
  ) == Evening { basket: 55, laid: "1 blue Dot, 1 brown shared, 3 plain shared" }
  expect evening("Three eggs this morning. {each("This evening", "Later")}, one blue.")
    == Evening { basket: 54, laid: "1 blue Dot, 3 plain shared" }
  expect evening("Morning: 3 eggs\n2 brown, 1 blue")
    == Evening { basket: 53, laid: "1 blue Dot, 2 brown shared" }
}

test "a day's total may be listed by its times" {
  expect evening(
    each(
      "Four eggs today: two brown in the morning, a blue and a white in the evening.",
      "Four eggs today:\nMorning: 2 brown\nEvening: 1 blue, 1 white",
    )
  ) == Evening { basket: 54, laid: "1 blue Dot, 1 white Pearl, 2 brown shared" }
}

const later_times: List<Text> = [
  "this evening",
  "in the afternoon",
  "tonight",
  "later",
  "later in the day",
  "at noon",
  "at dusk",
  "at 5pm",
]

const after_a_time: List<Text> = [" ", ", ", ": ", " - ", " — ", "; ", ". ", "\n", ":\n", ":\n- "]

// Every way to begin or end a list of colors with a time.
fn at_time(time: Str, parts: [Part]) -> List<Text> {
  colors = parts.map(part => if part.wording % 2 == 0 {
    "{part.count} {part.shell.name}"
  } else {
    "{part.count} {part.shell.name} {egg_word(part.count)}"
  })

  list = colors.join(pick([", ", " and "], parts[0].separator))
  after_a_time.map(mark => "{time}{mark}{list}")
    + [" {time}", ", {time}", " - {time}", " ({time})"].map(ending => list + ending)
    + ["{time}:\n{colors.join("\n")}"]
}

fn collected_apart(parts: [Part]) -> Text {
  parts.map(part => "Collected {part.count} {part.shell.name}. ").join("")
}

test "eggs from different times are different eggs" (parts: Parts, spare: ZeroToTwo, when: u8) {
  // The colors would fit the count, so only their time tells them from it.
  count = parts.sum(part => Int(part.count)) + spare
  expected = evening("{collected_apart(parts)}Collected {count}.")
  for first in [
    "{count} eggs this morning. ",
    "{count} eggs this morning, ",
    "Morning: {count} eggs\n",
    "Morning:\n{count} eggs\n",
    "{count} eggs. ",
  ] {
    for second in at_time(later_times[when % later_times.size], parts) {
      expect (first + second, evening(first + second)) == (first + second, expected)
    }
  }
}

test "a count at another time isn't the total of the colors before it" (parts: Parts, mark: u8) {
  count = parts.sum(part => Int(part.count))
  expected = evening("{collected_apart(parts)}Collected {count}.")
  for first in at_time("this morning", parts) {
    for second in [
      ", {count} eggs tonight",
      "\nEvening{after_a_time[mark % after_a_time.size]}{count} eggs",
    ] {
      expect (first + second, evening(first + second)) == (first + second, expected)
    }
  }
}

test "colors at two times are a count's only if they add up to it or follow its colon" (
  parts: Parts,
  when: u8,
) {
  total = parts.sum(part => Int(part.count))
  mornings = at_time("in the morning", parts[..1])
  for at, second in at_time(later_times[when % later_times.size], parts[1..]) {
    for between in [": ", ":\n", ". "] {
      colors = "{between}{mornings[at]}{if between == ": " { ", " } else { "\n" }}{second}"
      expect (colors, evening("{total} eggs today{colors}"))
        == (colors, evening(collected_apart(parts)))
      is_one_sentence = not "\n.;".bytes.any(mark => colors.has(mark))
      expect (colors, evening("{total + 1} eggs today{colors}").basket)
        == (colors, 51 + if is_one_sentence { total } else { 2 * total })
      expect (colors, evening("At dawn, {total} eggs{colors}").basket) == (colors, 50 + 2 * total)
    }
  }
}

test "the punctuation after a time never changes how many I collected" (a: u8, b: u8, when: u8) {
  eggs = [
    "4 eggs",
    "2 brown",
    "2 brown and 2 blue",
    "2 brown 1 blue",
    "4 eggs 2 brown 2 blue",
    "a blue egg",
    "blue egg",
    "2",
    "2 more",
    "one from Dot",
    "Dot laid one",
    "2 were blue",
    "gave 4 away",
  ]
  (first, second) = (pick(eggs, a), pick(eggs, b))
  time = pick(["Evening", "Noon", "PM", "Later", "In the evening", "Yesterday evening"], when)
  for start in ["{first}. ", "Morning: {first}\n", "{first}, ", "8 eggs today: {first} at dawn, "] {
    expected = evening("{start}{time} {second}").basket
    for mark in [", ", ": ", " - "] {
      entry = "{start}{time}{mark}{second}"
      expect (entry, evening(entry).basket) == (entry, expected)
    }
  }
}

test "the odd egg out doesn't get the others' color" {
  colors = each(
    "all brown but one",
    "all brown but Dot's",
    "all brown, except one",
    "all brown but one blue",
    "all but one brown",
  )
  expect evening("Four eggs, {colors}.", "Mabel is molting.")
    == Evening { basket: 54, laid: "4 plain shared", flock: "Mabel molting", has_yellow: true }
}

test "all of a count may still have one color" {
  expect evening("Four eggs, all brown{each("", " but small")}.")
    == Evening { basket: 54, laid: "4 brown shared" }
}

test "what's said of all but one egg is never put on the count" (
  layer: Layer,
  n: OneToNine,
  form: u8,
) {
  (hen, color, count) = (layer.called, layer.color, n + 2)
  start =
    pick(["{count} eggs", "Collected {count}", "Eggs: {count}", "Gave away {count} eggs"], form)
  between = pick([", ", ": ", ". ", "\n"], form / 4)
  odd = pick(
    [
      "one",
      "two",
      "Hazel's",
      "Hazel's and Dot's",
      "one green",
      "a green one",
      "the green egg",
      "one from Hazel",
      "one (green)",
      "one, which was green",
      "one green and one pink",
      "the last",
      "one oddball",
    ],
    form / 16,
  )
  var phrases: List<Text> = ["apart from {odd}, all {color}", "except for {odd}, all were {color}"]
  for but in [" but ", ", but ", " except ", ", except for ", ". Except ", " apart from "] {
    for all in [
      "all {color}",
      "all of them were {color}",
      "all {count} {color}",
      "all from {hen}",
    ] {
      phrases.push("{all}{but}{odd}")
    }
  }

  for but in ["but", "except", "apart from"] {
    for left_out in ["one", "two", "Hazel's"] {
      for said in [color, "were {color}", "from {hen}"] {
        phrases.push("all {but} {left_out} {said}")
      }
    }
  }

  for rest in ["", ", gave one away"] {
    expected = Evening { ..evening("{start}{rest}", all_molt), has_yellow: true }
    for phrase in phrases {
      entry = "{start}{between}{phrase}{rest}"
      expect (entry, evening(entry, all_molt)) == (entry, expected)
    }
  }
}

test "a but that leaves no egg out is as good as a comma" (layer: Layer, count: OneToNine) {
  start = "{count + 1} eggs, all {layer.color}"
  for rest in [
    "small",
    "one was cracked",
    "one was tiny",
    "two went to Sue",
    "gave one away",
    "one more at dusk",
    "one fewer than yesterday",
    "no blue",
    "a green one later",
    "Dot's molting",
    "Dot's sulking",
    "one hen is ill",
    "the coop leaks",
  ] {
    expect (rest, evening("{start} but {rest}")) == (rest, evening("{start}, {rest}"))
  }
}

test "a hen who has died may have laid today, though another has her name" {
  expect evening("One brown egg. Mabel died. Mabel arrived. She lays white eggs.")
    == Evening { basket: 51, laid: "1 brown shared", flock: "Mabel left, Mabel joined" }
  expect evening("One brown egg.", "Mabel died. Mabel arrived. She lays white eggs.").laid
    == "1 brown Hazel"
}

test "an egg that I say is one hen's is never another's" (layer: Layer, a: Shell, b: Shell) {
  (hen, one, other) = (layer.called, "one {a.name} egg", "one {b.name} egg")
  for entry in [
    "{hen} laid {one}. {hen} laid {other}",
    "{hen} laid {one}, and then she laid {other}",
    "Found {one} from {hen}, and later {other} ({hen})",
    "{hen} laid {one}. She is molting",
    "{hen} laid {one}. {hen} died. {hen} arrived. She laid {other}",
  ] {
    for credit in evening(entry).laid.split_text(", ") {
      expect (entry, credit.ends_with(hen) or credit.ends_with("shared")) == (entry, true)
    }
  }
}

test "a word at the end of a list doesn't split it" {
  expect evening("Four eggs: two brown and two blue today")
    == Evening { basket: 54, laid: "2 blue Dot, 2 brown shared" }
  expect evening("Used two brown and a blue this morning") == Evening { basket: 47 }
  expect evening("Two brown and a blue yesterday") == Evening { basket: 50, has_yellow: true }
}

// None of these tells one day's or time's eggs from another's.
const idle_endings: List<Text> = [
  " today", " for the day", " again", " so far", " as usual", " again today", ", today",
]

test "an idle word after a total's colors changes no figure" (
  parts: Parts,
  spare: ZeroToTwo,
  form: u8,
) {
  total = parts.sum(part => Int(part.count))
  colors = listed(parts, may_say_eggs: true)
  opening = pick(["{total + spare} eggs", "Used 2. Got {total + spare} today"], form)
  entries = after_a_total.map(separator => "{opening}{separator}{colors}")
    + ["{opening}, all brown", "{colors}, so {total} eggs", "{colors}. {total} eggs"]
  for entry in entries {
    for ending in idle_endings {
      expect (entry + ending, evening(entry + ending)) == (entry + ending, evening(entry))
    }
  }
}

test "an idle word after an egg that's pointed back to adds none" (layer: Layer, count: OneToNine) {
  eggs = "{count + 1} {layer.color} eggs"
  for pointer in pointers(layer) + ["One from {layer.called}", "{layer.called} laid one"] {
    for ending in idle_endings {
      entry = "{eggs}. {pointer}{ending}"
      expect (entry, evening(entry).basket) == (entry, 51 + count)
    }
  }
}

test "every color in a list goes the same way, whatever ends it" (counts: Counts, form: u8) {
  colors = Layer.all.map(each => "{counts[Int(each)]} {each.color}{pick(["", " eggs"], form)}")

  // There's no comma after an "and", where a time of day would begin a second list.
  (a, b, c) = (colors[0], colors[1], colors[2])
  list = pick(
    [
      "{a}, {b}, {c}",
      "{a}, {b} and {c}",
      "{a}, {b}, and {c}",
      "{a} and {b} and {c}",
      "{a} {b} {c}",
    ],
    form / 2,
  )
  total = counts.sum(count => Int(count))
  openings: List<(Text, Int)> = [
    ("Collected", total),
    ("{total} eggs:", total),
    ("Used", -total),
    ("Sold", -total),
    ("Gave Sue", -total),
    ("Baked a cake with", -total),
    ("Gave away {total} eggs:", -total),
    ("I would have used", 0),
    ("Sue's hens laid", 0),
  ]
  for (opening, change) in openings {
    for ending in idle_endings + ["", " this morning", " tonight", " at noon", " (this evening)"] {
      entry = "{opening} {list}{ending}"
      expect (entry, evening(entry).basket) == (entry, 50 + change)
    }
  }
}

test "a day at the end of a list is the whole list's" (counts: Counts) {
  colors = Layer.all.map(each => "{counts[Int(each)]} {each.color}")
  list = "{colors[0]}, {colors[1]} and {colors[2]}"
  total = counts.sum(count => Int(count))
  for opening in ["", "Got ", "Used "] {
    for day in ["yesterday", "last week", "a day"] {
      expect evening("{opening}{list} {day}") == Evening { basket: 50, has_yellow: true }
    }
  }

  expect evening("Used {total} eggs, {list} today").basket == 50 - total
  expect evening("{total} eggs yesterday, {list} today").basket == 50 + total
  expect evening("{total} eggs overnight, {list} today").basket == 50 + 2 * total
  expect evening("Gave Sue 30, {list} today").basket == 20 + total
}
