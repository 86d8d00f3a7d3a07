// What the reader remembers of the hens, by how long it lasts.
import /src/flock { Break, News }
import /src/reader/phrases/names { Name, doubt_of }
import /src/reader/phrases/non_birds
import /src/reader/vocabulary { Token }
import ./roosters { Roosters }

pub data HenContext {
  entry: InEntry = InEntry {},
  sentence: InSentence = InSentence {},
  handover: Handover = Handover {},
}

// This lasts until the entry ends.
pub data InEntry {
  // Who "she" or "they" would be.
  last_named: List<Name> = [],
  // Who "she" would be instead, once the talk has turned to a hen's chicks.
  mother: List<Name>? = none,
  // Who "they" would be instead after a stand-in, until a later sentence has a list of names.
  last_group: List<Name>? = none,
  // What "named him Rex" could be naming: those of the last sentence that spoke of any.
  creatures: Set<Creature> = Set(),
  roosters: Roosters = Roosters {},
}

// Each sentence begins this afresh.
pub data InSentence {
  // It was this sentence that set `last_group`.
  mentions_group: Bool = false,
  mentions_creatures: Bool = false,
  // It has said that it's about chickens.
  mentions_birds: Bool = false,
  // It has said "lays", so "Dot blue" means that Dot lays blue.
  mentions_colors: Bool = false,
}

// What one clause leaves for the next.
pub data Handover {
  // What it said last of its hens, which "so is Dot" says again. Only this reaches into the next
  // sentence.
  last_news: News? = none,
  // Who it was about, since "Mabel is broody and not laying" goes on about her.
  topic: List<Name> = [],
  // Its word for birds, if their names may follow, as in "two hens: Pip and Dot".
  birds_to_name: Token? = none,
  // It counted hens who came.
  has_arrivals: Bool = false,
  // It may have begun a list of the hens who are left.
  may_list_survivors: Bool = false,
  // It said "lays" and no color, as in "Dot lays big, blue eggs".
  awaits_color: Bool = false,
}

// A bird has why that kind doesn't lay.
pub type Creature = bird(Break?) | animal

pub fn HenContext.begin_sentence(edit self) {
  @sentence = InSentence {}
  @handover = Handover { last_news: @handover.last_news }
}

// Notes what these words show that their sentence is about.
pub fn HenContext.note_subject_matter(edit self, tokens: [Token]) {
  if tokens.any(token => token.term is :birds(_) | :layer | :newcomers(..)) {
    @sentence.mentions_birds = true
  }

  if tokens.any(token => token.term is :verb(:lays)) { @sentence.mentions_colors = true }
}

// Makes these hens the ones that "she" or "they" would be.
pub fn HenContext.turn_to(edit self, take names: List<Name>) {
  (@entry.last_named, @entry.mother) = (names, none)
}

// The talk has turned to a hen's chicks. "She" is still their mother, unless `is_she`.
pub fn HenContext.turn_to_brood(edit self, is_she: Bool) {
  @entry.mother = if is_she { none } else { @entry.mother else @entry.last_named }
  (@entry.last_named, @entry.last_group) = ([], none)
}

// Keeps `last_group` up to date, after these names.
pub fn HenContext.note_group(edit self, names: [Name]) {
  if doubt_of(names) is not none {
    (@entry.last_group, @sentence.mentions_group) = (names, true)
  } else if names.size > 1 and not @sentence.mentions_group {
    @entry.last_group = none
  }
}

pub fn HenContext.note_creature(edit self, token: Token) {
  creatures: List<Creature> = match token.term {
    :birds(kind) => [:bird(kind)]
    :batches(listed) => listed.map(batch => Creature.bird(batch.kind))
    _ if non_birds.is_pet_or_livestock(token) => [:animal]
    else => return
  }

  if not @sentence.mentions_creatures {
    (@entry.creatures, @sentence.mentions_creatures) = (Set(), true)
  }

  @entry.creatures.extend(creatures)
}
