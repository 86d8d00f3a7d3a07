// How the flock in the evening has to follow from the morning's, and from the phrases that were
// understood in between. These terms are only for claims.
import time { Date }
import ./flock { Flock, Hen, News, is_kept, key_of }
import ./mention { Fact, Mention }

pub spec fn follows_from(morning: Flock, mentions: [Mention], evening: Flock, date: Date) -> Bool {
  opaque

  keeps_the_mornings_hens(morning, mentions, evening, date)
    and adds_only_those_named(morning, mentions, evening, date)
    and has_all_those_named(mentions, evening, date)
    and keeps_the_unnamed(morning, mentions, evening, date)
}

spec fn keeps_the_mornings_hens(
  morning: Flock,
  mentions: [Mention],
  evening: Flock,
  date: Date,
) -> Bool {
  morning.hens.size <= evening.hens.size and every at in 0..morning.hens.size {
    is_kept(morning.hens[at], evening.hens[at], date)
      and changes_as_written(morning.hens[at], mentions, evening.hens[at])
  }
}

// A hen who joins counts as here all that day, and nothing is assumed about her.
spec fn adds_only_those_named(
  morning: Flock,
  mentions: [Mention],
  evening: Flock,
  date: Date,
) -> Bool {
  every at in morning.hens.size..evening.hens.size { is_newcomer(mentions, evening.hens[at], date) }
}

spec fn is_newcomer(mentions: [Mention], hen: Hen, date: Date) -> Bool {
  mentions.any(mention => mention.fact is :hen(name, _) and name == hen.name)
    and (hen.left_on is none or hen.left_on == date)
    and changes_as_written(Hen { name: hen.name, key: hen.key }, mentions, hen)
}

// Each of these could rule her out or back in, so it takes a phrase that names her.
spec fn changes_as_written(before: Hen, mentions: [Mention], after: Hen) -> Bool {
  (after.shell == before.shell or says_color(mentions, after))
    and (after.on_break is none or before.on_break is not none or says_break(mentions, after))
    and (after.left_on is none or after.left_on == before.left_on or says(mentions, after, :leaves))
    and (after.left_on is not none or before.left_on is none or says(mentions, after, :returns))
    and (after.seen_laying == before.seen_laying
        and (after.on_break is not none or before.on_break is none)
      or says(mentions, after, :is_laying))
}

pub spec fn says_color(mentions: [Mention], hen: Hen) -> Bool {
  mentions.any(
    mention => mention.fact is :hen(name, :lays(shell))
      and key_of(name) == hen.key
      and shell == hen.shell
  )
}

pub spec fn says_break(mentions: [Mention], hen: Hen) -> Bool {
  mentions.any(
    mention => mention.fact is :hen(name, :stops(_) | :comes_as(_)) and key_of(name) == hen.key
  )
}

spec fn says(mentions: [Mention], hen: Hen, news: News) -> Bool {
  mentions.any(
    mention => mention.fact is :hen(name, said) and said == news and key_of(name) == hen.key
  )
}

// Whatever the entry goes on to say, a hen who came was here, and one who laid was laying.
spec fn has_all_those_named(mentions: [Mention], evening: Flock, date: Date) -> Bool {
  every mention in mentions { is_borne_out(mention.fact, evening.hens, date) }
}

spec fn is_borne_out(fact: Fact, hens: [Hen], date: Date) -> Bool {
  match fact {
    :hen(name, :is_here | :arrives | :is_given | :comes_as(_) | :returns) =>
      hens.any(hen => hen.key == key_of(name) and (hen.left_on is none or hen.left_on == date))
    :hen(name, :is_laying) => hens.any(hen => hen.key == key_of(name) and hen.seen_laying == date)
    else => true
  }
}

// Each unnamed hen is still there or has a name now, apart from as many as were read as leaving.
// Those still count as having been here today.
spec fn keeps_the_unnamed(morning: Flock, mentions: [Mention], evening: Flock, date: Date) -> Bool {
  evening.unnamed + evening.hens.size
      >= morning.unnamed + morning.hens.size + mentions.sum(mention => unnamed_gain(mention.fact))
    and (evening.unnamed_left_on == date
      or not mentions.any(mention => mention.fact is :unnamed(:leave(count)) and count > 0))
}

spec fn unnamed_gain(fact: Fact) -> Int {
  match fact {
    :unnamed(:arrive(count)) => count
    :unnamed(:leave(count)) => -count
    else => 0
  }
}
