// Reads random text, and checks what has to hold whatever it says.
import random
import /src/flock { Flock }
import /src/mention { basket_change }
import /src/testing/diaries { january }
import ./reading { read }

// Words that reach each part of the grammar. Random text seldom has any.
const stock_of_words = "two 3 a an one no another dozen half few or all of them the eggs egg ones brown blue more collected used gave got had have took bought laid lays boiled cake total each will not today yesterday away to for from with in is are 's and , : ( ) . ? [ ] - Mabel Dot Pip Olive mabel she who hens hen chicks rooster layer named arrived died left molting laying lost fox too zzz Zoë but except nor neither everyone her their they than fewer -5 were that other ' by"

fn check_reading(entry: Str) {
  flock = read(january(1), "Mabel (brown), Dot (blue). Got a hen", Flock {}).flock
  reading = read(january(2), entry, flock)

  // The flock changes only by what's listed, and each phrase is a part of its sentence.
  var replayed = copy flock
  for mention in reading.mentions {
    mention.fact.apply_to(edit replayed, january(2))
    expect mention.sentence.to(mention.phrase) == mention.sentence
    expect not mention.phrase.text_in(entry).is_blank()
  }

  expect replayed == reading.flock and replayed.unnamed >= 0

  // Whatever came before it, a count that ends the entry is what the basket is left with.
  mentions = read(january(2), "{entry}. Rain. 7 eggs left", flock, basket: 5).mentions
  if mentions.last()?.recount is some(recount) {
    expect (entry, 5 + mentions.sum(each => basket_change(each.fact))) == (entry, recount.eggs)
  }
}

test "any text can be read" (entry: Text) { check_reading(entry) }

test "any jumble of its own words can be read" (seed: u64) {
  choices = stock_of_words.words().list()
  var rng = random.new(seed)
  for _ in 0..50 {
    check_reading(
      List.filled_by(1 + rng.below(12), _ => choices[rng.below(choices.size)]).join(" ")
    )
  }
}

// Single words seldom fall into a total and its parts, or into a pick.
const stock_of_phrases = "four eggs|two brown|one blue egg|the rest white|two were brown|the blue one|one of them|one each|the other one|Dot laid|Mabel and Dot laid|gave away|found|from Mabel|(Dot's)|(Mabel, Dot)|everyone|but|but not|except|or|Dot|Sue's hens|Mabel's chicks|they|is molting|one more than|-5|including Dot's|even|Mabel's first|gave us|took|in|rescued|her hen Pip|joined us|to us|this evening|Morning|at noon|later|yesterday|all brown|apart from|one|Dot's|today|as usual|overnight|used|the vet|Baytril|our dog|a rooster named|Rex|fed the hens|Mabel died|arrived|Sue bought|two red hens|Sold|so did|too|Hope|duck|for breakfast|to Sue|named her|six|2 cartons|of eggs|a cake|dropped it|which|last Tuesday|in December|on May 3|quickly|temperature dropped|3 eggs|tonight|. 9 eggs left.|no eggs left|left|Counted the basket:|the basket is empty|in all|went to|a rooster|three birds|is|Pip, Fern and Rex|named|the|ISA Browns|bought|had to put|down|a dog got|by|Mabel|her|[|]|(|)|and|,|,|:|.|.|\n|:\n"

test "any jumble of its own phrases can be read" (seed: u64) {
  choices = stock_of_phrases.split('|').list()
  var rng = random.new(seed)
  for _ in 0..50 {
    check_reading(
      List.filled_by(1 + rng.below(16), _ => choices[rng.below(choices.size)]).join(" ")
    )
  }
}
