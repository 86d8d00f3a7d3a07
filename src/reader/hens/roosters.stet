// Tells a rooster or a chick who's one of the birds that were counted, as in "bought three hens,
// one is a rooster named Rex", from one who has come besides them.
import /src/flock { Break, News }
import /src/reader/phrases/batches { Batch }
import /src/reader/vocabulary { Token, is_copula, term_at }
import ./unnamed_clauses

// What "one of them" would be one of.
type Group = unknown | new_hens | uncounted

// What an entry has said of such birds so far.
pub data Roosters {
  group: Group = :unknown,
  // How many hens it last said came, and how many names have followed them.
  new_hens: Int = 0,
  new_names: Int = 0,
  // It has spoken of a rooster who has no name yet, and so isn't in the flock.
  has_spare: Bool = false,
  // The last that it spoke of is one of the flock's unnamed birds.
  is_counted: Bool = false,
  // The list of birds that it spoke of last, until they're named.
  listed: List<Batch> = [],
}

pub fn Roosters.note_new_hens(edit self, count: Int) {
  (@group, @new_hens, @new_names) = (:new_hens, count, 0)
}

// There's a word for birds at this position.
pub fn Roosters.note(edit self, tokens: [Token], at: Size) {
  @listed = batches.before(tokens, at)
  if @listed.last_where(batch => batch.kind is not none) is some(batch) {
    @is_counted = batch.is_counted
    if not batch.is_counted { @group = :uncounted }
    if not batch.is_counted and batch.kind == :rooster { @has_spare = true }
    return
  }

  :birds(some(kind)) = tokens[at].term else return
  if is_the_one(tokens, at) and kind is :rooster {
    @is_counted = @group is :new_hens and not @has_spare
  } else if is_one_of_them(tokens, at) or @ends_names(tokens, at) {
    @is_counted = @group is not :uncounted
  } else {
    @is_counted = false
    if follows_copula(tokens, at) { return }
    is_spare = kind is :rooster and unnamed_clauses.amount_before(tokens, at) is not none
    if is_spare { @has_spare = true }
    if is_spare or kind is :too_young { @group = :uncounted }
  }
}

// Returns what it means for the last such bird to be given a name.
pub fn Roosters.naming(edit self, kind: Break) -> News {
  if @is_counted { return :stops(kind) }
  if kind is :rooster { @has_spare = false }
  :comes_as(kind)
}

// If there are as many names as birds in the last list, returns what each says of its bird.
pub fn Roosters.naming_in_order(edit self, count: Int) -> List<News>? {
  if @listed.sum(batch => Int(batch.count)) != count { return none }
  if @listed.any(batch => batch.kind == :rooster) { @has_spare = false }
  replace(edit @listed, []).flat_map(batch => List.filled(batch.count, match batch.kind {
    some(kind) => if batch.is_counted { News.stops(kind) } else { :comes_as(kind) }
    none => :is_here
  }))
}

// Says whether the last list has too few chicks or roosters for this many names.
pub fn Roosters.has_fewer_than(self, count: Int, kind: Break) -> Bool {
  not @listed.is_empty()
    and @listed.sum(batch => if batch.kind == kind { Int(batch.count) } else { 0 }) < count
}

// The rooster in "three hens: Pip, Fern and a rooster named Rex" makes up the three.
fn Roosters.ends_names(self, tokens: [Token], at: Size) -> Bool {
  @new_names > 0
    and unnamed_clauses.amount_before(tokens, at) is some((:exact(count), 0))
    and @new_names + count == @new_hens
}

// "The rooster is Rex" or "named the rooster Rex"
fn is_the_one(tokens: [Token], at: Size) -> Bool {
  is_subject = at == 1 and tokens.get(2) is some(next) and is_copula(next)
  tokens.get(at - 1)?.first.key == "the" and (is_subject or term_at(tokens, at - 2) is :naming)
}

// "One is a rooster", "one a rooster" or "including a rooster"
fn is_one_of_them(tokens: [Token], at: Size) -> Bool {
  lead = tokens[..at].last_items(12)
  if lead.any(token => token.first.key == "including") { return true }
  subject = lead.find_where(
    token => token.term is :lot(_) | :one | :number(_) | :rest
      or token.first.key is "it" | "second" | "third" | "last"
  ) else return false
  follows_copula(tokens, at) or subject == 0 and term_at(lead, 1) is :article
}

// Says whether the word at this position is what somebody is, or turned out to be.
fn follows_copula(tokens: [Token], at: Size) -> Bool {
  verb = tokens[..at].last_where(
    token => token.term is not :article | :adjective | :shell(_) | :other
      and token.first.key is not "the" | "actually" | "really" | "definitely"
  ) else return false
  is_copula(verb) or verb.first.key is "be" | "turned" | "'s"
}
